// Choosing the pages that deserve a visit today, and their order. This only proposes, and
// daily_list.stet decides how many there's room for.
import ./address { Address }
import ./calendar { Day }
import ./kind { Kind, kind_of }
import ./page { Page }
import ./site { Site }
import ./state { State }

// A page for the list, and the kind that it's listed as.
pub data Pick { at: Address, kind: Kind }

// The sites take turns. Within a turn, the page that has waited longest goes first.
data Proposal { at: Address, kind: Kind, turn: Int, due: Int, is_failing: Bool = false }

// Returns enough pages to fill today's list, with the most deserving first.
pub fn propose(state: State, today: Day) -> List<Pick> {
  room = state.limits.daily_budget - state.visits.count_under(today)
  if room <= 0 { return [] }

  var proposals = List<Proposal>()
  for row in state.sites.all() {
    proposals.append(propose_for_site(state, row.key(), row.value(), today))

    // This keeps the memory in proportion to the budget, and not to the index.
    if proposals.size > 2 * room { keep_best(edit proposals, room) }
  }

  keep_best(edit proposals, room)
  proposals.map(proposal => Pick { at: proposal.at, kind: proposal.kind })
}

fn keep_best(edit proposals: List<Proposal>, count: Int) {
  proposals.sort_by(proposal => (proposal.turn, proposal.due))
  proposals.truncate(count)
}

fn propose_for_site(state: State, name: Str, site: Site, today: Day) -> List<Proposal> {
  listed = state.visits.count_under((today, name))
  room = state.site_limit(name) - listed
  if room <= 0 { return [] }

  // A sleeping site gets just one visit now and then, to see if it's back.
  if site.next_probe() is some(due)
      and state.pages.all_by(it => it.health).under(name).count() > 0 {
    if due > today or listed > 0 { return [] }
    (at, _) = probe(state, name, site, today) else return []
    return [Proposal { at, kind: :retry, turn: 0, due }]
  }

  var proposals = due_pages(state, name, site, today, first_turn: listed, count: room)
  if site.last_answer != today { add_witness(edit proposals, state, site, today) }
  proposals.truncate(room)
  proposals
}

// The site may have changed its addresses, or been given dead links. So the probes alternate
// between the pages that have answered before and those that never have.
fn probe(state: State, name: Str, site: Site, today: Day) -> (Address, Page)? {
  has_answered = (site.silence?.streak.days else 0) % 2 == 1
  healthiest(state, name, has_answered, today) else healthiest(state, name, not has_answered, today)
}

fn due_pages(
  state: State,
  name: Str,
  site: Site,
  today: Day,
  first_turn: Int,
  count: Int,
) -> List<Proposal> {
  pace = state.pace(name)
  var proposals = List<Proposal>()
  for row in state.pages.all_by(it => it.due).under(name).through((name, today)) {
    if proposals.size >= count { break }
    (at, page) = (row.key(), row.value())
    due = page.due_at(pace)
    if due <= today and not state.is_listed(at, today) {
      is_failing = page.failed_days() > 0 and not page.is_retired()
      kind = kind_of(page, site)
      proposals.push(Proposal { at, kind, turn: first_turn + proposals.size, due, is_failing })
    }
  }

  proposals
}

// A failure only counts if the rest of the site answers. So a failing page shares its turn with a
// healthy one, its witness, even if that isn't due.
fn add_witness(edit proposals: List<Proposal>, state: State, site: Site, today: Day) {
  position = proposals.find_where(proposal => proposal.is_failing) else return
  failing = copy proposals[position]
  candidates = [true, false].filter_map(
    has_answered => healthiest(state, failing.at.site, has_answered, today)
  )
  (at, page) = candidates.min_by(((_, candidate)) => candidate.fruitless_visits()) else return
  is_covered = state.is_listed(at, today) or proposals[..position].any(earlier => earlier.at == at)
  if page.failed_days() > 0 or is_covered { return }

  // There may be room for only one of the two. They then alternate, since the failure leaves the
  // site silent, and the witness ends the silence.
  proposals.retain(proposal => proposal.at != at)
  proposals.insert(if site.silence is none { position + 1 } else { position }, Proposal {
    at,
    kind: :retry,
    turn: failing.turn,
    due: failing.due,
  })
}

// Returns the page that's likeliest to answer, of those that are on today's list or may join it.
// `has_answered` chooses between the pages that ever have, and the rest.
fn healthiest(state: State, name: Str, has_answered: Bool, today: Day) -> (Address, Page)? {
  pace = state.pace(name)
  for row in state.pages.all_by(it => it.health).under((name, Int(has_answered))) {
    (at, page) = (row.key(), row.value())
    is_pending = state.is_listed(at, today) and page.may_visit(today, pace)
    if is_pending or (page.rested_on(pace) else today) <= today { return (at, page) }
  }

  none
}
