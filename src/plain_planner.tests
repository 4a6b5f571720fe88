// A planner that knows nothing of shares, which shares.tests compares the real one with. `percent`
// cuts the budget and each site's limit. Don't merge the two planners.
import ./address { Address }
import ./calendar { Day }
import ./limits { Pace }
import ./page { Page }
import ./site { Site }
import ./state { State }

data Proposal { at: Address, turn: Int, due: Int, is_failing: Bool = false }

pub fn propose(state: State, today: Day, percent: Int = 100) -> List<Address> {
  room = (state.limits.daily_budget * percent + 99) / 100 - state.visits.count_under(today)
  if room <= 0 { return [] }

  var proposals = List<Proposal>()
  for row in state.sites.all() {
    proposals.append(propose_for_site(state, row.key(), row.value(), today, percent))
  }

  proposals.sort_by(proposal => (proposal.turn, proposal.due))
  proposals.first_items(room).map(proposal => proposal.at)
}

fn propose_for_site(
  state: State,
  name: Str,
  site: Site,
  today: Day,
  percent: Int,
) -> List<Proposal> {
  listed = state.visits.count_under((today, name))
  room = (state.site_limit(name) * percent + 99) / 100 - listed
  if room <= 0 { return [] }

  if site.next_probe() is some(due)
      and state.pages.all_by(it => it.health).under(name).count() > 0 {
    if due > today or listed > 0 { return [] }
    pages = state.pages.all_by(it => it.health).under(name).to_list()
    unreported_on = pages.filter_map(((_, page)) => unreported_listing(page))
    if unreported_on.filter(day => due <= day < today).max() is some(lost_on) {
      has_ever_answered = ((site.silence?.streak.days else 0) + lost_on - due) % 2 == 1
      usable = pages.filter(((_, page)) => {
        unreported_listing(page) is none and (page.rested_on(state.pace(name)) else today) <= today
      })

      (at, _) = usable.min_by(((_, page)) => (page.last_answer is none) == has_ever_answered)
        else return due_pages(state, name, today, first_turn: 0, count: 1)
      return [Proposal { at, turn: 0, due: lost_on + 1 }]
    }

    (at, _) = probe(state, name, site, today) else return []
    return [Proposal { at, turn: 0, due }]
  }

  var proposals = due_pages(state, name, today, first_turn: listed, count: room)
  if site.last_answer != today { add_witness(edit proposals, state, site, today) }
  proposals.truncate(room)
  proposals
}

fn unreported_listing(page: Page) -> Day? {
  listed = try page.last_listed
  if page.last_visit is some(day) and day >= listed { none } else { listed }
}

fn probe(state: State, name: Str, site: Site, today: Day) -> (Address, Page)? {
  has_ever_answered = (site.silence?.streak.days else 0) % 2 == 1
  healthiest(state, name, has_ever_answered, today)
    else healthiest(state, name, not has_ever_answered, today)
}

// A doubtful page that lacks a hint on some weekday goes back a week on the others.
fn setback(page: Page, today: Day) -> Int {
  trouble = page.trouble else return 0
  if page.standing is not :doubtful or trouble.is_latest_a_strike() or trouble.hints >= 30 {
    return 0
  }

  if trouble.has_hint_on[today % 7] and trouble.has_hint_on.has(false) { 7 } else { 0 }
}

fn due_pages(state: State, name: Str, today: Day, first_turn: Int, count: Int) -> List<Proposal> {
  pace = state.pace(name)
  var proposals = List<Proposal>()
  pages = state.pages.all_by(it => it.due).under(name).to_list()
  for (at, page) in pages.sorted_by(row => row.1.due_at(Pace {}) + setback(row.1, today)) {
    if proposals.size >= count { break }
    due = page.due_at(pace)
    if due <= today and not state.is_listed(at, today) {
      was_gone = page.trouble?.is_latest_gone == true
      is_failing = page.failed_days() > 0 and not page.is_retired() and not was_gone
      proposals.push(Proposal {
        at,
        turn: first_turn + proposals.size,
        due: due + setback(page, today),
        is_failing,
      })
    }
  }

  proposals
}

fn add_witness(edit proposals: List<Proposal>, state: State, site: Site, today: Day) {
  position = proposals.find_where(proposal => proposal.is_failing) else return
  failing = copy proposals[position]
  candidates = [true, false].filter_map(
    has_ever_answered => healthiest(state, failing.at.site, has_ever_answered, today)
  )
  (at, page) = candidates.min_by(((_, candidate)) => candidate.fruitless_visits()) else return
  is_covered = state.is_listed(at, today) or proposals[..position].any(earlier => earlier.at == at)
  if page.failed_days() > 0 or is_covered { return }

  proposals.retain(proposal => proposal.at != at)
  goes_second = site.silence is none or unreported_listing(page) is not none
  proposals.insert(if goes_second { position + 1 } else { position }, Proposal {
    at,
    turn: failing.turn,
    due: failing.due,
  })
}

fn healthiest(state: State, name: Str, has_ever_answered: Bool, today: Day) -> (Address, Page)? {
  pace = state.pace(name)
  for row in state.pages.all_by(it => it.health).under((name, Int(has_ever_answered))) {
    (at, page) = (row.key(), row.value())
    is_pending = state.is_listed(at, today) and page.may_visit(today, pace)
    if is_pending or (page.rested_on(pace) else today) <= today { return (at, page) }
  }

  none
}
