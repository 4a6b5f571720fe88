// Choosing the pages that deserve a visit today, and their order. This only proposes, and
// daily_list.stet decides how many there's room for.
import ./address { Address }
import ./calendar { Day }
import ./kind { Kind, kind_of }
import ./limits { Pace }
import ./page { Page, Past }
import ./site { Site }
import ./state { State }

// A page for the list, and the kind that it's listed as.
pub data Pick { at: Address, kind: Kind }

// The sites take turns. Within a turn, the page that has waited longest goes first.
data Proposal {
  at: Address,
  kind: Kind,
  turn: Int = 0,
  waits_from: Int,  // the day from which its wait is counted
  needs_witness: Bool = false,
  is_probe: Bool = false,
}

// What the steps so far have added to today's saved list.
type Plan {
  today: Day,
  added: List<Proposal> = [],
  addresses: Set<Address> = Set(),
  count_by_site: Map<Text, Int> = Map(),
}

// A walk through the sites, for pages of any kind within the open part of each limit, for one
// kind's share, or for whatever there's still room for.
type Step = open_part | share(Kind) | rest

// Returns enough pages to fill today's list, with the most deserving first.
pub fn propose(state: State, today: Day) -> List<Pick> {
  var plan = Plan { today }
  fill(edit plan, state, :open_part)

  // With no shares, the open part is the whole, and the other steps would find nothing.
  if state.shares.total() > 0 {
    for kind in [Kind.retry, Kind.new, Kind.changing] { fill(edit plan, state, :share(kind)) }
    add_missing_witnesses(edit plan, state)
    fill(edit plan, state, :rest)
  }

  plan.added.map(proposal => Pick { at: proposal.at, kind: proposal.kind })
}

fn Plan.add(edit self, take proposal: Proposal) {
  @addresses.add(proposal.at)
  @count_by_site.increment(proposal.at.site)
  @added.push(proposal)
}

// These count the saved list too, whether or not its pages have been reported on.
fn Plan.has(self, state: State, at: Address) -> Bool {
  @addresses.has(at) or state.is_listed(at, @today)
}

fn Plan.size(self, state: State) -> Int { state.visits.count_under(@today) + @added.size }

fn Plan.count_on(self, state: State, name: Str) -> Int {
  state.visits.count_under((@today, name)) + (@count_by_site.get(name) else 0)
}

fn Plan.count_of(self, state: State, kind: Kind) -> Int {
  state.visits.all().under(@today).values().count(place => place.kind == kind)
    + @added.count(proposal => proposal.kind == kind)
}

// How many pages the step may add.
fn room_for(plan: Plan, state: State, step: Step) -> Int {
  budget = state.limits.daily_budget
  room = budget - plan.size(state)
  match step {
    :open_part => state.shares.open_part_of(budget) - plan.size(state)
    :share(kind) => min(state.shares.places_for(kind, budget) - plan.count_of(state, kind), room)
    :rest => room
  }
}

fn fill(edit plan: Plan, state: State, step: Step) {
  room = room_for(plan, state, step)
  if room <= 0 { return }

  var proposals = List<Proposal>()
  for row in state.sites.all() {
    proposals.append(propose_for_site(plan, state, row.key(), row.value(), step))

    // This keeps the memory in proportion to the budget, and not to the index.
    if proposals.size > 2 * room { keep_best(edit proposals, room, step) }
  }

  keep_best(edit proposals, room, step)
  for proposal in take proposals { plan.add(proposal) }
}

fn keep_best(edit proposals: List<Proposal>, count: Int, step: Step) {
  // Late probes can keep missing a site that's only up at weekends.
  puts_probes_first = step is :share(:retry)
  proposals.sort_by(
    proposal => (not (puts_probes_first and proposal.is_probe), proposal.turn, proposal.waits_from)
  )
  proposals.truncate(count)
}

fn Step.takes(self, kind: Kind) -> Bool {
  match self {
    :open_part | :rest => true
    :share(wanted) => kind == wanted
  }
}

fn propose_for_site(plan: Plan, state: State, name: Str, site: Site, step: Step) -> List<Proposal> {
  (today, limit) = (plan.today, state.site_limit(name))
  listed = plan.count_on(state, name)
  room = (if step is :open_part { state.shares.open_part_of(limit) } else { limit }) - listed
  if room <= 0 { return [] }

  // A sleeping site gets just one visit now and then, to see if it's back.
  if site.next_probe() is some(due) and state.unretired_pages(name).count() > 0 {
    if due > today or listed > 0 or not step.takes(:retry) { return [] }
    return propose_probe(plan, state, name, site, step, due)
  }

  var proposals = due_pages(plan, state, name, site, step, first_turn: listed, count: room)
  add_witness(edit proposals, plan, state, site)
  proposals.truncate(room)
  proposals
}

// Returns the one visit, if any, for a site whose probe has been due since `due`.
fn propose_probe(
  plan: Plan,
  state: State,
  name: Str,
  site: Site,
  step: Step,
  due: Int,
) -> List<Proposal> {
  // The site may have changed its addresses, or been given dead links. So the probes alternate
  // between the pages that have answered before and those that never have.
  usual = alternate(:never_answered, times: site.silent_days())
  lost_on = last_listing_between(state, name, due, plan.today) else {
    at = page_to_probe(state, name, usual, plan.today, _ => true) else return []
    return [probe_of(at, waits_from: due)]
  }

  // A probe that got no report is replaced the next day, behind whatever has waited longer. The
  // replacements alternate too, from one day to the next.
  days_late = lost_on - due
  preferred = alternate(usual, times: days_late)
  if page_to_probe(state, name, preferred, plan.today, page => not page.is_unreported())
      is some(at) {
    return [probe_of(at, waits_from: lost_on + 1)]
  }

  // The crawler is reporting on none of its pages, so they take turns with its rechecks.
  due_pages(plan, state, name, site, step, first_turn: 0, count: 1)
}

fn probe_of(take at: Address, waits_from: Int) -> Proposal {
  Proposal { at, kind: :retry, waits_from, is_probe: true }
}

fn page_to_probe(
  state: State,
  name: Str,
  preferred: Past,
  today: Day,
  is_suitable: fn(Page) -> Bool,
) -> Address? {
  for past in [preferred, opposite(preferred)] {
    if healthiest(state, name, past, today, is_suitable) is some((at, _)) { return at }
  }

  none
}

fn alternate(first: Past, times: Int) -> Past {
  if times % 2 == 0 { first } else { opposite(first) }
}

table opposite(past: Past) -> Past {
  :never_answered  => :answered_before
  :answered_before => :never_answered
}

// The latest day from `first` until before `today` on which one of the site's pages was listed,
// leaving out the retired ones.
fn last_listing_between(state: State, name: Str, first: Int, today: Day) -> Int? {
  if first >= today { return none }
  var latest: Int? = none
  for row in state.unretired_pages(name) {
    if row.value().last_listed is some(day) and (latest else first) <= day < today { latest = day }
  }

  latest
}

// Returns up to `count` of the site's due pages for this step, with a turn each.
fn due_pages(
  plan: Plan,
  state: State,
  name: Str,
  site: Site,
  step: Step,
  first_turn: Int,
  count: Int,
) -> List<Proposal> {
  (today, pace) = (plan.today, state.pace(name))
  var proposals = front_of_queue(state, name, today, count, (at, page) => {
    (due, kind) = (page.due_at(pace), kind_of(page, site))
    if due > today or not step.takes(kind) or plan.has(state, at) { return none }
    waits_from = due + page.days_given_up(today)
    Proposal { at, kind, waits_from, needs_witness: page.needs_witness() }
  })

  for position, edit proposal in proposals { proposal.turn = first_turn + position }
  proposals
}

// Returns the first `count` proposals that the pages in a site's queue give. The queue is in order
// of due date, before any owner's pace, but a page that gives up days is set back by them.
fn front_of_queue(
  state: State,
  name: Str,
  today: Day,
  count: Int,
  proposal_for: fn(take Address, Page) -> Proposal?,
) -> List<Proposal> {
  // The index has each of these groups in the right order, so only its first `count` can be needed.
  var set_back = List<(Int, Proposal)>(), queue = List<(Int, Proposal)>()
  for row in state.pages.all_by(it => it.due).under(name).through((name, today)) {
    page = row.value()
    given_up = page.days_given_up(today)
    edit group = if given_up > 0 { set_back } else { queue }
    if group.size < count and proposal_for(row.key(), page) is some(proposal) {
      group.push((page.due_at(Pace {}) + given_up, proposal))
    }

    // A later page may pass one that's set back, but it can't pass these.
    if queue.size >= count { break }
  }

  if not set_back.is_empty() {
    // In a tie, the page that's set back was due first, and stays first.
    queue = set_back + queue
    queue.sort_by(((day, _)) => day)
    queue.truncate(count)
  }

  var proposals = List<Proposal>()
  for (_, proposal) in take queue { proposals.push(proposal) }
  proposals
}

// A failure only counts if the rest of the site answers. So a failing page shares its turn with a
// healthy one, its witness, even if that isn't due. Returns none if the list needs no more for it.
fn witness_for(plan: Plan, state: State, site: Site, failing: Proposal) -> Proposal? {
  if site.last_answer == plan.today { return none }
  candidates = [Past.answered_before, :never_answered].filter_map(
    past => healthiest(state, failing.at.site, past, plan.today, _ => true)
  )
  (at, page) = try candidates.min_by(((_, candidate)) => candidate.fruitless_visits())
  if page.failed_days() > 0 or plan.has(state, at) { return none }
  Proposal { at, kind: :retry, turn: failing.turn, waits_from: failing.waits_from }
}

fn add_witness(edit proposals: List<Proposal>, plan: Plan, state: State, site: Site) {
  position = proposals.find_where(proposal => proposal.needs_witness) else return
  witness = witness_for(plan, state, site, proposals[position]) else return
  if proposals[..position].any(earlier => earlier.at == witness.at) { return }

  // There may be room for only one of the two. They then alternate, since the failure leaves the
  // site silent, and the witness ends the silence. One that gets no report wouldn't end it.
  is_unreported = state.pages.get(witness.at) is some(page) and page.is_unreported()
  goes_first = site.silence is not none and not is_unreported
  proposals.retain(proposal => proposal.at != witness.at)
  proposals.insert(if goes_first { position } else { position + 1 }, witness)
}

// The end of the open part, or of a share, can come between a failing page and its witness.
fn add_missing_witnesses(edit plan: Plan, state: State) {
  var witnesses = List<Proposal>(), seen = Set<Text>()
  for proposal in plan.added {
    name = proposal.at.site
    if not proposal.needs_witness or seen.has(name) { continue }
    seen.add(name)
    if plan.count_on(state, name) < state.site_limit(name)
        and witness_for(plan, state, state.site(name), proposal) is some(witness) {
      witnesses.push(witness)
    }
  }

  witnesses.sort_by(witness => (witness.turn, witness.waits_from, witness.at.site[..]))
  for witness in take witnesses {
    if room_for(plan, state, :rest) > 0 { plan.add(witness) }
  }
}

// Returns the page that's likeliest to answer, of the suitable ones that have this past, and are
// on today's list or may join it.
fn healthiest(
  state: State,
  name: Str,
  past: Past,
  today: Day,
  is_suitable: fn(Page) -> Bool,
) -> (Address, Page)? {
  pace = state.pace(name)
  for row in state.pages_by_health(name, past) {
    (at, page) = (row.key(), row.value())
    if not is_suitable(page) { continue }
    is_pending = state.is_listed(at, today) and page.may_visit(today, pace)
    if is_pending or (page.rested_on(pace) else today) <= today { return (at, page) }
  }

  none
}
