// These check what must hold of the shares, on random indexes.
import random
import ./address { Address }
import ./daily_list
import ./plain_planner
import ./planner { Pick }
import ./state { State }
import ./worlds { expected_kind, on_each_day, pick_limits, pick_shares, report_on }

test "with every share at 0, a list is the plain planner's, however often it's asked for" (
  seed: u64,
) {
  var first_rng = random.new(seed)
  on_each_day(edit first_rng, (before, today, rng) => {
    var state = copy before
    state.shares = Shares { retry: 0, new: 0, changing: 0 }
    for _ in 0..3 {
      state.limits = pick_limits(edit rng)
      proposed = planner.propose(state, today)
      expect proposed.map(pick => pick.at) == plain_planner.propose(state, today)
      for at in daily_list.hand_out(edit state, proposed, today) {
        if rng.below(3) == 0 { report_on(edit state, edit rng, at, today) }
      }
    }
  })
}

// Calls `check` with the first list of each day, and the state before it was handed out.
fn on_each_first_list(seed: u64, check: fn(State, Int, [Pick])) {
  var first_rng = random.new(seed)
  on_each_day(edit first_rng, (before, today, rng) => {
    var state = copy before
    state.limits = pick_limits(edit rng)
    state.shares = pick_shares(edit rng)
    proposed = planner.propose(state, today)

    // The planner keeps to the limits by itself, so no share loses a place when the list is saved.
    var after = copy state
    expect daily_list.hand_out(edit after, proposed, today) == proposed.map(pick => pick.at)
    for pick in proposed {
      expect after.visits.get((today, pick.at.site, pick.at.url))?.kind == pick.kind
    }

    check(state, today, proposed)
  })
}

test "a first list begins with the open part, and is as long as it would be with no shares" (
  seed: u64,
) {
  on_each_first_list(seed, (state, today, list) => {
    percent = 100 - state.shares.retry - state.shares.new - state.shares.changing
    open_part = plain_planner.propose(state, today, percent)
    expect list[..open_part.size].map(pick => pick.at) == open_part
    expect list.size == plain_planner.propose(state, today).size
  })
}

// Returns the pages that would be listed as of this kind if the budget and the limits were no bar.
fn wanted(state: State, today: Int, kind: Kind) -> List<Address> {
  var free = copy state
  free.limits.daily_budget = 10_000
  free.limits.site_limit = 1_000
  for name in free.sites.all().keys() {
    _ = free.sites.update(name, site => { site.own_limit = none })
    _ = free.claims.update((name, "ann"), owned => { owned.pace.pages_per_day = 1_000 })
  }

  plain_planner.propose(free, today).filter(at => {
    page = state.pages.get(at) else panic("it was proposed")
    is_probe = state.site(at.site).condition() is :asleep
    is_witness_only = page.due_at(state.pace(at.site)) > today and not is_probe
    kind == if is_witness_only { :retry } else { expected_kind(state, at, page) }
  })
}

test "on a first list, a kind falls short only if its other pages' sites are full" (seed: u64) {
  on_each_first_list(seed, (state, today, list) => {
    Shares { retry, new, changing } = state.shares
    for (kind, share) in [(Kind.retry, retry), (Kind.new, new), (Kind.changing, changing)] {
      places = list.count(pick => pick.kind == kind)
      if (places + 1) * 100 > state.limits.daily_budget * share { continue }
      for at in wanted(state, today, kind) {
        expect list.any(pick => pick.at == at)
          or list.count(pick => pick.at.site == at.site) == state.site_limit(at.site)
      }
    }
  })
}

test "a listed page is due and of its own kind, or is its site's one probe or witness" (seed: u64) {
  on_each_first_list(seed, (state, today, list) => {
    for name, picks in list.group_by(pick => pick.at.site) {
      others = picks.filter(pick => {
        page = state.pages.get(pick.at) else panic("it was proposed")
        page.due_at(state.pace(name)) > today or pick.kind != expected_kind(state, pick.at, page)
      })

      expect others.size <= 1 and others.all(pick => pick.kind is :retry)

      pages = state.pages.all()
        .to_list()
        .filter(((at, page)) => { at.site == name and not page.is_retired() })
      if state.site(name).next_probe() is some(due) and not pages.is_empty() {
        expect picks.size == 1 and due <= today
      } else if not others.is_empty() {
        expect pages.any(
          ((_, page)) => page.failed_days() > 0 and page.due_at(state.pace(name)) <= today
        )
      }
    }
  })
}

test "those lists have every kind, on sites in every condition" {
  var seen = Set<Text>()
  for seed in 0..5 {
    on_each_first_list(u64(seed), (state, _, list) => {
      for pick in list {
        seen.add("{pick.kind.name} {state.site(pick.at.site).condition().name}")
      }
    })
  }

  for name in ["retry", "new", "changing", "routine"] { expect seen.has("{name} awake") }
  expect seen.has("retry asleep") and seen.has("retry vanished")
}
