// Small random indexes that have fallen behind, with pages of every kind, and sites that are awake,
// asleep and vanished.
import random
import ./address { Address }
import ./catalog { Moved, Report, Visited }
import ./fixtures { add_claim, ask_for_list }
import ./kind { Kind }
import ./limits { Limits, Pace }
import ./page { Page }
import ./shares { Shares }
import ./state { State }

const site_count = 12

fn pick_address(edit rng: random.Rng) -> Address {
  site = "site{rng.below(1 + rng.below(site_count))}"
  Address { site, url: "https://{site}/{rng.below(7)}" }
}

pub fn pick_shares(edit rng: random.Rng) -> Shares {
  first = rng.below(91)
  second = rng.below(91 - first)
  var parts = [first, second, [0, rng.below(91 - first - second)][rng.below(2)]]
  rng.shuffle(edit parts)
  Shares { retry: parts[0], new: parts[1], changing: parts[2] }
}

pub fn pick_limits(edit rng: random.Rng) -> Limits {
  Limits { daily_budget: rng.below(30), site_limit: rng.below(7) }
}

// Every third site is nearly always down.
pub fn report_on(edit state: State, edit rng: random.Rng, at: Address, today: Int) {
  visited = Visited { url: at.url }
  is_down = ["site1", "site4", "site7", "site10"].has(at.site) and rng.below(30) > 0
  report: Report = match if is_down { 0 } else { rng.below(14) } {
    0..=2 => :failed(visited)
    3..=6 => :changed(visited)
    7 => :moved(Moved { url: at.url, to: pick_address(edit rng).url })
    8..=9 => :gone(visited)
    else => :unchanged(visited)
  }

  catalog.record(edit state, report, today) catch _ {}
}

fn take_a_step(edit state: State, edit rng: random.Rng, today: Int) {
  at = pick_address(edit rng)
  match rng.below(24) {
    0 => _ = catalog.remove(edit state, at)
    1 => _ = state.sites.update(at.site, site => { site.own_limit = rng.below(7) })
    2 => {
      pace = Pace { days_between_visits: 1 + rng.below(12), pages_per_day: 1 + rng.below(7) }
      add_claim(edit state, at.site, pace, is_verified: rng.below(2) == 0)
    }
    3 => {
      state.limits = pick_limits(edit rng)
      state.shares = pick_shares(edit rng)
      for listed in ask_for_list(edit state, today) {
        if rng.below(4) > 0 { report_on(edit state, edit rng, listed, today) }
      }
    }
    4..=11 => _ = catalog.add(edit state, at.url, today)
    else => report_on(edit state, edit rng, at, today)
  }
}

// Calls `check` on each of a run of days, after a few reports but before its first list.
pub fn on_each_day(edit rng: random.Rng, check: fn(State, Int, edit random.Rng)) {
  var state = State {}, today = 0
  for _ in 0..30 {
    for _ in 0..15 { take_a_step(edit state, edit rng, today) }
    today += [1, 1, 1, 2, 5, 9, 40][rng.below(7)]
    for _ in 0..rng.below(3) {
      report_on(edit state, edit rng, pick_address(edit rng), today)
    }

    check(state, today, edit rng)
  }
}

// This follows the README's words, and doesn't share code with `kind_of`.
pub fn expected_kind(state: State, at: Address, page: Page) -> Kind {
  fits = [
    (Kind.routine, page.standing is :expired | :moved),
    (
      Kind.retry,
      page.trouble is not none or state.site(at.site).condition() is :asleep | :vanished,
    ),
    (Kind.new, page.last_answer is none),
    (Kind.changing, page.interval <= 6),
  ]
  fits.first_where(fit => fit.1)?.0 else :routine
}
