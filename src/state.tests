// These tests break each rule in `State.rules` on purpose. The routes never do, so nothing else
// would notice if a rule were weakened or removed.
const home = Address { site: "ann.example", url: "https://ann.example/" }
const seen = Address { site: "ann.example", url: "https://ann.example/seen" }
const deleted = Address { site: "ann.example", url: "https://ann.example/deleted" }

// Returns whether the rules let someone with this role make the edit.
fn is_allowed(role: Int, make_edit: fn(edit State)) -> Bool {
  var before = State {}
  before.sites.insert(home.site, Site())
  before.pages.insert(home, Page(0))
  before.pages.insert(seen, seen_on(-5, -3))
  before.deleted.insert(deleted, LastDays { listed: -5, reported: -3 })
  for day in [-1, 0] { before.list(day, 1) }
  before.dropped.insert(-2, 1)
  var after = copy before, tx = saved_state.fake_tx("ann", Moment.epoch(), role)
  make_edit(edit after)
  saved_state.run_rules(before, after, edit tx)
  tx.broken_rule is none
}

test "only the keeper changes limits, shares, pages and sites" {
  expect is_allowed(keeper_role, state => state.limits.daily_budget = 1)
  expect not is_allowed(0, state => state.limits.daily_budget = 1)
  expect is_allowed(keeper_role, state => state.shares.new = 1)
  expect not is_allowed(0, state => state.shares.new = 1)
  expect is_allowed(keeper_role, state => state.pages.remove(home))
  expect not is_allowed(0, state => state.pages.remove(home))
  expect is_allowed(keeper_role, state => state.sites.insert("bo.example", Site()))
  expect not is_allowed(0, state => state.sites.insert("bo.example", Site()))
  days = LastDays { listed: 0, reported: 0 }
  expect is_allowed(keeper_role, state => state.deleted.put(deleted, days))
  expect not is_allowed(0, state => state.deleted.put(deleted, days))
}

test "every page has a site" {
  stray = Address { site: "bo.example", url: "https://bo.example/" }
  expect not is_allowed(keeper_role, state => state.pages.insert(stray, Page(0)))
  expect not is_allowed(keeper_role, state => state.sites.remove(home.site))
}

// Returns a page that has failed on these days, on a site that answered on each of them.
fn failed_on(days: [Day]) -> Page {
  var page = Page(-100), site = Site()
  for day in days {
    site.record_answer(day)
    page.record_failure(day, site)
  }

  page
}

test "a page gains one failed day a day, and expires only on such a day" {
  expect is_allowed(keeper_role, state => state.pages.put(home, failed_on([0])))
  expect not is_allowed(keeper_role, state => state.pages.put(home, failed_on([-1])))
  expect not is_allowed(keeper_role, state => state.pages.put(home, failed_on([-1, 0])))

  expired = failed_on([-40, -30, -20, -10, 0])
  expect has_earned_its_failures(failed_on([-40, -30, -20, -10]), expired, 0)
  expect not has_earned_its_failures(failed_on([-4, -3, -2, -1, 0]), expired, 1)
}

fn seen_on(listed: Day, reported: Day) -> Page {
  var page = Page(-100)
  page.record_listing(listed)
  page.record_unchanged(reported)
  page
}

test "an address keeps its last listing and its last report" {
  (listed, reported, is_kept) = each((-5, -3, true), (0, 0, true), (-6, -3, false), (-5, -4, false))
  expect is_kept
    == is_allowed(keeper_role, state => state.pages.put(seen, seen_on(listed, reported)))
  expect is_kept
    == is_allowed(keeper_role, state => state.pages.put(deleted, seen_on(listed, reported)))
  expect is_kept == is_allowed(keeper_role, state => {
    state.pages.remove(seen)
    state.deleted.put(seen, LastDays { listed, reported })
  })

  expect not is_allowed(keeper_role, state => state.pages.remove(seen))
  expect not is_allowed(keeper_role, state => state.pages.put(deleted, Page(0)))
  expect not is_allowed(keeper_role, state => state.deleted.remove(deleted))
}

fn State.list(edit self, day: Day, count: Int) {
  for i in 0..count {
    @visits.put((day, home.site, "{i}"), Place { position: i, kind: :new })
  }
}

fn State.close(edit self, day: Day) {
  @visits.remove((day, home.site, "0"))
  @dropped.put(day, 1)
}

test "a day's list stays within its limits, and only grows until it's closed" {
  expect is_allowed(keeper_role, state => state.list(0, 10))
  expect not is_allowed(keeper_role, state => state.list(0, 11))
  expect not is_allowed(keeper_role, state => {
    state.limits.daily_budget = 4
    state.list(0, 5)
  })

  expect is_allowed(keeper_role, state => state.close(-1))
  expect not is_allowed(keeper_role, state => state.close(0))
  expect not is_allowed(keeper_role, state => state.visits.remove((-1, home.site, "0")))
  expect not is_allowed(keeper_role, state => state.list(-2, 1))
}

test "a place on a list keeps its position and its kind" {
  (position, kind, is_kept) =
    each((0, Kind.new, true), (1, Kind.new, false), (0, Kind.retry, false))
  place = Place { position, kind }
  expect is_kept == is_allowed(keeper_role, state => state.visits.put((0, home.site, "0"), place))
}

test "a place that an earlier release saved is routine" {
  expect Place.upgrade(3) == Place { position: 3, kind: :routine }
}

test "a closed day stays closed" {
  expect is_allowed(keeper_role, state => state.dropped.put(-2, 2))
  expect not is_allowed(keeper_role, state => state.dropped.remove(-2))
}

test "a member changes only their own claims, and can't verify one" {
  (waiting, verified) = (Claim { code: "c" }, Claim { code: "c", is_verified: true })
  expect is_allowed(0, state => state.claims.put((home.site, "ann"), waiting))
  expect not is_allowed(0, state => state.claims.put((home.site, "bo"), waiting))
  expect not is_allowed(0, state => state.claims.put((home.site, "ann"), verified))
  expect is_allowed(keeper_role, state => state.claims.put((home.site, "bo"), verified))
}

test "a member claims at most 100 sites" {
  count = each(100, 101)
  expect (count == 100) == is_allowed(0, state => {
    for i in 0..count { state.claims.put(("site{i}", "ann"), Claim { code: "c" }) }
  })
}
