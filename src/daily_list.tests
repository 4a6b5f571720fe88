import ./catalog { Moved, Visited }
import ./limits { Limits, Pace }
import ./shares { Shares }
import ./state { Claim }

// A page is written as its site's letter and a number, as in "a1".
fn url_of(name: Str) -> Text { "https://{name[..1]}/{name[1..]}" }

fn name_of(at: Address) -> Text { "{at.site}{at.url.cut_last('/').1 else ""}" }

fn State.add(edit self, names: Str, today: Day) {
  for name in names.words() { _ = catalog.add(edit self, url_of(name), today) }
}

fn State.answer(edit self, names: Str, today: Day) {
  for name in names.words() {
    catalog.record(edit self, :unchanged(Visited { url: url_of(name) }), today)
  }
}

fn State.change(edit self, names: Str, today: Day) {
  for name in names.words() {
    catalog.record(edit self, :changed(Visited { url: url_of(name) }), today)
  }
}

fn State.fail_on(edit self, names: Str, today: Day) {
  for name in names.words() {
    catalog.record(edit self, :failed(Visited { url: url_of(name) }), today)
  }
}

fn State.say_gone(edit self, name: Str, today: Day) {
  catalog.record(edit self, :gone(Visited { url: url_of(name) }), today)
}

fn State.move(edit self, name: Str, to: Str, today: Day) {
  catalog.record(edit self, :moved(Moved { url: url_of(name), to: url_of(to) }), today)
}

fn State.slow_down(edit self, site: Str, days_between_visits: limits.DaysBetweenVisits) {
  @claims.put((site, "ann"), Claim {
    code: "c",
    is_verified: true,
    pace: Pace { days_between_visits },
  })
}

fn State.list(edit self, today: Day) -> Text {
  proposed = planner.propose(self, today)
  hand_out(edit self, proposed, today).map(at => name_of(at)).join(" ")
}

// This is like `list`, with each page's kind, as in "a1:new".
fn State.list_kinds(edit self, today: Day) -> Text {
  proposed = planner.propose(self, today)
  listed = hand_out(edit self, proposed, today)
  listed.map(at => "{name_of(at)}:{view(self, at, today).kind.name}").join(" ")
}

fn with_pages(names: Str, daily_budget: limits.Budget, site_limit: limits.SiteLimit) -> State {
  var state = State { limits: Limits { daily_budget, site_limit } }
  state.add(names, 0)
  state
}

test "sites take turns, up to the budget and their limits" {
  (budget, limit, list) = each(
    (9, 9, "a1 b1 c1 a2 c2 a3"),
    (4, 9, "a1 b1 c1 a2"),
    (9, 1, "a1 b1 c1"),
    (0, 9, ""),
    (9, 0, ""),
  )
  var state = with_pages("a1 a2 a3 b1 c1 c2", budget, limit)
  expect state.list(0) == list
}

test "only due pages are listed, and the longest wait goes first" {
  var state = with_pages("a1 b1 b2", 9, 9)
  state.answer("b2", 0)
  state.answer("a1", 1)
  state.answer("b1", 2)
  (today, list) = each((6, ""), (7, "b2"), (9, "b2 a1 b1"))
  expect state.list(today) == list
}

test "asking again gives what's left of the same list" {
  var state = with_pages("a1 a2 a3 b1 b2", 3, 9)
  expect state.list(0) == "a1 b1 a2"
  state.answer("a1", 0)
  expect state.list(0) == "b1 a2"
  state.answer("b1 a2", 0)
  expect state.list(0) == ""
  expect state.list(1) == "a3 b2"
}

test "a page that's added later joins the list if there's room" {
  var state = with_pages("a1", 3, 9)
  expect state.list(0) == "a1"
  state.add("a2 a3 b1", 0)
  expect state.list(0) == "a1 b1 a2"
}

test "a lowered limit applies at once, and frees no room" {
  var state = with_pages("a1 a2 a3 b1", 4, 9)
  expect state.list(0) == "a1 b1 a2 a3"
  state.answer("a3", 0)
  state.add("c1", 0)
  state.limits.site_limit = 2
  expect state.list(0) == "a1 b1"
  state.limits.daily_budget = 2
  expect state.list(0) == "a1"
}

test "a plan that's out of date adds nothing that's listed, visited or removed" {
  var state = with_pages("a1 b1 c1 d1", 9, 9)
  stale = planner.propose(state, 0)
  _ = hand_out(edit state, stale[..1], 0)
  state.answer("b1", 0)
  state.pages.remove(stale[2].at)
  expect hand_out(edit state, stale, 0) == [stale[0].at, stale[3].at] and state.visits.size() == 2
}

test "a page that's proposed twice is listed once" {
  var state = with_pages("a1", 9, 9)
  proposed = planner.propose(state, 0)
  expect hand_out(edit state, proposed + proposed, 0) == proposed.map(pick => pick.at)
}

test "old lists are dropped" {
  var state = with_pages("a1", 9, 9)
  for day in 0..5 { _ = state.list(day) }
  expect state.visits.size() == 2
}

test "a failing page shares its turn with the page that answered last" {
  var state = with_pages("a1 a2 a3 b1", 9, 9)
  state.answer("a2", 0)
  state.answer("a3", 1)
  state.fail_on("a1", 1)
  state.add("c1", 2)
  expect state.list(2) == "b1 a1 a3 c1"
}

test "a sleeping site gets one probe, of a page that hasn't failed" {
  var state = with_pages("a1 a2 a3 a4 a5", 9, 9)
  state.fail_on("a1 a2 a3", 0)
  expect state.list(1) == "a4"
  state.fail_on("a4", 1)
  expect state.list(1) == "" and state.list(2) == "" and state.list(3) == "a5"
  state.answer("a5", 3)
  expect state.list(3) == "a1 a2 a3 a4"
}

test "a sleeping site isn't probed on a day that it has pages listed already" {
  var state = with_pages("a1 a2 a3", 9, 9)
  state.fail_on("a1 a2 a3", 0)
  expect state.list(1) == "a1"

  // The new page is now the likeliest to answer, but the probe is still out.
  state.add("a4", 1)
  expect state.list(1) == "a1"
}

test "a sleeping site's probe is of a page that its owner allows" {
  var state = with_pages("a1 a2 a3 a4 a5", 9, 9)
  state.slow_down("a", 5)
  state.fail_on("a1", 0)
  state.answer("a2", 3)
  state.fail_on("a3 a4 a5", 4)
  expect state.list(5) == "a1"
}

test "a sleeping site with only retired pages still has them rechecked" {
  var state = with_pages("a1 a2 a3 a4", 9, 9)
  state.move("a1", "b1", 0)
  state.fail_on("a2 a3 a4", 1)
  for name in "a2 a3 a4".words() { state.pages.remove(Address { site: "a", url: url_of(name) }) }
  expect state.list(59) == "b1" and state.list(60) == "a1 b1"
}

test "a site's own limit may be above the usual one, and a full site takes no room from it" {
  var state = with_pages("a1 a2 a3 b1 b2 b3", 4, 2)
  _ = state.sites.update("b", site => { site.own_limit = 3 })
  expect state.list(0) == "a1 b1 a2 b2"
  state.limits.daily_budget = 5
  expect state.list(0) == "a1 b1 a2 b2 b3"
}

test "a page that's waiting for its owner's pace takes no room from the rest" {
  var state = with_pages("a1", 9, 1)
  state.slow_down("a", 30)
  state.answer("a1", 0)
  state.add("a2", 8)
  expect state.list(8) == "a2"
}

test "a witness takes up one place, and only within its site's limit" {
  (budget, limit, list) = each((2, 1, "a2 b1"), (9, 3, "a2 a1 b1 a3"))
  var state = with_pages("a1", budget, limit)
  state.fail_on("a1", 0)
  state.add("a2 a3 b1", 2)
  expect state.list(2) == list
}

test "a witness that's listed already leaves the room to its failing page" {
  var state = with_pages("a1 a2", 1, 9)
  state.fail_on("a1", 0)
  expect state.list(1) == "a2"
  state.limits.daily_budget = 2
  expect state.list(1) == "a2 a1"
}

test "no witness is sent once the site has answered that day" {
  var state = with_pages("a1 a2 a3", 9, 9)
  state.fail_on("a1", 0)
  state.answer("a2", 0)
  state.answer("a3", 1)
  expect state.list(1) == "a1"
}

test "a failure that's ignored doesn't decide whether a page brings a witness" {
  (is_gone_first, list) = each((true, "a1"), (false, "a1 a2"))
  var state = with_pages("a1 a2", 9, 9)
  state.answer("a2", 0)
  if is_gone_first { state.say_gone("a1", 0) }
  state.fail_on("a1", 0)
  state.say_gone("a1", 0)
  expect state.list(1) == list
}

test "an expired page's recheck needs no witness" {
  var state = with_pages("a1 a2", 9, 9)
  for day in 0..=40 by 10 {
    state.answer("a2", day)
    state.fail_on("a1", day)
  }

  state.answer("a2", 99)
  expect state.list(100) == "a1"
}

test "a page that's never reported on doesn't hold up the rest of its site" {
  var state = with_pages("a1 a2", 9, 1)
  expect state.list(0) == "a1" and state.list(1) == "a2"
}

test "a probe that's never reported on doesn't keep its site asleep" {
  var state = with_pages("a1 a2 a3 a4", 9, 9)
  state.fail_on("a1 a2 a3", 0)
  expect List.filled_by(9, i => i + 1).any(day => state.list(day) == "a1")
}

test "a probe that gets no report is replaced the next day, behind what has waited longer" {
  var state = with_pages("a1 a2 a3 a4", 1, 9)
  state.fail_on("a1 a2 a3", 0)
  expect state.list(3) == "a4"
  state.add("b1", 3)
  expect state.list(4) == "b1" and state.list(5) == "a1"
}

test "a sleeping site whose only live page gets no report still has its rechecks" {
  var state = with_pages("a1 a2 a3 a4 a5", 9, 9)
  state.move("a1", "a5", 0)
  state.fail_on("a2 a3 a4", 1)
  for name in "a2 a3 a4".words() { state.pages.remove(Address { site: "a", url: url_of(name) }) }
  expect state.list(59) == "a5" and state.list(60) == "a1"
}

test "a witness that gets no report doesn't keep its failing page's place" {
  var state = with_pages("a1 a2", 9, 1)
  state.fail_on("a1", 0)
  expect state.list(1) == "a2" and state.list(2) == "a1"
}

test "a page has the first kind that fits" {
  var state = with_pages("a1 b1 c1 d1 e1 f1", 9, 9)
  state.change("a1 b1 c1 f1", 0)
  state.move("a1", "g1", 1)
  state.fail_on("a1 b1", 2)
  state.answer("e1", 2)
  _ = catalog.remove(edit state, Address { site: "f", url: url_of("f1") })
  state.add("f1", 4)
  expect state.list_kinds(70) == "d1:new g1:new b1:retry c1:changing f1:new e1:routine a1:routine"
}

test "a page stops being `changing` when its interval reaches a week" {
  var state = with_pages("a1", 9, 9)
  state.change("a1", 0)
  state.answer("a1", 3)
  expect state.list_kinds(8) == "a1:changing"
  state.answer("a1", 8)
  expect state.list_kinds(16) == "a1:routine"
}

test "on a site that's asleep or has vanished, a page that never failed is a retry" {
  var state = with_pages("a1 a2 a3 a4", 9, 9)
  state.fail_on("a1 a2 a3", 0)
  expect state.list_kinds(1) == "a4:retry"

  for day in 30..=180 by 30 { state.fail_on("a1", day) }
  state.add("a5", 180)  // This is the witness, which goes first on a silent site.
  expect state.site("a").condition() == :vanished
  expect state.list_kinds(180) == "a5:retry a2:retry a3:retry a4:retry"
}

test "a witness is a retry, unless it was ahead of the failing page anyway" {
  (added_on, list) = each((0, "a2:new a1:retry"), (5, "a1:retry a2:retry"))
  var state = with_pages("a1 a3", 9, 9)
  state.move("a3", "a1", 1)  // The site has answered, and only a2 can be the witness.
  state.fail_on("a1", 1)
  state.add("a2", added_on)
  expect state.list_kinds(5) == list
}

test "sites take turns within a share, counting the pages that they have already" {
  var state = with_pages("a1 b1 c1", 4, 9)
  state.answer("a1 b1 c1", 0)
  state.add("a2 a3", 8)
  state.add("d1 d2", 9)
  state.shares.new = 75
  expect state.list_kinds(9) == "a1:routine d1:new a2:new d2:new"
}

test "a witness that a share had no room for goes before the rest" {
  var state = with_pages("a1 b1 c1 d1 d2", 4, 9)
  state.answer("a1 b1 c1", 0)
  state.answer("d2", 8)
  state.fail_on("d1", 8)
  state.shares = Shares { retry: 25, new: 50, changing: 0 }
  expect state.list_kinds(9) == "a1:routine d1:retry d2:retry b1:routine"
}

test "missing witnesses come after the shares, in their failing pages' turns" {
  (budget, list) = each((9, "b1 a1 c1 b2 a2"), (4, "b1 a1 c1 b2"))
  var state = with_pages("a1 a2 b1 b2", budget, 2)
  state.answer("a2 b2", 0)
  state.fail_on("a1 b1", 0)
  state.fail_on("a1", 1)
  state.answer("a2", 2)
  state.add("c1", 5)
  state.shares.new = 50
  expect state.list(5) == list
}

test "a witness that goes first isn't sent again when its failing page follows" {
  var state = with_pages("a1 a2 a3", 9, 3)
  state.answer("a2 a3", 0)
  state.fail_on("a1", 1)
  state.shares.retry = 90
  expect state.list_kinds(2) == "a2:retry a1:retry"
}

test "an owner's pages a day are cut to the open part too" {
  var state = with_pages("a1 a2", 10, 10)
  state.answer("a1 a2", 0)
  state.add("a3", 8)
  pace = Pace { pages_per_day: 2 }
  state.claims.put(("a", "ann"), Claim { code: "c", is_verified: true, pace })
  state.shares.new = 50
  expect state.list(8) == "a1 a3"
}
