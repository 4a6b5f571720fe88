import ./daily_list { list_kinds }
import ./fixtures {
  add_claim, add_pages, answer, delete, fail_on, list_names, move, say_gone, with_pages,
}
import ./shares { Shares }

// Due pages and their turns

test "sites take turns, up to the budget and their limits" {
  (budget, limit, list) = each(
    (9, 9, "a/1 b/1 c/1 a/2 c/2 a/3"),
    (4, 9, "a/1 b/1 c/1 a/2"),
    (9, 1, "a/1 b/1 c/1"),
    (0, 9, ""),
    (9, 0, ""),
  )
  var state = with_pages("a/1 a/2 a/3 b/1 c/1 c/2", budget, limit)
  expect list_names(edit state, 0) == list
}

test "only due pages are listed, and the longest wait goes first" {
  var state = with_pages("a/1 b/1 b/2", 9, 9)
  answer(edit state, "b/2", 0)
  answer(edit state, "a/1", 1)
  answer(edit state, "b/1", 2)
  (today, list) = each((6, ""), (7, "b/2"), (9, "b/2 a/1 b/1"))
  expect list_names(edit state, today) == list
}

test "a site's own limit may be above the usual one, and a full site takes no room from it" {
  var state = with_pages("a/1 a/2 a/3 b/1 b/2 b/3", 4, 2)
  _ = state.sites.update("b.example", site => { site.own_limit = 3 })
  expect list_names(edit state, 0) == "a/1 b/1 a/2 b/2"
  state.limits.daily_budget = 5
  expect list_names(edit state, 0) == "a/1 b/1 a/2 b/2 b/3"
}

test "a page that's waiting for its owner's pace takes no room from the rest" {
  var state = with_pages("a/1", 9, 1)
  add_claim(edit state, "a.example", Pace { days_between_visits: 30 })
  answer(edit state, "a/1", 0)
  add_pages(edit state, "a/2", 8)
  expect list_names(edit state, 8) == "a/2"
}

test "a page that's never reported on doesn't hold up the rest of its site" {
  var state = with_pages("a/1 a/2", 9, 1)
  expect list_names(edit state, 0) == "a/1" and list_names(edit state, 1) == "a/2"
}

// Witnesses

test "a failing page shares its turn with the page that answered last" {
  var state = with_pages("a/1 a/2 a/3 b/1", 9, 9)
  answer(edit state, "a/2", 0)
  answer(edit state, "a/3", 1)
  fail_on(edit state, "a/1", 1)
  add_pages(edit state, "c/1", 2)
  expect list_names(edit state, 2) == "b/1 a/1 a/3 c/1"
}

test "a witness takes up one place, and only within its site's limit" {
  (budget, limit, list) = each((2, 1, "a/2 b/1"), (9, 3, "a/2 a/1 b/1 a/3"))
  var state = with_pages("a/1", budget, limit)
  fail_on(edit state, "a/1", 0)
  add_pages(edit state, "a/2 a/3 b/1", 2)
  expect list_names(edit state, 2) == list
}

test "a witness that's listed already leaves the room to its failing page" {
  var state = with_pages("a/1 a/2", 1, 9)
  fail_on(edit state, "a/1", 0)
  expect list_names(edit state, 1) == "a/2"
  state.limits.daily_budget = 2
  expect list_names(edit state, 1) == "a/2 a/1"
}

test "no witness is sent once the site has answered that day" {
  var state = with_pages("a/1 a/2 a/3", 9, 9)
  fail_on(edit state, "a/1", 0)
  answer(edit state, "a/2", 0)
  answer(edit state, "a/3", 1)
  expect list_names(edit state, 1) == "a/1"
}

test "a failure that's ignored doesn't decide whether a page brings a witness" {
  (is_gone_first, list) = each((true, "a/1"), (false, "a/1 a/2"))
  var state = with_pages("a/1 a/2", 9, 9)
  answer(edit state, "a/2", 0)
  if is_gone_first { say_gone(edit state, "a/1", 0) }
  fail_on(edit state, "a/1", 0)
  say_gone(edit state, "a/1", 0)
  expect list_names(edit state, 1) == list
}

test "an expired page's recheck needs no witness" {
  var state = with_pages("a/1 a/2", 9, 9)
  for day in 0..=40 by 10 {
    answer(edit state, "a/2", day)
    fail_on(edit state, "a/1", day)
  }

  answer(edit state, "a/2", 99)
  expect list_names(edit state, 100) == "a/1"
}

test "a witness that gets no report doesn't keep its failing page's place" {
  var state = with_pages("a/1 a/2", 9, 1)
  fail_on(edit state, "a/1", 0)
  expect list_names(edit state, 1) == "a/2" and list_names(edit state, 2) == "a/1"
}

test "a witness is a retry, unless it was ahead of the failing page anyway" {
  (added_on, list) = each((0, "a/2:new a/1:retry"), (5, "a/1:retry a/2:retry"))
  var state = with_pages("a/1 a/3", 9, 9)
  move(edit state, "a/3", "a/1", 1)  // The site has answered, and only a/2 can be the witness.
  fail_on(edit state, "a/1", 1)
  add_pages(edit state, "a/2", added_on)
  expect list_kinds(edit state, 5) == list
}

// Probes

test "a sleeping site gets one probe, of a page that hasn't failed" {
  var state = with_pages("a/1 a/2 a/3 a/4 a/5", 9, 9)
  fail_on(edit state, "a/1 a/2 a/3", 0)
  expect list_names(edit state, 1) == "a/4"
  fail_on(edit state, "a/4", 1)
  expect list_names(edit state, 1) == ""
    and list_names(edit state, 2) == ""
    and list_names(edit state, 3) == "a/5"
  answer(edit state, "a/5", 3)
  expect list_names(edit state, 3) == "a/1 a/2 a/3 a/4"
}

test "a sleeping site isn't probed on a day that it has pages listed already" {
  var state = with_pages("a/1 a/2 a/3", 9, 9)
  fail_on(edit state, "a/1 a/2 a/3", 0)
  expect list_names(edit state, 1) == "a/1"

  // The new page is now the likeliest to answer, but the probe is still out.
  add_pages(edit state, "a/4", 1)
  expect list_names(edit state, 1) == "a/1"
}

test "a sleeping site's probe is of a page that its owner allows" {
  var state = with_pages("a/1 a/2 a/3 a/4 a/5", 9, 9)
  add_claim(edit state, "a.example", Pace { days_between_visits: 5 })
  fail_on(edit state, "a/1", 0)
  answer(edit state, "a/2", 3)
  fail_on(edit state, "a/3 a/4 a/5", 4)
  expect list_names(edit state, 5) == "a/1"
}

test "a sleeping site with only retired pages still has them rechecked" {
  var state = with_pages("a/1 a/2 a/3 a/4", 9, 9)
  move(edit state, "a/1", "b/1", 0)
  fail_on(edit state, "a/2 a/3 a/4", 1)
  delete(edit state, "a/2 a/3 a/4")
  expect list_names(edit state, 59) == "b/1" and list_names(edit state, 60) == "a/1 b/1"
}

test "a probe that's never reported on doesn't keep its site asleep" {
  var state = with_pages("a/1 a/2 a/3 a/4", 9, 9)
  fail_on(edit state, "a/1 a/2 a/3", 0)
  expect List.filled_by(9, i => i + 1).any(day => list_names(edit state, day) == "a/1")
}

test "a probe that gets no report is replaced the next day, behind what has waited longer" {
  var state = with_pages("a/1 a/2 a/3 a/4", 1, 9)
  fail_on(edit state, "a/1 a/2 a/3", 0)
  expect list_names(edit state, 3) == "a/4"
  add_pages(edit state, "b/1", 3)
  expect list_names(edit state, 4) == "b/1" and list_names(edit state, 5) == "a/1"
}

test "a sleeping site whose only live page gets no report still has its rechecks" {
  var state = with_pages("a/1 a/2 a/3 a/4 a/5", 9, 9)
  move(edit state, "a/1", "a/5", 0)
  fail_on(edit state, "a/2 a/3 a/4", 1)
  delete(edit state, "a/2 a/3 a/4")
  expect list_names(edit state, 59) == "a/5" and list_names(edit state, 60) == "a/1"
}

// Shares

test "sites take turns within a share, counting the pages that they have already" {
  var state = with_pages("a/1 b/1 c/1", 4, 9)
  answer(edit state, "a/1 b/1 c/1", 0)
  add_pages(edit state, "a/2 a/3", 8)
  add_pages(edit state, "d/1 d/2", 9)
  state.shares.new = 75
  expect list_kinds(edit state, 9) == "a/1:routine d/1:new a/2:new d/2:new"
}

test "an owner's pages a day are cut to the open part too" {
  var state = with_pages("a/1 a/2", 10, 10)
  answer(edit state, "a/1 a/2", 0)
  add_pages(edit state, "a/3", 8)
  add_claim(edit state, "a.example", Pace { pages_per_day: 2 })
  state.shares.new = 50
  expect list_names(edit state, 8) == "a/1 a/3"
}

test "a witness that a share had no room for goes before the rest" {
  var state = with_pages("a/1 b/1 c/1 d/1 d/2", 4, 9)
  answer(edit state, "a/1 b/1 c/1", 0)
  answer(edit state, "d/2", 8)
  fail_on(edit state, "d/1", 8)
  state.shares = Shares { retry: 25, new: 50, changing: 0 }
  expect list_kinds(edit state, 9) == "a/1:routine d/1:retry d/2:retry b/1:routine"
}

test "missing witnesses come after the shares, in their failing pages' turns" {
  (budget, list) = each((9, "b/1 a/1 c/1 b/2 a/2"), (4, "b/1 a/1 c/1 b/2"))
  var state = with_pages("a/1 a/2 b/1 b/2", budget, 2)
  answer(edit state, "a/2 b/2", 0)
  fail_on(edit state, "a/1 b/1", 0)
  fail_on(edit state, "a/1", 1)
  answer(edit state, "a/2", 2)
  add_pages(edit state, "c/1", 5)
  state.shares.new = 50
  expect list_names(edit state, 5) == list
}

test "a witness that goes first isn't sent again when its failing page follows" {
  var state = with_pages("a/1 a/2 a/3", 9, 3)
  answer(edit state, "a/2 a/3", 0)
  fail_on(edit state, "a/1", 1)
  state.shares.retry = 90
  expect list_kinds(edit state, 2) == "a/2:retry a/1:retry"
}
