// Visits a new page on each day that it's due, and returns the intervals that it's given.
fn intervals(changes: [Bool]) -> List<Int> {
  var page = Page(0), seen = List<Int>()
  for has_changed in changes {
    if has_changed { page.record_changed(page.due) } else { page.record_unchanged(page.due) }
    seen.push(page.interval)
  }

  seen
}

expect intervals([false; 10]) == [7, 11, 17, 26, 39, 59, 89, 134, 180, 180]
expect intervals([true, true, true, false, false, false, true]) == [3, 1, 1, 2, 3, 5, 2]

test "a report that's repeated on the same day changes nothing" {
  has_changed = each(true, false)
  var page = Page(0)
  page.record_unchanged(0)
  if has_changed { page.record_changed(7) } else { page.record_unchanged(7) }

  once = copy page
  if has_changed { page.record_changed(7) } else { page.record_unchanged(7) }
  expect page == once
}

test "an early visit that finds no change puts off the next, and keeps the interval" {
  var page = Page(0)
  page.record_unchanged(0)
  page.record_unchanged(6)
  expect page.interval == 7 and page.due == 13
}

test "a failing page is retried less and less often, and an answer clears its failures" {
  var page = Page(0), visits = List<Int>()
  for _ in 0..8 {
    visits.push(page.due)
    page.record_failure(page.due, Site())
  }

  expect visits == [0, 1, 3, 7, 15, 31, 47, 63] and page.failed_days() == 8
  page.record_unchanged(79)
  expect page.failed_days() == 0 and page.due == 86
}

test "a day counts as failed once, and not at all if the page answered that day" {
  var page = Page(0)
  for day in [5, 5, 4] { page.record_failure(day, Site()) }
  expect page.failed_days() == 1

  page.record_unchanged(5)
  page.record_failure(5, Site())
  expect page.failed_days() == 0
}

// Has a page fail on each day that it's due, and returns the days on which it became doubtful and
// expired. `meanwhile` is what the rest of its site did up to that day.
fn decline(meanwhile: fn(edit Site, Day)) -> (Int, Int) {
  var page = Page(1), site = Site(), doubted = 0
  while not page.is_retired() {
    today = page.due
    meanwhile(edit site, today)
    site.record_failure(today)
    page.record_failure(today, site)
    if page.standing is :doubtful { doubted = page.since }
  }

  expect page.due == page.since + 60
  (doubted, page.since)
}

expect decline((site, today) => site.record_answer(today)) == (2, 32)
expect decline((site, today) => site.record_answer(today - 1)) == (32, 160)
expect decline((_, _) => {}) == (192, 240)

test "a retired page is tried less and less often, and comes back if it answers" {
  var page = Page(0), site = Site(), visits = List<Int>()
  for _ in 0..10 {
    today = page.due
    if page.is_retired() { visits.push(today - page.since) }
    site.record_answer(today)
    page.record_failure(today, site)
  }

  expect visits == [60, 120, 240, 480]
  page.record_unchanged(page.due)
  expect page.standing == :live
}
