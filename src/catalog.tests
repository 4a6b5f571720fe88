import ./fixtures {
  add_pages, answer, change, delete, fail_on, move, page_at, say_gone, url_of, with_pages,
}
import ./page { Standing }

// Strikes and hints

test "failures during an outage don't make up a page's five strikes" {
  var state = with_pages("a/home a/lost")
  for day in [0, 10, 20] { fail_on(edit state, "a/lost", day) }
  expect state.site("a.example").condition() == :asleep

  for day, standing in Map.of_pairs([
    (30, Standing.live),
    (40, :doubtful),
    (50, :doubtful),
    (60, :doubtful),
    (70, :expired),
  ]) {
    answer(edit state, "a/home", day)
    fail_on(edit state, "a/lost", day)
    expect page_at(state, "a/lost").standing == standing
  }
}

test "a retired page's failures say nothing about its site" {
  has_moved = each(true, false)
  var state = with_pages("a/home a/lost")
  for day in [0, 10, 20, 30, 40] {
    answer(edit state, "a/home", day)
    if has_moved {
      move(edit state, "a/lost", "b/lost", day)
    } else {
      fail_on(edit state, "a/lost", day)
    }
  }

  expect page_at(state, "a/lost").is_retired()
  before = state.site("a.example")
  for day in 41..300 by 30 { fail_on(edit state, "a/lost", day) }
  expect state.site("a.example") == before
}

test "a strike is one hint, whether or not the site had answered on the days between" {
  var state = with_pages("a/home a/lost")
  fail_on(edit state, "a/lost", 0)
  answer(edit state, "a/home", 0)
  expect page_at(state, "a/lost").trouble?.hints == 1

  answer(edit state, "a/home", 1)
  fail_on(edit state, "a/lost", 2)
  answer(edit state, "a/home", 2)
  expect page_at(state, "a/lost").trouble?.hints == 2
}

test "a recovery costs the other pages one hint, and the end of a timeout costs none" {
  (flaky_from, hints, standing) = each((5, 3, Standing.live), (6, 4, Standing.doubtful))
  (recovers_on, has_moved) = (each(6, 7), each(true, false))
  var state = with_pages("a/home a/lost a/flaky")
  for day in [0, 2, 4, 6] {
    if day > 0 { answer(edit state, "a/home", day - 1) }
    if day - 1 == flaky_from { fail_on(edit state, "a/flaky", day - 1) }
    fail_on(edit state, "a/lost", day)
  }

  // A fourth hint would make it doubtful.
  expect page_at(state, "a/lost").trouble?.hints == 3
  fail_on(edit state, "a/flaky", 6)
  if has_moved {
    move(edit state, "a/flaky", "b/flaky", recovers_on)
  } else {
    answer(edit state, "a/flaky", recovers_on)
  }

  answer(edit state, "a/home", 7)
  fail_on(edit state, "a/lost", 8)
  expect page_at(state, "a/lost").trouble?.hints == hints
    and page_at(state, "a/lost").standing == standing
}

test "a failing page's `gone` is a recovery only if it wakes its site" {
  (failing, hints, standing) =
    each(("a/post", 4, Standing.doubtful), ("a/post a/x", 3, Standing.live))
  var state = with_pages("a/home a/lost a/post a/x")
  for day in [0, 2, 4, 6] {
    if day > 0 { answer(edit state, "a/home", day - 1) }
    fail_on(edit state, "a/lost", day)
  }

  fail_on(edit state, failing, 6)
  say_gone(edit state, "a/post", 7)
  fail_on(edit state, "a/lost", 8)
  expect page_at(state, "a/lost").trouble?.hints == hints
    and page_at(state, "a/lost").standing == standing
}

// Pages that are gone

test "a `gone` changes nothing if the clock has been set back to before the page's last report" {
  var state = with_pages("a/post a/x a/y")
  fail_on(edit state, "a/post", 5)
  fail_on(edit state, "a/x a/y", 4)
  (page, site) = (page_at(state, "a/post"), state.site("a.example"))
  say_gone(edit state, "a/post", 4)
  expect page_at(state, "a/post") == page and state.site("a.example") == site
  expect page_at(state, "a/x").trouble?.strikes == 0
}

test "a retired page that's gone wakes its site, and makes that day's failures strikes" {
  var state = with_pages("a/old a/x a/y a/z")
  move(edit state, "a/old", "b/old", 0)
  fail_on(edit state, "a/x a/y a/z", 1)
  expect state.site("a.example").condition() == :asleep

  say_gone(edit state, "a/old", 1)
  expect state.site("a.example").condition() == :awake
    and page_at(state, "a/x").trouble?.strikes == 1
}

test "a page that expired without a `gone` only has its recheck put off by one" {
  var state = with_pages("a/home a/lost")
  for day in 0..=40 by 10 {
    answer(edit state, "a/home", day)
    fail_on(edit state, "a/lost", day)
  }

  before = page_at(state, "a/lost")
  say_gone(edit state, "a/lost", 110)
  page = page_at(state, "a/lost")
  expect page.standing == :expired and page.since == 40 and page.due == 180
  expect page.trouble == before.trouble and page.gone_since() is none
}

test "however long a page has been gone, it expires only on its fifth failed day or later" {
  gap = each(14, 30, 1_000)
  var state = with_pages("a/post")
  for i, standing in [Standing.live, :doubtful, :doubtful, :doubtful, :expired] {
    say_gone(edit state, "a/post", i * gap)
    expect page_at(state, "a/post").standing == standing
  }
}

test "a page that has been gone for two weeks is still doubtful for a day first" {
  var state = with_pages("a/post")
  say_gone(edit state, "a/post", 0)
  for day in [1, 3, 7] { fail_on(edit state, "a/post", day) }
  expect page_at(state, "a/post").standing == :live

  for _ in 0..2 { say_gone(edit state, "a/post", 15) }
  expect page_at(state, "a/post").standing == :doubtful
    and page_at(state, "a/post").failed_days() == 5
  say_gone(edit state, "a/post", 16)
  expect page_at(state, "a/post").standing == :expired
}

test "a `failed` doesn't end the two weeks, even as a strike" {
  is_answer_first = each(true, false)
  var state = with_pages("a/home a/post")
  for day in [0, 1, 3, 14] { say_gone(edit state, "a/post", day) }
  if is_answer_first { answer(edit state, "a/home", 15) }
  fail_on(edit state, "a/post", 15)
  say_gone(edit state, "a/post", 15)
  answer(edit state, "a/home", 15)
  expect page_at(state, "a/post").standing == :doubtful
    and page_at(state, "a/post").trouble?.strikes == 5
}

test "a `gone` is a strike that can end a month of failures, without waiting two weeks" {
  var state = with_pages("a/home a/post")
  for day in [0, 10, 20, 29] {
    answer(edit state, "a/home", day)
    fail_on(edit state, "a/post", day)
  }

  say_gone(edit state, "a/post", 30)
  expect page_at(state, "a/post").standing == :expired
}

// Moves

test "a move is an answer, which ends an outage and makes that day's failures strikes" {
  var state = with_pages("a/old a/x a/y a/z")
  fail_on(edit state, "a/x a/y a/z", 1)
  expect state.site("a.example").condition() == :asleep

  move(edit state, "a/old", "b/old", 1)
  expect state.site("a.example").condition() == :awake and state.site("a.example").last_answer == 1
  expect page_at(state, "a/x").trouble?.strikes == 1

  // Nobody has been to the new address yet.
  expect state.site("b.example") == Site()
}

test "a page that moves again is followed, and one that stays where it moved keeps its date" {
  var state = with_pages("a/old")
  move(edit state, "a/old", "b/old", 1)
  move(edit state, "a/old", "b/old", 61)
  expect page_at(state, "a/old").since == 1 and page_at(state, "a/old").last_answer == 61

  move(edit state, "a/old", "a/new", 70)
  expect page_at(state, "a/old").since == 70 and page_at(state, "a/new").due == 70

  for day in [80, 90] { answer(edit state, "a/old", day) }
  expect page_at(state, "a/old").since == 80
}

test "a move to any gemini, gopher or ftp address retires the page, and adds nothing" (
  is_upper: [Bool; 6],
  rest: Text,
) {
  var to = ""
  for i, letter in each("gemini", "gopher", "ftp").bytes {
    to.add("{Char(if is_upper[i] { letter.upper_ascii() } else { letter })}")
  }

  to.add("://{each("a", "Capsule.example:1965", "[::1]")}")
  to.add(each("", "/{rest}", "?{rest}", "#{rest}"))
  var state = with_pages("a/old")
  record(edit state, :moved(Moved { url: url_of("a/old"), to }), 1) catch :bad_target {
    expect to.size > 2_000
    return
  }

  expect page_at(state, "a/old").is_retired() and page_at(state, "a/old").has_moved_to(to)
  expect state.site("a.example").last_answer == 1
    and state.pages.size() == 1
    and state.sites.size() == 1
}

// Deleted pages

test "a page that comes back is new, so even that day's failure counts" {
  answers_first = each(true, false)
  var state = with_pages("a/lost")
  fail_on(edit state, "a/lost", 0)
  if answers_first { answer(edit state, "a/lost", 1) } else { fail_on(edit state, "a/lost", 1) }
  delete(edit state, "a/lost")
  expect add(edit state, url_of("a/lost"), 1) and state.deleted.size() == 0
  expect page_at(state, "a/lost").failed_days() == 0
    and page_at(state, "a/lost").last_answer is none

  fail_on(edit state, "a/lost", 1)
  expect page_at(state, "a/lost").failed_days() == 1
}

test "a page that comes back as a move's target has the moved page's interval" {
  var state = with_pages("a/old a/new")
  change(edit state, "a/old", 0)
  answer(edit state, "a/new", 0)
  delete(edit state, "a/new")
  move(edit state, "a/old", "a/new", 1)
  expect page_at(state, "a/new").interval == 3
}

test "an address keeps its last days through any number of deletions" {
  var state = with_pages("a/home a/unseen")
  answer(edit state, "a/home", 0)
  for day in 1..4 {
    delete(edit state, "a/home")
    add_pages(edit state, "a/home", day)
    expect page_at(state, "a/home").last_days() == LastDays { reported: 0 }
  }

  delete(edit state, "a/unseen")
  expect state.deleted.size() == 0
}
