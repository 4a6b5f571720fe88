import ./page { Standing }
import ./site { Condition }

// These are about one site, whose pages are named by a word each.
fn url_of(name: Str) -> Text { "https://a/{name}" }

fn with_pages(names: Str) -> State {
  var state = State {}
  for name in names.words() { _ = add(edit state, url_of(name), 0) }
  state
}

fn State.page(self, name: Str) -> Page {
  @pages.get(Address { site: "a", url: url_of(name) }) else panic("it was added")
}

fn State.condition(self) -> Condition { @site("a").condition() }

fn State.answer(edit self, name: Str, today: Day) {
  record(edit self, :unchanged(Visited { url: url_of(name) }), today)
}

fn State.move_away(edit self, name: Str, today: Day) {
  record(edit self, :moved(Moved { url: url_of(name), to: "https://b/{name}" }), today)
}

fn State.fail_on(edit self, names: Str, today: Day) {
  for name in names.words() {
    record(edit self, :failed(Visited { url: url_of(name) }), today)
  }
}

fn State.say_gone(edit self, name: Str, today: Day) {
  record(edit self, :gone(Visited { url: url_of(name) }), today)
}

test "failures during an outage don't make up a page's five strikes" {
  var state = with_pages("home lost")
  for day in [0, 10, 20] { state.fail_on("lost", day) }
  expect state.condition() == :asleep

  for day, standing in Map.of_pairs([
    (30, Standing.live),
    (40, :doubtful),
    (50, :doubtful),
    (60, :doubtful),
    (70, :expired),
  ]) {
    state.answer("home", day)
    state.fail_on("lost", day)
    expect state.page("lost").standing == standing
  }
}

test "a move is an answer, which ends an outage and makes that day's failures strikes" {
  var state = with_pages("old x y z")
  state.fail_on("x y z", 1)
  expect state.condition() == :asleep

  state.move_away("old", 1)
  expect state.condition() == :awake and state.site("a").last_answer == 1
  expect state.page("x").trouble?.strikes == 1

  // Nobody has been to the new address yet.
  expect state.site("b") == Site()
}

test "a retired page's failures say nothing about its site" {
  has_moved = each(true, false)
  var state = with_pages("home lost")
  for day in [0, 10, 20, 30, 40] {
    state.answer("home", day)
    if has_moved { state.move_away("lost", day) } else { state.fail_on("lost", day) }
  }

  expect state.page("lost").is_retired()
  before = state.site("a")
  for day in 41..300 by 30 { state.fail_on("lost", day) }
  expect state.site("a") == before
}

test "a recovery costs the other pages one hint, and the end of a timeout costs none" {
  (flaky_from, hints, standing) = each((5, 3, Standing.live), (6, 4, Standing.doubtful))
  (recovers_on, has_moved) = (each(6, 7), each(true, false))
  var state = with_pages("home lost flaky")
  for day in [0, 2, 4, 6] {
    if day > 0 { state.answer("home", day - 1) }
    if day - 1 == flaky_from { state.fail_on("flaky", day - 1) }
    state.fail_on("lost", day)
  }

  // A fourth hint would make it doubtful.
  expect state.page("lost").trouble?.hints == 3
  state.fail_on("flaky", 6)
  if has_moved { state.move_away("flaky", recovers_on) } else { state.answer("flaky", recovers_on) }
  state.answer("home", 7)
  state.fail_on("lost", 8)
  expect state.page("lost").trouble?.hints == hints and state.page("lost").standing == standing
}

test "a failing page's `gone` is a recovery only if it wakes its site" {
  (failing, hints, standing) = each(("post", 4, Standing.doubtful), ("post x", 3, Standing.live))
  var state = with_pages("home lost post x")
  for day in [0, 2, 4, 6] {
    if day > 0 { state.answer("home", day - 1) }
    state.fail_on("lost", day)
  }

  state.fail_on(failing, 6)
  state.say_gone("post", 7)
  state.fail_on("lost", 8)
  expect state.page("lost").trouble?.hints == hints and state.page("lost").standing == standing
}

test "a `gone` changes nothing if the clock has been set back to before the page's last report" {
  var state = with_pages("post x y")
  state.fail_on("post", 5)
  state.fail_on("x y", 4)
  (page, site) = (state.page("post"), state.site("a"))
  state.say_gone("post", 4)
  expect state.page("post") == page and state.site("a") == site
  expect state.page("x").trouble?.strikes == 0
}

test "a retired page that's gone wakes its site, and makes that day's failures strikes" {
  var state = with_pages("old x y z")
  state.move_away("old", 0)
  state.fail_on("x y z", 1)
  expect state.condition() == :asleep

  state.say_gone("old", 1)
  expect state.condition() == :awake and state.page("x").trouble?.strikes == 1
}

test "a page that expired without a `gone` only has its recheck put off by one" {
  var state = with_pages("home lost")
  for day in 0..=40 by 10 {
    state.answer("home", day)
    state.fail_on("lost", day)
  }

  before = state.page("lost")
  state.say_gone("lost", 110)
  page = state.page("lost")
  expect page.standing == :expired and page.since == 40 and page.due == 180
  expect page.trouble == before.trouble and page.gone_since() is none
}

test "however long a page has been gone, it expires only on its fifth failed day or later" {
  gap = each(14, 30, 1_000)
  var state = with_pages("post")
  for i, standing in [Standing.live, :doubtful, :doubtful, :doubtful, :expired] {
    state.say_gone("post", i * gap)
    expect state.page("post").standing == standing
  }
}

test "a page that has been gone for two weeks is still doubtful for a day first" {
  var state = with_pages("post")
  state.say_gone("post", 0)
  for day in [1, 3, 7] { state.fail_on("post", day) }
  expect state.page("post").standing == :live

  for _ in 0..2 { state.say_gone("post", 15) }
  expect state.page("post").standing == :doubtful and state.page("post").failed_days() == 5
  state.say_gone("post", 16)
  expect state.page("post").standing == :expired
}

test "a `failed` doesn't end the two weeks, even as a strike" {
  is_answer_first = each(true, false)
  var state = with_pages("home post")
  for day in [0, 1, 3, 14] { state.say_gone("post", day) }
  if is_answer_first { state.answer("home", 15) }
  state.fail_on("post", 15)
  state.say_gone("post", 15)
  state.answer("home", 15)
  expect state.page("post").standing == :doubtful and state.page("post").trouble?.strikes == 5
}

test "a `gone` is a strike that can end a month of failures, without waiting two weeks" {
  var state = with_pages("home post")
  for day in [0, 10, 20, 29] {
    state.answer("home", day)
    state.fail_on("post", day)
  }

  state.say_gone("post", 30)
  expect state.page("post").standing == :expired
}

test "a strike is one hint, whether or not the site had answered on the days between" {
  var state = with_pages("home lost")
  state.fail_on("lost", 0)
  state.answer("home", 0)
  expect state.page("lost").trouble?.hints == 1

  state.answer("home", 1)
  state.fail_on("lost", 2)
  state.answer("home", 2)
  expect state.page("lost").trouble?.hints == 2
}

test "a page that moves again is followed, and one that stays where it moved keeps its date" {
  var state = with_pages("old")
  state.move_away("old", 1)
  state.move_away("old", 61)
  expect state.page("old").since == 1 and state.page("old").last_answer == 61

  record(edit state, :moved(Moved { url: url_of("old"), to: url_of("new") }), 70)
  expect state.page("old").since == 70 and state.page("new").due == 70

  for day in [80, 90] { state.answer("old", day) }
  expect state.page("old").since == 80
}

fn State.delete(edit self, name: Str) {
  expect remove(edit self, Address { site: "a", url: url_of(name) })
}

test "a page that comes back is new, so even that day's failure counts" {
  answers_first = each(true, false)
  var state = with_pages("lost")
  state.fail_on("lost", 0)
  if answers_first { state.answer("lost", 1) } else { state.fail_on("lost", 1) }
  state.delete("lost")
  expect add(edit state, url_of("lost"), 1) and state.deleted.size() == 0
  expect state.page("lost").failed_days() == 0 and state.page("lost").last_answer is none

  state.fail_on("lost", 1)
  expect state.page("lost").failed_days() == 1
}

test "a page that comes back as a move's target has the moved page's interval" {
  var state = with_pages("old new")
  record(edit state, :changed(Visited { url: url_of("old") }), 0)
  state.answer("new", 0)
  state.delete("new")
  record(edit state, :moved(Moved { url: url_of("old"), to: url_of("new") }), 1)
  expect state.page("new").interval == 3
}

test "an address keeps its last days through any number of deletions" {
  var state = with_pages("home unseen")
  state.answer("home", 0)
  for day in 1..4 {
    state.delete("home")
    _ = add(edit state, url_of("home"), day)
    expect state.page("home").last_days() == LastDays { reported: 0 }
  }

  state.delete("unseen")
  expect state.deleted.size() == 0
}

test "a move to any gemini, gopher or ftp address retires the page, and adds nothing" (
  is_upper: [Bool; 6],
  rest: Text,
) {
  var to = ""
  for i, letter in each("gemini", "gopher", "ftp").bytes {
    to.add("{Char(if is_upper[i] { letter.upper_ascii() } else { letter })}")
  }

  to.add("://{each("a", "Capsule.example:1965", "[::1]")}")
  to.add(each("", "/{rest}", "?{rest}", "#{rest}"))
  var state = with_pages("old")
  record(edit state, :moved(Moved { url: url_of("old"), to }), 1) catch :bad_target {
    expect to.size > 2_000
    return
  }

  expect state.page("old").is_retired() and state.page("old").has_moved_to(to)
  expect state.site("a").last_answer == 1 and state.pages.size() == 1 and state.sites.size() == 1
}
