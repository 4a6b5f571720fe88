import ./page { Standing }
import ./site { Condition }

// These are about one site, whose pages are named by a word each.
fn url_of(name: Str) -> Text { "https://a/{name}" }

fn with_pages(names: Str) -> State {
  var state = State {}
  for name in names.words() { _ = add(edit state, url_of(name), 0) }
  state
}

fn State.page(self, name: Str) -> Page {
  @pages.get(Address { site: "a", url: url_of(name) }) else panic("it was added")
}

fn State.condition(self) -> Condition { @site("a").condition() }

fn State.answer(edit self, name: Str, today: Day) {
  record(edit self, :unchanged(Visited { url: url_of(name) }), today)
}

fn State.move_away(edit self, name: Str, today: Day) {
  record(edit self, :moved(Moved { url: url_of(name), to: "https://b/{name}" }), today)
}

fn State.fail_on(edit self, names: Str, today: Day) {
  for name in names.words() {
    record(edit self, :failed(Visited { url: url_of(name) }), today)
  }
}

test "failures during an outage don't make up a page's five strikes" {
  var state = with_pages("home lost")
  for day in [0, 10, 20] { state.fail_on("lost", day) }
  expect state.condition() == :asleep

  for day, standing in Map.of_pairs([
    (30, Standing.live),
    (40, :doubtful),
    (50, :doubtful),
    (60, :doubtful),
    (70, :expired),
  ]) {
    state.answer("home", day)
    state.fail_on("lost", day)
    expect state.page("lost").standing == standing
  }
}

test "a move is an answer, which ends an outage and makes that day's failures strikes" {
  var state = with_pages("old x y z")
  state.fail_on("x y z", 1)
  expect state.condition() == :asleep

  state.move_away("old", 1)
  expect state.condition() == :awake and state.site("a").last_answer == 1
  expect state.page("x").trouble?.strikes == 1

  // Nobody has been to the new address yet.
  expect state.site("b") == Site()
}

test "a retired page's failures say nothing about its site" {
  has_moved = each(true, false)
  var state = with_pages("home lost")
  for day in [0, 10, 20, 30, 40] {
    state.answer("home", day)
    if has_moved { state.move_away("lost", day) } else { state.fail_on("lost", day) }
  }

  expect state.page("lost").is_retired()
  before = state.site("a")
  for day in 41..300 by 30 { state.fail_on("lost", day) }
  expect state.site("a") == before
}
