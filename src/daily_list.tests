import ./fixtures { add_pages, answer, ask_for_list, list_names, name_of, with_pages }

// This is like `list_names`, with each page's kind, as in "a/1:new".
pub fn list_kinds(edit state: State, today: Day) -> Text {
  listed = ask_for_list(edit state, today)
  listed.map(at => "{name_of(at.url)}:{view(state, at, today).kind.name}").join(" ")
}

test "asking again gives what's left of the same list" {
  var state = with_pages("a/1 a/2 a/3 b/1 b/2", 3, 9)
  expect list_names(edit state, 0) == "a/1 b/1 a/2"
  answer(edit state, "a/1", 0)
  expect list_names(edit state, 0) == "b/1 a/2"
  answer(edit state, "b/1 a/2", 0)
  expect list_names(edit state, 0) == ""
  expect list_names(edit state, 1) == "a/3 b/2"
}

test "a page that's added later joins the list if there's room" {
  var state = with_pages("a/1", 3, 9)
  expect list_names(edit state, 0) == "a/1"
  add_pages(edit state, "a/2 a/3 b/1", 0)
  expect list_names(edit state, 0) == "a/1 b/1 a/2"
}

test "a lowered limit applies at once, and frees no room" {
  var state = with_pages("a/1 a/2 a/3 b/1", 4, 9)
  expect list_names(edit state, 0) == "a/1 b/1 a/2 a/3"
  answer(edit state, "a/3", 0)
  add_pages(edit state, "c/1", 0)
  state.limits.site_limit = 2
  expect list_names(edit state, 0) == "a/1 b/1"
  state.limits.daily_budget = 2
  expect list_names(edit state, 0) == "a/1"
}

test "a plan that's out of date adds nothing that's listed, visited or removed" {
  var state = with_pages("a/1 b/1 c/1 d/1", 9, 9)
  stale = planner.propose(state, 0)
  _ = hand_out(edit state, stale[..1], 0)
  answer(edit state, "b/1", 0)
  state.pages.remove(stale[2].at)
  expect hand_out(edit state, stale, 0) == [stale[0].at, stale[3].at] and state.visits.size() == 2
}

test "a page that's proposed twice is listed once" {
  var state = with_pages("a/1", 9, 9)
  proposed = planner.propose(state, 0)
  expect hand_out(edit state, proposed + proposed, 0) == proposed.map(pick => pick.at)
}

test "old lists are dropped" {
  var state = with_pages("a/1", 9, 9)
  for day in 0..5 { _ = list_names(edit state, day) }
  expect state.visits.size() == 2
}
