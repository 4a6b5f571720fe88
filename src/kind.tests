import ./daily_list { list_kinds }
import ./fixtures { add_pages, answer, change, delete, fail_on, move, with_pages }

test "a page has the first kind that fits" {
  var state = with_pages("a/1 b/1 c/1 d/1 e/1 f/1", 9, 9)
  change(edit state, "a/1 b/1 c/1 f/1", 0)
  move(edit state, "a/1", "g/1", 1)
  fail_on(edit state, "a/1 b/1", 2)
  answer(edit state, "e/1", 2)
  delete(edit state, "f/1")
  add_pages(edit state, "f/1", 4)
  expect list_kinds(edit state, 70)
    == "d/1:new g/1:new b/1:retry c/1:changing f/1:new e/1:routine a/1:routine"
}

test "a page stops being `changing` when its interval reaches a week" {
  var state = with_pages("a/1", 9, 9)
  change(edit state, "a/1", 0)
  answer(edit state, "a/1", 3)
  expect list_kinds(edit state, 8) == "a/1:changing"
  answer(edit state, "a/1", 8)
  expect list_kinds(edit state, 16) == "a/1:routine"
}

test "on a site that's asleep or has vanished, a page that never failed is a retry" {
  var state = with_pages("a/1 a/2 a/3 a/4", 9, 9)
  fail_on(edit state, "a/1 a/2 a/3", 0)
  expect list_kinds(edit state, 1) == "a/4:retry"

  for day in 30..=180 by 30 { fail_on(edit state, "a/1", day) }
  add_pages(edit state, "a/5", 180)  // This is the witness, which goes first on a silent site.
  expect state.site("a.example").condition() == :vanished
  expect list_kinds(edit state, 180) == "a/5:retry a/2:retry a/3:retry a/4:retry"
}
