fn after_failures(days: [Day]) -> Condition {
  var site = Site()
  site.record_answer(0)
  for day in days { site.record_failure(day) }
  site.condition()
}

expect after_failures([1, 1]) == :awake
expect after_failures([1, 1, 1]) == :asleep
expect after_failures([1, 2, 3]) == :asleep

// It answered that day, so these failures are the pages' own.
expect after_failures([0, 0, 0, 1, 1]) == :awake

expect after_failures([1, 31, 61, 91, 121, 151, 180]) == :asleep
expect after_failures([1, 31, 61, 91, 121, 151, 181]) == :vanished

// Years in which nobody looked don't show that it's gone.
expect after_failures([1, 2, 3, 1_000, 2_000]) == :asleep

test "any answer wakes a site, but only a page that's served starts its 180 days again" {
  (is_served, condition) = each((true, Condition.asleep), (false, Condition.vanished))
  var site = Site()
  for day in 0..=150 by 30 { site.record_failure(day) }
  if is_served { site.record_served_page(160) } else { site.record_answer(160) }
  expect site.condition() == :awake

  for day in [170, 175, 180] { site.record_failure(day) }
  expect site.condition() == condition
}

test "a silence that an earlier release saved counts toward the 180 days" {
  var site = Site()
  for day in 0..=150 by 30 { site.record_failure(day) }
  site.absence = none
  if each(false, true) { site.record_answer(160) }
  site.record_failure(180)
  expect site.condition() == :vanished
}
