fn after_failures(days: [Day]) -> Condition {
  var site = Site()
  site.record_answer(0)
  for day in days { site.record_failure(day) }
  site.condition()
}

expect after_failures([1, 1]) == :awake
expect after_failures([1, 1, 1]) == :asleep
expect after_failures([1, 2, 3]) == :asleep

// It answered that day, so these failures are the pages' own.
expect after_failures([0, 0, 0, 1, 1]) == :awake

expect after_failures([1, 31, 61, 91, 121, 151, 180]) == :asleep
expect after_failures([1, 31, 61, 91, 121, 151, 181]) == :vanished

// Years in which nobody looked don't show that it's gone.
expect after_failures([1, 2, 3, 1_000, 2_000]) == :asleep
