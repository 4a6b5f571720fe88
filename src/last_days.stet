// The days from which an address waits for its next visit. They belong to the address and not to
// its page, so they outlast a deletion.
import ./calendar { Day }

pub data LastDays { listed: Day? = none, reported: Day? = none }

pub fn LastDays.merged_with(self, other: LastDays) -> LastDays {
  LastDays { listed: later(@listed, other.listed), reported: later(@reported, other.reported) }
}

// The last day on which the crawler may have fetched it, since a report can be lost or refused.
pub fn LastDays.fetched(self) -> Day? { later(@listed, @reported) }

// Whether neither day has been lost, or has gone back, since `before`.
pub fn LastDays.keeps(self, before: LastDays) -> Bool {
  is_as_late(@listed, before.listed) and is_as_late(@reported, before.reported)
}

fn is_as_late(day: Day?, before: Day?) -> Bool {
  was = before else return true
  day is some(now) and now >= was
}

fn later(a: Day?, b: Day?) -> Day? {
  day = a else return b
  max(day, b else day)
}
