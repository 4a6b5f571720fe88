// A run of separate days on which a page, or a whole site, failed.
import server/store
import ./calendar { Day }

// However long nobody checks, it adds at most this many days to a span.
const max_counted_gap = 30

// `days` counts the days with a failure, and `span` the days from the first of them to the last.
pub type Streak { pub readonly days: Int, pub readonly span: Int, pub readonly last: Day }
  claim @days >= 1 and @span >= 0

pub Streak is store.Row
pub Streak is Equal

pub fn Streak.new(today: Day) -> Streak {
  claim result.days == 1 and result.span == 0 and result.last == today

  Streak { days: 1, span: 0, last: today }
}

pub fn Streak.add(edit self, today: Day) {
  // A day counts once, even if the clock is set back.
  claim if today > old @last { @days == old @days + 1 and @last == today } else { self == old self }
  claim @span - old @span <= min(@last - old @last, 30)

  if today <= @last { return }
  @days += 1
  @span += min(today - @last, max_counted_gap)
  @last = today
}
