// What's known about one page, and when to visit it next.
import server/store
import ./calendar { Day }
import ./streak { Streak }

const first_interval = 7
const max_interval = 180

// The waits after each failure in a row. The last one repeats, and isn't a whole number of weeks,
// so a site that's only up at weekends is sooner or later tried on one.
const retry_waits = [1, 2, 4, 8, 16]

// The number of days between visits while a page keeps answering.
pub type Interval = Int where 1 <= it <= max_interval

pub type Page {
  pub readonly interval: Interval,
  pub readonly due: Int,
  pub readonly failures: Streak? = none,  // since it last answered
  pub readonly last_visit: Day? = none,
  pub readonly last_answer: Day? = none,
  last_change: Day? = none,
}

pub Page is store.Row

pub fn Page.new(today: Day) -> Page { Page { interval: first_interval, due: today } }

pub fn Page.record_changed(edit self, today: Day) {
  claim @interval <= old @interval
  claim if old @interval > 1 and old @last_change != today { @interval < old @interval }
  claim today < @due <= today + old @interval

  // A report that's sent twice in a day is about the same change.
  if @last_change != today { @interval = max(@interval / 2, 1) }
  @last_change = today
  @record_answer(today)
}

pub fn Page.record_unchanged(edit self, today: Day) {
  claim @interval >= old @interval
  claim @due == today + @interval

  // An early visit doesn't show that the page stays the same for a whole interval.
  if @last_answer is some(last) and today - last >= @interval {
    @interval = min((@interval * 3).ceil_div(2), max_interval)
  }

  @record_answer(today)
}

// Only a day's first report can be a failure that counts. After that the page has either answered
// today, or already failed.
pub fn Page.is_first_visit_on(self, today: Day) -> Bool {
  if @last_visit is some(last) { last < today } else { true }
}

pub fn Page.failed_days(self) -> Int { @failures?.days else 0 }

pub fn Page.record_failure(edit self, today: Day) {
  claim @interval == old @interval

  if not @is_first_visit_on(today) { return }
  if edit @failures is some(streak) { streak.add(today) } else { @failures = Streak(today) }
  @last_visit = today
  @due = today + retry_waits[min(@failed_days(), retry_waits.size) - 1]
}

fn Page.record_answer(edit self, today: Day) {
  @failures = none
  @last_visit = today
  @last_answer = today
  @due = today + @interval
}
