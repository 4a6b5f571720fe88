// What's known about one page, and when to visit it next.
import server/store
import ./calendar { Day }

const first_interval = 7
const max_interval = 180

// The number of days between visits while a page keeps answering.
pub type Interval = Int where 1 <= it <= max_interval

pub type Page {
  pub readonly interval: Interval,
  pub readonly due: Int,
  pub readonly last_answer: Day? = none,
  last_change: Day? = none,
}

pub Page is store.Row

pub fn Page.new(today: Day) -> Page { Page { interval: first_interval, due: today } }

pub fn Page.record_changed(edit self, today: Day) {
  claim @interval <= old @interval
  claim if old @interval > 1 and old @last_change != today { @interval < old @interval }
  claim today < @due <= today + old @interval

  // A report that's sent twice in a day is about the same change.
  if @last_change != today { @interval = max(@interval / 2, 1) }
  @last_change = today
  @record_answer(today)
}

pub fn Page.record_unchanged(edit self, today: Day) {
  claim @interval >= old @interval
  claim @due == today + @interval

  // An early visit doesn't show that the page stays the same for a whole interval.
  if @last_answer is some(last) and today - last >= @interval {
    @interval = min((@interval * 3).ceil_div(2), max_interval)
  }

  @record_answer(today)
}

fn Page.record_answer(edit self, today: Day) {
  @last_answer = today
  @due = today + @interval
}
