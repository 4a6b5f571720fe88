// A page's failures since it last answered, and how far they show that the page itself is dead.
import server/store
import ./calendar { Day, weekday_of }
import ./site { Site }
import ./streak { Streak }

// Any one of these makes a page doubtful.
const strikes_to_doubt = 2
const hints_to_doubt = 4
const failed_days_to_doubt_once_vanished = 2

// No page expires on fewer failed days, whatever the evidence.
const min_failed_days = 5

// How long a failing page is given to come back, and how long one that's reported `gone` is.
const days_to_stay_failing = 30
const days_to_stay_gone = 14

// After `days_to_stay_failing`, either of these expires a page whose site is awake.
const strikes_to_expire = 5
const hints_to_expire = 12  // if it has failed all week

// This many hints will do on any weekdays, or a crawler that rests on Sundays would never retire a
// dead site.
const hints_on_any_weekdays = 30

// What the rest of the site says about one failure:
// - `no_sign`: it hasn't answered since the page's previous failure, so it may be down.
// - `hint`: it has, but not on the same day. That's often all there is at one visit a day. Or
//   else it has vanished.
// - `strike`: it answered on the same day.
type Evidence = no_sign | hint | strike

// A strike counts as a hint too.
pub type Trouble {
  pub readonly streak: Streak,
  pub readonly strikes: Int = 0,
  pub readonly hints: Int = 0,
  latest: Evidence = :no_sign,
  pub readonly gone_since: Day? = none,  // the first of these failures that was reported as `gone`
  pub readonly is_latest_gone: Bool = false,
  pub readonly has_hint_on: [Bool; 7] = [false; 7],  // by weekday
}
  // No failed day gives two strikes, or two hints.
  claim 0 <= @strikes <= @streak.days - Int(@latest is not :strike)
  claim 0 <= @hints <= @streak.days - Int(@latest is :no_sign)

pub Trouble is store.Row
pub Trouble is Equal

pub fn Trouble.new(today: Day) -> Trouble { Trouble { streak: Streak(today) } }

pub fn Trouble.add(edit self, today: Day, site: Site) {
  previous = @streak.last
  if today <= previous { return }
  @streak.add(today)
  @latest = :no_sign
  @is_latest_gone = false

  // While a site comes and goes, its answers on other days say nothing about this page.
  if site.last_recovery is some(day) and day >= previous { return }
  if site.last_answer is some(day) and day > previous { @count_latest_as_hint() }
}

fn Trouble.count_latest_as_hint(edit self) {
  if @is_latest_a_hint() { return }
  @latest = :hint
  @hints += 1
  @has_hint_on[weekday_of(@streak.last)] = true
}

// The latest failure was reported as `gone`.
pub fn Trouble.mark_gone(edit self) {
  @gone_since = @gone_since else @streak.last
  @is_latest_gone = true
}

// Reports come in any order, so a site's answer may arrive after that day's failure.
pub fn Trouble.weigh_latest(edit self, site: Site) {
  if site.condition() is :vanished { @count_latest_as_hint() }
  if @is_latest_a_strike() or site.last_answer != @streak.last { return }
  @count_latest_as_hint()
  @latest = :strike
  @strikes += 1
}

fn Trouble.is_latest_a_hint(self) -> Bool { @latest is :hint | :strike }

pub fn Trouble.is_latest_a_strike(self) -> Bool { @latest is :strike }

pub fn Trouble.raises_doubt(self, site: Site) -> Bool {
  match site.condition() {
    :awake => @is_latest_a_hint() and (@strikes >= strikes_to_doubt or @hints >= hints_to_doubt)
    :asleep => false
    :vanished => @streak.days >= failed_days_to_doubt_once_vanished
  }
}

pub fn Trouble.shows_page_is_dead(self, site: Site) -> Bool {
  if @streak.days < min_failed_days { return false }
  match site.condition() {
    :awake => @has_stayed_gone() or (@has_stayed_failing() and @has_evidence_to_expire())
    :asleep => false
    :vanished => @has_stayed_failing() and @has_failed_all_week()
  }
}

fn Trouble.has_stayed_gone(self) -> Bool {
  @is_latest_gone and @gone_since is some(first) and @streak.last - first >= days_to_stay_gone
}

fn Trouble.has_stayed_failing(self) -> Bool { @streak.span >= days_to_stay_failing }

fn Trouble.has_evidence_to_expire(self) -> Bool {
  has_enough_hints = @hints >= hints_to_expire and @has_failed_all_week()
  @is_latest_a_hint() and (@strikes >= strikes_to_expire or has_enough_hints)
}

// Hints can't tell a dead page from one whose site is only up on some days, so the page gets its
// chance on each of them.
fn Trouble.has_failed_all_week(self) -> Bool {
  @has_hint_on == [true; 7] or @hints >= hints_on_any_weekdays
}

// Whether another hint would say less today than on some other day of the week.
pub fn Trouble.wants_another_weekday(self, today: Day) -> Bool {
  @has_hint_on[weekday_of(today)] and not @has_failed_all_week() and not @is_latest_a_strike()
}
