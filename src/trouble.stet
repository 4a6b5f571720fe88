// A page's failures since it last answered, and how far they show that the page itself is dead.
import server/store
import ./calendar { Day, weekday_of }
import ./site { Site }
import ./streak { Streak }

// How long a page that's reported `gone` is given to come back.
const days_to_stay_gone = 14

// This many hints will do on any weekdays, or a crawler that rests on Sundays would never retire a
// dead site.
const hints_on_any_weekdays = 30

// What the rest of the site says about one failure:
// - `no_sign`: it hasn't answered since the page's previous failure, so it may be down.
// - `hint`: it has, but not on the same day. That's often all there is at one visit a day. Or
//   else it has vanished.
// - `strike`: it answered on the same day.
type Evidence = no_sign | hint | strike

// A strike counts as a hint too.
pub type Trouble {
  pub readonly streak: Streak,
  pub readonly strikes: Int = 0,
  pub readonly hints: Int = 0,
  latest: Evidence = :no_sign,
  pub readonly gone_since: Day? = none,  // the first of these failures that was reported as `gone`
  pub readonly is_latest_gone: Bool = false,
  pub readonly has_hint_on: [Bool; 7] = [false; 7],  // by weekday
}
  // No failed day gives two strikes, or two hints.
  claim 0 <= @strikes <= @streak.days - Int(@latest is not :strike)
  claim 0 <= @hints <= @streak.days - Int(@latest is :no_sign)

pub Trouble is store.Row
pub Trouble is Equal

pub fn Trouble.new(today: Day) -> Trouble { Trouble { streak: Streak(today) } }

pub fn Trouble.add(edit self, today: Day, site: Site) {
  previous = @streak.last
  if today <= previous { return }
  @streak.add(today)
  @latest = :no_sign
  @is_latest_gone = false

  // While a site comes and goes, its answers on other days say nothing about this page.
  if site.last_recovery is some(day) and day >= previous { return }
  if site.last_answer is some(day) and day > previous { @count_latest_as_hint() }
}

fn Trouble.count_latest_as_hint(edit self) {
  if @latest is not :no_sign { return }
  @latest = :hint
  @hints += 1
  @has_hint_on[weekday_of(@streak.last)] = true
}

// The latest failure was reported as `gone`.
pub fn Trouble.mark_gone(edit self) {
  @gone_since = @gone_since else @streak.last
  @is_latest_gone = true
}

// Reports come in any order, so a site's answer may arrive after that day's failure.
pub fn Trouble.weigh_latest(edit self, site: Site) {
  if site.condition() is :vanished { @count_latest_as_hint() }
  if @is_latest_a_strike() or site.last_answer != @streak.last { return }
  @count_latest_as_hint()
  @latest = :strike
  @strikes += 1
}

pub fn Trouble.is_latest_a_strike(self) -> Bool { @latest is :strike }

pub fn Trouble.raises_doubt(self, site: Site) -> Bool {
  match site.condition() {
    :awake => @latest is not :no_sign and (@strikes >= 2 or @hints >= 4)
    :asleep => false
    :vanished => @streak.days >= 2
  }
}

pub fn Trouble.shows_page_is_dead(self, site: Site) -> Bool {
  if @streak.days < 5 { return false }
  if @has_stayed_gone() and site.condition() is :awake { return true }
  if @streak.span < 30 { return false }
  match site.condition() {
    :awake =>
      @latest is not :no_sign and (@strikes >= 5 or (@hints >= 12 and @has_failed_all_week()))
    :asleep => false
    :vanished => @has_failed_all_week()
  }
}

// Hints can't tell a dead page from one whose site is only up on some days, so the page gets its
// chance on each of them.
fn Trouble.has_failed_all_week(self) -> Bool {
  @has_hint_on == [true; 7] or @hints >= hints_on_any_weekdays
}

// Whether another hint would say less today than on some other day of the week.
pub fn Trouble.wants_another_weekday(self, today: Day) -> Bool {
  @has_hint_on[weekday_of(today)] and not @has_failed_all_week() and not @is_latest_a_strike()
}

fn Trouble.has_stayed_gone(self) -> Bool {
  @is_latest_gone and @gone_since is some(first) and @streak.last - first >= days_to_stay_gone
}
