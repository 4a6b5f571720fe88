// What's known about one page, and when to visit it next.
import server/store
import ./calendar { Day, Weekday }
import ./last_days { LastDays }
import ./limits { DaysBetweenVisits, Pace }
import ./site { Site }
import ./trouble { Trouble }

const first_interval = 7
const max_interval = 180
const first_recheck_wait = 60

// The waits after each failure in a row. The last one repeats, and isn't a whole number of weeks,
// so a site that's only up at weekends is sooner or later tried on one.
const retry_waits = [1, 2, 4, 8, 16]

// A page of a vanished site has the whole week to get through, so it waits no longer than this.
const max_wait_once_vanished = 8

// The number of days between visits while a page keeps answering.
pub type Interval = Int where 1 <= it <= max_interval

pub type Standing = live | doubtful | expired | moved

// Whether a page has answered at any time since it was added.
pub type Past = never_answered | answered_before

pub type Page {
  pub readonly standing: Standing = :live,
  pub readonly since: Day,  // when it got that standing
  pub readonly moved_to: Text? = none,
  pub readonly interval: Interval,
  pub readonly due: Int,
  pub readonly trouble: Trouble? = none,
  pub readonly last_listed: Day? = none,
  pub readonly last_visit: Day? = none,  // that was reported
  pub readonly last_answer: Day? = none,
  last_change: Day? = none,

  // How many listings in a row got no report, not counting the latest, which still may.
  pub readonly misses: Int = 0,

  // From before the address was deleted, or the clock was set back. These only put off its visits.
  pub readonly earlier: LastDays = LastDays {},
}
  claim (@standing is :moved) == (@moved_to is not none)
  claim if @trouble is some(trouble) { @last_visit is some(last) and last >= trouble.streak.last }
  claim if @standing is :expired {
    @trouble is some(trouble)
      and trouble.streak.days >= 5
      and (trouble.streak.span >= 30
        or (trouble.is_latest_gone
          and trouble.gone_since is some(first)
          and trouble.streak.last - first >= 14))
  }

pub Page is store.Row

pub fn Page.new(today: Day) -> Page { Page { since: today, interval: first_interval, due: today } }

// The same page at a new address, which keeps what was learned about how often it changes.
pub fn Page.successor(self, today: Day) -> Page {
  Page {
    since: today,
    interval: @interval,
    due: today,
    last_listed: none,
    misses: 0,
    earlier: LastDays {},
  }
}

// For a new page, at an address that has been deleted.
pub fn Page.inherit(edit self, days: LastDays) { @earlier = days }

pub spec fn Page.is_same_but_for_earlier(self, other: Page) -> Bool {
  self == Page { ..other, earlier: @earlier }
}

pub fn Page.last_days(self) -> LastDays {
  @earlier.merged_with(LastDays { listed: @last_listed, reported: @last_visit })
}

pub fn Page.record_listing(edit self, today: Day) {
  claim @last_listed == today and @is_same_but_for_listing(old self)

  if @is_unreported() { @misses += 1 }
  @last_listed = today
}

// Whether its latest listing has had no report.
pub fn Page.is_unreported(self) -> Bool { @last_listed is some(last) and @is_first_visit_on(last) }

pub spec fn Page.is_same_but_for_listing(self, other: Page) -> Bool {
  self == Page { ..other, last_listed: @last_listed, misses: @misses }
}

pub fn Page.record_changed(edit self, today: Day) {
  claim @interval <= old @interval
  claim if old @interval > 1 and old @last_change != today { @interval < old @interval }
  claim today < @due <= today + old @interval
  claim @standing is :live and @failed_days() == 0 and @last_visit == today

  // A report that's sent twice in a day is about the same change.
  if @last_change != today { @interval = max(@interval / 2, 1) }
  @last_change = today
  @record_answer(today)
}

pub fn Page.record_unchanged(edit self, today: Day) {
  claim @interval >= old @interval
  claim @due == today + @interval
  claim @standing is :live and @failed_days() == 0 and @last_visit == today

  // An early visit doesn't show that the page stays the same for a whole interval.
  if @last_answer is some(last) and today - last >= @interval {
    @interval = min((@interval * 3).ceil_div(2), max_interval)
  }

  @record_answer(today)
}

pub fn Page.record_moved(edit self, today: Day, to: Str) {
  claim @standing is :moved and @moved_to is some(target) and target == to
  claim @interval == old @interval and @failed_days() == 0 and @last_visit == today

  @record_answer(today, moved_to: to)
}

pub fn Page.has_moved_to(self, url: Str) -> Bool { @moved_to is some(target) and target == url }

// Only a day's first report can be a failure that counts. After that the page has either answered
// today, or already failed.
pub fn Page.is_first_visit_on(self, today: Day) -> Bool {
  if @last_visit is some(last) { last < today } else { true }
}

pub fn Page.may_visit(self, today: Day, pace: Pace) -> Bool {
  if @last_days().reported is some(last) { today - last >= pace.days_between_visits } else { true }
}

pub fn Page.may_list(self, today: Day, pace: Pace) -> Bool {
  if @last_days().fetched() is some(last) { today - last >= pace.days_between_visits } else { true }
}

// The first day on which to plan another visit, or none if it has never had one.
pub fn Page.rested_on(self, pace: Pace) -> Int? {
  last = try @last_days().fetched()
  may_be_outage = @trouble is some(trouble) and not trouble.is_latest_a_strike()
  days = pace.days_between_visits
  last + if may_be_outage { off_the_week(days) } else { days }
}

// Lengthens a wait so that, as with `retry_waits`, the visit falls on another day of the week. That
// has to hold even if a witness goes first and takes a day.
fn off_the_week(days: DaysBetweenVisits) -> Int {
  claim days <= result <= days + 2 and result % 7 != 0 and (result + 1) % 7 != 0

  match days % 7 {
    0 => days + 1
    6 => days + 2
    else => days
  }
}

// `due` is put off if the owner asked for longer between visits.
pub fn Page.due_at(self, pace: Pace) -> Int { max(@due, @rested_on(pace) else @due) }

pub fn Page.failed_days(self) -> Int { @trouble?.streak.days else 0 }

pub fn Page.strikes(self) -> Int { @trouble?.strikes else 0 }

pub fn Page.gone_since(self) -> Day? { @trouble?.gone_since }

pub fn Page.past(self) -> Past {
  if @last_answer is none { :never_answered } else { :answered_before }
}

// A page that was last reported `gone` is likely to be so again, and then its site has answered.
pub fn Page.needs_witness(self) -> Bool {
  @trouble is some(trouble) and not trouble.is_latest_gone and not @is_retired()
}

// How many days of waiting it gives up in today's queue. A queue that comes round every three
// weeks would otherwise try a doubtful page on just one weekday.
pub fn Page.days_given_up(self, today: Day) -> Int {
  if @standing is :doubtful and @trouble is some(trouble) and trouble.wants_another_weekday(today) {
    7
  } else {
    0
  }
}

// The more of these it has, the less likely another visit is to bring an answer.
pub fn Page.fruitless_visits(self) -> Int { @failed_days() + @misses }

// Whether the index should stop showing it.
pub fn Page.is_retired(self) -> Bool {
  claim result == (@standing is :expired or @standing is :moved)

  match @standing {
    :live | :doubtful => false
    :expired | :moved => true
  }
}

// `site` already has this report in it, which is an answer there if the page `is_gone`.
pub fn Page.record_failure(edit self, today: Day, site: Site, is_gone: Bool = false) {
  proved require not is_gone or (site.last_answer == today and site.condition() is :awake)
  claim @interval == old @interval
  claim @failed_days() == old @failed_days()
    or (@failed_days() == old @failed_days() + 1 and (old self).is_first_visit_on(today))
  claim @last_visit is some(last) and last >= today
  claim worsens_in_order(old self, self, today)
  claim worsens_on_evidence(old self, self, today, site)

  // A dead page on a working site does expire.
  claim if (old self).is_first_visit_on(today) and not (old self).is_retired() {
    @failed_days() == old @failed_days() + 1
      and if site.last_answer == today and site.condition() is :awake {
        @strikes() == old @strikes() + 1 and is_judged(old self, self, today)
      } else {
        true
      }
  }

  claim if (old self).is_first_visit_on(today) and not (old self).is_retired() {
    follows_its_reason(old self, self, is_gone, today)
  }

  // A site that's asleep loses no pages. Nor does one whose outage hasn't been recognized yet.
  claim if site.condition() is :asleep { @standing == old @standing }
  claim if site.condition() is not :vanished
      and (old self).has_failed_since(site.last_answer)
      and site.last_answer != today {
    @standing == old @standing
  }

  if not @is_first_visit_on(today) { return }
  @last_visit = today
  @misses = 0
  if not @is_retired() {
    var trouble = @trouble else Trouble(today)
    trouble.add(today, site)
    if is_gone { trouble.mark_gone() }
    @trouble = trouble
    wait = retry_waits[min(@failed_days(), retry_waits.size) - 1]
    @due = today
      + if site.condition() is :vanished { min(wait, max_wait_once_vanished) } else { wait }
    @judge(today, site)
  } else {
    @put_off_recheck(today)
  }
}

pub spec fn Page.has_failed_since(self, day: Day?) -> Bool {
  trouble = @trouble else return true
  if day is some(answered) { answered <= trouble.streak.last } else { true }
}

// A page goes from live to doubtful, and on a later day to expired, each time on a day that it
// fails.
pub spec fn worsens_in_order(before: Page, after: Page, today: Day) -> Bool {
  if after.standing == before.standing { return after.since == before.since }
  after.trouble?.streak.last == today and after.since == today and match after.standing {
    :doubtful => before.standing is :live
    :expired => before.standing is :doubtful and before.since < today
    :live | :moved => false
  }
}

spec fn Page.hints(self) -> Int { @trouble?.hints else 0 }

spec fn Page.has_hint_on(self, weekday: Weekday) -> Bool {
  @trouble is some(trouble) and trouble.has_hint_on[weekday]
}

spec fn Page.is_gone_after_two_weeks(self, today: Day) -> Bool {
  @trouble?.is_latest_gone == true and @gone_since() is some(first) and today - first >= 14
}

// Failures during an outage count for nothing, unless the site has vanished. A strike takes an
// answer from the site on the same day, and a hint takes one then or since the previous failure.
// An earlier answer is no hint if the site has recovered since, but no hint is ever taken back.
pub spec fn worsens_on_evidence(before: Page, after: Page, today: Day, site: Site) -> Bool {
  is_strike = site.last_answer == today and after.trouble?.streak.last == today
  has_vanished = site.condition() is :vanished
  is_hint = is_strike or has_vanished or not before.has_failed_since(site.last_answer)
  follows_a_recovery = after.failed_days() > before.failed_days()
    and before.trouble is some(trouble)
    and site.last_recovery is some(day)
    and day >= trouble.streak.last
  has_failed_all_week = after.hints() >= 30 or every weekday in 0..7 { after.has_hint_on(weekday) }
  has_grounds = match after.standing {
    :doubtful =>
      after.strikes() >= 2 or after.hints() >= 4 or (has_vanished and after.failed_days() >= 2)
    :expired => after.strikes() >= 5
      or after.is_gone_after_two_weeks(today)
      or (has_failed_all_week and (after.hints() >= 12 or has_vanished))
    :live | :moved => false
  }

  // So while a page answers on some day of each week, that day never counts against it.
  is_true_to_the_week = every weekday in 0..7 {
    if after.has_hint_on(weekday) and not before.has_hint_on(weekday) {
      is_hint and after.trouble?.streak.last == today and (today - weekday) % 7 == 0
    }
  }

  after.strikes() <= before.strikes() + Int(is_strike)
    and before.hints() <= after.hints() <= before.hints() + Int(is_hint)
    and (not follows_a_recovery or after.hints() <= before.hints() + Int(is_strike or has_vanished))
    and is_true_to_the_week
    and (after.standing == before.standing or has_grounds)
}

// Only a `gone` starts the two weeks or ends them. The first one that rule 3 allows does end them.
pub spec fn follows_its_reason(before: Page, after: Page, is_gone: Bool, today: Day) -> Bool {
  trouble = after.trouble else return false
  first = before.gone_since() else today
  may_expire = before.standing is :doubtful and before.since < today and trouble.streak.days >= 5
  trouble.is_latest_gone == is_gone
    and trouble.gone_since == if is_gone { some(first) } else { before.gone_since() }
    and (not is_gone or after.strikes() == before.strikes() + 1)
    and if is_gone and today - first >= 14 and may_expire {
      after.standing is :expired
    } else {
      after.standing is not :expired or trouble.streak.span >= 30
    }
}

// Whether the page has got the standing that its strikes call for.
spec fn is_judged(before: Page, after: Page, today: Day) -> Bool {
  match before.standing {
    :live => after.strikes() < 2 or after.standing is :doubtful
    :doubtful => after.strikes() < 5
      or (after.trouble?.streak.span else 0) < 30
      or before.since >= today
      or after.standing is :expired
    :expired | :moved => true
  }
}

// Weighs today's failure, if there was one. Call this again if the site answers later in the day.
pub fn Page.judge(edit self, today: Day, site: Site) {
  claim @trouble?.streak == (old @trouble)?.streak and @interval == old @interval
  claim worsens_in_order(old self, self, today)
  claim worsens_on_evidence(old self, self, today, site)
  claim if site.condition() is :asleep { @standing == old @standing }

  edit trouble = @trouble else return
  if trouble.streak.last != today { return }
  trouble.weigh_latest(site)
  if @standing is :live and trouble.raises_doubt(site) {
    @standing = :doubtful
    @since = today
  } else if @standing is :doubtful and @since < today and trouble.shows_page_is_dead(site) {
    @standing = :expired
    @since = today
    @put_off_recheck(today)
  }
}

// Makes a retired page due, and leaves it retired until it answers.
pub fn Page.ask_for_recheck(edit self, today: Day) {
  claim @is_same_but_for_due(old self)

  if @is_retired() { @due = min(@due, today) }
}

pub spec fn Page.is_same_but_for_due(self, other: Page) -> Bool {
  self == Page { ..other, due: @due }
}

// A retired page may come back, so it's tried after 60 days, 120, 240 and so on.
fn Page.put_off_recheck(edit self, today: Day) {
  @due = today + max(today - @since, first_recheck_wait)
}

// The page was served, or else it has `moved_to` another address.
fn Page.record_answer(edit self, today: Day, take moved_to: Text? = none) {
  @keep_later_report(today)
  standing: Standing = if moved_to is none { :live } else { :moved }
  if @standing != standing or @moved_to != moved_to { @since = today }
  @standing = standing
  @moved_to = moved_to
  @trouble = none
  @last_visit = today
  @misses = 0
  @last_answer = today
  if @is_retired() { @put_off_recheck(today) } else { @due = today + @interval }
}

// An answer replaces `last_visit`, which is after today if the clock has been set back.
fn Page.keep_later_report(edit self, today: Day) {
  if @last_visit is some(last) and last > today { @earlier.reported = @last_days().reported }
}
