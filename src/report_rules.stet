// What one report may do to the stored pages and sites. Only claims use this.
import ./address { Address }
import ./calendar { Day }
import ./catalog { Report }
import ./last_days { LastDays }
import ./page { follows_its_reason, Page, worsens_in_order, worsens_on_evidence }
import ./site { Site }
import ./state { State }

pub spec fn can_be_recorded(state: State, report: Report) -> Bool {
  at = address.parse(report.url()) else return false
  :moved(moved) = report else return state.pages.has(at)
  state.pages.has(at)
    and if web_target(report) is some(target) {
      target != at
    } else {
      address.is_off_the_web(moved.to)
    }
}

pub spec fn web_target(report: Report) -> Address? {
  :moved(moved) = report else return none
  address.parse(moved.to)
}

// Whether the report, which is about the page at `at`, is an answer from its site.
pub spec fn is_answer(before: State, at: Address, report: Report, today: Day) -> Bool {
  match report {
    :changed(_) | :unchanged(_) | :moved(_) => true
    :failed(_) => false
    :gone(_) => before.pages.row(at) is some(page) and not is_ignored(page, today)
  }
}

// The page that the report is about, which is at `at`.
pub spec fn page_follows(
  before: State,
  after: State,
  at: Address,
  report: Report,
  today: Day,
) -> Bool {
  was = before.pages.row(at) else return false
  page = after.pages.row(at) else return false
  site = after.sites.row(at.site) else return false
  is_dated = page.last_days().keeps(LastDays { reported: today })
  is_dated and match report {
    :changed(_) =>
      is_cleared_by_answer(page, today) and page.standing is :live and page.interval <= was.interval
    :unchanged(_) =>
      is_cleared_by_answer(page, today) and page.standing is :live and page.interval >= was.interval
    :moved(moved) => is_cleared_by_answer(page, today)
      and page.standing is :moved
      and page.interval == was.interval
      and if web_target(report) is some(target) {
        page.moved_to == some(target.url)
          and (after.pages.has(target) or was.has_moved_to(target.url))
      } else {
        page.moved_to == some(moved.to)
      }
    :failed(_) | :gone(_) => page.interval == was.interval
      and page.last_answer == was.last_answer
      and page.moved_to == was.moved_to
      and (not is_ignored(was, today) or page == was)
      and not page.is_first_visit_on(today)
      and worsens_fairly(was, page, today, site)
      and if is_counted(was, today) {
        page.failed_days() == was.failed_days() + 1
          and page.trouble?.streak.last == today
          and follows_its_reason(was, page, report is :gone(_), today)
      } else {
        page.trouble == was.trouble
      }
  }
}

spec fn is_cleared_by_answer(page: Page, today: Day) -> Bool {
  page.trouble is none and page.last_visit == today
}

// Whether a failure of this page, of either sort, changes nothing at all.
spec fn is_ignored(page: Page, today: Day) -> Bool {
  page.last_visit is some(last) and last >= today
}

// Whether a failure of this page counts against it, and a `failed` toward its site's silence.
spec fn is_counted(page: Page, today: Day) -> Bool {
  (page.standing is :live or page.standing is :doubtful) and not is_ignored(page, today)
}

// That page's site.
pub spec fn site_follows(
  before: State,
  after: State,
  at: Address,
  report: Report,
  today: Day,
) -> Bool {
  page = before.pages.row(at) else return false
  was = before.sites.row(at.site) else return false
  site = after.sites.row(at.site) else return false
  if is_answer(before, at, report, today) {
    has_recovered = page.trouble is not none
      and ((report is not :gone(_) and page.failed_days() >= 2) or was.condition() is not :awake)
    has_served = report is :changed(_) | :unchanged(_)
    return site.condition() is :awake
      and site.days_absent() == if has_served { 0 } else { was.days_absent() }
      and site.last_answer == today
      and site.own_limit == was.own_limit
      and site.last_recovery == if has_recovered { some(today) } else { was.last_recovery }
  }

  if not is_counted(page, today) or was.has_answered_since(today) { return site == was }
  site.silent_failures() == was.silent_failures() + 1
    and was.days_absent() <= site.days_absent() <= was.days_absent() + 30
    and site.last_answer == was.last_answer
    and site.last_recovery == was.last_recovery
    and site.own_limit == was.own_limit
}

// Any other page, which is at `at`. `answered` is the site that has just answered, if one has.
pub spec fn is_left_alone(
  before: State,
  after: State,
  at: Address,
  answered: Text?,
  today: Day,
) -> Bool {
  page = after.pages.row(at) else return not before.pages.has(at)
  was = before.pages.row(at) else return page.standing is :live and page.trouble is none
  keeps_its_record(was, page)
    and ((page.standing == was.standing and page.since == was.since and page.trouble == was.trouble)
      or (answered == some(at.site) and is_reweighed(before, after, at, today)))
}

// A page that failed earlier today may become doubtful or expire when its site answers.
pub spec fn is_reweighed(before: State, after: State, at: Address, today: Day) -> Bool {
  was = before.pages.row(at) else return false
  page = after.pages.row(at) else return false
  site = after.sites.row(at.site) else return false
  was.trouble?.streak.last == today
    and keeps_its_record(was, page)
    and worsens_fairly(was, page, today, site)
}

spec fn keeps_its_record(was: Page, page: Page) -> Bool {
  page.interval == was.interval
    and page.trouble?.streak == was.trouble?.streak
    and page.gone_since() == was.gone_since()
    and page.trouble?.is_latest_gone == was.trouble?.is_latest_gone
    and page.last_listed == was.last_listed
    and page.earlier == was.earlier
    and page.last_visit == was.last_visit
    and page.moved_to == was.moved_to
}

// `site` is as the report leaves it.
spec fn worsens_fairly(was: Page, page: Page, today: Day, site: Site) -> Bool {
  may_be_down = match site.condition() {
    :awake => was.has_failed_since(site.last_answer) and site.last_answer != today
    :asleep => true
    :vanished => false
  }

  worsens_in_order(was, page, today)
    and worsens_on_evidence(was, page, today, site)
    and (not may_be_down or page.standing == was.standing)
}

// Whether the page failed today, and that hasn't been counted as a strike.
pub spec fn is_unweighed(state: State, at: Address, today: Day) -> Bool {
  page = state.pages.row(at) else return false
  trouble = page.trouble else return false
  not page.is_retired() and trouble.streak.last == today and not trouble.is_latest_a_strike()
}

// What any number of reports on one day may do to a page between them.
pub spec fn is_one_days_work(before: State, after: State, at: Address, today: Day) -> Bool {
  page = after.pages.row(at) else return not before.pages.has(at)
  was = before.pages.row(at) else Page(today)
  has_failed_today = page.trouble?.streak.last == today
  has_new_day = was.is_first_visit_on(today)
    and has_failed_today
    and page.failed_days() == was.failed_days() + 1
  page.last_listed == was.last_listed
    and (was.is_first_visit_on(today) or not page.is_first_visit_on(today))
    and (page.trouble?.streak == was.trouble?.streak
      or has_new_day
      or (page.trouble is none and not page.is_first_visit_on(today)))
    and (not was_doubted_before(page, today) or was_doubted_before(was, today))
    and (page.standing is not :expired
      or was.standing is :expired
      or (was_doubted_before(was, today) and has_failed_today))
}

spec fn was_doubted_before(page: Page, today: Day) -> Bool {
  page.standing is :doubtful and page.since < today
}
