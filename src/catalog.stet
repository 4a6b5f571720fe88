// Adding and deleting pages, and taking in what the crawler found.
import json { Json }
import ./address { Address }
import ./calendar { Day }
import ./last_days { LastDays }
import ./page { Page }
import ./report_rules {
  can_be_recorded, is_answer, is_left_alone, is_one_days_work, is_reweighed, is_unweighed,
  page_follows, site_follows, web_target,
}
import ./site { Site }
import ./state { keeps_last_days, State }

// Why one item of a batch was left out. A refused item changes nothing.
pub type Refusal = bad_url | unknown_page | bad_target

// `gone` is a failure for the page, and an answer for its site.
pub type Report =
  | changed(Visited)
  | unchanged(Visited)
  | moved(Moved)
  | failed(Visited)
  | gone(Visited)

pub Report is Json { tag = :member("outcome") }
pub data Visited { url: Text }
pub data Moved { url: Text, to: Text }

pub fn Report.url(self) -> Str {
  match self {
    :changed(visited) | :unchanged(visited) | :failed(visited) | :gone(visited) => visited.url
    :moved(moved) => moved.url
  }
}

// Returns whether the page is new.
pub fn add(edit state: State, url: Str, today: Day) -> Bool {
  claim every at: Address { keeps_last_days(old state, state, at) }

  at = address.parse(url) else fail Refusal.bad_url
  add_or_recheck(edit state, at, Page(today), today)
}

// If there's a page at this address already, it's kept, and gets another visit if it's retired.
fn add_or_recheck(edit state: State, at: Address, take new: Page, today: Day) -> Bool {
  claim identical(state, State {
    ..old state,
    pages: state.pages,
    sites: state.sites,
    deleted: state.deleted,
  })

  claim state.pages.differs_only_at((old state).pages, at)
  claim state.pages.row(at) is some(page)
    and if (old state).pages.row(at) is some(was) {
      page.is_same_but_for_due(was)
    } else {
      page.is_same_but_for_earlier(old new)
    }

  claim every name: Text {
    identical(state.sites.row(name), (old state).sites.row(name))
      or (name == at.site and not (old state).sites.has(name))
  }

  claim every other: Address { keeps_last_days(old state, state, other) }

  if state.pages.update(at, page => page.ask_for_recheck(today)) { return false }
  if not state.sites.has(at.site) { state.sites.insert(at.site, Site()) }
  if state.deleted.get(at) is some(days) {
    new.inherit(days)
    state.deleted.remove(at)
  }

  state.pages.insert(at, new)
  true
}

// Returns whether there was a page to remove.
pub fn remove(edit state: State, at: Address) -> Bool {
  page = state.pages.get(at) else return false
  if page.last_days() != LastDays {} { state.deleted.put(at, page.last_days()) }
  state.pages.remove(at)
  true
}

pub fn record(edit state: State, report: Report, today: Day) {
  claim succeeds == can_be_recorded(old state, report)
  claim if fails { identical(state, old state) }
  claim identical(state, State {
    ..old state,
    pages: state.pages,
    sites: state.sites,
    deleted: state.deleted,
  })

  claim if succeeds and address.parse(report.url()) is some(at) {
    page_follows(old state, state, at, report, today)
      and site_follows(old state, state, at, report, today)
  }

  // Other pages and sites are left alone, though a move may add its target.
  claim if address.parse(report.url()) is some(at) {
    every other: Address {
      other == at
        or is_left_alone(
          old state,
          state,
          other,
          if is_answer(old state, at, report, today) { at.site } else { none },
          today,
        )
    }
  }

  claim if address.parse(report.url()) is some(at) {
    every name: Text {
      name == at.site
        or identical(state.sites.row(name), (old state).sites.row(name))
        or not (old state).sites.has(name)
    }
  }

  // Only a move to a web address adds anything.
  claim every at: Address {
    if state.pages.has(at) and not (old state).pages.has(at) { web_target(report) == at }
  }

  claim every name: Text {
    if state.sites.has(name) and not (old state).sites.has(name) {
      web_target(report)?.site == name
    }
  }

  // These two hold of a whole batch too, which is what `State.rules` sees.
  claim every at: Address { keeps_last_days(old state, state, at) }
  claim every at: Address { is_one_days_work(old state, state, at, today) }

  // Whichever report comes first, a failure is a strike if its site answers that day.
  claim if succeeds and address.parse(report.url()) is some(at) {
    if not is_answer(old state, at, report, today) {
      state.sites.row(at.site)?.last_answer != today
        or not is_unweighed(state, at, today)
        or is_unweighed(old state, at, today)
    } else {
      every other: Address {
        other.site != at.site or not is_unweighed(state, other, today)
      }
    }
  }

  at = address.parse(report.url()) else fail Refusal.bad_url
  var page = state.pages.get(at) else fail Refusal.unknown_page
  var site = state.site(at.site)
  match report {
    :changed(_) => {
      note_any_recovery(edit site, page, today)
      site.record_served_page(today)
      page.record_changed(today)
    }
    :unchanged(_) => {
      note_any_recovery(edit site, page, today)
      site.record_served_page(today)
      page.record_unchanged(today)
    }
    :moved(moved) => {
      target = follow_move(edit state, at, page, moved.to, today)
      note_any_recovery(edit site, page, today)
      site.record_answer(today)
      page.record_moved(today, target)
    }
    :failed(_) => {
      // A retired page is expected to fail, so that says nothing about its site.
      if page.is_first_visit_on(today) and not page.is_retired() { site.record_failure(today) }
      page.record_failure(today, site)
    }
    :gone(_) => {
      // Where a failure would be ignored, this is no answer either.
      if not page.is_first_visit_on(today) { return }

      if is_down_with_its_site(page, site) { site.record_recovery(today) }
      site.record_answer(today)
      page.record_failure(today, site, is_gone: true)
    }
  }

  prove page.last_days().keeps((old state).last_days(at))
  state.sites.put(at.site, site)
  state.pages.put(at, page)
  prove every other: Address { keeps_last_days(old state, state, other) }
  prove report is :failed(_) or not is_unweighed(state, at, today)
  prove site_follows(old state, state, at, report, today) by { cases report }
  if report is not :failed(_) { weigh_todays_failures(edit state, at.site, today) }
}

// Adds the page's new address if that's on the web, and returns it as it's to be stored.
fn follow_move(edit state: State, at: Address, page: Page, to: Str, today: Day) -> Text {
  target = address.parse(to) else {
    if not address.is_off_the_web(to) { fail Refusal.bad_target }
    return to
  }

  if target == at { fail Refusal.bad_target }

  // Only a new move is followed, or two pages that point at each other would be due every day.
  if not page.has_moved_to(target.url) {
    _ = add_or_recheck(edit state, target, page.successor(today), today)
  }

  target.url
}

// Call this before the page's answer is recorded. A recovery shows that the site comes and goes, so
// its answers mustn't pile up as hints against its other pages. One failed day on a site that
// stayed awake is just a timeout.
fn note_any_recovery(edit site: Site, page: Page, today: Day) {
  if is_down_with_its_site(page, site) or page.failed_days() > 1 { site.record_recovery(today) }
}

fn is_down_with_its_site(page: Page, site: Site) -> Bool {
  page.failed_days() > 0 and site.condition() is not :awake
}

// The site has just answered, so its pages that failed earlier today can't blame an outage.
fn weigh_todays_failures(edit state: State, name: Str, today: Day) {
  proved require state.sites.row(name)?.last_answer == today
  claim identical(state, State { ..old state, pages: state.pages })
  claim every at: Address {
    identical(state.pages.row(at), (old state).pages.row(at))
      or (at.site == name
        and is_unweighed(old state, at, today)
        and is_reweighed(old state, state, at, today))
  }

  claim every at: Address { at.site != name or not is_unweighed(state, at, today) }
  claim every at: Address { state.last_days(at) == (old state).last_days(at) }

  site = state.site(name)
  failed = state.pages.all_with_key(it => it.unweighed, (name, today)).keys()
  for done, at in failed {
    invariant every other: Address {
      identical(state.pages.row(other), (old state).pages.row(other))
        or (other.site == name
          and is_unweighed(old state, other, today)
          and is_reweighed(old state, state, other, today)
          and not is_unweighed(state, other, today))
    }

    invariant every i in done..failed.size {
      identical(state.pages.row(failed[i]), (old state).pages.row(failed[i]))
    }

    invariant every i in 0..done { not is_unweighed(state, failed[i], today) }

    _ = state.pages.update(at, page => page.judge(today, site))
  }
}
