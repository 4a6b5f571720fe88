// Adding pages, and taking in what the crawler found.
import json { Json }
import ./address
import ./calendar { Day }
import ./page { Page }
import ./site { Site }
import ./state { State }

// Why one item of a batch was left out. A refused item changes nothing.
pub type Refusal = bad_url | unknown_page

pub type Report = changed(Visited) | unchanged(Visited) | failed(Visited)
pub Report is Json { tag = :member("outcome") }
pub data Visited { url: Text }

pub fn Report.url(self) -> Str {
  match self {
    :changed(visited) | :unchanged(visited) | :failed(visited) => visited.url
  }
}

// Returns whether the page is new. If it's retired, it gets another visit.
pub fn add(edit state: State, url: Str, today: Day) -> Bool {
  at = address.parse(url) else fail Refusal.bad_url
  if state.pages.update(at, page => page.ask_for_recheck(today)) { return false }
  if not state.sites.has(at.site) { state.sites.insert(at.site, Site()) }
  state.pages.insert(at, Page(today))
  true
}

pub fn record(edit state: State, report: Report, today: Day) {
  at = address.parse(report.url()) else fail Refusal.bad_url
  var page = state.pages.get(at) else fail Refusal.unknown_page
  var site = state.site(at.site)
  if report is not :failed(_) { site.record_answer(today) }
  match report {
    :changed(_) => page.record_changed(today)
    :unchanged(_) => page.record_unchanged(today)
    :failed(_) => {
      // A retired page is expected to fail, so that says nothing about its site.
      if page.is_first_visit_on(today) and not page.is_retired() { site.record_failure(today) }
      page.record_failure(today, site)
    }
  }

  state.sites.put(at.site, site)
  state.pages.put(at, page)
  if report is not :failed(_) { weigh_todays_failures(edit state, at.site, today) }
}

// The site has just answered, so its pages that failed earlier today can't blame an outage.
fn weigh_todays_failures(edit state: State, name: Str, today: Day) {
  site = state.site(name)
  for at in state.pages.all_with_key(it => it.unweighed, (name, today)).keys() {
    _ = state.pages.update(at, page => page.judge(today, site))
  }
}
