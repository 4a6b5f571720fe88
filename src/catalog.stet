// Adding pages, and taking in what the crawler found.
import json { Json }
import ./address
import ./calendar { Day }
import ./page { Page }
import ./site { Site }
import ./state { State }

// Why one item of a batch was left out. A refused item changes nothing.
pub type Refusal = bad_url | unknown_page

pub type Report = changed(Visited) | unchanged(Visited) | failed(Visited)
pub Report is Json { tag = :member("outcome") }
pub data Visited { url: Text }

pub fn Report.url(self) -> Str {
  match self {
    :changed(visited) | :unchanged(visited) | :failed(visited) => visited.url
  }
}

// Returns whether the page is new.
pub fn add(edit state: State, url: Str, today: Day) -> Bool {
  at = address.parse(url) else fail Refusal.bad_url
  if state.pages.has(at) { return false }
  if not state.sites.has(at.site) { state.sites.insert(at.site, Site()) }
  state.pages.insert(at, Page(today))
  true
}

pub fn record(edit state: State, report: Report, today: Day) {
  at = address.parse(report.url()) else fail Refusal.bad_url
  var page = state.pages.get(at) else fail Refusal.unknown_page
  var site = state.site(at.site)
  if report is not :failed(_) { site.record_answer(today) }
  match report {
    :changed(_) => page.record_changed(today)
    :unchanged(_) => page.record_unchanged(today)
    :failed(_) => {
      if page.is_first_visit_on(today) { site.record_failure(today) }
      page.record_failure(today)
    }
  }

  state.sites.put(at.site, site)
  state.pages.put(at, page)
}
