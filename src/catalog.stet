// Adding pages, and taking in what the crawler found.
import json { Json }
import ./address
import ./calendar { Day }
import ./page { Page }
import ./state { State }

// Why one item of a batch was left out. A refused item changes nothing.
pub type Refusal = bad_url | unknown_page

pub type Report = changed(Visited) | unchanged(Visited)
pub Report is Json { tag = :member("outcome") }
pub data Visited { url: Text }

pub fn Report.url(self) -> Str {
  match self {
    :changed(visited) | :unchanged(visited) => visited.url
  }
}

// Returns whether the page is new.
pub fn add(edit state: State, url: Str, today: Day) -> Bool {
  at = address.parse(url) else fail Refusal.bad_url
  if state.pages.has(at) { return false }
  state.pages.insert(at, Page(today))
  true
}

pub fn record(edit state: State, report: Report, today: Day) {
  at = address.parse(report.url()) else fail Refusal.bad_url
  var page = state.pages.get(at) else fail Refusal.unknown_page
  match report {
    :changed(_) => page.record_changed(today)
    :unchanged(_) => page.record_unchanged(today)
  }

  state.pages.put(at, page)
}
