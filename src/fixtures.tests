// Helpers for the tests that work on a `State` directly, with no server.
//
// A page is named by its site and its path, so "a/1" is https://a.example/1. Where a helper takes
// `names`, they're separated by spaces.
import ./address { Address }
import ./calendar { Day }
import ./catalog { Moved, Visited }
import ./daily_list
import ./limits { Budget, Limits, Pace, SiteLimit }
import ./page { Page }
import ./planner
import ./state { Claim, State }

// The crawls and the scenes begin on this day, which is Monday 2027-03-01.
pub const march_first = 20_878

pub fn url_of(name: Str) -> Text {
  (site, path) = name.cut('/')
  "https://{site}.example/{path else ""}"
}

pub fn name_of(url: Str) -> Text {
  url.trim_prefix("https://").trim_suffix("/").replace(".example", "")
}

fn address_of(name: Str) -> Address { address.parse(url_of(name)) else panic("it's a page's name") }

// Returns an index of these pages, which were added on day 0.
pub fn with_pages(
  names: Str,
  daily_budget: Budget = limits.initial.daily_budget,
  site_limit: SiteLimit = limits.initial.site_limit,
) -> State {
  var state = State { limits: Limits { daily_budget, site_limit } }
  add_pages(edit state, names, 0)
  state
}

pub fn page_at(state: State, name: Str) -> Page {
  state.pages.get(address_of(name)) else panic("it was added")
}

pub fn add_pages(edit state: State, names: Str, today: Day) {
  for name in names.words() { _ = catalog.add(edit state, url_of(name), today) }
}

pub fn delete(edit state: State, names: Str) {
  for name in names.words() { expect catalog.remove(edit state, address_of(name)) }
}

fn visits_to(names: Str) -> List<Visited> {
  names.words().map(name => Visited { url: url_of(name) })
}

// Reports the pages `unchanged`.
pub fn answer(edit state: State, names: Str, today: Day) {
  for visited in visits_to(names) { catalog.record(edit state, :unchanged(visited), today) }
}

pub fn change(edit state: State, names: Str, today: Day) {
  for visited in visits_to(names) { catalog.record(edit state, :changed(visited), today) }
}

pub fn fail_on(edit state: State, names: Str, today: Day) {
  for visited in visits_to(names) { catalog.record(edit state, :failed(visited), today) }
}

pub fn say_gone(edit state: State, names: Str, today: Day) {
  for visited in visits_to(names) { catalog.record(edit state, :gone(visited), today) }
}

pub fn move(edit state: State, name: Str, to: Str, today: Day) {
  catalog.record(edit state, :moved(Moved { url: url_of(name), to: url_of(to) }), today)
}

// Gives the member "ann" a claim to the site that asks for this pace.
pub fn add_claim(edit state: State, site: Str, pace: Pace, is_verified: Bool = true) {
  state.claims.put((site, "ann"), Claim { code: "c", is_verified, pace })
}

// Plans today's list and hands it out, as `POST /today` does.
pub fn ask_for_list(edit state: State, today: Day) -> List<Address> {
  proposed = planner.propose(state, today)
  daily_list.hand_out(edit state, proposed, today)
}

// Asks for the list, and returns its pages' names, as in "a/1 b/1".
pub fn list_names(edit state: State, today: Day) -> Text {
  ask_for_list(edit state, today).map(at => name_of(at.url)).join(" ")
}
