// A crawler that asks for the list each day, and reports on it, for a year or more of a made-up
// web.
import ../catalog { Moved, Report, Visited }
import ../fixtures { ask_for_list, march_first }
import ../limits { Budget, Limits, SiteLimit }
import ../shares { Shares }
import ../state { State }

pub const bos_page = "https://bo.example/"

// Returns addresses on ann.example, such as /p0 to /p4.
pub fn anns_pages(prefix: Str, count: Size) -> List<Text> {
  List.filled_by(count, i => "https://ann.example/{prefix}{i}")
}

pub fn index_of(
  urls: [Text],
  daily_budget: Budget = limits.initial.daily_budget,
  site_limit: SiteLimit = limits.initial.site_limit,
  has_shares: Bool = false,
  day_zero: Int = march_first,
) -> State {
  var state = State { limits: Limits { daily_budget, site_limit } }
  if has_shares { state.shares = Shares { retry: 30, new: 30, changing: 10 } }
  for url in urls { _ = catalog.add(edit state, url, day_zero) }
  state
}

// Each of these leaves as little as it can to the open part, which parts a page from its witness.
pub fn lopsided_shares() -> Shares {
  (retry, new, changing) = each((90, 0, 0), (0, 90, 0), (30, 30, 30))
  Shares { retry, new, changing }
}

pub type Outcome = changed | unchanged | moved(Text) | failed | gone | no_report

// For a page that never changes, and so is seldom due while it works.
pub fn served_if(works: Bool) -> Outcome {
  if works { :unchanged } else { :failed }
}

// `visits` has the day and the address of each report that was accepted.
pub data Season { visits: List<(Int, Text)> = [], first_retired: Map<Text, Int> = Map() }

pub fn Season.visits_between(self, first: Int, last: Int) -> Int {
  @visits.count(((day, _)) => first <= day <= last)
}

// The most days in a row, from `first` to `last`, with no visit to any of these pages.
pub fn Season.longest_gap(self, urls: [Text], first: Int, last: Int) -> Int {
  var longest = 0, previous = first - 1
  for (day, url) in @visits {
    if first <= day <= last and urls.has(url) {
      longest = max(longest, day - previous - 1)
      previous = day
    }
  }

  max(longest, last - previous)
}

pub fn Season.has_visited(self, url: Str, first: Int, last: Int) -> Bool {
  @visits.any(((day, visited)) => first <= day <= last and visited == url)
}

pub fn retired(state: State) -> List<Text> {
  state.pages.all_by(it => it.retired).keys().map(at => at.url)
}

// All days here are counted from `day_zero`.
pub fn follow_lists(
  edit state: State,
  first_day: Int,
  until: Int,
  outcome: fn(Int, Str) -> Outcome,
  day_zero: Int = march_first,
) -> Season {
  var season = Season {}
  for day in first_day..until {
    today = day_zero + day
    for at in ask_for_list(edit state, today) {
      visited = Visited { url: at.url }
      report: Report = match outcome(day, at.url) {
        :changed => :changed(visited)
        :unchanged => :unchanged(visited)
        :moved(to) => :moved(Moved { url: at.url, to })
        :failed => :failed(visited)
        :gone => :gone(visited)
        :no_report => continue
      }

      catalog.record(edit state, report, today) catch :bad_target { continue }
      season.visits.push((day, at.url))
    }

    for url in retired(state) { _ = season.first_retired.get_or_insert(url, day) }
  }

  season
}
