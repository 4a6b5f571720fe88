// A crawler that asks for the list each day, and reports on it.
import ./address
import ./catalog { Moved, Report, Visited }
import ./daily_list
import ./limits { Limits }
import ./page { Page }
import ./planner
import ./shares { Shares }
import ./state { State }

pub const march_first = 20_878  // of 2027

// Returns addresses on ann.example, such as /p0 to /p4.
pub fn anns_pages(prefix: Str, count: Size) -> List<Text> {
  List.filled_by(count, i => "https://ann.example/{prefix}{i}")
}

pub fn index_of(
  urls: [Text],
  has_shares: Bool,
  given: Limits = limits.initial,
  day_zero: Int = march_first,
) -> State {
  var state = State { limits: given }
  if has_shares { state.shares = Shares { retry: 30, new: 30, changing: 10 } }
  for url in urls { _ = catalog.add(edit state, url, day_zero) }
  state
}

pub fn page_at(state: State, url: Str) -> Page {
  at = address.parse(url) else panic("it's a web address")
  state.pages.get(at) else panic("it was added")
}

pub type Outcome = changed | unchanged | moved(Text) | failed | gone | no_report

// `visits` has the day and the address of each report that was accepted.
pub data Season { visits: List<(Int, Text)> = [], first_retired: Map<Text, Int> = Map() }

pub fn Season.visits_between(self, first: Int, last: Int) -> Int {
  @visits.count(((day, _)) => first <= day <= last)
}

// The most days in a row, from `first` to `last`, with no visit to any of these pages.
pub fn Season.longest_gap(self, urls: [Text], first: Int, last: Int) -> Int {
  var longest = 0, previous = first - 1
  for (day, url) in @visits {
    if first <= day <= last and urls.has(url) {
      longest = max(longest, day - previous - 1)
      previous = day
    }
  }

  max(longest, last - previous)
}

pub fn Season.has_visited(self, url: Str, first: Int, last: Int) -> Bool {
  @visits.any(((day, visited)) => first <= day <= last and visited == url)
}

pub fn retired(state: State) -> List<Text> {
  state.pages.all_by(it => it.retired).keys().map(at => at.url)
}

// All days here are counted from `day_zero`.
pub fn follow_lists(
  edit state: State,
  first_day: Int,
  until: Int,
  outcome: fn(Int, Str) -> Outcome,
  day_zero: Int = march_first,
) -> Season {
  var season = Season {}
  for day in first_day..until {
    today = day_zero + day
    proposed = planner.propose(state, today)
    for at in daily_list.hand_out(edit state, proposed, today) {
      visited = Visited { url: at.url }
      report: Report = match outcome(day, at.url) {
        :changed => :changed(visited)
        :unchanged => :unchanged(visited)
        :moved(to) => :moved(Moved { url: at.url, to })
        :failed => :failed(visited)
        :gone => :gone(visited)
        :no_report => continue
      }

      catalog.record(edit state, report, today) catch :bad_target { continue }
      season.visits.push((day, at.url))
    }

    for url in retired(state) { _ = season.first_retired.get_or_insert(url, day) }
  }

  season
}
