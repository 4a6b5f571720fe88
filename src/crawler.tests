// A crawler that asks for the list each day, and reports on it.
import ./catalog { Moved, Report, Visited }
import ./daily_list
import ./planner
import ./state { State }

pub type Outcome = changed | unchanged | moved(Text) | failed | gone | no_report

// `visits` has the day and the address of each report that was accepted.
pub data Season { visits: List<(Int, Text)> = [], first_retired: Map<Text, Int> = Map() }

pub fn Season.visits_between(self, first: Int, last: Int) -> Int {
  @visits.count(((day, _)) => first <= day <= last)
}

pub fn retired(state: State) -> List<Text> {
  state.pages.all_by(it => it.retired).keys().map(at => at.url)
}

// All days here are counted from `day_zero`.
pub fn follow_lists(
  edit state: State,
  first_day: Int,
  until: Int,
  outcome: fn(Int, Str) -> Outcome,
  day_zero: Int = 0,
) -> Season {
  var season = Season {}
  for day in first_day..until {
    today = day_zero + day
    proposed = planner.propose(state, today)
    for at in daily_list.hand_out(edit state, proposed, today) {
      visited = Visited { url: at.url }
      report: Report = match outcome(day, at.url) {
        :changed => :changed(visited)
        :unchanged => :unchanged(visited)
        :moved(to) => :moved(Moved { url: at.url, to })
        :failed => :failed(visited)
        :gone => :gone(visited)
        :no_report => continue
      }

      catalog.record(edit state, report, today) catch :bad_target { continue }
      season.visits.push((day, at.url))
    }

    for url in retired(state) { _ = season.first_retired.get_or_insert(url, day) }
  }

  season
}
