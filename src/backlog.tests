import random
import ./worlds { expected_kind, on_each_day }

test "the visits a day are summed exactly, and half a hundredth is rounded up" {
  expect "{visits_per_day(Map())}" == "0.00"
  expect "{visits_per_day(Map.of_pairs([(8, 1)]))}" == "0.13"
  expect "{visits_per_day(Map.of_pairs([(200, 29)]))}" == "0.15"
  expect "{visits_per_day(Map.of_pairs([(3, 1), (6, 4), (200, 1)]))}" == "1.01"
  expect "{visits_per_day(Map.of_pairs([(201, 1)]))}" == "0.00"

  every_gap = Map.of_pairs(List.filled_by(365, i => (i + 1, 1_000_000)))
  expect "{visits_per_day(every_gap)}" == "6478482.26"
}

fn expect_page_by_page(state: State, today: Int) {
  var waiting = List<(Text, Kind, Int)>(), visits = 0.0
  for (at, page) in state.pages.all().to_list() {
    pace = state.pace(at.site)
    if page.due_at(pace) <= today and state.site(at.site).condition() is :awake | :vanished {
      waiting.push((at.site, expected_kind(state, at, page), page.due_at(pace)))
    }

    if page.standing is :live | :doubtful {
      visits += min(1.0 / F64(page.interval), 1.0 / F64(pace.days_between_visits))
    }
  }

  backlog = measure(state, today)
  expect [backlog.retry, backlog.new, backlog.changing, backlog.routine] == Kind.all.map(kind => {
    days = waiting.filter(page => page.1 == kind).map(page => page.2)
    Queue { waiting: days.size, oldest_due: days.min().map(day => date_of(day)) }
  })

  sites =
    waiting.group_by(page => page.0).map((site, pages) => SiteQueue { site, waiting: pages.size })
  expect backlog.most_waiting == sites.sorted_by(it => (-it.waiting, it.site[..])).first_items(10)
  expect backlog.sleeping_sites == state.sites.all().values().count(it => it.condition() is :asleep)
  expect (F64(backlog.visits_per_day.units) - visits * 100.0).abs() < 0.500001
}

test "the backlog is what a count of the pages, one by one, would find" (seed: u64) {
  var rng = random.new(seed)
  on_each_day(edit rng, (state, today, _) => expect_page_by_page(state, today))
}
