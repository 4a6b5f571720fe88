// These tests crawl on a budget that can't keep up. The README's table of shares comes from
// `crawl(1_800, 60, shares)`, which covers two years.
import random
import ./crawler { anns_pages, follow_lists, index_of, retired }
import ../catalog { Report, Visited }
import ../fixtures { add_pages, ask_for_list, march_first }
import ../limits { Budget, Limits }
import ../shares { Shares }
import ../state { State }

const days = 730

data WebPage { added: Int, dies: Int?, is_lively: Bool, is_weekends_only: Bool, visits: Int = 0 }

// Half the pages are known at the start, and the rest are added over the two years. One in twenty
// dies, and one in twenty changes between any two visits. One site in fifty is only up at weekends.
fn make_web(site_count: Int) -> Map<Text, WebPage> {
  var rng = random.new(1), web = Map<Text, WebPage>()
  for site in 0..site_count {
    for i in 0..if site % 30 == 1 { 20 + rng.below(100) } else { 1 + rng.below(7) } {
      added = if rng.below(2) == 0 { 0 } else { rng.below(days - 30) }
      web["https://site{site}/{i}"] = WebPage {
        added,
        dies: if rng.below(20) == 0 and added < 500 {
          added + rng.below(500 - added)
        } else {
          none
        },
        is_lively: rng.below(20) == 0,
        is_weekends_only: site % 50 == 0,
      }
    }
  }

  web
}

data Tally {
  pages: Int = 0,
  dead: Int = 0,
  dead_shown: Int = 0,
  never_visited: Int = 0,
  lively_visits: Int = 0,
  quiet_revisits: Int = 0,
  wrongly_retired: Int = 0,
}

fn WebPage.report(self, url: Str, today: Int) -> Report {
  is_down = (@dies is some(day) and day <= today) or (@is_weekends_only and today % 7 < 5)
  if is_down { return :failed(Visited { url }) }
  if @is_lively { :changed(Visited { url }) } else { :unchanged(Visited { url }) }
}

fn crawl(site_count: Int, daily_budget: Budget, shares: Shares) -> Tally {
  var state = State { limits: Limits { daily_budget, site_limit: 10 }, shares }
  var web = make_web(site_count), was_retired = Set<Text>()
  by_day = web.entry_list().group_by(entry => entry.value.added)
  for today in 0..days {
    if by_day.get(today) is some(entries) {
      for entry in entries { _ = catalog.add(edit state, entry.key, today) }
    }

    for at in ask_for_list(edit state, today) {
      edit page = web.get(at.url) else panic("it was added")
      page.visits += 1
      catalog.record(edit state, page.report(at.url, today), today)
    }

    was_retired.extend(retired(state))
  }

  var tally = Tally { pages: web.size }
  for url, page in web {
    if page.visits == 0 { tally.never_visited += 1 }
    if page.dies is not none {
      tally.dead += 1
      if not was_retired.has(url) { tally.dead_shown += 1 }
    } else if was_retired.has(url) {
      tally.wrongly_retired += 1
    } else if page.is_lively {
      tally.lively_visits += page.visits
    } else if page.visits > 0 {
      tally.quiet_revisits += page.visits - 1
    }
  }

  tally
}

test "on a short budget, each share buys what it's for, and routine visits pay for it" {
  set_time_limit(120s)
  without = crawl(120, 4, Shares { retry: 0, new: 0, changing: 0 })
  shared_out = crawl(120, 4, Shares { retry: 25, new: 25, changing: 25 })
  expect shared_out.dead_shown * 2 < without.dead_shown
  expect shared_out.never_visited == 0 < without.never_visited
  expect shared_out.lively_visits > 2 * without.lively_visits
  expect shared_out.quiet_revisits < without.quiet_revisits
  expect shared_out.wrongly_retired == 0 and without.wrongly_retired == 0
}

test "a large site doesn't crowd out the small ones" {
  var state = index_of(anns_pages("p", 200), 4, 9)
  for i in 0..10 { add_pages(edit state, "small{i}", march_first) }
  season = follow_lists(edit state, 0, 4, (_, _) => :unchanged)
  expect season.visits.count(((_, url)) => url.contains("small")) == 10
}
