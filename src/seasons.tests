// These tests let a crawler follow the daily lists for a year or more, on a made-up web.
import random
import ./catalog { Moved }
import ./crawler { follow_lists, retired, Season }
import ./limits { Budget, Limits, Pace, SiteLimit }
import ./shares { Shares }
import ./state { Claim, State }

fn site_with(page_count: Int, daily_budget: Budget, site_limit: SiteLimit) -> State {
  var state = State { limits: Limits { daily_budget, site_limit } }
  for i in 0..page_count { _ = catalog.add(edit state, "https://a/{i}", 0) }
  state
}

fn State.slow_down(edit self, pace: Pace) {
  @claims.insert(("a", "ann"), Claim { code: "c", is_verified: true, pace })
}

// `answers` says whether a page can be fetched on a day. No page ever changes, so the healthy ones
// are seldom due. The crawler never reports on the pages in `skipped`, and those in `gone` answer
// with a 410.
fn crawl(
  edit state: State,
  until: Int,
  answers: fn(Int, Str) -> Bool,
  skipped: List<Text> = [],
  first_day: Int = 0,
  gone: List<Text> = [],
) -> Season {
  follow_lists(edit state, first_day, until, (day, url) => {
    if skipped.has(url) { return :no_report }
    if not answers(day, url) { return :failed }
    if gone.has(url) { :gone } else { :unchanged }
  }, day_zero: 0)
}

test "a dead page on a quiet site expires a month after it's first missed" {
  var state = site_with(3, 9, 9)
  season = crawl(edit state, 300, (day, url) => day < 100 or url != "https://a/1")
  (missed, _) = season.visits.first_where(((day, url)) => day >= 100 and url == "https://a/1")
    else panic("it's visited")
  expect season.first_retired == Map.of_pairs([("https://a/1", missed + 31)])
}

test "dead pages expire even at one visit a day, or when they're most of a site" {
  (budget, limit) = each((1, 9), (9, 1), (2, 2), (9, 9))
  var state = site_with(6, budget, limit)
  _ = crawl(edit state, 365, (day, url) => day < 10 or url == "https://a/3")
  expect retired(state) == [0, 1, 2, 4, 5].map(i => "https://a/{i}")
}

test "a site that sleeps for five months loses no pages, costs little, and is found again" {
  (page_count, limit) = (each(1, 2, 40), each(1, 9))
  var state = site_with(page_count, 9, limit)
  season = crawl(edit state, 250, (day, _) => not (50 <= day < 200))
  expect season.first_retired.is_empty()
  expect season.visits_between(120, 199) <= 14
  expect state.pages.all().values().all(page => page.standing is :live and page.failed_days() == 0)
}

test "a site that has changed all its addresses is woken by a page that's added" {
  var state = site_with(100, 100, 10)
  _ = crawl(edit state, 40, (day, _) => day < 15)
  expect state.site("a").condition() == :asleep

  _ = catalog.add(edit state, "https://a/new", 40)
  _ = crawl(edit state, 60, (_, url) => url == "https://a/new", first_day: 40)
  expect state.site("a").last_answer is some(day) and day >= 40
}

test "a sleeping site is soon found awake, whether it's the old pages or the new ones that work" {
  (new_ones_work, is_moved_to) = (each(true, false), each(true, false))
  (old_count, new_count, limit, added_on) = (each(3, 100), each(1, 100), each(1, 10), each(60..72))
  var state = site_with(old_count, 100, limit)
  _ = crawl(edit state, added_on, (day, _) => day < 15)
  expect state.site("a").condition() == :asleep

  for i in 0..new_count {
    url = "https://a/new{i}"
    _ = catalog.add(edit state, if is_moved_to { "https://b/{i}" } else { url }, added_on)
    if is_moved_to {
      catalog.record(edit state, :moved(Moved { url: "https://b/{i}", to: url }), added_on)
    }
  }

  _ = crawl(
    edit state,
    added_on + 15,
    (_, url) => url.contains("new") == new_ones_work,
    first_day: added_on,
  )
  expect state.site("a").last_answer is some(day) and day >= added_on
}

test "a site that's only up at weekends loses no pages" {
  (page_count, limit) = (each(1, 2, 20), each(1, 9))
  var state = site_with(page_count, 9, limit)
  expect crawl(edit state, 730, (day, _) => day % 7 >= 5).first_retired.is_empty()
}

test "a weekend site loses no pages by asking for a visit once a week" {
  var state = site_with(1, 9, 9)
  state.slow_down(Pace { days_between_visits: 7 })
  expect crawl(edit state, 730, (day, _) => day % 7 >= 5).first_retired.is_empty()
}

test "a site that's up on the same two days each week loses no pages, at any pace up to a month" {
  set_time_limit(120s)
  (gap, first_day, page_count, limit) = (each(1..=31), each(0..7), each(1, 2, 20), each(1, 9))
  var state = site_with(page_count, 9, limit)
  state.slow_down(Pace { days_between_visits: gap })
  expect crawl(edit state, 500, (day, _) => (day + first_day) % 7 < 2).first_retired.is_empty()
}

test "dead pages expire at any pace up to a month" {
  set_time_limit(120s)
  (gap, page_count, limit) = (each(1..=31), each(2, 8), each(1, 9))
  var state = site_with(page_count, 9, limit)
  state.slow_down(Pace { days_between_visits: gap })
  _ = crawl(edit state, 730, (_, url) => url == "https://a/1")
  expect retired(state).size == page_count - 1 and not retired(state).has("https://a/1")
}

test "a site that's up on one day in three, at random, loses no pages" {
  (seed, page_count, limit) = (each(0..10), each(2, 20), each(1, 9))
  var rng = random.new(u64(seed)), state = site_with(page_count, 9, limit)
  is_up = List.filled_by(730, _ => rng.below(3) == 0)
  expect crawl(edit state, 730, (day, _) => is_up[day]).first_retired.is_empty()
}

test "a vanished site's pages expire after half a year, and return if it does" {
  page_count = each(1, 20)
  var state = site_with(page_count, 9, 9)
  season = crawl(edit state, 600, (day, _) => day >= 400)
  expect season.first_retired.size == page_count
  expect season.first_retired.values().all(day => 180 <= day <= 240)
  expect retired(state).is_empty()
}

test "a vanished site's pages expire even if its queue comes round in a whole number of weeks" {
  page_count = each(14, 21, 28)
  var state = site_with(page_count, 9, 1)

  // On just one weekday, each page would need 30 turns.
  expect crawl(edit state, 180 + 15 * page_count, (_, _) => false).first_retired.size == page_count
}

test "a vanished site's pages expire in the end if the crawler never works at weekends" {
  var state = site_with(5, 9, 9)
  for monday in 0..500 by 7 {
    _ = crawl(edit state, monday + 5, (_, _) => false, first_day: monday)
  }

  expect retired(state).size == 5
  expect state.pages.all().values().all(page => page.trouble?.hints == 30)
}

test "an owner's pace is kept through an outage, and a dead page still expires" {
  var state = site_with(3, 9, 9)
  pace = Pace { days_between_visits: 20, pages_per_day: each(1, 2) }
  state.slow_down(pace)
  season = crawl(edit state, 730, (day, url) => not (50 <= day < 150) and url != "https://a/1")
  expect season.first_retired.keys() == ["https://a/1"]
  for i, (day, url) in season.visits {
    expect season.visits_between(day, day) <= pace.pages_per_day
    expect season.visits[..i].all(((earlier, other)) => other != url or day - earlier >= 20)
  }
}

test "whichever pages are never reported on, the rest are still looked after" (
  is_skipped: [Bool; 6],
) {
  (budget, limit) = each((1, 9), (9, 1), (2, 2), (9, 9))
  var state = site_with(8, budget, limit)

  // Page 6 is dead, page 7 is always reported on, and the site sleeps for a month.
  skipped = [0, 1, 2, 3, 4, 5].filter(i => is_skipped[i]).map(i => "https://a/{i}")
  _ = crawl(edit state, 500, (day, url) => not (20 <= day < 50) and url != "https://a/6", skipped)
  expect retired(state) == ["https://a/6"]
  for (at, page) in state.pages.all().to_list() {
    if not skipped.has(at.url) and not page.is_retired() {
      expect page.failed_days() == 0 and page.due > 490
    }
  }
}

test "a large site doesn't crowd out the small ones" {
  var state = site_with(200, 4, 9)
  for i in 0..10 { _ = catalog.add(edit state, "https://small{i}/", 0) }
  season = crawl(edit state, 4, (_, _) => true)
  expect season.visits.count(((_, url)) => url.contains("small")) == 10
}

// Each of these leaves as little as it can to the open part, which parts a page from its witness.
fn lopsided_shares() -> Shares {
  (retry, new, changing) = each((90, 0, 0), (0, 90, 0), (30, 30, 30))
  Shares { retry, new, changing }
}

test "whatever the shares, a site that's only up at weekends loses no pages" {
  var state = site_with(each(1, 2, 20), 9, each(1, 2, 9))
  state.shares = lopsided_shares()
  expect crawl(edit state, 730, (day, _) => day % 7 >= 5).first_retired.is_empty()
}

test "whatever the shares, a dead page on a quiet site expires a month after it's first missed" {
  var state = site_with(3, 9, 9)
  state.shares = lopsided_shares()
  season = crawl(edit state, 300, (day, url) => day < 100 or url != "https://a/1")
  (missed, _) = season.visits.first_where(((day, url)) => day >= 100 and url == "https://a/1")
    else panic("it's visited")
  expect season.first_retired == Map.of_pairs([("https://a/1", missed + 31)])
}

fn pages_from(first: Int, count: Size) -> List<Text> {
  List.filled_by(count, i => "https://a/{first + i}")
}

test "a deleted post expires on its fifth visit, 15 days after it's first missed" {
  var state = site_with(3, 9, 9)
  if each(false, true) { state.shares = lopsided_shares() }
  _ = crawl(edit state, 100, (_, _) => true)
  season = crawl(edit state, 180, (_, _) => true, first_day: 100, gone: ["https://a/1"])
  days = season.visits.filter(((_, url)) => url == "https://a/1").map(((day, _)) => day)
  expect days.map(day => day - days[0]) == [0, 1, 3, 7, 15, 75]
  expect season.first_retired == Map.of_pairs([("https://a/1", days[0] + 15)])
}

test "a site that deletes 99 of its 100 pages stays awake, and they expire in two months" {
  var state = site_with(100, 200, 10)
  _ = crawl(edit state, 20, (_, _) => true)
  for day in 20..80 {
    _ = crawl(edit state, day + 1, (_, _) => true, first_day: day, gone: pages_from(1, 99))
    expect state.site("a").condition() == :awake
  }

  expect Set.of(retired(state)) == Set.of(pages_from(1, 99))
}

test "a site that's up on two days each week loses just the pages that are gone" {
  set_time_limit(120s)
  (gap, first_day, gone_count, limit) = (each(1, 7, 30), each(0..7), each(1, 10), each(1, 9))
  var state = site_with(3 + gone_count, 9, limit)
  state.slow_down(Pace { days_between_visits: gap })
  gone = pages_from(3, gone_count)
  season = crawl(edit state, 1_500, (day, _) => (day + first_day) % 7 < 2, gone: gone)
  expect Set.of(season.first_retired.keys()) == Set.of(gone)
}

test "a site that falls asleep loses no pages, even one that was gone just before" {
  var state = site_with(3, 9, 9)
  season = crawl(edit state, 150, (day, _) => day < 8, gone: ["https://a/1"])
  expect season.first_retired.is_empty()
}

test "a site that's up on one day in three, at random, loses no pages but those that are gone" {
  (seed, gone_count, limit) = (each(0..10), each(1, 20), each(1, 9))
  var rng = random.new(u64(seed)), state = site_with(2 + gone_count, 9, limit)
  (is_up, gone) = (List.filled_by(730, _ => rng.below(3) == 0), pages_from(2, gone_count))
  season = crawl(edit state, 730, (day, _) => is_up[day], gone: gone)
  expect season.first_retired.keys().all(url => gone.has(url))
}
