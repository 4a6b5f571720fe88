// A dead page on a working site is retired in the end, whether it fails or is gone.
import random
import ./crawler {
  anns_pages, follow_lists, index_of, lopsided_shares, Outcome, retired, served_if,
}
import ../fixtures { add_claim }
import ../limits { Pace }

test "beside a page that works, one that fails expires on day 31, and one that's gone on day 15" {
  (home, post) = ("https://ann.example/home", "https://ann.example/post")
  (of_post, expiry) = each((Outcome.failed, 31), (Outcome.gone, 15))
  var state = index_of([home, post], has_shares: each(false, true))
  season =
    follow_lists(edit state, 0, 40, (_, url) => if url == post { of_post } else { :unchanged })
  expect season.first_retired.size == 1 and season.first_retired.get(post) == expiry
}

test "a dead page on a quiet site expires a month after it's first missed" {
  pages = anns_pages("p", 3)
  var state = index_of(pages, 9, 9)
  season = follow_lists(edit state, 0, 300, (day, url) => served_if(day < 100 or url != pages[1]))
  (missed, _) = season.visits.first_where(((day, url)) => day >= 100 and url == pages[1])
    else panic("it's visited")
  expect season.first_retired == Map.of_pairs([(pages[1], missed + 31)])
}

test "whatever the shares, a dead page on a quiet site expires a month after it's first missed" {
  pages = anns_pages("p", 3)
  var state = index_of(pages, 9, 9)
  state.shares = lopsided_shares()
  season = follow_lists(edit state, 0, 300, (day, url) => served_if(day < 100 or url != pages[1]))
  (missed, _) = season.visits.first_where(((day, url)) => day >= 100 and url == pages[1])
    else panic("it's visited")
  expect season.first_retired == Map.of_pairs([(pages[1], missed + 31)])
}

test "a deleted post expires on its fifth visit, 15 days after it's first missed" {
  pages = anns_pages("p", 3)
  var state = index_of(pages, 9, 9)
  if each(false, true) { state.shares = lopsided_shares() }
  _ = follow_lists(edit state, 0, 100, (_, _) => :unchanged)
  season =
    follow_lists(edit state, 100, 180, (_, url) => if url == pages[1] { :gone } else { :unchanged })
  days = season.visits.filter(((_, url)) => url == pages[1]).map(((day, _)) => day)
  expect days.map(day => day - days[0]) == [0, 1, 3, 7, 15, 75]
  expect season.first_retired == Map.of_pairs([(pages[1], days[0] + 15)])
}

test "a site that deletes 99 of its 100 pages stays awake, and they expire in two months" {
  pages = anns_pages("p", 100)
  var state = index_of(pages, 200, 10)
  _ = follow_lists(edit state, 0, 20, (_, _) => :unchanged)
  for day in 20..80 {
    _ = follow_lists(edit state, day, day + 1, (_, url) => {
      if url == pages[0] { :unchanged } else { :gone }
    })

    expect state.site("ann.example").condition() == :awake
  }

  expect Set.of(retired(state)) == Set.of(pages[1..])
}

test "dead pages expire at any pace up to a month" {
  set_time_limit(120s)
  (gap, page_count, limit) = (each(1..=31), each(2, 8), each(1, 9))
  pages = anns_pages("p", page_count)
  var state = index_of(pages, 9, limit)
  add_claim(edit state, "ann.example", Pace { days_between_visits: gap })
  _ = follow_lists(edit state, 0, 730, (_, url) => served_if(url == pages[1]))
  expect retired(state).size == page_count - 1 and not retired(state).has(pages[1])
}

test "dead pages expire even at one visit a day, or when they're most of a site" {
  (budget, limit) = each((1, 9), (9, 1), (2, 2), (9, 9))
  pages = anns_pages("p", 6)
  var state = index_of(pages, budget, limit)
  _ = follow_lists(edit state, 0, 365, (day, url) => served_if(day < 10 or url == pages[3]))
  expect retired(state) == [0, 1, 2, 4, 5].map(i => pages[i])
}

test "at one page a day, a dead page expires within 15 months despite a rare timeout" {
  (good, dead) = (anns_pages("p", 5), "https://ann.example/dead")
  period = each(90, 30, 150)
  var state = index_of(good + [dead], has_shares: each(false, true))
  if each(false, true) {
    add_claim(edit state, "ann.example", Pace { pages_per_day: 1 })
  } else {
    state.limits.site_limit = 1
  }

  season = follow_lists(edit state, 0, 1_827, (day, url) => {
    if url == dead or (day + 1) % period == 0 { :failed } else { :changed }
  })

  expect season.first_retired.get(dead) is some(day) and day <= 450
  expect season.first_retired.size == 1
}

test "at one page a day, stray timeouts and rare outages keep no dead page for two years" {
  set_time_limit(120s)
  var rng = random.new(u64(each(0..200)))
  (good, dead) = (anns_pages("p", 1 + rng.below(8)), anns_pages("d", 1 + rng.below(3)))
  of_good = [Outcome.changed, :unchanged][rng.below(2)]
  (timeout_percent, days_down) = [(1 + rng.below(5), 0), (0, 1 + rng.below(5))][rng.below(2)]
  (period, offset) = (90 + rng.below(90), rng.below(90))
  is_down = List.filled_by(730, day => {
    rng.below(100) < timeout_percent or (day + offset) % period < days_down
  })

  (daily_budget, site_limit) = [(1, 10), (200, 1)][rng.below(2)]
  var state = index_of(good + dead, daily_budget, site_limit, has_shares: rng.below(2) == 0)
  season = follow_lists(edit state, 0, 730, (day, url) => {
    if dead.has(url) or is_down[day] { :failed } else { of_good }
  })

  expect season.first_retired.keys().sorted() == dead
}
