// A dead page is retired in the end, whatever the rest of its site does.
import random
import ./crawler { anns_pages, bos_page, follow_lists, index_of, Outcome }
import ./fixtures { add_claim, name_of, page_at }
import ./limits { Pace }

test "beside a page that works, one that fails expires on day 31, and one that's gone on day 15" {
  (home, post) = ("https://ann.example/home", "https://ann.example/post")
  (of_post, expiry) = each((Outcome.failed, 31), (Outcome.gone, 15))
  var state = index_of([home, post], has_shares: each(false, true))
  season =
    follow_lists(edit state, 0, 40, (_, url) => if url == post { of_post } else { :unchanged })
  expect season.first_retired.size == 1 and season.first_retired.get(post) == expiry
}

test "a dead site's pages expire within a year, though one of them is gone or has moved" {
  (dead, odd_one) = (anns_pages("d", each(50, 10)), "https://ann.example/g0")
  of_odd_one = each(Outcome.failed, :gone, :moved(bos_page))
  var state = index_of(dead + [odd_one], has_shares: each(false, true))
  _ = follow_lists(edit state, 0, 366, (_, url) => {
    if url == odd_one { of_odd_one } else if url == bos_page { :unchanged } else { :failed }
  })

  expect dead.count(url => page_at(state, name_of(url)).standing is :expired) == dead.size
}

test "a site that serves no page is retired within a year, whatever mix of errors it gives" {
  set_time_limit(120s)
  var rng = random.new(u64(each(0..150)))
  urls = anns_pages("", 2 + rng.below(60))
  (dead_from, one_in) = ([0, rng.below(30)][rng.below(2)], 3 + rng.below(40))
  var outcomes = Map<Text, Outcome>()
  for url in urls {
    outcomes[url] = match rng.below(one_in) {
      0 => :gone
      1 => :moved([bos_page, "https://ann.example/new", "gemini://ann.example/"][rng.below(3)])
      else => :failed
    }
  }

  var state = index_of(urls, has_shares: rng.below(2) == 0)
  season = follow_lists(edit state, 0, dead_from + 366, (day, url) => {
    if day < dead_from or url == bos_page { return :changed }
    outcomes.get(url) else :failed
  })

  expect urls.count(url => season.first_retired.has(url)) == urls.size
}

test "at one page a day, a dead page expires within 15 months despite a rare timeout" {
  (good, dead) = (anns_pages("p", 5), "https://ann.example/dead")
  period = each(90, 30, 150)
  var state = index_of(good + [dead], has_shares: each(false, true))
  if each(false, true) {
    add_claim(edit state, "ann.example", Pace { pages_per_day: 1 })
  } else {
    state.limits.site_limit = 1
  }

  season = follow_lists(edit state, 0, 1_827, (day, url) => {
    if url == dead or (day + 1) % period == 0 { :failed } else { :changed }
  })

  expect season.first_retired.get(dead) is some(day) and day <= 450
  expect season.first_retired.size == 1
}

test "at one page a day, stray timeouts and rare outages keep no dead page for two years" {
  set_time_limit(120s)
  var rng = random.new(u64(each(0..200)))
  (good, dead) = (anns_pages("p", 1 + rng.below(8)), anns_pages("d", 1 + rng.below(3)))
  of_good = [Outcome.changed, :unchanged][rng.below(2)]
  (timeout_percent, days_down) = [(1 + rng.below(5), 0), (0, 1 + rng.below(5))][rng.below(2)]
  (period, offset) = (90 + rng.below(90), rng.below(90))
  is_down = List.filled_by(730, day => {
    rng.below(100) < timeout_percent or (day + offset) % period < days_down
  })

  (daily_budget, site_limit) = [(1, 10), (200, 1)][rng.below(2)]
  var state = index_of(good + dead, daily_budget, site_limit, has_shares: rng.below(2) == 0)
  season = follow_lists(edit state, 0, 730, (day, url) => {
    if dead.has(url) or is_down[day] { :failed } else { of_good }
  })

  expect season.first_retired.keys().sorted() == dead
}
