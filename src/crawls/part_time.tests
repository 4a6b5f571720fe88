// A site that's only up on some days loses no good page, even if it also has dead ones.
import random
import ./crawler { anns_pages, follow_lists, index_of, lopsided_shares, served_if }
import ../fixtures { add_claim, march_first }
import ../limits { Pace }

fn is_weekend(day: Int) -> Bool { (day - march_first) % 7 >= 5 }

test "a site that's only up at weekends loses no pages" {
  (page_count, limit) = (each(1, 2, 20), each(1, 9))
  var state = index_of(anns_pages("p", page_count), 9, limit)
  season = follow_lists(edit state, 0, 730, (day, _) => served_if(day % 7 >= 5))
  expect season.first_retired.is_empty()
}

test "whatever the shares, a site that's only up at weekends loses no pages" {
  var state = index_of(anns_pages("p", each(1, 2, 20)), 9, each(1, 2, 9))
  state.shares = lopsided_shares()
  season = follow_lists(edit state, 0, 730, (day, _) => served_if(day % 7 >= 5))
  expect season.first_retired.is_empty()
}

test "a weekend site loses no pages by asking for a visit once a week" {
  var state = index_of(anns_pages("p", 1), 9, 9)
  add_claim(edit state, "ann.example", Pace { days_between_visits: 7 })
  season = follow_lists(edit state, 0, 730, (day, _) => served_if(day % 7 >= 5))
  expect season.first_retired.is_empty()
}

test "a site of five pages loses none by being up only at weekends, or down for 150 days" {
  (is_part_time, site_limit) = each((true, 1), (true, 10), (false, 10))
  var state = index_of(anns_pages("p", 5), 200, site_limit, has_shares: each(false, true))
  season = follow_lists(edit state, 0, 731, (day, _) => {
    served_if(if is_part_time { is_weekend(march_first + day) } else { not (7 <= day <= 156) })
  })

  expect season.first_retired.is_empty()
}

test "a weekend site with some 404s keeps its good pages, whenever they're added" {
  set_time_limit(120s)
  (good_count, dead_count, site_limit) = each((5, 5, 10), (1, 10, 1))
  (good, dead) = (anns_pages("h", good_count), anns_pages("d", dead_count))
  may_sixth = march_first + 66
  day_zero = may_sixth + each(0..14)
  var state =
    index_of(good + dead, 200, site_limit, has_shares: each(false, true), day_zero: day_zero)
  season = follow_lists(edit state, 0, 731, (day, url) => {
    served_if(good.has(url) and is_weekend(day_zero + day))
  }, day_zero)

  expect not good.any(url => season.first_retired.has(url))
}

test "a site that's up on the same two days each week loses no pages, at any pace up to a month" {
  set_time_limit(120s)
  (gap, first_day, page_count, limit) = (each(1..=31), each(0..7), each(1, 2, 20), each(1, 9))
  var state = index_of(anns_pages("p", page_count), 9, limit)
  add_claim(edit state, "ann.example", Pace { days_between_visits: gap })
  season = follow_lists(edit state, 0, 500, (day, _) => served_if((day + first_day) % 7 < 2))
  expect season.first_retired.is_empty()
}

test "a site that's up on two days each week loses just the pages that are gone" {
  set_time_limit(120s)
  (gap, first_day, gone_count, limit) = (each(1, 7, 30), each(0..7), each(1, 10), each(1, 9))
  pages = anns_pages("p", 3 + gone_count)
  var state = index_of(pages, 9, limit)
  add_claim(edit state, "ann.example", Pace { days_between_visits: gap })
  gone = pages[3..]
  season = follow_lists(edit state, 0, 1_500, (day, url) => {
    if (day + first_day) % 7 >= 2 { :failed } else if gone.has(url) { :gone } else { :unchanged }
  })

  expect Set.of(season.first_retired.keys()) == Set.of(gone)
}

// A site of 21 pages at a limit of 1 is the hard case, since each page's turn falls on one weekday.
test "no page is lost that answers on the same day each week, whatever else its site has" {
  set_time_limit(120s)
  var rng = random.new(u64(each(0..200)))
  good = anns_pages(["a", "z"][rng.below(2)], [1, 1, 2, 5][rng.below(4)])
  dead = anns_pages("d", [rng.below(30), 21 - good.size][rng.below(2)])
  gone = anns_pages("g", [0, 0, 1, 3][rng.below(4)])
  unreported = anns_pages("u", [0, 0, 0, 1][rng.below(4)])
  (first_up, days_up, dead_from) = (rng.below(7), 1 + rng.below(2), [0, 60][rng.below(2)])
  (daily_budget, site_limit) = [(1, 10), (200, 1), (2, 2), (200, 10)][rng.below(4)]
  urls = good + dead + gone + unreported
  var state = index_of(urls, daily_budget, site_limit, has_shares: rng.below(2) == 0)
  season = follow_lists(edit state, 0, 1_000, (day, url) => {
    if unreported.has(url) { return :no_report }
    if (day + first_up) % 7 >= days_up or (dead.has(url) and day >= dead_from) { return :failed }
    if gone.has(url) { :gone } else { :unchanged }
  })

  expect not good.any(url => season.first_retired.has(url))
}

test "a site that's up on one day in three, at random, loses no pages" {
  (seed, page_count, limit) = (each(0..10), each(2, 20), each(1, 9))
  var rng = random.new(u64(seed)), state = index_of(anns_pages("p", page_count), 9, limit)
  is_up = List.filled_by(730, _ => rng.below(3) == 0)
  season = follow_lists(edit state, 0, 730, (day, _) => served_if(is_up[day]))
  expect season.first_retired.is_empty()
}

test "a site that's up on one day in three, at random, loses no pages but those that are gone" {
  (seed, gone_count, limit) = (each(0..10), each(1, 20), each(1, 9))
  pages = anns_pages("p", 2 + gone_count)
  var rng = random.new(u64(seed)), state = index_of(pages, 9, limit)
  (is_up, gone) = (List.filled_by(730, _ => rng.below(3) == 0), pages[2..])
  season = follow_lists(edit state, 0, 730, (day, url) => {
    if not is_up[day] { :failed } else if gone.has(url) { :gone } else { :unchanged }
  })

  expect season.first_retired.keys().all(url => gone.has(url))
}
