// A site that's only up on some days loses no good page, even if it also has dead ones.
import random
import ./crawler { anns_pages, follow_lists, index_of, march_first, served_if }

fn is_weekend(day: Int) -> Bool { (day - march_first) % 7 >= 5 }

test "a weekend site with some 404s keeps its good pages, whenever they're added" {
  set_time_limit(120s)
  (good_count, dead_count, site_limit) = each((5, 5, 10), (1, 10, 1))
  (good, dead) = (anns_pages("h", good_count), anns_pages("d", dead_count))
  may_sixth = march_first + 66
  day_zero = may_sixth + each(0..14)
  var state =
    index_of(good + dead, 200, site_limit, has_shares: each(false, true), day_zero: day_zero)
  season = follow_lists(edit state, 0, 731, (day, url) => {
    served_if(good.has(url) and is_weekend(day_zero + day))
  }, day_zero)

  expect not good.any(url => season.first_retired.has(url))
}

test "a site of five pages loses none by being up only at weekends, or down for 150 days" {
  (is_part_time, site_limit) = each((true, 1), (true, 10), (false, 10))
  var state = index_of(anns_pages("p", 5), 200, site_limit, has_shares: each(false, true))
  season = follow_lists(edit state, 0, 731, (day, _) => {
    served_if(if is_part_time { is_weekend(march_first + day) } else { not (7 <= day <= 156) })
  })

  expect season.first_retired.is_empty()
}

// A site of 21 pages at a limit of 1 is the hard case, since each page's turn falls on one weekday.
test "no page is lost that answers on the same day each week, whatever else its site has" {
  set_time_limit(120s)
  var rng = random.new(u64(each(0..200)))
  good = anns_pages(["a", "z"][rng.below(2)], [1, 1, 2, 5][rng.below(4)])
  dead = anns_pages("d", [rng.below(30), 21 - good.size][rng.below(2)])
  gone = anns_pages("g", [0, 0, 1, 3][rng.below(4)])
  unreported = anns_pages("u", [0, 0, 0, 1][rng.below(4)])
  (first_up, days_up, dead_from) = (rng.below(7), 1 + rng.below(2), [0, 60][rng.below(2)])
  (daily_budget, site_limit) = [(1, 10), (200, 1), (2, 2), (200, 10)][rng.below(4)]
  urls = good + dead + gone + unreported
  var state = index_of(urls, daily_budget, site_limit, has_shares: rng.below(2) == 0)
  season = follow_lists(edit state, 0, 1_000, (day, url) => {
    if unreported.has(url) { return :no_report }
    if (day + first_up) % 7 >= days_up or (dead.has(url) and day >= dead_from) { return :failed }
    if gone.has(url) { :gone } else { :unchanged }
  })

  expect not good.any(url => season.first_retired.has(url))
}

test "a site that sleeps for five months loses no good page, though its host still redirects" {
  (good, dead, moved) =
    (anns_pages("p", each(1, 5)), anns_pages("d", each(0, 10)), anns_pages("m", 5))
  (site_limit, down_from) = (each(1, 10), each(0, 7, 55))
  var state = index_of(good + dead + moved, 200, site_limit, has_shares: each(false, true))
  season = follow_lists(edit state, 0, 400, (day, url) => {
    if moved.has(url) { return :moved(good[0]) }
    if dead.has(url) or down_from <= day < down_from + 150 { :failed } else { :unchanged }
  })

  expect not good.any(url => season.first_retired.has(url))
}
