// A site that's only up on some days loses no good page, even if it also has dead ones.
import ./crawler { anns_pages, follow_lists, index_of, march_first }
import ./limits { Limits }

// The first of March is a Monday.
fn is_weekend(day: Int) -> Bool { (day - march_first) % 7 >= 5 }

test "a weekend site with some 404s keeps its good pages, whenever they're added" {
  set_time_limit(120s)
  (good_count, dead_count, site_limit) = each((5, 5, 10), (1, 10, 1))
  (good, dead) = (anns_pages("h", good_count), anns_pages("d", dead_count))
  may_sixth = march_first + 66
  (day_zero, given) = (may_sixth + each(0..14), Limits { daily_budget: 200, site_limit })
  var state = index_of(good + dead, each(false, true), given, day_zero)
  season = follow_lists(edit state, 0, 731, (day, url) => {
    if good.has(url) and is_weekend(day_zero + day) { :unchanged } else { :failed }
  }, day_zero)

  expect not good.any(url => season.first_retired.has(url))
}

test "a site of five pages loses none by being up only at weekends, or down for 150 days" {
  (is_part_time, site_limit) = each((true, 1), (true, 10), (false, 10))
  given = Limits { daily_budget: 200, site_limit }
  var state = index_of(anns_pages("p", 5), each(false, true), given)
  season = follow_lists(edit state, 0, 731, (day, _) => {
    is_up = if is_part_time { is_weekend(march_first + day) } else { not (7 <= day <= 156) }
    if is_up { :unchanged } else { :failed }
  })

  expect season.first_retired.is_empty()
}
