// A site that serves no page for half a year has vanished, and its pages are retired.
import random
import ./crawler { anns_pages, bos_page, follow_lists, index_of, Outcome, retired, served_if }
import ../fixtures { name_of, page_at }

test "a vanished site's pages expire after half a year, and return if it does" {
  page_count = each(1, 20)
  var state = index_of(anns_pages("p", page_count), 9, 9)
  season = follow_lists(edit state, 0, 600, (day, _) => served_if(day >= 400))
  expect season.first_retired.size == page_count
  expect season.first_retired.values().all(day => 180 <= day <= 240)
  expect retired(state).is_empty()
}

test "a vanished site's pages expire even if its queue comes round in a whole number of weeks" {
  page_count = each(14, 21, 28)
  var state = index_of(anns_pages("p", page_count), 9, 1)

  // On just one weekday, each page would need 30 turns.
  season = follow_lists(edit state, 0, 180 + 15 * page_count, (_, _) => :failed)
  expect season.first_retired.size == page_count
}

test "a vanished site's pages expire in the end if the crawler never works at weekends" {
  var state = index_of(anns_pages("p", 5), 9, 9)
  for monday in 0..500 by 7 {
    _ = follow_lists(edit state, monday, monday + 5, (_, _) => :failed)
  }

  expect retired(state).size == 5
  expect state.pages.all().values().all(page => page.trouble?.hints == 30)
}

test "a dead site's pages expire within a year, though one of them is gone or has moved" {
  (dead, odd_one) = (anns_pages("d", each(50, 10)), "https://ann.example/g0")
  of_odd_one = each(Outcome.failed, :gone, :moved(bos_page))
  var state = index_of(dead + [odd_one], has_shares: each(false, true))
  _ = follow_lists(edit state, 0, 366, (_, url) => {
    if url == odd_one { of_odd_one } else if url == bos_page { :unchanged } else { :failed }
  })

  expect dead.count(url => page_at(state, name_of(url)).standing is :expired) == dead.size
}

test "a site that serves no page is retired within a year, whatever mix of errors it gives" {
  set_time_limit(120s)
  var rng = random.new(u64(each(0..150)))
  urls = anns_pages("", 2 + rng.below(60))
  (dead_from, one_in) = ([0, rng.below(30)][rng.below(2)], 3 + rng.below(40))
  var outcomes = Map<Text, Outcome>()
  for url in urls {
    outcomes[url] = match rng.below(one_in) {
      0 => :gone
      1 => :moved([bos_page, "https://ann.example/new", "gemini://ann.example/"][rng.below(3)])
      else => :failed
    }
  }

  var state = index_of(urls, has_shares: rng.below(2) == 0)
  season = follow_lists(edit state, 0, dead_from + 366, (day, url) => {
    if day < dead_from or url == bos_page { return :changed }
    outcomes.get(url) else :failed
  })

  expect urls.count(url => season.first_retired.has(url)) == urls.size
}
