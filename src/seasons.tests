// These tests let a crawler follow the daily lists for a year or more, on a made-up web.
import random
import ./crawler {
  anns_pages, follow_lists, index_of, lopsided_shares, march_first, retired, served_if,
}
import ./fixtures { add_claim, add_pages, move }
import ./limits { Pace }

test "a dead page on a quiet site expires a month after it's first missed" {
  pages = anns_pages("p", 3)
  var state = index_of(pages, 9, 9)
  season = follow_lists(edit state, 0, 300, (day, url) => served_if(day < 100 or url != pages[1]))
  (missed, _) = season.visits.first_where(((day, url)) => day >= 100 and url == pages[1])
    else panic("it's visited")
  expect season.first_retired == Map.of_pairs([(pages[1], missed + 31)])
}

test "dead pages expire even at one visit a day, or when they're most of a site" {
  (budget, limit) = each((1, 9), (9, 1), (2, 2), (9, 9))
  pages = anns_pages("p", 6)
  var state = index_of(pages, budget, limit)
  _ = follow_lists(edit state, 0, 365, (day, url) => served_if(day < 10 or url == pages[3]))
  expect retired(state) == [0, 1, 2, 4, 5].map(i => pages[i])
}

test "a site that sleeps for five months loses no pages, costs little, and is found again" {
  (page_count, limit) = (each(1, 2, 40), each(1, 9))
  var state = index_of(anns_pages("p", page_count), 9, limit)
  season = follow_lists(edit state, 0, 250, (day, _) => served_if(not (50 <= day < 200)))
  expect season.first_retired.is_empty()
  expect season.visits_between(120, 199) <= 14
  expect state.pages.all().values().all(page => page.standing is :live and page.failed_days() == 0)
}

test "a site that has changed all its addresses is woken by a page that's added" {
  var state = index_of(anns_pages("former", 100), 100, 10)
  _ = follow_lists(edit state, 0, 40, (day, _) => served_if(day < 15))
  expect state.site("ann.example").condition() == :asleep

  add_pages(edit state, "ann/new", march_first + 40)
  _ = follow_lists(edit state, 40, 60, (_, url) => served_if(url.ends_with("/new")))
  expect state.site("ann.example").last_answer is some(day) and day >= march_first + 40
}

test "a sleeping site is soon found awake, whether it's the old pages or the new ones that work" {
  (new_ones_work, is_moved_to) = (each(true, false), each(true, false))
  (old_count, new_count, limit, added_on) = (each(3, 100), each(1, 100), each(1, 10), each(60..72))
  var state = index_of(anns_pages("former", old_count), 100, limit)
  _ = follow_lists(edit state, 0, added_on, (day, _) => served_if(day < 15))
  expect state.site("ann.example").condition() == :asleep

  for i in 0..new_count {
    (name, source) = ("ann/new{i}", "bo/{i}")
    add_pages(edit state, if is_moved_to { source } else { name }, march_first + added_on)
    if is_moved_to { move(edit state, source, name, march_first + added_on) }
  }

  _ = follow_lists(edit state, added_on, added_on + 15, (_, url) => {
    served_if(url.contains("new") == new_ones_work)
  })

  expect state.site("ann.example").last_answer is some(day) and day >= march_first + added_on
}

test "a site that's only up at weekends loses no pages" {
  (page_count, limit) = (each(1, 2, 20), each(1, 9))
  var state = index_of(anns_pages("p", page_count), 9, limit)
  season = follow_lists(edit state, 0, 730, (day, _) => served_if(day % 7 >= 5))
  expect season.first_retired.is_empty()
}

test "a weekend site loses no pages by asking for a visit once a week" {
  var state = index_of(anns_pages("p", 1), 9, 9)
  add_claim(edit state, "ann.example", Pace { days_between_visits: 7 })
  season = follow_lists(edit state, 0, 730, (day, _) => served_if(day % 7 >= 5))
  expect season.first_retired.is_empty()
}

test "a site that's up on the same two days each week loses no pages, at any pace up to a month" {
  set_time_limit(120s)
  (gap, first_day, page_count, limit) = (each(1..=31), each(0..7), each(1, 2, 20), each(1, 9))
  var state = index_of(anns_pages("p", page_count), 9, limit)
  add_claim(edit state, "ann.example", Pace { days_between_visits: gap })
  season = follow_lists(edit state, 0, 500, (day, _) => served_if((day + first_day) % 7 < 2))
  expect season.first_retired.is_empty()
}

test "dead pages expire at any pace up to a month" {
  set_time_limit(120s)
  (gap, page_count, limit) = (each(1..=31), each(2, 8), each(1, 9))
  pages = anns_pages("p", page_count)
  var state = index_of(pages, 9, limit)
  add_claim(edit state, "ann.example", Pace { days_between_visits: gap })
  _ = follow_lists(edit state, 0, 730, (_, url) => served_if(url == pages[1]))
  expect retired(state).size == page_count - 1 and not retired(state).has(pages[1])
}

test "a site that's up on one day in three, at random, loses no pages" {
  (seed, page_count, limit) = (each(0..10), each(2, 20), each(1, 9))
  var rng = random.new(u64(seed)), state = index_of(anns_pages("p", page_count), 9, limit)
  is_up = List.filled_by(730, _ => rng.below(3) == 0)
  season = follow_lists(edit state, 0, 730, (day, _) => served_if(is_up[day]))
  expect season.first_retired.is_empty()
}

test "a vanished site's pages expire after half a year, and return if it does" {
  page_count = each(1, 20)
  var state = index_of(anns_pages("p", page_count), 9, 9)
  season = follow_lists(edit state, 0, 600, (day, _) => served_if(day >= 400))
  expect season.first_retired.size == page_count
  expect season.first_retired.values().all(day => 180 <= day <= 240)
  expect retired(state).is_empty()
}

test "a vanished site's pages expire even if its queue comes round in a whole number of weeks" {
  page_count = each(14, 21, 28)
  var state = index_of(anns_pages("p", page_count), 9, 1)

  // On just one weekday, each page would need 30 turns.
  season = follow_lists(edit state, 0, 180 + 15 * page_count, (_, _) => :failed)
  expect season.first_retired.size == page_count
}

test "a vanished site's pages expire in the end if the crawler never works at weekends" {
  var state = index_of(anns_pages("p", 5), 9, 9)
  for monday in 0..500 by 7 {
    _ = follow_lists(edit state, monday, monday + 5, (_, _) => :failed)
  }

  expect retired(state).size == 5
  expect state.pages.all().values().all(page => page.trouble?.hints == 30)
}

test "an owner's pace is kept through an outage, and a dead page still expires" {
  pages = anns_pages("p", 3)
  var state = index_of(pages, 9, 9)
  pace = Pace { days_between_visits: 20, pages_per_day: each(1, 2) }
  add_claim(edit state, "ann.example", pace)
  season = follow_lists(
    edit state,
    0,
    730,
    (day, url) => served_if(not (50 <= day < 150) and url != pages[1]),
  )
  expect season.first_retired.keys() == [pages[1]]
  for i, (day, url) in season.visits {
    expect season.visits_between(day, day) <= pace.pages_per_day
    expect season.visits[..i].all(((earlier, other)) => other != url or day - earlier >= 20)
  }
}

test "whichever pages are never reported on, the rest are still looked after" (
  is_skipped: [Bool; 6],
) {
  (budget, limit) = each((1, 9), (9, 1), (2, 2), (9, 9))
  pages = anns_pages("p", 8)
  var state = index_of(pages, budget, limit)

  // Page 6 is dead, page 7 is always reported on, and the site sleeps for a month.
  skipped = [0, 1, 2, 3, 4, 5].filter(i => is_skipped[i]).map(i => pages[i])
  _ = follow_lists(edit state, 0, 500, (day, url) => {
    if skipped.has(url) { return :no_report }
    served_if(not (20 <= day < 50) and url != pages[6])
  })

  expect retired(state) == [pages[6]]
  for (at, page) in state.pages.all().to_list() {
    if not skipped.has(at.url) and not page.is_retired() {
      expect page.failed_days() == 0 and page.due > 490
    }
  }
}

test "a large site doesn't crowd out the small ones" {
  var state = index_of(anns_pages("p", 200), 4, 9)
  for i in 0..10 { add_pages(edit state, "small{i}", march_first) }
  season = follow_lists(edit state, 0, 4, (_, _) => :unchanged)
  expect season.visits.count(((_, url)) => url.contains("small")) == 10
}

test "whatever the shares, a site that's only up at weekends loses no pages" {
  var state = index_of(anns_pages("p", each(1, 2, 20)), 9, each(1, 2, 9))
  state.shares = lopsided_shares()
  season = follow_lists(edit state, 0, 730, (day, _) => served_if(day % 7 >= 5))
  expect season.first_retired.is_empty()
}

test "whatever the shares, a dead page on a quiet site expires a month after it's first missed" {
  pages = anns_pages("p", 3)
  var state = index_of(pages, 9, 9)
  state.shares = lopsided_shares()
  season = follow_lists(edit state, 0, 300, (day, url) => served_if(day < 100 or url != pages[1]))
  (missed, _) = season.visits.first_where(((day, url)) => day >= 100 and url == pages[1])
    else panic("it's visited")
  expect season.first_retired == Map.of_pairs([(pages[1], missed + 31)])
}

test "a deleted post expires on its fifth visit, 15 days after it's first missed" {
  pages = anns_pages("p", 3)
  var state = index_of(pages, 9, 9)
  if each(false, true) { state.shares = lopsided_shares() }
  _ = follow_lists(edit state, 0, 100, (_, _) => :unchanged)
  season =
    follow_lists(edit state, 100, 180, (_, url) => if url == pages[1] { :gone } else { :unchanged })
  days = season.visits.filter(((_, url)) => url == pages[1]).map(((day, _)) => day)
  expect days.map(day => day - days[0]) == [0, 1, 3, 7, 15, 75]
  expect season.first_retired == Map.of_pairs([(pages[1], days[0] + 15)])
}

test "a site that deletes 99 of its 100 pages stays awake, and they expire in two months" {
  pages = anns_pages("p", 100)
  var state = index_of(pages, 200, 10)
  _ = follow_lists(edit state, 0, 20, (_, _) => :unchanged)
  for day in 20..80 {
    _ = follow_lists(edit state, day, day + 1, (_, url) => {
      if url == pages[0] { :unchanged } else { :gone }
    })

    expect state.site("ann.example").condition() == :awake
  }

  expect Set.of(retired(state)) == Set.of(pages[1..])
}

test "a site that's up on two days each week loses just the pages that are gone" {
  set_time_limit(120s)
  (gap, first_day, gone_count, limit) = (each(1, 7, 30), each(0..7), each(1, 10), each(1, 9))
  pages = anns_pages("p", 3 + gone_count)
  var state = index_of(pages, 9, limit)
  add_claim(edit state, "ann.example", Pace { days_between_visits: gap })
  gone = pages[3..]
  season = follow_lists(edit state, 0, 1_500, (day, url) => {
    if (day + first_day) % 7 >= 2 { :failed } else if gone.has(url) { :gone } else { :unchanged }
  })

  expect Set.of(season.first_retired.keys()) == Set.of(gone)
}

test "a site that falls asleep loses no pages, even one that was gone just before" {
  pages = anns_pages("p", 3)
  var state = index_of(pages, 9, 9)
  season = follow_lists(edit state, 0, 150, (day, url) => {
    if day >= 8 { :failed } else if url == pages[1] { :gone } else { :unchanged }
  })

  expect season.first_retired.is_empty()
}

test "a site that's up on one day in three, at random, loses no pages but those that are gone" {
  (seed, gone_count, limit) = (each(0..10), each(1, 20), each(1, 9))
  pages = anns_pages("p", 2 + gone_count)
  var rng = random.new(u64(seed)), state = index_of(pages, 9, limit)
  (is_up, gone) = (List.filled_by(730, _ => rng.below(3) == 0), pages[2..])
  season = follow_lists(edit state, 0, 730, (day, url) => {
    if not is_up[day] { :failed } else if gone.has(url) { :gone } else { :unchanged }
  })

  expect season.first_retired.keys().all(url => gone.has(url))
}
