// A site that's down for a while loses no good page, and is soon found when it's back.
import ./crawler { anns_pages, follow_lists, index_of, served_if }
import ../fixtures { add_claim, add_pages, march_first, move }
import ../limits { Pace }

test "a site that sleeps for five months loses no pages, costs little, and is found again" {
  (page_count, limit) = (each(1, 2, 40), each(1, 9))
  var state = index_of(anns_pages("p", page_count), 9, limit)
  season = follow_lists(edit state, 0, 250, (day, _) => served_if(not (50 <= day < 200)))
  expect season.first_retired.is_empty()
  expect season.visits_between(120, 199) <= 14
  expect state.pages.all().values().all(page => page.standing is :live and page.failed_days() == 0)
}

test "a site that sleeps for five months loses no good page, though its host still redirects" {
  (good, dead, moved) =
    (anns_pages("p", each(1, 5)), anns_pages("d", each(0, 10)), anns_pages("m", 5))
  (site_limit, down_from) = (each(1, 10), each(0, 7, 55))
  var state = index_of(good + dead + moved, 200, site_limit, has_shares: each(false, true))
  season = follow_lists(edit state, 0, 400, (day, url) => {
    if moved.has(url) { return :moved(good[0]) }
    if dead.has(url) or down_from <= day < down_from + 150 { :failed } else { :unchanged }
  })

  expect not good.any(url => season.first_retired.has(url))
}

test "a site that falls asleep loses no pages, even one that was gone just before" {
  pages = anns_pages("p", 3)
  var state = index_of(pages, 9, 9)
  season = follow_lists(edit state, 0, 150, (day, url) => {
    if day >= 8 { :failed } else if url == pages[1] { :gone } else { :unchanged }
  })

  expect season.first_retired.is_empty()
}

test "an owner's pace is kept through an outage, and a dead page still expires" {
  pages = anns_pages("p", 3)
  var state = index_of(pages, 9, 9)
  pace = Pace { days_between_visits: 20, pages_per_day: each(1, 2) }
  add_claim(edit state, "ann.example", pace)
  season = follow_lists(edit state, 0, 730, (day, url) => {
    served_if(not (50 <= day < 150) and url != pages[1])
  })

  expect season.first_retired.keys() == [pages[1]]
  for i, (day, url) in season.visits {
    expect season.visits_between(day, day) <= pace.pages_per_day
    expect season.visits[..i].all(((earlier, other)) => other != url or day - earlier >= 20)
  }
}

test "a site that has changed all its addresses is woken by a page that's added" {
  var state = index_of(anns_pages("former", 100), 100, 10)
  _ = follow_lists(edit state, 0, 40, (day, _) => served_if(day < 15))
  expect state.site("ann.example").condition() == :asleep

  add_pages(edit state, "ann/new", march_first + 40)
  _ = follow_lists(edit state, 40, 60, (_, url) => served_if(url.ends_with("/new")))
  expect state.site("ann.example").last_answer is some(day) and day >= march_first + 40
}

test "a sleeping site is soon found awake, whether it's the old pages or the new ones that work" {
  (new_ones_work, is_moved_to) = (each(true, false), each(true, false))
  (old_count, new_count, limit, added_on) = (each(3, 100), each(1, 100), each(1, 10), each(60..72))
  var state = index_of(anns_pages("former", old_count), 100, limit)
  _ = follow_lists(edit state, 0, added_on, (day, _) => served_if(day < 15))
  expect state.site("ann.example").condition() == :asleep

  for i in 0..new_count {
    (name, source) = ("ann/new{i}", "bo/{i}")
    add_pages(edit state, if is_moved_to { source } else { name }, march_first + added_on)
    if is_moved_to { move(edit state, source, name, march_first + added_on) }
  }

  _ = follow_lists(edit state, added_on, added_on + 15, (_, url) => {
    served_if(url.contains("new") == new_ones_work)
  })

  expect state.site("ann.example").last_answer is some(day) and day >= march_first + added_on
}
