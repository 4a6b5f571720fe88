// A page that gets no report never expires, and never keeps the others from being visited.
import random
import ./crawler { anns_pages, bos_page, follow_lists, index_of, Outcome, retired, served_if }
import ../catalog
import ../fixtures { march_first, page_at }

const private = "https://ann.example/private"

fn no_report_or_a_refused_one() -> Outcome {
  each(Outcome.no_report, :moved("https://münchen.example/"))
}

test "a site is visited again after a short outage, though one of its pages gets no report" {
  (pages, of_private) = (anns_pages("p", 5), no_report_or_a_refused_one())
  var state = index_of(pages + [private], has_shares: each(false, true))
  _ = follow_lists(edit state, 0, 10, (day, url) => {
    if url == private { of_private } else if day >= 7 { :failed } else { :changed }
  })

  expect state.site("ann.example").condition() == :asleep
  season = follow_lists(edit state, 10, 41, (_, url) => {
    if url == private { of_private } else { :changed }
  })

  expect season.visits_between(10, 24) > 0 and state.site("ann.example").condition() == :awake
  expect pages.all(url => season.has_visited(url, 10, 40))
}

test "a site that dies loses its pages within a year, except the one that gets no report" {
  (pages, of_private) = (anns_pages("p", 5), no_report_or_a_refused_one())
  var state = index_of(pages + [private], has_shares: each(false, true))
  _ = follow_lists(edit state, 0, 366, (day, url) => {
    if url == private { of_private } else if day >= 7 { :failed } else { :changed }
  })

  expect retired(state) == pages
  page = page_at(state, "ann/private")
  expect page.standing == :live and page.failed_days() == 0
}

test "on a budget of 1, an outage and a page that gets no report stop neither site's visits" {
  pages = anns_pages("p", 5)
  var state = index_of(pages + [private, bos_page], daily_budget: 1, has_shares: each(false, true))
  season = follow_lists(edit state, 0, 731, (day, url) => {
    if url == private { return :no_report }
    if url != bos_page and 100 <= day <= 109 { :failed } else { :changed }
  })

  expect season.longest_gap([bos_page], 0, 730) < 30
  expect season.longest_gap(pages, 0, 730) < 30
}

test "no number of pages that get no report delays the end of an outage" {
  var rng = random.new(u64(each(0..100)))
  (pages, unreported) = (anns_pages("p", 5), anns_pages(["a", "z"][rng.below(2)], rng.below(100)))
  back_on = 20 + rng.below(130)
  added_on = 1 + rng.below(back_on)
  var state = index_of(pages, has_shares: rng.below(2) == 0)
  _ = follow_lists(edit state, 0, added_on, (day, _) => if day < 7 { :changed } else { :failed })
  for url in unreported { _ = catalog.add(edit state, url, march_first + added_on) }

  season = follow_lists(edit state, added_on, back_on + 15, (day, url) => {
    if not pages.has(url) { :no_report } else if 7 <= day < back_on { :failed } else { :changed }
  })

  expect season.visits_between(back_on, back_on + 14) > 0
}

// The site may have dead pages, and the crawler may have fetched the unreported ones at first.
test "pages that get no report take no more than their turns, before and after any outage" {
  set_time_limit(120s)
  var rng = random.new(u64(each(0..200)))
  (good, dead) = (anns_pages("p", 1 + rng.below(5)), anns_pages("d", rng.below(4)))
  unreported = anns_pages(["a", "z"][rng.below(2)], 1 + rng.below(10))
  forbidden_from = [0, rng.below(100)][rng.below(2)]
  down_from = [0, rng.below(60)][rng.below(2)]
  back_on = down_from + 1 + rng.below(120)
  (daily_budget, site_limit) = [(1, 10), (200, 1), (2, 2), (200, 10)][rng.below(4)]
  urls = good + dead + unreported + [bos_page]
  var state = index_of(urls, daily_budget, site_limit, has_shares: rng.below(2) == 0)
  season = follow_lists(edit state, 0, 401, (day, url) => {
    if url == bos_page { return :changed }
    if unreported.has(url) and day >= forbidden_from { return :no_report }
    if dead.has(url) or down_from <= day < back_on { :failed } else { :changed }
  })

  expect season.first_retired.keys().all(url => dead.has(url))
  expect season.longest_gap([bos_page], 0, 400) < 30
  for url in good { expect season.longest_gap([url], 300, 400) < 45 }
}

test "whichever pages are never reported on, the rest are still looked after" (
  is_skipped: [Bool; 6],
) {
  (budget, limit) = each((1, 9), (9, 1), (2, 2), (9, 9))
  pages = anns_pages("p", 8)
  var state = index_of(pages, budget, limit)

  // Page 6 is dead, page 7 is always reported on, and the site sleeps for a month.
  skipped = [0, 1, 2, 3, 4, 5].filter(i => is_skipped[i]).map(i => pages[i])
  _ = follow_lists(edit state, 0, 500, (day, url) => {
    if skipped.has(url) { return :no_report }
    served_if(not (20 <= day < 50) and url != pages[6])
  })

  expect retired(state) == [pages[6]]
  for (at, page) in state.pages.all().to_list() {
    if not skipped.has(at.url) and not page.is_retired() {
      expect page.failed_days() == 0 and page.due > 490
    }
  }
}
