// A page that gets no report never expires, and never keeps the others from being visited.
import ./crawler { anns_pages, follow_lists, index_of, Outcome, page_at, retired }
import ./limits { Limits }

const private = "https://ann.example/private"
const bos_page = "https://bo.example/"

fn no_report_or_a_refused_one() -> Outcome {
  each(Outcome.no_report, :moved("https://münchen.example/"))
}

test "a site is visited again after a short outage, though one of its pages gets no report" {
  (pages, of_private) = (anns_pages("p", 5), no_report_or_a_refused_one())
  var state = index_of(pages + [private], each(false, true))
  _ = follow_lists(edit state, 0, 10, (day, url) => {
    if url == private { of_private } else if day >= 7 { :failed } else { :changed }
  })

  expect state.site("ann.example").condition() == :asleep
  season = follow_lists(edit state, 10, 41, (_, url) => {
    if url == private { of_private } else { :changed }
  })

  expect season.visits_between(10, 24) > 0 and state.site("ann.example").condition() == :awake
  expect pages.all(url => season.has_visited(url, 10, 40))
}

test "a site that dies loses its pages within a year, except the one that gets no report" {
  (pages, of_private) = (anns_pages("p", 5), no_report_or_a_refused_one())
  var state = index_of(pages + [private], each(false, true))
  _ = follow_lists(edit state, 0, 366, (day, url) => {
    if url == private { of_private } else if day >= 7 { :failed } else { :changed }
  })

  expect retired(state) == pages
  expect page_at(state, private).standing == :live and page_at(state, private).failed_days() == 0
}

test "on a budget of 1, an outage and a page that gets no report stop neither site's visits" {
  (pages, given) = (anns_pages("p", 5), Limits { daily_budget: 1, site_limit: 10 })
  var state = index_of(pages + [private, bos_page], each(false, true), given)
  season = follow_lists(edit state, 0, 731, (day, url) => {
    if url == private { return :no_report }
    if url != bos_page and 100 <= day <= 109 { :failed } else { :changed }
  })

  expect season.longest_gap([bos_page], 0, 730) < 30
  expect season.longest_gap(pages, 0, 730) < 30
}
