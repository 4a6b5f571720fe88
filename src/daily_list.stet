// Today's list. Every page that's handed out is saved, and uses up that day's room whether or not
// it's reported on, so asking again can't get around a limit.
import json { Json }
import time
import server/http { Request, Response, Staff }
import server/verbs { Verbs }
import ./address { Address }
import ./calendar { Day, date_of, day_of }
import ./limits
import ./planner
import ./ration { count_on }
import ./state { database, State }

pub fn add_routes(edit router: http.Router<Text>) { router.write("POST /today", show_today) }

data ListedPage { url: Text, site: Text }
data Today is Json { date: time.Date, daily_budget: Int, handed_out: Int, pages: List<ListedPage> }

fn show_today(caller: Staff<Text>, request: Request) -> Response {
  // Planning looks at every site, which is too long for a change. `hand_out` checks each page
  // again.
  now = Clock.now()
  proposed = database.read(request, state => planner.propose(state, day_of(now)))
  database.write(request, caller, (state, tx) => {
    today = day_of(tx.now)
    pages =
      hand_out(edit state, proposed, today).map(at => ListedPage { url: at.url, site: at.site })
    http.json_of(200, Today {
      date: date_of(today),
      daily_budget: state.limits.daily_budget,
      handed_out: state.visits.count_under(today) + (state.dropped.get(today) else 0),
      pages,
    })
  })
}

// Adds those of `proposed` that today's list has room for, and returns the pages on it that still
// need a visit.
pub fn hand_out(edit state: State, proposed: [Address], today: Day) -> List<Address> {
  claim result.size <= state.limits.daily_budget
  claim every at in result { state.allows_pages(at.site, count_on(result, at.site)) }

  claim every at in result {
    state.pages.row(at) is some(page)
      and if page.last_visit is some(last) { state.allows_gap(at.site, today - last) } else { true }
  }

  drop_old_lists(edit state, today)
  if state.is_closed(today) { return [] }

  var listed = state.visits.all()
    .under(today)
    .to_list()
    .sorted_by(((_, position)) => position)
    .map((((_, site, url), _)) => Address { site, url })
  wanted = proposed.filter(at => needs_visit(state, at, today) and not state.is_listed(at, today))
  for at in admit(state, listed, wanted) {
    state.visits.insert((today, at.site, at.url), listed.size)
    listed.push(at)
  }

  // A limit may have been lowered, or an owner may have asked for less, since these were listed.
  admit(
    state,
    taken: listed.filter(at => not needs_visit(state, at, today)),
    wanted: listed.filter(at => needs_visit(state, at, today)),
  )
}

// Yesterday's is kept in case the clock is set back past midnight. Removing one full list at a time
// keeps up, and keeps the change small.
fn drop_old_lists(edit state: State, today: Day) {
  for visit in state.visits.all().before(today - 1).limit(limits.max_budget).keys() {
    (day, _, _) = visit
    state.dropped.put(day, (state.dropped.get(day) else 0) + 1)
    state.visits.remove(visit)
  }
}

fn needs_visit(state: State, at: Address, today: Day) -> Bool {
  state.pages.get(at) is some(page) and page.may_visit(today, state.pace(at.site))
}

fn admit(state: State, taken: [Address], wanted: [Address]) -> List<Address> {
  claim result.is_empty() or taken.size + result.size <= state.limits.daily_budget
  claim every at in result {
    state.allows_pages(at.site, count_on(taken, at.site) + count_on(result, at.site))
  }

  claim every at in result { wanted.has(at) }

  var site_limits = Map<Text, Size>()
  for at in wanted {
    invariant every site, limit in site_limits { limit == state.site_limit(site) }

    if not site_limits.has(at.site) { site_limits[at.site] = state.site_limit(at.site) }
  }

  ration.admit(taken, wanted, state.limits.daily_budget, site_limits)
}
