// Today's list. Every page that's handed out is saved, and uses up that day's room whether or not
// it's reported on, so asking again can't get around a limit.
import json { Json }
import time
import server/http { Request, Response, Staff }
import server/verbs { Verbs }
import ./address { Address }
import ./calendar { Day, date_of, day_of }
import ./planner
import ./ration
import ./state { database, State }

pub fn add_routes(edit router: http.Router<Text>) { router.write("POST /today", show_today) }

data ListedPage { url: Text, site: Text }
data Today is Json { date: time.Date, daily_budget: Int, handed_out: Int, pages: List<ListedPage> }

fn show_today(caller: Staff<Text>, request: Request) -> Response {
  database.write(request, caller, (state, tx) => {
    today = day_of(tx.now)
    pages = hand_out(edit state, today).map(at => ListedPage { url: at.url, site: at.site })
    http.json_of(200, Today {
      date: date_of(today),
      daily_budget: state.limits.daily_budget,
      handed_out: state.visits.count_under(today),
      pages,
    })
  })
}

// Fills any room that's left on today's list, and returns the pages on it that still need a visit.
pub fn hand_out(edit state: State, today: Day) -> List<Address> {
  // Yesterday's is kept in case the clock is set back past midnight.
  _ = state.visits.remove_range(:before(today - 1))

  var listed = state.visits.all()
    .under(today)
    .to_list()
    .sorted_by(((_, position)) => position)
    .map((((_, site, url), _)) => Address { site, url })
  for at in admit(state, listed, planner.propose(state, today)) {
    state.visits.insert((today, at.site, at.url), listed.size)
    listed.push(at)
  }

  // A limit may have been lowered since these were listed.
  admit(
    state,
    taken: listed.filter(at => not needs_visit(state, at, today)),
    wanted: listed.filter(at => needs_visit(state, at, today)),
  )
}

fn needs_visit(state: State, at: Address, today: Day) -> Bool {
  state.pages.get(at) is some(page) and page.is_first_visit_on(today)
}

fn admit(state: State, taken: [Address], wanted: [Address]) -> List<Address> {
  var site_limits = Map<Text, Size>()
  for at in wanted {
    _ = site_limits.get_or_insert_by(at.site, () => state.site_limit(at.site))
  }

  ration.admit(taken, wanted, state.limits.daily_budget, site_limits)
}
