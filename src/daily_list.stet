// Today's list. Every page that's handed out is saved, and uses up that day's room whether or not
// it's reported on, so asking again can't get around a limit.
import json { Json }
import time
import server/http { Request, Response, Staff }
import server/verbs { Verbs }
import ./address { Address }
import ./calendar { Day, date_of, day_of }
import ./kind { Kind }
import ./planner { Pick }
import ./ration { count_on }
import ./state { database, Place, State }

pub fn add_routes(edit router: http.Router<Text>) { router.write("POST /today", show_today) }

data ListedPage { url: Text, site: Text, kind: Kind }
data Today is Json { date: time.Date, daily_budget: Int, handed_out: Int, pages: List<ListedPage> }

fn show_today(caller: Staff<Text>, request: Request) -> Response {
  // Planning looks at every site, which is too long for a change. `hand_out` checks each page
  // again.
  planned_day = day_of(Clock.now())
  proposed = database.read(request, state => planner.propose(state, planned_day))
  database.write(request, caller, (state, tx) => {
    today = day_of(tx.now)
    listed = if today == planned_day {
      hand_out(edit state, proposed, today)
    } else {
      // Midnight has passed, and yesterday's plan wouldn't give today's list its shares. If this
      // takes too long, the request is refused and can be sent again.
      replanned = planner.propose(state, today)
      hand_out(edit state, replanned, today)
    }

    pages = listed.map(at => view(state, at, today))
    http.json_of(200, Today {
      date: date_of(today),
      daily_budget: state.limits.daily_budget,
      handed_out: state.visits.count_under(today) + (state.dropped.get(today) else 0),
      pages,
    })
  })
}

fn view(state: State, at: Address, today: Day) -> ListedPage {
  place = state.visits.get((today, at.site, at.url)) else panic("a reply has only listed pages")
  ListedPage { url: at.url, site: at.site, kind: place.kind }
}

// Adds those of `proposed` that today's list has room for, and returns the pages on it that still
// need a visit.
pub fn hand_out(edit state: State, proposed: [Pick], today: Day) -> List<Address> {
  claim result.size <= state.limits.daily_budget
  claim every at in result { state.allows_pages(at.site, count_on(result, at.site)) }

  claim every at in result {
    state.pages.row(at) is some(page)
      and is_long_enough(state, at, page.last_visit, today)
      and is_long_enough(state, at, page.earlier.reported, today)
  }

  // These make the limits hold of a whole day. No reply goes beyond the saved list, which grows
  // only within the limits, and loses nothing until its day is closed for good.
  claim every at in result { state.is_listed(at, today) }
  claim if (old state).is_closed(today) { result.is_empty() }
  claim every day: Int {
    if (old state).is_closed(day) { state.is_closed(day) }
  }

  claim every visit: Visit {
    is_kept(old state, state, visit)
      or is_added_within_limits(old state, state, visit, today)
      or is_dropped(state, visit, today)
  }

  claim every at: Address { keeps_pace(old state, state, at, today) }
  claim state.is_closed(today) or every pick in proposed { is_settled(state, pick.at, today) }
  claim identical(state, State {
    ..old state,
    pages: state.pages,
    visits: state.visits,
    dropped: state.dropped,
  })

  drop_oldest_list(edit state, today)
  if state.is_closed(today) { return [] }
  extend_list(edit state, proposed, today)

  // A limit may have been lowered, or an owner may have asked for less, since these were listed.
  listed = saved_list(state, today)
  admit(
    state,
    taken: listed.filter(at => not needs_visit(state, at, today)),
    wanted: listed.filter(at => needs_visit(state, at, today)),
  )
}

// A key of `State.visits`, which is a day, a site and a url.
type Visit = (Int, Text, Text)

spec fn list_size(state: State, day: Day) -> Int { state.visits.count_in(:under(day)) }

spec fn listed_on_site(state: State, day: Day, site: Str) -> Int {
  state.visits.count_in(:under((day, site)))
}

spec fn is_kept(before: State, after: State, visit: Visit) -> Bool {
  identical(after.visits.row(visit), before.visits.row(visit))
}

spec fn is_added_within_limits(before: State, after: State, visit: Visit, today: Day) -> Bool {
  (day, site, _) = visit
  day == today
    and not before.is_closed(today)
    and after.visits.has(visit)
    and not before.visits.has(visit)
    and list_size(after, today) <= after.limits.daily_budget
    and after.allows_pages(site, listed_on_site(after, today, site))
}

spec fn is_dropped(after: State, visit: Visit, today: Day) -> Bool {
  (day, _, _) = visit
  day < today - 1 and after.is_closed(day) and not after.visits.has(visit)
}

// A page joins the list only if its owners allow that after its last listing and its last report,
// even from before a deletion, and it then remembers the day. Nothing else about a page changes.
spec fn keeps_pace(before: State, after: State, at: Address, today: Day) -> Bool {
  if before.is_listed(at, today) or not after.is_listed(at, today) {
    return identical(after.pages.row(at), before.pages.row(at))
  }

  was = before.pages.row(at) else return false
  page = after.pages.row(at) else return false
  has_rested(before, at, today) and page.last_listed == today and page.is_same_but_for_listing(was)
}

spec fn has_rested(state: State, at: Address, today: Day) -> Bool {
  page = state.pages.row(at) else return false
  is_long_enough(state, at, page.last_listed, today)
    and is_long_enough(state, at, page.last_visit, today)
    and is_long_enough(state, at, page.earlier.listed, today)
    and is_long_enough(state, at, page.earlier.reported, today)
}

spec fn is_long_enough(state: State, at: Address, last: Day?, today: Day) -> Bool {
  if last is some(day) { state.allows_gap(at.site, today - day) } else { true }
}

// Whether the page is on the day's list, or has been deleted, or there's a limit that keeps it off.
spec fn is_settled(state: State, at: Address, today: Day) -> Bool {
  state.is_listed(at, today)
    or not has_rested(state, at, today)
    or list_size(state, today) >= state.limits.daily_budget
    or not state.allows_pages(at.site, listed_on_site(state, today, at.site) + 1)
}

// Yesterday's is kept in case the clock is set back past midnight. Removing one list at a time
// keeps up, and keeps the change small.
fn drop_oldest_list(edit state: State, today: Day) {
  claim identical(state, State { ..old state, visits: state.visits, dropped: state.dropped })
  claim every visit: Visit {
    is_kept(old state, state, visit) or is_dropped(state, visit, today)
  }

  claim every day: Int {
    if (old state).is_closed(day) { state.is_closed(day) }
  }

  (oldest, _, _) = state.visits.all().limit(1).keys().first() else return
  if oldest >= today - 1 { return }
  state.dropped.put(oldest, state.visits.count_under(oldest))
  _ = state.visits.remove_range(:under(oldest))
}

fn extend_list(edit state: State, proposed: [Pick], today: Day) {
  proved require not state.is_closed(today)
  claim only_adds_visits(old state, state, today)
  claim every pick in proposed { is_settled(state, pick.at, today) }

  for pick in proposed {
    invariant only_adds_visits(old state, state, today)

    add_if_room(edit state, pick.at, pick.kind, today)
  }
}

spec fn only_adds_visits(before: State, after: State, today: Day) -> Bool {
  identical(after, State { ..before, pages: after.pages, visits: after.visits })
    and every at: Address { keeps_pace(before, after, at, today) }
    and every visit: Visit {
      is_kept(before, after, visit) or is_added_within_limits(before, after, visit, today)
    }
}

fn add_if_room(edit state: State, at: Address, kind: Kind, today: Day) {
  claim is_settled(state, at, today)
  claim every other: Address { keeps_pace(old state, state, other, today) }

  var page = state.pages.get(at) else return
  if state.is_listed(at, today) or not page.may_list(today, state.pace(at.site)) { return }
  position = state.visits.count_under(today)
  if position < state.limits.daily_budget
      and state.visits.count_under((today, at.site)) < state.site_limit(at.site) {
    state.visits.insert((today, at.site, at.url), Place { position, kind })
    page.record_listing(today)
    state.pages.put(at, page)
  }
}

fn saved_list(state: State, today: Day) -> List<Address> {
  claim every at in result { state.is_listed(at, today) }

  rows = state.visits.all().under(today).to_list()
  prove every (visit, _) in rows { visit.0 == today and state.visits.has(visit) }
  rows.sorted_by(((_, place)) => place.position).map((((_, site, url), _)) => Address { site, url })
}

fn needs_visit(state: State, at: Address, today: Day) -> Bool {
  state.pages.get(at) is some(page) and page.may_visit(today, state.pace(at.site))
}

fn admit(state: State, taken: [Address], wanted: [Address]) -> List<Address> {
  claim result.is_empty() or taken.size + result.size <= state.limits.daily_budget
  claim every at in result {
    state.allows_pages(at.site, count_on(taken, at.site) + count_on(result, at.site))
  }

  claim every at in result { wanted.has(at) }

  var site_limits = Map<Text, Size>()
  for at in wanted {
    invariant every site, limit in site_limits { limit == state.site_limit(site) }

    if not site_limits.has(at.site) { site_limits[at.site] = state.site_limit(at.site) }
  }

  ration.admit(taken, wanted, state.limits.daily_budget, site_limits)
}
