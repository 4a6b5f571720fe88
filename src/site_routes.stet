// The routes by which the keeper looks at a site, and limits and shares out the visits.
import error
import json { Json }
import time
import server/http { Request, Response, Staff }
import server/verbs { Verbs }
import ./calendar { date_of }
import ./limits { Limits, SiteLimit }
import ./shares { Shares }
import ./site { Condition }
import ./state { database, State }

pub fn add_routes(edit router: http.Router<Text>) {
  router.read("GET /limits", show_limits)

  // allow(mass-assignment): the keeper is meant to set every limit.
  router.write("PUT /limits", set_limits)
  router.read("GET /shares", show_shares)

  // allow(mass-assignment): the keeper is meant to set every share.
  router.write("PUT /shares", set_shares)
  router.read("GET /sites/:host", show_site)
  router.write("PUT /sites/:host/limit", set_site_limit)
  router.write("DELETE /sites/:host/limit", clear_site_limit)
}

fn show_limits(_: Staff<Text>) -> Limits { database.state().limits }

fn set_limits(caller: Staff<Text>, request: Request, new: Limits) -> Response {
  database.write(request, caller, (state, _) => {
    state.limits = new
    http.json_of(200, new)
  })
}

fn show_shares(_: Staff<Text>) -> Shares { database.state().shares }

fn set_shares(caller: Staff<Text>, request: Request, new: Shares) -> Response {
  database.write(request, caller, (state, _) => {
    state.shares = new
    http.json_of(200, new)
  })
}

data SiteView {
  site: Text,
  condition: Condition,
  last_answer: time.Date?,
  silent_days: Int,
  pages: Int,
  pages_per_day: Int,
  days_between_visits: Int,
}

SiteView is Json { writes_null = true }

fn view(state: State, name: Str) -> SiteView {
  site = error.found(state.sites.get(name))
  SiteView {
    site: name,
    condition: site.condition(),
    last_answer: site.last_answer.map(day => date_of(day)),
    silent_days: site.silent_days(),
    pages: state.pages.all_by(it => it.due).under(name).count(),
    pages_per_day: state.site_limit(name),
    days_between_visits: state.pace(name).days_between_visits,
  }
}

fn show_site(_: Staff<Text>, request: Request, host: Str) -> SiteView {
  database.read(request, state => view(state, host.lower_ascii()))
}

data NewLimit is Json { pages_per_day: SiteLimit }

fn set_site_limit(caller: Staff<Text>, request: Request, host: Str, new: NewLimit) -> Response {
  save_site_limit(caller, request, host.lower_ascii(), new.pages_per_day)
}

fn clear_site_limit(caller: Staff<Text>, request: Request, host: Str) -> Response {
  save_site_limit(caller, request, host.lower_ascii(), none)
}

fn save_site_limit(
  caller: Staff<Text>,
  request: Request,
  name: Str,
  limit: SiteLimit?,
) -> Response {
  database.write(request, caller, (state, _) => {
    var site = error.found(state.sites.get(name))
    site.own_limit = limit
    state.sites.put(name, site)
    http.json_of(200, view(state, name))
  })
}
