// The routes by which the keeper says which pages to look after, and her crawler reports on them.
import error
import json { Json }
import time
import server/http { Request, Response, Staff }
import server/store
import server/verbs { Verbs }
import ./address { Address }
import ./calendar { Day, date_of, day_of }
import ./catalog { Refusal, Report }
import ./page { Page, Standing }
import ./paging { Paging }
import ./report_rules { is_one_days_work }
import ./state { database, keeps_last_days, State }

pub fn add_routes(edit router: http.Router<Text>) {
  router.read("GET /page", show_page)
  router.read("GET /retired", list_retired)
  router.write("DELETE /page", remove_page)
  router.with(batch_options, group => {
    group.write("POST /pages", add_pages)
    group.write("POST /reports", record_reports)
  })
}

const max_batch = 1_000

// This has room for a full batch of the longest addresses.
const batch_options = http.Options { max_body: 5_000_000 }

// One bad item doesn't spoil its batch, and is listed in the reply.
data Refused { url: Text, reason: Refusal }

data NewPages is Json { urls: List<Text> } where urls.size <= max_batch, "has too many urls"
data Added is Json { added: Int = 0, known: Int = 0, refused: List<Refused> = [] }

fn add_pages(caller: Staff<Text>, request: Request, new: NewPages) -> Response {
  database.write(request, caller, (state, tx) => {
    http.json_of(200, add_all(edit state, new.urls, day_of(tx.now)))
  })
}

fn add_all(edit state: State, urls: [Text], today: Day) -> Added {
  claim every at: Address { keeps_last_days(old state, state, at) }
  claim every at: Address { is_one_days_work(old state, state, at, today) }

  var reply = Added {}
  for url in urls {
    is_new = catalog.add(edit state, url, today) catch reason {
      reply.refused.push(Refused { url, reason })
      continue
    }

    if is_new { reply.added += 1 } else { reply.known += 1 }
  }

  reply
}

data Reports is Json { reports: List<Report> }
  where reports.size <= max_batch, "has too many reports"

data Recorded is Json { recorded: Int, refused: List<Refused> }

// A report has no date of its own, so a crawler can't make one bad day look like five.
fn record_reports(caller: Staff<Text>, request: Request, batch: Reports) -> Response {
  database.write(request, caller, (state, tx) => {
    refused = record_all(edit state, batch.reports, day_of(tx.now))
    http.json_of(200, Recorded { recorded: batch.reports.size - refused.size, refused })
  })
}

fn record_all(edit state: State, reports: [Report], today: Day) -> List<Refused> {
  claim identical(state, State {
    ..old state,
    pages: state.pages,
    sites: state.sites,
    deleted: state.deleted,
  })

  claim every at: Address { keeps_last_days(old state, state, at) }
  claim every at: Address { is_one_days_work(old state, state, at, today) }

  var refused = List<Refused>()
  for report in reports {
    catalog.record(edit state, report, today) catch reason {
      refused.push(Refused { url: report.url(), reason })
    }
  }

  refused
}

data Wanted is http.Query { url: Text }

fn Wanted.address(self, request: Request) -> Address {
  // Another parameter, even an empty one, may be the end of an address that wasn't escaped.
  if request.target().has('&') {
    fail error.bad_request("Send only `url`, and escape the address.", code: "unknown_parameter")
  }

  address.parse(@url) else fail error.bad_request("That isn't a web address.", code: "bad_url")
}

data PageView {
  url: Text,
  site: Text,
  standing: Standing,
  since: time.Date,
  moved_to: Text?,
  interval_days: Int,
  due: time.Date,
  last_answer: time.Date?,
  failed_days: Int,
  strikes: Int,
  gone_since: time.Date?,
}

PageView is Json { writes_null = true }

fn show_page(_: Staff<Text>, request: Request, wanted: Wanted) -> PageView {
  at = wanted.address(request)
  database.read(request, state => {
    page = error.found(state.pages.get(at))
    PageView {
      url: at.url,
      site: at.site,
      standing: page.standing,
      since: date_of(page.since),
      moved_to: page.moved_to,
      interval_days: page.interval,
      due: date_of(page.due_at(state.pace(at.site))),
      last_answer: page.last_answer.map(day => date_of(day)),
      failed_days: page.failed_days(),
      strikes: page.strikes(),
      gone_since: page.gone_since().map(day => date_of(day)),
    }
  })
}

fn remove_page(caller: Staff<Text>, request: Request, wanted: Wanted) -> Response {
  at = wanted.address(request)
  database.write(request, caller, (state, _) => {
    if not catalog.remove(edit state, at) { fail error.not_found() }
    http.empty(204)
  })
}

data RetiredPage { url: Text, standing: Standing, since: time.Date, moved_to: Text? }
data RetiredPages { pages: List<RetiredPage>, next: Text? }
RetiredPages is Json { writes_null = true }

// This is the whole of what the index should hide, so a page that has come back is just left out.
fn list_retired(_: Staff<Text>, request: Request, paging: Paging) -> RetiredPages {
  database.read(request, state => retired_part(state, paging))
}

fn retired_part(state: State, paging: Paging) -> RetiredPages {
  claim every item in result.pages {
    any at: Address {
      at.url == item.url
        and state.pages.row(at) is some(page)
        and item.standing == page.standing
        and item.moved_to == page.moved_to
    }
  }

  found = all_retired(state).page(paging.from, paging.limit, (at, page) => {
    RetiredPage {
      url: at.url,
      standing: page.standing,
      since: date_of(page.since),
      moved_to: page.moved_to,
    }
  })

  RetiredPages { pages: found.items, next: found.next }
}

fn all_retired(state: State) -> store.Iter<Address, Page, store.InMemory, store.ByIndex<Text>> {
  state.pages.all_by(it => it.retired)
}

// A proof can't tell which rows are in which part, so this is about the walk that's cut into parts.
pub proof fn retired_list_is_exact(state: State) {
  claim every at: Address {
    all_retired(state).keys().has(at)
      == (state.pages.row(at) is some(page)
        and (page.standing is :expired or page.standing is :moved))
  }
}
