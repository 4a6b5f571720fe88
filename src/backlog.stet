// What's due and hasn't been listed, and the budget that it would take to keep up.
import big
import json { Json }
import time
import server/http { Request, Staff }
import server/verbs { Verbs }
import ./calendar { Day, date_of, day_of }
import ./kind { Kind, kind_of }
import ./state { database, State }

pub fn add_routes(edit router: http.Router<Text>) { router.read("GET /backlog", show_backlog) }

const max_sites = 10

type Visits = Decimal(2)

data Queue { waiting: Int = 0, oldest_due: time.Date? = none }
Queue is Json { writes_null = true }

data SiteQueue { site: Text, waiting: Int }

data Backlog is Json {
  date: time.Date,
  retry: Queue = Queue {},
  new: Queue = Queue {},
  changing: Queue = Queue {},
  routine: Queue = Queue {},
  sleeping_sites: Int = 0,
  most_waiting: List<SiteQueue> = [],
  visits_per_day: Visits = 0,
}

fn show_backlog(_: Staff<Text>, request: Request) -> Backlog {
  today = day_of(Clock.now())
  database.read(request, state => measure(state, today))
}

fn measure(state: State, today: Day) -> Backlog {
  var backlog = Backlog { date: date_of(today) }, pages_by_gap = Map<Int, Int>()
  for site_row in state.sites.all() {
    (name, site) = (site_row.key(), site_row.value())
    (pace, is_asleep) = (state.pace(name), site.condition() is :asleep)
    var waiting = 0
    for row in state.pages.all_by(it => it.due).under(name) {
      page = row.value()
      if not page.is_retired() {
        pages_by_gap.increment(max(page.interval, pace.days_between_visits))
      }

      due = page.due_at(pace)
      if due <= today and not is_asleep {
        backlog.add_page(kind_of(page, site), date_of(due))
        waiting += 1
      }
    }

    if is_asleep { backlog.sleeping_sites += 1 }
    if waiting > 0 { backlog.add_site(name, waiting) }
  }

  backlog.visits_per_day = visits_per_day(pages_by_gap)
  backlog
}

fn Backlog.add_page(edit self, kind: Kind, due: time.Date) {
  match kind {
    :retry => @retry.add(due)
    :new => @new.add(due)
    :changing => @changing.add(due)
    :routine => @routine.add(due)
  }
}

fn Queue.add(edit self, due: time.Date) {
  @waiting += 1
  if @oldest_due is some(oldest) and oldest <= due { return }
  @oldest_due = due
}

// The sites come in order of name, so a later one loses a tie.
fn Backlog.add_site(edit self, site: Str, waiting: Int) {
  rank = @most_waiting.count(other => other.waiting >= waiting)
  if rank >= max_sites { return }
  @most_waiting.insert(rank, SiteQueue { site, waiting })
  @most_waiting.truncate(max_sites)
}

// `pages_by_gap` counts the pages by their days between visits. The sum is an exact fraction, since
// floats would round a total such as 0.145 the wrong way.
fn visits_per_day(pages_by_gap: Map<Int, Int>) -> Visits {
  var numerator = big.Integer.from_int(0), denominator = big.Integer.from_int(1)
  for gap, count in pages_by_gap {
    numerator = numerator.mul_int(gap).add(denominator.mul_int(count))
    denominator = denominator.mul_int(gap)
  }

  hundredths = numerator.mul_int(100).div_rounded(denominator, :half_up)?.to_int()
    else panic("a page is visited at most once a day")
  Visits.units(hundredths)
}
