// What's known about a whole site, and whether it's having an outage.
import server/store
import ./calendar { Day }
import ./limits { SiteLimit }
import ./streak { Streak }

const failures_to_sleep = 3
const days_to_vanish = 180

// This is less than a week, so that the probes fall on each weekday in turn.
const max_probe_wait = 6

// About one probe in this many is put off by a day, on different days for different sites.
// Otherwise a site can fall asleep and be woken in a weekly rhythm, in which its other pages are
// only ever tried on days when it's down.
const probe_slip_period = 11

pub type Condition = awake | asleep | vanished

// The failures since the site last answered, on days when none of its pages did.
pub data Silence { streak: Streak, failures: Int }

pub type Site {
  pub own_limit: SiteLimit? = none,
  pub readonly last_answer: Day? = none,

  // When a failing page last woke the site, or answered after more than one failed day.
  pub readonly last_recovery: Day? = none,
  pub readonly silence: Silence? = none,

  // The days of all its silences since it last served a page. A host can go on giving a 410 or a
  // redirect long after its site has left, so those end a silence, but not this.
  pub readonly absence: Streak? = none,
}

pub Site is store.Row
pub Site is Equal

pub fn Site.new() -> Site { Site {} }

pub fn Site.condition(self) -> Condition {
  claim (result is :vanished) == (@silence is not none and @days_absent() >= 180)
  claim (result is :asleep) == (@silent_failures() >= 3 and @days_absent() < 180)

  silence = @silence else return :awake
  if @days_absent() >= days_to_vanish { return :vanished }
  if silence.failures >= failures_to_sleep { :asleep } else { :awake }
}

// On how many days it has failed since it last answered.
pub fn Site.silent_days(self) -> Int { @silence?.streak.days else 0 }

pub fn Site.days_absent(self) -> Int { @known_absence()?.span else 0 }

// Earlier releases saved only the silence.
fn Site.known_absence(self) -> Streak? { @absence else @silence?.streak }

pub spec fn Site.silent_failures(self) -> Int { @silence?.failures else 0 }

pub spec fn Site.has_answered_since(self, day: Int) -> Bool {
  @last_answer is some(last) and last >= day
}

// Returns the day on which to see if a sleeping site is back, or none if it isn't asleep.
pub fn Site.next_probe(self) -> Int? {
  streak = try @silence?.streak
  if @condition() is not :asleep { return none }
  day = streak.last + min(streak.days, max_probe_wait)
  day + Int((day + streak.days) % probe_slip_period == 0)
}

pub fn Site.record_answer(edit self, today: Day) {
  claim @condition() is :awake and @last_answer == today

  @last_answer = today
  @absence = @known_absence()
  @silence = none
}

// The answer was `changed` or `unchanged`.
pub fn Site.record_served_page(edit self, today: Day) {
  @record_answer(today)
  @absence = none
}

pub fn Site.record_recovery(edit self, today: Day) { @last_recovery = today }

// Call this at most once a day for each page, so that one page's retries don't look like an outage.
pub fn Site.record_failure(edit self, today: Day) {
  claim self == Site { ..old self, silence: @silence, absence: @absence }
  claim @silent_failures() == old @silent_failures() + Int(not @has_answered_since(today))

  // Time in which nobody checked brings it at most 30 days nearer to having vanished.
  claim old @days_absent() <= @days_absent() <= old @days_absent() + 30

  if @last_answer is some(last) and last >= today { return }
  var absence = @known_absence() else Streak(today)
  absence.add(today)
  @absence = absence
  if edit @silence is some(silence) {
    silence.streak.add(today)
    silence.failures += 1
  } else {
    @silence = Silence { streak: Streak(today), failures: 1 }
  }
}
