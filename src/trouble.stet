// A page's failures since it last answered, and how far they show that the page itself is dead.
import server/store
import ./calendar { Day }
import ./site { Site }
import ./streak { Streak }

// How long a page that's reported `gone` is given to come back.
const days_to_stay_gone = 14

// What the rest of the site says about one failure:
// - `no_sign`: it hasn't answered since the page's previous failure, so it may be down.
// - `hint`: it has, but not on the same day. That's often all there is at one visit a day.
// - `strike`: it answered on the same day.
type Evidence = no_sign | hint | strike

// A strike counts as a hint too.
pub type Trouble {
  pub readonly streak: Streak,
  pub readonly strikes: Int = 0,
  pub readonly hints: Int = 0,
  latest: Evidence = :no_sign,
  pub readonly gone_since: Day? = none,  // the first of these failures that was reported as `gone`
  pub readonly is_latest_gone: Bool = false,
}
  // No failed day gives two strikes, or two hints.
  claim 0 <= @strikes <= @streak.days - Int(@latest is not :strike)
  claim 0 <= @hints <= @streak.days - Int(@latest is :no_sign)

pub Trouble is store.Row
pub Trouble is Equal

pub fn Trouble.new(today: Day) -> Trouble { Trouble { streak: Streak(today) } }

pub fn Trouble.add(edit self, today: Day, site: Site) {
  if today <= @streak.last { return }
  @latest = :no_sign
  @is_latest_gone = false
  if site.last_recovery is some(day) and day >= @streak.last {
    // This site comes and goes, so its answers on other days say nothing about this page.
    @hints = 0
  } else if site.last_answer is some(day) and day > @streak.last {
    @latest = :hint
    @hints += 1
  }

  @streak.add(today)
}

// The latest failure was reported as `gone`.
pub fn Trouble.mark_gone(edit self) {
  @gone_since = @gone_since else @streak.last
  @is_latest_gone = true
}

// Reports come in any order, so a site's answer may arrive after that day's failure.
pub fn Trouble.weigh_latest(edit self, site: Site) {
  if @is_latest_a_strike() or site.last_answer != @streak.last { return }
  if @latest is :no_sign { @hints += 1 }
  @latest = :strike
  @strikes += 1
}

pub fn Trouble.is_latest_a_strike(self) -> Bool { @latest is :strike }

pub fn Trouble.raises_doubt(self, site: Site) -> Bool {
  match site.condition() {
    :awake => @latest is not :no_sign and (@strikes >= 2 or @hints >= 4)
    :asleep => false
    :vanished => @streak.days >= 2
  }
}

pub fn Trouble.shows_page_is_dead(self, site: Site) -> Bool {
  if @streak.days < 5 { return false }
  if @has_stayed_gone() and site.condition() is :awake { return true }
  if @streak.span < 30 { return false }
  match site.condition() {
    :awake => @latest is not :no_sign and (@strikes >= 5 or @hints >= 12)
    :asleep => false
    :vanished => true
  }
}

fn Trouble.has_stayed_gone(self) -> Bool {
  @is_latest_gone and @gone_since is some(first) and @streak.last - first >= days_to_stay_gone
}
