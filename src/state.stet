// The stored data, and the rules that every change to it has to follow.
import server/saved_state { Tx }
import server/store
import ./address { Address }
import ./calendar { Day, day_of }
import ./kind { Kind }
import ./last_days { LastDays }
import ./limits { DaysBetweenVisits, Limits, Pace, PagesPerDay, SiteLimit }
import ./page { Page, Past }
import ./shares { Shares }
import ./site { Site }

// The role of the index's keeper, and of her crawler and her index.
pub const keeper_role = 1

// A page's site and its `Past`. Then it's fewest fruitless visits first, and then the latest to
// answer, or else to be added.
pub type HealthKey = (Text, Int, Int, Int)

pub type PagesByHealth = store.Iter<Address, Page, store.InMemory, store.ByIndex<HealthKey>>

pub data PageIndexes {
  due: store.Index<(Text, Int)>,        // by site, and then by day
  unweighed: store.Index<(Text, Int)>,  // by site, and the day of a failure that isn't a strike
  retired: store.Index<Text>,           // by url

  // The pages that aren't retired, with the likeliest to answer first.
  health: store.Index<HealthKey>,

  // Those of them that are http, by site.
  http: store.Index<Text>,
}

pub PageIndexes is store.Indexes<Address, Page> {
  fn add_keys(edit self, at: Address, page: Page) {
    // A listed page goes to the back of its site's queue, whether or not it's reported on.
    @due.add((at.site, page.due_at(Pace {})))
    if page.is_retired() { return @retired.add(at.url) }

    if at.url.starts_with("http://") { @http.add(at.site) }
    @health.add(
      (at.site, Int(page.past()), page.fruitless_visits(), -(page.last_answer else page.since))
    )
    if page.trouble is some(trouble) and not trouble.is_latest_a_strike() {
      @unweighed.add((at.site, trouble.streak.last))
    }
  }
}

// A member's claim to own a site. Its `pace` applies only while it's verified.
pub data Claim { code: Text, is_verified: Bool = false, pace: Pace = Pace {} }

pub data ClaimIndexes {
  member: store.Index<Text>,
  verified: store.Index<Text>,  // by site

  // The verified ones again, by site, and then with the slowest request first.
  longest_gap: store.Index<(Text, Int)>,
  fewest_pages: store.Index<(Text, Int)>,
}

pub ClaimIndexes is store.Indexes<(Text, Text), Claim> {
  fn add_keys(edit self, key: (Text, Text), stored: Claim) {
    (site, member) = key
    @member.add(member)
    if not stored.is_verified { return }

    @verified.add(site)
    @longest_gap.add((site, -stored.pace.days_between_visits))
    @fewest_pages.add((site, stored.pace.pages_per_day))
  }
}

// A page's place on a day's list. `kind` is the one that it was handed out as.
pub data Place { position: Int, kind: Kind }

// Before there were kinds, a place was just its position.
pub Place is store.Row {
  version = 2
  fn upgrade(take position: Int) -> Place { Place { position, kind: :routine } }
}

pub type State {
  pub limits: Limits = limits.initial,
  pub shares: Shares = shares.initial,
  pub pages: store.Table<Address, Page, store.InMemory, PageIndexes> = store.Table(),
  pub sites: store.Table<Text, Site> = store.Table(),

  // What's kept of each deleted page that was ever listed or reported on, until it comes back.
  pub deleted: store.Table<Address, LastDays> = store.Table(),

  // Each page's place on a day's list, by day, site and url.
  pub visits: store.Table<(Int, Text, Text), Place> = store.Table(),

  // By day, the size of each list that has been dropped. What such a day's sites were given is no
  // longer known, so it's closed for good, in case the clock is set back to it.
  pub dropped: store.Table<Int, Int> = store.Table(),

  // By site and member.
  pub claims: store.Table<(Text, Text), Claim, store.InMemory, ClaimIndexes> = store.Table(),
}

pub State is store.Tables

pub const database = saved_state.Database<State>.new()

// For a name that came from a stored page.
pub fn State.site(self, name: Str) -> Site { @sites.get(name) else panic("every page has a site") }

// What this member has asked for, or none if they aren't a verified owner of the site.
pub spec fn State.owners_pace(self, name: Str, member: Str) -> Pace? {
  stored = try @claims.row((name, member))
  if stored.is_verified { stored.pace } else { none }
}

// Whether the keeper and every verified owner allow the site this many pages in a day.
pub spec fn State.allows_pages(self, name: Str, count: Int) -> Bool {
  count <= (@sites.row(name)?.own_limit else @limits.site_limit) and every member: Text {
    if @owners_pace(name, member) is some(asked) { count <= asked.pages_per_day }
  }
}

// Whether every verified owner allows two visits to a page that are this many days apart.
pub spec fn State.allows_gap(self, name: Str, days: Int) -> Bool {
  days >= 1 and every member: Text {
    if @owners_pace(name, member) is some(asked) { days >= asked.days_between_visits }
  }
}

// What the site's verified owners have asked for between them.
pub fn State.pace(self, name: Str) -> Pace {
  claim every member: Text {
    if @owners_pace(name, member) is some(asked) {
      result.days_between_visits >= asked.days_between_visits
        and result.pages_per_day <= asked.pages_per_day
    }
  }

  // Nobody else can slow the visits.
  claim result.days_between_visits == 1 or any member: Text {
    @owners_pace(name, member)?.days_between_visits == result.days_between_visits
  }

  claim result.pages_per_day == 1_000 or any member: Text {
    @owners_pace(name, member)?.pages_per_day == result.pages_per_day
  }

  Pace { days_between_visits: @longest_gap(name), pages_per_day: @fewest_pages(name) }
}

// These two read just one claim, since they're called for each page on a list, and a site can
// verify over a thousand owners.
fn State.longest_gap(self, name: Str) -> DaysBetweenVisits {
  claim every member: Text {
    if @owners_pace(name, member) is some(asked) { result >= asked.days_between_visits }
  }

  claim result == 1
    or any member: Text { @owners_pace(name, member)?.days_between_visits == result }

  rows = @claims.all_by(it => it.longest_gap).under(name).limit(1).to_list()
  (key, stored) = rows.first() else return 1
  prove @owners_pace(name, key.1) == stored.pace
  stored.pace.days_between_visits
}

fn State.fewest_pages(self, name: Str) -> PagesPerDay {
  claim every member: Text {
    if @owners_pace(name, member) is some(asked) { result <= asked.pages_per_day }
  }

  claim result == 1_000 or any member: Text { @owners_pace(name, member)?.pages_per_day == result }

  rows = @claims.all_by(it => it.fewest_pages).under(name).limit(1).to_list()
  (key, stored) = rows.first() else return 1_000
  prove @owners_pace(name, key.1) == stored.pace
  stored.pace.pages_per_day
}

pub fn State.site_limit(self, name: Str) -> SiteLimit {
  // An owner can lower the keeper's limit, and never raise it.
  claim result <= (@site(name).own_limit else @limits.site_limit)
  claim result <= @pace(name).pages_per_day

  // It's the most that they all allow.
  claim @allows_pages(name, result) and not @allows_pages(name, result + 1)

  min(@site(name).own_limit else @limits.site_limit, @pace(name).pages_per_day)
}

pub fn State.unretired_pages(self, name: Str) -> PagesByHealth {
  @pages.all_by(it => it.health).under(name)
}

// The site's unretired pages that have this past, with the likeliest to answer first.
pub fn State.pages_by_health(self, name: Str, past: Past) -> PagesByHealth {
  @pages.all_by(it => it.health).under((name, Int(past)))
}

// Whether the site has pages that aren't retired, and none of those is https.
pub fn State.is_http_only(self, name: Str) -> Bool {
  count = @pages.count_by(it => it.http, name)
  count > 0 and count == @unretired_pages(name).count()
}

// This has an answer for any address, whether or not there's a page at it.
pub fn State.last_days(self, at: Address) -> LastDays {
  @pages.read(at, page => page.last_days()) else @deleted.get(at) else LastDays {}
}

pub fn State.is_listed(self, at: Address, day: Day) -> Bool { @visits.has((day, at.site, at.url)) }

pub fn State.is_closed(self, day: Int) -> Bool { @dropped.has(day) }

// The library calls this as the member who has left.
pub fn State.remove_member(edit self, edit tx: Tx, _member_id: Str) {
  for key in @claims.all_with_key(it => it.member, tx.user_id).keys() { @claims.remove(key) }
}

pub State is saved_state.Stored {
  keeps_members = true

  fn rules(before: State, after: State, edit tx: Tx) {
    // A new table won't compile until it's listed here.
    State { limits: _, shares: _, pages, sites, deleted, visits, dropped, claims } = after

    is_untouched = after.limits == before.limits
      and after.shares == before.shares
      and pages.all_changes(before.pages, (_, _, _) => false)
      and sites.all_changes(before.sites, (_, _, _) => false)
      and deleted.all_changes(before.deleted, (_, _, _) => false)
    kept_keeper_only = tx.keeps_rule(
      "only the keeper changes limits, shares, pages and sites",
      tx.role >= keeper_role or is_untouched,
    )
    proved require kept_keeper_only

    has_site = pages.all_changes(before.pages, (at, _, _) => sites.has(at.site))
      and sites.all_changes(before.sites, (name, _, _) => sites.has(name))
    tx.guard_rule("every page has a site", has_site)

    today = day_of(tx.now)
    is_earned = pages.all_changes(before.pages, (_, old_page, new_page) => {
      page = new_page else return true
      has_earned_its_failures(old_page else Page(today), page, today)
    })

    kept_earned =
      tx.keeps_rule("a page gains one failed day a day, and expires only on such a day", is_earned)
    proved require kept_earned

    keeps_days = pages.all_changes(before.pages, (at, _, _) => keeps_last_days(before, after, at))
      and deleted.all_changes(before.deleted, (at, _, _) => keeps_last_days(before, after, at))
    kept_days = tx.keeps_rule("an address keeps its last listing and its last report", keeps_days)
    proved require kept_days

    within_limits = visits.all_changes(before.visits, ((day, name, _), _, place) => {
      if place is none { return day < today and after.is_closed(day) }
      not before.is_closed(day)
        and visits.count_under(day) <= after.limits.daily_budget
        and visits.count_under((day, name)) <= after.site_limit(name)
    })

    kept_within_limits = tx.keeps_rule(
      "a day's list stays within its limits, and only grows until it's closed",
      within_limits,
    )
    proved require kept_within_limits

    keeps_places = visits.all_changes(before.visits, (_, old_place, new_place) => {
      old_place is none or new_place is none or new_place == old_place
    })

    kept_places = tx.keeps_rule("a place on a list keeps its position and its kind", keeps_places)
    proved require kept_places

    stays_closed = dropped.all_changes(before.dropped, (day, _, _) => after.is_closed(day))
    kept_closed = tx.keeps_rule("a closed day stays closed", stays_closed)
    proved require kept_closed

    only_own_claims = tx.role >= keeper_role
      or claims.all_changes(before.claims, ((_, member), old_claim, new_claim) => {
        gains_verification = new_claim?.is_verified == true and old_claim?.is_verified != true
        member == tx.user_id and not gains_verification
      })

    kept_own_claims =
      tx.keeps_rule("a member changes only their own claims, and can't verify one", only_own_claims)
    proved require kept_own_claims

    has_few_claims = claims.count_by(it => it.member, tx.user_id) <= 100
    tx.guard_rule(
      "a member claims at most 100 sites",
      has_few_claims,
      message: "You have claimed too many sites.",
    )
  }
}

pub fn keeps_last_days(before: State, after: State, at: Address) -> Bool {
  after.last_days(at).keeps(before.last_days(at))
}

fn has_earned_its_failures(before: Page, after: Page, today: Day) -> Bool {
  has_failed_today = after.trouble?.streak.last == today
  can_gain_a_day = has_failed_today and before.trouble?.streak.last != today
  can_expire = before.standing is :expired or (before.standing is :doubtful and has_failed_today)
  after.failed_days() <= before.failed_days() + Int(can_gain_a_day)
    and (after.standing is not :expired or can_expire)
}
