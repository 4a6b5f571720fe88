// How many pages may be visited in a day. A limit of 0 pauses the visits.
import json { Json }

pub const max_budget = 10_000

pub type Budget = Int where 0 <= it <= max_budget
pub type SiteLimit = Int where 0 <= it <= 1_000

// `site_limit` is for each site that the keeper hasn't given a limit of its own.
pub data Limits { daily_budget: Budget, site_limit: SiteLimit }
pub Limits is Json

pub const initial = Limits { daily_budget: 200, site_limit: 10 }

pub type DaysBetweenVisits = Int where 1 <= it <= 365
pub type PagesPerDay = Int where 1 <= it <= 1_000

// The most that an owner wants of the crawler. `days_between_visits` is for each page. The defaults
// ask for nothing.
pub data Pace { days_between_visits: DaysBetweenVisits = 1, pages_per_day: PagesPerDay = 1_000 }
pub Pace is Json
