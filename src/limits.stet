// How many pages may be visited in a day. A limit of 0 pauses the visits.
import json { Json }

pub type Budget = Int where 0 <= it <= 10_000
pub type SiteLimit = Int where 0 <= it <= 1_000

// `site_limit` is for each site that the keeper hasn't given a limit of its own.
pub data Limits { daily_budget: Budget, site_limit: SiteLimit }
pub Limits is Json

pub const initial = Limits { daily_budget: 200, site_limit: 10 }
