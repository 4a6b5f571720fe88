// Why a page needs a visit. The keeper can set aside a share of the budget for a kind.
import ./page { Page }
import ./site { Site }

// A page that's visited more often than this is `changing`.
const routine_interval = 7

pub type Kind = retry | new | changing | routine

pub fn kind_of(page: Page, site: Site) -> Kind {
  if page.is_retired() { return :routine }
  if page.failed_days() > 0 or site.condition() is not :awake { return :retry }

  // This leaves out `earlier`, so a deleted page that comes back is new.
  if page.last_visit is none { return :new }
  if page.interval < routine_interval { :changing } else { :routine }
}
