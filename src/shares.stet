// The parts of each day's budget that are set aside for kinds of page, in percent.
import json { Json }
import ./kind { Kind }
import ./limits { Budget }

const max_total = 90

pub type Share = Int where 0 <= it <= max_total

pub data Shares { retry: Share, new: Share, changing: Share }
  where retry + new + changing <= max_total, "add up to more than 90"

pub Shares is Json

pub const initial = Shares { retry: 0, new: 0, changing: 0 }

pub fn Shares.total(self) -> Int { @retry + @new + @changing }

// How much of a budget, or of a site's limit, is open to any kind of page before the shares have
// had their turn.
pub fn Shares.open_part_of(self, limit: Budget) -> Int {
  claim 100 * (result - 1) < limit * (100 - @retry - @new - @changing) <= 100 * result

  // Shares never close the open part, or raise a limit.
  claim min(limit, 1) <= result <= limit

  (limit * (100 - @total())).ceil_div(100)
}

// How many of the budget's places are set aside for this kind.
pub fn Shares.places_for(self, kind: Kind, budget: Budget) -> Int {
  share = match kind {
    :retry => @retry
    :new => @new
    :changing => @changing
    :routine => 0
  }

  budget * share / 100
}

// However they're rounded, the open part can't use up a share's places, nor one share another's.
pub proof fn shares_fit_the_budget(shares: Shares, budget: Budget) {
  claim shares.open_part_of(budget)
      + shares.places_for(:retry, budget)
      + shares.places_for(:new, budget)
      + shares.places_for(:changing, budget)
    <= budget
}
