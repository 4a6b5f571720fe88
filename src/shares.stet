// The parts of each day's budget that are set aside for kinds of page, in percent.
import json { Json }

const max_total = 90

pub type Share = Int where 0 <= it <= max_total

pub data Shares { retry: Share, new: Share, changing: Share }
  where retry + new + changing <= max_total, "add up to more than 90"

pub Shares is Json

pub const initial = Shares { retry: 0, new: 0, changing: 0 }
