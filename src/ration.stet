// Cutting a list of visits down to what the limits have room for.
import ./address { Address }

pub spec fn count_on(visits: [Address], site: Str) -> Int { visits.count(at => at.site == site) }

// Returns those of `wanted` that there's room for beside `taken`, preferring the earlier ones.
// `site_limits` has an entry for each site in `wanted`.
pub fn admit(
  taken: [Address],
  wanted: [Address],
  budget: Size,
  site_limits: Map<Text, Size>,
) -> List<Address> {
  claim result.is_empty() or taken.size + result.size <= budget
  claim every site, limit in site_limits {
    count_on(result, site) == 0 or count_on(taken, site) + count_on(result, site) <= limit
  }

  claim every at in result { wanted.has(at) and site_limits.has(at.site) }

  // A page is left out only for lack of room.
  claim taken.size + result.size >= budget or every at in wanted {
    result.has(at)
      or (site_limits.get(at.site) is some(limit)
        and count_on(taken, at.site) + count_on(result, at.site) >= limit)
  }

  var admitted = List<Address>(), used = Map<Text, Int>()
  for done, at in taken {
    invariant every site: Text { (used.get(site) else 0) == count_on(taken[..done], site) }

    used.increment(at.site)
  }

  for done, at in wanted {
    invariant every site: Text {
      (used.get(site) else 0) == count_on(taken, site) + count_on(admitted, site)
    }

    invariant every site, limit in site_limits {
      count_on(admitted, site) == 0 or count_on(taken, site) + count_on(admitted, site) <= limit
    }

    invariant every seen in wanted[..done] {
      admitted.has(seen)
        or (site_limits.get(seen.site) is some(most) and (used.get(seen.site) else 0) >= most)
    }

    if taken.size + admitted.size >= budget { break }
    limit = site_limits.get(at.site) else panic("every wanted site has a limit")
    if (used.get(at.site) else 0) < limit {
      used.increment(at.site)
      admitted.push(at)
    }
  }

  admitted
}
