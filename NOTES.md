# Notes

## Open questions about the spec
None.

## Rules that must always hold
1. A day's list never has more pages than the budget, however often I ask for it.
2. No site gets more visits in a day than its limit, or comes up sooner than its owner asked.
   Whatever I delete and add, a page is never handed out on a day when it has already been reported
   on, or sooner than its owners asked.
3. A page expires only after it has failed on five separate days with no answer in between, and
   has been doubtful first. It never expires because nobody checked it.
4. A site that's only asleep loses no pages, even if it also has dead ones.
5. A page that changed gets an interval no longer than it had before.
6. Only I, and a site's verified owners, can change how often it's visited. An owner can only slow
   it down.
7. The index is told to stop showing exactly the pages that have expired or moved, wherever they
   moved to.
8. Only http and https addresses are ever on a daily list.
9. On a day's first list, a kind falls short of its share only if no other page of that kind could
   have been listed.
10. Shares never make a day's first list shorter, and never take a list past the budget, a site's
    limit or an owner's pace.
11. Shares of 0 make no difference to which pages are on a list, or to their order.
12. A place on the list keeps its kind all day, through reports, deletion and restarts.
13. If I never report `gone`, its rules make no difference to any page, site or list, apart from
    the field `gone_since`.
14. Once a page has answered, its earlier `gone` reports never count against it.
15. A page that gets no report never keeps the others from being visited.

## Other rules
- A site is a host name, even on a shared host.
- An owner is verified by a code that the crawler reads from their site.
- Expiry takes 5 failed days over at least 30. Or it takes a `gone` 14 days or more after the page's
  `gone_since`, on its fifth failed day or later, when it has been doubtful since an earlier day.
- `gone` is a failure for the page, and an answer for its site. A retired page only has its recheck
  put off, but its site has still answered.
- `gone_since` is the day of a page's first `gone` since it last answered. A `gone` on a retired page
  doesn't set it, `failed` doesn't clear it, and an expired page keeps it.
- A page whose latest failure was `gone` brings no witness.
- A site that has been failing for 180 days with no page `changed` or `unchanged` has vanished. A
  `gone` or a move wakes it, but doesn't start those days again, so it has vanished once more at its
  next failure on a later day.
- A day begins at midnight UTC, by the server's clock, which is trusted even when it's ahead. A report
  is dated when it arrives, and may be about any known page, listed or not.
- A page's second failure in a day is ignored, and so is one after it answered that day. A second
  change in a day doesn't halve its interval again. A `gone` that's ignored isn't an answer for the
  site either, though it counts in `recorded`.
- If the clock is set back, a page that was listed or visited on a later date waits for that date,
  even if it's reported on or deleted meanwhile.
- Asking for a list drops the oldest one from before yesterday, and closes its day. If the clock is
  then set back to a closed day, the list is empty until that day is over.
- A listed page uses up that day's room, and counts as a visit for an owner's pace, even if it's
  never reported on. It's then due again the next day, behind the pages that have waited longer. So
  a page that the crawler won't fetch, or whose move is refused, keeps taking turns until it's
  reported failed, or deleted.
- A request for the list that runs past midnight is planned again, for the new day. On an index so
  large that planning takes over a second, it may get a 422 instead, and can be sent again.
- Asking for the list again fills any room that's left. A lowered limit shortens what's still to
  visit, and a limit of 0 pauses the visits.
- Retries, witnesses, probes and rechecks all count toward the limits, and keep to an owner's pace.
  Reading owners' files doesn't count.
- So that visits fall on different weekdays, a failing page may wait a day or two longer than its
  owner's pace, and a probe is put off by a day now and then.
- A sleeping site gets only probes, so its due pages and rechecks wait, even if they've just been
  added. The probes alternate between pages that have answered before and pages that never have.
- A probe that gets no report is replaced the next day, behind whatever has waited longer, by a page
  that's new or whose last listing was reported on. If there's none, the site's due pages and
  rechecks take turns, one a day.
- A witness whose last listing got no report never goes ahead of its failing page.
- A witness shares the failing page's turn, so a site may get two pages before another gets one.
  It's `retry` even if it's due itself, unless it was already ahead of the failing page.
- A witness that steps 1 and 2 had no room for waits for step 3, even if `retry` has room left. It
  then comes in its failing page's turn, and only in the request that listed that page.
- The site's limit that step 1 cuts is the one that `GET /sites/:host` shows, so an owner's
  `pages_per_day` is cut too.
- Places that were handed out before there were kinds are `routine`.
- The backlog counts a page as waiting even if a limit of 0 keeps it off the list, and counts a
  retired page whose recheck is due. A listed page isn't waiting. A site that's asleep is counted
  even if its pages have all been deleted, and one that has vanished isn't asleep.
- `visits_per_day` is summed exactly, and half a hundredth is rounded up.
- Where a page and its witness can't be visited on one day, an answer from the site between two
  failures is a *hint*. So is a strike, and any failure on a vanished site. Four make the page
  doubtful, and it keeps them until it answers.
- An answer between two failures is no hint if the site *recovered* in that time. That's when a
  failing page wakes it, even by a `gone`, or answers after two failed days or more.
- Hints expire a page only once they've fallen on every day of the week, or there are 30. It takes at
  least twelve unless the site has vanished. Hints that an earlier release saved have no weekday.
- A vanished site's failing pages are retried at least every 8 days.
- A doubtful page whose latest failure wasn't a strike, and which still lacks a weekday, is queued as
  if it were due a week later on the weekdays that it has.
- A stretch in which nobody checked adds at most 30 days to how long a page or a site has been
  failing.
- A site whose every page is a 404, and so `failed`, is treated as asleep too.
- A site's first answer of the day weighs all its failures of that day at once. After some 100,000
  to 200,000 of them, by the machine, that's too much work, and the batch gets a 422.
- A move adds its target, on any site, with the old page's interval, and due at once unless it has
  to wait from before a deletion. A target that's already known keeps its own record, and gets
  another visit if it's retired. A move to the page's own address is refused.
- A move may also be to a `gemini://`, `gopher://` or `ftp://` address, in any letter case, of up to
  2,000 bytes. That's kept as it was sent, and adds no page or site. Its host and port have to be
  ones that a page's address could have, with no user name. What follows them may be anything.
- A page's address is http or https, of up to 2,000 bytes, with no user name. Its fragment, usual
  port and dot segments are dropped, and its host is put in lower case. A non-ASCII host has to be
  in punycode.
- Deleting a page also takes it off the retired list. Its site, with its limit and claims, stays.
- The days on which a deleted address was last listed and reported on are kept, with no time limit.
  When it comes back, by `POST /pages` or as a move's target, it waits from the later of them, for its
  owners' pace as it now stands or else for a day. If it's on today's list with no report, it gets
  that place back. Otherwise it's a new page, so a move's target has the moved page's interval.
- Anyone may join, up to 100,000 members, and claim up to 100 of the known sites.
- A site's file is at `http://` while it has a page that isn't retired and every such page is http,
  and otherwise at `https://`. A change of that address verifies nobody, and unverifies nobody.
- `GET /proofs` has each claimed site once, and calls it verified when none of its claims is waiting.
- An owner may ask for up to 365 days between a page's visits, and as few as one page a day. A field
  that's left out asks for nothing. With several owners the slowest request wins, and one applies
  only while its owner is verified.
