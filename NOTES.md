# Notes

## Open questions about the spec
None.

## Rules that must always hold
1. A day's list never has more pages than the budget, however often I ask for it.
2. No site gets more visits in a day than its limit, or comes up sooner than its owner asked.
   Whatever I delete and add, a page is never handed out on a day when it has already been reported
   on, or sooner than its owners asked.
3. A page expires only after it has failed on five separate days with no answer in between, and
   has been doubtful first. It never expires because nobody checked it. Once it has answered, its
   earlier `gone` reports never count against it.
4. A site that's only asleep loses no pages, even if it also has dead ones.
5. A page that changed gets an interval no longer than it had before.
6. Only I, and a site's verified owners, can change how often it's visited. An owner can only slow
   it down.
7. The index is told to stop showing exactly the pages that have expired or moved, wherever they
   moved to.
8. Only http and https addresses are ever on a daily list.
9. On a day's first list, a kind falls short of its share only if no other page of that kind could
   have been listed.
10. Shares never make a day's first list shorter, and never take a list past the budget, a site's
    limit or an owner's pace.
11. A place on the list keeps its kind all day, through reports, deletion and restarts.
12. A page that gets no report never keeps the others from being visited.

## Other rules
These add to README.md, which explains the terms.

### Days
- A day begins at midnight UTC. A report is dated when it arrives, and may be about any known page,
  listed or not.
- If the clock is set back, a page that was listed or visited on a later date waits for that date,
  even if it's reported on meanwhile.
- Asking for a list drops the oldest one from before yesterday, and closes its day. If the clock is
  then set back to a closed day, the list is empty until that day is over.
- A request for the list that runs past midnight is planned again, for the new day. On an index so
  large that planning takes over a second, it may get a 422 instead, and can be sent again.

### The list
- Asking for the list again fills any room that's left. A lowered limit shortens what's still to
  visit, and a limit of 0 pauses the visits.
- Every listed page uses up that day's room and keeps to its owner's pace, including retries,
  witnesses, probes and rechecks. Reading owners' files doesn't count.
- A listed page that gets no report still counts as visited for a pace. Otherwise it's due again the
  next day, behind the pages that have waited longer. So a page that the crawler won't fetch keeps
  taking turns until it's reported failed, or deleted.
- So that visits fall on different weekdays, a failing page may wait a day or two longer than its
  owner's pace, and a probe is put off by a day now and then. And a doubtful page whose latest failure
  wasn't a strike, and whose hints still lack a weekday, is queued as if it were due a week later on
  the weekdays that it has.
- A vanished site's failing pages are retried at least every 8 days.
- A witness shares its failing page's turn, so a site may get two pages before another gets one. It
  never goes ahead of that page if its own last listing got no report. It's `retry` even if it's due
  itself, unless it was already ahead. If steps 1 and 2 had no room for it, it waits for step 3 of the
  same request, even if `retry` has room left, and no later request adds it.
- A sleeping site's due pages and rechecks wait, even if they've just been added. Its probes alternate
  between pages that have answered before and pages that never have.
- A probe that gets no report is replaced the next day, behind whatever has waited longer, by a page
  that's new or whose last listing was reported on. If there's none, the site's due pages and
  rechecks take turns, one a day.

### Shares and the backlog
- The site's limit that step 1 cuts is the one that `GET /sites/:host` shows, so an owner's
  `pages_per_day` is cut too.
- Places that were handed out before there were kinds are `routine`.
- The backlog counts a page as waiting even if a limit of 0 keeps it off the list, and counts a
  retired page whose recheck is due. `sleeping_sites` counts a site even if its pages have all been
  deleted, but not one that has vanished.
- `visits_per_day` is summed exactly, and half a hundredth is rounded up.

### Reports
- A page's second failure in a day is ignored, and so is one after it answered that day, though both
  count in `recorded`. A second change in a day doesn't halve its interval again.
- A `gone` that's ignored isn't an answer for the site either. One on a retired page is, but it only
  puts off the page's recheck, and doesn't set `gone_since`. A page keeps its `gone_since` when it
  expires, and through a later `failed`, after which it needs a witness again.
- A page keeps its hints until it answers. An answer from its site between two failures is no hint if
  the site *recovered* in that time. That's when a failing page wakes it, even by a `gone`, or answers
  after two failed days or more. Hints that an earlier release saved have no weekday.
- A site's first answer of the day weighs all its failures of that day at once. After some 100,000
  to 200,000 of them, by the machine, that's too much work, and the batch gets a 422.

### Addresses, moves and deletion
- A page's address has up to 2,000 bytes, and no user name. Its fragment, usual port and dot segments
  are dropped, its host is put in lower case, and a letter in its path that isn't ASCII is escaped.
- A move's target may be on any site. It gets the old page's interval, and is due at once unless it
  has to wait from before a deletion. A target that's already known keeps its own record, and gets
  another visit if it's retired. A move to the page's own address is refused.
- A `gemini://`, `gopher://` or `ftp://` target may be in any letter case, and of up to 2,000 bytes.
  It's kept as it was sent. Its host and port have to be ones that a page's address could have, with
  no user name. What follows them may be anything.
- Deleting a page also takes it off the retired list. Its site, with its limit and claims, stays.
- When a deleted address comes back, by `POST /pages` or as a move's target, it waits from its last
  listing or report, for its owners' pace as it now stands or else for a day. If it's on today's list
  with no report, it gets that place back. In all else it's a new page.

### Owners
- A member may only claim a known site.
- A site's file is at `http://` while it has a page that isn't retired and every such page is http,
  and otherwise at `https://`. A change of that address verifies nobody, and unverifies nobody.
- `GET /proofs` has each claimed site once, and calls it verified when none of its claims is waiting.
- An owner may ask for up to 365 days between a page's visits, and as few as one page a day. A field
  that's left out asks for nothing.
