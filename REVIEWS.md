# Reviews

## 2027-01-07, at 9bd55b4

Two bugs. Both were seen through the server's routes on a simulated clock, with the starting limits,
no shares and no owner. Each day the crawler asks for the list and reports on every page in it.

### Bug 1. A weekend site loses its good pages if it also has some 404s
**Input.** On Thursday 2027-05-06, add `https://ann.example/h0` to `/h4`, and `/d0` to `/d4`. The site
is up every Saturday and Sunday (UTC), when the `h` pages are reported `unchanged`. On other days
they're reported `failed`. The `d` pages are 404s, so they're always `failed`.

**Right answer.** No `h` page ever expires. The spec says not to mistake a sleeping site for a vanished
one, and so does rule 4. README.md's Limits allow a loss only if every visit misses the days when
the site is up, as with too small a budget or a slow pace. Here the budget is all but unused.

**What it did.** The site was `vanished` on 2027-11-07. Nine of its probes had fallen on a weekend,
but each went to a `d` page, and no `h` page had been listed on one. On 2027-11-24 all five `h` pages
expired and joined `GET /retired`. They stayed there for 60 days.

It depends on the starting date. Of 1,176 two-year crawls of such sites (1 to 20 good pages, 0 to 20
404s), 23 lost good pages, all with five or more 404s. So did some whose pages had all worked for
the first 60 days. At a site limit of 1, two good pages and three 404s were enough.

### Bug 2. One 410, or one redirect, keeps a dead site in the index for years
**Input.** On 2027-03-01, add `https://ann.example/d0` to `/d49`, and `/g0`. The `d` pages are 404s,
and are always reported `failed`. `/g0` is a 410, and is always reported `gone`, as README.md says.

**Right answer.** The pages are retired within about a year. The spec says to retire dead listings,
and README.md's worst case for a site that has lost its pages is "most of a year". If `/g0` is
reported `failed` instead, all 51 have expired by day 226. The ticket added `gone` so that dead pages
would stop showing sooner.

**What it did.** `GET /retired` was empty for two years, until day 765, when `/g0` and eight others
expired. The last page showed until day 1,347 (2030-11-07).

| 404s | `/g0` is always reported | Day on which the last page is retired |
|-:|-|-:|
| 50 | `failed` | 226 |
| 50 | `gone` | 1,347 |
| 50 | `moved`, to `https://bo.example/` | 759 |
| 10 | `failed` | 203 |
| 10 | `gone` | 605 |

The `moved` row is a site that has left its host, and redirects just one page. In the last row `/g0`
itself expired on day 17, and nine of the 404s still showed on day 595.

### For the owner to decide
These follow README.md or NOTES.md, but could hurt.
- **Should a site's owner be able to keep dead pages showing for years?** At a pace of 365 days, a
  `gone` page showed until day 1,460, and the page of a site that had died until day 2,555. The pace
  outlives the site, since the crawler sends no file for a site that's down.
- **Does a site vanish after 180 days "however seldom it was visited"?** README.md and NOTES.md say
  so, but NOTES.md also counts a gap as 30 days at most, and the program does that. A site that failed
  every 90 days was still asleep on day 450, and vanished on day 540.
- **Should a `gone` on days 0 and 14 expire a page?** The ticket says so. It was only doubtful, as the
  open question in NOTES.md says.
- **Should a host that says 410 for every page be believed?** One that did for three weeks, and then
  came back, had all five pages hidden from day 22 to day 82, though they worked from day 28.
- **Should a move to a host that isn't in punycode be refused?** A page that moved to
  `https://münchen.example/` was never retired, and was listed on 100 days out of 100.

A page that's listed while the clock is a year ahead does wait out that year, as the owner has settled.

### What else was tried, with no fault found
- On the built program: odd and 2,000-byte addresses, the retired list in parts, malformed reports,
  a stranger and a member on the keeper's routes, a member named `keeper`, owners' files with odd
  line ends, an owner who leaves, eight crawlers at once, and a kill and restart.
- Its data: a second server on the same folder and a file that's cut short are both refused, and a
  linked folder works.
- Size: a list of 10,000 of the longest addresses, and weighing all their failures, took under two
  seconds each. The backlog of 300,000 pages took under one.
- About 9,500 made-up crawls of 2 to 20 years, mixing good, 404, 410 and moved pages with site limits,
  paces and part-time sites. No site that was always up lost a good page, and no part-time site did
  without a 404.

## 2027-01-07, second review, at 03a9255

Three more bugs, numbered on from those above. This review looked at pages that get no report,
stray timeouts, pages that come back, upgrades, and the largest list over several days. Bugs 3 and 4
were seen through the server's routes on a simulated clock. Day 0 is 2027-03-01, and each day the
crawler asks for the list and works through it. The limits are the starting ones unless it says so.

### Bug 3. After a short outage, one page that gets no report keeps its site asleep for good
**Input.** On day 0, add `https://ann.example/p0` to `/p4`, and `/private`. The crawler never fetches
`/private`, as when robots.txt forbids it, and never reports on it. The `p` pages are reported
`changed`, except that the site is down on days 7 to 9, when they're `failed`.

**Right answer.** A probe finds the site awake within days, and its pages are visited again. NOTES.md
allows for "a page that the crawler won't fetch", which goes "behind the pages that have waited
longer". It also says that probes alternate between pages that have answered and pages that never
have, and README.md says that there's one every few days.

**What it did.** No `p` page was listed after day 8. From day 10 to day 729, where the crawl ended,
the list was just `/private`, every day. The site was still `asleep`, and `GET /backlog` showed
nothing waiting. Adding the pages again didn't help, but deleting `/private` did.
- The same happened when `/private` was reported, but as a move that's refused, to
  `https://münchen.example/`.
- If the site instead dies on day 7, none of its pages is retired by day 1,499. With `/private`
  reported `failed`, all six are by day 218.
- It holds up other sites too. With a budget of 1, and an outage on days 100 to 109, `/private` took
  every day's list from day 110 on, and a healthy `https://bo.example/` was never listed again.

Quiet sites are caught too. With five pages that never change, a week's outage did it on 12 of 50
starting days, and a month's on 40. An outage of one day never did.

### Bug 4. At one page a day, a rare timeout keeps a dead page in the index for good
**Input.** Set `site_limit` to 1, or have the site's owner ask for `pages_per_day` 1. On day 0, add
`https://ann.example/p0` to `/p4`, and a sixth page that's a 404, and so always `failed`. The `p`
pages are reported `changed`, except on days 89, 179, 269 and so on, when the day's one visit times
out and is `failed`.

**Right answer.** The 404 expires within about a year, as it does on day 207 with no timeouts. The
spec says to retire dead listings, and this site answers on 89 days out of 90. NOTES.md does say that
hints start again when a page recovers, but neither it nor README.md's Limits says that a dead page
may then never expire.

**What it did.** After five years the 404 had 89 failed days, had never answered, and was only
`doubtful`, so `GET /retired` was still empty. One timeout every 150 days did the same. With one
every 30 days the page was still `live`, though at a limit of 2 it expired on day 42.

On a site of 50 good pages, where 1% of visits time out at random, the 404 outlasted five years in 6
crawls out of 10. At 5% it did in all 10.

### Bug 5. The largest list that the limits allow can be refused, every time it's asked for
This one needs addresses so long that a real index is unlikely to meet it.

**Input.** On the built program, set `daily_budget` to 10,000 and `site_limit` to 1,000. For each
`i` below 30,000, add `https://sN.example/aaa…aIIIIII`, where N is `i` mod 500, IIIIII is `i` in six
digits, and the `a`s bring it to 2,000 bytes. Then `POST /today`.

**Right answer.** A list of 10,000 pages. All of that is within the limits in README.md and NOTES.md,
which give a 422 for the list only when midnight passes.

**What it did.** It gave a 422, `over_cpu`, after 1.2 seconds on an idle machine, and again when asked
again. So did addresses of that length on 246-byte hosts, where a budget of 5,000 worked. Addresses
that differ near their start, as in test/largest.py, get their first list. But in a scratch copy
whose days last 20 seconds, those too got a 422 on days 2 to 5, the last that was tried. At 500 bytes
they got all six lists.

### For the owner to decide
These follow README.md or NOTES.md, but could hurt.
- **Should one timeout use up a retired page's extra visit?** A page moved to a new address on day 0,
  and moved back on day 730. The old address timed out once, on day 731, and wasn't tried again until
  day 1,462. So both addresses were hidden for two years, while the page worked.
- **Should rechecks reach every weekday?** After 60 days, 120, 240 and so on, they fall on only three.
  A one-page weekend site was down from day 30 to day 299, and expired on a Monday. Every recheck was
  then on a Friday, Tuesday or Wednesday, and it was still hidden on day 2,299. That happened for
  three of the seven weekdays on which it could be added.
- **Are `/%7Eann` and `/~ann` one page?** They're stored as two, and so are `/caf%c3%a9` and `/café`.
  Each spelling has its own record.
- **Should `DELETE /page` refuse a parameter that it doesn't know?** Sent without escaping,
  `?url=https://q.example/?a=1&b=2` deleted the page `https://q.example/?a=1`, and answered 204.
  README.md doesn't say to escape the address.

### What else was tried, with no fault found
- Data written by the first release (eef3c33), opened by this one. Its pages, the day's list, the
  retired list, an owner's session, claim and pace were all kept.
- On the built program: the retired list in parts while its pages are being deleted, with the longest
  hosts and addresses; an IPv6 site; misspelled, missing and null fields; an owner's file that's too
  large; the keeper on the members' routes; and a session after logging out. A list of 10,000 from
  300,000 ordinary addresses took under a second.
- 480 five-year crawls of a site with one 404, with up to 5% of visits timing out, at site limits of
  1, 2 and 10, and paces of 1, 7 and 30 days. None lost a good page. At a limit of 2 or more, the 404
  always expired within a year.
- A site that redirects its http pages to https while the https ones are down for 90 days. It lost
  none of the https pages.
