# Reviews

## 2027-01-07, at 9bd55b4

Two bugs. Both were seen through the server's routes on a simulated clock, with the starting limits,
no shares and no owner. Each day the crawler asks for the list and reports on every page in it.

### Bug 1. A weekend site loses its good pages if it also has some 404s
**Input.** On Thursday 2027-05-06, add `https://ann.example/h0` to `/h4`, and `/d0` to `/d4`. The site
is up every Saturday and Sunday (UTC), when the `h` pages are reported `unchanged`. On other days
they're reported `failed`. The `d` pages are 404s, so they're always `failed`.

**Right answer.** No `h` page ever expires. The spec says not to mistake a sleeping site for a vanished
one, and so does rule 4. README.md's Limits allow a loss only if every visit misses the days when
the site is up, as with too small a budget or a slow pace. Here the budget is all but unused.

**What it did.** The site was `vanished` on 2027-11-07. Nine of its probes had fallen on a weekend,
but each went to a `d` page, and no `h` page had been listed on one. On 2027-11-24 all five `h` pages
expired and joined `GET /retired`. They stayed there for 60 days.

It depends on the starting date. Of 1,176 two-year crawls of such sites (1 to 20 good pages, 0 to 20
404s), 23 lost good pages, all with five or more 404s. So did some whose pages had all worked for
the first 60 days. At a site limit of 1, two good pages and three 404s were enough.

### Bug 2. One 410, or one redirect, keeps a dead site in the index for years
**Input.** On 2027-03-01, add `https://ann.example/d0` to `/d49`, and `/g0`. The `d` pages are 404s,
and are always reported `failed`. `/g0` is a 410, and is always reported `gone`, as README.md says.

**Right answer.** The pages are retired within about a year. The spec says to retire dead listings,
and README.md's worst case for a site that has lost its pages is "most of a year". If `/g0` is
reported `failed` instead, all 51 have expired by day 226. The ticket added `gone` so that dead pages
would stop showing sooner.

**What it did.** `GET /retired` was empty for two years, until day 765, when `/g0` and eight others
expired. The last page showed until day 1,347 (2030-11-07).

| 404s | `/g0` is always reported | Day on which the last page is retired |
|-:|-|-:|
| 50 | `failed` | 226 |
| 50 | `gone` | 1,347 |
| 50 | `moved`, to `https://bo.example/` | 759 |
| 10 | `failed` | 203 |
| 10 | `gone` | 605 |

The `moved` row is a site that has left its host, and redirects just one page. In the last row `/g0`
itself expired on day 17, and nine of the 404s still showed on day 595.

### For the owner to decide
These follow README.md or NOTES.md, but could hurt.
- **Should a site's owner be able to keep dead pages showing for years?** At a pace of 365 days, a
  `gone` page showed until day 1,460, and the page of a site that had died until day 2,555. The pace
  outlives the site, since the crawler sends no file for a site that's down.
- **Does a site vanish after 180 days "however seldom it was visited"?** README.md and NOTES.md say
  so, but NOTES.md also counts a gap as 30 days at most, and the program does that. A site that failed
  every 90 days was still asleep on day 450, and vanished on day 540.
- **Should a `gone` on days 0 and 14 expire a page?** The ticket says so. It was only doubtful, as the
  open question in NOTES.md says.
- **Should a host that says 410 for every page be believed?** One that did for three weeks, and then
  came back, had all five pages hidden from day 22 to day 82, though they worked from day 28.
- **Should a move to a host that isn't in punycode be refused?** A page that moved to
  `https://münchen.example/` was never retired, and was listed on 100 days out of 100.

A page that's listed while the clock is a year ahead does wait out that year, as the owner has settled.

### What else was tried, with no fault found
- On the built program: odd and 2,000-byte addresses, the retired list in parts, malformed reports,
  a stranger and a member on the keeper's routes, a member named `keeper`, owners' files with odd
  line ends, an owner who leaves, eight crawlers at once, and a kill and restart.
- Its data: a second server on the same folder and a file that's cut short are both refused, and a
  linked folder works.
- Size: a list of 10,000 of the longest addresses, and weighing all their failures, took under two
  seconds each. The backlog of 300,000 pages took under one.
- About 9,500 made-up crawls of 2 to 20 years, mixing good, 404, 410 and moved pages with site limits,
  paces and part-time sites. No site that was always up lost a good page, and no part-time site did
  without a 404.
