# Notes

## Open questions about the spec
- **How is a site owner verified?** The spec doesn't say. Here the owner publishes a code on the
  site, and the crawler reports what it read there. The service itself never calls out.
- **What is a site?** Here it's a host name. So everyone under `tilde.example/~name` shares one
  limit and one outage, and `www.example.org` is a different site from `example.org`.
- **How many days are "enough", and when has a site vanished?** Here a page needs failures on 5
  days spread over at least 30, and a site has to stay silent through 180 days of visits.

## Rules that must always hold
1. A day's list never has more pages than the budget, however often I ask for it.
2. No site gets more visits in a day than its limit, or comes up sooner than its owner asked.
3. A page expires only after it has failed on five separate days with no answer in between, and
   has been doubtful first. It never expires because nobody checked it.
4. A site that's only asleep loses no pages.
5. A page that changed gets an interval no longer than it had before.
6. Only I, and a site's verified owners, can change how often it's visited. An owner can only slow
   it down.
7. The index is told to stop showing exactly the pages that have expired or moved.
