// The routes by which the keeper looks at a site.
import error
import json { Json }
import time
import server/http { Request, Staff }
import server/verbs { Verbs }
import ./calendar { date_of }
import ./site { Condition }
import ./state { database }

pub fn add_routes(edit router: http.Router<Text>) { router.read("GET /sites/:host", show_site) }

data SiteView {
  site: Text,
  condition: Condition,
  last_answer: time.Date?,
  silent_days: Int,
  pages: Int,
}

SiteView is Json { writes_null = true }

fn show_site(_: Staff<Text>, request: Request, host: Str) -> SiteView {
  name = host.lower_ascii()
  database.read(request, state => {
    site = error.found(state.sites.get(name))
    SiteView {
      site: name,
      condition: site.condition(),
      last_answer: site.last_answer.map(day => date_of(day)),
      silent_days: site.silence?.streak.days else 0,
      pages: state.pages.all_by(it => it.due).under(name).count(),
    }
  })
}
