// Helpers for the tests that run the real server on a simulated network, disk and clock. Each scene
// begins on 2027-03-01.
import json
import time
import server/scenarios { anonymous, as_user, Reply, TestClient }
import ../calendar
import ../fixtures { march_first, name_of }

const keeper_token = "a-long-token-for-the-tests"

pub const server_settings: List<Text> = ["KEEPER_TOKENS=keeper:{keeper_token}"]

pub const home = "https://ann.example/"
pub const lost = "https://ann.example/lost"
pub const new_home = "https://ann.test/"
pub const pace_path = "/claims/ann.example/pace"

pub fn keeper() -> TestClient {
  as_user("keeper").with_header("authorization", "Bearer {keeper_token}")
}

// The clock

pub fn pass_days(count: Int) { scenarios.move_clock(24h * count) }

// These count the days from the start of the scene.
pub fn go_to_day(day: Int) { pass_days(march_first + day - calendar.day_of(Clock.now())) }

pub fn due_day(url: Str) -> Int {
  due = time.Date.parse(get_page(url).text_at("due")) else panic("it's a date")
  due.day_number() - march_first
}

// Pages and sites

pub fn add_pages(urls: [Text]) -> Reply {
  keeper().post("/pages", json.object().put("urls", copy urls).finish())
}

pub fn get_page(url: Str) -> Reply { keeper().get("/page?url={url.percent_encode()}") }

// Returns a page's standing, failed days and strikes.
pub fn record_of(url: Str) -> (Text, Int, Int) {
  page = get_page(url)
  (page.text_at("standing"), page.int_at("failed_days"), page.int_at("strikes"))
}

pub fn delete_page(url: Str) -> Reply { keeper().delete("/page?url={url.percent_encode()}") }

pub fn get_site(site: Str) -> Reply { keeper().get("/sites/{site}") }

// Returns the addresses in a reply's list of pages.
pub fn urls_in(reply: Reply) -> List<Text> {
  List.filled_by(reply.int_at("pages.size"), i => reply.text_at("pages.{i}.url"))
}

pub fn retired() -> List<Text> { urls_in(keeper().get("/retired")) }

// Reports

data SentReport is json.Json { url: Text, outcome: Text }

pub fn report(outcome: Str, urls: [Text]) -> Reply {
  reports = urls.map(url => SentReport { url, outcome })
  keeper().post("/reports", json.object().put("reports", reports).finish())
}

pub fn report_move(url: Str, to: Str) -> Reply {
  moved = json.object().put("url", url).put("outcome", "moved").put("to", to).finish()
  keeper().post("/reports", "\{\"reports\":[{moved}]}")
}

pub fn add_and_report(outcome: Str, urls: [Text]) {
  _ = add_pages(urls)
  expect report(outcome, urls).int_at("recorded") == urls.size
}

// The daily list

pub fn set_limits(daily_budget: Int, site_limit: Int) -> Reply {
  limits = json.object().put("daily_budget", daily_budget).put("site_limit", site_limit)
  keeper().put("/limits", limits.finish())
}

pub fn set_shares(retry: Int, new: Int, changing: Int) -> Reply {
  shares = json.object().put("retry", retry).put("new", new).put("changing", changing)
  keeper().put("/shares", shares.finish())
}

pub fn ask_for_list() -> Reply { keeper().post("/today", "") }

// Returns a daily list's names and kinds, as in "r0:routine big/dead:retry".
pub fn kinds_in(reply: Reply) -> Text {
  places = List.filled_by(reply.int_at("pages.size"), i => {
    "{name_of(reply.text_at("pages.{i}.url"))}:{reply.text_at("pages.{i}.kind")}"
  })

  places.join(" ")
}

pub fn get_backlog() -> Reply { keeper().get("/backlog") }

// Owners

pub fn sign_up(name: Str) -> TestClient {
  as_user(name).with_login(anonymous().post("/join", "name={name}&password={name}+password", :form))
}

// Returns the member's code for the site.
pub fn claim_site(member: TestClient, site: Str) -> Text {
  member.put("/claims/{site}", "").text_at("code")
}

pub fn report_proof(site: Str, text: Str) -> Reply {
  keeper().put("/proofs/{site}", json.object().put("text", text).finish())
}

// Has a new member join, and become the site's only verified owner.
pub fn sign_up_owner(name: Str, site: Str) -> TestClient {
  owner = sign_up(name)
  _ = report_proof(site, claim_site(owner, site))
  owner
}

// Has a new member become the site's verified owner, and ask for this many days between visits.
pub fn slow_down(site: Str, days: Int) {
  owner = sign_up_owner("owner", site)
  pace = json.object().put("days_between_visits", days).finish()
  expect owner.put("/claims/{site}/pace", pace).status() == 200
}
