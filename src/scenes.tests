// Helpers for the tests that run the real server on a simulated network, disk and clock. Each scene
// begins on 2027-03-01.
import json
import server/scenarios { Reply, TestClient, anonymous, as_user }

const keeper_token = "a-long-token-for-the-tests"

pub const server_settings: List<Text> = ["KEEPER_TOKENS=keeper:{keeper_token}"]

pub fn keeper() -> TestClient {
  as_user("keeper").with_header("authorization", "Bearer {keeper_token}")
}

pub fn add_pages(urls: [Text]) -> Reply {
  keeper().post("/pages", json.object().put("urls", copy urls).finish())
}

data SentReport is json.Json { url: Text, outcome: Text }

pub fn report(outcome: Str, urls: [Text]) -> Reply {
  reports = urls.map(url => SentReport { url, outcome })
  keeper().post("/reports", json.object().put("reports", reports).finish())
}

pub fn get_page(url: Str) -> Reply { keeper().get("/page?url={url.percent_encode()}") }

pub fn delete_page(url: Str) -> Reply { keeper().delete("/page?url={url.percent_encode()}") }

pub fn pass_days(count: Int) { scenarios.move_clock(24h * count) }

pub fn report_move(url: Str, to: Str) -> Reply {
  moved = json.object().put("url", url).put("outcome", "moved").put("to", to).finish()
  keeper().post("/reports", "\{\"reports\":[{moved}]}")
}

// Returns the addresses in a reply's list of pages.
pub fn urls_in(reply: Reply) -> List<Text> {
  List.filled_by(reply.int_at("pages.size"), i => reply.text_at("pages.{i}.url"))
}

// Returns a daily list as in "r0:routine big/dead:retry", for pages at https://NAME.example.
pub fn kinds_in(reply: Reply) -> Text {
  List
    .filled_by(reply.int_at("pages.size"), i => {
      name = reply.text_at("pages.{i}.url").replace("https://", "").replace(".example", "")
      "{name.trim_suffix("/")}:{reply.text_at("pages.{i}.kind")}"
    })
    .join(" ")
}

pub fn retired() -> List<Text> { urls_in(keeper().get("/retired")) }

pub fn set_limits(daily_budget: Int, site_limit: Int) -> Reply {
  limits = json.object().put("daily_budget", daily_budget).put("site_limit", site_limit)
  keeper().put("/limits", limits.finish())
}

pub fn set_shares(retry: Int, new: Int, changing: Int) -> Reply {
  shares = json.object().put("retry", retry).put("new", new).put("changing", changing)
  keeper().put("/shares", shares.finish())
}

pub fn get_backlog() -> Reply { keeper().get("/backlog") }

pub fn ask_for_list() -> Reply { keeper().post("/today", "") }

pub fn sign_up(name: Str) -> TestClient {
  as_user(name).with_login(anonymous().post("/join", "name={name}&password={name}+password", :form))
}

pub fn report_proof(site: Str, text: Str) -> Reply {
  keeper().put("/proofs/{site}", json.object().put("text", text).finish())
}

// Returns the member's code for the site.
pub fn claim_site(member: TestClient, site: Str) -> Text {
  member.put("/claims/{site}", "").text_at("code")
}

// Has a new member become the site's verified owner, and ask for this many days between visits.
pub fn slow_down(site: Str, days: Int) {
  owner = sign_up("owner")
  _ = report_proof(site, claim_site(owner, site))
  pace = json.object().put("days_between_visits", days).finish()
  expect owner.put("/claims/{site}/pace", pace).status() == 200
}
