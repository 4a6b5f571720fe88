// These tests try every route, and find new ones by themselves.
import server/access_test { Customer }
import server/request_search
import server/scenarios { anonymous, TestClient }
import server/two_worlds
import ./scenes/steps {
  add_pages, ask_for_list, claim_site, get_page, home, keeper, new_home, pace_path, report,
  report_move, report_proof, server_settings, set_shares, sign_up,
}

// The tests in scenes/ run the server with this too.
pub fn with_server(scene: fn()) { scenarios.run(main, settings: server_settings, scene) }

// `two_worlds` finds the other routes' arguments by itself.
fn try_clearing_limit(outsiders: [TestClient]) {
  for outsider in outsiders { _ = outsider.delete("/sites/ann.example/limit") }
}

test "other members can't tell what an owner has asked for" with scenarios {
  set_time_limit(5m)
  two_worlds.run(with_server, worlds => {
    _ = add_pages([home])
    (ann, bo) = (sign_up("ann"), sign_up("bo"))
    codes = [claim_site(ann, "ann.example"), claim_site(bo, "ann.example")]
    _ = report_proof("ann.example", codes.join("\n"))
    _ = worlds.secretly(
      owner: ann,
      outsiders: [bo, anonymous()],
      () => ann.put(pace_path, `{"days_between_visits":30}`),
    )
    try_clearing_limit([bo, anonymous()])
  })
}

test "other members can't tell which site someone has claimed" with scenarios {
  set_time_limit(5m)
  two_worlds.run(with_server, worlds => {
    _ = add_pages([home, new_home])
    (ann, bo) = (sign_up("ann"), sign_up("bo"))
    _ = worlds.secretly_either(
      owner: ann,
      outsiders: [bo, anonymous()],
      () => ann.put("/claims/ann.example", ""),
      () => ann.put("/claims/ann.test", ""),
    )
    _ = bo.put(pace_path, "\{}")
    _ = claim_site(bo, "ann.example")
    try_clearing_limit([bo, anonymous()])
  })
}

// A customer is one owner with one site.
fn set_up_customer(name: Str) -> Customer {
  (owner, site) = (sign_up(name), "{name}.example")
  urls = List.filled_by(4, i => "https://{site}/{i}")
  _ = add_pages(urls)
  _ = report_proof(site, claim_site(owner, site))
  _ = owner.put("/claims/{site}/pace", `{"days_between_visits":2,"pages_per_day":3}`)
  _ = set_shares(30, 20, 30)
  _ = ask_for_list()
  _ = report("changed", urls[..1])
  _ = report("failed", urls[1..2])
  _ = report_move(urls[2], urls[3])
  _ = get_page(urls[0])
  _ = keeper().delete("/page?url={urls[3]}")
  Customer {
    people: [owner],
    staff: [keeper()],
    staff_only: [
      "/page",
      "/pages",
      "/reports",
      "/retired",
      "/today",
      "/limits",
      "/shares",
      "/backlog",
      "/sites/*",
      "/proofs/*",
    ],
  }
}

// This tries every route as every kind of caller.
test "owners are kept apart, and away from the keeper's routes" with scenarios {
  set_time_limit(5m)

  // Anyone may claim any site, since a claim allows nothing until it's verified.
  access_test.run(with_server, set_up_customer, [:shared_input("PUT /claims/:host", "host")])
}

// This sends thousands of generated requests, and fails if one breaks a rule in state.stet, causes
// a panic or gets a 500.
test "no sequence of requests breaks a rule" (seed: request_search.Seed) with scenarios {
  request_search.run(with_server, seed, set_up_customer)
}
