import server/access_test { Customer }
import server/request_search
import server/scenarios { anonymous, as_user, becomes_true, kill, start, TestClient }
import server/two_worlds
import ./scenes/steps {
  add_pages, ask_for_list, claim_site, delete_page, get_page, get_site, home, keeper, lost,
  new_home, pace_path, pass_days, report, report_move, report_proof, server_settings, set_shares,
  sign_up, sign_up_owner, slow_down, urls_in,
}

// The tests in scenes/ run the server with this too.
pub fn with_server(scene: fn()) { scenarios.run(main, settings: server_settings, scene) }

test "a member who logs out needs their password to get back to their claims" with scenarios {
  with_server(() => {
    _ = add_pages([home])
    ann = sign_up("ann")
    code = claim_site(ann, "ann.example")
    expect ann.post("/logout", "").status() == 204
    expect ann.get("/claims").status() == 401

    expect anonymous().post("/login", "name=ann&password=wrong+password", :form).status() == 401
    login = anonymous().post("/login", "name=ann&password=ann+password", :form)
    claims = as_user("ann").with_login(login).get("/claims")
    expect claims.int_at("claims.size") == 1 and claims.text_at("claims.0.code") == code
  })
}

test "a member is an owner while the site shows their code" with scenarios {
  with_server(() => {
    _ = add_pages([home, new_home])
    (ann, bo) = (sign_up("ann"), sign_up("bo"))
    (anns, bos) = (claim_site(ann, "ann.example"), claim_site(bo, "ann.example"))
    expect anns != bos and claim_site(ann, "ANN.example") == anns
    expect ann.put("/claims/unknown.example", "").status() == 404

    proofs = keeper().get("/proofs")
    expect proofs.text_at("proofs.0.url") == "https://ann.example/.well-known/freshness-keeper.txt"
    expect not proofs.contains(anns)

    // A code works only on its own site, and on a line of its own.
    _ = claim_site(ann, "ann.test")
    expect report_proof("ann.test", anns).int_at("verified_owners") == 0
    file = "\u{feff} {anns}\r\nnot {bos}"
    expect report_proof("ann.example", file).int_at("verified_owners") == 1
    expect ann.get("/claims").json_at("claims.0.is_verified") == "true"
    expect bo.get("/claims").json_at("claims.0.is_verified") == "false"

    expect report_proof("ann.example", bos).int_at("verified_owners") == 1
    expect ann.get("/claims").json_at("claims.0.is_verified") == "false"
    expect bo.delete("/claims/ann.example").status() == 204
    expect ann.delete("/me").status() == 204
    expect becomes_true(1m, () => keeper().get("/proofs").int_at("proofs.size") == 0)
  })
}

test "the crawler is sent to a site's file once, however many members claim the site"
    with scenarios {
  with_server(() => {
    _ = add_pages([home])
    for name in ["ann", "bo", "cy"] { _ = claim_site(sign_up(name), "ann.example") }
    expect keeper().get("/proofs").int_at("proofs.size") == 1
  })
}

// Expects this scheme wherever the address of the site's file is shown. The owner has one claim.
fn expect_file_at(scheme: Str, site: Str, owner: TestClient) {
  url = "{scheme}://{site}/.well-known/freshness-keeper.txt"
  expect keeper().get("/proofs").text_at("proofs.0.url") == url
  claims = owner.get("/claims")
  expect claims.text_at("claims.0.publish_at") == url
  expect claims.json_at("claims.0.is_verified") == "true"
  expect owner.put("/claims/{site}", "").text_at("publish_at") == url
  expect owner.put("/claims/{site}/pace", "\{}").text_at("publish_at") == url
}

test "a site's file is at http while all its pages are, and its owner stays verified"
    with scenarios {
  with_server(() => {
    urls: List<Text> = ["http://old.example/", "http://old.example/a"]
    _ = add_pages(urls)
    ann = sign_up_owner("ann", "old.example")
    expect_file_at("http", "old.example", ann)
    _ = add_pages(["https://old.example/b"])
    expect_file_at("https", "old.example", ann)
    _ = report_move("https://old.example/b", urls[1])
    expect_file_at("http", "old.example", ann)
    for url in urls { _ = delete_page(url) }
    expect_file_at("https", "old.example", ann)
  })
}

type Fate = absent | live | doubtful | expired | moved | deleted | revived

test "a site's file is at http exactly when it has pages that aren't retired, and all of them are" (
  fates: [Fate; 4],
) with scenarios {
  with_server(() => {
    urls = [
      "http://a.example/", "http://a.example:81/", "https://a.example/", "https://a.example:80/",
    ]
    _ = add_pages(["http://a.example.net/", "https://b.a.example/", "http://a.example/witness"])
    for i, url in urls {
      if fates[i] is not :absent { _ = add_pages([url]) }
    }

    for round in 0..5 {
      _ = report("unchanged", ["http://a.example/witness"])
      for i, url in urls {
        if fates[i] is :expired or (fates[i] is :doubtful and round < 2) {
          _ = report("failed", [url])
        }
      }

      pass_days(8)
    }

    _ = delete_page("http://a.example/witness")
    for i, url in urls {
      if fates[i] is :moved | :revived { _ = report_move(url, "gemini://a.example/") }
      if fates[i] is :revived { _ = report("changed", [url]) }
      if fates[i] is :deleted { _ = delete_page(url) }
    }

    ann = sign_up_owner("ann", "a.example")
    is_shown = fates.map(fate => fate is :live | :doubtful | :revived)
    is_http = is_shown[..2].has(true) and not is_shown[2..].has(true)
    expect_file_at(if is_http { "http" } else { "https" }, "a.example", ann)
  })
}

type Claiming = absent | waiting | verified

test "the parts of the crawler's list of files have each claimed site once" (
  claims: [[Claiming; 3]; 3],
) with scenarios {
  with_server(() => {
    sites = ["a.example", "a.example.net", "b.example"]
    _ = add_pages(sites.map(site => "https://{site}/"))
    members = ["ann", "bo", "cy"].map(name => sign_up(name))
    var expected = List<(Text, Bool)>()
    for i, site in sites {
      var file = ""
      for j, claiming in claims[i] {
        if claiming is :absent { continue }
        code = claim_site(members[j], site)
        if claiming is :verified { file.add("{code}\n") }
      }

      _ = report_proof(site, file)
      if claims[i] != [:absent; 3] { expected.push((site, not claims[i].has(:waiting))) }
    }

    for limit in [1, 2, 1_000] { expect files_to_read(limit) == expected }
  })
}

// Returns each site in the parts of `GET /proofs`, and whether it's called verified.
fn files_to_read(limit: Int) -> List<(Text, Bool)> {
  var files = List<(Text, Bool)>(), from = ""
  loop {
    part = keeper().get("/proofs?limit={limit}&from={from}")
    for i in 0..part.int_at("proofs.size") {
      files.push(
        (part.text_at("proofs.{i}.site"), part.json_at("proofs.{i}.is_verified") == "true")
      )
    }

    if part.json_at("next") == "null" { return files }
    from = part.text_at("next")
  }
}

test "an owner slows the visits, for as long as they're verified" with scenarios {
  with_server(() => {
    _ = add_pages([home, lost])
    (ann, slow) = (sign_up("ann"), `{"days_between_visits":30,"pages_per_day":1}`)
    expect ann.put(pace_path, slow).status() == 404
    code = claim_site(ann, "ann.example")
    expect ann.put(pace_path, slow).status() == 403
    expect urls_in(ask_for_list()) == [home, lost]

    _ = report_proof("ann.example", code)
    expect ann.put(pace_path, slow).status() == 200
    expect urls_in(ask_for_list()) == [home]
    _ = report("changed", [home])
    expect get_page(home).text_at("due") == "2027-03-31"
    expect get_page(home).int_at("interval_days") == 3

    // Neither a retry nor a witness may come sooner.
    pass_days(1)
    _ = report("failed", [lost])
    pass_days(20)
    expect urls_in(ask_for_list()).is_empty()

    _ = report_proof("ann.example", "")
    expect urls_in(ask_for_list()) == [home, lost]
  })
}

test "an owner's pace is kept when a visit's report is lost or refused" with scenarios {
  is_refused = each(true, false)
  with_server(() => {
    _ = add_pages([home])
    ann = sign_up_owner("ann", "ann.example")
    _ = ann.put(pace_path, `{"days_between_visits":30}`)
    expect urls_in(ask_for_list()) == [home]
    if is_refused {
      expect report_move(home, "mailto:ann@ann.example").int_at("recorded") == 0
    }

    // It's still to visit today.
    expect urls_in(ask_for_list()) == [home]

    kill()
    start([])
    for days in [1, 28] {
      pass_days(days)
      expect urls_in(ask_for_list()).is_empty()
    }

    expect get_page(home).text_at("due") == "2027-03-31"
    pass_days(1)
    expect urls_in(ask_for_list()) == [home]
  })
}

test "an owner's pace outlasts a deletion and a restart" with scenarios {
  with_server(() => {
    _ = add_pages([home])
    slow_down("ann.example", 30)
    expect urls_in(ask_for_list()) == [home]
    pass_days(1)
    _ = delete_page(home)
    expect get_page(home).status() == 404
    expect get_site("ann.example").int_at("pages") == 0

    kill()
    start([])
    pass_days(1)
    _ = add_pages([home])
    expect get_page(home).text_at("due") == "2027-03-31"
    for _ in 2..30 {
      expect urls_in(ask_for_list()).is_empty()
      pass_days(1)
    }

    expect urls_in(ask_for_list()) == [home]
  })
}

test "a deleted page that a move brings back waits for its owner's pace as it now stands"
    with scenarios {
  has_asked = each(true, false)
  with_server(() => {
    (anns, bos) = ("https://ann.example/a", "https://bo.example/")
    _ = add_pages([anns, bos])
    expect report("unchanged", urls_in(ask_for_list())).int_at("recorded") == 2
    pass_days(1)
    _ = delete_page(anns)
    pass_days(1)
    if has_asked { slow_down("ann.example", 30) }
    pass_days(1)
    _ = report_move(bos, anns)
    expect get_page(anns).text_at("due") == if has_asked { "2027-03-31" } else { "2027-03-04" }
    expect urls_in(ask_for_list()).has(anns) == not has_asked
  })
}

test "the slowest owner has their way, and none can speed the visits up" with scenarios {
  with_server(() => {
    _ = add_pages([home])
    (ann, bo) = (sign_up("ann"), sign_up("bo"))
    codes = [claim_site(ann, "ann.example"), claim_site(bo, "ann.example")]
    _ = report_proof("ann.example", codes.join("\n"))
    expect ann.put(pace_path, `{"pages_per_day":0}`).status() == 400
    _ = ann.put(pace_path, `{"days_between_visits":5,"pages_per_day":500}`)
    _ = bo.put(pace_path, `{"pages_per_day":2}`)
    site = get_site("ann.example")
    expect site.int_at("pages_per_day") == 2 and site.int_at("days_between_visits") == 5

    _ = bo.put(pace_path, "\{}")
    expect get_site("ann.example").int_at("pages_per_day") == 10
  })
}

test "a site's file decides only its own claims, and a lapse doesn't lose an owner's pace"
    with scenarios {
  with_server(() => {
    _ = add_pages([home, "https://ann.example.net/"])
    ann = sign_up("ann")
    (code, other_code) = (claim_site(ann, "ann.example"), claim_site(ann, "ann.example.net"))
    _ = report_proof("ann.example.net", other_code)
    _ = report_proof("ann.example", code)
    _ = ann.put(pace_path, `{"days_between_visits":30}`)
    expect get_site("ann.example.net").int_at("days_between_visits") == 1

    for (text, days) in [("", 1), (copy code, 30)] {
      _ = report_proof("ann.example", text)
      expect get_site("ann.example").int_at("days_between_visits") == days
      expect ann.get("/claims").json_at("claims.1.is_verified") == "true"
    }
  })
}

// `two_worlds` finds the other routes' arguments by itself.
fn try_clearing_limit(outsiders: [TestClient]) {
  for outsider in outsiders { _ = outsider.delete("/sites/ann.example/limit") }
}

test "other members can't tell what an owner has asked for" with scenarios {
  set_time_limit(5m)
  two_worlds.run(with_server, worlds => {
    _ = add_pages([home])
    (ann, bo) = (sign_up("ann"), sign_up("bo"))
    codes = [claim_site(ann, "ann.example"), claim_site(bo, "ann.example")]
    _ = report_proof("ann.example", codes.join("\n"))
    _ = worlds.secretly(
      owner: ann,
      outsiders: [bo, anonymous()],
      () => ann.put(pace_path, `{"days_between_visits":30}`),
    )
    try_clearing_limit([bo, anonymous()])
  })
}

test "other members can't tell which site someone has claimed" with scenarios {
  set_time_limit(5m)
  two_worlds.run(with_server, worlds => {
    _ = add_pages([home, new_home])
    (ann, bo) = (sign_up("ann"), sign_up("bo"))
    _ = worlds.secretly_either(
      owner: ann,
      outsiders: [bo, anonymous()],
      () => ann.put("/claims/ann.example", ""),
      () => ann.put("/claims/ann.test", ""),
    )
    _ = bo.put(pace_path, "\{}")
    _ = claim_site(bo, "ann.example")
    try_clearing_limit([bo, anonymous()])
  })
}

// A customer is one owner with one site.
fn set_up_customer(name: Str) -> Customer {
  (owner, site) = (sign_up(name), "{name}.example")
  urls = List.filled_by(4, i => "https://{site}/{i}")
  _ = add_pages(urls)
  _ = report_proof(site, claim_site(owner, site))
  _ = owner.put("/claims/{site}/pace", `{"days_between_visits":2,"pages_per_day":3}`)
  _ = set_shares(30, 20, 30)
  _ = ask_for_list()
  _ = report("changed", urls[..1])
  _ = report("failed", urls[1..2])
  _ = report_move(urls[2], urls[3])
  _ = get_page(urls[0])
  _ = keeper().delete("/page?url={urls[3]}")
  Customer {
    people: [owner],
    staff: [keeper()],
    staff_only: [
      "/page",
      "/pages",
      "/reports",
      "/retired",
      "/today",
      "/limits",
      "/shares",
      "/backlog",
      "/sites/*",
      "/proofs/*",
    ],
  }
}

// This tries every route as every kind of caller.
test "owners are kept apart, and away from the keeper's routes" with scenarios {
  set_time_limit(5m)

  // Anyone may claim any site, since a claim allows nothing until it's verified.
  access_test.run(with_server, set_up_customer, [:shared_input("PUT /claims/:host", "host")])
}

// This sends thousands of generated requests, and fails if one breaks a rule in state.stet, causes
// a panic or gets a 500.
test "no sequence of requests breaks a rule" (seed: request_search.Seed) with scenarios {
  request_search.run(with_server, seed, set_up_customer)
}
