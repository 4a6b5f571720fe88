// How a member signs in, claims a site and is verified.
import server/scenarios { anonymous, as_user, becomes_true, TestClient }
import ../main { with_server }
import ./steps {
  add_pages, claim_site, delete_page, get_site, home, keeper, new_home, pace_path, pass_days,
  report, report_move, report_proof, sign_up, sign_up_owner,
}

test "a member who logs out needs their password to get back to their claims" with scenarios {
  with_server(() => {
    _ = add_pages([home])
    ann = sign_up("ann")
    code = claim_site(ann, "ann.example")
    expect ann.post("/logout", "").status() == 204
    expect ann.get("/claims").status() == 401

    expect anonymous().post("/login", "name=ann&password=wrong+password", :form).status() == 401
    login = anonymous().post("/login", "name=ann&password=ann+password", :form)
    claims = as_user("ann").with_login(login).get("/claims")
    expect claims.int_at("claims.size") == 1 and claims.text_at("claims.0.code") == code
  })
}

test "a member is an owner while the site shows their code" with scenarios {
  with_server(() => {
    _ = add_pages([home, new_home])
    (ann, bo) = (sign_up("ann"), sign_up("bo"))
    (anns, bos) = (claim_site(ann, "ann.example"), claim_site(bo, "ann.example"))
    expect anns != bos and claim_site(ann, "ANN.example") == anns
    expect ann.put("/claims/unknown.example", "").status() == 404

    proofs = keeper().get("/proofs")
    expect proofs.text_at("proofs.0.url") == "https://ann.example/.well-known/freshness-keeper.txt"
    expect not proofs.contains(anns)

    // A code works only on its own site, and on a line of its own.
    _ = claim_site(ann, "ann.test")
    expect report_proof("ann.test", anns).int_at("verified_owners") == 0
    file = "\u{feff} {anns}\r\nnot {bos}"
    expect report_proof("ann.example", file).int_at("verified_owners") == 1
    expect ann.get("/claims").json_at("claims.0.is_verified") == "true"
    expect bo.get("/claims").json_at("claims.0.is_verified") == "false"

    expect report_proof("ann.example", bos).int_at("verified_owners") == 1
    expect ann.get("/claims").json_at("claims.0.is_verified") == "false"
    expect bo.delete("/claims/ann.example").status() == 204
    expect ann.delete("/me").status() == 204
    expect becomes_true(1m, () => keeper().get("/proofs").int_at("proofs.size") == 0)
  })
}

test "a site's file decides only its own claims, and a lapse doesn't lose an owner's pace"
    with scenarios {
  with_server(() => {
    _ = add_pages([home, "https://ann.example.net/"])
    ann = sign_up("ann")
    (code, other_code) = (claim_site(ann, "ann.example"), claim_site(ann, "ann.example.net"))
    _ = report_proof("ann.example.net", other_code)
    _ = report_proof("ann.example", code)
    _ = ann.put(pace_path, `{"days_between_visits":30}`)
    expect get_site("ann.example.net").int_at("days_between_visits") == 1

    for (text, days) in [("", 1), (copy code, 30)] {
      _ = report_proof("ann.example", text)
      expect get_site("ann.example").int_at("days_between_visits") == days
      expect ann.get("/claims").json_at("claims.1.is_verified") == "true"
    }
  })
}

test "the crawler is sent to a site's file once, however many members claim the site"
    with scenarios {
  with_server(() => {
    _ = add_pages([home])
    for name in ["ann", "bo", "cy"] { _ = claim_site(sign_up(name), "ann.example") }
    expect keeper().get("/proofs").int_at("proofs.size") == 1
  })
}

// Returns each site in the parts of `GET /proofs`, and whether it's called verified.
fn files_to_read(limit: Int) -> List<(Text, Bool)> {
  var files = List<(Text, Bool)>(), from = ""
  loop {
    part = keeper().get("/proofs?limit={limit}&from={from}")
    for i in 0..part.int_at("proofs.size") {
      files.push(
        (part.text_at("proofs.{i}.site"), part.json_at("proofs.{i}.is_verified") == "true")
      )
    }

    if part.json_at("next") == "null" { return files }
    from = part.text_at("next")
  }
}

type Claiming = absent | waiting | verified

test "the parts of the crawler's list of files have each claimed site once" (
  claims: [[Claiming; 3]; 3],
) with scenarios {
  with_server(() => {
    sites = ["a.example", "a.example.net", "b.example"]
    _ = add_pages(sites.map(site => "https://{site}/"))
    members = ["ann", "bo", "cy"].map(name => sign_up(name))
    var expected = List<(Text, Bool)>()
    for i, site in sites {
      var file = ""
      for j, claiming in claims[i] {
        if claiming is :absent { continue }
        code = claim_site(members[j], site)
        if claiming is :verified { file.add("{code}\n") }
      }

      _ = report_proof(site, file)
      if claims[i] != [:absent; 3] { expected.push((site, not claims[i].has(:waiting))) }
    }

    for limit in [1, 2, 1_000] { expect files_to_read(limit) == expected }
  })
}

// Expects this scheme wherever the address of the site's file is shown. The owner has one claim.
fn expect_file_at(scheme: Str, site: Str, owner: TestClient) {
  url = "{scheme}://{site}/.well-known/freshness-keeper.txt"
  expect keeper().get("/proofs").text_at("proofs.0.url") == url
  claims = owner.get("/claims")
  expect claims.text_at("claims.0.publish_at") == url
  expect claims.json_at("claims.0.is_verified") == "true"
  expect owner.put("/claims/{site}", "").text_at("publish_at") == url
  expect owner.put("/claims/{site}/pace", "\{}").text_at("publish_at") == url
}

test "a site's file is at http while all its pages are, and its owner stays verified"
    with scenarios {
  with_server(() => {
    urls: List<Text> = ["http://old.example/", "http://old.example/a"]
    _ = add_pages(urls)
    ann = sign_up_owner("ann", "old.example")
    expect_file_at("http", "old.example", ann)
    _ = add_pages(["https://old.example/b"])
    expect_file_at("https", "old.example", ann)
    _ = report_move("https://old.example/b", urls[1])
    expect_file_at("http", "old.example", ann)
    for url in urls { _ = delete_page(url) }
    expect_file_at("https", "old.example", ann)
  })
}

type Fate = absent | live | doubtful | expired | moved | deleted | revived

test "a site's file is at http exactly when it has pages that aren't retired, and all of them are" (
  fates: [Fate; 4],
) with scenarios {
  with_server(() => {
    urls = [
      "http://a.example/", "http://a.example:81/", "https://a.example/", "https://a.example:80/",
    ]
    _ = add_pages(["http://a.example.net/", "https://b.a.example/", "http://a.example/witness"])
    for i, url in urls {
      if fates[i] is not :absent { _ = add_pages([url]) }
    }

    for round in 0..5 {
      _ = report("unchanged", ["http://a.example/witness"])
      for i, url in urls {
        if fates[i] is :expired or (fates[i] is :doubtful and round < 2) {
          _ = report("failed", [url])
        }
      }

      pass_days(8)
    }

    _ = delete_page("http://a.example/witness")
    for i, url in urls {
      if fates[i] is :moved | :revived { _ = report_move(url, "gemini://a.example/") }
      if fates[i] is :revived { _ = report("changed", [url]) }
      if fates[i] is :deleted { _ = delete_page(url) }
    }

    ann = sign_up_owner("ann", "a.example")
    is_shown = fates.map(fate => fate is :live | :doubtful | :revived)
    is_http = is_shown[..2].has(true) and not is_shown[2..].has(true)
    expect_file_at(if is_http { "http" } else { "https" }, "a.example", ann)
  })
}
