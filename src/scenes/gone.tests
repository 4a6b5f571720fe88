// Pages that are reported `gone`.
import server/scenarios { kill, start }
import ../main { with_server }
import ./steps {
  add_and_report, add_pages, ask_for_list, due_day, get_page, get_site, go_to_day, home, keeper,
  kinds_in, new_home, pass_days, record_of, report, report_move, retired, set_shares,
}

const front = "https://ann.example/home"
const post = "https://ann.example/post"

fn report_post(outcome: Str, days: [Int]) {
  for day in days {
    go_to_day(day)
    expect report(outcome, [post]).int_at("recorded") == 1
  }
}

test "`gone` takes only the address of a known page" with scenarios {
  with_server(() => {
    expect report("gone", [post]).text_at("refused.0.reason") == "unknown_page"
    _ = add_pages([post])
    batch =
      `{"reports":[{"url":"https://ann.example/post","outcome":"gone","to":"https://bo.example/"}]}`
    expect keeper().post("/reports", batch).status() == 400
    expect record_of(post) == ("live", 0, 0)
  })
}

test "`gone` is ignored after another report on the page that day" with scenarios {
  with_server(() => {
    (a, b) = ("{home}a", "{home}b")
    _ = add_pages([a, b])
    batch = `{"reports":[{"url":"https://ann.example/a","outcome":"failed"},`
      + `{"url":"https://ann.example/a","outcome":"gone"}]}`
    expect keeper().post("/reports", batch).int_at("recorded") == 2
    expect record_of(a) == ("live", 1, 0)
      and get_site("ann.example").json_at("last_answer") == "null"
    expect get_page(a).json_at("gone_since") == "null"

    pass_days(1)
    _ = report("unchanged", [b])
    _ = report("gone", [b])
    expect record_of(b) == ("live", 0, 0) and get_page(b).json_at("gone_since") == "null"
  })
}

test "a page that's gone wakes its site, and makes that day's failures strikes" with scenarios {
  with_server(() => {
    (a, b, c) = ("{home}a", "{home}b", "{home}c")
    add_and_report("failed", [a, b, c])
    expect get_site("ann.example").text_at("condition") == "asleep"

    pass_days(1)
    _ = report("failed", [a])
    _ = report("gone", [b])
    expect get_site("ann.example").text_at("condition") == "awake"
    expect get_site("ann.example").text_at("last_answer") == "2027-03-02"
    expect record_of(a) == ("live", 2, 1) and record_of(b) == ("live", 2, 1)
    expect record_of(c) == ("live", 1, 0)
  })
}

test "a `gone` wakes a vanished site before the page's retry is set" with scenarios {
  with_server(() => {
    _ = add_pages([post])
    report_post("failed", [0, 30, 60, 90, 120, 150])
    for (day, outcome, condition, due) in [
      (180, "failed", "vanished", 188),
      (188, "gone", "awake", 204),
      (204, "failed", "vanished", 212),
    ] {
      report_post(outcome, [day])
      expect get_site("ann.example").text_at("condition") == condition and due_day(post) == due
      expect get_page(post).text_at("standing") == "doubtful"
    }
  })
}

test "a moved page that's gone stays moved, and its site has answered" with scenarios {
  with_server(() => {
    url = "{home}old"
    _ = add_pages([url])
    _ = report_move(url, "https://bo.example/")
    pass_days(60)
    _ = report("gone", [url])
    page = get_page(url)
    expect record_of(url) == ("moved", 0, 0) and page.text_at("moved_to") == "https://bo.example/"
    expect page.json_at("gone_since") == "null"
    expect page.text_at("due") == "2027-06-29"
      and get_site("ann.example").text_at("last_answer") == "2027-04-30"
  })
}

test "`gone_since` is the first `gone` since the page last answered" with scenarios {
  answer = each("changed", "unchanged", "moved")
  with_server(() => {
    add_and_report("failed", [post])
    expect get_page(post).json_at("gone_since") == "null"
    for outcome in ["gone", "gone", "failed"] {
      pass_days(1)
      _ = report(outcome, [post])
      expect get_page(post).text_at("gone_since") == "2027-03-02"
    }

    _ = if answer == "moved" { report_move(post, new_home) } else { report(answer, [post]) }
    expect get_page(post).json_at("gone_since") == "null"
    if answer == "moved" { expect get_page(new_home).json_at("gone_since") == "null" }
  })
}

test "a page that stays gone expires in about two weeks, and comes back if it answers"
    with scenarios {
  with_server(() => {
    add_and_report("unchanged", [front])
    add_and_report("gone", [post])
    expect record_of(post) == ("live", 1, 1) and get_page(post).json_at("last_answer") == "null"
    expect get_page(post).text_at("gone_since") == "2027-03-01"

    for day in [1, 3, 7] {
      go_to_day(day)
      if day < 7 { expect kinds_in(ask_for_list()) == "ann/post:retry" }
      _ = report("gone", [post])
      expect get_page(post).text_at("standing") == "doubtful" and retired().is_empty()
      expect get_page(post).text_at("since") == "2027-03-02"
    }

    expect get_page(post).text_at("due") == "2027-03-16"
    for (day, due) in [(15, "2027-05-15"), (75, "2027-07-14")] {
      report_post("gone", [day])
      expect record_of(post) == ("expired", 5, 5) and retired() == [post]
      expect get_page(post).text_at("since") == "2027-03-16"
        and get_page(post).text_at("due") == due
    }

    report_post("changed", [135])
    expect record_of(post) == ("live", 0, 0) and retired().is_empty()
    expect get_page(post).json_at("gone_since") == "null"
  })
}

test "a page that's gone expires on the fourteenth day, even across a restart" with scenarios {
  with_server(() => {
    _ = add_pages([post])
    report_post("gone", [0, 1, 3, 7, 13])
    expect record_of(post) == ("doubtful", 5, 5)

    kill()
    start([])
    report_post("gone", [14])
    expect record_of(post) == ("expired", 6, 6)
    expect get_page(post).text_at("gone_since") == "2027-03-01"
  })
}

test "an answer starts the two weeks again" with scenarios {
  with_server(() => {
    _ = add_pages([post])
    report_post("gone", [0, 1, 3, 7])
    report_post("unchanged", [10])
    report_post("gone", [11, 12, 14, 18, 24])
    expect record_of(post) == ("doubtful", 5, 5)
    expect get_page(post).text_at("gone_since") == "2027-03-12"
    report_post("gone", [25])
    expect record_of(post) == ("expired", 6, 6)
  })
}

test "the two weeks begin and end with a `gone`, and not with any failure" with scenarios {
  with_server(() => {
    _ = add_pages([front, post])
    for day in [0, 1, 3, 7] {
      report_post("failed", [day])
      _ = report("unchanged", [front])
    }

    report_post("gone", [8, 15])
    report_post("failed", [22])
    expect record_of(post) == ("doubtful", 7, 6)
    expect get_page(post).text_at("gone_since") == "2027-03-09"
    report_post("gone", [23])
    expect record_of(post) == ("expired", 8, 7)
  })
}

// The last two leave a site's open part just one page, so that any witness comes in a later step.
fn try_each_set_of_shares() {
  (retry, new) = each((0, 0), (30, 30), (90, 0), (0, 90))
  expect set_shares(retry, new, 0).status() == 200
}

test "a page that's gone brings no witness, but its site's other failing pages do" with scenarios {
  has_slow_page = each(false, true)
  with_server(() => {
    try_each_set_of_shares()
    add_and_report("unchanged", [front])
    add_and_report("gone", [post])
    if has_slow_page { add_and_report("failed", ["{home}slow"]) }
    pass_days(1)
    expect kinds_in(ask_for_list())
      == if has_slow_page {
        "ann/post:retry ann/slow:retry ann/home:retry"
      } else {
        "ann/post:retry"
      }
  })
}

test "a page that fails after it was gone brings a witness again" with scenarios {
  with_server(() => {
    try_each_set_of_shares()
    add_and_report("unchanged", [front])
    add_and_report("gone", [post])
    pass_days(1)
    _ = report("failed", [post])
    pass_days(2)
    expect kinds_in(ask_for_list()) == "ann/home:retry ann/post:retry"
  })
}
