// What `changed`, `unchanged` and `failed` do to a page and its site.
import tasks
import server/scenarios
import ../main { with_server }
import ./steps { add_pages, get_page, get_site, home, keeper, lost, pass_days, report, retired }

test "reports set a page's interval and its next visit" with scenarios {
  with_server(() => {
    _ = add_pages([home])
    expect get_page(home).text_at("due") == "2027-03-01"
    expect report("unchanged", [home]).int_at("recorded") == 1
    expect get_page(home).text_at("due") == "2027-03-08"

    pass_days(7)
    _ = report("unchanged", [home])
    expect get_page(home).int_at("interval_days") == 11

    pass_days(11)
    _ = report("changed", [home])
    _ = add_pages([home])  // Adding it again loses nothing.
    expect get_page(home).int_at("interval_days") == 5
    expect get_page(home).text_at("due") == "2027-03-24"
  })
}

test "a report on a bad or unknown address is refused, and the rest are kept" with scenarios {
  with_server(() => {
    _ = add_pages([home])
    reply = report("changed", ["nonsense", "https://bo.example/", home])
    expect reply.int_at("recorded") == 1 and get_page(home).int_at("interval_days") == 3
    expect reply.text_at("refused.0.reason") == "bad_url"
    expect reply.text_at("refused.1.reason") == "unknown_page"
    expect report("exploded", [home]).status() == 400
  })
}

test "three failures with no answer are an outage, which any answer ends" with scenarios {
  with_server(() => {
    urls = List.filled_by(3, i => "{home}{i}")
    _ = add_pages(urls)
    _ = report("failed", [urls[0], urls[0], urls[1]])
    expect get_site("ann.example").text_at("condition") == "awake"
    _ = report("failed", [urls[2]])
    expect get_site("Ann.Example").text_at("condition") == "asleep"
    expect get_page(urls[0]).int_at("failed_days") == 1

    pass_days(1)
    _ = report("unchanged", [urls[1]])
    expect get_site("ann.example").text_at("condition") == "awake"
    expect get_site("ann.example").int_at("pages") == 3
    expect get_site("bo.example").status() == 404
  })
}

test "changing a site's limit, or adding a page to it, doesn't end its outage" with scenarios {
  with_server(() => {
    urls = List.filled_by(3, i => "{home}{i}")
    _ = add_pages(urls)
    _ = report("failed", urls)
    reply = keeper().put("/sites/ann.example/limit", `{"pages_per_day":2}`)
    expect reply.text_at("condition") == "asleep"

    _ = add_pages([home])
    site = get_site("ann.example")
    expect site.text_at("condition") == "asleep" and site.int_at("pages_per_day") == 2
  })
}

test "a missing page becomes doubtful and then expires, whichever report comes first"
    with scenarios {
  is_failure_first = each(true, false)
  with_server(() => {
    _ = add_pages([home, lost])
    for standing in ["live", "doubtful", "doubtful", "doubtful", "expired"] {
      if is_failure_first { _ = report("failed", [lost]) }
      _ = report("unchanged", [home])
      if not is_failure_first { _ = report("failed", [lost]) }
      expect get_page(lost).text_at("standing") == standing
      expect retired().has(lost) == (standing == "expired")
      pass_days(8)
    }

    _ = add_pages([lost])
    expect get_page(lost).text_at("standing") == "expired"
    expect get_page(lost).text_at("due") == "2027-04-10"
    _ = report("changed", [lost])
    expect get_page(lost).text_at("standing") == "live" and retired().is_empty()
  })
}

test "a doubtful page doesn't expire while nobody checks it" with scenarios {
  with_server(() => {
    _ = add_pages([home, lost])
    for day in 0..10 {
      _ = report("unchanged", [home])
      if day < 4 { _ = report("failed", [lost]) }
      pass_days(100)
    }

    expect get_page(lost).text_at("standing") == "doubtful"
  })
}

test "whatever fails, an acknowledged report is kept, and its retries count once" with scenarios {
  with_server(() => {
    _ = add_pages([home, lost])
    replies = simulate(() => tasks.map_index(2, _ => {
      _ = report("failed", [lost])
      report("changed", [home])
    }))

    if replies.any(reply => reply.end is :status(200)) {
      expect get_page(home).int_at("interval_days") == 3
    }

    _ = report("failed", [lost])
    _ = report("changed", [home])
    expect get_page(home).int_at("interval_days") == 3
    expect get_page(lost).int_at("failed_days") == 1 and get_page(lost).int_at("strikes") == 1
  })
}
