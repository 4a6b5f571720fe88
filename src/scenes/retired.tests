// The list of retired pages, and their rechecks.
import server/scenarios
import ../main { with_server }
import ./steps {
  add_pages, due_day, go_to_day, home, keeper, lost, new_home, pass_days, record_of, report,
  report_move, retired, urls_in,
}

test "the retired pages come in parts" with scenarios {
  with_server(() => {
    _ = add_pages([home, lost])
    for url in [lost, home] { _ = report_move(url, new_home) }
    first = keeper().get("/retired?limit=1")
    second = keeper().get("/retired?limit=1&from={first.text_at("next")}")
    expect urls_in(first) == [home] and urls_in(second) == [lost]
    expect second.json_at("next") == "null"
  })
}

test "the parts of the retired list have each expired or moved page once, and no others"
    with scenarios {
  limit = each(1, 2, 1_000)
  with_server(() => {
    (doubtful, back, deleted) = ("{home}doubtful", "{home}back", "{home}deleted")
    (first_moved, last_moved) = ("{home}a", "{home}z")
    _ = add_pages([home, lost, doubtful, back, deleted, first_moved, last_moved])
    for round in 0..5 {
      _ = report("unchanged", [home])
      _ = report(
        "failed",
        if round < 4 { [lost, back, deleted, doubtful] } else { [lost, back, deleted] },
      )
      pass_days(8)
    }

    for url in [last_moved, first_moved] { _ = report_move(url, new_home) }
    expect retired() == [first_moved, back, deleted, lost, last_moved]
    _ = report("unchanged", [back])
    _ = keeper().delete("/page?url={deleted}")

    var part = keeper().get("/retired?limit={limit}"), urls = urls_in(part)
    while part.json_at("next") != "null" {
      part = keeper().get("/retired?limit={limit}&from={part.text_at("next")}")
      urls.append(urls_in(part))
    }

    expect urls == [first_moved, lost, last_moved]
  })
}

test "a failure uses up a retired page's extra visit" with scenarios {
  with_server(() => {
    url = "{home}old"
    _ = add_pages([url])
    _ = report_move(url, "{home}new")
    go_to_day(60)
    _ = report("failed", [url])
    expect due_day(url) == 120

    go_to_day(100)
    _ = add_pages([url])
    expect due_day(url) == 100
    _ = report("failed", [url])
    expect record_of(url) == ("moved", 0, 0) and due_day(url) == 200
  })
}
