// The daily list and its limits, through crashes, deletions and a clock that's set back.
import tasks
import server/scenarios { kill, start }
import ../main { with_server }
import ./steps {
  add_pages, ask_for_list, delete_page, get_page, get_site, go_to_day, home, keeper, kinds_in, lost,
  pass_days, report, set_limits, urls_in,
}

test "a site has the usual limit unless it's given its own" with scenarios {
  with_server(() => {
    _ = add_pages([home])
    expect keeper().get("/limits").body == `{"daily_budget":200,"site_limit":10}`
    expect set_limits(-1, 5).status() == 400 and set_limits(50, 1_001).status() == 400
    expect set_limits(50, 5).status() == 200
    expect get_site("ann.example").int_at("pages_per_day") == 5

    path = "/sites/ann.example/limit"
    expect keeper().put(path, `{"pages_per_day":20}`).int_at("pages_per_day") == 20
    expect keeper().delete(path).int_at("pages_per_day") == 5
    expect keeper().put("/sites/bo.example/limit", `{"pages_per_day":20}`).status() == 404
  })
}

test "a day's list outlasts a crash, and the next day has a new one" with scenarios {
  with_server(() => {
    _ = set_limits(1, 1)
    _ = add_pages([home, lost])
    expect ask_for_list().body
      == `{"date":"2027-03-01","daily_budget":1,"handed_out":1,`
        + `"pages":[{"url":"https://ann.example/","site":"ann.example","kind":"new"}]}`
    _ = report("unchanged", [home])

    kill()
    start([])
    expect urls_in(ask_for_list()).is_empty()
    pass_days(1)
    expect urls_in(ask_for_list()) == [lost]
  })
}

test "whatever fails, crawlers that work at once get no more than the budget between them"
    with scenarios {
  with_server(() => {
    _ = set_limits(2, 2)
    _ = add_pages(List.filled_by(6, i => "https://site{i}.example/"))
    lists = simulate(() => tasks.map_index(3, _ => {
      reply = ask_for_list()
      urls = if reply.end is :status(200) { urls_in(reply) } else { [] }
      _ = report("unchanged", urls)
      urls
    }))

    expect Set.of(lists.flat_map(urls => urls) + urls_in(ask_for_list())).size == 2
  })
}

test "an answer makes up for a listing that got no report" with scenarios {
  with_server(() => {
    (a, b, dead) = ("{home}a", "{home}b", "{home}dead")
    _ = add_pages([a, b, dead])
    _ = ask_for_list()
    _ = report("unchanged", [b])

    go_to_day(1)
    _ = ask_for_list()
    _ = report("unchanged", [a])
    _ = report("failed", [dead])

    go_to_day(2)
    expect kinds_in(ask_for_list()) == "ann/dead:retry ann/a:retry"
  })
}

test "two sleeping sites' probes are put off on different days" with scenarios {
  with_server(() => {
    var days_listed = Map<Text, List<Int>>()  // by site, with a day for each page
    for day in 0..=50 {
      go_to_day(day)
      if day == 0 {
        _ = add_pages(List.filled_by(3, i => "https://ann.example/p{i}"))
      }

      if day == 2 {
        _ = add_pages(List.filled_by(3, i => "https://bo.example/p{i}"))
      }

      list = ask_for_list()
      for i in 0..list.int_at("pages.size") {
        days_listed.get_or_insert(list.text_at("pages.{i}.site"), []).push(day)
      }

      _ = report("failed", urls_in(list))
    }

    expect days_listed.get("ann.example") == [0, 0, 0, 1, 3, 6, 10, 15, 21, 27, 33, 39, 46]
    expect days_listed.get("bo.example") == [2, 2, 2, 3, 5, 9, 13, 18, 24, 30, 37, 43, 49]
  })
}

test "a place keeps its kind all day, through reports, deletion and a restart" with scenarios {
  with_server(() => {
    urls = List.filled_by(4, i => "{home}{i}")
    _ = add_pages(urls)
    _ = report("changed", urls[..1])
    pass_days(3)
    expect ask_for_list().text_at("pages.3.kind") == "changing"

    // The page is now new, and its site is asleep.
    _ = delete_page(urls[0])
    _ = add_pages(urls[..1])
    _ = report("failed", urls[1..])
    kill()
    start([])
    list = ask_for_list()
    expect urls_in(list) == urls[..1] and list.text_at("pages.0.kind") == "changing"
  })
}

test "a page that's reported on, deleted and added again waits for the next day" with scenarios {
  with_server(() => {
    _ = set_limits(1, 10)
    _ = add_pages([home])
    expect urls_in(ask_for_list()) == [home]
    _ = report("unchanged", [home])
    _ = delete_page(home)
    expect add_pages([home]).int_at("added") == 1

    list = ask_for_list()
    expect urls_in(list).is_empty() and list.int_at("handed_out") == 1
    page = get_page(home)
    expect page.text_at("standing") == "live" and page.int_at("interval_days") == 7
    expect page.json_at("last_answer") == "null" and page.text_at("due") == "2027-03-02"
    pass_days(1)
    expect urls_in(ask_for_list()) == [home]
  })
}

test "a listed page that's deleted and added again gets back its one place" with scenarios {
  with_server(() => {
    _ = add_pages([home])
    expect urls_in(ask_for_list()) == [home]
    _ = delete_page(home)
    expect urls_in(ask_for_list()).is_empty()
    _ = add_pages([home])
    list = ask_for_list()
    expect urls_in(list) == [home] and list.int_at("handed_out") == 1
  })
}

test "a day whose list was dropped gets no new one if the clock is set back to it" with scenarios {
  with_server(() => {
    _ = set_limits(2, 2)
    _ = add_pages(List.filled_by(8, i => "https://site{i}.example/"))
    expect report("unchanged", urls_in(ask_for_list())).int_at("recorded") == 2
    pass_days(2)
    expect report("unchanged", urls_in(ask_for_list())).int_at("recorded") == 2

    kill()
    start([])
    pass_days(-2)
    expect ask_for_list().body == `{"date":"2027-03-01","daily_budget":2,"handed_out":2,"pages":[]}`

    // The day that the clock skipped still has all of its room.
    pass_days(1)
    expect urls_in(ask_for_list()).size == 2
  })
}

test "a report after the clock is set back doesn't undo one from a later day" with scenarios {
  with_server(() => {
    _ = add_pages([home])
    pass_days(1)
    expect urls_in(ask_for_list()) == [home]
    _ = report("unchanged", [home])
    pass_days(-1)
    _ = report("unchanged", [home])
    pass_days(1)
    expect urls_in(ask_for_list()).is_empty()
  })
}
