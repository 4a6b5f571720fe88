// What `GET /backlog` shows.
import server/scenarios
import ../kind { Kind }
import ../main { with_server }
import ./falling_behind { fall_behind, fall_behind_with_a_sleeping_site, lose_a_page_behind }
import ./steps {
  add_and_report, ask_for_list, get_backlog, home, pass_days, report_move, set_limits, set_shares,
  slow_down,
}

// These are the kinds' queues after `fall_behind`.
const queues_when_behind = `"retry":{"waiting":2,"oldest_due":"2027-03-12"},`
  + `"new":{"waiting":3,"oldest_due":"2027-03-13"},`
  + `"changing":{"waiting":2,"oldest_due":"2027-03-11"},`
  + `"routine":{"waiting":10,"oldest_due":"2027-03-08"}`

test "the backlog shows what's waiting, by kind and by site, until it's listed" with scenarios {
  with_server(() => {
    fall_behind()
    sites = "c0 c1 f0 f1 n0 n1 n2 r0 r1 r2".words()
      .map(name => "\{\"site\":\"{name}.example\",\"waiting\":1}")
    expect get_backlog().body
      == `{"date":"2027-03-13",`
        + queues_when_behind
        + `,"sleeping_sites":0,"most_waiting":[`
        + sites.join(",")
        + `],"visits_per_day":2.81}`

    _ = set_limits(10, 10)
    _ = set_shares(30, 20, 30)
    _ = ask_for_list()
    after = get_backlog()
    for kind in ["retry", "changing"] {
      expect after.json_at(kind) == `{"waiting":0,"oldest_due":null}`
    }

    expect after.json_at("new") == `{"waiting":1,"oldest_due":"2027-03-13"}`
    expect after.json_at("routine") == `{"waiting":6,"oldest_due":"2027-03-08"}`
    expect after.json_at("visits_per_day") == "2.81"
  })
}

test "a sleeping site's pages aren't waiting, but they count toward the visits" with scenarios {
  with_server(() => {
    fall_behind_with_a_sleeping_site()
    reply = get_backlog()
    expect reply.body.contains(queues_when_behind) and reply.int_at("sleeping_sites") == 1
    expect reply.json_at("visits_per_day") == "3.52"
  })
}

test "the backlog counts all of a site's pages, whatever its limit" with scenarios {
  with_server(() => {
    lose_a_page_behind(20)
    expect get_backlog().json_at("most_waiting") == `[{"site":"big.example","waiting":21}]`
  })
}

test "the backlog follows an owner's pace, and a retired page needs no visits" with scenarios {
  with_server(() => {
    add_and_report("changed", [home])
    slow_down("ann.example", 30)
    pass_days(10)
    reply = get_backlog()
    expect Kind.all.all(kind => reply.int_at("{kind.name}.waiting") == 0)
    expect reply.json_at("most_waiting") == "[]" and reply.json_at("visits_per_day") == "0.03"

    pass_days(20)
    expect get_backlog().int_at("changing.waiting") == 1
    _ = report_move(home, "gemini://ann.example/")
    expect get_backlog().json_at("visits_per_day") == "0.00"
    pass_days(60)
    expect get_backlog().int_at("routine.waiting") == 1
  })
}
