// Pages that have moved.
import server/scenarios
import ../main { with_server }
import ./steps {
  add_pages, ask_for_list, get_page, get_site, home, keeper, new_home, pass_days, report,
  report_move, retired, urls_in,
}

test "a moved page is retired, and its new address takes over its interval" with scenarios {
  with_server(() => {
    _ = add_pages([home])
    _ = report("changed", [home])
    expect report_move(home, "https://ANN.test").int_at("recorded") == 1
    expect retired() == [home] and keeper().get("/retired").text_at("pages.0.moved_to") == new_home
    expect get_page(new_home).int_at("interval_days") == 3
    expect get_page(new_home).text_at("due") == "2027-03-01"
  })
}

test "a move to a known page leaves that page alone" with scenarios {
  with_server(() => {
    _ = add_pages([home, new_home])
    _ = report("changed", [new_home])
    before = get_page(new_home).body
    _ = report_move(home, new_home)
    expect get_page(new_home).body == before
  })
}

test "a move to nowhere, or to the same page, is refused" with scenarios {
  to = each(
    "nonsense",
    "https://ann.example/#top",
    "gemini://",
    "/new",
    "mailto:ann@ann.example",
    "javascript://ann.example/x",
  )
  with_server(() => {
    _ = add_pages([home])
    before = get_page(home).body
    expect report_move(home, to).text_at("refused.0.reason") == "bad_target"
    expect get_page(home).body == before
  })
}

test "a page that moves off the web is retired and rechecked, and its target isn't added"
    with scenarios {
  with_server(() => {
    _ = add_pages([home])
    expect report_move(home, "Gemini://capsule.example/Home").int_at("recorded") == 1
    list = keeper().get("/retired")
    expect urls_in(list) == [home] and list.text_at("pages.0.standing") == "moved"
    expect list.text_at("pages.0.moved_to") == "Gemini://capsule.example/Home"
    expect get_site("ann.example").text_at("last_answer") == "2027-03-01"
    expect get_site("capsule.example").status() == 404

    for day in 1..=60 {
      pass_days(1)
      expect urls_in(ask_for_list()) == if day == 60 { [home] } else { [] }
    }

    _ = report("unchanged", [home])
    expect get_page(home).text_at("standing") == "live" and retired().is_empty()
  })
}

test "a page that moves back is visited again, and a loop of moves comes to rest" with scenarios {
  is_loop = each(true, false)
  with_server(() => {
    _ = add_pages([home])
    _ = report_move(home, new_home)
    pass_days(1)
    _ = report_move(new_home, home)
    expect get_page(home).text_at("due") == "2027-03-02"

    if is_loop {
      _ = report_move(home, new_home)
      expect [home, new_home].all(url => get_page(url).text_at("due") == "2027-05-01")
    } else {
      _ = report("unchanged", [home])
      expect retired() == [new_home]
    }
  })
}
