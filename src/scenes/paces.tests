// The slower visits that an owner asks for.
import server/scenarios { kill, start }
import ../main { with_server }
import ./steps {
  add_pages, ask_for_list, claim_site, delete_page, get_page, get_site, home, lost, pace_path,
  pass_days, report, report_move, report_proof, sign_up, sign_up_owner, slow_down, urls_in,
}

test "an owner slows the visits, for as long as they're verified" with scenarios {
  with_server(() => {
    _ = add_pages([home, lost])
    (ann, slow) = (sign_up("ann"), `{"days_between_visits":30,"pages_per_day":1}`)
    expect ann.put(pace_path, slow).status() == 404
    code = claim_site(ann, "ann.example")
    expect ann.put(pace_path, slow).status() == 403
    expect urls_in(ask_for_list()) == [home, lost]

    _ = report_proof("ann.example", code)
    expect ann.put(pace_path, slow).status() == 200
    expect urls_in(ask_for_list()) == [home]
    _ = report("changed", [home])
    expect get_page(home).text_at("due") == "2027-03-31"
    expect get_page(home).int_at("interval_days") == 3

    // Neither a retry nor a witness may come sooner.
    pass_days(1)
    _ = report("failed", [lost])
    pass_days(20)
    expect urls_in(ask_for_list()).is_empty()

    _ = report_proof("ann.example", "")
    expect urls_in(ask_for_list()) == [home, lost]
  })
}

test "the slowest owner has their way, and none can speed the visits up" with scenarios {
  with_server(() => {
    _ = add_pages([home])
    (ann, bo) = (sign_up("ann"), sign_up("bo"))
    codes = [claim_site(ann, "ann.example"), claim_site(bo, "ann.example")]
    _ = report_proof("ann.example", codes.join("\n"))
    expect ann.put(pace_path, `{"pages_per_day":0}`).status() == 400
    _ = ann.put(pace_path, `{"days_between_visits":5,"pages_per_day":500}`)
    _ = bo.put(pace_path, `{"pages_per_day":2}`)
    site = get_site("ann.example")
    expect site.int_at("pages_per_day") == 2 and site.int_at("days_between_visits") == 5

    _ = bo.put(pace_path, "\{}")
    expect get_site("ann.example").int_at("pages_per_day") == 10
  })
}

test "an owner's pace is kept when a visit's report is lost or refused" with scenarios {
  is_refused = each(true, false)
  with_server(() => {
    _ = add_pages([home])
    ann = sign_up_owner("ann", "ann.example")
    _ = ann.put(pace_path, `{"days_between_visits":30}`)
    expect urls_in(ask_for_list()) == [home]
    if is_refused {
      expect report_move(home, "mailto:ann@ann.example").int_at("recorded") == 0
    }

    // It's still to visit today.
    expect urls_in(ask_for_list()) == [home]

    kill()
    start([])
    for days in [1, 28] {
      pass_days(days)
      expect urls_in(ask_for_list()).is_empty()
    }

    expect get_page(home).text_at("due") == "2027-03-31"
    pass_days(1)
    expect urls_in(ask_for_list()) == [home]
  })
}

test "an owner's pace outlasts a deletion and a restart" with scenarios {
  with_server(() => {
    _ = add_pages([home])
    slow_down("ann.example", 30)
    expect urls_in(ask_for_list()) == [home]
    pass_days(1)
    _ = delete_page(home)
    expect get_page(home).status() == 404
    expect get_site("ann.example").int_at("pages") == 0

    kill()
    start([])
    pass_days(1)
    _ = add_pages([home])
    expect get_page(home).text_at("due") == "2027-03-31"
    for _ in 2..30 {
      expect urls_in(ask_for_list()).is_empty()
      pass_days(1)
    }

    expect urls_in(ask_for_list()) == [home]
  })
}

test "a deleted page that a move brings back waits for its owner's pace as it now stands"
    with scenarios {
  has_asked = each(true, false)
  with_server(() => {
    (anns, bos) = ("https://ann.example/a", "https://bo.example/")
    _ = add_pages([anns, bos])
    expect report("unchanged", urls_in(ask_for_list())).int_at("recorded") == 2
    pass_days(1)
    _ = delete_page(anns)
    pass_days(1)
    if has_asked { slow_down("ann.example", 30) }
    pass_days(1)
    _ = report_move(bos, anns)
    expect get_page(anns).text_at("due") == if has_asked { "2027-03-31" } else { "2027-03-04" }
    expect urls_in(ask_for_list()).has(anns) == not has_asked
  })
}
