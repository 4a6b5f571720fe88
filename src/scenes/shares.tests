// Setting the shares, and the lists that they give.
import tasks
import server/scenarios { kill, start }
import ../calendar
import ../main { with_server }
import ./falling_behind {
  fall_behind, fall_behind_with_a_sleeping_site, front_pages, lose_a_page_behind,
}
import ./steps {
  add_and_report, ask_for_list, home, keeper, kinds_in, pass_days, report, report_move, set_limits,
  set_shares, sign_up, slow_down, urls_in,
}

test "shares are whole percentages that add up to 90 at most, and are saved" with scenarios {
  with_server(() => {
    expect keeper().get("/shares").body == `{"retry":0,"new":0,"changing":0}`
    expect set_shares(90, 0, 0).body == `{"retry":90,"new":0,"changing":0}`
    saved = `{"retry":30,"new":20,"changing":30}`
    expect set_shares(30, 20, 30).body == saved
    for body in [
      `{"retry":50,"new":21,"changing":20}`,
      `{"retry":-1,"new":0,"changing":0}`,
      `{"retry":10.5,"new":0,"changing":0}`,
      `{"retry":30,"changing":30}`,
      `{"retry":30,"new":null,"changing":30}`,
      `{"retry":"30","new":0,"changing":0}`,
      `{"retry":0,"new":0,"changing":0,"routine":10}`,
      `{"retry":9223372036854775807,"new":9223372036854775807,"changing":2}`,
      "[30,20,30]",
      "",
    ] {
      expect keeper().put("/shares", body).status() == 400
    }

    _ = set_limits(50, 5)
    kill()
    start([])
    expect keeper().get("/shares").body == saved

    ann = sign_up("ann")
    expect ann.get("/shares").status() == 403 and ann.put("/shares", saved).status() == 403
    expect ann.get("/backlog").status() == 403
  })
}

test "shares get retries, new pages and changing ones past a queue of routine visits"
    with scenarios {
  has_shares = each(false, true)
  with_server(() => {
    fall_behind()
    _ = set_limits(10, 10)
    if has_shares { _ = set_shares(30, 20, 30) }
    expect kinds_in(ask_for_list())
      == if has_shares {
        "r0:routine r1:routine f0:retry f1:retry n0:new n1:new c0:changing c1:changing "
          + "r2:routine r3:routine"
      } else {
        List.filled_by(10, i => "r{i}:routine").join(" ")
      }
  })
}

test "asking again counts the places that each kind has had" with scenarios {
  with_server(() => {
    fall_behind()
    _ = set_shares(30, 20, 30)
    _ = set_limits(3, 10)
    first = "r0:routine r1:routine r2:routine"
    expect kinds_in(ask_for_list()) == first

    _ = set_limits(10, 10)
    (retries, rest) = ("f0:retry f1:retry", "c0:changing c1:changing r3:routine")
    expect kinds_in(ask_for_list()) == "{first} {retries} n0:new n1:new {rest}"

    _ = report("unchanged", front_pages("n", 2))
    kill()
    start([])
    _ = set_limits(11, 10)
    list = ask_for_list()
    expect kinds_in(list) == "{first} {retries} {rest} r4:routine"
    expect list.int_at("handed_out") == 11

    // Changing the shares takes nothing off.
    _ = set_shares(0, 90, 0)
    expect ask_for_list().body == list.body
  })
}

test "a probe goes first among the retries" with scenarios {
  with_server(() => {
    fall_behind_with_a_sleeping_site()
    _ = set_limits(2, 10)
    _ = set_shares(50, 0, 0)
    expect kinds_in(ask_for_list()) == "r0:routine z/3:retry"
  })
}

test "whatever the shares, a sleeping site gets only its probe" with scenarios {
  with_server(() => {
    fall_behind_with_a_sleeping_site()
    _ = set_shares(40, 50, 0)
    urls = urls_in(ask_for_list())
    expect urls.size == 18 and urls.count(url => url.contains("z.example")) == 1
  })
}

test "a share keeps room within a site's limit too" with scenarios {
  (limit, retry, list) = each(
    (4, 0, "big/00:routine big/01:routine big/02:routine big/03:routine"),
    (4, 50, "big/00:routine big/01:routine big/dead:retry big/well:retry"),
    (1, 90, "big/00:routine"),
  )
  with_server(() => {
    lose_a_page_behind(20)
    _ = set_limits(200, limit)
    _ = set_shares(retry, 0, 0)
    expect kinds_in(ask_for_list()) == list
  })
}

test "a witness that the open part had no room for is still listed" with scenarios {
  with_server(() => {
    lose_a_page_behind(0)
    _ = set_limits(200, 2)
    _ = set_shares(0, 50, 0)
    expect kinds_in(ask_for_list()) == "big/dead:retry big/well:retry"
  })
}

test "a share doesn't get around an owner's pace, or bring a recheck forward" with scenarios {
  with_server(() => {
    _ = set_shares(0, 0, 90)
    add_and_report("changed", [home])
    slow_down("ann.example", 30)
    for day in 1..=90 {
      pass_days(1)
      expect kinds_in(ask_for_list()) == match day {
        30 => "ann:changing"
        90 => "ann:routine"
        else => ""
      }

      if day == 30 { _ = report_move(home, "gemini://ann.example/") }
    }
  })
}

test "whatever fails, crawlers that work at once get one list, with its shares" with scenarios {
  with_server(() => {
    fall_behind()
    _ = set_limits(4, 10)
    _ = set_shares(25, 25, 25)
    list = "r0:routine f0:retry n0:new c0:changing"
    for reply in simulate(() => tasks.map_index(3, _ => ask_for_list())) {
      if reply.end is :status(200) { expect kinds_in(reply) == list }
    }

    expect kinds_in(ask_for_list()) == list
  })
}

test "a list that's asked for across midnight is planned for the day that it's dated"
    with scenarios {
  early = each(1us, 100us, 1ms, 10ms)
  with_server(() => {
    fall_behind()
    _ = set_limits(4, 10)
    _ = set_shares(25, 25, 25)
    _ = ask_for_list()
    scenarios.move_clock(
      Moment.epoch() + 24h * (calendar.day_of(Clock.now()) + 1) - Clock.now() - early
    )
    reply = simulate(() => ask_for_list())
    if reply.end is :status(200) and reply.text_at("date") == "2027-03-14" {
      expect kinds_in(reply) == "r1:routine f1:retry n1:new c1:changing"
    }
  })
}
