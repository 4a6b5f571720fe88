// Adding, showing and deleting pages.
import server/scenarios { anonymous, kill, start }
import ../main { with_server }
import ./steps { add_pages, get_page, home, keeper }

test "a page is added once however it's spelled, and outlasts a crash" with scenarios {
  with_server(() => {
    reply = add_pages(["https://ann.example", "nonsense", "https://ANN.example/#top"])
    expect reply.body == `{"added":1,"known":1,"refused":[{"url":"nonsense","reason":"bad_url"}]}`

    kill()
    start([])
    expect add_pages(["https://ann.example/"]).int_at("known") == 1
  })
}

test "a letter that isn't ASCII is escaped, and other escapes are kept as they're sent"
    with scenarios {
  with_server(() => {
    paths = ["~ann", "%7Eann", "%7eann", "café", "caf%C3%A9"]
    reply = add_pages(paths.map(path => "{home}{path}"))
    expect reply.body == `{"added":4,"known":1,"refused":[]}`
  })
}

test "an address off the web can't be added" with scenarios {
  with_server(() => {
    expect add_pages(["gemini://ann.example/"]).text_at("refused.0.reason") == "bad_url"
  })
}

test "a stranger can't add pages" with scenarios {
  with_server(() => {
    expect anonymous().post("/pages", `{"urls":[]}`).status() == 401
    guesser = anonymous().with_header("authorization", "Bearer [REDACTED]")
    expect guesser.post("/pages", `{"urls":[]}`).status() == 401
  })
}

test "a batch has at most 1,000 pages" with scenarios {
  with_server(() => {
    urls = List.filled_by(1_001, i => "https://ann.example/{i}")
    expect add_pages(urls).status() == 400
    expect add_pages(urls[..1_000]).int_at("added") == 1_000
  })
}

test "a page can be removed" with scenarios {
  with_server(() => {
    _ = add_pages([home])
    expect keeper().delete("/page?url={home}").status() == 204
    expect keeper().delete("/page?url={home}").status() == 404
    expect get_page(home).status() == 404 and get_page("nonsense").status() == 400
  })
}

test "an address that isn't escaped shows and deletes no other page" with scenarios {
  with_server(() => {
    (first, second) = ("https://q.example/?a=1", "https://q.example/?a=1&b=2")
    _ = add_pages([first, second])
    expect keeper().delete("/page?url={second}").status() == 400
    expect keeper().get("/page?url={second}").status() == 400
    expect get_page(first).status() == 200 and get_page(second).status() == 200

    expect keeper().delete("/page?url=https%3A%2F%2Fq.example%2F%3Fa%3D1%26b%3D2").status() == 204
    expect get_page(second).status() == 404
    expect keeper().get("/page?url={first}").text_at("url") == first
  })
}

test "a request about one page is refused if it has anything beside its `url`" (name: Text)
    with scenarios {
  with_server(() => {
    _ = add_pages([home])
    other = name.percent_encode()
    for extra in [other, "{other}=", "{other}=1", "=1", "", "url={home}", "URL={home}"] {
      for path in ["/page?url={home}&{extra}", "/page?{extra}&url={home}"] {
        expect keeper().get(path).status() == 400 and keeper().delete(path).status() == 400
      }
    }

    // A semicolon is part of the address.
    expect keeper().delete("/page?url={home};b=2").status() == 404
    expect get_page(home).status() == 200
  })
}
