import server/scenarios { anonymous, kill, start }
import ./scenes { add_pages, server_settings }

fn with_server(scene: fn()) { scenarios.run(main, settings: server_settings, scene) }

test "a page is added once however it's spelled, and outlasts a crash" with scenarios {
  with_server(() => {
    reply = add_pages(["https://ann.example", "nonsense", "https://ANN.example/#top"])
    expect reply.body == `{"added":1,"known":1,"refused":[{"url":"nonsense","reason":"bad_url"}]}`

    kill()
    start([])
    expect add_pages(["https://ann.example/"]).int_at("known") == 1
  })
}

test "a stranger can't add pages" with scenarios {
  with_server(() => {
    expect anonymous().post("/pages", `{"urls":[]}`).status() == 401
    guesser = anonymous().with_header("authorization", "Bearer [REDACTED]")
    expect guesser.post("/pages", `{"urls":[]}`).status() == 401
  })
}

test "a batch has at most 1,000 pages" with scenarios {
  with_server(() => {
    urls = List.filled_by(1_001, i => "https://ann.example/{i}")
    expect add_pages(urls).status() == 400
    expect add_pages(urls[..1_000]).int_at("added") == 1_000
  })
}
