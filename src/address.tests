test "spellings of one page have one address" {
  spelling = each(
    "https://ann.example/",
    "https://ann.example",
    "HTTPS://Ann.Example./",
    "https://ann.example:443/#top",
    "https://ann.example/a/..",
  )

  expect parse(spelling) == Address { site: "ann.example", url: "https://ann.example/" }
}

test "another scheme, port, path or query is another page of the same site" {
  text = each("http://ann.example/", "https://ann.example:80/", "https://ann.example/A?b=c")
  expect parse(text) == Address { site: "ann.example", url: text }
}

expect parse("https://ann.example/café")?.url == "https://ann.example/caf%C3%A9"
expect parse("http://[::1]:81/a")?.url == "http://[::1]:81/a"

test "only a whole web address is accepted" {
  text =
    each("", "ann.example", "/a", "gemini://ann.example/", "https://me@ann.example/", "http://")
  expect parse(text) is none
}

test "an address may have 2,000 bytes" {
  longest = "https://ann.example/".pad_end(2_000, 'a')
  expect parse(longest) is not none and parse(longest + "a") is none
}

// The crawler reports on the spelling that it was given, which has to lead back to the same page.
test "a stored address parses to itself" (host: Text, rest: Text) {
  text = each("https://ann.example/{rest}", "http://{host}/{rest}")
  if parse(text) is some(stored) { expect parse(stored.url) == stored }
}

test "an address off the web has one of three schemes, and then a host" {
  expect is_off_the_web(each("gemini://a", "GOPHER://a.example:70/7/find\tme", "fTp://a/b c\\d"))
  expect not is_off_the_web(
    each(
      "",
      "gemini",
      "gemini:a.example",
      "gemini:/a.example",
      "gemini://",
      "gemini:///a.example",
      "gemini://?a",
      "gemini://#a",
      "gemini://:1965/",
      "gemini:// ",
      "gemini://a b/",
      " gemini://a.example/",
      "ftp://me@a.example/",
      "ftps://a.example/",
      "sftp://a.example/",
      "https://a.example/",
      "javascript:gemini://a.example/",
    )
  )
}

test "an address off the web may have 2,000 bytes, as it's sent" {
  longest = "gemini://ann.example/a" + "é".repeat(989)
  expect longest.size == 2_000 and is_off_the_web(longest) and not is_off_the_web(longest + "a")
}
