// A page's address, in the one spelling under which it's stored.
import url

const max_url_bytes = 2_000
const max_host_bytes = 253
const other_schemes = ["gemini", "gopher", "ftp"]
const ends_of_host = ascii_set("/?#")

// `site` is the host's name, whatever the scheme and the port.
pub data Address { site: Text, url: Text }
pub Address is Ordered

// Returns none unless this is a whole http or https address with no user name in it.
pub fn parse(text: Str) -> Address? {
  claim if result is some(at) {
    at.url.starts_with("http://") or at.url.starts_with("https://")
  }

  repaired = try url.repair(text)
  parts = try url.parse(repaired)
  scheme = try parts.normalized_scheme()
  usual_port = match scheme {
    "http" => 80
    "https" => 443
    else => return none
  }

  site = try parts.normalized_host()
  if parts.userinfo is not none or site.size > max_host_bytes { return none }

  var whole = "{scheme}://{site}"
  if parts.port is some(port) and port != usual_port { whole.add(":{port}") }
  whole.add(if parts.path.is_empty() { "/" } else { url.remove_dot_segments(parts.path) })
  if parts.query is some(query) { whole.add("?{query}") }
  if whole.size > max_url_bytes { return none }
  Address { site, url: whole }
}

// Whether this is a gemini, gopher or ftp address. A page may move there, but the crawler can't
// follow. So only its host and port have to be as a web address's are, and the rest may be
// anything.
pub fn is_off_the_web(text: Str) -> Bool {
  (scheme, after) = text.cut_text("://")
  rest = after else return false
  host_and_port = rest[..rest.find_in(ends_of_host) else rest.size]
  text.size <= max_url_bytes
    and other_schemes.any(other => scheme.equals_no_case_ascii(other))
    and parse("http://{host_and_port}/") is not none
}
