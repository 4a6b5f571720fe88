// A page's address, in the one spelling under which it's stored.
import url

const max_url_bytes = 2_000
const max_host_bytes = 253

// `site` is the host's name, whatever the scheme and the port.
pub data Address { site: Text, url: Text }
pub Address is Ordered

// Returns none unless this is a whole http or https address with no user name in it.
pub fn parse(text: Str) -> Address? {
  repaired = try url.repair(text)
  parts = try url.parse(repaired)
  scheme = try parts.normalized_scheme()
  usual_port = match scheme {
    "http" => 80
    "https" => 443
    else => return none
  }

  site = try parts.normalized_host()
  if parts.userinfo is not none or site.size > max_host_bytes { return none }

  var whole = "{scheme}://{site}"
  if parts.port is some(port) and port != usual_port { whole.add(":{port}") }
  whole.add(if parts.path.is_empty() { "/" } else { url.remove_dot_segments(parts.path) })
  if parts.query is some(query) { whole.add("?{query}") }
  if whole.size > max_url_bytes { return none }
  Address { site, url: whole }
}
