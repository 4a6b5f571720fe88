// Indexes with a queue of due pages, from which the scenes about shares and the backlog begin.
import ./steps { add_and_report, add_pages, pass_days, report }

pub fn front_pages(letter: Str, count: Size) -> List<Text> {
  List.filled_by(count, i => "https://{letter}{i}.example/")
}

// This ends on day 12, which is 2027-03-13, with pages of every kind due and the routine ones the
// longest.
pub fn fall_behind() {
  add_and_report("unchanged", front_pages("r", 10))
  pass_days(7)
  add_and_report("changed", front_pages("c", 2))
  pass_days(3)
  add_and_report("failed", front_pages("f", 2))
  pass_days(2)
  _ = add_pages(front_pages("n", 3))
}

// This ends on day 15, when z.example's probe has waited less than any of the retries.
pub fn fall_behind_with_a_sleeping_site() {
  fall_behind()
  urls = List.filled_by(5, i => "https://z.example/{i}")
  _ = add_pages(urls)
  _ = report("failed", urls[..3])
  pass_days(3)
}

// This ends on day 9, when /dead is due again, behind that many routine pages.
pub fn lose_a_page_behind(count: Size) {
  add_and_report("unchanged", List.filled_by(count, i => "https://big.example/{i.zero_pad(2)}"))
  pass_days(8)
  add_and_report("unchanged", ["https://big.example/well"])
  add_and_report("failed", ["https://big.example/dead"])
  pass_days(1)
}
