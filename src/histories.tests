// This plays random histories, with reports that nobody asked for, pages that are deleted and come
// back, and a clock that jumps both ways. It checks the spec's promises against a diary of its own.
import random
import server/saved_state
import ./address { Address }
import ./catalog { Moved, Report, Visited }
import ./fixtures { add_claim, ask_for_list }
import ./limits { DaysBetweenVisits, Limits, Pace }
import ./state { keeper_role, State }
import ./worlds

data Diary {
  gap: DaysBetweenVisits,                  // what site1's owner has asked for
  says_gone: Bool,                         // whether the crawler ever reports that
  failed_on: Map<Text, Set<Int>> = Map(),  // by url, since its last answer
  gone_since: Map<Text, Int> = Map(),
  moved: Set<Text> = Set(),
  last_report: Map<Text, Int> = Map(),         // the latest day, whichever report came last
  handed_out: Map<Int, Set<Address>> = Map(),  // by day
}

fn Diary.gap_on(self, site: Str) -> Int {
  if site == "site1" { @gap } else { 1 }
}

fn pick_url(edit rng: random.Rng) -> Text { "https://site{rng.below(2)}/{rng.below(3)}" }

fn send_report(edit state: State, edit diary: Diary, edit rng: random.Rng, today: Int) {
  url = pick_url(edit rng)
  at = address.parse(url) else panic("it's a web address")
  before = state.pages.get(at) else return

  to = pick_url(edit rng).replace("https", ["https", "https", "gemini", "FTP"][rng.below(4)])

  // Some pages mostly fail, so that they get as far as expiring.
  report: Report = match rng.below(if url.ends_with("/0") { 4 } else { 40 }) {
    0 => :changed(Visited { url })
    1 => :unchanged(Visited { url })
    2 => :moved(Moved { url, to })
    else => if diary.says_gone and rng.below(2) == 0 {
      :gone(Visited { url })
    } else {
      :failed(Visited { url })
    }
  }

  catalog.record(edit state, report, today) catch :bad_target {
    expect to == url
    return
  }

  diary.last_report[url] = max(diary.last_report.get(url) else today, today)
  if report is :gone(_) and before.is_first_visit_on(today) and not before.is_retired() {
    _ = diary.gone_since.get_or_insert(url, today)
  }

  if report is :failed(_) | :gone(_) { return diary.failed_on.get_or_insert(url, Set()).add(today) }

  diary.failed_on[url] = Set()
  _ = diary.gone_since.swap_remove(url)
  if report is :moved(_) { diary.moved.add(url) } else { _ = diary.moved.swap_remove(url) }
  if report is :changed(_) {
    expect state.pages.get(at) is some(page) and page.interval <= before.interval
  }
}

// A page that's added waits for its pace from any day in the diary, and no longer.
fn add_page(edit state: State, diary: Diary, url: Str, today: Int) {
  if not catalog.add(edit state, url, today) { return }
  at = address.parse(url) else panic("it's a web address")
  var days = diary.handed_out.filter_map((day, list) => if list.has(at) { some(day) } else { none })
  if diary.last_report.get(url) is some(day) { days.push(day) }
  due = if days.max() is some(last) { max(last + diary.gap_on(at.site), today) } else { today }
  expect state.pages.get(at)?.due_at(state.pace(at.site)) == due
}

// This forgets all but the days on which the page was handed out and reported on.
fn delete_page(edit state: State, edit diary: Diary, url: Str) {
  _ = catalog.remove(edit state, address.parse(url) else panic("it's a web address"))
  _ = diary.failed_on.swap_remove(url)
  _ = diary.gone_since.swap_remove(url)
  _ = diary.moved.swap_remove(url)
}

fn check_list(edit state: State, edit diary: Diary, today: Int) {
  list = ask_for_list(edit state, today)
  expect Set.of(list).size == list.size and list.all(at => at.url.starts_with("https://"))

  for at in list {
    if diary.last_report.get(at.url) is some(day) { expect today - day >= diary.gap_on(at.site) }
  }

  // The crawler may have fetched whatever it was handed, whether or not it said so.
  for day, earlier in diary.handed_out {
    if day != today and (today - day).abs() < diary.gap {
      expect not list.any(at => at.site == "site1" and earlier.has(at))
    }
  }

  edit all_day = diary.handed_out.get_or_insert(today, Set())
  all_day.extend(list)
  expect all_day.size <= 3
  for at in list { expect all_day.count(other => other.site == at.site) <= 2 }
}

// Returns how many pages are expired.
fn check_pages(state: State, diary: Diary) -> Int {
  retired = state.pages.all_by(it => it.retired).keys()
  for (at, page) in state.pages.all().to_list() {
    is_expired = page.standing is :expired
    if is_expired {
      days = diary.failed_on.get(at.url) else Set()
      expect days.size >= 5
      expect days.any(day => page.since - day >= 30)
        or (diary.gone_since.get(at.url) is some(day) and page.since - day >= 14)
    }

    expect page.gone_since().map(day => Int(day)) == diary.gone_since.get(at.url)
    expect retired.has(at) == (is_expired or diary.moved.has(at.url))
  }

  state.pages.all().values().count(page => page.standing is :expired)
}

// Returns whether any page expired.
fn play(
  seed: u64,
  deletes: Bool = false,
  has_shares: Bool = false,
  says_gone: Bool = false,
) -> Bool {
  var state = State { limits: Limits { daily_budget: 3, site_limit: 2 } }
  gap: DaysBetweenVisits = [1, 2, 10, 45][Int(seed % 4)]
  add_claim(edit state, "site1", Pace { days_between_visits: gap })
  var rng = random.new(seed), diary = Diary { gap, says_gone }, latest = 100, has_expired = false
  for _ in 0..300 {
    latest += [0, 0, 0, 1, 1, 9, 40][rng.below(7)]
    today = if rng.below(5) == 0 { latest - [1, 1, 1, 2, 9, 40][rng.below(6)] } else { latest }

    if has_shares { state.shares = worlds.pick_shares(edit rng) }
    before = copy state
    match rng.below(if deletes { 5 } else { 4 }) {
      0 => add_page(edit state, diary, pick_url(edit rng), today)
      1 => check_list(edit state, edit diary, today)
      4 => delete_page(edit state, edit diary, pick_url(edit rng))
      else => for _ in 0..4 { send_report(edit state, edit diary, edit rng, today) }
    }

    var tx = saved_state.fake_tx("keeper", Moment.epoch() + 24h * today, keeper_role)
    saved_state.run_rules(before, state, edit tx)
    expect tx.broken_rule is none
    if check_pages(state, diary) > 0 { has_expired = true }
  }

  has_expired
}

test "no history breaks a promise" (seed: u64) { _ = play(seed) }

test "nor does one in which pages are deleted" (seed: u64) { _ = play(seed, deletes: true) }

test "nor does one in which the shares keep changing" (seed: u64) {
  _ = play(seed, deletes: true, has_shares: true)
}

test "nor does one in which pages are gone" (seed: u64, deletes: Bool) {
  _ = play(seed, deletes, has_shares: true, says_gone: true)
}

test "those histories get as far as an expiry" {
  expect play(1) and play(2) and play(1, says_gone: true)
}
