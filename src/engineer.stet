// The commands that engineers send.
import ./bandwidth_test { Order, Seconds, TestId, Tries }
import ./clock_watch { ClockWatch, Reading, read_clocks }
import ./names { Name, Site }
import ./presence { Presence }
import ./protocol { describe, lines_per_page, listing, parse_name, parse_number, parse_test_id }
import ./rejection { Rejection }
import ./routes { Route }
import ./series { Period, Plan }
import ./state { database, save }

// Returns the reply.
pub fn respond(words: [Str]) -> Text {
  match words {
    ["ROUTE", from, to, ..] => {
      links = words[3..].map(word => parse_name(word))
      route = Route.checked(parse_name(from), parse_name(to), links) else fail Rejection.bad
      trusted_look = ClockWatch.trusted_look()
      save((state, _) => state.load_route(route, trusted_time(trusted_look)))
      "OK"
    }
    ["UNROUTE", from, to] => {
      (sender, receiver) = (parse_name(from), parse_name(to))
      save((state, _) => state.remove_route(sender, receiver))
      "OK"
    }
    ["RELINK", old_word, new_word] => {
      (old_name, new_name) = (parse_name(old_word), parse_name(new_word))
      if old_name == new_name { fail Rejection.bad }
      count = save((state, _) => state.rename_link(old_name, new_name))
      "OK {count}"
    }
    ["ROUTES"] => list_routes(none)
    ["ROUTES", from, to] => list_routes((parse_name(from), parse_name(to)))
    ["QUEUE", label, from, to, seconds] => {
      order = parse_order(label, from, to, seconds)
      id = save((state, tx) => state.queue(order, tx.now))
      "OK {id}"
    }
    ["CANCEL", word] => {
      id = parse_test_id(word)
      save((state, _) => state.cancel(id))
      "OK"
    }
    ["SHOW", word] => {
      id = parse_test_id(word)
      "OK {describe(id, database.state().test(id))}"
    }
    ["TESTS"] => list_tests(none)
    ["TESTS", after] => list_tests(parse_test_id(after))
    ["REPEAT", name, from, to, seconds, period, offset, tries] => {
      add_series(parse_name(name), parse_plan(from, to, seconds, period, offset, tries))
      "OK"
    }
    ["STOP", word] => {
      name = parse_name(word)
      save((state, _) => state.stop_series(name))
      "OK"
    }
    ["SERIES"] => list_series(none)
    ["SERIES", after] => list_series(parse_name(after))
    ["SITES"] => listing(Presence.ready_sites(Clock.now()).keys().sorted().map(site => "{site}"))
    else => fail Rejection.unknown
  }
}

fn parse_ends(from: Str, to: Str) -> (Site, Site) {
  claim if succeeds { result.0 != result.1 }

  (sender, receiver) = (parse_name(from), parse_name(to))
  if sender == receiver { fail Rejection.bad }
  (sender, receiver)
}

fn parse_seconds(word: Str) -> Seconds { Seconds.of(parse_number(word)) else fail Rejection.bad }

fn parse_order(label: Str, from: Str, to: Str, seconds: Str) -> Order {
  (sender, receiver) = parse_ends(from, to)
  Order { label: parse_name(label), sender, receiver, seconds: parse_seconds(seconds) }
}

fn parse_plan(
  from: Str,
  to: Str,
  seconds_word: Str,
  period_word: Str,
  offset_word: Str,
  tries_word: Str,
) -> Plan {
  (sender, receiver) = parse_ends(from, to)
  seconds = parse_seconds(seconds_word)
  period = Period.of(parse_number(period_word)) else fail Rejection.bad
  offset = parse_number(offset_word)
  tries = Tries.of(parse_number(tries_word)) else fail Rejection.bad
  if period < seconds + 2 or offset >= period { fail Rejection.bad }
  Plan { sender, receiver, seconds, period, offset, tries }
}

// A series that's saved by a clock that has jumped would have no round until that time really came.
fn add_series(name: Name, plan: Plan) {
  trusted_look = ClockWatch.trusted_look()
  save((state, _) => state.add_series(name, plan, trusted_time(trusted_look)))
}

// Returns the time, unless the clock is in doubt, or has made a jump that the dispatcher has yet to
// see.
fn trusted_time(trusted_look: Reading?) -> Moment? {
  now = read_clocks()
  if now.is_ahead_of(try trusted_look) { none } else { now.clock }
}

fn list_routes(after: (Site, Site)?) -> Text {
  page = database.state().routes.all().after(after).limit(lines_per_page).values()
  listing(page.map(route => "{route.sender} {route.receiver} {route.links.join(" ")}"))
}

fn list_tests(after: TestId?) -> Text {
  page = database.state().tests.all().after(after).limit(lines_per_page).to_list()
  listing(page.map(((id, test)) => describe(id, test)))
}

fn list_series(after: Name?) -> Text {
  page = database.state().series.all().after(after).limit(lines_per_page).to_list()
  listing(page.map(((name, row)) => {
    Plan { sender, receiver, seconds, period, offset, tries } = row.plan
    progress = "{row.next_due} {row.queued} {row.skipped}"
    "{name} {sender} {receiver} {seconds} {period} {offset} {tries} {progress}"
  }))
}
