// The commands that engineers send.
import ./bandwidth_test { Order, Seconds, TestId }
import ./names { Site }
import ./presence { Presence }
import ./protocol { describe, lines_per_page, listing, parse_name, parse_number, parse_test_id }
import ./rejection { Rejection }
import ./routes { Route }
import ./state { database, save }

// Returns the reply.
pub fn respond(words: [Str]) -> Text {
  match words {
    ["ROUTE", from, to, ..] => {
      links = words[3..].map(word => parse_name(word))
      route = Route.checked(parse_name(from), parse_name(to), links) else fail Rejection.bad
      save((state, _) => state.load_route(route))
      "OK"
    }
    ["UNROUTE", from, to] => {
      (sender, receiver) = (parse_name(from), parse_name(to))
      save((state, _) => state.remove_route(sender, receiver))
      "OK"
    }
    ["ROUTES"] => list_routes(none)
    ["ROUTES", from, to] => list_routes((parse_name(from), parse_name(to)))
    ["QUEUE", label, from, to, seconds] => {
      (sender, receiver) = (parse_name(from), parse_name(to))
      if sender == receiver { fail Rejection.bad }
      order = Order {
        label: parse_name(label),
        sender,
        receiver,
        seconds: Seconds.of(parse_number(seconds)) else fail Rejection.bad,
      }

      id = save((state, tx) => state.queue(order, tx.now))
      "OK {id}"
    }
    ["CANCEL", word] => {
      id = parse_test_id(word)
      save((state, _) => state.cancel(id))
      "OK"
    }
    ["SHOW", word] => {
      id = parse_test_id(word)
      "OK {describe(id, database.state().test(id))}"
    }
    ["TESTS"] => list_tests(none)
    ["TESTS", after] => list_tests(parse_test_id(after))
    ["SITES"] => listing(Presence.ready_sites().keys().sorted().map(site => "{site}"))
    else => fail Rejection.unknown
  }
}

fn list_routes(after: (Site, Site)?) -> Text {
  page = database.state().routes.all().after(after).limit(lines_per_page).values()
  listing(page.map(route => "{route.sender} {route.receiver} {route.links.join(" ")}"))
}

fn list_tests(after: TestId?) -> Text {
  page = database.state().tests.all().after(after).limit(lines_per_page).to_list()
  listing(page.map(((id, test)) => describe(id, test)))
}
