// The commands that engineers send.
import ./names { Site }
import ./protocol { lines_per_page, listing, parse_name }
import ./rejection { Rejection }
import ./routes { Route }
import ./state { database, save }

// Returns the reply.
pub fn respond(words: [Str]) -> Text {
  match words {
    ["ROUTE", from, to, ..] => {
      links = words[3..].map(word => parse_name(word))
      route = Route.checked(parse_name(from), parse_name(to), links) else fail Rejection.bad
      save((state, _) => state.load_route(route))
      "OK"
    }
    ["UNROUTE", from, to] => {
      (sender, receiver) = (parse_name(from), parse_name(to))
      save((state, _) => state.remove_route(sender, receiver))
      "OK"
    }
    ["ROUTES"] => list_routes(none)
    ["ROUTES", from, to] => list_routes((parse_name(from), parse_name(to)))
    else => fail Rejection.unknown
  }
}

fn list_routes(after: (Site, Site)?) -> Text {
  page = database.state().routes.all().after(after).limit(lines_per_page).values()
  listing(page.map(route => "{route.sender} {route.receiver} {route.links.join(" ")}"))
}
