// The changes to routes: loading one, removing one, and renaming a link. Loading and renaming can
// each have a link join a slot that was already given (see `Calendar.join_slot`).
part of state

const max_routes = 100_000
const max_renamed_routes = 10_000

// Adds a route, or replaces the one between the same sites. If those are in a slot together, each
// link that the route gains joins it. `now` is none if the clock is in doubt, and then no slot is
// known to have ended.
pub fn State.load_route(edit self, route: Route, now: Moment?) {
  spec key = (route.sender, route.receiver)
  claim identical(self, State { ..old self, routes: @routes, calendar: @calendar })
  claim @routes.differs_only_at(old @routes, key)
  claim if fails { identical(self, old self) }
  claim if (any link in route.links { (old self).retired.has(link) }) {
    fails Rejection.renamed
  } else if (old self).routes.size() >= 100_000 and not (old self).routes.has(key) {
    fails Rejection.full
  } else {
    succeeds and @routes.row(key) == route
  }

  claim @calendar.frees_nothing_sooner(old @calendar)

  // Each link that it gains is reserved until that slot's end, and no other is touched.
  claim every resource: Resource {
    if succeeds
        and (old self).calendar.shared_by(route.sender, route.receiver) is some(held)
        and (if now is some(time) { time < held.slot.end })
        and resource.is_link
        and route.links.has(resource.name)
        and (old self).routes.row(key)?.links.has(resource.name) != true
        and (if (old self).calendar.latest.row(resource) is some(own) {
          own.slot.end < held.slot.end
        }) {
      @calendar.latest.row(resource) == held
    } else {
      @calendar.latest.row(resource) == (old self).calendar.latest.row(resource)
    }
  }

  ends = (route.sender, route.receiver)
  if route.links.any(link => @retired.has(link)) { fail Rejection.renamed }
  if @routes.size() >= max_routes and not @routes.has(ends) { fail Rejection.full }
  if @calendar.shared_by(route.sender, route.receiver) is some(held) {
    has_ended = now is some(time) and held.slot.end <= time
    for link in route.links {
      if not has_ended and not @route_has(ends, link) { @calendar.join_slot(link, held) }
    }
  }

  @routes.put(ends, route)
}

fn State.route_has(self, ends: (Site, Site), link: Link) -> Bool {
  @routes.read(ends, route => route.links.has(link)) == true
}

spec fn State.needs_route(self, sender: Site, receiver: Site) -> Bool {
  any id: TestId {
    @tests.row(id) is some(test)
      and not test.stage.is_finished()
      and test.order.sender == sender
      and test.order.receiver == receiver
  }
    or any name: Name {
      @series.row(name)?.plan is some(plan) and plan.sender == sender and plan.receiver == receiver
    }
}

pub fn State.remove_route(edit self, sender: Site, receiver: Site) {
  claim identical(self, State { ..old self, routes: @routes })
  claim @routes.differs_only_at(old @routes, (sender, receiver))
  claim if succeeds { @routes.row((sender, receiver)) is none } else { identical(self, old self) }
  claim succeeds
    == ((old self).routes.has((sender, receiver)) and not (old self).needs_route(sender, receiver))

  if not @routes.has((sender, receiver)) { fail Rejection.noroute }
  if @tests.count_by(it => it.route, (sender, receiver)) > 0 { fail Rejection.used }
  if @series.count_by(it => it.route, (sender, receiver)) > 0 { fail Rejection.used }
  @routes.remove((sender, receiver))
}

// Renames a link in every route that has it, and returns how many those are.
pub fn State.rename_link(edit self, old_name: Link, new_name: Link) -> Int {
  claim identical(self, State {
    ..old self,
    routes: @routes,
    calendar: @calendar,
    retired: @retired,
  })

  claim if fails { identical(self, old self) }

  spec count = (old self).routes_with(old_name).size
  spec is_taken = (old self).routes_with(new_name).size > 0
  claim if count == 0 {
    fails Rejection.missing
  } else if is_taken {
    fails Rejection.conflict
  } else if count > 10_000 {
    fails Rejection.full
  } else {
    succeeds and result == count
  }

  // It reaches every route, and changes nothing else in any.
  claim if succeeds {
    every ends: (Site, Site) { @has_renamed_in(old self, ends, old_name, new_name) }
  }

  // It retires the old name, and gives out the new one.
  claim if succeeds {
    every link: Link {
      @retired.has(link)
        == (link == old_name or (link != new_name and (old self).retired.has(link)))
    }
  }

  // No site or link is freed sooner, by either of its names, so no test can start any sooner.
  claim @calendar.frees_nothing_sooner(old @calendar)
  claim every id: TestId {
    every time: Moment {
      if @is_clear(id, time) { (old self).is_clear(id, time) }
    }
  }

  // The new name is reserved for just as long as either name was, and no other is touched.
  spec old_link = calendar.link(old_name)
  spec new_link = calendar.link(new_name)
  claim @calendar.latest.differs_only_at(old @calendar.latest, new_link)
  claim if @has_joined_slot(old self, new_link) returns has_joined {
    has_joined or @calendar.latest.row(new_link) == (old self).calendar.latest.row(new_link)
  }

  claim if succeeds {
    every time: Moment {
      @calendar.is_free(new_link, time)
        == ((old self).calendar.is_free(old_link, time)
          and (old self).calendar.is_free(new_link, time))
    }
  }

  crossing = @routes_with(old_name)
  if crossing.is_empty() { fail Rejection.missing }
  if not @routes_with(new_name).is_empty() { fail Rejection.conflict }
  if crossing.size > max_renamed_routes { fail Rejection.full }

  for done, ends in crossing {
    invariant every other: (Site, Site) {
      if crossing[..done].has(other) {
        @has_renamed_in(old self, other, old_name, new_name)
      } else {
        @routes.row(other) == (old self).routes.row(other)
      }
    }

    route = @routes.get(ends) else panic("the route was just listed")
    @routes.put(ends, route.with_link_renamed(old_name, new_name))
  }

  // The link still carries the same traffic, so its new name joins its slot. The old one stays.
  if @calendar.latest.get(calendar.link(old_name)) is some(held) {
    @calendar.join_slot(new_name, held)
  }

  @retired.put(old_name, true)
  @retired.remove(new_name)

  // The new name is in some route, and only where the old one was. The rules go by that.
  prove @routes.row(crossing[0]) is some(later) and later.links.has(new_name)
  prove if @routes_with(new_name) returns listed {
    listed.has(crossing[0]) and listed.has(listed[0])
  }

  prove every ends: (Site, Site) {
    if @routes.row(ends) is some(later) and later.links.has(new_name) {
      (old self).routes.row(ends) is some(earlier)
        and later.links.find(new_name) is some(place)
        and earlier.links.get(place) == old_name
    }
  }

  crossing.size
}

spec fn State.has_renamed_in(
  self,
  before: State,
  ends: (Site, Site),
  old_name: Link,
  new_name: Link,
) -> Bool {
  earlier = before.routes.row(ends) else return not @routes.has(ends)
  @routes.row(ends) is some(later) and later.is_renamed_from(earlier, old_name, new_name)
}

// This reads every route. Renames are rare, and an index would have up to 32 entries for each.
fn State.routes_with(self, link: Link) -> List<(Site, Site)> {
  // It lists each route that has the link, once, and no other.
  claim every j in 0..result.size {
    every i in 0..j { result[i] != result[j] }
  }

  claim every ends: (Site, Site) {
    result.has(ends) == (@routes.row(ends) is some(route) and route.links.has(link))
  }

  var found = List<(Site, Site)>()
  for row in @routes.all() {
    invariant every ends: (Site, Site) {
      found.has(ends)
        == (not _rest.rows_left().has(ends)
          and @routes.row(ends) is some(route)
          and route.links.has(link))
    }

    if row.value().links.has(link) { found.push(row.key()) }
  }

  found
}
