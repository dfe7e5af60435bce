// Which tests get a slot, and what each site has to run.
part of state

// A slot starts this long after it's given out, so that both agents hear of it in time. That's also
// the least gap between two slots on a link, which allows for agents' clocks that differ a little.
const notice = 2s

// A test that was waiting has begun its next attempt, with no reports. Its slot starts two seconds
// after `second`, lasts as long as was asked, and has both sites and all of its route's links
// reserved.
spec fn State.has_started(self, before: State, id: TestId, second: Moment) -> Bool {
  before.tests.row(id) is some(earlier)
    and earlier.stage is :waiting(_)
    and @tests.row(id) is some(test)
    and test.order == earlier.order
    and test.attempt == earlier.attempt + 1
    and test.stage is :running(run)
    and run.sent is none
    and run.received is none
    and run.slot.start.micros() == second.micros() + 2_000_000
    and run.slot.end == run.slot.start + Duration.from_seconds(test.order.seconds)
    and before.routes.row((test.order.sender, test.order.receiver)) is some(route)
    and run.links == route.links
    and @calendar.holds(test.order.sender, test.order.receiver, run.links, Reservation {
      test: id,
      slot: run.slot,
    })
}

spec fn State.has_only_started_tests(self, before: State, now: Moment) -> Bool {
  every id: TestId {
    @tests.row(id) == before.tests.row(id) or @has_started(before, id, now.round_down(1s))
  }
}

spec fn State.needs(self, id: TestId, resource: Resource) -> Bool {
  @tests.row(id) is some(test)
    and @routes.row((test.order.sender, test.order.receiver)) is some(route)
    and calendar.is_among(resource, test.order.sender, test.order.receiver, route.links)
}

// The time that a test has waited from, if it's waiting and both of its sites are among these.
spec fn State.waiting_since(self, id: TestId, among: Set<Site>) -> Moment? {
  test = try @tests.row(id)
  :waiting(since) = test.stage else return none
  if among.has(test.order.sender) and among.has(test.order.receiver) { since } else { none }
}

// A test is in line, and no test in line that needs any of the same sites or links is ahead of it.
spec fn State.is_first_in_line(self, id: TestId, lineup: Lineup) -> Bool {
  @waiting_since(id, lineup.in_line) is some(since) and every other: TestId {
    if @waiting_since(other, lineup.in_line) is some(earlier)
        and (earlier < since or (earlier == since and other < id)) {
      every resource: Resource { not (@needs(id, resource) and @needs(other, resource)) }
    }
  }
}

// All of a test's sites and links will be free by this time.
spec fn State.is_clear(self, id: TestId, time: Moment) -> Bool {
  every resource: Resource {
    if @needs(id, resource) { @calendar.is_free(resource, time) }
  }
}

spec fn State.is_running(self, id: TestId) -> Bool { @tests.row(id)?.stage is some(:running(_)) }

// Gives a slot to each waiting test whose agents are both ready and whose sites and links are free,
// taking them from the longest wait to the shortest. A test may pass an older one that's blocked,
// but only if it will be out of the way by that one's turn. It has a turn if both of its sites are
// in line.
pub fn State.dispatch(edit self, lineup: Lineup, now: Moment) {
  // No test is dropped, and none is touched unless both of its agents are ready.
  claim every id: TestId {
    if (old self).tests.row(id) is some(test) {
      @tests.has(id)
        and (@tests.row(id) == test
          or (lineup.ready.has(test.order.sender) and lineup.ready.has(test.order.receiver)))
    }
  }

  claim @calendar.follows(old @calendar, now)
  claim if (old self).keeps_slots_apart() { @keeps_slots_apart() }
  claim @has_only_started_tests(old self, now)
  claim identical(@routes, old @routes)

  // A test that's first in line starts as soon as it's ready, and its sites and links are free.
  claim every id: TestId {
    if (old self).is_first_in_line(id, lineup)
        and (old self).waiting_since(id, lineup.ready) is not none
        and (old self).is_clear(id, now.round_down(1s)) {
      @is_running(id)
    }
  }

  // Until then, nothing that passes it puts its turn off, even while its agents are paused.
  claim every id: TestId {
    every turn: Moment {
      if (old self).is_first_in_line(id, lineup)
          and now.round_down(1s) <= turn
          and (old self).is_clear(id, turn) {
        @is_running(id) or @is_clear(id, turn)
      }
    }
  }

  second = now.round_down(1s)  // Slots are in whole seconds.
  var blocked = Waitlist()
  queue = @tests.all_by(it => it.waiting).to_list()
  prove every j in 0..queue.size {
    every i in 0..j {
      queue[i].1.stage is :waiting(earlier)
        and queue[j].1.stage is :waiting(since)
        and (earlier < since or (earlier == since and queue[i].0 <= queue[j].0))
    }
  }

  for done, (id, test) in queue {
    invariant @has_only_started_tests(old self, now)
    invariant identical(@routes, old @routes)

    // Only the tests in line so far have taken or claimed anything.
    invariant every resource: Resource {
      @is_untouched(old self, blocked, resource) or any i in 0..done {
        (old self).waiting_since(queue[i].0, lineup.in_line) is not none
          and (old self).needs(queue[i].0, resource)
      }
    }

    // Each of those that was first in line has started, or has its turn held for it.
    invariant every i in 0..done {
      if (old self).is_first_in_line(queue[i].0, lineup) and not @is_running(queue[i].0) {
        @holds_turn(old self, lineup, blocked, queue[i].0, second)
      }
    }

    if lineup.in_line.has(test.order.sender) and lineup.in_line.has(test.order.receiver) {
      spec is_new = every i in 0..done { queue[i].0 != id }
      prove every resource: Resource {
        if is_new and (old self).is_first_in_line(id, lineup) and (old self).needs(id, resource) {
          @is_untouched(old self, blocked, resource)
        }
      }

      prove every resource: Resource { @needs(id, resource) == (old self).needs(id, resource) }
      @start_or_block(id, test.order, lineup, edit blocked, second)
      prove every i in 0..done {
        if (old self).is_first_in_line(queue[i].0, lineup) and not @is_running(queue[i].0) {
          @holds_turn(old self, lineup, blocked, queue[i].0, second)
        }
      }

      prove if (old self).is_first_in_line(id, lineup) and not @is_running(id) {
        @holds_turn(old self, lineup, blocked, id, second)
      } by {
        cases is_new
      }
    }
  }

  prove every id: TestId {
    if (old self).waiting_since(id, lineup.in_line) is not none {
      any i in 0..queue.size { queue[i].0 == id }
    }
  }

  prove every id: TestId {
    if (old self).is_first_in_line(id, lineup) and not @is_running(id) {
      @holds_turn(old self, lineup, blocked, id, second)
    }
  }

  prove every id: TestId {
    every resource: Resource { @needs(id, resource) == (old self).needs(id, resource) }
  }
}

spec fn State.is_untouched(self, before: State, blocked: Waitlist, resource: Resource) -> Bool {
  @calendar.latest.row(resource) == before.calendar.latest.row(resource)
    and blocked.first_turn(resource) is none
}

// The resource is free by this turn, and no test may take it for any longer.
spec fn State.is_held_for(self, blocked: Waitlist, resource: Resource, turn: Moment) -> Bool {
  @calendar.is_free(resource, turn)
    and blocked.first_turn(resource) is some(first)
    and first <= turn
}

// A test can't start yet, and all that it needs is held for the time that it would have been free.
spec fn State.holds_turn(
  self,
  before: State,
  lineup: Lineup,
  blocked: Waitlist,
  id: TestId,
  second: Moment,
) -> Bool {
  every turn: Moment {
    if second <= turn and before.is_clear(id, turn) {
      (second < turn or before.waiting_since(id, lineup.ready) is none)
        and every resource: Resource {
          if before.needs(id, resource) { @is_held_for(blocked, resource, turn) }
        }
    }
  }
}

// Gives a test a slot, or else a turn among the blocked.
fn State.start_or_block(
  edit self,
  id: TestId,
  order: Order,
  lineup: Lineup,
  edit blocked: Waitlist,
  second: Moment,
) {
  proved require @tests.row(id)?.order == order

  claim identical(@routes, old @routes) and @tests.differs_only_at(old @tests, id)
  claim @tests.has(id)
  claim identical(self, old self) or @has_started(old self, id, second)
  claim @calendar.follows(old @calendar, second)
  claim every resource: Resource {
    if not (old self).needs(id, resource) {
      @calendar.latest.row(resource) == (old self).calendar.latest.row(resource)
        and blocked.first_turn(resource) == (old blocked).first_turn(resource)
    }
  }

  // It doesn't delay a test that's ahead of it.
  claim every resource: Resource {
    every turn: Moment {
      if (old self).is_held_for(old blocked, resource, turn) {
        @is_held_for(blocked, resource, turn)
      }
    }
  }

  // With no blocked test ahead of it, it starts or has the first turn.
  claim if (every resource: Resource {
    if (old self).needs(id, resource) { (old blocked).first_turn(resource) is none }
  }) {
    @is_running(id) or @holds_turn(old self, lineup, blocked, id, second)
  }

  Order { sender, receiver, seconds, .. } = order
  route = @routes.get((sender, receiver)) else panic("a route is kept while a test needs it")
  resources = calendar.resources_of(sender, receiver, route.links)
  free_at = @calendar.free_at(resources, second)
  slot = Slot { start: second + notice, end: second + notice + Duration.from_seconds(seconds) }
  is_ready = lineup.ready.has(sender) and lineup.ready.has(receiver)
  if not is_ready or free_at > second or blocked.is_delayed_by(resources, slot.end) {
    return blocked.add(resources, free_at, slot.end - second)
  }

  @calendar.reserve(resources, Reservation { test: id, slot }, second)
  _ = @tests.update(id, started => started.start(slot, route.links))
}

// What one site is told to do.
pub data Assignment { test: TestId, attempt: Int, slot: Slot, is_sender: Bool, peer: Site }

// An assignment is a stored run's own attempt and slot, and the right end of it for this site.
spec fn State.is_part_of_run(self, site: Site, told: Assignment) -> Bool {
  @tests.row(told.test) is some(test)
    and test.stage is :running(run)
    and told.attempt == test.attempt
    and told.slot == run.slot
    and (test.order.sender, test.order.receiver)
      == if told.is_sender { (site, told.peer) } else { (told.peer, site) }
}

// Returns the test that a site has to run, from when it's given the slot until that ends or the
// site reports.
pub fn State.assignment(self, site: Site, now: Moment) -> Assignment? {
  claim if result is some(told) { @is_part_of_run(site, told) and now < told.slot.end }

  id = (try @calendar.latest.get(calendar.site(site))).test
  test = try @tests.get(id)
  :running(run) = test.stage else return none
  if now >= run.slot.end or test.report_of(site) is not none { return none }

  Order { sender, receiver, .. } = test.order
  if site != sender and site != receiver { panic("a test only reserves its own sites") }
  is_sender = site == sender
  peer = if is_sender { receiver } else { sender }
  Assignment { test: id, attempt: test.attempt, slot: run.slot, is_sender, peer }
}

// Once a test has started, each of its sites has it as its assignment, and they differ only in
// which end they are.
pub proof fn both_ends_are_told(
  state: State,
  before: State,
  id: TestId,
  second: Moment,
  now: Moment,
) {
  require state.has_started(before, id, second)

  claim if state.tests.row(id) is some(test)
      and test.stage is :running(run)
      and now < run.slot.end {
    state.assignment(test.order.sender, now) is some(sending)
      and sending.test == id
      and sending.is_sender
      and state.assignment(test.order.receiver, now)
        == Assignment { ..sending, is_sender: false, peer: test.order.sender }
  }
}
