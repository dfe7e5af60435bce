// The rules that every change to the stored data has to follow, by subject. Each `keeps_rule` is
// checked before a save, and the `proved require` after it has the prover show that it always
// holds.
part of state

pub State is saved_state.Stored {
  // This runs after every change, and nothing is saved if a rule is broken.
  fn rules(before: State, after: State, edit tx: saved_state.Tx) {
    check_slots(before, after, edit tx)
    check_results(before, after, edit tx)
    check_tests(before, after, edit tx)
    check_rounds(before, after, edit tx)

    // These are about rows that the change didn't touch too, so they're proved and never run.
    proved require if before.keeps_slots_apart() { after.keeps_slots_apart() }
    proved require if before.has_needed_routes() { after.has_needed_routes() }
    proved require if before.keeps_rounds_apart() { after.keeps_rounds_apart() }
    proved require if before.avoids_retired_links() { after.avoids_retired_links() }
  }
}

// ## Slots

// Slots on one site or link can't overlap, because a test only gets a slot by reserving all that it
// uses, and a reservation only changes in one of two ways:
// - It's replaced by a new slot, once it has ended.
// - Its link joins a slot that was already given, and that ends later. This can't free the link any
//   sooner, so it may happen at any time, and that slot may have begun.
inline fn check_slots(before: State, after: State, edit tx: saved_state.Tx) {
  slots_run_out = after.all_reservations_but_joins(before, (earlier, later) => {
    may_replace(earlier, later, tx.now)
  })

  kept_slots_run_out = tx.keeps_rule("a reservation lasts until its slot ends", slots_run_out)
  proved require kept_slots_run_out

  slots_are_reserved = after.tests.all_changes(
    before.tests,
    (id, earlier, later) => after.reserves_new_slot(id, earlier, later),
  )
  kept_slots_are_reserved =
    tx.keeps_rule("a new slot has both sites and every link reserved", slots_are_reserved)
  proved require kept_slots_are_reserved

  // The clock is only behind tx.now if it was set back. This rule can't be proved, since the
  // clock may then move past a slot's start while the change runs.
  slots_are_ahead = after.gives_no_slot_before(min(Clock.now(), tx.now), before)
  tx.guard_rule("a new slot doesn't start in the past", slots_are_ahead)

  // This much holds however the clock moves, since a slot starts over a second after it's given.
  slots_are_recent = after.gives_no_slot_before(tx.now - longest_standstill + 1s, before)
  kept_slots_are_recent =
    tx.keeps_rule("a new slot starts at most 59 seconds before its change", slots_are_recent)
  proved require kept_slots_are_recent

  slots_fit_orders = after.tests.all_changes(
    before.tests,
    (_, earlier, later) => after.fits_new_slot(earlier, later),
  )
  kept_slots_fit_orders =
    tx.keeps_rule("a new slot has its route's links and the length asked for", slots_fit_orders)
  proved require kept_slots_fit_orders
}

// Returns whether each reservation that changed passes `rule`, apart from links that joined a slot.
// Every rule about reservations goes through this, and makes no other exception.
inline fn State.all_reservations_but_joins(
  self,
  before: State,
  rule: fn(Reservation?, Reservation?) -> Bool,
) -> Bool {
  @calendar.latest.all_changes(before.calendar.latest, (resource, earlier, later) => {
    rule(earlier, later) or @has_joined_slot(before, resource)
  })
}

fn may_replace(earlier: Reservation?, later: Reservation?, now: Moment) -> Bool {
  held = earlier else return true
  later is some(next) and held.slot.end <= now and held.slot.end <= next.slot.start
}

// Returns the run that a change gave a test, unless it already had that slot on those links.
fn new_run(earlier: Test?, later: Test) -> Run? {
  :running(run) = later.stage else return none
  is_old =
    earlier?.stage is some(:running(same)) and same.slot == run.slot and same.links == run.links
  if is_old { none } else { run }
}

fn State.reserves_new_slot(self, id: TestId, earlier: Test?, later: Test?) -> Bool {
  test = later else return true
  run = new_run(earlier, test) else return true
  reservation = Reservation { test: id, slot: run.slot }
  @calendar.latest.get(calendar.site(test.order.sender)) == reservation
    and @calendar.latest.get(calendar.site(test.order.receiver)) == reservation
    and run.links.all(link => @calendar.latest.get(calendar.link(link)) == reservation)
}

// This looks at new slots in both tables. A slot that a link joins isn't new.
fn State.gives_no_slot_before(self, time: Moment, before: State) -> Bool {
  @all_reservations_but_joins(before, (_, later) => {
    reservation = later else return true
    time <= reservation.slot.start
  })
    and @tests.all_changes(before.tests, (_, earlier, later) => {
      test = later else return true
      run = new_run(earlier, test) else return true
      time <= run.slot.start
    })
}

fn State.fits_new_slot(self, earlier: Test?, later: Test?) -> Bool {
  test = later else return true
  run = new_run(earlier, test) else return true
  @routes.get((test.order.sender, test.order.receiver)) is some(route)
    and run.links == route.links
    and run.slot.end == run.slot.start + Duration.from_seconds(test.order.seconds)
}

// ## Links that join a slot

// Returns whether a link has joined a slot that was already given, in one of the two ways that it
// may. That slot has to outlast the one that it replaces.
fn State.has_joined_slot(self, before: State, resource: Resource) -> Bool {
  if not resource.is_link { return false }
  joined = @calendar.latest.get(resource) else return false
  if before.calendar.latest.get(resource) is some(own) and own.slot.end >= joined.slot.end {
    return false
  }

  // The second of these reads every route, which would be too slow for a ROUTE.
  @has_joined_by_route(before, resource.name, joined)
    or @has_joined_by_rename(before, resource.name, joined)
}

// The link has been added to a route whose two sites have this reservation.
fn State.has_joined_by_route(self, before: State, link: Link, joined: Reservation) -> Bool {
  @any_changed_route(before, ends => {
    before.calendar.shared_by(ends.0, ends.1) == joined
      and @route_has(ends, link)
      and not before.route_has(ends, link)
  })
}

// A table has `all_changes`, which reads just the rows that changed, but no `any_change`.
inline fn State.any_changed_route(self, before: State, passes: fn((Site, Site)) -> Bool) -> Bool {
  not @routes.all_changes(before.routes, (ends, _, _) => not passes(ends))
}

// The reservation is that of the link whose place this one took, in its first route.
fn State.has_joined_by_rename(self, before: State, link: Link, joined: Reservation) -> Bool {
  ends = @routes_with(link).first() else return false
  place = @routes.get(ends)?.links.find(link) else return false
  old_name = before.routes.get(ends)?.links.get(place) else return false
  before.calendar.latest.get(calendar.link(old_name)) == joined
}

// ## Reports and results

inline fn check_results(before: State, after: State, edit tx: saved_state.Tx) {
  results_are_fixed = after.tests.all_changes(
    before.tests,
    (_, earlier, later) => later is none or earlier?.stage.is_finished() != true,
  )
  kept_results_are_fixed = tx.keeps_rule("a result is never changed", results_are_fixed)
  proved require kept_results_are_fixed

  results_are_earned =
    after.tests.all_changes(before.tests, (_, earlier, later) => is_earned(earlier, later))
  kept_results_are_earned = tx.keeps_rule(
    "a result is a run, and is complete only if its reports agree",
    results_are_earned,
  )
  proved require kept_results_are_earned

  reports_are_possible = after.tests.all_changes(
    before.tests,
    (_, earlier, later) => adds_only_possible_reports(earlier, later, tx.now),
  )
  kept_reports_are_possible =
    tx.keeps_rule("a report during a slot is of time that has passed", reports_are_possible)
  proved require kept_reports_are_possible

  // Otherwise a late report on one slot could count toward another.
  attempts_are_new =
    after.tests.all_changes(before.tests, (_, earlier, later) => numbers_attempts(earlier, later))
  kept_attempts_are_new = tx.keeps_rule("each slot is a new attempt", attempts_are_new)
  proved require kept_attempts_are_new
}

fn is_earned(earlier: Test?, later: Test?) -> Bool {
  test = later else return true
  if test.stage is :abandoned(last) {
    return earlier?.stage is some(:running(run))
      and run.slot == last.slot
      and run.links == last.links
  }

  :complete(outcome) = test.stage else return true
  earlier?.stage is some(:running(run))
    and run.slot == outcome.slot
    and run.links == outcome.links
    and reports.inconsistency(outcome.sent, outcome.received, test.order.seconds) is none
}

fn adds_only_possible_reports(earlier: Test?, later: Test?, now: Moment) -> Bool {
  test = later else return true
  slot = match test.stage {
    :waiting(_) => return true
    :running(run) | :abandoned(run) => run.slot
    :complete(outcome) => outcome.slot
  }

  now >= slot.end or [test.order.sender, test.order.receiver].all(site => {
    report = test.report_of(site) else return true
    earlier?.report_of(site) == report or report.ms <= (now - slot.start).ms() + 1_000
  })
}

fn numbers_attempts(earlier: Test?, later: Test?) -> Bool {
  test = later else return true
  previous = earlier?.attempt else 0
  if new_run(earlier, test) is none { test.attempt >= previous } else { test.attempt > previous }
}

// ## Tests and their ids

inline fn check_tests(before: State, after: State, edit tx: saved_state.Tx) {
  tests_are_kept = after.tests.all_changes(
    before.tests,
    (id, _, later) => later is not none or after.last_release.covers(id),
  )
  kept_tests_are_kept = tx.keeps_rule("a test is kept until it's released", tests_are_kept)
  proved require kept_tests_are_kept

  orders_are_fixed = after.tests.all_changes(
    before.tests,
    (_, earlier, later) => earlier is none or later is none or earlier?.order == later?.order,
  )
  kept_orders_are_fixed = tx.keeps_rule("a test stays what was asked for", orders_are_fixed)
  proved require kept_orders_are_fixed

  // Otherwise a late report, CANCEL or CONFIRM could reach a test that it wasn't meant for.
  ids_are_new = before.tests_ever_queued <= after.tests_ever_queued
    and after.tests.all_changes(before.tests, (id, earlier, _) => {
      earlier is not none or before.tests_ever_queued < Int(id) <= after.tests_ever_queued
    })

  kept_ids_are_new = tx.keeps_rule("an id is never used again", ids_are_new)
  proved require kept_ids_are_new
}

// ## Rounds

// Together, these two rules have each due round either queued once or skipped once.
inline fn check_rounds(before: State, after: State, edit tx: saved_state.Tx) {
  rounds_are_counted = after.series.all_changes(before.series, (name, earlier, later) => {
    after.counts_rounds(before, name, earlier, later, tx.now)
  })

  kept_rounds_are_counted = tx.keeps_rule("each due round is counted once", rounds_are_counted)
  proved require kept_rounds_are_counted

  rounds_are_new = after.tests.all_changes(before.tests, (_, earlier, later) => {
    test = later else return true
    earlier is not none or after.has_counted_as_queued(before, test.order)
  })

  kept_rounds_are_new = tx.keeps_rule("a round is queued as it's counted", rounds_are_new)
  proved require kept_rounds_are_new
}

fn State.counts_rounds(
  self,
  before: State,
  name: Name,
  earlier: Series?,
  later: Series?,
  now: Moment,
) -> Bool {
  row = later else return true
  previous = earlier else return row.queued == 0 and row.skipped == 0
  row.follows(previous)
    and row.next_due <= now.seconds() + row.plan.period
    and (row.queued == previous.queued
      or @tests.all_with_key(it => it.round_of, name).keys().any(id => not before.tests.has(id)))
}

// Returns whether a round's series has just counted it as queued. Any other order passes.
fn State.has_counted_as_queued(self, before: State, order: Order) -> Bool {
  round = order.round else return true
  before.series.get(round.series) is some(earlier)
    and @series.get(round.series) is some(later)
    and earlier.plan.asks_for(order)
    and earlier.next_due <= round.due
    and later.next_due == i128(round.due) + earlier.plan.period
    and later.queued > earlier.queued
}

// ## The data as a whole

pub proof fn a_new_server_is_in_order() {
  claim State {}.keeps_slots_apart()
    and State {}.has_needed_routes()
    and State {}.keeps_rounds_apart()
    and State {}.avoids_retired_links()
}

// The slot in which a running or finished test uses this site or link, if it does.
spec fn State.slot_on(self, id: TestId, resource: Resource) -> Slot? {
  test = try @tests.row(id)
  (slot, links) = match test.stage {
    :waiting(_) => return none
    :running(run) | :abandoned(run) => (run.slot, run.links)
    :complete(outcome) => (outcome.slot, outcome.links)
  }

  if calendar.is_among(resource, test.order.sender, test.order.receiver, links) {
    slot
  } else {
    none
  }
}

// No two tests use a site or a link at the same time.
spec fn State.keeps_slots_apart(self) -> Bool {
  @has_every_slot_booked() and every resource: Resource {
    every id: TestId {
      every other: TestId {
        if id != other
            and @slot_on(id, resource) is some(one)
            and @slot_on(other, resource) is some(another) {
          one.end <= another.start or another.end <= one.start
        }
      }
    }
  }
}

// Each slot's sites and links are reserved at least until its end.
spec fn State.has_every_slot_booked(self) -> Bool {
  every resource: Resource {
    every id: TestId {
      if @slot_on(id, resource) is some(slot) {
        @calendar.latest.row(resource) is some(held) and slot.end <= held.slot.end
      }
    }
  }
}

// One test without a route would stop the scheduler for all of them.
spec fn State.has_needed_routes(self) -> Bool {
  every id: TestId {
    if @tests.row(id) is some(test) and not test.stage.is_finished() {
      @routes.has((test.order.sender, test.order.receiver))
    }
  }
    and every name: Name {
      if @series.row(name) is some(row) { @routes.has((row.plan.sender, row.plan.receiver)) }
    }
}

// No route has a name that a rename took away, which would give one circuit two names.
spec fn State.avoids_retired_links(self) -> Bool {
  every ends: (Site, Site) {
    if @routes.row(ends) is some(route) {
      every link in route.links { not @retired.has(link) }
    }
  }
}

// A series never has two unfinished rounds.
spec fn State.keeps_rounds_apart(self) -> Bool {
  every id: TestId {
    every other: TestId {
      if @unfinished_round_of(id) is some(name) and @unfinished_round_of(other) == name {
        id == other
      }
    }
  }
}
