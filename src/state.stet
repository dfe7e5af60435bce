// The stored data, and the rules that every change to it has to follow.
import server/rules
import server/saved_state
import server/store
import ./bandwidth_test { Order, Run, Slot, Stage, Test, TestId }
import ./calendar { Calendar, Reservation, Resource }
import ./names { Name, Site }
import ./rejection { Rejection }
import ./reports { Report }
import ./routes { Route }
import ./waitlist { Waitlist }

const max_routes = 100_000
const max_unfinished_tests = 10_000
const max_tests = 100_000  // This includes the results that await an archive.

// A slot starts this long after it's given out, so that both agents hear of it in time. That's also
// the least gap between two slots on a link, which allows for agents' clocks that differ a little.
const notice = 2s

// How long after a slot's end its reports may come.
pub const report_time = 60s

pub data TestIndexes {
  label: store.Index<Name>,
  stage: store.Index<Text>,
  route: store.Index<(Site, Site)>,        // the tests that still need each route
  waiting: store.Index<(Moment, TestId)>,  // the queue, from the longest wait to the shortest
}

pub TestIndexes is store.Indexes<TestId, Test> {
  fn add_keys(edit self, id: TestId, test: Test) {
    @label.add_unique(test.order.label)
    @stage.add(test.stage.word())
    if test.stage is not :complete(_) { @route.add((test.order.sender, test.order.receiver)) }
    if test.stage is :waiting(since) { @waiting.add((since, id)) }
  }
}

pub type State {
  pub readonly routes: store.Table<(Site, Site), Route> = store.Table(),
  pub readonly tests: store.Table<TestId, Test, store.InMemory, TestIndexes> = store.Table(),
  calendar: Calendar = Calendar(),
  tests_ever_queued: Int = 0,
  // The test that `release` last removed, for the rules to see.
  released: store.Table<TestId, Bool, store.Unsaved> = store.Table(),
}

pub State is store.Tables

pub const database = saved_state.Database<State>.new()

pub fn State.new() -> State { State {} }

pub State is saved_state.Stored {
  // This runs after every change, and nothing is saved if a rule is broken.
  fn rules(before: State, after: State, edit tx: saved_state.Tx) {
    // Together, these two keep the slots on each site and link from overlapping.
    slots_run_out = after.calendar.latest.all_changes(
      before.calendar.latest,
      (_, earlier, later) => may_replace(earlier, later, tx.now),
    )
    kept_slots_run_out = tx.keeps_rule("a reservation lasts until its slot ends", slots_run_out)
    proved require kept_slots_run_out

    slots_are_reserved = after.tests.all_changes(
      before.tests,
      (id, earlier, later) => after.reserves_new_slot(id, earlier, later),
    )
    kept_slots_are_reserved =
      tx.keeps_rule("a new slot has both sites and every link reserved", slots_are_reserved)
    proved require kept_slots_are_reserved

    slots_fit_orders = after.tests.all_changes(
      before.tests,
      (_, earlier, later) => after.fits_new_slot(earlier, later),
    )
    kept_slots_fit_orders =
      tx.keeps_rule("a new slot has its route's links and the length asked for", slots_fit_orders)
    proved require kept_slots_fit_orders

    results_are_fixed = after.tests.all_changes(
      before.tests,
      (_, earlier, later) => later is none or earlier?.stage is not some(:complete(_)),
    )
    kept_results_are_fixed = tx.keeps_rule("a result is never changed", results_are_fixed)
    proved require kept_results_are_fixed

    results_are_earned =
      after.tests.all_changes(before.tests, (_, earlier, later) => is_earned(earlier, later))
    kept_results_are_earned =
      tx.keeps_rule("a result is a run whose reports agree", results_are_earned)
    proved require kept_results_are_earned

    // Otherwise a late report on one slot could count toward another.
    attempts_are_new =
      after.tests.all_changes(before.tests, (_, earlier, later) => numbers_attempts(earlier, later))
    kept_attempts_are_new = tx.keeps_rule("each slot is a new attempt", attempts_are_new)
    proved require kept_attempts_are_new

    tests_are_kept = after.tests.all_changes(
      before.tests,
      (id, _, later) => later is not none or after.released.has(id),
    )
    kept_tests_are_kept = tx.keeps_rule("a test is kept until it's released", tests_are_kept)
    proved require kept_tests_are_kept

    orders_are_fixed = after.tests.all_changes(
      before.tests,
      (_, earlier, later) => earlier is none or later is none or earlier?.order == later?.order,
    )
    kept_orders_are_fixed = tx.keeps_rule("a test stays what was asked for", orders_are_fixed)
    proved require kept_orders_are_fixed

    // Otherwise a late report, CANCEL or CONFIRM could reach a test that it wasn't meant for.
    ids_are_new = before.tests_ever_queued <= after.tests_ever_queued
      and after.tests.all_changes(before.tests, (id, earlier, _) => {
        earlier is not none or before.tests_ever_queued < Int(id) <= after.tests_ever_queued
      })

    kept_ids_are_new = tx.keeps_rule("an id is never used again", ids_are_new)
    proved require kept_ids_are_new
  }
}

fn may_replace(earlier: Reservation?, later: Reservation?, now: Moment) -> Bool {
  held = earlier else return true
  later is some(next) and held.slot.end <= now <= next.slot.start
}

// Returns the run that a change gave a test, unless it already had that slot on those links.
fn new_run(earlier: Test?, later: Test) -> Run? {
  :running(run) = later.stage else return none
  is_old =
    earlier?.stage is some(:running(same)) and same.slot == run.slot and same.links == run.links
  if is_old { none } else { run }
}

fn State.fits_new_slot(self, earlier: Test?, later: Test?) -> Bool {
  test = later else return true
  run = new_run(earlier, test) else return true
  @routes.get((test.order.sender, test.order.receiver)) is some(route)
    and run.links == route.links
    and run.slot.end == run.slot.start + Duration.from_seconds(test.order.seconds)
}

fn State.reserves_new_slot(self, id: TestId, earlier: Test?, later: Test?) -> Bool {
  test = later else return true
  run = new_run(earlier, test) else return true
  reservation = Reservation { test: id, slot: run.slot }
  @calendar.latest.get(calendar.site(test.order.sender)) == reservation
    and @calendar.latest.get(calendar.site(test.order.receiver)) == reservation
    and run.links.all(link => @calendar.latest.get(calendar.link(link)) == reservation)
}

fn is_earned(earlier: Test?, later: Test?) -> Bool {
  test = later else return true
  :complete(outcome) = test.stage else return true
  earlier?.stage is some(:running(run))
    and run.slot == outcome.slot
    and run.links == outcome.links
    and reports.inconsistency(outcome.sent, outcome.received, test.order.seconds) is none
}

fn numbers_attempts(earlier: Test?, later: Test?) -> Bool {
  test = later else return true
  previous = earlier?.attempt else 0
  if new_run(earlier, test) is none { test.attempt >= previous } else { test.attempt > previous }
}

// Makes one change, and returns once it's on disk. A change that's rejected leaves no trace.
pub fn save<T: Copy + Owned>(apply: saved_state.Edit<State, T, Rejection>) -> T {
  database.change(rules.no_caller(), apply)
}

// ## Routes

// Adds a route, or replaces the one between the same sites.
pub fn State.load_route(edit self, route: Route) {
  spec key = (route.sender, route.receiver)
  claim identical(self, State { ..old self, routes: @routes })
  claim @routes.differs_only_at(old @routes, key)
  claim succeeds == ((old self).routes.size() < 100_000 or (old self).routes.has(key))
  claim @routes.row(key) == if succeeds { some(route) } else { none }

  ends = (route.sender, route.receiver)
  if @routes.size() >= max_routes and not @routes.has(ends) { fail Rejection.full }
  @routes.put(ends, route)
}

spec fn State.needs_route(self, sender: Site, receiver: Site) -> Bool {
  any id: TestId {
    @tests.row(id) is some(test)
      and test.stage is not :complete(_)
      and test.order.sender == sender
      and test.order.receiver == receiver
  }
}

pub fn State.remove_route(edit self, sender: Site, receiver: Site) {
  claim identical(self, State { ..old self, routes: @routes })
  claim @routes.differs_only_at(old @routes, (sender, receiver))
  claim if succeeds { @routes.row((sender, receiver)) is none } else { identical(self, old self) }
  claim succeeds
    == ((old self).routes.has((sender, receiver)) and not (old self).needs_route(sender, receiver))

  if not @routes.has((sender, receiver)) { fail Rejection.noroute }
  if @tests.count_by(it => it.route, (sender, receiver)) > 0 { fail Rejection.used }
  @routes.remove((sender, receiver))
}

// ## Tests

pub fn State.test(self, id: TestId) -> Test { @tests.get(id) else fail Rejection.missing }

// Returns the time that a test waits from, if it's queued or requeued now. The clock alone would
// put it ahead of older tests after being set back, and could do so in a tie.
fn State.back_of_queue(self, now: Moment) -> Moment {
  claim now <= result
  claim every id: TestId {
    if @tests.row(id)?.stage is some(:waiting(since)) { since < result }
  }

  newest = @tests.all_by(it => it.waiting).reversed().limit(1).values()
  some(:waiting(since)) = newest.first()?.stage else return now
  next = Moment.checked_from_micros(since.micros() + 1) else panic("it's not yet the year 20,000")
  max(now, next)
}

// Repeating an order returns the test that it queued, for as long as that test is kept.
pub fn State.queue(edit self, order: Order, now: Moment) -> TestId {
  // The id is that of a test with this order, and no other test is touched.
  claim if fails { identical(self, old self) }
  claim if succeeds {
    @tests.row(result)?.order == order and @tests.differs_only_at(old @tests, result)
  }

  // An order with a new label and a route is taken while there's room.
  spec is_new = every id: TestId { (old self).tests.row(id)?.order.label != order.label }
  spec has_route = (old self).routes.has((order.sender, order.receiver))
  claim if is_new and has_route and (old self).tests.size() < 10_000 { succeeds }

  // Either that test was there already, or it joins the back of the queue.
  claim if succeeds {
    if (old self).tests.has(result) {
      identical(self, old self)
    } else {
      @tests.row(result)?.stage == :waiting((old self).back_of_queue(now))
    }
  }

  if @tests.find(it => it.label, order.label) is some((id, test)) {
    if test.order != order { fail Rejection.conflict }
    return id
  }

  if not @routes.has((order.sender, order.receiver)) { fail Rejection.noroute }

  // Room for the result is taken now, so a run never has to be thrown away.
  unfinished = @tests.size() - @tests.count_by(it => it.stage, "complete")
  if unfinished >= max_unfinished_tests or @tests.size() >= max_tests { fail Rejection.full }

  @tests_ever_queued += 1
  id = TestId(@tests_ever_queued)
  @tests.insert(id, Test(order, @back_of_queue(now)))
  id
}

pub fn State.cancel(edit self, id: TestId) {
  // An engineer can't remove a result.
  claim succeeds == ((old self).tests.row(id) is some(test) and test.stage is not :complete(_))
  claim @tests.differs_only_at(old @tests, id)
  claim @tests.row(id) == if succeeds { none } else { (old self).tests.row(id) }

  if @test(id).stage is :complete(_) { fail Rejection.complete }
  @release(id)
}

// The rules refuse any other way of removing a test, and main.stet says who may call this.
fn State.release(edit self, id: TestId) {
  @tests.remove(id)
  @released.clear()
  @released.put(id, true)
}

// ## Slots

// A test that was waiting has begun its next attempt, with no reports. Its slot starts two seconds
// after `second`, lasts as long as was asked, and has both sites and all of its route's links
// reserved.
spec fn State.has_started(self, before: State, id: TestId, second: Moment) -> Bool {
  before.tests.row(id) is some(earlier)
    and earlier.stage is :waiting(_)
    and @tests.row(id) is some(test)
    and test.order == earlier.order
    and test.attempt == earlier.attempt + 1
    and test.stage is :running(run)
    and run.sent is none
    and run.received is none
    and run.slot.start.micros() == second.micros() + 2_000_000
    and run.slot.end == run.slot.start + Duration.from_seconds(test.order.seconds)
    and before.routes.row((test.order.sender, test.order.receiver)) is some(route)
    and run.links == route.links
    and @calendar.holds(test.order.sender, test.order.receiver, run.links, Reservation {
      test: id,
      slot: run.slot,
    })
}

spec fn State.has_only_started_tests(self, before: State, now: Moment) -> Bool {
  every id: TestId {
    @tests.row(id) == before.tests.row(id) or @has_started(before, id, now.round_down(1s))
  }
}

spec fn State.needs(self, id: TestId, resource: Resource) -> Bool {
  @tests.row(id) is some(test)
    and @routes.row((test.order.sender, test.order.receiver)) is some(route)
    and calendar.is_among(resource, test.order.sender, test.order.receiver, route.links)
}

// The time that a test has waited from, if it's waiting and both of its agents are ready.
spec fn State.ready_since(self, id: TestId, ready: Set<Site>) -> Moment? {
  test = try @tests.row(id)
  :waiting(since) = test.stage else return none
  if ready.has(test.order.sender) and ready.has(test.order.receiver) { since } else { none }
}

// A test is ready, and no ready test that needs any of the same sites or links is ahead of it.
spec fn State.is_first_in_line(self, id: TestId, ready: Set<Site>) -> Bool {
  @ready_since(id, ready) is some(since) and every other: TestId {
    if @ready_since(other, ready) is some(earlier)
        and (earlier < since or (earlier == since and other < id)) {
      every resource: Resource { not (@needs(id, resource) and @needs(other, resource)) }
    }
  }
}

// All of a test's sites and links will be free by this time.
spec fn State.is_clear(self, id: TestId, time: Moment) -> Bool {
  every resource: Resource {
    if @needs(id, resource) { @calendar.is_free(resource, time) }
  }
}

spec fn State.is_running(self, id: TestId) -> Bool { @tests.row(id)?.stage is some(:running(_)) }

// Gives a slot to each waiting test whose agents are both ready and whose sites and links are free,
// taking them from the longest wait to the shortest. A test may pass an older one that's blocked,
// but only if it will be out of the way by that one's turn.
pub fn State.dispatch(edit self, ready: Set<Site>, now: Moment) {
  // No test is dropped, and none is touched unless both of its agents are ready.
  claim every id: TestId {
    if (old self).tests.row(id) is some(test) {
      @tests.has(id)
        and (@tests.row(id) == test
          or (ready.has(test.order.sender) and ready.has(test.order.receiver)))
    }
  }

  claim @calendar.follows(old @calendar, now)
  claim @has_only_started_tests(old self, now)
  claim identical(@routes, old @routes)

  // A test that's first in line starts as soon as its sites and links are free.
  claim every id: TestId {
    if (old self).is_first_in_line(id, ready) and (old self).is_clear(id, now.round_down(1s)) {
      @is_running(id)
    }
  }

  // Until then, nothing that passes it puts that time off.
  claim every id: TestId {
    every turn: Moment {
      if (old self).is_first_in_line(id, ready) and (old self).is_clear(id, turn) {
        @is_running(id) or @is_clear(id, turn)
      }
    }
  }

  second = now.round_down(1s)  // Slots are in whole seconds.
  var blocked = Waitlist()
  queue = @tests.all_by(it => it.waiting).to_list()
  prove every j in 0..queue.size {
    every i in 0..j {
      queue[i].1.stage is :waiting(earlier)
        and queue[j].1.stage is :waiting(since)
        and (earlier < since or (earlier == since and queue[i].0 <= queue[j].0))
    }
  }

  for done, (id, test) in queue {
    invariant @has_only_started_tests(old self, now)
    invariant identical(@routes, old @routes)
    invariant every resource: Resource {
      @is_untouched(old self, blocked, resource) or any i in 0..done {
        (old self).ready_since(queue[i].0, ready) is not none
          and (old self).needs(queue[i].0, resource)
      }
    }

    invariant every i in 0..done {
      if (old self).is_first_in_line(queue[i].0, ready) and not @is_running(queue[i].0) {
        @holds_turn(old self, blocked, queue[i].0, second)
      }
    }

    if ready.has(test.order.sender) and ready.has(test.order.receiver) {
      spec is_new = every i in 0..done { queue[i].0 != id }
      prove every resource: Resource {
        if is_new and (old self).is_first_in_line(id, ready) and (old self).needs(id, resource) {
          @is_untouched(old self, blocked, resource)
        }
      }

      prove every resource: Resource { @needs(id, resource) == (old self).needs(id, resource) }
      @start_or_block(id, test.order, edit blocked, second)
      prove every i in 0..done {
        if (old self).is_first_in_line(queue[i].0, ready) and not @is_running(queue[i].0) {
          @holds_turn(old self, blocked, queue[i].0, second)
        }
      }

      prove if (old self).is_first_in_line(id, ready) and not @is_running(id) {
        @holds_turn(old self, blocked, id, second)
      } by {
        cases is_new
      }
    }
  }

  prove every id: TestId {
    if (old self).ready_since(id, ready) is not none {
      any i in 0..queue.size { queue[i].0 == id }
    }
  }

  prove every id: TestId {
    if (old self).is_first_in_line(id, ready) and not @is_running(id) {
      @holds_turn(old self, blocked, id, second)
    }
  }

  prove every id: TestId {
    every resource: Resource { @needs(id, resource) == (old self).needs(id, resource) }
  }
}

spec fn State.is_untouched(self, before: State, blocked: Waitlist, resource: Resource) -> Bool {
  @calendar.latest.row(resource) == before.calendar.latest.row(resource)
    and blocked.first_turn(resource) is none
}

// The resource is free by this turn, and no test may take it for any longer.
spec fn State.is_held_for(self, blocked: Waitlist, resource: Resource, turn: Moment) -> Bool {
  @calendar.is_free(resource, turn)
    and blocked.first_turn(resource) is some(first)
    and first <= turn
}

spec fn State.holds_turn(
  self,
  before: State,
  blocked: Waitlist,
  id: TestId,
  second: Moment,
) -> Bool {
  every turn: Moment {
    if before.is_clear(id, turn) {
      second < turn and every resource: Resource {
        if before.needs(id, resource) { @is_held_for(blocked, resource, turn) }
      }
    }
  }
}

// Gives a test a slot, or else a turn among the blocked.
fn State.start_or_block(
  edit self,
  id: TestId,
  order: Order,
  edit blocked: Waitlist,
  second: Moment,
) {
  proved require @tests.row(id)?.order == order

  claim identical(@routes, old @routes) and @tests.differs_only_at(old @tests, id)
  claim @tests.has(id)
  claim identical(self, old self) or @has_started(old self, id, second)
  claim @calendar.follows(old @calendar, second)
  claim every resource: Resource {
    if not (old self).needs(id, resource) {
      @calendar.latest.row(resource) == (old self).calendar.latest.row(resource)
        and blocked.first_turn(resource) == (old blocked).first_turn(resource)
    }
  }

  claim every resource: Resource {
    every turn: Moment {
      if (old self).is_held_for(old blocked, resource, turn) {
        @is_held_for(blocked, resource, turn)
      }
    }
  }

  claim if (every resource: Resource {
    if (old self).needs(id, resource) { (old blocked).first_turn(resource) is none }
  }) {
    @is_running(id) or @holds_turn(old self, blocked, id, second)
  }

  Order { sender, receiver, seconds, .. } = order
  route = @routes.get((sender, receiver)) else panic("a route is kept while a test needs it")
  resources = calendar.resources_of(sender, receiver, route.links)
  free_at = @calendar.free_at(resources, second)
  slot = Slot { start: second + notice, end: second + notice + Duration.from_seconds(seconds) }
  if free_at > second or blocked.is_delayed_by(resources, slot.end) {
    return blocked.add(resources, free_at, slot.end - second)
  }

  @calendar.reserve(resources, Reservation { test: id, slot }, second)
  _ = @tests.update(id, started => started.start(slot, route.links))
}

// Returns the test that a site has to run, from when it's given the slot until that ends or the
// site reports.
pub fn State.assignment(self, site: Site, now: Moment) -> (TestId, Test, Slot)? {
  Reservation { test: id, slot } = try @calendar.latest.get(calendar.site(site))
  test = try @tests.get(id)
  is_due = now < slot.end and test.stage is :running(_) and test.report_of(site) is none
  if is_due { (id, test, slot) } else { none }
}

// ## Reports

// Returns the stage that the report leaves the test in.
pub fn State.add_report(edit self, id: TestId, report: Report, now: Moment) -> Stage {
  claim identical(self, State { ..old self, tests: @tests })
  claim @tests.differs_only_at(old @tests, id)

  // A report that the test awaits is always stored, a repeat changes nothing, and any other is
  // refused.
  spec earlier = (old self).tests.row(id)
  claim succeeds
    == (earlier is some(test) and (test.awaits(report, now) or test.has_report(report)))
  claim if earlier is some(test) and test.awaits(report, now) {
    @tests.row(id) is some(later) and later.has_taken(report, test, (old self).back_of_queue(now))
  } else {
    @tests.row(id) == earlier
  }

  claim if succeeds { @tests.row(id)?.stage == result }

  var test = @test(id)
  test.add_report(report, now, @back_of_queue(now))
  @tests.put(id, test)
  test.stage
}

pub fn State.abandon(edit self, id: TestId, site: Site, attempt: Int, now: Moment) {
  claim identical(self, State { ..old self, tests: @tests })
  claim @tests.differs_only_at(old @tests, id)

  // Either end of the current attempt can requeue it, and nobody else can.
  spec earlier = (old self).tests.row(id)
  claim succeeds == (earlier is some(test) and test.is_being_run_by(site, attempt))
  claim if succeeds and earlier is some(test) {
    @tests.row(id) is some(later)
      and later.is_requeued(test, :failed, (old self).back_of_queue(now))
  } else {
    @tests.row(id) == earlier
  }

  back = @back_of_queue(now)
  if not @tests.update(id, test => test.abandon(site, attempt, back)) { fail Rejection.missing }
}

pub fn State.requeue_unreported(edit self, now: Moment) {
  // It requeues just the runs whose slots ended a minute ago or more, and leaves those reserved.
  claim identical(self, State { ..old self, tests: @tests })
  claim every id: TestId {
    if (old self).tests.row(id) is some(test)
        and test.stage is :running(run)
        and now - run.slot.end >= 60s {
      @tests.row(id) is some(later)
        and later.is_requeued(test, :unreported, (old self).back_of_queue(now))
    } else {
      @tests.row(id) == (old self).tests.row(id)
    }
  }

  back = @back_of_queue(now)
  for (id, test) in @tests.all_with_key(it => it.stage, "running").to_list() {
    invariant every other: TestId {
      @tests.row(other) == (old self).tests.row(other)
        or ((old self).tests.row(other) is some(earlier)
          and earlier.is_overdue(now - report_time)
          and @tests.row(other) is some(later)
          and later.is_requeued(earlier, :unreported, back))
    }

    if test.is_overdue(now - report_time) { _ = @tests.update(id, late => late.time_out(back)) }
  }
}

// ## Results

// Returns the first few of the tests that await an archive, by id.
pub fn State.results(self, limit: Int) -> List<(TestId, Test)> {
  @tests.all_with_key(it => it.stage, "complete").limit(limit).to_list()
}

pub fn State.confirm(edit self, id: TestId) {
  // An archive can remove nothing but the result that it names.
  claim succeeds == ((old self).tests.row(id) is some(test) and test.stage is :complete(_))
  claim @tests.differs_only_at(old @tests, id)
  claim @tests.row(id) == if succeeds { none } else { (old self).tests.row(id) }

  if @test(id).stage is not :complete(_) { fail Rejection.unfinished }
  @release(id)
}
