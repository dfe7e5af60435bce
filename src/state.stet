// The stored data, and the changes that clients make to tests. Its parts have the other changes,
// and the rules that they all follow.
part state_routes, state_series, scheduler, state_rules

import server/rules
import server/saved_state
import server/store
import ./bandwidth_test { Order, Run, Slot, Stage, Test, TestId }
import ./calendar { Calendar, Reservation, Resource }
import ./names { Label, Link, Name, Site }
import ./presence { Lineup }
import ./rejection { Rejection }
import ./release { Release }
import ./reports { Report }
import ./routes { Route }
import ./series { Plan, Series }
import ./waitlist { Waitlist }

const max_unfinished_tests = 10_000
const max_tests = 100_000  // This includes the results that await an archive.

// How long after a slot's end its reports may come.
pub const report_time = 60s

// The store's time, tx.now, stands still while the clock is set back by up to this much.
pub const longest_standstill = 60s

pub data TestIndexes {
  label: store.Index<Label>,
  stage: store.Index<Text>,                // waiting, running or finished
  route: store.Index<(Site, Site)>,        // the tests that still need each route
  waiting: store.Index<(Moment, TestId)>,  // the queue, from the longest wait to the shortest
  round_of: store.Index<Name>,             // the unfinished round of each series
}

pub TestIndexes is store.Indexes<TestId, Test> {
  fn add_keys(edit self, id: TestId, test: Test) {
    @label.add_unique(test.order.label)
    @stage.add(if test.stage.is_finished() { "finished" } else { test.stage.word() })
    if test.stage is :waiting(since) { @waiting.add((since, id)) }
    if not test.stage.is_finished() {
      @route.add((test.order.sender, test.order.receiver))
      if test.order.round is some(round) { @round_of.add_unique(round.series) }
    }
  }
}

pub data SeriesIndexes { route: store.Index<(Site, Site)>, next_due: store.Index<Int> }

pub SeriesIndexes is store.Indexes<Name, Series> {
  fn add_keys(edit self, _name: Name, row: Series) {
    @route.add((row.plan.sender, row.plan.receiver))
    @next_due.add(row.next_due)
  }
}

pub type State {
  pub readonly routes: store.Table<(Site, Site), Route> = store.Table(),
  pub readonly tests: store.Table<TestId, Test, store.InMemory, TestIndexes> = store.Table(),
  pub readonly series: store.Table<Name, Series, store.InMemory, SeriesIndexes> = store.Table(),
  pub readonly calendar: Calendar = Calendar(),
  retired: store.Table<Link, Bool> = store.Table(),  // the names that renames have taken away
  tests_ever_queued: Int = 0,
  last_release: Release = Release(),
}

pub State is store.Tables

pub const database = saved_state.Database<State>.new()

pub fn State.new() -> State { State {} }

// Makes one change, and returns once it's on disk. A change that's rejected leaves no trace.
pub fn save<T: Copy + Owned>(apply: saved_state.Edit<State, T, Rejection>) -> T {
  database.change(rules.no_caller(), apply)
}

// ## Tests

pub fn State.test(self, id: TestId) -> Test { @tests.get(id) else fail Rejection.missing }

// Returns the time that a test waits from, if it's queued or requeued now. The clock alone would
// put it ahead of older tests after being set back, and could do so in a tie.
fn State.back_of_queue(self, now: Moment) -> Moment {
  claim now <= result
  claim every id: TestId {
    if @tests.row(id)?.stage is some(:waiting(since)) { since < result }
  }

  newest = @tests.all_by(it => it.waiting).reversed().limit(1).values()
  some(:waiting(since)) = newest.first()?.stage else return now
  next = Moment.checked_from_micros(since.micros() + 1) else panic("it's not yet the year 20,000")
  max(now, next)
}

// Repeating an order returns the test that it queued, for as long as that test is kept.
pub fn State.queue(edit self, order: Order, now: Moment) -> TestId {
  // The id is that of a test with this order, and no other test is touched.
  claim if fails { identical(self, old self) }
  claim if succeeds {
    @tests.row(result)?.order == order and @tests.differs_only_at(old @tests, result)
  }

  // An order with a new label and a route is taken while there's room.
  spec is_new = every id: TestId { (old self).tests.row(id)?.order.label != order.label }
  spec has_route = (old self).routes.has((order.sender, order.receiver))
  claim if is_new and has_route and (old self).tests.size() < 10_000 { succeeds }

  // Either that test was there already, or it joins the back of the queue.
  claim if succeeds {
    if (old self).tests.has(result) {
      identical(self, old self)
    } else {
      @tests.row(result)?.stage == :waiting((old self).back_of_queue(now))
    }
  }

  if @tests.find(it => it.label, order.label) is some((id, test)) {
    if test.order != order { fail Rejection.conflict }
    return id
  }

  if not @routes.has((order.sender, order.receiver)) { fail Rejection.noroute }
  if not @has_room_for_test() { fail Rejection.full }
  @enqueue(order, now)
}

pub fn State.unfinished_count(self) -> Int {
  @tests.size() - @tests.count_by(it => it.stage, "finished")
}

// Room for the result is taken as a test is queued, so a run never has to be thrown away.
fn State.has_room_for_test(self) -> Bool {
  @unfinished_count() < max_unfinished_tests and @tests.size() < max_tests
}

fn State.enqueue(edit self, order: Order, now: Moment) -> TestId {
  @tests_ever_queued += 1
  id = TestId(@tests_ever_queued)
  @tests.insert(id, Test(order, @back_of_queue(now)))
  id
}

pub fn State.cancel(edit self, id: TestId) {
  // An engineer can't remove a result.
  claim succeeds == ((old self).tests.row(id) is some(test) and not test.stage.is_finished())
  claim @tests.differs_only_at(old @tests, id)
  claim @tests.row(id) == if succeeds { none } else { (old self).tests.row(id) }

  if @test(id).stage.is_finished() { fail Rejection.complete }
  @release(id)
}

// The rules refuse any other way of removing a test, and main.stet says who may call this.
fn State.release(edit self, id: TestId) {
  @tests.remove(id)
  @last_release.mark(id)
}

// ## Reports

// Returns the stage that the report leaves the test in.
pub fn State.add_report(edit self, id: TestId, report: Report, now: Moment) -> Stage {
  claim identical(self, State { ..old self, tests: @tests })
  claim @tests.differs_only_at(old @tests, id)

  // A report that the test awaits is always stored, a repeat changes nothing, and any other is
  // refused.
  spec earlier = (old self).tests.row(id)
  claim succeeds
    == (earlier is some(test) and (test.awaits(report, now) or test.has_report(report)))
  claim if earlier is some(test) and test.awaits(report, now) {
    @tests.row(id) is some(later) and later.has_taken(report, test, (old self).back_of_queue(now))
  } else {
    @tests.row(id) == earlier
  }

  claim if succeeds { @tests.row(id)?.stage == result }

  var test = @test(id)
  test.add_report(report, now, @back_of_queue(now))
  @tests.put(id, test)
  test.stage
}

pub fn State.fail_attempt(edit self, id: TestId, site: Site, attempt: Int, now: Moment) {
  claim identical(self, State { ..old self, tests: @tests })
  claim @tests.differs_only_at(old @tests, id)

  // Either end of the current attempt can fail it, and nobody else can.
  spec earlier = (old self).tests.row(id)
  claim succeeds == (earlier is some(test) and test.is_being_run_by(site, attempt))
  claim if succeeds and earlier is some(test) {
    @tests.row(id) is some(later)
      and later.has_ended_in_fault(test, :failed, (old self).back_of_queue(now))
  } else {
    @tests.row(id) == earlier
  }

  back = @back_of_queue(now)
  if not @tests.update(id, test => test.fail_attempt(site, attempt, back)) {
    fail Rejection.missing
  }
}

// Requeues each run whose reports are overdue, or abandons it if that was a round's last try.
pub fn State.time_out_runs(edit self, now: Moment) {
  // It times out just the runs whose slots ended a minute ago or more, and leaves those reserved.
  claim identical(self, State { ..old self, tests: @tests })
  claim every id: TestId {
    if (old self).tests.row(id) is some(test)
        and test.stage is :running(run)
        and now - run.slot.end >= 60s {
      @tests.row(id) is some(later)
        and later.has_ended_in_fault(test, :unreported, (old self).back_of_queue(now))
    } else {
      @tests.row(id) == (old self).tests.row(id)
    }
  }

  claim if (old self).keeps_slots_apart() { @keeps_slots_apart() }

  back = @back_of_queue(now)
  running = @tests.all_with_key(it => it.stage, "running").to_list()
  for done, (id, test) in running {
    invariant every i in 0..done {
      @tests.row(running[i].0) is some(seen) and not seen.is_overdue(now - report_time)
    }

    invariant every other: TestId {
      @tests.row(other) == (old self).tests.row(other)
        or ((old self).tests.row(other) is some(earlier)
          and earlier.is_overdue(now - report_time)
          and @tests.row(other) is some(later)
          and later.has_ended_in_fault(earlier, :unreported, back))
    }

    if test.is_overdue(now - report_time) { _ = @tests.update(id, late => late.time_out(back)) }
  }
}

// ## Results

// Returns the first few of the tests that await an archive, by id.
pub fn State.results(self, limit: Int) -> List<(TestId, Test)> {
  claim every (id, test) in result { @tests.row(id) == test and test.stage.is_finished() }

  @tests.all_with_key(it => it.stage, "finished").limit(limit).to_list()
}

pub fn State.confirm(edit self, id: TestId) {
  // An archive can remove nothing but the result that it names.
  claim succeeds == ((old self).tests.row(id) is some(test) and test.stage.is_finished())
  claim @tests.differs_only_at(old @tests, id)
  claim @tests.row(id) == if succeeds { none } else { (old self).tests.row(id) }

  if not @test(id).stage.is_finished() { fail Rejection.unfinished }
  @release(id)
}
