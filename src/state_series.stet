// The changes to standing series, and the rounds that they queue.
part of state

const max_series = 10_000

// Repeating a plan changes nothing. `now` is none if the clock is in doubt.
pub fn State.add_series(edit self, name: Name, plan: Plan, now: Moment?) {
  claim identical(self, State { ..old self, series: @series })
  claim @series.differs_only_at(old @series, name)

  spec earlier = (old self).series.row(name)
  spec can_add = earlier is none
    and (old self).routes.has((plan.sender, plan.receiver))
    and (old self).series.size() < 10_000
  claim if can_add and now is some(time) {
    succeeds and @series.row(name) == Series(plan, time)
  } else {
    succeeds == (earlier?.plan == plan) and identical(self, old self)
  }

  if @series.get(name) is some(saved) {
    if saved.plan != plan { fail Rejection.conflict }
    return
  }

  if not @routes.has((plan.sender, plan.receiver)) { fail Rejection.noroute }
  if @series.size() >= max_series { fail Rejection.full }
  saved_at = now else fail Rejection.doubt
  @series.insert(name, Series(plan, saved_at))
}

pub fn State.stop_series(edit self, name: Name) {
  // It removes just that series, and none of its tests.
  claim identical(self, State { ..old self, series: @series })
  claim @series.differs_only_at(old @series, name) and not @series.has(name)
  claim succeeds == (old self).series.has(name)

  if not @series.has(name) { fail Rejection.missing }
  @series.remove(name)
}

// The name of a test's series, if it's an unfinished round.
spec fn State.unfinished_round_of(self, id: TestId) -> Name? {
  test = try @tests.row(id)
  if test.stage.is_finished() { none } else { test.order.round?.series }
}

// A test is a new round at the back of the queue, and is the only unfinished one of its series.
spec fn State.is_new_round(self, before: State, id: TestId) -> Bool {
  not before.tests.has(id)
    and before.tests_ever_queued < Int(id) <= @tests_ever_queued
    and @tests.row(id) is some(test)
    and test.attempt == 0
    and test.stage is :waiting(since)
    and test.order.round is some(round)
    and @has_counted_as_queued(before, test.order)
    and every other: TestId {
      (other == id or @unfinished_round_of(other) != round.series)
        and if before.tests.row(other)?.stage is some(:waiting(earlier)) { earlier < since }
    }
}

spec fn State.has_only_added_rounds(self, before: State) -> Bool {
  before.tests_ever_queued <= @tests_ever_queued
    and identical(self, State {
      ..before,
      tests: @tests,
      series: @series,
      tests_ever_queued: @tests_ever_queued,
    })
    and every id: TestId {
      @tests.row(id) == before.tests.row(id) or @is_new_round(before, id)
    }
}

// A series was due, and has counted each round up to now. If it counted one as queued, that's
// there.
spec fn State.has_caught_up(self, before: State, name: Name, now: Moment) -> Bool {
  before.series.row(name) is some(earlier)
    and earlier.next_due <= now.seconds()
    and @series.row(name) is some(later)
    and later.follows(earlier)
    and later.is_counted_through(now.seconds())
    and if later.queued != earlier.queued {
      any id: TestId {
        not before.tests.has(id) and @unfinished_round_of(id) == name
      }
    }
}

// Queues or skips each round that's due. They go by due time, and then by name.
pub fn State.queue_rounds(edit self, now: Moment) {
  claim @has_only_added_rounds(old self)
  claim if (old self).keeps_slots_apart() { @keeps_slots_apart() }
  claim every name: Name {
    if (old self).series.row(name) is some(row) and row.next_due <= now.seconds() {
      @has_caught_up(old self, name, now)
    } else {
      @series.row(name) == (old self).series.row(name)
    }
  }

  second = now.seconds()
  due = @series.all_by(it => it.next_due).through(second).to_list()
  in_order = due.sorted_by(((name, row)) => (row.latest_due(second), name[..]))
  for done, (name, _) in in_order {
    invariant @has_only_added_rounds(old self)
    invariant every other: Name {
      @series.row(other) == (old self).series.row(other) or @has_caught_up(old self, other, now)
    }

    invariant every i in 0..done {
      @series.row(in_order[i].0) is some(row) and second < row.next_due
    }

    @queue_latest_round(name, now)
  }
}

// The test and its count are in one change, so no crash can separate them.
fn State.queue_latest_round(edit self, name: Name, now: Moment) {
  claim @has_only_added_rounds(old self) and @has_caught_up(old self, name, now)
  claim @series.differs_only_at(old @series, name)

  // It's only skipped if another is unfinished, its label is taken, or there may be no room.
  claim if (old self).series.row(name) is some(earlier)
      and @series.row(name)?.queued == earlier.queued {
    (old self).tests.size() >= 10_000 or any id: TestId {
      (old self).unfinished_round_of(id) == name
        or (old self).tests.row(id)?.order.label
          == earlier.plan.order_for(name, earlier.latest_due(now.seconds())).label
    }
  }

  var row = @series.get(name) else panic("the series was just listed")
  order = row.plan.order_for(name, row.latest_due(now.seconds()))
  can_queue = @tests.find(it => it.round_of, name) is none
    and @tests.find(it => it.label, order.label) is none
    and @has_room_for_test()
  if can_queue { _ = @enqueue(order, now) }
  row.count_rounds(now.seconds(), can_queue)
  @series.put(name, row)
}
