// The changes to standing series, and the rounds that they queue.
part of state

const max_series = 10_000

// Repeating a plan changes nothing. `now` is none if the clock is in doubt.
pub fn State.add_series(edit self, name: Name, plan: Plan, now: Moment?) {
  claim identical(self, State { ..old self, series: @series })
  claim @series.differs_only_at(old @series, name)

  spec earlier = (old self).series.row(name)
  spec can_add = earlier is none
    and (old self).routes.has((plan.sender, plan.receiver))
    and (old self).series.size() < 10_000
  claim if can_add and now is some(time) {
    succeeds and @series.row(name) == Series(plan, time)
  } else {
    succeeds == (earlier?.plan == plan) and identical(self, old self)
  }

  if @series.get(name) is some(saved) {
    if saved.plan != plan { fail Rejection.conflict }
    return
  }

  if not @routes.has((plan.sender, plan.receiver)) { fail Rejection.noroute }
  if @series.size() >= max_series { fail Rejection.full }
  saved_at = now else fail Rejection.doubt
  @series.insert(name, Series(plan, saved_at))
}

pub fn State.stop_series(edit self, name: Name) {
  // It removes just that series, and none of its tests.
  claim identical(self, State { ..old self, series: @series })
  claim @series.differs_only_at(old @series, name) and not @series.has(name)
  claim succeeds == (old self).series.has(name)

  if not @series.has(name) { fail Rejection.missing }
  @series.remove(name)
}

// Queues or skips each round that's due. They go by due time, and then by name.
pub fn State.queue_rounds(edit self, now: Moment) {
  second = now.seconds()
  due = @series.all_by(it => it.next_due).through(second).to_list()
  for (name, _) in due.sorted_by(((name, row)) => (row.latest_due(second), name[..])) {
    @queue_latest_round(name, now)
  }
}

// The test and its count are in one change, so no crash can separate them.
fn State.queue_latest_round(edit self, name: Name, now: Moment) {
  var row = @series.get(name) else panic("the series was just listed")
  order = row.plan.order_for(name, row.latest_due(now.seconds()))
  can_queue = @tests.count_by(it => it.round_of, name) == 0
    and @tests.count_by(it => it.label, order.label) == 0
    and @has_room_for_test()
  if can_queue { _ = @enqueue(order, now) }
  row.count_rounds(now.seconds(), can_queue)
  @series.put(name, row)
}
