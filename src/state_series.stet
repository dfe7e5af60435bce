// The changes to standing series.
part of state

const max_series = 10_000

// Repeating a plan changes nothing. `now` is none if the clock is in doubt.
pub fn State.add_series(edit self, name: Name, plan: Plan, now: Moment?) {
  claim identical(self, State { ..old self, series: @series })
  claim @series.differs_only_at(old @series, name)

  spec earlier = (old self).series.row(name)
  spec can_add = earlier is none
    and (old self).routes.has((plan.sender, plan.receiver))
    and (old self).series.size() < 10_000
  claim if can_add and now is some(time) {
    succeeds and @series.row(name) == Series(plan, time)
  } else {
    succeeds == (earlier?.plan == plan) and identical(self, old self)
  }

  if @series.get(name) is some(saved) {
    if saved.plan != plan { fail Rejection.conflict }
    return
  }

  if not @routes.has((plan.sender, plan.receiver)) { fail Rejection.noroute }
  if @series.size() >= max_series { fail Rejection.full }
  saved_at = now else fail Rejection.doubt
  @series.insert(name, Series(plan, saved_at))
}

pub fn State.stop_series(edit self, name: Name) {
  // It removes just that series, and none of its tests.
  claim identical(self, State { ..old self, series: @series })
  claim @series.differs_only_at(old @series, name) and not @series.has(name)
  claim succeeds == (old self).series.has(name)

  if not @series.has(name) { fail Rejection.missing }
  @series.remove(name)
}
