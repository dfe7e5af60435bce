// These tests break each of `State.rules` on purpose, which the commands never do. They use the
// helpers in state.tests.

// Test 1 has link x until 12, and test 2 waits for it.
fn state_with_two_tests() -> State {
  var state = State.new()
  state.add_test("a b x", 10)
  state.add_test("c d x", 10)
  expect state.started("a b c d", 0) == [1]
  state
}

// ## Slots

// Starts test 2 as if the time were 12.
fn State.force_start(edit self, reserved: [Name], crossed: [Name] = ["x"], end: Int = 24) {
  slot = Slot { start: at(14), end: at(end) }
  resources = calendar.resources_of("c", "d", reserved)
  @calendar.reserve(resources, Reservation { test: TestId(2), slot }, at(12))
  _ = @tests.update(TestId(2), test => test.start(slot, crossed))
}

const first_reservation = Reservation { test: TestId(1), slot: Slot { start: at(2), end: at(12) } }

test "a reservation can't be taken early, removed, or replaced by a slot that overlaps it" {
  state = state_with_two_tests()
  expect state.broken_rule(12, it => it.force_start(["x"])) is none
  expect state.broken_rule(11, it => it.force_start(["x"]))
    == "a reservation lasts until its slot ends"

  // A Calendar has no way to make these edits.
  overlapping = Reservation { test: TestId(2), slot: Slot { start: at(11), end: at(21) } }
  expect not may_replace(first_reservation, overlapping, at(12))
  expect not may_replace(first_reservation, none, at(12))
}

test "a link can only join a slot by taking its link's place, or being added to its sites' route" {
  ends: (Site, Site) = each(("a", "b"), ("c", "d"))
  links: List<Link> = each(["y"], ["x"], ["z"], ["x", "y"])
  broken = state_with_two_tests().broken_rule(5, it => {
    it.routes.put(ends, Route { sender: ends.0, receiver: ends.1, links })
    it.calendar.join_slot("y", first_reservation)
  })

  may_join = links == ["y"] or (links == ["x", "y"] and ends.0 == "a")
  expect broken == if may_join { none } else { "a new slot doesn't start in the past" }
}

test "a rename can't shorten the new name's reservation" {
  var state = state_with_one_run()
  state.add_test("c d y", 20)
  expect state.started("c d", 0) == [2]

  broken = state.broken_rule(2, it => {
    it.add_route("a b y")
    it.calendar.reserve([calendar.link("y")], first_reservation, at(2))
  })

  expect broken == "a reservation lasts until its slot ends"
}

test "a new slot can't start in the past" {
  state = state_with_two_tests()
  expect state.broken_rule(14, it => it.force_start(["x"])) is none
  expect state.broken_rule(15, it => it.force_start(["x"]))
    == "a new slot doesn't start in the past"
}

test "a slot can't start in the past on sites and links that were never reserved" {
  now = each(14, 15)
  broken = state_with_two_tests().broken_rule(now, it => {
    it.add_test("e f y", 10)
    expect it.started("e f", 12) == [3]
  })

  expect broken == if now == 14 { none } else { "a new slot doesn't start in the past" }
}

test "a slot may only start before its change's time by as much as the clock was set back" {
  (clock, now) = (each(14, 15), each(15, 73, 74))
  Clock.now.answer_next(at(clock))
  broken = state_with_two_tests().broken_rule(now, it => it.force_start(["x"]))
  match (clock, now) {
    (15, _) => expect broken == "a new slot doesn't start in the past"
    (_, 74) => expect broken == "a new slot starts at most 59 seconds before its change"
    else => expect broken is none
  }
}

test "a test can't start without reserving its links" {
  expect state_with_two_tests().broken_rule(12, it => it.force_start([]))
    == "a new slot has both sites and every link reserved"
}

test "a slot can't leave out one of its route's links, or have another length" {
  state = state_with_two_tests()
  rule = "a new slot has its route's links and the length asked for"
  expect state.broken_rule(12, it => it.force_start([], crossed: [])) == rule
  expect state.broken_rule(12, it => it.force_start(["y"], crossed: ["y"])) == rule
  expect state.broken_rule(12, it => it.force_start(["x"], end: each(23, 25))) == rule
}

// ## Reports and results

test "a result can't be changed" {
  var state = state_with_one_run()
  state.complete(1, 12)
  requeued = Test(state.test(TestId(1)).order, at(20))
  expect state.broken_rule(20, it => it.tests.put(TestId(1), requeued))
    == "a result is never changed"
}

test "a result has to come from the test's own run" {
  var elsewhere = State.new()
  elsewhere.add_test("a b {each("x", "y")}", 10)
  second = each(0, 1)
  expect elsewhere.started("a b", second) == [1]
  elsewhere.complete(1, 12)

  result = elsewhere.test(TestId(1))
  is_same_run = second == 0 and result.stage is :complete(outcome) and outcome.links == ["x"]
  rule = "a result is a run, and is complete only if its reports agree"
  expect state_with_two_tests().broken_rule(12, it => it.tests.put(TestId(1), result))
    == if is_same_run { none } else { rule }
}

test "a round can't be abandoned without having run" {
  var state = state_with_one_route()
  state.add_series("m", Plan { ..every_100, tries: 1 }, at(0))
  state.queue_rounds(at(100))
  broken = state.broken_rule(100, it => {
    expect it.started("a b", 100) == [1]
    it.fail_attempt(TestId(1), "a", 1, at(100))
  })

  expect broken == "a result is a run, and is complete only if its reports agree"
}

test "a report can't be stored before its time has passed" {
  var later = state_with_one_run()
  for site in sites(each("a", "b", "a b")) { _ = later.report(site, 10_000, at(12)) }

  (state, reported) = (state_with_two_tests(), later.test(TestId(1)))
  expect state.broken_rule(11, it => it.tests.put(TestId(1), reported)) is none
  expect state.broken_rule(10, it => it.tests.put(TestId(1), reported))
    == "a report during a slot is of time that has passed"
}

test "an attempt's number can't be used again" {
  state = state_with_two_tests()
  expect state.broken_rule(5, it => it.fail_attempt(TestId(1), "a", 1, at(5))) is none
  never_run = Test(state.test(TestId(1)).order, at(5))
  expect state.broken_rule(5, it => it.tests.put(TestId(1), never_run))
    == "each slot is a new attempt"
}

// ## Tests and their ids

test "a test can't be dropped, even along with one that's canceled" {
  state = state_with_two_tests()
  rule = "a test is kept until it's released"
  expect state.broken_rule(1, it => it.cancel(TestId(1))) is none
  expect state.broken_rule(1, it => it.tests.remove(TestId(each(1, 2)))) == rule
  broken = state.broken_rule(1, it => {
    it.cancel(TestId(1))
    it.tests.remove(TestId(2))
  })

  expect broken == rule
}

test "a test can't be swapped for another" {
  state = state_with_two_tests()
  order = Order { label: "test-2", sender: "c", receiver: "d", seconds: 10 }
  expect state.broken_rule(1, it => it.tests.put(TestId(2), Test(order, at(1)))) is none
  other = Order { ..order, seconds: 9 }
  expect state.broken_rule(1, it => it.tests.put(TestId(2), Test(other, at(1))))
    == "a test stays what was asked for"
}

test "the count of ids can't go back, or be left behind" {
  state = state_with_two_tests()
  rule = "an id is never used again"
  order = Order { label: "new", sender: "c", receiver: "d", seconds: 10 }
  expect state.broken_rule(1, it => { _ = it.queue(order, at(1)) }) is none
  expect state.broken_rule(1, it => it.tests.put(TestId(each(0, 3)), Test(order, at(1)))) == rule
  expect state.broken_rule(1, it => { it.tests_ever_queued = 1 }) == rule
}

// ## Rounds

// Series m has its first round due at 100.
fn state_with_one_series() -> State {
  var state = state_with_one_route()
  state.add_series("m", every_100, at(0))
  state
}

fn State.force_count(edit self, is_queued: Bool) {
  _ = @series.update("m", row => row.count_rounds(100, is_queued))
}

test "a round can't be counted early, uncounted, or counted as queued without its test" {
  var state = state_with_one_series()
  rule = "each due round is counted once"
  expect state.broken_rule(100, it => it.queue_rounds(at(100))) is none
  expect state.broken_rule(99, it => it.queue_rounds(at(100))) == rule
  expect state.broken_rule(100, it => it.force_count(is_queued: true)) == rule

  state.queue_rounds(at(100))
  expect state.broken_rule(100, it => it.series.put("m", Series(every_100, at(0)))) == rule
}

test "a round can't be queued without being counted as queued" {
  broken = state_with_one_series().broken_rule(100, it => {
    _ = it.enqueue(every_100.order_for("m", 100), at(100))
    if each(false, true) { it.force_count(is_queued: false) }
  })

  expect broken == "a round is queued as it's counted"
}
