// These tests call the State directly, with no disk and no network. Times are in seconds.

fn at(second: Int) -> Moment { Moment.from_seconds(second) }

fn name(text: Str) -> Name { Name.of(text) else panic("not a name") }

fn sites(names: Str) -> Set<Site> { Set.of(names.words().map(word => name(word))) }

// Loads a route, given as "SENDER RECEIVER LINK…", and queues a test on it.
fn State.add_test(edit self, path: Str, seconds: bandwidth_test.Seconds, now: Int = 0) {
  words = path.words().map(word => name(word))
  @load_route(Route.checked(words[0], words[1], words[2..]) else panic("not a route"))
  label = name("test-{@tests_ever_queued + 1}")
  _ = @queue(Order { label, sender: words[0], receiver: words[1], seconds }, at(now))
}

// Dispatches, and returns the ids of the tests that got a slot.
fn State.started(edit self, ready: Str, now: Int) -> List<Int> {
  waiting = @tests.all_by(it => it.waiting).keys()
  @dispatch(sites(ready), at(now))
  waiting.filter(id => @tests.get(id)?.stage is some(:running(_))).map(id => Int(id))
}

// ## Slots

test "a test waits until both of its agents are ready" {
  var state = State.new()
  state.add_test("a b x", 10)
  for ready in ["", "a", "b", "a c"] { expect state.started(ready, 0) == [] }
  expect state.started("a b", 5) == [1]
  expect state.test(TestId(1)).stage is :running(run)
    and run.slot == Slot { start: at(7), end: at(17) }
}

test "tests that share a link or a site take turns" {
  var state = State.new()
  state.add_test("a b x y", 10)
  state.add_test(each("c d z y", "a c z", "c a z", "b c z", "c b z", "b a z"), 10)
  expect state.started("a b c d", 0) == [1]
  expect state.started("a b c d", 11) == []
  expect state.started("a b c d", 12) == [2]
}

test "tests that share nothing run together, even if a link is called after a site" {
  var state = State.new()
  state.add_test("a b x", 10)
  state.add_test("c d a", 10)
  expect state.started("a b c d", 0) == [1, 2]
}

test "a canceled test's slot stays reserved" {
  var state = State.new()
  state.add_test("a b x", 10)
  state.add_test("c d x", 10)
  expect state.started("a b", 0) == [1]
  state.cancel(TestId(1))
  expect state.started("c d", 11) == []
  expect state.started("c d", 12) == [2]
}

test "a clock that's set back doesn't lead to a slot inside an earlier one" {
  var state = State.new()
  state.add_test("a b x", 10)
  expect state.started("a b", 100) == [1]
  expect state.started("a b", 500) == []
  state.add_test("c d x", 10)
  expect state.started("c d", 105) == []
}

// ## The rules
// These tests break each of `State.rules` on purpose, which the commands never do.

// Returns whether the rules allow this edit. Test 1 has link x until 12, and test 2 waits for it.
fn is_allowed(now: Int, make_edit: fn(edit State) fails Rejection) -> Bool {
  var before = State.new()
  before.add_test("a b x", 10)
  before.add_test("c d x", 10)
  expect before.started("a b c d", 0) == [1]

  var after = copy before, tx = saved_state.fake_tx("", at(now))
  make_edit(edit after)
  saved_state.run_rules(before, after, edit tx)
  tx.broken_rule is none
}

fn State.force_start(edit self, start: Int, reserved: [Name]) {
  slot = Slot { start: at(start), end: at(start + 10) }
  @calendar.reserve(calendar.resources_of("c", "d", reserved), Reservation {
    test: TestId(2),
    slot,
  })

  _ = @tests.update(TestId(2), test => test.start(slot, ["x"]))
}

test "a reservation can't be taken early, or for a slot that overlaps it" {
  expect is_allowed(12, state => state.force_start(14, ["x"]))
  expect not is_allowed(11, state => state.force_start(14, ["x"]))
  expect not is_allowed(12, state => state.force_start(11, ["x"]))
}

test "a test can't start without reserving its links" {
  expect not is_allowed(12, state => state.force_start(14, []))
}
