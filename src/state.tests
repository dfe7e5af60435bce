// These tests call the State directly, with no disk and no network. Times are in seconds. Each of
// its parts has a file of tests too, and they share the helpers here.
import ./presence { RollCall }

fn at(second: Int) -> Moment { Moment.from_seconds(second) }

fn name(text: Str) -> Name { Name.of(text) else panic("not a name") }

fn sites(names: Str) -> Set<Site> { Set.of(names.words().map(word => name(word))) }

// Loads a route, given as "SENDER RECEIVER LINK…".
fn State.add_route(edit self, path: Str, now: Int = 0) {
  words = path.words().map(word => name(word))
  @load_route(Route.checked(words[0], words[1], words[2..]) else panic("not a route"), at(now))
}

// Loads a route, and queues a test on it.
fn State.add_test(edit self, path: Str, seconds: bandwidth_test.Seconds, now: Int = 0) {
  @add_route(path, now)
  words = path.words().map(word => name(word))
  label = name("test-{@tests_ever_queued + 1}")
  _ = @queue(Order { label, sender: words[0], receiver: words[1], seconds }, at(now))
}

fn State.give_slots(edit self, ready: Set<Site>, now: Int, paused: Set<Site> = Set()) {
  @dispatch(RollCall { taken_at: at(now), ready, paused }.lineup(@calendar), at(now))
}

// Dispatches, and returns the ids of the tests that got a slot.
fn State.started(edit self, ready: Str, now: Int) -> List<Int> {
  waiting = @tests.all_by(it => it.waiting).keys()
  @give_slots(sites(ready), now)
  waiting.filter(id => @tests.get(id)?.stage is some(:running(_))).map(id => Int(id))
}

// Completes a test from a to b that's in its first attempt.
fn State.complete(edit self, id: Int, now: Int) {
  for site in sites("a b") {
    _ = @add_report(TestId(id), Report { site, attempt: 1, bytes: 9, ms: 10_000 }, at(now))
  }
}

// Reports on test 1's first attempt, and returns the stage that it's left in.
fn State.report(edit self, site: Site, ms: reports.Count, now: Moment) -> Text {
  @add_report(TestId(1), Report { site, attempt: 1, bytes: 1_000, ms }, now).word()
}

// Returns a series' next due time, and its counts of rounds queued and skipped.
fn State.progress(self, called: Name) -> (Int, Int, Int) {
  row = @series.get(called) else panic("no such series")
  (row.next_due, row.queued, row.skipped)
}

const every_100 = Plan { sender: "a", receiver: "b", seconds: 10, period: 100, offset: 0, tries: 2 }

fn state_with_one_route() -> State {
  var state = State.new()
  state.add_route("a b x")
  state
}

// Test 1 has the slot from 2 to 12.
fn state_with_one_run() -> State {
  var state = State.new()
  state.add_test("a b x", 10)
  expect state.started("a b", 0) == [1]
  state
}

// Makes an edit to a copy, in a change at this time. Returns the name of the first of the store's
// rules that it breaks, if any.
fn State.broken_rule(self, now: Int, make_edit: fn(edit State) fails Rejection) -> Text? {
  var after = copy self, tx = saved_state.fake_tx("", at(now))
  make_edit(edit after)
  saved_state.run_rules(self, after, edit tx)
  tx.broken_rule.map(rule => "{rule.text()}")
}

// ## Reports

test "nine seconds into a slot, a first report may be of ten seconds and no more" {
  var state = state_with_one_run()
  expect state.report("c", 10_001, at(11)) fails :foreign
  expect state.report("a", 10_001, at(11)) fails :early
  expect state.report("a", 10_000, at(11)) == "running"
  expect state.report("a", 99_000, at(11)) fails :conflict
  expect state.report("b", 9_000, at(11)) == "complete"
}

test "no report is taken before a slot's start, and any is from its end" {
  var state = state_with_one_run()
  expect state.report("a", 0, at(2) - 1us) fails :early
  expect state.report("a", Int.max_value(), at(12) - 1us) fails :early
  expect state.report("a", Int.max_value(), at(12)) == "running"
}

test "a stored report can be repeated after the clock is set back" {
  var state = state_with_one_run()
  for second in [12, 3, 0] { expect state.report("a", 10_000, at(second)) == "running" }
}

// ## Results

test "when results pile up, new tests are refused until an archive confirms some" {
  set_time_limit(120s)
  var state = State.new()
  ready = sites("a b")
  for id in 1..=100_000 {
    state.add_test("a b x", 10)
    state.give_slots(ready, 12 * id)
    state.complete(id, 12 * id + 12)
  }

  expect state.add_test("a b x", 10) fails :full
  state.add_series("m", every_100, at(0))
  state.queue_rounds(at(100))
  expect state.progress("m") == (200, 0, 1)
  expect state.results(2).map(result => Int(result.0)) == [1, 2]
  state.confirm(TestId(1))
  state.add_test("a b x", 10)
}
