// These tests call the State directly, with no disk and no network. Times are in seconds.
import ./presence { RollCall }

fn at(second: Int) -> Moment { Moment.from_seconds(second) }

fn name(text: Str) -> Name { Name.of(text) else panic("not a name") }

fn sites(names: Str) -> Set<Site> { Set.of(names.words().map(word => name(word))) }

// Loads a route, given as "SENDER RECEIVER LINK…".
fn State.add_route(edit self, path: Str, now: Int = 0) {
  words = path.words().map(word => name(word))
  @load_route(Route.checked(words[0], words[1], words[2..]) else panic("not a route"), at(now))
}

// Loads a route, and queues a test on it.
fn State.add_test(edit self, path: Str, seconds: bandwidth_test.Seconds, now: Int = 0) {
  @add_route(path, now)
  words = path.words().map(word => name(word))
  label = name("test-{@tests_ever_queued + 1}")
  _ = @queue(Order { label, sender: words[0], receiver: words[1], seconds }, at(now))
}

fn State.give_slots(edit self, ready: Set<Site>, now: Int, paused: Set<Site> = Set()) {
  @dispatch(RollCall { taken_at: at(now), ready, paused }.lineup(@calendar), at(now))
}

// Dispatches, and returns the ids of the tests that got a slot.
fn State.started(edit self, ready: Str, now: Int) -> List<Int> {
  waiting = @tests.all_by(it => it.waiting).keys()
  @give_slots(sites(ready), now)
  waiting.filter(id => @tests.get(id)?.stage is some(:running(_))).map(id => Int(id))
}

// Completes a test from a to b that's in its first attempt.
fn State.complete(edit self, id: Int, now: Int) {
  for site in sites("a b") {
    _ = @add_report(TestId(id), Report { site, attempt: 1, bytes: 9, ms: 10_000 }, at(now))
  }
}

const every_100 = Plan { sender: "a", receiver: "b", seconds: 10, period: 100, offset: 0, tries: 2 }

fn state_with_one_route() -> State {
  var state = State.new()
  state.add_route("a b x")
  state
}

// Test 1 has the slot from 2 to 12.
fn state_with_one_run() -> State {
  var state = State.new()
  state.add_test("a b x", 10)
  expect state.started("a b", 0) == [1]
  state
}

// Makes an edit to a copy, in a change at this time. Returns the name of the first of the store's
// rules that it breaks, if any.
fn State.broken_rule(self, now: Int, make_edit: fn(edit State) fails Rejection) -> Text? {
  var after = copy self, tx = saved_state.fake_tx("", at(now))
  make_edit(edit after)
  saved_state.run_rules(self, after, edit tx)
  tx.broken_rule.map(rule => "{rule.text()}")
}

// ## Renaming a link

test "a renamed link stays reserved under each name that it has had, even for a canceled test" {
  var state = state_with_one_run()
  if each(true, false) { state.cancel(TestId(1)) }
  expect state.rename_link("x", "y") == 1 and state.rename_link("y", "z") == 1
  link: Link = each("x", "y", "z")
  if link != "z" {
    state.add_route("c d fresh")
    expect state.rename_link("fresh", link) == 1
  }

  state.add_test("c d {link}", 10)
  expect state.started("c d", 11) == []
  expect state.started("c d", 12) == [2]
}

test "a link whose new name was reserved before waits for whichever slot ends later" {
  seconds: bandwidth_test.Seconds = each(5, 10, 20)
  var state = state_with_one_run()
  state.add_test("c d y", seconds)
  expect state.started("c d", 0) == [2]
  state.add_route("c d z")

  expect state.broken_rule(5, it => { _ = it.rename_link("x", "y") }) is none
  expect state.rename_link("x", "y") == 1
  state.add_test("e f y", 10)
  free_at = 2 + max(10, seconds)
  expect state.started("e f", free_at - 1) == []
  expect state.started("e f", free_at) == [3]
}

test "a clock that's set back doesn't lead to a slot inside one from before a rename" {
  var state = state_with_one_run()
  expect state.broken_rule(500, it => { _ = it.rename_link("x", "y") }) is none
  expect state.rename_link("x", "y") == 1
  state.add_test("c d y", 10)
  expect state.started("c d", 5) == []
}

test "a link doesn't take over the reservation of a site with its name" {
  var state = state_with_one_run()
  state.add_test("c d a", 10)
  expect state.rename_link("a", "b") == 1
  expect state.started("c d", 1) == [2]
}

test "a retry after a rename has the new name" {
  var state = state_with_one_run()
  expect state.rename_link("x", "y") == 1
  state.fail_attempt(TestId(1), "a", 1, at(5))
  expect state.started("a b", 12) == [1]
  expect state.test(TestId(1)).stage is :running(run) and run.links == ["y"]
}

// ## A route that changes during its slot

test "a new route reserves all of its links, even once the test is complete and confirmed" {
  var state = state_with_one_run()
  state.complete(1, 11)
  state.confirm(TestId(1))
  state.remove_route("a", "b")
  state.add_route("{each("a b", "b a")} y z", 11)
  state.add_test("c d {each("y", "z")}", 10, 11)
  expect state.started("c d", 11) == []
  expect state.started("c d", 12) == [2]
}

test "a new route back puts off the turn of an older test that needs its link" {
  var state = state_with_one_run()
  state.add_test("c d x y", 10)
  state.add_test("e f z", 20)
  expect state.started("c d e f", 0) == [3]
  state.add_route("f e y", 5)
  expect state.started("c d e f", 21) == []
  expect state.started("c d e f", 22) == [2]
}

test "a route reserves nothing if its sites are in different slots, or theirs has ended" {
  var state = state_with_one_run()
  state.add_test("c d y", 10)
  expect state.started("c d", 0) == [2]
  (ends, now) = each(("a d", 5), ("a e", 5), ("a b", 12))
  state.add_route("{ends} z", now)
  state.add_test("e f z", 10)
  expect state.started("e f", 5) == [3]
}

test "a link that a route gains waits for whichever slot ends later" {
  seconds: bandwidth_test.Seconds = each(5, 10, 20)
  var state = state_with_one_run()
  state.add_test("c d y", seconds)
  expect state.started("c d", 0) == [2]

  expect state.broken_rule(5, it => it.add_route("a b y", 5)) is none
  state.add_route("a b y", 5)
  state.add_test("e f y", 10)
  free_at = 2 + max(10, seconds)
  expect state.started("e f", free_at - 1) == []
  expect state.started("e f", free_at) == [3]
}

// ## Reports

// Reports on test 1's first attempt, and returns the stage that it's left in.
fn State.report(edit self, site: Site, ms: reports.Count, now: Moment) -> Text {
  @add_report(TestId(1), Report { site, attempt: 1, bytes: 1_000, ms }, now).word()
}

test "nine seconds into a slot, a first report may be of ten seconds and no more" {
  var state = state_with_one_run()
  expect state.report("c", 10_001, at(11)) fails :foreign
  expect state.report("a", 10_001, at(11)) fails :early
  expect state.report("a", 10_000, at(11)) == "running"
  expect state.report("a", 99_000, at(11)) fails :conflict
  expect state.report("b", 9_000, at(11)) == "complete"
}

test "no report is taken before a slot's start, and any is from its end" {
  var state = state_with_one_run()
  expect state.report("a", 0, at(2) - 1us) fails :early
  expect state.report("a", Int.max_value(), at(12) - 1us) fails :early
  expect state.report("a", Int.max_value(), at(12)) == "running"
}

test "a stored report can be repeated after the clock is set back" {
  var state = state_with_one_run()
  for second in [12, 3, 0] { expect state.report("a", 10_000, at(second)) == "running" }
}

// ## Rounds

fn State.labels(self) -> Text {
  @tests.all().values().map(test => "{test.order.label}").join(" ")
}

// Returns a series' next due time, and its counts of rounds queued and skipped.
fn State.progress(self, called: Name) -> (Int, Int, Int) {
  row = @series.get(called) else panic("no such series")
  (row.next_due, row.queued, row.skipped)
}

test "a series begins with the first due second after it's saved" {
  var state = state_with_one_route()
  state.add_series("m", every_100, at(100) - 1us)
  state.add_series("n", every_100, at(100))
  state.queue_rounds(at(100) - 1us)
  expect state.labels() == ""
  state.queue_rounds(at(100))
  expect state.labels() == "m@100" and state.progress("n") == (200, 0, 0)
}

test "after an outage, rounds go by their own due times, and behind every waiting test" {
  var state = state_with_one_route()
  state.add_series("a", Plan { ..every_100, offset: 10 }, at(0))
  state.add_series("c", Plan { ..every_100, period: 20 }, at(0))
  state.add_series("b", Plan { ..every_100, offset: 40 }, at(0))
  state.add_series("d", Plan { ..every_100, offset: 90 }, at(0))
  state.add_test("a b x", 10, 9_000)
  state.queue_rounds(at(250))
  expect state.labels() == "test-1 d@190 a@210 b@240 c@240"
  expect state.tests.all_by(it => it.waiting).keys().map(id => Int(id)) == [1, 2, 3, 4, 5]
}

test "a round is skipped if a result has its label" {
  var state = state_with_one_route()
  state.add_series("m", every_100, at(0))
  state.queue_rounds(at(100))
  expect state.started("a b", 100) == [1]
  state.complete(1, 112)

  state.stop_series("m")
  state.add_series("m", every_100, at(0))
  state.queue_rounds(at(100))
  expect state.labels() == "m@100" and state.progress("m") == (200, 0, 1)
}

test "abandoned tests are listed among the other results, and one from QUEUE is never abandoned" {
  var state = state_with_one_route()
  state.add_series("m", Plan { ..every_100, tries: 9 }, at(-1))
  state.queue_rounds(at(0))
  state.add_test("c d y", 10)
  for attempt in 1..=10 {
    ids = state.started("a b c d", 12 * attempt)
    expect ids == if attempt <= 9 { [1, 2] } else { [2] }
    for id in ids {
      state.fail_attempt(TestId(id), if id == 1 { "a" } else { "c" }, attempt, at(12 * attempt))
    }
  }

  state.add_test("a b x", 10)
  expect state.started("a b", 200) == [3]
  state.complete(3, 212)
  expect state.results(100).map(result => Int(result.0)) == [1, 3]
}

// ## Limits

test "the last room goes to the first round, and the others are skipped for good" {
  var state = state_with_one_route()
  for _ in 0..9_999 { state.add_test("c d y", 10) }
  for called in sites("n m") { state.add_series(called, every_100, at(0)) }
  state.queue_rounds(at(100))
  state.cancel(TestId(1))
  state.queue_rounds(at(101))
  expect state.progress("m") == (200, 1, 0) and state.progress("n") == (200, 0, 1)

  // An abandoned round leaves room for another.
  for attempt in 1..=2 {
    expect state.started("a b", 100 + 12 * attempt) == [10_000]
    state.fail_attempt(TestId(10_000), "a", attempt, at(100 + 12 * attempt))
  }

  state.queue_rounds(at(200))
  expect state.progress("m") == (300, 2, 0) and state.progress("n") == (300, 1, 1)
}

test "a full table of routes takes no more, but a route can still be replaced" {
  var state = State.new()
  for i in 0..100_000 { state.add_route("a {i} x") }

  expect state.add_route("a b x") fails :full
  state.add_route("a 0 y")

  // A retired link is refused first.
  expect state.rename_link("y", "z") == 1
  expect state.add_route("a b y") fails :renamed
}

test "a link can be renamed in 10,000 routes and no more, and the other refusals come first" {
  var state = state_with_one_route()
  for i in 0..10_000 { state.add_route("c {i} x y") }

  expect state.rename_link("x", "y") fails :conflict
  expect state.rename_link("x", "z") fails :full
  expect state.routes.all().values().all(route => route.links[0] == "x")
  state.remove_route("a", "b")
  expect state.rename_link("x", "z") == 10_000
  expect state.routes.all().values().all(route => route.links == ["z", "y"])
}

test "there's room for 10,000 series, and a series' refusals come in order" {
  var state = state_with_one_route()
  for i in 0..10_000 { state.add_series(name("{i}"), every_100, at(0)) }

  state.add_series("0", every_100, none)
  expect state.add_series("0", Plan { ..every_100, receiver: "c" }, none) fails :conflict
  expect state.add_series("m", Plan { ..every_100, receiver: "c" }, none) fails :noroute
  expect state.add_series("m", every_100, none) fails :full
  state.stop_series("0")
  expect state.add_series("m", every_100, none) fails :doubt
  state.add_series("m", every_100, at(0))
}

test "when results pile up, new tests are refused until an archive confirms some" {
  set_time_limit(120s)
  var state = State.new()
  ready = sites("a b")
  for id in 1..=100_000 {
    state.add_test("a b x", 10)
    state.give_slots(ready, 12 * id)
    state.complete(id, 12 * id + 12)
  }

  expect state.add_test("a b x", 10) fails :full
  state.add_series("m", every_100, at(0))
  state.queue_rounds(at(100))
  expect state.progress("m") == (200, 0, 1)
  expect state.results(2).map(result => Int(result.0)) == [1, 2]
  state.confirm(TestId(1))
  state.add_test("a b x", 10)
}
