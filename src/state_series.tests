// Series and their rounds. These use the helpers in state.tests.

fn State.labels(self) -> Text {
  @tests.all().values().map(test => "{test.order.label}").join(" ")
}

test "a series begins with the first due second after it's saved" {
  var state = state_with_one_route()
  state.add_series("m", every_100, at(100) - 1us)
  state.add_series("n", every_100, at(100))
  state.queue_rounds(at(100) - 1us)
  expect state.labels() == ""
  state.queue_rounds(at(100))
  expect state.labels() == "m@100" and state.progress("n") == (200, 0, 0)
}

test "after an outage, rounds go by their own due times, and behind every waiting test" {
  var state = state_with_one_route()
  state.add_series("a", Plan { ..every_100, offset: 10 }, at(0))
  state.add_series("c", Plan { ..every_100, period: 20 }, at(0))
  state.add_series("b", Plan { ..every_100, offset: 40 }, at(0))
  state.add_series("d", Plan { ..every_100, offset: 90 }, at(0))
  state.add_test("a b x", 10, 9_000)
  state.queue_rounds(at(250))
  expect state.labels() == "test-1 d@190 a@210 b@240 c@240"
  expect state.tests.all_by(it => it.waiting).keys().map(id => Int(id)) == [1, 2, 3, 4, 5]
}

test "a round is skipped if a result has its label" {
  var state = state_with_one_route()
  state.add_series("m", every_100, at(0))
  state.queue_rounds(at(100))
  expect state.started("a b", 100) == [1]
  state.complete(1, 112)

  state.stop_series("m")
  state.add_series("m", every_100, at(0))
  state.queue_rounds(at(100))
  expect state.labels() == "m@100" and state.progress("m") == (200, 0, 1)
}

test "abandoned tests are listed among the other results, and one from QUEUE is never abandoned" {
  var state = state_with_one_route()
  state.add_series("m", Plan { ..every_100, tries: 9 }, at(-1))
  state.queue_rounds(at(0))
  state.add_test("c d y", 10)
  for attempt in 1..=10 {
    ids = state.started("a b c d", 12 * attempt)
    expect ids == if attempt <= 9 { [1, 2] } else { [2] }
    for id in ids {
      state.fail_attempt(TestId(id), if id == 1 { "a" } else { "c" }, attempt, at(12 * attempt))
    }
  }

  state.add_test("a b x", 10)
  expect state.started("a b", 200) == [3]
  state.complete(3, 212)
  expect state.results(100).map(result => Int(result.0)) == [1, 3]
}

// ## Limits

test "the last room goes to the first round, and the others are skipped for good" {
  var state = state_with_one_route()
  for _ in 0..9_999 { state.add_test("c d y", 10) }
  for called in sites("n m") { state.add_series(called, every_100, at(0)) }
  state.queue_rounds(at(100))
  state.cancel(TestId(1))
  state.queue_rounds(at(101))
  expect state.progress("m") == (200, 1, 0) and state.progress("n") == (200, 0, 1)

  // An abandoned round leaves room for another.
  for attempt in 1..=2 {
    expect state.started("a b", 100 + 12 * attempt) == [10_000]
    state.fail_attempt(TestId(10_000), "a", attempt, at(100 + 12 * attempt))
  }

  state.queue_rounds(at(200))
  expect state.progress("m") == (300, 2, 0) and state.progress("n") == (300, 1, 1)
}

test "there's room for 10,000 series, and a series' refusals come in order" {
  var state = state_with_one_route()
  for i in 0..10_000 { state.add_series(name("{i}"), every_100, at(0)) }

  state.add_series("0", every_100, none)
  expect state.add_series("0", Plan { ..every_100, receiver: "c" }, none) fails :conflict
  expect state.add_series("m", Plan { ..every_100, receiver: "c" }, none) fails :noroute
  expect state.add_series("m", every_100, none) fails :full
  state.stop_series("0")
  expect state.add_series("m", every_100, none) fails :doubt
  state.add_series("m", every_100, at(0))
}
