// Changes to routes. These use the helpers in state.tests, and the drawn ones are in
// scheduler.tests.

// ## Renaming a link

test "a renamed link stays reserved under each name that it has had, even for a canceled test" {
  var state = state_with_one_run()
  if each(true, false) { state.cancel(TestId(1)) }
  expect state.rename_link("x", "y") == 1 and state.rename_link("y", "z") == 1
  link: Link = each("x", "y", "z")
  if link != "z" {
    state.add_route("c d fresh")
    expect state.rename_link("fresh", link) == 1
  }

  state.add_test("c d {link}", 10)
  expect state.started("c d", 11) == []
  expect state.started("c d", 12) == [2]
}

test "a link whose new name was reserved before waits for whichever slot ends later" {
  seconds: bandwidth_test.Seconds = each(5, 10, 20)
  var state = state_with_one_run()
  state.add_test("c d y", seconds)
  expect state.started("c d", 0) == [2]
  state.add_route("c d z")

  expect state.broken_rule(5, it => { _ = it.rename_link("x", "y") }) is none
  expect state.rename_link("x", "y") == 1
  state.add_test("e f y", 10)
  free_at = 2 + max(10, seconds)
  expect state.started("e f", free_at - 1) == []
  expect state.started("e f", free_at) == [3]
}

test "a clock that's set back doesn't lead to a slot inside one from before a rename" {
  var state = state_with_one_run()
  expect state.broken_rule(500, it => { _ = it.rename_link("x", "y") }) is none
  expect state.rename_link("x", "y") == 1
  state.add_test("c d y", 10)
  expect state.started("c d", 5) == []
}

test "a link doesn't take over the reservation of a site with its name" {
  var state = state_with_one_run()
  state.add_test("c d a", 10)
  expect state.rename_link("a", "b") == 1
  expect state.started("c d", 1) == [2]
}

test "a retry after a rename has the new name" {
  var state = state_with_one_run()
  expect state.rename_link("x", "y") == 1
  state.fail_attempt(TestId(1), "a", 1, at(5))
  expect state.started("a b", 12) == [1]
  expect state.test(TestId(1)).stage is :running(run) and run.links == ["y"]
}

// ## A route that changes during its slot

test "a new route reserves all of its links, even once the test is complete and confirmed" {
  var state = state_with_one_run()
  state.complete(1, 11)
  state.confirm(TestId(1))
  state.remove_route("a", "b")
  state.add_route("{each("a b", "b a")} y z", 11)
  state.add_test("c d {each("y", "z")}", 10, 11)
  expect state.started("c d", 11) == []
  expect state.started("c d", 12) == [2]
}

test "a new route back puts off the turn of an older test that needs its link" {
  var state = state_with_one_run()
  state.add_test("c d x y", 10)
  state.add_test("e f z", 20)
  expect state.started("c d e f", 0) == [3]
  state.add_route("f e y", 5)
  expect state.started("c d e f", 21) == []
  expect state.started("c d e f", 22) == [2]
}

test "a route reserves nothing if its sites are in different slots, or theirs has ended" {
  var state = state_with_one_run()
  state.add_test("c d y", 10)
  expect state.started("c d", 0) == [2]
  (ends, now) = each(("a d", 5), ("a e", 5), ("a b", 12))
  state.add_route("{ends} z", now)
  state.add_test("e f z", 10)
  expect state.started("e f", 5) == [3]
}

test "a link that a route gains waits for whichever slot ends later" {
  seconds: bandwidth_test.Seconds = each(5, 10, 20)
  var state = state_with_one_run()
  state.add_test("c d y", seconds)
  expect state.started("c d", 0) == [2]

  expect state.broken_rule(5, it => it.add_route("a b y", 5)) is none
  state.add_route("a b y", 5)
  state.add_test("e f y", 10)
  free_at = 2 + max(10, seconds)
  expect state.started("e f", free_at - 1) == []
  expect state.started("e f", free_at) == [3]
}

// ## Limits

test "a full table of routes takes no more, but a route can still be replaced" {
  var state = State.new()
  for i in 0..100_000 { state.add_route("a {i} x") }

  expect state.add_route("a b x") fails :full
  state.add_route("a 0 y")

  // A retired link is refused first.
  expect state.rename_link("y", "z") == 1
  expect state.add_route("a b y") fails :renamed
}

test "a link can be renamed in 10,000 routes and no more, and the other refusals come first" {
  var state = state_with_one_route()
  for i in 0..10_000 { state.add_route("c {i} x y") }

  expect state.rename_link("x", "y") fails :conflict
  expect state.rename_link("x", "z") fails :full
  expect state.routes.all().values().all(route => route.links[0] == "x")
  state.remove_route("a", "b")
  expect state.rename_link("x", "z") == 10_000
  expect state.routes.all().values().all(route => route.links == ["z", "y"])
}
