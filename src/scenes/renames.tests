// RELINK, and the names that it retires.
import tasks
import server/scenarios { kill, power_loss }
import ../main {
  assignment, before_due_time, begin_run, complete_run, current_second, keep_alive, make_ready,
  page, queue, reconnect, restart_after, send, sign_in, time_until, wait_until, with_server,
  with_shared_link,
}

with scenarios

const the_rename = "RELINK core-1 core-9"
const three_routes: List<Text> = ["a b west-2 core-1", "b a core-1 west-2", "b c core-10 b"]
const renamed_routes: List<Text> = ["a b west-2 core-9", "b a core-9 west-2", "b c core-10 b"]

fn with_three_routes(scenario: fn()) {
  with_server(() => {
    for route in three_routes { expect send("ann", "ROUTE {route}") == "OK" }
    scenario()
  })
}

test "a link is renamed at its place in every route, and stays so after a crash" {
  with_three_routes(() => {
    expect send("ann", the_rename) == "OK 2"
    expect page("ann", "ROUTES") == renamed_routes

    restart_after(kill)
    expect page("ann", "ROUTES") == renamed_routes
    expect send("ann", the_rename) == "ERR missing"
  })
}

test "a site isn't renamed, and a link may take a site's name" {
  with_three_routes(() => {
    expect send("ann", "RELINK b metro-1") == "OK 1"
    expect page("ann", "ROUTES") == three_routes[..2] + ["b c core-10 metro-1"]
    expect send("ann", "RELINK a x") == "ERR missing"
    expect send("ann", "RELINK west-2 a") == "OK 2"
    expect page("ann", "ROUTES") == ["a b a core-1", "b a core-1 a", "b c core-10 metro-1"]
  })
}

test "a rename's refusals come in order, and change nothing" {
  with_three_routes(() => {
    for (names, refusal) in [
      ("core-1 core-1", "bad"),
      ("nope nope", "bad"),
      ("core-1 Core-9", "bad"),
      ("Core-1 core-9", "bad"),
      ("nope core-1", "missing"),
      ("core core-9", "missing"),
      ("core-1 west-2", "conflict"),
      ("core-1 core-10", "conflict"),
    ] {
      expect send("ann", "RELINK {names}") == "ERR {refusal}"
    }

    expect send("ann", "RELINK core-1 {"x".repeat(65)}") == "ERR bad"
    for (name, line) in [("bob", "RELINK core-1"), ("a", the_rename), ("vault", the_rename)] {
      sign_in(name)
      expect send(name, line) == "ERR unknown"
    }

    expect page("ann", "ROUTES") == three_routes
  })
}

test "a test that was waiting has the new name in its result" {
  with_three_routes(() => {
    expect send("ann", "QUEUE x b a 10") == "OK 1"
    expect send("ann", the_rename) == "OK 2"
    expect send("ann", "SHOW 1") == "OK 1 x b a 10 waiting 0"

    make_ready("a b")
    slot = complete_run(1, "b a")
    sign_in("vault")
    expect page("vault", "RESULTS")
      == ["1 x b a 10 complete 1 {slot} 1000 10000 1000 10000 core-9 west-2"]
  })
}

test "a series goes on under the new name, and its earlier results keep the old one" {
  before_due_time(t => {
    for route in three_routes { expect send("ann", "ROUTE {route}") == "OK" }
    expect send("ann", "REPEAT m b a 10 100 0 2") == "OK"
    first = complete_run(1, "b a")

    keep_alive(time_until(t + 80))
    listed = page("ann", "SERIES")
    expect send("ann", the_rename) == "OK 2"
    expect page("ann", "SERIES") == listed
    second = complete_run(2, "b a")
    sign_in("vault")
    expect page("vault", "RESULTS") == [
      "1 m@{t} b a 10 complete 1 {first} 1000 10000 1000 10000 core-1 west-2",
      "2 m@{t + 100} b a 10 complete 1 {second} 1000 10000 1000 10000 core-9 west-2",
    ]
  })
}

test "of two renames that race for one link or one name, just one is made" {
  with_three_routes(() => {
    sign_in("bob")
    (rival, refusal, routes) = each(
      ("core-1 z", "ERR missing", ["a b west-2 z", "b a z west-2"]),
      ("west-2 core-9", "ERR conflict", ["a b core-9 core-1", "b a core-1 core-9"]),
    )
    (ann, bob) = simulate(only: [], () => {
      tasks.all(() => send("ann", the_rename), () => send("bob", "RELINK {rival}"))
    })

    if ann == "OK 2" {
      expect bob == refusal and page("ann", "ROUTES") == renamed_routes
    } else {
      expect ann == refusal and bob == "OK 2"
      expect page("ann", "ROUTES") == [routes[0], routes[1], "b c core-10 b"]
    }
  })
}

test "whatever fails, a rename reaches every route or none, and its link stays reserved" {
  with_three_routes(() => {
    make_ready("a b")
    expect send("ann", "QUEUE t a b 100") == "OK 1"
    first = assignment("a")
    reply = simulate(() => send("ann", the_rename))

    restart_after(power_loss)
    routes = page("ann", "ROUTES")
    was_saved = routes == renamed_routes
    expect was_saved or (routes == three_routes and reply != "OK 2")
    expect send("ann", "ROUTE {three_routes[0]}") == if was_saved { "ERR renamed" } else { "OK" }
    expect send("ann", the_rename) == if was_saved { "ERR missing" } else { "OK 2" }

    queue("u", "c d core-9")
    make_ready("c d")
    wait_until(first.end - 30)
    expect assignment("c").start >= first.end
  })
}

// ## Retired names

test "a rename may give out an old name, so two links can swap names" {
  with_three_routes(() => {
    for names in ["core-1 spare", "west-2 core-1", "spare west-2"] {
      expect send("ann", "RELINK {names}") == "OK 2"
    }

    expect page("ann", "ROUTES") == ["a b core-1 west-2", "b a west-2 core-1", "b c core-10 b"]
    expect send("ann", "ROUTE c b spare") == "ERR renamed"
    expect send("ann", "RELINK spare north-3") == "ERR missing"
  })
}

test "a swap of two names that's sent twice undoes itself" {
  with_shared_link(() => {
    make_ready("a b c d")
    expect send("ann", "ROUTE c d j") == "OK"
    for (first, second) in [("j", "k"), ("k", "j")] {
      for names in ["k spare", "j k", "spare j"] { expect send("ann", "RELINK {names}") == "OK 1" }
      expect page("ann", "ROUTES") == ["a b {first}", "c d {second}"]
    }
  })
}

test "an old route line can't undo a rename, even after a restart" {
  with_shared_link(() => {
    expect send("ann", "RELINK k k2") == "OK 2"
    if each(false, true) { restart_after(kill) }
    for line in ["ROUTE a b k", "ROUTE a c m k"] { expect send("ann", line) == "ERR renamed" }
    expect send("ann", "ROUTE a a k") == "ERR bad"
    expect send("ann", "ROUTE k b m") == "OK"
    expect page("ann", "ROUTES") == ["a b k2", "c d k2", "k b m"]
  })
}

test "a name is retired until a rename gives it out again" {
  with_shared_link(() => {
    for (line, reply) in [
      ("RELINK k k2", "OK 2"),
      ("RELINK k2 k3", "OK 2"),
      ("ROUTE a c k", "ERR renamed"),
      ("ROUTE a c k2", "ERR renamed"),
      ("ROUTE a c fresh", "OK"),
      ("RELINK fresh k", "OK 1"),
      ("ROUTE b d k", "OK"),
      ("ROUTE b d fresh", "ERR renamed"),
    ] {
      expect send("ann", line) == reply
    }
  })
}

test "removing a route neither retires a name nor gives one out again" {
  with_shared_link(() => {
    make_ready("a b c d")
    for (line, reply) in [
      ("ROUTE a c m", "OK"),
      ("UNROUTE a c", "OK"),
      ("RELINK m n", "ERR missing"),
      ("ROUTE b d m", "OK"),
      ("RELINK k k2", "OK 2"),
      ("UNROUTE a b", "OK"),
      ("UNROUTE c d", "OK"),
      ("ROUTE a b k", "ERR renamed"),
      ("ROUTE a b k2", "OK"),
    ] {
      expect send("ann", line) == reply
    }
  })
}

// ## During a slot

test "a link that's renamed during a slot stays reserved, and that slot keeps the old name" {
  with_server(() => {
    first = begin_run("x y", 30)  // This outlasts the wait after a restart.
    queue("u", "c d x")
    expect send("ann", "RELINK x z") == "OK 2"
    if each(true, false) { restart_after(power_loss) }
    make_ready("c d")
    second = assignment("c")
    expect second.test == 2 and second.start == first.end + 2

    for site in ["a", "b"] {
      reconnect(site)
      expect send(site, "REPORT 1 1 1000 30000").starts_with("OK ")
    }

    expect send("ann", "SHOW 1")
      == "OK 1 t a b 30 complete 1 {first.start} {first.end} 1000 30000 1000 30000 x y"
  })
}

test "a link that's renamed just as it's given a slot isn't given another" {
  with_server(() => {
    make_ready("a b c d")
    wait_until(current_second() + 1)
    for (label, path) in [("t", "a b x"), ("u", "c d x")] { queue(label, path) }
    reply = simulate(only: [], () => {
      wait_until(current_second() + 1)
      send("ann", "RELINK x z")
    })

    expect reply == "OK 2"
    expect assignment("a").end + 2 == assignment("c").start
  })
}
