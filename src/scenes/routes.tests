// ROUTE, UNROUTE and ROUTES.
import server/scenarios { close, kill, move_clock, power_loss, wait }
import ../main {
  all_pages, assignment, begin_run, expect_run, make_ready, page, restart_after, send, send_all,
  sign_in, wait_until, with_server, with_shared_link, year,
}

with scenarios

test "routes are loaded, replaced and removed, and survive a power failure" {
  with_server(() => {
    for line in ["ROUTE a b x", "ROUTE b a x", "ROUTE a c y", "ROUTE a b x z", "UNROUTE a c"] {
      expect send("ann", line) == "OK"
    }

    restart_after(power_loss)
    sign_in("bob")
    expect send("bob", "ROUTES") == "OK 2\na b x z\nb a x"
    expect send("bob", "ROUTES a b") == "OK 1\nb a x"
    expect send("bob", "UNROUTE a c") == "ERR noroute"
  })
}

test "a route needs two sites, and 1 to 32 different links" {
  with_server(() => {
    links = List.filled_by(33, i => "link-{i}")
    for line in ["a a x", "a b", "a b x y x", "a B x", "a b é", "a b {links.join(" ")}"] {
      expect send("ann", "ROUTE {line}") == "ERR bad"
    }

    expect send("ann", "ROUTE a b {links[..32].join(" ")}") == "OK"
  })
}

test "the pages of ROUTES give each route once, in order" {
  with_server(() => {
    // Some names begin with others, and a page ends partway through one sender's routes.
    routes = List.filled_by(250, i => "s{i % 11} r{i / 11} link-{i}")
    expect send_all("ann", routes.map(route => "ROUTE {route}")).all(reply => reply == "OK")

    (pages, in_order) = (all_pages("ROUTES", 2), routes.sorted())
    expect pages.map(lines => lines.size) == [100, 100, 50, 0]
    expect pages.flat_map(lines => lines) == in_order
    expect page("ann", "ROUTES s0 r1")[0] == "s0 r10 link-110"

    // The route that a page ended with may be gone by the time that the next is asked for.
    ends = in_order[99].words().list()[..2].join(" ")
    expect send("ann", "UNROUTE {ends}") == "OK"
    expect page("ann", "ROUTES {ends}") == pages[1]
  })
}

// ## A route that changes during its slot

test "a link that a route gains during its slot is reserved, and no result changes" {
  upset = each("none", "cancel", "fail", "kill")
  with_shared_link(() => {
    make_ready("c d")
    x = begin_run("k", 30)
    if upset == "cancel" { expect send("ann", "CANCEL 1") == "OK" }
    if upset == "fail" {
      expect send("a", "FAIL 1 1") == "OK"
      close("a")  // so that its retry doesn't come first
    }

    for ends in ["a b", "c d"] { expect send("ann", "ROUTE {ends} k2") == "OK" }
    expect send("ann", "QUEUE y c d 30") == "OK 2"
    if upset == "kill" {
      restart_after(kill)
      for site in ["c", "d"] { close(site) }
      make_ready("c d")
    }

    y = assignment("c")
    expect y.start == x.end + 2 and assignment("d").start == y.start
    if upset != "none" { return }

    wait_until(y.end)
    for (site, id) in [("a", 1), ("b", 1), ("c", 2), ("d", 2)] {
      expect send(site, "REPORT {id} 1 9 30000").starts_with("OK ")
    }

    expect page("ann", "TESTS") == [
      "1 t a b 30 complete 1 {x.start} {x.end} 9 30000 9 30000 k",
      "2 y c d 30 complete 1 {y.start} {y.end} 9 30000 9 30000 k2",
    ]
  })
}

test "the route back reserves just the links that it gains, and the later reservation stands" {
  with_shared_link(() => {
    for ends in ["b a", "c d"] { expect send("ann", "ROUTE {ends} r") == "OK" }
    make_ready("c d")
    x = begin_run("k", 30)
    expect send("ann", "ROUTE b a r") == "OK"
    expect send("ann", "QUEUE y c d 5") == "OK 2"
    wait_until(expect_run(2, "c d", within: 3).start)

    for line in ["ROUTE b a r s", "ROUTE c d s"] { expect send("ann", line) == "OK" }
    expect send("ann", "QUEUE z c d 5") == "OK 3"
    for site in ["c", "d"] { expect send(site, "PING") == "OK" }
    expect assignment("c").start == x.end + 2
  })
}

test "a clock that has jumped past a slot's end doesn't free a link that its route gains" {
  with_shared_link(() => {
    make_ready("c d")
    x = begin_run("k", 30)
    wait(100ms)
    move_clock(year)
    wait(each(0s, 2s))  // before and after the next look at the clock
    for ends in ["a b", "c d"] { expect send("ann", "ROUTE {ends} k2") == "OK" }
    move_clock(-year)
    expect send("ann", "QUEUE y c d 30") == "OK 2"
    expect assignment("c").start == x.end + 2
  })
}
