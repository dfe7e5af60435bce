// QUEUE, CANCEL and TESTS.
import tasks
import server/scenarios { move_clock, power_loss, set_disk_fault, wait }
import ../main {
  all_pages, assignment, current_second, expect_run, make_ready, page, queue, receive,
  restart_after, send, send_all, sign_in, wait_until, with_server, with_shared_link,
}

with scenarios

test "a test is queued once however often it's sent, and its id is never used again" {
  with_server(() => {
    expect send("ann", "QUEUE first a b 10") == "ERR noroute"
    expect send("ann", "ROUTE a b x") == "OK"
    expect send("ann", "QUEUE first a b 10") == "OK 1"
    expect send("ann", "QUEUE first a b 10") == "OK 1"
    expect send("ann", "QUEUE first a b 11") == "ERR conflict"
    expect send("ann", "QUEUE second a b 20") == "OK 2"
    expect send("ann", "CANCEL 2") == "OK"

    restart_after(power_loss)
    expect send("ann", "QUEUE second a b 30") == "OK 3"
    expect send("ann", "TESTS") == "OK 2\n1 first a b 10 waiting 0\n3 second a b 30 waiting 0"
    expect send("ann", "TESTS 1") == "OK 1\n3 second a b 30 waiting 0"
    expect send("ann", "SHOW 1") == "OK 1 first a b 10 waiting 0"
    for line in ["SHOW 2", "CANCEL 2"] { expect send("ann", line) == "ERR missing" }
  })
}

test "a test is between two sites, and lasts from a second to a day" {
  with_server(() => {
    expect send("ann", "ROUTE a b x") == "OK"
    for seconds in ["0", "-1", "1.5", "86401", "99999999999999999999"] {
      expect send("ann", "QUEUE t a b {seconds}") == "ERR bad"
    }

    expect send("ann", "QUEUE t a a 10") == "ERR bad"
    expect send("ann", "QUEUE t a b 86400") == "OK 1"
  })
}

test "a test for a site with no token holds up nobody, and keeps its route until it's canceled" {
  with_shared_link(() => {
    make_ready("a b c d")
    expect send("ann", "ROUTE a z k") == "OK"
    expect send("ann", "QUEUE far a z 10") == "OK 1"
    expect send("ann", "QUEUE near c d 10") == "OK 2"
    _ = expect_run(2, "c d", within: 3)
    expect send("ann", "SHOW 1") == "OK 1 far a z 10 waiting 0"

    expect send("ann", "UNROUTE a z") == "ERR used"
    sign_in("bob")
    expect send("bob", "CANCEL 1") == "OK"
    expect send("ann", "UNROUTE a z") == "OK"
  })
}

test "a route can't be removed from under a test, even as that test is queued" {
  with_server(() => {
    sign_in("bob")
    expect send("ann", "ROUTE a b x") == "OK"
    replies = simulate(only: [], () => {
      tasks.all(() => send("ann", "QUEUE t a b 10"), () => send("bob", "UNROUTE a b"))
    })

    expect replies is ("OK 1", "ERR used") | ("ERR noroute", "OK")
  })
}

test "a repeated QUEUE isn't answered until the first is on disk" {
  with_server(() => {
    sign_in("bob")
    expect send("ann", "ROUTE a b x") == "OK"
    set_disk_fault(:slow(4s))
    for name in ["ann", "bob"] { expect send(name, "QUEUE t a b 10") == "" }
    wait(4s)
    for name in ["ann", "bob"] { expect receive(name) == "OK 1" }
  })
}

test "a test keeps its place in the queue when the clock is set back" {
  with_server(() => {
    queue("older", "a b x")
    move_clock(-1h)
    if each(true, false) { restart_after(power_loss) }
    queue("newer", "a b x")
    wait_until(current_second() + 1)  // so that no RUN line arrives along with a reply
    make_ready("a b")
    expect assignment("a").test == 1
  })
}

test "the pages of TESTS give each test once, in order" {
  with_server(() => {
    count = each(100, 101, 250)
    expect send("ann", "ROUTE a b x") == "OK"
    replies = send_all("ann", List.filled_by(count, i => "QUEUE t{i} a b 10"))
    expect replies == List.filled_by(count, i => "OK {i + 1}")

    tests = List.filled_by(count, i => "{i + 1} t{i} a b 10 waiting 0")
    pages = all_pages("TESTS", 1)
    expect pages[0].size == 100 and pages.all(lines => lines.size <= 100)
    expect pages.flat_map(lines => lines) == tests

    expect send("ann", "CANCEL 100") == "OK"
    expect page("ann", "TESTS 100") == pages[1]
    expect page("ann", "TESTS {Int.max_value()}") == []
  })
}

test "whatever fails, a test is queued once, and is kept once that's acknowledged" {
  with_server(() => {
    expect send("ann", "ROUTE a b x") == "OK"
    reply = simulate(() => send("ann", "QUEUE t a b 10"))

    sign_in("bob")
    if reply == "OK 1" { expect send("bob", "TESTS") == "OK 1\n1 t a b 10 waiting 0" }
    expect send("bob", "QUEUE t a b 10") == "OK 1"
    restart_after(power_loss)
    expect send("ann", "TESTS") == "OK 1\n1 t a b 10 waiting 0"
  })
}
