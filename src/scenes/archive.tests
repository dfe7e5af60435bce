// RESULTS and CONFIRM.
import tasks
import server/scenarios { power_loss }
import ../main {
  complete_run, make_ready, number, page, queue, reconnect, restart_after, run_to_last_second, send,
  send_all, sign_in, with_server, with_shared_link,
}

with scenarios

test "a result is offered, through restarts, until an archive confirms it" {
  with_server(() => {
    run = run_to_last_second()
    sign_in("vault")
    expect send("a", "REPORT 1 1 1000 10000") == "OK running"
    expect send("vault", "RESULTS") == "OK 0"
    expect send("vault", "CONFIRM 1") == "ERR unfinished"
    expect send("b", "REPORT 1 1 990 9990") == "OK complete"
    expect send("ann", "ROUTE a b z") == "OK"

    for _ in 0..2 {
      expect send("vault", "RESULTS")
        == "OK 1\n1 t a b 10 complete 1 {run.start} {run.end} 1000 10000 990 9990 x y"
      restart_after(power_loss)
      reconnect("vault")
    }

    expect send("vault", "CONFIRM 1") == "OK"
    restart_after(power_loss)
    reconnect("vault")
    expect send("vault", "RESULTS") == "OK 0"
    expect send("vault", "CONFIRM 1") == "ERR missing"
  })
}

test "the first archive to confirm a result removes it for all, and frees its label" {
  with_shared_link(() => {
    make_ready("a b c d")
    expect send("ann", "QUEUE t a b 2") == "OK 1"
    slot = complete_run(1)
    for archive in ["vault", "mirror"] {
      sign_in(archive)
      expect page(archive, "RESULTS") == ["1 t a b 2 complete 1 {slot} 1000 2000 1000 2000 k"]
    }

    expect send("ann", "QUEUE t a b 2") == "OK 1"
    expect send("ann", "QUEUE t a b 3") == "ERR conflict"

    expect send("vault", "CONFIRM 1") == "OK"
    expect send("mirror", "RESULTS") == "OK 0"
    expect send("mirror", "CONFIRM 1") == "ERR missing"
    expect send("b", "REPORT 1 1 1000 2000") == "ERR missing"
    expect send("ann", "QUEUE t a b 3") == "OK 2"
  })
}

test "RESULTS gives 100 at a time, and the rest as those are confirmed" {
  with_server(() => {
    make_ready("a b")
    expect send("ann", "ROUTE a b x") == "OK"
    for id in 1..=101 {
      expect send("ann", "QUEUE t{id} a b 1") == "OK {id}"
      _ = complete_run(id)
    }

    sign_in("vault")
    ids = page("vault", "RESULTS").map(line => number(line.cut(' ').0))
    expect ids == List.filled_by(100, i => i + 1)
    expect send_all("vault", ids.map(id => "CONFIRM {id}")).all(reply => reply == "OK")
    expect page("vault", "RESULTS").map(line => number(line.cut(' ').0)) == [101]
  })
}

test "whatever fails as a CONFIRM and a CANCEL race, only the tests that they name are removed" {
  with_server(() => {
    _ = run_to_last_second()
    for site in ["a", "b"] {
      expect send(site, "REPORT 1 1 1000 10000").starts_with("OK ")
    }

    queue("u", "c d x")
    queue("v", "c d x")
    sign_in("vault")
    tests = page("ann", "TESTS")
    requests = [("vault", "CONFIRM 1"), ("ann", "CANCEL 2")]
    replies = simulate(() => tasks.map(requests, ((name, line)) => send(name, line)))

    restart_after(power_loss)
    reconnect("vault")
    left = page("ann", "TESTS")
    expect left.has(tests[2]) and left.all(line => tests.has(line))
    for index, (name, line) in requests {
      is_left = left.has(tests[index])
      expect not (is_left and replies[index] == "OK")
      expect send(name, line) == if is_left { "OK" } else { "ERR missing" }
    }

    expect page("ann", "TESTS") == tests[2..]
  })
}
