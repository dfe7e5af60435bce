// REPORT, FAIL, and the timeout for a missing report.
import tasks
import server/scenarios {
  close, main_host, power_loss, send_sigterm, set_disk_fault, start, wait, write_bytes,
}
import ../main {
  Assignment, assignment, begin_run, current_second, expect_run, keep_alive, make_ready, queue,
  receive, reconnect, restart_after, run_to_last_second, send, sign_in, token_of, wait_until,
  with_server, with_settled_server,
}

with scenarios

test "two reports that agree complete a test, in either order, and may be repeated" {
  with_server(() => {
    run = run_to_last_second()
    ends = [("a", "REPORT 1 1 1000 10000"), ("b", "REPORT 1 1 990 9990")]
    index = each(0, 1)
    (first, second) = (ends[index], ends[1 - index])
    for _ in 0..2 { expect send(first.0, first.1) == "OK running" }
    expect send(first.0, "REPORT 1 1 995 10000") == "ERR conflict"
    reconnect(first.0)
    expect receive(first.0) == ""

    for _ in 0..2 { expect send(second.0, second.1) == "OK complete" }
    expect send(second.0, "REPORT 1 1 995 10000") == "ERR conflict"
    expect send("ann", "CANCEL 1") == "ERR complete"
    expect send("ann", "UNROUTE a b") == "OK"
    expect send("ann", "SHOW 1")
      == "OK 1 t a b 10 complete 1 {run.start} {run.end} 1000 10000 990 9990 x y"
  })
}

test "an inconsistent run is requeued, and its reports don't count toward the next" {
  with_server(() => {
    first = run_to_last_second()
    expect send("a", "REPORT 1 1 1000 10000") == "OK running"
    expect send("b", "REPORT 1 1 500 10000") == "OK waiting"
    expect send("ann", "SHOW 1") == "OK 1 t a b 10 waiting 1 loss"
    expect send("b", "REPORT 1 1 1000 10000") == "ERR stale"

    second = assignment("a")
    expect assignment("b").attempt == 2 and second.start == first.end + 2
    wait_until(second.end)
    expect send("b", "REPORT 1 2 1000 10000") == "OK running"
    expect send("a", "REPORT 1 1 1000 10000") == "ERR stale"
    expect send("a", "REPORT 1 2 1000 10000") == "OK complete"
  })
}

test "a requeued test goes behind those that are already waiting" {
  with_server(() => {
    _ = run_to_last_second()
    queue("u", "a b x y")
    expect send("a", "REPORT 1 1 1000 10000") == "OK running"
    expect send("b", "REPORT 1 1 500 10000") == "OK waiting"
    expect assignment("a").test == 2
    expect assignment("a").test == 1
  })
}

test "a report has to come from one of the test's sites, on a slot that has started" {
  with_server(() => {
    make_ready("a b c")
    queue("t", "a b x")
    run = assignment("a")
    expect send("a", "REPORT 1 1 1000 10000") == "ERR early"
    wait_until(run.end)
    expect send("c", "REPORT 1 1 1000 10000") == "ERR foreign"
    expect send("a", "REPORT 1 2 1000 10000") == "ERR stale"
    expect send("a", "REPORT 2 1 1000 10000") == "ERR missing"
    expect send("a", "REPORT 1 1 -1 10000") == "ERR bad"
  })
}

test "an hour can't be reported in a slot's first second, but can at its end" {
  with_settled_server(() => {
    expect send("ann", "QUEUE t a b 3600") == "OK 1"
    run = expect_run(1, within: 3)
    wait_until(run.start)
    wait(200ms)
    for site in ["a", "b"] {
      expect send(site, "REPORT 1 1 1000000 3600000") == "ERR early"
    }

    expect send("ann", "SHOW 1") == "OK 1 t a b 3600 running 1 {run.start} {run.end}"

    keep_alive(3_590s)
    wait_until(run.end)
    expect send("a", "REPORT 1 1 2000000 3600000") == "OK running"
    expect send("b", "REPORT 1 1 2000000 3600000") == "OK complete"
  })
}

test "at a slot's end, a report that's far too long is taken, and its run is requeued" {
  with_server(() => {
    run = begin_run()
    expect send("a", "PAUSE") == "OK"
    wait_until(run.end)
    expect send("a", "REPORT 1 1 1000 10000000") == "OK running"
    expect send("b", "REPORT 1 1 1000 10000") == "OK waiting"
    expect send("ann", "SHOW 1") == "OK 1 t a b 10 waiting 1 duration"
  })
}

test "when both ends report as an engineer cancels, the test is completed or canceled, not both" {
  with_server(() => {
    _ = run_to_last_second()
    requests = [("a", "REPORT 1 1 9 10000"), ("b", "REPORT 1 1 9 10000"), ("ann", "CANCEL 1")]
    replies = simulate(only: [], () => tasks.map(requests, ((name, line)) => send(name, line)))
    if replies[2] == "OK" {
      expect not replies.has("OK complete") and send("ann", "TESTS") == "OK 0"
    } else {
      expect replies.sorted() == ["ERR complete", "OK complete", "OK running"]
    }
  })
}

test "an agent that can't run a test requeues it, and the slot stays reserved" {
  with_server(() => {
    first = begin_run()
    sign_in("c")
    expect send("c", "FAIL 1 1") == "ERR foreign"
    expect send("b", "FAIL 2 1") == "ERR missing"
    expect send("b", "FAIL 1 1") == "OK"
    expect send("a", "REPORT 1 1 1000 10000") == "ERR stale"
    expect send("ann", "SHOW 1") == "OK 1 t a b 10 waiting 1 failed"

    expect assignment("a").start == first.end + 2
    expect assignment("b").attempt == 2
    expect send("b", "FAIL 1 1") == "ERR stale"
  })
}

test "whatever fails, an acknowledged report is kept, and repeating both gives one result" {
  with_server(() => {
    _ = run_to_last_second()
    report = "REPORT 1 1 1000 10000"
    replies = simulate(() => tasks.map(["a", "b"], site => send(site, report)))

    restart_after(power_loss)
    if replies.has("OK complete") { expect send("ann", "SHOW 1").contains("complete") }
    for index, site in ["a", "b"] {
      close(site)
      expect send(site, "HELLO {token_of(site)}").starts_with("OK agent")
      if not replies[index].starts_with("OK") { expect send(site, report).starts_with("OK") }
    }

    sign_in("vault")
    expect send("vault", "RESULTS").starts_with("OK 1\n1 t a b 10 complete 1 ")
  })
}

// ## The timeout

test "a run is requeued if a report is still missing a minute after its slot" {
  with_server(() => {
    run = run_to_last_second()
    close("b")
    expect send("a", "REPORT 1 1 1000 10000") == "OK running"
    wait_until(run.end + 59)
    expect send("ann", "SHOW 1").contains("running")
    wait(1s)
    expect send("ann", "SHOW 1") == "OK 1 t a b 10 waiting 1 unreported"

    sign_in("b")
    expect send("b", "REPORT 1 1 1000 10000") == "ERR stale"
  })
}

// Returns 58 seconds after test 1's slot has ended, with only a's report in.
fn run_to_deadline() -> Assignment {
  run = run_to_last_second()
  expect send("a", "REPORT 1 1 1000 10000") == "OK running"
  wait_until(run.end + 58)
  run
}

test "a report that comes in time counts, though it then waits for a slow disk" {
  with_server(() => {
    run = run_to_deadline()
    set_disk_fault(:slow(4s))
    expect write_bytes("ann", "ROUTE c d z\n", 1.5s).bytes() == ""
    expect write_bytes("b", "REPORT 1 1 1000 10000\n", 10s).bytes() == "OK complete\n"
    expect current_second() >= run.end + 62
  })
}

// ## Outages

test "a report that couldn't be sent while the server was down is taken after it restarts" {
  with_server(() => {
    _ = run_to_last_second()
    expect send("a", "REPORT 1 1 1000 10000") == "OK running"
    restart_after(power_loss, down_for: 5m)

    wait(55s)
    reconnect("b")
    expect send("b", "REPORT 1 1 1000 10000") == "OK complete"
    expect send("b", "FAIL 1 1") == "ERR complete"
  })
}

test "a report that couldn't be saved while the disk was full is taken once it has room" {
  with_server(() => {
    run = run_to_last_second()
    expect send("a", "REPORT 1 1 1000 10000") == "OK running"
    wait_until(run.end)
    set_disk_fault(:full)
    for _ in 0..9 {
      expect send("b", "REPORT 1 1 1000 10000") == "ERR down"
      wait(10s)
    }

    set_disk_fault(:ok)
    wait(2s)
    expect send("b", "REPORT 1 1 1000 10000") == "OK complete"
  })
}

test "a run that became overdue while the server was down is requeued a minute after it restarts" {
  with_server(() => {
    _ = begin_run()
    restart_after(power_loss, down_for: 5m)

    wait(58s)
    expect send("ann", "SHOW 1").contains("running")
    wait(3s)
    expect send("ann", "SHOW 1") == "OK 1 t a b 10 waiting 1 unreported"
  })
}

type Outage = full_disk | freeze | power_failure | shutdown

// An outage starts this many seconds after the slot does, while reports are still in time.
type Onset = Int where 0 <= it <= 65
type Length = Int where 15 <= it <= 150
type RetryGap = Int where 5 <= it <= 55

fn Outage.begin(self, length: Length) {
  match self {
    :full_disk => set_disk_fault(:full)
    :freeze => main_host().pause(Duration.from_seconds(length))
    :power_failure => power_loss()
    :shutdown => send_sigterm()
  }
}

fn Outage.end(self) {
  match self {
    :full_disk => set_disk_fault(:ok)
    :freeze => {}
    :power_failure | :shutdown => start([])
  }
}

// Has b report on a new connection, if it can sign in, and returns the reply.
fn try_to_report() -> Text {
  close("b")
  if not send("b", "HELLO {token_of("b")}").starts_with("OK ") { return "" }
  send("b", "REPORT 1 1 1000 10000")
}

// Runs test 1 into an outage. Agent a reports nine seconds into the slot, unless the outage has
// begun. Agent b tries as soon as it can in the outage, and again after each gap. Returns when b's
// next try is due, once the outage is over.
fn sit_through(outage: Outage, onset: Onset, length: Length, gap: RetryGap) -> Int {
  run = begin_run()
  if onset >= 9 {
    wait_until(run.start + 9)
    expect send("a", "REPORT 1 1 1000 10000") == "OK running"
  }

  close("a")
  wait_until(run.start + onset)

  outage.begin(length)
  var next_try = run.start + max(onset, 9)
  while next_try < run.start + onset + length - 2 {
    wait_until(next_try)
    expect try_to_report() is "" | "ERR down"
    next_try += gap
  }

  wait_until(run.start + onset + length)
  outage.end()
  next_try
}

test "no outage of the server's costs a run, if its agents keep trying to report" (
  onset: Onset,
  length: Length,
  gap: RetryGap,
) {
  set_time_limit(120s)
  outage = each(Outage.all)
  with_server(() => {
    wait(1m)  // so that the server's own start is long past
    wait_until(sit_through(outage, onset, length, gap))
    expect try_to_report() == if onset >= 9 { "OK complete" } else { "OK running" }
  })
}

test "a run that nobody reports after an outage is requeued within a minute" {
  outage = each(Outage.all)
  with_server(() => {
    _ = sit_through(outage, 10, 100, 5)
    wait(62s)
    reconnect("ann")
    expect send("ann", "SHOW 1") == "OK 1 t a b 10 waiting 1 unreported"
  })
}
