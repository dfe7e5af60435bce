// Which sites are ready, and which keep their turns.
import server/scenarios { close, kill, move_clock, power_loss, send_sigterm, start, wait }
import ../main {
  Assignment, assignment, begin_run, complete_run, current_second, expect_run, make_ready, page,
  queue, receive, restart_after, runs_heard, send, token_of, wait_until, with_server,
  with_shared_link,
}

with scenarios

test "an agent that pauses, disconnects, is replaced or is idle for too long is no longer ready" {
  with_server(() => {
    make_ready("a b")
    match each("pause", "disconnect", "replace", "idle") {
      "pause" => expect send("b", "PAUSE") == "OK"
      "disconnect" => close("b")
      "replace" => {
        expect send("newer b", "HELLO {token_of("b")}") == "OK agent b"
        expect receive("b") == "BYE replaced"
      }
      else => {
        wait(100s)
        for name in ["ann", "a"] { expect send(name, "PING") == "OK" }
        wait(30s)
        expect receive("b") == "BYE idle"
      }
    }

    queue("t", "a b x")
    wait(5s)
    expect send("ann", "SHOW 1") == "OK 1 t a b 10 waiting 0"
  })
}

test "the end of a replaced connection doesn't undo its replacement's READY" {
  with_server(() => {
    make_ready("a")
    reply = simulate(only: [], () => send("newer a", "HELLO {token_of("a")}\nREADY"))
    expect reply == "OK agent a\nOK"
    close("a")
    expect send("ann", "SITES") == "OK 1\na"
  })
}

// ## A silent site

fn is_listed(site: Str) -> Bool { page("ann", "SITES").has(site) }

test "a silent site's rounds wait for its next line" {
  with_shared_link(() => {
    t = (current_second() + 6).round_up(3_600) - 3_600
    move_clock((t - 10 - current_second()) * 1s)
    make_ready("a b c d")
    wait_until(t - 5)
    for name in ["m", "n", "o"] { expect send("ann", "REPEAT {name} a b 10 3600 0 1") == "OK" }
    for start_time in [t + 2, t + 14] {
      expect assignment("a").start == start_time and send("a", "PING") == "OK"
    }

    for (second, is_ready) in [(20, true), (21, true), (22, false), (23, false), (90, false)] {
      wait_until(t + second)
      expect is_listed("a") and is_listed("b") == is_ready
    }

    for id in [1, 2] {
      expect send("ann", "SHOW {id}").contains(" abandoned 1 unreported ")
    }

    expect send("ann", "SHOW 3") == "OK 3 o@{t} a b 10 waiting 0"
    expect runs_heard("b").size == 2
    _ = expect_run(3, within: 3)
  })
}

test "any line ends a silence, even one that's refused, but PAUSE leaves the agent paused" {
  with_shared_link(() => {
    make_ready("a b c d")
    expect send("ann", "QUEUE t a b 2") == "OK 1"
    run = expect_run(1)
    expect send("a", "PING") == "OK"
    wait_until(run.end + 11)
    expect page("ann", "SITES") == ["a", "c", "d"]

    if each("report", "pause") == "report" {
      expect send("b", "REPORT 9 1 1000 2000") == "ERR missing"
      expect page("ann", "SITES") == ["a", "b", "c", "d"]
    } else {
      for line in ["PAUSE", "PING"] {
        expect send("b", line) == "OK"
        expect page("ann", "SITES") == ["a", "c", "d"]
      }
    }
  })
}

type ShortLength = Int where 1 <= it <= 12
type PingTime = Int where 0 <= it < 60

test "a site gets slots until it leaves one unanswered for ten seconds, and again once it speaks" (
  lengths: [ShortLength; 6],
  pings: [PingTime; 3],
  is_sender: Bool,
) {
  set_time_limit(120s)
  with_server(() => {
    ends = if is_sender { "b a" } else { "a b" }
    expect send("ann", "ROUTE {ends} x") == "OK"
    for i, length in lengths {
      expect send("ann", "QUEUE t{i} {ends} {length}") == "OK {i + 1}"
    }

    wait_until(current_second() + 1)
    make_ready("a b")

    first = current_second() + 1
    var given = List<Assignment>(), answered = 0
    for second in first..first + 60 {
      wait_until(second)
      wait(300ms)
      is_ready = given[answered..].all(run => second < run.end + 10)
      is_due = given.size < lengths.size and given.all(run => run.end <= second)
      runs = runs_heard("a")
      expect runs.size == if is_ready and is_due { 1 } else { 0 }
      expect is_listed("b") == is_ready
      given.extend(runs)
      if pings.has(second - first) { answered += runs_heard("b").size }
    }
  })
}

// ## Agents that pause during their slots

// Agent a has paused for test 1. Test 2, from a to b, and the newer test 3, from b to d, are
// waiting. The scenario gets the end of test 1's slot.
fn with_paused_agent(scenario: fn(Int)) {
  with_shared_link(() => {
    make_ready("a b c d")
    queue("p", "a c m")
    run = assignment("a")
    expect send("a", "PAUSE") == "OK"
    expect page("ann", "SITES") == ["b", "c", "d"]
    queue("old", "a b k")
    queue("new", "b d n", 30)
    scenario(run.end)
  })
}

test "a test keeps its turn while one of its agents pauses for a slot" {
  with_paused_agent(end => {
    expect send("ann", "QUEUE short b d 2") == "OK 4"
    _ = expect_run(4, "b d", within: 3)
    wait_until(end + 3)
    expect runs_heard("b") == [] and runs_heard("d") == []
    wait(300ms)
    expect send("a", "READY") == "OK"
    expect expect_run(2).start == end + 6
    last = assignment("d")
    expect last.test == 3 and last.start == end + 18
  })
}

test "a paused agent holds a turn until ten seconds after its slot, unless it disconnects" {
  event = each("stays", "is replaced", "disconnects")
  with_paused_agent(end => {
    wait_until(end - 5)
    wait(100ms)
    if event == "disconnects" { close("a") }
    if event == "is replaced" { _ = runs_heard("newer a", "HELLO {token_of("a")}") }
    run = assignment("b")
    expect run.test == 3 and run.start == if event == "disconnects" { end - 2 } else { end + 12 }
    expect send("ann", "SHOW 2") == "OK 2 old a b 10 waiting 0"
  })
}

// ## The first seconds after a restart

// A short test from a to b and a newer day-long one from c to d wait for link k.
fn with_two_waiting(scenario: fn()) {
  with_shared_link(() => {
    expect send("ann", "QUEUE old a b 10") == "OK 1"
    expect send("ann", "QUEUE new c d 86400") == "OK 2"
    scenario()
  })
}

fn wait_until_real(time: MonotonicTime) { wait(max(time - Clock.monotonic(), 0s)) }

test "after a restart, agents have ten seconds to come back before a newer test takes the link" {
  is_back = each(true, false)
  with_two_waiting(() => {
    started = Clock.monotonic()
    restart_after(kill)
    make_ready("a c d")
    wait_until_real(started + 8s)
    if is_back { make_ready("b") }
    wait_until_real(started + 9.6s)
    for site in ["a", "c", "d"] { expect runs_heard(site) == [] }

    wait_until_real(started + 11.5s)
    for site in if is_back { ["a", "b"] } else { ["c", "d"] } {
      expect runs_heard(site).map(run => (run.test, run.attempt))
        == [(if is_back { 1 } else { 2 }, 1)]
    }

    expect send("ann", "SHOW {if is_back { 2 } else { 1 }}").ends_with(" waiting 0")
  })
}

test "after a restart with no unfinished test, a slot is given at once" {
  with_two_waiting(() => {
    expect send("ann", "CANCEL 2") == "OK"
    if each("canceled", "complete") == "canceled" {
      expect send("ann", "CANCEL 1") == "OK"
    } else {
      wait_until(current_second() + 1)
      make_ready("a b")
      _ = complete_run(1)
    }

    restart_after(kill)
    make_ready("c d")
    expect send("ann", "QUEUE t c d 10") == "OK 3"
    _ = expect_run(3, "c d", within: 3)
  })
}

test "a running test holds slots off too, while rounds are queued and its RUN is sent again" {
  with_shared_link(() => {
    make_ready("c d")
    x = begin_run("k", 30)
    t = current_second() + 3
    for line in ["ROUTE c d m", "REPEAT m c d 10 1000 {t % 1_000} 1"] {
      expect send("ann", line) == "OK"
    }

    started = Clock.monotonic()
    restart_after(kill)
    for site in ["a", "c", "d"] { close(site) }
    expect runs_heard("a", "HELLO {token_of("a")}") == [x]
    expect send("ann", "CANCEL 1") == "OK"
    make_ready("c d")
    wait_until(t + 1)
    expect page("ann", "TESTS") == ["2 m@{t} c d 10 waiting 0"]
    expect assignment("c").test == 2 and 10s <= Clock.monotonic() - started < 11.5s
  })
}

type ReturnMs = Int where 0 <= it <= 9_500
type ClockStep = Int where -60 <= it < 60  // A larger one may start a doubt.

test "the oldest test keeps its turn, in whatever order agents come back within ten real seconds" (
  returns: [ReturnMs; 4],
  step: ClockStep,
  is_crash: Bool,
) {
  set_time_limit(120s)
  with_two_waiting(() => {
    if is_crash { power_loss() } else { send_sigterm() }
    started = Clock.monotonic()
    start([])
    move_clock(step * 1s)
    sites = ["a", "b", "c", "d"]
    for i in [0, 1, 2, 3].sorted_by(it => returns[it]) {
      wait_until_real(started + Duration.from_ms(returns[i]))
      expect send(sites[i], "HELLO {token_of(sites[i])}\nREADY") == "OK agent {sites[i]}\nOK"
    }

    wait_until_real(started + 11.5s)
    expect runs_heard("a").map(run => run.test) == [1]
    expect runs_heard("c") == []
  })
}
