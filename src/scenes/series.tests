// REPEAT, STOP and SERIES, and the rounds that a series queues.
import tasks
import server/scenarios { checkpoint, close, kill, move_clock, power_loss, wait }
import ../main {
  all_pages, assignment, before_due_time, current_second, expect_no_run, expect_run, keep_alive,
  make_ready, number, page, reconnect, restart_after, send, send_all, sign_in, time_until,
  wait_until, with_server, with_shared_link, year,
}

with scenarios

const the_series = "REPEAT m a b 10 100 0 2"

test "a series is saved once however often it's sent, and keeps its route until it's stopped" {
  before_due_time(t => {
    for _ in 0..2 { expect send("ann", the_series) == "OK" }
    expect send("ann", "REPEAT m a b 10 100 0 3") == "ERR conflict"
    for rest in ["11 0 2", "100 100 2", "100 0 0", "100 0 10"] {
      expect send("ann", "REPEAT n a b 10 {rest}") == "ERR bad"
    }

    expect send("ann", "QUEUE m@1 a b 10") == "ERR bad"
    expect send("ann", "REPEAT n b a 10 100 0 2") == "ERR noroute"
    expect send("ann", "REPEAT n a b 10 100 30 2") == "OK"
    expect page("ann", "SERIES m") == ["n a b 10 100 30 2 {t + 30} 0 0"]
    for name in ["m", "n"] {
      expect send("ann", "UNROUTE a b") == "ERR used"
      expect send("ann", "STOP {name}") == "OK"
    }

    expect send("ann", "UNROUTE a b") == "OK"
    expect send("ann", "STOP m") == "ERR missing"
  })
}

test "a series' arguments are checked up to their exact limits" {
  with_server(() => {
    expect send("ann", "ROUTE a b x") == "OK"
    expect send("ann", "REPEAT m a b 1 3 0 1") == "OK"
    expect send("ann", "REPEAT n a b 86400 2678400 2678399 9") == "OK"
    for line in [
      "REPEAT m@1 a b 10 100 0 2",
      "REPEAT m a a 10 100 0 2",
      "REPEAT m a b 0 100 0 2",
      "REPEAT m a b 86401 100000 0 2",
      "REPEAT m a b 10 2678401 0 2",
      "REPEAT m a b 10 0 0 2",
      "REPEAT m a b 10 100 -1 2",
      "REPEAT m a b 10 100 {Int.max_value()} 2",
      "STOP M",
      "SERIES M",
    ] {
      expect send("ann", line) == "ERR bad"
    }
  })
}

test "a route can't be removed from under a series, even as that series is saved" {
  with_server(() => {
    sign_in("bob")
    expect send("ann", "ROUTE a b x") == "OK"
    replies = simulate(only: [], () => {
      tasks.all(() => send("ann", the_series), () => send("bob", "UNROUTE a b"))
    })

    expect replies is ("OK", "ERR used") | ("ERR noroute", "OK")
  })
}

test "no series is saved by a clock that has jumped, even before the next look at it" {
  before_due_time(t => {
    wait_until(t - 4)
    wait(100ms)
    since = checkpoint()
    move_clock(year)
    expect send("ann", the_series) == "ERR doubt"
    expect not since.was_logged("the clock is in doubt")
    move_clock(-year)
    expect send("ann", the_series) == "OK"
    expect page("ann", "SERIES") == ["m a b 10 100 0 2 {t} 0 0"]
  })
}

test "the pages of SERIES give each series once, by name" {
  with_server(() => {
    expect send("ann", "ROUTE a b x") == "OK"
    names = List.filled_by(250, i => "s{i}")
    requests = names.map(name => "REPEAT {name} a b 10 100 0 2")
    expect send_all("ann", requests).all(reply => reply == "OK")

    pages = all_pages("SERIES", 1)
    expect pages.map(lines => lines.size) == [100, 100, 50, 0]
    expect pages.flat_map(lines => lines.map(line => "{line.cut(' ').0}")) == names.sorted()
  })
}

// ## Rounds

// Returns how the line of a series ends: its next due time, and its rounds queued and skipped.
fn progress_of(name: Str) -> Text {
  lines = page("ann", "SERIES")
  line = lines.first_where(it => it.starts_with("{name} ")) else panic("no such series")
  line.words().list()[7..].join(" ")
}

test "a round is run when it's due, and the next doesn't wait for the archive" {
  before_due_time(t => {
    expect send("ann", the_series) == "OK"
    expect page("ann", "SERIES") == ["m a b 10 100 0 2 {t} 0 0"]
    expect page("ann", "TESTS") == []
    run = expect_run(1)
    expect current_second() == t

    keep_alive(time_until(run.end))
    expect send("a", "REPORT 1 1 1000 10000") == "OK running"
    expect send("b", "REPORT 1 1 1000 10000") == "OK complete"
    sign_in("vault")
    expect page("vault", "RESULTS")
      == ["1 m@{t} a b 10 complete 1 {run.start} {run.end} 1000 10000 1000 10000 x"]

    wait_until(t + 102)
    expect send("ann", "SHOW 2").starts_with("OK 2 m@{t + 100} a b 10 ")
    expect send("ann", the_series) == "OK"
    expect progress_of("m") == "{t + 200} 2 0"
  })
}

test "rounds are skipped while one is unfinished, and canceling that leaves its series" {
  before_due_time(t => {
    expect send("ann", the_series) == "OK"
    expect send("b", "PAUSE") == "OK"
    keep_alive(time_until(t + 350))
    expect page("ann", "TESTS") == ["1 m@{t} a b 10 waiting 0"]
    expect progress_of("m") == "{t + 400} 1 3"

    expect send("ann", "CANCEL 1") == "OK"
    keep_alive(time_until(t + 402))
    expect page("ann", "TESTS") == ["2 m@{t + 400} a b 10 waiting 0"]
    expect progress_of("m") == "{t + 500} 2 3"
  })
}

test "a series with the shortest period skips every other round, and one a second longer doesn't" {
  with_shared_link(() => {
    t = (current_second() + 6).round_up(12 * 13)
    wait_until(t - 5)
    reconnect("ann")
    make_ready("a b c d")
    wait_until(t - 3)
    for line in ["ROUTE c d j", "REPEAT m a b 10 12 0 1", "REPEAT n c d 10 13 0 1"] {
      expect send("ann", line) == "OK"
    }

    // Each agent reports on the slots that end by t + 45.
    _ = tasks.map([("a", 2), ("b", 2), ("c", 3), ("d", 3)], ((site, slot_count)) => {
      for _ in 0..slot_count {
        run = assignment(site)
        wait_until(run.end)
        wait(500ms)
        expect send(site, "REPORT {run.test} 1 1000 10000") is "OK running" | "OK complete"
      }
    })

    wait_until(t + 45)
    expect progress_of("m") == "{t + 48} 2 2" and progress_of("n") == "{t + 52} 4 0"
  })
}

test "only the latest round is queued after an outage, and no restart or step back repeats it" {
  before_due_time(t => {
    expect send("ann", the_series) == "OK"
    wait_until(t - 2)
    for back_at in [t + 250, t + 254] {
      restart_after(kill, down_for: time_until(back_at))
      for site in ["a", "b"] { reconnect(site) }
      wait_until(back_at + 2)
      expect page("ann", "TESTS") == ["1 m@{t + 200} a b 10 waiting 0"]
      expect progress_of("m") == "{t + 300} 1 2"
    }

    expect send("ann", "CANCEL 1") == "OK"
    wait_until(t + 260)
    move_clock(-200s)
    keep_alive(time_until(t + 299))
    expect page("ann", "TESTS") == [] and progress_of("m") == "{t + 300} 1 2"
    keep_alive(time_until(t + 301))
    expect page("ann", "TESTS") == ["2 m@{t + 300} a b 10 waiting 0"]
  })
}

test "no round is queued or skipped while the clock is in doubt" {
  before_due_time(t => {
    expect send("ann", the_series) == "OK"
    wait_until(t - 2)
    move_clock(year)
    wait(10s)
    expect send("ann", the_series) == "OK"
    expect send("ann", "REPEAT n a b 10 100 0 2") == "ERR doubt"
    expect page("ann", "TESTS") == [] and progress_of("m") == "{t} 0 0"

    keep_alive(time_until(t + 148 + year.seconds()))
    move_clock(-year)
    wait(3s)
    expect page("ann", "TESTS") is [line] and line.starts_with("1 m@{t + 100} ")
    expect progress_of("m") == "{t + 200} 1 1"
  })
}

test "rounds go by name, and one that outlives its series holds up another of that name" {
  before_due_time(t => {
    expect send("b", "PAUSE") == "OK"
    for name in ["b", "a"] { expect send("ann", "REPEAT {name} a b 10 100 0 2") == "OK" }
    expect send("ann", "QUEUE a a b 10") == "OK 1"
    keep_alive(time_until(t + 2))
    tests: List<Text> = [
      "1 a a b 10 waiting 0",
      "2 a@{t} a b 10 waiting 0",
      "3 b@{t} a b 10 waiting 0",
    ]
    expect page("ann", "TESTS") == tests

    keep_alive(time_until(t + 10))
    expect send("ann", "STOP a") == "OK"
    expect page("ann", "TESTS") == tests
    expect send("ann", "REPEAT a a b 10 100 0 2") == "OK"
    keep_alive(time_until(t + 102))
    expect page("ann", "TESTS") == tests
    expect progress_of("a") == "{t + 200} 0 1" and progress_of("b") == "{t + 200} 1 1"
  })
}

test "a round of the longest name is queued, and survives a restart" {
  before_due_time(t => {
    name = "m".repeat(64)
    expect send("ann", "REPEAT {name} a b 10 100 0 2") == "OK"
    _ = expect_run(1)
    restart_after(power_loss)
    expect send("ann", "SHOW 1").starts_with("OK 1 {name}@{t} a b 10 running 1 ")
  })
}

type Span = Int where 1 <= it <= 150
type Upset = idle(Span) | outage(Span) | step_back(Span) | step_ahead(Span) | cancel

// Returns the due time of the one waiting round, if there is one, along with its id.
fn waiting_round() -> (Int, Int)? {
  lines = page("ann", "TESTS")
  expect lines.size <= 1
  words = (try lines.first()).words().list()
  (number(words[1].trim_prefix("m@")), number(words[0]))
}

test "each due round is queued once or skipped once, through crashes and steps of the clock" (
  upsets: [Upset; 8],
) {
  set_time_limit(120s)
  before_due_time(t => {
    expect send("b", "PAUSE") == "OK"
    expect send("ann", "REPEAT m a b 10 20 0 2") == "OK"
    var latest_time = t - 5, queued = Set<(Int, Int)>()
    for upset in upsets {
      match upset {
        :idle(span) => keep_alive(span * 1s)
        :outage(span) => {
          restart_after(power_loss, down_for: span * 1s)
          for site in ["a", "b"] { reconnect(site) }
        }
        :step_back(span) => move_clock(-span * 1s)
        :step_ahead(span) => {
          move_clock(span * 1s)
          if span > 60 { keep_alive(602s) }
        }
        :cancel => if waiting_round() is some((_, id)) { expect send("ann", "CANCEL {id}") == "OK" }
      }

      // This looks at least five seconds from any due time.
      wait_until((current_second() + 2).round_up(10) + 5)
      expect_no_run()
      latest_time = max(latest_time, current_second())
      if waiting_round() is some(round) { queued.add(round) }
      due_count = (latest_time - t).floor_div(20) + 1
      expect progress_of("m") == "{t + 20 * due_count} {queued.size} {due_count - queued.size}"
    }

    expect Set.of(queued.map(round => round.0)).size == queued.size
  })
}

test "when a series is stopped as its round comes due, that round has its route or isn't queued" {
  before_due_time(t => {
    sign_in("bob")
    expect send("b", "PAUSE") == "OK"
    expect send("ann", the_series) == "OK"
    wait_until(t - 1)
    (stopped, unrouted) = simulate(only: [], () => {
      wait_until(t)
      tasks.all(() => send("ann", "STOP m"), () => send("bob", "UNROUTE a b"))
    })

    expect stopped == "OK"
    wait(2s)
    tests = page("ann", "TESTS")
    expect tests == [] or (tests == ["1 m@{t} a b 10 waiting 0"] and unrouted == "ERR used")
  })
}

test "whatever fails as a series is saved and comes due, each round is counted once" {
  with_server(() => {
    expect send("ann", "ROUTE a b x") == "OK"
    t = current_second() + 3
    reply = simulate(() => {
      answer = send("ann", "REPEAT m a b 10 1000 {t % 1_000} 2")
      wait_until(t + 1)
      answer
    })

    restart_after(power_loss)
    wait(2s)
    match page("ann", "SERIES") {
      [] => expect reply != "OK" and page("ann", "TESTS") == []
      else => {
        expect progress_of("m") == "{t + 1_000} 1 0"
        expect page("ann", "TESTS") == ["1 m@{t} a b 10 waiting 0"]
      }
    }
  })
}

// ## Giving up

test "a lossy round is abandoned after its last try, and is then a result" {
  is_stopped = each(false, true)
  before_due_time(t => {
    expect send("ann", the_series) == "OK"
    var slot = ""
    for (attempt, stage) in [(1, "waiting"), (2, "abandoned")] {
      run = expect_run(1, attempt: attempt)
      slot = "{run.start} {run.end}"
      if is_stopped and attempt == 1 { expect send("ann", "STOP m") == "OK" }
      wait_until(run.end)
      expect send("a", "REPORT 1 {attempt} 1000 10000") == "OK running"
      expect send("b", "REPORT 1 {attempt} 900 10000") == "OK {stage}"
    }

    expect send("b", "REPORT 1 2 900 10000") == "ERR stale"
    expect send("a", "REPORT 1 2 1000 10000") == "ERR stale"
    expect send("a", "FAIL 1 2") == "ERR stale"
    sign_in("c")
    expect send("c", "FAIL 1 2") == "ERR foreign"
    keep_alive(time_until(t + 90))
    sign_in("vault")
    for _ in 0..2 {
      expect page("vault", "RESULTS")
        == ["1 m@{t} a b 10 abandoned 2 loss {slot} 1000 10000 900 10000 x"]
      restart_after(power_loss)
      reconnect("vault")
    }

    expect send("ann", "UNROUTE a b") == if is_stopped { "OK" } else { "ERR used" }
    expect send("ann", "CANCEL 1") == "ERR complete"
    expect send("vault", "CONFIRM 1") == "OK"
    expect page("ann", "TESTS") == []
  })
}

test "a timeout or a FAIL abandons a round on its last try, and its slot stays reserved" {
  before_due_time(t => {
    expect send("ann", "REPEAT m a b 10 100 0 1") == "OK"
    first = expect_run(1)
    wait_until(first.end)
    expect send("a", "REPORT 1 1 1000 10000") == "OK running"
    keep_alive(time_until(t + 90))
    expect send("b", "REPORT 1 1 1000 10000") == "ERR stale"
    expect send("ann", "SHOW 1")
      == "OK 1 m@{t} a b 10 abandoned 1 unreported {first.start} {first.end} 1000 10000 - - x"

    second = expect_run(2)
    expect send("b", "FAIL 2 1") == "OK"
    expect send("ann", "SHOW 2")
      == "OK 2 m@{t + 100} a b 10 abandoned 1 failed {second.start} {second.end} - - - - x"
    expect send("ann", "QUEUE x a b 10") == "OK 3"
    expect expect_run(3).start == second.end + 2
  })
}

test "a round that times out as the next is due makes way for it" {
  before_due_time(t => {
    expect send("ann", "REPEAT m a b 10 72 {t % 72} 1") == "OK"
    _ = expect_run(1)
    expect_no_run()
    expect expect_run(2).start == t + 74
  })
}

test "whatever fails as a round is abandoned, it has one result, and no further slot" {
  with_server(() => {
    make_ready("a b")
    expect send("ann", "ROUTE a b x") == "OK"
    t = current_second() + 2
    expect send("ann", "REPEAT m a b 10 1000 {t % 1_000} 1") == "OK"
    run = expect_run(1)
    wait_until(run.end)
    expect send("a", "REPORT 1 1 1000 10000") == "OK running"
    reply = simulate(() => send("b", "REPORT 1 1 900 10000"))

    restart_after(power_loss)
    for site in ["a", "b"] { close(site) }
    make_ready("a b")
    was_saved = send("ann", "SHOW 1").contains("abandoned")
    expect was_saved or reply != "OK abandoned"
    expect send("b", "REPORT 1 1 900 10000") == if was_saved { "ERR stale" } else { "OK abandoned" }
    keep_alive(3s)
    expect page("ann", "TESTS")
      == ["1 m@{t} a b 10 abandoned 1 loss {run.start} {run.end} 1000 10000 900 10000 x"]
  })
}
