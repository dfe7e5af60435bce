// A clock that is set back, or jumps ahead. What that does to a series is in series.tests.
import server/scenarios { checkpoint, close, move_clock, power_loss, wait }
import ../main {
  assignment, begin_run, current_second, expect_no_run, expect_run, keep_alive, make_ready, queue,
  restart_after, send, sign_in, wait_until, with_server, with_settled_server, year,
}

with scenarios

// ## Small steps, and steps back

test "a slot goes by the clock as it is, though a change was saved while that was a little ahead" {
  with_server(() => {
    first = begin_run()
    wait_until(first.end)
    expect send("a", "PAUSE") == "OK"
    move_clock(50s)
    queue("u", "a b x")
    move_clock(-50s)
    expect send("a", "READY") == "OK"
    expect assignment("a").start == current_second() + 2
  })
}

test "a report goes by the clock as it is, though a change was saved while that was a little ahead" {
  with_server(() => {
    _ = begin_run()
    move_clock(50s)
    expect send("ann", "ROUTE c d z") == "OK"
    move_clock(-50s)
    expect send("a", "REPORT 1 1 1000 10000") == "ERR early"
  })
}

test "a clock that's set back delays no slot on free links, whatever the store's time does" {
  with_settled_server(() => {
    since = checkpoint()
    step = each(1s, 31s, 59s, 60s, 61s, 62s, 1h)
    for i in 0..each(1, 2) {
      expect send("ann", "ROUTE c d link-{i}") == "OK"
      move_clock(-step)
    }

    expect send("ann", "QUEUE t a b 10") == "OK 1"
    _ = expect_run(1, within: 3)
    expect since.log_lines().all(line => line.contains("the clock has been set back"))
  })
}

test "a jump of up to a minute delays nothing" {
  with_settled_server(() => {
    since = checkpoint()
    move_clock(each(50s, 60s))
    expect send("ann", "QUEUE t a b 10") == "OK 1"
    _ = expect_run(1, within: 3)
    expect since.log_lines() == []
  })
}

// ## A clock in doubt

test "no slot is given while the clock is a year ahead, and testing goes on once it's back" {
  with_settled_server(() => {
    move_clock(year)
    expect send("ann", "QUEUE t a b 10") == "OK 1"
    wait(30s)
    expect_no_run()
    expect send("ann", "SHOW 1") == "OK 1 t a b 10 waiting 0"

    move_clock(-year)
    _ = expect_run(1, within: 4)
  })
}

test "a run isn't timed out by a clock that's a year ahead for part of its slot" {
  with_settled_server(() => {
    expect send("ann", "QUEUE t a b 100") == "OK 1"
    run = expect_run(1, within: 3)
    wait_until(run.start + 5)
    move_clock(year)
    keep_alive(90s)
    move_clock(-year)

    wait_until(run.end)
    expect send("a", "REPORT 1 1 1000 100000") == "OK running"
    expect send("b", "REPORT 1 1 1000 100000") == "OK complete"
  })
}

// In seconds: how far the clock jumps, when that is in a run's slot, and how long it stays ahead.
type Jump = Int where 61 <= it <= 700
type JumpOnset = Int where 0 <= it <= 68
type Stay = Int where 2 <= it <= 598

// The clock jumps while test 1 awaits its reports, and test 2 is queued before it's set back.
fn expect_harmless_jump(jump: Duration, onset: JumpOnset, stay: Stay, is_queued_last: Bool) {
  with_settled_server(() => {
    make_ready("c d")
    queue("t", "c d y")
    wait_until(assignment("c").start + onset)
    for site in ["c", "d"] { close(site) }

    move_clock(jump)
    if is_queued_last { keep_alive(stay * 1s) }
    expect send("ann", "QUEUE u a b 10") == "OK 2"
    if not is_queued_last { keep_alive(stay * 1s) }
    move_clock(-jump)
    _ = expect_run(2, within: 4)

    wait(55s)
    for site in ["c", "d"] { sign_in(site) }
    expect send("c", "REPORT 1 1 1000 10000") == "OK running"
    expect send("d", "REPORT 1 1 1000 10000") == "OK complete"
  })
}

test "a jump that's undone within ten minutes leaves no slot at the wrong time, and costs no run" (
  jump: Jump,
  onset: JumpOnset,
  stay: Stay,
  is_queued_last: Bool,
) {
  set_time_limit(120s)
  expect_harmless_jump(jump * 1s + each(0s, year), onset, stay, is_queued_last)
}

test "the shortest jump leaves no slot at the wrong time" {
  expect_harmless_jump(61s, 0, 2, each(false, true))
}

test "a clock that stays ahead is believed after ten minutes" {
  with_settled_server(() => {
    move_clock(1h)
    expect send("ann", "QUEUE t a b 10") == "OK 1"
    keep_alive(595s)
    expect_no_run()
    _ = expect_run(1, within: 10)
  })
}

test "a second jump starts the ten minutes again, and undoing just that one doesn't end the doubt" {
  with_settled_server(() => {
    move_clock(1h)
    expect send("ann", "QUEUE t a b 10") == "OK 1"
    keep_alive(300s)
    move_clock(1h)
    keep_alive(60s)
    move_clock(-1h)
    keep_alive(895s - 360s)
    expect_no_run()
    _ = expect_run(1, within: 10)
  })
}

test "while the clock is in doubt, a report is answered by that clock" {
  with_server(() => {
    _ = begin_run()
    move_clock(-1h)
    wait(10s)
    expect send("a", "REPORT 1 1 1000 10000") == "ERR early"

    since = checkpoint()
    move_clock(1h)
    wait(2s)
    expect since.was_logged("the clock is in doubt")
    expect send("a", "REPORT 1 1 1000 10000") == "OK running"
    expect send("b", "REPORT 1 1 1000 10000") == "OK complete"
  })
}

test "a restart ends a doubt" {
  with_settled_server(() => {
    move_clock(1h)
    wait(5s)
    restart_after(power_loss)
    for site in ["a", "b"] { close(site) }
    make_ready("a b")
    expect send("ann", "QUEUE t a b 10") == "OK 1"
    _ = expect_run(1, within: 3)
  })
}

test "a doubt is logged as it begins and ends, and an unreported run is requeued a minute later" {
  with_settled_server(() => {
    expect send("ann", "QUEUE t a b 10") == "OK 1"
    wait_until(expect_run(1, within: 3).end + 50)
    expect send("a", "PAUSE") == "OK"
    since = checkpoint()
    for _ in 0..2 {
      move_clock(1h)
      wait(2s)
    }

    expect since.log_lines() is [line] and line.starts_with("the clock is in doubt")
    if each(true, false) { move_clock(-2h) } else { keep_alive(598s) }
    keep_alive(59s)
    expect send("ann", "SHOW 1").contains("running")
    wait(2s)
    expect send("ann", "SHOW 1") == "OK 1 t a b 10 waiting 1 unreported"
    expect since.log_lines() is [_, last] and last.starts_with("the clock is no longer in doubt")
  })
}

test "after a wrong clock was believed, its sites and links can be used under new names" {
  with_settled_server(() => {
    move_clock(year)
    keep_alive(602s)
    expect send("ann", "QUEUE t a b 10") == "OK 1"
    _ = expect_run(1, within: 3)
    move_clock(-year)
    expect send("ann", "CANCEL 1") == "OK"

    make_ready("c d")
    queue("old-names", "a b x")
    queue("new-names", "c d x-2")
    expect assignment("c").test == 3
    expect send("ann", "SHOW 2") == "OK 2 old-names a b 10 waiting 0"
  })
}
