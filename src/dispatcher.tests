// These tests call `tick` directly, so that time can pass between its look and its change. In a
// scene, a slow disk only delays a change's sync.
import clock { FakeClock }
import system { FakeDisk }
import server/saved_state
import ./bandwidth_test { Order, TestId }
import ./clock_watch { Watch }
import ./presence { Agents, Session }
import ./routes { Route }
import ./series { Plan }
import ./state { database }
import ./uptime { Stopwatch }

with Clock = FakeClock.new(), Fs, Disk, FileInfo, FileControl = FakeDisk.new()
with saved_state.Store = database.open_in("data"), Presence = Agents()
with ClockWatch = Watch(read_clocks()), Uptime = Stopwatch(Clock.monotonic())

const long_ago = MonotonicTime.distant_past()

// Queues a test of ten seconds, whose agents are both ready.
fn with_one_test(scenario: fn([Session])) {
  sessions = [Presence.join("a"), Presence.join("b")]
  for session in sessions { Presence.set_ready(session.site, session.id, true) }
  save((state, tx) => {
    state.load_route(Route { sender: "a", receiver: "b", links: ["x"] }, tx.now)
    _ = state.queue(Order { label: "t", sender: "a", receiver: "b", seconds: 10 }, tx.now)
  })

  scenario(sessions)
}

fn slots_given() -> Int { database.state().test(TestId(1)).attempt }

// The look sees the time as it is now, and the change sees one that's this much later.
fn tick_with_late_change(later_by: Duration) {
  now = Clock.now()
  Clock.jump_after(0s, later_by)
  Clock.now.answer_next(now)
  tick(long_ago)
}

test "no slot is given by a clock that jumps while the change waits" {
  with_one_test(_ => {
    jump = each(60s, 61s)
    tick_with_late_change(jump)
    expect slots_given() == if jump == 60s { 1 } else { 0 }
  })
}

test "no round is counted by a clock that jumps while the change waits" {
  with_one_test(_ => {
    plan = Plan { sender: "a", receiver: "b", seconds: 1, period: 3, offset: 0, tries: 1 }
    save((state, tx) => state.add_series("m", plan, tx.now))
    saved = database.state().series.get("m")
    jump = each(60s, 61s)
    tick_with_late_change(jump)
    expect (database.state().series.get("m") == saved) == (jump == 61s)
  })
}

test "a change that waits past a run's deadline doesn't overtake the reports behind it" {
  with_one_test(sessions => {
    // The slot is given at once, and starts two seconds later.
    since_end = each(59, 60)
    for _ in 0..2 + 10 + since_end {
      tick(long_ago)
      _ = tasks.sleep(1s)
    }

    for session in sessions { session.note_line(database.state().calendar) }

    tick_with_late_change(3s)
    expect slots_given() == if since_end == 59 { 1 } else { 2 }
  })
}

test "a change that waits past the end of a pause doesn't cost that agent its turn" {
  with_one_test(sessions => {
    tick(long_ago)
    other = Presence.join("c")
    Presence.set_ready("c", other.id, true)
    Presence.set_ready("a", sessions[0].id, false)
    sessions[1].note_line(database.state().calendar)
    save((state, tx) => {
      state.load_route(Route { sender: "b", receiver: "c", links: ["y"] }, tx.now)
      _ = state.queue(Order { label: "old", sender: "a", receiver: "b", seconds: 10 }, tx.now)
      _ = state.queue(Order { label: "new", sender: "b", receiver: "c", seconds: 10 }, tx.now)
    })

    since_end = each(9, 10)
    _ = tasks.sleep((2 + 10 + since_end) * 1s)
    tick_with_late_change(3s)
    expect database.state().test(TestId(3)).attempt == if since_end == 9 { 0 } else { 1 }
  })
}

test "a clock that's set back by over a minute as the change begins puts its slots off by a look" {
  with_one_test(_ => {
    (now, step) = (Clock.now(), each(60s, 61s))
    Clock.jump_after(0s, -step)
    for _ in ["the look", "tx.now"] { Clock.now.answer_next(now) }
    tick(long_ago)
    expect slots_given() == if step == 60s { 1 } else { 0 }
    tick(long_ago)
    expect slots_given() == 1
  })
}
