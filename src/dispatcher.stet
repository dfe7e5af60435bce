// The background task that queues rounds, gives out slots, and times out the runs that weren't
// reported. Slots are in whole seconds, so it looks once a second, which also bounds its work
// however fast commands arrive.
import tasks
import ./clock_watch { ClockWatch, Finding, Reading, read_clocks }
import ./presence { Presence }
import ./state { State, database, longest_standstill, report_time, save }
import ./uptime { Uptime }

// How long agents have to come back after a restart. Otherwise the first ones back would take the
// links, however long other tests had waited.
const reconnect_time = 10s

// Call this as the server starts, before any client can queue or cancel a test.
pub fn first_slot_time() -> MonotonicTime {
  Clock.monotonic() + if database.state().unfinished_count() > 0 { reconnect_time } else { 0s }
}

pub fn run(first_slot_at: MonotonicTime) {
  var was_failing = false
  while tasks.sleep(until_next_second()) is :woke {
    was_failing = {
      tasks.isolated(() => tick(first_slot_at))
      false
    } catch e {
      if not was_failing and not tasks.is_canceled() { Log.line("can't give out slots: {e}") }
      true
    }

    // A change that failed may still have been saved, so the agents look either way.
    presence.news.wake_all()
  }
}

fn until_next_second() -> Duration {
  now = Clock.now()
  now.round_down(1s) + 1s - now
}

fn tick(first_slot_at: MonotonicTime) {
  reading = read_clocks()

  // This goes by what's on disk, since a change that failed may still have been saved.
  presence.note_slots(database.state().calendar, reading.clock)
  if check_clock(reading).is_in_doubt { return }

  serving_for = Uptime.look(reading.real)
  roll_call = Presence.roll_call(reading.clock)
  save((state, tx) => {
    // If the change has to wait, so do the reports behind it, which mustn't make them late.
    claim before State.requeue_unreported(_, time) { time <= reading.clock }

    looked_at = reading.clock
    now = read_clocks()
    if now.is_ahead_of(reading) { return }                 // It jumped while the change waited.
    if now.clock < tx.now - longest_standstill { return }  // It was set back as the change began.

    // Agents can't report during an outage, so they get the whole time again after one.
    if serving_for >= report_time { state.requeue_unreported(looked_at) }

    // After the clock is set back, tx.now can stay ahead of it for up to a minute.
    current = min(now.clock, tx.now)
    state.queue_rounds(current)

    if reading.real < first_slot_at { return }
    state.dispatch(roll_call.lineup(state.calendar), current)
  })
}

// Logs the beginning and the end of a doubt, which counts as an outage.
fn check_clock(reading: Reading) -> Finding {
  finding = ClockWatch.look(reading)
  match finding {
    :steady | :still_ahead => {}
    :jumped => Log.line("the clock is in doubt: it jumped ahead to {reading.clock}")
    :came_back => Log.line("the clock is no longer in doubt: it's back at {reading.clock}")
    :believed => Log.line("the clock is no longer in doubt: it stayed ahead for ten minutes")
  }

  if finding is not :steady { Uptime.reset(reading.real) }
  finding
}
