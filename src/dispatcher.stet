// The background task that queues rounds, gives out slots, and times out the runs that weren't
// reported. Slots are in whole seconds, so it looks once a second, which also bounds its work
// however fast commands arrive.
import tasks
import ./clock_watch { ClockWatch, Finding, Reading, read_clocks }
import ./presence { Presence }
import ./state { State, database, longest_standstill, report_time, save }
import ./uptime { Uptime }

// How long agents have to come back after a restart. Otherwise the first ones back would take the
// links, however long other tests had waited.
const reconnect_time = 10s

// Call this as the server starts, before any client can queue or cancel a test.
pub fn first_slot_time() -> MonotonicTime {
  Clock.monotonic() + if database.state().unfinished_count() > 0 { reconnect_time } else { 0s }
}

pub fn run(first_slot_at: MonotonicTime) {
  var was_failing = false
  while tasks.sleep(until_next_second()) is :woke {
    was_failing = {
      tasks.isolated(() => tick(first_slot_at))
      false
    } catch e {
      if not was_failing and not tasks.is_canceled() { Log.line("can't give out slots: {e}") }
      true
    }

    // A change that failed may still have been saved, so the agents look either way.
    presence.news.wake_all()
  }
}

fn until_next_second() -> Duration {
  now = Clock.now()
  now.round_down(1s) + 1s - now
}

// Looks at the clock and the agents, and then makes one change, which may have to wait its turn.
// Agents' deadlines go by the `look`, so that the wait can't make an agent late. Rounds and slots
// go by `now`, so that it can't put a slot in the past.
fn tick(first_slot_at: MonotonicTime) {
  look = read_clocks()

  // This goes by what's on disk, since a change that failed may still have been saved.
  presence.note_slots(database.state().calendar, look.clock)
  if check_clock(look).is_in_doubt { return }

  // Agents can't report during an outage, so they get the whole time again after one.
  can_time_out = Uptime.look(look.real) >= report_time
  can_give_slots = look.real >= first_slot_at
  roll_call = Presence.roll_call(look.clock)
  save((state, tx) => {
    // If the change has to wait, so do the reports behind it, which mustn't make them late.
    claim before State.time_out_runs(_, time) { time <= look.clock }

    now = time_of_change(look, tx.now) else return
    if can_time_out { state.time_out_runs(look.clock) }
    state.queue_rounds(now)
    if can_give_slots { state.dispatch(roll_call.lineup(state.calendar), now) }
  })
}

// Returns the time that a change goes by, or none if it has to be left to the next look.
fn time_of_change(look: Reading, store_time: Moment) -> Moment? {
  now = read_clocks()
  has_jumped = now.is_ahead_of(look)
  was_set_back = now.clock < store_time - longest_standstill  // just as the change began
  if has_jumped or was_set_back { return none }

  // After a smaller or an earlier step back, the store's time can stay ahead of the clock.
  min(now.clock, store_time)
}

// Logs the beginning and the end of a doubt, which counts as an outage.
fn check_clock(reading: Reading) -> Finding {
  finding = ClockWatch.look(reading)
  match finding {
    :steady | :still_ahead => {}
    :jumped => Log.line("the clock is in doubt: it jumped ahead to {reading.clock}")
    :came_back => Log.line("the clock is no longer in doubt: it's back at {reading.clock}")
    :stayed_ahead => Log.line("the clock is no longer in doubt: it stayed ahead for ten minutes")
  }

  if finding is not :steady { Uptime.reset(reading.real) }
  finding
}
