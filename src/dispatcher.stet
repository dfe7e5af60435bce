// The background task that gives out slots, and requeues the runs that weren't reported. Slots are
// in whole seconds, so it looks once a second, which also bounds its work however fast commands
// arrive.
import tasks
import ./presence { Presence }
import ./state { report_time, save }
import ./uptime { Uptime }

pub fn run() {
  var was_failing = false
  while tasks.sleep(until_next_second()) is :woke {
    was_failing = {
      tasks.isolated(() => tick())
      false
    } catch e {
      if not was_failing and not tasks.is_canceled() { Log.line("can't give out slots: {e}") }
      true
    }

    // A change that failed may still have been saved, so the agents look either way.
    presence.news.wake_all()
  }
}

fn until_next_second() -> Duration {
  now = Clock.now()
  now.round_down(1s) + 1s - now
}

fn tick() {
  serving_for = Uptime.look(Clock.monotonic())
  looked_at = Clock.now()  // The change may have to wait, and then so do the reports behind it.
  ready = Presence.ready_sites()
  save((state, tx) => {
    // Agents can't report during an outage, so they get the whole time again after one.
    if serving_for >= report_time { state.requeue_unreported(looked_at) }

    // After the clock is set back, tx.now can stay ahead of it for up to a minute.
    state.dispatch(ready, min(Clock.now(), tx.now))
  })
}
