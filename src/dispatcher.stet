// The background task that gives out slots, and requeues the runs that weren't reported. Slots are
// in whole seconds, so it looks once a second, which also bounds its work however fast commands
// arrive.
import tasks
import ./presence { Presence }
import ./state { report_time, save }

pub fn run() {
  started = Clock.monotonic()
  var was_failing = false
  while tasks.sleep(until_next_second()) is :woke {
    was_failing = {
      tasks.isolated(() => tick(Clock.monotonic() - started))
      false
    } catch e {
      if not was_failing and not tasks.is_canceled() { Log.line("can't give out slots: {e}") }
      true
    }

    // A change that failed may still have been saved, so the agents look either way.
    presence.news.wake_all()
  }
}

fn until_next_second() -> Duration {
  now = Clock.now()
  now.round_down(1s) + 1s - now
}

fn tick(uptime: Duration) {
  ready = Presence.ready_sites()
  save((state, tx) => {
    // Agents couldn't report while the server was down, so a restart gives them the whole time
    // again.
    if uptime >= report_time { state.requeue_unreported(tx.now) }
    state.dispatch(ready, tx.now)
  })
}
