// The background task that gives out slots. They're in whole seconds, so it looks once a second,
// which also bounds its work however fast commands arrive.
import tasks
import ./presence { Presence }
import ./state { save }

pub fn run() {
  var was_failing = false
  while tasks.sleep(until_next_second()) is :woke {
    was_failing = {
      tasks.isolated(tick)
      false
    } catch e {
      if not was_failing and not tasks.is_canceled() { Log.line("can't give out slots: {e}") }
      true
    }

    // A change that failed may still have been saved, so the agents look either way.
    presence.news.wake_all()
  }
}

fn until_next_second() -> Duration {
  now = Clock.now()
  now.round_down(1s) + 1s - now
}

fn tick() {
  ready = Presence.ready_sites()
  save((state, tx) => state.dispatch(ready, tx.now))
}
