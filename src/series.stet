// A standing series of tests, and when its rounds are due. Times here are Unix seconds. Other
// modules can't write a series' fields.
import server/store
import ./bandwidth_test { Seconds, Tries }
import ./names { Site }

pub type Period = Int where 3 <= it <= 2_678_400

// What an engineer asked for. A period has room for a slot and the gap before it.
pub data Plan {
  sender: Site,
  receiver: Site,
  seconds: Seconds,
  period: Period,
  offset: Int,
  tries: Tries,
} where sender != receiver and seconds + 2 <= period and 0 <= offset < period

fn Plan.first_due_after(self, second: Int) -> Int {
  claim second < result <= second + @period and result.floor_mod(@period) == @offset

  second - (second - @offset).floor_mod(@period) + @period
}

pub type Series {
  pub readonly plan: Plan,
  pub readonly next_due: Int,  // of the first round that's neither queued nor skipped
  pub readonly queued: Int = 0,
  pub readonly skipped: Int = 0,
}

pub Series is store.Row

pub fn Series.new(plan: Plan, now: Moment) -> Series {
  Series { plan, next_due: plan.first_due_after(now.seconds()) }
}
