// A standing series of tests, and when its rounds are due. Times here are Unix seconds. Other
// modules can't write a series' fields.
import server/store
import ./bandwidth_test { Order, Round, Seconds, Tries }
import ./names { Label, Name, Site }

pub type Period = Int where 3 <= it <= 2_678_400

// What an engineer asked for. A period has room for a slot and the gap before it.
pub data Plan {
  sender: Site,
  receiver: Site,
  seconds: Seconds,
  period: Period,
  offset: Int,
  tries: Tries,
} where sender != receiver and seconds + 2 <= period and 0 <= offset < period

fn Plan.first_due_after(self, second: Int) -> Int {
  second - (second - @offset).floor_mod(@period) + @period
}

pub fn Plan.order_for(self, name: Name, due: Int) -> Order {
  label = Label.of("{name}@{due}") else panic("a name and a time make a label")
  round = Round { series: name, due, tries: @tries }
  Order { label, sender: @sender, receiver: @receiver, seconds: @seconds, round }
}

pub fn Plan.asks_for(self, order: Order) -> Bool {
  order.sender == @sender
    and order.receiver == @receiver
    and order.seconds == @seconds
    and order.round?.tries == @tries
}

pub type Series {
  pub readonly plan: Plan,
  pub readonly next_due: Int,  // of the first round that's neither queued nor skipped
  pub readonly queued: Int = 0,
  pub readonly skipped: Int = 0,
}

pub Series is store.Row

pub fn Series.new(plan: Plan, now: Moment) -> Series {
  claim result.plan == plan and result.queued == 0 and result.skipped == 0
  claim result.is_counted_through(now.seconds())
    and result.next_due.floor_mod(plan.period) == plan.offset

  Series { plan, next_due: plan.first_due_after(now.seconds()) }
}

// Counts each round that's due by this second. Only the latest can have been queued.
pub fn Series.count_rounds(edit self, second: Int, is_latest_queued: Bool) {
  require @next_due <= second

  claim @follows(old self) and @is_counted_through(second)
  claim @next_due == (old self).latest_due(second) + @plan.period
  claim @queued == old @queued + if is_latest_queued { 1 } else { 0 }

  @skipped += (second - @next_due) / @plan.period
  if is_latest_queued { @queued += 1 } else { @skipped += 1 }
  @next_due = @latest_due(second) + @plan.period
}

pub fn Series.latest_due(self, second: Int) -> Int {
  require @next_due <= second

  second - (second - @next_due) % @plan.period
}

// Its next round is the first that's due after this second.
pub spec fn Series.is_counted_through(self, second: Int) -> Bool {
  @next_due - @plan.period <= second < @next_due
}

// Returns whether it has moved on by one period for each round counted, and queued at most one.
pub fn Series.follows(self, earlier: Series) -> Bool {
  (queued, skipped) = (i128(@queued) - earlier.queued, i128(@skipped) - earlier.skipped)
  @plan == earlier.plan
    and 0 <= queued <= 1
    and 0 <= skipped
    and @next_due == earlier.next_due + (queued + skipped) * @plan.period
}
