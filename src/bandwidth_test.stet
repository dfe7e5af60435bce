// One bandwidth test, from the time that it's queued.
import server/store
import ./names { Link, Name, Site }

pub type TestId = distinct Int  // These count from 1, and aren't used again.
pub type Seconds = Int where 1 <= it <= 86_400

// What an engineer asked for. The label lets them repeat a request without queueing it twice.
pub data Order { label: Name, sender: Site, receiver: Site, seconds: Seconds }

// A slot includes its start, and not its end.
pub data Slot { start: Moment, end: Moment }

// One attempt at a test. It keeps the links that it was given, even if the route is replaced.
pub data Run { slot: Slot, links: List<Link> }

pub type Stage = waiting(since: Moment) | running(Run)

pub type Test {
  pub readonly order: Order,
  pub readonly stage: Stage,
  pub readonly attempt: Int = 0,  // the number of the latest attempt, counting from 1
}

pub Test is store.Row

pub fn Test.new(order: Order, now: Moment) -> Test { Test { order, stage: :waiting(now) } }

pub fn Test.start(edit self, slot: Slot, links: [Link]) {
  require @stage is :waiting(_)

  @attempt += 1
  @stage = :running(Run { slot, links: copy links })
}
