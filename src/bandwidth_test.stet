// One bandwidth test, from the time that it's queued.
import server/store
import ./names { Name, Site }

pub type TestId = distinct Int  // These count from 1, and aren't used again.
pub type Seconds = Int where 1 <= it <= 86_400

// What an engineer asked for. The label lets them repeat a request without queueing it twice.
pub data Order { label: Name, sender: Site, receiver: Site, seconds: Seconds }

pub type Stage = | waiting(since: Moment)

pub type Test { pub readonly order: Order, pub readonly stage: Stage }

pub Test is store.Row

pub fn Test.new(order: Order, now: Moment) -> Test { Test { order, stage: :waiting(now) } }
