// The turns of the tests that are ready but blocked, as they'd come in strict order of waiting.
// Without these, short tests could keep one or another of a long route's links busy forever.
// A Waitlist lasts for one pass over the queue.
import ./calendar { Resource }

// From when the first blocked test needs a resource, until the last is done with it.
data Demand { from: Moment, until: Moment }

pub type Waitlist { demands: Map<Resource, Demand> = Map() }

pub fn Waitlist.new() -> Waitlist { Waitlist {} }

// Returns whether holding these resources until `end` would make an older test miss its turn.
pub fn Waitlist.is_delayed_by(self, resources: [Resource], end: Moment) -> Bool {
  resources.any(resource => @demands.get(resource) is some(demand) and demand.from < end)
}

// Adds a test whose resources are reserved until `free_at`. Its turn also comes after that of each
// older test that needs one of them.
pub fn Waitlist.add(edit self, resources: [Resource], free_at: Moment, length: Duration) {
  var turn = free_at
  for resource in resources {
    if @demands.get(resource) is some(demand) { turn = max(turn, demand.until) }
  }

  for resource in resources {
    @demands.get_or_insert(resource, Demand { from: turn, until: turn }).until = turn + length
  }
}
