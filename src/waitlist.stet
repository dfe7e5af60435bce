// The turns of the tests that are in line but blocked, as they'd come in strict order of waiting.
// Without these, short tests could keep one or another of a long route's links busy forever.
// A Waitlist lasts for one pass over the queue.
import ./calendar { Resource }

// From when the first blocked test needs a resource, until the last is done with it.
data Demand { from: Moment, until: Moment }

pub type Waitlist { demands: Map<Resource, Demand> = Map() }

pub fn Waitlist.new() -> Waitlist { Waitlist {} }

// The turn of the first blocked test that needs this resource.
pub spec fn Waitlist.first_turn(self, resource: Resource) -> Moment? {
  @demands.get(resource)?.from
}

// Returns whether holding these resources until `end` would make an older test miss its turn.
pub fn Waitlist.is_delayed_by(self, resources: [Resource], end: Moment) -> Bool {
  claim result == any resource in resources { @first_turn(resource) is some(turn) and turn < end }

  resources.any(resource => @demands.get(resource) is some(demand) and demand.from < end)
}

// Adds a test whose resources are reserved until `free_at`. Its turn also comes after that of each
// older test that needs one of them.
pub fn Waitlist.add(edit self, resources: [Resource], free_at: Moment, length: Duration) {
  // Turns that were given stay as they are, and a test with none ahead of it goes when it's free
  // to.
  claim every resource: Resource {
    if (old self).first_turn(resource) is not none or not resources.has(resource) {
      @first_turn(resource) == (old self).first_turn(resource)
    }
  }

  claim if (every resource in resources { (old self).first_turn(resource) is none }) {
    every resource in resources { @first_turn(resource) == free_at }
  }

  var turn = free_at
  for resource in resources {
    invariant if (every other in resources { @first_turn(other) is none }) { turn == free_at }

    if @demands.get(resource) is some(demand) { turn = max(turn, demand.until) }
  }

  for done, resource in resources {
    invariant every other: Resource {
      @first_turn(other)
        == if (old self).first_turn(other) is none and resources[..done].has(other) {
          some(turn)
        } else {
          (old self).first_turn(other)
        }
    }

    @demands.get_or_insert(resource, Demand { from: turn, until: turn }).until = turn + length
  }
}
