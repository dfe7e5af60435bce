// Which sites and links are reserved, and until when. Nothing releases a reservation: it only runs
// out, so no disconnection, report or cancellation can free a link that may still carry traffic.
import server/store
import ./bandwidth_test { Slot, TestId }
import ./names { Link, Name, Site }

// A site or a link. They have separate names, so a link may be called after a site.
pub data Resource { is_link: Bool, name: Name }

pub Resource is Ordered

pub fn site(name: Site) -> Resource { Resource { is_link: false, name } }
pub fn link(name: Link) -> Resource { Resource { is_link: true, name } }

// All that a test needs to itself.
pub fn resources_of(sender: Site, receiver: Site, links: [Link]) -> List<Resource> {
  var resources: List<Resource> = [site(sender), site(receiver)]
  for name in links { resources.push(link(name)) }
  resources
}

pub data Reservation { test: TestId, slot: Slot }

// Each resource's latest reservation. It's kept after it ends, so that even a clock that's set back
// can't lead to a slot that overlaps it.
pub type Calendar { pub readonly latest: store.Table<Resource, Reservation> = store.Table() }

pub Calendar is store.Tables

pub fn Calendar.new() -> Calendar { Calendar {} }

// Returns the first time, from `now` on, at which all of these are free.
pub fn Calendar.free_at(self, resources: [Resource], now: Moment) -> Moment {
  var free = now
  for resource in resources {
    if @latest.get(resource) is some(held) { free = max(free, held.slot.end) }
  }

  free
}

// The caller has to have found that they're free.
pub fn Calendar.reserve(edit self, resources: [Resource], reservation: Reservation) {
  for resource in resources { @latest.put(resource, reservation) }
}
