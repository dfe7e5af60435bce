// Which sites and links are reserved, and until when. Nothing releases a reservation: it only runs
// out, so no disconnection, report or cancellation can free a link that may still carry traffic.
import server/store
import ./bandwidth_test { Slot, TestId }
import ./names { Link, Name, Site }

// A site or a link. They have separate names, so a link may be called after a site.
pub data Resource { is_link: Bool, name: Name }

pub Resource is Ordered

pub fn site(name: Site) -> Resource { Resource { is_link: false, name } }
pub fn link(name: Link) -> Resource { Resource { is_link: true, name } }

pub spec fn is_among(resource: Resource, sender: Site, receiver: Site, links: [Link]) -> Bool {
  if resource.is_link {
    links.has(resource.name)
  } else {
    resource.name == sender or resource.name == receiver
  }
}

// All that a test needs to itself.
pub fn resources_of(sender: Site, receiver: Site, links: [Link]) -> List<Resource> {
  claim every resource: Resource {
    result.has(resource) == is_among(resource, sender, receiver, links)
  }

  var resources: List<Resource> = [site(sender), site(receiver)]
  for name in links { resources.push(link(name)) }
  resources
}

pub data Reservation { test: TestId, slot: Slot }

// Each resource's latest reservation. It's kept after it ends, so that even a clock that's set back
// can't lead to a slot that overlaps it.
pub type Calendar { pub readonly latest: store.Table<Resource, Reservation> = store.Table() }

pub Calendar is store.Tables

pub fn Calendar.new() -> Calendar { Calendar {} }

// Returns the first time, from `now` on, at which all of these are free.
pub fn Calendar.free_at(self, resources: [Resource], now: Moment) -> Moment {
  claim result >= now
  claim every resource in resources {
    if @latest.row(resource) is some(held) { held.slot.end <= result }
  }

  claim result == now or any resource in resources { @latest.row(resource)?.slot.end == result }

  var free = now
  for resource in resources {
    if @latest.get(resource) is some(held) { free = max(free, held.slot.end) }
  }

  free
}

// This is the only way to put a new slot in a Calendar.
pub fn Calendar.reserve(edit self, resources: [Resource], reservation: Reservation, now: Moment) {
  // Each earlier slot on these resources has ended, and the new one is yet to begin.
  proved require now <= reservation.slot.start
  proved require every resource in resources {
    if @latest.row(resource) is some(held) { held.slot.end <= now }
  }

  claim every resource: Resource {
    @latest.row(resource)
      == if resources.has(resource) { some(reservation) } else { (old self).latest.row(resource) }
  }

  for resource in resources { @latest.put(resource, reservation) }
}

// A link *joins* a slot that was already given when a change to the routes shows that the slot's
// traffic may be on it. It takes that slot's reservation, unless its own lasts as long.
pub fn Calendar.join_slot(edit self, name: Link, held: Reservation) {
  if @latest.get(link(name)) is some(own) and own.slot.end >= held.slot.end { return }
  @latest.put(link(name), held)
}

pub fn Calendar.latest_slot_end(self, name: Site) -> Moment? { @latest.get(site(name))?.slot.end }

// Returns two sites' latest reservation, if they have it together.
pub fn Calendar.shared_by(self, one: Site, other: Site) -> Reservation? {
  claim every held: Reservation {
    (result == held) == (@latest.row(site(one)) == held and @latest.row(site(other)) == held)
  }

  held = try @latest.get(site(one))
  if @latest.get(site(other)) == held { held } else { none }
}

pub spec fn Calendar.is_free(self, resource: Resource, time: Moment) -> Bool {
  if @latest.row(resource) is some(held) { held.slot.end <= time }
}

// No site or link is free at a time when it wasn't before.
pub spec fn Calendar.frees_nothing_sooner(self, before: Calendar) -> Bool {
  every resource: Resource {
    every time: Moment {
      if @is_free(resource, time) { before.is_free(resource, time) }
    }
  }
}

// Each reservation is as it was before, or else it had ended and has been replaced, with a second's
// notice.
pub spec fn Calendar.follows(self, before: Calendar, now: Moment) -> Bool {
  every resource: Resource {
    if @latest.row(resource) != before.latest.row(resource) {
      @latest.row(resource) is some(next)
        and now + 1s <= next.slot.start
        and if before.latest.row(resource) is some(held) { held.slot.end <= now }
    }
  }
}

pub spec fn Calendar.holds(
  self,
  sender: Site,
  receiver: Site,
  links: [Link],
  reservation: Reservation,
) -> Bool {
  @latest.row(site(sender)) == reservation
    and @latest.row(site(receiver)) == reservation
    and every name in links { @latest.row(link(name)) == reservation }
}
