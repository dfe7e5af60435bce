// The links that traffic crosses from one site to another.
import ./names { Link, Site }

pub const max_links = 32

// A route has a direction, since the way back may cross other links.
pub data Route { sender: Site, receiver: Site, links: List<Link> }
  where sender != receiver and 1 <= links.size <= max_links

// Returns none unless the sites differ, and there's an allowed number of links with no repeats.
pub fn Route.checked(sender: Site, receiver: Site, links: [Link]) -> Route? {
  if sender == receiver or not (1 <= links.size <= max_links) { return none }
  if Set.of(links).size != links.size { return none }
  Route { sender, receiver, links: copy links }
}

pub fn Route.with_link_renamed(self, old_name: Link, new_name: Link) -> Route {
  claim result.is_renamed_from(self, old_name, new_name)

  Route { ..self, links: @links.map(link => if link == old_name { new_name } else { link }) }
}

// It has the new name just where `earlier` has the old one, and is otherwise the same.
pub spec fn Route.is_renamed_from(self, earlier: Route, old_name: Link, new_name: Link) -> Bool {
  @sender == earlier.sender
    and @receiver == earlier.receiver
    and @links.size == earlier.links.size
    and every i in 0..@links.size {
      @links[i] == if earlier.links[i] == old_name { new_name } else { earlier.links[i] }
    }
}
