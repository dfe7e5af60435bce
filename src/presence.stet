// Which sites have an agent connected, and which of those are ready. This isn't saved, because a
// restart ends every connection.
must only panic explicitly

import tasks
import ./names { Site }

// Woken whenever an agent may have been given a slot, or been replaced.
pub const news = tasks.Notify.new()

pub shared port Presence = Agents { join, leave, set_ready, is_current, ready_sites }

data Agent { session: u64, is_ready: Bool = false }

pub type Agents { by_site: Map<Site, Agent> = Map(), last_session: u64 = 0 }

pub fn Agents.new() -> Agents { Agents {} }

spec fn Agents.has_only_set(self, before: Agents, site: Site, agent: Agent?) -> Bool {
  every other: Site {
    @by_site.get(other) == if other == site { agent } else { before.by_site.get(other) }
  }
}

// One agent's connection. However that ends, even in a panic, the cleanup runs.
pub unique type Session { pub readonly site: Site, pub readonly id: u64 }
  cleanup Presence.leave(site, id)

// A site's newest connection replaces any other, which may be dead without our knowing it.
pub fn Agents.join(edit self, site: Site) -> Session {
  claim result.site == site and result.id > old @last_session
  claim @has_only_set(old self, site, Agent { session: result.id, is_ready: false })

  @last_session = @last_session.checked_add(1) else panic("there can't be 2^64 connections")
  @by_site[site] = Agent { session: @last_session }
  news.wake_all()
  Session { site, id: @last_session }
}

pub fn Agents.leave(edit self, site: Site, session: u64) {
  claim if (old self).is_current(site, session) {
    @has_only_set(old self, site, none)
  } else {
    identical(self, old self)
  }

  if @is_current(site, session) { @by_site.swap_remove(site) }
}

pub fn Agents.set_ready(edit self, site: Site, session: u64, is_ready: Bool) {
  claim if (old self).is_current(site, session) {
    @has_only_set(old self, site, Agent { session, is_ready })
  } else {
    identical(self, old self)
  }

  if @is_current(site, session) { @by_site[site] = Agent { session, is_ready } }
}

pub fn Agents.is_current(self, site: Site, session: u64) -> Bool {
  claim result == (@by_site.get(site) is some(agent) and agent.session == session)

  @by_site.get(site)?.session == session
}

pub fn Agents.ready_sites(self) -> Set<Site> {
  claim every site: Site { result.has(site) == (@by_site.get(site)?.is_ready == true) }

  var ready = Set<Site>()
  for site, agent in @by_site {
    if agent.is_ready { ready.add(site) }
  }

  ready
}
