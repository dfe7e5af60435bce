// Which sites have an agent connected, and which of those are ready. This isn't saved, because a
// restart ends every connection.
must only panic explicitly

import tasks
import ./names { Site }

// How long after a slot's end an agent has to show that it's still there.
const longest_silence = 10s

// Woken whenever an agent may have been given a slot, or been replaced.
pub const news = tasks.Notify.new()

pub shared port Presence = Agents {
  join,
  leave,
  set_ready,
  note_line,
  note_slot,
  is_current,
  ready_sites,
  paused_sites,
}

// A site's slots never overlap, so each is known by its end.
data Agent {
  session: u64,
  is_ready: Bool = false,      // what it last said
  answered: Moment? = none,    // its site's latest slot, as of its last line
  unanswered: Moment? = none,  // the first slot that its site has been given since
}

fn Agent.is_silent(self, now: Moment) -> Bool {
  @unanswered is some(end) and now - end >= longest_silence
}

pub type Agents { by_site: Map<Site, Agent> = Map(), last_session: u64 = 0 }

pub fn Agents.new() -> Agents { Agents {} }

spec fn Agents.has_only_set(self, before: Agents, site: Site, agent: Agent?) -> Bool {
  every other: Site {
    @by_site.get(other) == if other == site { agent } else { before.by_site.get(other) }
  }
}

// One agent's connection. However that ends, even in a panic, the cleanup runs.
pub unique type Session { pub readonly site: Site, pub readonly id: u64 }
  cleanup Presence.leave(site, id)

// A site's newest connection replaces any other, which may be dead without our knowing it.
pub fn Agents.join(edit self, site: Site) -> Session {
  claim result.site == site and result.id > old @last_session
  claim @has_only_set(old self, site, Agent { session: result.id, is_ready: false })

  @last_session = @last_session.checked_add(1) else panic("there can't be 2^64 connections")
  @by_site[site] = Agent { session: @last_session }
  news.wake_all()
  Session { site, id: @last_session }
}

pub fn Agents.leave(edit self, site: Site, session: u64) {
  claim if (old self).is_current(site, session) {
    @has_only_set(old self, site, none)
  } else {
    identical(self, old self)
  }

  if @is_current(site, session) { @by_site.swap_remove(site) }
}

pub fn Agents.set_ready(edit self, site: Site, session: u64, is_ready: Bool) {
  claim if (old self).by_site.get(site) is some(agent) and agent.session == session {
    @has_only_set(old self, site, Agent { ..agent, is_ready })
  } else {
    identical(self, old self)
  }

  if @is_current(site, session) { @by_site[site].is_ready = is_ready }
}

// The agent has sent a line, which answers each of its site's slots so far.
pub fn Agents.note_line(edit self, site: Site, session: u64, latest_slot_end: Moment?) {
  claim if (old self).by_site.get(site) is some(agent) and agent.session == session {
    @has_only_set(old self, site, Agent { ..agent, answered: latest_slot_end, unanswered: none })
  } else {
    identical(self, old self)
  }

  if not @is_current(site, session) { return }
  @by_site[site] = Agent { ..@by_site[site], answered: latest_slot_end, unanswered: none }
}

// Takes a site's latest slot, which may not be new.
pub fn Agents.note_slot(edit self, site: Site, end: Moment) {
  // A later slot doesn't put off the time at which an agent counts as silent.
  claim if (old self).by_site.get(site) is some(agent)
      and agent.unanswered is none
      and agent.answered != end {
    @has_only_set(old self, site, Agent { ..agent, unanswered: end })
  } else {
    identical(self, old self)
  }

  edit agent = @by_site.get(site) else return
  if agent.unanswered is none and agent.answered != end { agent.unanswered = end }
}

pub fn Agents.is_current(self, site: Site, session: u64) -> Bool {
  claim result == (@by_site.get(site) is some(agent) and agent.session == session)

  @by_site.get(site)?.session == session
}

pub fn Agents.ready_sites(self, now: Moment) -> Set<Site> {
  claim every site: Site {
    result.has(site)
      == (@by_site.get(site) is some(agent)
        and agent.is_ready
        and if agent.unanswered is some(end) { now - end < 10s })
  }

  var ready = Set<Site>()
  for site, agent in @by_site {
    if agent.is_ready and not agent.is_silent(now) { ready.add(site) }
  }

  ready
}

pub fn Agents.paused_sites(self) -> Set<Site> {
  claim every site: Site { result.has(site) == (@by_site.get(site)?.is_ready == false) }

  var paused = Set<Site>()
  for site, agent in @by_site {
    if not agent.is_ready { paused.add(site) }
  }

  paused
}
