// Which sites have an agent connected, and what each of those counts for:
// - A site is *ready*, and may be given a slot, if its agent last said READY and isn't silent.
// - An agent is *silent* if it has sent no line since its site was given a slot, and that slot
//   ended ten seconds ago or more.
// - A site is *paused* if its agent last said PAUSE, or has yet to say READY.
// - A site is *in line*, so that its tests have turns, if it's ready, or if it's paused and its
//   latest slot ended under ten seconds ago, or hasn't ended.
// This isn't saved, because a restart ends every connection.
must only panic explicitly

import tasks
import ./calendar { Calendar }
import ./names { Site }

const longest_silence = 10s
const longest_pause = 10s

// Woken whenever an agent may have been given a slot, or been replaced.
pub const news = tasks.Notify.new()

pub shared port Presence = Agents {
  join,
  leave,
  set_ready,
  note_line,
  note_slot,
  is_current,
  ready_sites,
  roll_call,
}

// A site's slots never overlap, so each is known by its end.
data Agent {
  session: u64,
  is_ready: Bool = false,                // what it last said
  last_answered_end: Moment? = none,     // of its site's latest slot, as of its last line
  first_unanswered_end: Moment? = none,  // of the first slot that its site has been given since
}

fn Agent.is_silent(self, now: Moment) -> Bool {
  @first_unanswered_end is some(end) and now - end >= longest_silence
}

pub type Agents { by_site: Map<Site, Agent> = Map(), last_session: u64 = 0 }

pub fn Agents.new() -> Agents { Agents {} }

spec fn Agents.has_only_set(self, before: Agents, site: Site, agent: Agent?) -> Bool {
  every other: Site {
    @by_site.get(other) == if other == site { agent } else { before.by_site.get(other) }
  }
}

// ## Connections

// One agent's connection. However that ends, even in a panic, the cleanup runs.
pub unique type Session { pub readonly site: Site, pub readonly id: u64 }
  cleanup Presence.leave(site, id)

// A site's newest connection replaces any other, which may be dead without our knowing it.
pub fn Agents.join(edit self, site: Site) -> Session {
  claim result.site == site and result.id > old @last_session
  claim @has_only_set(old self, site, Agent { session: result.id, is_ready: false })

  @last_session = @last_session.checked_add(1) else panic("there can't be 2^64 connections")
  @by_site[site] = Agent { session: @last_session }
  news.wake_all()
  Session { site, id: @last_session }
}

pub fn Agents.leave(edit self, site: Site, session: u64) {
  claim if (old self).is_current(site, session) {
    @has_only_set(old self, site, none)
  } else {
    identical(self, old self)
  }

  if @is_current(site, session) { @by_site.swap_remove(site) }
}

pub fn Agents.set_ready(edit self, site: Site, session: u64, is_ready: Bool) {
  claim if (old self).by_site.get(site) is some(agent) and agent.session == session {
    @has_only_set(old self, site, Agent { ..agent, is_ready })
  } else {
    identical(self, old self)
  }

  if @is_current(site, session) { @by_site[site].is_ready = is_ready }
}

pub fn Agents.is_current(self, site: Site, session: u64) -> Bool {
  claim result == (@by_site.get(site) is some(agent) and agent.session == session)

  @by_site.get(site)?.session == session
}

// ## Silence

// Call this for each line that an agent sends, before it's answered.
pub fn Session.note_line(self, reserved: Calendar) {
  Presence.note_line(@site, @id, reserved.latest_slot_end(@site))
}

// Call this at each look, to note the slots that were given since the last. Only the ready sites
// matter: a silent agent keeps its first unanswered slot, and a paused one can't be ready again
// without sending a line, which answers all of its slots.
pub fn note_slots(reserved: Calendar, now: Moment) {
  for site in Presence.ready_sites(now) {
    if reserved.latest_slot_end(site) is some(end) { Presence.note_slot(site, end) }
  }
}

// The agent has sent a line, which answers each of its site's slots so far.
pub fn Agents.note_line(edit self, site: Site, session: u64, latest_slot_end: Moment?) {
  claim if (old self).by_site.get(site) is some(agent) and agent.session == session {
    @has_only_set(old self, site, Agent {
      ..agent,
      last_answered_end: latest_slot_end,
      first_unanswered_end: none,
    })
  } else {
    identical(self, old self)
  }

  if not @is_current(site, session) { return }
  @by_site[site] = Agent {
    ..@by_site[site],
    last_answered_end: latest_slot_end,
    first_unanswered_end: none,
  }
}

// Takes a site's latest slot, which may not be new.
pub fn Agents.note_slot(edit self, site: Site, end: Moment) {
  // A later slot doesn't put off the time at which an agent counts as silent.
  claim if (old self).by_site.get(site) is some(agent)
      and agent.first_unanswered_end is none
      and agent.last_answered_end != end {
    @has_only_set(old self, site, Agent { ..agent, first_unanswered_end: end })
  } else {
    identical(self, old self)
  }

  edit agent = @by_site.get(site) else return
  if agent.first_unanswered_end is none and agent.last_answered_end != end {
    agent.first_unanswered_end = end
  }
}

// ## Who counts

pub fn Agents.ready_sites(self, now: Moment) -> Set<Site> {
  claim every site: Site {
    result.has(site)
      == (@by_site.get(site) is some(agent)
        and agent.is_ready
        and if agent.first_unanswered_end is some(end) { now - end < 10s })
  }

  var ready = Set<Site>()
  for site, agent in @by_site {
    if agent.is_ready and not agent.is_silent(now) { ready.add(site) }
  }

  ready
}

// Which sites were ready, and which were paused, at one time.
pub data RollCall { taken_at: Moment, ready: Set<Site>, paused: Set<Site> }

pub fn Agents.roll_call(self, now: Moment) -> RollCall {
  claim result.taken_at == now
  claim every site: Site { result.ready.has(site) == @ready_sites(now).has(site) }
  claim every site: Site {
    result.paused.has(site) == (@by_site.get(site)?.is_ready == false)
  }

  var paused = Set<Site>()
  for site, agent in @by_site {
    if not agent.is_ready { paused.add(site) }
  }

  RollCall { taken_at: now, ready: @ready_sites(now), paused }
}

// What the scheduler goes by. Only `RollCall.lineup` can make one.
pub type Lineup { pub readonly ready: read Set<Site>, pub readonly in_line: Set<Site> }

// Paused sites stay in line for a while, or else a test whose agents pause for their slots might
// never find both of them ready at once. That goes by the time of the roll call, because an agent
// may have sent READY since.
pub fn RollCall.lineup(self, reserved: Calendar) -> Lineup {
  from self
  claim every site: Site { result.ready.has(site) == @ready.has(site) }
  claim every site: Site {
    result.in_line.has(site)
      == (@ready.has(site)
        or (@paused.has(site)
          and reserved.latest.row(calendar.site(site)) is some(held)
          and @taken_at - held.slot.end < 10s))
  }

  var in_line = copy @ready
  for site in @paused {
    if reserved.latest_slot_end(site) is some(end) and @taken_at - end < longest_pause {
      in_line.add(site)
    }
  }

  Lineup { ready: @ready, in_line }
}
