// How long the server has been able to take reports. An agent can't be blamed for a missing report
// until it has had a fair chance to send one.
must only panic explicitly

// The dispatcher looks every second, so a longer gap than this means that the machine was frozen or
// the disk hung. It's long enough that a busy server's delays don't keep putting the timeout off.
const longest_delay = 10s

pub shared port Uptime = Stopwatch { reset, look }

pub type Stopwatch { started: MonotonicTime, last_look: MonotonicTime }

pub fn Stopwatch.new(now: MonotonicTime) -> Stopwatch { Stopwatch { started: now, last_look: now } }

// The server couldn't save what a client sent, or its clock was in doubt.
pub fn Stopwatch.reset(edit self, now: MonotonicTime) { @started = now }

// Returns the time since the server last started, stalled or was reset.
pub fn Stopwatch.look(edit self, now: MonotonicTime) -> Duration {
  if now - @last_look > longest_delay { @started = now }
  @last_look = now
  now - @started
}
