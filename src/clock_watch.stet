// Whether the clock can be believed. A reservation is never freed, so a slot that's given by a
// clock that has jumped ahead would block its sites and links until that time really came.
must only panic explicitly

const largest_trusted_step = 1m
const longest_doubt = 10m

// What the clock said, and when that was in real time.
pub data Reading { real: MonotonicTime, clock: Moment }

// In this order, a stall between the two calls starts a doubt that the next reading ends.
pub fn read_clocks() -> Reading { Reading { real: Clock.monotonic(), clock: Clock.now() } }

// Returns whether the clock has gained over a minute on real time since an earlier reading.
pub fn Reading.is_ahead_of(self, earlier: Reading) -> Bool {
  claim result == (@lead_micros() - earlier.lead_micros() > 60_000_000)

  (@clock - earlier.clock) - (@real - earlier.real) > largest_trusted_step
}

spec fn Reading.lead_micros(self) -> Int {
  @clock.micros() - (@real - MonotonicTime.distant_past()).micros()
}

pub shared port ClockWatch = Watch { look, trusted_look }

data Doubt { before_first_step: Reading, last_step: MonotonicTime }

pub type Watch { last_look: Reading, doubt: Doubt? = none }

pub fn Watch.new(now: Reading) -> Watch { Watch { last_look: now } }

pub table Finding | is_in_doubt: Bool {
  steady          | false
  jumped          | true  // A doubt begins.
  still_ahead     | true
  came_back       | false  // A doubt ends.
  stayed_ahead    | false  // A doubt ends, though the clock is still ahead.
}

pub fn Watch.look(edit self, now: Reading) -> Finding {
  claim result.is_in_doubt == (@doubt is not none) and @last_look == now

  // A doubt begins at a step, and lasts while the clock is ahead and has stepped in ten minutes.
  claim result.is_in_doubt
    == if old @doubt is some(doubt) {
      now.is_ahead_of(doubt.before_first_step)
        and (now.is_ahead_of(old @last_look) or now.real - doubt.last_step < 600s)
    } else {
      now.is_ahead_of(old @last_look)
    }

  // A further step starts the ten minutes again, and leaves what the clock is compared with.
  claim if @doubt is some(doubt) {
    doubt
      == if old @doubt is some(earlier) {
        if now.is_ahead_of(old @last_look) {
          Doubt { ..earlier, last_step: now.real }
        } else {
          earlier
        }
      } else {
        Doubt { before_first_step: old @last_look, last_step: now.real }
      }
  }

  // For ten minutes after the clock was last right, no time that's over a minute ahead is believed,
  // however it moves from one look to the next.
  claim every right: Reading {
    if (old self).goes_by(right) and now.is_ahead_of(right) and 0s <= now.real - right.real < 600s {
      result.is_in_doubt and @goes_by(right)
    }
  }

  has_stepped = now.is_ahead_of(@last_look)
  previous = replace(edit @last_look, now)
  edit doubt = @doubt else {
    if not has_stepped { return :steady }
    @doubt = Doubt { before_first_step: previous, last_step: now.real }
    return :jumped
  }

  if has_stepped { doubt.last_step = now.real }
  is_ahead = now.is_ahead_of(doubt.before_first_step)
  if is_ahead and now.real - doubt.last_step < longest_doubt { return :still_ahead }

  @doubt = none
  if is_ahead { :stayed_ahead } else { :came_back }
}

// Returns the last look's reading, unless the clock is in doubt.
pub fn Watch.trusted_look(self) -> Reading? {
  if @doubt is none { @last_look } else { none }
}

// This is the last reading that was believed.
spec fn Watch.goes_by(self, reading: Reading) -> Bool {
  if @doubt is some(doubt) {
    doubt.before_first_step == reading and reading.real <= doubt.last_step
  } else {
    @last_look == reading
  }
}
