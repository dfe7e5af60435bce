// What each end of a run measured, and whether the two tell the same story.
import ./bandwidth_test { Seconds }
import ./names { Site }

pub type Count = Int where it >= 0

pub data Report { site: Site, attempt: Int, bytes: Count, ms: Count }

// Why an attempt was requeued or abandoned. Engineers see the case's name.
pub type Fault =
  | duration    // One end didn't measure for the length of the slot.
  | empty       // Nothing arrived.
  | excess      // More arrived than was sent.
  | loss        // Over 5% of what was sent didn't arrive.
  | failed      // An agent said that it couldn't run the test.
  | unreported  // A report didn't come in time.

pub spec fn agree(sent: Report, received: Report, seconds: Int) -> Bool {
  900 * seconds <= sent.ms <= 1_000 * (seconds + 1)
    and 900 * seconds <= received.ms <= 1_000 * (seconds + 1)
    and 0 < received.bytes <= sent.bytes
    and 100 * received.bytes >= 95 * sent.bytes
}

pub fn inconsistency(sent: Report, received: Report, seconds: Seconds) -> Fault? {
  claim never panics
  claim (result is none) == agree(sent, received, seconds)

  if not fills_slot(sent, seconds) or not fills_slot(received, seconds) { return :duration }
  if received.bytes == 0 { return :empty }
  if received.bytes > sent.bytes { return :excess }
  if sent.bytes - received.bytes > sent.bytes / 20 { return :loss }
  none
}

// An overrun of a second still ends before the next slot starts, so it can't have met another test.
fn fills_slot(report: Report, seconds: Seconds) -> Bool {
  slot_ms = seconds * 1_000
  slot_ms - slot_ms / 10 <= report.ms <= slot_ms + 1_000
}
