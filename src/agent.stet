// The commands that agents send, and the slots that they're sent.
import ./names { Site }
import ./presence { Presence, Session }
import ./protocol { parse_number, parse_test_id }
import ./rejection { Rejection }
import ./reports { Report }
import ./state { State, database, save }

// Returns the reply.
pub fn respond(session: Session, words: [Str]) -> Text {
  // An agent only speaks for its own site.
  claim before State.add_report(_, _, report, _) { report.site == session.site }
  claim before State.fail_attempt(_, _, site, _, _) { site == session.site }

  match words {
    ["READY"] => Presence.set_ready(session.site, session.id, true)
    ["PAUSE"] => Presence.set_ready(session.site, session.id, false)
    ["REPORT", test, attempt, bytes, ms] => {
      id = parse_test_id(test)
      report = Report {
        site: session.site,
        attempt: parse_number(attempt),
        bytes: parse_number(bytes),
        ms: parse_number(ms),
      }

      // It can't have measured any time after it came, though tx.now may be later than that.
      arrived_at = Clock.now()
      stage = save((state, tx) => state.add_report(id, report, min(arrived_at, tx.now)))
      return "OK {stage.word()}"
    }
    ["FAIL", test, number] => {
      (id, attempt) = (parse_test_id(test), parse_number(number))
      save((state, tx) => state.fail_attempt(id, session.site, attempt, tx.now))
    }
    else => fail Rejection.unknown
  }

  "OK"
}

// Returns the RUN line for the site's current slot, unless that's the line that it was last sent.
// This reads only what's on disk, so no agent hears of a slot that a crash could undo.
pub fn new_assignment(site: Site, last_sent: Str) -> Text? {
  told = try database.state().assignment(site, Clock.now())
  part = if told.is_sender { "send" } else { "receive" }
  line = "RUN {told.test} {told.attempt} {part} {told.peer} {protocol.slot_words(told.slot)}\n"
  if line == last_sent { none } else { line }
}
