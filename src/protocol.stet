// The words and listings that the commands have in common. README.md describes the protocol.
import ./bandwidth_test { Order, Outcome, Slot, Test, TestId }
import ./names { Name }
import ./rejection { Rejection }
import ./reports { Count }

pub const lines_per_page = 100

pub fn parse_name(word: Str) -> Name { Name.of(word) else fail Rejection.bad }

pub fn parse_number(word: Str) -> Count { word.parse_digits(10) else fail Rejection.bad }

pub fn parse_test_id(word: Str) -> TestId { TestId(parse_number(word)) }

pub fn slot_words(slot: Slot) -> Text { "{slot.start.seconds()} {slot.end.seconds()}" }

pub fn describe(id: TestId, test: Test) -> Text {
  Order { label, sender, receiver, seconds, .. } = test.order
  detail: Text = match test.stage {
    :waiting(_) => if test.last_fault is some(fault) { " {fault.name}" } else { "" }
    :running(run) => " {slot_words(run.slot)}"
    :complete(outcome) => " {outcome_words(outcome)}"
  }

  "{id} {label} {sender} {receiver} {seconds} {test.stage.word()} {test.attempt}{detail}"
}

fn outcome_words(outcome: Outcome) -> Text {
  Outcome { slot, links, sent, received } = outcome
  "{slot_words(slot)} {sent.bytes} {sent.ms} {received.bytes} {received.ms} {links.join(" ")}"
}

// A reply of several lines begins with their number.
pub fn listing(lines: [Text]) -> Text {
  var reply = "OK {lines.size}"
  for line in lines { reply.add("\n{line}") }
  reply
}
