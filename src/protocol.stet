// The words and listings that the commands have in common. README.md describes the protocol.
import ./bandwidth_test { Order, Outcome, Run, Slot, Test, TestId }
import ./names { Name }
import ./rejection { Rejection }
import ./reports { Count, Report }

pub const lines_per_page = 100

pub fn parse_name(word: Str) -> Name { Name.of(word) else fail Rejection.bad }

pub fn parse_number(word: Str) -> Count { word.parse_digits(10) else fail Rejection.bad }

pub fn parse_test_id(word: Str) -> TestId { TestId(parse_number(word)) }

pub fn slot_words(slot: Slot) -> Text { "{slot.start.seconds()} {slot.end.seconds()}" }

pub fn describe(id: TestId, test: Test) -> Text {
  Order { label, sender, receiver, seconds, .. } = test.order
  fault: Text = if test.last_fault is some(last) { " {last.name}" } else { "" }
  detail: Text = match test.stage {
    :waiting(_) => fault
    :running(run) => " {slot_words(run.slot)}"
    :complete(Outcome { slot, links, sent, received }) =>
      " {run_words(Run { slot, links, sent, received })}"
    :abandoned(run) => "{fault} {run_words(run)}"
  }

  "{id} {label} {sender} {receiver} {seconds} {test.stage.word()} {test.attempt}{detail}"
}

fn run_words(run: Run) -> Text {
  Run { slot, links, sent, received } = run
  "{slot_words(slot)} {report_words(sent)} {report_words(received)} {links.join(" ")}"
}

fn report_words(report: Report?) -> Text {
  if report is some(made) { "{made.bytes} {made.ms}" } else { "- -" }
}

// A reply of several lines begins with their number.
pub fn listing(lines: [Text]) -> Text {
  var reply = "OK {lines.size}"
  for line in lines { reply.add("\n{line}") }
  reply
}
