// The words and listings that the commands have in common. README.md describes the protocol.
import ./bandwidth_test { TestId }
import ./names { Name }
import ./rejection { Rejection }

pub const lines_per_page = 100

pub fn parse_name(word: Str) -> Name { Name.of(word) else fail Rejection.bad }

pub fn parse_number(word: Str) -> Int { word.parse_digits(10) else fail Rejection.bad }

pub fn parse_test_id(word: Str) -> TestId { TestId(parse_number(word)) }

// A reply of several lines begins with their number.
pub fn listing(lines: [Text]) -> Text {
  var reply = "OK {lines.size}"
  for line in lines { reply.add("\n{line}") }
  reply
}
