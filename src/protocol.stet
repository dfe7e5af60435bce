// The words and listings that the commands have in common. README.md describes the protocol.
import ./names { Name }
import ./rejection { Rejection }

pub const lines_per_page = 100

pub fn parse_name(word: Str) -> Name { Name.of(word) else fail Rejection.bad }

// A reply of several lines begins with their number.
pub fn listing(lines: [Text]) -> Text {
  var reply = "OK {lines.size}"
  for line in lines { reply.add("\n{line}") }
  reply
}
