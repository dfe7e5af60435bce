// The commands that archives send.
import ./protocol { describe, lines_per_page, listing, parse_test_id }
import ./rejection { Rejection }
import ./state { database, save }

// Returns the reply.
pub fn respond(words: [Str]) -> Text {
  match words {
    // There's no cursor. Tests complete out of order, so an archive that used one could miss some.
    ["RESULTS"] => {
      listing(database.state().results(lines_per_page).map(((id, test)) => describe(id, test)))
    }
    ["CONFIRM", word] => {
      id = parse_test_id(word)
      save((state, _) => state.confirm(id))
      "OK"
    }
    else => fail Rejection.unknown
  }
}
