// Parses the lines that clients send.
import ./rejection { Rejection }

pub type Command = left

// Returns the token in a client's first line.
pub fn parse_hello(line: [u8]) -> Text {
  ["HELLO", token] = words_of(line) else fail Rejection.unknown
  token
}

// Parses a line from a school.
pub fn parse_command(line: [u8]) -> Command {
  match words_of(line) {
    ["LEFT"] => :left
    else => fail Rejection.unknown
  }
}

fn words_of(line: [u8]) -> List<Str> {
  text = line.utf8() else fail Rejection.unknown
  text.words().list()
}
