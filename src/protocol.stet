// Parses the lines that clients send.
import time
import ./account { Booking }
import ./amounts { ByteCount, Name }
import ./rejection { Rejection }
import ./switchboard { Class }

const max_lesson_minutes = 24 * 60

pub type Command = left | lessons | transfers | book(Booking, ByteCount) | cancel(lesson: Name)
pub type Destination = lesson(Name) | browsing(remote: Name) | bulk(remote: Name, size: ByteCount)

// Returns the token in a client's first line.
pub fn parse_hello(line: [u8]) -> Text {
  ["HELLO", token] = words_of(line) else fail Rejection.unknown
  token
}

// Parses a remote party's line, and returns the class that it names, if any.
pub fn parse_answer(line: [u8]) -> Class? {
  match words_of(line) {
    ["ANSWER"] => none
    ["ANSWER", school, lesson] => Class { school: parse_name(school), lesson: parse_name(lesson) }
    else => fail Rejection.unknown
  }
}

// Returns none if the line isn't a CALL.
pub fn parse_call(line: [u8]) -> Destination? {
  match words_of(line) {
    ["CALL", "lesson", lesson] => :lesson(parse_name(lesson))
    ["CALL", "browsing", remote] => :browsing(parse_name(remote))
    ["CALL", "bulk", remote, size] => :bulk(parse_name(remote), parse_bytes(size))
    else => none
  }
}

// Parses any other line from a school.
pub fn parse_command(line: [u8]) -> Command {
  match words_of(line) {
    ["LEFT"] => :left
    ["LESSONS"] => :lessons
    ["TRANSFERS"] => :transfers
    ["BOOK", lesson, teacher, start, minutes, bytes] => {
      starts = parse_moment(start)
      ends = starts + parse_minutes(minutes)
      booking = Booking { name: parse_name(lesson), teacher: parse_name(teacher), starts, ends }
      :book(booking, parse_bytes(bytes))
    }
    ["CANCEL", lesson] => :cancel(parse_name(lesson))
    else => fail Rejection.unknown
  }
}

fn parse_name(word: Str) -> Name { Name.of(word) else fail Rejection.bad }

fn parse_bytes(word: Str) -> ByteCount {
  ByteCount.of(word.parse_digits(10) else fail Rejection.bad) else fail Rejection.bad
}

fn parse_minutes(word: Str) -> Duration {
  minutes = word.to_int() else fail Rejection.bad
  if not 1 <= minutes <= max_lesson_minutes { fail Rejection.bad }
  minutes * 1m
}

fn parse_moment(word: Str) -> Moment {
  moment = time.parse(word) else fail Rejection.bad
  if moment != moment.round_down(1s) { fail Rejection.bad }
  moment
}

fn words_of(line: [u8]) -> List<Str> {
  text = line.utf8() else fail Rejection.unknown
  text.words().list()
}
