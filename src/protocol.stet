// Parses the lines that clients send.
import time
import ./account { Booking }
import ./amounts { ByteCount, ExtraBytes, Name }
import ./course_dates { Course, Weekday }
import ./rejection { Rejection }
import ./switchboard { Class }

pub const max_lesson_minutes = 24 * 60

pub type Command =
  | left
  | lessons
  | transfers
  | book(Booking, ByteCount)
  | course(Course, ByteCount)
  | extend(lesson: Name, length: Duration, bytes: ExtraBytes)
  | cancel(lesson: Name, date: time.Date?)

pub type Destination = lesson(Name) | browsing(remote: Name) | bulk(remote: Name, size: ByteCount)

// Returns the token in a client's first line.
pub fn parse_hello(line: [u8]) -> Text {
  ["HELLO", token] = words_of(line) else fail Rejection.unknown
  token
}

pub fn asks_for_timetable(line: [u8]) -> Bool { words_of(line) is ["LESSONS"] }

// Parses any other line from a remote party, and returns the class that it names, if any.
pub fn parse_answer(line: [u8]) -> Class? {
  match words_of(line) {
    ["ANSWER"] => none
    ["ANSWER", school, lesson] => Class { school: parse_name(school), lesson: parse_name(lesson) }
    else => fail Rejection.unknown
  }
}

// Returns none if the line isn't a CALL.
pub fn parse_call(line: [u8]) -> Destination? {
  match words_of(line) {
    ["CALL", "lesson", lesson] => :lesson(parse_name(lesson))
    ["CALL", "browsing", remote] => :browsing(parse_name(remote))
    ["CALL", "bulk", remote, size] => :bulk(parse_name(remote), parse_bytes(size))
    else => none
  }
}

// Parses any other line from a school.
pub fn parse_command(line: [u8]) -> Command {
  match words_of(line) {
    ["LEFT"] => :left
    ["LESSONS"] => :lessons
    ["TRANSFERS"] => :transfers
    ["BOOK", lesson, teacher, start, minutes, bytes] => {
      starts = parse_moment(start)
      ends = starts + parse_minutes(minutes)
      booking = Booking { name: parse_name(lesson), teacher: parse_name(teacher), starts, ends }
      :book(booking, parse_bytes(bytes))
    }
    ["COURSE", lesson, teacher, first, last, days, start, minutes, bytes] => {
      course = Course {
        name: parse_name(lesson),
        teacher: parse_name(teacher),
        first: parse_date(first),
        last: parse_date(last),
        days: parse_days(days),
        time_of_day: parse_time_of_day(start),
        length: parse_minutes(minutes),
      }

      if course.last < course.first { fail Rejection.bad }
      :course(course, parse_bytes(bytes))
    }
    ["EXTEND", lesson, minutes, bytes] => {
      (length, extra) = (parse_minutes(minutes, at_least: 0), parse_extra_bytes(bytes))
      if length == 0s and extra == 0 { fail Rejection.bad }
      :extend(parse_name(lesson), length, extra)
    }
    ["CANCEL", lesson] => :cancel(parse_name(lesson), none)
    ["CANCEL", lesson, date] => :cancel(parse_name(lesson), parse_date(date))
    else => fail Rejection.unknown
  }
}

fn parse_name(word: Str) -> Name { Name.of(word) else fail Rejection.bad }

fn parse_bytes(word: Str) -> ByteCount {
  ByteCount.of(word.parse_digits(10) else fail Rejection.bad) else fail Rejection.bad
}

fn parse_extra_bytes(word: Str) -> ExtraBytes {
  ExtraBytes.of(word.parse_digits(10) else fail Rejection.bad) else fail Rejection.bad
}

fn parse_minutes(word: Str, at_least: Int = 1) -> Duration {
  minutes = word.to_int() else fail Rejection.bad
  if not at_least <= minutes <= max_lesson_minutes { fail Rejection.bad }
  minutes * 1m
}

fn parse_moment(word: Str) -> Moment {
  moment = time.parse(word) else fail Rejection.bad
  if moment != moment.round_down(1s) { fail Rejection.bad }
  moment
}

fn parse_date(word: Str) -> time.Date { time.Date.parse(word) else fail Rejection.bad }

fn parse_days(word: Str) -> Set<Weekday> {
  var days = Set<Weekday>()
  for name in word.split(',') {
    day = Weekday.from_name(name) else fail Rejection.bad
    if not days.add(day) { fail Rejection.bad }
  }

  days
}

fn parse_time_of_day(word: Str) -> time.TimeOfDay {
  if word.size != "HH:MM".size { fail Rejection.bad }  // The library would take seconds too.
  time.TimeOfDay.parse(word) else fail Rejection.bad
}

fn words_of(line: [u8]) -> List<Str> {
  text = line.utf8() else fail Rejection.unknown
  text.words().list()
}
