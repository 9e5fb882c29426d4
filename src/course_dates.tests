// When a course meets. course_booking.tests and course_sessions.tests try courses on the relay.
import tzdata
import ./samples { date, moment }

fn calendar_in(name: Str, holidays: [Str] = []) -> Calendar {
  Calendar {
    ..samples.plan().calendar,
    zone: tzdata.load(name) else panic("a test mistyped a zone"),
    holidays: Set.of(holidays.map(date)),
  }
}

fn weekly(day: Weekday, at: Str, first: Str, last: Str) -> Course {
  Course {
    name: "math",
    teacher: "teacher",
    first: date(first),
    last: date(last),
    days: Set.of([day]),
    time_of_day: time.TimeOfDay.parse(at) else panic("a test mistyped a time"),
    length: 50m,
  }
}

fn starts_of(course: Course, calendar: Calendar, when: Str = "2027-03-01T08:00:00Z") -> List<Text> {
  starts = course.start_times(calendar, moment(when), moment(when) + 366 * 24h)
  starts.map(it => calendar.zone.format("%F %R %:z", it))
}

test "a course keeps its time when the clocks change, and has no meeting on a holiday" {
  course = weekly(:fri, "09:00", "2027-03-12", "2027-04-02")
  expect starts_of(course, calendar_in("America/Iqaluit", ["2027-03-26"]))
    == ["2027-03-12 09:00 -05:00", "2027-03-19 09:00 -04:00", "2027-04-02 09:00 -04:00"]
}

test "a meeting counts until it has ended, even if it began the day before" {
  course = Course { ..weekly(:mon, "09:00", "0000-01-01", "2027-03-01"), length: 24h }
  calendar = calendar_in("America/Iqaluit")
  expect starts_of(course, calendar, "2027-03-02T08:59:59-05:00") == ["2027-03-01 09:00 -05:00"]
  expect starts_of(course, calendar, "2027-03-02T09:00:00-05:00").is_empty()
}

// Cairo's clocks change on weekdays. In 2027 they skip the first hour of Friday, April 30, and
// repeat the last hour of Thursday, October 28.
test "a time that occurs twice means the earlier" {
  course = weekly(:thu, "23:30", "2027-10-28", "2027-10-28")
  expect starts_of(course, calendar_in("Africa/Cairo")) == ["2027-10-28 23:30 +03:00"]
}

test "a time that the clock skips is refused, unless there would be no meeting then" {
  course = weekly(:fri, "00:30", "2027-04-30", "2027-05-07")
  cairo = calendar_in("Africa/Cairo")
  expect starts_of(course, cairo) fails :bad
  expect starts_of(course, cairo, "2027-04-30T02:19:59+03:00") fails :bad
  expect starts_of(course, cairo, "2027-04-30T02:20:00+03:00") == ["2027-05-07 00:30 +03:00"]
  expect starts_of(course, calendar_in("Africa/Cairo", ["2027-04-30"])).size == 1
}

test "a time that the clock skips is found however far ahead it is" {
  cairo = calendar_in("Africa/Cairo")
  expect starts_of(weekly(:fri, "00:30", "9999-01-01", "9999-12-31"), cairo) fails :bad
  expect starts_of(weekly(:fri, "00:30", "2029-01-01", "2029-04-27"), cairo) fails :bad
  expect starts_of(weekly(:fri, "00:30", "2029-01-01", "2029-04-26"), cairo).size == 1
  expect starts_of(weekly(:fri, "01:00", "0000-01-01", "9999-12-31"), cairo).size == 53
}

type Place = iqaluit | cairo | jerusalem | nuuk
type Days = Int where 0 <= it <= 500
type HalfHours = Int where 0 <= it < 48

// Returns none if a meeting's time is skipped. It visits every date, and finds the start by trying
// each offset, so it shares none of the code's shortcuts.
fn plain_start_times(course: Course, calendar: Calendar, now: Moment) -> List<Moment>? {
  var found = List<Moment>()
  for day in course.first.through(course.last) {
    weekday = zone.format("%a", day.start_of_day()).lower_ascii()
    if not course.days.any(it => it.name == weekday) or calendar.holidays.has(day) { continue }

    wall = zone.LocalTime { date: day, time: course.time_of_day }
    in_utc = day.at(course.time_of_day)
    tries = List.filled_by(9, i => in_utc + (i - 3) * 1h)
    if tries.first_where(it => calendar.zone.to_local(it) == wall) is some(starts) {
      if starts + course.length > now { found.push(starts) }
    } else if in_utc - calendar.zone.offset_at(in_utc - 24h).seconds * 1s + course.length > now {
      return none
    }
  }

  found
}

test "the start times agree with a plain search" (
  place: Place,
  days: Set<Weekday>,
  dates: (Days, Days),
  holiday: Days,
  at: HalfHours,
  length: HalfHours,
  today: (Days, HalfHours),
  ahead: Days,
) {
  new_year = moment("2027-01-01T00:00:00Z")
  calendar = Calendar {
    ..calendar_in(match place {
      :iqaluit => "America/Iqaluit"
      :cairo => "Africa/Cairo"
      :jerusalem => "Asia/Jerusalem"
      :nuuk => "America/Nuuk"
    }),
    holidays: Set.of([time.date(new_year + holiday * 24h)]),
  }

  course = Course {
    ..weekly(:mon, "00:00", "2027-01-01", "2027-01-01"),
    first: time.date(new_year + dates.0 * 24h),
    last: time.date(new_year + (dates.0 + dates.1) * 24h),
    days,
    time_of_day: time.time_of_day(new_year + at * 30m),
    length: (length + 1) * 30m,
  }

  now = new_year + today.0 * 24h + today.1 * 30m
  latest = now + ahead * 24h
  if plain_start_times(course, calendar, now) is some(all) {
    expect course.start_times(calendar, now, latest)
      == all.first_items(all.count(it => it <= latest) + 1)
  } else {
    expect course.start_times(calendar, now, latest) fails :bad
  }
}
