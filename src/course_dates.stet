// Works out when a course meets, by the schools' own clock.
import time
import zone
import ./amounts { Name }
import ./calendar { Calendar }
import ./rejection { Rejection }

pub type Weekday = mon | tue | wed | thu | fri

// A course as a school asks for it. Only its meetings are saved, so a later plan can't move them.
pub data Course {
  name: Name,
  teacher: Name,
  first: time.Date,
  last: time.Date,
  days: Set<Weekday>,
  time_of_day: time.TimeOfDay,
  length: Duration,
}

// Returns when each meeting that hasn't ended starts, earliest first. A course can run for
// thousands of years, so the list stops with the first start that's after `latest`. It fails if the
// clock skips the time of any meeting, even a later one.
pub fn Course.start_times(self, calendar: Calendar, now: Moment, latest: Moment) -> List<Moment> {
  claim if succeeds {
    every starts in result { now < starts + @length }
  }

  var found = List<Moment>()

  // The extra day is for a clock that's put back across midnight.
  var next: time.Date? = max(@first, calendar.zone.to_local(now - @length - 24h).date)
  while next is some(date) and date <= @last {
    next = date.plus_days(1)
    starts = @start_on(calendar, date, now) else continue
    found.push(starts)
    if starts > latest {
      @check_clock_changes(calendar, starts, now)
      break
    }
  }

  found
}

// Returns none if there's no meeting on that date, or it has ended.
fn Course.start_on(self, calendar: Calendar, date: time.Date, now: Moment) -> Moment? {
  is_due = @first <= date <= @last and @days.any(day => Int(day) + 1 == date.weekday())
  if not is_due or calendar.holidays.has(date) { return none }

  match calendar.zone.to_moment(zone.LocalTime { date, time: @time_of_day }) {
    :unique(starts) | :ambiguous(starts, _) => if now < starts + @length { starts } else { none }
    :skipped(_, by_old_clock) => if now < by_old_clock + @length {
      fail Rejection.bad
    } else {
      none
    }
  }
}

// Fails if the clock skips a meeting's time after `since`, which it can only do where it changes.
fn Course.check_clock_changes(self, calendar: Calendar, since: Moment, now: Moment) {
  var at = since
  while calendar.zone.next_change(at) is some(change) {
    eve = calendar.zone.to_local(change - 1us).date
    if eve > @last { return }
    for date in eve.through(calendar.zone.to_local(change).date) {
      _ = @start_on(calendar, date, now)
    }

    at = change
  }
}
