// Nights, school days and months, by the schools' own clock.
import time
import zone
import ./amounts { Rate, full_rate }

// The cheaper hours. The night may run past midnight.
pub data Night { from_hour: time.Hour, until_hour: time.Hour, percent: Rate }
  where from_hour != until_hour

pub data Calendar { zone: zone.Zone, night: Night, holidays: Set<time.Date> }

pub type DayIndex = Int where 0 <= it <= 31

// The terms for one hour of the local clock. They can only change on the hour.
//
// For pacing, a day runs from one school morning to the next, so it includes the night and any
// weekend or holiday that follows. What comes before a month's first school morning is day 0.
pub data Hour {
  month: time.Date,      // its first day
  day: DayIndex,         // the date of the latest school morning
  later_days: DayIndex,  // how many school mornings the month still has
  is_night: Bool,
  rate: Rate,
  ends: Moment,
}

pub fn Calendar.hour_at(self, now: Moment) -> Hour {
  claim result.is_night == @night.covers(@zone.to_local(now).time.hour)
  claim result.rate == if result.is_night { @night.percent } else { 100 }

  zone.LocalTime { date, time: clock } = @zone.to_local(now)
  last_morning = if clock.hour >= @night.until_hour { date.day } else { date.day - 1 }
  school_days = @school_days(date.year_month())
  is_night = @night.covers(clock.hour)
  Hour {
    month: date.with_day(1),
    day: school_days.last_where(day => day <= last_morning) else 0,
    later_days: school_days.count(day => day > last_morning),
    is_night,
    rate: if is_night { @night.percent } else { full_rate },
    ends: now.round_down(1s) + (1h - clock.minute * 1m - clock.second * 1s),
  }
}

// Returns the month's first day.
pub fn Calendar.month_at(self, now: Moment) -> time.Date {
  claim result == @hour_at(now).month

  @zone.to_local(now).date.with_day(1)
}

// Returns none if the time from `starts` up to `ends` runs into another month.
pub fn Calendar.month_holding(self, starts: Moment, ends: Moment) -> time.Date? {
  month = @hour_at(starts).month
  if @hour_at(ends - 1us).month == month { month } else { none }
}

fn Calendar.school_days(self, month: time.YearMonth) -> List<time.Day> {
  dates = month.first_day().through(month.last_day())
  dates.filter(date => date.weekday() <= 5 and not @holidays.has(date)).map(date => date.day)
}

fn Night.covers(self, hour: time.Hour) -> Bool {
  // It's night if the night began more recently than it ended.
  claim result == ((hour - @from_hour).floor_mod(24) < (hour - @until_hour).floor_mod(24))

  if @from_hour < @until_hour { return @from_hour <= hour < @until_hour }
  hour >= @from_hour or hour < @until_hour
}
