// Words the replies to LEFT, LESSONS and TRANSFERS.
import cores
import ./account { Booking }
import ./amounts { ByteCount, Name, Units, full_rate }
import ./forecast { Forecast }
import ./plan { Plan }
import ./progress { Transfer }
import ./state { State, database }

pub fn report_left(plan: Plan, school: Name) -> Text {
  now = Clock.now()
  hour = plan.calendar.hour_at(now)
  account = database.state().account(plan, (hour.month, school), now)
  fields = [
    "month={hour.month.year_month()}",
    "share={in_bytes(account.share)}",
    "spent={account.spent.ceil_div(full_rate)}",
    "reserved={in_bytes(account.total_reserved())}",
    "free={in_bytes(account.free())}",
    "today={in_bytes(account.left_today(hour))}",
    "later_days={hour.later_days}",
  ]
  "OK {fields.join(" ")}"
}

pub fn list_lessons(plan: Plan, school: Name) -> Text {
  listing(database.state().lessons(plan, school, Clock.now()).map(lesson => {
    Booking { name, teacher, starts, ends, .. } = lesson.booking
    minutes = (ends - starts) / 1m
    "{name} {teacher} {local_time(plan, starts)} {minutes} {in_bytes(lesson.reserved)}"
  }))
}

// One party can have every school's lessons, so sessions go on while this is worked out. It returns
// none if it's canceled.
pub fn list_timetable(plan: Plan, remote: Name) -> Text? {
  claim before State.timetable(_, _, party, _) { party == remote }
  claim never uses State.lessons except [State.timetable]

  (saved, now) = (database.state(), Clock.now())
  cores.compute(() => listing(saved.timetable(plan, remote, now).map(lesson => {
    Booking { name, starts, ends, .. } = lesson.booking
    "{lesson.key.1} {name} {local_time(plan, starts)} {(ends - starts) / 1m}"
  })))
}

pub fn list_transfers(plan: Plan, school: Name) -> Text {
  transfers = progress.transfers(school)
  outlook =
    Forecast(database.state(), plan, school, transfers.filter_map(bytes_to_forecast), Clock.now())
  listing(transfers.map(transfer => {
    ends = describe_end(plan, outlook, transfer)
    "{transfer.id} {transfer.remote} {transfer.carried} {transfer.size} {ends}"
  }))
}

// Returns none if it hasn't begun, or has carried all that it said it would.
fn bytes_to_forecast(transfer: Transfer) -> ByteCount? {
  if transfer.is_answered { ByteCount.of(transfer.size - transfer.carried) } else { none }
}

fn describe_end(plan: Plan, outlook: Forecast, transfer: Transfer) -> Text {
  if not transfer.is_answered { return "unanswered" }
  left = bytes_to_forecast(transfer) else return "unknown"
  ends = outlook.finish_time(left) else return "distant"
  local_time(plan, ends.round_up(1s))
}

fn listing(lines: [Text]) -> Text { (["OK {lines.size}"] + lines).join("\n") }

// How many whole bytes that buys by day.
fn in_bytes(units: Units) -> Int { units / full_rate }

fn local_time(plan: Plan, moment: Moment) -> Text { plan.calendar.zone.format("%FT%T%:z", moment) }
