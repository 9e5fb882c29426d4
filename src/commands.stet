// Carries out a school's commands, and words the replies. A change is on disk before its reply.
// It also checks each call and answer against the plan and the bookings, and lists a remote party's
// timetable.
import cores
import time
import server/rules
import server/saved_state
import ./account { Booking, as_booked }
import ./amounts { ByteCount, ExtraBytes, Name, Units, full_rate }
import ./course_dates { Course }
import ./forecast { Forecast }
import ./plan { Plan }
import ./progress { Transfer }
import ./protocol { Command, Destination, max_lesson_minutes }
import ./rejection { Rejection }
import ./state { AccountKey, Lesson, State, database, is_held_in }
import ./switchboard { Answer, Call, Class }

const max_days_ahead = 366

pub fn run(plan: Plan, school: Name, command: Command) -> Text {
  // A school books, extends and cancels only for itself.
  claim before book(_, terms, booker, _, _, _) { identical(terms, plan) and booker == school }
  claim before book_course(_, terms, booker, _, _, _) {
    identical(terms, plan) and booker == school
  }

  claim before extend(_, terms, owner, _, _, _, _) { identical(terms, plan) and owner == school }
  claim before cancel(_, terms, owner, _, _, _) { identical(terms, plan) and owner == school }

  // It's told OK only if that very booking, extension or cancellation was made.
  claim if succeeds and command is :book(asked, size) {
    any book(_, _, _, booked, bytes, _) returned _ { booked == asked and bytes == size }
  }

  claim if succeeds and command is :course(asked, size) {
    any book_course(_, _, _, booked, bytes, _) returned _ {
      identical(booked, asked) and bytes == size
    }
  }

  claim if succeeds and command is :extend(asked, minutes, size) {
    any extend(_, _, _, name, length, bytes, _) returned _ {
      name == asked and length == minutes and bytes == size
    }
  }

  claim if succeeds and command is :cancel(asked, day) {
    any cancel(_, _, _, name, date, _) returned _ { name == asked and date == day }
  }

  // **Whole or not at all.** A command is one change, which the store saves whole or drops.
  claim saved_state.Database.change.calls.size <= 1

  match command {
    :left => report_left(plan, school)
    :lessons => list_lessons(plan, school)
    :transfers => list_transfers(plan, school)
    :book(booking, bytes) => {
      database.change(rules.no_caller(), (state, _) => {
        book(edit state, plan, school, booking, bytes, Clock.now())
      })

      "OK"
    }
    :course(course, bytes) => {
      count = database.change(rules.no_caller(), (state, _) => {
        book_course(edit state, plan, school, course, bytes, Clock.now())
      })

      "OK {count}"
    }
    :extend(name, length, bytes) => {
      database.change(rules.no_caller(), (state, _) => {
        extend(edit state, plan, school, name, length, bytes, Clock.now())
      })

      "OK"
    }
    :cancel(name, date) => {
      database.change(rules.no_caller(), (state, _) => {
        cancel(edit state, plan, school, name, date, Clock.now())
      })

      "OK"
    }
  }
}

fn book(
  edit state: State,
  plan: Plan,
  school: Name,
  booking: Booking,
  bytes: ByteCount,
  now: Moment,
) {
  // **Isolation.** It changes just this school's account, for the lesson's month.
  spec key = (plan.calendar.hour_at(booking.starts).month, school)
  claim state.changed_only(old state, plan, key) and state.spent(key) == (old state).spent(key)
  claim if fails { identical(state, old state) }

  // **Reservations.** It sets aside all the bytes, where the lesson can reach them, and touches no
  // other lesson's.
  claim if succeeds { is_held_in(plan, booking, key.0) }
  claim if succeeds { state.reservation(key, booking, now) == bytes * 100 }
  claim every other: Booking {
    other == booking
      or state.reservation(key, other, now) == (old state).reservation(key, other, now)
  }

  if not plan.remotes.has(booking.teacher) { fail Rejection.missing }
  if booking.ends <= now { fail Rejection.past }
  if booking.starts > now + max_days_ahead * 24h { fail Rejection.far }

  month = plan.calendar.month_holding(booking.starts, booking.ends) else fail Rejection.split
  if state.lesson(plan, school, booking.name, now) is not none { fail Rejection.exists }
  state.edit_account(plan, (month, school), now, account => account.book(booking, bytes))
}

// Returns how many meetings it booked.
fn book_course(
  edit state: State,
  plan: Plan,
  school: Name,
  course: Course,
  bytes: ByteCount,
  now: Moment,
) -> Size {
  // **Isolation.** It changes only this school's reservations, and only for a new course.
  claim state.rebooked_only(old state, plan, school)
  claim every key: AccountKey {
    every other: Booking {
      (other.course is some(id) and id > old state.last_course)
        or state.reservation(key, other, now) == (old state).reservation(key, other, now)
    }
  }

  claim if succeeds { state.last_course > old state.last_course }

  // **Whole.** Each meeting has all its bytes set aside, in the month that it lies in.
  claim if succeeds {
    due = course.start_times(plan.calendar, now, now + 366 * 24h)
    result == due.size and every starts in due {
      meeting = Booking {
        name: course.name,
        teacher: course.teacher,
        starts,
        ends: starts + course.length,
        course: state.last_course,
      }

      month = plan.calendar.hour_at(starts).month
      is_held_in(plan, meeting, month)
        and state.reservation((month, school), meeting, now) == bytes * 100
    }
  }

  Course { name, teacher, length, .. } = course
  latest = now + max_days_ahead * 24h
  times = course.start_times(plan.calendar, now, latest)
  if not plan.remotes.has(teacher) { fail Rejection.missing }
  if times.is_empty() { fail Rejection.empty }
  if times.any(starts => starts > latest) { fail Rejection.far }

  id = state.new_course_id()
  meetings = times.map(starts => {
    ends = starts + length
    month = plan.calendar.month_holding(starts, ends) else fail Rejection.split
    (month, Booking { name, teacher, starts, ends, course: id })
  })

  if state.lesson(plan, school, name, now) is not none { fail Rejection.exists }
  state.book_meetings(plan, school, meetings, bytes, now)
  meetings.size
}

// Extends the lesson of that name that's on, or the earlier of two.
fn extend(
  edit state: State,
  plan: Plan,
  school: Name,
  name: Name,
  length: Duration,
  bytes: ExtraBytes,
  now: Moment,
) {
  require length >= 0s

  // **Both or neither.** This school's lesson gets the minutes and the bytes, or nothing changes.
  spec named = (old state).lesson(plan, school, name, now)
  claim if fails { identical(state, old state) }
  claim if succeeds {
    named is some(found)
      and found.key.1 == school
      and found.booking.name == name
      and (old state).reservation(found.key, found.booking, now) is some(had)
      and state.reservation(found.key, found.booking.extended(length), now) == had + bytes * 100
  }

  // It had begun, still lasts a day at most, and can reach its reservation to the end.
  claim if succeeds and named is some(found) {
    longer = found.booking.extended(length)
    longer.starts <= now
      and longer.ends <= longer.starts + 24h
      and is_held_in(plan, longer, found.key.0)
  }

  // **Isolation.** No other lesson changes, not even another meeting of the same course.
  claim if named is some(found) {
    state.changed_only(old state, plan, found.key)
      and state.spent(found.key) == (old state).spent(found.key)
      and every other: Booking {
        as_booked(other) == as_booked(found.booking)
          or state.reservation(found.key, other, now)
            == (old state).reservation(found.key, other, now)
      }
  }

  Lesson { key, booking, .. } = state.lesson(plan, school, name, now) else fail Rejection.missing
  if now < booking.starts { fail Rejection.missing }

  ends = booking.ends + length
  if ends > booking.starts + max_lesson_minutes * 1m { fail Rejection.bad }
  state.edit_account(plan, key, now, account => {
    account.extend(booking, length, bytes)

    // This comes last, so that a lack of funds is reported first. A failure drops the edit.
    if plan.calendar.month_holding(booking.starts, ends) != key.0 { fail Rejection.split }
  })
}

// With a date it cancels just the lesson that starts then, and otherwise all of a course.
fn cancel(edit state: State, plan: Plan, school: Name, name: Name, date: time.Date?, now: Moment) {
  // **Isolation.** It removes just this school's lesson or course of that name, and changes nothing
  // else.
  spec named = (old state).lesson(plan, school, name, now, on: date)
  claim if named is some(found) {
    succeeds and found.key.1 == school and found.booking.name == name
  } else {
    fails and identical(state, old state)
  }

  claim if named is some(found) {
    if date is none and found.booking.course is some(course) {
      state.rebooked_only(old state, plan, school)
        and state.lacks_only(old state, school, course, now)
    } else {
      state.changed_only(old state, plan, found.key)
        and state.spent(found.key) == (old state).spent(found.key)
        and every booking: Booking {
          left = state.reservation(found.key, booking, now)
          if booking == found.booking {
            left is none
          } else {
            left == (old state).reservation(found.key, booking, now)
          }
        }
    }
  }

  lesson = state.lesson(plan, school, name, now, on: date) else fail Rejection.missing
  if date is none and lesson.booking.course is some(course) {
    state.cancel_course(plan, school, course, now)
  } else {
    state.edit_account(plan, lesson.key, now, account => account.cancel(lesson.booking))
  }
}

// A lesson's call goes to the teacher that it was booked with.
pub fn call_to(plan: Plan, school: Name, destination: Destination) -> Call {
  // The call is this school's own, of the kind and to the party that it asked for.
  claim if succeeds {
    result.school == school and match destination {
      :lesson(name) => result.traffic is :lesson(booking)
        and booking.name == name
        and result.remote == booking.teacher
      :browsing(remote) => result.traffic is :browsing and result.remote == remote
      :bulk(remote, _) => result.traffic is :bulk and result.remote == remote
    }
  }

  call = match destination {
    :lesson(name) => {
      lesson = database.state().lesson(plan, school, name, Clock.now()) else fail Rejection.missing
      Call { school, remote: lesson.booking.teacher, traffic: :lesson(lesson.booking) }
    }
    :browsing(remote) => Call { school, remote, traffic: :browsing }
    :bulk(remote, size) => Call { school, remote, traffic: :bulk, size }
  }

  if not plan.remotes.has(call.remote) { fail Rejection.missing }
  call
}

// A party may name only a lesson that's booked with it. Every refusal is the same, so that it
// learns nothing of other parties' lessons.
pub fn answer_to(plan: Plan, remote: Name, class: Class?) -> Answer {
  claim if succeeds { result == Answer { remote, class } }

  if class is some(named) {
    lesson = database.state().lesson(plan, named.school, named.lesson, Clock.now())
    if not plan.shares.has(named.school) or lesson?.booking.teacher != remote {
      fail Rejection.missing
    }
  }

  Answer { remote, class }
}

fn report_left(plan: Plan, school: Name) -> Text {
  now = Clock.now()
  hour = plan.calendar.hour_at(now)
  account = database.state().account(plan, (hour.month, school), now)
  fields = [
    "month={hour.month.year_month()}",
    "share={in_bytes(account.share)}",
    "spent={account.spent.ceil_div(full_rate)}",
    "reserved={in_bytes(account.total_reserved())}",
    "free={in_bytes(account.free())}",
    "today={in_bytes(account.left_today(hour))}",
    "later_days={hour.later_days}",
  ]
  "OK {fields.join(" ")}"
}

fn list_lessons(plan: Plan, school: Name) -> Text {
  listing(database.state().lessons(plan, school, Clock.now()).map(lesson => {
    Booking { name, teacher, starts, ends, .. } = lesson.booking
    minutes = (ends - starts) / 1m
    "{name} {teacher} {local_time(plan, starts)} {minutes} {in_bytes(lesson.reserved)}"
  }))
}

// One party can have every school's lessons, so sessions go on while this is worked out. It returns
// none if it's canceled.
pub fn list_timetable(plan: Plan, remote: Name) -> Text? {
  claim before State.timetable(_, _, party, _) { party == remote }
  claim never uses State.lessons except [State.timetable]

  (saved, now) = (database.state(), Clock.now())
  cores.compute(() => listing(saved.timetable(plan, remote, now).map(lesson => {
    Booking { name, starts, ends, .. } = lesson.booking
    "{lesson.key.1} {name} {local_time(plan, starts)} {(ends - starts) / 1m}"
  })))
}

fn list_transfers(plan: Plan, school: Name) -> Text {
  transfers = progress.transfers(school)
  outlook =
    Forecast(database.state(), plan, school, transfers.filter_map(bytes_to_forecast), Clock.now())
  listing(transfers.map(transfer => {
    ends = describe_end(plan, outlook, transfer)
    "{transfer.id} {transfer.remote} {transfer.carried} {transfer.size} {ends}"
  }))
}

// Returns none if it hasn't begun, or has carried all that it said it would.
fn bytes_to_forecast(transfer: Transfer) -> ByteCount? {
  if transfer.is_answered { ByteCount.of(transfer.size - transfer.carried) } else { none }
}

fn describe_end(plan: Plan, outlook: Forecast, transfer: Transfer) -> Text {
  if not transfer.is_answered { return "unanswered" }
  left = bytes_to_forecast(transfer) else return "unknown"
  ends = outlook.finish_time(left) else return "distant"
  local_time(plan, ends.round_up(1s))
}

fn listing(lines: [Text]) -> Text { (["OK {lines.size}"] + lines).join("\n") }

// How many whole bytes that buys by day.
fn in_bytes(units: Units) -> Int { units / full_rate }

fn local_time(plan: Plan, moment: Moment) -> Text { plan.calendar.zone.format("%FT%T%:z", moment) }
