// The rules for booking, extending and canceling. Each is one change to the state, which is dropped
// if it fails.
import time
import ./account { Booking, as_booked }
import ./amounts { ByteCount, ExtraBytes, Name }
import ./course_dates { Course }
import ./plan { Plan }
import ./protocol { max_lesson_minutes }
import ./rejection { Rejection }
import ./state { AccountKey, Lesson, State, is_held_in }

const max_days_ahead = 366

pub fn book(
  edit state: State,
  plan: Plan,
  school: Name,
  booking: Booking,
  bytes: ByteCount,
  now: Moment,
) {
  // **Isolation.** It changes just this school's account, for the lesson's month.
  spec key = (plan.calendar.hour_at(booking.starts).month, school)
  claim state.changed_only(old state, plan, key) and state.spent(key) == (old state).spent(key)
  claim if fails { identical(state, old state) }

  // **Reservations.** It sets aside all the bytes, where the lesson can reach them, and touches no
  // other lesson's.
  claim if succeeds { is_held_in(plan, booking, key.0) }
  claim if succeeds { state.reservation(key, booking, now) == bytes * 100 }
  claim every other: Booking {
    other == booking
      or state.reservation(key, other, now) == (old state).reservation(key, other, now)
  }

  if not plan.remotes.has(booking.teacher) { fail Rejection.missing }
  if booking.ends <= now { fail Rejection.past }
  if booking.starts > now + max_days_ahead * 24h { fail Rejection.far }

  month = plan.calendar.month_holding(booking.starts, booking.ends) else fail Rejection.split
  if state.lesson(plan, school, booking.name, now) is not none { fail Rejection.exists }
  state.edit_account(plan, (month, school), now, account => account.book(booking, bytes))
}

// Returns how many meetings it booked.
pub fn book_course(
  edit state: State,
  plan: Plan,
  school: Name,
  course: Course,
  bytes: ByteCount,
  now: Moment,
) -> Size {
  // **Isolation.** It changes only this school's reservations, and only for a new course.
  claim state.rebooked_only(old state, plan, school)
  claim every key: AccountKey {
    every other: Booking {
      (other.course is some(id) and id > old state.last_course)
        or state.reservation(key, other, now) == (old state).reservation(key, other, now)
    }
  }

  claim if succeeds { state.last_course > old state.last_course }

  // **Whole.** Each meeting has all its bytes set aside, in the month that it lies in.
  claim if succeeds {
    due = course.start_times(plan.calendar, now, now + 366 * 24h)
    result == due.size and every starts in due {
      meeting = Booking {
        name: course.name,
        teacher: course.teacher,
        starts,
        ends: starts + course.length,
        course: state.last_course,
      }

      month = plan.calendar.hour_at(starts).month
      is_held_in(plan, meeting, month)
        and state.reservation((month, school), meeting, now) == bytes * 100
    }
  }

  Course { name, teacher, length, .. } = course
  latest = now + max_days_ahead * 24h
  times = course.start_times(plan.calendar, now, latest)
  if not plan.remotes.has(teacher) { fail Rejection.missing }
  if times.is_empty() { fail Rejection.empty }
  if times.any(starts => starts > latest) { fail Rejection.far }

  id = state.new_course_id()
  meetings = times.map(starts => {
    ends = starts + length
    month = plan.calendar.month_holding(starts, ends) else fail Rejection.split
    (month, Booking { name, teacher, starts, ends, course: id })
  })

  if state.lesson(plan, school, name, now) is not none { fail Rejection.exists }
  state.book_meetings(plan, school, meetings, bytes, now)
  meetings.size
}

// Extends the lesson of that name that's on, or the earlier of two.
pub fn extend(
  edit state: State,
  plan: Plan,
  school: Name,
  name: Name,
  length: Duration,
  bytes: ExtraBytes,
  now: Moment,
) {
  require length >= 0s

  // **Both or neither.** This school's lesson gets the minutes and the bytes, or nothing changes.
  spec named = (old state).lesson(plan, school, name, now)
  claim if fails { identical(state, old state) }
  claim if succeeds {
    named is some(found)
      and found.key.1 == school
      and found.booking.name == name
      and (old state).reservation(found.key, found.booking, now) is some(had)
      and state.reservation(found.key, found.booking.extended(length), now) == had + bytes * 100
  }

  // It had begun, still lasts a day at most, and can reach its reservation to the end.
  claim if succeeds and named is some(found) {
    longer = found.booking.extended(length)
    longer.starts <= now
      and longer.ends <= longer.starts + 24h
      and is_held_in(plan, longer, found.key.0)
  }

  // **Isolation.** No other lesson changes, not even another meeting of the same course.
  claim if named is some(found) {
    state.changed_only(old state, plan, found.key)
      and state.spent(found.key) == (old state).spent(found.key)
      and every other: Booking {
        as_booked(other) == as_booked(found.booking)
          or state.reservation(found.key, other, now)
            == (old state).reservation(found.key, other, now)
      }
  }

  Lesson { key, booking, .. } = state.lesson(plan, school, name, now) else fail Rejection.missing
  if now < booking.starts { fail Rejection.missing }

  ends = booking.ends + length
  if ends > booking.starts + max_lesson_minutes * 1m { fail Rejection.bad }
  state.edit_account(plan, key, now, account => {
    account.extend(booking, length, bytes)

    // This comes last, so that a lack of funds is reported first. A failure drops the edit.
    if plan.calendar.month_holding(booking.starts, ends) != key.0 { fail Rejection.split }
  })
}

// With a date it cancels just the lesson that starts then, and otherwise all of a course.
pub fn cancel(
  edit state: State,
  plan: Plan,
  school: Name,
  name: Name,
  date: time.Date?,
  now: Moment,
) {
  // **Isolation.** It removes just this school's lesson or course of that name, and changes nothing
  // else.
  spec named = (old state).lesson(plan, school, name, now, on: date)
  claim if named is some(found) {
    succeeds and found.key.1 == school and found.booking.name == name
  } else {
    fails and identical(state, old state)
  }

  claim if named is some(found) {
    if date is none and found.booking.course is some(course) {
      state.rebooked_only(old state, plan, school)
        and state.lacks_only(old state, school, course, now)
    } else {
      state.changed_only(old state, plan, found.key)
        and state.spent(found.key) == (old state).spent(found.key)
        and every booking: Booking {
          left = state.reservation(found.key, booking, now)
          if booking == found.booking {
            left is none
          } else {
            left == (old state).reservation(found.key, booking, now)
          }
        }
    }
  }

  lesson = state.lesson(plan, school, name, now, on: date) else fail Rejection.missing
  if date is none and lesson.booking.course is some(course) {
    state.cancel_course(plan, school, course, now)
  } else {
    state.edit_account(plan, lesson.key, now, account => account.cancel(lesson.booking))
  }
}
