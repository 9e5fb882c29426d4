// Finding a school's lessons in any month, and booking and canceling its courses.
part of state

// ## Lessons

pub data Lesson { key: AccountKey, booking: Booking, reserved: Units }

// Returns a school's lessons that haven't ended, earliest first.
pub fn State.lessons(self, plan: Plan, school: Name, now: Moment) -> List<Lesson> {
  claim every lesson in result { lesson.key.1 == school }

  var found = List<Lesson>()
  for key in @accounts.all().from(plan.calendar.hour_at(now).month).keys() {
    invariant every lesson in found { lesson.key.1 == school }  // It shortens the proof's search.

    if key.1 != school { continue }
    for booking, reserved in @account(plan, key, now).reserved {
      found.push(Lesson { key, booking, reserved })
    }
  }

  found.sorted_by(lesson => (lesson.booking.starts, lesson.booking.name[..]))
}

// For a course, it returns the next meeting, or the one that starts on the local date `on`.
pub fn State.lesson(
  self,
  plan: Plan,
  school: Name,
  name: Name,
  now: Moment,
  on: time.Date? = none,
) -> Lesson? {
  claim if result is some(found) { found.key.1 == school and found.booking.name == name }

  @lessons(plan, school, now).first_where(lesson => {
    lesson.booking.name == name
      and (on is none or on == plan.calendar.zone.to_local(lesson.booking.starts).date)
  })
}

// Whether that account holds the traffic's lesson, or a meeting of its course, that hasn't ended.
pub spec fn State.holds_lesson(self, key: AccountKey, traffic: Traffic, now: Moment) -> Bool {
  @accounts.row(key) is some(saved)
    and any booking, _ in saved.reserved { belongs_to(booking, traffic) and now < booking.ends }
}

// A lesson is over once it has ended or been canceled, and a course once it has no meeting left.
// Other traffic has no lesson to be over. Waiting calls ask this often, so it copies no account.
pub fn State.is_lesson_over(self, school: Name, traffic: Traffic, now: Moment) -> Bool {
  claim result
    == (traffic is :lesson(_)
      and every key: AccountKey { key.1 != school or not @holds_lesson(key, traffic, now) })

  traffic is :lesson(_) and not @accounts.keys_in(:all).any(key => {
    key.1 == school and @accounts.read(key, saved => saved.holds_lesson(traffic, now)) == true
  })
}

// Returns the lessons that are booked with that party and haven't ended, earliest first.
pub fn State.timetable(self, plan: Plan, remote: Name, now: Moment) -> List<Lesson> {
  // **Privacy.** A party sees no lesson that's booked with someone else.
  claim every lesson in result { lesson.booking.teacher == remote }

  var found = List<Lesson>()
  for school, _ in plan.shares {
    found += @lessons(plan, school, now).filter(lesson => lesson.booking.teacher == remote)
  }

  found.sorted_by(lesson => (lesson.booking.starts, lesson.key.1[..], lesson.booking.name[..]))
}

// ## Courses

pub fn State.new_course_id(edit self) -> CourseId {
  claim result == @last_course > old @last_course
  claim identical(@accounts, old @accounts)

  @last_course += 1
  @last_course
}

// Reserves `bytes` for each meeting, in the month that it's paired with, earliest first. If a month
// can't hold its meetings this fails, and then the store saves none of the change.
pub fn State.book_meetings(
  edit self,
  plan: Plan,
  school: Name,
  meetings: [(time.Date, Booking)],
  bytes: ByteCount,
  now: Moment,
) {
  claim @rebooked_only(old self, plan, school) and @last_course == old @last_course
  claim if succeeds {
    every (month, booking) in meetings {
      now >= booking.ends or @reservation((month, school), booking, now) == bytes * 100
    }
  }

  claim every key: AccountKey {
    every other: Booking {
      meetings.has((key.0, other))
        or @reservation(key, other, now) == (old self).reservation(key, other, now)
    }
  }

  months = Set.of(meetings.map(meeting => meeting.0)).keys()
  for done, month in months {
    invariant every (booked, booking) in meetings {
      if months[..done].has(booked) and now < booking.ends {
        @reservation((booked, school), booking, now) == bytes * 100
      }
    }

    bookings = meetings.filter(meeting => meeting.0 == month).map(meeting => meeting.1)
    @edit_account(
      plan,
      (month, school),
      now,
      account => account.book_all(bookings, bytes),
    ) catch Rejection(reason) {
      fail FullMonth { reason, month: month.year_month() }
    }
  }
}

// Whether the school has none of that course's meetings left, in any month, and every other
// reservation is as it was.
pub spec fn State.lacks_only(
  self,
  before: State,
  school: Name,
  course: CourseId,
  now: Moment,
) -> Bool {
  every key: AccountKey {
    every booking: Booking {
      is_canceled = key.1 == school and booking.course == course
      @reservation(key, booking, now)
        == if is_canceled { none } else { before.reservation(key, booking, now) }
    }
  }
}

pub fn State.cancel_course(edit self, plan: Plan, school: Name, course: CourseId, now: Moment) {
  claim @rebooked_only(old self, plan, school)
  claim @lacks_only(old self, school, course, now)

  keys = @accounts.keys_in(:all)
  for done, key in keys {
    invariant every other: AccountKey {
      every booking: Booking {
        is_canceled = keys[..done].has(other) and other.1 == school and booking.course == course
        @reservation(other, booking, now)
          == if is_canceled { none } else { (old self).reservation(other, booking, now) }
      }
    }

    if key.1 != school { continue }
    if @account(plan, key, now).reserved.any((booking, _) => booking.course == course) {
      @edit_account(plan, key, now, account => account.cancel_course(course))
    }
  }
}
