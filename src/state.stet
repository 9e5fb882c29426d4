// What's saved: an account for each school in each month.
import time
import server/saved_state
import server/store
import ./account { Account, Booking, Charge, CourseId, Source, Traffic }
import ./account { belongs_to, is_meeting_to_come, is_on_for }
import ./amounts { ByteCount, Name, Units }
import ./calendar { DayIndex }
import ./plan { Plan, shares_fit }
import ./rejection { FullMonth, Rejection }

// A month goes by its first day.
pub type AccountKey = (time.Date, Name)

pub type State {
  accounts: store.Table<AccountKey, Account> = store.Table(),
  pub readonly last_course: CourseId = 0,
}

pub State is store.Tables

pub State is saved_state.Stored {
  // The rules are claims on Account, which every change has to prove.
  fn rules(_before: State, _after: State, edit _tx: saved_state.Tx) {}
}

pub const database = saved_state.Database<State>.new()

pub fn State.new() -> State { State {} }

// ## What's saved, in the words that claims use

// An account that hasn't been saved yet will get the plan's share.
pub spec fn State.share(self, plan: Plan, key: AccountKey) -> Int {
  @accounts.row(key)?.share else plan.share_of(key.1)
}

// Whether every account from that month on has the plan's share.
pub spec fn State.follows(self, plan: Plan, first_month: time.Date) -> Bool {
  every key: AccountKey {
    key.0 < first_month or @share(plan, key) == plan.share_of(key.1)
  }
}

// Whether no other account has changed since `before`, and no share has.
pub spec fn State.changed_only(self, before: State, plan: Plan, key: AccountKey) -> Bool {
  @accounts.differs_only_at(before.accounts, key) and @share(plan, key) == before.share(plan, key)
}

// Whether no other school's account has changed since `before`, and no share or spending has.
pub spec fn State.rebooked_only(self, before: State, plan: Plan, school: Name) -> Bool {
  every key: AccountKey {
    (key.1 == school or identical(@accounts.row(key), before.accounts.row(key)))
      and @share(plan, key) == before.share(plan, key)
      and @spent(key) == before.spent(key)
  }
}

pub spec fn State.spent(self, key: AccountKey) -> Int { @accounts.row(key)?.spent else 0 }

pub spec fn State.spent_on(self, key: AccountKey, day: DayIndex) -> Int {
  if @accounts.row(key) is some(saved) { saved.spent_on(day) } else { 0 }
}

// What the lesson has left, or none if it isn't booked or has ended.
pub spec fn State.reservation(self, key: AccountKey, booking: Booking, now: Moment) -> Units? {
  if @accounts.row(key) is some(saved) and now < booking.ends {
    saved.reserved.get(booking)
  } else {
    none
  }
}

// Whether that meeting of the traffic's course is booked, and has yet to start.
spec fn State.awaits(
  self,
  key: AccountKey,
  meeting: Booking,
  traffic: Traffic,
  now: Moment,
) -> Bool {
  @reservation(key, meeting, now) is not none and is_meeting_to_come(meeting, traffic, now)
}

// Traffic is charged to the month that it's carried in, so that's where a lesson looks for its
// reservation.
pub spec fn is_held_in(plan: Plan, booking: Booking, month: time.Date) -> Bool {
  plan.calendar.hour_at(booking.starts).month == month
    and plan.calendar.hour_at(booking.ends - 1us).month == month
}

// Whether a class could call the lesson under that plan, and be paid for from that month.
spec fn can_be_given(plan: Plan, booking: Booking, month: time.Date) -> Bool {
  plan.remotes.has(booking.teacher) and is_held_in(plan, booking, month)
}

// Whether each lesson that hasn't ended can still be given.
spec fn State.lessons_stay(self, plan: Plan, now: Moment) -> Bool {
  every key: AccountKey { @lessons_stay_in(plan, key, now) }
}

spec fn State.lessons_stay_in(self, plan: Plan, key: AccountKey, now: Moment) -> Bool {
  every booking: Booking {
    @reservation(key, booking, now) is none or can_be_given(plan, booking, key.0)
  }
}

// ## Accounts

// Returns the account as it stands at `now`. A lesson's reservation is released here, whenever the
// account is read, so there's no timer that could be late or be lost in a restart.
pub fn State.account(self, plan: Plan, key: AccountKey, now: Moment) -> Account {
  claim every booking, _ in result.reserved { now < booking.ends }
  claim if @accounts.row(key) is some(saved) {
    every booking, units in saved.reserved {
      now >= booking.ends or result.reserved.get(booking) == units
    }
  }

  claim every booking: Booking {
    result.reserved.get(booking) == @reservation(key, booking, now)
  }

  claim result.share == @share(plan, key) and result.spent == @spent(key)
  claim every day: DayIndex { result.spent_on(day) == @spent_on(key, day) }

  var found = @accounts.get(key) else Account(plan.share_of(key.1))
  found.release_ended(now)
  found
}

// Every change to an account goes through here.
pub fn State.edit_account<T: Owned, E>(
  edit self,
  plan: Plan,
  key: AccountKey,
  now: Moment,
  make_edit: fn(edit Account) -> T fails E,
) -> T fails E {
  var edited = @account(plan, key, now)
  outcome = make_edit(edit edited)
  @accounts.put(key, edited)
  outcome
}

// Why an edited plan can't be adopted.
pub type Conflict =
  | share_too_small(AccountKey)
  | lesson_moved(AccountKey, Booking)
  | party_missing(AccountKey, Booking)

spec fn State.has_conflict(self, plan: Plan, conflict: Conflict, now: Moment) -> Bool {
  match conflict {
    :share_too_small(key) => @promised(key) > plan.share_of(key.1)
    :lesson_moved(key, booking) =>
      @reservation(key, booking, now) is not none and not is_held_in(plan, booking, key.0)
    :party_missing(key, booking) =>
      @reservation(key, booking, now) is not none and not plan.remotes.has(booking.teacher)
  }
}

// Fails if the plan lacks a lesson's party, or if its time zone takes a lesson out of the month
// that holds its reservation. That may be a month that's over, by the new zone.
fn State.check_lessons_stay(self, plan: Plan, now: Moment) {
  claim if succeeds { @lessons_stay(plan, now) }
  claim if fails Conflict(conflict) { @has_conflict(plan, conflict, now) }

  keys = @accounts.keys_in(:all)
  for done, key in keys {
    invariant every i in 0..done { @lessons_stay_in(plan, keys[i], now) }

    for booking, _ in @account(plan, key, now).reserved {
      if not plan.remotes.has(booking.teacher) { fail Conflict.party_missing(key, booking) }
      if plan.calendar.month_holding(booking.starts, booking.ends) != key.0 {
        fail Conflict.lesson_moved(key, booking)
      }
    }
  }
}

// Gives this month's accounts, and later ones, the plan's shares. If one school kept a larger share
// than the plan's, the others could pass the cap, so it fails unless they all fit. It also fails
// if the plan would part a lesson from its reservation or its teacher.
pub fn State.adopt_shares(edit self, plan: Plan, now: Moment) {
  claim if succeeds { @follows(plan, plan.calendar.hour_at(now).month) }
  claim if fails Conflict(conflict) { @has_conflict(plan, conflict, now) }

  // It forgets nothing that was spent, and breaks no booking.
  claim every key: AccountKey { @spent(key) == (old self).spent(key) }
  claim every key: AccountKey {
    every booking: Booking {
      @reservation(key, booking, now) == (old self).reservation(key, booking, now)
    }
  }

  claim if succeeds { @lessons_stay(plan, now) }

  @check_lessons_stay(plan, now)
  month = plan.calendar.hour_at(now).month
  keys = @accounts.keys_in(:all).filter(key => key.0 >= month)
  for done, key in keys {
    invariant every i in 0..done { @share(plan, keys[i]) == plan.share_of(keys[i].1) }
    invariant every other: AccountKey {
      (@accounts.row(other) is none) == ((old self).accounts.row(other) is none)
    }

    share = plan.share_of(key.1)
    if @account(plan, key, now).share == share { continue }
    if not @edit_account(plan, key, now, account => account.set_share(share)) {
      fail Conflict.share_too_small(key)
    }
  }
}

// **The cap.** Once the plan's shares are adopted, all that any schools have spent and reserved in
// a month fits the cap, and so do their shares.
pub proof fn month_fits_cap(
  state: State,
  plan: Plan,
  adopted: time.Date,
  month: time.Date,
  schools: [Name],
) {
  require state.follows(plan, adopted), month >= adopted, schools.all_distinct(school => school)

  claim schools.sum(school => state.share(plan, (month, school))) <= plan.cap
  claim schools.sum(school => state.promised((month, school))) <= plan.cap

  shares_fit(plan, schools)
}

spec fn State.promised(self, key: AccountKey) -> Int {
  if @accounts.row(key) is some(saved) { saved.spent + saved.reserved.values().sum() } else { 0 }
}

// A charge, a refund, a booking, an extension or a cancellation leaves the plan's shares in place.
pub proof fn shares_stay(
  before: State,
  after: State,
  plan: Plan,
  adopted: time.Date,
  key: AccountKey,
) {
  require before.follows(plan, adopted),
    after.changed_only(before, plan, key) or after.rebooked_only(before, plan, key.1)

  claim after.follows(plan, adopted)
}

// ## Charges

// Says that some bytes are paid for, if they're carried before it expires.
pub data Receipt { key: AccountKey, paid: Charge, expires: Moment }

// Says what would pay for the traffic now, or none if it has to wait.
pub fn State.source_for(self, plan: Plan, school: Name, traffic: Traffic, now: Moment) -> Source? {
  // **Reservations.** A lesson that's on is paid for by its reservation, if that covers a byte.
  spec terms = plan.calendar.hour_at(now)

  // If two meetings are on, that's the earlier, but neither is held back.
  claim every booking: Booking {
    left = @reservation((terms.month, school), booking, now)
    if is_on_for(booking, traffic, now) and left is some(units) and units >= terms.rate {
      if @account(plan, (terms.month, school), now).is_due(booking, traffic, now) {
        result is some(:reservation(payer)) and payer == booking
      } else {
        result is some(:allowance) | some(:reservation(_))
      }
    }
  }

  // Traffic that the day's allowance covers goes, apart from bulk by day, which never does.
  claim if traffic is :bulk and not terms.is_night {
    result is none
  } else if @account(plan, (terms.month, school), now).left_today(terms) >= terms.rate {
    result is some(:allowance) | some(:reservation(_))
  }

  hour = plan.calendar.hour_at(now)
  @account(plan, (hour.month, school), now).source_for(traffic, hour, now)
}

// These two are asked before each step of a session, so they copy no account.
pub fn State.can_lesson_pay(self, key: AccountKey, traffic: Traffic, now: Moment) -> Bool {
  @accounts.read(key, saved => saved.can_lesson_pay(traffic, now)) == true
}

pub fn State.count_bookings(self, key: AccountKey) -> Size {
  @accounts.read(key, saved => saved.reserved.size) else 0
}

// Returns none if the traffic has to wait.
pub fn State.charge(
  edit self,
  plan: Plan,
  school: Name,
  traffic: Traffic,
  wanted: ByteCount,
  now: Moment,
) -> Receipt? {
  // **Isolation.** A school's traffic changes only its own account for this month.
  spec terms = plan.calendar.hour_at(now)
  claim @changed_only(old self, plan, (terms.month, school))

  // **The price.** What's saved grows by the receipt's bytes at the rate in force now, and the
  // receipt doesn't outlast that rate.
  claim if result is some(receipt) {
    receipt.key == (terms.month, school)
      and receipt.paid.bytes <= wanted
      and receipt.paid.rate == terms.rate
      and receipt.paid.day == terms.day
      and receipt.expires <= terms.ends
      and @spent(receipt.key) == (old self).spent(receipt.key) + receipt.paid.bytes * terms.rate
  } else {
    @spent((terms.month, school)) == (old self).spent((terms.month, school))
  }

  // It's paid for by the source that `source_for` gives this very traffic.
  claim result?.paid.source == (old self).source_for(plan, school, traffic, now)

  // **Reservations.** One pays only for its own lesson, once that has begun, and then the receipt
  // ends with the lesson. Any other receipt ends with the hour, or as the course's next meeting
  // starts. No other reservation changes.
  claim if result is some(receipt) {
    if receipt.paid.source is :reservation(booking) {
      is_on_for(booking, traffic, now) and receipt.expires == min(booking.ends, terms.ends)
    } else {
      receipt.expires == terms.ends or any meeting: Booking {
        @awaits(receipt.key, meeting, traffic, now) and receipt.expires == meeting.starts
      }
    }
  }

  claim if result is some(receipt) and receipt.paid.source is not :reservation(_) {
    every meeting: Booking {
      if @awaits(receipt.key, meeting, traffic, now) { receipt.expires <= meeting.starts }
    }
  }

  claim every booking: Booking {
    was = (old self).reservation((terms.month, school), booking, now)
    left = @reservation((terms.month, school), booking, now)
    if result is some(receipt) and receipt.paid.source is :reservation(own) and own == booking {
      was is some(units) and left == units - receipt.paid.bytes * terms.rate
    } else {
      left == was
    }
  }

  // Any other source counts against the day.
  claim if result is some(receipt) and receipt.paid.source is not :reservation(_) {
    @spent_on(receipt.key, terms.day)
      == (old self).spent_on(receipt.key, terms.day) + receipt.paid.bytes * terms.rate
  }

  hour = plan.calendar.hour_at(now)
  key: AccountKey = (hour.month, school)
  @edit_account(plan, key, now, account => {
    paid = account.charge(traffic, wanted, hour, now) else return none
    expires = if paid.source is :reservation(booking) {
      min(booking.ends, hour.ends)
    } else {
      account.next_meeting(traffic, now, limit: hour.ends)
    }

    Receipt { key, paid, expires }
  })
}

pub fn State.refund(edit self, plan: Plan, receipt: Receipt, bytes: ByteCount, now: Moment) {
  claim @changed_only(old self, plan, receipt.key)
  claim @spent(receipt.key) == (old self).spent(receipt.key) - bytes * receipt.paid.rate

  // It goes back to the reservation or the day that paid, and to no other.
  spec cost = bytes * receipt.paid.rate
  claim every booking: Booking {
    is_source = receipt.paid.source is :reservation(own)
      and (old self).account(plan, receipt.key, now).current(own) == booking
    left = @reservation(receipt.key, booking, now)
    if (old self).reservation(receipt.key, booking, now) is some(units) {
      left == units + if is_source { cost } else { 0 }
    } else {
      left is none
    }
  }

  claim every day: DayIndex {
    is_source = receipt.paid.source is not :reservation(_) and day == receipt.paid.day
    @spent_on(receipt.key, day)
      == (old self).spent_on(receipt.key, day) - if is_source { cost } else { 0 }
  }

  @edit_account(plan, receipt.key, now, account => account.refund(receipt.paid, bytes))
}

// ## Lessons

pub data Lesson { key: AccountKey, booking: Booking, reserved: Units }

// Returns a school's lessons that haven't ended, earliest first.
pub fn State.lessons(self, plan: Plan, school: Name, now: Moment) -> List<Lesson> {
  claim every lesson in result { lesson.key.1 == school }

  var found = List<Lesson>()
  for key in @accounts.all().from(plan.calendar.hour_at(now).month).keys() {
    invariant every lesson in found { lesson.key.1 == school }  // It shortens the proof's search.

    if key.1 != school { continue }
    for booking, reserved in @account(plan, key, now).reserved {
      found.push(Lesson { key, booking, reserved })
    }
  }

  found.sorted_by(lesson => (lesson.booking.starts, lesson.booking.name[..]))
}

// For a course, it returns the next meeting, or the one that starts on the local date `on`.
pub fn State.lesson(
  self,
  plan: Plan,
  school: Name,
  name: Name,
  now: Moment,
  on: time.Date? = none,
) -> Lesson? {
  claim if result is some(found) { found.key.1 == school and found.booking.name == name }

  @lessons(plan, school, now).first_where(lesson => {
    lesson.booking.name == name
      and (on is none or on == plan.calendar.zone.to_local(lesson.booking.starts).date)
  })
}

// Whether that account holds the traffic's lesson, or a meeting of its course, that hasn't ended.
pub spec fn State.holds_lesson(self, key: AccountKey, traffic: Traffic, now: Moment) -> Bool {
  @accounts.row(key) is some(saved)
    and any booking, _ in saved.reserved { belongs_to(booking, traffic) and now < booking.ends }
}

// A lesson is over once it has ended or been canceled, and a course once it has no meeting left.
// Other traffic has no lesson to be over. Waiting calls ask this often, so it copies no account.
pub fn State.is_lesson_over(self, school: Name, traffic: Traffic, now: Moment) -> Bool {
  claim result
    == (traffic is :lesson(_)
      and every key: AccountKey { key.1 != school or not @holds_lesson(key, traffic, now) })

  traffic is :lesson(_) and not @accounts.keys_in(:all).any(key => {
    key.1 == school and @accounts.read(key, saved => saved.holds_lesson(traffic, now)) == true
  })
}

// Returns the lessons that are booked with that party and haven't ended, earliest first.
pub fn State.timetable(self, plan: Plan, remote: Name, now: Moment) -> List<Lesson> {
  // **Privacy.** A party sees no lesson that's booked with someone else.
  claim every lesson in result { lesson.booking.teacher == remote }

  var found = List<Lesson>()
  for school, _ in plan.shares {
    found += @lessons(plan, school, now).filter(lesson => lesson.booking.teacher == remote)
  }

  found.sorted_by(lesson => (lesson.booking.starts, lesson.key.1[..], lesson.booking.name[..]))
}

// ## Courses

pub fn State.new_course_id(edit self) -> CourseId {
  claim result == @last_course > old @last_course
  claim identical(@accounts, old @accounts)

  @last_course += 1
  @last_course
}

// Reserves `bytes` for each meeting, in the month that it's paired with, earliest first. If a month
// can't hold its meetings this fails, and then the store saves none of the change.
pub fn State.book_meetings(
  edit self,
  plan: Plan,
  school: Name,
  meetings: [(time.Date, Booking)],
  bytes: ByteCount,
  now: Moment,
) {
  claim @rebooked_only(old self, plan, school) and @last_course == old @last_course
  claim if succeeds {
    every (month, booking) in meetings {
      now >= booking.ends or @reservation((month, school), booking, now) == bytes * 100
    }
  }

  claim every key: AccountKey {
    every other: Booking {
      meetings.has((key.0, other))
        or @reservation(key, other, now) == (old self).reservation(key, other, now)
    }
  }

  months = Set.of(meetings.map(meeting => meeting.0)).keys()
  for done, month in months {
    invariant every (booked, booking) in meetings {
      if months[..done].has(booked) and now < booking.ends {
        @reservation((booked, school), booking, now) == bytes * 100
      }
    }

    bookings = meetings.filter(meeting => meeting.0 == month).map(meeting => meeting.1)
    @edit_account(
      plan,
      (month, school),
      now,
      account => account.book_all(bookings, bytes),
    ) catch Rejection(reason) {
      fail FullMonth { reason, month: month.year_month() }
    }
  }
}

// Whether the school has none of that course's meetings left, in any month, and every other
// reservation is as it was.
pub spec fn State.lacks_only(
  self,
  before: State,
  school: Name,
  course: CourseId,
  now: Moment,
) -> Bool {
  every key: AccountKey {
    every booking: Booking {
      is_canceled = key.1 == school and booking.course == course
      @reservation(key, booking, now)
        == if is_canceled { none } else { before.reservation(key, booking, now) }
    }
  }
}

pub fn State.cancel_course(edit self, plan: Plan, school: Name, course: CourseId, now: Moment) {
  claim @rebooked_only(old self, plan, school)
  claim @lacks_only(old self, school, course, now)

  keys = @accounts.keys_in(:all)
  for done, key in keys {
    invariant every other: AccountKey {
      every booking: Booking {
        is_canceled = keys[..done].has(other) and other.1 == school and booking.course == course
        @reservation(other, booking, now)
          == if is_canceled { none } else { (old self).reservation(other, booking, now) }
      }
    }

    if key.1 != school { continue }
    if @account(plan, key, now).reserved.any((booking, _) => booking.course == course) {
      @edit_account(plan, key, now, account => account.cancel_course(course))
    }
  }
}

// **Isolation.** Whether a school's traffic goes, and in which lane, depends on no other account.
pub proof fn other_schools_are_ignored(
  a: State,
  b: State,
  plan: Plan,
  school: Name,
  traffic: Traffic,
  now: Moment,
) {
  require every month: time.Date {
    identical(a.accounts.row((month, school)), b.accounts.row((month, school)))
  }

  claim a.source_for(plan, school, traffic, now) == b.source_for(plan, school, traffic, now)
}
