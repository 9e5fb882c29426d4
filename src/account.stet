// One school's allowance for one month, and the rules for spending it. Other modules can't write
// its fields.
import server/store
import ./amounts { ByteCount, ExtraBytes, Name, Rate, Units, full_rate }
import ./calendar { DayIndex, Hour }
import ./rejection { Rejection }

pub const max_bookings = 500

// No two courses have the same one, even if they're booked in the same words.
pub type CourseId = Int

// A single lesson, or one of a course's meetings.
pub data Booking {
  name: Name,
  teacher: Name,
  starts: Moment,
  ends: Moment,
  course: CourseId? = none,
  booked_end: Moment? = none,  // what `ends` was at first, if it has been extended
}

pub fn Booking.extended(self, length: Duration) -> Booking {
  claim result.ends == @ends + length and as_booked(result) == as_booked(self)

  // **Sessions.** None loses its lesson, and no other gains it.
  claim every traffic: Traffic { belongs_to(result, traffic) == belongs_to(self, traffic) }

  Booking { ..self, ends: @ends + length, booked_end: @booked_end else @ends }
}

// The lesson as it was before any extension.
pub spec fn as_booked(booking: Booking) -> Booking {
  Booking { ..booking, ends: booking.booked_end else booking.ends, booked_end: none }
}

// Whether they're one lesson, however either has been extended. A session or a receipt may hold a
// booking from before an extension, so `==` won't do for those.
fn Booking.is_same_lesson(self, other: Booking) -> Bool {
  claim result == (as_booked(self) == as_booked(other))

  @starts == other.starts
    and (@booked_end else @ends) == (other.booked_end else other.ends)
    and @course == other.course
    and @name == other.name
    and @teacher == other.teacher
}

// A lesson's session holds all of the booking that was next when it called, so that can't be
// mistaken for a later lesson or course of that name.
pub type Traffic = lesson(Booking) | browsing | bulk

// Whether it's the session of that very lesson, or of the course that it's a meeting of.
fn Traffic.attends(self, booking: Booking) -> Bool {
  :lesson(own) = self else return false
  own.is_same_lesson(booking) or (own.course is not none and own.course == booking.course)
}

// A meeting belongs to its course's sessions, and a single lesson to those that called for it.
pub spec fn belongs_to(booking: Booking, traffic: Traffic) -> Bool {
  traffic is :lesson(called)
    and if booking.course is some(course) {
      called.course == course
    } else {
      as_booked(called) == as_booked(booking)
    }
}

// Whether it's one of the traffic's lessons, and is on.
pub spec fn is_on_for(booking: Booking, traffic: Traffic, now: Moment) -> Bool {
  belongs_to(booking, traffic) and booking.starts <= now < booking.ends
}

pub spec fn is_meeting_to_come(booking: Booking, traffic: Traffic, now: Moment) -> Bool {
  belongs_to(booking, traffic) and booking.course is not none and now < booking.starts
}

pub table Traffic.kind(self) -> Str {
  :lesson(_) => "lesson"
  :browsing  => "browsing"
  :bulk      => "bulk"
}

pub type Account {
  pub readonly share: Units,
  pub readonly spent: Units = 0,
  pub readonly reserved: Map<Booking, Units> = Map(),  // what each lesson has yet to use
  spent_by_day: Map<DayIndex, Units> = Map(),          // leaving out what came from reservations
}
  // A school never passes its share, and whatever is reserved is really there.
  claim @spent + @reserved.values().sum() <= @share
  claim every method except [set_share] { @share == old @share }
  // No lesson ever has two reservations. As a claim about values, this would be tested each time
  // that an account is read, which is too slow.
  claim every method { not (old self).has_no_doubles() or @has_no_doubles() }

pub Account is store.Row

pub spec fn Account.has_no_doubles(self) -> Bool {
  every booking, _ in @reserved {
    every other, _ in @reserved { other == booking or as_booked(other) != as_booked(booking) }
  }
}

pub fn Account.new(share: Units) -> Account {
  claim result.has_no_doubles()

  Account { share }
}

pub fn Account.total_reserved(self) -> Units { @reserved.values().sum() }

// What's left of the share for anything but the lessons that are booked.
pub fn Account.free(self) -> Units {
  claim result + @spent + @reserved.values().sum() == @share

  @share - @spent - @total_reserved()
}

// Returns false if the school has already spent or reserved more than that.
pub fn Account.set_share(edit self, share: Units) -> Bool {
  claim result == (@spent + @reserved.values().sum() <= share)
  claim identical(self, Account { ..old self, share: if result { share } else { old @share } })

  if @spent + @total_reserved() > share { return false }
  @share = share
  true
}

// ## Reservations

// Returns that lesson's booking as it stands now, or none if it's gone.
pub fn Account.current(self, lesson: Booking) -> Booking? {
  claim if @reserved.has(lesson) { result == lesson }
  claim if result is some(found) {
    @reserved.has(found) and as_booked(found) == as_booked(lesson)
  } else {
    every booking, _ in @reserved { as_booked(booking) != as_booked(lesson) }
  }

  if @reserved.has(lesson) { return lesson }
  for booking, _ in @reserved {
    if booking.is_same_lesson(lesson) { return booking }
  }

  none
}

// Whether the traffic's lesson, or a meeting of its course, is booked here and hasn't ended.
pub fn Account.holds_lesson(self, traffic: Traffic, now: Moment) -> Bool {
  claim result
    == any booking, _ in @reserved { belongs_to(booking, traffic) and now < booking.ends }

  @reserved.any((booking, _) => now < booking.ends and traffic.attends(booking))
}

// Reserves at the price by day, which is enough at any hour.
pub fn Account.book(edit self, booking: Booking, bytes: ByteCount) {
  claim succeeds
    == ((old self).current(booking) is none
      and old @reserved.size < max_bookings
      and bytes * 100 <= old @free())
  claim if succeeds { @reserved.get(booking) == bytes * 100 }
  claim if succeeds { @free() == old @free() - bytes * 100 } else { identical(self, old self) }
  claim every other, units in old @reserved { @reserved.get(other) == units }
  claim every other: Booking {
    other == booking or @reserved.get(other) == (old @reserved).get(other)
  }

  claim identical(self, Account { ..old self, reserved: @reserved })

  if @current(booking) is not none { fail Rejection.exists }
  if @reserved.size >= max_bookings { fail Rejection.many }
  if bytes * full_rate > @free() { fail Rejection.funds }
  @reserved[booking] = bytes * full_rate
}

// If it fails, it may have booked some of them, so the caller mustn't save the account.
pub fn Account.book_all(edit self, bookings: [Booking], bytes: ByteCount) {
  claim if succeeds {
    every booking in bookings { @reserved.get(booking) == bytes * 100 }
  }

  claim every other: Booking {
    bookings.has(other) or @reserved.get(other) == (old @reserved).get(other)
  }

  claim identical(self, Account { ..old self, reserved: @reserved })

  if @reserved.size + bookings.size > max_bookings { fail Rejection.many }
  for booking in bookings { @book(booking, bytes) }
}

// Makes a lesson end later, and reserves more for it at the price by day.
pub fn Account.extend(edit self, booking: Booking, length: Duration, bytes: ExtraBytes) {
  // **Both or neither.** It gets the minutes and the bytes whenever that much is free.
  spec longer = booking.extended(length)
  claim succeeds == ((old @reserved).has(booking) and bytes * 100 <= old @free())
  claim if succeeds {
    (old @reserved).get(booking) is some(had) and @reserved.get(longer) == had + bytes * 100
  } else {
    identical(self, old self)
  }

  // It costs the school just those bytes, and no other lesson anything.
  claim if succeeds and (old self).has_no_doubles() { @free() == old @free() - bytes * 100 }
  claim if succeeds { longer == booking or not @reserved.has(booking) }
  claim every other: Booking {
    other == booking or other == longer or @reserved.get(other) == (old @reserved).get(other)
  }

  claim identical(self, Account { ..old self, reserved: @reserved })

  left = @reserved.get(booking) else fail Rejection.missing
  if bytes * full_rate > @free() { fail Rejection.funds }
  _ = @reserved.swap_remove(booking)
  @reserved[booking.extended(length)] = left + bytes * full_rate
}

pub fn Account.cancel(edit self, booking: Booking) {
  // **Returns.** All that the lesson didn't use is free again, and no other lesson is touched.
  claim @free() == old @free() + ((old @reserved).get(booking) else 0)
  claim not @reserved.has(booking)
  claim every other: Booking {
    other == booking or @reserved.get(other) == (old @reserved).get(other)
  }

  claim identical(self, Account { ..old self, reserved: @reserved })

  _ = @reserved.swap_remove(booking)
}

pub fn Account.cancel_course(edit self, course: CourseId) {
  claim every booking: Booking {
    @reserved.get(booking)
      == if booking.course == course { none } else { (old @reserved).get(booking) }
  }

  claim identical(self, Account { ..old self, reserved: @reserved })

  @reserved.retain((booking, _) => booking.course != course)
}

pub fn Account.release_ended(edit self, now: Moment) {
  // **Returns.** Just the lessons that have ended lose their reservations, and nothing else
  // changes, so `free` grows by what they didn't use.
  claim every booking, _ in @reserved { now < booking.ends and (old @reserved).has(booking) }
  claim every booking, units in old @reserved {
    now >= booking.ends or @reserved.get(booking) == units
  }

  claim identical(self, Account { ..old self, reserved: @reserved })

  @reserved.retain((booking, _) => now < booking.ends)
}

// ## The day's allowance

pub fn Account.spent_on(self, day: DayIndex) -> Units { @spent_by_day.get(day) else 0 }

// Today's even part of what's free. Spending doesn't move it, but a booking or a release does.
pub fn Account.allowance(self, hour: Hour) -> Int {
  // It's the most that today and every later school day could all have.
  spec days = hour.later_days + 1
  claim result * days <= @free() + @spent_on(hour.day) < (result + 1) * days

  (@free() + @spent_on(hour.day)) / (hour.later_days + 1)
}

pub fn Account.left_today(self, hour: Hour) -> Units {
  claim result + @spent_on(hour.day) == max(@allowance(hour), @spent_on(hour.day))
  claim result <= @free()

  max(@allowance(hour) - @spent_on(hour.day), 0)
}

// A school may go over its allowance by half, at the expense of its own later days.
fn Account.left_with_overdraft(self, hour: Hour) -> Units {
  limit = @allowance(hour) + @allowance(hour) / 2
  min(max(limit - @spent_on(hour.day), 0), @free())
}

// ## Charges

// Where the payment for some traffic comes from.
pub type Source = reservation(Booking) | allowance | overdraft

// Whether it's on for that traffic, and began before any other that is. A single lesson has no
// other.
pub spec fn Account.is_due(self, booking: Booking, traffic: Traffic, now: Moment) -> Bool {
  is_on_for(booking, traffic, now) and every other, _ in @reserved {
    other == booking or not is_on_for(other, traffic, now) or booking.starts < other.starts
  }
}

// Returns none if the traffic has to wait. A lesson that can't use its reservation, because that's
// empty or the lesson isn't on, counts as browsing. A course goes by the meeting that's on.
pub fn Account.source_for(self, traffic: Traffic, hour: Hour, now: Moment) -> Source? {
  // **Reservations.** One pays only for its own lesson while that's on, and then always does.
  claim if result is some(:reservation(booking)) { is_on_for(booking, traffic, now) }
  claim every booking, units in @reserved {
    if @is_due(booking, traffic, now) and units >= hour.rate {
      result is some(:reservation(payer)) and payer == booking
    }
  }

  // A single lesson is always the one that's due, however it has been extended.
  claim every booking, units in @reserved {
    is_single = booking.course is none and @has_no_doubles()
    if is_single and is_on_for(booking, traffic, now) and units >= hour.rate {
      result is some(:reservation(payer)) and payer == booking
    }
  }

  // Even if another was on first, a lesson that's on and has bytes is never slowed or paused.
  claim every booking, units in @reserved {
    if is_on_for(booking, traffic, now) and units >= hour.rate {
      result is some(:allowance) | some(:reservation(_))
    }
  }

  // **Bulk** waits for the night, and never borrows.
  claim if traffic is :bulk {
    result is none or (hour.is_night and result is some(:allowance))
  }

  // **Within its allowance,** a school is never slowed or paused, apart from bulk by day.
  claim if @left_today(hour) >= hour.rate and (hour.is_night or traffic is not :bulk) {
    result is some(:allowance) | some(:reservation(_))
  }

  if traffic is :bulk and not hour.is_night { return none }
  if @first_lesson_on(traffic, now, at_least: 0) is some(booking) {
    if @left_in(:reservation(booking), hour) >= hour.rate { return :reservation(booking) }
  }

  if @left_today(hour) >= hour.rate { return :allowance }

  // If two meetings are on and only the later has bytes, it pays rather than be slowed or paused.
  if @first_lesson_on(traffic, now, at_least: hour.rate) is some(booking) {
    return :reservation(booking)
  }

  if traffic is not :bulk and @left_with_overdraft(hour) >= hour.rate { return :overdraft }
  none
}

// Whether one of the traffic's lessons is on, and can pay for a byte at any hour.
pub fn Account.can_lesson_pay(self, traffic: Traffic, now: Moment) -> Bool {
  @first_lesson_on(traffic, now, at_least: full_rate) is not none
}

// Returns the earliest of the traffic's lessons that's on, and has that much left.
fn Account.first_lesson_on(self, traffic: Traffic, now: Moment, at_least: Units) -> Booking? {
  claim if result is some(found) {
    is_on_for(found, traffic, now) and @reserved.get(found) is some(units) and units >= at_least
  }

  claim every booking, units in @reserved {
    if is_on_for(booking, traffic, now) and units >= at_least {
      result is some(found) and found.starts <= booking.starts
    }
  }

  var first: Booking? = none
  for booking, units in @reserved {
    if first is some(earlier) and earlier.starts <= booking.starts { continue }
    if booking.starts <= now < booking.ends and traffic.attends(booking) and units >= at_least {
      first = booking
    }
  }

  first
}

// Returns when the next meeting of the traffic's course starts, or `limit` if that's sooner.
pub fn Account.next_meeting(self, traffic: Traffic, now: Moment, limit: Moment) -> Moment {
  claim result <= limit
  claim every booking, _ in @reserved {
    if is_meeting_to_come(booking, traffic, now) { result <= booking.starts }
  }

  claim result == limit or any booking, _ in @reserved {
    is_meeting_to_come(booking, traffic, now) and result == booking.starts
  }

  var next = limit
  for booking, _ in @reserved {
    if booking.course is not none and now < booking.starts and traffic.attends(booking) {
      next = min(next, booking.starts)
    }
  }

  next
}

fn Account.left_in(self, source: Source, hour: Hour) -> Units {
  match source {
    :reservation(booking) => @reserved.get(booking) else 0
    :allowance => @left_today(hour)
    :overdraft => @left_with_overdraft(hour)
  }
}

pub data Charge { source: Source, day: DayIndex, bytes: ByteCount, rate: Rate }

// Pays for as many of the wanted bytes as one source covers. Returns none if they have to wait.
pub fn Account.charge(
  edit self,
  traffic: Traffic,
  wanted: ByteCount,
  hour: Hour,
  now: Moment,
) -> Charge? {
  claim result?.source == (old self).source_for(traffic, hour, now)
  claim if result is none { identical(self, old self) }
  claim @share == old @share

  // **The price** is exactly the bytes that are let through, at this hour's rate.
  claim if result is some(paid) {
    paid.bytes <= wanted
      and paid.rate == hour.rate
      and paid.day == hour.day
      and @spent == old @spent + paid.bytes * hour.rate
  }

  // Bytes that the allowance or the lesson's reservation covers are all let through at once.
  claim if result is some(paid) and paid.bytes < wanted {
    match paid.source {
      :reservation(booking) => (@reserved.get(booking) else 0) < hour.rate
      :allowance => @left_today(hour) < hour.rate
      :overdraft => true
    }
  }

  // **Reservations.** Other traffic never spends a lesson's bytes, and what a reservation pays for
  // costs the school nothing more.
  claim every booking, units in old @reserved {
    @reserved.get(booking) == units or is_on_for(booking, traffic, now)
  }

  claim every booking, _ in @reserved { (old @reserved).has(booking) }
  claim if result?.source is some(:reservation(_)) { @free() == old @free() }

  // The price comes out of the reservation, or else counts against this day and no other.
  claim if result is some(paid) and paid.source is :reservation(booking) {
    @reserved.get(booking) == ((old @reserved).get(booking) else 0) - paid.bytes * hour.rate
  } else {
    identical(@reserved, old @reserved)
  }

  claim every day: DayIndex {
    @spent_by_day.get(day) == (old @spent_by_day).get(day)
      or (day == hour.day and result?.source is some(:allowance) | some(:overdraft))
  }

  claim if result is some(paid) and paid.source is not :reservation(_) {
    @spent_on(hour.day) == old @spent_on(hour.day) + paid.bytes * hour.rate
  }

  // **The month lasts.** The allowance leaves every later school day as much again, and even an
  // overdraft takes only half a day's worth from them.
  claim @allowance(hour) == (old self).allowance(hour)
  spec kept = hour.later_days * (old self).allowance(hour)
  claim if @free() < old @free() {
    @free()
      >= kept - if result?.source is some(:overdraft) { (old self).allowance(hour) / 2 } else { 0 }
  }

  source = try @source_for(traffic, hour, now)
  bytes = if hour.rate == 0 { wanted } else { min(wanted, @left_in(source, hour) / hour.rate) }
  cost = bytes * hour.rate
  match source {
    :reservation(booking) => @reserved[booking] = @left_in(source, hour) - cost
    :allowance | :overdraft => @spent_by_day[hour.day] = @spent_on(hour.day) + cost
  }

  @spent += cost
  Charge { source, day: hour.day, bytes, rate: hour.rate }
}

// Takes back the charge for bytes that weren't carried after all. It goes back where it came from,
// even if that lesson has been extended since, or becomes free if it has ended.
pub fn Account.refund(edit self, paid: Charge, bytes: ByteCount) {
  require bytes <= paid.bytes and bytes * paid.rate <= @spent

  claim @spent == old @spent - bytes * paid.rate and @share == old @share
  claim every booking, units in old @reserved {
    is_source = paid.source is :reservation(own) and (old self).current(own) == booking
    @reserved.get(booking) == units + if is_source { bytes * paid.rate } else { 0 }
  }

  claim every booking, _ in @reserved { (old @reserved).has(booking) }

  // **The day's allowance** gets back what it paid, and stays the same size.
  spec is_from_day = paid.source is not :reservation(_)
  claim every day: DayIndex {
    @spent_on(day)
      == (old self).spent_on(day)
        - if is_from_day and day == paid.day { bytes * paid.rate } else { 0 }
  }

  claim every hour: Hour {
    if is_from_day and hour.day == paid.day { @allowance(hour) == (old self).allowance(hour) }
  }

  cost = bytes * paid.rate
  @spent -= cost
  match paid.source {
    :reservation(payer) => if @current(payer) is some(booking) { @reserved[booking] += cost }
    :allowance | :overdraft => @spent_by_day[paid.day] = @spent_on(paid.day) - cost
  }
}

// **Refunds.** A charge that's refunded in full costs the school nothing, today or later, and the
// lesson nothing. This function is only here to be proved.
pub fn refund_undoes_charge(
  before: Account,
  traffic: Traffic,
  wanted: ByteCount,
  hour: Hour,
  now: Moment,
  later: Hour,
) -> Bool {
  claim result

  var after = copy before
  paid = after.charge(traffic, wanted, hour, now) else return true
  after.refund(paid, paid.bytes)
  after.spent == before.spent
    and after.free() == before.free()
    and after.left_today(later) == before.left_today(later)
    and before.reserved.all((booking, units) => after.reserved.get(booking) == units)
}

// **Extensions.** A lesson loses nothing by being extended while a piece that it paid for is under
// way. This function is only here to be proved.
pub fn refund_follows_extension(
  before: Account,
  traffic: Traffic,
  wanted: ByteCount,
  hour: Hour,
  now: Moment,
  length: Duration,
  bytes: ExtraBytes,
) -> Bool {
  claim result or not before.has_no_doubles()

  var after = copy before
  paid = after.charge(traffic, wanted, hour, now) else return true
  :reservation(booking) = paid.source else return true
  after.extend(booking, length, bytes) catch _ { return true }
  after.refund(paid, paid.bytes)
  had = before.reserved.get(booking) else return false
  after.reserved.get(booking.extended(length)) == had + bytes * full_rate
}
