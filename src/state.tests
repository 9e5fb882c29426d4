// Compares the accounts with a plain record of what was carried and booked. The record is written
// from the spec's words, and uses none of the code's calendar or sums.
import ./samples { moment }

type Amount = Int where 1 <= it <= 120_000
type Hours = Int where 0 <= it <= 40
type ExtraHours = Int where 0 <= it <= 8
type Slot = first | second

type Step =
  | pass(Hours)
  | book(Slot, starts_in: Hours, Amount)
  | book_course(Slot, starts_in: Hours, apart: Hours, Amount)
  | extend(Slot, ExtraHours, Amount?)
  | cancel(Slot)
  | cancel_next(Slot)
  | wait_for(Slot)
  | linger(Slot, Amount)
  | teach(Slot, Amount, unsent: u8)
  | browse(Amount, unsent: u8)
  | transfer(Amount, unsent: u8)
  | neighbor_browses(Amount)

// It's Thursday, and March begins in 88 hours. The steps stop before the clocks change.
const start = "2027-02-25T08:00:00-05:00"
const last_hour = 15 * 24

fn month_at(hours: Int) -> time.Date {
  time.Date { year: 2027, month: if hours < 88 { 2 } else { 3 }, day: 1 }
}

fn percent_at(hours: Int) -> Int {
  if 6 <= (8 + hours) % 24 < 22 { 100 } else { 25 }
}

data Reservation { slot: Slot, booking: Booking, hour: Int, left: Int, length: Int = 1 }

type Run {
  plan: Plan,
  state: State = State(),
  hours: Int = 0,
  costs: List<(time.Date, Int)> = [],
  reservations: List<Reservation> = [],
  sessions: Map<Slot, Booking> = Map(),      // Each is opened as its lesson or course is booked.
  old_sessions: Map<Slot, Booking> = Map(),  // Each is for a course whose name was taken again.
  outcomes: List<Charge?> = [],
}

fn Run.now(self) -> Moment { moment(start) + @hours * 1h }

fn Run.carry(edit self, traffic: Traffic, wanted: Amount, unsent: u8) -> Int {
  charged = @state.charge(@plan, "arviat", traffic, wanted, @now())
  @outcomes.push(charged?.paid)
  receipt = charged else return 0
  carried = max(receipt.paid.bytes - unsent, 0)
  if ByteCount.of(receipt.paid.bytes - carried) is some(rest) {
    @state.refund(@plan, receipt, rest, @now())
  }

  @costs.push((month_at(@hours), carried * percent_at(@hours)))
  carried
}

fn Run.book(edit self, slot: Slot, hour: Int, bytes: Amount) {
  if @reservations.any(it => it.slot == slot) { return }
  starts = moment(start) + hour * 1h
  booking = Booking { name: Name(slot.name), teacher: "teacher", starts, ends: starts + 1h }
  has_room = @spent_in(month_at(hour)) + @reserved_in(month_at(hour)) + bytes * 100 <= 23_000_000
  @state.edit_account(
    @plan,
    (month_at(hour), "arviat"),
    @now(),
    it => it.book(booking, bytes),
  ) catch _ {
    expect not has_room
    return
  }

  expect has_room
  @reservations.push(Reservation { slot, booking, hour, left: bytes * 100 })
  @open_session(slot, booking)
}

fn Run.book_course(edit self, slot: Slot, hours: [Int], bytes: Amount) {
  if @reservations.any(it => it.slot == slot) { return }
  full = hours.map(month_at).first_where(month => {
    needed = hours.count(hour => month_at(hour) == month) * bytes * 100
    @spent_in(month) + @reserved_in(month) + needed > 23_000_000
  })

  var draft = copy @state  // The store drops a change that fails.
  course = draft.new_course_id()
  wanted = hours.map(hour => {
    starts = moment(start) + hour * 1h
    booking = Booking {
      name: Name(slot.name),
      teacher: "teacher",
      starts,
      ends: starts + 1h,
      course,
    }

    Reservation { slot, booking, hour, left: bytes * 100 }
  })

  meetings = wanted.map(it => (month_at(it.hour), it.booking))
  draft.book_meetings(@plan, "arviat", meetings, bytes, @now()) catch refusal {
    expect refusal.reason == :funds and refusal.month.first_day() == full
    return
  }

  expect full is none
  @state = draft
  @reservations.extend(wanted)
  @open_session(slot, wanted[0].booking)
}

fn Run.open_session(edit self, slot: Slot, booking: Booking) {
  if @sessions.get(slot) is some(last) and last.course is not none { @old_sessions[slot] = last }
  @sessions[slot] = booking
}

// Returns the booking that the accounts have for it now, which an extension may have changed.
fn Run.saved_booking(self, wanted: Reservation) -> Booking {
  found = @state.lessons(@plan, "arviat", @now()).first_where(it => {
    it.booking.name == wanted.booking.name and it.booking.starts == wanted.booking.starts
  })

  found?.booking else panic("a lesson was lost")
}

fn Run.extend(edit self, slot: Slot, hours: ExtraHours, bytes: amounts.ExtraBytes) {
  at = @reservations.find_where(it => it.slot == slot and it.hour <= @hours) else return
  Reservation { hour, length, .. } = @reservations[at]
  month = month_at(hour)
  if length + hours > 24 or month_at(hour + length + hours - 1) != month { return }

  has_room = @spent_in(month) + @reserved_in(month) + bytes * 100 <= 23_000_000
  booking = @saved_booking(@reservations[at])
  @state.edit_account(@plan, (month, "arviat"), @now(), it => {
    it.extend(booking, hours * 1h, bytes)
  }) catch _ {
    expect not has_room
    return
  }

  expect has_room
  @reservations[at].length += hours
  @reservations[at].left += bytes * 100
}

fn Run.cancel_next(edit self, slot: Slot) {
  at = @reservations.find_where(it => it.slot == slot) else return
  gone = @reservations.remove(at)
  booking = @saved_booking(gone)
  @state.edit_account(@plan, (month_at(gone.hour), "arviat"), @now(), it => it.cancel(booking))
}

fn Run.pass(edit self, hours: Int) {
  now = min(@hours + hours, last_hour)
  @hours = now
  @reservations.retain(it => it.hour + it.length > now)
}

fn Run.teach(edit self, slot: Slot, wanted: Amount, unsent: u8) {
  at = @reservations.find_where(it => it.slot == slot) else return
  Reservation { hour, left, .. } = @reservations[at]
  session = @sessions.get(slot) else panic("each booking opens one")
  carried = @carry(:lesson(session), wanted, unsent)
  covered = if hour <= @hours { min(wanted, left / percent_at(@hours)) } else { 0 }
  if covered > 0 {
    expect carried == max(covered - unsent, 0)
    @reservations[at].left -= carried * percent_at(@hours)
  } else if @outcomes[@outcomes.size - 1]?.source is some(:reservation(_)) {
    // An empty meeting has been extended over a later one, which pays once the day can't.
    later = @reservations.find_where(it => {
      it.slot == slot and it.hour <= @hours and it.left >= percent_at(@hours)
    })

    @reservations[later else panic("no meeting that's on has bytes")].left -= carried
      * percent_at(@hours)
  }
}

fn Run.take_step(edit self, step: Step) {
  match step {
    :pass(hours) => @pass(hours)
    :wait_for(slot) => {
      next = @reservations.first_where(it => it.slot == slot and it.hour > @hours) else return
      @pass(next.hour - @hours)
    }
    :book(slot, starts_in, bytes) => @book(slot, @hours + starts_in, bytes)
    :book_course(slot, starts_in, apart, bytes) =>
      @book_course(slot, List.filled_by(3, i => @hours + starts_in + i * (apart + 1)), bytes)
    :extend(slot, hours, bytes) => @extend(slot, hours, bytes else 0)
    :cancel(slot) => {
      course = @sessions.get(slot)?.course else return @cancel_next(slot)
      @state.cancel_course(@plan, "arviat", course, @now())
      @reservations.retain(it => it.slot != slot)
    }
    :cancel_next(slot) => @cancel_next(slot)
    :linger(slot, wanted) => {
      session = @old_sessions.get(slot) else return
      _ = @carry(:lesson(session), wanted, 0)
    }
    :teach(slot, wanted, unsent) => @teach(slot, wanted, unsent)
    :browse(wanted, unsent) => _ = @carry(:browsing, wanted, unsent)
    :transfer(wanted, unsent) =>
      expect @carry(:bulk, wanted, unsent) == 0 or percent_at(@hours) == 25
    :neighbor_browses(wanted) => _ = @state.charge(@plan, "iqaluit", :browsing, wanted, @now())
  }
}

fn Run.spent_in(self, month: time.Date) -> Int {
  @costs.filter(cost => cost.0 == month).sum(cost => cost.1)
}

fn Run.reserved_in(self, month: time.Date) -> Int {
  @reservations.filter(it => month_at(it.hour) == month).sum(it => it.left)
}

test "the accounts agree with a plain record, and another school's use changes nothing" (
  steps: List<Step>,
) {
  plan = samples.plan()
  var run = Run { plan }, alone = Run { plan }
  for step in steps {
    run.take_step(step)
    if step is not :neighbor_browses(_) { alone.take_step(step) }
    for month in [month_at(0), month_at(last_hour)] {
      saved = run.state.account(plan, (month, "arviat"), run.now())
      expect saved.spent == run.spent_in(month)
      expect saved.total_reserved() == run.reserved_in(month)
      for it in run.reservations.filter(it => month_at(it.hour) == month) {
        booking = run.saved_booking(it)
        expect booking.ends == moment(start) + (it.hour + it.length) * 1h
        expect saved.reserved.get(booking) == it.left
      }

      expect saved.free() == 23_000_000 - run.spent_in(month) - run.reserved_in(month)
    }
  }

  expect run.outcomes == alone.outcomes
}
