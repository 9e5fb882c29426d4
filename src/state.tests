// Compares the accounts with a plain record of what was carried and booked. The record is written
// from the spec's words, and uses none of the code's calendar or sums.
import ./samples { moment }

type Amount = Int where 1 <= it <= 120_000
type Hours = Int where 0 <= it <= 40
type Slot = first | second

type Step =
  | pass(Hours)
  | book(Slot, starts_in: Hours, Amount)
  | cancel(Slot)
  | teach(Slot, Amount, unsent: u8)
  | browse(Amount, unsent: u8)
  | transfer(Amount, unsent: u8)
  | neighbor_browses(Amount)

// It's Thursday, and March begins in 88 hours. The steps stop before the clocks change.
const start = "2027-02-25T08:00:00-05:00"
const last_hour = 15 * 24

fn month_at(hours: Int) -> time.Date {
  time.Date { year: 2027, month: if hours < 88 { 2 } else { 3 }, day: 1 }
}

fn percent_at(hours: Int) -> Int {
  if 6 <= (8 + hours) % 24 < 22 { 100 } else { 25 }
}

data Reservation { slot: Slot, booking: Booking, hour: Int, left: Int }

type Run {
  plan: Plan,
  state: State = State(),
  hours: Int = 0,
  costs: List<(time.Date, Int)> = [],
  reservations: List<Reservation> = [],
  outcomes: List<Charge?> = [],
}

fn Run.now(self) -> Moment { moment(start) + @hours * 1h }

fn Run.carry(edit self, traffic: Traffic, wanted: Amount, unsent: u8) -> Int {
  charged = @state.charge(@plan, "arviat", traffic, wanted, @now())
  @outcomes.push(charged?.paid)
  receipt = charged else return 0
  carried = max(receipt.paid.bytes - unsent, 0)
  if ByteCount.of(receipt.paid.bytes - carried) is some(rest) {
    @state.refund(@plan, receipt, rest, @now())
  }

  @costs.push((month_at(@hours), carried * percent_at(@hours)))
  carried
}

fn Run.book(edit self, slot: Slot, hour: Int, bytes: Amount) {
  if @reservations.any(it => it.slot == slot) { return }
  starts = moment(start) + hour * 1h
  booking = Booking { name: Name(slot.name), teacher: "teacher", starts, ends: starts + 1h }
  has_room = @spent_in(month_at(hour)) + @reserved_in(month_at(hour)) + bytes * 100 <= 23_000_000
  @state.edit_account(
    @plan,
    (month_at(hour), "arviat"),
    @now(),
    it => it.book(booking, bytes),
  ) catch _ {
    expect not has_room
    return
  }

  expect has_room
  @reservations.push(Reservation { slot, booking, hour, left: bytes * 100 })
}

fn Run.teach(edit self, slot: Slot, wanted: Amount, unsent: u8) {
  at = @reservations.find_where(it => it.slot == slot) else return
  Reservation { booking, hour, left, .. } = @reservations[at]
  carried = @carry(:lesson(booking), wanted, unsent)
  covered = if hour == @hours { min(wanted, left / percent_at(@hours)) } else { 0 }
  if covered > 0 {
    expect carried == max(covered - unsent, 0)
    @reservations[at].left -= carried * percent_at(@hours)
  }
}

fn Run.take_step(edit self, step: Step) {
  match step {
    :pass(hours) => {
      now = min(@hours + hours, last_hour)
      @hours = now
      @reservations.retain(it => it.hour >= now)
    }
    :book(slot, starts_in, bytes) => @book(slot, @hours + starts_in, bytes)
    :cancel(slot) => {
      at = @reservations.find_where(it => it.slot == slot) else return
      gone = @reservations.remove(at)
      @state.edit_account(
        @plan,
        (month_at(gone.hour), "arviat"),
        @now(),
        it => it.cancel(gone.booking),
      )
    }
    :teach(slot, wanted, unsent) => @teach(slot, wanted, unsent)
    :browse(wanted, unsent) => _ = @carry(:browsing, wanted, unsent)
    :transfer(wanted, unsent) =>
      expect @carry(:bulk, wanted, unsent) == 0 or percent_at(@hours) == 25
    :neighbor_browses(wanted) => _ = @state.charge(@plan, "iqaluit", :browsing, wanted, @now())
  }
}

fn Run.spent_in(self, month: time.Date) -> Int {
  @costs.filter(cost => cost.0 == month).sum(cost => cost.1)
}

fn Run.reserved_in(self, month: time.Date) -> Int {
  @reservations.filter(it => month_at(it.hour) == month).sum(it => it.left)
}

test "the accounts agree with a plain record, and another school's use changes nothing" (
  steps: List<Step>,
) {
  plan = samples.plan()
  var run = Run { plan }, alone = Run { plan }
  for step in steps {
    run.take_step(step)
    if step is not :neighbor_browses(_) { alone.take_step(step) }
    for month in [month_at(0), month_at(last_hour)] {
      saved = run.state.account(plan, (month, "arviat"), run.now())
      expect saved.spent == run.spent_in(month)
      expect saved.total_reserved() == run.reserved_in(month)
      expect saved.free() == 23_000_000 - run.spent_in(month) - run.reserved_in(month)
    }
  }

  expect run.outcomes == alone.outcomes
}
