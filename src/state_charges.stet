// Charging a school's traffic to its account, and refunding what wasn't carried.
part of state

// Says that some bytes are paid for, if they're carried before it expires.
pub data Receipt { key: AccountKey, paid: Charge, expires: Moment }

// Says what would pay for the traffic now, or none if it has to wait.
pub fn State.source_for(self, plan: Plan, school: Name, traffic: Traffic, now: Moment) -> Source? {
  // **Reservations.** A lesson that's on is paid for by its reservation, if that covers a byte.
  spec terms = plan.calendar.hour_at(now)

  // If two meetings are on, that's the earlier, but neither is held back.
  claim every booking: Booking {
    left = @reservation((terms.month, school), booking, now)
    if is_on_for(booking, traffic, now) and left is some(units) and units >= terms.rate {
      if @account(plan, (terms.month, school), now).is_due(booking, traffic, now) {
        result is some(:reservation(payer)) and payer == booking
      } else {
        result is some(:allowance) | some(:reservation(_))
      }
    }
  }

  // Traffic that the day's allowance covers goes, apart from bulk by day, which never does.
  claim if traffic is :bulk and not terms.is_night {
    result is none
  } else if @account(plan, (terms.month, school), now).left_today(terms) >= terms.rate {
    result is some(:allowance) | some(:reservation(_))
  }

  hour = plan.calendar.hour_at(now)
  @account(plan, (hour.month, school), now).source_for(traffic, hour, now)
}

// These two are asked before each step of a session, so they copy no account.
pub fn State.can_lesson_pay(self, key: AccountKey, traffic: Traffic, now: Moment) -> Bool {
  @accounts.read(key, saved => saved.can_lesson_pay(traffic, now)) == true
}

pub fn State.count_bookings(self, key: AccountKey) -> Size {
  @accounts.read(key, saved => saved.reserved.size) else 0
}

// Whether that meeting of the traffic's course is booked, and has yet to start.
spec fn State.awaits(
  self,
  key: AccountKey,
  meeting: Booking,
  traffic: Traffic,
  now: Moment,
) -> Bool {
  @reservation(key, meeting, now) is not none and is_meeting_to_come(meeting, traffic, now)
}

// Returns none if the traffic has to wait.
pub fn State.charge(
  edit self,
  plan: Plan,
  school: Name,
  traffic: Traffic,
  wanted: ByteCount,
  now: Moment,
) -> Receipt? {
  // **Isolation.** A school's traffic changes only its own account for this month.
  spec terms = plan.calendar.hour_at(now)
  claim @changed_only(old self, plan, (terms.month, school))

  // **The price.** What's saved grows by the receipt's bytes at the rate in force now, and the
  // receipt doesn't outlast that rate.
  claim if result is some(receipt) {
    receipt.key == (terms.month, school)
      and receipt.paid.bytes <= wanted
      and receipt.paid.rate == terms.rate
      and receipt.paid.day == terms.day
      and receipt.expires <= terms.ends
      and @spent(receipt.key) == (old self).spent(receipt.key) + receipt.paid.bytes * terms.rate
  } else {
    @spent((terms.month, school)) == (old self).spent((terms.month, school))
  }

  // It's paid for by the source that `source_for` gives this very traffic.
  claim result?.paid.source == (old self).source_for(plan, school, traffic, now)

  // **Reservations.** One pays only for its own lesson, once that has begun, and then the receipt
  // ends with the lesson. Any other receipt ends with the hour, or as the course's next meeting
  // starts. No other reservation changes.
  claim if result is some(receipt) {
    if receipt.paid.source is :reservation(booking) {
      is_on_for(booking, traffic, now) and receipt.expires == min(booking.ends, terms.ends)
    } else {
      receipt.expires == terms.ends or any meeting: Booking {
        @awaits(receipt.key, meeting, traffic, now) and receipt.expires == meeting.starts
      }
    }
  }

  claim if result is some(receipt) and receipt.paid.source is not :reservation(_) {
    every meeting: Booking {
      if @awaits(receipt.key, meeting, traffic, now) { receipt.expires <= meeting.starts }
    }
  }

  claim every booking: Booking {
    was = (old self).reservation((terms.month, school), booking, now)
    left = @reservation((terms.month, school), booking, now)
    if result is some(receipt) and receipt.paid.source is :reservation(own) and own == booking {
      was is some(units) and left == units - receipt.paid.bytes * terms.rate
    } else {
      left == was
    }
  }

  // Any other source counts against the day.
  claim if result is some(receipt) and receipt.paid.source is not :reservation(_) {
    @spent_on(receipt.key, terms.day)
      == (old self).spent_on(receipt.key, terms.day) + receipt.paid.bytes * terms.rate
  }

  hour = plan.calendar.hour_at(now)
  key: AccountKey = (hour.month, school)
  @edit_account(plan, key, now, account => {
    paid = account.charge(traffic, wanted, hour, now) else return none
    expires = if paid.source is :reservation(booking) {
      min(booking.ends, hour.ends)
    } else {
      account.next_meeting(traffic, now, limit: hour.ends)
    }

    Receipt { key, paid, expires }
  })
}

pub fn State.refund(edit self, plan: Plan, receipt: Receipt, bytes: ByteCount, now: Moment) {
  claim @changed_only(old self, plan, receipt.key)
  claim @spent(receipt.key) == (old self).spent(receipt.key) - bytes * receipt.paid.rate

  // It goes back to the reservation or the day that paid, and to no other.
  spec cost = bytes * receipt.paid.rate
  claim every booking: Booking {
    is_source = receipt.paid.source is :reservation(own)
      and (old self).account(plan, receipt.key, now).current(own) == booking
    left = @reservation(receipt.key, booking, now)
    if (old self).reservation(receipt.key, booking, now) is some(units) {
      left == units + if is_source { cost } else { 0 }
    } else {
      left is none
    }
  }

  claim every day: DayIndex {
    is_source = receipt.paid.source is not :reservation(_) and day == receipt.paid.day
    @spent_on(receipt.key, day)
      == (old self).spent_on(receipt.key, day) - if is_source { cost } else { 0 }
  }

  @edit_account(plan, receipt.key, now, account => account.refund(receipt.paid, bytes))
}

// **Isolation.** Whether a school's traffic goes, and in which lane, depends on no other account.
pub proof fn other_schools_are_ignored(
  a: State,
  b: State,
  plan: Plan,
  school: Name,
  traffic: Traffic,
  now: Moment,
) {
  require every month: time.Date {
    identical(a.accounts.row((month, school)), b.accounts.row((month, school)))
  }

  claim a.source_for(plan, school, traffic, now) == b.source_for(plan, school, traffic, now)
}
