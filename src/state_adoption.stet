// Taking up the plan when the relay starts, since it may have been edited.
part of state

// Whether every account from that month on has the plan's share.
pub spec fn State.follows(self, plan: Plan, first_month: time.Date) -> Bool {
  every key: AccountKey {
    key.0 < first_month or @share(plan, key) == plan.share_of(key.1)
  }
}

// Whether a class could call the lesson under that plan, and be paid for from that month.
spec fn can_be_given(plan: Plan, booking: Booking, month: time.Date) -> Bool {
  plan.remotes.has(booking.teacher) and is_held_in(plan, booking, month)
}

// Whether each lesson that hasn't ended can still be given.
spec fn State.can_give_lessons(self, plan: Plan, now: Moment) -> Bool {
  every key: AccountKey { @can_give_lessons_in(plan, key, now) }
}

spec fn State.can_give_lessons_in(self, plan: Plan, key: AccountKey, now: Moment) -> Bool {
  every booking: Booking {
    @reservation(key, booking, now) is none or can_be_given(plan, booking, key.0)
  }
}

// Why an edited plan can't be adopted.
pub type Conflict =
  | share_too_small(AccountKey)
  | lesson_moved(AccountKey, Booking)
  | party_missing(AccountKey, Booking)

spec fn State.has_conflict(self, plan: Plan, conflict: Conflict, now: Moment) -> Bool {
  match conflict {
    :share_too_small(key) => @promised(key) > plan.share_of(key.1)
    :lesson_moved(key, booking) =>
      @reservation(key, booking, now) is not none and not is_held_in(plan, booking, key.0)
    :party_missing(key, booking) =>
      @reservation(key, booking, now) is not none and not plan.remotes.has(booking.teacher)
  }
}

// Fails if the plan lacks a lesson's party, or if its time zone takes a lesson out of the month
// that holds its reservation. That may be a month that's over, by the new zone.
fn State.check_lessons_can_be_given(self, plan: Plan, now: Moment) {
  claim if succeeds { @can_give_lessons(plan, now) }
  claim if fails Conflict(conflict) { @has_conflict(plan, conflict, now) }

  keys = @accounts.keys_in(:all)
  for done, key in keys {
    invariant every i in 0..done { @can_give_lessons_in(plan, keys[i], now) }

    for booking, _ in @account(plan, key, now).reserved {
      if not plan.remotes.has(booking.teacher) { fail Conflict.party_missing(key, booking) }
      if plan.calendar.month_holding(booking.starts, booking.ends) != key.0 {
        fail Conflict.lesson_moved(key, booking)
      }
    }
  }
}

// Gives this month's accounts, and later ones, the plan's shares. If one school kept a larger share
// than the plan's, the others could pass the cap, so it fails unless they all fit. It also fails
// if the plan would part a lesson from its reservation or its teacher.
pub fn State.adopt_plan(edit self, plan: Plan, now: Moment) {
  claim if succeeds { @follows(plan, plan.calendar.hour_at(now).month) }
  claim if fails Conflict(conflict) { @has_conflict(plan, conflict, now) }

  // It forgets nothing that was spent, and breaks no booking.
  claim every key: AccountKey { @spent(key) == (old self).spent(key) }
  claim every key: AccountKey {
    every booking: Booking {
      @reservation(key, booking, now) == (old self).reservation(key, booking, now)
    }
  }

  claim if succeeds { @can_give_lessons(plan, now) }

  @check_lessons_can_be_given(plan, now)
  month = plan.calendar.hour_at(now).month
  keys = @accounts.keys_in(:all).filter(key => key.0 >= month)
  for done, key in keys {
    invariant every i in 0..done { @share(plan, keys[i]) == plan.share_of(keys[i].1) }
    invariant every other: AccountKey {
      (@accounts.row(other) is none) == ((old self).accounts.row(other) is none)
    }

    share = plan.share_of(key.1)
    if @account(plan, key, now).share == share { continue }
    if not @edit_account(plan, key, now, account => account.set_share(share)) {
      fail Conflict.share_too_small(key)
    }
  }
}

// **The cap.** Once the plan's shares are adopted, all that any schools have spent and reserved in
// a month fits the cap, and so do their shares.
pub proof fn month_fits_cap(
  state: State,
  plan: Plan,
  adopted: time.Date,
  month: time.Date,
  schools: [Name],
) {
  require state.follows(plan, adopted), month >= adopted, schools.all_distinct(school => school)

  claim schools.sum(school => state.share(plan, (month, school))) <= plan.cap
  claim schools.sum(school => state.promised((month, school))) <= plan.cap

  shares_fit(plan, schools)
}

spec fn State.promised(self, key: AccountKey) -> Int {
  if @accounts.row(key) is some(saved) { saved.spent + saved.reserved.values().sum() } else { 0 }
}

// A charge, a refund, a booking, an extension or a cancellation leaves the plan's shares in place.
pub proof fn shares_stay(
  before: State,
  after: State,
  plan: Plan,
  adopted: time.Date,
  key: AccountKey,
) {
  require before.follows(plan, adopted),
    after.changed_only(before, plan, key) or after.rebooked_only(before, plan, key.1)

  claim after.follows(plan, adopted)
}
