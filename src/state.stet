// What's saved: an account for each school in each month.
part state_adoption, state_charges, state_lessons

import time
import server/saved_state
import server/store
import ./account { Account, Booking, Charge, CourseId, Source, Traffic }
import ./account { belongs_to, is_meeting_to_come, is_on_for }
import ./amounts { ByteCount, Name, Units }
import ./calendar { DayIndex }
import ./plan { Plan, shares_fit }
import ./rejection { FullMonth, Rejection }

// A month goes by its first day.
pub type AccountKey = (time.Date, Name)

pub type State {
  accounts: store.Table<AccountKey, Account> = store.Table(),
  pub readonly last_course: CourseId = 0,
}

pub State is store.Tables

pub State is saved_state.Stored {
  // The rules are claims on Account, which every change has to prove.
  fn rules(_before: State, _after: State, edit _tx: saved_state.Tx) {}
}

pub const database = saved_state.Database<State>.new()

pub fn State.new() -> State { State {} }

// ## What's saved, in the words that claims use

// An account that hasn't been saved yet will get the plan's share.
pub spec fn State.share(self, plan: Plan, key: AccountKey) -> Int {
  @accounts.row(key)?.share else plan.share_of(key.1)
}

// Whether no other account has changed since `before`, and no share has.
pub spec fn State.changed_only(self, before: State, plan: Plan, key: AccountKey) -> Bool {
  @accounts.differs_only_at(before.accounts, key) and @share(plan, key) == before.share(plan, key)
}

// Whether no other school's account has changed since `before`, and no share or spending has.
pub spec fn State.rebooked_only(self, before: State, plan: Plan, school: Name) -> Bool {
  every key: AccountKey {
    (key.1 == school or identical(@accounts.row(key), before.accounts.row(key)))
      and @share(plan, key) == before.share(plan, key)
      and @spent(key) == before.spent(key)
  }
}

pub spec fn State.spent(self, key: AccountKey) -> Int { @accounts.row(key)?.spent else 0 }

pub spec fn State.spent_on(self, key: AccountKey, day: DayIndex) -> Int {
  if @accounts.row(key) is some(saved) { saved.spent_on(day) } else { 0 }
}

// What the lesson has left, or none if it isn't booked or has ended.
pub spec fn State.reservation(self, key: AccountKey, booking: Booking, now: Moment) -> Units? {
  if @accounts.row(key) is some(saved) and now < booking.ends {
    saved.reserved.get(booking)
  } else {
    none
  }
}

// Traffic is charged to the month that it's carried in, so that's where a lesson looks for its
// reservation.
pub spec fn is_held_in(plan: Plan, booking: Booking, month: time.Date) -> Bool {
  plan.calendar.hour_at(booking.starts).month == month
    and plan.calendar.hour_at(booking.ends - 1us).month == month
}

// ## Accounts

// Returns the account as it stands at `now`. A lesson's reservation is released here, whenever the
// account is read, so there's no timer that could be late or be lost in a restart.
pub fn State.account(self, plan: Plan, key: AccountKey, now: Moment) -> Account {
  claim every booking: Booking {
    result.reserved.get(booking) == @reservation(key, booking, now)
  }

  claim result.share == @share(plan, key) and result.spent == @spent(key)
  claim every day: DayIndex { result.spent_on(day) == @spent_on(key, day) }

  var found = @accounts.get(key) else Account(plan.share_of(key.1))
  found.release_ended(now)
  found
}

// Every change to an account goes through here.
pub fn State.edit_account<T: Owned, E>(
  edit self,
  plan: Plan,
  key: AccountKey,
  now: Moment,
  make_edit: fn(edit Account) -> T fails E,
) -> T fails E {
  var edited = @account(plan, key, now)
  outcome = make_edit(edit edited)
  @accounts.put(key, edited)
  outcome
}
