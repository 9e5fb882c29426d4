// One school's allowance for one month, and the rules for spending it. Other modules can't write
// its fields.
import server/store
import ./amounts { ByteCount, Name, Units, full_rate }
import ./rejection { Rejection }

pub const max_bookings = 500

// A lesson's session holds all of this, so it can't be mistaken for a later lesson of that name.
pub data Booking { name: Name, teacher: Name, starts: Moment, ends: Moment }

pub type Account {
  pub readonly share: Units,
  pub readonly reserved: Map<Booking, Units> = Map(),  // what each lesson has yet to use
}
  // Whatever is reserved is really there.
  claim @reserved.values().sum() <= @share

pub Account is store.Row

pub fn Account.new(share: Units) -> Account { Account { share } }

pub fn Account.total_reserved(self) -> Units { @reserved.values().sum() }

// What's left of the share for anything but the lessons that are booked.
pub fn Account.free(self) -> Units {
  claim result + @reserved.values().sum() == @share

  @share - @total_reserved()
}

// ## Reservations

// Reserves at the price by day, which is enough at any hour.
pub fn Account.book(edit self, booking: Booking, bytes: ByteCount) {
  claim succeeds
    == (not (old @reserved).has(booking)
      and old @reserved.size < max_bookings
      and bytes * 100 <= old @free())
  claim if succeeds { @reserved.get(booking) == bytes * 100 }
  claim if succeeds { @free() == old @free() - bytes * 100 } else { identical(self, old self) }
  claim every other, units in old @reserved { @reserved.get(other) == units }

  if @reserved.has(booking) { fail Rejection.exists }
  if @reserved.size >= max_bookings { fail Rejection.many }
  if bytes * full_rate > @free() { fail Rejection.funds }
  @reserved[booking] = bytes * full_rate
}

pub fn Account.cancel(edit self, booking: Booking) {
  // **Returns.** All that the lesson didn't use is free again, and no other lesson is touched.
  claim @free() == old @free() + ((old @reserved).get(booking) else 0)
  claim not @reserved.has(booking)
  claim every other, units in old @reserved { other == booking or @reserved.get(other) == units }

  _ = @reserved.swap_remove(booking)
}

pub fn Account.release_ended(edit self, now: Moment) {
  // **Returns.** Just the lessons that have ended lose their reservations, and nothing else
  // changes, so `free` grows by what they didn't use.
  claim every booking, _ in @reserved { now < booking.ends and (old @reserved).has(booking) }
  claim every booking, units in old @reserved {
    now >= booking.ends or @reserved.get(booking) == units
  }

  claim identical(self, Account { ..old self, reserved: @reserved })

  @reserved.retain((booking, _) => now < booking.ends)
}
