# Notes

## Open questions
SPEC.md is a brief, so these are my readings. Each is the owner's to overrule.

- **Whose pool pays for a lesson?** The school's own. The cap is divided among the schools by
  weight, a booking comes out of the booker's share, and what it doesn't use goes back there. With
  one common pool, a school could shrink the others' days just by booking. The price is that a share
  that one school leaves unused is not lent to another.
- **What is overuse?** Going past the day's allowance. That school is slowed, and borrows from its
  own later days. No school can go past its share of the month.
- **When is a byte carried?** When the relay hands it to the connection at the other end. Both
  directions count, and the relay's own commands and replies don't. The system's buffers lie beyond
  that point, so a few hundred KB of a session, or more on a fast link, can cross the satellite
  after the rate has changed, or be charged and then lost in a reset. And a paused session's sender
  can put about 160 KB into the relay by day. Charging on acknowledgment would be closer, but a
  crash could then leave bytes carried and not charged.
- **Which way should a crash err?** The disk and the network can't be written in one step. The
  charge is saved first, so a crash can leave up to 64 KiB in each direction of a session charged
  but not carried. It never leaves a byte carried but not charged.
- **Should a teacher choose which call to answer?** `ANSWER` takes the next call, whatever its kind.
  So a teacher who dials in for a 9:00 lesson can get a class that called early for 10:00, or a
  transfer, and has to dial again. `ANSWER school lesson` would settle that. Just putting lessons
  first would let a school jump the line with a one-byte booking.
- **What if the clock is set back into an earlier month?** The relay goes on with that month's
  accounts. If the plan has been edited since, some schools have their old shares there and some
  their new ones, which together can pass the cap, until the relay is restarted. The other choice is
  to stop all traffic, lessons too, until then.
- **How far must the schools' sessions be kept apart on the disk?** Every piece waits for its charge
  to be saved, in one log. Beside a school with 500 bookings and 250 sessions that never stop
  sending single bytes, another's lesson ran at 2 MB/s, with delays of 10 ms and at worst 150.
  Paying for several pieces at once would help, but a crash would overcharge more.

## Rules that always hold
1. Bytes reserved for our lesson are spent by that lesson alone, and while it's on and has them,
   our other traffic never holds back its session.
2. What our lesson didn't use comes back to us when it ends or is canceled.
3. Every byte is charged once, at the rate in force when it was carried.
4. While we stay within our share, nothing that another school uses slows us.
5. The month lasts: the schools never pass the cap, and no day uses up the school days after it.
6. Bulk transfers move only at night.
7. Our session is paired only with the party we called, and its bytes arrive whole and in order, or
   else the connection is reset.
8. Connections that other parties keep waiting never keep our booked lesson from connecting.

## Other rules
- A day's allowance runs from one school morning, when the night ends, to the next, so Friday's also
  covers the weekend. The time before a month's first school morning counts as one more day.
- Nothing carries over from one month to the next.
- A reservation is made at the daytime price, so a lesson at night gets more bytes from it.
- A lesson's session counts as browsing before the lesson starts, after it ends or is canceled, and
  once its reservation is empty. It isn't cut off.
- A lesson lasts up to 24 hours, lies within one month, and starts on a whole second at most 366
  days ahead. It may have begun already. Its name is free again once it ends.
- A name is 1 to 32 lower-case letters, digits and hyphens.
- A school can hold 500 bookings in a month, and 256 calls of each kind at once. It also gets
  `ERR busy` once its own connections of that kind and the shared ones are all in use.
- Three quarters of the machine's connections are for the schools and both ends of their sessions,
  an eighth for answers that are waiting, and an eighth for signing in.
- About a quarter of the places for waiting answers are divided evenly among the plan's remote
  parties, with at least one each if there are enough to go round. The rest are shared.
- An answer that would have to wait gets `ERR busy` if its party has 256 waiting, or if that party's
  own places and the shared ones are all in use. An answer whose call is waiting is never refused
  for either reason, and one that's waiting is never dropped to make room.
- A school's commands are answered one at a time, and at most 40 a second. Its calls don't wait for
  them.
- A call or an answer waits until it's paired or hangs up. Closing the sending side before the `OK`
  counts as hanging up.
- A remote party gets the call of the school that has the fewest sessions with it, and then the
  oldest.
- A transfer's size counts both directions. It's only for the forecast, and isn't enforced.
- A school's transfers share its bulk speed evenly, and never go past the day's allowance.
- A slowed or bulk session that hangs up frees its turn for whoever asks next. Those that are
  already waiting keep their times.
- A paused session is paused in both directions. One that's paused or slowed stops waiting as soon
  as its lesson, the night or a new day's allowance lets it, and within 5 seconds of anything else
  that does, such as a cancellation.
- If nights cost 0 percent, they carry traffic even for a school that has nothing left.
- A session is reset if an end reads nothing for a minute while bytes wait for it, if the disk stays
  full for a minute or two, or if the relay stops. TCP reports reading in large steps, so an end
  that reads only about 1 KB a second counts as reading nothing. A session may be silent for as long
  as it likes.
- Outside a session, a connection is closed after a minute of silence, a line that isn't a command,
  or a refused `HELLO`, `CALL` or `ANSWER`.
- `LEFT` rounds `spent` up to a whole byte and the others down. The accounts aren't rounded.
- An edited plan's shares apply at once, to this month and later ones. The relay refuses to start
  if a school has already spent or reserved more than its new share, so a school that has used the
  month can only be taken out in the next.
- The relay also refuses to start if a change of time zone would move a booked lesson, or part of
  one, into another month. The school can cancel it under the old zone, or it can be left to end.
