# Notes

## Open questions
None.

## Rules that always hold
1. Bytes reserved for our lesson are spent by that lesson alone, and while it's on and has them,
   our other traffic never holds back its session.
2. What our lesson didn't use comes back to us when it ends or is canceled.
3. Every byte is charged once, at the rate in force when it was carried.
4. While we stay within our share, nothing that another school uses slows us.
5. The month lasts: the schools never pass the cap, and no day uses up the school days after it.
   Lessons are exempt from the second part: booking or extending one can take all that's free.
6. Bulk transfers move only at night.
7. Our session is paired only with the party we called, and its bytes arrive whole and in order, or
   else the connection is reset.
8. Connections that other parties keep waiting never keep our booked lesson from connecting.
9. When I name the class that I'm answering, I get that class's call to me, or none.
10. Our course is booked whole or not at all, even across months or in a crash, and the same goes
    for canceling it.
11. A meeting's bytes are spent only by our course's sessions, during that meeting.
12. A teacher sees no lesson that's booked with someone else.
13. When we extend a lesson, we get both the minutes and the bytes that we asked for, or neither.
14. Extending one lesson changes no other, not even our course's other meetings.
15. A teacher never gets a call for a lesson that's over.
16. Browsing, ours or another school's, never spoils our lesson.
17. A pause delays our transfer, and doesn't lose it. README.md has the limits.

## Other rules
The owner has settled these:
- Shares are fixed by weight, and one that's unused isn't lent. A lesson comes from its own school's
  share, and what it doesn't use goes back there.
- Overuse is going past the day's allowance. That school is slowed, and borrows from its own later
  days.
- A byte is carried when it's handed to the other end's connection, though the system's buffers lie
  beyond that. Both directions count, and the relay's own commands and replies don't.
- A crash may overcharge by the piece under way, which is up to 64 KiB in each direction of a
  session. It never undercharges.
- The schools share the disk, so one's busy sessions can delay the saving of another's charges.
- Where a lesson runs at 80 MB a second alone, it keeps at least 2 beside one school's browsing, and
  is delayed by 100 ms at most. The browsing may give way to it.
- Calls and reconnections aren't paced.
- Session numbers come from one counter, for all schools.
- An end that reads only 2 KB a second or less may be reset as if it read nothing, since TCP reports
  reading in large steps.
- Traffic goes on when the clock is set back into an earlier month, with that month's accounts,
  since stopping lessons is worse.
- A machine has room for one party's 256 waiting answers when they fit beside all the schools'
  places, used or not.
- Connections that are only passing through, because they haven't sent their request yet or have had
  their last reply, aren't limited. Enough of them can fill the machine for a few seconds.
- The relay starts even if the schools have no connections of their own. Against other schools'
  calls, rule 8 holds only for as many lessons at once as a school has places of its own.
- If two of a course's meetings are on and the earlier is empty, the session counts as browsing
  while the day's allowance lasts. Then the later meeting pays, because of rule 1.
- A course that's canceled and booked again is a different one, so a session that's still open has
  to call again to use it. A single lesson that's booked again with the same name, teacher, start
  and length is taken for the same one. For a lesson that was extended, that's the length in its
  `BOOK`.
- A lesson can't be extended into the next month. That's `ERR split`, after `EXTEND`'s other
  refusals.
- Booking a later lesson can pause today's browsing at once, and making today a holiday forgets what
  today has used.
- A caller that sent a lot before its `OK` can be paired after it has hung up, and a classroom that
  shut down its sending side before it went can stay in `TRANSFERS` while the other end is silent.

The rest:
- A day's allowance runs from one school morning, when the night ends, to the next, so Friday's also
  covers the weekend. The time before a month's first school morning counts as one more day.
- Nothing carries over from one month to the next.
- A reservation is made at the daytime price, so a lesson at night gets more bytes from it.
- A lesson's session counts as browsing before the lesson starts, after it ends or is canceled, and
  once its reservation is empty. It isn't cut off.
- A lesson lasts up to 24 hours, lies within one month, and starts on a whole second at most 366
  days ahead. It may have begun already. Its name is free again once it ends.
- An extended lesson is still the same lesson. Its sessions, and calls that are waiting, get the new
  minutes and bytes without calling again. Booking it anew doesn't bring an extension back.
- Each of a course's meetings is a lesson. The course's name is taken, and can be called and
  answered, until the last of them ends or is canceled.
- A course's session is paid for by whichever of its meetings is on, or the earlier of two, and
  otherwise counts as browsing. It never uses a later booking that takes the name.
- If a slow reader is still taking a piece when a meeting starts, the meeting pays for the rest.
  When a single lesson starts, or an empty lesson is given more bytes, that piece of up to 64 KiB
  goes on counting as browsing.
- A time that the clock skips is `ERR bad` however far ahead it is, but not on a holiday, or if the
  meeting would have ended even had the clock not changed.
- A course is refused for the earliest month that lacks either places or bytes. If that month lacks
  both, the reply is `ERR many`.
- Meetings keep the moments that they were booked for when the plan is edited. `CANCEL lesson date`
  goes by the date that `LESSONS` shows, and takes the earlier if a new zone puts two on one date.
- A name is 1 to 32 lower-case letters, digits and hyphens.
- A school can hold 500 bookings in a month, and 256 calls of each kind at once. It also gets
  `ERR busy` once its own connections of that kind and the shared ones are all in use.
- Three quarters of the machine's connections are for the schools and both ends of their sessions,
  an eighth for answers that are waiting, and an eighth for signing in. Timetables that are being
  prepared or sent can take a quarter of that last eighth.
- About a quarter of the places for waiting answers are divided evenly among the plan's remote
  parties, with at least one each if there are enough to go round. The rest are shared.
- An answer that would have to wait gets `ERR busy` if its party has 256 waiting, or if that party's
  own places and the shared ones are all in use. An answer whose call is waiting is never refused
  for either reason, and one that's waiting is never dropped to make room.
- A school's commands are answered one at a time, and at most 40 a second. Its calls don't wait for
  them.
- Timetables are prepared one at a time, and at most 40 a second. A remote party's `LESSONS` gets
  `ERR busy` while its last one is still being prepared or sent, or if the timetables' connections
  are all in use.
- A call or an answer waits until it's paired or hangs up. Closing the sending side before the `OK`
  counts as hanging up.
- A call that's still waiting when its lesson ends or is canceled gets `ERR missing` within 5
  seconds, and is closed. For a course, that's when no meeting is left. No answer gets it in the
  meantime. If the lesson is booked again at once in the same words, the call may stay.
- A plain `ANSWER` gets the call of the school that has the fewest sessions with that remote party,
  and then the oldest.
- `ANSWER school lesson` gets the oldest of that school's calls to this party for a lesson of that
  name. With none it waits, and counts toward the same limits as a plain one.
- That lesson must be booked with this party and not have ended, or the reply is `ERR missing`. It's
  checked only when the answer is sent, so an answer goes on waiting if its lesson ends or is
  canceled, and can get a later lesson of that name.
- A new call goes to the oldest waiting answer that names it, or else to the oldest plain one.
- Apart from lessons that are on and have bytes, a school's sessions of one kind queue to be
  charged, whether or not any lesson is on. From 2 to 33 are saved at once, and fewer the more
  bookings it has.
- A transfer's size counts both directions. It's only for the forecast, and isn't enforced.
- A school's transfers that always have bytes to send get equal shares of its bulk speed, counting
  both directions, to within 5% over 30 seconds. What one doesn't use goes to the others. They never
  go past the day's allowance.
- Slowed sessions share the slow speed in the same way, though in turns of a tenth of a second
  however many there are.
- When a slowed or bulk session hangs up, those that are waiting behind it move up.
- A paused session is paused in both directions. One that's paused or slowed stops waiting as soon
  as its lesson, the night or a new day's allowance lets it, and within 5 seconds of anything else
  that does, such as a cancellation or an extension.
- Reading ahead isn't carrying, so it isn't charged. Browsing and lessons are read ahead too, once a
  piece has waited for a second.
- Once the relay has read a stream to its clean end, a reset from its sender no longer cuts it
  short. But the session is still reset if it has bytes for an end that has gone.
- A transfer is cut short, and logged, if it was answered and ends before both directions have been
  carried to their clean ends. Its declared size doesn't matter.
- If nights cost 0 percent, they carry traffic even for a school that has nothing left.
- A session is reset if an end reads nothing for a minute while bytes wait for it, if the disk stays
  full for a minute or two, or if the relay stops. A session may be silent for as long as it likes.
- Outside a session, a connection is closed after a minute of silence, a line that isn't a command,
  a refused `HELLO`, `CALL` or `ANSWER`, or any reply to a remote party's `LESSONS`.
- `LEFT` rounds `spent` up to a whole byte and the others down. The accounts aren't rounded.
- An edited plan's shares apply at once, to this month and later ones. The relay refuses to start
  if a school has already spent or reserved more than its new share, so a school that has used the
  month can only be taken out in the next.
- The relay also refuses to start if a change of time zone would move a booked lesson, or part of
  one, into another month. The school can cancel it under the old zone, or it can be left to end.
- It refuses too if a lesson that hasn't ended, in any month, is booked with a party that isn't one
  of the plan's remotes. The message names one such lesson, with its school and party. The school
  can cancel it under the old plan, or it can be left to end.
