# Notes

## Open questions
Should the order of turns be changed, so that shares are even when very many transfers start
together? If just two or three are in line for an idle lane's first turn, they keep a head start of
up to a twentieth of a second of the lane's speed over those that come a moment later. Among 100
transfers that was 12% of a share over 30 seconds, where the rule below says 5%. `Line.serve` raises
the level as soon as a turn begins. To see it, give the hundred in src/even_shares.tests one more.
That test depends on the order in which tasks run, so an unrelated change can make it fail too.

## Rules that always hold
1. Bytes reserved for our lesson, or for a meeting of our course, are spent only by its own sessions
   while it's on. While it's on and has them, our other traffic never holds back its session.
2. What our lesson didn't use comes back to us when it ends or is canceled.
3. Every byte is charged once, at the rate in force when it was carried.
4. While we stay within our share, nothing that another school uses slows us.
5. The month lasts: the schools never pass the cap, and no day uses up the school days after it.
   Lessons are exempt from the second part: booking or extending one can take all that's free.
6. Bulk transfers move only at night.
7. Our session is paired only with the party we called, and its bytes arrive whole and in order, or
   else the connection is reset.
8. Connections that other parties keep waiting never keep our booked lesson from connecting. Against
   other schools' calls, that holds for as many lessons at once as we have places of our own.
9. When I name the class that I'm answering, I get that class's call to me, or none.
10. Our course is booked whole or not at all, even across months or in a crash, and the same goes
    for canceling it.
11. A teacher sees no lesson that's booked with someone else.
12. When we extend a lesson, we get both the minutes and the bytes that we asked for, or neither.
    No other lesson changes, not even our course's other meetings.
13. A teacher never gets a call for a lesson that's over.
14. Browsing, ours or another school's, never spoils our lesson. Where a lesson runs at 80 MB a
    second alone, it keeps at least 2 beside one school's browsing, and waits 100 ms at most.
15. A pause delays our transfer, and doesn't lose it, within the limits that README.md gives. The
    owner accepts those.

## Other rules
These are the ones that neither SPEC.md nor README.md gives.

### Allowances and charges
- A share that's unused isn't lent to another school, and doesn't carry over to the next month.
  Overuse is going past the day's allowance, and borrows from the school's own later days.
- A day's allowance runs from one school morning, when the night ends, to the next, so Friday's also
  covers the weekend. The time before a month's first school morning counts as one more day.
- Booking a later lesson can pause today's browsing at once, and making today a holiday forgets what
  today has used.
- A byte is carried when it's handed to the other end's connection, though the system's buffers lie
  beyond that. Both directions count. Reading ahead doesn't, nor do the commands and replies.
- If nights cost 0 percent, they carry traffic even for a school that has nothing left.
- `LEFT` rounds `spent` up to a whole byte and the others down. The accounts aren't rounded.

### Lessons and courses
- A name is 1 to 32 lower-case letters, digits and hyphens.
- A lesson starts on a whole second, and may have begun already when it's booked.
- A reservation is made at the daytime price, so a lesson at night gets more bytes from it.
- A lesson's name is taken, and can be called and answered, until it ends or is canceled. A course's
  is until that has happened to all its meetings.
- A lesson's session counts as browsing whenever the lesson isn't on or its reservation is empty. It
  isn't cut off. If two of a course's meetings are on, the earlier pays. Once that's empty the
  session counts as browsing while the day's allowance lasts, and then the later meeting pays.
- A session or a waiting call stays with its lesson through any extension, and never uses a later
  booking that takes the name. The exception is a single lesson that's booked again with the same
  name, teacher, start and length as in its first `BOOK`. That's taken for the same one, without its
  extensions. A course that's booked again is always a different one.
- If a slow reader is still taking a piece when a meeting starts, the meeting pays for the rest.
  When a single lesson starts, or an empty lesson is given more bytes, that piece of up to 64 KiB
  goes on counting as browsing.
- A time that the clock skips is `ERR bad` however far ahead it is, but not on a holiday, or if the
  meeting would have ended even had the clock not changed. A month that lacks both the places and
  the bytes for a course's meetings is `ERR many`.

### Calls and answers
- A call or an answer waits until it's paired or hangs up, and closing the sending side before the
  `OK` counts as hanging up. A caller that sent a lot before its `OK` can be paired after that.
- A waiting call is refused within 5 seconds once its lesson is over, though it may stay if the same
  lesson is booked again at once. An answer's lesson is checked only when the answer is sent, so the
  answer goes on waiting, and can get a later lesson of that name.
- A plain `ANSWER` gets the call of the school that has the fewest sessions with that remote party,
  and then the oldest. One that names a class gets that class's oldest call. A new call goes to the
  oldest waiting answer that names it, or else to the oldest plain one.

### Connections
- Three quarters of the machine's connections are for the schools and both ends of their sessions,
  used or not. Besides the eighth for waiting answers, an eighth is for signing in, and timetables
  can take a quarter of that. Connections that haven't sent their request yet, or have had their
  last reply, aren't limited, so enough of them can fill the machine for a few seconds.
- A school can have 256 calls of each kind at once. It also gets `ERR busy` once its own connections
  of that kind and the shared ones are all in use.
- A remote party can have 256 answers waiting, whether or not they name a class, while its own
  places or the shared ones last. About a quarter of the places are divided evenly among the
  parties, with at least one each if there are enough to go round.
- A school's commands are answered one at a time, and at most 40 a second. Its calls don't wait for
  them. All the parties' timetables together go at that pace too, and one gets `ERR busy` if their
  connections are all in use.
- Outside a session, a connection is closed after a minute of silence, a line that isn't a command,
  a refused `HELLO`, `CALL` or `ANSWER`, or any reply to a remote party's `LESSONS`. Silence and a
  line that's too long get no reply.
- A session may be silent for as long as it likes. It's reset if an end reads nothing for a minute
  while bytes wait for it, if the disk stays full for a minute or two, or if the relay stops.

### Speeds and pauses
- Apart from lessons that are on and have bytes, a school's sessions of one kind queue to be
  charged, whether or not any lesson is on. From 2 to 33 are saved at once, and fewer the more
  bookings it has. The owner accepts what that costs heavy browsing.
- A school's transfers that always have bytes to send get equal shares of its bulk speed, counting
  both directions, to within 5% over 30 seconds. Its slowed sessions share the slow speed in the
  same way, though in turns of a tenth of a second however many there are. What one doesn't use, or
  leaves by hanging up, goes to the others.
- A paused session is paused in both directions. One that's paused or slowed stops waiting as soon
  as its lesson, the night or a new day's allowance lets it, and within 5 seconds of anything else
  that does, such as a cancellation or an extension.
- Browsing and lessons are read ahead once a piece has waited for a second. When a stream has been
  read to its clean end, a reset from its sender no longer cuts it short. But the session is still
  reset if it has bytes for an end that has gone.

### Transfers
- A transfer's size counts both directions, and isn't enforced. The transfer is logged as cut short
  if it was answered, and ends before both directions have been carried to their clean ends.
- A classroom that shut down its sending side before it went can stay in `TRANSFERS` while the other
  end is silent.

### Editing the plan
- The relay refuses to start if a school has already spent or reserved more than its new share, in
  this month or a later one. So a school that has used the month can only be taken out in the next.
- It also refuses if a lesson that hasn't ended would be moved, even partly, into another month by a
  new time zone, or would lose its remote party. The message names one such lesson and its school,
  and any missing party. The school can cancel it under the old plan, or it can be left to end.
- Lessons keep the moments that they were booked for. `CANCEL lesson date` goes by the date that
  `LESSONS` shows, and takes the earlier if a new zone puts two meetings on one date.
