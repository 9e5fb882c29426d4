# Make the Month Last

A TCP relay that paces Arctic schools' sessions against a monthly satellite allowance. Classrooms
and remote parties (distant teachers and content servers) dial in and are paired.

- The month's cap is divided among the schools by weight.
- A booked **lesson** has its bytes set aside, and gives back what it didn't use when it ends. A
  **course** books a term's lessons at once, under one name. A class that's running over can be
  **extended**.
- The rest of a school's share is spread evenly over the school days that remain. **Browsing** runs
  at full speed within the day's allowance. Past it, the school is slowed, and at one and a half
  times the allowance it's paused until the next school morning.
- **Bulk** transfers wait for the night, and use what the day left over.

## Running it
Build it with `stet build`, and then:

    export TOKENS=arviat:replace-with-random-1,teacher:replace-with-random-2,library:replace-with-random-3
    tmp/main --listen 127.0.0.1:7000 --plan example-plan.json --data data

`TOKENS` has a `name:token` pair for each school or remote party that may connect. Make each token
from 16 random bytes. The relay doesn't encrypt, so run it over a private network or a tunnel.

In the plan, `cap_bytes` is for a calendar month at the daytime price, and a byte at night counts as
`percent` of one. School days are Monday to Friday, apart from `holidays`. Both speeds are for each
school. To change the plan or the tokens, restart the relay. Before you rename or remove a remote
party, have the schools cancel their lessons with it, or the relay will refuse to start.

Restart the relay too if the clock is set back into an earlier month. Traffic goes on, with that
month's accounts. But if the plan has been edited since, some schools have their old shares there
and some their new ones, and together they can pass the cap. A restart gives them all the plan's
shares, or refuses the plan if a school has already used more than its new one.

Three more things to know:
- **A clock that's ahead can delete bookings.** Lessons that seem to have ended can be gone for
  good, even once the clock is put right.
- **Data that's cut short after a crash may go unnoticed.** The relay logs the torn line, and starts
  without the bookings and charges that came after it.
- **An end that reads only 2 KB a second may be reset,** as if it read nothing.

The machine's memory and file descriptors decide how many connections fit. Each school has some of
its own for commands and for each kind of session, and the rest are shared. The relay logs both
numbers as it starts. If the first is 0, a busy school can shut out the others, so raise the relay's
limits until it isn't.

An eighth of the connections are for answers that are waiting for a call. Each remote party is sure
of some of those, and the rest are shared. The relay logs these two numbers as well. If the first is
0, other parties can take every place, and a teacher who dials before the class gets `ERR busy`
until the class has called. Then raise the relay's limits on file descriptors (`ulimit -n`) and
memory, or take unused remote parties out of the plan, and restart it. With four remote parties,
1,024 descriptors make each sure of 5, and 4,096 let one have the full 256 waiting.

## The protocol
A request is a line of words. The reply is `OK …` or `ERR word` (src/rejection.stet explains each
word), and a listing is `OK n` and then n lines. `ERR down` means that a change may not have been
saved. Everyone begins with `HELLO token`.

| A school sends | And gets |
|-|-|
| `LEFT` | `OK month= share= spent= reserved= free= today= later_days=`, in bytes at the daytime price |
| `BOOK lesson teacher start minutes bytes` | `OK`. It names the lesson, and `start` is like `2027-03-02T09:00:00-05:00` |
| `COURSE lesson teacher first last days time minutes bytes` | `OK n`, the number of meetings booked |
| `EXTEND lesson minutes bytes` | `OK`. The lesson that's on ends that much later, and has that many more bytes |
| `CANCEL lesson` | `OK`. For a course, it cancels every meeting that's left |
| `CANCEL lesson date` | `OK`. It cancels just the one that starts on that local date |
| `LESSONS` | a listing of `lesson teacher start minutes bytes-left` |
| `TRANSFERS` | a listing of `session remote carried size finish` |
| `CALL lesson LESSON`, `CALL browsing REMOTE` or `CALL bulk REMOTE SIZE` | a session |

`COURSE math teacher 2027-03-01 2027-04-09 mon,fri 09:00 50 1000000000` books a meeting on each of
those weekdays from the first date to the last, at that time by the plan's clock, apart from
holidays and meetings that have ended. A time that occurs twice means the earlier. Each meeting is a
lesson under the course's name, with its own `bytes` in its own month. A refusal books nothing, and
is the first that applies of `bad` (also for a time that the clock skips), `missing`, `empty`,
`far`, `split` and `exists`, and then `ERR many 2027-04` or `ERR funds 2027-04` for the earliest
month that can't hold its meetings. A classroom may stay connected all week. Whichever meeting is on
pays for its session, which otherwise counts as browsing.

`EXTEND math 15 500000000` applies to the lesson of that name that's on now. For a course that's
just the meeting that's on, or the earlier of two. The minutes are 0 to 1440, and either number may
be 0, but not both. The bytes are set aside at the daytime price, and a session that's open goes on
without calling again. A refusal changes nothing, and is the first that applies of `bad` (an
argument), `missing` (no such lesson is on), `bad` (it would last over 1440 minutes in all), `funds`
and `split` (it would run into the next month). Each `EXTEND` adds more, so after `ERR down` or a
lost reply, look at `LESSONS` before you send it again.

A call waits until it's answered. If its lesson ends or is canceled first, or its course has no
meeting left, it gets `ERR missing` and is closed.

A transfer's `finish` is a time, or `unanswered`, `distant` (over 90 days off) or `unknown` (it has
reached its size). It supposes that the school does no more browsing, that lessons use all that
they've reserved, and that only the transfers that are answered and under their size go on.

| A remote party sends | And gets |
|-|-|
| `ANSWER` | a session with any one call that's made to it |
| `ANSWER school lesson` | a session with that school's `CALL lesson` of that name, and no other |
| `LESSONS` | a listing of `school lesson start minutes`, and the connection closes |

A lesson that's named must be booked with that party and not have ended, or the reply is
`ERR missing`. A course needs a meeting left. An answer waits for its call, or gets `ERR busy` if
there's no room for it to wait. A content server should always keep a spare connection waiting.

The listing has every meeting and single lesson that's booked with that party and hasn't ended, in
order of start, school and name. A party is sent one at a time, so ask again after `ERR busy`.

Once two ends are paired, both get `OK session school remote kind [lesson]`, and all that follows is
passed through untouched. To finish, shut down your sending side and read to the end before you
close. A session that's cut short is reset, so a part can't be taken for the whole.

### Finishing during a pause
A system keeps a closed socket's unsent bytes for only a few minutes. So while a session is held
back, the relay reads ahead of it, and keeps those bytes in memory until they may move. A sender may
then finish, or just close, and its stream still arrives whole. There are limits:
- A one-way transfer that gave its true size is kept however large it is, unless the two systems'
  socket buffers hold over 24 MiB of it. It's read ahead once it has 32 MiB or less left, and until
  then its sender can't finish.
- Any other stream is kept if it has 8 MiB or less left. That's browsing, a transfer that gave the
  wrong size, and a two-way one that has over 32 MiB left in all.
- Each school has an even part of an eighth of the relay's memory for this, which is logged at the
  start, and those other streams can have a quarter of that. A stream that doesn't fit is sure to be
  kept only if it has 64 KiB or less left.
- Nothing is kept across a restart.

**This way of finishing is always safe:** the sender keeps its connection open until the receiver
says that it has everything. In a one-way transfer, the receiver says so by shutting down its own
sending side, or closing, only after it has read to the end. The sender shuts down its sending side,
reads to that end, and then closes. If both ends send, each has to say so in its own protocol. Until
then, a clean end means only that the other end has finished sending.

The relay logs each transfer that it resets, as `transfer 7 of arviat was cut short after 19000000
bytes`. It can't if it's killed.

### An example
With the relay above running, in bash:

    exec 3<>/dev/tcp/127.0.0.1/7000 4<>/dev/tcp/127.0.0.1/7000
    printf 'HELLO replace-with-random-3\nANSWER\nA page from the library\n' >&3
    printf 'HELLO replace-with-random-1\nLEFT\nCALL browsing library\n' >&4
    head -n 4 <&4

## What's proved
The proofs are about calls that return. They take the libraries' word for the store, the shared
tables and how much a socket's write sent, and they take the calendar's word for the hour.

Three things that many of these rules rest on are only tested:
- **Saving.** The rules are proved of the accounts as they're edited. That each edit reaches the
  disk, before the reply or the bytes are sent, is only tested.
- **Finding the lesson.** A command is proved to act on a lesson of the name that was given. That
  it finds the right one, and that `CALL lesson` ties the session to that booking, are only tested.
- **Requests and replies.** Reading a request, accepting every valid one, choosing the refusal, and
  what `LEFT`, `TRANSFERS` and a school's `LESSONS` show, are only tested.

**The cap**
- The plan's shares add up to no more than the cap, and what a school has spent and reserved never
  passes its share.
- However the plan is edited, this month and later ones fit the cap. The relay gives their accounts
  the plan's shares before it serves anyone, forgets no spending or reservation in doing so, and
  changes no share afterward. An earlier month isn't covered, should the clock be set back into it.
- Spending the day's allowance leaves as much again for every later school day, and going over takes
  at most half a day's worth from them. Lessons aren't held to that: booking or extending one can
  take all that the school has free.
- Bulk is never paid for by day.

**Reservations**
- A booking sets all its bytes aside, and a course that's accepted does so for every meeting.
  Working out when the meetings are, and that a refused course books nothing, are only tested.
- A reservation pays only for its own lesson's or course's session, while the lesson is on, and
  always does if it covers a byte. If two of a course's meetings are on, it's the earlier that
  always does. That a later course is never mistaken for an earlier one is only tested.
- When a lesson ends or is canceled, what it didn't use is free again. A course that's canceled has
  no meeting left in any month.
- Booking, extending and canceling change no other lesson or course, and no other school's account.
- An extension gives one lesson both the minutes and the bytes, or else changes nothing. It leaves a
  course's other meetings alone. The lesson was on, still lasts a day at most, still pays for the
  same sessions, and never has two reservations.
- A lesson begins and ends in the month that holds its reservation, when it's booked or extended
  and each time that the relay starts.
- The relay starts only if every lesson that hasn't ended is booked with a party in the plan.

**Charges**
- A session's bytes are sent on in order, with none repeated or skipped. The relay ends a stream
  cleanly only once its sender has, and nothing that was read ahead is left. That reading ahead
  starts at the right byte, and that it saves a paused stream from being lost, are only tested.
- Apart from the greeting, every byte is charged to the caller's school before it's sent.
- A charge is exactly its bytes times the rate at that moment. No write begins after the hour that
  it was priced in, or after the lesson that paid for it has ended. Stopping one that's under way is
  only tested.
- If a write is cut short or comes too late, a refund is asked for just the bytes that weren't sent.
  It gives exactly their cost back to the reservation or the day's allowance that paid, even if the
  lesson has been extended since.
- Each attempt to send makes one charge at most, and a save is only tried again if it had no effect.
  That no charge is left with neither a write nor a refund is only tested.
- Nothing changes an account but these charges and refunds, the school's own commands, and taking up
  the plan's shares at the start.

**Waiting**
- A charge changes no other school's account. Whether a school's traffic goes, waits or is slowed
  depends on no other school's account. The schools still share the relay's processor and its disk.
  That lessons go first there, and how fast they then run, are only tested.
- A lesson or browsing is never paused or slowed while a reservation or the day's allowance covers
  it. A session that's held back plans to check again within 5 seconds, or as its lesson or the next
  minute starts, if that's sooner. That a course's meetings start on the minute is only tested.
  Browsing does queue behind its school's other browsing to be charged, which isn't counted here.
- Slowed traffic and bulk each keep to the plan's speed by taking turns, in a queue that's their
  school's own. A turn lasts as long as its bytes take at that speed, and overlaps no other. Its
  bytes aren't sent before it.
- Each turn counts against its session, in whichever direction, and the next goes to a waiting
  session with the lowest count. That this gives shares within 5% of each other, and that the next
  in line is woken in time, are only tested.
- A session that stops waiting gives up a place in line. That it's the right one is only tested.

**Pairing**
- An end has one partner at most, and keeps it until it leaves. One of the two made the call, the
  other is the party that was called, and each is given the other's socket.
- An answer that names a class is paired only with that school's call, to that party, for a lesson
  of that name. Checking that the class is booked with that party is only tested.
- A lesson's call is paired only if, at that moment, the lesson that it was made for is saved and
  hasn't ended, or its course has a meeting left. That it's otherwise refused within 5 seconds is
  only tested.
- Each command, call and answer is made in the name of whoever signed in. Checking the token is only
  tested.
- The lessons that are picked for a timetable are all booked with the party that signed in. That
  none is left out, and their order, are only tested.

**Connections**
- A school's sessions are given no more room for reading ahead than its part, and take none from
  another school. That they keep to their room is only tested.
- An answer is left waiting only if there's a place for it. It's never refused while its party has
  one of its own free, or if a call was found for it, and nobody is dropped to make room. Counting
  the answers that are waiting, and finding the call, are only tested.
- The schools' places, with both ends of a session in each, and the places for waiting answers add
  up to at most seven eighths of the connections. Each remote party has a place of its own if there
  are eight connections for each party. That it's the machine's real number that is divided, that a
  school keeps to its places, and that everyone can then sign in, are only tested.

## What's only tested
Besides what's named above: the calendar (local time, school days and when an hour ends), reading
the plan, dividing the cap in proportion to the weights, the limits on calls, commands and
timetables, that a call and an answer that are due to be paired are, and in which order, that a
school gets its overdraft before it's paused, and the finishing times. So is what the sockets, the
timers and the disk really do: that a session sleeps only as long as it planned to, that one that's
cut short is reset, and that a crash loses no charge and leaves no course or extension half made.

## What's checked at run time
An account that's read from disk is within its share. A refund is for no more than was charged, and
leaves no total below zero. One that broke that would be a bug, and wouldn't be saved.

A crash or a failing disk can leave up to 64 KiB in each direction of a session charged but not
carried. NOTES.md has that choice and the other readings of the spec.
