# Make the Month Last

Schools in Nunavut share a satellite plan that has a monthly cap, and cheaper hours at night. This
TCP relay makes that allowance last the month, and keeps enough of it for the classes that are
taught from far away. Classrooms and remote parties (distant teachers and content servers) connect
to the relay. It pairs them in sessions, passes their bytes on, and charges those to the school.

- The month's cap is divided among the schools by weight.
- A booked **lesson** has its bytes set aside, and gives back what it didn't use when it ends. A
  **course** books a term's lessons at once, under one name. A class that's running over can be
  **extended**.
- The rest of a school's share is spread evenly over the school days that remain. **Browsing** runs
  at full speed within the day's allowance. Past it, the school is slowed, and at one and a half
  times the allowance it's paused until the next school morning.
- **Bulk** transfers wait for the night, and use what the day left over.

NOTES.md has the rules that always hold, and the finer points that this page leaves out.

## A first lesson
Build the relay with `stet build`, and start it from the project's folder:

```sh
export TOKENS=arviat:replace-with-random-1,teacher:replace-with-random-2,library:replace-with-random-3
tmp/main --listen 127.0.0.1:7000 --plan example-plan.json --data data
```

It logs its limits, and warns that it has no data or backup yet. Once it says `listening on
127.0.0.1:7000`, paste all of this into bash in another terminal:

```sh
exec 3<>/dev/tcp/127.0.0.1/7000 4<>/dev/tcp/127.0.0.1/7000 5<>/dev/tcp/127.0.0.1/7000

# Arviat's office books the current hour for math, and sets a million bytes aside for it.
echo 'HELLO replace-with-random-1' >&3
echo "BOOK math teacher $(date -u +%FT%H:00:00Z) 60 1000000" >&3
head -n 2 <&3

# The classroom calls its lesson. The teacher answers and speaks, and the classroom hears it.
printf 'HELLO replace-with-random-1\nCALL lesson math\n' >&4
printf 'HELLO replace-with-random-2\nANSWER arviat math\nGood morning, Arviat\n' >&5
head -n 3 <&4

# The office asks what's left, and everyone hangs up.
echo LEFT >&3
head -n 1 <&3
exec 3>&- 4>&- 5>&-
```

It prints this:

```text
OK school arviat
OK
OK school arviat
OK 1 arviat teacher lesson math
Good morning, Arviat
OK month=2027-01 share=125000000000 spent=21 reserved=999979 free=124999000000 today=7812437500 later_days=15
```

The teacher's 21 bytes came out of the lesson's reservation, so the rest of Arviat's share is still
free. `today` is what it may yet use of that today, and `later_days` counts the month's later school
days. Some parts vary:
- `month`, `today` and `later_days` depend on the date.
- From 22:00 to 06:00 in Iqaluit a byte costs a quarter as much, so you get `spent=6` and
  `reserved=999994`.
- The session's number is 2 if the teacher gets there first.

The lesson ends on the hour, so don't run this in an hour's last second. To run it afresh, stop the
relay with Ctrl-C, and remove the folder `data`.

## Running it
`TOKENS` has a `name:token` pair for each school or remote party that may connect. Make each token
from 16 random bytes. The relay doesn't encrypt, so run it over a private network or a tunnel.

In the plan, `cap_bytes` is for a calendar month at the daytime price, and a byte at night counts as
`percent` of one. School days are Monday to Friday, apart from `holidays`. Both speeds are for each
school. To change the plan or the tokens, restart the relay. Before you rename or remove a remote
party, have the schools cancel their lessons with it, or the relay will refuse to start.

Restart the relay too if the clock is set back into an earlier month. Traffic goes on, with that
month's accounts. But if the plan has been edited since, some schools have their old shares there
and some their new ones, and together they can pass the cap. A restart gives them all the plan's
shares, or refuses the plan if a school has already used more than its new one.

Four more things to know:
- **A crash or a failing disk can overcharge.** It can leave up to 64 KiB in each direction of a
  session charged but not carried.
- **A clock that's ahead can delete bookings.** Lessons that seem to have ended can be gone for
  good, even once the clock is put right.
- **Data that's cut short after a crash may go unnoticed.** The relay logs the torn line, and starts
  without the bookings and charges that came after it.
- **An end that reads only 2 KB a second may be reset,** as if it read nothing.

The machine's memory and file descriptors decide how many connections fit. Each school has some of
its own for commands and for each kind of session, and the rest are shared. The relay logs both
numbers as it starts. If the first is 0, a busy school can shut out the others, so raise the relay's
limits until it isn't.

An eighth of the connections are for answers that are waiting for a call. Each remote party is sure
of some of those, and the rest are shared. The relay logs these two numbers as well. If the first is
0, other parties can take every place, and a teacher who dials before the class gets `ERR busy`
until the class has called. Then raise the relay's limits on file descriptors (`ulimit -n`) and
memory, or take unused remote parties out of the plan, and restart it. With four remote parties,
1,024 descriptors make each sure of 5, and 4,096 let one have the full 256 waiting.

## The protocol
A request is a line of words, of up to 1,024 bytes. The reply is `OK …` or `ERR word`, and a listing
is `OK n` and then n lines. Everyone begins with `HELLO token`.

### Schools
| A school sends | And gets |
|-|-|
| `LEFT` | `OK month= share= spent= reserved= free= today= later_days=`, in bytes at the daytime price |
| `BOOK lesson teacher start minutes bytes` | `OK`. It names the lesson, and `start` is like `2027-03-02T09:00:00-05:00` |
| `COURSE lesson teacher first last days time minutes bytes` | `OK n`, the number of meetings booked |
| `EXTEND lesson minutes bytes` | `OK`. The lesson that's on ends that much later, and has that many more bytes |
| `CANCEL lesson` | `OK`. For a course, it cancels every meeting that's left |
| `CANCEL lesson date` | `OK`. It cancels just the one that starts on that local date |
| `LESSONS` | a listing of `lesson teacher start minutes bytes-left` |
| `TRANSFERS` | a listing of `session remote carried size finish` |
| `CALL lesson LESSON`, `CALL browsing REMOTE` or `CALL bulk REMOTE SIZE` | a session |

`COURSE math teacher 2027-03-01 2027-04-09 mon,fri 09:00 50 1000000000` books a meeting on each of
those weekdays from the first date to the last, at that time by the plan's clock, apart from
holidays and meetings that have ended. A time that occurs twice means the earlier. Each meeting is a
lesson under the course's name, with its own `bytes` in its own month. A refusal books nothing, and
is the first that applies of `bad` (also for a time that the clock skips), `missing`, `empty`,
`far`, `split` and `exists`, and then `ERR many 2027-04` or `ERR funds 2027-04` for the earliest
month that can't hold its meetings. A classroom may stay connected all week. Whichever meeting is on
pays for its session, which otherwise counts as browsing.

`EXTEND math 15 500000000` applies to the lesson of that name that's on now. For a course that's
just the meeting that's on, or the earlier of two. The minutes are 0 to 1440, and either number may
be 0, but not both. The bytes are set aside at the daytime price, and a session that's open goes on
without calling again. A refusal changes nothing, and is the first that applies of `bad` (an
argument), `missing` (no such lesson is on), `bad` (it would last over 1440 minutes in all), `funds`
and `split` (it would run into the next month). Each `EXTEND` adds more, so after `ERR down` or a
lost reply, look at `LESSONS` before you send it again.

A call waits until it's answered. If its lesson ends or is canceled first, or its course has no
meeting left, it gets `ERR missing` and is closed.

A transfer's `finish` is a time, or `unanswered`, `distant` (over 90 days off) or `unknown` (it has
reached its size). It supposes that the school does no more browsing, that lessons use all that
they've reserved, and that only the transfers that are answered and under their size go on.

### Remote parties
| A remote party sends | And gets |
|-|-|
| `ANSWER` | a session with any one call that's made to it |
| `ANSWER school lesson` | a session with that school's `CALL lesson` of that name, and no other |
| `LESSONS` | a listing of `school lesson start minutes`, and the connection closes |

A lesson that's named must be booked with that party and not have ended, or the reply is
`ERR missing`. A course needs a meeting left. An answer waits for its call, or gets `ERR busy` if
there's no room for it to wait. A content server should always keep a spare connection waiting.

The listing has every meeting and single lesson that's booked with that party and hasn't ended, in
order of start, school and name. A party is sent one at a time, so ask again after `ERR busy`.

### Refusals
| `ERR` | It means |
|-|-|
| `token` | The token is wrong. |
| `unknown` | The line isn't a request that you may send now, or has the wrong number of words. |
| `bad` | An argument is malformed or out of range, or the lesson would last over 1440 minutes. |
| `missing` | There's no such remote party, or you have no such lesson that hasn't ended. A lesson that's to be extended must also have begun. |
| `exists` | The school already has a lesson or a course of that name. |
| `past` | The lesson would be over already. |
| `empty` | The course would have no meetings. |
| `far` | The lesson, or one of the meetings, starts more than 366 days from now. |
| `split` | The lesson, or one of the meetings, would run into another month. |
| `many` | The school would have more than 500 lessons booked in that month. |
| `funds` | The school doesn't have that many bytes free in that month. |
| `busy` | There are too many connections, calls, waiting answers, timetables or wrong tokens at the moment. Try again later. |
| `down` | The change may not have been saved. Look at `LESSONS` to find out. |

### Sessions
Once two ends are paired, both get `OK session school remote kind [lesson]`, and all that follows is
passed through untouched. The sessions of all schools are numbered by one counter. To finish, shut
down your sending side and read to the end before you close. A session that's cut short is reset, so
a part can't be taken for the whole.

### Finishing during a pause
A system keeps a closed socket's unsent bytes for only a few minutes. So while a session is held
back, the relay reads ahead of it, and keeps those bytes in memory until they may move. A sender may
then finish, or just close, and its stream still arrives whole. There are limits:
- A one-way transfer that gave its true size is kept however large it is, unless the two systems'
  socket buffers hold over 24 MiB of it. It's read ahead once it has 32 MiB or less left, and until
  then its sender can't finish.
- Any other stream is kept if it has 8 MiB or less left. That's browsing, a transfer that gave the
  wrong size, and a two-way one that has over 32 MiB left in all.
- Each school has an even part of an eighth of the relay's memory for this, which is logged at the
  start, and those other streams can have a quarter of that. A stream that doesn't fit is sure to be
  kept only if it has 64 KiB or less left.
- Nothing is kept across a restart.

**This way of finishing is always safe:** the sender keeps its connection open until the receiver
says that it has everything. In a one-way transfer, the receiver says so by shutting down its own
sending side, or closing, only after it has read to the end. The sender shuts down its sending side,
reads to that end, and then closes. If both ends send, each has to say so in its own protocol. Until
then, a clean end means only that the other end has finished sending.

The relay logs each transfer that it resets, as `transfer 7 of arviat was cut short after 19000000
bytes`. It can't if it's killed.

## What's proved and what's only tested
What's **proved** holds for every input, and `stet prove` checks it. What's **only tested** has been
tried on some inputs, by `stet test --scripts`. Each subject below has a list of each.

The proofs are about calls that return. They take the libraries' word for the store, the shared
tables and how much a socket's write sent, and they take the calendar's word for the hour.

### What the other rules rest on
**Proved**
- What's proved below holds of the accounts as they're edited, before they're saved.
- A command acts on a lesson of the name that was given.
- Each command, call and answer is made in the name of whoever signed in.

**Only tested**
- Each edit reaches the disk before the reply or the bytes are sent. A crash loses no charge, and
  leaves no course or extension half made.
- A command finds the right lesson, and `CALL lesson` ties the session to that booking.
- Tokens are checked, requests are read correctly, every valid one is accepted, and the right
  refusal is chosen.
- `LEFT`, `TRANSFERS` and a school's `LESSONS` show the right things, including the finishing times.
- The plan is read correctly, and the calendar has the right local time, school days and end for
  each hour.

### The cap
**Proved**
- The plan's shares add up to no more than the cap, and what a school has spent and reserved never
  passes its share.
- However the plan is edited, this month and later ones fit the cap. The relay gives their accounts
  the plan's shares before it serves anyone, forgets no spending or reservation in doing so, and
  changes no share afterward. An earlier month isn't covered, should the clock be set back into it.
- Spending the day's allowance leaves as much again for every later school day, and going over takes
  at most half a day's worth from them. Lessons aren't held to that: booking or extending one can
  take all that the school has free.
- Bulk is never paid for by day.

**Only tested**
- The cap is divided in proportion to the weights.
- A school may go over its allowance by half before it's paused.

### Reservations
**Proved**
- A booking sets all its bytes aside, and a course that's accepted does so for every meeting.
- A reservation pays only for its own lesson's or course's session, while the lesson is on, and
  always does if it covers a byte. If two of a course's meetings are on, it's the earlier that
  always does.
- When a lesson ends or is canceled, what it didn't use is free again. A course that's canceled has
  no meeting left in any month.
- Booking, extending and canceling change no other lesson or course, and no other school's account.
- An extension gives one lesson both the minutes and the bytes, or else changes nothing. It leaves a
  course's other meetings alone. The lesson was on, still lasts a day at most, still pays for the
  same sessions, and never has two reservations.
- A lesson begins and ends in the month that holds its reservation, when it's booked or extended
  and each time that the relay starts.
- The relay starts only if every lesson that hasn't ended is booked with a party in the plan.

**Only tested**
- A course's meetings are on the right dates and at the right times.
- A course that's refused books nothing.
- A later course is never mistaken for an earlier one.

### Charges
**Proved**
- A session's bytes are sent on in order, with none repeated or skipped. The relay ends a stream
  cleanly only once its sender has, and nothing that was read ahead is left.
- Apart from the greeting, every byte is charged to the caller's school before it's sent.
- A charge is exactly its bytes times the rate at that moment. No write begins after the hour that
  it was priced in, or after the lesson that paid for it has ended.
- If a write is cut short or comes too late, a refund is asked for just the bytes that weren't sent.
  It gives exactly their cost back to the reservation or the day's allowance that paid, even if the
  lesson has been extended since.
- Each attempt to send makes one charge at most, and a save is only tried again if it had no effect.
- Nothing changes an account but these charges and refunds, the school's own commands, and taking up
  the plan's shares at the start.

**Only tested**
- Reading ahead starts at the right byte, and saves a paused stream from being lost.
- A write that's under way is stopped when its hour or its lesson ends.
- No charge is left with neither a write nor a refund.
- A session that's cut short is reset, and a transfer is then logged once, with what it carried.

### Waiting
**Proved**
- A charge changes no other school's account. Whether a school's traffic goes, waits or is slowed
  depends on no other school's account. The schools still share the relay's processor and its disk.
- A lesson or browsing is never paused or slowed while a reservation or the day's allowance covers
  it. That leaves out the queue in which a school's browsing waits to be charged.
- A session that's held back plans to check again within 5 seconds, or as its lesson or the next
  minute starts, if that's sooner.
- Slowed traffic and bulk each keep to the plan's speed by taking turns, in a line that's their
  school's own. A turn lasts as long as its bytes take at that speed, and overlaps no other. Its
  bytes aren't sent before it.
- Each turn counts against its session, in whichever direction, and the next goes to a waiting
  session with the lowest count.
- An end that stops waiting gives up just its own place in line. The others keep their order and
  their counts.

**Only tested**
- Lessons go first at the processor and the disk, and keep their speed beside other traffic.
- A session sleeps only as long as it planned to, and a course's meetings start on the minute.
- The next in line is woken in time.
- The turns give shares within 5% of each other. They may not when very many transfers start
  together, as the open question in NOTES.md explains.

### Pairing
**Proved**
- An end has one partner at most, and keeps it until it leaves. One of the two made the call, the
  other is the party that was called, and each is given the other's socket.
- An answer that names a class is paired only with that school's call, to that party, for a lesson
  of that name.
- A lesson's call is paired only if, at that moment, the lesson that it was made for is saved and
  hasn't ended, or its course has a meeting left.
- The lessons that are picked for a timetable are all booked with the party that signed in.

**Only tested**
- A call and an answer that are due to be paired are paired, and in the right order.
- An answer can name only a class that's booked with its party.
- A call whose lesson is over is refused within 5 seconds.
- A timetable leaves no lesson out, and is in order.

### Connections and memory
**Proved**
- A school's sessions are given no more memory for reading ahead than its part, and take none from
  another school.
- An answer is left waiting only if there's a place for it. It's never refused while its party has
  one of its own free, or if a call was found for it, and nobody is dropped to make room.
- The schools' places, with both ends of a session in each, and the places for waiting answers add
  up to at most seven eighths of the connections. Each remote party has a place of its own if there
  are eight connections for each party.

**Only tested**
- Sessions keep to the memory that they're given.
- The waiting answers are counted correctly, and an answer's call is found.
- It's the machine's real number of connections that is divided, a school keeps to its places, and
  everyone can then sign in.
- The limits on calls, commands and timetables are kept.

### What's checked at run time
An account that's read from disk is within its share. A refund is for no more than was charged, and
leaves no total below zero. One that broke that would be a bug, and wouldn't be saved.
