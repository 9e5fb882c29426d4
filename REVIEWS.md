# Reviews

## 2027-01-08, at 445ff74
I tried the built relay on real sockets, and scenes for what needs the clock moved: odd and extreme
arguments and plans, resets during a session and during pairing, slow and late readers, half-closed
and paused sessions, 396 extensions under a running stream, a kill and a restart, a second relay on
the same data, data from two older builds, dawn during a transfer, 120 schools with a year of
courses each, and floods of commands and calls. I found one bug. Charges came out exact wherever I
compared them, and I found nothing wrong with `EXTEND`.

### Bug: transfers don't share the bulk speed evenly, so one misses the time that it was given
**Input.** A plan with the example's cap, shares and speeds, 35 seconds before the night ends.
Arviat opens two transfers, and each end sends and reads as fast as it can:
1. `CALL bulk library 15000000`. The library sends all 15 MB.
2. `CALL bulk library 40000000`. Each end sends 20 MB, as in a two-way sync.

**The right answer.** NOTES.md says that a school's transfers share its bulk speed evenly, and that
a transfer's size counts both directions. So each gets 500,000 bytes a second, and the first ends
after 30 seconds, before dawn. `TRANSFERS` gave that time too, and all that README.md says it
supposes was true.

**What it did.** At dawn the first had carried 13,613,056 bytes and the second 21,438,464. The first
was paused until the next night, 16 hours after the time that the school was given. In a run with no
dawn in the way, it got about a third of the speed, and took 44 seconds in place of 30.

One-way transfers are often uneven too, by an amount that varies from run to run. In 30 seconds,
five identical downloads got 6.5, 6.5, 6.5, 6.5 and 4.1 MB. Of two whose servers wrote 1,400 bytes
and 10 MB at a time, both without a pause, the first got 11.6 MB and the second 18.5.

### For the owner to decide
I saw each of these. They're documented or arguable, but could hurt a user.
- **One `EXTEND` can take the rest of the month.** With 1 GB booked and 1 GB added,
  `EXTEND math 0 123000000000` left Arviat `free=0 today=0` on March 1. Whatever the lesson then
  uses is gone, though rule 5 says that no day uses up the days after it. The ticket's case 6 asks
  for this, and `BOOK` allows it too. Should rule 5 say that lessons are exempt?
- **A repeated `EXTEND` counts twice.** Sending `EXTEND math 15 500000000`, hanging up and sending
  it again gave 80 minutes and 2 GB. Only canceling the lesson takes that back before it ends.
- **A call that's left from an earlier lesson gets the teacher.** A classroom called Monday's `math`
  and was never answered. On Tuesday `math` was booked anew and another room called it.
  `ANSWER arviat math` got Monday's call, whose bytes didn't come from Tuesday's reservation, and
  Tuesday's class went on waiting.
- **A clock that's briefly ahead deletes bookings.** With the ticket's ten-meeting course booked on
  March 1, the clock went to March 20, one byte was browsed, and the clock was put right. Six
  meetings were gone for good.
- **A clock that's set back a month can pass the cap,** as README.md says. After the weights were
  swapped in April, both schools had 375 GB free in March, under a cap of 500.
- **Renaming a teacher in the plan strands their lessons.** The relay starts without a warning, and
  the lessons stay listed and reserved, but `CALL lesson` gets `ERR missing`.
- **A caller that has hung up can still be paired,** if it sent a lot before its `OK` (150 KB did
  it, and 70 KB didn't). The answerer got 64 KiB and then a reset.
- **A reader at 2 KB a second was reset** after 86 seconds, where NOTES.md says about 1 KB. One at
  4 KB a second wasn't.
- **Other schools' commands can delay a lesson.** With 24 schools asking for `TRANSFERS` without a
  pause, its worst delay rose from 3 ms to 184. It still carried over 20 MB a second in every flood.

### What's called proved
In a copy, I made these slips, and the claims of each function that I changed were still proved.
The committed code has none of them. README.md now calls those parts only tested.
- `commands.run` catches a course's refusal inside the change, so the earlier months are saved.
- `commands.call_to` gives the session a booking without its course, so no meeting pays for it.
- `meter.pay` returns none after it has charged, so the bytes are neither sent nor refunded.
- `meter.save_once` edits a copy of the state, so no charge is saved. The compiler warns of that.

## 2027-01-08, at 7f1db50
I looked where the review above didn't, with the built relay on real sockets: pauses of up to 15
minutes across a real nightfall and dawn, sessions whose bytes look like HTTP, TLS or the relay's
own commands, Nunavut's other time zones, odd tokens, a stranger who fills the machine, data files
that were cut, corrupted, linked or replaced while in use, a disk that refuses writes for a while,
kills and shutdowns under load, and one school's busy sessions beside another's lesson. I found one
new bug. The one above is still open.

### Bug: a paused transfer is lost after 7 minutes, if its receiver has finished sending
**Input.** The example plan, on Linux, by day. Both ends finish as README.md says to: each shuts
down its sending side, reads to the end, and only then closes.
1. Arviat sends `CALL bulk library 1000000`, and the library answers.
2. The library has nothing to send, so it shuts down its sending side and reads.
3. Arviat sends its 1 MB, shuts down its sending side, reads to the end, and closes.

**The right answer.** The library gets the 1 MB when the night begins, and `TRANSFERS` did say
22:00:01. SPEC.md says that bulk is paused until night. NOTES.md says that a paused session is paused
in both directions, and none of its reasons for a reset applies.

**What it did.** Arviat read a clean end at once, so to the school the upload had worked. After 407
seconds the library was reset, with none of the bytes. The transfer left `TRANSFERS`, as a finished
one does, and nothing was logged. So the school is never told that its file didn't arrive.

Downloads are lost in the same way, if the classroom shuts down its sending side first:
- Those of 300 KB, 1 MB and 2 MB that were opened by day were all reset after 405 seconds. Those of
  20 KB, 100 KB and 20 MB arrived that night. So did all six sizes when the classroom kept its
  sending side open.
- A 20 MB download had 1 MB left at dawn, and was told that it would end at 22:00:02. It was reset 7
  minutes later, with 18.9 MB paid for. The same happened when the day's allowance ran out with 1 MB
  left. So a large transfer is lost too, if a pause comes near its end.

### For the owner to decide
I saw each of these. They're documented or arguable, but could hurt a user.
- **A school that's past its allowance can still slow another's lesson.** Iqaluit had 495 meetings
  booked that month, and 256 slowed sessions that each sent 10 bytes five times a second, both ways.
  That's just 25 KB a second, but it took a whole core and wrote 50 MB a second to disk. Arviat's
  lesson fell from 81 MB a second to 0.44, and its worst delay rose from 3 ms to 531. With those
  sessions at full speed, within Iqaluit's allowance, it fell to 0.09. A school's own browsing slows
  its lesson too. With no bookings, the small messages did little harm. The owner has settled that
  the schools share the disk, but is this much within rules 1 and 4?
- **A sender that closes without reading to the end loses a paused transfer,** however small. One of
  20 KB was reset after 105 seconds. README.md says not to close that way, but many programs do.
- **Booking a later lesson can stop today's browsing at once.** Arviat had used 0.9 MB of the day's
  1 MB, and booked 7 MB of its 16 MB share for three weeks later. Its browsing was paused without
  being slowed first, though 8.1 MB was free.
- **Making today a holiday forgets what today has used.** After Arviat had used one and a half
  allowances, I added the date to the plan and restarted, as for a blizzard. It then used nearly as
  much again. The month's total was still right.
- **A classroom that has gone can stay in `TRANSFERS`.** It shut down its sending side and then
  reset, while the library stayed silent. Two minutes later it was still given a finishing time.
- **A data file that's cut short after a crash isn't refused.** With the file cut to a quarter, the
  relay logged the torn line and started without 41 of 51 bookings, or any charges. After a clean
  stop, the same cut gets exit code 4.
- **A token with a space in it is accepted at the start,** but its owner's `HELLO` gets
  `ERR unknown`.
