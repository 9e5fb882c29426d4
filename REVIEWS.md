# Reviews

## 2027-01-08, at 445ff74
I tried the built relay on real sockets, and scenes for what needs the clock moved: odd and extreme
arguments and plans, resets during a session and during pairing, slow and late readers, half-closed
and paused sessions, 396 extensions under a running stream, a kill and a restart, a second relay on
the same data, data from two older builds, dawn during a transfer, 120 schools with a year of
courses each, and floods of commands and calls. I found one bug. Charges came out exact wherever I
compared them, and I found nothing wrong with `EXTEND`.

### Bug: transfers don't share the bulk speed evenly, so one misses the time that it was given
**Input.** A plan with the example's cap, shares and speeds, 35 seconds before the night ends.
Arviat opens two transfers, and each end sends and reads as fast as it can:
1. `CALL bulk library 15000000`. The library sends all 15 MB.
2. `CALL bulk library 40000000`. Each end sends 20 MB, as in a two-way sync.

**The right answer.** NOTES.md says that a school's transfers share its bulk speed evenly, and that
a transfer's size counts both directions. So each gets 500,000 bytes a second, and the first ends
after 30 seconds, before dawn. `TRANSFERS` gave that time too, and all that README.md says it
supposes was true.

**What it did.** At dawn the first had carried 13,613,056 bytes and the second 21,438,464. The first
was paused until the next night, 16 hours after the time that the school was given. In a run with no
dawn in the way, it got about a third of the speed, and took 44 seconds in place of 30.

One-way transfers are often uneven too, by an amount that varies from run to run. In 30 seconds,
five identical downloads got 6.5, 6.5, 6.5, 6.5 and 4.1 MB. Of two whose servers wrote 1,400 bytes
and 10 MB at a time, both without a pause, the first got 11.6 MB and the second 18.5.

### For the owner to decide
I saw each of these. They're documented or arguable, but could hurt a user.
- **One `EXTEND` can take the rest of the month.** With 1 GB booked and 1 GB added,
  `EXTEND math 0 123000000000` left Arviat `free=0 today=0` on March 1. Whatever the lesson then
  uses is gone, though rule 5 says that no day uses up the days after it. The ticket's case 6 asks
  for this, and `BOOK` allows it too. Should rule 5 say that lessons are exempt?
- **A repeated `EXTEND` counts twice.** Sending `EXTEND math 15 500000000`, hanging up and sending
  it again gave 80 minutes and 2 GB. Only canceling the lesson takes that back before it ends.
- **A call that's left from an earlier lesson gets the teacher.** A classroom called Monday's `math`
  and was never answered. On Tuesday `math` was booked anew and another room called it.
  `ANSWER arviat math` got Monday's call, whose bytes didn't come from Tuesday's reservation, and
  Tuesday's class went on waiting.
- **A clock that's briefly ahead deletes bookings.** With the ticket's ten-meeting course booked on
  March 1, the clock went to March 20, one byte was browsed, and the clock was put right. Six
  meetings were gone for good.
- **A clock that's set back a month can pass the cap,** as README.md says. After the weights were
  swapped in April, both schools had 375 GB free in March, under a cap of 500.
- **Renaming a teacher in the plan strands their lessons.** The relay starts without a warning, and
  the lessons stay listed and reserved, but `CALL lesson` gets `ERR missing`.
- **A caller that has hung up can still be paired,** if it sent a lot before its `OK` (150 KB did
  it, and 70 KB didn't). The answerer got 64 KiB and then a reset.
- **A reader at 2 KB a second was reset** after 86 seconds, where NOTES.md says about 1 KB. One at
  4 KB a second wasn't.
- **Other schools' commands can delay a lesson.** With 24 schools asking for `TRANSFERS` without a
  pause, its worst delay rose from 3 ms to 184. It still carried over 20 MB a second in every flood.

### What's called proved
In a copy, I made these slips, and the claims of each function that I changed were still proved.
The committed code has none of them. README.md now calls those parts only tested.
- `commands.run` catches a course's refusal inside the change, so the earlier months are saved.
- `commands.call_to` gives the session a booking without its course, so no meeting pays for it.
- `meter.pay` returns none after it has charged, so the bytes are neither sent nor refunded.
- `meter.save_once` edits a copy of the state, so no charge is saved. The compiler warns of that.
