# Make the Month Last

A TCP relay that paces Arctic schools' sessions against a monthly satellite allowance. Classrooms
and remote parties (distant teachers and content servers) dial in and are paired.

- The month's cap is divided among the schools by weight.
- A booked **lesson** has its bytes set aside, and gives back what it didn't use when it ends.
- The rest of a school's share is spread evenly over the school days that remain. **Browsing** runs
  at full speed within the day's allowance. Past it, the school is slowed, and at one and a half
  times the allowance it's paused until the next school morning.
- **Bulk** transfers wait for the night, and use what the day left over.

## Running it
Build it with `stet build`, and then:

    export TOKENS=arviat:replace-with-random-1,teacher:replace-with-random-2,library:replace-with-random-3
    tmp/main --listen 127.0.0.1:7000 --plan example-plan.json --data data

`TOKENS` has a `name:token` pair for each school or remote party that may connect. Make each token
from 16 random bytes. The relay doesn't encrypt, so run it over a private network or a tunnel.

In the plan, `cap_bytes` is for a calendar month at the daytime price, and a byte at night counts as
`percent` of one. School days are Monday to Friday, apart from `holidays`. Both speeds are for each
school. To change the plan or the tokens, restart the relay.

## The protocol
A request is a line of words. The reply is `OK …` or `ERR word` (src/rejection.stet explains each
word), and a listing is `OK n` and then n lines. `ERR down` means that a change may not have been
saved. Everyone begins with `HELLO token`.

| A school sends | And gets |
|-|-|
| `LEFT` | `OK month= share= spent= reserved= free= today= later_days=`, in bytes at the daytime price |
| `BOOK lesson teacher start minutes bytes` | `OK`. It names the lesson, and `start` is like `2027-03-02T09:00:00-05:00` |
| `CANCEL lesson` | `OK` |
| `LESSONS` | a listing of `lesson teacher start minutes bytes-left` |
| `TRANSFERS` | a listing of `session remote carried size finish` |
| `CALL lesson LESSON`, `CALL browsing REMOTE` or `CALL bulk REMOTE SIZE` | a session |

A transfer's `finish` is a time, or `unanswered`, `distant` (over 90 days off) or `unknown` (it has
reached its size). It supposes that the school does no more browsing, and that lessons use all that
they've reserved.

A remote party sends `ANSWER`, and is given one call. A content server should always keep a spare
connection waiting. Once two ends are paired, both get `OK session school remote kind [lesson]`, and
all that follows is passed through untouched. To finish, shut down your sending side and read to the
end before you close. A session that's cut short is reset, so a part can't be taken for the whole.

With the relay above running, in bash:

    exec 3<>/dev/tcp/127.0.0.1/7000 4<>/dev/tcp/127.0.0.1/7000
    printf 'HELLO replace-with-random-3\nANSWER\nA page from the library\n' >&3
    printf 'HELLO replace-with-random-1\nLEFT\nCALL browsing library\n' >&4
    head -n 4 <&4

## What's proved
- The shares add up to no more than the cap, and what a school has spent and reserved never passes
  its share.
- A reservation pays only for its own lesson, while that's on, and always does if it has bytes left.
  When the lesson ends or is canceled, the rest is free again.
- A charge adds exactly its bytes times the rate at that moment to what's spent, and a refund takes
  off exactly what its bytes cost. Each step of carrying makes at most one charge and one delivery,
  of just the bytes that were paid for, and asks for a refund of just those that weren't sent.
- A charge changes no other school's account. Whether a school's traffic goes, waits or is slowed
  depends on no other school's account, and its turns delay no other school's.
- Within the day's allowance, lessons and browsing are neither paused nor slowed. Bulk is never let
  through by day.
- Spending the allowance leaves as much again for every later school day, and going over takes at
  most half a day's worth from them.
- The rule that matches calls with answers only gives a call to the party that was called.

## What's only tested
The calendar (local time, school days and when an hour ends), reading the plan, sign-in and parsing,
that each command and session uses the right school and lesson, the two speeds, the finishing times,
and adopting an edited plan. So is all that touches a socket or the disk: that bytes arrive whole
and in order, that a delivery counts what it sent and stops when the rate changes, and that charges
survive crashes.

A crash or a failing disk can leave up to 64 KiB in each direction of a session charged but not
carried. NOTES.md has that choice and the other readings of the spec.
