# Notes

## Open questions
SPEC.md is a brief, so these are my readings. Each is the owner's to overrule.

- **Whose pool pays for a lesson?** The school's own. The cap is divided among the schools by
  weight, a booking comes out of the booker's share, and what it doesn't use goes back there. With
  one common pool, a school could shrink the others' days just by booking. The price is that a share
  that one school leaves unused is not lent to another.
- **What is overuse?** Going past the day's allowance. That school is slowed, and borrows from its
  own later days. No school can go past its share of the month.
- **When is a byte carried?** When the relay hands it to the connection at the other end. Both
  directions count, and the relay's own commands and replies don't.
- **Which way should a crash err?** The disk and the network can't be written in one step. The charge
  is saved first, so a crash can leave up to 64 KiB in each direction of a session charged but not
  carried. It never leaves a byte carried but not charged.

## Rules that always hold
1. Bytes reserved for our lesson are spent by that lesson alone.
2. What our lesson didn't use comes back to us when it ends or is canceled.
3. Every byte is charged once, at the rate in force when it was carried.
4. While we stay within our share, nothing that another school uses slows us.
5. The month lasts: the schools never pass the cap, and no day uses up the school days after it.
6. Bulk transfers move only at night.
7. Our session is paired only with the party we called, and its bytes arrive whole and in order, or
   else the connection is reset.
