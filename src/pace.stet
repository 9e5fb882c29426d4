// Holds bulk and overdrawn traffic to their speeds. Each school has its own lanes, so its sessions
// only ever wait for each other.
import shared_state { SharedState, Table, Tx, Visitor }
import tasks
import ./account { Source, Traffic }
import ./amounts { ByteCount, Name, Speed }
import ./line { Line, Waiter }
import ./plan { Plan }

const line_moved = tasks.Notify.new()

pub shared port Pacer = SharedState<Lanes>

pub type Lane = bulk | slow

// Returns none for traffic that goes as fast as it can.
pub fn lane_for(traffic: Traffic, source: Source) -> Lane? {
  // Only an overdraft is slowed, and lessons and browsing are otherwise never held back.
  claim (result == :slow) == (source is :overdraft)
  claim (result is none) == (source is not :overdraft and traffic is not :bulk)

  if source is :overdraft { :slow } else if traffic is :bulk { :bulk } else { none }
}

pub type LaneKey = (Name, Lane)

pub type Lanes { lines: Table<LaneKey, Line> = Table() }

fn Lanes.visit_tables(edit self, edit visitor: Visitor) { @lines.visit(edit visitor) }

pub fn new() -> SharedState<Lanes> { shared_state.new(Lanes {}, Lanes.visit_tables) }

// Wakes an end's task when it becomes the next in line.
pub fn news_for(id: Int) -> tasks.Notify { line_moved.derive(id) }

// **Isolation.** Whether every other school's lanes, and this school's other one, are as they were.
spec fn Lanes.changed_only(self, before: Lanes, key: LaneKey) -> Bool {
  every other: LaneKey {
    other == key or identical(@lines.get(other), before.lines.get(other))
  }
}

pub fn Lanes.join(edit self, key: LaneKey, waiter: Waiter) {
  claim @changed_only(old self, key)

  @lines.get_or_insert(key, Line(waiter.since)).join(waiter)
}

// It's safe to call this twice.
pub fn Lanes.give_up(edit self, edit tx: Tx, key: LaneKey, id: Int) {
  claim @changed_only(old self, key)

  edit line = @lines.get_to_edit(key) else return
  line.leave(id)
  wake_next(edit tx, line)
}

fn wake_next(edit tx: Tx, line: Line) {
  if line.next() is some(next) { tx.wake_all(news_for(next.id)) }
}

// An end may send that many bytes now, or should ask again after that long or when it has news.
pub type Turn = go(ByteCount) | wait(Duration)

pub fn Lanes.take_turn(
  edit self,
  edit tx: Tx,
  plan: Plan,
  key: LaneKey,
  id: Int,
  wanted: ByteCount,
  now: MonotonicTime,
) -> Turn {
  claim @changed_only(old self, key)

  // It goes once it's next and the lane is free, and waits for nothing else.
  claim (old @lines).get(key) is some(was)
    and if was.next() is some(next) and next.id == id {
      if now >= was.free_at { result is :go(_) } else { result == :wait(was.free_at - now) }
    } else {
      result is :wait(_)
    }

  // **The speed.** A turn is for a tenth of a second's bytes at most, and holds the lane for as
  // long as they take at that speed, to the microsecond.
  spec limit = if key.1 is :bulk { plan.bulk_speed } else { plan.slow_speed }
  claim if result is :go(bytes) {
    (old @lines).get(key) is some(was)
      and bytes <= min(wanted, limit.ceil_div(10))
      and bytes >= min(wanted, limit.ceil_div(max(10, 2 * was.count_sessions())))
      and was.next() is some(next)
      and @lines.get(key)?.free_at
        == max(was.free_at, next.since) + (bytes * 1_000_000).ceil_div(limit) * 1us
  } else {
    identical(@lines.get(key), (old @lines).get(key))
  }

  // **Even shares.** The turn counts against the session that took it.
  claim if result is :go(bytes) {
    (old @lines).get(key) is some(was)
      and was.next() is some(next)
      and @lines.get(key) is some(after)
      and after.place(next.session) >= was.place(next.session) + bytes
  }

  line = @lines.at(key)
  next = line.next() else panic("an end joins the line before it asks")
  if next.id != id { return :wait(forever) }
  if now < line.free_at { return :wait(line.free_at - now) }

  // Transfers each get a turn twice a second, so that their shares are even over a short time.
  (speed, turns_per_second): (Speed, Int) = match key.1 {
    :bulk => (plan.bulk_speed, max(10, 2 * line.count_sessions()))
    :slow => (plan.slow_speed, 10)
  }

  bytes = min(wanted, speed.ceil_div(turns_per_second))
  edit served = @lines.at_to_edit(key)
  served.serve(next, bytes, (bytes * 1_000_000).ceil_div(speed) * 1us, slack: speed.ceil_div(10))
  wake_next(edit tx, served)
  :go(bytes)
}
