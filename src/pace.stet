// Holds bulk and overdrawn traffic to their speeds. Each school has its own lanes, so its sessions
// only ever wait for each other.
import shared_state { SharedState, Table, Visitor }
import ./account { Source, Traffic }
import ./amounts { ByteCount, Name, Speed }
import ./plan { Plan }

pub shared port Pacer = SharedState<Lanes>

pub type Lane = bulk | slow

// Returns none for traffic that goes as fast as it can.
pub fn lane_for(traffic: Traffic, source: Source) -> Lane? {
  // Only an overdraft is slowed, and lessons and browsing are otherwise never held back.
  claim (result == :slow) == (source is :overdraft)
  claim (result is none) == (source is not :overdraft and traffic is not :bulk)

  if source is :overdraft { :slow } else if traffic is :bulk { :bulk } else { none }
}

// When each lane's last turn ends.
pub type Lanes { busy_until: Table<(Name, Lane), MonotonicTime> = Table() }

fn Lanes.visit_tables(edit self, edit visitor: Visitor) { @busy_until.visit(edit visitor) }

pub fn new() -> SharedState<Lanes> { shared_state.new(Lanes {}, Lanes.visit_tables) }

pub data Turn { bytes: ByteCount, delay: Duration }

// Turns are short and are given in order, so the sessions in a lane share it evenly.
pub fn Lanes.take_turn(
  edit self,
  plan: Plan,
  school: Name,
  lane: Lane,
  wanted: ByteCount,
  now: MonotonicTime,
) -> Turn {
  // **Isolation.** A turn delays no other school, and no other lane.
  claim every other: (Name, Lane) {
    other == (school, lane) or @busy_until.get(other) == (old @busy_until).get(other)
  }

  // It waits for its own lane's earlier turns, and for nothing else.
  spec free_at = (old @busy_until).get((school, lane)) else now
  claim result.delay == if free_at > now { free_at - now } else { 0s }

  // **The speed.** A turn is for a tenth of a second's bytes, and holds the lane for as long as
  // they take at that speed, to the microsecond.
  spec limit = if lane is :bulk { plan.bulk_speed } else { plan.slow_speed }
  claim result.bytes == min(wanted, limit.ceil_div(10))
  claim @busy_until.get((school, lane))
    == now + result.delay + (result.bytes * 1_000_000).ceil_div(limit) * 1us

  speed: Speed = match lane {
    :bulk => plan.bulk_speed
    :slow => plan.slow_speed
  }

  bytes = min(wanted, speed.ceil_div(10))
  starts = max(@busy_until.get((school, lane)) else now, now)
  @busy_until.put((school, lane), starts + (bytes * 1_000_000).ceil_div(speed) * 1us)
  Turn { bytes, delay: starts - now }
}
