// Holds bulk and overdrawn traffic to their speeds. Each school has its own lanes, so its sessions
// only ever wait for each other.
import shared_state { SharedState, Table, Visitor }
import ./account { Source, Traffic }
import ./amounts { ByteCount, Name, Speed }
import ./plan { Plan }
import ./schedule { Schedule, Span }

pub shared port Pacer = SharedState<Lanes>

pub type Lane = bulk | slow

// Returns none for traffic that goes as fast as it can.
pub fn lane_for(traffic: Traffic, source: Source) -> Lane? {
  // Only an overdraft is slowed, and lessons and browsing are otherwise never held back.
  claim (result == :slow) == (source is :overdraft)
  claim (result is none) == (source is not :overdraft and traffic is not :bulk)

  if source is :overdraft { :slow } else if traffic is :bulk { :bulk } else { none }
}

pub type LaneKey = (Name, Lane)

pub type Lanes { schedules: Table<LaneKey, Schedule> = Table() }

fn Lanes.visit_tables(edit self, edit visitor: Visitor) { @schedules.visit(edit visitor) }

pub fn new() -> SharedState<Lanes> { shared_state.new(Lanes {}, Lanes.visit_tables) }

fn Lanes.schedule(self, key: LaneKey) -> Schedule { @schedules.get(key) else Schedule() }

pub data Turn { bytes: ByteCount, span: Span }

// Turns are short, and each takes the first time that's free, so a lane's sessions share it evenly.
pub fn Lanes.take_turn(
  edit self,
  plan: Plan,
  school: Name,
  lane: Lane,
  wanted: ByteCount,
  now: MonotonicTime,
) -> Turn {
  // **Isolation.** A turn delays no other school, and no other lane.
  claim every other: LaneKey {
    other == (school, lane) or identical(@schedules.get(other), (old @schedules).get(other))
  }

  // **The speed.** A turn is for a tenth of a second's bytes, and holds the lane for as long as
  // they take at that speed, to the microsecond. The other turns keep their times.
  spec limit = if lane is :bulk { plan.bulk_speed } else { plan.slow_speed }
  spec length = (result.bytes * 1_000_000).ceil_div(limit) * 1us
  spec was = (old self).schedule((school, lane))
  claim result.bytes == min(wanted, limit.ceil_div(10))
  claim result.span.ends == result.span.starts + length
  claim every span: Span {
    @schedule((school, lane)).spans.has(span)
      == (span == result.span or (was.spans.has(span) and now < span.ends))
  }

  // It waits for the turns that hold its own lane, and for nothing else.
  claim was.is_first_gap(result.span.starts, length, now)

  speed: Speed = match lane {
    :bulk => plan.bulk_speed
    :slow => plan.slow_speed
  }

  bytes = min(wanted, speed.ceil_div(10))
  var held = @schedule((school, lane))
  span = held.hold((bytes * 1_000_000).ceil_div(speed) * 1us, now)
  @schedules.put((school, lane), held)
  Turn { bytes, span }
}

// Frees the time of a turn that won't be used.
pub fn Lanes.give_up(edit self, key: LaneKey, unused: Span) {
  claim every other: LaneKey {
    other == key or identical(@schedules.get(other), (old @schedules).get(other))
  }

  claim every span: Span {
    @schedule(key).spans.has(span) == ((old self).schedule(key).spans.has(span) and span != unused)
  }

  if edit @schedules.get_to_edit(key) is some(held) { held.release(unused) }
}
