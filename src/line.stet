// The ends that are waiting for one lane. Each session has a place, which moves back by every byte
// that it sends in either direction, and the next turn goes to the session that's furthest forward.
// So shares are even however the bytes are cut up, and one that isn't used goes to the others.
import ./amounts { ByteCount }

pub data Waiter { id: Int, session: Int, since: MonotonicTime }

pub type Line {
  pub readonly free_at: MonotonicTime,  // when the last turn ends
  pub readonly waiting: List<Waiter> = [],
  places: Map<Int, Int> = Map(),  // for each session that has used the lane lately
  level: Int = 0,                 // the place of any other session
}

pub fn Line.new(now: MonotonicTime) -> Line { Line { free_at: now } }

pub fn Line.place(self, session: Int) -> Int { @places.get(session) else @level }

pub fn Line.join(edit self, waiter: Waiter) {
  claim @waiting == old @waiting + [waiter] and @free_at == old @free_at
  claim every other in old @waiting { @place(other.session) == (old self).place(other.session) }

  if @waiting.is_empty() and @free_at <= waiter.since { @places.clear() }
  @places[waiter.session] = @place(waiter.session)
  @waiting.push(waiter)
}

pub fn Line.leave(edit self, id: Int) {
  claim every other: Waiter {
    @waiting.has(other) == ((old @waiting).has(other) and other.id != id)
  }

  claim identical(self, Line { ..old self, waiting: @waiting })

  @waiting.retain(waiter => waiter.id != id)
}

// Of those at the same place, it's the one that has waited longest.
pub fn Line.next(self) -> Waiter? {
  claim (result is none) == @waiting.is_empty()
  claim if result is some(first) {
    @waiting.has(first)
      and every other in @waiting { @place(first.session) <= @place(other.session) }
  }

  @waiting.min_by(waiter => @place(waiter.session))
}

pub fn Line.count_sessions(self) -> Size { Set.of(@waiting.map(waiter => waiter.session)).size }

// Gives the lane to that waiter for `length`. A session keeps its place while it's away sending,
// unless the others get more than `slack` bytes ahead of it.
pub fn Line.serve(edit self, waiter: Waiter, bytes: ByteCount, length: Duration, slack: ByteCount) {
  // **The speed.** No two turns hold the lane at once. One that's taken a little late is dated from
  // when it was due, so that the lane loses no time.
  claim @free_at == max(old @free_at, waiter.since) + length

  // **Even shares.** All of the turn counts against its session.
  claim @place(waiter.session) >= (old self).place(waiter.session) + bytes
  claim every other: Waiter {
    @waiting.has(other) == ((old @waiting).has(other) and other.id != waiter.id)
  }

  place = @place(waiter.session)
  sessions = @count_sessions()
  @free_at = max(@free_at, waiter.since) + length
  @places[waiter.session] = place + bytes
  @leave(waiter.id)

  // The level rises by each session's part of the turn, or a run of new sessions could keep out one
  // that has had a turn. It doesn't for a session that's alone, since others may be just arriving.
  part = if sessions > 1 { bytes / sessions } else { 0 }
  @level = max(@level, (@level + part).clamp(place, place + bytes))
  oldest = @level - slack
  @places.retain((_, kept) => kept >= oldest)
}
