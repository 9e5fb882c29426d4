// Holds bulk and overdrawn traffic to their speeds. Each school has its own lanes, so its sessions
// only ever wait for each other.
import shared_state { SharedState, Table, Tx, Visitor }
import tasks
import server/listener { EndReason }
import server/slots
import ./account { Source, Traffic }
import ./amounts { ByteCount, Name, Speed }
import ./funding { check_account }
import ./line { Line, Waiter }
import ./plan { Plan }
import ./switchboard { Link }

// Turns are short, so that a lane's bytes flow steadily. Each is a charge to save, so they're no
// shorter than they have to be.
const min_turns_per_second = 10

// Each transfer gets this many, so that their shares are even over a short time.
const turns_per_transfer_per_second = 2

const line_moved = tasks.Notify.new()

pub shared port Pacer = SharedState<Lanes>

// ## The lanes

type Lane = bulk | slow

// Returns none for traffic that goes as fast as it can.
fn lane_for(traffic: Traffic, source: Source) -> Lane? {
  // Only an overdraft is slowed, and lessons and browsing are otherwise never held back.
  claim (result == :slow) == (source is :overdraft)
  claim (result is none) == (source is not :overdraft and traffic is not :bulk)

  if source is :overdraft { :slow } else if traffic is :bulk { :bulk } else { none }
}

type LaneKey = (Name, Lane)

pub type Lanes { lines: Table<LaneKey, Line> = Table() }

fn Lanes.visit_tables(edit self, edit visitor: Visitor) { @lines.visit(edit visitor) }

pub fn new() -> SharedState<Lanes> { shared_state.new(Lanes {}, Lanes.visit_tables) }

// Wakes an end's task when it becomes the next in line.
fn news_for(id: Int) -> tasks.Notify { line_moved.derive(id) }

// **Isolation.** Whether every other school's lanes, and this school's other one, are as they were.
spec fn Lanes.changed_only(self, before: Lanes, key: LaneKey) -> Bool {
  every other: LaneKey {
    other == key or identical(@lines.get(other), before.lines.get(other))
  }
}

fn Lanes.join(edit self, key: LaneKey, waiter: Waiter) {
  claim @changed_only(old self, key)

  @lines.get_or_insert(key, Line(waiter.since)).join(waiter)
}

// It's safe to call this twice.
fn Lanes.give_up(edit self, edit tx: Tx, key: LaneKey, id: Int) {
  claim @changed_only(old self, key)

  // It takes out just that end. The others keep their order and their places, and a turn that's
  // under way keeps the lane.
  claim if (old @lines).get(key) is some(was) {
    @lines.get(key) is some(after)
      and after.waiting == was.waiting.filter(waiter => waiter.id != id)
      and after.free_at == was.free_at
      and every session: Int { after.place(session) == was.place(session) }
  } else {
    not @lines.has(key)
  }

  edit line = @lines.get_to_edit(key) else return
  line.leave(id)
  wake_next(edit tx, line)
}

fn wake_next(edit tx: Tx, line: Line) {
  if line.next() is some(next) { tx.wake_all(news_for(next.id)) }
}

// An end may send that many bytes now, or should ask again after that long or when it has news.
type Turn = go(ByteCount) | wait(Duration)

fn Lanes.take_turn(
  edit self,
  edit tx: Tx,
  plan: Plan,
  key: LaneKey,
  id: Int,
  wanted: ByteCount,
  now: MonotonicTime,
) -> Turn {
  claim @changed_only(old self, key)

  // It goes once it's next and the lane is free, and waits for nothing else.
  claim (old @lines).get(key) is some(was)
    and if was.next() is some(next) and next.id == id {
      if now >= was.free_at { result is :go(_) } else { result == :wait(was.free_at - now) }
    } else {
      result is :wait(_)
    }

  // **The speed.** A turn is for a tenth of a second's bytes at most, and holds the lane for as
  // long as they take at that speed, to the microsecond.
  spec limit = if key.1 is :bulk { plan.bulk_speed } else { plan.slow_speed }
  claim if result is :go(bytes) {
    (old @lines).get(key) is some(was)
      and bytes <= min(wanted, limit.ceil_div(10))
      and bytes >= min(wanted, limit.ceil_div(max(10, 2 * was.count_sessions())))
      and was.next() is some(next)
      and @lines.get(key)?.free_at
        == max(was.free_at, next.since) + (bytes * 1_000_000).ceil_div(limit) * 1us
  } else {
    identical(@lines.get(key), (old @lines).get(key))
  }

  // **Even shares.** The turn counts against the session that took it.
  claim if result is :go(bytes) {
    (old @lines).get(key) is some(was)
      and was.next() is some(next)
      and @lines.get(key) is some(after)
      and after.place(next.session) >= was.place(next.session) + bytes
  }

  line = @lines.at(key)
  next = line.next() else panic("an end joins the line before it asks")
  if next.id != id { return :wait(forever) }
  if now < line.free_at { return :wait(line.free_at - now) }

  (speed, turns_per_second): (Speed, Int) = match key.1 {
    :bulk => {
      needed = turns_per_transfer_per_second * line.count_sessions()
      (plan.bulk_speed, max(min_turns_per_second, needed))
    }
    :slow => (plan.slow_speed, min_turns_per_second)
  }

  bytes = min(wanted, speed.ceil_div(turns_per_second))
  longest_turn = speed.ceil_div(min_turns_per_second)
  edit served = @lines.at_to_edit(key)
  served.serve(next, bytes, (bytes * 1_000_000).ceil_div(speed) * 1us, slack: longest_turn)
  wake_next(edit tx, served)
  :go(bytes)
}

// ## A session's wait

pub spec fn is_held_back(traffic: Traffic, source: Source?) -> Bool {
  traffic is :bulk or source is none | some(:overdraft)
}

// However the wait for a turn is cut short, its Ticket is dropped, and that takes it out of line.
unique type Ticket { key: LaneKey, id: Int } cleanup give_up(key, id)

fn give_up(key: LaneKey, id: Int) {
  claim every Lanes.give_up(_, _, lane, end) returned _ { lane == key and end == id }
  claim Lanes.give_up called

  shared_state.change(Pacer, (lanes, tx) => lanes.give_up(edit tx, key, id))
}

// Returns how many of the bytes may go. A crowded lane's turns can be minutes away, so it gives up
// its turn and returns none if another source would pay in the meantime, as when a lesson begins.
pub fn wait_for_turn(plan: Plan, link: Link, source: Source, waiting: ByteCount) -> ByteCount? {
  // Traffic that has no lane all goes at once.
  spec own = link.session.call
  claim if not is_held_back(own.traffic, source) {
    succeeds and result == waiting and wait_for_news never called and Lanes.join never called
  }

  // **Isolation.** The rest takes its turn in its own school's lane, and waits for just that.
  claim before Lanes.join(_, key, waiter) {
    key.0 == own.school
      and lane_for(own.traffic, source) == key.1
      and (waiter.id, waiter.session) == (link.own_id, link.session.id)
      and any Clock.monotonic returned at { waiter.since == at }
  } except [slots.Slots]

  claim before Lanes.take_turn(_, _, terms, key, id, wanted, asked_at) {
    identical(terms, plan)
      and key.0 == own.school
      and lane_for(own.traffic, source) == key.1
      and (id, wanted) == (link.own_id, waiting)
      and any Clock.monotonic returned at { asked_at == at }
  } except [slots.Slots]

  claim before wait_for_news(id, duration) {
    id == link.own_id and last Lanes.take_turn returned :wait(time_left) and duration <= time_left
  }

  // It goes no sooner than its turn, and gives that up only if its source has changed.
  claim if succeeds and result is some(bytes) and is_held_back(own.traffic, source) {
    last Lanes.take_turn returned :go(given) and bytes == given
  }

  claim if succeeds and result is none {
    last check_account returned latest and latest.source != source
  }

  // An end that doesn't get its turn doesn't stay in line.
  claim if succeeds and result is not none { give_up never called } else { give_up called }

  // It takes out no other end. The `if` leaves out panics, since a proof can't cover that cleanup.
  claim if succeeds or fails {
    every give_up(key, id) returned _ {
      key.0 == own.school and lane_for(own.traffic, source) == key.1 and id == link.own_id
    }
  }

  call = link.session.call
  lane = lane_for(call.traffic, source) else return waiting
  key: LaneKey = (call.school, lane)
  waiter = Waiter { id: link.own_id, session: link.session.id, since: Clock.monotonic() }
  shared_state.change(Pacer, (lanes, _) => lanes.join(key, waiter))
  ticket = Ticket { key, id: link.own_id }
  loop {
    funding = check_account(plan, call)
    if funding.source != source { return none }

    now = Clock.monotonic()
    turn = shared_state.change(Pacer, (lanes, tx) => {
      lanes.take_turn(edit tx, plan, key, link.own_id, waiting, now)
    })

    match turn {
      :wait(time_left) => wait_for_news(link.own_id, min(time_left, funding.good_for))
      :go(bytes) => {
        ticket.cancel_cleanup()
        return bytes
      }
    }
  }
}

// Waits that long, or until that end becomes the next in line.
pub fn wait_for_news(id: Int, duration: Duration) {
  _ = news_for(id).wait(duration)
  if tasks.is_canceled() { fail EndReason.aborted }
}
