// Carries a session's bytes, and pays for them. The charge is on disk before a byte is sent, and
// whatever wasn't sent while its terms held is refunded.
import backoff
import net
import shared_state
import tasks
import server/listener { EndReason }
import server/rules
import ./account { Source, Traffic }
import ./amounts { ByteCount }
import ./pace { Pacer }
import ./plan { Plan }
import ./state { Receipt, State, database }
import ./switchboard { Call }

// How long the receiver may go without reading.
const write_timeout = 60s

// How often a session that's paused, or waiting for its turn, asks again what would pay for it.
const check_step = 5s

// Carries the first part of `bytes`, and returns its size. That's 0 if it has only waited.
pub fn carry_some(plan: Plan, call: Call, to: net.ConnId, bytes: [u8]) -> Size {
  // **Charged once.** There's at most one charge, and one write, of just the bytes that it paid
  // for.
  claim pay.calls.size <= 1 and deliver.calls.size <= 1 and refund.calls.size <= 1
  claim before deliver(_, sent, expires) {
    last pay returned some(receipt)
      and sent.size == receipt.paid.bytes
      and expires == receipt.expires
  }

  // Whatever was paid for and not sent is refunded, and nothing else is.
  claim before refund(_, refunded, unsent) {
    last pay returned some(receipt)
      and refunded == receipt
      and last deliver returned delivery
      and unsent == receipt.paid.bytes - delivery.sent
  }

  claim after deliver(_, paid_for, _) returned delivery {
    delivery.sent == paid_for.size or refund called
  }

  waiting = ByteCount.of(bytes.size) else return 0
  now = Clock.now()
  source = source_at(plan, call, now) else {
    sleep(time_to_next_check(call.traffic, now))
    return 0
  }

  wanted = wait_for_turn(plan, call, source, waiting) else return 0
  receipt = pay(plan, call, source, wanted) else return 0
  delivery = deliver(to, bytes[..receipt.paid.bytes], receipt.expires)
  if ByteCount.of(receipt.paid.bytes - delivery.sent) is some(unsent) {
    refund(plan, receipt, unsent)
  }

  if delivery.is_broken { fail EndReason.aborted }
  delivery.sent
}

fn source_at(plan: Plan, call: Call, now: Moment) -> Source? {
  database.state().source_for(plan, call.school, call.traffic, now)
}

// The checks are at round times by the clock, so that one falls just as a night or a school morning
// begins. A lesson can begin at any second, so it has one then too.
fn time_to_next_check(traffic: Traffic, now: Moment) -> Duration {
  step = now.round_down(check_step) + check_step - now
  if traffic is :lesson(booking) and now < booking.starts {
    min(step, booking.starts - now)
  } else {
    step
  }
}

// Returns how many of the bytes may go. A crowded lane's turns can be minutes away, so it gives up
// its turn and returns none if another source would pay in the meantime, as when a lesson begins.
fn wait_for_turn(plan: Plan, call: Call, source: Source, waiting: ByteCount) -> ByteCount? {
  lane = pace.lane_for(call.traffic, source) else return waiting
  asked = Clock.monotonic()
  turn = shared_state.change(Pacer, (lanes, _) => {
    lanes.take_turn(plan, call.school, lane, waiting, asked)
  })

  loop {
    now = Clock.now()
    if source_at(plan, call, now) != source { return none }
    time_left = asked + turn.delay - Clock.monotonic()
    if time_left <= 0s { return turn.bytes }
    sleep(min(time_left, time_to_next_check(call.traffic, now)))
  }
}

fn sleep(duration: Duration) {
  if tasks.sleep(duration) is not :woke { fail EndReason.aborted }
}

data Delivery { sent: Size, is_broken: Bool }

// Stops at `expires`, even if the receiver is still making room, since the rate may change then.
fn deliver(to: net.ConnId, bytes: [u8], expires: Moment) -> Delivery {
  time_left = expires - Clock.now()
  if time_left <= 0s { return Delivery { sent: 0, is_broken: false } }

  deadline = Clock.monotonic() + time_left
  (outcome, sent) = tasks.limit_waits(time_left, () => net.write_counted(to, bytes, write_timeout))
  has_expired = outcome is :timed_out and Clock.monotonic() >= deadline
  Delivery { sent, is_broken: outcome is not :sent and not has_expired }
}

// Returns none if another source would pay by now, since that may mean another speed.
fn pay(plan: Plan, call: Call, source: Source, wanted: ByteCount) -> Receipt? {
  save((state, now) => {
    if state.source_for(plan, call.school, call.traffic, now) != source { return none }
    state.charge(plan, call.school, call.traffic, wanted, now)
  })
}

fn refund(plan: Plan, receipt: Receipt, bytes: ByteCount) {
  save((state, now) => state.refund(plan, receipt, bytes, now))
}

// Waits out a disk that's full for a minute or so. A change that may have been saved isn't tried
// again, since that could charge twice, and so it ends the session.
fn save<T: Copy + Owned>(change: pure fn(edit State, Moment) -> T uses nothing) -> T {
  backoff.retry(
    // A session that's ending still has to learn what it paid, and to get its refund.
    () => tasks.uncanceled(30s, () => {
      database.change(rules.no_caller(), (state, tx) => change(edit state, tx.now))
    }),
    should_retry: e => e.had_no_effect(),
    max_attempts: 24,
    max_delay: 5s,
  ) catch e {
    Log.line("a session was ended, because a charge or a refund couldn't be saved: {e}")
    fail EndReason.aborted
  }
}
