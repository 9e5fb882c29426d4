// Carries a session's bytes, and pays for them. The charge is on disk before a byte is sent, and
// whatever wasn't sent while its terms held is refunded.
import backoff
import net
import shared_state
import tasks
import server/listener { EndReason }
import server/rules
import server/saved_state
import ./account { Source, belongs_to }
import ./amounts { ByteCount }
import ./funding { check_account }
import ./pace { is_held_back, wait_for_news, wait_for_turn }
import ./plan { Plan }
import ./priority
import ./progress { Progress }
import ./state { Receipt, State, database }
import ./switchboard { Call, Link }

// How long the receiver may go without reading.
const write_timeout = 60s

// Carries the first part of `bytes`, and returns its size. That's 0 if it has only waited.
pub fn carry_some(plan: Plan, link: Link, bytes: [u8]) -> Size {
  // **Charged once.** There's at most one charge, and one write, of just the bytes that it paid
  // for.
  claim pay.calls.size <= 1 and deliver.calls.size <= 1 and refund.calls.size <= 1
  claim before pay(terms, payer, _, _) { identical(terms, plan) and payer == link.session.call }
  claim before deliver(receiver, sent, expires) {
    last pay returned some(receipt)
      and receiver == link.partner_socket
      and sent.size == receipt.paid.bytes
      and sent.is_prefix_of(bytes)
      and expires == receipt.expires
  }

  claim after pay returned some(_) { deliver called }

  // **The result** is just what was sent, so the caller neither repeats a byte nor skips one.
  claim if succeeds {
    result <= bytes.size
      and (result == 0 or deliver called)
      and every deliver returned delivery { result == delivery.sent and not delivery.is_broken }
  }

  // Whatever was paid for and not sent is refunded, and nothing else is.
  claim before refund(_, _, refunded, unsent) {
    last pay returned some(receipt)
      and refunded == receipt
      and last deliver returned delivery
      and unsent == receipt.paid.bytes - delivery.sent
  }

  claim after deliver(_, paid_for, _) returned delivery {
    delivery.sent == paid_for.size or refund called
  }

  // **Held back** only while its own account says to, and never past the start of its lesson.
  claim before wait_for_news(_, duration) {
    last check_account(terms, asked) returned latest
      and identical(terms, plan)
      and asked == link.session.call
      and is_held_back(asked.traffic, latest.source)
      and duration <= latest.good_for
  }

  claim never uses tasks.Tasks.sleep except [wait_for_news, save, priority.give_way]

  // It pays for just what its turn allows, and does go on to pay whenever its account lets it.
  claim before pay(_, _, payer, allowed) {
    last wait_for_turn(terms, asked, source, offered) returned some(granted)
      and identical(terms, plan)
      and (asked, source, offered, granted) == (link, payer, bytes.size, allowed)
  }

  claim ByteCount.of(bytes.size) is none or wait_for_news called or wait_for_turn called
  claim after wait_for_turn returned some(_) { pay called }

  call = link.session.call
  waiting = ByteCount.of(bytes.size) else return 0
  funding = check_account(plan, call)
  source = funding.source else {
    wait_for_news(link.own_id, funding.good_for)
    return 0
  }

  wanted = wait_for_turn(plan, link, source, waiting) else return 0
  receipt = pay(plan, call, source, wanted) else return 0
  delivery = deliver(link.partner_socket, bytes[..receipt.paid.bytes], receipt.expires)
  shared_state.change(Progress, (tallies, _) => tallies.add(link.session, delivery.sent))
  if ByteCount.of(receipt.paid.bytes - delivery.sent) is some(unsent) {
    refund(plan, call, receipt, unsent)
  }

  if delivery.is_broken { fail EndReason.aborted }
  delivery.sent
}

data Delivery { sent: Size, is_broken: Bool }

// Stops at `expires`, even if the receiver is still making room, since the rate may change then.
fn deliver(to: net.ConnId, bytes: [u8], expires: Moment) -> Delivery {
  // It makes one write at most, which begins before then, and reports what that sent.
  claim net.write_counted.calls.size <= 1
  claim before net.write_counted(receiver, written, _) {
    receiver == to and written == bytes and last Clock.now returned now and now < expires
  }

  claim every net.write_counted returned outcome { result.sent == outcome.1 }
  claim result.sent == 0 or net.write_counted called
  claim Clock.now called
  claim after Clock.now returned now { now >= expires or net.write_counted called }

  time_left = expires - Clock.now()
  if time_left <= 0s { return Delivery { sent: 0, is_broken: false } }

  deadline = Clock.monotonic() + time_left
  (outcome, sent) = tasks.limit_waits(time_left, () => net.write_counted(to, bytes, write_timeout))
  has_expired = outcome is :timed_out and Clock.monotonic() >= deadline
  Delivery { sent, is_broken: outcome is not :sent and not has_expired }
}

// Returns none if another source would pay by now, since that may mean another speed.
fn pay(plan: Plan, call: Call, source: Source, wanted: ByteCount) -> Receipt? {
  // **Charged once,** to the caller's school and for the call's own traffic.
  claim save.calls.size == 1
  claim before State.charge(_, terms, school, traffic, bytes, _) {
    identical(terms, plan) and school == call.school and traffic == call.traffic and bytes == wanted
  }

  claim if succeeds {
    result is none or any State.charge returned charged { charged == result }
  }

  claim if succeeds and result is some(receipt) {
    receipt.key.1 == call.school and receipt.paid.source == source and receipt.paid.bytes <= wanted
  }

  // **Reservations.** One pays only for the call's own lesson or course, and only until that ends.
  claim if succeeds and result is some(receipt) and receipt.paid.source is :reservation(booking) {
    belongs_to(booking, call.traffic) and receipt.expires <= booking.ends
  }

  save(plan, call, (state, now) => {
    claim State.charge.calls.size <= 1
    claim before State.charge(_, _, _, _, _, at) { at == now }
    claim every State.charge returned charged { charged == result }
    claim State.charge.calls.size == 1
      or (result is none and (old state).source_for(plan, call.school, call.traffic, now) != source)

    if state.source_for(plan, call.school, call.traffic, now) != source { return none }
    state.charge(plan, call.school, call.traffic, wanted, now)
  })
}

fn refund(plan: Plan, call: Call, receipt: Receipt, bytes: ByteCount) {
  claim save.calls.size == 1
  claim before State.refund(_, _, refunded, unsent, _) { refunded == receipt and unsent == bytes }

  save(plan, call, (state, now) => {
    claim State.refund.calls.size == 1

    state.refund(plan, receipt, bytes, now)
  })
}

// Waits out a disk that's full for a minute or so. A change that may have been saved isn't tried
// again, since that could charge twice, and so it ends the session.
fn save<T: Copy + Owned>(
  plan: Plan,
  call: Call,
  change: pure fn(edit State, Moment) -> T uses nothing,
) -> T {
  claim before save_once {
    not save_once returned _ and every save_once<T> failed problem { problem.had_no_effect() }
  }

  backoff.retry(
    () => priority.save_in_turn(plan, call, () => save_once(change)),
    should_retry: e => e.had_no_effect(),
    max_attempts: 24,
    max_delay: 5s,
  ) catch e {
    Log.line("a session was ended, because a charge or a refund couldn't be saved: {e}")
    fail EndReason.aborted
  }
}

fn save_once<T: Copy + Owned>(change: pure fn(edit State, Moment) -> T uses nothing) -> T {
  claim saved_state.Database.change.calls.size == 1

  // A session that's ending still has to learn what it paid, and to get its refund.
  tasks.uncanceled(30s, () => {
    database.change(rules.no_caller(), (state, _) => change(edit state, Clock.now()))
  })
}
