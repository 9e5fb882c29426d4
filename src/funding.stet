// Asks a school's account what would pay for a session's next bytes.
import server/saved_state
import ./account { Source, Traffic }
import ./plan { Plan }
import ./priority
import ./state { State, database }
import ./switchboard { Call }

// How often a session that's paused, or waiting for its turn, asks again what would pay for it.
const check_step = 5s

// What would pay for a call's traffic now, and how long it may wait before it asks again.
pub data Funding { source: Source?, good_for: Duration }

pub fn check_account(plan: Plan, call: Call) -> Funding {
  claim last Clock.now returned at
    and result.good_for == time_to_next_check(call.traffic, at)
    and any saved_state.Database<State>.state(_) returned saved {
      result.source == saved.source_for(plan, call.school, call.traffic, at)
    }

  priority.give_way(plan, call)
  now = Clock.now()
  Funding {
    source: database.state().source_for(plan, call.school, call.traffic, now),
    good_for: time_to_next_check(call.traffic, now),
  }
}

// The checks are at round times by the clock, so that one falls just as a night, a school morning
// or a course's meeting begins. A single lesson can begin at any second, so it has one then too.
fn time_to_next_check(traffic: Traffic, now: Moment) -> Duration {
  claim result <= 5s and now + result <= now.round_down(5s) + 5s
  claim result > 0s or now + 5s == now  // A Moment stops at the year 20237.
  claim if traffic is :lesson(booking) and now < booking.starts { now + result <= booking.starts }
  claim now + result <= now.round_down(1m) + 1m  // A course's meetings start on the minute.

  step = now.round_down(check_step) + check_step - now
  if traffic is :lesson(booking) and now < booking.starts {
    min(step, booking.starts - now)
  } else {
    step
  }
}
