// Works out when a school's transfers should finish, by running the real rules on a copy of its
// accounts. It supposes that the school does no more browsing, and that its lessons use all that's
// reserved for them.
import ./amounts { ByteCount, Name, Speed }
import ./plan { Plan }
import ./state { State }

const horizon = 90 * 24h

// In a run, the school's transfers carry `bytes` between them at full speed.
data Run { starts: Moment, bytes: ByteCount }

pub type Forecast { runs: List<Run>, speed: Speed, lefts: List<ByteCount> }

// `lefts` is what each of the school's transfers has yet to carry.
pub fn Forecast.new(
  state: State,
  plan: Plan,
  school: Name,
  lefts: [ByteCount],
  now: Moment,
) -> Forecast {
  Forecast { runs: coming_runs(state, plan, school, now), speed: plan.bulk_speed, lefts }
}

// When the transfer with that much left ends, or none if it's beyond the horizon.
pub fn Forecast.finish_time(self, left: ByteCount) -> Moment? {
  // Transfers take turns, so by the time this one ends, each of the others has carried as much, or
  // has ended too.
  var rest = @lefts.sum(other => min(other, left))
  for run in @runs {
    if rest <= run.bytes { return run.starts + (rest * 1000).ceil_div(@speed) * 1ms }
    rest -= run.bytes
  }

  none
}

// There's a run for each hour in which bulk can be paid for.
fn coming_runs(state: State, plan: Plan, school: Name, now: Moment) -> List<Run> {
  var runs = List<Run>(), at = now, month = plan.calendar.hour_at(now).month
  var account = state.account(plan, (month, school), now)
  while at < now + horizon {
    hour = plan.calendar.hour_at(at)
    if hour.month != month {
      month = hour.month
      account = state.account(plan, (month, school), now)
    }

    if ByteCount.of((hour.ends - at).ms() * plan.bulk_speed / 1000) is some(capacity) {
      if account.charge(:bulk, capacity, hour, at) is some(paid) {
        runs.push(Run { starts: at, bytes: paid.bytes })
      }
    }

    at = hour.ends
  }

  runs
}
