// Divides the connections that the machine can hold, so that no school can shut out another. Each
// school has some places of its own for each use, and the rest go to whoever asks first.
import server/slots
import ./amounts { Name }
import ./rejection { Rejection }

// Commands, and the three kinds of traffic.
const uses_per_school = 4

pub data ConnectionBudget { own: Size, common: Size, timetables: Size }

pub fn ConnectionBudget.new(max_connections: Size, schools: Size) -> ConnectionBudget {
  require schools > 0

  // With every place taken by a session, which has two ends, a quarter of the connections are still
  // left for those that are signing in, and for the answers that wait in the Lobby.
  spec places = result.own * uses_per_school * schools + result.common
  claim places * 2 <= max_connections * 3 / 4 < (places + 1) * 2
  claim result.own > 0 or max_connections < 22 * schools

  total = max_connections * 3 / 8
  own = total / 2 / (uses_per_school * schools)
  ConnectionBudget {
    own,
    common: total - own * uses_per_school * schools,
    timetables: max_connections.ceil_div(32),  // a quarter of the eighth that's for signing in
  }
}

// Runs `f` in one of the school's own places for that use, or else in a common one.
pub fn ConnectionBudget.occupy<T, E>(self, school: Name, use: Str, f: fn() -> T fails E) -> T
    fails E | Rejection {
  slots.try_run(slots.Limit { name: "own", max_per_key: @own }, "{school} {use}", f)
    else slots.try_run(slots.Limit { name: "common", max_per_key: @common }, "", f)
    else fail Rejection.busy
}

// Runs `f` in one of the places for timetables. A remote party can hold only one at a time.
pub fn ConnectionBudget.occupy_for_timetable<T, E>(self, remote: Name, f: fn() -> T fails E) -> T
    fails E | Rejection {
  slots.try_run(slots.Limit { name: "timetable", max_per_key: 1 }, remote, () => {
    slots.try_run(slots.Limit { name: "timetables", max_per_key: @timetables }, "", f)
      else fail Rejection.busy
  }) else fail Rejection.busy
}
