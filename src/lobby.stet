// Divides the connections that answers may keep waiting. Each remote party has some places of its
// own, and the rest go to whoever asks first. None of them is a school's place, and an answer gives
// its own up once it's paired, since its caller's place in the ConnectionBudget covers both ends.
import ./amounts { Name }
import ./connection_budget { ConnectionBudget }

// For each remote party.
const max_waiting = 256

pub data Lobby { own: Size, common: Size } where own <= max_waiting

pub fn Lobby.new(max_connections: Size, remotes: Size) -> Lobby {
  claim result.own * remotes + result.common == max_connections / 8
  claim result.own > 0 or max_connections < 8 * max(remotes, 1)

  // Most places are common, so that one party can reach `max_waiting` on a modest machine.
  total = max_connections / 8
  even_part = total / max(remotes, 1)
  own = if even_part == 0 { 0 } else { (even_part / 4).clamp(1, max_waiting) }
  Lobby { own, common: total - own * remotes }
}

// Whether one more of that party's answers may wait. `waiting` has how many each party has now.
pub fn Lobby.admits(self, waiting: Map<Name, Int>, remote: Name) -> Bool {
  // A party is sure of its own places, whatever the others hold.
  spec count = waiting.get(remote) else 0
  claim if count < @own { result }
  claim if count >= 256 { not result }

  held = waiting.get(remote) else 0
  common_taken = waiting.entry_list().sum(entry => max(entry.value - @own, 0))
  held < @own or (held < max_waiting and common_taken < @common)
}

// Whether there's a place for each of those answers.
pub spec fn Lobby.holds(self, waiting: SpecMap<Name, Int>) -> Bool {
  waiting.entry_list().sum(entry => max(entry.value - @own, 0)) <= @common
}

// An answer that's admitted has a place, and takes no other answer's.
pub proof fn admitted_answer_fits(lobby: Lobby, waiting: Map<Name, Int>, remote: Name) {
  require lobby.holds(SpecMap.of(waiting)), lobby.admits(waiting, remote)

  claim lobby.holds(SpecMap.of(waiting).with_entry(remote, (waiting.get(remote) else 0) + 1))
}

// **No lockout.** With the lobby full, and a session in every one of the schools' places, an eighth
// of the connections are still left for signing in.
pub proof fn connections_are_left_to_sign_in(
  max_connections: Size,
  schools: Size,
  remotes: Size,
  waiting: SpecMap<Name, Int>,
) {
  require schools > 0, waiting.size() <= remotes
  require Lobby(max_connections, remotes).holds(waiting)

  spec budget = ConnectionBudget(max_connections, schools)
  spec ends = 2 * (budget.own * 4 * schools + budget.common)
  claim ends + waiting.entry_list().sum(entry => entry.value) <= max_connections * 7 / 8
}
