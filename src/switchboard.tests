// Compares the board with a plain list of who is connected, over generated joins and departures.
// The claims say that no pairing is wrong. This says that each one that's due is made, in its turn.
import fake_net

const roomy = Lobby { own: 8, common: 1_000 }

type School = arviat | iqaluit
type Remote = teacher | library
type Places = Int where 0 <= it <= 2
type Step = call(School, Remote) | answer(Remote) | leave(u8)

// `school` is none for a remote party's end.
data Guest { id: Int, school: School?, remote: Remote, partner: Int? = none }

// Returns the position of the guest that a newcomer is due to be paired with.
fn due_partner(guests: [Guest], school: School?, remote: Remote) -> Size? {
  var best: Size? = none, fewest = 0
  for at, guest in guests {
    if guest.remote != remote or guest.partner is not none { continue }
    if (guest.school is none) == (school is none) { continue }
    sessions = guests.count(it => {
      it.school == guest.school and it.remote == remote and it.partner is not none
    })

    if best is none or sessions < fewest { (best, fewest) = (at, sessions) }
  }

  best
}

fn is_refused(lobby: Lobby, guests: [Guest], school: School?, remote: Remote) -> Bool {
  if school is not none { return guests.count(it => it.school == school) == 256 }
  if due_partner(guests, school, remote) is not none { return false }

  // With the newcomer in, each party's own places are kept for it, whether or not it uses them.
  var needed = 0
  for party in Remote.all {
    var waiting =
      guests.count(it => it.school is none and it.remote == party and it.partner is none)
    if party == remote { waiting += 1 }
    if waiting > 256 { return true }
    needed += max(waiting, lobby.own)
  }

  needed > lobby.own * Remote.all.size + lobby.common
}

fn connect(edit board: Board, edit guests: List<Guest>, school: School?, remote: Remote) {
  role: Role = match school {
    some(it) =>
      :caller(Call { school: Name(it.name), remote: Name(remote.name), traffic: :browsing })
    none => :answerer(Name(remote.name))
  }

  var tx = Tx.for_test(), network = fake_net.new_fake_network(fake_net.Faults {})
  (socket, _) = network.open_pair()
  if is_refused(board.lobby, guests, school, remote) {
    expect board.join(edit tx, role, socket) fails :busy
    return
  }

  var guest = Guest { id: board.join(edit tx, role, socket), school, remote }
  if due_partner(guests, school, remote) is some(at) {
    guest.partner = guests[at].id
    guests[at].partner = guest.id
  }

  guests.push(guest)
}

test "the board pairs whom a plain list says to" (steps: List<Step>, own: Places, common: Places) {
  lobby = each(roomy, Lobby { own, common })
  var board = Board { lobby }, guests = List<Guest>(), tx = Tx.for_test()
  for step in steps {
    match step {
      :call(school, remote) => connect(edit board, edit guests, school, remote)
      :answer(remote) => connect(edit board, edit guests, none, remote)
      :leave(pick) => if not guests.is_empty() {
        board.leave(edit tx, guests.remove(pick % guests.size).id)
      }
    }

    expect board.ends.size() == guests.size
    for guest in guests { expect board.link_of(guest.id)?.partner == guest.partner }
  }
}

test "a remote party can have only so many connections waiting, and a call makes room" {
  var board = Board { lobby: roomy }, guests = List<Guest>()
  for _ in 0..257 { connect(edit board, edit guests, none, :library) }
  expect guests.size == 256

  connect(edit board, edit guests, :arviat, :library)
  connect(edit board, edit guests, none, :library)
  expect guests.size == 258
}

test "an answer whose call is waiting needs no place in the lobby" {
  var board = Board { lobby: Lobby { own: 0, common: 1 } }, guests = List<Guest>()
  connect(edit board, edit guests, none, :library)
  connect(edit board, edit guests, none, :teacher)
  expect guests.size == 1

  connect(edit board, edit guests, :arviat, :teacher)
  connect(edit board, edit guests, none, :teacher)
  expect guests.map(guest => guest.partner) == [none, 3, 2]
}
