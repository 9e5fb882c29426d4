// Compares the board with a plain list of who is connected, over generated joins and departures.
// The claims say that no pairing is wrong. This says that each one that's due is made, in its turn.
import fake_net
import ./account { Booking }
import ./plan { Plan }
import ./samples

const roomy = Lobby { own: 8, common: 1_000 }

type School = arviat | iqaluit
type Remote = teacher | library
type Subject = math | art
type Places = Int where 0 <= it <= 2

// A call that has no subject is for browsing.
type Wish = call(School, Subject?) | any_call | class(School, Subject)
type Step = connect(Wish, Remote) | leave(u8)

data Guest { id: Int, wish: Wish, remote: Remote, partner: Int? = none }

fn Wish.caller(self) -> School? {
  if self is :call(school, _) { school } else { none }
}

fn Wish.takes(self, other: Wish) -> Bool {
  match self {
    :call(_, _) => false
    :any_call => other is :call(_, _)
    :class(school, subject) => other == :call(school, subject)
  }
}

// Returns the position of the guest that a newcomer is due to be paired with.
fn due_partner(guests: [Guest], wish: Wish, remote: Remote) -> Size? {
  var best: Size? = none, fewest = 0
  for at, guest in guests {
    if guest.remote != remote or guest.partner is not none { continue }
    if not wish.takes(guest.wish) and not guest.wish.takes(wish) { continue }
    if wish is :class(_, _) or guest.wish is :class(_, _) { return at }
    sessions = guests.count(it => {
      it.wish.caller() == guest.wish.caller() and it.remote == remote and it.partner is not none
    })

    if best is none or sessions < fewest { (best, fewest) = (at, sessions) }
  }

  best
}

fn is_refused(lobby: Lobby, guests: [Guest], wish: Wish, remote: Remote) -> Bool {
  if wish is :call(school, subject) {
    return 256 == guests.count(it => {
      it.wish is :call(other, taught) and other == school and (taught is none) == (subject is none)
    })
  }

  if due_partner(guests, wish, remote) is not none { return false }

  // With the newcomer in, each party's own places are kept for it, whether or not it uses them.
  var needed = 0
  for party in Remote.all {
    var waiting =
      guests.count(it => it.wish.caller() is none and it.remote == party and it.partner is none)
    if party == remote { waiting += 1 }
    if waiting > 256 { return true }
    needed += max(waiting, lobby.own)
  }

  needed > lobby.own * Remote.all.size + lobby.common
}

const starts = Moment.from_ms(0)

fn booking_for(subject: Subject, party: Remote) -> Booking {
  Booking { name: Name(subject.name), teacher: Name(party.name), starts, ends: starts + 1h }
}

// Returns a state in which the lesson of every possible call is on.
fn book_everything(plan: Plan) -> State {
  var state = State()
  for school in School.all {
    key = (plan.calendar.hour_at(starts).month, Name(school.name))
    for subject in Subject.all {
      for party in Remote.all {
        state.edit_account(
          plan,
          key,
          starts,
          account => account.book(booking_for(subject, party), 1),
        )
      }
    }
  }

  state
}

fn role_for(wish: Wish, party: Remote) -> Role {
  remote = Name(party.name)
  match wish {
    :call(school, none) => :caller(Call { school: Name(school.name), remote, traffic: :browsing })
    :call(school, some(subject)) => {
      booking = booking_for(subject, party)
      :caller(Call { school: Name(school.name), remote, traffic: :lesson(booking) })
    }
    :any_call => :answerer(Answer { remote })
    :class(school, subject) => {
      class = Class { school: Name(school.name), lesson: Name(subject.name) }
      :answerer(Answer { remote, class })
    }
  }
}

fn connect(edit board: Board, edit guests: List<Guest>, wish: Wish, remote: Remote) {
  role = role_for(wish, remote)
  saved = book_everything(samples.plan())
  var tx = Tx.for_test(), network = fake_net.new_fake_network(fake_net.Faults {})
  (socket, _) = network.open_pair()
  if is_refused(board.lobby, guests, wish, remote) {
    expect board.join(edit tx, role, socket, saved, starts) fails :busy
    return
  }

  var guest = Guest { id: board.join(edit tx, role, socket, saved, starts), wish, remote }
  if due_partner(guests, wish, remote) is some(at) {
    guest.partner = guests[at].id
    guests[at].partner = guest.id
  }

  guests.push(guest)
}

test "the board pairs whom a plain list says to" (steps: List<Step>, own: Places, common: Places) {
  lobby = each(roomy, Lobby { own, common })
  var board = Board { lobby }, guests = List<Guest>(), tx = Tx.for_test()
  for step in steps {
    match step {
      :connect(wish, remote) => connect(edit board, edit guests, wish, remote)
      :leave(pick) => if not guests.is_empty() {
        board.leave(edit tx, guests.remove(pick % guests.size).id)
      }
    }

    expect board.ends.size() == guests.size
    for guest in guests { expect board.link_of(guest.id)?.partner_id == guest.partner }
  }
}

test "a remote party can have only so many connections waiting, and a call makes room" {
  var board = Board { lobby: roomy }, guests = List<Guest>()
  for _ in 0..257 { connect(edit board, edit guests, :any_call, :library) }
  expect guests.size == 256

  connect(edit board, edit guests, :call(:arviat, none), :library)
  connect(edit board, edit guests, :any_call, :library)
  expect guests.size == 258
}

test "an answer whose call is waiting needs no place in the lobby" {
  var board = Board { lobby: Lobby { own: 0, common: 1 } }, guests = List<Guest>()
  connect(edit board, edit guests, :any_call, :library)
  connect(edit board, edit guests, :any_call, :teacher)
  expect guests.size == 1

  connect(edit board, edit guests, :call(:arviat, none), :teacher)
  connect(edit board, edit guests, :any_call, :teacher)
  expect guests.map(guest => guest.partner) == [none, 3, 2]
}
