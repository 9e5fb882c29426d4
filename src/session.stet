// One end of a session. Its task reads its own connection and writes to its partner's, so once the
// two are paired each socket still has just one reader and one writer.
import net
import shared_state
import tasks
import server/listener { Connection, EndReason }
import server/saved_state
import ./inflow { Inflow }
import ./meter
import ./plan { Plan }
import ./progress { Progress }
import ./rejection { Rejection }
import ./state { State, database }
import ./switchboard { Board, Call, Link, Role, Session, Switchboard }

// How often a call that's waiting asks whether its lesson is over.
const lesson_check_step = 2s

// However the connection ends, even in a panic, its Seat is dropped, and that runs the cleanup.
unique type Seat { id: Int } cleanup leave(id)

fn leave(id: Int) {
  ended = shared_state.change(Switchboard, (board, tx) => board.leave(edit tx, id)) else return
  shared_state.change(Progress, (tallies, tx) => tallies.close(edit tx, ended))
}

// Waits for a partner, and relays until both ends have finished sending.
pub fn run(edit connection: Connection, plan: Plan, role: Role) {
  // It joins as who it is, and sends on the link that the board gave its own end.
  claim before Board.join(_, _, joiner, own, _, _) {
    joiner == role and own == old connection.socket
  }

  claim before send_all(_, terms, given) {
    identical(terms, plan) and any wait_for_partner(_, _, own) returned found {
      found == given and any Board.join returned id { id == own }
    }
  }

  connection.flush()  // The partner's task may write here as soon as we've joined.
  seat = Seat { id: join(role, connection.socket) }

  // Either end may be silent for hours. TCP keepalive drops one that has died.
  connection.idle_timeout = forever
  connection.evict_when_full = :never
  link = wait_for_partner(edit connection, role, seat.id)
  tasks.cancel_when(
    () => {
      send_all(edit connection, plan, link)
      wait_until_partner_finishes(link)
    },
    () => wait_until_partner_leaves(link),
  ) catch _ {
    // For any other reason, such as a shutdown, the listener would close cleanly or say goodbye,
    // and the client would take that for its partner's doing.
    fail EndReason.aborted
  }
}

fn join(role: Role, socket: net.ConnId) -> Int {
  // It goes by the lessons as they are just then, with no wait in which one could be canceled.
  claim before Board.join(_, _, _, _, given, at) {
    last Clock.now returned now
      and at == now
      and last saved_state.Database<State>.state returned latest
      and identical(given, latest.value)
  }

  saved = database.state()
  shared_state.change(Switchboard, (board, tx) => {
    now = Clock.now()
    board.mark_lessons_over(role, saved.value, now)
    board.join(edit tx, role, socket, saved.value, now)
  })
}

// Refuses a call whose lesson is over. The board has already stopped offering that to answers.
fn wait_for_partner(edit connection: Connection, role: Role, id: Int) -> Link {
  claim if succeeds {
    any Board.link_of(_, asked) returned found { asked == id and found == result }
  }

  step = if role is :caller(Call { traffic: :lesson(_), .. }) { lesson_check_step } else { forever }
  while not must_refuse(id) {
    outcome = connection.wait_for(switchboard.news_for(id), step, () => link_of(id) is not none)
    if link_of(id) is some(link) { return link }
    if outcome is not :timed_out { fail EndReason.closed }
  }

  fail Rejection.missing
}

fn must_refuse(id: Int) -> Bool {
  saved = database.state()
  shared_state.read(Switchboard, board => board.must_refuse(id, saved.value, Clock.now()))
}

fn link_of(id: Int) -> Link? { shared_state.read(Switchboard, board => board.link_of(id)) }

fn send_all(edit connection: Connection, plan: Plan, link: Link) {
  // **Whole and in order.** Each piece is sent on once, before the next is taken.
  claim before send_piece(terms, target, sent) {
    identical(terms, plan)
      and target == link
      and last Inflow.next_piece returned some(latest)
      and sent == latest
      and send_piece.calls.size + 1 == Inflow.next_piece.calls.size
  }

  claim before Inflow.next_piece {
    send_piece.calls.size == Inflow.next_piece.calls.size and send_piece never failed
  }

  // **Charged.** After the greeting, nothing is written but what `send_piece` pays for.
  claim never uses Net.write except [send_piece, net.Conn.add, Connection.read_some]
  claim before net.Conn.add { net.Conn.add never called and Inflow.next_piece never called }

  // The stream ends cleanly only once the sender has closed it.
  claim before Net.shutdown(socket) {
    socket == link.partner_socket and last Inflow.next_piece returned none
  }

  // From here only a shutdown ends the stream cleanly, so a part can't be taken for the whole.
  Net.reset_on_close(link.partner_socket)
  link.partner_socket.add(greeting(link.session)) catch _ { fail EndReason.aborted }
  var inflow = Inflow(link.session.call.school, link.own_id, connection.socket)
  loop {
    piece = inflow.next_piece(edit connection) else break
    tasks.cancel_when_with(
      edit inflow,
      () => send_piece(plan, link, piece),
      ahead => ahead.read_ahead(plan, link.session),
    )
  }

  Net.shutdown(link.partner_socket)
  shared_state.change(Progress, (tallies, tx) => tallies.finish_sending(edit tx, link))
}

spec fn carried_so_far() -> Int { meter.carry_some.calls.sum(call => call.result else 0) }

fn send_piece(plan: Plan, link: Link, piece: [u8]) {
  // Each step starts at the first byte that hasn't been sent, and it returns only when all have.
  claim before meter.carry_some(terms, target, rest) {
    identical(terms, plan)
      and target == link
      and carried_so_far() < piece.size
      and rest == piece[carried_so_far()..]
  }

  claim if succeeds {
    carried_so_far() == piece.size and meter.carry_some never failed
  }

  claim never uses Net.write except [meter.deliver]

  var at = 0
  while at < piece.size {
    invariant at == carried_so_far() and at <= piece.size

    // A paused session doesn't write, so it wouldn't notice the receiver's reset otherwise.
    if Net.peek(link.partner_socket) is :broken { fail EndReason.aborted }
    at += meter.carry_some(plan, link, piece[at..])
  }
}

fn greeting(session: Session) -> Text {
  call = session.call
  lesson = if call.traffic is :lesson(booking) { " {booking.name}" } else { "" }
  "OK {session.id} {call.school} {call.remote} {call.traffic.kind()}{lesson}\n"
}

fn wait_until_partner_finishes(link: Link) {
  _ = progress.news_for(link.own_id).wait_until(forever, () => has_partner_finished(link))
  if not has_partner_finished(link) { fail EndReason.aborted }
}

fn has_partner_finished(link: Link) -> Bool {
  shared_state.read(Progress, tallies => tallies.has_partner_finished(link))
}

fn wait_until_partner_leaves(link: Link) {
  _ = switchboard.news_for(link.own_id).wait_until(forever, () => {
    shared_state.read(Switchboard, board => not board.has(link.partner_id))
  })
}
