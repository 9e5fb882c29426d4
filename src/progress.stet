// Keeps one tally for each session: how much it has carried, and which ends have finished sending.
// A tally lasts until both ends have left the switchboard.
import shared_state { SharedState, Table, Tx, Visitor }
import tasks
import ./amounts { ByteCount, Name }
import ./switchboard { Caller, Link, Session, Switchboard }

const end_finished = tasks.Notify.new()

pub shared port Progress = SharedState<Tallies>

data Tally {
  carried: Int = 0,            // in both directions
  finished: Set<Int> = Set(),  // the ends whose bytes have all been carried
}

fn Tally.is_whole(self) -> Bool { @finished.size == 2 }

// A session is added when it first has something to count.
pub type Tallies { sessions: Table<Int, Tally> = Table() }

fn Tallies.visit_tables(edit self, edit visitor: Visitor) { @sessions.visit(edit visitor) }

pub fn new() -> SharedState<Tallies> { shared_state.new(Tallies {}, Tallies.visit_tables) }

// Wakes an end's task when its partner finishes sending.
pub fn news_for(id: Int) -> tasks.Notify { end_finished.derive(id) }

fn Tallies.of(self, id: Int) -> Tally { @sessions.get(id) else Tally {} }

pub fn Tallies.add(edit self, session: Session, bytes: Size) {
  @sessions.get_or_insert(session.id, Tally {}).carried += bytes
}

// Notes that all of that end's bytes have been carried, and tells its partner.
pub fn Tallies.finish_sending(edit self, edit tx: Tx, link: Link) {
  @sessions.get_or_insert(link.session.id, Tally {}).finished.add(link.own_id)
  tx.wake_all(news_for(link.partner_id))
}

pub fn Tallies.has_partner_finished(self, link: Link) -> Bool {
  @of(link.session.id).finished.has(link.partner_id)
}

// Forgets the session, and logs it if it's a transfer that was cut short. The second end to leave
// calls this, since the first can't know what the last write carried.
pub fn Tallies.close(edit self, edit tx: Tx, session: Session) {
  Session { id, call } = session
  tally = @of(id)
  if call.traffic is :bulk and not tally.is_whole() {
    tx.log_after_commit("transfer {id} of {call.school} was cut short after {tally.carried} bytes")
  }

  @sessions.remove(id)
}

// Returns the size that the session gave, if any, less what it has carried. That may be below 0.
pub fn Tallies.rest_of_size(self, session: Session) -> Int? {
  (try session.call.size) - @of(session.id).carried
}

pub data Transfer { id: Int, remote: Name, size: ByteCount, carried: Int, is_answered: Bool }

// Returns a school's bulk calls, oldest first.
pub fn transfers(school: Name) -> List<Transfer> {
  callers = shared_state.read(Switchboard, board => board.callers(school, :bulk))
  shared_state.read(Progress, tallies => callers.filter_map(caller => {
    Caller { id, call, is_answered } = caller
    size = try call.size
    Transfer { id, remote: call.remote, size, carried: tallies.of(id).carried, is_answered }
  }))
}
