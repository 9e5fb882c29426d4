// What one end has sent that hasn't been passed on yet. A system keeps a closed socket's unsent
// bytes for only a few minutes, so while a session is held back, the relay reads ahead of it.
import net
import shared_state
import tasks
import server/listener { Connection, EndReason }
import ./amounts { Name }
import ./memory_budget { ReadAheadMemory }
import ./plan { Plan }
import ./priority
import ./progress { Progress }
import ./switchboard { Session }

// The most that's read and passed on in one step, and so the most that a crash can overcharge.
const max_piece_size = 64 << 10

// How often a stream that has no memory to be read into asks again.
const retry_step = 5s

// Once a stream is whole, it doesn't matter what becomes of its sender.
type StreamStatus = open | whole | broken

pub unique type Inflow {
  school: Name,
  id: Int,
  socket: net.ConnId,
  backlog: Backlog = Backlog {},
  granted_bytes: Size = 0,  // how much it may hold, beyond a piece that any connection may
  status: StreamStatus = :open,
} cleanup keep_only(school, id, 0)

fn keep_only(school: Name, id: Int, held: Size) {
  shared_state.change(ReadAheadMemory, (memory, _) => memory.shrink(school, id, held))
}

pub fn Inflow.new(school: Name, id: Int, socket: net.ConnId) -> Inflow {
  Inflow { school, id, socket }
}

// Returns the next bytes, or none at the stream's clean end.
pub fn Inflow.next_piece(edit self, edit connection: Connection) -> List<u8>? {
  // **Whole and in order.** It gives the oldest bytes, and keeps all the rest.
  claim if succeeds {
    fresh = connection.consumed[(old connection.consumed).size..]
    (result else []) + @backlog.bytes() == old @backlog.bytes() + fresh
  }

  // The stream ends only once the sender has closed it, and nothing is left.
  claim if succeeds and result is none {
    @backlog.bytes().is_empty() and (old @status is :whole or Connection.read_some failed :closed)
  }

  claim @status == old @status

  if @status is :broken { fail EndReason.aborted }
  if @backlog.is_empty() and @status is :open {
    connection.mark_idle()  // Otherwise the whole session would be timed as one request.
    piece = connection.read_some(max_piece_size) catch :closed { return none }

    // `read_ahead` goes straight to the socket, since it has to be canceled without loss.
    while connection.buffered_size() > 0 { @backlog.add(connection.read_some(max_piece_size)) }
    return piece
  }

  piece = @backlog.remove_first()
  if @backlog.is_empty() { @give_back_memory() }
  piece
}

fn Inflow.give_back_memory(edit self) {
  if @granted_bytes <= @backlog.size { return }
  @granted_bytes = @backlog.size
  keep_only(@school, @id, @granted_bytes)
}

// Reads as far as it has memory for, until it's canceled or finds that the stream was cut short.
pub fn Inflow.read_ahead(edit self, plan: Plan, session: Session) {
  claim (old @backlog.bytes()).is_prefix_of(@backlog.bytes())
  claim @status is not :whole or old @status is :whole or Net.read returned :closed
  claim never uses Net.read except [Inflow.read_more]
  claim never uses Backlog.add except [Inflow.read_more]

  // Other traffic is seldom held back, and reading ahead of it would only add to its delay.
  if session.call.traffic is not :bulk and tasks.sleep(1s) is not :woke { return }

  while @status is :open and not tasks.is_canceled() {
    if @has_memory(session) {
      @read_more()
      priority.give_way(plan, session.call)
    } else if Net.peek(@socket) is :broken {
      @status = :broken
    } else {
      _ = tasks.sleep(retry_step)
    }
  }

  if @status is :whole {
    @give_back_memory()
    _ = tasks.sleep(forever)
  }
}

fn Inflow.has_memory(edit self, session: Session) -> Bool {
  if @backlog.size >= max_piece_size + @granted_bytes {
    left = shared_state.read(Progress, tallies => tallies.rest_of_size(session))
    (school, id, held) = (@school, @id, @backlog.size)
    @granted_bytes =
      shared_state.change(ReadAheadMemory, (memory, _) => memory.grow(school, id, held, left))
  }

  @backlog.size < max_piece_size + @granted_bytes
}

fn Inflow.read_more(edit self) {
  claim Net.read.calls.size == 1
  claim every Net.read(from, got, _) returned outcome {
    from == @socket
      and @backlog.bytes() == old @backlog.bytes() + if outcome is :ok(_) { got[..] } else { [] }
  }

  var bytes = List<u8>()
  match Net.read(@socket, edit bytes, max_piece_size) {
    :ok(_) => @backlog.add(bytes)
    :closed => @status = :whole
    :malformed => @status = :broken
    :timed_out | :canceled => {}
  }
}

type Backlog { pieces: List<List<u8>> = [], size: Size = 0 }
  claim @size == @pieces.sum(piece => piece.size)

spec fn Backlog.bytes(self) -> [u8] { @pieces.flat_map(piece => piece) }

fn Backlog.is_empty(self) -> Bool { @pieces.is_empty() }

// Small reads are joined, so that pieces are large however the sender wrote.
fn Backlog.add(edit self, take bytes: List<u8>) {
  claim @bytes() == old @bytes() + old bytes

  @size += bytes.size
  if edit @pieces.last() is some(last) and last.size + bytes.size <= max_piece_size {
    last.extend(bytes)
  } else {
    @pieces.push(bytes)
  }
}

fn Backlog.remove_first(edit self) -> List<u8>? {
  claim if result is some(first) {
    first + @bytes() == old @bytes()
  } else {
    (old @bytes()).is_empty()
  }

  if @pieces.is_empty() { return none }
  first = @pieces.remove(0)
  @size -= first.size
  first
}
