// Helpers for scenes whose ends use sockets directly. Unlike the named connections in scenes.tests,
// these can shut down one side, or reset.
import net
import tasks
import server/scenarios
import ./scenes { filler, token_of }

fn read_line(end: net.Conn) -> Text {
  var line = List<u8>()
  while not line.ends_with("\n") { expect Net.read(end, edit line, 1) is :ok(_) }
  line.utf8_lossy()
}

// Signs in, and sends the line.
fn connect(party: Str, line: Str) -> net.Conn {
  end = net.connect("127.0.0.1", scenarios.port)
  end.add("HELLO {token_of(party)}\n{line}\n")
  expect read_line(end).starts_with("OK ")
  end
}

// Returns Arviat's end and the library's.
pub fn open_session(call: Str) -> (net.Conn, net.Conn) {
  classroom = connect("arviat", "CALL {call}")
  server = connect("library", "ANSWER")
  expect read_line(classroom) == read_line(server)
  (classroom, server)
}

pub fn open_transfer(size: Int) -> (net.Conn, net.Conn) { open_session("bulk library {size}") }

pub type Ending = open | clean | reset

// Reads for that long at most. Returns how many bytes came, and how the stream stands then.
pub fn read_for(end: net.Conn, limit: Duration) -> (Int, Ending) {
  tasks.limit_waits(limit, () => {
    var count = 0
    loop {
      var piece = List<u8>()
      match Net.read(end, edit piece, 65_536) {
        :ok(size) => count += size
        :closed => return (count, Ending.clean)
        :malformed => return (count, Ending.reset)
        :timed_out | :canceled => return (count, Ending.open)
      }
    }
  })
}

// It waits for as long as the relay isn't reading.
pub fn write_filler(end: net.Conn, size: Size) {
  expect net.write_counted(end, filler(size), forever).1 == size
}
