// Handles one connection: it signs the client in, and answers each line until a session begins.
import error
import net
import tasks
import server/auth_throttle
import server/config
import server/listener
import server/slots
import ./amounts { Name }
import ./commands
import ./connection_budget { ConnectionBudget }
import ./dialing
import ./plan { Party, Plan }
import ./protocol
import ./rejection { FullMonth, Rejection }
import ./reports
import ./session
import ./switchboard { Call }

const max_line_size = 1_024

// The longest commands take about half of this.
const rest_before_command = 25ms

pub const options: listener.Options = listener.Options {
  request_read_timeout: 30s,
  shutdown_timeout: 4s,
  evict_when_full: :any_idle,
  files_per_connection: 0,
  memory_per_connection: 256 << 10,
}

pub fn handle_connection(
  edit connection: listener.Connection,
  plan: Plan,
  tokens: config.Tokens,
  budget: ConnectionBudget,
) {
  // A rejection that gets this far closes the connection. What follows may be another protocol, or
  // a refused session's own bytes, and mustn't run as commands.
  serve(edit connection, plan, tokens, budget) catch Rejection(reason) {
    connection.send("ERR {reason.name}\n")
  }
}

fn serve(
  edit connection: listener.Connection,
  plan: Plan,
  tokens: config.Tokens,
  budget: ConnectionBudget,
) {
  // Each command, timetable, call and answer is made in the name of whoever signed in.
  claim before commands.run(_, school, _) {
    any sign_in returned :school(own) { own == school }
  }

  claim before reports.list_timetable(_, remote) {
    any sign_in returned :remote(own) { own == remote }
  }

  claim before session.run(_, _, role) {
    match role {
      :caller(call) => any sign_in returned :school(own) { own == call.school }
      :answerer(answer) => any sign_in returned :remote(own) { own == answer.remote }
    }
  }

  // An answer is for the class that its line named.
  claim before session.run(_, _, role) {
    if role is :answerer(answer) {
      any protocol.parse_answer returned named { named == answer.class }
    }
  }

  match sign_in(edit connection, plan, tokens) {
    :school(name) => {
      call = budget.occupy(name, "commands", () => answer_until_call(edit connection, plan, name))
      budget.occupy(
        name,
        call.traffic.kind(),
        () => session.run(edit connection, plan, :caller(call)),
      )
    }
    :remote(name) => {
      connection.send("OK remote {name}\n")
      line = next_line(edit connection)
      if protocol.asks_for_timetable(line) {
        budget.occupy_for_timetable(name, () => send_timetable(edit connection, plan, name))
      } else {
        class = protocol.parse_answer(line)
        session.run(edit connection, plan, :answerer(dialing.answer_to(plan, name, class)))
      }
    }
  }
}

fn sign_in(edit connection: listener.Connection, plan: Plan, tokens: config.Tokens) -> Party {
  token = protocol.parse_hello(next_line(edit connection))
  match auth_throttle.verify_token_text(connection.socket, token, tokens) {
    :valid(name) => plan.party(name) else panic("main checked that every token's owner is a party")
    :invalid => fail Rejection.token
    :try_later => fail Rejection.busy
  }
}

fn answer_until_call(edit connection: listener.Connection, plan: Plan, school: Name) -> Call {
  connection.send("OK school {school}\n")
  loop {
    line = next_line(edit connection)
    if protocol.parse_call(line) is some(destination) {
      return dialing.call_to(plan, school, destination)
    }

    connection.flush()  // Earlier replies don't wait for this command's turn.
    reply = in_turn("commands of {school}", () => reply_to(plan, school, line))
    connection.send("{reply}\n")
  }
}

// It returns only once the listing has been written, so a party that doesn't read keeps its place.
fn send_timetable(edit connection: listener.Connection, plan: Plan, remote: Name) {
  connection.flush()
  reply = in_turn("timetables", () => {
    reports.list_timetable(plan, remote) else fail listener.EndReason.aborted
  })

  connection.send("{reply}\n")
  connection.flush()
}

// A school's commands run one at a time, with a rest before each, and so do all the timetables. So
// however many are asked for, the processor and the disk have time for the schools' sessions.
fn in_turn(queue: Str, run_command: fn() -> Text fails Rejection | listener.EndReason) -> Text {
  slots.run_when_free(queue, () => 1, forever, () => {
    if tasks.sleep(rest_before_command) is not :woke { fail listener.EndReason.aborted }
    run_command()
  }) else fail listener.EndReason.aborted
}

fn reply_to(plan: Plan, school: Name, line: [u8]) -> Text {
  commands.run(plan, school, protocol.parse_command(line)) catch e {
    match e {
      Rejection(:unknown) => fail Rejection.unknown
      Rejection(reason) => "ERR {reason.name}"
      FullMonth(full) => "ERR {full.reason.name} {full.month}"
      error.Error(failure) => {
        Log.line("can't save a change for {school}: {failure}")
        "ERR down"
      }
    }
  }
}

fn next_line(edit connection: listener.Connection) -> List<u8> {
  connection.mark_idle()  // A shutdown doesn't wait for a connection that is between requests.
  connection.read_line(max_line_size)
}

pub fn send_goodbye(socket: net.Conn, reason: listener.EndReason) {
  match reason {
    :full => _ = Net.write(socket, "ERR busy\n")
    :draining | :idle | :too_long | :stopped(_) | :closed | :aborted => {}
  }
}
