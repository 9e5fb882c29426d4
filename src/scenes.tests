// Helpers for the tests that run the real main on a simulated network, disk and clock.
import json
import server/scenarios { checkpoint, move_clock, write_bytes, write_bytes_until }
import ./main
import ./plan { PlanFile }
import ./samples

// ## Starting the relay

// The scene begins on Monday 2027-03-01, just after 04:00 in Iqaluit, with the small plan.
pub fn with_relay(scene: fn()) { with_plan(samples.small_plan(), scene) }

// The scene begins at 08:00 on that Monday, with the example plan.
pub fn with_example(scene: fn()) {
  with_plan(samples.example_plan(), () => {
    set_clock("2027-03-01T08:00:00-05:00")
    scene()
  })
}

pub fn with_plan(file: PlanFile, scene: fn()) {
  scenarios.run(
    main.main,
    settings: ["--listen", "127.0.0.1:{scenarios.port}", "--plan", "plan.json", tokens_for(file)],
    files: [("plan.json", json.encode(file))],
    scene,
  )
}

// Stops the relay if it's running, and starts it with that plan and its parties' tokens.
pub fn restart_with(file: PlanFile) {
  scenarios.write_file("plan.json", json.encode(file))
  scenarios.start([tokens_for(file)])
}

// Returns the setting that gives each of the plan's parties a token.
pub fn tokens_for(file: PlanFile) -> Text {
  pairs = (file.schools.keys() + file.remotes).map(party => "{party}:{token_of(party)}")
  "TOKENS={pairs.join(",")}"
}

pub fn token_of(party: Str) -> Text { "{party}-0123456789abcdef" }

// ## Commands

// Sends a line on the named connection, and returns what arrives within a second.
pub fn say(connection: Str, line: Str) -> Text {
  write_bytes(connection, "{line}\n", 1s).bytes().utf8_lossy().trim_end()
}

pub fn hello(connection: Str, party: Str) -> Text { say(connection, "HELLO {token_of(party)}") }

// Signs in on a new connection, sends the line, and returns any reply.
pub fn dial(connection: Str, party: Str, line: Str) -> Text {
  expect hello(connection, party).starts_with("OK")
  say(connection, line)
}

// Sends one command on a connection of its own.
pub fn ask(school: Str, command: Str) -> Text {
  connection = "office of {school}"
  _ = hello(connection, school)
  reply = say(connection, command)
  scenarios.close(connection)
  reply
}

// Sends any text, and returns all that comes. The relay has to close the connection within `limit`.
pub fn read_to_close(connection: Str, text: Str = "", limit: Duration = 1s) -> Text {
  reply = write_bytes_until(connection, text, limit, _ => false)
  expect reply.is_closed()
  scenarios.close(connection)
  reply.bytes().utf8_lossy()
}

// Like `ask`, but the relay has to close the connection after its reply.
pub fn ask_last(party: Str, line: Str) -> Text {
  connection = "last request of {party}"
  _ = hello(connection, party)
  read_to_close(connection, "{line}\n")
}

// Returns one of the numbers in the reply to LEFT.
pub fn left(school: Str, field: Str) -> Int {
  reply = ask(school, "LEFT")
  values = reply.words().filter_map(word => word.strip_prefix("{field}=")?.to_int())
  values.first() else panic("{reply} has no {field}")
}

// Returns the rows of the school's LESSONS.
pub fn lessons(school: Str) -> List<Text> {
  lines = ask(school, "LESSONS").lines().map(line => Text(line))
  expect lines[0] == "OK {lines.size - 1}"
  copy lines[1..]
}

// ## The clock

// Returns how long it is until then by the relay's clock.
pub fn time_until(text: Str) -> Duration { samples.moment(text) - Moment.from_ms(checkpoint().at) }

// Sets the relay's date. Timers that are running aren't affected.
pub fn set_clock(text: Str) { move_clock(time_until(text)) }

// ## Sessions

// Opens a session between two new connections.
pub fn pair(classroom: Str, school: Str, call: Str, far_end: Str, remote: Str) {
  _ = hello(classroom, school)
  _ = hello(far_end, remote)
  expect say(classroom, "CALL {call}") == ""
  greeting = say(far_end, "ANSWER")
  expect greeting.starts_with("OK ") and receive(classroom) == "{greeting}\n"
}

pub fn send(connection: Str, bytes: [u8]) {
  expect write_bytes(connection, bytes, 1ms).bytes() == ""
}

// Returns what has arrived, or arrives within a second.
pub fn receive(connection: Str) -> Text { write_bytes(connection, "", 1s).bytes().utf8_lossy() }

pub fn filler(size: Size) -> Text { "x".repeat(size) }

// Reads for that long, and returns how many bytes came.
pub fn count_received(connection: Str, duration: Duration) -> Int {
  write_bytes_until(connection, "", duration, _ => false).bytes().size
}

// Sets the clock, and passes that many bytes from the connection "studio" to "class".
pub fn carry_at(when: Str, size: Size) {
  set_clock(when)
  send("studio", filler(size))
  expect receive("class") == filler(size)
}

// Sends 100,000 bytes to a classroom that isn't reading, and so only has room for 65,536.
pub fn overfill_classroom(from: Str) {
  for _ in 0..2 {
    send(from, filler(50_000))
    scenarios.wait(1s)
  }
}

// Reads until that many bytes have come, and returns how long that took, to the nearest second.
pub fn seconds_to_receive(connection: Str, size: Int) -> Int {
  started = Clock.monotonic()
  reply = write_bytes_until(connection, "", 2m, so_far => so_far.bytes().size >= size)
  expect reply.bytes().size == size
  (Clock.monotonic() - started + 500ms).seconds()
}

// Returns the log's lines about transfers that were cut short.
pub fn cut_short(since: scenarios.Checkpoint) -> List<Text> {
  since.log_lines().filter(line => line.contains("cut short"))
}
