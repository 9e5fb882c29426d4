// Transfers whose ends finish or go while they're paused. These ends use sockets directly, so that
// they can shut down one side, or reset.
import net
import tasks
import server/scenarios
import ./amounts { Speed }
import ./plan { PlanFile }
import ./samples { example_plan }
import ./scenes { ask, filler, left, set_clock, time_until, with_example }

with scenarios

fn read_line(end: net.Conn) -> Text {
  var line = List<u8>()
  while not line.ends_with("\n") { expect Net.read(end, edit line, 1) is :ok(_) }
  line.utf8_lossy()
}

fn dial(party: Str, line: Str) -> net.Conn {
  end = net.connect("127.0.0.1", 8090)
  end.add("HELLO {party}-0123456789abcdef\n{line}\n")
  expect read_line(end).starts_with("OK ")
  end
}

// Returns Arviat's end and the library's.
fn open_transfer(size: Int) -> (net.Conn, net.Conn) {
  classroom = dial("arviat", "CALL bulk library {size}")
  server = dial("library", "ANSWER")
  expect read_line(classroom) == read_line(server)
  (classroom, server)
}

type Ending = open | clean | reset

// Reads for that long at most. Returns how many bytes came, and how the stream stands then.
fn read_for(end: net.Conn, limit: Duration) -> (Int, Ending) {
  tasks.limit_waits(limit, () => {
    var count = 0
    loop {
      var piece = List<u8>()
      match Net.read(end, edit piece, 65_536) {
        :ok(size) => count += size
        :closed => return (count, Ending.clean)
        :malformed => return (count, Ending.reset)
        :timed_out | :canceled => return (count, Ending.open)
      }
    }
  })
}

// It waits for as long as the relay isn't reading.
fn send(end: net.Conn, size: Size) {
  expect net.write_counted(end, filler(size), forever).1 == size
}

fn finish(take end: net.Conn) {
  Net.shutdown(end)
  expect read_for(end, 1m) == (0, :clean)
}

fn cut_short(since: scenarios.Checkpoint) -> List<Text> {
  since.log_lines().filter(line => line.contains("cut short"))
}

test "transfers that are finished by day arrive that night, whichever end finished first" {
  with_example(() => {
    set_clock("2027-03-01T21:45:00-05:00")
    since = scenarios.checkpoint()
    var receivers = List<net.Conn>()
    sizes = [1_000_000, 300_000, 2_000_000, 20_000]
    for i, size in sizes {
      (classroom, server) = open_transfer(size)
      (sender, receiver) = if i == 0 { (classroom, server) } else { (server, classroom) }
      if i < 3 { Net.shutdown(receiver) }
      :whole(_) = tasks.within(10s, () => send(sender, size)) else panic("it wasn't read ahead")
      if i < 3 { finish(sender) } else { Net.close(sender) }
      receivers.push(receiver)
    }

    scenarios.wait(time_until("2027-03-01T21:59:55-05:00"))
    for receiver in receivers { expect read_for(receiver, 1s) == (0, :open) }
    expect tasks.map(receivers, receiver => read_for(receiver, 10s))
      == sizes.map(size => (size, Ending.clean))
    expect left("arviat", "spent") == 830_000
    receivers.clear()
    expect ask("arviat", "TRANSFERS") == "OK 0" and cut_short(since) == []
  })
}

// Opens a download of 20 MB, 19 seconds before dawn. The library sends that much of it, and the
// classroom reads until 06:01. Returns the ends, and how much came.
fn download_into_dawn(sent: Size) -> (net.Conn, net.Conn, Int) {
  set_clock("2027-03-02T05:59:41-05:00")
  (classroom, server) = open_transfer(20_000_000)
  Net.shutdown(classroom)
  expect read_for(server, 1s) == (0, :clean)
  (_, (count, ending)) = tasks.all(() => send(server, sent), () => read_for(classroom, 79s))
  expect ending == :open and 18_800_000 <= count <= 19_100_000
  (classroom, server, count)
}

test "a download that's paused near its end, and then finished, arrives the next night" {
  with_example(() => {
    (classroom, server, count) = download_into_dawn(20_000_000)
    finish(server)
    set_clock("2027-03-02T21:59:50-05:00")
    expect read_for(classroom, 9s) == (0, :open)
    expect read_for(classroom, 5s) == (20_000_000 - count, :clean)
    expect left("arviat", "spent") == 5_000_000
  })
}

test "a download whose sender resets during the pause is reset, and logged" {
  with_example(() => {
    since = scenarios.checkpoint()
    (classroom, server, count) = download_into_dawn(19_500_000)
    net.reset(server)
    expect read_for(classroom, 1s) == (0, :reset)
    expect cut_short(since) == ["transfer 1 of arviat was cut short after {count} bytes"]
  })
}

test "a transfer is logged once with all that it carried, however it's cut short" {
  with_example(() => {
    set_clock("2027-03-01T23:00:00-05:00")
    since = scenarios.checkpoint()
    (classroom, server) = open_transfer(1_000_000)
    send(classroom, 400)
    if each(true, false) { Net.shutdown(classroom) }
    expect read_for(server, 1s).0 == 400

    // The classroom isn't reading, so a write is left part of the way through.
    send(server, 1_000)
    scenarios.wait(1s)
    send(server, 100_000)
    scenarios.wait(1s)
    match each("stall", "classroom resets", "server resets", "shutdown") {
      "stall" => scenarios.wait(2m)
      "classroom resets" => net.reset(classroom)
      "server resets" => net.reset(server)
      else => {
        scenarios.send_sigterm()
        scenarios.start([])
      }
    }

    scenarios.wait(1s)
    expect cut_short(since) == ["transfer 1 of arviat was cut short after 65936 bytes"]
    expect left("arviat", "spent") == 65_936 / 4
  })
}

// ## Sharing the bulk speed

// Sends that much, reads to the end, and returns how many seconds that took.
fn exchange(end: net.Conn, size: Size) -> Int {
  began = Clock.monotonic()
  _ = tasks.all(
    () => { expect read_for(end, 2m).1 == :clean },
    () => {
      send(end, size)
      Net.shutdown(end)
    },
  )

  (Clock.monotonic() - began + 500ms).seconds()
}

test "a download beside a two-way transfer ends when the school was told that it would" {
  with_example(() => {
    (room, server) = open_transfer(15_000_000)
    (other_room, other_server) = open_transfer(40_000_000)
    set_clock("2027-03-01T23:00:00-05:00")
    told = ask("arviat", "TRANSFERS").lines()[1..].map(line => Text(line.last_bytes(14)))
    expect told == ["23:00:31-05:00", "23:00:56-05:00"]  // Each is rounded up.

    jobs = [
      (room.id(), 0),
      (server.id(), 15_000_000),
      (other_room.id(), 20_000_000),
      (other_server.id(), 20_000_000),
    ]
    seconds = tasks.map(jobs, ((end, size)) => exchange(end, size))
    expect seconds[0] == 30 and max(seconds[2], seconds[3]) == 55
  })
}

// All but a trickle always have bytes to send.
type Habit = small_writes | large_writes | upload | two_way | acknowledged | trickle

// Writes that much at a time, with a rest between, until it has sent `total` or is canceled.
fn keep_sending(end: net.Conn, total: Size, size: Size, rest: Duration) {
  for _ in 0..total.ceil_div(size) {
    if net.write_counted(end, filler(size), forever).0 is not :sent { return }
    if rest > 0s and tasks.sleep(rest) is not :woke { return }
  }
}

fn behave(habit: Habit, classroom: net.Conn, server: net.Conn, plenty: Size) {
  _ = tasks.all(
    () => match habit {
      :small_writes => keep_sending(server, plenty, 1_400, 0s)
      :large_writes | :two_way | :acknowledged => keep_sending(server, plenty, plenty, 0s)
      :trickle => keep_sending(server, plenty, 10, 1s)
      :upload => {}
    },
    () => match habit {
      :upload | :two_way => keep_sending(classroom, plenty, plenty, 0s)
      :acknowledged => keep_sending(classroom, plenty, 1, 500ms)
      :small_writes | :large_writes | :trickle => {}
    },
    () => read_for(classroom, 1m),
    () => read_for(server, 1m),
  )
}

// Starts them all at once, and compares what they've carried after 30 seconds.
fn expect_even_shares(speed: Speed, habits: [Habit]) {
  scenes.with_plan(PlanFile { ..example_plan(), bulk_bytes_per_second: speed }, () => {
    ends = habits.map(_ => open_transfer(1))
    set_clock("2027-03-01T23:00:00-05:00")
    share = 30 * speed / habits.count(habit => habit != :trickle)
    listing = tasks.cancel_when(
      () => {
        scenarios.wait(30s)
        ask("arviat", "TRANSFERS")
      },
      () => tasks.each_index(habits.size, i => behave(habits[i], ends[i].0, ends[i].1, 2 * share)),
    )

    for i, line in listing.lines()[1..] {
      carried = line.words().get(2)?.to_int() else panic("{line} has no count")
      if habits[i] != :trickle { expect (carried - share).abs() <= share / 25 }
    }
  })
}

test "transfers get even shares of all the speed, whatever their habits" (habits: [Habit; 4]) {
  set_time_limit(120s)
  expect_even_shares(5_000, [Habit.large_writes] + habits)
}

test "two downloads share the example's speed, however their servers write" {
  expect_even_shares(1_000_000, [:small_writes, :large_writes])
}

test "a hundred transfers get even shares too" {
  expect_even_shares(200_000, List.filled_by(100, i => Habit.all[i % Habit.all.size]))
}

test "a run of small transfers doesn't keep out a large one" {
  with_example(() => {
    set_clock("2027-03-01T23:00:00-05:00")
    (classroom, server) = open_transfer(5_000_000)
    small = List.filled_by(200, _ => open_transfer(50_000))
    (count, _) = tasks.cancel_when(
      () => read_for(classroom, 8s),
      () => {
        send(server, 5_000_000)
        tasks.each_index(small.size, max_tasks: 4, i => {
          keep_sending(small[i].1, 50_000, 50_000, 0s)
          Net.shutdown(small[i].1)
          _ = read_for(small[i].0, 1m)
        })
      },
    )

    // There are five at a time, so its share of the 8 MB is 1.6.
    expect count >= 1_500_000
  })
}
