// Transfers whose ends finish or go while they're paused.
import net
import tasks
import server/scenarios
import ./scenes { ask, cut_short, left, set_clock, time_until, with_example }
import ./sockets { Ending, open_transfer, read_for, write_filler }

with scenarios

fn finish(take end: net.Conn) {
  Net.shutdown(end)
  expect read_for(end, 1m) == (0, :clean)
}

test "transfers that are finished by day arrive that night, whichever end finished first" {
  with_example(() => {
    set_clock("2027-03-01T21:45:00-05:00")
    since = scenarios.checkpoint()
    var receivers = List<net.Conn>()
    sizes = [1_000_000, 300_000, 2_000_000, 20_000]
    for i, size in sizes {
      (classroom, server) = open_transfer(size)
      (sender, receiver) = if i == 0 { (classroom, server) } else { (server, classroom) }
      if i < 3 { Net.shutdown(receiver) }
      :whole(_) =
        tasks.within(10s, () => write_filler(sender, size)) else panic("it wasn't read ahead")
      if i < 3 { finish(sender) } else { Net.close(sender) }
      receivers.push(receiver)
    }

    scenarios.wait(time_until("2027-03-01T21:59:55-05:00"))
    for receiver in receivers { expect read_for(receiver, 1s) == (0, :open) }
    expect tasks.map(receivers, receiver => read_for(receiver, 10s))
      == sizes.map(size => (size, Ending.clean))
    expect left("arviat", "spent") == 830_000
    receivers.clear()
    expect ask("arviat", "TRANSFERS") == "OK 0" and cut_short(since) == []
  })
}

// Opens a download of 20 MB, 19 seconds before dawn. The library sends that much of it, and the
// classroom reads until 06:01. Returns the ends, and how much came.
fn download_into_dawn(sent: Size) -> (net.Conn, net.Conn, Int) {
  set_clock("2027-03-02T05:59:41-05:00")
  (classroom, server) = open_transfer(20_000_000)
  Net.shutdown(classroom)
  expect read_for(server, 1s) == (0, :clean)
  (_, (count, ending)) = tasks.all(() => write_filler(server, sent), () => read_for(classroom, 79s))
  expect ending == :open and 18_800_000 <= count <= 19_100_000
  (classroom, server, count)
}

test "a download that's paused near its end, and then finished, arrives the next night" {
  with_example(() => {
    (classroom, server, count) = download_into_dawn(20_000_000)
    finish(server)
    set_clock("2027-03-02T21:59:50-05:00")
    expect read_for(classroom, 9s) == (0, :open)
    expect read_for(classroom, 5s) == (20_000_000 - count, :clean)
    expect left("arviat", "spent") == 5_000_000
  })
}

test "a download whose sender resets during the pause is reset, and logged" {
  with_example(() => {
    since = scenarios.checkpoint()
    (classroom, server, count) = download_into_dawn(19_500_000)
    net.reset(server)
    expect read_for(classroom, 1s) == (0, :reset)
    expect cut_short(since) == ["transfer 1 of arviat was cut short after {count} bytes"]
  })
}
