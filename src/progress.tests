// What a transfer is said to have carried, in TRANSFERS and in the log.
import net
import server/scenarios
import ./scenes { ask, cut_short, dial, left, set_clock, with_example }
import ./sockets { open_session, open_transfer, read_for, write_filler }

with scenarios

test "a transfer counts both directions, and may pass the size that it gave" {
  with_example(() => {
    set_clock("2027-03-01T23:00:00-05:00")
    (classroom, server) = open_transfer(1_000)
    write_filler(server, 3_000)
    write_filler(classroom, 1_000)
    expect read_for(classroom, 1s) == (3_000, :open) and read_for(server, 1s) == (1_000, :open)
    expect ask("arviat", "TRANSFERS") == "OK 1\n1 library 4000 1000 unknown"
    expect left("arviat", "spent") == 1_000
  })
}

test "an unanswered call, browsing and a transfer that ends cleanly aren't logged as cut short" {
  with_example(() => {
    set_clock("2027-03-01T23:00:00-05:00")
    since = scenarios.checkpoint()
    expect dial("unanswered", "arviat", "CALL bulk library 1000000") == ""
    scenarios.close("unanswered")

    (tab, site) = open_session("browsing library")
    net.reset(site)
    expect read_for(tab, 1s) == (0, :reset)

    (classroom, server) = open_transfer(1_000_000)
    write_filler(server, 400)
    Net.shutdown(server)
    Net.shutdown(classroom)
    expect read_for(classroom, 1s) == (400, :clean) and read_for(server, 1s) == (0, :clean)
    expect ask("arviat", "TRANSFERS") == "OK 0" and cut_short(since) == []
  })
}

test "a transfer is logged once with all that it carried, however it's cut short" {
  with_example(() => {
    set_clock("2027-03-01T23:00:00-05:00")
    since = scenarios.checkpoint()
    (classroom, server) = open_transfer(1_000_000)
    write_filler(classroom, 400)
    if each(true, false) { Net.shutdown(classroom) }
    expect read_for(server, 1s).0 == 400

    // The classroom isn't reading, so a write is left part of the way through.
    write_filler(server, 1_000)
    scenarios.wait(1s)
    write_filler(server, 100_000)
    scenarios.wait(1s)
    match each("stall", "classroom resets", "server resets", "shutdown") {
      "stall" => scenarios.wait(2m)
      "classroom resets" => net.reset(classroom)
      "server resets" => net.reset(server)
      else => {
        scenarios.send_sigterm()
        scenarios.start([])
      }
    }

    scenarios.wait(1s)
    expect cut_short(since) == ["transfer 1 of arviat was cut short after 65936 bytes"]
    expect left("arviat", "spent") == 65_936 / 4
  })
}
