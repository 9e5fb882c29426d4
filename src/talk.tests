import tasks
import server/scenarios { checkpoint, send_sigterm }
import ./scenes { ask_last, hello, read_to_close, say, with_example, with_relay }

with scenarios

test "a token says who the client is" {
  with_relay(() => {
    expect hello("classroom", "arviat") == "OK school arviat"
    expect hello("studio", "teacher") == "OK remote teacher"
  })
}

test "nothing is run for a client that hasn't signed in" {
  with_relay(() => {
    for (text, error) in [("HELLO guess\nLEFT\n", "token"), ("LEFT\nLEFT\n", "unknown")] {
      expect read_to_close(error, text) == "ERR {error}\n"
    }
  })
}

test "a line that isn't a command closes the connection" {
  with_relay(() => { expect ask_last("arviat", "GET /\nLEFT") == "ERR unknown\n" })
}

test "a connection is closed without a word after a minute of silence, or a line that's too long" {
  with_example(() => {
    _ = hello("office", "arviat")
    for _ in 0..2 {
      scenarios.wait(55s)
      expect say("office", "LEFT").starts_with("OK month=2027-03 ")
    }

    expect read_to_close("office", limit: 65s) == ""
    expect ask_last("arviat", scenes.filler(2_000)) == ""
  })
}

test "a shutdown doesn't wait for an idle client" {
  with_relay(() => {
    _ = hello("classroom", "arviat")
    since = checkpoint()
    send_sigterm()
    expect since.exit_codes() == [0]
    expect checkpoint().at - since.at < 1000
  })
}

test "however a school's commands arrive, it gets 40 a second, and no other school waits for them" {
  with_relay(() => {
    command = each(
      "LEFT",
      "LESSONS",
      "TRANSFERS",
      "CANCEL math",
      "BOOK math teacher 2027-03-02T09:00:00-05:00 60 999999999",
      "COURSE math teacher 2027-03-01 2027-03-31 mon 09:00 60 999999999",
    )
    offices = each(1, 8)
    for i in 0..offices { _ = hello("office-{i}", "iqaluit") }
    _ = hello("neighbor", "arviat")

    // 80 commands take 2 seconds, and a reply is returned a tenth of a second after it has come.
    began = checkpoint().at
    ended = tasks.map_index(offices + 1, i => {
      (name, count) = if i < offices { ("office-{i}", 80 / offices) } else { ("neighbor", 1) }
      reply = scenarios.write_bytes_until(name, "{command}\n".repeat(count), 5s, so_far => {
        so_far.bytes().count(byte => byte == '\n') == count
      })

      expect reply.bytes().count(byte => byte == '\n') == count
      checkpoint().at - began
    })

    expect 2_000 <= (ended[..offices].max() else 0) <= 2_200
    expect ended[offices] <= 200
  })
}
