import server/scenarios { close, wait, write_bytes }
import ./scenes { ask, ask_last, hello, pair, read_to_close, receive, say, send, with_relay }

with scenarios

test "a classroom and a content server are paired, and talk in any protocol" {
  with_relay(() => {
    _ = hello("server", "library")
    expect say("server", "ANSWER") == ""
    _ = hello("classroom", "arviat")
    expect say("classroom", "CALL browsing library\nGET / HTTP/1.1")
      == "OK 2 arviat library browsing"
    expect receive("server") == "OK 2 arviat library browsing\nGET / HTTP/1.1\n"

    every_byte = List.filled_by(256, i => u8(i))
    send("server", every_byte)
    expect write_bytes("classroom", "", 1s).bytes() == every_byte
  })
}

test "a lesson goes only to the teacher that it was booked with" {
  with_relay(() => {
    expect ask("arviat", "BOOK math teacher 2027-03-01T09:00:00-05:00 60 500") == "OK"
    for (name, party) in [("classroom", "arviat"), ("server", "library"), ("studio", "teacher")] {
      _ = hello(name, party)
    }

    expect say("classroom", "CALL lesson math") == ""
    expect say("server", "ANSWER") == ""
    expect say("studio", "ANSWER") == "OK 1 arviat teacher lesson math"
    expect receive("server") == ""
  })
}

test "a request that a party can't make closes its connection" {
  with_relay(() => {
    expect ask("arviat", "BOOK math teacher 2027-03-01T09:00:00-05:00 60 500") == "OK"
    for (party, line, error) in [
      ("iqaluit", "CALL lesson math", "missing"),
      ("iqaluit", "CALL browsing arviat", "missing"),
      ("iqaluit", "CALL bulk library 0", "bad"),
      ("iqaluit", "ANSWER", "unknown"),
      ("arviat", "ANSWER arviat math", "unknown"),
      ("teacher", "CALL browsing library", "unknown"),
      ("teacher", "LEFT", "unknown"),
    ] {
      expect ask_last(party, "{line}\nLEFT") == "ERR {error}\n"
    }
  })
}

test "a caller who hangs up isn't paired" {
  with_relay(() => {
    _ = hello("classroom", "arviat")
    expect say("classroom", "CALL browsing library") == ""
    close("classroom")
    _ = hello("server", "library")
    expect say("server", "ANSWER") == ""
  })
}

test "when one end closes, the other gets its last bytes and then the close" {
  with_relay(() => {
    pair("classroom", "arviat", "browsing library", "server", "library")
    send("server", "the end")
    close("server")
    expect read_to_close("classroom") == "the end"
  })
}

test "a call may wait for hours, and a session may be silent for hours" {
  with_relay(() => {
    _ = hello("classroom", "arviat")
    expect say("classroom", "CALL browsing library") == ""
    wait(3h)
    _ = hello("server", "library")
    expect say("server", "ANSWER") == "OK 1 arviat library browsing"
    expect receive("classroom") == "OK 1 arviat library browsing\n"
    for _ in 0..2 {
      wait(3h)
      send("classroom", "still here")
      expect receive("server") == "still here"
    }
  })
}

test "calls and answers that arrive together are paired one to one" {
  with_relay(() => {
    ends = [
      ("arviat", "CALL browsing library"),
      ("iqaluit", "CALL browsing library"),
      ("library", "ANSWER"),
      ("library", "ANSWER"),
    ]
    for i, (party, _) in ends { _ = hello("end-{i}", party) }
    greetings = simulate(only: [], () => tasks.map_index(4, i => say("end-{i}", ends[i].1)))
    expect greetings[0].contains("arviat") and greetings[1].contains("iqaluit")
    expect greetings[..2].sorted() == greetings[2..].sorted()

    for i in 0..2 { send("end-{i}", greetings[i]) }
    for i in 2..4 { expect receive("end-{i}") == greetings[i] }
  })
}

test "a school that makes too many calls shuts out neither its own lessons nor another school" {
  with_relay(() => {
    for i in 0..=switchboard.max_calls {
      _ = hello("tab-{i}", "iqaluit")
      reply = write_bytes("tab-{i}", "CALL browsing library\n", 10ms)
      expect reply.bytes() == if i < switchboard.max_calls { "" } else { "ERR busy\n" }
    }

    expect ask("iqaluit", "BOOK math teacher 2027-03-01T09:00:00-05:00 60 500") == "OK"
    pair("class", "iqaluit", "lesson math", "studio", "teacher")

    _ = hello("classroom", "arviat")
    expect say("classroom", "CALL browsing library") == ""
    for school in ["iqaluit", "arviat", "iqaluit"] {
      _ = hello("server", "library")
      expect say("server", "ANSWER").contains(school)
      close("server")
    }
  })
}
