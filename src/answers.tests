// Answers that name their class.
import tasks
import server/scenarios { move_clock, write_bytes }
import ./plan { PlanFile }
import ./samples { small_plan }
import ./scenes { ask, ask_last, dial, filler, hello, left, receive, say, send, set_clock }
import ./scenes { with_plan }

with scenarios

// Arviat's math is on, and Iqaluit's starts in an hour.
fn with_two_classes(scene: fn()) {
  with_plan(PlanFile { ..small_plan(), cap_bytes: 2_530_000_000 }, () => {
    set_clock("2027-03-01T09:00:00-05:00")
    expect ask("arviat", "BOOK math teacher 2027-03-01T09:00:00-05:00 60 1000000") == "OK"
    expect ask("iqaluit", "BOOK math teacher 2027-03-01T10:00:00-05:00 60 1000000") == "OK"
    scene()
  })
}

test "a teacher gets the class that was named, though other calls have waited longer" {
  with_two_classes(() => {
    expect dial("early", "iqaluit", "CALL lesson math") == ""
    expect dial("tab", "arviat", "CALL browsing teacher") == ""
    expect dial("class", "arviat", "CALL lesson math") == ""
    expect dial("studio", "teacher", "ANSWER arviat math") == "OK 3 arviat teacher lesson math"
    expect receive("class") == "OK 3 arviat teacher lesson math\n"

    send("studio", filler(1_000))
    expect receive("class") == filler(1_000)
    expect ask("arviat", "LESSONS") == "OK 1\nmath teacher 2027-03-01T09:00:00-05:00 60 999000"
    expect left("iqaluit", "spent") == 0
    expect dial("next", "teacher", "ANSWER") == "OK 1 iqaluit teacher lesson math"
  })
}

test "a call goes to the answer that names it, then to a plain one, and never to another class's" {
  with_two_classes(() => {
    for i, line in ["ANSWER", "ANSWER iqaluit math", "ANSWER arviat math"] {
      expect dial("studio-{i}", "teacher", line) == ""
    }

    expect dial("first", "arviat", "CALL lesson math") == "OK 4 arviat teacher lesson math"
    expect receive("studio-2") == "OK 4 arviat teacher lesson math\n"
    expect dial("second", "arviat", "CALL lesson math") == "OK 5 arviat teacher lesson math"
    expect receive("studio-0") == "OK 5 arviat teacher lesson math\n"
    expect dial("third", "arviat", "CALL lesson math") == ""
    expect dial("early", "iqaluit", "CALL lesson math") == "OK 7 iqaluit teacher lesson math"
    expect receive("studio-1") == "OK 7 iqaluit teacher lesson math\n"

    send("studio-1", filler(1_000))
    expect receive("early") == filler(1_000)
    expect (left("iqaluit", "spent"), left("iqaluit", "reserved")) == (1_000, 1_000_000)
  })
}

test "an answer that's refused is closed, and leaves the call waiting" {
  with_two_classes(() => {
    expect dial("class", "arviat", "CALL lesson math") == ""
    expect ask_last("library", "ANSWER arviat math") == "ERR missing\n"
    expect ask_last("teacher", "ANSWER arviat art") == "ERR missing\n"
    expect ask_last("teacher", "ANSWER nowhere math") == "ERR missing\n"
    expect ask_last("teacher", "ANSWER arviat Math") == "ERR bad\n"
    expect ask_last("teacher", "ANSWER Arviat math") == "ERR bad\n"
    expect ask_last("teacher", "ANSWER arviat") == "ERR unknown\n"
    expect ask_last("teacher", "ANSWER arviat Math now") == "ERR unknown\n"
    expect receive("class") == ""
    expect dial("studio", "teacher", "ANSWER arviat math") == "OK 1 arviat teacher lesson math"
  })
}

test "a call that was made to one teacher doesn't go to the one that its lesson is rebooked with" {
  with_two_classes(() => {
    expect dial("before", "arviat", "CALL lesson math") == ""
    expect ask("arviat", "CANCEL math") == "OK"
    expect ask("arviat", "BOOK math videos 2027-03-01T09:00:00-05:00 60 1000000") == "OK"
    expect ask_last("teacher", "ANSWER arviat math") == "ERR missing\n"
    expect dial("server", "videos", "ANSWER arviat math") == ""
    expect dial("after", "arviat", "CALL lesson math") == "OK 3 arviat videos lesson math"
    expect receive("server") == "OK 3 arviat videos lesson math\n"
    expect write_bytes("before", "", 5s).bytes() == "ERR missing\n"
  })
}

test "the booking is checked only when the answer is sent" {
  with_two_classes(() => {
    expect dial("studio", "teacher", "ANSWER arviat math") == ""
    move_clock(1h)
    expect ask_last("teacher", "ANSWER arviat math") == "ERR missing\n"

    expect ask("arviat", "BOOK math teacher 2027-05-04T09:00:00-04:00 60 1000") == "OK"
    expect dial("later", "teacher", "ANSWER arviat math") == ""
    expect dial("class", "arviat", "CALL lesson math") == "OK 3 arviat teacher lesson math"
    expect receive("studio") == "OK 3 arviat teacher lesson math\n"
  })
}

test "named answers count toward the 256, which doesn't refuse one whose call is waiting" {
  with_two_classes(() => {
    for i in 0..256 {
      expect dial("spare-{i}", "teacher", "ANSWER iqaluit math") == ""
    }

    expect ask_last("teacher", "ANSWER iqaluit math") == "ERR busy\n"
    expect ask_last("teacher", "ANSWER") == "ERR busy\n"

    for line in ["ANSWER arviat math", "ANSWER"] {
      expect dial("class for {line}", "arviat", "CALL lesson math") == ""
      greeting = dial(line, "teacher", line)
      expect greeting.ends_with(" arviat teacher lesson math")
      expect receive("class for {line}") == "{greeting}\n"
    }
  })
}

test "when classes and teachers dial together, each teacher gets the class that was named" {
  with_two_classes(() => {
    ends = [
      ("arviat", "CALL lesson math"),
      ("iqaluit", "CALL lesson math"),
      ("teacher", "ANSWER iqaluit math"),
      ("teacher", "ANSWER arviat math"),
    ]
    for i, (party, _) in ends { _ = hello("end-{i}", party) }
    greetings = simulate(only: [], () => tasks.map_index(4, i => say("end-{i}", ends[i].1)))
    expect greetings[0].contains("arviat") and greetings[3] == greetings[0]
    expect greetings[1].contains("iqaluit") and greetings[2] == greetings[1]
  })
}
