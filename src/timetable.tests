// A remote party's LESSONS.
import tasks
import server/scenarios { checkpoint }
import ./samples { math_course }
import ./scenes { ask, ask_last, filler, hello, pair, receive, send, set_clock, with_example }

with scenarios

// Returns the lines of the reply, which has to end with the connection closing.
fn timetable_of(party: Str, line: Str = "LESSONS") -> List<Text> {
  ask_last(party, line).lines().map(row => Text(row))
}

test "each party gets its own lessons at every school, and then the connection closes" {
  with_example(() => {
    expect ask("arviat", math_course) == "OK 10"
    expect ask("iqaluit", "COURSE art teacher 2027-03-01 2027-03-01 mon 09:00 50 1000") == "OK 1"
    expect ask("iqaluit", "BOOK reading library 2027-03-01T08:30:00-05:00 60 1000") == "OK"

    rows = timetable_of("teacher")
    expect rows.size == 12
    expect rows[..4] == [
      "OK 11",
      "arviat math 2027-03-01T09:00:00-05:00 50",
      "iqaluit art 2027-03-01T09:00:00-05:00 50",
      "arviat math 2027-03-05T09:00:00-05:00 50",
    ]
    expect rows[11] == "arviat math 2027-04-09T09:00:00-04:00 50"
    expect timetable_of("library") == ["OK 1", "iqaluit reading 2027-03-01T08:30:00-05:00 60"]
    expect timetable_of("videos") == ["OK 0"]
    expect timetable_of("videos", "LESSONS teacher") == ["ERR unknown"]
  })
}

test "a timetable has what's on and what's to come, in order of start, school and name" {
  with_example(() => {
    for (school, name, at) in [
      ("iqaluit", "art", "09:00"),
      ("arviat", "math", "09:00"),
      ("arviat", "drama", "09:00"),
      ("iqaluit", "music", "08:01"),
      ("arviat", "ended", "08:00"),
      ("arviat", "canceled", "10:00"),
    ] {
      expect ask(school, "BOOK {name} teacher 2027-03-01T{at}:00-05:00 30 1") == "OK"
    }

    expect ask("arviat", "CANCEL canceled") == "OK"
    set_clock("2027-03-01T08:30:00-05:00")
    expect timetable_of("teacher") == [
      "OK 4",
      "iqaluit music 2027-03-01T08:01:00-05:00 30",
      "arviat drama 2027-03-01T09:00:00-05:00 30",
      "arviat math 2027-03-01T09:00:00-05:00 30",
      "iqaluit art 2027-03-01T09:00:00-05:00 30",
    ]
  })
}

test "a party that asks on many connections at once gets one timetable, and so does each other" {
  with_example(() => {
    parties = ["teacher", "teacher", "teacher", "teacher", "library", "videos"]
    for i, party in parties { _ = hello("desk-{i}", party) }
    began = checkpoint().at
    replies = tasks.map_index(parties.size, i => scenes.say("desk-{i}", "LESSONS"))
    expect replies[..4].sorted() == ["ERR busy", "ERR busy", "ERR busy", "OK 0"]
    expect replies[4..] == ["OK 0", "OK 0"]

    // The three take turns, with a rest before each.
    expect checkpoint().at - began >= 75
  })
}

test "a party that doesn't read its timetable holds one connection, and holds up nobody" {
  with_example(() => {
    for i in 0..8 {
      expect ask(
        "arviat",
        "COURSE c{i} teacher 2027-03-01 2028-02-29 mon,tue,wed,thu,fri 08:00 50 99",
      ) == "OK 260"
    }

    _ = hello("stalled", "teacher")

    // The listing is larger than the 65,536 bytes that it has room for.
    send("stalled", "LESSONS\n")
    scenarios.wait(1s)
    expect timetable_of("teacher") == ["ERR busy"]
    expect timetable_of("library") == ["OK 0"]
    pair("class", "arviat", "lesson c0", "studio", "teacher")
    send("studio", filler(99))
    expect receive("class") == filler(99)

    scenarios.close("stalled")
    scenarios.wait(1s)
    expect timetable_of("teacher").size == 1 + 8 * 260
  })
}
