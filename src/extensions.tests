// Giving a lesson that's on more minutes or bytes, with EXTEND.
import tasks
import server/scenarios { power_loss, set_disk_fault, start, wait }
import ./samples { math_course, math_lesson, monday_at }
import ./scenes { ask, carry_at, count_received, filler, hello, left, lessons, overfill_classroom }
import ./scenes { pair, receive, say, send, set_clock, with_example }

with scenarios

const math = "math teacher 2027-03-01T09:00:00-05:00"

// The scene begins at 09:45, with five minutes of Arviat's lesson left.
fn with_lesson_on(scene: fn()) {
  with_example(() => {
    expect ask("arviat", math_lesson) == "OK"
    set_clock(monday_at("09:45"))
    scene()
  })
}

test "an extension shows at once, and what's unused comes back at the new end" {
  with_lesson_on(() => {
    expect ask("arviat", "EXTEND math 15 500000000") == "OK"
    expect lessons("arviat") == ["{math} 65 1500000000"]
    expect ask("teacher", "LESSONS") == "OK 1\narviat math 2027-03-01T09:00:00-05:00 65"
    expect ask("arviat", "LEFT")
      .contains(" reserved=1500000000 free=123500000000 today=5880952380 ")

    set_clock(monday_at("10:04"))
    expect lessons("arviat") == ["{math} 65 1500000000"]
    set_clock(monday_at("10:05"))
    expect ask("arviat", "LESSONS") == "OK 0"
    expect ask("arviat", "LEFT").contains(" reserved=0 free=125000000000 ")
  })
}

test "a class can call its teacher again in the extra minutes" {
  with_lesson_on(() => {
    expect ask("arviat", "EXTEND math 15 500000000") == "OK"
    set_clock(monday_at("09:55"))
    _ = hello("class", "arviat")
    _ = hello("studio", "teacher")
    expect say("class", "CALL lesson math") == ""
    expect say("studio", "ANSWER arviat math") == "OK 1 arviat teacher lesson math"
    expect receive("class") == "OK 1 arviat teacher lesson math\n"

    send("studio", filler(2_000))
    expect receive("class") == filler(2_000)
    expect lessons("arviat") == ["{math} 65 1499998000"]
    expect ask("arviat", "LEFT").contains(" spent=2000 reserved=1499998000 ")
  })
}

test "minutes and bytes can be added apart, more than once, and outlast a power cut" {
  with_example(() => {
    expect ask("arviat", math_lesson) == "OK"
    set_clock(monday_at("09:00"))
    expect ask("arviat", "EXTEND math 10 0") == "OK"
    expect ask("arviat", "EXTEND math 0 7") == "OK"
    set_clock(monday_at("09:55"))
    expect ask("arviat", "EXTEND math 5 0") == "OK"

    power_loss()
    start([])
    expect lessons("arviat") == ["{math} 65 1000000007"]
  })
}

test "only the meeting that's on is extended, and canceling it frees the extension too" {
  with_example(() => {
    expect ask("arviat", math_course) == "OK 10"
    others = copy lessons("arviat")[1..]
    expect others.size == 9 and others.all(row => row.ends_with(" 50 1000000000"))
    set_clock(monday_at("09:45"))
    expect ask("arviat", "EXTEND math 15 500000000") == "OK"
    expect lessons("arviat") == ["{math} 65 1500000000"] + others
    expect left("arviat", "reserved") == 7_500_000_000

    set_clock(monday_at("10:00"))
    expect ask("arviat", "CANCEL math 2027-03-01") == "OK"
    expect left("arviat", "reserved") == 6_000_000_000
    expect ask("arviat", "EXTEND math 5 0") == "ERR missing"
    expect lessons("arviat") == others
  })
}

test "only a school's own lesson can be extended, and only while it's on" {
  with_example(() => {
    expect ask("arviat", math_lesson) == "OK"
    set_clock(monday_at("08:59"))
    expect ask("arviat", "EXTEND math 5 0") == "ERR missing"
    set_clock(monday_at("09:45"))
    expect ask("iqaluit", "EXTEND math 5 0") == "ERR missing"
    expect ask("teacher", "EXTEND math 5 0") == "ERR unknown"
    expect lessons("arviat") == ["{math} 50 1000000000"]
    set_clock(monday_at("09:50"))
    expect ask("arviat", "EXTEND math 5 0") == "ERR missing"
  })
}

test "a refusal gives the first reason that applies, and changes nothing" {
  with_lesson_on(() => {
    _ = hello("office", "arviat")
    for (arguments, reply) in [
      ("art 5 0", "ERR missing"),
      ("art 0 0", "ERR bad"),
      ("math -5 0", "ERR bad"),
      ("math 5 x", "ERR bad"),
      ("math 5 -1", "ERR bad"),
      ("math x 5", "ERR bad"),
      ("Math 5 0", "ERR bad"),
      ("art 1441 0", "ERR bad"),
      ("art 0 1000000000000001", "ERR bad"),
      ("art 1440 1000000000000000", "ERR missing"),
      ("math 1391 124000000001", "ERR bad"),
      ("math 15 124000000001", "ERR funds"),
      ("math 0 1000000000000000", "ERR funds"),
    ] {
      expect say("office", "EXTEND {arguments}") == reply
      expect lessons("arviat") == ["{math} 50 1000000000"]
    }

    expect say("office", "EXTEND math 1390 124000000000") == "OK"
    expect say("office", "EXTEND math 1 0") == "ERR bad"
    expect lessons("arviat") == ["{math} 1440 125000000000"]
    expect left("arviat", "free") == 0
  })
}

test "a lesson can be extended to the end of its month, at the daytime price, and no further" {
  with_example(() => {
    late = "late teacher 2027-03-31T23:00:00-04:00"
    expect ask("arviat", "BOOK {late} 50 1000") == "OK"
    set_clock("2027-03-31T23:45:00-04:00")
    expect ask("arviat", "EXTEND late 11 125000000000") == "ERR funds"
    expect ask("arviat", "EXTEND late 11 500") == "ERR split"
    expect lessons("arviat") == ["{late} 50 1000"]
    expect ask("arviat", "EXTEND late 10 500") == "OK"
    expect lessons("arviat") == ["{late} 60 1500"]
    expect left("arviat", "free") == 125_000_000_000 - 1_500
  })
}

test "extensions that are asked for at once add up, until the bytes run out" {
  with_lesson_on(() => {
    for i in 0..3 { _ = hello("room-{i}", "arviat") }
    replies = simulate(only: [], () => {
      tasks.map_index(3, i => say("room-{i}", "EXTEND math 10 60000000000"))
    })

    expect replies.sorted() == ["ERR funds", "OK", "OK"]
    expect lessons("arviat") == ["{math} 70 121000000000"]
  })
}

test "an extension is confirmed only once it's saved" {
  with_lesson_on(() => {
    set_disk_fault(:full)
    expect ask("arviat", "EXTEND math 15 500000000") == "ERR down"
    set_disk_fault(:ok)
    expect lessons("arviat") == ["{math} 50 1000000000"]
  })
}

// This runs many times, with a crash, a power cut or a bad disk at each write and sync in turn.
test "whatever fails, a lesson gets both the minutes and the bytes, or neither" {
  with_lesson_on(() => {
    _ = hello("office", "arviat")
    reply = simulate(() => say("office", "EXTEND math 15 500000000"))
    power_loss()
    start([])
    rows = lessons("arviat")
    expect rows == ["{math} 65 1500000000"] or (rows == ["{math} 50 1000000000"] and reply != "OK")
  })
}

// ## Sessions that are already open

test "a session goes on using its lesson through each extension, until the new end" {
  with_example(() => {
    expect ask("arviat", each(math_lesson, math_course)).starts_with("OK")
    pair("class", "arviat", "lesson math", "studio", "teacher")
    carry_at(monday_at("09:45"), 1_000)
    expect ask("arviat", "EXTEND math 10 0") == "OK"
    carry_at(monday_at("09:46"), 2_000)
    carry_at(monday_at("09:55"), 4_000)
    expect ask("arviat", "EXTEND math 5 7") == "OK"
    carry_at(monday_at("10:04"), 8_000)
    expect lessons("arviat")[0] == "{math} 65 999985007"

    set_clock(monday_at("10:05"))
    today = left("arviat", "today")
    carry_at(monday_at("10:05"), 500)
    expect (left("arviat", "spent"), left("arviat", "today")) == (15_500, today - 500)
  })
}

test "a call that was waiting before the extension is answered after the old end, and uses it" {
  with_lesson_on(() => {
    _ = hello("class", "arviat")
    expect say("class", "CALL lesson math") == ""
    expect ask("arviat", "EXTEND math 15 0") == "OK"
    set_clock(monday_at("09:55"))
    _ = hello("studio", "teacher")
    expect say("studio", "ANSWER arviat math") == "OK 1 arviat teacher lesson math"
    expect receive("class") == "OK 1 arviat teacher lesson math\n"
    carry_at(monday_at("09:56"), 2_000)
    expect lessons("arviat") == ["{math} 65 999998000"]
  })
}

test "a session that has run out and is paused goes on within 5 seconds of getting more bytes" {
  with_example(() => {
    expect ask("arviat", "BOOK {math} 50 1000") == "OK"
    expect ask("arviat", "BOOK rest teacher 2027-03-02T09:00:00-05:00 50 124999999000") == "OK"
    pair("class", "arviat", "lesson math", "studio", "teacher")
    set_clock(monday_at("09:45"))
    send("studio", filler(3_000))
    expect count_received("class", 10s) == 1_000

    // Both are sent together, so that the session has no time to use what's freed as browsing.
    _ = hello("office", "arviat")
    expect say("office", "CANCEL rest\nEXTEND math 0 124999999000") == "OK\nOK"
    expect count_received("class", 5s) == 2_000
    expect lessons("arviat") == ["{math} 50 124999997000"]
  })
}

test "a piece that a slow reader is taking is charged once, to the lesson that was extended" {
  with_lesson_on(() => {
    pair("class", "arviat", "lesson math", "studio", "teacher")
    set_clock("2027-03-01T09:49:40-05:00")
    overfill_classroom(from: "studio")
    expect ask("arviat", "EXTEND math 15 0") == "OK"
    wait(30s)
    expect count_received("class", 5s) == 100_000
    expect lessons("arviat") == ["{math} 65 999900000"]
    expect left("arviat", "spent") == 100_000
  })
}

test "bytes that are carried while their lesson is being extended all come out of it" {
  with_lesson_on(() => {
    pair("class", "arviat", "lesson math", "studio", "teacher")
    _ = hello("office", "arviat")
    simulate(
      only: [],
      () => _ = tasks.all(
        () => for _ in 0..2 { expect say("office", "EXTEND math 5 7") == "OK" },
        () => for _ in 0..2 {
          wait(25ms)  // as long as a command rests
          send("studio", filler(100))
          expect receive("class") == filler(100)
        },
      ),
    )

    expect lessons("arviat") == ["{math} 60 999999814"]
  })
}

test "an extended lesson that's canceled is the same one again only in the words that booked it" {
  with_lesson_on(() => {
    calls_first = each(true, false)
    if calls_first { pair("class", "arviat", "lesson math", "studio", "teacher") }
    expect ask("arviat", "EXTEND math 15 500") == "OK"
    if not calls_first { pair("class", "arviat", "lesson math", "studio", "teacher") }

    expect ask("arviat", "CANCEL math") == "OK"
    (minutes, bytes_left) = each((50, 700), (65, 1_000))
    expect ask("arviat", "BOOK {math} {minutes} 1000") == "OK"
    carry_at(monday_at("09:46"), 300)
    expect lessons("arviat") == ["{math} {minutes} {bytes_left}"]
  })
}
