// A course's sessions, and which of its meetings pays for them.
import server/scenarios { power_loss, start, wait }
import ./plan { PlanFile }
import ./samples { math_course, small_plan }
import ./scenes { ask, carry_at, count_received, filler, hello, left, lessons, overfill_classroom }
import ./scenes { pair, receive, say, send, set_clock, with_example, with_plan, with_relay }

with scenarios

// Returns what each of the school's lessons has left.
fn bytes_left(school: Str) -> List<Int> {
  lessons(school).filter_map(row => row.words().last()?.to_int())
}

test "a session that stays open all week is paid for by whichever meeting is on" {
  with_example(() => {
    expect ask("arviat", math_course) == "OK 10"
    set_clock("2027-03-01T08:55:00-05:00")
    _ = hello("class", "arviat")
    _ = hello("studio", "teacher")
    expect say("class", "CALL lesson math") == ""
    expect say("studio", "ANSWER arviat math") == "OK 1 arviat teacher lesson math"
    expect receive("class") == "OK 1 arviat teacher lesson math\n"

    carry_at("2027-03-01T08:55:00-05:00", 1_000)
    carry_at("2027-03-01T09:10:00-05:00", 2_000)
    expect bytes_left("arviat")[0] == 999_998_000
    carry_at("2027-03-01T09:50:00-05:00", 4_000)
    carry_at("2027-03-05T09:00:00-05:00", 8_000)
    expect bytes_left("arviat")[0] == 999_992_000
    expect (left("arviat", "spent"), left("arviat", "reserved")) == (15_000, 5_999_992_000)

    carry_at("2027-04-05T09:00:00-04:00", 16_000)
    expect bytes_left("arviat") == [999_984_000, 1_000_000_000]
  })
}

test "a meeting that runs out takes nothing from the others" {
  with_example(() => {
    expect ask("arviat", math_course.replace("1000000000", "1000")) == "OK 10"
    pair("class", "arviat", "lesson math", "studio", "teacher")
    carry_at("2027-03-01T09:10:00-05:00", 1_500)
    expect bytes_left("arviat") == [0] + List.filled(9, 1_000)
    expect (left("arviat", "spent"), left("arviat", "reserved")) == (1_500, 6_000)
  })
}

test "a course can be called and answered while it has a meeting left, also after a restart" {
  with_example(() => {
    expect ask("arviat", math_course) == "OK 10"
    power_loss()
    start([])
    set_clock("2027-03-30T12:00:00-04:00")
    _ = hello("studio", "teacher")
    _ = hello("class", "arviat")
    expect say("studio", "ANSWER arviat math") == ""
    expect say("class", "CALL lesson math") == "OK 2 arviat teacher lesson math"
    expect receive("studio") == "OK 2 arviat teacher lesson math\n"
    carry_at("2027-04-09T09:49:00-04:00", 1_000)
    expect bytes_left("arviat") == [999_999_000]

    set_clock("2027-04-09T09:50:00-04:00")
    expect ask("arviat", "CALL lesson math") == "ERR missing"
    expect ask("teacher", "ANSWER arviat math") == "ERR missing"
  })
}

test "a session doesn't draw on another course, or on one that takes the name after its own" {
  with_example(() => {
    expect ask("arviat", "COURSE math teacher 2027-03-01 2027-03-01 mon 09:00 50 1000") == "OK 1"
    expect ask("iqaluit", "COURSE math teacher 2027-03-01 2027-03-08 mon 09:00 50 1000") == "OK 2"
    expect ask("arviat", "COURSE art teacher 2027-03-01 2027-03-08 mon 09:00 50 1000") == "OK 2"
    pair("class", "arviat", "lesson math", "studio", "teacher")
    carry_at("2027-03-01T09:00:00-05:00", 1_500)
    expect bytes_left("arviat") == [1_000, 0, 1_000]

    set_clock("2027-03-02T09:00:00-05:00")
    expect ask("arviat", "COURSE math teacher 2027-03-01 2027-03-08 mon 09:00 50 1000") == "OK 1"
    carry_at("2027-03-08T09:00:00-05:00", 500)
    expect (bytes_left("arviat"), bytes_left("iqaluit")) == ([1_000, 1_000], [1_000])
  })
}

test "a session goes on when its meeting or its course is canceled, as browsing" {
  with_example(() => {
    expect ask("arviat", math_course) == "OK 10"
    pair("class", "arviat", "lesson math", "studio", "teacher")
    expect ask("arviat", "CANCEL math 2027-03-01") == "OK"
    expect ask("arviat", "CANCEL math 2027-03-01") == "ERR missing"
    expect ask("arviat", "CANCEL math 2027-03-26") == "ERR missing"
    carry_at("2027-03-01T09:10:00-05:00", 1_000)
    expect lessons("arviat").size == 9
    expect (left("arviat", "spent"), left("arviat", "reserved")) == (1_000, 6_000_000_000)

    expect ask("arviat", "CANCEL math") == "OK"
    expect ask("arviat", "LESSONS") == "OK 0"
    expect ask("arviat", math_course.replace("09:00", "10:00")) == "OK 10"
    carry_at("2027-03-01T10:10:00-05:00", 1_000)
    expect (left("arviat", "spent"), left("arviat", "reserved")) == (2_000, 7_000_000_000)
  })
}

test "a session keeps the rest of its course when the meeting that it called for is canceled" {
  with_example(() => {
    expect ask("arviat", math_course) == "OK 10"
    pair("class", "arviat", "lesson math", "studio", "teacher")
    expect ask("arviat", "CANCEL math 2027-03-01") == "OK"
    carry_at("2027-03-05T09:10:00-05:00", 1_000)
    expect bytes_left("arviat")[0] == 999_999_000
  })
}

test "a session doesn't draw on a new booking of its name, even one for the very same time" {
  with_example(() => {
    single = "BOOK math teacher 2027-03-01T09:00:00-05:00 50 1000000000"
    (first, second) = each((math_course, math_course), (math_course, single), (single, math_course))
    expect ask("arviat", first).starts_with("OK")
    power_loss()
    start([])
    pair("class", "arviat", "lesson math", "studio", "teacher")
    expect ask("arviat", "CANCEL math") == "OK"
    expect ask("arviat", second).starts_with("OK")
    carry_at("2027-03-01T09:10:00-05:00", 1_000)
    expect bytes_left("arviat")[0] == 1_000_000_000
  })
}

test "a paused session goes as soon as the next meeting starts" {
  with_relay(() => {
    expect ask("arviat", "COURSE math teacher 2027-03-01 2027-03-02 mon,tue 09:07 50 115000")
      == "OK 2"
    pair("class", "arviat", "lesson math", "studio", "teacher")
    set_clock("2027-03-01T09:10:00-05:00")
    for _ in 0..2 { carry_at("2027-03-01T09:10:00-05:00", 57_500) }

    set_clock("2027-03-02T09:06:47-05:00")
    send("studio", filler(1_000))
    expect count_received("class", 12_900ms) == 0
    expect count_received("class", 200ms) == 1_000
    expect bytes_left("arviat") == [114_000]
  })
}

test "bytes that a slow reader takes after a meeting has started are paid for by that meeting" {
  with_example(() => {
    expect ask("arviat", "COURSE math teacher 2027-03-01 2027-03-05 mon,fri 09:30 50 90000")
      == "OK 2"
    pair("class", "arviat", "lesson math", "studio", "teacher")
    set_clock("2027-03-05T09:29:45-05:00")
    overfill_classroom(from: "studio")
    wait(20s)
    expect count_received("class", 5s) == 100_000
    expect left("arviat", "spent") == 100_000
    expect bytes_left("arviat") == [90_000 - (100_000 - 65_536)]
  })
}

// Jerusalem's clocks go forward on Friday, March 26, so for an hour both meetings are on.
fn with_overlap(scene: fn()) {
  with_plan(PlanFile { ..small_plan(), time_zone: "Asia/Jerusalem" }, () => {
    set_clock("2027-03-25T08:00:00+02:00")
    expect ask("arviat", "COURSE math teacher 2027-03-25 2027-03-26 thu,fri 09:00 1440 1000")
      == "OK 2"
    pair("class", "arviat", "lesson math", "studio", "teacher")
    scene()
  })
}

test "if two meetings are on, the earlier pays, and once it's empty the day's allowance does" {
  with_overlap(() => {
    carry_at("2027-03-26T09:30:00+03:00", 600)
    expect bytes_left("arviat") == [400, 1_000]
    carry_at("2027-03-26T09:40:00+03:00", 600)
    expect bytes_left("arviat") == [0, 1_000]
    carry_at("2027-03-26T10:00:00+03:00", 600)
    expect bytes_left("arviat") == [400]
  })
}

test "if two meetings are on, the session isn't held back while the later has bytes" {
  with_overlap(() => {
    expect ask("arviat", "BOOK rest teacher 2027-03-26T20:00:00+03:00 60 227900") == "OK"
    set_clock("2027-03-26T09:30:00+03:00")
    expect left("arviat", "today") == 25
    carry_at("2027-03-26T09:30:00+03:00", 1_700)
    expect bytes_left("arviat") == [0, 325, 227_900]
  })
}

test "if two meetings are on, the earlier is the one that's extended" {
  with_overlap(() => {
    set_clock("2027-03-26T09:30:00+03:00")
    expect ask("arviat", "EXTEND math 1 0") == "ERR bad"
    expect ask("arviat", "EXTEND math 0 500") == "OK"
    expect bytes_left("arviat") == [1_500, 1_000]
  })
}

test "a meeting can be extended over the start of the next, which keeps its times and its bytes" {
  with_plan(PlanFile { ..small_plan(), time_zone: "Asia/Jerusalem" }, () => {
    set_clock("2027-03-25T09:45:00+02:00")
    expect ask("arviat", "COURSE math teacher 2027-03-25 2027-03-26 thu,fri 09:00 50 1000")
      == "OK 2"
    pair("class", "arviat", "lesson math", "studio", "teacher")
    expect ask("arviat", "EXTEND math 1390 0") == "OK"
    carry_at("2027-03-26T09:30:00+03:00", 600)
    expect lessons("arviat") == [
      "math teacher 2027-03-25T09:00:00+02:00 1440 400",
      "math teacher 2027-03-26T09:00:00+03:00 50 1000",
    ]
  })
}
