// Starting the relay, and starting it again with another plan.
import io
import server/scenarios { checkpoint, send_sigterm, start }
import ./samples
import ./scenes { ask, filler, left, lessons, pair, receive, send, set_clock }
import ./scenes { with_example, with_relay }

with scenarios

fn restart_with_edit(before: Str, after: Str) {
  send_sigterm()
  io.save("plan.json", samples.plan_json.replace(before, after))
  start([])
}

fn restart_with_weights(weights: Str) { restart_with_edit(`"iqaluit": 10, "arviat": 1`, weights) }

test "new shares apply at once, and what was spent or reserved still counts" {
  with_relay(() => {
    set_clock("2027-03-01T09:00:00-05:00")
    expect ask("iqaluit", "BOOK math teacher 2027-03-02T09:00:00-05:00 60 1000000") == "OK"
    pair("classroom", "iqaluit", "browsing library", "server", "library")
    send("server", filler(5_000))
    expect receive("classroom") == filler(5_000)

    restart_with_weights(`"iqaluit": 1, "arviat": 1`)
    expect (left("iqaluit", "free"), left("arviat", "free")) == (260_000, 1_265_000)
  })
}

test "a plan that would break a booking is refused, and changes nothing" {
  with_relay(() => {
    expect ask("arviat", "BOOK art teacher 2027-03-02T09:00:00-05:00 60 1") == "OK"
    expect ask("iqaluit", "BOOK math teacher 2027-05-04T09:00:00-04:00 60 2000000") == "OK"
    since = checkpoint()
    restart_with_weights(`"iqaluit": 1, "arviat": 1`)
    expect since.exit_codes() == [0, 2]
    expect since.was_logged("than its new share")

    io.save("plan.json", samples.plan_json)
    start([])
    expect left("arviat", "share") == 230_000
  })
}

test "a time zone that would take a lesson out of its month is refused, until the lesson ends" {
  with_relay(() => {
    (starts, minutes, zone) = each(
      ("2027-03-31T23:00:00-04:00", 60, "Halifax"),   // It would all be in April.
      ("2027-03-31T22:00:00-04:00", 61, "Halifax"),   // Its last minute would.
      ("2027-04-01T00:59:00-04:00", 60, "Winnipeg"),  // Its first minute would be in March.
    )
    expect ask("arviat", "BOOK math teacher {starts} {minutes} 5000") == "OK"
    since = checkpoint()
    restart_with_edit("Iqaluit", zone)
    expect since.exit_codes() == [0, 2]
    expect since.was_logged("into another month")

    set_clock(starts)
    start([])
    expect since.exit_codes() == [0, 2, 2]

    scenarios.move_clock(minutes * 1m)
    start([])
    expect ask("arviat", "LESSONS") == "OK 0"
  })
}

test "a time zone that would take a lesson's extension out of its month is refused" {
  with_relay(() => {
    set_clock("2027-03-31T22:30:00-04:00")
    expect ask("arviat", "BOOK math teacher 2027-03-31T22:00:00-04:00 60 5000") == "OK"
    expect ask("arviat", "EXTEND math 1 0") == "OK"
    since = checkpoint()
    restart_with_edit("Iqaluit", "Halifax")
    expect since.exit_codes() == [0, 2]
    expect since.was_logged("into another month")
  })
}

test "a time zone that leaves each lesson in its month is adopted" {
  with_relay(() => {
    expect ask("arviat", "BOOK math teacher 2027-03-31T22:00:00-04:00 60 5000") == "OK"
    restart_with_edit("Iqaluit", "Halifax")
    expect ask("arviat", "LESSONS") == "OK 1\nmath teacher 2027-03-31T23:00:00-03:00 60 5000"
  })
}

test "a lesson that has ended doesn't stand in the way of a smaller share" {
  with_relay(() => {
    expect ask("iqaluit", "BOOK math teacher 2027-03-02T09:00:00-05:00 60 2000000") == "OK"
    set_clock("2027-03-02T10:00:00-05:00")
    restart_with_weights(`"iqaluit": 1, "arviat": 1`)
    expect left("iqaluit", "free") == 1_265_000
  })
}

test "new shares apply to a later month that has bookings, so its shares still fit the cap" {
  with_relay(() => {
    expect ask("iqaluit", "BOOK math teacher 2027-05-04T09:00:00-04:00 60 1265000") == "OK"
    restart_with_weights(`"iqaluit": 1, "arviat": 1`)
    expect ask("arviat", "BOOK art teacher 2027-05-04T09:00:00-04:00 60 1265000") == "OK"
    for school in ["iqaluit", "arviat"] {
      expect ask(school, "BOOK more teacher 2027-05-05T09:00:00-04:00 60 1") == "ERR funds"
    }
  })
}

test "a school that has used the month can only be taken out of the plan in the next" {
  with_relay(() => {
    pair("classroom", "arviat", "browsing library", "server", "library")
    send("server", filler(1))
    expect receive("classroom") == filler(1)

    since = checkpoint()
    send_sigterm()
    io.save("plan.json", samples.plan_json.replace(`, "arviat": 1`, ""))
    start(["TOKENS=iqaluit:iqaluit-0123456789abcdef"])
    expect since.exit_codes() == [0, 2]
    expect since.was_logged("than its new share")

    set_clock("2027-04-01T00:00:00-04:00")
    start(["TOKENS=iqaluit:iqaluit-0123456789abcdef"])
    expect left("iqaluit", "share") == 2_530_000
  })
}

// Starts the relay with the example plan, in which the teacher's party has that name.
fn start_with_teacher(name: Str) {
  io.save("plan.json", samples.example_json.replace("teacher", name))
  start(["TOKENS=arviat:arviat-0123456789abcdef,{name}:{name}-0123456789abcdef"])
}

test "a teacher can't be renamed until their lesson is canceled or has ended" {
  with_example(() => {
    expect ask("arviat", samples.math_lesson) == "OK"
    set_clock("2027-03-01T08:30:00-05:00")
    send_sigterm()
    since = checkpoint()
    start_with_teacher("tutor")
    expect since.exit_codes() == [2]
    expect since.was_logged("no remote teacher, whom arviat has booked for math")

    start_with_teacher("teacher")
    expect lessons("arviat") == ["math teacher 2027-03-01T09:00:00-05:00 50 1000000000"]
    if each(true, false) {
      expect ask("arviat", "CANCEL math") == "OK"
    } else {
      set_clock("2027-03-01T09:50:00-05:00")
    }

    send_sigterm()
    start_with_teacher("tutor")
    expect lessons("arviat") == []
  })
}

test "the relay doesn't start if a token's owner isn't in the plan" {
  with_relay(() => {
    since = checkpoint()
    restart_with_weights(`"iqaluit": 1`)
    expect since.exit_codes() == [0, 2]
    expect since.was_logged("isn't in the plan")
  })
}

test "the relay logs how many waiting answers each remote party is sure of" {
  with_relay(() => {
    send_sigterm()
    since = checkpoint()
    start([])
    expect since.was_logged("each remote party is sure of 256 waiting answers")
  })
}
