// Starting the relay, and starting it again with another plan.
import server/scenarios { checkpoint, send_sigterm, start }
import ./amounts { Name }
import ./plan { PlanFile, Weight }
import ./samples { example_plan, small_plan }
import ./scenes { ask, filler, left, lessons, pair, receive, restart_with, send, set_clock }
import ./scenes { with_example, with_relay }

with scenarios

fn small_plan_for(schools: [(Name, Weight)]) -> PlanFile {
  PlanFile { ..small_plan(), schools: Map.of_pairs(schools) }
}

fn equal_weights() -> PlanFile { small_plan_for([("iqaluit", 1), ("arviat", 1)]) }

fn without_arviat() -> PlanFile { small_plan_for([("iqaluit", 10)]) }

test "new shares apply at once, and what was spent or reserved still counts" {
  with_relay(() => {
    set_clock("2027-03-01T09:00:00-05:00")
    expect ask("iqaluit", "BOOK math teacher 2027-03-02T09:00:00-05:00 60 1000000") == "OK"
    pair("classroom", "iqaluit", "browsing library", "server", "library")
    send("server", filler(5_000))
    expect receive("classroom") == filler(5_000)

    restart_with(equal_weights())
    expect (left("iqaluit", "free"), left("arviat", "free")) == (260_000, 1_265_000)
  })
}

test "a plan that would break a booking is refused, and changes nothing" {
  with_relay(() => {
    expect ask("arviat", "BOOK art teacher 2027-03-02T09:00:00-05:00 60 1") == "OK"
    expect ask("iqaluit", "BOOK math teacher 2027-05-04T09:00:00-04:00 60 2000000") == "OK"
    since = checkpoint()
    restart_with(equal_weights())
    expect since.exit_codes() == [0, 2]
    expect since.was_logged("than its new share")

    restart_with(small_plan())
    expect left("arviat", "share") == 230_000
  })
}

test "a time zone that would take a lesson out of its month is refused, until the lesson ends" {
  with_relay(() => {
    (starts, minutes, zone) = each(
      ("2027-03-31T23:00:00-04:00", 60, "Halifax"),   // It would all be in April.
      ("2027-03-31T22:00:00-04:00", 61, "Halifax"),   // Its last minute would.
      ("2027-04-01T00:59:00-04:00", 60, "Winnipeg"),  // Its first minute would be in March.
    )
    expect ask("arviat", "BOOK math teacher {starts} {minutes} 5000") == "OK"
    since = checkpoint()
    restart_with(PlanFile { ..small_plan(), time_zone: "America/{zone}" })
    expect since.exit_codes() == [0, 2]
    expect since.was_logged("into another month")

    set_clock(starts)
    start([])
    expect since.exit_codes() == [0, 2, 2]

    scenarios.move_clock(minutes * 1m)
    start([])
    expect ask("arviat", "LESSONS") == "OK 0"
  })
}

test "a time zone that would take a lesson's extension out of its month is refused" {
  with_relay(() => {
    set_clock("2027-03-31T22:30:00-04:00")
    expect ask("arviat", "BOOK math teacher 2027-03-31T22:00:00-04:00 60 5000") == "OK"
    expect ask("arviat", "EXTEND math 1 0") == "OK"
    since = checkpoint()
    restart_with(PlanFile { ..small_plan(), time_zone: "America/Halifax" })
    expect since.exit_codes() == [0, 2]
    expect since.was_logged("into another month")
  })
}

test "a time zone that leaves each lesson in its month is adopted" {
  with_relay(() => {
    expect ask("arviat", "BOOK math teacher 2027-03-31T22:00:00-04:00 60 5000") == "OK"
    restart_with(PlanFile { ..small_plan(), time_zone: "America/Halifax" })
    expect ask("arviat", "LESSONS") == "OK 1\nmath teacher 2027-03-31T23:00:00-03:00 60 5000"
  })
}

test "a lesson that has ended doesn't stand in the way of a smaller share" {
  with_relay(() => {
    expect ask("iqaluit", "BOOK math teacher 2027-03-02T09:00:00-05:00 60 2000000") == "OK"
    set_clock("2027-03-02T10:00:00-05:00")
    restart_with(equal_weights())
    expect left("iqaluit", "free") == 1_265_000
  })
}

test "new shares apply to a later month that has bookings, so its shares still fit the cap" {
  with_relay(() => {
    expect ask("iqaluit", "BOOK math teacher 2027-05-04T09:00:00-04:00 60 1265000") == "OK"
    restart_with(equal_weights())
    expect ask("arviat", "BOOK art teacher 2027-05-04T09:00:00-04:00 60 1265000") == "OK"
    for school in ["iqaluit", "arviat"] {
      expect ask(school, "BOOK more teacher 2027-05-05T09:00:00-04:00 60 1") == "ERR funds"
    }
  })
}

test "a school that has used the month can only be taken out of the plan in the next" {
  with_relay(() => {
    pair("classroom", "arviat", "browsing library", "server", "library")
    send("server", filler(1))
    expect receive("classroom") == filler(1)

    since = checkpoint()
    restart_with(without_arviat())
    expect since.exit_codes() == [0, 2]
    expect since.was_logged("than its new share")

    set_clock("2027-04-01T00:00:00-04:00")
    start([])
    expect left("iqaluit", "share") == 2_530_000
  })
}

test "a teacher can't be renamed until their lesson is canceled or has ended" {
  with_example(() => {
    renamed = PlanFile { ..example_plan(), remotes: ["tutor", "library", "videos"] }
    expect ask("arviat", samples.math_lesson) == "OK"
    set_clock("2027-03-01T08:30:00-05:00")
    send_sigterm()
    since = checkpoint()
    restart_with(renamed)
    expect since.exit_codes() == [2]
    expect since.was_logged("no remote teacher, whom arviat has booked for math")

    restart_with(example_plan())
    expect lessons("arviat") == ["math teacher 2027-03-01T09:00:00-05:00 50 1000000000"]
    if each(true, false) {
      expect ask("arviat", "CANCEL math") == "OK"
    } else {
      set_clock("2027-03-01T09:50:00-05:00")
    }

    restart_with(renamed)
    expect lessons("arviat") == []
  })
}

test "a teacher can't be taken out of the plan while a course has a meeting left in any month" {
  with_example(() => {
    expect ask("arviat", "COURSE art teacher 2027-04-05 2027-04-12 mon 09:00 50 1000") == "OK 2"
    expect ask("arviat", "CANCEL art 2027-04-05") == "OK"
    since = checkpoint()
    restart_with(PlanFile { ..example_plan(), remotes: ["library"] })
    expect since.exit_codes() == [0, 2]
    expect since.was_logged("no remote teacher, whom arviat has booked for art")

    set_clock("2027-04-12T09:50:00-04:00")
    start([])
    expect ask("arviat", "LESSONS") == "OK 0"
  })
}

test "the relay doesn't start if a token's owner isn't in the plan" {
  with_relay(() => {
    restart_with(without_arviat())
    since = checkpoint()
    start([scenes.tokens_for(small_plan())])
    expect since.exit_codes() == [0, 2]
    expect since.was_logged("isn't in the plan")
  })
}

test "the relay logs how many waiting answers each remote party is sure of" {
  with_relay(() => {
    send_sigterm()
    since = checkpoint()
    start([])
    expect since.was_logged("each remote party is sure of 256 waiting answers")
  })
}
