// Booking and canceling courses.
import tasks
import server/scenarios { power_loss, start }
import ./plan { PlanFile }
import ./samples { example_plan, math_course }
import ./scenes { ask, hello, left, lessons, restart_with, say, set_clock, with_example }

with scenarios

test "a course books a lesson on each of its school days, each in its own month" {
  with_example(() => {
    expect ask("arviat", math_course) == "OK 10"
    winter = ["03-01", "03-05", "03-08", "03-12"].map(day => "{day}T09:00:00-05:00")
    summer =
      ["03-15", "03-19", "03-22", "04-02", "04-05", "04-09"].map(day => "{day}T09:00:00-04:00")
    expect lessons("arviat") == (winter + summer).map(it => "math teacher 2027-{it} 50 1000000000")
    expect ask("arviat", "LEFT")
      .ends_with("reserved=7000000000 free=118000000000 today=5619047619 later_days=20")
    expect left("iqaluit", "reserved") == 0

    set_clock("2027-04-01T00:00:00-04:00")
    expect left("arviat", "reserved") == 3_000_000_000
  })
}

test "a meeting that has begun is booked, and one that has ended isn't" {
  with_example(() => {
    (now, reply) = each(("09:49", "OK 10"), ("09:50", "OK 9"))
    set_clock("2027-03-01T{now}:00-05:00")
    expect ask("arviat", math_course) == reply
  })
}

test "a course that a later month can't pay for books nothing" {
  with_example(() => {
    exam = "BOOK exam teacher 2027-04-20T09:00:00-04:00 60"
    expect ask("arviat", "{exam} 122000000001") == "OK"
    expect ask("arviat", math_course) == "ERR funds 2027-04"
    expect lessons("arviat") == ["exam teacher 2027-04-20T09:00:00-04:00 60 122000000001"]
    expect left("arviat", "reserved") == 0

    expect ask("arviat", "CANCEL exam") == "OK"
    expect ask("arviat", "{exam} 122000000000") == "OK"
    expect ask("arviat", math_course) == "OK 10"
  })
}

test "a course is refused for the first reason that applies, and the connection stays open" {
  with_example(() => {
    expect ask("arviat", math_course) == "OK 10"
    expect ask("arviat", "BOOK exam teacher 2027-05-04T09:00:00-04:00 50 1000") == "OK"
    booked = lessons("arviat")
    _ = hello("office", "arviat")
    for (arguments, reason) in [
      ("art teacher 2027-03-01 2027-04-09 sat 09:00 50 1000", "bad"),
      ("art teacher 2027-03-01 2027-04-09 mon,mon 09:00 50 1000", "bad"),
      ("art teacher 2027-03-01 2027-04-09 mon, 09:00 50 1000", "bad"),
      ("art teacher 2027-03-01 2027-04-09 Mon 09:00 50 1000", "bad"),
      ("art teacher 2027-03-01 2027-04-09 mon 24:00 50 1000", "bad"),
      ("art teacher 2027-03-01 2027-04-09 mon 9:00 50 1000", "bad"),
      ("art teacher 2027-03-01 2027-04-09 mon 09:00:00 50 1000", "bad"),
      ("art teacher 2027-02-29 2027-04-09 mon 09:00 50 1000", "bad"),
      ("art teacher 2027-03-01 2027-4-9 mon 09:00 50 1000", "bad"),
      ("art teacher 2027-03-01 2027-04-09 mon 09:00 1441 1000", "bad"),
      ("art teacher 2027-03-01 2027-04-09 mon 09:00 50 0", "bad"),
      ("art nobody 2027-03-02 2027-03-01 mon 09:00 50 1000", "bad"),
      ("art nobody 2027-03-01 2027-04-09 mon 09:00 50 1000", "missing"),
      ("art nobody 2027-03-26 2027-03-29 mon,fri 09:00 50 1000", "missing"),
      ("art teacher 2027-03-26 2027-03-29 mon,fri 09:00 50 1000", "empty"),
      ("math teacher 0000-01-01 2027-02-28 mon 09:00 50 1000", "empty"),
      ("art teacher 9999-12-31 9999-12-31 mon 09:00 50 1000", "empty"),
      ("art teacher 9999-12-31 9999-12-31 fri 23:59 1440 1000", "far"),
      ("art teacher 2027-03-01 2028-03-03 mon,fri 09:00 50 1000", "far"),
      ("math teacher 0000-01-01 9999-12-31 wed 23:30 50 1000", "far"),
      ("art teacher 2027-03-01 2027-04-09 wed 23:30 50 1000", "split"),
      ("math teacher 2027-03-01 2027-04-09 wed 23:30 50 1000", "split"),
      ("math teacher 2027-05-04 2027-05-04 tue 09:00 50 1000", "exists"),
      ("exam teacher 2027-03-01 2027-04-09 mon 09:00 50 1000000000000000", "exists"),
      ("art teacher 2027-03-01 2027-04-09 fri,mon 09:00 50 1000000000000000", "funds 2027-03"),
    ] {
      expect say("office", "COURSE {arguments}") == "ERR {reason}"
    }

    expect say("office", "BOOK math teacher 2027-05-04T09:00:00-04:00 50 1000") == "ERR exists"
    expect lessons("arviat") == booked
    power_loss()
    start([])
    expect lessons("arviat") == booked
  })
}

test "a time that the clock skips is refused before an unknown teacher is" {
  with_example(() => {
    restart_with(PlanFile { ..example_plan(), time_zone: "Africa/Cairo" })
    expect ask("arviat", "COURSE art nobody 2027-04-01 2027-05-31 fri 00:30 50 1") == "ERR bad"
  })
}

test "only the meetings have to be within 366 days, and not the last date" {
  with_example(() => {
    course = "COURSE art teacher 2028-02-01 2028-03-07 wed"
    expect ask("arviat", "{course} 08:01 50 1") == "ERR far"
    expect ask("arviat", "{course} 08:00 50 1") == "OK 5"
  })
}

test "meetings count toward the month's 500, and the earliest month that's short is named" {
  with_example(() => {
    daily = "mon,tue,wed,thu,fri 09:00 50"
    for i in 1..=23 {
      expect ask("arviat", "COURSE c{i} teacher 2027-03-01 2027-03-31 {daily} 1") == "OK 21"
      expect ask("iqaluit", "COURSE c{i} teacher 2027-06-01 2027-06-29 {daily} 1") == "OK 21"
    }

    for bytes in [1, 1_000_000_000_000] {
      expect ask("arviat", "COURSE c24 teacher 2027-03-01 2027-03-31 {daily} {bytes}")
        == "ERR many 2027-03"
    }

    expect ask("arviat", "COURSE c24 teacher 2027-03-01 2027-03-23 {daily} 1") == "OK 17"
    expect ask("arviat", "BOOK one teacher 2027-03-02T09:00:00-05:00 50 1") == "ERR many"

    longer = "COURSE c24 teacher 2027-05-31 2027-06-30 {daily}"
    expect ask("iqaluit", "{longer} 1") == "ERR many 2027-06"
    expect ask("iqaluit", "{longer} 1000000000000") == "ERR funds 2027-05"
  })
}

test "a course's name is taken until its last meeting ends" {
  with_example(() => {
    expect ask("arviat", math_course) == "OK 10"
    single = "BOOK math teacher 2027-05-04T09:00:00-04:00 50 1000"
    set_clock("2027-04-09T09:49:58-04:00")
    expect ask("arviat", single) == "ERR exists"
    set_clock("2027-04-09T09:50:00-04:00")
    expect ask("arviat", single) == "OK"
  })
}

test "new holidays or a new zone neither move nor remove a meeting" {
  with_example(() => {
    expect ask("arviat", math_course) == "OK 10"
    booked = lessons("arviat")
    holidays = ["2027-03-05", "2027-03-29"].map(samples.date)
    restart_with(PlanFile { ..example_plan(), holidays })
    expect lessons("arviat") == booked

    restart_with(PlanFile { ..example_plan(), time_zone: "America/Halifax" })
    expect lessons("arviat") == booked.map(
      row => row.replace("09:00:00-04", "10:00:00-03").replace("09:00:00-05", "10:00:00-04")
    )
  })
}

test "when two offices book courses that want the same bytes at once, one gets all of its own" {
  with_example(() => {
    for i in 0..2 { _ = hello("office-{i}", "arviat") }
    replies = simulate(only: [], () => tasks.map_index(2, i => {
      say("office-{i}", "COURSE c{i} teacher 2027-03-22 2027-04-19 mon 09:00 50 40000000000")
    }))

    expect replies.sorted() == ["ERR funds 2027-04", "OK 4"]
    expect lessons("arviat").size == 4
  })
}

// This runs many times, with a crash, a power cut or a bad disk at each write and sync in turn.
test "whatever fails, a course is booked whole or not at all" {
  with_example(() => {
    _ = hello("office", "arviat")
    reply = simulate(() => say("office", math_course))
    power_loss()
    start([])
    count = lessons("arviat").size
    expect count == 10 or (count == 0 and reply != "OK 10")
  })
}

test "canceling a course frees every month, and leaves other courses and other schools alone" {
  with_example(() => {
    expect ask("iqaluit", math_course) == "OK 10"
    expect ask("arviat", math_course.replace("math", "art")) == "OK 10"
    others = (lessons("iqaluit"), lessons("arviat"))
    expect ask("arviat", math_course) == "OK 10"
    expect ask("arviat", "CANCEL math") == "OK"
    expect ask("arviat", "CANCEL math") == "ERR missing"
    expect (lessons("iqaluit"), lessons("arviat")) == others

    set_clock("2027-04-01T00:00:00-04:00")
    expect left("arviat", "reserved") == 3_000_000_000
  })
}

test "a date cancels just the lesson that starts then by the local clock, if it hasn't ended" {
  with_example(() => {
    expect ask("arviat", "COURSE late teacher 2027-03-01 2027-04-06 tue 23:30 50 1") == "OK 6"
    expect ask("arviat", "BOOK exam teacher 2027-03-10T02:00:00Z 50 1") == "OK"
    set_clock("2027-03-03T00:20:00-05:00")
    _ = hello("office", "arviat")
    for (arguments, reply) in [
      ("late 2027-03-02", "ERR missing"),
      ("late 2027-03-10", "ERR missing"),
      ("exam 2027-03-10", "ERR missing"),
      ("late 2027-02-30", "ERR bad"),
      ("none tomorrow", "ERR bad"),
      ("exam 2027-03-09", "OK"),
      ("late 2027-03-16", "OK"),
      ("late 2027-04-06", "OK"),
    ] {
      expect say("office", "CANCEL {arguments}") == reply
    }

    expect lessons("arviat")
      == ["09T23:30:00-05:00", "23T23:30:00-04:00", "30T23:30:00-04:00"].map(start => {
        "late teacher 2027-03-{start} 50 1"
      })
  })
}

test "a course's name is free once its last meeting is canceled" {
  with_example(() => {
    course = "COURSE math teacher 2027-03-01 2027-03-02 mon,tue 09:00 50 1"
    expect ask("arviat", course) == "OK 2"
    expect ask("arviat", "CANCEL math 2027-03-02") == "OK"
    expect ask("arviat", course) == "ERR exists"
    expect ask("arviat", "CANCEL math 2027-03-01") == "OK"
    expect ask("arviat", course) == "OK 2"
  })
}

test "whatever fails, a course is canceled whole or not at all" {
  with_example(() => {
    expect ask("arviat", math_course) == "OK 10"
    _ = hello("office", "arviat")
    reply = simulate(() => say("office", "CANCEL math"))
    power_loss()
    start([])
    count = lessons("arviat").size
    expect count == 0 or (count == 10 and reply != "OK")
  })
}
