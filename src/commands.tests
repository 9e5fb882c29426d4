import tasks
import server/scenarios { power_loss, set_disk_fault, start }
import ./scenes { ask, hello, left, say, set_clock, with_relay }

with scenarios

const nine = "2027-03-02T09:00:00-05:00"

test "each school is told its own share, spread over the school days" {
  with_relay(() => {
    set_clock("2027-03-01T09:00:00-05:00")
    expect ask("iqaluit", "LEFT")
      == "OK month=2027-03 share=2300000 spent=0 reserved=0 free=2300000 today=100000 later_days=22"
    expect ask("arviat", "LEFT")
      == "OK month=2027-03 share=230000 spent=0 reserved=0 free=230000 today=10000 later_days=22"

    set_clock("2027-03-30T09:00:00-04:00")
    expect left("arviat", "today") == 115_000
  })
}

test "a booking sets bytes aside until it's canceled" {
  with_relay(() => {
    expect ask("arviat", "BOOK math teacher {nine} 60 50000") == "OK"
    expect ask("arviat", "LESSONS") == "OK 1\nmath teacher {nine} 60 50000"
    expect (left("arviat", "reserved"), left("arviat", "free")) == (50_000, 180_000)

    expect ask("arviat", "CANCEL math") == "OK"
    expect ask("arviat", "LESSONS") == "OK 0"
    expect left("arviat", "free") == 230_000
  })
}

test "a lesson that nobody came to gives its bytes back when it ends" {
  with_relay(() => {
    expect ask("arviat", "BOOK math teacher {nine} 60 50000") == "OK"
    set_clock("2027-03-02T09:59:58-05:00")
    expect left("arviat", "free") == 180_000
    set_clock("2027-03-02T10:00:00-05:00")
    expect left("arviat", "free") == 230_000
    expect ask("arviat", "CANCEL math") == "ERR missing"
  })
}

test "a school can't see, cancel or pay for another's lesson" {
  with_relay(() => {
    expect ask("arviat", "BOOK math teacher {nine} 60 230000") == "OK"
    expect ask("iqaluit", "LESSONS") == "OK 0"
    expect ask("iqaluit", "CANCEL math") == "ERR missing"
    expect left("iqaluit", "free") == 2_300_000
  })
}

test "a lesson in a later month comes out of that month's share" {
  with_relay(() => {
    expect ask("arviat", "BOOK art teacher 2027-04-06T13:00:00Z 60 50000") == "OK"
    expect ask("arviat", "BOOK art teacher {nine} 60 1") == "ERR exists"
    expect ask("arviat", "LESSONS") == "OK 1\nart teacher 2027-04-06T09:00:00-04:00 60 50000"
    expect left("arviat", "free") == 230_000
    set_clock("2027-04-01T00:00:00-04:00")
    expect left("arviat", "free") == 180_000
  })
}

test "a booking that can't be kept is refused, and the connection stays open" {
  with_relay(() => {
    _ = hello("office", "arviat")
    for (arguments, reply) in [
      ("math teacher {nine} 60 230001", "ERR funds"),
      ("math teacher {nine} 60 1000000000000000", "ERR funds"),
      ("math teacher {nine} 60 1000000000000001", "ERR bad"),
      ("math teacher {nine} 60 0", "ERR bad"),
      ("math teacher {nine} 60 -5", "ERR bad"),
      ("math teacher {nine} an-hour 1", "ERR bad"),
      ("math teacher {nine} 0 1", "ERR bad"),
      ("math teacher {nine} 1441 1", "ERR bad"),
      ("Math teacher {nine} 60 1", "ERR bad"),
      ("math teacher tomorrow 60 1", "ERR bad"),
      ("math teacher 2027-03-02T09:00:00.5Z 60 1", "ERR bad"),
      ("math iqaluit {nine} 60 1", "ERR missing"),
      ("math teacher 0000-01-01T00:00:00Z 60 1", "ERR past"),
      ("math teacher 9999-12-31T23:59:59Z 60 1", "ERR far"),
      ("math teacher 2027-03-31T23:00:00-04:00 61 1", "ERR split"),
      ("math teacher 2027-03-31T23:00:00-04:00 60 230000", "OK"),
    ] {
      expect say("office", "BOOK {arguments}") == reply
    }
  })
}

test "when two classrooms book the same bytes at once, one gets them" {
  with_relay(() => {
    for i in 0..2 { _ = hello("room-{i}", "arviat") }
    replies = simulate(only: [], () => {
      tasks.map_index(2, i => say("room-{i}", "BOOK class-{i} teacher {nine} 60 200000"))
    })

    expect replies.sorted() == ["ERR funds", "OK"]
  })
}

test "a booking is confirmed only once it's saved" {
  with_relay(() => {
    expect ask("arviat", "BOOK math teacher {nine} 60 5") == "OK"
    set_disk_fault(:full)
    expect ask("arviat", "BOOK art teacher {nine} 60 7") == "ERR down"
    set_disk_fault(:ok)

    power_loss()
    start([])
    expect ask("arviat", "LESSONS") == "OK 1\nmath teacher {nine} 60 5"
  })
}
