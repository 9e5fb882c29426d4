import server/scenarios { close, power_loss, send_sigterm, set_disk_fault, start, wait }
import ./scenes { ask, carry_at, count_received, filler, left, lessons, overfill_classroom, pair }
import ./scenes { receive, send, set_clock, with_example, with_relay }
import ./sockets { open_session, read_for, write_filler }

with scenarios

const morning = "2027-03-01T09:00:00-05:00"

test "both directions are charged, at the rate of the hour, and the charges outlast a power cut" {
  with_relay(() => {
    pair("classroom", "arviat", "browsing library", "server", "library")
    set_clock(morning)
    send("classroom", filler(100))
    expect receive("server") == filler(100)
    set_clock("2027-03-01T23:00:00-05:00")
    send("server", filler(2_000))
    expect receive("classroom") == filler(2_000)

    power_loss()
    start([])
    expect (left("arviat", "spent"), left("arviat", "today")) == (600, 9_400)
    expect left("iqaluit", "spent") == 0
  })
}

test "bulk is paused by day, and is charged at the rate of the night that carries it" {
  with_relay(() => {
    set_clock("2027-03-01T21:59:00-05:00")
    pair("classroom", "arviat", "bulk library 400", "server", "library")
    send("server", filler(400))
    expect count_received("classroom", 50s) == 0
    expect left("arviat", "spent") == 0
    expect count_received("classroom", 15s) == 400
    expect left("arviat", "spent") == 100
  })
}

test "a lesson gets its bytes though browsing has taken all the rest, and gives back the unused" {
  with_relay(() => {
    set_clock("2027-03-31T09:00:00-04:00")
    expect ask("arviat", "BOOK math teacher 2027-03-31T10:00:00-04:00 60 200000") == "OK"
    pair("tab", "arviat", "browsing library", "server", "library")
    send("server", filler(50_000))
    expect count_received("tab", 10s) == 30_000

    pair("classroom", "arviat", "lesson math", "studio", "teacher")
    set_clock("2027-03-31T10:00:00-04:00")
    for _ in 0..3 {
      send("studio", filler(60_000))
      expect receive("classroom") == filler(60_000)
    }

    expect count_received("tab", 10s) == 0
    set_clock("2027-03-31T11:00:00-04:00")
    expect count_received("tab", 10s) == 20_000
    expect left("arviat", "spent") == 230_000
  })
}

test "a lesson that runs into the night gets more bytes from its reservation" {
  with_example(() => {
    starts = "2027-03-01T21:30:00-05:00"
    expect ask("arviat", "BOOK stars teacher {starts} 60 2000") == "OK"
    pair("class", "arviat", "lesson stars", "studio", "teacher")
    carry_at("2027-03-01T21:45:00-05:00", 1_000)
    carry_at("2027-03-01T22:15:00-05:00", 3_001)
    expect lessons("arviat") == ["stars teacher {starts} 60 249"]
    expect ask("arviat", "LEFT")
      .ends_with(" spent=1751 reserved=249 free=124999998000 today=5952380857 later_days=20")

    set_clock("2027-03-01T22:30:00-05:00")
    expect ask("arviat", "LEFT").contains(" spent=1751 reserved=0 free=124999998249 ")
  })
}

test "the allowance of the day before a long weekend lasts until the next school morning" {
  with_example(() => {
    set_clock("2027-03-25T09:00:00-04:00")
    expect ask("arviat", "LEFT").ends_with(" today=41666666666 later_days=2")
    pair("class", "arviat", "browsing library", "studio", "library")
    carry_at("2027-03-25T09:00:00-04:00", 3_000)
    carry_at("2027-03-29T12:00:00-04:00", 3_000)
    expect left("arviat", "spent") == 6_000
    expect ask("arviat", "LEFT").ends_with(" today=41666660666 later_days=2")

    set_clock("2027-03-30T06:00:00-04:00")
    expect ask("arviat", "LEFT").ends_with(" today=62499997000 later_days=1")
  })
}

test "a canceled lesson's session can't use a new booking of the same name" {
  with_relay(() => {
    set_clock(morning)
    expect ask("arviat", "BOOK math library {morning} 60 5000") == "OK"
    pair("classroom", "arviat", "lesson math", "server", "library")
    expect ask("arviat", "CANCEL math") == "OK"
    expect ask("arviat", "BOOK math teacher {morning} 60 5000") == "OK"
    send("server", filler(700))
    expect receive("classroom") == filler(700)
    expect (left("arviat", "spent"), left("arviat", "reserved")) == (700, 5_000)
  })
}

test "a session that runs into a new month is charged to that month" {
  with_relay(() => {
    set_clock("2027-03-31T23:59:00-04:00")
    pair("classroom", "arviat", "browsing library", "server", "library")
    send("server", filler(400))
    expect count_received("classroom", 1m) == 400
    send("server", filler(40))
    expect receive("classroom") == filler(40)
    expect left("arviat", "spent") == 10
  })
}

test "bytes that a slow reader takes after the rate has changed are charged at the new rate" {
  with_relay(() => {
    set_clock("2027-03-01T21:59:45-05:00")
    pair("classroom", "iqaluit", "browsing library", "server", "library")
    overfill_classroom(from: "server")
    wait(20s)
    expect count_received("classroom", 5s) == 100_000
    expect left("iqaluit", "spent") == 65_536 + (100_000 - 65_536) / 4
  })
}

test "bytes that a slow reader takes after its lesson has ended count against the day" {
  with_relay(() => {
    expect ask("iqaluit", "BOOK math teacher 2027-03-01T09:00:00-05:00 45 230000") == "OK"
    pair("classroom", "iqaluit", "lesson math", "studio", "teacher")
    set_clock("2027-03-01T09:44:45-05:00")
    overfill_classroom(from: "studio")
    wait(20s)
    expect count_received("classroom", 5s) == 100_000
    expect left("iqaluit", "spent") == 100_000
    expect left("iqaluit", "today") == (2_300_000 - 65_536) / 23 - (100_000 - 65_536)
  })
}

test "a charge that's saved only after the rate has changed is refunded, and made again" {
  with_relay(() => {
    pair("classroom", "arviat", "browsing library", "server", "library")
    set_clock("2027-03-02T05:59:59-05:00")
    set_disk_fault(:slow(2s))
    send("server", filler(400))
    expect count_received("classroom", 30s) == 400
    expect left("arviat", "spent") == 400
  })
}

test "when a fast clock is put back into the day, the day's rate applies at once" {
  with_relay(() => {
    pair("classroom", "arviat", "browsing library", "server", "library")
    for when in ["2027-03-01T22:00:10-05:00", "2027-03-01T21:59:30-05:00"] {
      set_clock(when)
      send("server", filler(400))
      expect receive("classroom") == filler(400)
    }

    expect left("arviat", "spent") == 400 / 4 + 400
  })
}

test "when a fast clock is put back into a lesson, the lesson goes on, on its reservation" {
  with_relay(() => {
    expect ask("arviat", "BOOK math teacher {morning} 60 5000") == "OK"
    pair("classroom", "arviat", "lesson math", "studio", "teacher")
    set_clock("2027-03-01T10:00:10-05:00")
    expect ask("iqaluit", "BOOK art teacher 2027-03-02T09:00:00-05:00 60 1") == "OK"
    set_clock("2027-03-01T09:59:30-05:00")
    expect ask("arviat", "BOOK art teacher 2027-03-02T09:00:00-05:00 60 1") == "OK"
    expect ask("arviat", "CANCEL art") == "OK"
    send("studio", filler(400))
    expect receive("classroom") == filler(400)
    expect left("arviat", "reserved") == 4_600
  })
}

// No long run of it comes twice, so a byte that's repeated, skipped or moved shows.
fn numbered(size: Size) -> Text {
  Text(List.filled_by(size, i => "{i},").join("").first_bytes(size))
}

test "a stream that's cut up by the allowance, slow turns and a pause arrives just as it was sent" {
  with_relay(() => {
    set_clock("2027-03-02T05:58:00-05:00")
    pair("classroom", "arviat", "browsing library", "server", "library")
    allowance = left("arviat", "today")
    expect ask("arviat", "BOOK math teacher 2027-03-09T09:00:00-05:00 60 207000") == "OK"
    expect (allowance, left("arviat", "today")) == (10_000, 1_000)

    // At the night's price 4,000 bytes go at once and 2,000 slowly. The rest go in the morning.
    send("server", numbered(6_500))
    arrived = scenarios.write_bytes_until("classroom", "", 3m, _ => false).bytes()
    expect arrived == numbered(6_500)
    expect left("arviat", "spent") == 6_000 / 4 + 500
  })
}

test "a shutdown ends a paused session, and doesn't charge for what it held" {
  with_relay(() => {
    set_clock(morning)
    pair("classroom", "arviat", "bulk library 400", "server", "library")
    send("server", filler(400))
    since = scenarios.checkpoint()
    send_sigterm()
    expect since.exit_codes() == [0]
    start([])
    expect left("arviat", "spent") == 0
  })
}

test "bytes that were never taken aren't charged, however the session ends" {
  with_relay(() => {
    set_clock(morning)
    pair("classroom", "iqaluit", "browsing library", "server", "library")
    overfill_classroom(from: "server")
    match each("stall", "hang up", "shutdown") {
      "stall" => wait(2m)
      "hang up" => close("classroom")
      else => {
        send_sigterm()
        start([])
      }
    }

    expect left("iqaluit", "spent") == 65_536
  })
}

test "nothing is carried while its charge can't be saved" {
  with_relay(() => {
    set_clock(morning)
    pair("classroom", "arviat", "browsing library", "server", "library")
    set_disk_fault(:full)
    send("server", filler(300))
    expect count_received("classroom", 10s) == 0
    set_disk_fault(:ok)
    expect count_received("classroom", 10s) == 300
    expect left("arviat", "spent") == 300
  })
}

test "a session is reset, and costs nothing, if the disk stays full" {
  with_example(() => {
    (classroom, server) = open_session("browsing library")
    since = scenarios.checkpoint()
    set_disk_fault(:full)
    write_filler(server, 300)
    expect read_for(classroom, 30s) == (0, :open)
    expect read_for(classroom, 150s) == (0, :reset)
    expect since.was_logged("a charge or a refund couldn't be saved")
    set_disk_fault(:ok)
    expect left("arviat", "spent") == 0
  })
}

test "sessions that race for the last of a share get just that much between them" {
  with_relay(() => {
    set_clock("2027-03-31T09:00:00-04:00")
    expect ask("arviat", "BOOK math teacher 2027-03-31T10:00:00-04:00 60 229000") == "OK"
    for i in 0..3 {
      pair("tab-{i}", "arviat", "browsing library", "server-{i}", "library")
    }

    counts = simulate(only: [], () => tasks.map_index(3, i => {
      send("server-{i}", filler(600))
      count_received("tab-{i}", 3s)
    }))

    expect counts.sorted() == [0, 400, 600]
    expect (left("arviat", "spent"), left("arviat", "reserved")) == (1_000, 229_000)
  })
}

// Sends 100 bytes twice, unless the session ends first. Returns what was sent and what arrived.
fn send_twice() -> (Int, Int) {
  var sent = 0, arrived = 0
  for _ in 0..2 {
    _ = scenarios.write_bytes("server", filler(100), 1ms)
    sent += 100
    reply = scenarios.write_bytes("classroom", "", 1s)
    arrived += reply.bytes().size
    if reply.is_closed() { break }
  }

  (sent, arrived)
}

// This runs many times, with a crash, a power cut or a bad disk at each write and sync in turn.
test "whatever fails, what arrived was charged once, and at most one more piece was" {
  with_relay(() => {
    set_clock(morning)
    pair("classroom", "arviat", "browsing library", "server", "library")
    (sent, arrived) = simulate(send_twice)
    late = count_received("classroom", 20s)

    // Reads can split or join the writes, so that piece may be any of what hasn't arrived.
    expect arrived + late <= left("arviat", "spent") <= sent
  })
}

test "a crash overcharges just one piece, when a write is read in two or two are read as one" {
  with_relay(() => {
    set_clock(morning)
    pair("classroom", "arviat", "browsing library", "server", "library")
    (steps, order, dice, arrived) = each(
      ([1, 2, 3][..], 4027268768, 886171676889, 198),
      ([1, 2, 4, 5][..], 3621377472, 100038, 0),
    )
    faults = steps.map(step => "random_fault(step, {step})").join(", ")
    expect simulate(replay: "{faults}, order({order}), dice({dice})", send_twice) == (200, arrived)
    expect left("arviat", "spent") == 200
  })
}
