import tasks
import server/scenarios
import ./scenes { ask, count_received, filler, left, pair, receive, send, set_clock, with_relay }

with scenarios

// In the sample plan, a slowed school gets 100 bytes a second, and bulk gets 1,000.
// This reads until that many bytes have come, and rounds to the nearest second.
fn seconds_to_receive(connection: Str, size: Int) -> Int {
  started = Clock.monotonic()
  reply = scenarios.write_bytes_until(connection, "", 2m, so_far => so_far.bytes().size >= size)
  expect reply.bytes().size == size
  (Clock.monotonic() - started + 500ms).seconds()
}

test "a school past its allowance is slowed, then stopped until the next school morning" {
  with_relay(() => {
    set_clock("2027-03-01T09:00:00-05:00")
    pair("classroom", "arviat", "browsing library", "server", "library")
    send("server", filler(10_000))
    expect seconds_to_receive("classroom", 10_000) == 0
    send("server", filler(6_000))
    expect seconds_to_receive("classroom", 5_000) == 50

    set_clock("2027-03-02T05:59:00-05:00")
    expect count_received("classroom", 55s) == 0
    expect seconds_to_receive("classroom", 1_000) == 5
  })
}

test "a school that's slowed holds back neither another school nor its own lesson" {
  with_relay(() => {
    set_clock("2027-03-01T09:00:00-05:00")
    expect ask("arviat", "BOOK math teacher 2027-03-01T09:00:00-05:00 60 23000") == "OK"
    pair("class", "arviat", "lesson math", "studio", "teacher")
    pair("greedy", "arviat", "browsing library", "server-1", "library")
    pair("modest", "iqaluit", "browsing library", "server-2", "library")
    send("server-1", filler(60_000))
    expect left("arviat", "today") == 0

    expect left("iqaluit", "today") == 100_000
    for (from, to, size) in [("server-2", "modest", 60_000), ("studio", "class", 23_000)] {
      send(from, filler(size))
      expect seconds_to_receive(to, size) == 0
    }
  })
}

test "a school's transfers share its speed evenly, and don't touch another school's" {
  with_relay(() => {
    set_clock("2027-03-01T23:00:00-05:00")
    transfers = [("iqaluit", 5_000), ("iqaluit", 15_000), ("arviat", 5_000)]
    for i, (school, size) in transfers {
      pair("room-{i}", school, "bulk library {size}", "server-{i}", "library")
    }

    seconds = tasks.map_index(3, i => {
      send("server-{i}", filler(transfers[i].1))
      seconds_to_receive("room-{i}", transfers[i].1)
    })

    expect seconds == [10, 20, 5]
  })
}

test "a transfer stops at dawn, and goes on the next night" {
  with_relay(() => {
    pair("classroom", "iqaluit", "bulk library 9000", "server", "library")
    set_clock("2027-03-02T05:59:55-05:00")
    send("server", filler(9_000))
    expect count_received("classroom", 1m) == 5_000
    set_clock("2027-03-02T22:00:00-05:00")
    expect count_received("classroom", 1m) == 4_000
    expect left("iqaluit", "spent") == 9_000 / 4
  })
}
