// When traffic is slowed or paused, and when it goes again. In the small plan, a slowed school gets
// 100 bytes a second, and bulk gets 1,000. How sessions divide that is in even_shares.tests.
import server/scenarios
import ./plan { PlanFile }
import ./samples { small_plan }
import ./scenes { ask, count_received, filler, left, pair, receive, seconds_to_receive, send }
import ./scenes { set_clock, with_relay }

with scenarios

test "a school past its allowance is slowed, then stopped until the next school morning" {
  with_relay(() => {
    set_clock("2027-03-01T09:00:00-05:00")
    pair("classroom", "arviat", "browsing library", "server", "library")
    send("server", filler(10_000))
    expect seconds_to_receive("classroom", 10_000) == 0
    send("server", filler(6_000))
    expect seconds_to_receive("classroom", 5_000) == 50

    set_clock("2027-03-02T05:59:00-05:00")
    expect count_received("classroom", 55s) == 0
    expect seconds_to_receive("classroom", 1_000) == 5
  })
}

test "a school that's slowed holds back neither another school nor its own lesson" {
  with_relay(() => {
    set_clock("2027-03-01T09:00:00-05:00")
    expect ask("arviat", "BOOK math teacher 2027-03-01T09:00:00-05:00 60 23000") == "OK"
    pair("class", "arviat", "lesson math", "studio", "teacher")
    pair("greedy", "arviat", "browsing library", "server-1", "library")
    pair("modest", "iqaluit", "browsing library", "server-2", "library")
    send("server-1", filler(60_000))
    expect left("arviat", "today") == 0

    expect left("iqaluit", "today") == 100_000
    for (from, to, size) in [("server-2", "modest", 60_000), ("studio", "class", 23_000)] {
      send(from, filler(size))
      expect seconds_to_receive(to, size) == 0
    }
  })
}

// Arviat has 2,000,000 bytes for each school day, and is slowed to 32,000 a second.
fn with_larger_plan(scene: fn()) {
  larger = PlanFile { ..small_plan(), cap_bytes: 506_000_000, slow_bytes_per_second: 32_000 }
  scenes.with_plan(larger, scene)
}

// Spends Monday's allowance. Then, at that time, 200 sessions ask for 20 seconds of slow turns.
fn crowd_the_slow_lane(when: Str, bytes_each: Size) {
  for i in 0..200 {
    pair("tab-{i}", "arviat", "browsing library", "server-{i}", "library")
  }

  set_clock("2027-03-01T09:00:00-05:00")
  while left("arviat", "today") > 0 {
    size = min(left("arviat", "today"), 60_000)
    send("server-0", filler(size))
    expect receive("tab-0").size == size
  }

  set_clock(when)
  for i in 0..200 { send("server-{i}", filler(bytes_each)) }
}

test "a lesson that's waiting for a slow turn goes as soon as it begins" {
  with_larger_plan(() => {
    starts = "2027-03-01T10:00:0{each(0, 2)}-05:00"
    expect ask("arviat", "BOOK math teacher {starts} 60 23000") == "OK"
    pair("class", "arviat", "lesson math", "studio", "teacher")
    crowd_the_slow_lane("2027-03-01T09:59:57-05:00", 30_000)
    scenarios.wait(scenes.time_until(starts) - 1s)
    send("studio", filler(1_000))
    expect seconds_to_receive("class", 1_000) == 1
    expect left("arviat", "reserved") == 22_000
  })
}

test "browsing that's waiting for a slow turn goes as soon as the next school morning comes" {
  with_larger_plan(() => {
    crowd_the_slow_lane("2027-03-02T05:59:57-05:00", 3_200)
    scenarios.wait(scenes.time_until("2027-03-02T05:59:59-05:00"))
    expect seconds_to_receive("tab-199", 3_200) == 1
  })
}

test "a cancellation that frees the allowance ends the wait for a slow turn" {
  with_larger_plan(() => {
    expect ask("arviat", "BOOK art teacher 2027-03-09T10:00:00-05:00 60 23000000") == "OK"
    crowd_the_slow_lane("2027-03-01T10:00:00-05:00", 3_200)
    expect ask("arviat", "CANCEL art") == "OK"
    expect seconds_to_receive("tab-199", 3_200) == 0
  })
}

test "a lesson that's paused goes as soon as it begins, at whatever second" {
  with_relay(() => {
    expect ask("arviat", "BOOK math teacher 2027-03-01T10:00:01-05:00 60 230000") == "OK"
    pair("class", "arviat", "lesson math", "studio", "teacher")
    set_clock("2027-03-01T09:59:58-05:00")
    send("studio", filler(1_000))
    expect seconds_to_receive("class", 1_000) == 3
  })
}

test "a transfer stops at dawn, and goes on the next night" {
  with_relay(() => {
    pair("classroom", "iqaluit", "bulk library 9000", "server", "library")
    set_clock("2027-03-02T05:59:55-05:00")
    send("server", filler(9_000))
    expect count_received("classroom", 1m) == 5_000
    set_clock("2027-03-02T22:00:00-05:00")
    expect count_received("classroom", 1m) == 4_000
    expect left("iqaluit", "spent") == 9_000 / 4
  })
}

// Starts a transfer that asks for a turn of a tenth of a second. Its classroom never reads.
fn start_transfer(name: Str) {
  _ = scenes.hello("room-{name}", "iqaluit")
  _ = scenes.hello("server-{name}", "library")
  send("room-{name}", "CALL bulk library 100\n")
  expect scenes.say("server-{name}", "ANSWER").starts_with("OK")
}

test "a transfer doesn't wait for the turns of transfers that have hung up" {
  with_relay(() => {
    set_clock("2027-03-01T23:00:00-05:00")
    pair("classroom", "iqaluit", "bulk library 100", "server", "library")
    for i in 0..100 { start_transfer("{i}") }
    for i in 0..100 { send("server-{i}", filler(100)) }
    for i in 0..100 { scenarios.close("room-{i}") }

    send("server", filler(100))
    expect seconds_to_receive("classroom", 100) == 0
  })
}

// At a byte a second, each turn takes a second.
test "whichever transfers hang up, the lane is held for just those that stay" (stays: [Bool; 6]) {
  scenes.with_plan(PlanFile { ..small_plan(), bulk_bytes_per_second: 1 }, () => {
    set_clock("2027-03-01T23:00:00-05:00")
    for name in ["first", "last"] {
      pair("room-{name}", "iqaluit", "bulk library 9", "server-{name}", "library")
    }

    for i in 0..stays.size { start_transfer("{i}") }
    send("server-first", "x")
    for i in 0..stays.size { send("server-{i}", "x") }
    for i, is_staying in stays {
      if not is_staying { scenarios.close("room-{i}") }
    }

    send("server-last", "x")
    ahead = stays.count(is_staying => is_staying)
    expect seconds_to_receive("room-last", 1) == 1 + ahead
  })
}
