import server/scenarios
import ./account { Booking }
import ./state { AccountKey }
import ./samples { moment }
import ./scenes { ask, count_received, filler, hello, pair, say, send, set_clock, with_relay }

const morning = "2027-03-01T09:00:00-05:00"

// Arviat can pay for 40,000 bytes a night in March, which take 40 seconds.
fn forecast(state: State, lefts: [ByteCount]) -> List<Moment?> {
  outlook = Forecast(state, samples.plan(), "arviat", lefts, moment(morning))
  lefts.map(left => outlook.finish_time(left))
}

test "a transfer waits for the night, and for as many allowances as it needs" {
  for (size, ends) in [
    (40_000, "2027-03-01T22:00:40-05:00"),
    (41_000, "2027-03-02T22:00:01-05:00"),
    (201_000, "2027-03-08T22:00:01-05:00"),  // The weekend has no allowance of its own.
    (921_000, "2027-04-01T00:00:01-04:00"),  // It takes all of March.
  ] {
    expect forecast(State(), [ByteCount(size)]) == [moment(ends)]
  }
}

test "transfers slow each other until the smaller ones end" {
  night = moment("2027-03-01T22:00:00-05:00")
  expect forecast(State(), [20_000, 5_000, 5_000]) == [night + 30s, night + 15s, night + 15s]
}

test "a transfer doesn't count on bytes that are reserved" {
  var state = State()
  starts = moment("2027-03-01T10:00:00-05:00")
  booking = Booking { name: "math", teacher: "teacher", starts, ends: starts + 1h }
  key: AccountKey = (samples.plan().calendar.hour_at(starts).month, "arviat")
  state.edit_account(samples.plan(), key, starts, account => account.book(booking, 115_000))
  expect forecast(state, [21_000]) == [moment("2027-03-02T22:00:01-05:00")]
}

test "the largest transfers are beyond the horizon" {
  lefts = List.filled(256, ByteCount(amounts.max_bytes))
  expect forecast(State(), lefts).all(ends => ends is none)
}

test "a transfer finishes when the school was told that it would" with scenarios {
  with_relay(() => {
    set_clock(morning)
    pair("classroom", "arviat", "bulk library 50000", "server", "library")
    send("server", filler(50_000))
    ends = "2027-03-02T22:00:10-05:00"
    expect ask("arviat", "TRANSFERS") == "OK 1\n1 library 0 50000 {ends}"
    expect ask("iqaluit", "TRANSFERS") == "OK 0"

    set_clock("2027-03-01T21:59:55-05:00")
    expect count_received("classroom", 2m) == 40_000
    expect ask("arviat", "TRANSFERS") == "OK 1\n1 library 40000 50000 {ends}"

    set_clock("2027-03-02T21:59:50-05:00")
    _ = scenarios.write_bytes_until("classroom", "", 1m, reply => reply.bytes().size == 10_000)
    expect (Moment.from_ms(scenarios.checkpoint().at) - moment(ends)).abs() <= 500ms
    expect ask("arviat", "TRANSFERS") == "OK 1\n1 library 50000 50000 unknown"
  })
}

test "a transfer that has no time is listed with the reason" with scenarios {
  with_relay(() => {
    pair("tab", "arviat", "browsing library", "server-1", "library")
    pair("large", "arviat", "bulk library 9000000", "server-2", "library")
    _ = hello("waiting", "arviat")
    expect say("waiting", "CALL bulk library 5") == ""
    expect ask("arviat", "TRANSFERS")
      == "OK 2\n3 library 0 9000000 distant\n5 library 0 5 unanswered"
  })
}
