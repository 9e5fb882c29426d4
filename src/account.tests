import ./samples { moment }

const monday = "2027-03-01T09:00:00-05:00"
const monday_night = "2027-03-01T23:00:00-05:00"
const tuesday = "2027-03-02T09:00:00-05:00"

fn hour_at(when: Str) -> Hour { samples.plan().calendar.hour_at(moment(when)) }

fn class_at(when: Str) -> Booking {
  Booking { name: "math", teacher: "teacher", starts: moment(when), ends: moment(when) + 1h }
}

// It has 10,000 bytes for each school day.
fn new_account() -> Account { Account(230_000 * full_rate) }

// Returns how many bytes get through, from all sources.
fn Account.carry(edit self, traffic: Traffic, wanted: ByteCount, when: Str) -> Int {
  var carried = 0
  while ByteCount.of(wanted - carried) is some(rest) {
    paid = @charge(traffic, rest, hour_at(when), moment(when)) else break
    carried += paid.bytes
  }

  carried
}

test "browsing gets the day's allowance, then half as much again, and the later days pay for that" {
  var account = new_account()
  expect account.carry(:browsing, 10_000, monday) == 10_000
  expect account.source_for(:browsing, hour_at(monday), moment(monday)) == :overdraft
  expect account.carry(:browsing, 99_999, monday) == 5_000
  expect account.left_today(hour_at(tuesday)) == 215_000 * 100 / 22
}

test "bulk waits for the night, and gets what the day left, at the night's rate" {
  var account = new_account()
  expect account.carry(:bulk, 1, monday) == 0
  expect account.carry(:browsing, 4_000, monday) == 4_000
  expect account.carry(:bulk, 99_999, monday_night) == 24_000
  expect account.left_today(hour_at(tuesday)) == 10_000 * 100
}

test "a lesson's bytes are still there after everything else has been spent" {
  var account = new_account()
  last_day = "2027-03-31T09:00:00-04:00"
  account.book(class_at(last_day), 30_000)
  expect account.carry(:browsing, 999_999, last_day) == 200_000
  expect account.carry(:lesson(class_at(last_day)), 999_999, last_day) == 30_000
}

test "a lesson that's early, or has used its reservation, counts as browsing" {
  var account = new_account()
  account.book(class_at(tuesday), 23_000)
  expect account.carry(:lesson(class_at(tuesday)), 1_000, monday) == 1_000
  expect account.total_reserved() == 23_000 * 100
  expect account.carry(:lesson(class_at(tuesday)), 23_500, tuesday) == 23_500
  expect account.spent_on(2) == 500 * 100
}

test "single bytes at night aren't rounded" {
  var account = new_account()
  for _ in 0..4 { expect account.carry(:browsing, 1, monday_night) == 1 }
  expect account.spent == 1 * 100
}

test "a night that's free of charge carries everything, even with nothing left" {
  var account = Account(0)
  hour = Hour { ..hour_at(monday_night), rate: 0 }
  expect account.charge(:bulk, 500, hour, moment(monday_night))?.bytes == 500
}

test "a refund goes back where the charge came from, or is free if the lesson is gone" {
  var account = new_account()
  class = class_at(monday)
  account.book(class, 23_000)
  (hour, now) = (hour_at(monday), moment(monday))
  browsed = account.charge(:browsing, 100, hour, now) else panic("there's room")
  taught = account.charge(:lesson(class), 100, hour, now) else panic("there's room")

  account.refund(browsed, 60)
  account.refund(taught, 30)
  expect (account.left_today(hour), account.total_reserved()) == (8_960 * 100, 22_930 * 100)

  account.cancel(class)
  account.refund(taught, 70)
  expect (account.total_reserved(), account.free()) == (0, 229_960 * 100)
}

test "an extended lesson pays for its sessions, whether they called before or after that" {
  var account = new_account()
  class = class_at(monday)
  account.book(class, 1_000)
  account.extend(class, 10m, 500)
  account.extend(class.extended(10m), 5m, 0)
  session = each(class, class.extended(10m), class.extended(15m))
  expect account.carry(:lesson(session), 400, "2027-03-01T10:14:59-05:00") == 400
  expect account.carry(:lesson(session), 30, "2027-03-01T10:15:00-05:00") == 30
  expect account.reserved.get(class.extended(15m)) == 1_100 * 100
  expect account.reserved.size == 1
}

test "a refund goes back to a lesson that was extended after it paid" {
  var account = new_account()
  class = class_at(monday)
  account.book(class, 1_000)
  taught =
    account.charge(:lesson(class), 100, hour_at(monday), moment(monday)) else panic("there's room")
  account.extend(class, 10m, 500)
  account.refund(taught, 30)
  expect account.reserved.get(class.extended(10m)) == 1_430 * 100
}

test "an extended lesson can't be booked a second time" {
  var account = new_account()
  class = class_at(monday)
  account.book(class, 1_000)
  account.extend(class, 10m, 0)
  expect account.book(class, 1) fails :exists
}

test "a school that takes all it can, day and night, still has some on every school day" {
  var account = new_account()
  for day in 1..=31 {
    for time in ["03:00", "12:00", "23:00"] {
      when = "2027-03-{day.zero_pad(2)}T{time}:00-04:00"
      if time == "12:00" and hour_at(when).day == day {
        expect account.left_today(hour_at(when)) > 0
      }

      for traffic in [Traffic.bulk, Traffic.browsing] { _ = account.carry(traffic, 999_999, when) }
    }
  }

  expect account.free() < 25
}

test "a month holds a limited number of bookings" {
  var account = new_account()
  class = class_at(monday)
  for i in 0..max_bookings {
    account.book(Booking { ..class, ends: class.ends + i * 1m }, 1)
  }

  expect account.book(class_at(tuesday), 1) fails :many
}
