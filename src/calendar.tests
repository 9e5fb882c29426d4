import ./samples { moment }

fn hour(text: Str) -> Hour { samples.plan().calendar.hour_at(moment(text)) }

// Returns the day, and how many school days come after it.
fn day_at(text: Str) -> (Int, Int) { (hour(text).day, hour(text).later_days) }

test "the night begins and ends on the hour" {
  expect hour("2027-03-01T21:59:59.999-05:00").rate == 100
  expect hour("2027-03-01T21:59:59.999-05:00").ends == moment("2027-03-01T22:00:00-05:00")
  expect hour("2027-03-01T22:00:00-05:00").rate == 25
  expect hour("2027-03-02T05:59:59.999-05:00").rate == 25
  expect hour("2027-03-02T06:00:00-05:00").rate == 100
}

test "the night follows daylight saving time" {
  expect hour("2027-03-13T10:30:00Z").is_night
  expect not hour("2027-03-14T10:30:00Z").is_night
}

test "a night needn't include midnight" {
  night = Night { from_hour: 1, until_hour: 5, percent: 0 }
  expect [0, 1, 4, 5, 23].map(it => night.covers(it)) == [false, true, true, false, false]
}

test "a day runs from one school morning to the next" {
  expect day_at("2027-03-01T05:59:59-05:00") == (0, 23)
  expect day_at("2027-03-01T06:00:00-05:00") == (1, 22)
  expect day_at("2027-03-02T05:59:59-05:00") == (1, 22)
  expect day_at("2027-03-07T12:00:00-05:00") == (5, 18)  // a Sunday
  expect day_at("2027-03-31T23:59:59-04:00") == (31, 0)
}

test "a holiday isn't a school day" {
  expect day_at("2027-04-01T12:00:00-04:00") == (1, 20)
  expect day_at("2027-04-02T12:00:00-04:00") == (1, 20)
}

test "the month turns at local midnight" {
  expect "{hour("2027-04-01T03:59:59Z").month}" == "2027-03-01"
  expect "{hour("2027-04-01T04:00:00Z").month}" == "2027-04-01"
}

test "the terms hold until the hour ends, through a year with both changes of the clocks" {
  calendar = samples.plan().calendar
  var now = moment("2027-01-01T00:00:00-05:00")
  for _ in 0..365 * 24 {
    terms = calendar.hour_at(now)
    expect terms.ends == now + 1h
    expect calendar.hour_at(terms.ends - 1us) == terms
    now = terms.ends
  }
}
