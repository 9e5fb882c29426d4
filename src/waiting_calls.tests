// Calls that are still waiting when their lesson ends or is canceled.
import server/scenarios
import ./samples { math_course, math_lesson }
import ./scenes {
  ask, dial, filler, lessons, read_to_close, receive, send, set_clock, with_example,
}

with scenarios

test "Monday's call is refused as its lesson ends, and Tuesday's class gets Tuesday's teacher" {
  with_example(() => {
    expect ask("arviat", math_lesson) == "OK"
    set_clock("2027-03-01T09:00:00-05:00")
    expect dial("monday", "arviat", "CALL lesson math") == ""
    set_clock("2027-03-01T09:48:00-05:00")
    expect scenes.count_received("monday", 2m - 200ms) == 0
    expect read_to_close("monday", limit: 5s) == "ERR missing\n"

    set_clock("2027-03-02T09:00:00-05:00")
    expect ask("arviat", "BOOK math teacher 2027-03-02T09:00:00-05:00 50 1000000000") == "OK"
    expect dial("studio", "teacher", "ANSWER arviat math") == ""
    expect dial("tuesday", "arviat", "CALL lesson math") == "OK 3 arviat teacher lesson math"
    expect receive("studio") == "OK 3 arviat teacher lesson math\n"
    send("studio", filler(2_000))
    expect receive("tuesday") == filler(2_000)
    expect lessons("arviat") == ["math teacher 2027-03-02T09:00:00-05:00 50 999998000"]
  })
}

test "no answer gets a canceled lesson's call, though its name is booked again at once" {
  with_example(() => {
    expect ask("arviat", each(math_lesson, math_course)).starts_with("OK")
    set_clock("2027-03-01T08:30:00-05:00")
    for (name, party) in [("office", "arviat"), ("named", "teacher"), ("plain", "teacher")] {
      _ = scenes.hello(name, party)
    }

    expect dial("class", "arviat", "CALL lesson math") == ""
    again = "BOOK math teacher 2027-03-01T10:00:00-05:00 50 1000000000"
    expect scenes.say("office", "CANCEL math\n{again}") == "OK\nOK"
    send("named", "ANSWER arviat math\n")
    send("plain", "ANSWER\n")
    expect read_to_close("class", limit: 4s) == "ERR missing\n"
    expect receive("named") == "" and receive("plain") == ""
  })
}

test "a call whose lesson was over when an answer came is refused, though that's booked again" {
  with_example(() => {
    expect ask("arviat", math_lesson) == "OK"
    for (name, party) in [("office", "arviat"), ("studio", "teacher"), ("class", "arviat")] {
      _ = scenes.hello(name, party)
    }

    send("class", "CALL lesson math\n")
    expect scenes.say("office", "CANCEL math") == "OK"
    send("studio", "ANSWER\n")
    expect scenes.say("office", math_lesson) == "OK"
    expect read_to_close("class", limit: 4s) == "ERR missing\n"
    expect receive("studio") == ""
  })
}

test "a call goes on waiting through an extension" {
  with_example(() => {
    expect ask("arviat", math_lesson) == "OK"
    set_clock("2027-03-01T09:00:00-05:00")
    expect dial("class", "arviat", "CALL lesson math") == ""
    set_clock("2027-03-01T09:45:00-05:00")
    expect ask("arviat", "EXTEND math 15 0") == "OK"
    scenarios.wait(15m)
    expect dial("studio", "teacher", "ANSWER arviat math") == "OK 1 arviat teacher lesson math"
  })
}

test "a course's call waits for as long as a meeting is left, in any month" {
  with_example(() => {
    expect ask("arviat", math_course) == "OK 10"
    set_clock("2027-03-01T09:00:00-05:00")
    for room in ["first", "second"] { expect dial(room, "arviat", "CALL lesson math") == "" }
    expect ask("arviat", "CANCEL math 2027-03-01") == "OK"
    set_clock("2027-03-05T09:00:00-05:00")
    scenarios.wait(10s)
    expect dial("studio", "teacher", "ANSWER arviat math") == "OK 1 arviat teacher lesson math"

    set_clock("2027-03-31T09:00:00-04:00")
    expect scenes.count_received("second", 10s) == 0
    set_clock("2027-04-09T09:50:00-04:00")
    expect read_to_close("second", limit: 5s) == "ERR missing\n"

    // The session that was paired goes on.
    expect receive("first") == "OK 1 arviat teacher lesson math\n"
    send("studio", "goodbye")
    expect receive("first") == "goodbye"
  })
}

// ## Any history of one name, beside a plain record of which calls still have a lesson

type Hours = Int where 1 <= it <= 12
type Step = book(Hours) | book_course | extend(Hours) | cancel | pass(Hours) | call | answer(Bool)

type History {
  hour: Int = 0,      // since 08:00 on Monday
  ends: Int? = none,  // the hour at which the name's last meeting ends
  is_course: Bool = false,
  waiting: List<Text> = [],  // the calls that still have a lesson, oldest first
  over: List<Text> = [],     // those whose lesson is over
}

fn at_hour(hour: Int) -> Moment { samples.moment("2027-03-01T08:00:00-05:00") + hour * 1h }

fn History.end_lesson(edit self) {
  @ends = none
  @over += replace(edit @waiting, [])
}

fn History.take_step(edit self, number: Int, step: Step) {
  name = "connection-{number}"
  match step {
    :book(hours) => if @ends is none {
      // It began a different number of minutes ago each time, so it's never the same lesson.
      starts = at_hour(@hour) - number * 1m
      expect ask("arviat", "BOOK math teacher {starts} {hours * 60 + number} 1") == "OK"
      (@ends, @is_course) = (@hour + hours, false)
    }
    :book_course => if @ends is none and @hour < 26 {
      course = "COURSE math teacher 2027-03-01 2027-03-02 mon,tue 09:00 60 1"
      expect ask("arviat", course).starts_with("OK")
      (@ends, @is_course) = (26, true)
    }
    :extend(hours) => if @ends is some(ends) and not @is_course {
      if ask("arviat", "EXTEND math {hours * 60} 0") == "OK" { @ends = ends + hours }
    }
    :cancel => if @ends is not none {
      expect ask("arviat", "CANCEL math") == "OK"
      @end_lesson()
    }
    :pass(hours) => {
      @hour += hours
      set_clock("{at_hour(@hour)}")
      if @ends is some(ends) and ends <= @hour { @end_lesson() }
    }
    :call => if @ends is not none {
      expect dial(name, "arviat", "CALL lesson math") == ""
      @waiting.push(name)
    }
    :answer(is_named) => {
      line = if is_named and @ends is not none { "ANSWER arviat math" } else { "ANSWER" }
      greeting = dial(name, "teacher", line)
      if @waiting.is_empty() {
        expect greeting == ""
        scenarios.close(name)
      } else {
        expect receive(@waiting.remove(0)) == "{greeting}\n"
      }
    }
  }
}

test "a teacher gets just the calls whose lessons aren't over" (steps: [Step; 16]) {
  set_time_limit(120s)
  with_example(() => {
    var history = History {}
    for number, step in steps { history.take_step(number, step) }
    scenarios.wait(4s)
    for name in history.over { expect read_to_close(name, limit: 1ms) == "ERR missing\n" }
    for name in history.waiting { expect receive(name) == "" }
  })
}
