// Checks each call and answer against the plan and the bookings, before it joins the switchboard.
import ./amounts { Name }
import ./plan { Plan }
import ./protocol { Destination }
import ./rejection { Rejection }
import ./state { database }
import ./switchboard { Answer, Call, Class }

// A lesson's call goes to the teacher that it was booked with.
pub fn call_to(plan: Plan, school: Name, destination: Destination) -> Call {
  // The call is this school's own, of the kind and to the party that it asked for.
  claim if succeeds {
    result.school == school and match destination {
      :lesson(name) => result.traffic is :lesson(booking)
        and booking.name == name
        and result.remote == booking.teacher
      :browsing(remote) => result.traffic is :browsing and result.remote == remote
      :bulk(remote, _) => result.traffic is :bulk and result.remote == remote
    }
  }

  call = match destination {
    :lesson(name) => {
      lesson = database.state().lesson(plan, school, name, Clock.now()) else fail Rejection.missing
      Call { school, remote: lesson.booking.teacher, traffic: :lesson(lesson.booking) }
    }
    :browsing(remote) => Call { school, remote, traffic: :browsing }
    :bulk(remote, size) => Call { school, remote, traffic: :bulk, size }
  }

  if not plan.remotes.has(call.remote) { fail Rejection.missing }
  call
}

// A party may name only a lesson that's booked with it. Every refusal is the same, so that it
// learns nothing of other parties' lessons.
pub fn answer_to(plan: Plan, remote: Name, class: Class?) -> Answer {
  claim if succeeds { result == Answer { remote, class } }

  if class is some(named) {
    lesson = database.state().lesson(plan, named.school, named.lesson, Clock.now())
    if not plan.shares.has(named.school) or lesson?.booking.teacher != remote {
      fail Rejection.missing
    }
  }

  Answer { remote, class }
}
