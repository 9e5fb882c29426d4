// Keeps lessons ahead of other traffic. All sessions share one processor and one disk, in the order
// that they ask, so a lesson would otherwise wait for every busy session at each of its steps.
// Each school has its own queues, so that it holds up no other school's sessions in them.
import tasks
import server/slots
import ./plan { Plan }
import ./state { AccountKey, database }
import ./switchboard { Call }

// A lesson's save waits for the others that are under way, so each queue's are held to about this
// many bookings in all. A booking is some 160 bytes on disk, which makes that 160 KB.
const bookings_saved_at_once = 1_024

// A save takes time even with no bookings, so it's counted as this many more. Neither number is
// exact. They let 33 saves go at once with no bookings, and 2 with 500, which keeps a lesson within
// its limits in NOTES.md. Run slow/lesson_speed.py if you change them.
const bookings_per_empty_save = 32

// Call this before reading the call's account. If many sessions wake together, they then do that
// one at a time, and lessons go in between.
pub fn give_way(plan: Plan, call: Call) {
  if is_urgent(plan, call) { return }

  // One that's alone only yields. The rest really sleep, since the sockets and the disk are seldom
  // looked at while any task is ready to run.
  _ = slots.try_run(
    slots.Limit { name: "reading", max_per_key: 1 },
    call.school,
    () => tasks.sleep(0s),
  ) else in_queue("reading", call, 1, () => tasks.sleep(1us))
}

// Runs `save` when few enough of the school's other sessions are saving. Saves that go together
// share a wait for the disk, but each writes the whole account, so more bookings leave room for
// fewer.
pub fn save_in_turn<T, E>(plan: Plan, call: Call, save: fn() -> T fails E) -> T fails E {
  if is_urgent(plan, call) { return save() }
  bookings = database.state().count_bookings(account_of(plan, call))
  width = 1 + bookings_saved_at_once / (bookings + bookings_per_empty_save)
  in_queue("saving", call, width, save)
}

// A lesson's session counts as browsing unless the lesson is on, and has bytes.
fn is_urgent(plan: Plan, call: Call) -> Bool {
  call.traffic is :lesson(_)
    and database.state().can_lesson_pay(account_of(plan, call), call.traffic, Clock.now())
}

fn account_of(plan: Plan, call: Call) -> AccountKey {
  (plan.calendar.month_at(Clock.now()), call.school)
}

// A session that's ending waits too, since it may have a refund to save.
fn in_queue<T, E>(job: Str, call: Call, width: Size, work: fn() -> T fails E) -> T fails E {
  queue = "{job} for {call.traffic.kind()} of {call.school}"
  tasks.uncanceled(forever, () => slots.run_when_free(queue, () => width, forever, work))
    else panic("nothing can end that wait")
}
