// Carries out a school's command, and returns the reply. A change is on disk before its reply.
import server/rules
import server/saved_state
import ./amounts { Name }
import ./bookings { book, book_course, cancel, extend }
import ./plan { Plan }
import ./protocol { Command }
import ./reports { list_lessons, list_transfers, report_left }
import ./state { database }

pub fn run(plan: Plan, school: Name, command: Command) -> Text {
  // A school books, extends and cancels only for itself.
  claim before book(_, terms, booker, _, _, _) { identical(terms, plan) and booker == school }
  claim before book_course(_, terms, booker, _, _, _) {
    identical(terms, plan) and booker == school
  }

  claim before extend(_, terms, owner, _, _, _, _) { identical(terms, plan) and owner == school }
  claim before cancel(_, terms, owner, _, _, _) { identical(terms, plan) and owner == school }

  // It's told OK only if that very booking, extension or cancellation was made.
  claim if succeeds and command is :book(asked, size) {
    any book(_, _, _, booked, bytes, _) returned _ { booked == asked and bytes == size }
  }

  claim if succeeds and command is :course(asked, size) {
    any book_course(_, _, _, booked, bytes, _) returned _ {
      identical(booked, asked) and bytes == size
    }
  }

  claim if succeeds and command is :extend(asked, minutes, size) {
    any extend(_, _, _, name, length, bytes, _) returned _ {
      name == asked and length == minutes and bytes == size
    }
  }

  claim if succeeds and command is :cancel(asked, day) {
    any cancel(_, _, _, name, date, _) returned _ { name == asked and date == day }
  }

  // **Whole or not at all.** A command is one change, which the store saves whole or drops.
  claim saved_state.Database.change.calls.size <= 1

  match command {
    :left => report_left(plan, school)
    :lessons => list_lessons(plan, school)
    :transfers => list_transfers(plan, school)
    :book(booking, bytes) => {
      database.change(rules.no_caller(), (state, _) => {
        book(edit state, plan, school, booking, bytes, Clock.now())
      })

      "OK"
    }
    :course(course, bytes) => {
      count = database.change(rules.no_caller(), (state, _) => {
        book_course(edit state, plan, school, course, bytes, Clock.now())
      })

      "OK {count}"
    }
    :extend(name, length, bytes) => {
      database.change(rules.no_caller(), (state, _) => {
        extend(edit state, plan, school, name, length, bytes, Clock.now())
      })

      "OK"
    }
    :cancel(name, date) => {
      database.change(rules.no_caller(), (state, _) => {
        cancel(edit state, plan, school, name, date, Clock.now())
      })

      "OK"
    }
  }
}
