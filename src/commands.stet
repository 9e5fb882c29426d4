// Carries out a school's commands, and words the replies.
import ./amounts { Name, full_rate }
import ./plan { Plan }
import ./protocol { Command }
import ./state { database }

pub fn run(plan: Plan, school: Name, command: Command) -> Text {
  match command {
    :left => report_left(plan, school)
  }
}

fn report_left(plan: Plan, school: Name) -> Text {
  hour = plan.calendar.hour_at(Clock.now())
  account = database.state().account(plan, hour.month, school)
  "OK month={hour.month.year_month()} share={account.share / full_rate} "
    + "later_days={hour.later_days}"
}
