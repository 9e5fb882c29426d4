// Carries out a school's commands, and words the replies.
import ./amounts { Name, full_rate }
import ./plan { Plan }
import ./protocol { Command }
import ./state { database }

pub fn run(plan: Plan, school: Name, command: Command) -> Text {
  match command {
    :left => report_left(plan, school)
  }
}

fn report_left(plan: Plan, school: Name) -> Text {
  month = plan.zone().to_local(Clock.now()).date.with_day(1)
  account = database.state().account(plan, month, school)
  "OK month={month.year_month()} share={account.share / full_rate}"
}
