// What's saved: an account for each school in each month.
import time
import server/saved_state
import server/store
import ./account { Account }
import ./amounts { Name }
import ./plan { Plan }

// A month goes by its first day.
pub type AccountKey = (time.Date, Name)

pub type State { accounts: store.Table<AccountKey, Account> = store.Table() }

pub State is store.Tables

pub State is saved_state.Stored {
  // The rules are claims on Account, which every change has to prove.
  fn rules(_before: State, _after: State, edit _tx: saved_state.Tx) {}
}

pub const database = saved_state.Database<State>.new()

// A month that nobody has used yet has the shares that the plan gives.
pub fn State.account(self, plan: Plan, month: time.Date, school: Name) -> Account {
  @accounts.get((month, school)) else Account(plan.shares.get(school) else 0)
}
