// One school's allowance for one month, and the rules for spending it. Other modules can't write
// its fields.
import server/store
import ./amounts { Units }

pub type Account { pub readonly share: Units }

pub Account is store.Row

pub fn Account.new(share: Units) -> Account { Account { share } }
