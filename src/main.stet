// relay --listen HOST:PORT --plan FILE [--data DIR]
//
// Paces schools' sessions against a monthly satellite allowance. TOKENS holds each party's token,
// as `name:token` pairs. README.md has the plan's format and the protocol.
import cli
import net
import runtime
import settings
import system
import tasks
import server/config
import server/listener
import server/rules
import server/saved_state
import ./account { Account }
import ./bookings
import ./commands
import ./connection_budget { ConnectionBudget }
import ./lobby { Lobby }
import ./memory_budget { ReadAheadMemory }
import ./meter
import ./pace { Pacer }
import ./plan { Plan }
import ./progress { Progress }
import ./state { Conflict, State, database }
import ./switchboard { Switchboard }
import ./talk

// The claims on these functions are the whole story only if nothing goes around them.
claim never uses State.edit_account except [
  State.adopt_plan,
  State.book_meetings,
  State.cancel_course,
  State.charge,
  State.refund,
  bookings.book,
  bookings.cancel,
  bookings.extend,
]

claim never uses State.new except [saved_state.Database.open_in]
claim never uses Account.set_share except [State.adopt_plan]
claim never uses State.adopt_plan except [adopt_plan]
claim never uses State.book_meetings except [bookings.book_course]
claim never uses State.cancel_course except [bookings.cancel]
claim never uses State.charge except [meter.pay]
claim never uses State.refund except [meter.refund]
claim never uses meter.pay except [meter.carry_some]
claim never uses meter.refund except [meter.carry_some]
claim never uses meter.deliver except [meter.carry_some]

// **One clock.** An account is changed as of a time that was read for that very change, from the
// clock that sessions and replies go by. The store's `tx.now` won't do, since it stands still when
// the clock is put back a little.
claim before State.edit_account(_, _, _, at, _) inside commands.run,
  meter.pay,
  meter.refund,
  adopt_plan {
    any Clock.now returned now { at == now }
  }

data Options is cli.Cli {
  listen: net.Address,  // where classrooms and remote parties connect
  plan: cli.File,       // the satellite plan and the schools that share it, in JSON
  data: cli.File?,      // the folder that holds the accounts (data by default)
}

// The exit code is 2 for a bad setting, 3 if the data is in use, 4 if it's damaged, and 1 for any
// other failure.
fn main() {
  // **The cap.** Nobody is served until the saved accounts have this plan's shares.
  claim before run_listener(_, served, _, _) {
    any adopt_plan(adopted) returned _ { identical(adopted, served) }
  }

  system.private_file_modes()  // so that this machine's other users can't read what it saves
  options = cli.read<Options>("relay")
  terms = plan.load(options.plan.path())
  tokens = load_tokens(terms)
  data: Path = options.data?.path() else "data"
  (budget, lobby) = divide_connections(terms)
  with saved_state.Store = database.open_in(data, saved_state.Options {}),
      Switchboard = switchboard.new(lobby),
      Progress = progress.new(),
      Pacer = pace.new(),
      ReadAheadMemory = memory_budget.new(divide_memory(terms)) {
    adopt_plan(terms)
    database.upkeep().run(() => run_listener(options.listen, terms, tokens, budget))
  }
}

fn load_tokens(terms: Plan) -> config.Tokens {
  tokens = config.tokens_from_env("TOKENS")
  for name in tokens.names() {
    if terms.party(name) is none { fail settings.invalid("TOKENS", "{name} isn't in the plan") }
  }

  tokens
}

// The plan may have been edited since the last run.
fn adopt_plan(terms: Plan) {
  claim if succeeds {
    any State.adopt_plan(_, adopted, _) returned _ { identical(adopted, terms) }
  }

  database.change(
    rules.no_caller(),
    (state, _) => state.adopt_plan(terms, Clock.now()),
  ) catch Conflict(conflict) {
    fail settings.invalid("--plan", match conflict {
      :share_too_small((month, school)) =>
        "{school} has spent or reserved more in {month.year_month()} than its new share"
      :lesson_moved((_, school), booking) =>
        "its time zone would move {school}'s lesson {booking.name} into another month"
      :party_missing((_, school), booking) =>
        "it has no remote {booking.teacher}, whom {school} has booked for {booking.name}"
    })
  }
}

fn divide_connections(terms: Plan) -> (ConnectionBudget, Lobby) {
  max_connections = talk.options.effective_max_connections()
  budget = ConnectionBudget(max_connections, terms.shares.size)
  lobby = Lobby(max_connections, terms.remotes.size)
  Log.line(
    "each school has {budget.own} connections of each kind, and all share {budget.common} more"
  )
  Log.line(
    "each remote party is sure of {lobby.own} waiting answers, and all share {lobby.common} more"
  )
  (budget, lobby)
}

// Connections may take half of the memory, and the store refuses to grow once three quarters are in
// use, so reading ahead gets an eighth.
fn divide_memory(terms: Plan) -> Size {
  per_school = (runtime.read(:memory_limit) else Size.largest()) / 8 / terms.shares.size
  Log.line("each school has {per_school} bytes for reading ahead of its paused sessions")
  per_school
}

fn run_listener(
  address: net.Address,
  terms: Plan,
  tokens: config.Tokens,
  budget: ConnectionBudget,
) {
  has_listened = listener.serve(
    address.host,
    address.port,
    talk.options,
    port => Console.line("listening on {address.line_with_port(port)}"),
    connection => talk.handle_connection(edit connection, terms, tokens, budget),
    talk.send_goodbye,
  )
  if not has_listened { tasks.quit(1) }
}
