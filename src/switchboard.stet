// Pairs the classrooms that call with the remote parties that answer. It's kept in memory, since
// no connection outlasts the process.
import net
import shared_state { SharedState, Table, Tx, Visitor }
import tasks
import ./account { Traffic }
import ./amounts { ByteCount, Name }
import ./lobby { Lobby }
import ./rejection { Rejection }
import ./state { AccountKey, State }

// For each school and kind of traffic.
pub const max_calls = 256

const end_changed = tasks.Notify.new()

pub shared port Switchboard = SharedState<Board>

// `size` is what a bulk transfer expects to carry.
pub data Call { school: Name, remote: Name, traffic: Traffic, size: ByteCount? = none }

pub data Class { school: Name, lesson: Name }

// An answer that names no class takes any call to its party.
pub data Answer { remote: Name, class: Class? = none }

pub type Role = caller(Call) | answerer(Answer)

// A session goes by the id of its caller's end.
pub data Session { id: Int, call: Call }

// What an end knows once it's paired.
pub data Link { session: Session, own_id: Int, partner_id: Int, partner_socket: net.ConnId }

data End {
  role: Role,
  socket: net.ConnId,
  link: Link? = none,
  was_lesson_over: Bool = false,  // when an answer came for this call
}

pub type Board { lobby: Lobby, ends: Table<Int, End> = Table(), last_id: Int = 0 }
  // An id is never given out twice, so a link can't come to mean someone else.
  claim every id: Int {
    if @ends.get(id) is some(end) {
      id <= @last_id and (end.link?.partner_id else id) <= @last_id
    }
  }
  // **Pairing.** An end's partner, if that's still here, is paired with that end and no other.
  claim every id: Int {
    if @ends.get(id) is some(end)
        and end.link is some(link)
        and @ends.get(link.partner_id) is some(other) {
      other.link is some(back)
        and back.partner_id == id
        and back.session == link.session
        and link.partner_socket == other.socket
        and are_parties_to(link.session.call, end.role, other.role)
    }
  }
  // The places for waiting answers stay as they were divided at the start.
  claim every method { @lobby == old @lobby }
  // An end keeps its role, its socket and its partner until it leaves.
  claim every method {
    every id: Int {
      if (old @ends).get(id) is some(was) and @ends.get(id) is some(end) {
        end.role == was.role
          and end.socket == was.socket
          and (was.link is none or end.link == was.link)
      }
    }
  }

// Whether one of the two made the call, and the other may answer it.
spec fn are_parties_to(call: Call, a: Role, b: Role) -> Bool {
  (a == :caller(call) and may_answer(b, call)) or (b == :caller(call) and may_answer(a, call))
}

// Whether it's the party that was called, and any class that it named is the one that's calling.
spec fn may_answer(role: Role, call: Call) -> Bool {
  :answerer(answer) = role else return false
  answer.remote == call.remote
    and if answer.class is some(class) {
      call.school == class.school
        and call.traffic is :lesson(booking)
        and booking.name == class.lesson
    } else {
      true
    }
}

fn Board.visit_tables(edit self, edit visitor: Visitor) { @ends.visit(edit visitor) }

pub fn new(lobby: Lobby) -> SharedState<Board> {
  shared_state.new(Board { lobby }, Board.visit_tables)
}

// Wakes an end's task when it's paired, and when its partner leaves.
pub fn news_for(id: Int) -> tasks.Notify { end_changed.derive(id) }

fn Call.class(self) -> Class? {
  if @traffic is :lesson(booking) { Class { school: @school, lesson: booking.name } } else { none }
}

// Returns the call, if these two may be paired.
fn call_between(a: Role, b: Role) -> Call? {
  // A call goes only to the party that was called, and never to its answer for another class.
  claim if result is some(call) { are_parties_to(call, a, b) }
  claim every call: Call { not are_parties_to(call, a, b) or result == call }

  match (a, b) {
    (:caller(call), :answerer(answer)) | (:answerer(answer), :caller(call)) => {
      if call.remote != answer.remote { return none }
      if answer.class is none or answer.class == call.class() { call } else { none }
    }
    else => none
  }
}

// Each kind of traffic has its own quota, so that browsing can't keep a lesson out.
fn End.is_in_quota_of(self, call: Call) -> Bool {
  @role is :caller(own) and own.school == call.school and own.traffic.kind() == call.traffic.kind()
}

// Returns how many answers each remote party has waiting.
fn Board.waiting_answers(self) -> Map<Name, Int> {
  var counts = Map<Name, Int>()
  @ends.each((_, end) => {
    if end.role is :answerer(answer) and end.link is none { counts.increment(answer.remote) }
  })

  counts
}

// Adds an end, pairs it if its partner is waiting, and returns its id.
pub fn Board.join(
  edit self,
  edit tx: Tx,
  role: Role,
  socket: net.ConnId,
  saved: State,
  now: Moment,
) -> Int {
  // **No call for a lesson that's over** is paired, whichever end comes second.
  claim if succeeds and @ends.get(result)?.link is some(link) {
    is_still_booked(link.session.call, saved, now)
  }

  claim if succeeds {
    not (old @ends).has(result)
      and @ends.get(result) is some(end)
      and end.role == role
      and end.socket == socket
  }

  // An answer is left waiting only if the lobby admits it. It's refused only if the lobby doesn't,
  // and no call was found for it.
  claim if role is :answerer(answer) {
    is_admitted = (old @lobby).admits((old self).waiting_answers(), answer.remote)
    if succeeds {
      is_admitted or @ends.get(result)?.link is not none
    } else {
      not is_admitted and (old self).find_partner(role, saved, now) is none
    }
  }

  // Nobody is dropped to make room.
  claim every id: Int { not (old @ends).has(id) or @ends.has(id) }

  found = @find_partner(role, saved, now)
  has_place = match role {
    :caller(call) => @ends.count((_, end) => end.is_in_quota_of(call)) < max_calls
    :answerer(answer) => found is not none or @lobby.admits(@waiting_answers(), answer.remote)
  }

  if not has_place { fail Rejection.busy }
  @last_id += 1
  id = @last_id
  @ends.put(id, End { role, socket })
  (partner, call) = found else return id

  session = Session { id: if role is :caller(_) { id } else { partner }, call }
  partner_socket = @ends.at(partner).socket
  @ends.at_to_edit(id).link = Link { session, own_id: id, partner_id: partner, partner_socket }
  @ends.at_to_edit(partner).link = Link {
    session,
    own_id: partner,
    partner_id: id,
    partner_socket: socket,
  }

  tx.wake_all(news_for(partner))
  id
}

spec fn Board.is_waiting_for(self, id: Int, role: Role, call: Call) -> Bool {
  @ends.get(id) is some(end) and end.link is none and are_parties_to(call, role, end.role)
}

// Among answers, one that names the class goes first. Among calls, it's the school with the fewest
// sessions with that remote party, so that one school's many calls can't hold up another's. After
// that, it's whoever has waited longest.
fn Board.find_partner(self, role: Role, saved: State, now: Moment) -> (Int, Call)? {
  claim if result is some((partner, call)) {
    @is_waiting_for(partner, role, call) and is_still_booked(call, saved, now)
  }

  var waiting = List<(Int, Call)>(), sessions = Map<Name, Int>()

  // Each row is read by its key, since a proof knows nothing of those that `each` visits.
  for id in @ends.keys_where((_, end) => call_between(role, end.role) is not none) {
    invariant every found in waiting {
      @is_waiting_for(found.0, role, found.1) and is_still_booked(found.1, saved, now)
    }

    end = @ends.at(id)
    call = call_between(role, end.role) else continue
    if end.link is not none {
      sessions.increment(call.school)
    } else if not end.was_lesson_over and not saved.is_lesson_over(call.school, call.traffic, now) {
      waiting.push((id, call))
    }
  }

  waiting.min_by(((id, call)) => {
    is_plain_answer = @ends.at(id).role is :answerer(answer) and answer.class is none
    (is_plain_answer, sessions.get(call.school) else 0, id)
  })
}

pub fn Board.link_of(self, id: Int) -> Link? {
  claim result == @ends.get(id)?.link

  @ends.at(id).link
}

pub fn Board.has(self, id: Int) -> Bool { @ends.has(id) }

// Returns the end's session, if its partner had already left. It's safe to call this twice.
pub fn Board.leave(edit self, edit tx: Tx, id: Int) -> ignorable Session? {
  found = @ends.get(id)?.link
  @ends.remove(id)
  link = try found
  tx.wake_all(news_for(link.partner_id))
  if @ends.has(link.partner_id) { none } else { link.session }
}

pub data Caller { id: Int, call: Call, is_answered: Bool }

// Returns the school's callers for that traffic, oldest first.
pub fn Board.callers(self, school: Name, traffic: Traffic) -> List<Caller> {
  var found = List<Caller>()
  @ends.each((id, end) => {
    if end.role is :caller(call) and call.school == school and call.traffic == traffic {
      found.push(Caller { id, call, is_answered: end.link is not none })
    }
  })

  found.sorted_by(caller => caller.id)
}

// ## Calls whose lessons are over
// `join` never pairs such a call. The call's own task asks `must_refuse` every so often, and then
// refuses it.

// Whether the call is for no lesson, or for one that its school still has.
spec fn is_still_booked(call: Call, saved: State, now: Moment) -> Bool {
  call.traffic is not :lesson(_) or any key: AccountKey {
    key.1 == call.school and saved.holds_lesson(key, call.traffic, now)
  }
}

// Whether that end is a waiting call whose lesson is over, or was when an answer came for it.
pub fn Board.must_refuse(self, id: Int, saved: State, now: Moment) -> Bool {
  end = @ends.at(id)
  end.link is none
    and end.role is :caller(call)
    and (end.was_lesson_over or saved.is_lesson_over(call.school, call.traffic, now))
}

// Marks the calls that a new answer can't have, because their lessons are over. They're then
// refused even if the same lessons are booked again, or they and the answer would both go on
// waiting.
pub fn Board.mark_lessons_over(edit self, newcomer: Role, saved: State, now: Moment) {
  calls = @ends.keys_where((id, end) => {
    call_between(newcomer, end.role) is not none and @must_refuse(id, saved, now)
  })

  for id in calls { @ends.at_to_edit(id).was_lesson_over = true }
}
