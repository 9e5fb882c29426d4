// Divides the memory for reading ahead of sessions that are held back. Each school has an even
// part, so that no school's sessions can cost another its transfers.
import shared_state { SharedState, Table, Visitor }
import ./amounts { Name }

// A stream can't finish while more of it is left than the systems' buffers hold, and then it's safe
// unread. Reading just a part of it could undo that. So a transfer gets memory for all that it says
// is left, up to `max_known`, and any other stream gets only `guess`, which is far short of that.
const max_known = 32 << 20
const guess = 8 << 20

pub shared port ReadAheadMemory = SharedState<MemoryBudget>

// `granted` has each school's ends, with the bytes that each may hold.
pub type MemoryBudget { per_school: Size, granted: Table<Name, Map<Int, Size>> = Table() }
  // No school's sessions are given more than its part.
  claim every school: Name { @total(school) <= @per_school }
  claim every method { @per_school == old @per_school }

fn MemoryBudget.visit_tables(edit self, edit visitor: Visitor) { @granted.visit(edit visitor) }

pub fn new(per_school: Size) -> SharedState<MemoryBudget> {
  shared_state.new(MemoryBudget { per_school }, MemoryBudget.visit_tables)
}

spec fn MemoryBudget.total(self, school: Name) -> Int {
  if @granted.get(school) is some(ends) { ends.values().sum() } else { 0 }
}

// Returns how much that end may hold, after giving it more if it can. It has `held` bytes now, and
// `left` is what its session has yet to carry, if it gave a size.
pub fn MemoryBudget.grow(edit self, school: Name, id: Int, held: Size, left: Int?) -> Size {
  // **Isolation.** It takes nothing from another school.
  claim every other: Name {
    other == school or identical(@granted.get(other), (old @granted).get(other))
  }

  // Guesses get only a quarter of the part, so that they can't shut out what's known to be needed.
  (wanted, limit): (Size, Size) = if left is some(known) and held < known <= max_known {
    (known, @per_school)
  } else {
    (guess, @per_school / 4)
  }

  var ends = @granted.get(school) else Map()
  had = ends.get(id) else 0
  if wanted <= had or ends.values().sum() - had + wanted > limit { return had }
  ends[id] = wanted
  @granted.put(school, ends)
  wanted
}

// Takes back all but `held` bytes. It's safe to call this twice.
pub fn MemoryBudget.shrink(edit self, school: Name, id: Int, held: Size) {
  claim every other: Name {
    other == school or identical(@granted.get(other), (old @granted).get(other))
  }

  edit ends = @granted.get_to_edit(school) else return
  had = ends.get(id) else return
  if held == 0 { _ = ends.swap_remove(id) } else { ends[id] = min(had, held) }
}
