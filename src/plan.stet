// The operator's description of the satellite plan, and of who shares it.
import json { Json }
import settings
import time
import tzdata
import ./amounts { ByteCount, Name, Speed, Units, full_rate }
import ./calendar { Calendar, Night }

pub type Weight = Int where 1 <= it <= 1_000_000

pub data PlanFile is Json {
  cap_bytes: ByteCount,  // for a calendar month, at the price by day
  time_zone: Text,
  night: Night,
  holidays: List<time.Date> = [],
  bulk_bytes_per_second: Speed,  // for each school's bulk transfers together
  slow_bytes_per_second: Speed,  // for each school that's past the day's allowance
  schools: Map<Name, Weight>,
  remotes: List<Name>,  // the distant teachers and the content servers
}

pub type Plan {
  pub readonly calendar: Calendar,
  pub readonly cap: Units,
  pub readonly shares: Map<Name, Units>,  // each school's part of a month's cap
  pub readonly remotes: Set<Name>,
  pub readonly bulk_speed: Speed,
  pub readonly slow_speed: Speed,
}
  // **The cap.** The shares never add up to more.
  claim @shares.values().sum() <= @cap

pub type Party = school(Name) | remote(Name)

pub fn load(file: Path) -> Plan { from_file(settings.json_file<PlanFile>(file)) }

pub fn from_file(file: PlanFile) -> Plan {
  claim if succeeds { result.cap == file.cap_bytes * 100 }

  zone = tzdata.load(file.time_zone)
    else fail settings.invalid("--plan", "there's no time zone {file.time_zone}")
  if file.schools.is_empty() { fail settings.invalid("--plan", "it lists no schools") }
  if file.remotes.first_where(name => file.schools.has(name)) is some(name) {
    fail settings.invalid("--plan", "{name} is both a school and a remote")
  }

  cap = file.cap_bytes * full_rate
  Plan {
    calendar: Calendar { zone, night: file.night, holidays: Set.of(file.holidays) },
    cap,
    shares: divide(cap, file.schools),
    remotes: Set.of(file.remotes),
    bulk_speed: file.bulk_bytes_per_second,
    slow_speed: file.slow_bytes_per_second,
  }
}

pub fn Plan.party(self, text: Str) -> Party? {
  name = try Name.of(text)
  if @shares.has(name) { :school(name) } else if @remotes.has(name) { :remote(name) } else { none }
}

// A school that has been taken out of the plan has no share.
pub fn Plan.share_of(self, school: Name) -> Units { @shares.get(school) else 0 }

// Divides in proportion to the weights, and rounds each part down.
fn divide(cap: Units, weights: Map<Name, Weight>) -> Map<Name, Units> {
  claim result.values().sum() <= cap

  entries = weights.entry_list()
  total = entries.sum(entry => entry.value)
  var parts = Map<Name, Units>()
  for at, entry in entries {
    invariant fits(parts.values().sum(), entries[..at].sum(done => done.value), cap, total)

    part = Units(i128(cap) * entry.value / total)
    spec before = parts.values().sum()
    parts[entry.key] = part
    proof adding_fits(
      before,
      parts.values().sum(),
      entries[..at].sum(done => done.value),
      entry.value,
      cap,
      total,
    )
  }

  parts
}

// Whether `amount` is within the part of the cap that's due to `weight`.
spec fn fits(amount: Int, weight: Int, cap: Int, total: Int) -> Bool {
  amount * total <= cap * weight
}

proof fn adding_fits(before: Int, after: Int, done: Int, weight: Int, cap: Int, total: Int) {
  require total > 0, cap >= 0, weight >= 0
  require fits(before, done, cap, total), after <= before + cap * weight / total

  claim fits(after, done + weight, cap, total)
}

// Whichever schools have accounts, even ones that have left the plan, their shares fit the cap.
pub proof fn shares_fit(plan: Plan, schools: [Name]) {
  require schools.all_distinct(school => school)

  claim schools.sum(school => plan.share_of(school)) <= plan.cap

  some_shares_fit(SpecMap.of(plan.shares), schools)
}

proof fn some_shares_fit(shares: SpecMap<Name, Units>, schools: [Name]) {
  require schools.all_distinct(school => school)

  claim schools.sum(school => shares.get(school) else 0)
    <= shares.entry_list().sum(entry => entry.value)

  if schools.last() is some(last) {
    some_shares_fit(shares.without(last), schools[..schools.size - 1])
  }
}
