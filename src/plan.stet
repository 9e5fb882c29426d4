// The operator's description of the satellite plan, and of who shares it.
import json { Json }
import settings
import tzdata
import zone
import ./amounts { ByteCount, Name, Units, full_rate }

pub type Weight = Int where 1 <= it <= 1_000_000

pub data Plan is Json {
  cap_bytes: ByteCount,  // for a calendar month, at the price by day
  time_zone: Text,
  schools: Map<Name, Weight>,
  remotes: List<Name>,  // the distant teachers and the content servers
}

pub type Party = school(Name) | remote(Name)

pub fn load(file: Path) -> Plan {
  plan = settings.json_file<Plan>(file)
  if plan.fault() is some(reason) { fail settings.invalid("--plan", reason) }
  plan
}

fn Plan.fault(self) -> LogLine? {
  if tzdata.load(@time_zone) is none { return "there's no time zone {@time_zone}" }
  if @schools.is_empty() { return "it lists no schools" }
  for name in @remotes {
    if @schools.has(name) { return "{name} is both a school and a remote" }
  }

  none
}

pub fn Plan.zone(self) -> zone.Zone {
  tzdata.load(@time_zone) else panic("the time zone was checked when the plan was loaded")
}

pub fn Plan.party(self, text: Str) -> Party? {
  name = try Name.of(text)
  if @schools.has(name) { :school(name) } else if @remotes.has(name) { :remote(name) } else { none }
}

// Each school's part of a month's cap.
pub fn Plan.shares(self) -> Map<Name, Units> { divide(@cap_bytes * full_rate, @schools) }

// Divides in proportion to the weights, and rounds each part down.
fn divide(cap: Units, weights: Map<Name, Weight>) -> Map<Name, Units> {
  claim result.values().sum() <= cap

  total = weights.values().sum()
  var parts = Map<Name, Units>()
  for name, weight in weights { parts[name] = Units(i128(cap) * weight / total) }

  parts
}
