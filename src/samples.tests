// The plan that most tests use. March 2027 has 23 weekdays, so in that month Iqaluit has 100,000
// bytes for each school day and Arviat has 10,000.
import json
import time
import ./plan { Plan, PlanFile }

pub const plan_json = """
  \{
    "cap_bytes": 2530000,
    "time_zone": "America/Iqaluit",
    "night": \{ "from_hour": 22, "until_hour": 6, "percent": 25 },
    "holidays": ["2027-04-02"],
    "bulk_bytes_per_second": 1000,
    "slow_bytes_per_second": 100,
    "schools": \{ "iqaluit": 10, "arviat": 1 },
    "remotes": ["teacher", "library", "videos"]
  }
  """

pub fn plan_file() -> PlanFile {
  json.try_decode<PlanFile>(plan_json) else panic("it's valid")
}

pub fn plan() -> Plan {
  plan.from_file(plan_file()) catch _ { panic("it's valid") }
}

pub fn moment(text: Str) -> Moment { time.parse(text) else panic("a test mistyped a time") }

pub fn date(text: Str) -> time.Date { time.Date.parse(text) else panic("a test mistyped a date") }
