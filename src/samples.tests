// The plan that most tests use. March 2027 has 23 weekdays, so in that month Iqaluit has 100,000
// bytes for each school day and Arviat has 10,000.
import json
import time
import ./plan { Plan, PlanFile }

pub const plan_json = """
  \{
    "cap_bytes": 2530000,
    "time_zone": "America/Iqaluit",
    "night": \{ "from_hour": 22, "until_hour": 6, "percent": 25 },
    "holidays": ["2027-04-02"],
    "bulk_bytes_per_second": 1000,
    "slow_bytes_per_second": 100,
    "schools": \{ "iqaluit": 10, "arviat": 1 },
    "remotes": ["teacher", "library", "videos"]
  }
  """

// The example plan, with the third remote party that the scenes have a token for. Arviat's share is
// 125,000,000,000 bytes.
pub const example_json = """
  \{
    "cap_bytes": 500000000000,
    "time_zone": "America/Iqaluit",
    "night": \{ "from_hour": 22, "until_hour": 6, "percent": 25 },
    "holidays": ["2027-03-26", "2027-03-29"],
    "bulk_bytes_per_second": 1000000,
    "slow_bytes_per_second": 32000,
    "schools": \{ "iqaluit": 3, "arviat": 1 },
    "remotes": ["teacher", "library", "videos"]
  }
  """

pub const math_lesson = "BOOK math teacher 2027-03-01T09:00:00-05:00 50 1000000000"

// It has ten meetings in the example plan, and seven of them are in March.
pub const math_course = "COURSE math teacher 2027-03-01 2027-04-09 mon,fri 09:00 50 1000000000"

pub fn plan_file() -> PlanFile {
  json.try_decode<PlanFile>(plan_json) else panic("it's valid")
}

pub fn plan() -> Plan {
  plan.from_file(plan_file()) catch _ { panic("it's valid") }
}

pub fn moment(text: Str) -> Moment { time.parse(text) else panic("a test mistyped a time") }

pub fn date(text: Str) -> time.Date { time.Date.parse(text) else panic("a test mistyped a date") }
