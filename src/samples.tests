// Plans and lessons that many tests use. To vary a plan, write `PlanFile { ..small_plan(), … }`.
import json
import time
import ./plan { Plan, PlanFile }

const small_json = """
  \{
    "cap_bytes": 2530000,
    "time_zone": "America/Iqaluit",
    "night": \{ "from_hour": 22, "until_hour": 6, "percent": 25 },
    "holidays": ["2027-04-02"],
    "bulk_bytes_per_second": 1000,
    "slow_bytes_per_second": 100,
    "schools": \{ "iqaluit": 10, "arviat": 1 },
    "remotes": ["teacher", "library", "videos"]
  }
  """

const example_json: Str = embed "../example-plan.json"

// March 2027 has 23 weekdays, so in that month Iqaluit has 100,000 bytes for each school day and
// Arviat has 10,000.
pub fn small_plan() -> PlanFile {
  json.try_decode<PlanFile>(small_json) else panic("it's valid")
}

// The example plan, with a third remote party. Arviat's share is 125,000,000,000 bytes.
pub fn example_plan() -> PlanFile {
  file = json.try_decode<PlanFile>(example_json) else panic("it's valid")
  PlanFile { ..file, remotes: file.remotes + ["videos"] }
}

// The small plan, as the relay has it once it's loaded.
pub fn plan() -> Plan {
  plan.from_file(small_plan()) catch _ { panic("it's valid") }
}

pub const math_lesson = "BOOK math teacher 2027-03-01T09:00:00-05:00 50 1000000000"

// It has ten meetings in the example plan, and seven of them are in March.
pub const math_course = "COURSE math teacher 2027-03-01 2027-04-09 mon,fri 09:00 50 1000000000"

// Returns that time, such as "09:45", on Monday 2027-03-01 in Iqaluit.
pub fn monday_at(time_of_day: Str) -> Text { "2027-03-01T{time_of_day}:00-05:00" }

pub fn moment(text: Str) -> Moment { time.parse(text) else panic("a test mistyped a time") }

pub fn date(text: Str) -> time.Date { time.Date.parse(text) else panic("a test mistyped a date") }
