// The plan that most tests use. March 2027 has 23 weekdays, so in that month Iqaluit has 100,000
// bytes for each school day and Arviat has 10,000.
import json
import ./plan { Plan }

pub const plan_json = """
  \{
    "cap_bytes": 2530000,
    "time_zone": "America/Iqaluit",
    "schools": \{ "iqaluit": 10, "arviat": 1 },
    "remotes": ["teacher", "library"]
  }
  """

pub fn plan() -> Plan {
  json.try_decode<Plan>(plan_json) else panic("the sample plan is valid")
}
