{
  "cap_bytes": 500000000000,
  "time_zone": "America/Iqaluit",
  "night": { "from_hour": 22, "until_hour": 6, "percent": 25 },
  "holidays": ["2027-03-26", "2027-03-29"],
  "bulk_bytes_per_second": 1000000,
  "slow_bytes_per_second": 32000,
  "schools": { "iqaluit": 3, "arviat": 1 },
  "remotes": ["teacher", "library"]
}
