import ./samples

test "the cap is divided by weight" {
  expect samples.plan().shares == Map.of_pairs([("iqaluit", 230_000_000), ("arviat", 23_000_000)])
}

test "shares that don't come out even are rounded down" {
  expect divide(100, Map.of_pairs([("a", 1), ("b", 1), ("c", 1)])).values() == [33, 33, 33]
}

test "a plan that makes no sense is refused" {
  file = samples.small_plan()
  expect from_file(PlanFile { ..file, time_zone: "America/Nowhere" }) fails _
  expect from_file(PlanFile { ..file, schools: Map() }) fails _
  expect from_file(PlanFile { ..file, remotes: ["arviat"] }) fails _
}

// A bad Night can't be built, so this writes the file's text.
fn read_with_night(from_hour: Int, until_hour: Int, percent: Int) -> PlanFile? {
  json.try_decode<PlanFile>("""
    \{
      "cap_bytes": 1,
      "time_zone": "America/Iqaluit",
      "night": \{ "from_hour": {from_hour}, "until_hour": {until_hour}, "percent": {percent} },
      "bulk_bytes_per_second": 1,
      "slow_bytes_per_second": 1,
      "schools": \{ "arviat": 1 },
      "remotes": []
    }
    """)
}

test "a night has to have a length, and can't cost more than the day" {
  expect read_with_night(22, 6, percent: 100)?.night.percent == 100
  expect read_with_night(6, 6, percent: 25) is none
  expect read_with_night(22, 6, percent: 101) is none
}
