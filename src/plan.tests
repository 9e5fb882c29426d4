import ./samples

test "the cap is divided by weight" {
  expect samples.plan().shares == Map.of_pairs([("iqaluit", 230_000_000), ("arviat", 23_000_000)])
}

test "shares that don't come out even are rounded down" {
  expect divide(100, Map.of_pairs([("a", 1), ("b", 1), ("c", 1)])).values() == [33, 33, 33]
}

test "a plan that makes no sense is refused" {
  file = samples.plan_file()
  expect from_file(PlanFile { ..file, time_zone: "America/Nowhere" }) fails _
  expect from_file(PlanFile { ..file, schools: Map() }) fails _
  expect from_file(PlanFile { ..file, remotes: ["arviat"] }) fails _
}

test "a night has to have a length, and can't cost more than the day" {
  for (good, bad) in [(`"from_hour": 22`, `"from_hour": 6`), (`"percent": 25`, `"percent": 101`)] {
    expect json.try_decode<PlanFile>(samples.plan_json.replace(good, bad)) is none
  }
}
