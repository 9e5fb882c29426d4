import ./samples

test "the cap is divided by weight" {
  expect samples.plan().shares() == Map.of_pairs([("iqaluit", 230_000_000), ("arviat", 23_000_000)])
}

test "shares that don't come out even are rounded down" {
  expect divide(100, Map.of_pairs([("a", 1), ("b", 1), ("c", 1)])).values() == [33, 33, 33]
}

test "a plan that makes no sense is refused" {
  plan = samples.plan()
  expect plan.fault() is none
  expect Plan { ..plan, time_zone: "America/Nowhere" }.fault() is not none
  expect Plan { ..plan, schools: Map() }.fault() is not none
  expect Plan { ..plan, remotes: ["arviat"] }.fault() is not none
}
