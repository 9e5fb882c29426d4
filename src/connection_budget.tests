test "half of the places are the schools' own, where there are enough to go round" {
  expect ConnectionBudget(15_000, 44)
    == ConnectionBudget { own: 15, common: 2_985, timetables: 469 }
  expect ConnectionBudget(704, 44) == ConnectionBudget { own: 0, common: 264, timetables: 22 }
}

test "a school takes its own places and then the common ones, and each is free again afterward" {
  budget = ConnectionBudget { own: 1, common: 1, timetables: 1 }
  for _ in 0..2 {
    budget.occupy("iqaluit", "bulk", () => budget.occupy("iqaluit", "bulk", () => {
      expect budget.occupy("iqaluit", "bulk", () => 1) fails :busy
      expect budget.occupy("iqaluit", "lesson", () => 1) == 1
      expect budget.occupy("arviat", "bulk", () => 1) == 1
    }))
  }
}

test "a school that has no places of its own can use the common ones" {
  budget = ConnectionBudget { own: 0, common: 1, timetables: 1 }
  budget.occupy("iqaluit", "bulk", () => {
    expect budget.occupy("arviat", "bulk", () => 1) fails :busy
  })
}

test "each party has one timetable at a time, within a limit for all, in none of a school's places" {
  budget = ConnectionBudget { own: 0, common: 1, timetables: 2 }
  for _ in 0..2 {
    budget.occupy_for_timetable("teacher", () => {
      expect budget.occupy_for_timetable("teacher", () => 1) fails :busy
      budget.occupy_for_timetable("library", () => {
        expect budget.occupy_for_timetable("videos", () => 1) fails :busy
        expect budget.occupy("arviat", "lesson", () => 1) == 1
      })
    })
  }
}
