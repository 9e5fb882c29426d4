test "half of the places are the schools' own, where there are enough to go round" {
  expect Room(15_000, 44) == Room { own: 15, common: 2_985, timetables: 469 }
  expect Room(704, 44) == Room { own: 0, common: 264, timetables: 22 }
}

test "a school takes its own places and then the common ones, and each is free again afterward" {
  room = Room { own: 1, common: 1, timetables: 1 }
  for _ in 0..2 {
    room.occupy("iqaluit", "bulk", () => room.occupy("iqaluit", "bulk", () => {
      expect room.occupy("iqaluit", "bulk", () => 1) fails :busy
      expect room.occupy("iqaluit", "lesson", () => 1) == 1
      expect room.occupy("arviat", "bulk", () => 1) == 1
    }))
  }
}

test "a school that has no places of its own can use the common ones" {
  room = Room { own: 0, common: 1, timetables: 1 }
  room.occupy("iqaluit", "bulk", () => {
    expect room.occupy("arviat", "bulk", () => 1) fails :busy
  })
}

test "each party has one timetable at a time, within a limit for all, in none of a school's places" {
  room = Room { own: 0, common: 1, timetables: 2 }
  for _ in 0..2 {
    room.occupy_for_timetable("teacher", () => {
      expect room.occupy_for_timetable("teacher", () => 1) fails :busy
      room.occupy_for_timetable("library", () => {
        expect room.occupy_for_timetable("videos", () => 1) fails :busy
        expect room.occupy("arviat", "lesson", () => 1) == 1
      })
    })
  }
}
