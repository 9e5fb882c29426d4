test "a quarter of the places are the parties' own, and each has one if there are enough" {
  expect Lobby(704, 4) == Lobby { own: 5, common: 68 }
  expect Lobby(704, 88) == Lobby { own: 1, common: 0 }
  expect Lobby(704, 89) == Lobby { own: 0, common: 88 }
  expect Lobby(80_000, 2) == Lobby { own: 256, common: 9_488 }
  expect Lobby(704, 0).common == 88
}
