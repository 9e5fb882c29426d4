const megabyte = 1 << 20

test "a transfer gets memory for all that it has left, or none, and any other stream gets a guess" {
  var memory = MemoryBudget { per_school: 40 * megabyte }
  expect memory.grow("arviat", 1, 70_000, 33 * megabyte) == 8 * megabyte
  expect memory.grow("arviat", 1, 70_000, 32 * megabyte) == 32 * megabyte
  expect memory.grow("arviat", 2, 70_000, 9 * megabyte) == 0
  expect memory.grow("iqaluit", 3, 70_000, 9 * megabyte) == 9 * megabyte

  memory.shrink("arviat", 1, 31 * megabyte)
  expect memory.grow("arviat", 2, 70_000, 9 * megabyte) == 9 * megabyte
}

test "guesses leave most of a school's part for the transfers whose sizes are known" {
  var memory = MemoryBudget { per_school: 64 * megabyte }
  left = each<Int?>(none, -5, 70_000, 1 << 40)
  expect [1, 2, 3].map(id => memory.grow("arviat", id, 70_000, left) / megabyte) == [8, 8, 0]
  expect memory.grow("arviat", 4, 70_000, 32 * megabyte) == 32 * megabyte
}
