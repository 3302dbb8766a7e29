test "a range follows the passages, and not the distance through rock" {
  var cave = Cave { ..Cave.new(1), passages: [Passage.rock; wall_count] }

  // These join 0 to 11, 11 to 12 and 12 to 1, which is next to 0.
  for wall in [1, 22, 3] { cave.passages[wall] = :open(lifespan) }
  expect cave.within(0, 0, :open_passages) == [0]
  expect cave.within(2, 0, :open_passages) == [0, 11, 12]
  expect cave.within(9, 0, :open_passages) == [0, 11, 12, 1]
}
