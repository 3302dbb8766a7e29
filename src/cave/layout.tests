test "the stream can be swum from the left edge to the right" (seed: u64) {
  cave = Cave.new(seed)
  expect grid.column_of(cave.stream[0]) == 0
  expect cave.stream.last().map(spring => grid.column_of(spring)) == grid.columns - 1
  for index in 1..cave.stream.size {
    expect cave.open_exits(cave.stream[index - 1]).any(way => way.to == cave.stream[index])
  }
}

test "the pools are apart, and off the stream" (seed: u64) {
  cave = Cave.new(seed)
  expect Set.of(cave.pools).size == 2 and cave.pools.all(pool => not cave.stream.has(pool))
}
