// Calls `check` with the cave before and after each month of a century.
fn each_month(seed: u64, check: fn(Cave, Cave)) {
  var cave = Cave.new(seed)
  for _ in 0..lifespan {
    before = cave
    cave.pass_month()
    check(before, cave)
  }
}

test "the stream can be swum from the left edge to the right" (seed: u64) {
  cave = Cave.new(seed)
  expect grid.column_of(cave.stream[0]) == 0
  expect cave.stream.last().map(spring => grid.column_of(spring)) == grid.columns - 1
  for index in 1..cave.stream.size {
    expect cave.open_exits(cave.stream[index - 1]).any(way => way.to == cave.stream[index])
  }
}

test "passages dissolve and silt up on time, and only a flood clears silt" {
  var dissolved = 0, silted = 0, scoured = 0
  each_month(
    u64(each(0..4)),
    (before, after) => for wall, was in before.passages {
      now = after.passages[wall]
      match was {
        :crack(opens) if opens == after.month => {
          expect now.is_open()
          dissolved += 1
        }
        :open(closes) if closes == after.month => {
          expect now == :silt
          silted += 1
        }
        :silt if now != :silt => {
          expect after.is_flooding and now.is_open()
          scoured += 1
        }
        else => expect now == was
      }
    },
  )

  expect dissolved > 10 and silted > 10 and scoured > 10
}

test "floods come three to nine years apart" {
  var floods = List<Int>()
  each_month(u64(each(0..8)), (_, cave) => if cave.is_flooding { floods.push(cave.month) })
  expect floods.size >= 11
  for index in 1..floods.size { expect 36 <= floods[index] - floods[index - 1] < 108 }
}
