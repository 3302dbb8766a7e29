// The cave's geometry: a cross-section of chambers, with a wall between each pair of neighbors.

pub const columns = 11
pub const rows = 5
pub const chamber_count = columns * rows
pub const wall_count = 2 * chamber_count

// Chambers are numbered row by row, from the top left.
pub type Chamber = Int where 0 <= it < chamber_count

// Each chamber has two walls of its own: the one to its right, and the one below it.
pub type Wall = Int where 0 <= it < wall_count

pub type Direction = up | right | down | left

// A way out of a chamber, which may or may not be open.
pub data Exit { direction: Direction, wall: Wall, to: Chamber }

pub fn chamber_at(column: Int, row: Int) -> Chamber {
  require 0 <= column < columns and 0 <= row < rows

  row * columns + column
}

pub fn column_of(at: Chamber) -> Int { at % columns }

pub fn row_of(at: Chamber) -> Int { at / columns }

// The wall that two chambers share, if they're neighbors.
pub spec fn wall_between(a: Chamber, b: Chamber) -> Wall? {
  (first, last) = (min(a, b), max(a, b))
  if last == first + 1 and last % columns != 0 { return 2 * first }
  if last == first + columns { 2 * first + 1 } else { none }
}

// Returns none at the edge of the cave.
pub fn exit(from: Chamber, direction: Direction) -> Exit? {
  claim if result is some(way) {
    way.to - from == match direction {
      :up => -columns
      :right => 1
      :down => columns
      :left => -1
    }
  }

  match direction {
    :up if row_of(from) > 0 => Exit {
      direction,
      wall: 2 * (from - columns) + 1,
      to: from - columns,
    }
    :right if column_of(from) < columns - 1 => Exit { direction, wall: 2 * from, to: from + 1 }
    :down if row_of(from) < rows - 1 => Exit { direction, wall: 2 * from + 1, to: from + columns }
    :left if column_of(from) > 0 => Exit { direction, wall: 2 * (from - 1), to: from - 1 }
    else => none
  }
}

pub fn exits(from: Chamber) -> List<Exit> {
  claim every way in result { wall_between(from, way.to) == way.wall }
  claim every to: Chamber {
    wall_between(from, to) is none or any way in result { way.to == to }
  }

  Direction.all.filter_map(direction => exit(from, direction))
}

expect exits(chamber_at(0, 0)).map(way => way.direction) == [:right, :down]
expect exits(chamber_at(10, 4)).map(way => way.to) == [chamber_at(10, 3), chamber_at(9, 4)]

test "two neighbors share one wall, which nobody else has" {
  var uses_of_wall = Map<Int, Int>()
  for from in 0..chamber_count {
    for way in exits(from) {
      expect exits(way.to).count(back => back.to == from and back.wall == way.wall) == 1
      uses_of_wall.increment(way.wall)
    }
  }

  expect uses_of_wall.size == 10 * 5 + 11 * 4 and uses_of_wall.all((_, count) => count == 2)
}
