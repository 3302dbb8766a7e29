// How a new cave is laid out.
part of cave

pub fn Cave.new(seed: u64) -> Cave {
  claim result.is_sound() and result.has_one_stream() and result.has_fresh_mud_where_flooded()
  claim every at: Chamber { result.mud[at] is none }

  var rng = random.new(seed)
  stream = lay_stream(edit rng)
  passages = lay_passages(stream, edit rng)
  pools = [
    grid.chamber_at(rng.between(2, 5), rng.below(2)),
    grid.chamber_at(rng.between(7, grid.columns - 1), 0),
  ]

  var colonies = [Chamber(0); colony_count]
  for index in 0..colony_count {
    colonies[index] =
      grid.chamber_at(rng.between(2 * index + 1, 2 * index + 3), rng.below(grid.rows))
  }

  Cave { seed, passages, stream, pools, colonies, next_flood: rng.between(2 * year, 4 * year) }
}

// The stream crosses the cave from left to right, wandering among the lower three rows.
fn lay_stream(edit rng: random.Rng) -> List<Chamber> {
  claim every at in result { at >= 2 * grid.columns }
  claim result.size >= 2 and is_path(result)

  var stream = List<Chamber>(), row = grid.rows - 2
  for column in 0..grid.columns {
    invariant column == 0 or stream[stream.size - 1] == row * grid.columns + column - 1

    stream.push(grid.chamber_at(column, row))
    next_row = row + rng.between(-1, 1)
    is_inside = 0 < column < grid.columns - 1 and grid.rows - 3 <= next_row < grid.rows
    if is_inside and next_row != row {
      row = next_row
      stream.push(grid.chamber_at(column, row))
    }
  }

  stream
}

fn lay_passages(stream: [Chamber], edit rng: random.Rng) -> [Passage; wall_count] {
  claim if stream.size >= 2 and is_path(stream) { is_one_stream(stream, result) }

  var passages = [Passage.rock; wall_count]
  for from in 0..chamber_count {
    for way in grid.exits(from) {
      if way.to < from { continue }
      passages[way.wall] = match rng.below(100) {
        0..=19 => :rock
        20..=54 => :crack(rng.between(2 * year, 45 * year))
        55..=87 => :open(rng.between(3 * year, 40 * year))
        else => :silt
      }
    }
  }

  for index in 1..stream.size {
    invariant keeps_to(stream, passages)
    invariant every done in 1..index {
      if grid.wall_between(stream[done], stream[done - 1]) is some(wall) {
        passages[wall] is :stream
      }
    }

    lay_stream_passage(edit passages, stream[index], stream[index - 1])
  }

  passages
}

fn lay_stream_passage(edit passages: [Passage; wall_count], from: Chamber, to: Chamber) {
  claim every wall: Wall {
    if grid.wall_between(from, to) == wall {
      passages[wall] is :stream
    } else {
      passages[wall] == (old passages)[wall]
    }
  }

  for way in grid.exits(from) {
    if way.to == to { passages[way.wall] = :stream }
  }
}

pub spec fn Cave.has_one_stream(self) -> Bool { is_one_stream(@stream, @passages) }

// The stream's passages join its chambers one after another, and touch no others.
spec fn is_one_stream(stream: [Chamber], passages: [Passage; wall_count]) -> Bool {
  opaque

  is_joined = every index in 1..stream.size {
    grid.wall_between(stream[index], stream[index - 1]) is some(wall) and passages[wall] is :stream
  }

  stream.size >= 2 and is_joined and keeps_to(stream, passages)
}

spec fn keeps_to(stream: [Chamber], passages: [Passage; wall_count]) -> Bool {
  every at: Chamber {
    every to: Chamber {
      if grid.wall_between(at, to) is some(wall) and passages[wall] is :stream { stream.has(at) }
    }
  }
}

spec fn is_path(chambers: [Chamber]) -> Bool {
  every index in 1..chambers.size {
    grid.wall_between(chambers[index], chambers[index - 1]) is not none
  }
}
