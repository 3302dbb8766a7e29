// Lemmas that the claim about a pool's link to the stream rests on.
part of link

proof fn open_is_true(memory: Memory, cave: Cave, pool: Chamber) {
  require memory.is_true_to(cave) and cave.has_one_stream()

  claim if joined(memory, pool, cave.month, false) returns found {
    every at in found {
      if has_stream_wall(memory, at) { cave.is_joined_to_stream(pool) }
    }
  }

  if joined(memory, pool, cave.month, false) returns found {
    all_in_reach(cave, found, chamber_count)
  }
}

proof fn cut_off_is_true(memory: Memory, cave: Cave, pool: Chamber) {
  require memory.is_true_to(cave) and cave.has_one_stream()

  claim if joined(memory, pool, cave.month, true) returns found
      and may_hold_stream(memory, found) returns may_hold {
    may_hold or not cave.is_joined_to_stream(pool)
  }

  if joined(memory, pool, cave.month, true) returns found {
    prove is_sealed(cave, found) by { is_right_when_sure(memory, cave) }
    knows_the_stream(memory, cave)
    none_gets_out(cave, found, pool, chamber_count)
    prove every index in 0..cave.stream.size {
      found.has(cave.stream[index]) == found.has(cave.stream[0])
    } by {
      stream_is_undivided(cave, found, index)
    }
  }
}

proof fn knows_the_stream(memory: Memory, cave: Cave) {
  require memory.is_true_to(cave) and cave.has_one_stream()

  claim every at: Chamber {
    if has_stream_wall(memory, at) { cave.stream.has(at) }
  }

  claim every at in cave.stream {
    if memory.is_known[at] { has_stream_wall(memory, at) }
  }

  prove every index in 0..cave.stream.size {
    if memory.is_known[cave.stream[index]] { has_stream_wall(memory, cave.stream[index]) }
  } by {
    next = cave.stream[if index == 0 { 1 } else { index - 1 }]
    prove grid.wall_between(cave.stream[index], next) is some(wall)
      and cave.passages[wall] is :stream
  }
}

spec fn is_sealed(cave: Cave, chambers: [Chamber]) -> Bool {
  every at in chambers {
    every to: Chamber {
      if cave.is_open_between(at, to) { chambers.has(to) }
    }
  }
}

proof fn all_in_reach(cave: Cave, found: [Chamber], range: Int) {
  require every index in 1..found.size {
    any earlier in 0..index { cave.is_open_between(found[earlier], found[index]) }
  }

  claim every index in 0..found.size {
    if index <= range {
      cave.is_within(range, found[0], found[index], :open_passages)
    }
  }

  if range > 0 { all_in_reach(cave, found, range - 1) }
}

proof fn none_gets_out(cave: Cave, sealed: [Chamber], from: Chamber, range: Int) {
  require is_sealed(cave, sealed) and sealed.has(from)

  claim every to: Chamber {
    if cave.is_within(range, from, to, :open_passages) { sealed.has(to) }
  }

  if range > 0 { none_gets_out(cave, sealed, from, range - 1) }
}

proof fn stream_is_undivided(cave: Cave, sealed: [Chamber], index: Int) {
  require is_sealed(cave, sealed) and cave.has_one_stream()
  require 0 <= index < cave.stream.size

  claim sealed.has(cave.stream[index]) == sealed.has(cave.stream[0])

  if index > 0 { stream_is_undivided(cave, sealed, index - 1) }
}
