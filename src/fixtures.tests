// Small caves for tests to dig in, and whole lives for them to watch.
import random
import ./cave { Cave, Passage }
import ./grid { Chamber, Direction, wall_count }
import ./life { Life }
import ./olm { Olm }

pub const never_due = 9999

// Returns solid rock, with a stream along the bottom row (44 to 54) and no floods. The colonies are
// sealed in the top right corner (10), and the pool is next to it (9). No hazard can begin in a
// chamber that has no lasting way out.
pub fn solid_cave() -> Cave {
  Cave {
    seed: 1,
    passages: [Passage.rock; wall_count],
    stream: List.filled_by(11, column => grid.chamber_at(column, 4)),
    pools: [9],
    colonies: [10; 4],
    next_flood: never_due,
  }
}

pub fn dig(edit cave: Cave, from: Chamber, direction: Direction, passage: Passage) {
  way = grid.exit(from, direction) else panic("that's the edge of the cave")
  cave.passages[way.wall] = passage
}

// Calls `check` with the life before and after each of its months. This olm steps at random, but
// seldom unless it's threatened, so that it usually grows old.
pub fn each_month(seed: u64, check: fn(Life, Life)) {
  var rng = random.new(seed)
  var life = Life.new(Cave.new(seed), Olm.new(rng.below(55), mate_at: rng.below(55)))
  while not life.is_over() {
    before = life
    if life.threat() is not none or rng.below(60) == 0 {
      life.step(Direction.all[rng.below(4)]) catch _ {}
    }

    if life.age() == before.age() { life.wait([], 1) }
    check(before, life)
  }
}

// The chambers that open passages join to the stream. This shares no code with Cave.within.
pub fn joined_to_stream(cave: Cave) -> Set<Chamber> {
  var joined = Set.of(cave.stream)
  loop {
    size = joined.size
    for way in joined.keys().flat_map(at => grid.exits(at)) {
      if cave.passages[way.wall] is :stream | :open(_) { joined.add(way.to) }
    }

    if joined.size == size { return joined }
  }
}
