// Small caves for tests to dig in, and whole lives for them to watch.
import random
import ./calendar { lifespan }
import ./cave { Cave, Passage }
import ./grid { Chamber, Direction, wall_count }
import ./life { Life }
import ./memory { Memory }
import ./news { Event }
import ./olm { Olm }

pub const never_due = 9999

// Returns solid rock, with a stream along the bottom row (44 to 54) and no floods. The colonies are
// sealed in the top right corner (10), and the pool is next to it (9). No hazard can begin in a
// chamber that has no lasting way out.
pub fn solid_cave() -> Cave {
  Cave {
    seed: 1,
    passages: [Passage.rock; wall_count],
    stream: List.filled_by(11, column => grid.chamber_at(column, 4)),
    pools: [9],
    colonies: [10; 4],
    next_flood: never_due,
  }
}

pub fn dig(edit cave: Cave, from: Chamber, direction: Direction, passage: Passage) {
  way = grid.exit(from, direction) else panic("that's the edge of the cave")
  cave.passages[way.wall] = passage
}

// Returns the cave with its top row joined by this kind of passage, from 0 to the pool at 9.
pub fn gallery(passage: Passage = :open(never_due), take cave: Cave = solid_cave()) -> Cave {
  for from in 0..9 { dig(edit cave, from, :right, passage) }
  cave
}

// Returns a cave with a shaft from the pool at 9, through 20, 31 and 42, to the stream at 53. `top`
// is the pool's own passage. `deep` is the one from 31 to 42, which can't be felt from the pool.
pub fn shaft(
  top: Passage = :open(never_due),
  deep: Passage = :open(never_due),
  next_flood: Int = never_due,
) -> Cave {
  var cave = Cave { ..solid_cave(), next_flood }
  for from in 44..54 { dig(edit cave, from, :right, :stream) }
  for from in [20, 42] { dig(edit cave, from, :down, :open(never_due)) }
  dig(edit cave, 9, :down, top)
  dig(edit cave, 31, :down, deep)
  cave
}

// Returns a cave in which one way winds through every chamber, from a pool at 0 to 54.
pub fn winding_cave() -> Cave {
  var cave = Cave { ..solid_cave(), stream: [54], pools: [0] }
  for at in 0..grid.chamber_count {
    if grid.column_of(at) < 10 { dig(edit cave, at, :right, :open(never_due)) }
  }

  for turn in [10, 11, 32, 33] { dig(edit cave, turn, :down, :open(never_due)) }
  cave
}

// The chambers that open passages join to the stream. This shares no code with Cave.within.
pub fn joined_to_stream(cave: Cave) -> Set<Chamber> {
  var joined = Set.of(cave.stream)
  loop {
    size = joined.size
    for way in joined.keys().flat_map(at => grid.exits(at)) {
      if cave.passages[way.wall] is :stream | :open(_) { joined.add(way.to) }
    }

    if joined.size == size { return joined }
  }
}

// Returns what an olm remembers once it has been in each of these chambers, with no time passing.
// Unless a test says otherwise, the mate is sealed in at 32, where nobody goes.
pub fn memory_of(cave: Cave, visited: [Chamber], mate_at: Chamber = 32) -> Memory {
  var memory = Memory {}
  for at in visited { memory.sense(cave, Olm.new(at, mate_at)) }
  memory
}

// Returns the life after one wait.
pub fn after_wait(take life: Life, chosen: [Event], limit: Int = lifespan) -> Life {
  life.wait(chosen, limit)
  life
}

// Waits, through any warnings, until this age in months.
pub fn lie_still_until(edit life: Life, age: Int) {
  while life.age() < age { life.wait([], age - life.age()) }
}

// Returns an olm that has lain still until this age, at the colony in 10 or else fasting.
pub fn olm_aged(age: Int, at: Chamber, mate_at: Chamber = 32) -> Olm {
  var life = Life.new(solid_cave(), Olm.new(at, mate_at))
  lie_still_until(edit life, age)
  life.now.olm
}

// Returns a cave whose stream is only 10 and 21, for an olm to swim to and fro in.
pub fn short_stream() -> Cave {
  var cave = Cave { ..solid_cave(), stream: [10, 21] }
  dig(edit cave, 10, :down, :stream)
  cave
}

pub fn swim_across(edit life: Life) {
  life.step(if life.now.olm.at == 10 { :down } else { :up })
}

// Returns the life of an olm that lay at a colony until this age, and then swam to and fro with no
// food until it had so many steps left.
pub fn tired_life(from_age: Int, steps_left: Int, mate_at: Chamber = 32) -> Life {
  cave = Cave { ..short_stream(), month: from_age, colonies: [0; 4] }
  var life = Life.new(cave, olm_aged(from_age, at: 10, mate_at))
  while life.now.olm.steps_left() > steps_left { swim_across(edit life) }
  life
}

// Returns the olm in each month that's left of this life, as it lies still.
pub fn last_months(take life: Life) -> List<Olm> {
  var found = List<Olm>()
  while not life.is_over() {
    found.push(life.now.olm)
    life.wait([], 1)
  }

  found
}

// Returns the olm once it has died lying still, or none if a meal, its mate or a new threat comes
// first.
pub fn foreseeable_death(life: Life) -> Olm? {
  var later = copy life
  while not later.is_over() {
    if later.threat() != life.threat() { return none }
    later.wait([], 1)
    if later.latest.has(:meal) or later.now.olm.fate is some(:nested) { return none }
  }

  later.now.olm
}

// Calls `check` with the cave before and after each month of a century.
pub fn each_month_of_cave(seed: u64, check: fn(Cave, Cave)) {
  var cave = Cave.new(seed)
  for _ in 0..lifespan {
    before = cave
    cave.pass_month()
    check(before, cave)
  }
}

// Calls `check` with the life before and after each of its months. This olm steps at random, but
// seldom unless it's threatened, so that it usually grows old.
pub fn each_month_of_life(seed: u64, check: fn(Life, Life)) {
  var rng = random.new(seed)
  var life = Life.new(Cave.new(seed), Olm.new(rng.below(55), mate_at: rng.below(55)))
  while not life.is_over() {
    before = life
    if life.threat() is not none or rng.below(60) == 0 {
      life.step(Direction.all[rng.below(4)]) catch _ {}
    }

    if life.age() == before.age() { life.wait([], 1) }
    check(before, life)
  }
}

// In cave 41, these keys lead the pair to a pool that has just been muddied.
pub const keys_to_pool_41 = "lllklllljlklk__________kl"
