import ./fixtures {
  dig, each_month_of_cave, joined_to_stream, never_due, shaft, solid_cave, winding_cave,
}

test "passages dissolve and silt up on time, and only a flood clears silt" {
  var dissolved = 0, silted = 0, scoured = 0
  each_month_of_cave(
    u64(each(0..4)),
    (before, after) => for wall, was in before.passages {
      now = after.passages[wall]
      match was {
        :crack(opens) if opens == after.month => {
          expect now.is_open()
          dissolved += 1
        }
        :open(closes) if closes == after.month => {
          expect now == :silt
          silted += 1
        }
        :silt if now != :silt => {
          expect after.is_flooding and now.is_open()
          scoured += 1
        }
        else => expect now == was
      }
    },
  )

  expect dissolved > 10 and silted > 10 and scoured > 10
}

test "floods come three to nine years apart" {
  var floods = List<Int>()
  each_month_of_cave(u64(each(0..8)), (_, cave) => if cave.is_flooding { floods.push(cave.month) })
  expect floods.size >= 11
  for index in 1..floods.size { expect 36 <= floods[index] - floods[index - 1] < 108 }
}

test "colonies shift, but only through open passages" {
  var shifts = 0
  each_month_of_cave(
    u64(each(0..4)),
    (before, after) => for index, from in before.colonies {
      if after.colonies[index] == from { continue }
      expect after.open_exits(from).any(way => way.to == after.colonies[index])
      shifts += 1
    },
  )

  expect shifts > 10
}

test "shrimp are common at a colony, and only a flood takes them far from one or from the stream" {
  var at_colony = 0
  each_month_of_cave(1, (_, cave) => {
    if cave.has_shrimp(cave.colonies[0]) { at_colony += 1 }
    for at in 0..chamber_count {
      if cave.is_flooding or cave.stream.has(at) or not cave.has_shrimp(at) { continue }
      expect cave.within(1, at, :open_passages).any(near => cave.colonies.has(near))
    }
  })

  expect 250 < at_colony < 350
}

test "shrimp pass about as often as each place should see them" {
  (at, is_flooding, months_apart) =
    each((10, false, 4), (9, false, 24), (44, false, 96), (0, true, 4))
  var cave = Cave { ..solid_cave(), is_flooding }, passed = 0
  dig(edit cave, 9, :right, :open(never_due))
  for seed in 0..40 {
    for month in 0..lifespan {
      cave.seed = u64(seed)
      cave.month = month
      if cave.has_shrimp(at) { passed += 1 }
    }
  }

  expect 34 * lifespan < passed * months_apart < 46 * lifespan
}

// Whether an olm that starts to swim now can reach a chamber with no threat before one strikes.
fn can_escape(cave: Cave, from: Chamber, steps_left: Int) -> Bool {
  if cave.strike(from) is not none { return false }
  if cave.threat(from) is none { return true }
  if steps_left == 0 { return false }
  if cave.month == lifespan { return true }
  var next = copy cave
  next.pass_month()
  cave.open_exits(from).any(way => can_escape(next, way.to, steps_left - 1))
}

test "every threat gives four months of warning, and can be escaped" {
  var perils = Set<Peril>()
  each_month_of_cave(
    u64(each(0..12)),
    (before, after) => for at in 0..chamber_count {
      threat = after.threat(at) else continue
      if before.threat(at) is not none { continue }
      perils.add(threat.peril)
      expect threat.due == after.month + 4
      expect can_escape(after, at, steps_left: 3)
    },
  )

  expect perils.size == 3
}

test "nothing threatens a pool" {
  each_month_of_cave(u64(each(0..8)), (_, cave) => {
    expect cave.pools.all(pool => cave.threat(pool) is none and cave.strike(pool) is none)
  })
}

test "a flood washes out the last three chambers, and carries the rest to where no trout is" {
  each_month_of_cave(u64(each(0..8)), (_, cave) => if cave.is_flooding {
    for index, at in cave.stream {
      if index >= cave.stream.size - 3 {
        expect cave.strike(at) == :washout and cave.threat(at) is none
      } else {
        expect cave.strike(at) is none
          and cave.threat(at) is none
          and cave.downstream(at) == cave.stream[index + 3]
      }
    }
  })
}

// Returns the month in which the pool at 9 will settle, as things stand after so many months.
fn mud_after(take cave: Cave, months: Int) -> Int? {
  for _ in 0..months { cave.pass_month() }
  cave.mud[9]
}

test "a flood muddies a pool by the passages as they stand at the end of its month" {
  expect mud_after(shaft(:open(11), next_flood: 10), 9) is none
  expect mud_after(shaft(each(Passage.open(11), :crack(10)), next_flood: 10), 10) == 94
  expect mud_after(shaft(each(Passage.open(10), :crack(11), :rock), next_flood: 10), 10) is none
}

test "a flood muddies a pool behind silt just if it scours that silt away" {
  var outcomes = Set<Bool>()
  for seed in 0..12 {
    var cave = Cave { ..shaft(:silt, next_flood: 10), seed: u64(seed) }
    for _ in 0..10 { cave.pass_month() }
    is_scoured = not cave.open_exits(9).is_empty()
    expect (cave.mud[9] == 94) == is_scoured
    outcomes.add(is_scoured)
  }

  expect outcomes.size == 2
}

test "mud comes through however many passages" {
  expect Cave { ..winding_cave(), next_flood: 1 }.next_month().mud[0] == 85
}

test "mud settles in seven years, unless a flood reaches it again, even in that month" {
  var cut_off = shaft(:open(11), next_flood: 10), joined = shaft(:open(never_due), next_flood: 10)
  next_flood = each(50, 94)
  for _ in 0..10 {
    cut_off.pass_month()
    joined.pass_month()
  }

  // The silt may be scoured, so rock takes its place.
  dig(edit cut_off, 9, :down, :rock)
  expect mud_after(Cave { ..cut_off, next_flood }, 83) == 94
  expect mud_after(Cave { ..cut_off, next_flood }, 84) is none
  expect mud_after(Cave { ..joined, next_flood }, next_flood - 10) == next_flood + 84
}

test "a pool is muddy for just the seven years after the last flood that reached it" (seed: u64) {
  var last_reached = Map<Chamber, Int>()
  each_month_of_cave(seed, (_, cave) => {
    if cave.is_flooding {
      for at in joined_to_stream(cave) { last_reached[at] = cave.month }
    }

    for at, mud in cave.mud {
      if cave.pools.has(at) and last_reached.get(at) is some(month) and cave.month - month < 84 {
        expect mud == month + 84
      } else {
        expect mud is none
      }
    }
  })
}

test "mud changes nothing else in the cave" {
  each_month_of_cave(u64(each(0..4)), (before, after) => {
    clean = Cave { ..before, mud: [none; chamber_count] }.next_month()
    expect Cave { ..clean, mud: after.mud } == after
  })
}
