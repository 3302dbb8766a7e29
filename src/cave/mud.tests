import ../fixtures { dig, each_month_of_cave, joined_to_stream, never_due, shaft, winding_cave }

// Returns the month in which the pool at 9 will settle, as things stand after so many months.
fn mud_after(take cave: Cave, months: Int) -> Int? {
  for _ in 0..months { cave.pass_month() }
  cave.mud[9]
}

test "a flood muddies a pool by the passages as they stand at the end of its month" {
  expect mud_after(shaft(:open(11), next_flood: 10), 9) is none
  expect mud_after(shaft(each(Passage.open(11), :crack(10)), next_flood: 10), 10) == 94
  expect mud_after(shaft(each(Passage.open(10), :crack(11), :rock), next_flood: 10), 10) is none
}

test "a flood muddies a pool behind silt just if it scours that silt away" {
  var outcomes = Set<Bool>()
  for seed in 0..12 {
    var cave = Cave { ..shaft(:silt, next_flood: 10), seed: u64(seed) }
    for _ in 0..10 { cave.pass_month() }
    is_scoured = not cave.open_exits(9).is_empty()
    expect (cave.mud[9] == 94) == is_scoured
    outcomes.add(is_scoured)
  }

  expect outcomes.size == 2
}

test "mud comes through however many passages" {
  expect Cave { ..winding_cave(), next_flood: 1 }.next_month().mud[0] == 85
}

test "mud settles in seven years, unless a flood reaches it again, even in that month" {
  var cut_off = shaft(:open(11), next_flood: 10), joined = shaft(:open(never_due), next_flood: 10)
  next_flood = each(50, 94)
  for _ in 0..10 {
    cut_off.pass_month()
    joined.pass_month()
  }

  // The silt may be scoured, so rock takes its place.
  dig(edit cut_off, 9, :down, :rock)
  expect mud_after(Cave { ..cut_off, next_flood }, 83) == 94
  expect mud_after(Cave { ..cut_off, next_flood }, 84) is none
  expect mud_after(Cave { ..joined, next_flood }, next_flood - 10) == next_flood + 84
}

test "a pool is muddy for just the seven years after the last flood that reached it" (seed: u64) {
  var last_reached = Map<Chamber, Int>()
  each_month_of_cave(seed, (_, cave) => {
    if cave.is_flooding {
      for at in joined_to_stream(cave) { last_reached[at] = cave.month }
    }

    for at, mud in cave.mud {
      if cave.pools.has(at) and last_reached.get(at) is some(month) and cave.month - month < 84 {
        expect mud == month + 84
      } else {
        expect mud is none
      }
    }
  })
}

test "mud changes nothing else in the cave" {
  each_month_of_cave(u64(each(0..4)), (before, after) => {
    clean = Cave { ..before, mud: [none; chamber_count] }.next_month()
    expect Cave { ..clean, mud: after.mud } == after
  })
}
