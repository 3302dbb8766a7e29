import ./fixtures { dig, each_month_of_cave, never_due, solid_cave }

test "passages dissolve and silt up on time, and only a flood clears silt" {
  var dissolved = 0, silted = 0, scoured = 0
  each_month_of_cave(
    u64(each(0..4)),
    (before, after) => for wall, was in before.passages {
      now = after.passages[wall]
      match was {
        :crack(opens) if opens == after.month => {
          expect now.is_open()
          dissolved += 1
        }
        :open(closes) if closes == after.month => {
          expect now == :silt
          silted += 1
        }
        :silt if now != :silt => {
          expect after.is_flooding and now.is_open()
          scoured += 1
        }
        else => expect now == was
      }
    },
  )

  expect dissolved > 10 and silted > 10 and scoured > 10
}

test "floods come three to nine years apart" {
  var floods = List<Int>()
  each_month_of_cave(u64(each(0..8)), (_, cave) => if cave.is_flooding { floods.push(cave.month) })
  expect floods.size >= 11
  for index in 1..floods.size { expect 36 <= floods[index] - floods[index - 1] < 108 }
}

test "colonies shift, but only through open passages" {
  var shifts = 0
  each_month_of_cave(
    u64(each(0..4)),
    (before, after) => for index, from in before.colonies {
      if after.colonies[index] == from { continue }
      expect after.open_exits(from).any(way => way.to == after.colonies[index])
      shifts += 1
    },
  )

  expect shifts > 10
}

test "shrimp are common at a colony, and only a flood takes them far from one or from the stream" {
  var at_colony = 0
  each_month_of_cave(1, (_, cave) => {
    if cave.has_shrimp(cave.colonies[0]) { at_colony += 1 }
    for at in 0..chamber_count {
      if cave.is_flooding or cave.stream.has(at) or not cave.has_shrimp(at) { continue }
      expect cave.within(1, at, :open_passages).any(near => cave.colonies.has(near))
    }
  })

  expect 250 < at_colony < 350
}

test "shrimp pass about as often as each place should see them" {
  (at, is_flooding, months_apart) =
    each((10, false, 4), (9, false, 24), (44, false, 96), (0, true, 4))
  var cave = Cave { ..solid_cave(), is_flooding }, passed = 0
  dig(edit cave, 9, :right, :open(never_due))
  for seed in 0..40 {
    for month in 0..lifespan {
      cave.seed = u64(seed)
      cave.month = month
      if cave.has_shrimp(at) { passed += 1 }
    }
  }

  expect 34 * lifespan < passed * months_apart < 46 * lifespan
}
