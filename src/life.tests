import ./calendar { decade, lifespan }
import ./cave { Passage }
import ./fixtures { after_wait, dig, gallery, never_due, shaft, solid_cave }
import ./memory { Scent }

fn life_at(at: Chamber, cave: Cave) -> Life { Life.new(cave, Olm.new(at, mate_at: 32)) }

test "a wait ends at the first thing chosen, and passes over the rest" {
  var cave = Cave { ..solid_cave(), next_flood: 30 }
  dig(edit cave, 0, :right, :crack(20))
  dig(edit cave, 0, :down, :open(25))
  life = life_at(0, cave)
  expect after_wait(life, [:flood, :passage]).latest == [:passage(:right, :dissolved)]
  expect after_wait(life, [:flood, :passage]).age() == 20
  expect after_wait(after_wait(life, [:passage]), [:passage]).latest == [:passage(:down, :silted)]
  expect after_wait(life, [:flood]).age() == 30
  expect after_wait(life, [:flood]).journal.first_items(3).map(entry => entry.month) == [20, 25, 30]
}

test "a scent arrives when a passage that the olm can't feel opens" {
  var cave = solid_cave()
  for from in [6, 7] { dig(edit cave, from, :right, :open(never_due)) }
  dig(edit cave, 8, :right, :crack(40))
  life = after_wait(life_at(6, cave), [:scent, :passage])
  expect life.age() == 40 and life.latest == [:scent(Scent { source: :pool, at: 9 })]
}

test "a wait for a shrimp ends in a meal, once the olm has room for one" {
  var life = after_wait(life_at(10, solid_cave()), [:shrimp])
  expect life.age() < 75
  while life.age() < 75 {
    expect life.latest == [:uneaten_shrimp(:full)] and life.now.olm.energy == 1001 - life.age()
    life.wait([:shrimp], lifespan)
  }

  expect life.latest == [:meal] and life.now.olm.energy == 1001 - life.age() + 75
}

test "what's out of reach doesn't end a wait" {
  var cave = solid_cave()
  dig(edit cave, 1, :right, :crack(3))
  cave.hazards[1] = Threat { peril: :rockfall, due: 4, ends: 5 }
  var life = life_at(0, cave)
  life.wait(Event.all, decade)
  expect life.age() == decade and life.journal == []
}

test "hunger and age end a wait for nothing, long before they end the life" {
  var life = life_at(0, solid_cave()), stops = List<(Int, List<News>)>()
  while not life.is_over() {
    life.wait([], lifespan)
    stops.push((life.age(), life.latest))
  }

  expect stops == [
    (726, [:danger(:hunger(10))]),
    (901, [:danger(:hunger(3))]),
    (960, [:danger(:age(80))]),
    (976, [:danger(:hunger(0))]),
    (1001, [:ended(:starved)]),
  ]
}

test "in the stream, a wait ends as the water rises, and again when it carries the olm off" {
  warned = after_wait(life_at(44, Cave { ..solid_cave(), next_flood: 30 }), [])
  expect warned.age() == 26 and warned.latest == [:danger(:rising_water)]
  swept = after_wait(warned, [])
  expect swept.age() == 30 and swept.now.olm.at == 47 and swept.latest.has(:danger(:swept_away))
}

test "beside the stream, rising water ends a wait only by an open way to its last three chambers" {
  (column, passage) = (each(0..11), each(Passage.open(never_due), :silt, :crack(never_due)))
  var cave = Cave { ..solid_cave(), next_flood: 6 }
  at = grid.chamber_at(column, 3)
  dig(edit cave, at, :down, passage)
  var life = life_at(at, cave)
  life.wait([], 8)
  if column >= 8 and passage is :open(_) {
    expect life.age() == 2 and life.latest == [:danger(:rising_water)]
  } else {
    expect life.age() == 8
  }
}

test "water that's already rising ends a wait when a passage opens onto it" {
  var cave = Cave { ..solid_cave(), next_flood: 6 }
  dig(edit cave, 43, :down, :crack(4))
  life = after_wait(life_at(43, cave), [])
  expect life.age() == 4 and life.latest == [:passage(:down, :dissolved), :danger(:rising_water)]
}

test "under a threat, every wait lasts one month" {
  var life = life_at(54, Cave { ..solid_cave(), next_flood: 30 })
  for age in 26..=30 {
    life.wait([], lifespan)
    expect life.age() == age
  }

  expect life.now.olm.fate == :killed(:washout)
}

test "a step takes a month, and one that's refused takes nothing" {
  var cave = solid_cave()
  dig(edit cave, 0, :right, :open(never_due))
  var life = life_at(0, cave)
  expect life.step(:down) fails :solid_rock
  expect life == life_at(0, cave)
  life.step(:right)
  expect life.age() == 1 and life.now.olm.at == 1 and life.now.olm.energy == 1001 - 25
}

test "an olm that's swept to the spring isn't threatened by the flood that has just passed" {
  var cave = Cave { ..solid_cave(), next_flood: 30 }
  dig(edit cave, 54, :left, :stream)
  var life = after_wait(after_wait(life_at(51, cave), []), [])
  expect life.now.olm.at == 54 and life.threat() is none and life.now.memory.threats == []
  life.step(:left)
}

test "a flood's mud is news as far as the flood carries a scent, and so is mud on top of mud" {
  var cave = gallery(:crack(never_due), shaft(next_flood: 1))
  if each(true, false) { cave.mud[9] = each(1, 50) }
  expect after_wait(life_at(3, cave), [], limit: 1).latest.has(:pool(9, :muddied))
  expect not after_wait(life_at(3, cave), [], limit: 1).latest.has(:pool(9, :settled))
  expect not after_wait(life_at(2, cave), [], limit: 1).latest.any(item => item is :pool(_, _))
}

test "a pool's settling is news as far as still water carries a scent, and isn't a new scent" {
  var cave = gallery(cave: shaft())
  cave.mud[9] = 1
  expect after_wait(life_at(6, cave), [], limit: 1).latest == [:pool(9, :settled)]
  expect after_wait(life_at(5, cave), [], limit: 1).latest == []
}

test "finding a pool muddy is only a new scent" {
  var cave = gallery(cave: shaft())
  cave.mud[9] = 50
  var life = life_at(5, cave)
  life.step(:right)
  expect life.latest == [:scent(Scent { source: :pool, at: 9 })] and life.now.memory.mud[9] == 50
}

test "nesting as the pool settles ends a wait for nothing, and the journal tells of both" {
  var cave = solid_cave()
  cave.mud[9] = 50
  life = after_wait(Life.new(cave, Olm.new(9, mate_at: 9)), [])
  expect life.age() == 50 and life.latest == [:pool(9, :settled), :ended(:nested)]
}
