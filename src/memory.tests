import ./fixtures { each_month_of_life, gallery, memory_of }

test "it feels threats and walls one open passage away, and no farther" {
  var cave = gallery()
  threat = Threat { peril: :rockfall, due: 4, ends: 5 }
  for at in [1, 2, 11] { cave.hazards[at] = threat }
  memory = memory_of(cave, [0])
  expect memory.felt == [0, 1] and memory.threats == [FeltThreat { at: 1, threat }]
  expect memory.passages.count(passage => passage is not none) == 4
}

test "a scent crosses three open passages" {
  cave = gallery()
  expect memory_of(cave, [5], mate_at: 2).scents == [Scent { source: :mate, at: 2 }]
  expect memory_of(cave, [6], mate_at: 2).scents == [Scent { source: :pool, at: 9 }]
  expect memory_of(gallery(:silt), [8], mate_at: 7).scents == []
}

test "a flood carries a scent six passages, through anything but rock" {
  cave = Cave { ..gallery(each(:silt, :crack(50), :open(50))), is_flooding: true }
  expect memory_of(cave, [3], mate_at: 14).scents == [Scent { source: :pool, at: 9 }]
  expect memory_of(cave, [2], mate_at: 13).scents == []
}

test "a scent is remembered until the olm can tell that it has gone" {
  cave = gallery()
  var memory = memory_of(cave, [4], mate_at: 1)
  memory.sense(cave, Olm.new(5, mate_at: 0))
  expect memory.scents == [Scent { source: :mate, at: 1 }]
  memory.sense(cave, Olm.new(4, mate_at: 0))
  expect memory.scents == []
}

test "it never remembers the mate in two places" {
  cave = gallery()
  var memory = memory_of(cave, [4], mate_at: 1)
  memory.sense(cave, Olm.new(5, mate_at: 3))
  expect memory.scents == [Scent { source: :mate, at: 3 }]
}

test "a pool's mud is remembered as it was last smelled" {
  var cave = gallery()
  cave.mud[9] = 30
  var memory = memory_of(cave, [5])
  expect memory.mud[9] is none
  memory.sense(cave, Olm.new(6, mate_at: 32))
  expect memory.mud[9] == 30
  cave.mud[9] = if each(true, false) { 80 } else { none }
  memory.sense(cave, Olm.new(5, mate_at: 32))
  expect memory.mud[9] == 30
  expect Memory.of_everything(cave, Olm.new(5, mate_at: 32)).mud[9] == cave.mud[9]
  memory.sense(cave, Olm.new(6, mate_at: 32))
  expect memory.mud[9] == cave.mud[9]
}

// Whether an olm that felt this passage in month 0, and then left, takes it to be open later on.
fn is_open_later(passage: Passage, month: Month, flood: Month? = none) -> Bool? {
  cave = gallery(passage)
  var memory = memory_of(cave, [0])
  if flood is some(heard) {
    memory.sense(Cave { ..cave, month: heard, is_flooding: true }, Olm.new(22, mate_at: 32))
  }

  memory.is_open(0, month)
}

test "it counts on a crack to open on time, and to stay open for six years" {
  expect is_open_later(:crack(10), 9, flood: 5) == false
  expect is_open_later(:crack(10), each(10, 81)) == true
  expect is_open_later(:crack(10), 82) is none
}

test "it counts on a passage to close on time, and on silt until the next flood" {
  expect is_open_later(:open(10), 9, flood: 5) == true
  expect is_open_later(:open(10), each(10, 99), flood: 10) == false
  expect is_open_later(:open(10), 11, flood: 11) is none
  expect is_open_later(:silt, 99) == false
  expect is_open_later(:silt, 1, flood: 1) is none
}

test "it's sure of rock and the stream for good, and never of a wall that it hasn't felt" {
  expect is_open_later(:rock, 1200, flood: 5) == false
  expect is_open_later(:stream, 1200, flood: 5) == true
  expect memory_of(gallery(:rock), [22]).is_open(0, 0) is none
}

test "it's never wrong about a wall that it's sure of" (seed: u64) {
  each_month_of_life(
    seed,
    (_, life) => for wall, passage in life.now.cave.passages {
      if life.now.memory.is_open(wall, life.age()) is some(is_open) {
        expect is_open == passage.is_open()
      }
    },
  )
}
