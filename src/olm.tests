import ./cave { Passage, Threat }
import ./fixtures { dig, gallery, never_due, solid_cave, tired_life }

// The mate is sealed in where nobody goes.
fn alone_at(at: Chamber) -> Olm { Olm.new(at, mate_at: 32) }

fn rest(edit olm: Olm, edit cave: Cave, months: Int) {
  for _ in 0..months {
    if olm.fate is not none { return }
    cave.pass_month()
    olm.live_month(cave)
  }
}

test "a full olm has exactly forty steps in it" {
  var cave = solid_cave(), olm = alone_at(0)
  dig(edit cave, 0, :right, :open(never_due))
  for taken in 0..40 {
    expect olm.steps_left() == 40 - taken
    olm.step(cave, if olm.at == 0 { :right } else { :left })
    rest(edit olm, edit cave, 1)
  }

  expect olm.fate is none
  expect olm.step(cave, :right) fails :too_weak
}

test "only an open passage lets it through" {
  var cave = solid_cave(), olm = alone_at(11)
  dig(edit cave, 11, :up, :crack(5))
  dig(edit cave, 11, :down, :silt)
  expect olm.step(cave, :left) fails :solid_rock
  expect olm.step(cave, :right) fails :solid_rock
  expect olm.step(cave, :up) fails :only_a_crack
  expect olm.step(cave, :down) fails :silted_up
  expect olm == alone_at(11)
  rest(edit olm, edit cave, 5)
  olm.step(cave, :up)
  expect olm.at == 0 and olm.energy == 1001 - 5 - 24
}

test "it won't swim to its death" {
  var cave = solid_cave(), olm = alone_at(0)
  dig(edit cave, 0, :right, :open(never_due))
  cave.hazards[1] = Threat { peril: :trout, due: 1, ends: 3 }
  expect olm.step(cave, :right) fails :deadly(:trout)
  rest(edit olm, edit cave, 1)
  expect olm.step(cave, :right) fails :deadly(:trout)
  rest(edit olm, edit cave, 1)
  olm.step(cave, :right)
}

test "with no food it starves in its eighty-fourth year" {
  var cave = solid_cave(), olm = alone_at(0)
  rest(edit olm, edit cave, lifespan)
  expect olm.fate == :starved and olm.age == 1001
}

test "at a colony it eats every four years or so, and dies at a hundred" {
  var cave = solid_cave(), olm = alone_at(10), meal_ages = List<Int>()
  while olm.fate is none {
    rest(edit olm, edit cave, 1)
    if olm.meals > meal_ages.size { meal_ages.push(olm.age) }
    expect olm.energy <= 1001
  }

  expect olm.fate == :old_age and olm.age == 1200 and meal_ages.size >= 15
  for index in 1..meal_ages.size { expect meal_ages[index] - meal_ages[index - 1] >= 48 }
}

test "its deadline is how and when it really dies, if it lies still with no food" {
  var causes = Set<Decline>()
  for from_age in 1145..1155 {
    body = tired_life(from_age, steps_left: 0).now.olm
    var cave = Cave { ..solid_cave(), month: body.age, colonies: [0; 4] }, olm = copy body
    rest(edit olm, edit cave, lifespan)
    cause: Decline = if olm.fate is some(:starved) { :hunger } else { :century }
    expect body.deadline() == Deadline { cause, months: olm.age - body.age }
    causes.add(cause)
  }

  expect causes.size == 2
}

test "a rockfall kills in the month that it's due" {
  var cave = solid_cave(), olm = alone_at(0)
  cave.hazards[0] = Threat { peril: :rockfall, due: 4, ends: 5 }
  rest(edit olm, edit cave, 10)
  expect olm.fate == :killed(:rockfall) and olm.age == 4
}

fn after_flood(start: Chamber) -> Olm {
  var cave = Cave { ..solid_cave(), next_flood: 6 }, olm = alone_at(start)
  rest(edit olm, edit cave, 6)
  olm
}

test "a flood is a free ride down the stream, unless the spring is too near" {
  expect after_flood(0).at == 0
  expect after_flood(44).at == 47 and after_flood(44).energy == 1001 - 6
  expect after_flood(51).at == 54 and after_flood(51).fate is none
  expect after_flood(52).fate == :killed(:washout)
}

test "a mate that can smell the olm comes straight to it" {
  var cave = Cave { ..gallery(), seed: u64(each(0..5)) }, olm = Olm.new(2, mate_at: 5), last = 5
  while olm.mate is :wandering(at) {
    expect at == last or at == last - 1
    last = at
    rest(edit olm, edit cave, 1)
  }

  expect olm.age < 15 * year and olm.fate is none
}

test "a mate that can't smell the olm wanders a step about every four years" {
  var cave = gallery(), steps = 0
  for seed in 0..20 {
    for month in 0..lifespan {
      cave.seed = u64(seed)
      cave.month = month
      if roam(cave, 5, olm_at: 44) != 5 { steps += 1 }
    }
  }

  expect 425 < steps < 575
}

test "a mate can't pass through rock" {
  var cave = solid_cave(), olm = Olm.new(0, mate_at: 1)
  rest(edit olm, edit cave, lifespan)
  expect olm.mate == :wandering(1)
}

test "a pool wins the game with a mate, and not without" {
  has_mate = each(true, false)
  var cave = gallery(), olm = Olm.new(7, mate_at: if has_mate { 8 } else { 32 })
  for _ in 0..2 {
    expect olm.fate is none
    olm.step(cave, :right)
    rest(edit olm, edit cave, 1)
    expect (olm.mate is :following) == has_mate
  }

  expect (olm.fate is :nested) == has_mate
}

// Returns the end of an olm that shares its chamber with a mate, in a pool that settles then.
fn end_in_mud(pool: Chamber, settles: Int) -> (Fate?, Int) {
  var cave = Cave { ..solid_cave(), pools: [pool] }, olm = Olm.new(pool, mate_at: pool)
  while olm.fate is none {
    cave.mud[pool] = min(settles, cave.month + 84)
    rest(edit olm, edit cave, 1)
  }

  (olm.fate, olm.age)
}

test "a pair in a muddy pool nest in the month that it settles, unless the olm starves in it" {
  expect end_in_mud(9, settles: 30) == (:nested, 30)
  expect end_in_mud(9, settles: 1000) == (:nested, 1000)
  expect end_in_mud(9, settles: 1001) == (:starved, 1001)
}

test "a pool that settles at exactly a hundred wins, and a month later is too late" {
  expect end_in_mud(10, settles: 1200) == (:nested, 1200)
  expect end_in_mud(10, settles: 1201) == (:old_age, 1200)
}

test "a pair may leave a muddy pool, and then don't nest when it settles" {
  var cave = gallery(), olm = Olm.new(9, mate_at: 9)
  cave.mud[9] = 3
  rest(edit olm, edit cave, 1)
  olm.step(cave, :left)
  rest(edit olm, edit cave, 2)
  expect olm.at == 8 and olm.mate is :following and cave.mud[9] is none and olm.fate is none
}
