import ./cave { Passage, Threat }
import ./fixtures { dig, never_due, solid_cave }

fn rest(edit olm: Olm, edit cave: Cave, months: Int) {
  for _ in 0..months {
    if olm.fate is not none { return }
    cave.pass_month()
    olm.live_month(cave)
  }
}

test "a full olm has exactly forty steps in it" {
  var cave = solid_cave(), olm = Olm.new(0)
  dig(edit cave, 0, :right, :open(never_due))
  for taken in 0..40 {
    expect olm.steps_left() == 40 - taken
    olm.step(cave, if olm.at == 0 { :right } else { :left })
    rest(edit olm, edit cave, 1)
  }

  expect olm.fate is none
  expect olm.step(cave, :right) fails :too_weak
}

test "only an open passage lets it through" {
  var cave = solid_cave(), olm = Olm.new(11)
  dig(edit cave, 11, :up, :crack(5))
  dig(edit cave, 11, :down, :silt)
  expect olm.step(cave, :left) fails :solid_rock
  expect olm.step(cave, :right) fails :solid_rock
  expect olm.step(cave, :up) fails :only_a_crack
  expect olm.step(cave, :down) fails :silted_up
  expect olm == Olm.new(11)
  rest(edit olm, edit cave, 5)
  olm.step(cave, :up)
  expect olm.at == 0 and olm.energy == 1001 - 5 - 24
}

test "it won't swim to its death" {
  var cave = solid_cave(), olm = Olm.new(0)
  dig(edit cave, 0, :right, :open(never_due))
  cave.hazards[1] = Threat { peril: :trout, due: 1, ends: 3 }
  expect olm.step(cave, :right) fails :deadly(:trout)
  rest(edit olm, edit cave, 3)
  olm.step(cave, :right)
}

test "with no food it starves in its eighty-fourth year" {
  var cave = solid_cave(), olm = Olm.new(0)
  rest(edit olm, edit cave, lifespan)
  expect olm.fate == :starved and olm.age == 1001
}

test "at a colony it eats every four years or so, and dies at a hundred" {
  var cave = solid_cave(), olm = Olm.new(10), meal_ages = List<Int>()
  while olm.fate is none {
    rest(edit olm, edit cave, 1)
    if olm.meals > meal_ages.size { meal_ages.push(olm.age) }
    expect olm.energy <= 1001
  }

  expect olm.fate == :old_age and olm.age == 1200 and meal_ages.size >= 15
  for index in 1..meal_ages.size { expect meal_ages[index] - meal_ages[index - 1] >= 48 }
}

test "a rockfall kills in the month that it's due" {
  var cave = solid_cave(), olm = Olm.new(0)
  cave.hazards[0] = Threat { peril: :rockfall, due: 4, ends: 5 }
  rest(edit olm, edit cave, 10)
  expect olm.fate == :killed(:rockfall) and olm.age == 4
}

fn after_flood(start: Chamber) -> Olm {
  var cave = Cave { ..solid_cave(), next_flood: 6 }, olm = Olm.new(start)
  rest(edit olm, edit cave, 6)
  olm
}

test "a flood is a free ride down the stream, unless the spring is too near" {
  expect after_flood(0).at == 0
  expect after_flood(44).at == 47 and after_flood(44).energy == 1001 - 6
  expect after_flood(51).at == 54 and after_flood(51).fate is none
  expect after_flood(52).fate == :killed(:washout)
}
