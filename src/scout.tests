import ./calendar { lifespan }
import ./fixtures { lie_still_until }
import ./life { Life }
import /test/reach { can_reach_a_pool }

test "following a cave's solution wins the real game, after fifteen years at least" {
  start = fair_start(each(1..=12))
  var life = Life.new(start.cave, start.olm)
  for step in start.solution.steps {
    lie_still_until(edit life, step.age)
    life.step(step.direction)
  }

  while not life.is_over() { life.wait([], lifespan) }
  expect life.now.olm == start.solution.olm and life.now.olm.fate == :nested
  expect 15 * 12 < life.age() <= 50 * 12
}

// Players tell each other a cave's number, so no change to the game should deal them another cave.
test "a number goes on giving the cave that players know it by" {
  expect fair_start(34).cave.seed == 15928955646837030576
  expect fair_start(35).cave.seed == 4705098727673376166
}

test "a cave that's sealed for long enough is still passed over if it can't be won by fifty" {
  // This is the third cave that number 35 draws, and the one that it gives is the fourth.
  cave = Cave.new(11772363608930768964)
  hatchling = Olm.new(cave.stream[0], mate_at: 6)
  expect is_sealed(cave, hatchling.at, cave.pools + [6]) and find_route(cave, hatchling) is none
  expect fair_start(35).cave != cave
}

test "no route at all reaches a pool by the age of fifteen" {
  start = fair_start(each(1..=60))
  expect not can_reach_a_pool(start.cave, start.olm.at, by_month: 15 * 12)
  expect can_reach_a_pool(start.cave, start.olm.at, by_month: start.solution.olm.age)
}

test "a number always gives the same cave, and another gives another" {
  expect fair_start(7) == fair_start(7)
  expect fair_start(7).cave != fair_start(8).cave
}
