// Chance in the cave. A roll depends only on the seed, the month and what it's for, so nothing that
// the player does, or leaves undone, can change a later one.
import random
import ./calendar { Month }

pub type Purpose =
  | next_flood
  | scouring
  | silting
  | colony_timing
  | colony_route
  | shrimp
  | hazard_timing
  | hazard_place
  | mate_timing
  | mate_route

pub data Dice { seed: u64, month: Month }

// Returns a number from 0 to `sides - 1`. `subject` tells apart the walls, chambers or colonies
// that roll for the same purpose in one month.
pub fn Dice.below(self, sides: Int, purpose: Purpose, subject: u8 = 0) -> Int {
  require sides >= 1
  claim 0 <= result < sides

  var rng = random.stream(@seed, (@month * 256 + Int(purpose)) * 256 + subject)
  rng.below(sides)
}

pub fn Dice.one_in(self, odds: Int, purpose: Purpose, subject: u8 = 0) -> Bool {
  require odds >= 1

  @below(odds, purpose, subject) == 0
}

test "each month, purpose and subject has a roll of its own" {
  var rolls = Set<Int>()
  for month in 0..3 {
    for purpose in Purpose.all {
      for subject in 0..3 {
        rolls.add(Dice { seed: 1, month }.below(1 << 60, purpose, u8(subject)))
      }
    }
  }

  expect rolls.size == 3 * Purpose.all.size * 3
}
