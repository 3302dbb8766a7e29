// The olm's body: its energy, its steps, and how its life can end.
import ./calendar { Month, lifespan, year }
import ./cave { Cave, Peril }
import ./grid { Chamber, Direction }
import ./mate { Mate, roam }

// Energy is counted in months of lying still. A step also takes a month, so it uses 25 in all.
pub const step_cost = 24
pub const full_steps = 40

// With the 1 that's left, the last of the forty steps doesn't starve the olm.
pub const full_energy = full_steps * (step_cost + 1) + 1
pub const meal_energy = 3 * (step_cost + 1)
pub const digestion_months = 4 * year

pub type Fate = nested | starved | old_age | killed(Peril)

// Why the olm won't take a step.
pub type Refusal = solid_rock | only_a_crack | silted_up | too_weak | deadly(Peril)

// Why the olm lets a shrimp pass.
pub type Satiety = full | digesting(months: Int)

// How and when an olm would die if it lay still, and no meal or threat came.
pub data Deadline { cause: Decline, months: Int }

pub type Decline = hunger | century

pub type Olm {
  pub readonly at: Chamber,
  pub readonly age: Month = 0,
  pub readonly energy: Size = full_energy,
  pub readonly steps: Size = 0,
  pub readonly meals: Size = 0,
  // The age at which it will have digested its last meal, or the egg's yolk.
  pub readonly can_eat_at: Int = 1,
  pub readonly mate: Mate,
  pub readonly fate: Fate? = none,
}
  // Energy changes only through time, steps and meals.
  claim @energy == full_energy - @age - step_cost * @steps + meal_energy * @meals
  claim @energy <= full_energy
  // However well it eats, no olm takes more than six dozen steps.
  claim @steps <= 72
  claim digestion_months * @meals < @can_eat_at <= max(@age + digestion_months, 1)
  claim if @fate is none { @energy > 0 and @age < lifespan }
  // A mate that follows does so for good, and only the passing of a month can move one that
  // doesn't.
  claim every method {
    if old @mate is :following { @mate is :following }
  }
  claim every method except [live_month] { @mate == old @mate and @fate == old @fate }

pub fn Olm.new(at: Chamber, mate_at: Chamber) -> Olm {
  claim result.is_hatchling()

  Olm { at, mate: :wandering(mate_at) }
}

pub spec fn Olm.is_hatchling(self) -> Bool {
  @age == 0 and @steps == 0 and @meals == 0 and @mate is :wandering(_) and @fate is none
}

// How many steps it could take in a row, starting now.
pub fn Olm.steps_left(self) -> Int {
  claim if @energy > 0 { 25 * result < @energy <= 25 * (result + 1) }

  max(@energy - 1, 0) / (step_cost + 1)
}

pub fn Olm.deadline(self) -> Deadline {
  century_left = lifespan - @age
  if @energy <= century_left {
    Deadline { cause: :hunger, months: @energy }
  } else {
    Deadline { cause: :century, months: century_left }
  }
}

// The olm eats only if it has room for the whole of a meal.
fn meal_fits(energy: Int) -> Bool { energy + meal_energy <= full_energy }

pub fn Olm.has_appetite(self) -> Bool { @age >= @can_eat_at and meal_fits(@energy) }

// For an olm that has no appetite. A meal that would fit now still will once it has digested.
pub fn Olm.satiety(self) -> Satiety {
  if meal_fits(@energy) { :digesting(@can_eat_at - @age) } else { :full }
}

// Whether by then it will have digested its last meal, and have room for the whole of another.
spec fn Olm.can_eat_next_month(self) -> Bool {
  @age + 1 >= @can_eat_at and @energy - 1 + 75 <= 1001
}

// Moves to the next chamber. The caller then passes the month that the step takes.
pub fn Olm.step(edit self, cave: Cave, direction: Direction) {
  require @fate is none
  claim if fails { self == old self }

  // An olm with the energy can always take an open way that nothing threatens.
  claim if grid.exit(old @at, direction) is some(way) and (old self).steps_left() > 0 {
    succeeds or not cave.passages[way.wall].is_open() or cave.threat(way.to) is not none
  }

  claim if succeeds {
    @energy == old @energy - step_cost
      and @steps == old @steps + 1
      and (grid.exit(old @at, direction) is some(way)
        and @at == way.to
        and cave.passages[way.wall].is_open())
  }

  way = grid.exit(@at, direction) else fail Refusal.solid_rock
  match cave.passages[way.wall] {
    :rock => fail Refusal.solid_rock
    :crack(_) => fail Refusal.only_a_crack
    :silt => fail Refusal.silted_up
    :stream | :open(_) => {}
  }

  if @steps_left() == 0 { fail Refusal.too_weak }
  if cave.threat(way.to) is some(threat) and threat.due <= cave.month + 1 {
    fail Refusal.deadly(threat.peril)
  }

  @at = way.to
  @energy -= step_cost
  @steps += 1
}

// Lives through the month that the cave has just passed.
pub fn Olm.live_month(edit self, cave: Cave) {
  require @fate is none
  claim @age == old @age + 1 and @steps == old @steps

  // Every meal is a shrimp that really passed.
  claim @meals == old @meals or (@meals == old @meals + 1 and cave.has_shrimp(@at))

  // It misses none that it could eat, and then can't eat for four years.
  claim (@meals > old @meals)
    == (@fate is not some(:killed(_)) and cave.has_shrimp(@at) and (old self).can_eat_next_month())
  claim @can_eat_at == if @meals > old @meals { @age + 48 } else { old @can_eat_at }

  // It wins just when it's alive in a clear pool with a mate.
  claim (@fate is :nested)
    == (@mate is :following
      and cave.pools.has(@at)
      and cave.mud[@at] is none
      and @fate is not :killed(_)
      and @energy > 0)

  claim if old @mate is :wandering(from) { @has_mate_come_from(from, cave) }

  // Only a flood moves an olm that lies still.
  claim @at == old @at or (cave.is_flooding and cave.stream.has(old @at) and cave.stream.has(@at))

  @age += 1
  @energy -= 1
  if cave.strike(@at) is some(peril) {
    @fate = :killed(peril)
    return
  }

  if cave.is_flooding { @at = cave.downstream(@at) }
  if @age >= @can_eat_at and meal_fits(@energy) and cave.has_shrimp(@at) {
    @energy += meal_energy
    @meals += 1
    @can_eat_at = @age + digestion_months
  }

  if @mate is :wandering(from) {
    mate_at = if from == @at { from } else { roam(cave, from, @at) }
    @mate = if mate_at == @at { :following } else { :wandering(mate_at) }
  }

  if @energy == 0 {
    @fate = :starved
  } else if @mate is :following and cave.pools.has(@at) and cave.mud[@at] is none {
    @fate = :nested
  } else if @age == lifespan {
    @fate = :old_age
  }
}

// What a month makes of a mate that was wandering in `from`. It crosses one open passage at most,
// and follows just if it begins or ends the month in the chamber of an olm that wasn't killed.
pub spec fn Olm.has_mate_come_from(self, from: Chamber, cave: Cave) -> Bool {
  if @fate is some(:killed(_)) { return @mate == :wandering(from) }
  to = if from == @at { from } else { roam(cave, from, @at) }
  (to == from or cave.is_open_between(from, to))
    and if to == @at { @mate is :following } else { @mate == :wandering(to) }
}
