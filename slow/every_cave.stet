// Deals every cave, and wins it by playing the scout's route in the real game. It takes minutes.
import /src/calendar { lifespan, year }
import /src/life { Life }
import /src/scout
import /test/reach { can_reach_a_pool }

fn main() {
  for number in 1..=scout.cave_count {
    start = scout.fair_start(number)
    var life = Life.new(start.cave, start.olm)
    for step in start.solution.steps {
      while life.age() < step.age { life.wait([], step.age - life.age()) }
      life.step(step.direction)
    }

    while not life.is_over() { life.wait([], lifespan) }
    if life.now.olm.fate is not some(:nested) { panic("cave {number} wasn't won") }
    if life.age() <= 15 * year { panic("cave {number} was won too soon") }
    if life.age() > 50 * year { panic("cave {number} was won too late") }
    if can_reach_a_pool(start.cave, start.olm.at, by_month: 15 * year) {
      panic("cave {number} has a pool that can be reached too soon")
    }
  }

  Console.print("All {scout.cave_count} caves can be won.")
}
