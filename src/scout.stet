// Chooses caves that are worth playing, by exploring their future with the game's own rules.
import random
import ./calendar { Month, year }
import ./cave { Cave, Passage }
import ./grid { Chamber, Direction, chamber_count }
import ./olm { Olm }

// In a fair cave, the pools and the mate's home are cut off until the first of these ages, and an
// olm that knew everything could nest by the second.
const sealed_until = 15 * year
const winnable_by = 50 * year

// A cave's number is short enough to tell a friend, and there are few enough to check them all.
pub const cave_count = 9999
pub type CaveNumber = Int where 1 <= it <= cave_count

pub data PlannedStep { age: Month, direction: Direction }

// An olm, and the steps that made it what it is. It lay still in every other month.
pub data Route { olm: Olm, steps: List<PlannedStep> = [] }

pub data Start { cave: Cave, olm: Olm, solution: Route }

// Returns the same start for the same number, every time. About one cave in twenty is fair.
pub fn fair_start(number: CaveNumber) -> Start {
  claim result.olm.is_hatchling() and result.cave.is_sound()
  claim result.cave.has_one_stream() and result.cave.has_fresh_mud_where_flooded()
  claim every at: Chamber { result.cave.mud[at] is none }

  var rng = random.new(number)
  loop {
    cave = Cave.new(rng.next())
    mate_at = grid.chamber_at(rng.between(5, grid.columns - 1), rng.below(3))
    olm = Olm.new(cave.stream[0], mate_at)
    if cave.pools.has(mate_at) or not is_sealed(cave, olm.at, cave.pools + [mate_at]) { continue }
    if find_route(cave, olm) is some(solution) { return Start { cave, olm, solution } }
  }
}

// Whether `goals` are out of reach until `sealed_until`, even for an olm whose steps were free.
fn is_sealed(take cave: Cave, from: Chamber, goals: [Chamber]) -> Bool {
  var reached: List<Chamber> = [from]
  while cave.month < sealed_until {
    for at in copy reached {
      for way in cave.open_exits(at) { reached.push_unique(way.to) }
    }

    if goals.any(goal => reached.has(goal)) { return false }

    // A flood can carry the olm faster than it swims.
    for at in cave.stream { reached.push_unique(at) }
    cave.pass_month()
  }

  true
}

// Tries every move in every month, and keeps the best fed olm in each chamber, with and without a
// mate. So it may miss a route, but any that it returns is real.
fn find_route(take cave: Cave, olm: Olm) -> Route? {
  var routes: List<Route> = [Route { olm }]
  while cave.month < winnable_by {
    moves = routes.flat_map(route => branches(route, cave))
    cave.pass_month()
    var best = List<Route?>.filled(2 * chamber_count, none)
    for move in take moves {
      var route = move
      route.olm.live_month(cave)
      if route.olm.fate is some(:nested) { return route }
      if route.olm.fate is not none { continue }
      slot = 2 * route.olm.at + if route.olm.mate is :following { 1 } else { 0 }
      if best[slot] is some(rival) and rival.olm.energy >= route.olm.energy { continue }
      best[slot] = route
    }

    routes = best.filter_map(route => route)
  }

  none
}

// Returns the route as it is, and with each step that the olm would take.
fn branches(route: Route, cave: Cave) -> List<Route> {
  var found: List<Route> = [route]
  for way in cave.open_exits(route.olm.at) {
    var olm = copy route.olm
    olm.step(cave, way.direction) catch _ { continue }
    found.push(Route {
      olm,
      steps: route.steps + [PlannedStep { age: cave.month, direction: way.direction }],
    })
  }

  found
}
