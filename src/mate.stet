// The other olm, which moves even less than the player does.
import ./calendar { year }
import ./cave { Cave }
import ./grid { Chamber }

// How many open passages a scent crosses in still water.
pub const scent_range = 3

pub type Mate = wandering(Chamber) | following

// Returns where a wandering mate is after this month. It takes a step about once a year toward an
// olm that it can smell, and otherwise about once in four years.
pub fn roam(cave: Cave, from: Chamber, olm_at: Chamber) -> Chamber {
  claim result == from or cave.is_open_between(from, result)

  roll = cave.dice().below(4 * year, :mate_timing)
  if roll >= 4 { return from }
  ways = cave.open_exits(from)
  for range in 0..scent_range {
    for way in ways {
      if cave.within(range, way.to, :open_passages).has(olm_at) { return way.to }
    }
  }

  if roll > 0 or ways.is_empty() { return from }
  ways[cave.dice().below(ways.size, :mate_route)].to
}
