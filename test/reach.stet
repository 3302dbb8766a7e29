// A plain check that a cave can't be won quickly, which shares no code with the scout's.
import /src/cave { Cave }
import /src/grid { Chamber }

// Whether an olm whose steps were free, and that nothing could kill, could be in a pool by this
// age.
pub fn can_reach_a_pool(take cave: Cave, from: Chamber, by_month: Int) -> Bool {
  var reached = Set.of([from])
  while cave.month < by_month {
    for at in reached.keys() {
      for way in cave.open_exits(at) { reached.add(way.to) }
    }

    cave.pass_month()
    if cave.is_flooding {
      reached = Set.of(reached.keys().map(at => cave.downstream(at)))
    }

    if cave.pools.any(pool => reached.has(pool)) { return true }
  }

  false
}
