// A slow model of what an olm knows, written from NOTES.md. It looks only at the cave, and shares
// no code with memory.stet or with Cave.within.
import ./cave { Cave, Passage }
import ./grid { Chamber }
import ./memory { Scent }
import ./olm { Olm }

pub data Knowledge {
  walls: Map<Int, Passage> = Map(),
  scents: Set<Scent> = Set(),
  // When each pool was going to settle, if it was muddy when it was last smelled.
  mud: Map<Int, Int> = Map(),
}

fn spread(cave: Cave, from: Chamber, range: Int, crosses: fn(Passage) -> Bool) -> Set<Chamber> {
  var reached = Set.of([from])
  for _ in 0..range {
    for way in reached.keys().flat_map(at => grid.exits(at)) {
      if crosses(cave.passages[way.wall]) { reached.add(way.to) }
    }
  }

  reached
}

pub fn felt_chambers(cave: Cave, olm: Olm) -> Set<Chamber> {
  spread(cave, olm.at, 1, passage => passage is :stream | :open(_))
}

pub fn felt_walls(cave: Cave, olm: Olm) -> List<Int> {
  felt_chambers(cave, olm).keys().flat_map(at => grid.exits(at).map(way => Int(way.wall)))
}

pub fn smelled_chambers(cave: Cave, olm: Olm) -> Set<Chamber> {
  if cave.is_flooding { return spread(cave, olm.at, 6, passage => passage != :rock) }
  spread(cave, olm.at, 3, passage => passage is :stream | :open(_))
}

// Returns whether any scent was new.
pub fn Knowledge.learn(edit self, cave: Cave, olm: Olm) -> Bool {
  for wall in felt_walls(cave, olm) { @walls[wall] = cave.passages[wall] }

  remembered = @scents
  in_range = smelled_chambers(cave, olm)
  @scents.retain(scent => not in_range.has(scent.at))
  if olm.mate is :following { @scents.retain(scent => scent.source != :mate) }
  @mud.retain((at, _) => not in_range.has(at))
  for at in in_range {
    if cave.mud[at] is some(settles) { @mud[at] = settles }
    if cave.pools.has(at) { @scents.add(Scent { source: :pool, at }) }
    if cave.colonies.has(at) { @scents.add(Scent { source: :colony, at }) }
    if olm.mate == :wandering(at) {
      @scents.retain(scent => scent.source != :mate)
      @scents.add(Scent { source: :mate, at })
    }
  }

  @scents.any(scent => not remembered.has(scent))
}
