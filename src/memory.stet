// What a blind olm knows of its cave. The map is drawn from this alone.
import ./cave { Cave, Passage, Threat }
import ./grid { Chamber, chamber_count, wall_count }
import ./mate { scent_range }
import ./olm { Olm }

// A flood pushes scents this far, and through cracks and silt as well.
const flood_scent_range = 6

pub type Source = mate | pool | colony

pub data Scent { source: Source, at: Chamber }

pub data FeltThreat { at: Chamber, threat: Threat }

pub data Memory {
  // The chambers that it can feel now, which are its own and those one open passage away.
  felt: List<Chamber> = [],
  threats: List<FeltThreat> = [],
  is_known: [Bool; chamber_count] = [false; chamber_count],
  // Passages and scents are as it last sensed them, which may be decades ago.
  passages: [Passage?; wall_count] = [none; wall_count],
  scents: List<Scent> = [],
}

// The whole cave as it really is, for when the life is over.
pub fn Memory.of_everything(cave: Cave, olm: Olm) -> Memory {
  var memory = Memory { scents: all_scents(cave, olm) }
  memory.feel(cave, List.filled_by(chamber_count, at => Chamber(at)))
  memory
}

pub fn Memory.sense(edit self, cave: Cave, olm: Olm) {
  @feel(cave, cave.within(1, olm.at, Passage.is_open))
  @smell(cave, olm)
}

fn Memory.feel(edit self, cave: Cave, take chambers: List<Chamber>) {
  @threats.clear()
  for at in chambers {
    @is_known[at] = true
    for way in grid.exits(at) { @passages[way.wall] = cave.passages[way.wall] }
    if cave.threat(at) is some(threat) { @threats.push(FeltThreat { at, threat }) }
  }

  @felt = chambers
}

fn Memory.smell(edit self, cave: Cave, olm: Olm) {
  in_range = if cave.is_flooding {
    cave.within(flood_scent_range, olm.at, passage => passage is not :rock)
  } else {
    cave.within(scent_range, olm.at, Passage.is_open)
  }

  smelled = all_scents(cave, olm).filter(scent => in_range.has(scent.at))

  // There's only one mate, so finding it rules out wherever it was before.
  has_found_mate = olm.mate is :following or smelled.any(scent => scent.source is :mate)
  @scents.retain(
    scent => not in_range.has(scent.at) and not (scent.source is :mate and has_found_mate)
  )
  @scents.extend(smelled)
}

fn all_scents(cave: Cave, olm: Olm) -> List<Scent> {
  var scents = List<Scent>()
  for at in cave.colonies { scents.push_unique(Scent { source: :colony, at }) }
  for at in cave.pools { scents.push(Scent { source: :pool, at }) }
  if olm.mate is :wandering(at) { scents.push(Scent { source: :mate, at }) }
  scents
}
