// What a blind olm knows of its cave. The map is drawn from this alone.
part proofs/memory

import ./calendar { Month }
import ./cave { Cave, Passage, Threat, min_open_months }
import ./grid { Chamber, Wall, chamber_count, wall_count }
import ./mate { scent_range }
import ./olm { Olm }

// A flood pushes scents this far, and through cracks and silt as well.
const flood_scent_range = 6

pub type Source = mate | pool | colony

pub data Scent { source: Source, at: Chamber }

pub data FeltThreat { at: Chamber, threat: Threat }

// What the olm expects of a wall that it has felt. It can feel how fast a crack or silt is growing,
// but it can't know what floods have done since it left.
pub type Expectation =
  | known(Passage)  // It's as it was felt, or has silted up on time with no flood since.
  | opened          // A crack has opened unfelt, too lately to have silted up.
  | maybe_silted    // A crack opened unfelt, long enough ago to have silted up.
  | maybe_scoured   // It was silted up, but there has been a flood since.

// This is none if the olm can't be sure.
pub fn Expectation.is_open(self) -> Bool? {
  match self {
    :known(passage) => passage.is_open()
    :opened => true
    :maybe_silted | :maybe_scoured => none
  }
}

pub data Memory {
  // The chambers that it can feel now, which are its own and those one open passage away.
  felt: List<Chamber> = [],
  threats: List<FeltThreat> = [],
  is_known: [Bool; chamber_count] = [false; chamber_count],
  // Passages, scents and mud are as it last sensed them, which may be decades ago.
  passages: [Passage?; wall_count] = [none; wall_count],
  scents: List<Scent> = [],
  mud: [Int?; chamber_count] = [none; chamber_count],
  // When it last felt each of the walls that it knows, and last heard a flood.
  felt_in: [Month; wall_count] = [0; wall_count],
  last_flood: Month? = none,
}

// The whole cave as it really is, for when the life is over.
pub fn Memory.of_everything(cave: Cave, olm: Olm) -> Memory {
  var memory = Memory { scents: all_scents(cave, olm), mud: cave.mud }
  memory.feel(cave, List.filled_by(chamber_count, at => Chamber(at)))
  memory
}

// This is none for a wall that the olm has never felt.
pub fn Memory.expectation(self, wall: Wall, month: Month) -> Expectation? {
  felt = try @passages[wall]
  match felt {
    _ if @felt_in[wall] == month => :known(felt)
    :crack(opens) if opens <= month => if opens > month - min_open_months {
      :opened
    } else {
      :maybe_silted
    }
    :open(closes) if closes <= month => @expectation_of_silt(since: closes)
    :silt => @expectation_of_silt(since: @felt_in[wall])
    else => :known(felt)
  }
}

fn Memory.expectation_of_silt(self, since: Int) -> Expectation {
  if @has_heard_flood_after(since) { :maybe_scoured } else { :known(:silt) }
}

// Whether a wall is open in this month, or none if the olm can't be sure.
pub fn Memory.is_open(self, wall: Wall, month: Month) -> Bool? {
  (try @expectation(wall, month)).is_open()
}

fn Memory.has_heard_flood_after(self, month: Int) -> Bool {
  @last_flood is some(flood) and flood > month
}

// Whether each wall that's remembered can only have become what it now is.
pub spec fn Memory.is_true_to(self, cave: Cave) -> Bool {
  opaque

  has_heard = if cave.is_flooding {
    @last_flood == cave.month
  } else {
    not @has_heard_flood_after(cave.month - 1)
  }

  has_walls = every at: Chamber {
    every wall: Wall {
      if @is_known[at] and is_wall_of(wall, at) { @passages[wall] is not none }
    }
  }

  has_heard and has_walls and every wall: Wall { @foresees(wall, cave.passages[wall], cave.month) }
}

spec fn Memory.foresees(self, wall: Wall, real: Passage, month: Month) -> Bool {
  felt = @passages[wall] else return true
  @felt_in[wall] <= month and (real is :stream) == (felt is :stream) and match felt {
    _ if @felt_in[wall] == month => real == felt
    :crack(opens) if opens <= month =>
      month >= opens + 6 * 12 or (real is :open(closes) and closes >= opens + 6 * 12)
    :open(closes) if closes <= month => real is :silt or @has_heard_flood_after(closes)
    :silt => real is :silt or @has_heard_flood_after(@felt_in[wall])
    else => real == felt
  }
}

// The olm is never wrong about a wall that it's sure of.
pub proof fn is_right_when_sure(memory: Memory, cave: Cave) {
  require memory.is_true_to(cave)

  claim every wall: Wall {
    if memory.is_open(wall, cave.month) is some(is_open) {
      is_open == cave.passages[wall].is_open()
    }
  }
}

pub spec fn can_feel(cave: Cave, olm: Olm, at: Chamber) -> Bool {
  at == olm.at or cave.is_open_between(olm.at, at)
}

pub spec fn can_smell(cave: Cave, olm: Olm, at: Chamber) -> Bool {
  if cave.is_flooding {
    cave.is_within(6, olm.at, at, :all_but_rock)
  } else {
    cave.is_within(3, olm.at, at, :open_passages)
  }
}

pub spec fn is_really_there(cave: Cave, olm: Olm, scent: Scent) -> Bool {
  match scent.source {
    :mate => olm.mate == :wandering(scent.at)
    :pool => cave.pools.has(scent.at)
    :colony => cave.colonies.has(scent.at)
  }
}

spec fn is_wall_of(wall: Wall, at: Chamber) -> Bool {
  any other: Chamber { grid.wall_between(at, other) == wall }
}

// Whether this holds the threats that the olm can feel now, and no others.
pub spec fn Memory.has_felt_threats(self, cave: Cave, olm: Olm) -> Bool {
  every felt: FeltThreat {
    @threats.has(felt) == (can_feel(cave, olm, felt.at) and cave.threat(felt.at) == felt.threat)
  }
}

// Whether this has the truth about all that the olm can sense, and nothing new about the rest.
pub spec fn Memory.is_update_of(self, before: Memory, cave: Cave, olm: Olm) -> Bool {
  @has_felt_threats(cave, olm)
    and @has_felt_walls(before, cave)
    and @has_smelled(before, cave, olm)
    and @has_smelled_mud(before, cave, olm)
    and @last_flood == (if cave.is_flooding { some(cave.month) } else { before.last_flood })
    and every at: Chamber { @felt.has(at) == can_feel(cave, olm, at) }
}

spec fn Memory.has_felt_walls(self, before: Memory, cave: Cave) -> Bool {
  has_chambers = every at: Chamber { @is_known[at] == (before.is_known[at] or @felt.has(at)) }
  has_chambers and every wall: Wall {
    if any at in @felt { is_wall_of(wall, at) } {
      @passages[wall] == cave.passages[wall] and @felt_in[wall] == cave.month
    } else {
      @passages[wall] == before.passages[wall] and @felt_in[wall] == before.felt_in[wall]
    }
  }
}

spec fn Memory.has_smelled(self, before: Memory, cave: Cave, olm: Olm) -> Bool {
  is_mate_lost = olm.mate is :wandering(at) and not can_smell(cave, olm, at)
  every scent: Scent {
    @scents.has(scent)
      == if can_smell(cave, olm, scent.at) {
        is_really_there(cave, olm, scent)
      } else {
        before.scents.has(scent) and (scent.source is not :mate or is_mate_lost)
      }
  }
}

spec fn Memory.has_smelled_mud(self, before: Memory, cave: Cave, olm: Olm) -> Bool {
  every at: Chamber {
    @mud[at] == if can_smell(cave, olm, at) { cave.mud[at] } else { before.mud[at] }
  }
}

pub fn Memory.sense(edit self, cave: Cave, olm: Olm) {
  claim @is_update_of(old self, cave, olm)

  @feel(cave, cave.within(1, olm.at, :open_passages))
  @smell(cave, olm)
  if cave.is_flooding { @last_flood = cave.month }
}

fn Memory.feel(edit self, cave: Cave, take chambers: List<Chamber>) {
  claim @felt == old chambers and @scents == old @scents and @mud == old @mud
  claim @last_flood == old @last_flood
  claim @has_felt_walls(old self, cave)
  claim every felt: FeltThreat {
    @threats.has(felt) == (@felt.has(felt.at) and cave.threat(felt.at) == felt.threat)
  }

  @threats.clear()
  for at in chambers {
    @is_known[at] = true
    @feel_walls(cave, at)
    if cave.threat(at) is some(threat) { @threats.push(FeltThreat { at, threat }) }
  }

  @felt = chambers
}

fn Memory.feel_walls(edit self, cave: Cave, at: Chamber) {
  claim identical(self, Memory { ..old self, passages: @passages, felt_in: @felt_in })
  claim every wall: Wall {
    if is_wall_of(wall, at) {
      @passages[wall] == cave.passages[wall] and @felt_in[wall] == cave.month
    } else {
      @passages[wall] == (old @passages)[wall] and @felt_in[wall] == (old @felt_in)[wall]
    }
  }

  for way in grid.exits(at) {
    @passages[way.wall] = cave.passages[way.wall]
    @felt_in[way.wall] = cave.month
  }
}

fn Memory.smell(edit self, cave: Cave, olm: Olm) {
  claim identical(self, Memory { ..old self, scents: @scents, mud: @mud })
  claim @has_smelled(old self, cave, olm)
  claim @has_smelled_mud(old self, cave, olm)

  in_range = smelled_chambers(cave, olm)
  for index, at in in_range {
    invariant every other: Chamber {
      @mud[other] == if in_range[..index].has(other) { cave.mud[other] } else { (old @mud)[other] }
    }

    @mud[at] = cave.mud[at]
  }

  smelled = all_scents(cave, olm).filter(scent => in_range.has(scent.at))

  // There's only one mate, so finding it rules out wherever it was before.
  has_found_mate = olm.mate is :following or smelled.any(scent => scent.source is :mate)
  prove if olm.mate is :wandering(at) { has_found_mate == smelled.has(Scent { source: :mate, at }) }
  @scents.retain(
    scent => not in_range.has(scent.at) and not (scent.source is :mate and has_found_mate)
  )
  @scents.extend(smelled)
}

pub fn smelled_chambers(cave: Cave, olm: Olm) -> List<Chamber> {
  claim every at: Chamber { result.has(at) == can_smell(cave, olm, at) }

  if cave.is_flooding {
    cave.within(flood_scent_range, olm.at, :all_but_rock)
  } else {
    cave.within(scent_range, olm.at, :open_passages)
  }
}

fn all_scents(cave: Cave, olm: Olm) -> List<Scent> {
  claim every scent: Scent { result.has(scent) == is_really_there(cave, olm, scent) }

  var scents = List<Scent>()
  for at in cave.colonies { scents.push_unique(Scent { source: :colony, at }) }
  for at in cave.pools { scents.push(Scent { source: :pool, at }) }
  if olm.mate is :wandering(at) { scents.push(Scent { source: :mate, at }) }
  scents
}
