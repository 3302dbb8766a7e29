// The cave, and how it changes from month to month. Nothing here depends on the olm. This file
// has its passages, floods and shrimp, and each of its parts has one more subject.
part cave/layout, cave/search, cave/hazards, cave/mud, proofs/cave

import random
import ./calendar { Month, lifespan, year }
import ./dice { Dice }
import ./grid { Chamber, Exit, Wall, chamber_count, wall_count }

const colony_count = 4

// A passage that opens stays open for at least this long.
pub const min_open_months = 6 * year

// What's in a wall. A crack dissolves open, an open passage silts up, and a flood may scour it open
// again. Rock and the stream never change.
pub type Passage = rock | stream | crack(opens: Int) | open(closes: Int) | silt

pub fn Passage.is_open(self) -> Bool { self is :stream | :open(_) }

pub data Cave {
  seed: u64,
  month: Month = 0,
  passages: [Passage; wall_count],
  // The chambers that the stream runs through, from its source to the spring where it leaves.
  stream: List<Chamber>,
  // The pools, which lie high above the stream.
  pools: List<Chamber>,
  // For each muddy pool, the month in which it will settle.
  mud: [Int?; chamber_count] = [none; chamber_count],
  colonies: [Chamber; colony_count],
  // The rockfalls and trout in each chamber. `threat` adds the floods.
  hazards: [Threat?; chamber_count] = [none; chamber_count],
  is_flooding: Bool = false,
  next_flood: Int,
}

// Each hazard, and all mud, is where it may be.
pub spec fn Cave.is_sound(self) -> Bool { @has_sound_hazards() and @has_sound_mud() }

pub fn Cave.dice(self) -> Dice { Dice { seed: @seed, month: @month } }

pub spec fn Cave.is_open_between(self, a: Chamber, b: Chamber) -> Bool {
  grid.wall_between(a, b) is some(wall) and @passages[wall] is :stream | :open(_)
}

pub fn Cave.open_exits(self, from: Chamber) -> List<Exit> {
  grid.exits(from).filter(way => @passages[way.wall].is_open())
}

// Whether a shrimp passes through this chamber in this month.
pub fn Cave.has_shrimp(self, at: Chamber) -> Bool {
  odds = if @is_flooding or @colonies.has(at) {
    4
  } else if @open_exits(at).any(way => @colonies.has(way.to)) {
    2 * year
  } else if @stream.has(at) {
    8 * year
  } else {
    return false
  }

  @dice().one_in(odds, :shrimp, u8(at))
}

// A crack opens and a passage closes just when it's due, and only a flood clears silt. What a crack
// opens will last six years or more.
pub spec fn Cave.has_weathered(self, before: Cave) -> Bool {
  every wall: Wall {
    match before.passages[wall] {
      :crack(opens) if opens <= @month =>
        @passages[wall] is :open(closes) and closes >= @month + 6 * 12
      :open(closes) if closes <= @month => @passages[wall] is :silt
      :silt if @is_flooding => @passages[wall] is :silt | :open(_)
      else => @passages[wall] == before.passages[wall]
    }
  }
}

pub fn Cave.pass_month(edit self) {
  require @month < lifespan
  claim @month == old @month + 1
  claim @pools == old @pools and @stream == old @stream
  claim if (old self).is_sound() { @is_sound() }
  claim @has_weathered(old self)
  claim @has_mud_after(old self)

  // Nothing strikes that wasn't a threat the month before.
  claim every at: Chamber {
    if @strike(at) is not none { (old self).threat(at) is some(was) and was.due <= @month }
  }

  // No threat is a false alarm. It stays until it's due, and then strikes.
  claim every at: Chamber {
    if (old self).is_sound() and (old self).threat(at) is some(was) {
      if was.due <= @month { @strike(at) == was.peril } else { @threat(at) == was }
    }
  }

  // A threat that's new gives its full warning.
  claim every at: Chamber {
    if @threat(at) is some(now) and now.due < @month + warning_months {
      (old self).threat(at) is some(was) and was.due <= now.due
    }
  }

  // A flood leaves no threat in the stream, so it can't carry the olm to one.
  claim if (old self).is_sound() and @is_flooding {
    every at in @stream { @threat(at) is none }
  }

  @month += 1
  @is_flooding = @month >= @next_flood
  if @is_flooding {
    @next_flood = @month + 3 * year + @dice().below(6 * year, :next_flood)
  }

  for wall in 0..wall_count {
    @passages[wall] = weathered(@passages[wall], u8(wall), @is_flooding, @dice())
  }

  for index in 0..colony_count {
    @colonies[index] = @shifted_colony(@colonies[index], u8(index))
  }

  @end_hazards()
  @begin_hazard()
  @stir_mud()
}

pub fn Cave.next_month(take self) -> Cave {
  require @month < lifespan

  @pass_month()
  self
}

fn Cave.shifted_colony(self, at: Chamber, colony: u8) -> Chamber {
  if not @dice().one_in(6 * year, :colony_timing, colony) { return at }
  ways = @open_exits(at)
  if ways.is_empty() { at } else { ways[@dice().below(ways.size, :colony_route, colony)].to }
}

// Returns what a month makes of a passage.
fn weathered(passage: Passage, wall: u8, is_flooding: Bool, dice: Dice) -> Passage {
  match passage {
    :crack(opens) if opens <= dice.month => newly_open(wall, dice)
    :silt if is_flooding and dice.one_in(3, :scouring, wall) => newly_open(wall, dice)
    :open(closes) if closes <= dice.month => :silt
    else => passage
  }
}

fn newly_open(wall: u8, dice: Dice) -> Passage {
  :open(dice.month + min_open_months + dice.below(24 * year, :silting, wall))
}
