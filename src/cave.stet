// The cave, and how it changes from month to month. Nothing here depends on the olm.
part cave/layout, cave/search, proofs/cave

import random
import ./calendar { Month, lifespan, year }
import ./dice { Dice }
import ./grid { Chamber, Exit, Wall, chamber_count, wall_count }

const colony_count = 4

// Every threat can be felt for this many months before it strikes.
pub const warning_months = 4

// How many chambers a flood carries an olm. It washes one that's nearer the spring out of the cave.
pub const flood_reach = 3

// How long a muddied pool takes to settle.
pub const settling_months = 7 * year

// A passage that opens stays open for at least this long.
pub const min_open_months = 6 * year

// What's in a wall. A crack dissolves open, an open passage silts up, and a flood may scour it open
// again. Rock and the stream never change.
pub type Passage = rock | stream | crack(opens: Int) | open(closes: Int) | silt

pub fn Passage.is_open(self) -> Bool { self is :stream | :open(_) }

fn Passage.is_open_through(self, month: Int) -> Bool {
  self is :stream or (self is :open(closes) and closes > month)
}

pub type Peril = rockfall | trout | washout

// A threat kills whatever is in its chamber from the month that it's due until the month before it
// ends.
pub data Threat { peril: Peril, due: Int, ends: Int }

pub data Cave {
  seed: u64,
  month: Month = 0,
  passages: [Passage; wall_count],
  // The chambers that the stream runs through, from its source to the spring where it leaves.
  stream: List<Chamber>,
  // The pools, which lie high above the stream.
  pools: List<Chamber>,
  // For each muddy pool, the month in which it will settle.
  mud: [Int?; chamber_count] = [none; chamber_count],
  colonies: [Chamber; colony_count],
  // The rockfalls and trout in each chamber. `threat` adds the floods.
  hazards: [Threat?; chamber_count] = [none; chamber_count],
  is_flooding: Bool = false,
  next_flood: Int,
}

pub spec fn Cave.is_sound(self) -> Bool { @has_sound_hazards() and @has_sound_mud() }

// The pools are off the stream, and each rockfall or trout is in a place where it may be.
spec fn Cave.has_sound_hazards(self) -> Bool {
  every at: Chamber {
    not (@pools.has(at) and @stream.has(at))
      and if @hazards[at] is some(hazard) { @may_hold(at, hazard) }
  }
}

// Mud lies only in pools, and will settle within seven years.
spec fn Cave.has_sound_mud(self) -> Bool {
  every at: Chamber {
    if @mud[at] is some(settles) { @pools.has(at) and @month < settles <= @month + 7 * 12 }
  }
}

spec fn Cave.may_hold(self, at: Chamber, hazard: Threat) -> Bool {
  is_native = if @stream.has(at) { hazard.peril is :trout } else { hazard.peril is :rockfall }
  is_alone = every near: Chamber {
    grid.wall_between(at, near) is none or (@hazards[near] is none and not @is_near_spring(near))
  }

  has_way_out = any near: Chamber {
    grid.wall_between(at, near) is some(wall) and @passages[wall].is_open_through(hazard.due)
  }

  hazard.due < hazard.ends
    and is_native
    and is_alone
    and not @pools.has(at)
    and (has_way_out or hazard.due <= @month)
}

pub fn Cave.dice(self) -> Dice { Dice { seed: @seed, month: @month } }

pub spec fn Cave.is_open_between(self, a: Chamber, b: Chamber) -> Bool {
  grid.wall_between(a, b) is some(wall) and @passages[wall] is :stream | :open(_)
}

pub fn Cave.open_exits(self, from: Chamber) -> List<Exit> {
  grid.exits(from).filter(way => @passages[way.wall].is_open())
}

// Whether a shrimp passes through this chamber in this month.
pub fn Cave.has_shrimp(self, at: Chamber) -> Bool {
  odds = if @is_flooding or @colonies.has(at) {
    4
  } else if @open_exits(at).any(way => @colonies.has(way.to)) {
    2 * year
  } else if @stream.has(at) {
    8 * year
  } else {
    return false
  }

  @dice().one_in(odds, :shrimp, u8(at))
}

pub fn Cave.is_flood_coming(self) -> Bool { @next_flood <= @month + warning_months }

fn Cave.is_near_spring(self, at: Chamber) -> Bool { @stream.last_items(flood_reach).has(at) }

// Returns where a flood leaves an olm that it doesn't wash out.
pub fn Cave.downstream(self, from: Chamber) -> Chamber {
  if @stream.find(from) is some(index) and index + flood_reach < @stream.size {
    @stream[index + flood_reach]
  } else {
    from
  }
}

// What kills an olm that spends this month in the chamber.
pub fn Cave.strike(self, at: Chamber) -> Peril? {
  if @is_near_spring(at) {
    return if @is_flooding { :washout } else { none }
  }

  hazard = try @hazards[at]
  if hazard.due <= @month { hazard.peril } else { none }
}

// What's going to strike the chamber in a later month.
pub fn Cave.threat(self, at: Chamber) -> Threat? {
  if @is_near_spring(at) {
    if not @is_flood_coming() { return none }
    return Threat { peril: :washout, due: @next_flood, ends: @next_flood + 1 }
  }

  hazard = try @hazards[at]
  next_strike = max(hazard.due, @month + 1)
  is_flushed_first = hazard.peril is :trout and @next_flood <= next_strike
  if hazard.ends > @month + 1 and not is_flushed_first { hazard } else { none }
}

// A crack opens and a passage closes just when it's due, and only a flood clears silt. What a crack
// opens will last six years or more.
pub spec fn Cave.has_weathered(self, before: Cave) -> Bool {
  every wall: Wall {
    match before.passages[wall] {
      :crack(opens) if opens <= @month =>
        @passages[wall] is :open(closes) and closes >= @month + 6 * 12
      :open(closes) if closes <= @month => @passages[wall] is :silt
      :silt if @is_flooding => @passages[wall] is :silt | :open(_)
      else => @passages[wall] == before.passages[wall]
    }
  }
}

// Whether a flood reaches a pool here in this month.
pub spec fn Cave.is_muddied(self, at: Chamber) -> Bool {
  @is_flooding and @pools.has(at) and @is_joined_to_stream(at)
}

// There's one stream, and the mud is fresh in just the pools that a flood has reached this month.
pub spec fn Cave.has_sound_water(self) -> Bool {
  opaque

  is_one_stream(@stream, @passages)
    and every at: Chamber { (@mud[at] == @month + 7 * 12) == @is_muddied(at) }
}

// A pool is muddy for just seven years from the last flood that reached it. `was` is a chamber's
// mud in the month before.
spec fn Cave.mud_from(self, was: Int?, at: Chamber) -> Int? {
  if @is_muddied(at) { return @month + 7 * 12 }
  if was == @month { none } else { was }
}

pub spec fn Cave.has_mud_after(self, before: Cave) -> Bool {
  every at: Chamber { @mud[at] == @mud_from(before.mud[at], at) }
}

pub fn Cave.pass_month(edit self) {
  require @month < lifespan
  claim @month == old @month + 1
  claim @pools == old @pools and @stream == old @stream
  claim if (old self).is_sound() { @is_sound() }
  claim @has_weathered(old self)
  claim @has_mud_after(old self)

  // Nothing strikes that wasn't a threat the month before.
  claim every at: Chamber {
    if @strike(at) is not none { (old self).threat(at) is some(was) and was.due <= @month }
  }

  // No threat is a false alarm. It stays until it's due, and then strikes.
  claim every at: Chamber {
    if (old self).is_sound() and (old self).threat(at) is some(was) {
      if was.due <= @month { @strike(at) == was.peril } else { @threat(at) == was }
    }
  }

  // A threat that's new gives its full warning.
  claim every at: Chamber {
    if @threat(at) is some(now) and now.due < @month + warning_months {
      (old self).threat(at) is some(was) and was.due <= now.due
    }
  }

  // A flood leaves no threat in the stream, so it can't carry the olm to one.
  claim if (old self).is_sound() and @is_flooding {
    every at in @stream { @threat(at) is none }
  }

  @month += 1
  @is_flooding = @month >= @next_flood
  if @is_flooding {
    @next_flood = @month + 3 * year + @dice().below(6 * year, :next_flood)
  }

  for wall in 0..wall_count {
    @passages[wall] = weathered(@passages[wall], u8(wall), @is_flooding, @dice())
  }

  for index in 0..colony_count {
    @colonies[index] = @shifted_colony(@colonies[index], u8(index))
  }

  @end_hazards()
  @begin_hazard()
  @stir_mud()
}

pub fn Cave.next_month(take self) -> Cave {
  require @month < lifespan

  @pass_month()
  self
}

// Muddies and settles the pools, once the passages have weathered.
fn Cave.stir_mud(edit self) {
  claim identical(self, Cave { ..old self, mud: @mud })
  claim @has_mud_after(old self)

  var mud = @mud
  for at in 0..chamber_count {
    invariant every other: Chamber {
      mud[other] == if other < at { @mud_from(@mud[other], other) } else { @mud[other] }
    }

    if @is_flooding and @pools.has(at) and @is_open_to_stream(at) {
      mud[at] = @month + settling_months
    } else if mud[at] == @month {
      mud[at] = none
    }
  }

  @mud = mud
  prove every at: Chamber { @is_muddied(at) == (old self).is_muddied(at) } by {
    same_reach(self, old self, chamber_count, at)
  }
}

// A flood flushes the trout out, so it never carries the olm to one.
fn Cave.end_hazards(edit self) {
  claim identical(self, Cave { ..old self, hazards: @hazards })
  claim every at: Chamber {
    if (old @hazards)[at] is some(hazard)
        and hazard.ends > @month
        and not (@is_flooding and hazard.peril is :trout) {
      @hazards[at] == hazard
    } else {
      @hazards[at] is none
    }
  }

  for at in 0..chamber_count {
    hazard = @hazards[at] else continue
    if hazard.ends <= @month or (@is_flooding and hazard.peril is :trout) { @hazards[at] = none }
  }
}

fn Cave.begin_hazard(edit self) {
  claim if (old self).has_sound_hazards() { @has_sound_hazards() }

  if @is_flooding or not @dice().one_in(5, :hazard_timing) { return }
  at = @dice().below(chamber_count, :hazard_place)
  due = @month + warning_months
  if not @is_fair_place_for_hazard(at, due) { return }
  @hazards[at] = if @stream.has(at) {
    Threat { peril: :trout, due, ends: due + year }
  } else {
    Threat { peril: :rockfall, due, ends: due + 1 }
  }
}

// The pools are spared. Anywhere else, there has to be a way out that stays open and leads to
// safety.
fn Cave.is_fair_place_for_hazard(self, at: Chamber, due: Int) -> Bool {
  is_calm =
    @within(1, at, :any_wall).all(near => @hazards[near] is none and not @is_near_spring(near))
  has_way_out = grid.exits(at).any(way => @passages[way.wall].is_open_through(due))
  is_calm and has_way_out and not @pools.has(at)
}

fn Cave.shifted_colony(self, at: Chamber, colony: u8) -> Chamber {
  if not @dice().one_in(6 * year, :colony_timing, colony) { return at }
  ways = @open_exits(at)
  if ways.is_empty() { at } else { ways[@dice().below(ways.size, :colony_route, colony)].to }
}

// Returns what a month makes of a passage.
fn weathered(passage: Passage, wall: u8, is_flooding: Bool, dice: Dice) -> Passage {
  match passage {
    :crack(opens) if opens <= dice.month => newly_open(wall, dice)
    :silt if is_flooding and dice.one_in(3, :scouring, wall) => newly_open(wall, dice)
    :open(closes) if closes <= dice.month => :silt
    else => passage
  }
}

fn newly_open(wall: u8, dice: Dice) -> Passage {
  :open(dice.month + min_open_months + dice.below(24 * year, :silting, wall))
}
