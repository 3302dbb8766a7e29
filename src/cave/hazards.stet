// What can kill an olm: rockfalls and trout, which are the hazards, and floods near the spring.
part of cave

// Every threat can be felt for this many months before it strikes.
pub const warning_months = 4

// How many chambers a flood carries an olm. It washes one that's nearer the spring out of the cave.
pub const flood_reach = 3

pub type Peril = rockfall | trout | washout

// A threat kills whatever is in its chamber from the month that it's due until the month before it
// ends.
pub data Threat { peril: Peril, due: Int, ends: Int }

// What kills an olm that spends this month in the chamber.
pub fn Cave.strike(self, at: Chamber) -> Peril? {
  if @is_near_spring(at) {
    return if @is_flooding { :washout } else { none }
  }

  hazard = try @hazards[at]
  if hazard.due <= @month { hazard.peril } else { none }
}

// What's going to strike the chamber in a later month.
pub fn Cave.threat(self, at: Chamber) -> Threat? {
  if @is_near_spring(at) {
    if not @is_flood_coming() { return none }
    return Threat { peril: :washout, due: @next_flood, ends: @next_flood + 1 }
  }

  hazard = try @hazards[at]
  next_strike = max(hazard.due, @month + 1)
  is_flushed_first = hazard.peril is :trout and @next_flood <= next_strike
  if hazard.ends > @month + 1 and not is_flushed_first { hazard } else { none }
}

pub fn Cave.is_flood_coming(self) -> Bool { @next_flood <= @month + warning_months }

fn Cave.is_near_spring(self, at: Chamber) -> Bool { @stream.last_items(flood_reach).has(at) }

// Returns where a flood leaves an olm that it doesn't wash out.
pub fn Cave.downstream(self, from: Chamber) -> Chamber {
  if @stream.find(from) is some(index) and index + flood_reach < @stream.size {
    @stream[index + flood_reach]
  } else {
    from
  }
}

// The pools are off the stream, and each rockfall or trout is in a place where it may be.
spec fn Cave.has_sound_hazards(self) -> Bool {
  every at: Chamber {
    not (@pools.has(at) and @stream.has(at))
      and if @hazards[at] is some(hazard) { @may_hold(at, hazard) }
  }
}

spec fn Cave.may_hold(self, at: Chamber, hazard: Threat) -> Bool {
  is_native = if @stream.has(at) { hazard.peril is :trout } else { hazard.peril is :rockfall }
  is_alone = every near: Chamber {
    grid.wall_between(at, near) is none or (@hazards[near] is none and not @is_near_spring(near))
  }

  has_way_out = any near: Chamber {
    grid.wall_between(at, near) is some(wall) and @passages[wall].is_open_through(hazard.due)
  }

  hazard.due < hazard.ends
    and is_native
    and is_alone
    and not @pools.has(at)
    and (has_way_out or hazard.due <= @month)
}

// A flood flushes the trout out, so it never carries the olm to one.
fn Cave.end_hazards(edit self) {
  claim identical(self, Cave { ..old self, hazards: @hazards })
  claim every at: Chamber {
    if (old @hazards)[at] is some(hazard)
        and hazard.ends > @month
        and not (@is_flooding and hazard.peril is :trout) {
      @hazards[at] == hazard
    } else {
      @hazards[at] is none
    }
  }

  for at in 0..chamber_count {
    hazard = @hazards[at] else continue
    if hazard.ends <= @month or (@is_flooding and hazard.peril is :trout) { @hazards[at] = none }
  }
}

fn Cave.begin_hazard(edit self) {
  claim if (old self).has_sound_hazards() { @has_sound_hazards() }

  if @is_flooding or not @dice().one_in(5, :hazard_timing) { return }
  at = @dice().below(chamber_count, :hazard_place)
  due = @month + warning_months
  if not @is_fair_place_for_hazard(at, due) { return }
  @hazards[at] = if @stream.has(at) {
    Threat { peril: :trout, due, ends: due + year }
  } else {
    Threat { peril: :rockfall, due, ends: due + 1 }
  }
}

// The pools are spared. Anywhere else, there has to be a way out that stays open and leads to
// safety.
fn Cave.is_fair_place_for_hazard(self, at: Chamber, due: Int) -> Bool {
  is_calm =
    @within(1, at, :any_wall).all(near => @hazards[near] is none and not @is_near_spring(near))
  has_way_out = grid.exits(at).any(way => @passages[way.wall].is_open_through(due))
  is_calm and has_way_out and not @pools.has(at)
}

fn Passage.is_open_through(self, month: Int) -> Bool {
  self is :stream or (self is :open(closes) and closes > month)
}
