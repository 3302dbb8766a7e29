// What the olm may be told, and what should end a wait, in terms of the cave itself. Only claims
// use this, to check news.stet. So it repeats the numbers in NOTES.md, and mustn't share that code.
import ./cave { Cave }
import ./grid { Chamber, Direction }
import ./memory { Scent, can_feel, can_smell, is_really_there }
import ./news { Danger, Event, News, PassageChange, PoolChange, Situation }
import ./olm { Olm, Satiety }

// `before` and `after` are one month of lying still apart.
pub spec fn should_end_wait(before: Situation, after: Situation, chosen: [Event]) -> Bool {
  opaque

  after.olm.fate is not none
    or after.cave.threat(after.olm.at) is not none
    or is_new_danger(before, after)
    or any event in chosen { has_happened(event, before, after) }
}

pub spec fn has_happened(event: Event, before: Situation, after: Situation) -> Bool {
  at = after.olm.at
  match event {
    :flood => after.cave.is_flooding
    :shrimp => after.cave.has_shrimp(at)
    :scent => is_new_scent(before, after)
      or (after.olm.mate is :following and before.olm.mate is not :following)
    :passage => any to: Chamber {
      before.cave.is_open_between(at, to) != after.cave.is_open_between(at, to)
    }
    :meal => after.olm.meals > before.olm.meals
    :pool => any pool: Chamber {
      pool_change(before.cave, after.cave, pool) is not none
        and can_smell(after.cave, after.olm, pool)
    }
  }
}

spec fn is_new_scent(before: Situation, after: Situation) -> Bool {
  any scent: Scent {
    is_really_there(after.cave, after.olm, scent)
      and can_smell(after.cave, after.olm, scent.at)
      and not before.memory.scents.has(scent)
  }
}

pub spec fn is_new_danger(before: Situation, after: Situation) -> Bool {
  after.olm.at != before.olm.at or is_new_warning(before, after)
}

pub spec fn is_new_warning(before: Situation, after: Situation) -> Bool {
  (after.olm.steps_left() is 10 | 3 | 0 and after.olm.steps_left() < before.olm.steps_left())
    or after.olm.age == 80 * 12
    or after.olm.age == 95 * 12
    or (is_water_rising(after) and not is_water_rising(before))
    or is_new_hazard(before, after)
}

pub spec fn is_water_rising(now: Situation) -> Bool {
  is_beside_spring = any at in now.cave.stream.last_items(3) {
    now.cave.is_open_between(now.olm.at, at)
  }

  now.cave.next_flood - now.cave.month <= 4
    and (now.cave.stream.has(now.olm.at) or is_beside_spring)
}

spec fn is_new_hazard(before: Situation, after: Situation) -> Bool {
  any at: Chamber {
    can_feel(after.cave, after.olm, at)
      and after.cave.threat(at) is some(threat)
      and threat.peril is :rockfall | :trout
      and not (can_feel(before.cave, before.olm, at) and before.cave.threat(at) == threat)
  }
}

// Whether this really happened in the month, and within reach of the olm's senses.
pub spec fn is_sensed(item: News, before: Situation, after: Situation) -> Bool {
  match item {
    :flood => after.cave.is_flooding
    :meal => after.olm.meals > before.olm.meals
    :uneaten_shrimp(satiety) => after.cave.has_shrimp(after.olm.at)
      and after.olm.meals <= before.olm.meals
      and is_sated(satiety, after.olm)
    :scent(scent) =>
      is_really_there(after.cave, after.olm, scent) and can_smell(after.cave, after.olm, scent.at)
    :met_mate => after.olm.mate is :following
    :passage(direction, change) =>
      exit_change(before.cave, after.cave, after.olm.at, direction) == change
    :pool(at, change) =>
      pool_change(before.cave, after.cave, at) == change and can_smell(after.cave, after.olm, at)
    :danger(danger) => is_felt(danger, after)
    :ended(fate) => after.olm.fate == fate
  }
}

spec fn is_sated(satiety: Satiety, olm: Olm) -> Bool {
  has_room = olm.energy + 75 <= 1001
  match satiety {
    :full => not has_room
    :digesting(months) => has_room and olm.age + months == olm.can_eat_at
  }
}

pub spec fn exit_change(
  before: Cave,
  after: Cave,
  at: Chamber,
  direction: Direction,
) -> PassageChange? {
  way = try grid.exit(at, direction)
  match (before.is_open_between(at, way.to), after.is_open_between(at, way.to)) {
    (true, false) => :silted
    (false, true) => if before.passages[way.wall] is :silt { :scoured } else { :dissolved }
    else => none
  }
}

spec fn pool_change(before: Cave, after: Cave, at: Chamber) -> PoolChange? {
  if after.is_muddied(at) { return :muddied }
  if before.mud[at] == after.month { :settled } else { none }
}

pub spec fn is_felt(danger: Danger, now: Situation) -> Bool {
  match danger {
    :hazard(peril, at) => can_feel(now.cave, now.olm, at)
      and now.cave.threat(at) is some(threat)
      and threat.peril == peril
    :rising_water => is_water_rising(now)
    :swept_away => now.cave.is_flooding and now.cave.stream.has(now.olm.at)
    :hunger(steps) => steps == now.olm.steps_left()
    :age(years) => years * 12 == now.olm.age
  }
}
