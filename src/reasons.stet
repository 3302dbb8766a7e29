// What should end a wait, in terms of the cave itself. Only claims use this: they hold news.stet to
// it. So it repeats the numbers in NOTES.md, and mustn't share the code that it checks.
import ./grid { Chamber }
import ./memory { Scent, can_feel, can_smell, is_really_there }
import ./news { Event, Situation }

// `before` and `after` are one month of lying still apart.
pub spec fn should_end_wait(before: Situation, after: Situation, chosen: [Event]) -> Bool {
  opaque

  after.olm.fate is not none
    or after.cave.threat(after.olm.at) is not none
    or is_new_danger(before, after)
    or any event in chosen { has_happened(event, before, after) }
}

pub spec fn has_happened(event: Event, before: Situation, after: Situation) -> Bool {
  at = after.olm.at
  match event {
    :flood => after.cave.is_flooding
    :shrimp => after.cave.has_shrimp(at) and before.olm.can_eat_next_month()
    :scent => is_new_scent(before, after)
      or (after.olm.mate is :following and before.olm.mate is not :following)
    :passage => any to: Chamber {
      before.cave.is_open_between(at, to) != after.cave.is_open_between(at, to)
    }
  }
}

spec fn is_new_scent(before: Situation, after: Situation) -> Bool {
  any scent: Scent {
    is_really_there(after.cave, after.olm, scent)
      and can_smell(after.cave, after.olm, scent.at)
      and not before.memory.scents.has(scent)
  }
}

pub spec fn is_new_danger(before: Situation, after: Situation) -> Bool {
  after.olm.at != before.olm.at or is_new_warning(before, after)
}

pub spec fn is_new_warning(before: Situation, after: Situation) -> Bool {
  (after.olm.steps_left() is 10 | 3 | 0 and after.olm.steps_left() < before.olm.steps_left())
    or after.olm.age == 80 * 12
    or after.olm.age == 95 * 12
    or (is_water_rising(after) and not is_water_rising(before))
    or is_new_hazard(before, after)
}

pub spec fn is_water_rising(now: Situation) -> Bool {
  is_beside_spring = any at in now.cave.stream.last_items(3) {
    now.cave.is_open_between(now.olm.at, at)
  }

  now.cave.next_flood - now.cave.month <= 4
    and (now.cave.stream.has(now.olm.at) or is_beside_spring)
}

spec fn is_new_hazard(before: Situation, after: Situation) -> Bool {
  any at: Chamber {
    can_feel(after.cave, after.olm, at)
      and after.cave.threat(at) is some(threat)
      and threat.peril is :rockfall | :trout
      and not (can_feel(before.cave, before.olm, at) and before.cave.threat(at) == threat)
  }
}
