// Whether a muddy pool is open to the stream, as far as a blind olm can work that out.
import ./calendar { Month }
import ./cave { settling_months }
import ./grid { Chamber, chamber_count }
import ./memory { Memory }

pub type Link = open | cut_off | unsure

// The olm has to be in `pool`, so that it knows the mud there.
pub fn to_stream(memory: Memory, pool: Chamber, month: Month) -> Link {
  // A flood muddies just the pools that are open to the stream.
  if memory.last_flood == month {
    return if memory.mud[pool] == month + settling_months { :open } else { :cut_off }
  }

  surely_joined = joined(memory, pool, month, if_unsure: false)
  if surely_joined.any(at => is_known_stream(memory, at)) { return :open }

  maybe_joined = joined(memory, pool, month, if_unsure: true)
  if may_hold_stream(memory, maybe_joined) { :unsure } else { :cut_off }
}

// The chambers that open passages join to `from`. `if_unsure` is whether a wall in doubt is open.
fn joined(memory: Memory, from: Chamber, month: Month, if_unsure: Bool) -> List<Chamber> {
  var found: List<Chamber> = [from], done = 0
  while done < found.size {
    for way in grid.exits(found[done]) {
      if memory.is_open(way.wall, month) else if_unsure { found.push_unique(way.to) }
    }

    done += 1
  }

  found
}

fn is_known_stream(memory: Memory, at: Chamber) -> Bool {
  grid.exits(at).any(way => memory.passages[way.wall] is some(:stream))
}

// The stream never closes, so it's either all inside a sealed part of the cave, or all outside.
fn may_hold_stream(memory: Memory, sealed: [Chamber]) -> Bool {
  for at in 0..chamber_count {
    if is_known_stream(memory, at) { return sealed.has(at) }
  }

  sealed.any(at => not memory.is_known[at])
}
