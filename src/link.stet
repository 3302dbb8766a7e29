// Whether a muddy pool is open to the stream, as far as a blind olm can work that out.
part proofs/link

import ./calendar { Month }
import ./cave { Cave, settling_months }
import ./grid { Chamber, chamber_count }
import ./memory { Memory, is_right_when_sure }

pub type Link = open | cut_off | unsure

// The olm has to be in `pool`, so that it knows the mud there.
pub fn to_stream(memory: Memory, pool: Chamber, month: Month) -> Link {
  // A flood muddies just the pools that are open to the stream.
  if memory.last_flood == month {
    return if memory.mud[pool] == month + settling_months { :open } else { :cut_off }
  }

  surely_joined = joined(memory, pool, month, if_unsure: false)
  if surely_joined.any(at => is_known_stream(memory, at)) { return :open }

  maybe_joined = joined(memory, pool, month, if_unsure: true)
  if may_hold_stream(memory, maybe_joined) { :unsure } else { :cut_off }
}

// Whatever the olm is sure of is true of the real cave.
pub proof fn is_never_wrong(memory: Memory, cave: Cave, pool: Chamber) {
  require memory.is_true_to(cave) and cave.has_one_stream() and cave.has_fresh_mud_where_flooded()
  require cave.pools.has(pool) and memory.mud[pool] == cave.mud[pool]

  claim if to_stream(memory, pool, cave.month) returns answer and answer != :unsure {
    (answer == :open) == cave.is_joined_to_stream(pool)
  }

  open_is_true(memory, cave, pool)
  cut_off_is_true(memory, cave, pool)
}

spec fn leads(memory: Memory, from: Chamber, to: Chamber, month: Month, if_unsure: Bool) -> Bool {
  grid.wall_between(from, to) is some(wall) and (memory.is_open(wall, month) else if_unsure)
}

// The chambers that open passages join to `from`. `if_unsure` is whether a wall in doubt is open.
fn joined(memory: Memory, from: Chamber, month: Month, if_unsure: Bool) -> List<Chamber> {
  claim 1 <= result.size <= chamber_count and result[0] == from
  claim every index in 1..result.size {
    any earlier in 0..index {
      leads(memory, result[earlier], result[index], month, if_unsure)
    }
  }

  claim every at in result {
    every to: Chamber {
      if leads(memory, at, to, month, if_unsure) { result.has(to) }
    }
  }

  var found: List<Chamber> = [from], done = 0
  while done < found.size {
    // Each chamber that's found was reached from an earlier one.
    invariant every index in 1..found.size {
      any earlier in 0..index {
        leads(memory, found[earlier], found[index], month, if_unsure)
      }
    }

    // The chambers that are done lead nowhere new.
    invariant every index in 0..done {
      every to: Chamber {
        if leads(memory, found[index], to, month, if_unsure) { found.has(to) }
      }
    }

    spec before = found
    ways = grid.exits(found[done])
    for index, way in ways {
      invariant every tried in ways[..index] {
        if leads(memory, before[done], tried.to, month, if_unsure) { found.has(tried.to) }
      }

      if memory.is_open(way.wall, month) else if_unsure { found.push_unique(way.to) }
    }

    done += 1
  }

  proof pigeonhole_in_range(found, at => Int(at), 0, chamber_count)
  found
}

spec fn has_stream_wall(memory: Memory, at: Chamber) -> Bool {
  any to: Chamber {
    grid.wall_between(at, to) is some(wall) and memory.passages[wall] is some(:stream)
  }
}

fn is_known_stream(memory: Memory, at: Chamber) -> Bool {
  claim result == has_stream_wall(memory, at)

  grid.exits(at).any(way => memory.passages[way.wall] is some(:stream))
}

// The stream never closes, so it's either all inside a sealed part of the cave, or all outside.
fn may_hold_stream(memory: Memory, sealed: [Chamber]) -> Bool {
  for at in 0..chamber_count {
    if is_known_stream(memory, at) { return sealed.has(at) }
  }

  // The olm has never felt the stream. It would have, in any of the stream's chambers that it
  // knows, so the stream can only be hiding in a chamber that it doesn't know.
  sealed.any(at => not memory.is_known[at])
}
