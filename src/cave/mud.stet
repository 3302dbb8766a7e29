// How floods muddy the pools, and how they settle.
part of cave

// How long a muddied pool takes to settle.
pub const settling_months = 7 * year

// Whether a flood reaches a pool here in this month.
pub spec fn Cave.is_muddied(self, at: Chamber) -> Bool {
  @is_flooding and @pools.has(at) and @is_joined_to_stream(at)
}

// Mud lies only in pools, and will settle within seven years.
spec fn Cave.has_sound_mud(self) -> Bool {
  every at: Chamber {
    if @mud[at] is some(settles) { @pools.has(at) and @month < settles <= @month + 7 * 12 }
  }
}

// The mud is fresh in just the pools that a flood has reached this month. That's how an olm in a
// pool can tell whether it's joined to the stream.
pub spec fn Cave.has_fresh_mud_where_flooded(self) -> Bool {
  opaque

  every at: Chamber { (@mud[at] == @month + 7 * 12) == @is_muddied(at) }
}

// Whether this month's mud is what comes of last month's.
pub spec fn Cave.has_mud_after(self, before: Cave) -> Bool {
  every at: Chamber { @mud[at] == @mud_from(before.mud[at], at) }
}

// A pool is muddy for just seven years from the last flood that reached it. `was` is a chamber's
// mud in the month before.
spec fn Cave.mud_from(self, was: Int?, at: Chamber) -> Int? {
  if @is_muddied(at) { return @month + 7 * 12 }
  if was == @month { none } else { was }
}

// Muddies and settles the pools, once the passages have weathered.
fn Cave.stir_mud(edit self) {
  claim identical(self, Cave { ..old self, mud: @mud })
  claim @has_mud_after(old self)

  var mud = @mud
  for at in 0..chamber_count {
    invariant every other: Chamber {
      mud[other] == if other < at { @mud_from(@mud[other], other) } else { @mud[other] }
    }

    if @is_flooding and @pools.has(at) and @is_joined_to_stream_by_search(at) {
      mud[at] = @month + settling_months
    } else if mud[at] == @month {
      mud[at] = none
    }
  }

  @mud = mud
  prove every at: Chamber { @is_muddied(at) == (old self).is_muddied(at) } by {
    same_reach(self, old self, chamber_count, at)
  }
}
