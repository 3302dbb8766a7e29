import ../fixtures { each_month_of_cave }

// Whether an olm that starts to swim now can reach a chamber with no threat before one strikes.
fn can_escape(cave: Cave, from: Chamber, steps_left: Int) -> Bool {
  if cave.strike(from) is not none { return false }
  if cave.threat(from) is none { return true }
  if steps_left == 0 { return false }
  if cave.month == lifespan { return true }
  var next = copy cave
  next.pass_month()
  cave.open_exits(from).any(way => can_escape(next, way.to, steps_left - 1))
}

test "every threat gives four months of warning, and can be escaped" {
  var perils = Set<Peril>()
  each_month_of_cave(
    u64(each(0..12)),
    (before, after) => for at in 0..chamber_count {
      threat = after.threat(at) else continue
      if before.threat(at) is not none { continue }
      perils.add(threat.peril)
      expect threat.due == after.month + 4
      expect can_escape(after, at, steps_left: 3)
    },
  )

  expect perils.size == 3
}

test "nothing threatens a pool" {
  each_month_of_cave(u64(each(0..8)), (_, cave) => {
    expect cave.pools.all(pool => cave.threat(pool) is none and cave.strike(pool) is none)
  })
}

test "a flood washes out the last three chambers, and carries the rest to where no trout is" {
  each_month_of_cave(u64(each(0..8)), (_, cave) => if cave.is_flooding {
    for index, at in cave.stream {
      if index >= cave.stream.size - 3 {
        expect cave.strike(at) == :washout and cave.threat(at) is none
      } else {
        expect cave.strike(at) is none
          and cave.threat(at) is none
          and cave.downstream(at) == cave.stream[index + 3]
      }
    }
  })
}
