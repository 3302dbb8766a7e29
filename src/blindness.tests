// The olm is blind: two lives that differ only beyond its senses have the same screen.
import random
import ./app { with_life }
import ./cave { Cave, Threat }
import ./fixtures { each_month_of_life }
import ./olm { Olm }
import ./senses

// Returns the cave with everything changed that's beyond an olm's senses at this place.
fn with_distance_changed(take cave: Cave, at: grid.Chamber) -> Cave {
  smelled = cave.within(3, at, :open_passages)
  near_walls = smelled.flat_map(near => grid.exits(near).map(way => way.wall))
  far = List
    .filled_by(grid.chamber_count, index => grid.Chamber(index))
    .filter(other => not smelled.has(other))
  for wall in 0..grid.wall_count {
    if not near_walls.has(wall) { cave.passages[wall] = :silt }
  }

  for chamber in far {
    cave.hazards[chamber] = Threat { peril: :rockfall, due: 4, ends: 5 }
  }

  cave.pools = cave.pools.filter(pool => smelled.has(pool)) + [far[0]]
  for edit colony in cave.colonies {
    if not smelled.has(colony) { colony = far[1] }
  }

  cave.next_flood += 1
  cave
}

test "the screen gives away nothing that the olm can't sense" {
  state = App.new(1)
  cave = Cave.new(u64(each(0..4)))
  at = each(0, 16, 27, 38, 54)
  body = Olm.new(at, mate_at: 5)
  shown = draw(with_life(state, Life.new(cave, body)), 24)
  changed = draw(with_life(state, Life.new(with_distance_changed(cave, at), body)), 24)
  expect shown.runs() == changed.runs()
}

// Returns the cave with all changed that this olm can't sense, even in the next chamber but one.
fn with_unsensed_changed(take cave: Cave, body: Olm) -> Cave {
  felt = senses.felt_chambers(cave, body)
  felt_walls = senses.felt_walls(cave, body)
  smelled = senses.smelled_chambers(cave, body)
  for wall in 0..grid.wall_count {
    if felt_walls.has(wall) { continue }

    // Each of these carries a scent just as it did.
    cave.passages[wall] = match cave.passages[wall] {
      :rock => :rock
      :stream => :open(cave.month + 1)
      :open(_) => :stream
      :crack(_) => :silt
      :silt => :crack(cave.month + 1)
    }
  }

  for pool in cave.pools {
    if smelled.has(pool) { continue }
    cave.mud[pool] = if cave.mud[pool] is none { cave.month + 30 } else { none }
  }

  cave.pools.retain(pool => smelled.has(pool))
  for at in 0..grid.chamber_count {
    if felt.has(at) { continue }
    rockfall = Threat { peril: :rockfall, due: cave.month + 2, ends: cave.month + 3 }
    cave.hazards[at] = if cave.hazards[at] is none { rockfall } else { none }
    if smelled.has(at) { continue }
    for edit colony in cave.colonies {
      if not smelled.has(colony) { colony = at }
    }
  }

  if cave.next_flood > cave.month + 4 or not felt.any(at => cave.stream.has(at)) {
    cave.next_flood += 30
  }

  cave.seed +%= 1
  cave
}

test "at any age, and in a flood, the screen ignores what the olm can't sense" {
  state = App.new(1)
  var oldest_in_flood = 0
  for seed in 0..8 {
    each_month_of_life(u64(seed), (life, _) => {
      (cave, body) = (life.now.cave, life.now.olm)
      if cave.is_flooding { oldest_in_flood = max(oldest_in_flood, life.age()) }
      if not (cave.is_flooding or life.threat() is not none or life.age() % 25 == 0) { return }
      twin = Life.new(with_unsensed_changed(cave, body), body)
      expect draw(with_life(state, Life.new(cave, body)), 24).runs()
        == draw(with_life(state, twin), 24).runs()
    })
  }

  expect oldest_in_flood > 60 * 12
}

// Returns a life in a cave that's cut in two by a column of rock. The olm's side depends only on
// `seed`. The mate is on the other, and so are a pool and two colonies.
fn split_life(seed: u64, far_seed: u64) -> Life {
  var cave = Cave.new(seed), rng = random.new(far_seed)
  far_passages = Cave.new(far_seed).passages
  for at in 0..grid.chamber_count {
    for way in grid.exits(at) {
      if grid.column_of(at) == 6 or grid.column_of(way.to) == 6 {
        cave.passages[way.wall] = :rock
      } else if grid.column_of(at) > 6 {
        cave.passages[way.wall] = far_passages[way.wall]
      }
    }
  }

  far = List.filled_by(4, _ => grid.chamber_at(rng.between(7, 10), rng.below(grid.rows)))
  cave.stream.retain(at => grid.column_of(at) < 6)
  cave.pools[1] = far[0]
  cave.colonies[2] = far[1]
  cave.colonies[3] = far[2]
  Life.new(cave, Olm.new(grid.chamber_at(5, 1), mate_at: far[3]))
}

test "two lives that differ only behind rock look the same from hatching until they end" {
  start = App.new(1)
  var oldest = 0
  for seed in 0..4 {
    var rng = random.new(seed)
    var twins = [100, 200].map(far => with_life(start, split_life(u64(seed), u64(far + seed))))
    while not twins[0].shown_life().is_over() {
      expect draw(twins[0], 30).runs() == draw(twins[1], 30).runs()
      move = rng.below(16)
      for edit state in twins {
        match move {
          0..=7 if state.lapse is not none => state.advance_lapse()
          _ if state.lapse is not none => state.end_lapse()
          0..=3 => state.step(Direction.all[move])
          4..=9 => state.toggle(Event.all[move - 4])
          10 if state.life.threat() is not none => state.stay()
          else => state.wait()
        }
      }
    }

    // The end shows the whole cave.
    expect draw(twins[0], 30).runs() != draw(twins[1], 30).runs()
    oldest = max(oldest, twins[0].life.age())
  }

  expect oldest > 60 * 12
}
