import ./cave { Cave, Threat }
import ./grid
import ./screen

// Returns the cave with everything changed that's beyond an olm's senses at this place.
fn with_distance_changed(take cave: Cave, at: grid.Chamber) -> Cave {
  smelled = cave.within(3, at, :open_passages)
  near_walls = smelled.flat_map(near => grid.exits(near).map(way => way.wall))
  far = List
    .filled_by(grid.chamber_count, index => grid.Chamber(index))
    .filter(other => not smelled.has(other))
  for wall in 0..grid.wall_count {
    if not near_walls.has(wall) { cave.passages[wall] = :silt }
  }

  for chamber in far {
    cave.hazards[chamber] = Threat { peril: :rockfall, due: 4, ends: 5 }
  }

  cave.pools = cave.pools.filter(pool => smelled.has(pool)) + [far[0]]
  for edit colony in cave.colonies {
    if not smelled.has(colony) { colony = far[1] }
  }

  cave.next_flood += 1
  cave
}

test "the screen gives away nothing that the olm can't sense" {
  state = App.new(1)
  cave = Cave.new(u64(each(0..4)))
  at = each(0, 16, 27, 38, 54)
  body = Olm.new(at, mate_at: 5)
  shown = screen.draw(App { ..state, life: Life.new(cave, body) }, 24)
  changed = screen.draw(App { ..state, life: Life.new(with_distance_changed(cave, at), body) }, 24)
  expect shown.runs() == changed.runs()
}
