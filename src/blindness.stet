// The claims that the screen shows only what the olm knows, and doesn't mislead it about a way.
part of screen

// The olm is blind: while it lives, no difference that it can't know of changes a cell of the
// screen.
pub proof fn shows_only_what_is_known(a: App, b: App, height: Int) {
  require height >= min_height
  require not a.shown_life().is_over() and knows_the_same(a.shown_life(), b.shown_life())
  require has_same_controls(a, b)

  claim if draw(a, height) returns one and draw(b, height) returns other { identical(one, other) }

  same_page(a, b, journal_height(height))
}

spec fn has_same_controls(a: App, b: App) -> Bool {
  a.cave_number == b.cave_number
    and a.chosen == b.chosen
    and a.waits == b.waits
    and a.outcome == b.outcome
    and a.fresh_after == b.fresh_after
    and a.faces_left == b.faces_left
    and (a.lapse is none) == (b.lapse is none)
}

// All that a living olm's screen may depend on. Where the mate is wandering isn't among it.
spec fn knows_the_same(a: Life, b: Life) -> Bool {
  (one, other) = (a.now.olm, b.now.olm)
  is_same_body = one.at == other.at
    and one.age == other.age
    and one.energy == other.energy
    and one.has_appetite() == other.has_appetite()
    and one.fate == other.fate
    and (one.mate is :following) == (other.mate is :following)
  is_same_body
    and a.now.memory == b.now.memory
    and a.journal == b.journal
    and a.now.cave.is_flooding == b.now.cave.is_flooding
    and felt_flood(a) == felt_flood(b)
}

// An olm in the stream can tell when a flood will come, once that's four months off.
spec fn felt_flood(life: Life) -> Int? {
  due = life.now.cave.next_flood
  if life.now.cave.stream.has(life.now.olm.at) and due <= life.age() + 4 { due } else { none }
}

// While the olm lives, a way that its map takes to be open really is.
pub proof fn open_ways_are_open(life: Life, faces_left: Bool, at: Chamber, direction: Direction) {
  require not life.is_over()

  claim if scene_of(life, faces_left).wall(at, direction) returns shown
      and shown.is_open() == true {
    grid.exit(at, direction) is some(way) and life.now.cave.passages[way.wall].is_open()
  }

  // The map takes a way to be open only where the olm is sure that it is.
  memory.is_right_when_sure(life.now.memory, life.now.cave)
}
