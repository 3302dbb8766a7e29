import ./cave { Passage }
import ./fixtures { dig, each_month, joined_to_stream, never_due, solid_cave }
import ./olm { Olm }

// Returns a cave with a shaft from the pool at 9, through 20, 31 and 42, to the stream at 53. The
// passage from 31 to 42, which can't be felt from the pool, is this one.
fn shaft(deep: Passage) -> Cave {
  var cave = solid_cave()
  for from in 44..54 { dig(edit cave, from, :right, :stream) }
  for from in [9, 20, 42] { dig(edit cave, from, :down, :open(never_due)) }
  dig(edit cave, 31, :down, deep)
  cave
}

fn memory_of(cave: Cave, visited: [Chamber]) -> Memory {
  var memory = Memory {}
  for at in visited { memory.sense(cave, Olm.new(at, mate_at: 1)) }
  memory
}

test "it can't tell by a passage that it has never felt" {
  cave = shaft(each(Passage.open(never_due), :silt, :rock))
  expect to_stream(memory_of(cave, [each(44, 9), 9]), 9, 0) == :unsure
}

test "a passage that it remembers opens and closes on time" {
  closing = memory_of(shaft(:open(10)), [53, 20, 9])
  expect to_stream(closing, 9, 9) == :open and to_stream(closing, 9, 10) == :cut_off
  opening = memory_of(shaft(:crack(10)), [53, 20, 9])
  expect to_stream(opening, 9, 9) == :cut_off and to_stream(opening, 9, 10) == :open
}

test "a flood settles it for that month, and leaves silt that's out of reach in doubt" {
  var memory = memory_of(shaft(:silt), [53, 20, 9])
  expect to_stream(memory, 9, 4) == :cut_off

  is_scoured = each(true, false)
  var flooded = shaft(if is_scoured { :open(never_due) } else { :silt })
  if is_scoured { flooded.mud[9] = 5 + 84 }
  memory.sense(Cave { ..flooded, month: 5, is_flooding: true }, Olm.new(9, mate_at: 1))
  expect to_stream(memory, 9, 5) == if is_scoured { Link.open } else { Link.cut_off }
  expect to_stream(memory, 9, 6) == :unsure
}

test "a chamber that it has never felt can't hide the stream, once it has felt that elsewhere" {
  // The pool leads to 20 and 21. The olm feels every wall of 21 and 10 but the one between them.
  var cave = shaft(:rock)
  dig(edit cave, 20, :down, :rock)
  dig(edit cave, 20, :right, :open(never_due))
  expect to_stream(memory_of(cave, [32, 9]), 9, 0) == :unsure
  expect to_stream(memory_of(cave, [44, 32, 9]), 9, 0) == :cut_off
}

test "the way to the stream may be however many passages" {
  // One gallery winds through every chamber, from a pool at 0 to a stream at 53 and 54.
  var cave = Cave { ..solid_cave(), stream: [53, 54], pools: [0] }
  chambers = List.filled_by(chamber_count, at => Chamber(at))
  for at in chambers {
    if grid.column_of(at) < 10 { dig(edit cave, at, :right, :open(never_due)) }
  }

  for turn in [10, 11, 32, 33] { dig(edit cave, turn, :down, :open(never_due)) }
  dig(edit cave, 53, :right, :stream)
  expect to_stream(memory_of(cave, chambers.reversed()), 0, 0) == :open
}

test "an olm that has just felt the whole cave is always sure, and right" {
  each_month(
    u64(each(0..6)),
    (_, life) => for pool in life.now.cave.pools {
      truth: Link = if joined_to_stream(life.now.cave).has(pool) { :open } else { :cut_off }
      expect to_stream(Memory.of_everything(life.now.cave, life.now.olm), pool, life.age()) == truth
    },
  )
}
