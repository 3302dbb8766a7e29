import ./cave { Passage }
import ./fixtures {
  dig, each_month_of_life, joined_to_stream, memory_of, never_due, shaft, winding_cave,
}
import ./olm { Olm }

test "it can't tell by a passage that it has never felt" {
  cave = shaft(deep: each(Passage.open(never_due), :silt, :rock))
  expect to_stream(memory_of(cave, [each(44, 9), 9]), 9, 0) == :unsure
}

test "a passage that it remembers opens and closes on time" {
  closing = memory_of(shaft(deep: :open(10)), [53, 20, 9])
  expect to_stream(closing, 9, 9) == :open and to_stream(closing, 9, 10) == :cut_off
  opening = memory_of(shaft(deep: :crack(10)), [53, 20, 9])
  expect to_stream(opening, 9, 9) == :cut_off and to_stream(opening, 9, 10) == :open
}

test "a flood settles it for that month, and leaves silt that's out of reach in doubt" {
  var memory = memory_of(shaft(deep: :silt), [53, 20, 9])
  expect to_stream(memory, 9, 4) == :cut_off

  is_scoured = each(true, false)
  var flooded = shaft(deep: if is_scoured { :open(never_due) } else { :silt })
  if is_scoured { flooded.mud[9] = 5 + 84 }
  memory.sense(Cave { ..flooded, month: 5, is_flooding: true }, Olm.new(9, mate_at: 1))
  expect to_stream(memory, 9, 5) == if is_scoured { Link.open } else { Link.cut_off }
  expect to_stream(memory, 9, 6) == :unsure
}

test "a chamber that it has never felt can't hide the stream, once it has felt that elsewhere" {
  // The pool leads to 20 and 21. The olm feels every wall of 21 and 10 but the one between them.
  var cave = shaft(deep: :rock)
  dig(edit cave, 20, :down, :rock)
  dig(edit cave, 20, :right, :open(never_due))
  expect to_stream(memory_of(cave, [32, 9]), 9, 0) == :unsure
  expect to_stream(memory_of(cave, [44, 32, 9]), 9, 0) == :cut_off
}

test "the way to the stream may be however many passages" {
  var cave = Cave { ..winding_cave(), stream: [53, 54] }
  chambers = List.filled_by(chamber_count, at => Chamber(at))
  dig(edit cave, 53, :right, :stream)
  expect to_stream(memory_of(cave, chambers.reversed()), 0, 0) == :open
}

test "an olm that has just felt the whole cave is always sure, and right" {
  each_month_of_life(
    u64(each(0..6)),
    (_, life) => for pool in life.now.cave.pools {
      truth: Link = if joined_to_stream(life.now.cave).has(pool) { :open } else { :cut_off }
      expect to_stream(Memory.of_everything(life.now.cave, life.now.olm), pool, life.age()) == truth
    },
  )
}
