import ./app { App }
import ./cave { Cave, Threat }
import ./fixtures { dig, each_month_of_life, memory_of, never_due, solid_cave }
import ./memory { FeltThreat }
import ./reading { cells, chamber_rows, way_down }
import ./view { play }

// The scene of an olm that has just hatched in the top left chamber.
fn corner_scene(cave: Cave, mate_at: Chamber = 32) -> Scene {
  Scene { memory: memory_of(cave, [0], mate_at), month: 0, olm_at: 0 }
}

// Returns the first four columns of the first two rows of chambers.
fn top_left(scene: Scene) -> List<Text> {
  cells(draw(scene).text(), 0, 0, 30, 7).map(row => "{row.trim_end()}")
}

fn sample_cave() -> Cave {
  var cave = Cave { ..solid_cave(), pools: [2] }
  dig(edit cave, 0, :right, :open(never_due))
  dig(edit cave, 0, :down, :crack(13 * year))
  dig(edit cave, 1, :right, :open(2 * year + 1))
  dig(edit cave, 1, :down, :silt)
  dig(edit cave, 2, :right, :open(never_due))
  cave.hazards[1] = Threat { peril: :rockfall, due: 4, ends: 5 }
  cave
}

test "the map shows what's felt and smelled, and leaves the rest dark" {
  expect top_left(corner_scene(sample_cave(), mate_at: 3)) == [
    "████████████████",
    "██~~~\{@▀▀!▼▼▼!    ·    ~~~\{&",
    "██▖   ▗▄▄▖   ▗.3╰───╯",
    "██▒▒13▒██:::::██",
    "    ·      ·      ·      ·",
    "",
    "",
  ]
}

test "remembered cracks and silt go on growing" {
  scene = Scene { ..corner_scene(sample_cave()), month: 13 * year }
  expect scene.wall(0, :down) == :opened and scene.wall(1, :right) == :known(:silt)
  expect top_left(scene)[2..4] == ["██▖   ▗▄▄▖   ▗::╰───╯", "██▌   ▐██:::::██"]
}

test "silt is still drawn as silt after a flood that may have scoured it" {
  var scene = Scene { ..corner_scene(sample_cave()), month: 13 * year }
  before = top_left(scene)
  scene.memory.last_flood = 12 * year
  expect scene.wall(1, :down) == :maybe_scoured and scene.wall(1, :right) == :maybe_scoured
  expect top_left(scene) == before
}

test "a way that's drawn as open really is, and only a crack that opened six years ago is in doubt" {
  var seen = Set<Text>()
  for seed in 0..12 {
    each_month_of_life(u64(seed), (_, life) => {
      if life.age() % 7 != 0 { return }
      now = life.now
      shown = draw(Scene { memory: now.memory, month: life.age(), olm_at: now.olm.at }).text()
      for at in 0..chamber_count {
        (x, y) = corner_of(at)
        for way in grid.exits(at).filter(way => way.to > at) {
          felt = now.memory.passages[way.wall] else continue
          shape = if way.direction is :down {
            cells(shown, x + 2, y + 3, 5, 1).join("")
          } else {
            cells(shown, x + 7, y + 1, 2, 2).join("")
          }

          is_in_doubt = shape == ". ? ." or shape == "  .?"
          looks_open = not is_in_doubt and ["▌", "▀", "."].any(part => shape.contains(part))
          if looks_open { expect now.cave.passages[way.wall].is_open() }
          expect is_in_doubt == (felt is :crack(opens) and life.age() >= opens + 72)
          if felt is :crack(opens) and opens <= life.age() < opens + 72 {
            expect shape == "▌   ▐" or shape == "▀▀▄▄"
          }

          if is_in_doubt { seen.add("{shape} {now.cave.passages[way.wall].is_open()}") }
        }
      }
    })
  }

  expect seen.size == 4
}

test "in cave 131, a crack that opened unfelt is drawn as open for six years, and then in doubt" {
  var state = App.new(131)
  hatched_at = state.life.now.olm.at
  sure = play(edit state, "_l_yyyyyymmmmmmm")
  expect sure.starts_with("Age 10y 4m ") and way_down(sure, hatched_at) == "▌   ▐"
  expect way_down(play(edit state, "m"), hatched_at) == ". ? ."
  expect state.life.now.cave.open_exits(hatched_at).any(way => way.direction is :down)
}

test "in cave 131, a crack that has opened and silted up is in doubt until it's felt again" {
  var state = App.new(131)
  hatched_at = state.life.now.olm.at
  unsure = play(edit state, "_l__l")
  expect unsure.starts_with("Age 12y 5m ") and way_down(unsure, hatched_at) == ". ? ."
  expect not state.life.now.cave.open_exits(hatched_at).any(way => way.direction is :down)
  expect way_down(play(edit state, "hhhhhh"), hatched_at) == ":::::"
}

test "a muddy pool has a shape of its own, whose years are rounded up and count down to clear" {
  var cave = sample_cave()
  cave.mud[2] = 84
  (month, shape) = each((0, "╰░7░╯"), (11, "╰░7░╯"), (12, "╰░6░╯"), (83, "╰░1░╯"), (84, "╰───╯"))
  expect top_left(Scene { ..corner_scene(cave), month })[2].ends_with(shape)
}

test "in cave 28, the map shows the muddied pool that the olm smells, and not the other" {
  var state = App.new(28)
  shown = play(edit state, "lkfnpo_")
  expect shown.starts_with("Age 21y 7m") and shown.contains("30 steps left")
  expect shown.contains("The flood muddies the pool above and to the right.")
  expect shown.contains("╰░7░╯") and shown.count("╰") == 1 and not shown.contains("safe")
  expect state.life.now.cave.mud.count(mud => mud == state.life.age() + 84) == 2
}

test "a mate that follows swims below the olm" {
  scene = Scene { ..corner_scene(solid_cave()), has_mate: true, faces_left: true }

  expect top_left(scene)[1..3] == ["██@\}~~~██  ·      ·      ·", "██&\}~~~██"]
}

test "nothing in a muddy pool hides its mud" {
  (colony, upper, lower) = each((10, "~~~\{@", "╰░4░╯"), (0, "§~~\{@", "╰§4░╯"))
  var cave = Cave { ..solid_cave(), pools: [0], colonies: [colony; 4] }
  cave.mud[0] = 40
  alone = corner_scene(cave)
  expect top_left(alone)[1..3] == ["██~~~\{@██  ·      ·      ·", "██{lower}██"]
  expect top_left(Scene { ..alone, has_mate: true })[1..3]
    == ["██{upper}██  ·      ·      ·", "██╰&4░╯██"]
}

test "under a threat, the mate and a colony are both marks on the olm's tail" {
  var cave = Cave { ..solid_cave(), colonies: [0; 4] }
  cave.hazards[0] = Threat { peril: :trout, due: 4, ends: 16 }
  hunted = Scene { ..corner_scene(cave), has_mate: true, faces_left: true }
  expect cells(draw(hunted).text(), 2, 1, 5, 2) == ["@\}~§&", "!<><!"]
}

test "a chamber shows just what's known to be in it, in every mix" {
  // Nothing ever threatens a pool, so a chamber has one of these at most.
  (peril, mud, has_pool, marks): (Peril?, Int?, Bool, List<Str>) = each(
    (none, none, false, []),
    (none, none, true, ["╰", "─╯"]),
    (none, 40, true, ["╰", "4░╯"]),
    (:rockfall, none, false, ["!▼▼▼!"]),
    (:trout, none, false, ["!<><!"]),
    (:washout, none, false, ["!≈≈≈!"]),
  )

  for mix in 0..32 {
    [has_olm, has_mate, has_colony, faces_left, is_felt] = [1, 2, 4, 8, 16].map(
      bit => (mix & bit) != 0
    ) else {
      panic("there are five")
    }

    var memory = if is_felt { memory_of(solid_cave(), [0]) } else { Memory {} }

    memory.mud[0] = mud
    if has_pool { memory.scents.push(Scent { source: :pool, at: 0 }) }
    if has_colony { memory.scents.push(Scent { source: :colony, at: 0 }) }
    if has_mate and not has_olm { memory.scents.push(Scent { source: :mate, at: 0 }) }
    if peril is some(coming) {
      memory.threats.push(FeltThreat { at: 0, threat: Threat { peril: coming, due: 4, ends: 5 } })
    }

    olm_at = if has_olm { 0 } else { 54 }
    shown =
      draw(Scene { memory, month: 0, olm_at, faces_left, has_mate: has_mate and has_olm }).text()
    inside = cells(shown, 2, 1, 5, 2).join("")
    expect inside.contains(if faces_left { "@\}~" } else { "~\{@" }) == has_olm
    expect inside.count("&") == (if has_mate { 1 } else { 0 })
    expect inside.count("§") == (if has_colony { 1 } else { 0 })
    expect marks.all(mark => inside.contains(mark))
    expect inside.contains("╰") == has_pool and inside.contains("!") == (peril is not none)
  }
}

test "in cave 509, a washout's mark doesn't hide the mate" {
  var state = App.new(509)
  shown = play(edit state, "___wl_l_h___l__")
  expect shown.starts_with("Age 20y 5m ")
    and chamber_rows(shown, state.life.now.olm.at) == ["&~~\{@", "!≈≈≈!"]
}

test "in cave 1921, the olm's muddy pool shows its colony" {
  var state = App.new(1921)
  shown = play(edit state, "lnklk__p_lk")
  expect shown.starts_with("Age 17y 5m ")
    and chamber_rows(shown, state.life.now.olm.at) == ["~~~\{@", "╰§7░╯"]
}
