import ./cave { Cave, Threat }
import ./fixtures { dig, never_due, solid_cave }
import ./olm { Olm }

fn scene_in(cave: Cave, olm: Olm) -> Scene {
  var memory = Memory {}
  memory.sense(cave, olm)
  Scene { memory, month: cave.month, olm_at: olm.at }
}

// Returns the first four columns of the first two rows of chambers.
fn top_left(scene: Scene) -> List<Text> {
  draw(scene).text().lines().first_items(7).map(line => {
    line.char_list().first_items(30).map(char => "{char}").join("").trim_end()
  })
}

fn sample_cave() -> Cave {
  var cave = Cave { ..solid_cave(), pools: [2] }
  dig(edit cave, 0, :right, :open(never_due))
  dig(edit cave, 0, :down, :crack(13 * year))
  dig(edit cave, 1, :right, :open(2 * year + 1))
  dig(edit cave, 1, :down, :silt)
  dig(edit cave, 2, :right, :open(never_due))
  cave.hazards[1] = Threat { peril: :rockfall, due: 4, ends: 5 }
  cave
}

test "the map shows what's felt and smelled, and leaves the rest dark" {
  expect top_left(scene_in(sample_cave(), Olm.new(0, mate_at: 3))) == [
    "████████████████",
    "██~~~\{@▀▀!▼▼▼!    ·    ~~~\{&",
    "██▖   ▗▄▄▖   ▗.3╰───╯",
    "██▒▒13▒██:::::██",
    "    ·      ·      ·      ·",
    "",
    "",
  ]
}

test "remembered cracks and silt go on growing" {
  scene = Scene { ..scene_in(sample_cave(), Olm.new(0, mate_at: 32)), month: 13 * year }
  expect scene.passage(0, :down).is_open() and scene.passage(1, :right) == :silt
  expect top_left(scene)[2..4] == ["██▖   ▗▄▄▖   ▗::╰───╯", "██▌   ▐██:::::██"]
}

test "a mate that follows swims below the olm" {
  scene = Scene {
    ..scene_in(solid_cave(), Olm.new(0, mate_at: 32)),
    has_mate: true,
    faces_left: true,
  }

  expect top_left(scene)[1..3] == ["██@\}~~~██  ·      ·      ·", "██&\}~~~██"]
}

test "a muddy pool has a shape of its own, whose years are rounded up and count down to clear" {
  var cave = sample_cave()
  cave.mud[2] = 84
  (month, shape) = each((0, "╰░7░╯"), (11, "╰░7░╯"), (12, "╰░6░╯"), (83, "╰░1░╯"), (84, "╰───╯"))
  expect top_left(Scene { ..scene_in(cave, Olm.new(0, mate_at: 32)), month })[2].ends_with(shape)
}

test "nothing in a muddy pool hides its mud" {
  var cave = Cave { ..solid_cave(), pools: [0], colonies: [each(0, 10); 4] }
  cave.mud[0] = 40
  alone = scene_in(cave, Olm.new(0, mate_at: 32))
  expect top_left(alone)[1..3] == ["██~~~\{@██  ·      ·      ·", "██╰░4░╯██"]
  expect top_left(Scene { ..alone, has_mate: true })[1..3]
    == ["██~~~\{@██  ·      ·      ·", "██╰&4░╯██"]
}
