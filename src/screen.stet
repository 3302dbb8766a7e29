// Lays out the playing screen: energy, the map, the ways out, the journal and the keys.
part proofs/screen

import extra/tui { Frame, Run }
import ./app { App }
import ./calendar { year }
import ./grid { Chamber, Direction }
import ./journal
import ./life { Life }
import ./map { Scene }
import ./memory { FeltThreat, Memory }
import ./news { Event }
import ./olm { Fate, full_steps }
import ./palette { Ink }
import ./status
import ./words

pub const width = 80
pub const min_height = 24

pub table event_key(event: Event) -> Char {
  :flood   => 'f'
  :shrimp  => 's'
  :scent   => 'n'
  :passage => 'p'
  :meal    => 'e'
  :pool    => 'o'
}

table event_title(event: Event) -> Str {
  :flood   => "flood"
  :shrimp  => "shrimp"
  :scent   => "new scent"
  :passage => "passage"
  :meal    => "meal"
  :pool    => "pool"
}

// The screen's parts, from top to bottom.
data Page {
  header: List<Run>,
  scene: Scene,
  captions: [List<Run>; 2],
  journal: List<List<Run>>,
  footer: [List<Run>; 2],
}

// A taller screen shows more of the journal.
pub fn draw(state: App, height: Int) -> Frame {
  require height >= min_height

  lay_out(page_of(state, journal_height(height)), height)
}

fn journal_height(height: Int) -> Int { height - map.height - 5 }

fn page_of(state: App, journal_rows: Int) -> Page {
  life = state.shown_life()
  scene = scene_of(life, state.faces_left)
  lines = if words.complaint(state.outcome, life.threat() is not none) is some(text) {
    journal.last_rows(life, state.waits, state.fresh_after, journal_rows - 1)
      + [[Ink.silt.run(text)]]
  } else {
    journal.last_rows(life, state.waits, state.fresh_after, journal_rows)
  }

  (captions, footer) = if life.now.olm.fate is some(fate) {
    keys = key_row([("r", "this cave again"), ("c", "next cave"), ("q", "quit")])
    (
      [epitaph(life, fate), faint_row(words.whole_cave)],
      [faint_row(words.par(state.scouted)), keys],
    )
  } else {
    waits: List<(Str, Str)> = if life.threat() is none {
      [("space", "wait"), ("m y d", "wait a month/year/decade at most")]
    } else {
      [("w", "stay a month anyway")]
    }

    keys = key_row([("←↑↓→", "step")] + waits + [("?", "help"), ("q", "quit")])
    (
      [ways_out(scene), status.line(state, life, scene.mud_left(scene.olm_at))],
      [choices(state.chosen), keys],
    )
  }

  Page { header: header(life, state.cave_number), scene, captions, journal: lines, footer }
}

fn faint_row(text: Str) -> List<Run> { [Ink.faint.run(text)] }

fn lay_out(page: Page, height: Int) -> Frame {
  var frame = palette.blank_frame(width, height)
  frame.put_row(0, 0, page.header)
  frame.put_frame(0, 1, map.draw(page.scene))
  put_rows(edit frame, 1 + map.height, page.captions)
  put_rows(edit frame, 3 + map.height, page.journal.last_items(journal_height(height)))
  put_rows(edit frame, height - 2, page.footer)
  frame
}

// The olm is blind: while it lives, no difference that it can't know of changes a cell of the
// screen.
pub proof fn shows_only_what_is_known(a: App, b: App, height: Int) {
  require height >= min_height
  require not a.shown_life().is_over() and knows_the_same(a.shown_life(), b.shown_life())
  require has_same_controls(a, b)

  claim if draw(a, height) returns one and draw(b, height) returns other { identical(one, other) }

  same_page(a, b, journal_height(height))
}

spec fn has_same_controls(a: App, b: App) -> Bool {
  a.cave_number == b.cave_number
    and a.chosen == b.chosen
    and a.waits == b.waits
    and a.outcome == b.outcome
    and a.fresh_after == b.fresh_after
    and a.faces_left == b.faces_left
    and (a.lapse is none) == (b.lapse is none)
}

// All that a living olm's screen may depend on. Where the mate is wandering isn't among it.
spec fn knows_the_same(a: Life, b: Life) -> Bool {
  (one, other) = (a.now.olm, b.now.olm)
  is_same_body = one.at == other.at
    and one.age == other.age
    and one.energy == other.energy
    and one.has_appetite() == other.has_appetite()
    and one.fate == other.fate
    and (one.mate is :following) == (other.mate is :following)
  is_same_body
    and a.now.memory == b.now.memory
    and a.journal == b.journal
    and a.now.cave.is_flooding == b.now.cave.is_flooding
    and felt_flood(a) == felt_flood(b)
}

// An olm in the stream can tell when a flood will come, once that's four months off.
spec fn felt_flood(life: Life) -> Int? {
  due = life.now.cave.next_flood
  if life.now.cave.stream.has(life.now.olm.at) and due <= life.age() + 4 { due } else { none }
}

// While the olm lives, a way that its map takes to be open really is.
pub proof fn open_ways_are_open(life: Life, faces_left: Bool, at: Chamber, direction: Direction) {
  require not life.is_over()

  claim if scene_of(life, faces_left).passage(at, direction) returns some(shown)
      and shown.is_open() {
    grid.exit(at, direction) is some(way) and life.now.cave.passages[way.wall].is_open()
  }

  // The map takes a way to be open only where the olm is sure that it is.
  memory.is_right_when_sure(life.now.memory, life.now.cave)
}

fn put_rows(edit frame: Frame, top: Int, lines: [List<Run>]) {
  for row, line in lines { frame.put_row(0, top + row, line) }
}

fn scene_of(life: Life, faces_left: Bool) -> Scene {
  now = life.now
  Scene {
    memory: if life.is_over() { Memory.of_everything(now.cave, now.olm) } else { now.memory },
    month: life.age(),
    olm_at: now.olm.at,
    faces_left,
    has_mate: now.olm.mate is :following,
    is_flooding: now.cave.is_flooding,
  }
}

fn header(life: Life, cave_number: Int) -> List<Run> {
  steps = life.now.olm.steps_left()
  [
    Ink.plain.run("Age {life.age() / year}y {life.age() % year}m".pad_end(13)),
    (if steps <= 10 { Ink.danger } else { Ink.olm }).run("●".repeat(steps)),
    Ink.unknown.run("·".repeat(full_steps - steps)),
    Ink.plain.run(" {steps.with_noun("step", "steps")} left".pad_end(16)),
    Ink.faint.run("Cave {cave_number}".pad_start(10)),
  ]
}

fn ways_out(scene: Scene) -> List<Run> {
  Direction.all.map(direction => {
    passage = scene.passage(scene.olm_at, direction) else panic("the olm feels its own walls")
    ink: Ink = match passage {
      :rock => :faint
      :crack(_) => :crack
      :silt => :silt
      :open(_) | :stream => :key
    }

    ink.run("{words.arrow(direction)} {words.passage(passage, scene.month).pad_end(18)}")
  })
}

fn choices(chosen: [Event]) -> List<Run> {
  [Ink.plain.run("Wait for:")] + Event.all.flat_map(event => {
    (ink, mark) = if chosen.has(event) { (Ink.plain, "x") } else { (Ink.faint, " ") }
    [Ink.key.run(" {event_key(event)}"), ink.run("[{mark}] {event_title(event)}")]
  })
}

fn key_row(keys: [(Str, Str)]) -> List<Run> {
  keys.flat_map(((key, action)) => [Ink.key.run(key), Ink.faint.run(" {action}  ")])
}

fn epitaph(life: Life, fate: Fate) -> List<Run> {
  [journal.news_ink(:ended(fate)).run(words.epitaph(life.now.olm, fate))]
}
