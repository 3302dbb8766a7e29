// Lays out the playing screen: energy, the map, the ways out, the journal and the keys.
part blindness, proofs/blindness

import extra/tui { Frame, Run }
import ./app { App }
import ./calendar { year }
import ./grid { Chamber, Direction }
import ./journal
import ./life { Life }
import ./map { Scene }
import ./memory { FeltThreat, Memory }
import ./news { Event }
import ./olm { Fate, full_steps }
import ./palette { Ink }
import ./status
import ./words

pub const width = 80
pub const min_height = 24

pub table event_key(event: Event) -> Char {
  :flood   => 'f'
  :shrimp  => 's'
  :scent   => 'n'
  :passage => 'p'
  :meal    => 'e'
  :pool    => 'o'
}

table event_title(event: Event) -> Str {
  :flood   => "flood"
  :shrimp  => "shrimp"
  :scent   => "new scent"
  :passage => "passage"
  :meal    => "meal"
  :pool    => "pool"
}

// The screen's parts, from top to bottom.
data Page {
  header: List<Run>,
  scene: Scene,
  captions: [List<Run>; 2],
  journal: List<List<Run>>,
  footer: [List<Run>; 2],
}

// A taller screen shows more of the journal.
pub fn draw(state: App, height: Int) -> Frame {
  require height >= min_height

  lay_out(page_of(state, journal_height(height)), height)
}

fn journal_height(height: Int) -> Int { height - map.height - 5 }

fn page_of(state: App, journal_rows: Int) -> Page {
  life = state.shown_life()
  scene = scene_of(life, state.faces_left)
  lines = if words.complaint(state.outcome, life.threat() is not none) is some(text) {
    journal.last_rows(life, state.waits, state.fresh_after, journal_rows - 1)
      + [[Ink.silt.run(text)]]
  } else {
    journal.last_rows(life, state.waits, state.fresh_after, journal_rows)
  }

  (captions, footer) = if life.now.olm.fate is some(fate) {
    keys = key_row([("r", "this cave again"), ("c", "next cave"), ("q", "quit")])
    (
      [epitaph(life, fate), faint_row(words.whole_cave)],
      [faint_row(words.par(state.scouted)), keys],
    )
  } else {
    waits: List<(Str, Str)> = if life.threat() is none {
      [("space", "wait"), ("m y d", "wait a month/year/decade at most")]
    } else {
      [("w", "stay a month anyway")]
    }

    keys = key_row([("←↑↓→", "step")] + waits + [("?", "help"), ("q", "quit")])
    (
      [ways_out(scene), status.line(state, life, scene.mud_left(scene.olm_at))],
      [choices(state.chosen), keys],
    )
  }

  Page { header: header(life, state.cave_number), scene, captions, journal: lines, footer }
}

fn faint_row(text: Str) -> List<Run> { [Ink.faint.run(text)] }

fn lay_out(page: Page, height: Int) -> Frame {
  var frame = palette.blank_frame(width, height)
  frame.put_row(0, 0, page.header)
  frame.put_frame(0, 1, map.draw(page.scene))
  put_rows(edit frame, 1 + map.height, page.captions)
  put_rows(edit frame, 3 + map.height, page.journal.last_items(journal_height(height)))
  put_rows(edit frame, height - 2, page.footer)
  frame
}

fn put_rows(edit frame: Frame, top: Int, lines: [List<Run>]) {
  for row, line in lines { frame.put_row(0, top + row, line) }
}

fn scene_of(life: Life, faces_left: Bool) -> Scene {
  now = life.now
  Scene {
    memory: if life.is_over() { Memory.of_everything(now.cave, now.olm) } else { now.memory },
    month: life.age(),
    olm_at: now.olm.at,
    faces_left,
    has_mate: now.olm.mate is :following,
    is_flooding: now.cave.is_flooding,
  }
}

fn header(life: Life, cave_number: Int) -> List<Run> {
  steps = life.now.olm.steps_left()
  [
    Ink.plain.run("Age {life.age() / year}y {life.age() % year}m".pad_end(13)),
    (if steps <= 10 { Ink.danger } else { Ink.olm }).run("●".repeat(steps)),
    Ink.unknown.run("·".repeat(full_steps - steps)),
    Ink.plain.run(" {steps.with_noun("step", "steps")} left".pad_end(16)),
    Ink.faint.run("Cave {cave_number}".pad_start(10)),
  ]
}

fn ways_out(scene: Scene) -> List<Run> {
  Direction.all.map(direction => {
    :known(passage) = scene.wall(scene.olm_at, direction) else panic("the olm feels its own walls")
    ink: Ink = match passage {
      :rock => :faint
      :crack(_) => :crack
      :silt => :silt
      :open(_) | :stream => :key
    }

    ink.run("{words.arrow(direction)} {words.passage(passage, scene.month).pad_end(18)}")
  })
}

fn choices(chosen: [Event]) -> List<Run> {
  [Ink.plain.run("Wait for:")] + Event.all.flat_map(event => {
    (ink, mark) = if chosen.has(event) { (Ink.plain, "x") } else { (Ink.faint, " ") }
    [Ink.key.run(" {event_key(event)}"), ink.run("[{mark}] {event_title(event)}")]
  })
}

fn key_row(keys: [(Str, Str)]) -> List<Run> {
  keys.flat_map(((key, action)) => [Ink.key.run(key), Ink.faint.run(" {action}  ")])
}

fn epitaph(life: Life, fate: Fate) -> List<Run> {
  [journal.news_ink(:ended(fate)).run(words.epitaph(life.now.olm, fate))]
}
