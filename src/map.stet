// Draws the cave as the olm knows it. This module is never given the real cave.
import extra/tui { Color, Frame, Style }
import ./calendar { Month, year }
import ./cave { Peril }
import ./grid { Chamber, Direction, chamber_count }
import ./memory { Expectation, Memory, Scent, Source }
import ./palette { Ink }

// A chamber is five cells by two, with a wall two cells thick on its left and one thick above it.
const chamber_width = 7
const chamber_height = 3
pub const width = grid.columns * chamber_width + 2
pub const height = grid.rows * chamber_height + 1

// An open passage shows its silt for this long before it closes.
pub const narrowing_months = 9 * year

pub data Scene {
  memory: Memory,
  month: Month,
  olm_at: Chamber,
  faces_left: Bool = false,
  has_mate: Bool = false,
  is_flooding: Bool = false,
}

data Figure {
  text: Text,
  ink: Ink,
  // The one character that stands for it, if it may have to do without a row of its own.
  mark: Text? = none,
  // The columns that it can give up to such marks, in order, and still be recognized.
  spare: List<Int> = [],
}

// Each figure's spare columns. The comments show them given up to the mate, and then a colony.
const tail_on_left: List<Int> = [0, 1]   // &§~{@
const tail_on_right: List<Int> = [4, 3]  // @}~§&
const inside_pool: List<Int> = [1]       // ╰&4░╯

table threat_shape(peril: Peril) -> Str {
  :rockfall => "!▼▼▼!"
  :trout    => "!<><!"
  :washout  => "!≈≈≈!"
}

pub fn draw(scene: Scene) -> Frame {
  var frame = palette.blank_frame(width, height)
  for at in 0..chamber_count {
    if scene.memory.is_known[at] {
      scene.draw_chamber(edit frame, at)
    } else {
      (x, y) = corner_of(at)
      frame.put(x + 4, y + 1, "·", Ink.unknown.style())
    }
  }

  for at in 0..chamber_count { scene.draw_contents(edit frame, at) }
  frame
}

// The top left cell of a chamber's walls.
fn corner_of(at: Chamber) -> (Int, Int) {
  (grid.column_of(at) * chamber_width, grid.row_of(at) * chamber_height)
}

// What the olm expects of one of a known chamber's walls by now.
pub fn Scene.wall(self, at: Chamber, direction: Direction) -> Expectation {
  way = grid.exit(at, direction) else return :known(:rock)
  @memory.expectation(way.wall, @month) else panic("a known chamber's walls are known")
}

// How many months the olm expects a pool to stay muddy, or none if it expects it to be clear.
pub fn Scene.mud_left(self, at: Chamber) -> Int? {
  settles = try @memory.mud[at]
  if settles > @month { settles - @month } else { none }
}

fn Scene.is_stream(self, at: Chamber) -> Bool {
  Direction.all.any(direction => @wall(at, direction) is :known(:stream))
}

fn Scene.water(self, at: Chamber) -> Color {
  if not @memory.is_known[at] { return palette.dark }
  if @is_stream(at) {
    return if @is_flooding { palette.flood_water } else { palette.stream_water }
  }

  if @memory.felt.has(at) { palette.felt_water } else { palette.remembered_water }
}

fn Scene.draw_chamber(self, edit frame: Frame, at: Chamber) {
  (x, y) = corner_of(at)
  water = @water(at)
  draw_rock(edit frame, x, y, ["██     ██", "██▘   ▝██", "██▖   ▗██", "██     ██"], water)
  @draw_wall(edit frame, at, :up, x + 2, y)
  @draw_wall(edit frame, at, :down, x + 2, y + chamber_height)
  @draw_wall(edit frame, at, :left, x, y + 1)
  @draw_wall(edit frame, at, :right, x + chamber_width, y + 1)
}

// The shade depends on the cell, so that a wall looks the same from both of its sides.
fn draw_rock(edit frame: Frame, left: Int, top: Int, lines: [Str], background: Color) {
  for row, line in lines {
    for column, char in line.char_list() {
      (x, y) = (left + column, top + row)
      color = palette.rock_shades[(x * x / 3 + 5 * y + x * y / 7) % palette.rock_shades.size]
      frame.put(x, y, "{char}", Style { color, background })
    }
  }
}

fn Scene.draw_wall(self, edit frame: Frame, at: Chamber, direction: Direction, x: Int, y: Int) {
  is_flat = direction is :up | :down
  water = @water(at)
  match @wall(at, direction) {
    :known(:rock) =>
      draw_rock(edit frame, x, y, if is_flat { ["█████"][..] } else { ["██", "██"][..] }, water)
    :known(:crack(opens)) => {
      count = (opens - @month).ceil_div(year)
      years = if count < 10 { "▒{count}" } else { "{count}" }
      put_lines(
        edit frame,
        x,
        y,
        if is_flat { "▒▒{years}▒" } else { "▒▒\n{years}" },
        Ink.crack.style(palette.rock_shades[0]),
      )
    }
    // A flood clears only a third of the silt, and taking an open way to be shut wastes no steps.
    // So the map shows no doubt here, though the status line can't call a pool cut off by such a
    // wall.
    :known(:silt) | :maybe_scoured => put_lines(
      edit frame,
      x,
      y,
      if is_flat { ":::::" } else { "::\n::" },
      Ink.silt.style(palette.silt_bed),
    )
    :maybe_silted => draw_narrowing(edit frame, x, y, is_flat, "?", water)
    :known(:open(closes)) if closes <= @month + narrowing_months =>
      draw_narrowing(edit frame, x, y, is_flat, "{(closes - @month).ceil_div(year)}", water)
    :known(:open(_) | :stream) | :opened => {
      draw_rock(edit frame, x, y, if is_flat { ["▌   ▐"][..] } else { ["▀▀", "▄▄"][..] }, water)
    }
  }
}

fn draw_narrowing(edit frame: Frame, x: Int, y: Int, is_flat: Bool, years: Str, water: Color) {
  text = if is_flat { ". {years} ." } else { "  \n.{years}" }
  put_lines(edit frame, x, y, text, Ink.silt.style(water))
}

fn put_lines(edit frame: Frame, x: Int, y: Int, text: Str, style: Style) {
  for row, line in text.lines() { frame.put(x, y + row, line, style) }
}

fn Scene.smells(self, source: Source, at: Chamber) -> Bool {
  @memory.scents.has(Scent { source, at })
}

// All that's known to be in a chamber but its pool, with those that most need a row first.
fn Scene.figures(self, at: Chamber) -> Deque<Figure> {
  var figures = Deque<Figure>()
  if at == @olm_at { figures.push_back(swimmer("@", :olm, @faces_left)) }
  for felt in @memory.threats {
    if felt.at == at {
      figures.push_back(Figure { text: threat_shape(felt.threat.peril), ink: :danger })
    }
  }

  is_following = at == @olm_at and @has_mate
  if is_following or @smells(:mate, at) {
    figures.push_back(swimmer("&", :mate, is_following and @faces_left))
  }

  if @smells(:colony, at) {
    figures.push_back(Figure { text: "s§s", ink: :colony, mark: "§" })
  }

  figures
}

fn swimmer(head: Str, ink: Ink, faces_left: Bool) -> Figure {
  (text, spare) = if faces_left {
    ("{head}\}~~~", tail_on_right)
  } else {
    ("~~~\{{head}", tail_on_left)
  }

  Figure { text, ink, mark: head, spare }
}

fn Scene.pool(self, at: Chamber) -> Figure? {
  if @mud_left(at) is some(months) {
    return Figure { text: "╰░{months.ceil_div(year)}░╯", ink: :muddy_pool, spare: inside_pool }
  }

  if @smells(:pool, at) { Figure { text: "╰───╯", ink: :pool, spare: inside_pool } } else { none }
}

fn Scene.ripples(self, at: Chamber) -> Figure? {
  if not (@memory.is_known[at] and @is_stream(at)) { return none }
  Figure { text: if (@month + at) % 2 == 0 { "≈ ≈" } else { " ≈ " }, ink: :ripple }
}

// A chamber has two rows. A pool takes the lower one, and the figures take what's left, in order.
// Each that gets no row is drawn as a mark on one that did, from the lower row up.
fn Scene.draw_contents(self, edit frame: Frame, at: Chamber) {
  var waiting = @figures(at)
  upper = waiting.pop_front()
  lower = @pool(at) else waiting.pop_front() else @ripples(at)

  (x, y) = corner_of(at)
  water = @water(at)
  spare_cells =
    draw_row(edit frame, lower, x, y + 2, water) + draw_row(edit frame, upper, x, y + 1, water)
  for index, crowded in waiting {
    mark = crowded.mark else panic("nothing threatens a pool, so a threat has a row")
    (column, row) = spare_cells[index]
    frame.put(column, row, mark, crowded.ink.style(water))
  }
}

// Centers a figure in the chamber whose walls begin at `x`. Returns the cells that it can spare.
fn draw_row(edit frame: Frame, placed: Figure?, x: Int, y: Int, water: Color) -> List<(Int, Int)> {
  figure = placed else return []
  left = x + 4 - figure.text.char_count() / 2
  frame.put(left, y, figure.text, figure.ink.style(water))
  figure.spare.map(column => (left + column, y))
}
