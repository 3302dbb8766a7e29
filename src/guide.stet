// The page that explains the game. It's shown at the start, and again at a press of ?.
import extra/tui { Frame }
import ./palette { Ink }

const story = """
  You are an olm: blind, pale, and in no hurry. You may live a hundred years,
  but you have energy for only forty steps. Find a mate, and lead it to a clear
  pool. Both are far off, behind passages that haven't opened yet.
    Lying still costs a step every two years or so. A meal of one shrimp gives
  back three, at most every four years. So choose what to wait for, and let the
  cave do the moving. A wait ends as soon as that happens, or you sense danger.
    Floods carry you down the stream for free, clear silt, and bring far scents.
  Each muddies the pools open to the stream for 7 years. You can't nest in mud.
  """

data Symbol { shape: Str, ink: Ink, meaning: Str }

const legend = [
  Symbol { shape: "~~~\{@", ink: :olm, meaning: "you" },
  Symbol { shape: "▒▒12▒", ink: :crack, meaning: "a crack: opens in 12 years" },
  Symbol { shape: "~~~\{&", ink: :mate, meaning: "a mate, where last smelled" },
  Symbol { shape: ". 3 .", ink: :silt, meaning: "open, but silts up in 3 years" },
  Symbol { shape: "╰───╯", ink: :pool, meaning: "a clear pool, safe to nest in" },
  Symbol { shape: ". ? .", ink: :silt, meaning: "opened, but may have silted up" },
  Symbol { shape: "╰░4░╯", ink: :muddy_pool, meaning: "muddy: settles in 4 years" },
  Symbol { shape: ":::::", ink: :silt, meaning: "silted up, until some flood" },
  Symbol { shape: " s§s ", ink: :colony, meaning: "a shrimp colony" },
  Symbol { shape: " ≈ ≈ ", ink: :ripple, meaning: "the stream, flowing right" },
  Symbol { shape: "!▼▼▼!", ink: :danger, meaning: "a roof about to fall" },
  Symbol { shape: "!≈≈≈!", ink: :danger, meaning: "a flood will wash you out" },
  Symbol { shape: "!<><!", ink: :danger, meaning: "a trout" },
  Symbol { shape: "  ·  ", ink: :faint, meaning: "a chamber you've never felt" },
]

const keys = [
  ("←↑↓→ or h j k l", "take a step"),
  ("f s n p e", "choose a flood, shrimp, new scent, passage change or meal"),
  ("o", "choose a pool: one that you smell is muddied, or settles"),
  ("space", "wait until one of those comes"),
  ("m y d", "the same, but for a month, a year or a decade at most"),
  ("w", "under threat, those won't wait: w stays a month anyway"),
]

pub fn draw(width: Size, height: Size) -> Frame {
  var frame = palette.blank_frame(width, height)
  frame.put_row(0, 0, [Ink.olm.run("~~~\{@  Forty Steps a Century")])
  frame.put_row(42, 0, [Ink.key.run("Press any key to play, or q to quit.")])
  for row, line in story.lines() { frame.put_row(0, 1 + row, [Ink.plain.run(line)]) }
  for index, symbol in legend {
    runs = [symbol.ink.run(symbol.shape), Ink.faint.run("  {symbol.meaning}")]
    frame.put_row(2 + 38 * (index % 2), 10 + index / 2, runs)
  }

  for row, (key, action) in keys {
    frame.put_row(2, 18 + row, [Ink.key.run(key)])
    frame.put_row(20, 18 + row, [Ink.faint.run(action)])
  }

  frame
}

expect story.lines().all(line => line.char_count() <= 80)
