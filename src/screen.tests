import ./memory { Scent }
import ./reading { cells, styles_of }
import ./view { frame_of, play, screen_after }

// Returns what two rows of the journal make of a month's news in chamber 47.
fn two_rows(month: [News], chosen: [Event]) -> Text {
  entries = month.map(item => Entry { month: 960, at: 47, news: item })
  rows = fitted_paragraph(entries, chosen, 2, is_fresh: true)
  "{rows.flat_map(row => row.map(run => run.text)).join("").trim()}"
}

test "the chosen news outlasts even the flood, if any sentence of it fits beside the dangers" {
  (short, long) = (Scent { source: :pool, at: 25 }, Scent { source: :colony, at: 37 })
  swept: List<News> = [:flood, :danger(:swept_away)]
  warnings: List<News> = [:danger(:hunger(0)), :danger(:age(80))]
  warned = "You're too weak to swim until you eat. You're 80, and no olm outlives its century."

  expect two_rows(swept + [:scent(short), :scent(long)] + warnings, [:scent])
    == "It sweeps you downstream. You smell a pool above. {warned}"
  expect two_rows(swept + [:scent(long)] + warnings, [:scent])
    == "A flood roars through. It sweeps you downstream. {warned}"
  expect two_rows(swept + [:scent(short)] + warnings, each([], [:flood, :scent]))
    == "A flood roars through. It sweeps you downstream. {warned}"
}

test "a life begins with forty steps" {
  expect screen_after("").starts_with("Age 0y 0m    {"●".repeat(40)} 40 steps left")
}

test "the dots for the steps left have the olm's color, until there are only ten" {
  var state = App.new(12)
  expect play(edit state, "{"lh".repeat(14)}l").count("●") == 11
  expect styles_of(frame_of(edit state), "●".repeat(11)) == [Ink.olm.style()]
  expect play(edit state, "h").count("●") == 10
  expect styles_of(frame_of(edit state), "●".repeat(10)) == [Ink.danger.style()]
}

test "in cave 4, the ways out tell of each of the olm's four walls" {
  var state = App.new(4)
  expect cells(play(edit state, ""), 0, 17, 80, 1)[0]
    == ["↑ opens in 5 yr", "→ the stream", "↓ silted up", "← rock"]
      .map(way => way.pad_end(20))
      .join("")
}

test "a larger screen is centered, and has its keys on the last row" {
  var state = App.new(131)
  _ = play(edit state, "_l__")
  rows = frame_of(edit state, 100, 30).text().lines().map(row => "{row}")
  expect rows[0].starts_with("{" ".repeat(10)}Age 12y 4m ")
  expect rows.size == 30 and rows[29].trim().starts_with("←↑↓→ step")
}
