import ./memory { Scent }
import ./view { screen_after }

// Returns what two rows of the journal make of a month's news in chamber 47.
fn two_rows(month: [News], chosen: [Event]) -> Text {
  entries = month.map(item => Entry { month: 960, at: 47, news: item })
  rows = fitted_paragraph(entries, chosen, 2, is_fresh: true)
  "{rows.flat_map(row => row.map(run => run.text)).join("").trim()}"
}

test "the chosen news outlasts even the flood, if any sentence of it fits beside the dangers" {
  (short, long) = (Scent { source: :pool, at: 25 }, Scent { source: :colony, at: 37 })
  swept: List<News> = [:flood, :danger(:swept_away)]
  warnings: List<News> = [:danger(:hunger(0)), :danger(:age(80))]
  warned = "You're too weak to swim until you eat. You're 80, and no olm outlives its century."

  expect two_rows(swept + [:scent(short), :scent(long)] + warnings, [:scent])
    == "It sweeps you downstream. You smell a pool above. {warned}"
  expect two_rows(swept + [:scent(long)] + warnings, [:scent])
    == "A flood roars through. It sweeps you downstream. {warned}"
  expect two_rows(swept + [:scent(short)] + warnings, each([], [:flood, :scent]))
    == "A flood roars through. It sweeps you downstream. {warned}"
}

test "a life begins with forty steps" {
  expect screen_after("").starts_with("Age 0y 0m    {"●".repeat(40)} 40 steps left")
}
