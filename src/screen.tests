import ./reading { cells, expect_status, styles_of }
import ./view { frame_of, play, screen_after }

test "a life begins with forty steps" {
  expect screen_after("").starts_with("Age 0y 0m    {"●".repeat(40)} 40 steps left")
}

test "the dots for the steps left have the olm's color, until there are only ten" {
  var state = App.new(12)
  expect play(edit state, "{"lh".repeat(14)}l").count("●") == 11
  expect styles_of(frame_of(edit state), "●".repeat(11)) == [Ink.olm.style()]
  expect play(edit state, "h").count("●") == 10
  expect styles_of(frame_of(edit state), "●".repeat(10)) == [Ink.danger.style()]
}

test "in cave 4, the ways out tell of each of the olm's four walls" {
  var state = App.new(4)
  expect cells(play(edit state, ""), 0, 17, 80, 1)[0]
    == ["↑ opens in 5 yr", "→ the stream", "↓ silted up", "← rock"]
      .map(way => way.pad_end(20))
      .join("")
}

test "a larger screen is centered, and has its keys on the last row" {
  var state = App.new(131)
  _ = play(edit state, "_l__")
  rows = frame_of(edit state, 100, 30).text().lines().map(row => "{row}")
  expect rows[0].starts_with("{" ".repeat(10)}Age 12y 4m ")
  expect rows.size == 30 and rows[29].trim().starts_with("←↑↓→ step")
}

test "README.md's first wait runs as shown" {
  var state = App.new(3)
  state.shows_guide = true
  shown = play(edit state, "__").lines().map(row => row.trim_end()).join("\n")
  expect shown == """
    Age 3y 0m    ●●●●●●●●●●●●●●●●●●●●●●●●●●●●●●●●●●●●●●·· 38 steps left      Cave 3

        ·      ·      ·      ·      ·      ·      ·      ·      ·      ·      ·


        ·      ·      ·      ·      ·      ·      ·      ·      ·      ·      ·

    ██▒▒16▒██
    ██▘   ▝▒▒  ·      ·      ·      ·      ·      ·      ·      ·      ·      ·
    ██▖   ▗30
    ██▌   ▐██▒▒23▒██
    ██~~~\{@▀▀▘   ▝▀▀  ·      ·      ·      ·      ·      ·      ·      ·      ·
    ██!<><!▄▄▖≈ ≈▗▄▄
    ██▌   ▐██▒▒▒2▒██
    ██▘   ▝▒▒  ·      ·      ·      ·      ·      ·      ·      ·      ·      ·
    ██▖   ▗▒3
    █████████
    ↑ open for 14 yr    → the stream        ↓ open for 24 yr    ← rock
    A trout will find you here in 4 months. Move!
      3y A trout is on the prowl here.


    Wait for: f[x] flood s[ ] shrimp n[x] new scent p[x] passage e[ ] meal o[ ] pool
    ←↑↓→ step  w stay a month anyway  ? help  q quit
    """

  fled = play(edit state, "l")
  expect_status(fled, "3y 1m", "Find a mate, and a clear pool.")
  expect fled.contains(" 37 steps left")
}
