// What counts as a threat, and which keys pass time under one.
import ./app { App }
import ./view { type_keys }

test "in cave 238, the olm isn't told to flee a trout that the flood will flush out first" {
  var state = App.new(238)
  shown = type_keys(edit state, "mlmjml{"m".repeat(15)}")
  expect state.life.now.cave.hazards[state.life.now.olm.at]?.peril == :trout
  expect not shown.contains("trout") and shown.contains("A flood is 4 months away.")
  expect type_keys(edit state, "fnpy").contains("You waited 4 months.")
}

test "in cave 731, the olm may step to where a trout was, as the flood flushes it out" {
  var state = App.new(731)
  _ = type_keys(edit state, "mmmlh{"m".repeat(8)}l{"m".repeat(10)}")
  expect state.life.now.cave.hazards[state.life.now.olm.at - 1]?.peril == :trout
  _ = type_keys(edit state, "h")
  expect state.outcome == :stepped
}

test "in cave 1, sixty Spaces typed at once stop at the washout's warning" {
  var state = App.new(1)
  shown = type_keys(edit state, " ".repeat(60))
  expect not state.life.is_over()
  expect shown.starts_with("Age 25y 4m") and shown.contains("36 steps left")
  expect shown.contains("wash you out of the cave in 4 months") and shown.contains("Press w")
}

test "in cave 3, no wait's key passes time under a trout's threat, and a step still does" {
  var state = App.new(3)
  _ = type_keys(edit state, " ")
  _ = type_keys(edit state, each("", "fnp"))
  warned = state.life
  for key in [" ", "\r", "m", "y", "d"] {
    shown = type_keys(edit state, key)
    expect state.life == warned
    expect shown.starts_with("Age 3y 0m") and shown.contains("38 steps left")
    expect shown.contains("A trout will find you here in 4 months. Move!")
    expect shown.contains("A trout is on the prowl here.")
    expect shown.contains(
      "You won't wait while this chamber is under threat. Press w to stay anyway."
    )
  }

  fled = type_keys(edit state, "l")
  expect fled.starts_with("Age 3y 1m") and fled.contains("37 steps left")
  expect not fled.contains("anyway")
  expect type_keys(edit state, "m").starts_with("Age 3y 2m")
}

test "in cave 3, w stays a month at a time, whatever is chosen, until the trout comes" {
  var state = App.new(3)
  expect type_keys(edit state, " ").contains("←↑↓→ step  w stay a month anyway  ? help  q quit")
  _ = type_keys(edit state, each("", "fnp", "s"))
  last_chance = type_keys(edit state, "www")
  expect last_chance.starts_with("Age 3y 3m") and last_chance.contains("find you here in 1 month.")
  warned = state.life
  _ = type_keys(edit state, " ")
  expect state.life == warned
  ending = type_keys(edit state, "w")
  expect ending.contains("You were eaten at 3 years 4 months")

  // The trout is still there.
  expect type_keys(edit state, each(" ", "m", "w")) == ending
}

test "in cave 3, w changes nothing while the olm isn't under threat" {
  var state = App.new(3)
  before = type_keys(edit state, "")
  expect before.starts_with("Age 0y 0m") and before.contains("40 steps left")
  expect type_keys(edit state, "w") == before
}
