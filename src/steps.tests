// Which way each key steps, and what the player is told when a step is refused.
import ./app { App }
import ./reading { journal_rows }
import ./view { play, screen_after, type_keys }

test "an arrow or its letter takes a step" {
  expect screen_after("\x1b[C").contains("39 steps left")
  expect screen_after("\x1b[C") == screen_after("l")
}

test "each arrow and its letter step in their own direction" {
  // In cave 12, the olm hatches in chamber 33, with open ways up and to the right.
  var state = App.new(12), visited = List<Int>()
  for key in each(["k", "j", "l", "h"], ["\x1b[A", "\x1b[B", "\x1b[C", "\x1b[D"]) {
    _ = type_keys(edit state, key)
    visited.push(state.life.now.olm.at)
  }

  expect visited == [22, 33, 34, 33]
}

test "a refused step says why, and costs nothing" {
  expect screen_after("h").contains("That's solid rock.")
    and screen_after("h").contains("40 steps left")
}

test "a step that's refused under a threat shows both the reason and the countdown" {
  var state = App.new(1)
  while state.life.threat() is none { _ = type_keys(edit state, " ") }
  blocked = type_keys(edit state, "j")
  expect blocked.contains("That's solid rock.")
    and blocked.contains("wash you out of the cave in 4 months")
}

test "in cave 31, a step refused for weakness advises waiting for a shrimp, but not under threat" {
  var state = App.new(31)
  expect type_keys(edit state, "{"lh".repeat(20)}l")
    .contains("too weak to swim. Wait for a shrimp.")

  state = App.new(31)
  _ = type_keys(edit state, "{"lh".repeat(19)}l")
  for _ in 0..3 { _ = type_keys(edit state, " ") }
  shown = type_keys(edit state, "l")
  expect state.outcome == :refused(:too_weak) and state.life.threat() is not none
  expect shown.contains("You're too weak to swim.") and not shown.contains("Wait for a shrimp")
}

test "in cave 4, a crack and silt each refuse a step in their own words" {
  var state = App.new(4)
  expect journal_rows(play(edit state, "k"))
    .has("That's only a crack. Wait, and the water will widen it.")
  shown = play(edit state, "j")
  expect journal_rows(shown).has("That way is silted up. A flood might clear it.")
  expect shown.starts_with("Age 0y 0m ") and shown.contains(" 40 steps left")
}

test "a step into a chamber that's about to be struck is refused, and takes no time" {
  (number, keys, age, reason) = each(
    (4, "_llj", "2y 4m", "You won't go in there while the roof is falling."),
    (13, "l__", "2y 1m", "You won't go in there while the trout is hunting."),
    (26, "___l____www", "16y 5m", "You won't go in there with the flood about to hit."),
  )

  var state = App.new(number)
  _ = play(edit state, keys)
  before = state.life
  shown = play(edit state, "k")
  expect shown.starts_with("Age {age} ") and journal_rows(shown).has(reason)
  expect state.life == before
}
