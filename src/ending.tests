// The last screen of a life, and the keys that begin another.
import ./app { App }
import ./grid
import ./reading { chamber_rows, journal_text }
import ./scout
import ./view { play, screen_after, type_keys }

// Lies still, through every warning, until the life is over.
fn wait_to_the_end(edit state: App) {
  while not state.life.is_over() {
    _ = type_keys(edit state, if state.life.threat() is none { " " } else { "w" })
  }
}

test "in cave 21, the pool is clear, and the pair nest as they arrive" {
  var state = App.new(21)
  expect play(edit state, "lllklklkl____l__hj_llk")
    .contains("You nested at 18 years 8 months, after 15 steps and 1 meal.")
}

test "in cave 1638, the winning screen shows the pair in their clear pool" {
  var state = App.new(1638)
  shown = play(edit state, "lkllllk________l____l_jll_________klk_jh_k__")
  expect shown.contains("You win!")
    and chamber_rows(shown, state.life.now.olm.at) == ["@\}~~~", "╰&──╯"]
}

test "the last screen of a won life shows all that's really in each chamber" {
  number = each(1..=20)
  var state = App.new(number)
  steps = scout.fair_start(number).solution.steps
  while not state.life.is_over() {
    if steps.first_where(planned => planned.age == state.life.age()) is some(step) {
      state.step(step.direction)
    } else if state.life.threat() is none {
      state.wait_at_most(1)
    } else {
      state.stay()
    }
  }

  (shown, now) = (type_keys(edit state, ""), state.life.now)
  expect now.olm.fate is some(:nested)
  for at in 0..grid.chamber_count {
    cells = chamber_rows(shown, at).join("")
    expect cells.contains("@") == (at == now.olm.at) and cells.contains("&") == (at == now.olm.at)
    expect cells.contains("§") == now.cave.colonies.has(at)
    expect cells.contains("╰") == now.cave.pools.has(at)
    expect cells.contains("░") == (now.cave.mud[at] is not none)
    expect cells.contains("!") == (now.cave.threat(at) is not none)
  }
}

test "in cave 33, the last screen says how the olm died, and how it could have won" {
  var state = App.new(33)
  shown = play(edit state, "k_kwww")
  expect shown.contains("You were crushed at 10 months, after 2 steps and 0 meals.")
  expect shown.contains("This is the whole cave, as it is now.")
  expect journal_text(shown).contains("The roof comes down.")
  expect shown.contains("An olm that knew the future could have nested at 21, in 12 steps.")
}

test "in cave 60, the olm dies of old age" {
  var state = App.new(60)
  shown = play(edit state, "kk_k{"_".repeat(21)}")
  expect shown.contains("You died of old age at 100 years, after 3 steps and 5 meals.")
  expect journal_text(shown).ends_with("100y Your century is over. The water goes on dripping.")
}

test "the end shows the whole cave, and offers another life" {
  var state = App.new(1)
  wait_to_the_end(edit state)
  ending = type_keys(edit state, "l mw")
  expect ending.contains("You were washed out at") and not ending.contains("  ·  ")
  var again = copy state
  expect type_keys(edit again, "r") == screen_after("")
  expect type_keys(edit state, "c").contains("Cave 2")
}

test "what's chosen is kept for the next life" {
  var state = App.new(1)
  _ = type_keys(edit state, "feo")
  wait_to_the_end(edit state)
  expect type_keys(edit state, each("r", "c"))
    .contains("f[ ] flood s[ ] shrimp n[x] new scent p[x] passage e[x] meal o[x] pool")
}

test "the last cave is followed by the first" {
  var state = App.new(9999)
  wait_to_the_end(edit state)
  expect type_keys(edit state, "c") == screen_after("")
}

test "r and c don't throw away a life that's going on" {
  expect screen_after("lrc") == screen_after("l")
}
