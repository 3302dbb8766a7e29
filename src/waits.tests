// What ends each kind of wait, as played by its keys. life.tests and rules.tests try the same rules
// in caves that they dig or draw at random.
import extra/tui { Key }
import ./app { App }
import ./fixtures { keys_to_pool_41 }
import ./news
import ./reading { expect_status }
import ./view { play, press_unseen, type_keys }

test "a year's wait is twelve of a month" {
  var by_year = App.new(1), by_month = App.new(1)
  expect type_keys(edit by_year, "fnpy").contains("You waited 1 year.")
  _ = type_keys(edit by_month, "m".repeat(12))
  expect by_year.life == by_month.life
}

test "a decade's wait is 120 of a month" {
  var by_decade = App.new(12), by_month = App.new(12)
  _ = type_keys(edit by_decade, "kfnpd")
  _ = play(edit by_month, "k{"m".repeat(120)}")
  expect by_decade.life.age() == 121 and by_decade.life == by_month.life
}

test "each wait's key stops for just what's chosen, or else at its own limit" {
  // One step up from where it hatches, this olm meets no danger for over a decade.
  var start = App.new(12)
  press_unseen(edit start, :up)
  (key, limit) = each(
    (Key.char('m'), 1),
    (Key.char('y'), 12),
    (Key.char('d'), 120),
    (Key.char(' '), 1200),
    (Key.enter, 1200),
  )

  choices: List<(Str, List<news.Event>)> = [
    ("np", [:flood]),
    ("fnps", [:shrimp]),
    ("fp", [:scent]),
    ("fn", [:passage]),
    ("fnpe", [:meal]),
    ("fnpo", [:pool]),
    ("ffs", [:flood, :shrimp, :scent, :passage]),
  ]

  for (letters, chosen) in choices {
    var state = copy start, expected = copy start.life
    for letter in letters.chars { press_unseen(edit state, :char(letter)) }
    for _ in 0..3 {
      press_unseen(edit state, key)
      if expected.threat() is none { expected.wait(chosen, limit) }
      expect state.life == expected
    }
  }
}

test "in cave 12, an olm one open passage above the stream's source waits through a rise" {
  var state = App.new(12)
  expect type_keys(edit state, "kfnp").contains("↓ open for 8 yr")
  expect state.life.now.cave.next_flood == 24
  expect type_keys(edit state, "d").contains("You waited 10 years.")
}

test "in cave 17, a wait for a shrimp ends at the one that passes in the first month" {
  var state = App.new(17)
  expect state.life.now.cave.next_month().has_shrimp(state.life.now.olm.at)
  expect type_keys(edit state, "fnps ").contains("A shrimp passes, but you're full.")
  expect state.life.age() == 1
  expect not type_keys(edit state, "m").contains("A shrimp passes")
}

test "in cave 6, one wait for a meal goes as far as eight for a shrimp" {
  var for_meal = App.new(6), for_shrimp = App.new(6)
  shown = type_keys(edit for_meal, "llfnpe ")
  expect shown.starts_with("Age 2y 4m") and shown.contains("39 steps left")
  expect shown.contains("You snap up a shrimp.")

  _ = type_keys(edit for_shrimp, "llfnps")
  for _ in 0..8 { _ = type_keys(edit for_shrimp, " ") }
  expect for_shrimp.life == for_meal.life
}

test "in cave 6, a wait for a meal ends at its limit, or at a shrimp if that's chosen too" {
  var by_year = App.new(6), with_shrimp = App.new(6)
  at_limit = type_keys(edit by_year, "llfnpey")
  expect at_limit.starts_with("Age 1y 2m") and at_limit.contains("37 steps left")
  expect by_year.life.now.olm.meals == 0

  at_shrimp = type_keys(edit with_shrimp, "llfnpes ")
  expect at_shrimp.starts_with("Age 0y 8m")
    and at_shrimp.contains("A shrimp passes, but you're full.")
}

test "in cave 17, a wait for a meal runs past an uneaten shrimp, and ends at a danger" {
  var state = App.new(17)
  shown = type_keys(edit state, "fnpe ")
  expect shown.starts_with("Age 3y 7m") and shown.contains("38 steps left")
  expect shown.contains("The stream is rising.") and state.life.now.olm.meals == 0
}

test "in cave 41, a wait for a pool ends each time that it's muddied again, and when it settles" {
  var state = App.new(41)
  arrival = play(edit state, keys_to_pool_41)
  expect arrival.contains("21 steps left") and arrival.contains("╰&7░╯")
  expect not arrival.contains("safe")
  for (keys, age) in [("fnpo_", "25y 5m"), ("_", "29y 1m")] {
    shown = play(edit state, keys)
    expect_status(shown, age, "The pool settles in 7 years. It's open to the stream.")
    expect state.life.latest.has(:pool(state.life.now.olm.at, :muddied))
    expect shown.contains("The flood muddies the pool here.")
  }

  ending = play(edit state, "_")
  expect ending.contains("You nested at 36 years 1 month")
  expect ending.contains("The pool here settles, and is clear.")
}

test "in cave 41, a wait for nothing runs past the mud, and ends as the pair nest" {
  var state = App.new(41)
  shown = play(edit state, "{keys_to_pool_41}fnpd")
  expect_status(
    shown,
    "30y 10m",
    "The pool settles in 5 years 3 months. It's cut off from the stream.",
  )
  expect shown.contains("19 steps left")
  expect play(edit state, "d").contains("You nested at 36 years 1 month")
}

test "in cave 44, a flood in the month that the pool would settle keeps it muddy" {
  var state = App.new(44)
  shown = play(edit state, "lllljllkl__hhkh__khh__k__k_hkkllfnpo__")
  expect_status(shown, "27y 0m", "The pool settles in 11 months. It's open to the stream.")
  expect_status(
    play(edit state, "_"),
    "27y 11m",
    "The pool settles in 7 years. It's open to the stream.",
  )
  expect play(edit state, "__").contains("You nested at 34 years 11 months")
}

test "in cave 5, a flood muddies the other pool, and leaves this one to settle" {
  var state = App.new(5)
  shown = play(edit state, "lkll___ljlk_lhl__h____lk_k_k__hhlfnpo____")
  expect_status(
    shown,
    "29y 6m",
    "The pool settles in 1 year 5 months. It's cut off from the stream.",
  )
  expect shown.contains("The flood muddies the pool below and to the left.")
  expect play(edit state, "_").contains("You nested at 30 years 11 months")
}

test "in cave 50, mud that the olm couldn't smell ends no wait, and shows only on the final map" {
  var state = App.new(50)
  shown = play(edit state, "fnpok_jj_")
  expect shown.starts_with("Age 18y 7m") and shown.contains("31 steps left")
  expect state.life.threat() is not none
  now = state.life.now
  expect now.memory.scents.any(scent => {
    scent.source is :pool and now.cave.mud[scent.at] == 18 * 12 + 3 + 84
  })

  expect not state.life.journal.any(
    entry => entry.month == 18 * 12 + 3 and entry.news is :pool(_, _)
  )
  expect shown.contains("╰───╯") and not shown.contains("░")
  expect play(edit state, "wwww").contains("╰░7░╯")
}
