// Which key does what. The helpers here press keys for other modules' tests too, in a Session,
// which runs the view with no terminal.
import ./fixtures { keys_to_pool_41 }
import ./reading { chamber_rows, expect_status, way_down }

pub fn render(edit session: ui.Session, edit state: App) -> Text {
  session.render((edit provider) => with ui.View = edit provider { show(edit state) }).text()
}

// Returns the screen after these keys are typed, and any time-lapse has played out.
pub fn type_keys(edit state: App, keys: Str) -> Text {
  var session = ui.Session.new((80, 24))
  session.send_keys(keys)
  loop {
    shown = render(edit session, edit state)
    if state.lapse is none { return shown }
    session.advance(lapse_frame_time)
  }
}

// Returns the screen after these keys, with _ for Space. Each time-lapse plays out before the next.
pub fn play(edit state: App, keys: Str) -> Text {
  for key in keys.replace("_", " ").chars {
    press(edit state, :char(key))
    while state.lapse is not none { state.advance_lapse() }
  }

  type_keys(edit state, "")
}

// Returns the screen after these keys are typed in cave 1.
pub fn screen_after(keys: Str) -> Text {
  var state = App.new(1)
  type_keys(edit state, keys)
}

// Lies still, through every warning, until the life is over.
pub fn wait_to_the_end(edit state: App) {
  while not state.life.is_over() {
    _ = type_keys(edit state, if state.life.threat() is none { " " } else { "w" })
  }
}

test "a life begins with forty steps" {
  expect screen_after("").starts_with("Age 0y 0m    {"●".repeat(40)} 40 steps left")
}

test "an arrow or its letter takes a step" {
  expect screen_after("\x1b[C").contains("39 steps left")
  expect screen_after("\x1b[C") == screen_after("l")
}

test "each arrow and its letter step in their own direction" {
  // In cave 12, the olm hatches in chamber 33, with open ways up and to the right.
  var state = App.new(12), visited = List<Int>()
  for key in each(["k", "j", "l", "h"], ["\x1b[A", "\x1b[B", "\x1b[C", "\x1b[D"]) {
    _ = type_keys(edit state, key)
    visited.push(state.life.now.olm.at)
  }

  expect visited == [22, 33, 34, 33]
}

test "a refused step says why, and costs nothing" {
  expect screen_after("h").contains("That's solid rock.")
    and screen_after("h").contains("40 steps left")
}

test "the letters choose what to wait for" {
  expect screen_after("")
    .contains("Wait for: f[x] flood s[ ] shrimp n[x] new scent p[x] passage e[ ] meal o[ ] pool")
  expect screen_after("e").contains("p[x] passage e[x] meal o[ ] pool")
  expect screen_after("o").contains("e[ ] meal o[x] pool")
    and screen_after("oo") == screen_after("")
  expect screen_after("fs").contains("f[ ] flood s[x] shrimp")
  expect screen_after("fnp ")
    .contains("Choose something to wait for first, with f, s, n, p, e or o.")
}

test "a year's wait is twelve of a month" {
  var by_year = App.new(1), by_month = App.new(1)
  expect type_keys(edit by_year, "fnpy").contains("You waited 1 year.")
  _ = type_keys(edit by_month, "m".repeat(12))
  expect by_year.life == by_month.life
}

test "a decade's wait is 120 of a month" {
  var by_decade = App.new(12), by_month = App.new(12)
  _ = type_keys(edit by_decade, "kfnpd")
  for char in "k{"m".repeat(120)}".chars { press(edit by_month, :char(char)) }
  expect by_decade.life.age() == 121 and by_decade.life == by_month.life
}

test "each wait's key stops for just what's chosen, or else at its own limit" {
  // One step up from where it hatches, this olm meets no danger for over a decade.
  var start = App.new(12)
  press(edit start, :up)
  (key, limit) = each(
    (Key.char('m'), 1),
    (Key.char('y'), 12),
    (Key.char('d'), 120),
    (Key.char(' '), 1200),
    (Key.enter, 1200),
  )

  choices: List<(Str, List<news.Event>)> = [
    ("np", [:flood]),
    ("fnps", [:shrimp]),
    ("fp", [:scent]),
    ("fn", [:passage]),
    ("fnpe", [:meal]),
    ("fnpo", [:pool]),
    ("ffs", [:flood, :shrimp, :scent, :passage]),
  ]

  for (letters, chosen) in choices {
    var state = copy start, expected = copy start.life
    for letter in letters.chars { press(edit state, :char(letter)) }
    for _ in 0..3 {
      press(edit state, key)
      state.end_lapse()
      if expected.threat() is none { expected.wait(chosen, limit) }
      expect state.life == expected
    }
  }
}

test "in cave 12, an olm one open passage above the stream's source waits through a rise" {
  var state = App.new(12)
  expect type_keys(edit state, "kfnp").contains("↓ open for 8 yr")
  expect state.life.now.cave.next_flood == 24
  expect type_keys(edit state, "d").contains("You waited 10 years.")
}

test "in cave 17, a wait for a shrimp ends at the one that passes in the first month" {
  var state = App.new(17)
  expect state.life.now.cave.next_month().has_shrimp(state.life.now.olm.at)
  expect type_keys(edit state, "fnps ").contains("A shrimp passes, but you're full.")
  expect state.life.age() == 1
  expect not type_keys(edit state, "m").contains("A shrimp passes")
}

test "in cave 6, one wait for a meal goes as far as eight for a shrimp" {
  var for_meal = App.new(6), for_shrimp = App.new(6)
  shown = type_keys(edit for_meal, "llfnpe ")
  expect shown.starts_with("Age 2y 4m") and shown.contains("39 steps left")
  expect shown.contains("You snap up a shrimp.")

  _ = type_keys(edit for_shrimp, "llfnps")
  for _ in 0..8 { _ = type_keys(edit for_shrimp, " ") }
  expect for_shrimp.life == for_meal.life
}

test "in cave 6, a wait for a meal ends at its limit, or at a shrimp if that's chosen too" {
  var by_year = App.new(6), with_shrimp = App.new(6)
  at_limit = type_keys(edit by_year, "llfnpey")
  expect at_limit.starts_with("Age 1y 2m") and at_limit.contains("37 steps left")
  expect by_year.life.now.olm.meals == 0

  at_shrimp = type_keys(edit with_shrimp, "llfnpes ")
  expect at_shrimp.starts_with("Age 0y 8m")
    and at_shrimp.contains("A shrimp passes, but you're full.")
}

test "in cave 17, a wait for a meal runs past an uneaten shrimp, and ends at a danger" {
  var state = App.new(17)
  shown = type_keys(edit state, "fnpe ")
  expect shown.starts_with("Age 3y 7m") and shown.contains("38 steps left")
  expect shown.contains("The stream is rising.") and state.life.now.olm.meals == 0
}

test "in cave 238, the olm isn't told to flee a trout that the flood will flush out first" {
  var state = App.new(238)
  shown = type_keys(edit state, "mlmjml{"m".repeat(15)}")
  expect state.life.now.cave.hazards[state.life.now.olm.at]?.peril == :trout
  expect not shown.contains("trout") and shown.contains("A flood is 4 months away.")
  expect type_keys(edit state, "fnpy").contains("You waited 4 months.")
}

test "in cave 731, the olm may step to where a trout was, as the flood flushes it out" {
  var state = App.new(731)
  _ = type_keys(edit state, "mmmlh{"m".repeat(8)}l{"m".repeat(10)}")
  expect state.life.now.cave.hazards[state.life.now.olm.at - 1]?.peril == :trout
  _ = type_keys(edit state, "h")
  expect state.outcome == :stepped
}

test "the end shows the whole cave, and offers another life" {
  var state = App.new(1)
  wait_to_the_end(edit state)
  ending = type_keys(edit state, "l mw")
  expect ending.contains("You were washed out at") and not ending.contains("  ·  ")
  var again = copy state
  expect type_keys(edit again, "r") == screen_after("")
  expect type_keys(edit state, "c").contains("Cave 2")
}

test "what's chosen is kept for the next life" {
  var state = App.new(1)
  _ = type_keys(edit state, "feo")
  wait_to_the_end(edit state)
  expect type_keys(edit state, each("r", "c"))
    .contains("f[ ] flood s[ ] shrimp n[x] new scent p[x] passage e[x] meal o[x] pool")
}

test "r and c don't throw away a life that's going on" {
  expect screen_after("lrc") == screen_after("l")
}

test "a terminal that's too small says so, and takes no steps" {
  var state = App.new(1), session = ui.Session.new(each((79, 24), (80, 23)))
  session.send_keys("lq")
  expect render(edit session, edit state).contains("needs a terminal of 80 by 24")
  expect state.life.age() == 0 and session.has_quit()
}

test "a wait plays back month by month, and leaves the life as it was decided" {
  var state = App.new(1), session = ui.Session.new((80, 24))
  session.send_keys("fnpy")
  expect render(edit session, edit state).starts_with("Age 0y 0m")
  decided = state.life
  for month in 1..12 {
    session.advance(lapse_frame_time)
    shown = render(edit session, edit state)
    expect shown.starts_with("Age 0y {month}m") and shown.contains("You lie still")
  }

  session.advance(lapse_frame_time)
  expect render(edit session, edit state).contains("You waited 1 year.")
  expect state.life == decided
}

test "a decade plays back three months at a time, in under two seconds" {
  var state = App.new(12), session = ui.Session.new((80, 24))
  session.send_keys("kfnpd")
  for age in 1..=121 by 3 {
    expect render(edit session, edit state).starts_with("Age {age / 12}y {age % 12}m")
    session.advance(40ms)
  }

  expect state.lapse is none
}

test "a key during a time-lapse skips it, and does nothing else" {
  expect screen_after("fnpyl") == screen_after("fnpy")
}

test "? shows the guide, and the key that closes it does nothing else" {
  expect screen_after("?").contains("You are an olm")
  expect screen_after("?l") == screen_after("")
}

test "the last cave is followed by the first" {
  var state = App.new(9999)
  wait_to_the_end(edit state)
  expect type_keys(edit state, "c") == screen_after("")
}

test "a step that's refused under a threat shows both the reason and the countdown" {
  var state = App.new(1)
  while state.life.threat() is none { _ = type_keys(edit state, " ") }
  blocked = type_keys(edit state, "j")
  expect blocked.contains("That's solid rock.")
    and blocked.contains("wash you out of the cave in 4 months")
}

test "in cave 1, sixty Spaces typed at once stop at the washout's warning" {
  var state = App.new(1)
  shown = type_keys(edit state, " ".repeat(60))
  expect not state.life.is_over()
  expect shown.starts_with("Age 25y 4m") and shown.contains("36 steps left")
  expect shown.contains("wash you out of the cave in 4 months") and shown.contains("Press w")
}

test "in cave 3, no wait's key passes time under a trout's threat, and a step still does" {
  var state = App.new(3)
  _ = type_keys(edit state, " ")
  _ = type_keys(edit state, each("", "fnp"))
  warned = state.life
  for key in [" ", "\r", "m", "y", "d"] {
    shown = type_keys(edit state, key)
    expect state.life == warned
    expect shown.starts_with("Age 3y 0m") and shown.contains("38 steps left")
    expect shown.contains("A trout will find you here in 4 months. Move!")
    expect shown.contains("A trout is on the prowl here.")
    expect shown.contains(
      "You won't wait while this chamber is under threat. Press w to stay anyway."
    )
  }

  fled = type_keys(edit state, "l")
  expect fled.starts_with("Age 3y 1m") and fled.contains("37 steps left")
  expect not fled.contains("anyway")
  expect type_keys(edit state, "m").starts_with("Age 3y 2m")
}

test "in cave 3, w stays a month at a time, whatever is chosen, until the trout comes" {
  var state = App.new(3)
  expect type_keys(edit state, " ").contains("←↑↓→ step  w stay a month anyway  ? help  q quit")
  _ = type_keys(edit state, each("", "fnp", "s"))
  last_chance = type_keys(edit state, "www")
  expect last_chance.starts_with("Age 3y 3m") and last_chance.contains("find you here in 1 month.")
  warned = state.life
  _ = type_keys(edit state, " ")
  expect state.life == warned
  ending = type_keys(edit state, "w")
  expect ending.contains("You were eaten at 3 years 4 months")

  // The trout is still there.
  expect type_keys(edit state, each(" ", "m", "w")) == ending
}

test "in cave 3, w changes nothing while the olm isn't under threat" {
  var state = App.new(3)
  before = type_keys(edit state, "")
  expect before.starts_with("Age 0y 0m") and before.contains("40 steps left")
  expect type_keys(edit state, "w") == before
}

test "in cave 31, a step refused for weakness advises waiting for a shrimp, but not under threat" {
  var state = App.new(31)
  expect type_keys(edit state, "{"lh".repeat(20)}l")
    .contains("too weak to swim. Wait for a shrimp.")

  state = App.new(31)
  _ = type_keys(edit state, "{"lh".repeat(19)}l")
  for _ in 0..3 { _ = type_keys(edit state, " ") }
  shown = type_keys(edit state, "l")
  expect state.outcome == :refused(:too_weak) and state.life.threat() is not none
  expect shown.contains("You're too weak to swim.") and not shown.contains("Wait for a shrimp")
}

test "in cave 21, the pool is clear, and the pair nest as they arrive" {
  var state = App.new(21)
  expect play(edit state, "lllklklkl____l__hj_llk")
    .contains("You nested at 18 years 8 months, after 15 steps and 1 meal.")
}

test "in cave 41, a wait for a pool ends each time that it's muddied again, and when it settles" {
  var state = App.new(41)
  arrival = play(edit state, keys_to_pool_41)
  expect arrival.contains("21 steps left") and arrival.contains("╰&7░╯")
  expect not arrival.contains("safe")
  for (keys, age) in [("fnpo_", "25y 5m"), ("_", "29y 1m")] {
    shown = play(edit state, keys)
    expect_status(shown, age, "The pool settles in 7 years. It's open to the stream.")
    expect state.life.latest.has(:pool(state.life.now.olm.at, :muddied))
    expect shown.contains("The flood muddies the pool here.")
  }

  ending = play(edit state, "_")
  expect ending.contains("You nested at 36 years 1 month")
  expect ending.contains("The pool here settles, and is clear.")
}

test "in cave 41, a wait for nothing runs past the mud, and ends as the pair nest" {
  var state = App.new(41)
  shown = play(edit state, "{keys_to_pool_41}fnpd")
  expect_status(
    shown,
    "30y 10m",
    "The pool settles in 5 years 3 months. It's cut off from the stream.",
  )
  expect shown.contains("19 steps left")
  expect play(edit state, "d").contains("You nested at 36 years 1 month")
}

test "in cave 44, a flood in the month that the pool would settle keeps it muddy" {
  var state = App.new(44)
  shown = play(edit state, "lllljllkl__hhkh__khh__k__k_hkkllfnpo__")
  expect_status(shown, "27y 0m", "The pool settles in 11 months. It's open to the stream.")
  expect_status(
    play(edit state, "_"),
    "27y 11m",
    "The pool settles in 7 years. It's open to the stream.",
  )
  expect play(edit state, "__").contains("You nested at 34 years 11 months")
}

test "in cave 5, a flood muddies the other pool, and leaves this one to settle" {
  var state = App.new(5)
  shown = play(edit state, "lkll___ljlk_lhl__h____lk_k_k__hhlfnpo____")
  expect_status(
    shown,
    "29y 6m",
    "The pool settles in 1 year 5 months. It's cut off from the stream.",
  )
  expect shown.contains("The flood muddies the pool below and to the left.")
  expect play(edit state, "_").contains("You nested at 30 years 11 months")
}

test "in cave 28, the map shows the muddied pool that the olm smells, and not the other" {
  var state = App.new(28)
  shown = play(edit state, "lkfnpo_")
  expect shown.starts_with("Age 21y 7m") and shown.contains("30 steps left")
  expect shown.contains("The flood muddies the pool above and to the right.")
  expect shown.contains("╰░7░╯") and shown.count("╰") == 1 and not shown.contains("safe")
  expect state.life.now.cave.mud.count(mud => mud == state.life.age() + 84) == 2
}

test "in cave 50, mud that the olm couldn't smell ends no wait, and shows only on the final map" {
  var state = App.new(50)
  shown = play(edit state, "fnpok_jj_")
  expect shown.starts_with("Age 18y 7m") and shown.contains("31 steps left")
  expect state.life.threat() is not none
  now = state.life.now
  expect now.memory.scents.any(scent => {
    scent.source is :pool and now.cave.mud[scent.at] == 18 * 12 + 3 + 84
  })

  expect not state.life.journal.any(
    entry => entry.month == 18 * 12 + 3 and entry.news is :pool(_, _)
  )
  expect shown.contains("╰───╯") and not shown.contains("░")
  expect play(edit state, "wwww").contains("╰░7░╯")
}

test "in cave 131, a crack that opened unfelt is drawn as open for six years, and then in doubt" {
  var state = App.new(131)
  hatched_at = state.life.now.olm.at
  sure = play(edit state, "_l_yyyyyymmmmmmm")
  expect sure.starts_with("Age 10y 4m ") and way_down(sure, hatched_at) == "▌   ▐"
  expect way_down(play(edit state, "m"), hatched_at) == ". ? ."
  expect state.life.now.cave.open_exits(hatched_at).any(way => way.direction is :down)
}

test "in cave 131, a crack that has opened and silted up is in doubt until it's felt again" {
  var state = App.new(131)
  hatched_at = state.life.now.olm.at
  unsure = play(edit state, "_l__l")
  expect unsure.starts_with("Age 12y 5m ") and way_down(unsure, hatched_at) == ". ? ."
  expect not state.life.now.cave.open_exits(hatched_at).any(way => way.direction is :down)
  expect way_down(play(edit state, "hhhhhh"), hatched_at) == ":::::"
}

test "in cave 509, a washout's mark doesn't hide the mate" {
  var state = App.new(509)
  shown = play(edit state, "___wl_l_h___l__")
  expect shown.starts_with("Age 20y 5m ")
    and chamber_rows(shown, state.life.now.olm.at) == ["&~~\{@", "!≈≈≈!"]
}

test "in cave 1921, the olm's muddy pool shows its colony" {
  var state = App.new(1921)
  shown = play(edit state, "lnklk__p_lk")
  expect shown.starts_with("Age 17y 5m ")
    and chamber_rows(shown, state.life.now.olm.at) == ["~~~\{@", "╰§7░╯"]
}

test "in cave 1638, the winning screen shows the pair in their clear pool" {
  var state = App.new(1638)
  shown = play(edit state, "lkllllk________l____l_jll_________klk_jh_k__")
  expect shown.contains("You win!")
    and chamber_rows(shown, state.life.now.olm.at) == ["@\}~~~", "╰&──╯"]
}

test "the last screen of a won life shows all that's really in each chamber" {
  number = each(1..=20)
  var state = App.new(number)
  steps = scout.fair_start(number).solution.steps
  while not state.life.is_over() {
    if steps.first_where(planned => planned.age == state.life.age()) is some(step) {
      state.step(step.direction)
    } else if state.life.threat() is none {
      state.wait_at_most(1)
    } else {
      state.stay()
    }
  }

  (shown, now) = (type_keys(edit state, ""), state.life.now)
  expect now.olm.fate is some(:nested)
  for at in 0..grid.chamber_count {
    cells = chamber_rows(shown, at).join("")
    expect cells.contains("@") == (at == now.olm.at) and cells.contains("&") == (at == now.olm.at)
    expect cells.contains("§") == now.cave.colonies.has(at)
    expect cells.contains("╰") == now.cave.pools.has(at)
    expect cells.contains("░") == (now.cave.mud[at] is not none)
    expect cells.contains("!") == (now.cave.threat(at) is not none)
  }
}

test "the guide explains a way that's in doubt" {
  expect screen_after("?").contains(". ? .  opened, but may have silted up")
}

test "the guide explains e and w" {
  guide_page = screen_after("?")
  expect guide_page.contains("f s n p e") and guide_page.contains("passage change or meal")
  expect guide_page.contains("w stays a month anyway")
}

test "the guide explains mud and o, and its last row fits" {
  rows = screen_after("?").lines()
  expect rows.any(row => row.contains("for 7 years. You can't nest in mud."))
  expect rows.any(row => row.contains("╰░4░╯  muddy: settles in 4 years"))
  expect rows.any(row => row.starts_with("  o ") and row.contains("is muddied, or settles"))
  expect rows[23].contains("w stays a month anyway")
}

test "no keys break the screen" (presses: List<u8>) {
  set_time_limit(480s)  // Every frame of every time-lapse is drawn.
  keys = "hjkllll   fsnpeomydw?rc"
  var state = App.new(3)
  for press in presses {
    index = press % keys.size
    shown = type_keys(edit state, keys[index..index + 1])
    expect shown.contains("q quit") or shown.contains("q to quit")
  }
}
