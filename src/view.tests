// Which key does what. The helpers here press keys for other modules' tests too, in a Session,
// which runs the view with no terminal.
import ./reading { chamber_rows, way_down }

pub fn render(edit session: ui.Session, edit state: App) -> Text {
  session.render((edit provider) => with ui.View = edit provider { show(edit state) }).text()
}

// Returns the screen after these keys are typed, and any time-lapse has played out.
pub fn type_keys(edit state: App, keys: Str) -> Text {
  var session = ui.Session.new((80, 24))
  session.send_keys(keys)
  loop {
    shown = render(edit session, edit state)
    if state.lapse is none { return shown }
    session.advance(lapse_frame_time)
  }
}

// Presses a key and plays out any time-lapse, without drawing.
pub fn press_unseen(edit state: App, key: Key) {
  press(edit state, key)
  while state.lapse is not none { state.advance_lapse() }
}

// Returns the screen after these keys, with _ for Space. Each time-lapse plays out before the next.
pub fn play(edit state: App, keys: Str) -> Text {
  for key in keys.replace("_", " ").chars { press_unseen(edit state, :char(key)) }
  type_keys(edit state, "")
}

// Returns the screen after these keys are typed in cave 1.
pub fn screen_after(keys: Str) -> Text {
  var state = App.new(1)
  type_keys(edit state, keys)
}

// Lies still, through every warning, until the life is over.
pub fn wait_to_the_end(edit state: App) {
  while not state.life.is_over() {
    _ = type_keys(edit state, if state.life.threat() is none { " " } else { "w" })
  }
}

test "a life begins with forty steps" {
  expect screen_after("").starts_with("Age 0y 0m    {"●".repeat(40)} 40 steps left")
}

test "the letters choose what to wait for" {
  expect screen_after("")
    .contains("Wait for: f[x] flood s[ ] shrimp n[x] new scent p[x] passage e[ ] meal o[ ] pool")
  expect screen_after("e").contains("p[x] passage e[x] meal o[ ] pool")
  expect screen_after("o").contains("e[ ] meal o[x] pool")
    and screen_after("oo") == screen_after("")
  expect screen_after("fs").contains("f[ ] flood s[x] shrimp")
  expect screen_after("fnp ")
    .contains("Choose something to wait for first, with f, s, n, p, e or o.")
}

test "the end shows the whole cave, and offers another life" {
  var state = App.new(1)
  wait_to_the_end(edit state)
  ending = type_keys(edit state, "l mw")
  expect ending.contains("You were washed out at") and not ending.contains("  ·  ")
  var again = copy state
  expect type_keys(edit again, "r") == screen_after("")
  expect type_keys(edit state, "c").contains("Cave 2")
}

test "what's chosen is kept for the next life" {
  var state = App.new(1)
  _ = type_keys(edit state, "feo")
  wait_to_the_end(edit state)
  expect type_keys(edit state, each("r", "c"))
    .contains("f[ ] flood s[ ] shrimp n[x] new scent p[x] passage e[x] meal o[x] pool")
}

test "r and c don't throw away a life that's going on" {
  expect screen_after("lrc") == screen_after("l")
}

test "a terminal that's too small says so, and takes no steps" {
  var state = App.new(1), session = ui.Session.new(each((79, 24), (80, 23)))
  session.send_keys("lq")
  expect render(edit session, edit state).contains("needs a terminal of 80 by 24")
  expect state.life.age() == 0 and session.has_quit()
}

test "a wait plays back month by month, and leaves the life as it was decided" {
  var state = App.new(1), session = ui.Session.new((80, 24))
  session.send_keys("fnpy")
  expect render(edit session, edit state).starts_with("Age 0y 0m")
  decided = state.life
  for month in 1..12 {
    session.advance(lapse_frame_time)
    shown = render(edit session, edit state)
    expect shown.starts_with("Age 0y {month}m") and shown.contains("You lie still")
  }

  session.advance(lapse_frame_time)
  expect render(edit session, edit state).contains("You waited 1 year.")
  expect state.life == decided
}

test "a decade plays back three months at a time, in under two seconds" {
  var state = App.new(12), session = ui.Session.new((80, 24))
  session.send_keys("kfnpd")
  for age in 1..=121 by 3 {
    expect render(edit session, edit state).starts_with("Age {age / 12}y {age % 12}m")
    session.advance(40ms)
  }

  expect state.lapse is none
}

test "a key during a time-lapse skips it, and does nothing else" {
  expect screen_after("fnpyl") == screen_after("fnpy")
}

test "? shows the guide, and the key that closes it does nothing else" {
  expect screen_after("?").contains("You are an olm")
  expect screen_after("?l") == screen_after("")
}

test "the last cave is followed by the first" {
  var state = App.new(9999)
  wait_to_the_end(edit state)
  expect type_keys(edit state, "c") == screen_after("")
}

test "in cave 21, the pool is clear, and the pair nest as they arrive" {
  var state = App.new(21)
  expect play(edit state, "lllklklkl____l__hj_llk")
    .contains("You nested at 18 years 8 months, after 15 steps and 1 meal.")
}

test "in cave 28, the map shows the muddied pool that the olm smells, and not the other" {
  var state = App.new(28)
  shown = play(edit state, "lkfnpo_")
  expect shown.starts_with("Age 21y 7m") and shown.contains("30 steps left")
  expect shown.contains("The flood muddies the pool above and to the right.")
  expect shown.contains("╰░7░╯") and shown.count("╰") == 1 and not shown.contains("safe")
  expect state.life.now.cave.mud.count(mud => mud == state.life.age() + 84) == 2
}

test "in cave 131, a crack that opened unfelt is drawn as open for six years, and then in doubt" {
  var state = App.new(131)
  hatched_at = state.life.now.olm.at
  sure = play(edit state, "_l_yyyyyymmmmmmm")
  expect sure.starts_with("Age 10y 4m ") and way_down(sure, hatched_at) == "▌   ▐"
  expect way_down(play(edit state, "m"), hatched_at) == ". ? ."
  expect state.life.now.cave.open_exits(hatched_at).any(way => way.direction is :down)
}

test "in cave 131, a crack that has opened and silted up is in doubt until it's felt again" {
  var state = App.new(131)
  hatched_at = state.life.now.olm.at
  unsure = play(edit state, "_l__l")
  expect unsure.starts_with("Age 12y 5m ") and way_down(unsure, hatched_at) == ". ? ."
  expect not state.life.now.cave.open_exits(hatched_at).any(way => way.direction is :down)
  expect way_down(play(edit state, "hhhhhh"), hatched_at) == ":::::"
}

test "in cave 509, a washout's mark doesn't hide the mate" {
  var state = App.new(509)
  shown = play(edit state, "___wl_l_h___l__")
  expect shown.starts_with("Age 20y 5m ")
    and chamber_rows(shown, state.life.now.olm.at) == ["&~~\{@", "!≈≈≈!"]
}

test "in cave 1921, the olm's muddy pool shows its colony" {
  var state = App.new(1921)
  shown = play(edit state, "lnklk__p_lk")
  expect shown.starts_with("Age 17y 5m ")
    and chamber_rows(shown, state.life.now.olm.at) == ["~~~\{@", "╰§7░╯"]
}

test "in cave 1638, the winning screen shows the pair in their clear pool" {
  var state = App.new(1638)
  shown = play(edit state, "lkllllk________l____l_jll_________klk_jh_k__")
  expect shown.contains("You win!")
    and chamber_rows(shown, state.life.now.olm.at) == ["@\}~~~", "╰&──╯"]
}

test "the last screen of a won life shows all that's really in each chamber" {
  number = each(1..=20)
  var state = App.new(number)
  steps = scout.fair_start(number).solution.steps
  while not state.life.is_over() {
    if steps.first_where(planned => planned.age == state.life.age()) is some(step) {
      state.step(step.direction)
    } else if state.life.threat() is none {
      state.wait_at_most(1)
    } else {
      state.stay()
    }
  }

  (shown, now) = (type_keys(edit state, ""), state.life.now)
  expect now.olm.fate is some(:nested)
  for at in 0..grid.chamber_count {
    cells = chamber_rows(shown, at).join("")
    expect cells.contains("@") == (at == now.olm.at) and cells.contains("&") == (at == now.olm.at)
    expect cells.contains("§") == now.cave.colonies.has(at)
    expect cells.contains("╰") == now.cave.pools.has(at)
    expect cells.contains("░") == (now.cave.mud[at] is not none)
    expect cells.contains("!") == (now.cave.threat(at) is not none)
  }
}

test "the guide explains a way that's in doubt" {
  expect screen_after("?").contains(". ? .  opened, but may have silted up")
}

test "the guide explains e and w" {
  guide_page = screen_after("?")
  expect guide_page.contains("f s n p e") and guide_page.contains("passage change or meal")
  expect guide_page.contains("w stays a month anyway")
}

test "the guide explains mud and o, and its last row fits" {
  rows = screen_after("?").lines()
  expect rows.any(row => row.contains("for 7 years. You can't nest in mud."))
  expect rows.any(row => row.contains("╰░4░╯  muddy: settles in 4 years"))
  expect rows.any(row => row.starts_with("  o ") and row.contains("is muddied, or settles"))
  expect rows[23].contains("w stays a month anyway")
}

test "no keys break the screen" (presses: List<u8>) {
  set_time_limit(480s)  // Every frame of every time-lapse is drawn.
  keys = "hjkllll   fsnpeomydw?rc"
  var state = App.new(3)
  for press in presses {
    index = press % keys.size
    shown = type_keys(edit state, keys[index..index + 1])
    expect shown.contains("q quit") or shown.contains("q to quit")
  }
}
