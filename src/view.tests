// How keys are read, and the time-lapse. The helpers here press keys for other modules' tests too.
// A Session runs the view with no terminal.

pub fn render(edit session: ui.Session, edit state: App) -> Frame {
  session.render((edit provider) => with ui.View = edit provider { show(edit state) })
}

// Returns the screen as it is, with its colors, on a terminal of this size.
pub fn frame_of(edit state: App, columns: Int = 80, rows: Int = 24) -> Frame {
  var session = ui.Session.new((columns, rows))
  render(edit session, edit state)
}

// Returns the screen after these keys are typed, and any time-lapse has played out.
pub fn type_keys(edit state: App, keys: Str) -> Text {
  var session = ui.Session.new((80, 24))
  session.send_keys(keys)
  loop {
    shown = render(edit session, edit state).text()
    if state.lapse is none { return shown }
    session.advance(lapse_frame_time)
  }
}

// Presses a key and plays out any time-lapse, without drawing.
pub fn press_unseen(edit state: App, key: Key) {
  press(edit state, key)
  while state.lapse is not none { state.advance_lapse() }
}

// Returns the screen after these keys, with _ for Space. Each time-lapse plays out before the next.
pub fn play(edit state: App, keys: Str) -> Text {
  for key in keys.replace("_", " ").chars { press_unseen(edit state, :char(key)) }
  type_keys(edit state, "")
}

// Returns the screen after these keys are typed in cave 1.
pub fn screen_after(keys: Str) -> Text {
  var state = App.new(1)
  type_keys(edit state, keys)
}

test "the letters choose what to wait for" {
  expect screen_after("")
    .contains("Wait for: f[x] flood s[ ] shrimp n[x] new scent p[x] passage e[ ] meal o[ ] pool")
  expect screen_after("e").contains("p[x] passage e[x] meal o[ ] pool")
  expect screen_after("o").contains("e[ ] meal o[x] pool")
    and screen_after("oo") == screen_after("")
  expect screen_after("fs").contains("f[ ] flood s[x] shrimp")
  expect screen_after("fnp ")
    .contains("Choose something to wait for first, with f, s, n, p, e or o.")
}

test "an arrow with Shift, or a letter with Ctrl or Alt, isn't a key" {
  var state = App.new(12)
  before = frame_of(edit state).runs()
  _ = type_keys(edit state, each("\x1b[1;2C", "\x0c", "\x1bl"))
  expect frame_of(edit state).runs() == before
  expect type_keys(edit state, "l").contains("39 steps left")
}

test "a terminal that's too small says so, and takes no steps" {
  var state = App.new(1), session = ui.Session.new(each((79, 24), (80, 23)))
  session.send_keys("lq")
  expect render(edit session, edit state).text().contains("needs a terminal of 80 by 24")
  expect state.life.age() == 0 and session.has_quit()
}

test "a wait plays back month by month, and leaves the life as it was decided" {
  var state = App.new(1), session = ui.Session.new((80, 24))
  session.send_keys("fnpy")
  expect render(edit session, edit state).text().starts_with("Age 0y 0m")
  decided = state.life
  for month in 1..12 {
    session.advance(lapse_frame_time)
    shown = render(edit session, edit state).text()
    expect shown.starts_with("Age 0y {month}m") and shown.contains("You lie still")
  }

  session.advance(lapse_frame_time)
  expect render(edit session, edit state).text().contains("You waited 1 year.")
  expect state.life == decided
}

test "a decade plays back three months at a time, in under two seconds" {
  var state = App.new(12), session = ui.Session.new((80, 24))
  session.send_keys("kfnpd")
  for age in 1..=121 by 3 {
    expect render(edit session, edit state).text().starts_with("Age {age / 12}y {age % 12}m")
    session.advance(40ms)
  }

  expect state.lapse is none
}

test "a key during a time-lapse skips it, and does nothing else" {
  expect screen_after("fnpyl") == screen_after("fnpy")
}

test "no keys break the screen" (presses: List<u8>) {
  set_time_limit(480s)  // Every frame of every time-lapse is drawn.
  keys = "hjkllll   fsnpeomydw?rc"
  var state = App.new(3)
  for press in presses {
    index = press % keys.size
    shown = type_keys(edit state, keys[index..index + 1])
    expect shown.contains("q quit") or shown.contains("q to quit")
  }
}
