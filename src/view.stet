// What the terminal shows, and what each key does.
import extra/term_ui as ui
import extra/tui { Event, Frame, Key }
import ./app { App }
import ./calendar { decade, year }
import ./grid { Direction }
import ./guide
import ./life { is_refusal, is_step, is_wait }
import ./news
import ./palette
import ./scout
import ./screen

const lapse_frame_time = 40ms

// This runs again after every key or timer, so change the state only inside a handler.
pub fn show(edit state: App) {
  ui.with_size((columns, rows) => {
    if columns < screen.width or rows < screen.min_height {
      return ui.text(
        "The cave needs a terminal of {screen.width} by {screen.min_height}. Press q to quit."
      )
    }

    ui.intercept_keys(event => {
      :key(key, :plain) = event else return false
      if key == :char('q') { return false }
      press(edit state, key)
      true
    })

    ui.canvas((edit frame) => {
      frame.put_frame(0, 0, palette.blank_frame(columns, rows))
      page = if state.shows_guide {
        guide.draw(screen.width, rows)
      } else {
        screen.draw(state, rows)
      }

      frame.put_frame((columns - screen.width) / 2, 0, page)
    })
  })

  if state.lapse is not none and ui.every("lapse", lapse_frame_time) { state.advance_lapse() }
  if ui.is_pressed(:char('q')) { ui.quit() }
}

// How many months a key waits at most, or none if it doesn't wait.
spec fn months_of(key: Key, state: App) -> Int? {
  match key {
    :char('w') if state.life.threat() is not none => 1
    _ if state.life.threat() is not none => none
    :char('m') => 1
    :char('y') => 12
    :char('d') => 120
    :enter | :char(' ') if state.chosen.size > 0 => 1200
    else => none
  }
}

spec fn direction_of(key: Key) -> Direction? {
  match key {
    :up | :char('k') => :up
    :right | :char('l') => :right
    :down | :char('j') => :down
    :left | :char('h') => :left
    else => none
  }
}

fn press(edit state: App, key: Key) {
  spec was = old state
  spec is_playing = not was.shows_guide and was.lapse is none and not was.life.is_over()

  // A wait's key makes that wait, for just what the player has chosen.
  claim if is_playing and months_of(key, was) is some(limit) {
    is_wait(was.life, state.life, was.chosen, limit) and state.chosen == was.chosen
  }

  // A step's key takes that one step, unless there's a reason to refuse it.
  claim if is_playing and direction_of(key) is some(direction) {
    is_step(was.life, state.life, direction) or is_refusal(was.life, state.life, direction)
  }

  // No other key changes a life that's going on.
  claim if is_playing and months_of(key, was) is none and direction_of(key) is none {
    identical(state.life, was.life)
  }

  // Only w, which says to stay, can get the olm crushed, eaten or washed out.
  claim if not was.life.is_over() and key != :char('w') {
    state.life.now.olm.fate is not some(:killed(_))
  }

  // No time passes behind the guide or a time-lapse.
  claim if was.shows_guide or was.lapse is not none { identical(state.life, was.life) }

  match key {
    _ if state.shows_guide => state.shows_guide = false
    // The player hasn't seen how the wait ended, so a key mustn't act on it yet.
    _ if state.lapse is not none => state.end_lapse()
    :char('?') => state.shows_guide = true
    :char('r') if state.life.is_over() => state.hatch_again(state.cave_number)
    :char('c') if state.life.is_over() =>
      state.hatch_again(state.cave_number % scout.cave_count + 1)
    :up | :char('k') => state.step(:up)
    :right | :char('l') => state.step(:right)
    :down | :char('j') => state.step(:down)
    :left | :char('h') => state.step(:left)
    :enter | :char(' ') => state.wait()
    :char('m') => state.wait_at_most(1)
    :char('y') => state.wait_at_most(year)
    :char('d') => state.wait_at_most(decade)
    :char('w') => state.stay()
    else => for event in news.Event.all {
      if key == :char(screen.event_key(event)) { state.toggle(event) }
    }
  }
}
