// Wins a whole game in the built program, PROGRAM, on a terminal of its own.
import exec
import net
import settings
import tasks
import extra/tui
import /src/grid { Direction }
import /src/life { Life }
import /src/scout

table key_for(direction: Direction) -> Str {
  :up    => "\x1b[A"
  :down  => "\x1b[B"
  :right => "\x1b[C"
  :left  => "\x1b[D"
}

// Plays the program's output on `screen`, which is a terminal emulator, until that shows `text`.
fn wait_for(terminal: net.Conn, edit screen: tui.Pane, text: Str) {
  while not screen.frame(0).text().contains(text) {
    output = tasks.limit_waits(10s, () => terminal.next()) catch _ { none }
    _ = screen.push(output else panic("it didn't show {text}, but {screen.frame(0).text()}"))
  }
}

fn main() {
  program = settings.program("PROGRAM") else panic("PROGRAM isn't set")
  options = exec.Start {
    input: :terminal,
    output: :terminal,
    rows: 24,
    columns: 80,
    input_permit: exec.any_input(),
  }

  :started(child) = exec.start(program, options) else panic("it didn't start")
  terminal = Exec.stream(child, :input) else panic("it has no terminal")
  var screen = tui.Pane.new(80, 24, 0)
  wait_for(terminal, edit screen, "Forty Steps a Century")
  terminal.add(" ".bytes)

  // The program picks a cave at random, and shows its number at the end of the top row.
  wait_for(terminal, edit screen, "? help")
  top_row = screen.frame(0).text().lines()[0]
  number = top_row.cut_last(' ').1?.to_int() else panic("there's no cave number in {top_row}")
  start = scout.fair_start(number)
  var life = Life.new(start.cave, start.olm)
  for age in 0..start.solution.olm.age {
    wait_for(terminal, edit screen, "Age {age / 12}y {age % 12}m")
    if start.solution.steps.first_where(planned => planned.age == age) is some(step) {
      terminal.add(key_for(step.direction).bytes)
      life.step(step.direction)
    } else {
      // The scout's route may lie still under a threat, and leave just in time.
      terminal.add((if life.threat() is none { "m" } else { "w" }).bytes)
      life.wait([], 1)
    }
  }

  wait_for(terminal, edit screen, "You win!")
  terminal.add("q".bytes)

  // Read to the end, since it can't end while the terminal's buffer is full.
  while tasks.limit_waits(10s, () => terminal.next()) is not none {}
  if not exec.wait_for_end(child) is :exited(0) { panic("it didn't end cleanly") }
}
