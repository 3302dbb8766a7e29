// The state of the interface, and what the player can do to it.
import ./calendar { Month }
import ./grid { Direction }
import ./life { Life }
import ./news { Event }
import ./olm { Olm, Refusal }
import ./scout

// What came of the player's last key.
pub type Outcome = nothing_yet | stepped | waited(months: Int) | refused(Refusal) | nothing_chosen

pub type App {
  pub readonly cave_number: u64,
  pub readonly life: Life,
  // How the scout's olm ended up in this cave.
  pub readonly scouted: Olm,
  pub readonly chosen: List<Event> = [:flood, :scent, :passage],
  pub readonly outcome: Outcome = :nothing_yet,
  // The olm's age before its last step or wait. Later news is shown as fresh.
  pub readonly fresh_after: Month = 0,
  pub readonly faces_left: Bool = false,
}

pub fn App.new(cave_number: u64) -> App {
  start = scout.fair_start(cave_number)
  App { cave_number, life: Life.new(start.cave, start.olm), scouted: start.solution.olm }
}

pub fn App.hatch_again(edit self, cave_number: u64) {
  self = App { ..App.new(cave_number), chosen: @chosen }
}

pub fn App.toggle(edit self, event: Event) {
  if @chosen.find(event) is some(index) { _ = @chosen.remove(index) } else { @chosen.push(event) }
  if @outcome is :nothing_chosen { @outcome = :nothing_yet }
}

pub fn App.step(edit self, direction: Direction) {
  if @life.is_over() { return }
  age = @life.age()
  @life.step(direction) catch reason {
    @outcome = :refused(reason)
    return
  }

  @outcome = :stepped
  @fresh_after = age
  if direction is :left | :right { @faces_left = direction is :left }
}

// Waits for whatever is chosen, for `limit` months at most.
pub fn App.wait_at_most(edit self, limit: Int) {
  require limit >= 1

  if @life.is_over() { return }
  @fresh_after = @life.age()
  @life.wait(@chosen, limit)
  @outcome = :waited(@life.age() - @fresh_after)
}

// With nothing chosen, this would only sleep the olm's life away.
pub fn App.wait(edit self) {
  if @chosen.is_empty() { @outcome = :nothing_chosen } else { @wait_at_most(calendar.lifespan) }
}
