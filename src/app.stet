// The state of the interface, and what the player can do to it.
import ./calendar { Month }
import ./grid { Direction }
import ./life { Life, is_refusal, is_step, is_wait, rested }
import ./news { Event }
import ./olm { Olm, Refusal }
import ./scout { CaveNumber }

// What came of the player's last key.
pub type Outcome =
  | nothing_yet
  | stepped
  | waited(months: Int)
  | refused(Refusal)
  | nothing_chosen
  | under_threat

// A wait that the player has made.
pub data Wait { ended: Month, chosen: List<Event> }

// A time-lapse has about this many frames at most, however long the wait was.
const lapse_frames = 50

pub type App {
  pub readonly cave_number: CaveNumber,
  pub readonly life: Life,
  // While a wait plays back as a time-lapse, this is the life on its way to catching up.
  pub readonly lapse: Life? = none,
  // How the scout's olm ended up in this cave.
  pub readonly scouted: Olm,
  pub readonly chosen: List<Event> = [:flood, :scent, :passage],
  // The journal needs what each wait was for, since the player may have chosen anew.
  pub readonly waits: List<Wait> = [],
  pub readonly outcome: Outcome = :nothing_yet,
  // The olm's age before its last step or wait. Later news is shown as fresh.
  pub readonly fresh_after: Month = 0,
  pub readonly faces_left: Bool = false,
  pub shows_guide: Bool = false,
}
  claim every event: Event { @chosen.count_of(event) <= 1 }
  // A time-lapse shows months that the wait really went through.
  claim if @lapse is some(shown) {
    shown.age() < @life.age() and identical(@life, rested(shown, @life.age() - shown.age()))
  }

pub fn App.new(cave_number: CaveNumber) -> App {
  start = scout.fair_start(cave_number)
  App { cave_number, life: Life.new(start.cave, start.olm), scouted: start.solution.olm }
}

pub fn App.hatch_again(edit self, cave_number: CaveNumber) {
  self = App { ..App.new(cave_number), chosen: @chosen }
}

pub fn App.toggle(edit self, event: Event) {
  claim every other: Event {
    (@chosen.has(other) != (old @chosen).has(other)) == (other == event)
  }

  if @chosen.find(event) is some(index) { _ = @chosen.remove(index) } else { @chosen.push(event) }
  if @outcome is :nothing_chosen { @outcome = :nothing_yet }
}

pub fn App.step(edit self, direction: Direction) {
  proved require @lapse is none
  claim (old @life).is_over()
    or is_step(old @life, @life, direction)
    or is_refusal(old @life, @life, direction)

  if @life.is_over() { return }
  age = @life.age()
  @life.step(direction) catch reason {
    @outcome = :refused(reason)
    return
  }

  @outcome = :stepped
  @fresh_after = age
  if direction is :left | :right { @faces_left = direction is :left }
}

// Waits for whatever is chosen, for `limit` months at most. Under threat it refuses, since the key
// may have been held down or typed before the warning was seen.
pub fn App.wait_at_most(edit self, limit: Int) {
  require limit >= 1

  if @life.is_over() { return }
  if @life.threat() is none { @lie_still(limit) } else { @outcome = :under_threat }
}

// With nothing chosen, this would only sleep the olm's life away.
pub fn App.wait(edit self) {
  if @life.is_over() { return }
  if @chosen.is_empty() and @life.threat() is none {
    @outcome = :nothing_chosen
  } else {
    @wait_at_most(calendar.lifespan)
  }
}

// Waits one month in spite of a threat.
pub fn App.stay(edit self) {
  if not @life.is_over() and @life.threat() is not none { @lie_still(1) }
}

fn App.lie_still(edit self, limit: Int) {
  require not @life.is_over() and limit >= 1
  claim is_wait(old @life, @life, old @chosen, limit)
  claim (old @life).threat() is not none or @life.now.olm.fate is not some(:killed(_))

  @fresh_after = @life.age()
  before = @life
  @life.wait(@chosen, limit)
  @waits.push(Wait { ended: @life.age(), chosen: @chosen })
  months = @life.age() - @fresh_after
  @outcome = :waited(months)
  @lapse = if months > 1 { before } else { none }
}

pub fn App.shown_life(self) -> Life { @lapse else @life }

// Living the same months again one by one gives the same cave, so the frames needn't be stored.
pub fn App.advance_lapse(edit self) {
  claim identical(@life, old @life)

  edit shown = @lapse else return
  for _ in 0..(@life.age() - @fresh_after).ceil_div(lapse_frames) {
    invariant shown.age() <= @life.age()
    invariant identical(@life, rested(shown, @life.age() - shown.age()))

    proof life.first_month(shown, @life.age() - shown.age())
    if shown.age() < @life.age() { shown.wait([], 1) }
  }

  if shown.age() == @life.age() { @lapse = none }
}

pub fn App.end_lapse(edit self) { @lapse = none }
