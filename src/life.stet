// One life in one cave, and the two things that a player can do with it: step and wait.
import ./calendar { Month }
import ./cave { Cave, Threat }
import ./grid { Chamber, Direction }
import ./memory { Memory }
import ./news { Event, News, Situation }
import ./olm { Olm }

// A line of the journal. `at` is where the olm was.
pub data Entry { month: Month, at: Chamber, news: News }

pub type Life {
  pub readonly now: Situation,
  // What the olm noticed in the latest month, and in all of them.
  pub readonly latest: List<News> = [],
  pub readonly journal: List<Entry> = [],
}
  claim @now.olm.age == @now.cave.month

pub fn Life.new(take cave: Cave, olm: Olm) -> Life {
  require olm.age == cave.month

  var memory = Memory {}
  memory.sense(cave, olm)
  Life { now: Situation { cave, olm, memory } }
}

pub fn Life.age(self) -> Month { @now.olm.age }

pub fn Life.is_over(self) -> Bool { @now.olm.fate is not none }

// What threatens the olm's own chamber.
pub fn Life.threat(self) -> Threat? { @now.cave.threat(@now.olm.at) }

// Takes a step, which takes a month. It fails with the olm's reason if it won't.
pub fn Life.step(edit self, direction: Direction) {
  require not @is_over()
  claim if fails { identical(self, old self) }

  // A step never kills the olm, though it may take its last month.
  claim @now.olm.fate is none | some(:nested | :old_age)

  var moved = copy @now.olm
  moved.step(@now.cave, direction)
  self = @month_later(moved)
}

// Lies still until something chosen happens or there's a danger, for `limit` months at most.
pub fn Life.wait(edit self, chosen: [Event], limit: Int) {
  require not @is_over() and limit >= 1

  for _ in 0..limit {
    self = @month_later(@now.olm)
    if @ends_wait(chosen) { return }
  }
}

// A threat to the olm's own chamber ends every month's wait, and not only the first.
fn Life.ends_wait(self, chosen: [Event]) -> Bool {
  @is_over() or @threat() is not none or @latest.any(item => item.ends_wait(chosen))
}

// This is the only way that time passes. `resting` is the olm after any step.
fn Life.month_later(take self, resting: Olm) -> Life {
  require resting.fate is none and resting.age == @now.cave.month

  var next = Situation { cave: copy @now.cave, olm: resting, memory: copy @now.memory }
  next.cave.pass_month()
  next.olm.live_month(next.cave)
  next.memory.sense(next.cave, next.olm)
  latest = news.between(@now, next, resting.at)
  entries = latest.map(item => Entry { month: next.olm.age, at: next.olm.at, news: item })
  Life { now: next, latest, journal: @journal + entries }
}
