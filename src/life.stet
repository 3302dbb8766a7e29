// One life in one cave, and the two things that a player can do with it: step and wait.
part proofs/life

import ./calendar { Month }
import ./cave { Cave, Threat, keeps_one_stream, only_a_flood_freshens_mud }
import ./grid { Chamber, Direction }
import ./memory { Memory, Scent, begins_true, stays_true }
import ./news { Event, News, PoolChange, Situation }
import ./olm { Fate, Olm, Satiety }
import ./reasons { should_end_wait }

// A line of the journal. `at` is where the olm was.
pub data Entry { month: Month, at: Chamber, news: News }

pub type Life {
  pub readonly now: Situation,
  // What the olm noticed in the latest month, and in all of them.
  pub readonly latest: List<News> = [],
  pub readonly journal: List<Entry> = [],
}
  claim @now.olm.age == @now.cave.month
  claim @now.is_sound()
  claim @now.memory.is_true_to(@now.cave)
  claim @now.cave.has_one_stream() and @now.cave.has_fresh_mud_where_flooded()
  claim @now.memory.mud[@now.olm.at] == @now.cave.mud[@now.olm.at]
  // However a life is played, it's won just when the olm has survived, in a clear pool with its
  // mate.
  claim if @now.olm.fate is not some(:killed(_) | :starved) {
    (@now.olm.fate is some(:nested))
      == (@now.olm.mate is :following
        and @now.cave.pools.has(@now.olm.at)
        and @now.cave.mud[@now.olm.at] is none)
  }
  claim every method {
    if old @now.olm.mate is :following { @now.olm.mate is :following }
  }

pub fn Life.new(take cave: Cave, olm: Olm) -> Life {
  require olm.age == cave.month
  proved require olm.is_hatchling() and cave.is_sound()
  proved require cave.has_one_stream() and cave.has_fresh_mud_where_flooded()

  claim result.now.memory.is_update_of(Memory {}, result.now.cave, olm)
  claim result.now.olm == olm and result.journal.is_empty()

  var memory = Memory {}
  memory.sense(cave, olm)
  proof begins_true(memory, cave, olm)
  Life { now: Situation { cave, olm, memory } }
}

pub fn Life.age(self) -> Month { @now.olm.age }

pub fn Life.is_over(self) -> Bool { @now.olm.fate is not none }

// What threatens the olm's own chamber.
pub fn Life.threat(self) -> Threat? { @now.cave.threat(@now.olm.at) }

pub proof fn pools_are_never_threatened(life: Life, pool: Chamber) {
  require life.now.cave.pools.has(pool)

  claim life.now.cave.threat(pool) is none and life.now.cave.strike(pool) is none
}

// Until a rockfall or a trout strikes, one step leads from it to a chamber that nothing threatens.
pub proof fn hazards_leave_a_way_out(life: Life) {
  require life.threat() is some(threat) and threat.peril is not :washout and threat.due > life.age()

  claim any direction: Direction {
    grid.exit(life.now.olm.at, direction) is some(way)
      and life.now.cave.passages[way.wall].is_open()
      and life.now.cave.threat(way.to) is none
  }
}

// Takes a step, which takes a month. It fails with the olm's reason if it won't.
pub fn Life.step(edit self, direction: Direction) {
  require not @is_over()
  claim if succeeds { is_step(old self, self, direction) }
  claim if fails { is_refusal(old self, self, direction) }

  var moved = copy @now.olm
  moved.step(@now.cave, direction)
  self = @month_later(moved)
}

pub spec fn is_step(before: Life, after: Life, direction: Direction) -> Bool {
  (from, cave, olm) = (before.now.olm.at, after.now.cave, after.now.olm)
  way = grid.exit(from, direction) else return false
  is_swept = cave.is_flooding and cave.stream.has(way.to) and cave.stream.has(olm.at)

  // The cave comes out just as if the olm had lain still. A step never kills the olm, though it may
  // take its last month.
  olm.age == before.age() + 1
    and olm.steps == before.now.olm.steps + 1
    and before.now.cave.is_open_between(from, way.to)
    and (olm.at == way.to or is_swept)
    and cave == before.now.cave.next_month()
    and olm.fate is none | some(:nested | :old_age)
}

// Whether nothing changed, and there was a reason not to step.
pub spec fn is_refusal(before: Life, after: Life, direction: Direction) -> Bool {
  now = before.now
  identical(after, before)
    and if grid.exit(now.olm.at, direction) is some(way) {
      now.olm.steps_left() == 0
        or not now.cave.passages[way.wall].is_open()
        or (now.cave.threat(way.to) is some(threat) and threat.due <= before.age() + 1)
    }
}

// Lies still until something chosen happens or there's a danger, for `limit` months at most.
pub fn Life.wait(edit self, chosen: [Event], limit: Int) {
  require not @is_over() and limit >= 1
  spec began = old @age()

  claim is_wait(old self, self, chosen, limit)

  // It can't kill an olm that had no warning when it began.
  claim if @now.olm.fate is some(:killed(_)) {
    @age() == began + 1 and (old self).threat() is not none
  }

  claim if @now.olm.fate is some(:starved) { (old @now.olm).steps_left() == 0 }
  claim if @now.olm.fate is some(:old_age) { began >= 95 * 12 and @age() == 100 * 12 }

  // A wait for a meal never runs past one: the olm can only have eaten in its last month.
  claim if chosen.has(:meal) {
    @now.olm.meals == old @now.olm.meals + if @latest.has(:meal) { 1 } else { 0 }
  }

  // A threat that finds it lying still, or that a flood carries it to, leaves it four months.
  claim if (old self).threat() is none and @threat() is some(threat) { threat.due >= @age() + 4 }

  for done in 0..limit {
    invariant not @is_over() and @age() == began + done
    invariant identical(self, rested(old self, done))
    invariant every earlier in 1..=done { not has_reason(old self, earlier, chosen) }
    invariant done == 0 or @threat() is none
    invariant if chosen.has(:meal) {
      @now.olm.meals == old @now.olm.meals and (done == 0 or not @latest.has(:meal))
    }

    invariant began >= 95 * 12 or @age() < 95 * 12
    invariant (old @now.olm).steps_left() == 0 or @now.olm.steps_left() > 0

    proof news_is_true(self, chosen)
    self = @next_month()
    if @ends_wait(chosen) { return }
  }
}

// Whether a wait for `chosen`, of `limit` months at most, leads from one life to the other.
pub spec fn is_wait(before: Life, after: Life, chosen: [Event], limit: Int) -> Bool {
  months = after.age() - before.age()

  // What's chosen, and the limit, decide only how long it lasts.
  is_its_months = 1 <= months <= limit and identical(after, rested(before, months))

  // It ends in the first month that gives it a reason to.
  is_its_months
    and (months == limit or has_reason(before, months, chosen))
    and every earlier in 1..months { not has_reason(before, earlier, chosen) }
}

// Whether this month of a wait, counting from 1, should be its last.
spec fn has_reason(life: Life, month: Int, chosen: [Event]) -> Bool {
  should_end_wait(rested(life, month - 1).now, rested(life, month).now, chosen)
}

// The life after lying still for this long, one month at a time.
pub spec fn rested(life: Life, months: Int) -> Life {
  if months <= 0 { life } else { rested(life, months - 1).next_month() }
}

fn Life.next_month(take self) -> Life {
  if @is_over() { self } else { @month_later(@now.olm) }
}

// A threat to the olm's own chamber ends every month's wait, and not only the first.
fn Life.ends_wait(self, chosen: [Event]) -> Bool {
  @is_over() or @threat() is not none or @latest.any(item => item.ends_wait(chosen))
}

// This is the only way that time passes. `resting` is the olm after any step.
fn Life.month_later(take self, resting: Olm) -> Life {
  require resting.fate is none and resting.age == @now.cave.month
  proved require resting.mate == @now.olm.mate

  claim result.now.cave == (old @now.cave).next_month()
  claim result.now.memory.is_update_of(old @now.memory, result.now.cave, result.now.olm)
  claim if old @now.olm.mate is :wandering(from) {
    result.now.olm.has_mate_come_from(from, result.now.cave)
  }

  // No pair nests in a flood's fresh mud, or in older mud that has longer to settle.
  claim if result.now.olm.fate is some(:nested) {
    not result.now.cave.is_muddied(result.now.olm.at)
      and if (old @now.cave).mud[result.now.olm.at] is some(settles) { settles <= result.age() }
  }

  // Unless it's killed, the olm misses no change in a pool that it can smell.
  claim every at: Chamber {
    every change: PoolChange {
      if reasons.is_sensed(:pool(at, change), old @now, result.now) {
        result.latest.has(:pool(at, change)) or result.now.olm.fate is some(:killed(_))
      }
    }
  }

  // The journal gains this month's news, and that's only what the olm sensed.
  claim every item in result.latest { reasons.is_sensed(item, old @now, result.now) }
  claim result.journal
    == old @journal
      + result.latest.map(item => Entry { month: result.age(), at: result.now.olm.at, news: item })

  var next = Situation { cave: @now.cave.next_month(), olm: resting, memory: copy @now.memory }
  next.olm.live_month(next.cave)
  next.memory.sense(next.cave, next.olm)
  proof keeps_one_stream(@now.cave, next.cave)
  proof only_a_flood_freshens_mud(@now.cave, next.cave)
  proof stays_true(@now.memory, @now.cave, next.memory, next.cave, next.olm)
  latest = news.between(@now, next, resting.at)
  entries = latest.map(item => Entry { month: next.olm.age, at: next.olm.at, news: item })
  Life { now: next, latest, journal: @journal + entries }
}
