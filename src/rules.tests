// The rules, tried on whole lives of random moves. The models here are written from
// the spec's words, and look at the cave itself and not at the olm's news or memory.
import random
import ./calendar { lifespan }
import ./cave { Cave, Passage }
import ./fixtures { after_wait, dig, each_month_of_life, lie_still_until, solid_cave }
import ./grid { Chamber, Direction }
import ./life { Life }
import ./news { Event, News }
import ./olm { Olm }
import ./senses { Knowledge }

type Move = step(Direction) | wait(chosen: List<Event>, limit: Int)

// Plays a life at random, waiting for any of `events`, and calls `check` with each move before it's
// made.
fn each_move(seed: u64, events: [Event], check: fn(Life, Move)) -> Life {
  var rng = random.new(seed)
  var life = Life.new(Cave.new(seed), Olm.new(rng.below(55), mate_at: rng.below(55)))
  while not life.is_over() {
    if rng.chance(0.5) {
      direction = Direction.all[rng.below(4)]
      check(life, :step(direction))
      life.step(direction) catch _ {}
      continue
    }

    chosen = rng.sample(events, rng.below(events.size + 1))
    limit = [1, 12, 120, lifespan][rng.below(4)]
    check(life, :wait(chosen, limit))
    life.wait(chosen, limit)
  }

  life
}

test "a long wait gives the same life as the same time month by month" (seed: u64) {
  _ = each_move(seed, Event.all, (life, move) => {
    :wait(chosen, limit) = move else return
    at_once = after_wait(life, chosen, limit)
    var by_months = copy life
    for _ in life.age()..at_once.age() { by_months.wait([], 1) }
    expect by_months == at_once
  })
}

test "the cave comes out the same whatever the olm does" (seed: u64) {
  life = each_move(seed, Event.all, (_, _) => {})
  var untouched = Cave.new(seed)
  for _ in 0..life.age() { untouched.pass_month() }
  expect life.now.cave == untouched
}

fn happened(event: Event, before: Life, after: Life, has_new_scent: Bool) -> Bool {
  match event {
    :flood => after.now.cave.is_flooding
    :shrimp => after.now.cave.has_shrimp(after.now.olm.at)
    :passage =>
      before.now.cave.open_exits(before.now.olm.at) != after.now.cave.open_exits(before.now.olm.at)
    :scent =>
      has_new_scent or (after.now.olm.mate is :following and before.now.olm.mate is not :following)
    :meal => after.now.olm.energy > before.now.olm.energy
    :pool => not pool_news(before, after).is_empty()
  }
}

fn will_strike(take cave: Cave, at: Chamber) -> Bool {
  while cave.hazards[at] is some(hazard) {
    // The cave can't be played past the century.
    if cave.month == lifespan {
      return hazard.peril is :rockfall or hazard.due < cave.next_flood
    }

    cave.pass_month()
    if cave.strike(at) is not none { return true }
    if cave.hazards[at] != hazard { break }
  }

  false
}

// The rockfalls and trout that will strike the olm's chamber, or one open passage from it.
fn hazards_in_reach(life: Life) -> List<Int> {
  cave = life.now.cave
  near = cave.open_exits(life.now.olm.at).map(way => Int(way.to)) + [life.now.olm.at]
  near.filter(at => will_strike(cave, at))
}

fn is_water_rising(life: Life) -> Bool {
  cave = life.now.cave
  last_three = cave.stream[cave.stream.size - 3..]
  cave.next_flood - cave.month <= 4
    and (cave.stream.has(life.now.olm.at)
      or cave.open_exits(life.now.olm.at).any(way => last_three.has(way.to)))
}

fn is_in_danger(before: Life, after: Life) -> Bool {
  after.now.cave.threat(after.now.olm.at) is not none
    or hazards_in_reach(after).any(at => not hazards_in_reach(before).has(at))
    or (is_water_rising(after) and not is_water_rising(before))
    or after.now.olm.at != before.now.olm.at
    or (after.now.olm.energy is 275 | 100 | 25 and before.now.olm.energy > after.now.olm.energy)
    or after.age() is 960 | 1140
}

fn check_waits(seed: u64, events: [Event]) {
  var known = Knowledge {}
  _ = each_move(seed, events, (life, move) => {
    _ = known.learn(life.now.cave, life.now.olm)
    :wait(chosen, limit) = move else return
    var slow = copy life
    for _ in 0..limit {
      before = slow
      slow.wait([], 1)
      has_new_scent = known.learn(slow.now.cave, slow.now.olm)
      if slow.is_over() or is_in_danger(before, slow) { break }
      if chosen.any(event => happened(event, before, slow, has_new_scent)) { break }
    }

    expect after_wait(life, chosen, limit).age() == slow.age()
  })
}

test "a wait ends at the first chosen event or danger, and no sooner" (seed: u64) {
  check_waits(seed, Event.all)
}

test "a wait doesn't end for a trout nearby that a flood will flush out" {
  // The seed leads to that trout only with these events to draw from.
  check_waits(59912, [:flood, :shrimp, :scent, :passage])
}

test "the olm remembers just the walls, scents and mud that it has sensed" (seed: u64) {
  var known = Knowledge {}
  each_month_of_life(seed, (life, _) => {
    _ = known.learn(life.now.cave, life.now.olm)
    expect Set.of(life.now.memory.scents) == known.scents
    for wall, passage in life.now.memory.passages { expect passage == known.walls.get(wall) }
    for at, mud in life.now.memory.mud { expect mud == known.mud.get(at) }
  })
}

// What became of the pools that the olm can smell, going by how many months of mud each has left.
fn pool_news(before: Life, after: Life) -> List<News> {
  cave = after.now.cave
  smelled = senses.smelled_chambers(cave, after.now.olm)
  cave.pools.filter(at => smelled.has(at)).filter_map(at => {
    if cave.mud[at] == cave.month + 84 { return News.pool(at, :muddied) }
    if before.now.cave.mud[at] == cave.month { News.pool(at, :settled) } else { none }
  })
}

test "the journal tells of just the changes in pools that the olm can smell" (seed: u64) {
  each_month_of_life(seed, (before, after) => {
    is_killed = after.now.olm.fate is some(:killed(_))
    expected = if is_killed { List<News>() } else { pool_news(before, after) }
    expect after.latest.filter(item => item is :pool(_, _)) == expected
  })
}

// Returns the life with its pools as clear, or as muddy, as they can be.
fn with_water(life: Life, is_muddy: Bool) -> Life {
  var cave = copy life.now.cave
  for pool in cave.pools {
    cave.mud[pool] = if is_muddy { cave.month + 84 } else { none }
  }

  Life.new(cave, life.now.olm)
}

test "until the pair nest, mud makes no difference to steps, scents, shrimp or the mate" {
  _ = each_move(u64(each(0..20)), Event.all, (life, move) => {
    var twins = [with_water(life, false), with_water(life, true)]
    for edit twin in twins {
      match move {
        :step(direction) => twin.step(direction) catch _ {}
        :wait(chosen, _) => twin.wait(chosen.filter(event => event != :pool), 12)
      }
    }

    (clear, muddy) = (twins[0].now, twins[1].now)
    if clear.olm.fate is some(:nested) { return }
    expect clear.olm == muddy.olm and clear.memory.scents == muddy.memory.scents
  })
}

test "the mate comes only through open passages, and then follows for good" (seed: u64) {
  each_month_of_life(seed, (before, after) => {
    now = after.now
    match (before.now.olm.mate, now.olm.mate) {
      (:following, mate) => expect mate is :following
      (:wandering(from), mate) => {
        to = if mate is :wandering(at) { at } else { now.olm.at }
        expect to == from or now.cave.open_exits(from).any(way => way.to == to)
        expect (mate is :following) == (from == now.olm.at or to == now.olm.at)
      }
    }
  })
}

test "energy is what time, steps and the journal's meals leave" (seed: u64) {
  life = each_move(seed, Event.all, (_, _) => {})
  meals = life.journal.count(entry => entry.news is :meal)
  expect life.now.olm.energy == 1001 - life.age() - 24 * life.now.olm.steps + 75 * meals
}

// Whether some steps in a row get the olm out from under its threat.
fn can_flee(life: Life) -> Bool {
  life.threat() is none or life.is_over() or Direction.all.any(direction => {
    var fled = copy life
    fled.step(direction) catch _ { return false }
    can_flee(fled)
  })
}

test "an olm with three steps left can flee any threat that finds it lying still" (seed: u64) {
  each_month_of_life(seed, (before, after) => {
    is_found = before.threat() is none and after.now.olm.steps == before.now.olm.steps
    if is_found and after.now.olm.steps_left() >= 3 { expect can_flee(after) }
  })
}

test "fleeing a washout at the spring can take all three steps" {
  (next_flood, steps_left) = each((905, 3), (906, 2))

  // The olm fasts above the spring, and silt closes the way back as it steps down.
  var cave = Cave { ..solid_cave(), next_flood }
  for from in 51..54 { dig(edit cave, from, :right, :stream) }
  dig(edit cave, 43, :down, :open(next_flood - 5))
  var life = Life.new(cave, Olm.new(43, mate_at: 32))
  lie_still_until(edit life, next_flood - 6)
  life.step(:down)
  while life.threat() is none { life.wait([], lifespan) }
  expect life.now.olm.steps_left() == steps_left and can_flee(life) == (steps_left == 3)
}
