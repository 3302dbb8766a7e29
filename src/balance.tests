// Is the game fair to someone who can't see the cave? This player knows only what the screen shows.
import ./calendar { decade }
import ./grid { Chamber, Exit, chamber_count }
import ./life { Life }
import ./memory { Source }
import ./scout

const unreachable = 1_000_000

// A guess at the energy that it takes to get through a wall, including the wait.
fn effort(life: Life, way: Exit) -> Int {
  if life.now.memory.threats.any(felt => felt.at == way.to) { return 300 }
  passage = life.now.memory.passages[way.wall] else return 150
  match passage {
    :rock => unreachable
    :crack(opens) => 25 + max(opens - life.age(), 0)
    :open(closes) if closes > life.age() => 25
    :stream => 25
    :open(_) | :silt => 230
  }
}

// Where the mate or a pool was smelled, or else the unexplored chambers where one might be.
fn goals(life: Life) -> List<Chamber> {
  wanted: Source = if life.now.olm.mate is :following { :pool } else { :mate }
  smelled = life.now.memory.scents.filter(scent => scent.source == wanted).map(scent => scent.at)
  if not smelled.is_empty() { return smelled }
  List
    .filled_by(chamber_count, at => Chamber(at))
    .filter(
      at => not life.now.memory.is_known[at] and grid.column_of(at) >= 7 and grid.row_of(at) < 2
    )
}

// Returns none in a pool with the mate, where it waits for the mud to settle.
fn best_exit(life: Life) -> Exit? {
  if life.now.olm.mate is :following and life.now.cave.pools.has(life.now.olm.at) { return none }
  var to_goal = [unreachable; chamber_count]
  for goal in goals(life) { to_goal[goal] = 0 }
  for _ in 0..12 {
    for from in 0..chamber_count {
      for way in grid.exits(from) {
        to_goal[from] = min(to_goal[from], effort(life, way) + to_goal[way.to])
      }
    }
  }

  grid.exits(life.now.olm.at).min_by(way => effort(life, way) + to_goal[way.to])
}

// Returns false if the olm refuses.
fn try_step(edit life: Life, way: Exit?) -> Bool {
  life.step((way else return false).direction) catch _ { return false }
  true
}

fn play(number: scout.CaveNumber) -> Life {
  start = scout.fair_start(number)
  var life = Life.new(start.cave, start.olm)
  while not life.is_over() {
    way = if life.threat() is none {
      best_exit(life)
    } else {
      life.now.cave.open_exits(life.now.olm.at)
        .min_by(out => (effort(life, out), out.direction != :left))
    }

    if not try_step(edit life, way) { life.wait([:passage, :scent], decade) }
  }

  life
}

test "a player who never looks for food wins most caves, but not all" {
  lives = List.filled_by(40, index => play(index + 1))
  expect 20 <= lives.count(life => life.now.olm.fate is some(:nested)) <= 35
}

test "a player who heeds warnings is killed only when too weak to swim" {
  olm = play(each(100..140)).now.olm
  expect olm.fate is not some(:killed(_)) or olm.steps_left() == 0
}
