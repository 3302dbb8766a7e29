// What the olm notices in a month, and which of it ends a wait.
import ./calendar { year }
import ./cave { Cave, Peril }
import ./grid { Chamber, Direction }
import ./memory { FeltThreat, Memory, Scent, can_feel }
import ./olm { Fate, Olm, Satiety }
import ./reasons

// What the player can choose to wait for.
pub type Event = flood | shrimp | scent | passage | meal | pool

pub type PassageChange = dissolved | scoured | silted

pub type PoolChange = muddied | settled

pub type Danger =
  | hazard(Peril, Chamber)
  | rising_water
  | swept_away
  | hunger(steps_left: Int)
  | age(years: Int)

pub type News =
  | flood
  | meal
  | uneaten_shrimp(Satiety)
  | scent(Scent)
  | met_mate
  | passage(Direction, PassageChange)
  | pool(Chamber, PoolChange)
  | danger(Danger)
  | ended(Fate)

// The olm is warned as it gets down to each of these numbers of steps, and reaches each of these
// ages.
const hunger_warnings = [10, 3, 0]
const age_warnings = [80, 95]

pub fn News.ends_wait(self, chosen: [Event]) -> Bool {
  match self {
    :flood => chosen.has(:flood)
    :meal => chosen.has(:shrimp) or chosen.has(:meal)
    :uneaten_shrimp(_) => chosen.has(:shrimp)
    :scent(_) | :met_mate => chosen.has(:scent)
    :passage(_, _) => chosen.has(:passage)
    :pool(_, _) => chosen.has(:pool)
    :danger(_) | :ended(_) => true
  }
}

// The olm and its world at the end of one month.
pub data Situation { cave: Cave, olm: Olm, memory: Memory }

pub spec fn Situation.is_sound(self) -> Bool {
  @cave.is_sound() and @memory.has_felt_threats(@cave, @olm)
}

// What the news takes for granted about two months in a row.
pub spec fn Situation.follows(self, before: Situation) -> Bool {
  before.is_sound()
    and @is_sound()
    and @cave.has_weathered(before.cave)
    and @pools_follow(before)
    and @olm.energy >= before.olm.energy - 25
}

// The part of that which the news of pools needs: a month has passed in a sound cave, its pools are
// where they were, and their mud is what came of last month's.
pub spec fn Situation.pools_follow(self, before: Situation) -> Bool {
  before.cave.is_sound()
    and @cave.month == before.cave.month + 1
    and @cave.pools == before.cave.pools
    and @cave.has_mud_after(before.cave)
}

pub fn Situation.feels_rising_water(self) -> Bool {
  claim if @is_sound() { result == reasons.is_water_rising(self) }

  prove every at: Chamber {
    if @is_sound() and @cave.threat(at) is some(threat) {
      @memory.threats.has(FeltThreat { at, threat }) == can_feel(@cave, @olm, at)
    }
  }

  is_near_stream =
    @cave.stream.has(@olm.at) or @memory.threats.any(felt => felt.threat.peril is :washout)
  @cave.is_flood_coming() and is_near_stream
}

// `rested_at` is where the olm spent the month, after any step and before any flood moved it.
pub fn between(before: Situation, after: Situation, rested_at: Chamber) -> List<News> {
  spec is_alive = after.olm.fate is none
  claim result.has(:flood) == after.cave.is_flooding
  claim result.has(:meal) == (after.olm.meals > before.olm.meals)
  claim every satiety: Satiety {
    result.has(:uneaten_shrimp(satiety))
      == (is_alive and reasons.is_sensed(:uneaten_shrimp(satiety), before, after))
  }

  claim result.has(:met_mate)
    == (after.olm.mate is :following and before.olm.mate is not :following)
  claim every fate: Fate { result.has(:ended(fate)) == (after.olm.fate == fate) }
  claim every scent: Scent {
    result.has(:scent(scent))
      == (is_alive and after.memory.scents.has(scent) and not before.memory.scents.has(scent))
  }

  claim if is_alive and after.olm.at == rested_at and after.follows(before) {
    result.any(item => item is :passage(_, _)) == reasons.has_happened(:passage, before, after)
  }

  claim if after.olm.fate is not some(:killed(_)) and after.pools_follow(before) {
    every at: Chamber {
      every change: PoolChange {
        result.has(:pool(at, change)) == reasons.is_sensed(:pool(at, change), before, after)
      }
    }
  }

  claim if is_alive and after.follows(before) {
    result.any(item => item is :danger(_))
      == (after.olm.at != rested_at or reasons.is_new_warning(before, after))
  }

  claim if after.memory.is_update_of(before.memory, after.cave, after.olm)
      and after.is_sound()
      and after.pools_follow(before)
      and (after.olm.at == rested_at or reasons.is_felt(:swept_away, after)) {
    every item in result { reasons.is_sensed(item, before, after) }
  }

  var news = List<News>()
  if after.cave.is_flooding { news.push(:flood) }
  if after.olm.at != rested_at { news.push(:danger(:swept_away)) }
  has_eaten = after.olm.meals > before.olm.meals
  if has_eaten { news.push(:meal) }
  if after.olm.mate is :following and before.olm.mate is :wandering(_) { news.push(:met_mate) }
  if after.olm.fate is not some(:killed(_)) { news.append(pool_changes(before, after)) }
  if after.olm.fate is some(fate) { return news + [:ended(fate)] }

  if after.cave.has_shrimp(after.olm.at) and not has_eaten {
    news.push(:uneaten_shrimp(after.olm.satiety()))
  }

  if after.olm.at == rested_at {
    news.append(passage_changes(before.cave, after.cave, rested_at))
  }

  spec has_passage_news = news.any(item => item is :passage(_, _))
  prove has_passage_news
    == (after.olm.at == rested_at
      and not passage_changes(before.cave, after.cave, rested_at).is_empty())
  for scent in after.memory.scents {
    if not before.memory.scents.has(scent) { news.push(:scent(scent)) }
  }

  prove news.any(item => item is :danger(_)) == (after.olm.at != rested_at)
  for danger in new_dangers(before, after) { news.push(:danger(danger)) }

  news
}

fn passage_changes(before: Cave, after: Cave, at: Chamber) -> List<News> {
  claim every item in result {
    item is :passage(direction, change)
      and reasons.exit_change(before, after, at, direction) == change
  }

  claim if after.has_weathered(before) {
    result.is_empty() == every to: Chamber {
      before.is_open_between(at, to) == after.is_open_between(at, to)
    }
  }

  grid.exits(at).filter_map(way => {
    change: PassageChange = match (before.passages[way.wall], after.passages[way.wall]) {
      (:crack(_), :open(_)) => :dissolved
      (:silt, :open(_)) => :scoured
      (:open(_), :silt) => :silted
      else => return none
    }

    News.passage(way.direction, change)
  })
}

fn pool_changes(before: Situation, after: Situation) -> List<News> {
  claim every item in result { item is :pool(_, _) }
  claim if after.pools_follow(before) {
    every at: Chamber {
      every change: PoolChange {
        result.has(:pool(at, change)) == reasons.is_sensed(:pool(at, change), before, after)
      }
    }
  }

  var news = List<News>()
  for index, at in after.cave.pools {
    invariant if after.pools_follow(before) {
      every done in after.cave.pools[..index] {
        every change: PoolChange {
          if reasons.is_sensed(:pool(done, change), before, after) { news.has(:pool(done, change)) }
        }
      }
    }

    mud = after.cave.mud[at]
    if mud != before.cave.mud[at] and memory.smelled_chambers(after.cave, after.olm).has(at) {
      news.push(:pool(at, if mud is none { :settled } else { :muddied }))
    }
  }

  news
}

fn new_dangers(before: Situation, after: Situation) -> List<Danger> {
  claim if after.is_sound() {
    every danger in result { reasons.is_felt(danger, after) }
  }

  claim if after.follows(before) { result.is_empty() != reasons.is_new_warning(before, after) }

  var dangers = List<Danger>()
  steps_left = after.olm.steps_left()
  if hunger_warnings.any(steps => steps_left <= steps < before.olm.steps_left()) {
    dangers.push(:hunger(steps_left))
  }

  if age_warnings.any(years => after.olm.age == years * year) {
    dangers.push(:age(after.olm.age / year))
  }

  if after.feels_rising_water() and not before.feels_rising_water() { dangers.push(:rising_water) }
  spec was_calm = dangers.is_empty()
  for index, felt in after.memory.threats {
    invariant dangers.is_empty()
      == (was_calm and every done in after.memory.threats[..index] {
        done.threat.peril is :washout or before.memory.threats.has(done)
      })

    // The rising water stands for every washout.
    if felt.threat.peril is not :washout and not before.memory.threats.has(felt) {
      dangers.push(:hazard(felt.threat.peril, felt.at))
    }
  }

  prove every at: Chamber {
    if after.is_sound() and after.cave.threat(at) is some(threat) {
      after.memory.threats.has(FeltThreat { at, threat }) == can_feel(after.cave, after.olm, at)
    }
  }

  dangers
}
