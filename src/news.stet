// What the olm notices in a month, and which of it ends a wait.
import ./calendar { year }
import ./cave { Cave, Peril }
import ./grid { Chamber, Direction }
import ./memory { Memory, Scent }
import ./olm { Fate, Olm }

// What the player can choose to wait for.
pub type Event = flood | shrimp | scent | passage

pub type Change = dissolved | scoured | silted

pub type Danger =
  | hazard(Peril, Chamber)
  | rising_water
  | swept_away
  | hunger(steps_left: Int)
  | age(years: Int)

pub type News =
  | flood
  | meal
  | scent(Scent)
  | met_mate
  | passage(Direction, Change)
  | danger(Danger)
  | ended(Fate)

// The olm is warned as it gets down to each of these numbers of steps, and reaches each of these
// ages.
const hunger_warnings = [10, 3, 0]
const age_warnings = [80, 95]

pub fn News.ends_wait(self, chosen: [Event]) -> Bool {
  match self {
    :flood => chosen.has(:flood)
    :meal => chosen.has(:shrimp)
    :scent(_) | :met_mate => chosen.has(:scent)
    :passage(_, _) => chosen.has(:passage)
    :danger(_) | :ended(_) => true
  }
}

// The olm and its world at the end of one month.
pub data Situation { cave: Cave, olm: Olm, memory: Memory }

pub fn Situation.feels_rising_water(self) -> Bool {
  is_near_stream =
    @cave.stream.has(@olm.at) or @memory.threats.any(felt => felt.threat.peril is :washout)
  @cave.is_flood_coming() and is_near_stream
}

// `rested_at` is where the olm spent the month, after any step and before any flood moved it.
pub fn between(before: Situation, after: Situation, rested_at: Chamber) -> List<News> {
  var news = List<News>()
  if after.cave.is_flooding { news.push(:flood) }
  if after.olm.at != rested_at { news.push(:danger(:swept_away)) }
  if after.olm.meals > before.olm.meals { news.push(:meal) }
  if after.olm.mate is :following and before.olm.mate is :wandering(_) { news.push(:met_mate) }
  if after.olm.fate is some(fate) { return news + [:ended(fate)] }

  if after.olm.at == rested_at {
    news.append(passage_changes(before.cave, after.cave, rested_at))
  }

  for scent in after.memory.scents {
    if not before.memory.scents.has(scent) { news.push(:scent(scent)) }
  }

  for danger in new_dangers(before, after) { news.push(:danger(danger)) }
  news
}

fn passage_changes(before: Cave, after: Cave, at: Chamber) -> List<News> {
  grid.exits(at).filter_map(way => {
    change: Change = match (before.passages[way.wall], after.passages[way.wall]) {
      (:crack(_), :open(_)) => :dissolved
      (:silt, :open(_)) => :scoured
      (:open(_), :silt) => :silted
      else => return none
    }

    News.passage(way.direction, change)
  })
}

fn new_dangers(before: Situation, after: Situation) -> List<Danger> {
  var dangers = List<Danger>()
  steps_left = after.olm.steps_left()
  if hunger_warnings.any(steps => steps_left <= steps < before.olm.steps_left()) {
    dangers.push(:hunger(steps_left))
  }

  if age_warnings.any(years => after.olm.age == years * year) {
    dangers.push(:age(after.olm.age / year))
  }

  if after.feels_rising_water() and not before.feels_rising_water() { dangers.push(:rising_water) }
  for felt in after.memory.threats {
    // The rising water stands for every washout.
    if felt.threat.peril is not :washout and not before.memory.threats.has(felt) {
      dangers.push(:hazard(felt.threat.peril, felt.at))
    }
  }

  dangers
}
