import random
import extra/tui
import ./cave { Cave, Passage, Peril, Threat }
import ./fixtures {
  dig, each_month_of_life, joined_to_stream, lie_still_until, never_due, olm_aged, short_stream,
  solid_cave, swim_across, tired_life,
}
import ./grid
import ./life { Entry }
import ./news { Danger, News }
import ./reading { journal_rows, journal_text, status_line }
import ./screen
import ./senses
import ./words

// Only this module can set an App's fields, so these let any test put the game in a given state.
pub fn with_life(state: App, life: Life) -> App { App { ..state, life } }

pub fn with_outcome(state: App, outcome: Outcome) -> App { App { ..state, outcome } }

// Returns the text of the smallest screen, with this life in place of the game's own.
pub fn screen_of(state: App, life: Life) -> Text { screen.draw(with_life(state, life), 24).text() }

// Returns the cave with everything changed that's beyond an olm's senses at this place.
fn with_distance_changed(take cave: Cave, at: grid.Chamber) -> Cave {
  smelled = cave.within(3, at, :open_passages)
  near_walls = smelled.flat_map(near => grid.exits(near).map(way => way.wall))
  far = List
    .filled_by(grid.chamber_count, index => grid.Chamber(index))
    .filter(other => not smelled.has(other))
  for wall in 0..grid.wall_count {
    if not near_walls.has(wall) { cave.passages[wall] = :silt }
  }

  for chamber in far {
    cave.hazards[chamber] = Threat { peril: :rockfall, due: 4, ends: 5 }
  }

  cave.pools = cave.pools.filter(pool => smelled.has(pool)) + [far[0]]
  for edit colony in cave.colonies {
    if not smelled.has(colony) { colony = far[1] }
  }

  cave.next_flood += 1
  cave
}

test "the screen gives away nothing that the olm can't sense" {
  state = App.new(1)
  cave = Cave.new(u64(each(0..4)))
  at = each(0, 16, 27, 38, 54)
  body = Olm.new(at, mate_at: 5)
  shown = screen.draw(with_life(state, Life.new(cave, body)), 24)
  changed = screen.draw(with_life(state, Life.new(with_distance_changed(cave, at), body)), 24)
  expect shown.runs() == changed.runs()
}

// Returns the cave with all changed that this olm can't sense, even in the next chamber but one.
fn with_unsensed_changed(take cave: Cave, body: Olm) -> Cave {
  felt = senses.felt_chambers(cave, body)
  felt_walls = senses.felt_walls(cave, body)
  smelled = senses.smelled_chambers(cave, body)
  for wall in 0..grid.wall_count {
    if felt_walls.has(wall) { continue }

    // Each of these carries a scent just as it did.
    cave.passages[wall] = match cave.passages[wall] {
      :rock => :rock
      :stream => :open(cave.month + 1)
      :open(_) => :stream
      :crack(_) => :silt
      :silt => :crack(cave.month + 1)
    }
  }

  for pool in cave.pools {
    if smelled.has(pool) { continue }
    cave.mud[pool] = if cave.mud[pool] is none { cave.month + 30 } else { none }
  }

  cave.pools.retain(pool => smelled.has(pool))
  for at in 0..grid.chamber_count {
    if felt.has(at) { continue }
    rockfall = Threat { peril: :rockfall, due: cave.month + 2, ends: cave.month + 3 }
    cave.hazards[at] = if cave.hazards[at] is none { rockfall } else { none }
    if smelled.has(at) { continue }
    for edit colony in cave.colonies {
      if not smelled.has(colony) { colony = at }
    }
  }

  if cave.next_flood > cave.month + 4 or not felt.any(at => cave.stream.has(at)) {
    cave.next_flood += 30
  }

  cave.seed +%= 1
  cave
}

test "at any age, and in a flood, the screen ignores what the olm can't sense" {
  state = App.new(1)
  var oldest_in_flood = 0
  for seed in 0..8 {
    each_month_of_life(u64(seed), (life, _) => {
      (cave, body) = (life.now.cave, life.now.olm)
      if cave.is_flooding { oldest_in_flood = max(oldest_in_flood, life.age()) }
      if not (cave.is_flooding or life.threat() is not none or life.age() % 25 == 0) { return }
      twin = Life.new(with_unsensed_changed(cave, body), body)
      expect screen.draw(with_life(state, Life.new(cave, body)), 24).runs()
        == screen.draw(with_life(state, twin), 24).runs()
    })
  }

  expect oldest_in_flood > 60 * 12
}

// Returns a life in a cave that's cut in two by a column of rock. The olm's side depends only on
// `seed`. The mate is on the other, and so are a pool and two colonies.
fn split_life(seed: u64, far_seed: u64) -> Life {
  var cave = Cave.new(seed), rng = random.new(far_seed)
  far_passages = Cave.new(far_seed).passages
  for at in 0..grid.chamber_count {
    for way in grid.exits(at) {
      if grid.column_of(at) == 6 or grid.column_of(way.to) == 6 {
        cave.passages[way.wall] = :rock
      } else if grid.column_of(at) > 6 {
        cave.passages[way.wall] = far_passages[way.wall]
      }
    }
  }

  far = List.filled_by(4, _ => grid.chamber_at(rng.between(7, 10), rng.below(grid.rows)))
  cave.stream.retain(at => grid.column_of(at) < 6)
  cave.pools[1] = far[0]
  cave.colonies[2] = far[1]
  cave.colonies[3] = far[2]
  Life.new(cave, Olm.new(grid.chamber_at(5, 1), mate_at: far[3]))
}

test "two lives that differ only behind rock look the same from hatching until they end" {
  start = App.new(1)
  var oldest = 0
  for seed in 0..4 {
    var rng = random.new(seed)
    var twins = [100, 200].map(far => with_life(start, split_life(u64(seed), u64(far + seed))))
    while not twins[0].shown_life().is_over() {
      expect screen.draw(twins[0], 30).runs() == screen.draw(twins[1], 30).runs()
      move = rng.below(16)
      for edit state in twins {
        match move {
          0..=7 if state.lapse is not none => state.advance_lapse()
          _ if state.lapse is not none => state.end_lapse()
          0..=3 => state.step(Direction.all[move])
          4..=9 => state.toggle(Event.all[move - 4])
          10 if state.life.threat() is not none => state.stay()
          else => state.wait()
        }
      }
    }

    // The end shows the whole cave.
    expect screen.draw(twins[0], 30).runs() != screen.draw(twins[1], 30).runs()
    oldest = max(oldest, twins[0].life.age())
  }

  expect oldest > 60 * 12
}

fn expected_warning(danger: Danger) -> Text {
  match danger {
    :hazard(peril, _) => if peril is :trout { "A trout is on the prowl" } else { "The roof groans" }
    :rising_water => "The stream is rising."
    :swept_away => "It sweeps you downstream."
    :hunger(0) => "You're too weak to swim until you eat."
    :hunger(steps) => "only {steps} steps left in you"
    :age(years) => "You're {years}, and"
  }
}

test "every danger is put into words in the month that it's noticed, whatever the last key did" {
  outcome = each(
    Outcome.nothing_yet,
    :stepped,
    :waited(1),
    :refused(:solid_rock),
    :nothing_chosen,
    :under_threat,
  )
  state = with_outcome(App.new(1), outcome)
  var seen = Set<Text>()
  for seed in 0..30 {
    each_month_of_life(
      u64(seed),
      (_, life) => for item in life.latest {
        :danger(danger) = item else continue
        expect journal_text(screen_of(state, life)).contains(expected_warning(danger))
        seen.add(expected_warning(danger))
      },
    )
  }

  expect seen.size == 9
}

// Returns how long it is until this olm, lying still, has an appetite, if it lives to.
fn months_to_appetite(body: Olm) -> Int? {
  var life = Life.new(Cave { ..solid_cave(), month: body.age, stream: [], pools: [] }, body)
  while not life.is_over() {
    life.wait([], 1)
    if life.now.olm.has_appetite() or life.latest.has(:meal) { return life.age() - body.age }
  }

  none
}

test "an uneaten shrimp's sentence gives the real reason, and the first month for a meal" {
  state = App.new(1)
  var seen = Set<Text>()
  for seed in 0..12 {
    // It begins at a colony, and takes a step every so many months, until it starves or grows old.
    cave = Cave { ..short_stream(), seed: u64(seed), colonies: [10, 10, 21, 21] }
    var life = Life.new(cave, Olm.new(10, mate_at: 32)), last_meal = 0
    while not life.is_over() {
      before = life.age()
      if before % (5 + 2 * seed) == 4 or life.threat() is not none {
        swim_across(edit life) catch _ {}
      }

      if life.age() == before { life.wait([], 1) }
      body = life.now.olm
      if life.latest.has(:meal) { last_meal = life.age() }
      if life.is_over() or last_meal == life.age() or not life.now.cave.has_shrimp(body.at) {
        continue
      }

      months = last_meal + 48 - life.age()
      is_full = body.energy + 75 > 1001
      reason = if is_full { "full" } else { "digesting for {words.span(months)} more" }
      expect journal_text(screen_of(state, life)).contains("A shrimp passes, but you're {reason}.")
      if is_full {
        seen.add("full, digesting {months > 0 and last_meal > 0}")
      } else if months_to_appetite(body) is some(waited) {
        expect waited == months
        seen.add("lives to eat")
      } else {
        seen.add("dies first")
      }
    }
  }

  expect seen.size == 4
}

test "a flood's many scents don't push its danger off the screen" {
  cave = Cave {
    ..solid_cave(),
    passages: [Passage.crack(never_due); grid.wall_count],
    pools: [23, 27],
    colonies: [34, 36, 38, 45],
    next_flood: 1,
  }

  var life = Life.new(cave, Olm.new(44, mate_at: 26))
  life.wait([], 1)
  expect life.latest.count(item => item is :scent(_)) == 7
  expect journal_text(screen_of(App.new(1), life)).contains("It sweeps you downstream.")
}

test "a crowded month leaves out its scents, then its mud, and never its dangers" {
  // As the olm turns 80, a flood sweeps it to 47, and muddies a pool on either side.
  var cave = Cave {
    ..solid_cave(),
    month: 959,
    passages: [Passage.crack(never_due); grid.wall_count],
    pools: [23, 27],
    colonies: [34, 36, 38, 45],
    next_flood: 960,
  }

  for from in [23, 34, 27, 38] { dig(edit cave, from, :down, :open(never_due)) }
  var life = Life.new(cave, olm_aged(959, at: 44))
  life.wait([], 1)
  expect life.latest.any(item => item is :scent(_))

  // A refusal takes one of the journal's three rows.
  (outcome, muddied) = each((Outcome.stepped, 2), (Outcome.refused(:solid_rock), 1))
  shown = journal_text(screen_of(with_outcome(App.new(1), outcome), life))
  expect shown.contains("A flood roars through. It sweeps you downstream.")
  expect shown.contains("You're 80, and no olm outlives its century.")
  expect shown.count("The flood muddies the pool") == muddied and not shown.contains("You smell")
}

test "no mix of a flood's other news pushes its dangers off the screen" {
  // The olm is warned of hunger in month 726, and it's swept to 47.
  (next_flood, mate_at) = (each(1, 726), each(26, 47))
  state = with_outcome(App.new(1), each(Outcome.stepped, :refused(:solid_rock)))
  var has_seen_shrimp = false
  for seed in 0..8 {
    var cave = Cave {
      ..solid_cave(),
      seed: u64(seed),
      passages: [Passage.crack(never_due); grid.wall_count],
      pools: [23, 27],
      next_flood,
    }

    // It fasts above the stream, and steps into the flood.
    dig(
      edit cave,
      33,
      :down,
      if next_flood == 1 { :open(never_due) } else { :crack(next_flood - 1) },
    )
    var life = Life.new(cave, Olm.new(33, mate_at))
    lie_still_until(edit life, next_flood - 1)
    life.step(:down)
    expect life.latest.has(:danger(:swept_away))
    if life.now.cave.has_shrimp(47) { has_seen_shrimp = true }
    for item in life.latest {
      :danger(danger) = item else continue
      expect journal_text(screen_of(state, life)).contains(expected_warning(danger))
    }
  }

  expect has_seen_shrimp
}

// A crowded month leaves out its news in this order, by NOTES.md.
table keeping_rank(item: News) -> Int {
  :scent(_)               => 0
  :flood                  => 2
  :danger(_) or :ended(_) => 3
  _                       => 1
}

fn fits_in(rows: Int, entries: [Entry]) -> Bool {
  sentences = Set.of(entries.map(entry => words.entry(entry))).keys()
  tui.wrap([tui.Run { text: sentences.join(" "), style: tui.Style {} }], 75).size <= rows
}

// Checks the journal's rows against the month that ended a wait for `chosen`. Returns whether the
// chosen news was kept ahead of news that would otherwise outrank it.
fn expect_awaited_news(state: App, chosen: [Event], rows: Int) -> Bool {
  shown = journal_rows(screen_of(state, state.life))[..rows].join(" ")
  month = state.life.journal.filter(entry => entry.month == state.life.age())
  told = month.filter(entry => shown.contains(words.entry(entry)))
  awaited = month.filter(entry => keeping_rank(entry.news) < 3 and entry.news.ends_wait(chosen))
  expect month.all(entry => keeping_rank(entry.news) < 3 or told.has(entry))
  if fits_in(rows, month) {
    expect told == month
    return false
  }

  has_room = awaited.any(one => {
    fits_in(rows, month.filter(entry => entry == one or keeping_rank(entry.news) == 3))
  })

  expect has_room == awaited.any(entry => told.has(entry))

  // Nothing else is kept ahead of its rank.
  left_out = month.filter(entry => not told.has(entry)).map(entry => keeping_rank(entry.news))
  promoted = told.filter(entry => left_out.any(rank => rank > keeping_rank(entry.news)))
  expect promoted.all(entry => awaited.has(entry))
  expect Set.of(promoted.map(entry => words.entry(entry))).size <= 1
  not promoted.is_empty()
}

test "only dangers and the life's end crowd out the last of the news that ended a wait" {
  start = App.new(1)
  var promotions = 0
  for seed in 0..60 {
    var rng = random.new(seed)
    life = Life.new(Cave.new(u64(seed)), Olm.new(rng.below(55), mate_at: rng.below(55)))
    var state = with_life(start, life)
    while not state.life.is_over() {
      if state.life.threat() is not none or rng.below(4) == 0 {
        state.step(Direction.all[rng.below(4)])
        if state.life.is_over() { break }
      }

      chosen = [Event.all[rng.below(6)], Event.all[rng.below(6)]]
      for event in Event.all {
        if state.chosen.has(event) != chosen.has(event) { state.toggle(event) }
      }

      if state.life.threat() is none { state.wait() } else { state.stay() }
      state.end_lapse()
      if state.life.latest.size < 3 { continue }
      if expect_awaited_news(state, chosen, 3) { promotions += 1 }

      // A refusal takes one of the journal's rows, and the player may have chosen anew by then.
      var refused = with_outcome(state, :refused(:solid_rock))
      for event in state.chosen { refused.toggle(event) }
      if expect_awaited_news(refused, chosen, 2) { promotions += 1 }
    }
  }

  expect promotions >= 10
}

test "a refused wait leaves the countdown in view, and as many dangers as a month can have" {
  // The olm fasts above the spring, and takes its last step into the rising water as it turns 80.
  var cave = Cave { ..solid_cave(), next_flood: 964 }
  dig(edit cave, 43, :down, :open(never_due))
  var life = Life.new(cave, Olm.new(43, mate_at: 32))
  lie_still_until(edit life, 959)
  life.step(:down)
  var state = with_life(App.new(1), life)
  state.wait()
  expect state.life == life

  shown = screen_of(state, life)
  expect status_line(shown).contains("wash you out of the cave in 4 months")
  expect journal_rows(shown)[2].contains("Press w")
  for danger in [Danger.hunger(0), :age(80), :rising_water] {
    expect journal_rows(shown)[..2].join(" ").contains(expected_warning(danger))
  }
}

test "the status line counts down to whatever is about to kill the olm, or carry it off" {
  state = App.new(1)
  var seen = Set<Text>()
  for seed in 0..40 {
    each_month_of_life(u64(seed), (life, _) => {
      (cave, body) = (life.now.cave, life.now.olm)
      strikes_at = life.threat()?.due else never_due
      (opening, months) = match life.threat() {
        _ if body.energy <= 25 and body.age + body.energy < min(strikes_at, 1201) =>
          ("will starve in", Int(body.energy))
        _ if strikes_at > 1200 and (body.energy <= 25 or life.threat() is not none) =>
          ("century will be over in", 1200 - body.age)
        some(Threat { peril: :rockfall, due, .. }) =>
          ("The roof will fall on you in", due - body.age)
        some(Threat { peril: :trout, due, .. }) => ("A trout will find you here in", due - body.age)
        some(Threat { peril: :washout, due, .. }) => ("wash you out of the cave in", due - body.age)
        none if cave.stream.has(body.at) and cave.next_flood - body.age <= 4 =>
          ("A flood is", cave.next_flood - body.age)
        none => return
      }

      expect status_line(screen_of(state, life)).contains("{opening} {words.span(months)}")
      seen.add(opening)
    })
  }

  expect seen.size == 6
}

// Returns the olm once it has died lying still, or none if a meal, its mate or a new threat comes
// first.
fn foreseeable_death(life: Life) -> Olm? {
  var later = copy life
  while not later.is_over() {
    if later.threat() != life.threat() { return none }
    later.wait([], 1)
    if later.latest.has(:meal) or later.now.olm.fate is some(:nested) { return none }
  }

  later.now.olm
}

test "a countdown gives the death that an olm lying still really meets, and its month" {
  state = App.new(1)
  var seen = Set<Text>()
  for seed in 0..40 {
    each_month_of_life(u64(seed), (life, _) => {
      if life.threat() is none and life.now.olm.energy > 25 { return }
      dead = foreseeable_death(life) else return
      opening = match dead.fate {
        some(:killed(:rockfall)) => "roof will fall on you in"
        some(:killed(:trout)) => "trout will find you here in"
        some(:killed(:washout)) => "wash you out of the cave in"
        some(:starved) => "will starve in"
        else => "century will be over in"
      }

      expect status_line(screen_of(state, life))
        .contains("{opening} {words.span(dead.age - life.age())}.")
      seen.add(opening)
    })
  }

  expect seen.size == 5
}

test "a weak olm of 99 isn't promised more time than its century has left" {
  life = tired_life(96 * 12, steps_left: 0)
  months_left = 1200 - life.age()
  expect life.age() / 12 == 99 and 0 < months_left < life.now.olm.energy
  expect status_line(screen_of(App.new(1), life)).contains("in {words.span(months_left)}.")
}

// Returns this olm in solid rock, with the peril due in its chamber after so many months.
fn life_under_threat(body: Olm, peril: Peril, months: Int) -> Life {
  var cave = Cave { ..solid_cave(), month: body.age, stream: [], pools: [] }
  due = body.age + months
  if peril is :washout {
    cave.stream = [body.at]
    cave.next_flood = due
  } else {
    cave.hazards[body.at] = Threat { peril, due, ends: due + 1 }
  }

  Life.new(cave, body)
}

// Returns olms with one step left or none, some of them in the last months of their century.
fn thin_olms() -> List<Olm> {
  var found = List<Olm>()
  for seed in 0..40 {
    each_month_of_life(u64(seed), (life, _) => if life.now.olm.energy <= 30 {
      found.push(life.now.olm)
    })
  }

  found + last_months(tired_life(96 * 12, steps_left: 0))
}

test "under any threat, the status line advises a move just if the olm has a step left" {
  state = App.new(1)
  var weak_deaths = Set<Text>()
  for body in thin_olms() {
    for peril in Peril.all {
      for months in 1..=4 {
        life = life_under_threat(body, peril, months)
        dead = foreseeable_death(life) else continue
        left = words.span(dead.age - body.age)
        (countdown, advice) = match dead.fate {
          some(:killed(:rockfall)) => ("The roof will fall on you in {left}.", " Move!")
          some(:killed(:trout)) => ("A trout will find you here in {left}.", " Move!")
          some(:killed(:washout)) =>
            ("A flood will wash you out of the cave in {left}.", " Go upstream or aside!")
          some(:starved) => ("You will starve in {left}.", "")
          else => ("Your century will be over in {left}.", "")
        }

        is_weak = body.energy <= 25
        ending = if is_weak { " You're too weak to flee." } else { advice }
        expect status_line(screen_of(state, life)) == countdown + ending
        if is_weak { weak_deaths.add("{dead.fate else panic("it has died")}") }
      }
    }
  }

  expect weak_deaths.size == 5
}

// Returns this olm in a pool that settles after so many months, far from any shrimp.
fn life_in_mud(body: Olm, months: Int) -> Life {
  var cave = Cave { ..solid_cave(), month: body.age, pools: [body.at], stream: [] }
  cave.colonies = [if body.at == 0 { 1 } else { 0 }; 4]
  cave.mud[body.at] = body.age + months
  Life.new(cave, body)
}

test "in a muddy pool, the line warns of starving by the month that it settles" {
  // This olm would starve in 51 months.
  body = olm_aged(950, at: 0)
  state = with_outcome(App.new(1), each(Outcome.stepped, :waited(9), :refused(:solid_rock)))
  expect status_line(screen_of(state, life_in_mud(body, 50)))
    == "The pool settles in 4 years 2 months. It's cut off from the stream."
  expect status_line(screen_of(state, life_in_mud(body, 51)))
    == "The pool settles in 4 years 3 months. Without a meal, you'd starve first."
}

test "in a muddy pool, the line warns of a century that ends before the month that it settles" {
  (state, body) = (App.new(1), olm_aged(1150, at: 10))
  expect status_line(screen_of(state, life_in_mud(body, 50)))
    == "The pool settles in 4 years 2 months. It's cut off from the stream."
  expect status_line(screen_of(state, life_in_mud(body, 51)))
    == "The pool settles in 4 years 3 months. Your century will be over first."
}

test "if the century ends before a pool settles, the line names hunger too only if that's sooner" {
  state = App.new(1)
  hungry = tired_life(92 * 12, steps_left: 1).now.olm
  fed = tired_life(92 * 12, steps_left: 2).now.olm
  expect hungry.age + hungry.energy < 1200 < hungry.age + 83
  expect status_line(screen_of(state, life_in_mud(hungry, 83)))
    == "The pool settles in 6 years 11 months. You'll starve or end your century first."
  expect 1200 < fed.age + fed.energy < fed.age + 83
  expect status_line(screen_of(state, life_in_mud(fed, 83)))
    == "The pool settles in 6 years 11 months. Your century will be over first."
}

test "in a muddy pool, a lone olm with no steps left keeps its own countdown" {
  expect status_line(screen_of(App.new(1), life_in_mud(olm_aged(976, at: 0), each(1, 84))))
    == "You're too weak to swim, and will starve in 2 years 1 month."
}

// Returns the olm in each month that's left of this life, as it lies still.
fn last_months(take life: Life) -> List<Olm> {
  var found = List<Olm>()
  while not life.is_over() {
    found.push(life.now.olm)
    life.wait([], 1)
  }

  found
}

test "in mud with no steps left, the line foretells a nest just if one comes, and always a death" {
  state = App.new(1)
  var seen = Set<Text>()
  for (age, mate_at) in [(1, 10), (1, 32), (96 * 12, 10), (96 * 12, 32)] {
    for body in last_months(tired_life(age, steps_left: 0, mate_at)) {
      dead = foreseeable_death(life_in_mud(body, 84)) else panic("it can't outlast that mud")
      (starves, left) = (dead.fate is some(:starved), words.span(dead.age - body.age))
      for months in 1..=26 {
        life = life_in_mud(body, months)
        var later = copy life
        while not later.is_over() { later.wait([], 26) }
        nests = later.now.olm.fate is some(:nested)
        settling = "The pool settles in {words.span(later.age() - body.age)}."
        expect status_line(screen_of(state, life)) == match (nests, starves) {
          (true, true) => "{settling} You'd starve in {left}."
          (true, false) => "{settling} Your century ends in {left}."
          (false, true) => "You're too weak to swim, and will starve in {left}."
          (false, false) => "Your century will be over in {left}."
        }

        seen.add("{nests} {starves}")
      }
    }
  }

  expect seen.size == 4
}

test "in any muddy pool, the whole countdown is followed by a warning, the truth or nothing" {
  state = App.new(1)
  var endings = Set<Text>()
  for seed in 0..12 {
    start = Cave.new(u64(seed))
    pool = start.pools[seed % 2]
    var life = Life.new(start, Olm.new(pool, mate_at: 54))
    while not life.is_over() and life.now.olm.steps_left() > 0 and life.age() < 90 * 12 {
      if life.now.cave.mud[pool] is some(settles) {
        months = settles - life.age()
        line = status_line(screen_of(state, life))
        countdown = "The pool settles in {words.span(months)}."
        if life.now.olm.energy <= months {
          expect line == "{countdown} Without a meal, you'd starve first."
        } else if line != countdown or life.now.cave.is_flooding {
          truth = if joined_to_stream(life.now.cave).has(pool) { "open to" } else { "cut off from" }
          expect line == "{countdown} It's {truth} the stream."
        }

        endings.add(line.trim_prefix(countdown))
      }

      life.wait([:flood, :passage], 6)
    }
  }

  expect endings.size == 4
}

test "a pool that's cut off one chamber away is no news, and ends no wait" {
  var cave = solid_cave()
  cave.pools = [31]
  cave.mud[31] = 84
  dig(edit cave, 31, :down, :open(never_due))
  dig(edit cave, 42, :down, :open(3))
  for from in 44..54 { dig(edit cave, from, :right, :stream) }
  var life = Life.new(cave, Olm.new(42, mate_at: 0))
  life.step(:up)
  state = App.new(1)
  expect status_line(screen_of(state, life))
    == "The pool settles in 6 years 11 months. It's open to the stream."

  journal = life.journal
  life.wait(Event.all, 4)
  expect life.age() == 5 and life.journal == journal
  expect status_line(screen_of(state, life))
    == "The pool settles in 6 years 7 months. It's cut off from the stream."
}

test "the longest line that tells of the stream fits" {
  expect status_line(screen_of(App.new(1), life_in_mud(olm_aged(0, at: 0), 83)))
    == "The pool settles in 6 years 11 months. It's cut off from the stream."
}
