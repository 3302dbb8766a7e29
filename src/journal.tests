// What the journal says, and what it keeps of a month that has more news than fits.
import random
import ./app { App, Outcome, screen_of, with_life, with_outcome }
import ./cave { Cave, Passage }
import ./fixtures {
  dig, each_month_of_life, lie_still_until, never_due, olm_aged, short_stream, solid_cave,
  swim_across,
}
import ./grid { Direction }
import ./memory { Scent }
import ./news { Danger }
import ./olm { Olm }
import ./reading { journal_rows, journal_text, status_line, styles_of }
import ./view { frame_of, play, type_keys }

test "the journal tells of each kind of change in a passage, and of meeting the mate" {
  (number, keys, age, sentence) = each(
    (46, "_", "2y 2m", "The crack above dissolves open."),
    (23, "k_", "2y 1m", "The silt to the right is scoured away."),
    (11, "k_", "3y 7m", "Silt closes the passage below."),
    (16, "____k_______", "35y 0m", "Another olm touches your snout, and stays."),
  )

  var state = App.new(number)
  shown = play(edit state, keys)
  expect shown.starts_with("Age {age} ") and journal_text(shown).contains(sentence)
}

test "in cave 131, a taller screen shows more of the journal, and only fresh news has its color" {
  var state = App.new(131)
  _ = play(edit state, "_l__")
  warned = frame_of(edit state, 100, 30)
  rows = warned.text().lines()[19..28].map(row => row.trim()).filter(row => not row.is_empty())
  expect rows.size == 5
  expect rows[0] == "3y The stream is rising." and rows[4] == "12y The stream is rising."
  for row in rows[..4] {
    expect Set.of(styles_of(warned, row)) == Set.of([Ink.faint.style()])
  }

  expect styles_of(warned, "The stream is rising.") == [Ink.faint.style(), Ink.danger.style()]

  _ = play(edit state, "l")
  later = frame_of(edit state, 100, 30)
  expect styles_of(later, "The stream is rising.") == [Ink.faint.style(), Ink.faint.style()]
  expect status_line(later.text())
    == "A flood is 3 months away. Stay to ride it downstream, or step aside."
}

fn expected_warning(danger: Danger) -> Text {
  match danger {
    :hazard(peril, _) => if peril is :trout { "A trout is on the prowl" } else { "The roof groans" }
    :rising_water => "The stream is rising."
    :swept_away => "It sweeps you downstream."
    :hunger(0) => "You're too weak to swim until you eat."
    :hunger(steps) => "only {steps} steps left in you"
    :age(years) => "You're {years}, and"
  }
}

test "every danger is put into words in the month that it's noticed, whatever the last key did" {
  outcome = each(
    Outcome.nothing_yet,
    :stepped,
    :waited(1),
    :refused(:solid_rock),
    :nothing_chosen,
    :under_threat,
  )
  state = with_outcome(App.new(1), outcome)
  var seen = Set<Text>()
  for seed in 0..30 {
    each_month_of_life(
      u64(seed),
      (_, life) => for item in life.latest {
        :danger(danger) = item else continue
        expect journal_text(screen_of(state, life)).contains(expected_warning(danger))
        seen.add(expected_warning(danger))
      },
    )
  }

  expect seen.size == 9
}

// Returns how long it is until this olm, lying still, has an appetite, if it lives to.
fn months_to_appetite(body: Olm) -> Int? {
  var life = Life.new(Cave { ..solid_cave(), month: body.age, stream: [], pools: [] }, body)
  while not life.is_over() {
    life.wait([], 1)
    if life.now.olm.has_appetite() or life.latest.has(:meal) { return life.age() - body.age }
  }

  none
}

test "an uneaten shrimp's sentence gives the real reason, and the first month for a meal" {
  state = App.new(1)
  var seen = Set<Text>()
  for seed in 0..12 {
    // It begins at a colony, and takes a step every so many months, until it starves or grows old.
    cave = Cave { ..short_stream(), seed: u64(seed), colonies: [10, 10, 21, 21] }
    var life = Life.new(cave, Olm.new(10, mate_at: 32)), last_meal = 0
    while not life.is_over() {
      before = life.age()
      if before % (5 + 2 * seed) == 4 or life.threat() is not none {
        swim_across(edit life) catch _ {}
      }

      if life.age() == before { life.wait([], 1) }
      body = life.now.olm
      if life.latest.has(:meal) { last_meal = life.age() }
      if life.is_over() or last_meal == life.age() or not life.now.cave.has_shrimp(body.at) {
        continue
      }

      months = last_meal + 48 - life.age()
      is_full = body.energy + 75 > 1001
      reason = if is_full { "full" } else { "digesting for {words.span(months)} more" }
      expect journal_text(screen_of(state, life)).contains("A shrimp passes, but you're {reason}.")
      if is_full {
        seen.add("full, digesting {months > 0 and last_meal > 0}")
      } else if months_to_appetite(body) is some(waited) {
        expect waited == months
        seen.add("lives to eat")
      } else {
        seen.add("dies first")
      }
    }
  }

  expect seen.size == 4
}

test "in cave 1117, a starving olm is told how long it's digesting for, and isn't called full" {
  var state = App.new(1117)
  shown = play(edit state, "llllklllll__hhoohhhlhhh_k______kjjllll__hhlh")
  expect shown.starts_with("Age 26y 11m ")
  expect journal_text(shown).contains("A shrimp passes, but you're digesting for 9 months more.")
  expect journal_text(shown).contains("You're too weak to swim until you eat.")
}

test "in cave 8, an olm that's digesting is called full only while a meal wouldn't fit" {
  var state = App.new(8)
  full = play(edit state, "s_______")
  expect full.starts_with("Age 12y 2m ")
  expect journal_text(full).contains("A shrimp passes, but you're full.")
  later = play(edit state, "_")
  expect later.starts_with("Age 13y 3m ")
  expect journal_text(later)
    .contains("A shrimp passes, but you're digesting for 2 years 4 months more.")
}

test "a flood's many scents don't push its danger off the screen" {
  cave = Cave {
    ..solid_cave(),
    passages: [Passage.crack(never_due); grid.wall_count],
    pools: [23, 27],
    colonies: [34, 36, 38, 45],
    next_flood: 1,
  }

  var life = Life.new(cave, Olm.new(44, mate_at: 26))
  life.wait([], 1)
  expect life.latest.count(item => item is :scent(_)) == 7
  expect journal_text(screen_of(App.new(1), life)).contains("It sweeps you downstream.")
}

test "a crowded month leaves out its scents, then its mud, and never its dangers" {
  // As the olm turns 80, a flood sweeps it to 47, and muddies a pool on either side.
  var cave = Cave {
    ..solid_cave(),
    month: 959,
    passages: [Passage.crack(never_due); grid.wall_count],
    pools: [23, 27],
    colonies: [34, 36, 38, 45],
    next_flood: 960,
  }

  for from in [23, 34, 27, 38] { dig(edit cave, from, :down, :open(never_due)) }
  var life = Life.new(cave, olm_aged(959, at: 44))
  life.wait([], 1)
  expect life.latest.any(item => item is :scent(_))

  // A refusal takes one of the journal's three rows.
  (outcome, muddied) = each((Outcome.stepped, 2), (Outcome.refused(:solid_rock), 1))
  shown = journal_text(screen_of(with_outcome(App.new(1), outcome), life))
  expect shown.contains("A flood roars through. It sweeps you downstream.")
  expect shown.contains("You're 80, and no olm outlives its century.")
  expect shown.count("The flood muddies the pool") == muddied and not shown.contains("You smell")
}

test "no mix of a flood's other news pushes its dangers off the screen" {
  // The olm is warned of hunger in month 726, and it's swept to 47.
  (next_flood, mate_at) = (each(1, 726), each(26, 47))
  state = with_outcome(App.new(1), each(Outcome.stepped, :refused(:solid_rock)))
  var has_seen_shrimp = false
  for seed in 0..8 {
    var cave = Cave {
      ..solid_cave(),
      seed: u64(seed),
      passages: [Passage.crack(never_due); grid.wall_count],
      pools: [23, 27],
      next_flood,
    }

    // It fasts above the stream, and steps into the flood.
    dig(
      edit cave,
      33,
      :down,
      if next_flood == 1 { :open(never_due) } else { :crack(next_flood - 1) },
    )
    var life = Life.new(cave, Olm.new(33, mate_at))
    lie_still_until(edit life, next_flood - 1)
    life.step(:down)
    expect life.latest.has(:danger(:swept_away))
    if life.now.cave.has_shrimp(47) { has_seen_shrimp = true }
    for item in life.latest {
      :danger(danger) = item else continue
      expect journal_text(screen_of(state, life)).contains(expected_warning(danger))
    }
  }

  expect has_seen_shrimp
}

test "in cave 12, a refused step doesn't push the flood's danger out of the journal" {
  var state = App.new(12)
  shown = type_keys(edit state, "l{"m".repeat(16)}h{"m".repeat(6)}j")
  expect shown.contains("That's solid rock.") and shown.contains("It sweeps you")
}

test "a refused wait leaves the countdown in view, and as many dangers as a month can have" {
  // The olm fasts above the spring, and takes its last step into the rising water as it turns 80.
  var cave = Cave { ..solid_cave(), next_flood: 964 }
  dig(edit cave, 43, :down, :open(never_due))
  var life = Life.new(cave, Olm.new(43, mate_at: 32))
  lie_still_until(edit life, 959)
  life.step(:down)
  var state = with_life(App.new(1), life)
  state.wait()
  expect state.life == life

  shown = screen_of(state, life)
  expect status_line(shown).contains("wash you out of the cave in 4 months")
  expect journal_rows(shown)[2].contains("Press w")
  for danger in [Danger.hunger(0), :age(80), :rising_water] {
    expect journal_rows(shown)[..2].join(" ").contains(expected_warning(danger))
  }
}

// A crowded month leaves out its news in this order, by NOTES.md.
table keeping_rank(item: News) -> Int {
  :scent(_)               => 0
  :flood                  => 2
  :danger(_) or :ended(_) => 3
  _                       => 1
}

fn fits_in(rows: Int, entries: [Entry]) -> Bool {
  sentences = Set.of(entries.map(entry => words.entry(entry))).keys()
  tui.wrap([tui.Run { text: sentences.join(" "), style: tui.Style {} }], 75).size <= rows
}

// Checks the journal's rows against the month that ended a wait for `chosen`. Returns whether the
// chosen news was kept ahead of news that would otherwise outrank it.
fn expect_awaited_news(state: App, chosen: [Event], rows: Int) -> Bool {
  shown = journal_rows(screen_of(state, state.life))[..rows].join(" ")
  month = state.life.journal.filter(entry => entry.month == state.life.age())
  told = month.filter(entry => shown.contains(words.entry(entry)))
  awaited = month.filter(entry => keeping_rank(entry.news) < 3 and entry.news.ends_wait(chosen))
  expect month.all(entry => keeping_rank(entry.news) < 3 or told.has(entry))
  if fits_in(rows, month) {
    expect told == month
    return false
  }

  has_room = awaited.any(one => {
    fits_in(rows, month.filter(entry => entry == one or keeping_rank(entry.news) == 3))
  })

  expect has_room == awaited.any(entry => told.has(entry))

  // Nothing else is kept ahead of its rank.
  left_out = month.filter(entry => not told.has(entry)).map(entry => keeping_rank(entry.news))
  promoted = told.filter(entry => left_out.any(rank => rank > keeping_rank(entry.news)))
  expect promoted.all(entry => awaited.has(entry))
  expect Set.of(promoted.map(entry => words.entry(entry))).size <= 1
  not promoted.is_empty()
}

test "only dangers and the life's end crowd out the last of the news that ended a wait" {
  start = App.new(1)
  var promotions = 0
  for seed in 0..60 {
    var rng = random.new(seed)
    life = Life.new(Cave.new(u64(seed)), Olm.new(rng.below(55), mate_at: rng.below(55)))
    var state = with_life(start, life)
    while not state.life.is_over() {
      if state.life.threat() is not none or rng.below(4) == 0 {
        state.step(Direction.all[rng.below(4)])
        if state.life.is_over() { break }
      }

      chosen = [Event.all[rng.below(6)], Event.all[rng.below(6)]]
      for event in Event.all {
        if state.chosen.has(event) != chosen.has(event) { state.toggle(event) }
      }

      if state.life.threat() is none { state.wait() } else { state.stay() }
      state.end_lapse()
      if state.life.latest.size < 3 { continue }
      if expect_awaited_news(state, chosen, 3) { promotions += 1 }

      // A refusal takes one of the journal's rows, and the player may have chosen anew by then.
      var refused = with_outcome(state, :refused(:solid_rock))
      for event in state.chosen { refused.toggle(event) }
      if expect_awaited_news(refused, chosen, 2) { promotions += 1 }
    }
  }

  expect promotions >= 10
}

test "in cave 1090, the journal keeps a scent that ended the wait, whatever key comes next" {
  var state = App.new(1090)
  shown = play(edit state, "ljlkkljllfk________h__p____________")
  expect shown.starts_with("Age 54y 4m ") and state.chosen == [:scent]
  journal = journal_text(shown)
  expect journal.contains("A flood roars through.")
  expect journal.contains("You smell a shrimp colony above.")
    or journal.contains("You smell a shrimp colony below and to the right.")

  // Choosing anew doesn't change what ended that wait, and nor does a quiet month.
  expect journal_text(play(edit state, "nf")) == journal
  expect journal_text(play(edit state, "m")) == journal and state.life.latest.is_empty()
}

// Returns what two rows of the journal make of a month's news in chamber 47.
fn two_rows(month: [News], chosen: [Event]) -> Text {
  entries = month.map(item => Entry { month: 960, at: 47, news: item })
  rows = fitted_paragraph(entries, chosen, 2, is_fresh: true)
  "{rows.flat_map(row => row.map(run => run.text)).join("").trim()}"
}

test "the chosen news outlasts even the flood, if any sentence of it fits beside the dangers" {
  (short, long) = (Scent { source: :pool, at: 25 }, Scent { source: :colony, at: 37 })
  swept: List<News> = [:flood, :danger(:swept_away)]
  warnings: List<News> = [:danger(:hunger(0)), :danger(:age(80))]
  warned = "You're too weak to swim until you eat. You're 80, and no olm outlives its century."

  expect two_rows(swept + [:scent(short), :scent(long)] + warnings, [:scent])
    == "It sweeps you downstream. You smell a pool above. {warned}"
  expect two_rows(swept + [:scent(long)] + warnings, [:scent])
    == "A flood roars through. It sweeps you downstream. {warned}"
  expect two_rows(swept + [:scent(short)] + warnings, each([], [:flood, :scent]))
    == "A flood roars through. It sweeps you downstream. {warned}"
}
