import ./cave { Cave, Peril, Threat }
import ./fixtures {
  dig, each_month_of_life, joined_to_stream, never_due, olm_aged, solid_cave, tired_life,
}
import ./reading { status_line }
import ./screen
import ./words

// Only this module can set an App's fields, so these let any test put the game in a given state.
pub fn with_life(state: App, life: Life) -> App { App { ..state, life } }

pub fn with_outcome(state: App, outcome: Outcome) -> App { App { ..state, outcome } }

// Returns the text of the smallest screen, with this life in place of the game's own.
pub fn screen_of(state: App, life: Life) -> Text { screen.draw(with_life(state, life), 24).text() }

test "the status line counts down to whatever is about to kill the olm, or carry it off" {
  state = App.new(1)
  var seen = Set<Text>()
  for seed in 0..40 {
    each_month_of_life(u64(seed), (life, _) => {
      (cave, body) = (life.now.cave, life.now.olm)
      strikes_at = life.threat()?.due else never_due
      (opening, months) = match life.threat() {
        _ if body.energy <= 25 and body.age + body.energy < min(strikes_at, 1201) =>
          ("will starve in", Int(body.energy))
        _ if strikes_at > 1200 and (body.energy <= 25 or life.threat() is not none) =>
          ("century will be over in", 1200 - body.age)
        some(Threat { peril: :rockfall, due, .. }) =>
          ("The roof will fall on you in", due - body.age)
        some(Threat { peril: :trout, due, .. }) => ("A trout will find you here in", due - body.age)
        some(Threat { peril: :washout, due, .. }) => ("wash you out of the cave in", due - body.age)
        none if cave.stream.has(body.at) and cave.next_flood - body.age <= 4 =>
          ("A flood is", cave.next_flood - body.age)
        none => return
      }

      expect status_line(screen_of(state, life)).contains("{opening} {words.span(months)}")
      seen.add(opening)
    })
  }

  expect seen.size == 6
}

// Returns the olm once it has died lying still, or none if a meal, its mate or a new threat comes
// first.
fn foreseeable_death(life: Life) -> Olm? {
  var later = copy life
  while not later.is_over() {
    if later.threat() != life.threat() { return none }
    later.wait([], 1)
    if later.latest.has(:meal) or later.now.olm.fate is some(:nested) { return none }
  }

  later.now.olm
}

test "a countdown gives the death that an olm lying still really meets, and its month" {
  state = App.new(1)
  var seen = Set<Text>()
  for seed in 0..40 {
    each_month_of_life(u64(seed), (life, _) => {
      if life.threat() is none and life.now.olm.energy > 25 { return }
      dead = foreseeable_death(life) else return
      opening = match dead.fate {
        some(:killed(:rockfall)) => "roof will fall on you in"
        some(:killed(:trout)) => "trout will find you here in"
        some(:killed(:washout)) => "wash you out of the cave in"
        some(:starved) => "will starve in"
        else => "century will be over in"
      }

      expect status_line(screen_of(state, life))
        .contains("{opening} {words.span(dead.age - life.age())}.")
      seen.add(opening)
    })
  }

  expect seen.size == 5
}

test "a weak olm of 99 isn't promised more time than its century has left" {
  life = tired_life(96 * 12, steps_left: 0)
  months_left = 1200 - life.age()
  expect life.age() / 12 == 99 and 0 < months_left < life.now.olm.energy
  expect status_line(screen_of(App.new(1), life)).contains("in {words.span(months_left)}.")
}

// Returns this olm in solid rock, with the peril due in its chamber after so many months.
fn life_under_threat(body: Olm, peril: Peril, months: Int) -> Life {
  var cave = Cave { ..solid_cave(), month: body.age, stream: [], pools: [] }
  due = body.age + months
  if peril is :washout {
    cave.stream = [body.at]
    cave.next_flood = due
  } else {
    cave.hazards[body.at] = Threat { peril, due, ends: due + 1 }
  }

  Life.new(cave, body)
}

// Returns olms with one step left or none, some of them in the last months of their century.
fn thin_olms() -> List<Olm> {
  var found = List<Olm>()
  for seed in 0..40 {
    each_month_of_life(u64(seed), (life, _) => if life.now.olm.energy <= 30 {
      found.push(life.now.olm)
    })
  }

  found + last_months(tired_life(96 * 12, steps_left: 0))
}

test "under any threat, the status line advises a move just if the olm has a step left" {
  state = App.new(1)
  var weak_deaths = Set<Text>()
  for body in thin_olms() {
    for peril in Peril.all {
      for months in 1..=4 {
        life = life_under_threat(body, peril, months)
        dead = foreseeable_death(life) else continue
        left = words.span(dead.age - body.age)
        (countdown, advice) = match dead.fate {
          some(:killed(:rockfall)) => ("The roof will fall on you in {left}.", " Move!")
          some(:killed(:trout)) => ("A trout will find you here in {left}.", " Move!")
          some(:killed(:washout)) =>
            ("A flood will wash you out of the cave in {left}.", " Go upstream or aside!")
          some(:starved) => ("You will starve in {left}.", "")
          else => ("Your century will be over in {left}.", "")
        }

        is_weak = body.energy <= 25
        ending = if is_weak { " You're too weak to flee." } else { advice }
        expect status_line(screen_of(state, life)) == countdown + ending
        if is_weak { weak_deaths.add("{dead.fate else panic("it has died")}") }
      }
    }
  }

  expect weak_deaths.size == 5
}

// Returns this olm in a pool that settles after so many months, far from any shrimp.
fn life_in_mud(body: Olm, months: Int) -> Life {
  var cave = Cave { ..solid_cave(), month: body.age, pools: [body.at], stream: [] }
  cave.colonies = [if body.at == 0 { 1 } else { 0 }; 4]
  cave.mud[body.at] = body.age + months
  Life.new(cave, body)
}

test "in a muddy pool, the line warns of starving by the month that it settles" {
  // This olm would starve in 51 months.
  body = olm_aged(950, at: 0)
  state = with_outcome(App.new(1), each(Outcome.stepped, :waited(9), :refused(:solid_rock)))
  expect status_line(screen_of(state, life_in_mud(body, 50)))
    == "The pool settles in 4 years 2 months. It's cut off from the stream."
  expect status_line(screen_of(state, life_in_mud(body, 51)))
    == "The pool settles in 4 years 3 months. Without a meal, you'd starve first."
}

test "in a muddy pool, the line warns of a century that ends before the month that it settles" {
  (state, body) = (App.new(1), olm_aged(1150, at: 10))
  expect status_line(screen_of(state, life_in_mud(body, 50)))
    == "The pool settles in 4 years 2 months. It's cut off from the stream."
  expect status_line(screen_of(state, life_in_mud(body, 51)))
    == "The pool settles in 4 years 3 months. Your century will be over first."
}

test "if the century ends before a pool settles, the line names hunger too only if that's sooner" {
  state = App.new(1)
  hungry = tired_life(92 * 12, steps_left: 1).now.olm
  fed = tired_life(92 * 12, steps_left: 2).now.olm
  expect hungry.age + hungry.energy < 1200 < hungry.age + 83
  expect status_line(screen_of(state, life_in_mud(hungry, 83)))
    == "The pool settles in 6 years 11 months. You'll starve or end your century first."
  expect 1200 < fed.age + fed.energy < fed.age + 83
  expect status_line(screen_of(state, life_in_mud(fed, 83)))
    == "The pool settles in 6 years 11 months. Your century will be over first."
}

test "in a muddy pool, a lone olm with no steps left keeps its own countdown" {
  expect status_line(screen_of(App.new(1), life_in_mud(olm_aged(976, at: 0), each(1, 84))))
    == "You're too weak to swim, and will starve in 2 years 1 month."
}

// Returns the olm in each month that's left of this life, as it lies still.
fn last_months(take life: Life) -> List<Olm> {
  var found = List<Olm>()
  while not life.is_over() {
    found.push(life.now.olm)
    life.wait([], 1)
  }

  found
}

test "in mud with no steps left, the line foretells a nest just if one comes, and always a death" {
  state = App.new(1)
  var seen = Set<Text>()
  for (age, mate_at) in [(1, 10), (1, 32), (96 * 12, 10), (96 * 12, 32)] {
    for body in last_months(tired_life(age, steps_left: 0, mate_at)) {
      dead = foreseeable_death(life_in_mud(body, 84)) else panic("it can't outlast that mud")
      (starves, left) = (dead.fate is some(:starved), words.span(dead.age - body.age))
      for months in 1..=26 {
        life = life_in_mud(body, months)
        var later = copy life
        while not later.is_over() { later.wait([], 26) }
        nests = later.now.olm.fate is some(:nested)
        settling = "The pool settles in {words.span(later.age() - body.age)}."
        expect status_line(screen_of(state, life)) == match (nests, starves) {
          (true, true) => "{settling} You'd starve in {left}."
          (true, false) => "{settling} Your century ends in {left}."
          (false, true) => "You're too weak to swim, and will starve in {left}."
          (false, false) => "Your century will be over in {left}."
        }

        seen.add("{nests} {starves}")
      }
    }
  }

  expect seen.size == 4
}

test "in any muddy pool, the whole countdown is followed by a warning, the truth or nothing" {
  state = App.new(1)
  var endings = Set<Text>()
  for seed in 0..12 {
    start = Cave.new(u64(seed))
    pool = start.pools[seed % 2]
    var life = Life.new(start, Olm.new(pool, mate_at: 54))
    while not life.is_over() and life.now.olm.steps_left() > 0 and life.age() < 90 * 12 {
      if life.now.cave.mud[pool] is some(settles) {
        months = settles - life.age()
        line = status_line(screen_of(state, life))
        countdown = "The pool settles in {words.span(months)}."
        if life.now.olm.energy <= months {
          expect line == "{countdown} Without a meal, you'd starve first."
        } else if line != countdown or life.now.cave.is_flooding {
          truth = if joined_to_stream(life.now.cave).has(pool) { "open to" } else { "cut off from" }
          expect line == "{countdown} It's {truth} the stream."
        }

        endings.add(line.trim_prefix(countdown))
      }

      life.wait([:flood, :passage], 6)
    }
  }

  expect endings.size == 4
}

test "a pool that's cut off one chamber away is no news, and ends no wait" {
  var cave = solid_cave()
  cave.pools = [31]
  cave.mud[31] = 84
  dig(edit cave, 31, :down, :open(never_due))
  dig(edit cave, 42, :down, :open(3))
  for from in 44..54 { dig(edit cave, from, :right, :stream) }
  var life = Life.new(cave, Olm.new(42, mate_at: 0))
  life.step(:up)
  state = App.new(1)
  expect status_line(screen_of(state, life))
    == "The pool settles in 6 years 11 months. It's open to the stream."

  journal = life.journal
  life.wait(Event.all, 4)
  expect life.age() == 5 and life.journal == journal
  expect status_line(screen_of(state, life))
    == "The pool settles in 6 years 7 months. It's cut off from the stream."
}

test "the longest line that tells of the stream fits" {
  expect status_line(screen_of(App.new(1), life_in_mud(olm_aged(0, at: 0), 83)))
    == "The pool settles in 6 years 11 months. It's cut off from the stream."
}
