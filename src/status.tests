// The status line's countdowns to a threat, a flood, starvation and the century's end.
// status_in_mud.tests has what it says in a muddy pool.
import ./app { screen_of }
import ./cave { Cave, Peril }
import ./fixtures {
  each_month_of_life, foreseeable_death, last_months, never_due, solid_cave, tired_life,
}
import ./reading { status_line }
import ./view { type_keys }

test "the status line counts down to whatever is about to kill the olm, or carry it off" {
  state = App.new(1)
  var seen = Set<Text>()
  for seed in 0..40 {
    each_month_of_life(u64(seed), (life, _) => {
      (cave, body) = (life.now.cave, life.now.olm)
      strikes_at = life.threat()?.due else never_due
      (opening, months) = match life.threat() {
        _ if body.energy <= 25 and body.age + body.energy < min(strikes_at, 1201) =>
          ("will starve in", Int(body.energy))
        _ if strikes_at > 1200 and (body.energy <= 25 or life.threat() is not none) =>
          ("century will be over in", 1200 - body.age)
        some(Threat { peril: :rockfall, due, .. }) =>
          ("The roof will fall on you in", due - body.age)
        some(Threat { peril: :trout, due, .. }) => ("A trout will find you here in", due - body.age)
        some(Threat { peril: :washout, due, .. }) => ("wash you out of the cave in", due - body.age)
        none if cave.stream.has(body.at) and cave.next_flood - body.age <= 4 =>
          ("A flood is", cave.next_flood - body.age)
        none => return
      }

      expect status_line(screen_of(state, life)).contains("{opening} {words.span(months)}")
      seen.add(opening)
    })
  }

  expect seen.size == 6
}

test "a countdown gives the death that an olm lying still really meets, and its month" {
  state = App.new(1)
  var seen = Set<Text>()
  for seed in 0..40 {
    each_month_of_life(u64(seed), (life, _) => {
      if life.threat() is none and life.now.olm.energy > 25 { return }
      dead = foreseeable_death(life) else return
      opening = match dead.fate {
        some(:killed(:rockfall)) => "roof will fall on you in"
        some(:killed(:trout)) => "trout will find you here in"
        some(:killed(:washout)) => "wash you out of the cave in"
        some(:starved) => "will starve in"
        else => "century will be over in"
      }

      expect status_line(screen_of(state, life))
        .contains("{opening} {words.span(dead.age - life.age())}.")
      seen.add(opening)
    })
  }

  expect seen.size == 5
}

test "a weak olm of 99 isn't promised more time than its century has left" {
  life = tired_life(96 * 12, steps_left: 0)
  months_left = 1200 - life.age()
  expect life.age() / 12 == 99 and 0 < months_left < life.now.olm.energy
  expect status_line(screen_of(App.new(1), life)).contains("in {words.span(months_left)}.")
}

// Returns this olm in solid rock, with the peril due in its chamber after so many months.
fn life_under_threat(body: Olm, peril: Peril, months: Int) -> Life {
  var cave = Cave { ..solid_cave(), month: body.age, stream: [], pools: [] }
  due = body.age + months
  if peril is :washout {
    cave.stream = [body.at]
    cave.next_flood = due
  } else {
    cave.hazards[body.at] = Threat { peril, due, ends: due + 1 }
  }

  Life.new(cave, body)
}

// Returns olms with one step left or none, some of them in the last months of their century.
fn thin_olms() -> List<Olm> {
  var found = List<Olm>()
  for seed in 0..40 {
    each_month_of_life(u64(seed), (life, _) => if life.now.olm.energy <= 30 {
      found.push(life.now.olm)
    })
  }

  found + last_months(tired_life(96 * 12, steps_left: 0))
}

test "under any threat, the status line advises a move just if the olm has a step left" {
  state = App.new(1)
  var weak_deaths = Set<Text>()
  for body in thin_olms() {
    for peril in Peril.all {
      for months in 1..=4 {
        life = life_under_threat(body, peril, months)
        dead = foreseeable_death(life) else continue
        left = words.span(dead.age - body.age)
        (countdown, advice) = match dead.fate {
          some(:killed(:rockfall)) => ("The roof will fall on you in {left}.", " Move!")
          some(:killed(:trout)) => ("A trout will find you here in {left}.", " Move!")
          some(:killed(:washout)) =>
            ("A flood will wash you out of the cave in {left}.", " Go upstream or aside!")
          some(:starved) => ("You will starve in {left}.", "")
          else => ("Your century will be over in {left}.", "")
        }

        is_weak = body.energy <= 25
        ending = if is_weak { " You're too weak to flee." } else { advice }
        expect status_line(screen_of(state, life)) == countdown + ending
        if is_weak { weak_deaths.add("{dead.fate else panic("it has died")}") }
      }
    }
  }

  expect weak_deaths.size == 5
}

test "in cave 31, an olm with no steps left is told that it's too weak to flee a trout" {
  var state = App.new(31)
  _ = type_keys(edit state, "{"lh".repeat(19)}l")
  for _ in 0..3 { _ = type_keys(edit state, " ") }
  shown = type_keys(edit state, "")
  expect shown.starts_with("Age 4y 1m") and shown.contains(" 0 steps left")
  expect shown.contains("A trout will find you here in 4 months. You're too weak to flee.")
  expect not shown.contains("Move!")
  warned = state.life
  _ = type_keys(edit state, " ")
  expect state.life == warned
  expect type_keys(edit state, "w").starts_with("Age 4y 2m")
}
