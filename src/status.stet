// The status line, which says what matters most just now.
import extra/tui { Run }
import ./app { App }
import ./calendar { Month, lifespan }
import ./cave { Threat }
import ./life { Life }
import ./link { Link }
import ./palette { Ink }
import ./words

// One line on what matters most just now. Nothing hides a threat to the olm's life.
pub fn line(state: App, life: Life, mud_left: Int?) -> List<Run> {
  spec is_in_mud = mud_left is not none and life.now.cave.pools.has(life.now.olm.at)
  spec is_joined = life.now.cave.is_joined_to_stream(life.now.olm.at)

  // It never calls a muddy pool open when it's cut off, or cut off when it's open.
  claim if is_in_mud and not is_joined {
    every run in result { run.text != " It's open to the stream." }
  }

  claim if is_in_mud and is_joined {
    every run in result { run.text != " It's cut off from the stream." }
  }

  // However near it is to nesting, an olm with no steps left is told when it would die.
  claim if state.lapse is none and life.threat() is none and life.now.olm.steps_left() == 0 {
    left = words.span(min(life.now.olm.energy, 100 * 12 - life.age()))
    any run in result { run.text.ends_with(" in {left}.") }
  }

  if state.lapse is not none { return [Ink.faint.run("You lie still…")] }
  body = life.now.olm
  is_weak = body.steps_left() == 0
  if is_weak and body.mate is :following and mud_left is some(months) {
    if months < body.energy and months <= lifespan - life.age() {
      return settling_in_time(months, body.energy, life.age())
    }
  }

  if life.threat() is not none or is_weak {
    return [Ink.danger.run(nearest_death(life.threat(), body.energy, life.age(), is_weak))]
  }

  if mud_left is some(months) {
    proof if is_in_mud {
      link.is_never_wrong(life.now.memory, life.now.cave, life.now.olm.at)
    }

    stream_link = link.to_stream(life.now.memory, life.now.olm.at, life.age())
    return settling(months, life.now.olm.energy, life.age(), stream_link)
  }

  match state.outcome {
    _ if life.now.feels_rising_water() and life.now.cave.stream.has(life.now.olm.at) => {
      left = words.span(life.now.cave.next_flood - life.age())
      [Ink.key.run("A flood is {left} away. Stay to ride it downstream, or step aside.")]
    }
    :waited(months) => [Ink.faint.run("You waited {words.span(months)}. "), goal(life)]
    :nothing_yet | :stepped | :refused(_) | :nothing_chosen | :under_threat => [goal(life)]
  }
}

// Counts down to the nearest death, and advises a move only if the olm has a step left.
fn nearest_death(threat: Threat?, energy: Size, age: Month, is_weak: Bool) -> Text {
  century_left = lifespan - age
  warning = match threat {
    some(coming) if coming.due <= age + min(energy, century_left) => {
      countdown = words.countdown(coming, age)
      if is_weak { countdown } else { "{countdown} {words.way_to_flee(coming.peril)}" }
    }
    _ if energy > century_left => "Your century will be over in {words.span(century_left)}."
    some(_) => "You will starve in {words.span(energy)}."
    none => "You're too weak to swim, and will starve in {words.span(energy)}."
  }

  if is_weak and threat is not none { "{warning} You're too weak to flee." } else { warning }
}

table link_sentence(stream_link: Link) -> Str {
  :open    => " It's open to the stream."
  :cut_off => " It's cut off from the stream."
  :unsure  => ""
}

// Counts down to a clear pool. It warns an olm that wouldn't live to nest in it, and tells any
// other what it knows of the way to the stream.
fn settling(months: Int, energy: Size, age: Month, stream_link: Link) -> List<Run> {
  // Whatever the olm knows of the stream, it gets the whole countdown, and any warning.
  claim result.size == 2 and result[0].text == "The pool settles in {words.span(months)}."
  claim if energy <= months or age + months > 100 * 12 {
    result[1].text == " You'll starve or end your century first."
      or result[1].text == " Without a meal, you'd starve first."
      or result[1].text == " Your century will be over first."
  }

  century_left = lifespan - age
  remark = match (energy <= min(months, century_left), century_left < months) {
    (true, true) => Ink.danger.run(" You'll starve or end your century first.")
    (true, false) => Ink.danger.run(" Without a meal, you'd starve first.")
    (false, true) => Ink.danger.run(" Your century will be over first.")
    (false, false) => Ink.plain.run(link_sentence(stream_link))
  }

  [pool_countdown(months), remark]
}

// Both countdowns, for a pair that's too weak to leave but will live to nest.
fn settling_in_time(months: Int, energy: Size, age: Month) -> List<Run> {
  century_left = lifespan - age
  death = if century_left < energy {
    " Your century ends in {words.span(century_left)}."
  } else {
    " You'd starve in {words.span(energy)}."
  }

  [pool_countdown(months), Ink.danger.run(death)]
}

fn pool_countdown(months: Int) -> Run {
  Ink.muddy_pool.run("The pool settles in {words.span(months)}.")
}

fn goal(life: Life) -> Run {
  body = life.now.olm
  aim = if body.mate is :following {
    "Lead your mate to a clear pool"
  } else {
    "Find a mate, and a clear pool"
  }

  Ink.plain.run("{aim}.{if body.has_appetite() { " You could eat." } else { "" }}")
}
