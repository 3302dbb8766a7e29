// The status line, which says what matters most just now.
import extra/tui { Run }
import ./app { App }
import ./calendar { lifespan }
import ./cave { Threat }
import ./life { Life }
import ./link { Link }
import ./olm { Deadline, Olm }
import ./palette { Ink }
import ./words

// `mud_left` is how long the olm's own pool will stay muddy, if it's in a muddy one.
pub fn line(state: App, life: Life, mud_left: Int?) -> List<Run> {
  spec is_in_mud = mud_left is not none and life.now.cave.pools.has(life.now.olm.at)
  spec is_joined = life.now.cave.is_joined_to_stream(life.now.olm.at)

  // It never calls a muddy pool open when it's cut off, or cut off when it's open.
  claim if is_in_mud and not is_joined {
    every run in result { run.text != " It's open to the stream." }
  }

  claim if is_in_mud and is_joined {
    every run in result { run.text != " It's cut off from the stream." }
  }

  // However near it is to nesting, an olm with no steps left is told when it would die.
  claim if state.lapse is none and life.threat() is none and life.now.olm.steps_left() == 0 {
    left = words.span(min(life.now.olm.energy, 100 * 12 - life.age()))
    any run in result { run.text.ends_with(" in {left}.") }
  }

  body = life.now.olm
  is_weak = body.steps_left() == 0

  // The first case that applies wins. A time-lapse is over by the month of a threat, so nothing
  // hides one. Nor does a threat hide a pool's countdown, since nothing threatens a pool.
  match (life.threat(), mud_left) {
    _ if state.lapse is not none => [Ink.faint.run(words.lying_still)]
    (some(threat), _) => [Ink.danger.run(under_threat(threat, body))]
    (_, some(months)) if is_weak and body.mate is :following and outlasts_mud(body, months) =>
      settling_in_time(months, body.deadline())
    _ if is_weak => [Ink.danger.run(words.too_weak_to_swim(body.deadline()))]
    (_, some(months)) => {
      proof if is_in_mud { link.is_never_wrong(life.now.memory, life.now.cave, body.at) }
      settling(months, body, link.to_stream(life.now.memory, body.at, life.age()))
    }
    _ if life.now.feels_rising_water() and life.now.cave.stream.has(body.at) => [
      Ink.key.run(words.flood_to_ride(life.now.cave.next_flood - life.age())),
    ]
    _ if state.outcome is :waited(months) => [Ink.faint.run("{words.waited(months)} "), goal(body)]
    else => [goal(body)]
  }
}

// Counts down to the nearest death, and advises a move only if the olm has a step left.
fn under_threat(threat: Threat, body: Olm) -> Text {
  deadline = body.deadline()
  strikes_first = threat.due <= body.age + deadline.months
  countdown = if strikes_first { words.countdown(threat, body.age) } else { words.death(deadline) }
  if body.steps_left() == 0 { return "{countdown} {words.too_weak_to_flee}" }
  if strikes_first { "{countdown} {words.way_to_flee(threat.peril)}" } else { countdown }
}

// Whether the olm would live to nest, with no meal, in a pool that settles after so many months.
// Starving in that very month loses, but nesting at exactly 100 wins.
fn outlasts_mud(body: Olm, months: Int) -> Bool {
  deadline = body.deadline()
  match deadline.cause {
    :hunger => months < deadline.months
    :century => months <= deadline.months
  }
}

// Counts down to a clear pool. It warns an olm that wouldn't live to nest in it, and tells any
// other what it knows of the way to the stream.
fn settling(months: Int, body: Olm, stream_link: Link) -> List<Run> {
  // Whatever the olm knows of the stream, it gets the whole countdown, and any warning.
  claim result.size == 2 and result[0].text == "The pool settles in {words.span(months)}."
  claim if body.energy <= months or body.age + months > 100 * 12 {
    result[1].text == " You'll starve or end your century first."
      or result[1].text == " Without a meal, you'd starve first."
      or result[1].text == " Your century will be over first."
  }

  remark = match body.deadline().cause {
    _ if outlasts_mud(body, months) => Ink.plain.run(words.link_to_stream(stream_link))
    :century => Ink.danger.run(words.century_first)
    // A meal wouldn't save this one.
    :hunger if body.age + months > lifespan => Ink.danger.run(words.hunger_or_century_first)
    :hunger => Ink.danger.run(words.hunger_first)
  }

  [pool_countdown(months), remark]
}

// Both countdowns, for a pair that's too weak to leave but will live to nest.
fn settling_in_time(months: Int, deadline: Deadline) -> List<Run> {
  [pool_countdown(months), Ink.danger.run(words.death_after_settling(deadline))]
}

fn pool_countdown(months: Int) -> Run { Ink.muddy_pool.run(words.settling(months)) }

fn goal(body: Olm) -> Run {
  Ink.plain.run(words.goal(body.mate is :following, body.has_appetite()))
}
