// Every sentence that the playing screen says, in the second person. Its callers choose which to
// say, and in what color. The guide has its own words.
import ./app { Outcome }
import ./calendar { year }
import ./cave { Passage, Peril, Threat }
import ./grid { Chamber, Direction }
import ./life { Entry }
import ./link { Link }
import ./memory { Source }
import ./news { Danger, PassageChange }
import ./olm { Deadline, Fate, Olm, Refusal }

pub fn span(months: Int) -> Text {
  (years, rest) = (months / year, months % year)
  if years == 0 { return rest.with_noun("month", "months") }
  if rest == 0 { return years.with_noun("year", "years") }
  "{years.with_noun("year", "years")} {rest.with_noun("month", "months")}"
}

// Years are rounded up, as they are on the map.
fn short_span(months: Int) -> Text {
  if months < year { "{months} mo" } else { "{months.ceil_div(year)} yr" }
}

pub table arrow(direction: Direction) -> Str {
  :up    => "↑"
  :right => "→"
  :down  => "↓"
  :left  => "←"
}

table side(direction: Direction) -> Str {
  :up    => "above"
  :right => "to the right"
  :down  => "below"
  :left  => "to the left"
}

fn bearing(from: Chamber, to: Chamber) -> Text {
  rise = grid.row_of(from) - grid.row_of(to)
  run = grid.column_of(to) - grid.column_of(from)
  var sides = List<Str>()
  if rise != 0 {
    sides.push(side(if rise > 0 { :up } else { :down }))
  }

  if run != 0 {
    sides.push(side(if run > 0 { :right } else { :left }))
  }

  if sides.is_empty() { "here" } else { sides.join(" and ") }
}

pub fn passage(kind: Passage, month: Int) -> Text {
  match kind {
    :rock => "rock"
    :stream => "the stream"
    :crack(opens) => "opens in {short_span(opens - month)}"
    :open(closes) => "open for {short_span(closes - month)}"
    :silt => "silted up"
  }
}

// The journal

table smell(source: Source) -> Str {
  :mate   => "another olm"
  :pool   => "a pool"
  :colony => "a shrimp colony"
}

pub fn entry(noted: Entry) -> Text {
  match noted.news {
    :flood => "A flood roars through."
    :meal => "You snap up a shrimp."
    :uneaten_shrimp(:full) => "A shrimp passes, but you're full."
    :uneaten_shrimp(:digesting(months)) =>
      "A shrimp passes, but you're digesting for {span(months)} more."
    :scent(scent) => "You smell {smell(scent.source)} {bearing(noted.at, scent.at)}."
    :met_mate => "Another olm touches your snout, and stays."
    :passage(direction, change) => passage_change(direction, change)
    :pool(at, :muddied) => "The flood muddies the pool {bearing(noted.at, at)}."
    :pool(at, :settled) => "The pool {bearing(noted.at, at)} settles, and is clear."
    :danger(danger) => warning(danger, noted.at)
    :ended(fate) => ending(fate)
  }
}

fn passage_change(direction: Direction, change: PassageChange) -> Text {
  match change {
    :dissolved => "The crack {side(direction)} dissolves open."
    :scoured => "The silt {side(direction)} is scoured away."
    :silted => "Silt closes the passage {side(direction)}."
  }
}

fn warning(danger: Danger, olm_at: Chamber) -> Text {
  match danger {
    :hazard(:rockfall, at) => "The roof groans {bearing(olm_at, at)}."
    :hazard(:trout, at) => "A trout is on the prowl {bearing(olm_at, at)}."
    :hazard(:washout, _) | :rising_water => "The stream is rising."
    :swept_away => "It sweeps you downstream."
    :hunger(0) => "You're too weak to swim until you eat."
    :hunger(steps) => "You're growing thin, with only {steps} steps left in you."
    :age(years) => "You're {years}, and no olm outlives its century."
  }
}

table ending(fate: Fate) -> Str {
  :nested            => "In the still pool, the two of you hang your eggs beneath a stone."
  :starved           => "You grow so still that even you can't tell when it ends."
  :old_age           => "Your century is over. The water goes on dripping."
  :killed(:rockfall) => "The roof comes down."
  :killed(:trout)    => "The trout finds you."
  :killed(:washout)  => "It throws you out into the sun, where they take you for a baby dragon."
}

// The status line

pub const lying_still = "You lie still…"

pub fn waited(months: Int) -> Text { "You waited {span(months)}." }

pub fn goal(has_mate: Bool, has_appetite: Bool) -> Text {
  aim = if has_mate { "Lead your mate to a clear pool." } else { "Find a mate, and a clear pool." }
  if has_appetite { "{aim} You could eat." } else { aim }
}

pub fn flood_to_ride(months: Int) -> Text {
  "A flood is {span(months)} away. Stay to ride it downstream, or step aside."
}

pub fn countdown(threat: Threat, month: Int) -> Text {
  left = span(threat.due - month)
  match threat.peril {
    :rockfall => "The roof will fall on you in {left}."
    :trout => "A trout will find you here in {left}."
    :washout => "A flood will wash you out of the cave in {left}."
  }
}

pub table way_to_flee(peril: Peril) -> Str {
  :rockfall or :trout => "Move!"
  :washout            => "Go upstream or aside!"
}

pub const too_weak_to_flee = "You're too weak to flee."

pub fn death(deadline: Deadline) -> Text {
  match deadline.cause {
    :hunger => "You will starve in {span(deadline.months)}."
    :century => "Your century will be over in {span(deadline.months)}."
  }
}

pub fn too_weak_to_swim(deadline: Deadline) -> Text {
  match deadline.cause {
    :hunger => "You're too weak to swim, and will starve in {span(deadline.months)}."
    :century => death(deadline)
  }
}

pub fn settling(months: Int) -> Text { "The pool settles in {span(months)}." }

// What may follow the pool's countdown, each with the space that goes before it

pub const hunger_first = " Without a meal, you'd starve first."
pub const century_first = " Your century will be over first."
pub const hunger_or_century_first = " You'll starve or end your century first."

pub fn death_after_settling(deadline: Deadline) -> Text {
  match deadline.cause {
    :hunger => " You'd starve in {span(deadline.months)}."
    :century => " Your century ends in {span(deadline.months)}."
  }
}

pub table link_to_stream(stream_link: Link) -> Str {
  :open    => " It's open to the stream."
  :cut_off => " It's cut off from the stream."
  :unsure  => ""
}

// A key that's refused

// Why the last key did nothing.
pub fn complaint(outcome: Outcome, is_threatened: Bool) -> Str? {
  match outcome {
    :refused(reason) => refusal(reason, is_threatened)
    :nothing_chosen => "Choose something to wait for first, with f, s, n, p, e or o."
    :under_threat => "You won't wait while this chamber is under threat. Press w to stay anyway."
    :nothing_yet | :stepped | :waited(_) => none
  }
}

table refusal(reason: Refusal, is_threatened: Bool) -> Str {
  :solid_rock        | _     => "That's solid rock."
  :only_a_crack      | _     => "That's only a crack. Wait, and the water will widen it."
  :silted_up         | _     => "That way is silted up. A flood might clear it."
  :too_weak          | true  => "You're too weak to swim."
  :too_weak          | false => "You're too weak to swim. Wait for a shrimp."
  :deadly(:rockfall) | _     => "You won't go in there while the roof is falling."
  :deadly(:trout)    | _     => "You won't go in there while the trout is hunting."
  :deadly(:washout)  | _     => "You won't go in there with the flood about to hit."
}

// The last screen

pub const whole_cave = "This is the whole cave, as it is now."

pub fn epitaph(body: Olm, fate: Fate) -> Text {
  tally = "{body.steps.with_noun("step", "steps")} and {body.meals.with_noun("meal", "meals")}"
  "{verdict(fate)} at {span(body.age)}, after {tally}."
}

table verdict(fate: Fate) -> Str {
  :nested            => "You win! You nested"
  :starved           => "You starved"
  :old_age           => "You died of old age"
  :killed(:rockfall) => "You were crushed"
  :killed(:trout)    => "You were eaten"
  :killed(:washout)  => "You were washed out"
}

// `scouted` is how the scout's olm ended up in this cave.
pub fn par(scouted: Olm) -> Text {
  "An olm that knew the future could have nested at {scouted.age / year}, in {scouted.steps} steps."
}

expect [span(1), span(12), span(26)] == ["1 month", "1 year", "2 years 2 months"]
expect passage(:crack(30), 19) == "opens in 11 mo"
expect passage(:open(30), 17) == "open for 2 yr"

expect [12, 1, 11, 24].map(to => bearing(12, to))
  == ["here", "above", "to the left", "below and to the right"]

expect entry(Entry { month: 1, at: 0, news: :danger(:hazard(:trout, 1)) })
  == "A trout is on the prowl to the right."
