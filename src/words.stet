// Everything that the game says about the cave, in the second person.
import ./calendar { year }
import ./cave { Passage, Peril, Threat }
import ./grid { Chamber, Direction }
import ./life { Entry }
import ./memory { Source }
import ./news { Change, Danger }
import ./olm { Fate, Refusal }

pub fn span(months: Int) -> Text {
  (years, rest) = (months / year, months % year)
  if years == 0 { return rest.with_noun("month", "months") }
  if rest == 0 { return years.with_noun("year", "years") }
  "{years.with_noun("year", "years")} {rest.with_noun("month", "months")}"
}

// Years are rounded up, as they are on the map.
fn short_span(months: Int) -> Text {
  if months < year { "{months} mo" } else { "{months.ceil_div(year)} yr" }
}

pub table arrow(direction: Direction) -> Str {
  :up    => "↑"
  :right => "→"
  :down  => "↓"
  :left  => "←"
}

table side(direction: Direction) -> Str {
  :up    => "above"
  :right => "to the right"
  :down  => "below"
  :left  => "to the left"
}

fn bearing(from: Chamber, to: Chamber) -> Text {
  rise = grid.row_of(from) - grid.row_of(to)
  run = grid.column_of(to) - grid.column_of(from)
  var sides = List<Str>()
  if rise != 0 {
    sides.push(side(if rise > 0 { :up } else { :down }))
  }

  if run != 0 {
    sides.push(side(if run > 0 { :right } else { :left }))
  }

  if sides.is_empty() { "here" } else { sides.join(" and ") }
}

pub fn passage(kind: Passage, month: Int) -> Text {
  match kind {
    :rock => "rock"
    :stream => "the stream"
    :crack(opens) => "opens in {short_span(opens - month)}"
    :open(closes) => "open for {short_span(closes - month)}"
    :silt => "silted up"
  }
}

table smell(source: Source) -> Str {
  :mate   => "another olm"
  :pool   => "a pool"
  :colony => "a shrimp colony"
}

pub fn entry(noted: Entry) -> Text {
  match noted.news {
    :flood => "A flood roars through."
    :meal => "You snap up a shrimp."
    :uneaten_shrimp(:full) => "A shrimp passes, but you're full."
    :uneaten_shrimp(:digesting(months)) =>
      "A shrimp passes, but you're digesting for {span(months)} more."
    :scent(scent) => "You smell {smell(scent.source)} {bearing(noted.at, scent.at)}."
    :met_mate => "Another olm touches your snout, and stays."
    :passage(direction, change) => passage_change(direction, change)
    :pool(at, :muddied) => "The flood muddies the pool {bearing(noted.at, at)}."
    :pool(at, :settled) => "The pool {bearing(noted.at, at)} settles, and is clear."
    :danger(danger) => warning(danger, noted.at)
    :ended(fate) => ending(fate)
  }
}

fn passage_change(direction: Direction, change: Change) -> Text {
  match change {
    :dissolved => "The crack {side(direction)} dissolves open."
    :scoured => "The silt {side(direction)} is scoured away."
    :silted => "Silt closes the passage {side(direction)}."
  }
}

fn warning(danger: Danger, olm_at: Chamber) -> Text {
  match danger {
    :hazard(:rockfall, at) => "The roof groans {bearing(olm_at, at)}."
    :hazard(:trout, at) => "A trout is on the prowl {bearing(olm_at, at)}."
    :hazard(:washout, _) | :rising_water => "The stream is rising."
    :swept_away => "It sweeps you downstream."
    :hunger(0) => "You're too weak to swim until you eat."
    :hunger(steps) => "You're growing thin, with only {steps} steps left in you."
    :age(years) => "You're {years}, and no olm outlives its century."
  }
}

table ending(fate: Fate) -> Str {
  :nested            => "In the still pool, the two of you hang your eggs beneath a stone."
  :starved           => "You grow so still that even you can't tell when it ends."
  :old_age           => "Your century is over. The water goes on dripping."
  :killed(:rockfall) => "The roof comes down."
  :killed(:trout)    => "The trout finds you."
  :killed(:washout)  => "It throws you out into the sun, where they take you for a baby dragon."
}

pub table verdict(fate: Fate) -> Str {
  :nested            => "You win! You nested"
  :starved           => "You starved"
  :old_age           => "You died of old age"
  :killed(:rockfall) => "You were crushed"
  :killed(:trout)    => "You were eaten"
  :killed(:washout)  => "You were washed out"
}

pub fn countdown(threat: Threat, month: Int) -> Text {
  left = span(threat.due - month)
  match threat.peril {
    :rockfall => "The roof will fall on you in {left}."
    :trout => "A trout will find you here in {left}."
    :washout => "A flood will wash you out of the cave in {left}."
  }
}

pub table way_to_flee(peril: Peril) -> Str {
  :rockfall or :trout => "Move!"
  :washout            => "Go upstream or aside!"
}

pub table refusal(reason: Refusal, is_threatened: Bool) -> Str {
  :solid_rock        | _     => "That's solid rock."
  :only_a_crack      | _     => "That's only a crack. Wait, and the water will widen it."
  :silted_up         | _     => "That way is silted up. A flood might clear it."
  :too_weak          | true  => "You're too weak to swim."
  :too_weak          | false => "You're too weak to swim. Wait for a shrimp."
  :deadly(:rockfall) | _     => "You won't go in there while the roof is falling."
  :deadly(:trout)    | _     => "You won't go in there while the trout is hunting."
  :deadly(:washout)  | _     => "You won't go in there with the flood about to hit."
}

expect [span(1), span(12), span(26)] == ["1 month", "1 year", "2 years 2 months"]
expect passage(:crack(30), 19) == "opens in 11 mo"
expect passage(:open(30), 17) == "open for 2 yr"

expect [12, 1, 11, 24].map(to => bearing(12, to))
  == ["here", "above", "to the left", "below and to the right"]

expect entry(Entry { month: 1, at: 0, news: :danger(:hazard(:trout, 1)) })
  == "A trout is on the prowl to the right."
