// Lemmas that the claims about waits rest on.
part of life

pub proof fn first_month(life: Life, months: Int) {
  claim if months >= 1 {
    identical(rested(life, months), rested(rested(life, 1), months - 1))
  }
}

// The olm's news ends a wait just when the cave gives it a reason to.
proof fn news_is_true(life: Life, chosen: [Event]) {
  require not life.is_over()

  claim if life.next_month() returns next {
    next.ends_wait(chosen) == should_end_wait(life.now, next.now, chosen)
  }

  if life.next_month() returns next and not next.is_over() {
    what_ends_a_wait(next.latest, chosen)
    prove next.now.follows(life.now)
    prove next.latest.has(:uneaten_shrimp(next.now.olm.satiety()))
      == (next.now.cave.has_shrimp(next.now.olm.at) and not next.latest.has(:meal))
    if next.now.olm.at == life.now.olm.at {
      prove every event: Event {
        tells_of(next.latest, event) == reasons.has_happened(event, life.now, next.now)
      }
    }
  }
}

proof fn what_ends_a_wait(latest: [News], chosen: [Event]) {
  require every fate: Fate { not latest.has(:ended(fate)) }

  claim latest.any(item => item.ends_wait(chosen))
    == (latest.any(item => item is :danger(_)) or any event in chosen { tells_of(latest, event) })

  prove every item in latest {
    if item.ends_wait(chosen) and item is not :danger(_) {
      any event in chosen { tells_of(latest, event) }
    }
  } by {
    if item is :uneaten_shrimp(satiety) { prove latest.has(:uneaten_shrimp(satiety)) }
    if item is :scent(scent) { prove latest.has(:scent(scent)) }
    if item is :pool(at, change) { prove latest.has(:pool(at, change)) }
    if item is :ended(fate) { prove latest.has(:ended(fate)) }
    cases item
  }
}

spec fn tells_of(latest: [News], event: Event) -> Bool {
  match event {
    :flood => latest.has(:flood)
    :shrimp => latest.has(:meal) or any satiety: Satiety { latest.has(:uneaten_shrimp(satiety)) }
    :scent => latest.has(:met_mate) or any scent: Scent { latest.has(:scent(scent)) }
    :passage => latest.any(item => item is :passage(_, _))
    :meal => latest.has(:meal)
    :pool => any at: Chamber {
      latest.has(:pool(at, :muddied)) or latest.has(:pool(at, :settled))
    }
  }
}
