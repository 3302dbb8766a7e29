// Lemmas that the claims about mud rest on.
part of cave

pub proof fn water_stays_sound(before: Cave, after: Cave) {
  require before.is_sound() and before.has_sound_water()
  require after.month == before.month + 1 and after.stream == before.stream
  require after.has_weathered(before) and after.has_mud_after(before)

  claim after.has_sound_water()
}

proof fn same_reach(a: Cave, b: Cave, range: Int, from: Chamber) {
  require a.passages == b.passages

  claim every to: Chamber {
    a.is_within(range, from, to, :open_passages) == b.is_within(range, from, to, :open_passages)
  }

  if range > 0 { same_reach(a, b, range - 1, from) }
}
