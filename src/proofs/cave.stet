// Lemmas that the claims about the stream and the mud rest on.
part of cave

pub proof fn keeps_one_stream(before: Cave, after: Cave) {
  require before.has_one_stream() and after.stream == before.stream and after.has_weathered(before)

  claim after.has_one_stream()
}

pub proof fn only_a_flood_freshens_mud(before: Cave, after: Cave) {
  require before.is_sound() and after.month == before.month + 1 and after.has_mud_after(before)

  claim after.has_fresh_mud_where_flooded()
}

proof fn same_reach(a: Cave, b: Cave, range: Int, from: Chamber) {
  require a.passages == b.passages

  claim every to: Chamber {
    a.is_within(range, from, to, :open_passages) == b.is_within(range, from, to, :open_passages)
  }

  if range > 0 { same_reach(a, b, range - 1, from) }
}
