// Lemmas that keep the memory true to the cave from month to month.
part of memory

pub proof fn begins_true(memory: Memory, cave: Cave, olm: Olm) {
  require memory.is_update_of(Memory {}, cave, olm)

  claim memory.is_true_to(cave)
}

pub proof fn stays_true(before: Memory, was: Cave, memory: Memory, cave: Cave, olm: Olm) {
  require before.is_true_to(was) and memory.is_update_of(before, cave, olm)
  require cave.month == was.month + 1 and cave.has_weathered(was)

  claim memory.is_true_to(cave)
}
