// The lemma that the claim about blindness rests on.
part of screen

proof fn same_page(a: App, b: App, rows: Int) {
  require not a.shown_life().is_over() and knows_the_same(a.shown_life(), b.shown_life())
  require has_same_controls(a, b)

  claim if page_of(a, rows) returns x and page_of(b, rows) returns y { identical(x, y) }

  (one, other) = (a.shown_life(), b.shown_life())
  at = one.now.olm.at
  if one.threat() is some(threat) { prove one.now.memory.threats.has(FeltThreat { at, threat }) }
  if other.threat() is some(threat) {
    prove other.now.memory.threats.has(FeltThreat { at, threat })
  }

  prove scene_of(one, a.faces_left) == scene_of(other, b.faces_left)
  prove every mud_left: Int? {
    if status.line(a, one, mud_left) returns x and status.line(b, other, mud_left) returns y {
      x == y
    }
  }
}
