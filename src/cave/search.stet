// Which chambers are within reach of another.
part of cave

// What a range is measured through.
pub type Medium = open_passages | all_but_rock | any_wall

table leads_on(through: Medium, passage: Passage) -> Bool {
  :open_passages | :stream or :open(_) => true
  :open_passages | _                   => false
  :all_but_rock  | :rock               => false
  _              | _                   => true
}

// Whether a path of at most `range` passages joins the two chambers.
pub spec fn Cave.is_within(self, range: Int, from: Chamber, to: Chamber, through: Medium) -> Bool {
  if range <= 0 { return to == from }
  @is_within(range - 1, from, to, through) or any via: Chamber {
    @is_within(range - 1, from, via, through) and @leads(via, to, through)
  }
}

spec fn Cave.leads(self, from: Chamber, to: Chamber, through: Medium) -> Bool {
  match through {
    :open_passages => @is_open_between(from, to)
    :all_but_rock => grid.wall_between(from, to) is some(wall) and @passages[wall] is not :rock
    :any_wall => grid.wall_between(from, to) is not none
  }
}

// Returns the chambers within `range` passages of `from`, nearest first.
pub fn Cave.within(self, range: Int, from: Chamber, through: Medium) -> List<Chamber> {
  claim every to: Chamber { result.has(to) == @is_within(range, from, to, through) }

  var found: List<Chamber> = [from], done = 0
  for reach in 0..range {
    invariant every to: Chamber { found.has(to) == @is_within(reach, from, to, through) }

    // The chambers that are done lead nowhere new, so only the frontier has to be searched.
    invariant every inner in 0..done {
      every to: Chamber {
        if @leads(found[inner], to, through) { found.has(to) }
      }
    }

    spec nearer = found
    frontier_end = found.size
    for index in done..frontier_end {
      invariant every to: Chamber {
        if found.has(to) { @is_within(reach + 1, from, to, through) }
      }

      invariant every inner in 0..index {
        every to: Chamber {
          if @leads(nearer[inner], to, through) { found.has(to) }
        }
      }

      @add_neighbors(edit found, found[index], through)
    }

    done = frontier_end
  }

  found
}

fn Cave.add_neighbors(self, edit found: List<Chamber>, from: Chamber, through: Medium) {
  claim (old found).is_prefix_of(found)
  claim every to: Chamber {
    found.has(to) == ((old found).has(to) or @leads(from, to, through))
  }

  for way in grid.exits(from) {
    if leads_on(through, @passages[way.wall]) { found.push_unique(way.to) }
  }
}

// Whether open passages, however many, join the chamber to the stream. No way there needs more
// passages than the cave has chambers.
pub spec fn Cave.is_joined_to_stream(self, at: Chamber) -> Bool {
  any source in @stream { @is_within(chamber_count, at, source, :open_passages) }
}

// The same question, as the game answers it. The spec above is for claims, and never runs.
fn Cave.is_joined_to_stream_by_search(self, from: Chamber) -> Bool {
  claim result == @is_joined_to_stream(from)

  joined = @within(chamber_count, from, :open_passages)
  @stream.any(at => joined.has(at))
}
