// The journal: a paragraph for each month's news, cut down to the rows that the screen has for it.
import extra/tui { Run }
import ./app { Wait }
import ./calendar { year }
import ./life { Entry, Life }
import ./news { Event, News }
import ./palette { Ink }
import ./screen
import ./words

// Each paragraph has the olm's age in a margin on its left.
const margin = 5

// Returns the journal's last rows. Each month that had any news is a paragraph.
pub fn last_rows(life: Life, waits: [Wait], fresh_after: Int, row_count: Int) -> List<List<Run>> {
  // At a colony, the shrimp of earlier months would crowd out all else.
  notable =
    life.journal.filter(entry => entry.news is not :uneaten_shrimp(_) or entry.month == life.age())
  var rows = List<List<Run>>()
  for entries in notable.chunks_by(entry => entry.month).list().last_items(row_count) {
    month = entries[0].month
    chosen = waits.last_where(wait => wait.ended == month)?.chosen else []
    for index, row in fitted_paragraph(entries, chosen, row_count, is_fresh: month > fresh_after) {
      label = if index == 0 { "{month / year}y " } else { "" }
      rows.push([Ink.faint.run(label.pad_start(margin))] + row)
    }
  }

  copy rows.last_items(row_count)
}

// Leaves out the least important news until the rest fits. `chosen` is what the olm was waiting
// for, if this month ended a wait.
fn fitted_paragraph(
  entries: [Entry],
  chosen: [Event],
  row_count: Int,
  is_fresh: Bool,
) -> List<List<Run>> {
  var kept = copy entries
  loop {
    lines = paragraph(kept, is_fresh)
    if lines.size <= row_count { return lines }
    spared = awaited_entry(kept, chosen, row_count)
    least = kept.find_min_by(entry => (entry == spared, importance(entry.news)))
      else panic("one sentence always fits")
    _ = kept.remove(least)
  }
}

// The map shows the scents too. "It sweeps you downstream" reads best with the flood before it.
table importance(item: News) -> Int {
  :scent(_)                   => 0
  :meal or :uneaten_shrimp(_) => 1
  :met_mate or :passage(_, _) => 1
  :pool(_, _)                 => 1
  :flood                      => 2
  :danger(_) or :ended(_)     => 3
}

// Of the chosen news that would fit beside the dangers and the life's end, returns the last that
// would be left out.
fn awaited_entry(entries: [Entry], chosen: [Event], row_count: Int) -> Entry? {
  entries.sorted_by(entry => importance(entry.news)).last_where(entry => {
    with_dangers = entries.filter(other => other == entry or is_vital(other.news))
    entry.news.ends_wait(chosen)
      and not is_vital(entry.news)
      and paragraph(with_dangers, is_fresh: false).size <= row_count
  })
}

fn is_vital(item: News) -> Bool { item is :danger(_) | :ended(_) }

fn paragraph(entries: [Entry], is_fresh: Bool) -> List<List<Run>> {
  var sentences = List<Run>()
  for entry in entries {
    // A flood may bring the scents of two colonies that lie the same way.
    ink = if is_fresh { news_ink(entry.news) } else { Ink.faint }
    sentences.push_unique(ink.run("{words.entry(entry)} "))
  }

  tui.wrap(sentences, screen.width - margin)
}

pub fn news_ink(item: News) -> Ink {
  match item {
    :danger(_) => :danger
    :ended(fate) => if fate is :nested { :pool } else { :danger }
    :met_mate => :mate
    :scent(scent) => match scent.source {
      :mate => :mate
      :pool => :pool
      :colony => :colony
    }
    :pool(_, :muddied) => :muddy_pool
    :pool(_, :settled) => :pool
    :meal | :uneaten_shrimp(_) => :colony
    :flood | :passage(_, _) => :plain
  }
}
