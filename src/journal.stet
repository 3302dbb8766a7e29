// The journal: a paragraph for each month's news, cut down to the rows that the screen has for it.
import extra/tui { Run }
import ./app { Wait }
import ./calendar { year }
import ./life { Entry, Life }
import ./news { Event, News }
import ./palette { Ink }
import ./screen
import ./words

// Each paragraph has the olm's age in a margin on its left.
const margin = 5

// A month with too much news leaves it out in this order.
type Priority =
  | scent  // The map shows these too.
  | ordinary
  | flood    // "It sweeps you downstream" reads best with the flood before it.
  | awaited  // One sentence of the news that the player was waiting for.
  | vital    // A danger, or the life's end.

table priority(item: News) -> Priority {
  :scent(_)                   => :scent
  :meal or :uneaten_shrimp(_) => :ordinary
  :met_mate or :passage(_, _) => :ordinary
  :pool(_, _)                 => :ordinary
  :flood                      => :flood
  :danger(_) or :ended(_)     => :vital
}

// Returns the journal's last rows. Each month that had any news is a paragraph.
pub fn last_rows(life: Life, waits: [Wait], fresh_after: Int, row_count: Int) -> List<List<Run>> {
  // At a colony, the shrimp of earlier months would crowd out all else.
  notable =
    life.journal.filter(entry => entry.news is not :uneaten_shrimp(_) or entry.month == life.age())
  var rows = List<List<Run>>()
  for entries in notable.chunks_by(entry => entry.month).list().last_items(row_count) {
    month = entries[0].month
    chosen = waits.last_where(wait => wait.ended == month)?.chosen else []
    for index, row in fitted_paragraph(entries, chosen, row_count, is_fresh: month > fresh_after) {
      label = if index == 0 { "{month / year}y " } else { "" }
      rows.push([Ink.faint.run(label.pad_start(margin))] + row)
    }
  }

  copy rows.last_items(row_count)
}

// Leaves out the least important news until the rest fits. `chosen` is what the olm was waiting
// for, if this month ended a wait.
fn fitted_paragraph(
  entries: [Entry],
  chosen: [Event],
  row_count: Int,
  is_fresh: Bool,
) -> List<List<Run>> {
  var lines = paragraph(entries, is_fresh)
  if lines.size <= row_count { return lines }

  awaited = awaited_entry(entries, chosen, row_count)
  var kept = copy entries
  while lines.size > row_count {
    least = kept.find_min_by(entry => {
      Int(if entry == awaited { Priority.awaited } else { priority(entry.news) })
    }) else panic("one sentence always fits")

    _ = kept.remove(least)
    lines = paragraph(kept, is_fresh)
  }

  lines
}

// Picks the sentence that shows why the wait ended: the most important of the chosen news that has
// room, and the last of those if they tie. Vital news is kept anyway, so it's never the one.
fn awaited_entry(entries: [Entry], chosen: [Event], row_count: Int) -> Entry? {
  chosen_news = entries.filter(entry => entry.news.ends_wait(chosen) and not is_vital(entry))
  by_priority = chosen_news.sorted_by(entry => Int(priority(entry.news)))
  by_priority.last_where(entry => fits_beside_vital_news(entry, entries, row_count))
}

fn fits_beside_vital_news(entry: Entry, entries: [Entry], row_count: Int) -> Bool {
  together = entries.filter(other => other == entry or is_vital(other))
  paragraph(together, is_fresh: false).size <= row_count
}

fn is_vital(entry: Entry) -> Bool { priority(entry.news) is :vital }

fn paragraph(entries: [Entry], is_fresh: Bool) -> List<List<Run>> {
  var sentences = List<Run>()
  for entry in entries {
    // A flood may bring the scents of two colonies that lie the same way.
    ink = if is_fresh { news_ink(entry.news) } else { Ink.faint }
    sentences.push_unique(ink.run("{words.entry(entry)} "))
  }

  tui.wrap(sentences, screen.width - margin)
}

pub fn news_ink(item: News) -> Ink {
  match item {
    :danger(_) => :danger
    :ended(fate) => if fate is :nested { :pool } else { :danger }
    :met_mate => :mate
    :scent(scent) => match scent.source {
      :mate => :mate
      :pool => :pool
      :colony => :colony
    }
    :pool(_, :muddied) => :muddy_pool
    :pool(_, :settled) => :pool
    :meal | :uneaten_shrimp(_) => :colony
    :flood | :passage(_, _) => :plain
  }
}
