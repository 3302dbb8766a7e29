// Helpers that read the parts of a screen. But for the first two, they assume 80 by 24.
import extra/tui { Frame, Style }
import ./grid { Chamber }

// Returns the rows of a block of cells.
pub fn cells(shown: Str, left: Int, top: Int, columns: Int, rows: Int) -> List<Text> {
  shown.lines()[top..top + rows].map(line => {
    line.pad_end(left + columns).char_list()[left..left + columns].map(cell => "{cell}").join("")
  })
}

// Returns the style of each stretch of the screen that has this text in one style, from the top.
pub fn styles_of(frame: Frame, text: Str) -> List<Style> {
  frame.runs().flat_map(row => row.filter(run => run.text.contains(text)).map(run => run.style))
}

// Returns the two rows inside a chamber.
pub fn chamber_rows(shown: Str, at: Chamber) -> List<Text> {
  cells(shown, 7 * grid.column_of(at) + 2, 3 * grid.row_of(at) + 2, 5, 2)
}

// Returns the wall below a chamber.
pub fn way_down(shown: Str, at: Chamber) -> Text {
  cells(shown, 7 * grid.column_of(at) + 2, 3 * grid.row_of(at) + 4, 5, 1)[0]
}

pub fn status_line(shown: Str) -> Text { shown.lines()[18].trim() }

// Checks the age at the top of the screen, and the whole status line.
pub fn expect_status(shown: Str, age: Str, status: Str) {
  expect shown.starts_with("Age {age} ")
  expect status_line(shown) == status
}

// The last of these three rows gives the reason instead, if a key was refused.
pub fn journal_rows(shown: Str) -> List<Text> { shown.lines()[19..22].map(row => "{row.trim()}") }

// Returns the journal's rows as one line.
pub fn journal_text(shown: Str) -> Text { journal_rows(shown).join(" ") }
