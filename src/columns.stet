// What term sheets and reports have in common as CSV files.
import time { Date }

pub const max_columns = 200

pub type BadColumn = missing | repeated

// Returns where the column called `name` is. The other columns' headings don't matter.
pub fn find(header: [Text], name: Str) -> Size {
  headings = header.map(cell => cell.trim().lower_ascii())
  if headings.count(heading => heading == name) > 1 { fail BadColumn.repeated }
  headings.find_where(heading => heading == name) else fail BadColumn.missing
}

const around_date = ascii_set(" \t\r\"")

// Whether `text`, which was read as one row, is really several that two stray quotes have joined.
// That's valid CSV, so it's told from a cell with line breaks by having two lines that each look
// like a whole row: they have `width` cells, and a date at `date_at`.
pub fn joins_rows(text: [u8], width: Size, date_at: Size) -> Bool {
  var whole_rows = 0
  for line in text.split('\n') {
    if line.count(byte => byte == ',') == width - 1
        and line.split(',').get(date_at) is some(cell)
        and Date.parse(cell.trim_chars(around_date)) is not none {
      whole_rows += 1
    }
  }

  whole_rows > 1
}
