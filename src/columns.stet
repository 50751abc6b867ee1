// What term sheets and reports have in common as CSV files.

pub const max_columns = 200

pub type BadColumn = missing | repeated

// Returns where the column called `name` is. The other columns' headings don't matter.
pub fn find(header: [Text], name: Str) -> Size {
  headings = header.map(cell => cell.trim().lower_ascii())
  if headings.count(heading => heading == name) > 1 { fail BadColumn.repeated }
  headings.find_where(heading => heading == name) else fail BadColumn.missing
}

// The rule for rows of several lines: such a row has one cell for each column, and no cell with
// both a line break and a comma. In any other, the quotes are taken to be stray, since a whole row
// that they'd swallowed would leave commas in such a cell, or else too many cells.
pub fn has_stray_quotes(cells: [Text], width: Size) -> Bool {
  cells.any(cell => has_line_break(cell) and (cells.size != width or cell.has(',')))
}

pub fn is_on_one_line(cells: [Text]) -> Bool { not cells.any(cell => has_line_break(cell)) }

// A CR counts by itself too, since some programs end their rows with one.
fn has_line_break(cell: Str) -> Bool { cell.has('\n') or cell.has('\r') }
