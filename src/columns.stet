// What term sheets and reports have in common as CSV files.
pub const max_columns = 200

pub type BadColumn = missing | repeated

// Returns where the column called `name` is. The other columns' headings don't matter.
pub fn find(header: [Text], name: Str) -> Size {
  headings = header.map(cell => cell.trim().lower_ascii())
  if headings.count(heading => heading == name) > 1 { fail BadColumn.repeated }
  headings.find_where(heading => heading == name) else fail BadColumn.missing
}
