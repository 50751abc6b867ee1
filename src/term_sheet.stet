// Reads a contract's term sheet, which is a CSV file with a row for each grant.
import csv
import error
import time { Date }
import unicode
import ./columns { max_columns }
import ./names { Name, Names, max_name_bytes }
import ./rights { Grant, Window }

pub const max_grants = 5_000

const max_bytes = 5 << 20
const max_names_in_cell = 1_000

// A grant, and the line of the term sheet that gives it.
pub data Term { line: Int, grant: Grant }

// Which cell of a row has each value, and how many cells a row has.
data Layout {
  title: Size,
  territories: Size,
  media: Size,
  start: Size,
  end: Size,
  exclusive: Size,
  width: Size,
}

// Fails with 400 at the first mistake, since a contract is stored whole or not at all.
pub fn read(file: [u8]) -> List<Term> {
  if file.size > max_bytes {
    fail error.new(413, "a term sheet may have at most {max_bytes} bytes")
  }

  text = file.utf8() else fail mistake("the term sheet isn't UTF-8 text")
  var rows = csv.reader(text, ','), terms = List<Term>()
  rows.max_cells = max_columns
  while next_row(edit rows) {
    if not columns.is_on_one_line(rows.row) {
      fail mistake_on(rows.line, "the header must be on one line")
    }

    if not is_blank(rows.row) { break }
  }

  layout = read_header(rows.row)
  while next_row(edit rows) {
    if columns.has_stray_quotes(rows.row, layout.width) { fail stray_quotes_on(rows.line) }
    if is_blank(rows.row) { continue }
    if terms.size == max_grants {
      fail error.new(413, "a term sheet may have at most {max_grants} grants")
    }

    terms.push(Term { line: rows.line, grant: read_grant(rows.row, layout, rows.line) })
  }

  if terms.is_empty() { fail mistake("the term sheet has no grants") }
  terms
}

// A mistake is put on the line where its row starts, since a stray quote there only shows later.
fn next_row(edit rows: csv.Reader) -> Bool {
  rows.next() catch e { fail mistake_on(rows.line, e.kind.message()) }
}

// A spreadsheet saves an empty row as a line of commas.
fn is_blank(cells: [Text]) -> Bool { cells.all(cell => cell.is_blank()) }

fn read_header(header: [Text]) -> Layout {
  Layout {
    title: find_column(header, "title"),
    territories: find_column(header, "territories"),
    media: find_column(header, "media"),
    start: find_column(header, "start"),
    end: find_column(header, "end"),
    exclusive: find_column(header, "exclusive"),
    width: header.size,
  }
}

fn find_column(header: [Text], name: Literal) -> Size {
  columns.find(header, name) catch problem {
    fail match problem {
      :missing => mistake("the term sheet has no column called {name}")
      :repeated => mistake("the term sheet has more than one column called {name}")
    }
  }
}

fn read_grant(cells: [Text], layout: Layout, line: Int) -> Grant {
  if cells.size != layout.width {
    fail mistake_on(line, "the row doesn't have one cell for each column")
  }

  title = read_name(cells[layout.title], "title", line)
  territories = read_names(cells[layout.territories], "territories", line)
  media = read_names(cells[layout.media], "media", line)
  start = read_date(cells[layout.start], "start", line)
  end = read_date(cells[layout.end], "end", line)
  if end <= start { fail mistake_on(line, "end must be after start") }
  is_exclusive = unicode.trim(cells[layout.exclusive]).to_bool()
    else fail mistake_on(line, "exclusive must be yes or no")
  Grant { title, territories, media, window: Window { start, end }, is_exclusive }
}

fn read_names(cell: Str, column: Literal, line: Int) -> Names {
  var found = List<Name>()
  for part in unicode.split_where(cell, is_list_separator) {
    if part.is_blank() { continue }
    if found.size == max_names_in_cell {
      fail mistake_on(line, "{column} has more than {max_names_in_cell} names")
    }

    found.push(read_name(part, column, line))
  }

  if found.is_empty() { fail mistake_on(line, "{column} is blank") }
  Names.of(found)
}

// Any line break that was left in a name would be ignored like a space, and make two names into
// one.
fn is_list_separator(character: Char) -> Bool {
  character is ';' | ',' | '；' | '，' | '\n'..='\r' | '\u{85}' | '\u{2028}' | '\u{2029}'
}

fn read_name(written: Str, column: Literal, line: Int) -> Name {
  Name.read(written) catch problem {
    fail match problem {
      :blank => mistake_on(line, "{column} is blank")
      :too_long => mistake_on(line, "{column} has a name of over {max_name_bytes} bytes")
    }
  }
}

fn read_date(cell: Str, column: Literal, line: Int) -> Date {
  Date.parse(unicode.trim(cell))
    else fail mistake_on(line, "{column} must be a date, as in 2027-03-01")
}

fn mistake(reason: error.Sentence) -> error.Error { error.bad_request(reason, code: "bad_terms") }

fn mistake_on(line: Int, reason: error.Sentence) -> error.Error {
  mistake("line {line} of the term sheet: {reason}")
}

fn stray_quotes_on(line: Int) -> error.Error {
  rule: error.Sentence = "one cell for each column, and no cell with both a line break and a comma"
  mistake_on(line, "a quote may be stray, since a row of several lines must have {rule}")
}
