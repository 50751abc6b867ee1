// Reads a contract's term sheet, which is a CSV file with a row for each grant.
import csv
import error
import time { Date }
import unicode
import ./names { Name, Names, max_name_bytes }
import ./rights { Grant, Window }

pub const max_grants = 5_000

const max_bytes = 5 << 20
const max_names_in_cell = 1_000
const max_columns = 200
const columns: List<Literal> = ["title", "territories", "media", "start", "end", "exclusive"]

// A grant, and the line of the term sheet that gives it.
pub data Term { line: Int, grant: Grant }

// Fails with 400 at the first mistake, since a contract is stored whole or not at all.
pub fn read(file: [u8]) -> List<Term> {
  if file.size > max_bytes {
    fail error.new(413, "a term sheet may have at most {max_bytes} bytes")
  }

  text = file.utf8() else fail mistake("the term sheet isn't UTF-8 text")
  read_rows(text) catch csv.ParseError(e) { fail mistake_on(e.line, e.kind.message()) }
}

fn read_rows(text: Str) -> List<Term> {
  var rows = csv.named_reader(text, ',', max_cells: max_columns), terms = List<Term>()
  rows.rename_columns(name => name.trim().lower_ascii())
  for column in columns {
    if not rows.names.has(column) { fail mistake("the term sheet has no column called {column}") }
  }

  while rows.next() {
    // A spreadsheet saves an empty row as a line of commas.
    if rows.row.all(text_in_cell => text_in_cell.is_blank()) { continue }
    if terms.size == max_grants {
      fail error.new(413, "a term sheet may have at most {max_grants} grants")
    }

    terms.push(Term { line: rows.line, grant: read_grant(rows) })
  }

  if terms.is_empty() { fail mistake("the term sheet has no grants") }
  terms
}

fn read_grant(row: csv.Reader) -> Grant {
  title = read_name(cell(row, "title"), "title", row.line)
  (territories, media) = (read_names(row, "territories"), read_names(row, "media"))
  (start, end) = (read_date(row, "start"), read_date(row, "end"))
  if end <= start { fail mistake_on(row.line, "end must be after start") }
  is_exclusive =
    cell(row, "exclusive").to_bool() else fail mistake_on(row.line, "exclusive must be yes or no")
  Grant { title, territories, media, window: Window { start, end }, is_exclusive }
}

fn read_names(row: csv.Reader, column: Literal) -> Names {
  var found = List<Name>()
  for part in unicode.split_where(cell(row, column), is_list_separator) {
    if part.is_blank() { continue }
    if found.size == max_names_in_cell {
      fail mistake_on(row.line, "{column} has more than {max_names_in_cell} names")
    }

    found.push(read_name(part, column, row.line))
  }

  if found.is_empty() { fail mistake_on(row.line, "{column} is blank") }
  Names.of(found)
}

// Any line break that was left in a name would count as a space, and make two names into one.
fn is_list_separator(character: Char) -> Bool {
  character is ';' | ',' | '\n'..='\r' | '\u{85}' | '\u{2028}' | '\u{2029}'
}

fn read_name(written: Str, column: Literal, line: Int) -> Name {
  Name.read(written) catch problem {
    fail match problem {
      :blank => mistake_on(line, "{column} is blank")
      :too_long => mistake_on(line, "{column} has a name of over {max_name_bytes} bytes")
    }
  }
}

fn read_date(row: csv.Reader, column: Literal) -> Date {
  Date.parse(cell(row, column))
    else fail mistake_on(row.line, "{column} must be a date, as in 2027-03-01")
}

fn cell(row: csv.Reader, column: Literal) -> Text {
  unicode.trim(row.get(column) else panic("the header has every column"))
}

fn mistake(reason: error.Sentence) -> error.Error { error.bad_request(reason, code: "bad_terms") }

fn mistake_on(line: Int, reason: error.Sentence) -> error.Error {
  mistake("line {line} of the term sheet: {reason}")
}
