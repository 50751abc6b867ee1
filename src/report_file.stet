// Reads a usage report, which is a CSV file with a row for each airing. A row that can't be read is
// returned with its flaw, and doesn't stop the rows after it from being read.
import csv
import error
import time { Date }
import unicode
import ./columns { max_columns }
import ./names { Name }
import ./rights { Airing }

pub const max_rows = 100_000

pub table Flaw     | words: Str {
  not_utf8         | "the row isn't UTF-8 text"
  not_csv          | "the row has a misplaced quote or carriage return"
  wrong_cell_count | "the row doesn't have one cell for each column"
  bad_title        | "the title is blank or too long"
  bad_territory    | "the territory is blank or too long"
  bad_medium       | "the medium is blank or too long"
  bad_date         | "the air date isn't a date, written as in 2027-03-01"
}

// `text` is the whole row, as it was sent.
pub type Reading = airing(Airing) | flawed(flaw: Flaw, text: Text)

// `line` is the line of the file on which the row starts.
pub data Row { line: Int, reading: Reading }

// Which cell of a row has each value, and how many cells a row has.
data Layout { title: Size, territory: Size, medium: Size, air_date: Size, width: Size }

// Returns every row after the header. A blank line isn't a row. Fails only if the header is
// unusable, or there are too many rows.
pub fn read(sent: [u8]) -> List<Row> {
  // Without a final LF, the reader would take a final CR for a line ending only on a rereading.
  file = concat([sent, "\n"])
  var source = Source.new(file, first_line: 1, may_span_lines: true)
  if source.next_row() is not some(:row) {
    fail bad_header("the report doesn't begin with a header row of CSV, in UTF-8")
  }

  layout = read_header(source.reader.row)
  var rows = List<Row>()
  add_rows(edit rows, edit source, layout)
  rows
}

// If stray quotes have joined some lines, each of those is read again as a row by itself.
fn add_rows(edit rows: List<Row>, edit source: Source, layout: Layout) {
  while source.next_row() is some(outcome) {
    is_joined = source.is_joined(outcome, layout.width)
    if is_joined and source.may_span_lines {
      var lines = Source.new(source.reader.raw_lines(), source.line(), may_span_lines: false)

      // allow(may-not-terminate): it goes one level deep, since those rows can't span lines.
      add_rows(edit rows, edit lines, layout)
      continue
    }

    if rows.size == max_rows {
      fail error.new(413, "a report may have at most {max_rows} rows")
    }

    reading = Reading.airing(
      read_airing(outcome, source.reader.row, layout, is_joined)
    ) catch flaw {
      :flawed(flaw, source.reader.raw_lines().trim_end().utf8_lossy())
    }

    rows.push(Row { line: source.line(), reading })
  }
}

// The lines of a report from `first_line` on, which `reader` has been given as far as `at`. Unless
// `may_span_lines`, a row ends with its line, whatever quotes it leaves open.
type Source {
  lines: [u8],
  first_line: Int,
  may_span_lines: Bool,
  reader: csv.LineReader,
  at: Size = 0,
}

fn Source.new(lines: [u8], first_line: Int, may_span_lines: Bool) -> Source {
  var reader = csv.line_reader(',')
  reader.max_cells = max_columns

  // With these, a quote that's never closed spoils its own row, and not the rest of the file.
  reader.reread_after_error = true
  reader.max_row_bytes = lines.size
  Source { lines, first_line, may_span_lines, reader }
}

// Gives the reader lines until it has a row or finds one invalid.
fn Source.next_row(edit self) -> csv.LineResult? {
  loop {
    outcome = if @reader.reread_next() is some(reread) {
      reread
    } else if (@may_span_lines or not @reader.is_mid_row())
        and @lines[@at..].find('\n') is some(length) {
      line_start = @at
      @at += length + 1
      @reader.add_line(@lines[line_start..@at])
    } else if @reader.is_mid_row() {
      @reader.end()
    } else {
      return none
    }

    is_blank =
      outcome is :row and @reader.row.size == 1 and @reader.raw_lines().utf8_lossy().is_blank()
    if outcome is not :need_input and not is_blank { return outcome }
  }
}

// Returns the line of the report on which the last row starts.
fn Source.line(self) -> Int { @first_line + @reader.line - 1 }

// Whether stray quotes have joined lines into the last row. An invalid row of several lines keeps
// them together only if its encoding is all that's wrong, and its cells keep the rule.
fn Source.is_joined(self, outcome: csv.LineResult, width: Size) -> Bool {
  if outcome is :invalid(_) and not @reader.raw_lines().trim_end().has('\n') { return false }
  cells: [Text] = if outcome is :row {
    @reader.row
  } else {
    mended_cells(@reader.raw_lines()) else return true
  }

  columns.has_stray_quotes(cells, width)
}

// The reader gives no cells for an invalid row, so this reads it again with its bad bytes replaced.
fn mended_cells(row: [u8]) -> List<Text>? {
  text = row.utf8_lossy()
  var mended = csv.reader(text, ',')
  mended.max_cells = max_columns
  _ = mended.next() catch _ { return none }
  mended.row
}

fn read_header(header: [Text]) -> Layout {
  if not columns.is_on_one_line(header) {
    fail bad_header("the report's header must be on one line")
  }

  Layout {
    title: find_column(header, "title"),
    territory: find_column(header, "territory"),
    medium: find_column(header, "medium"),
    air_date: find_column(header, "air_date"),
    width: header.size,
  }
}

fn find_column(header: [Text], name: Literal) -> Size {
  columns.find(header, name) catch problem {
    fail match problem {
      :missing => bad_header("the report has no column called {name}")
      :repeated => bad_header("the report has more than one column called {name}")
    }
  }
}

fn bad_header(reason: error.Sentence) -> error.Error {
  error.bad_request(reason, code: "bad_header")
}

fn read_airing(outcome: csv.LineResult, cells: [Text], layout: Layout, is_joined: Bool) -> Airing {
  if outcome is :invalid(kind) { fail flaw_for(kind) }
  if cells.size != layout.width { fail Flaw.wrong_cell_count }

  // A line that's still joined when it's read by itself has a lone CR, and only an LF parts lines.
  if is_joined { fail Flaw.not_csv }
  Airing {
    title: Name.read(cells[layout.title]) catch _ { fail Flaw.bad_title },
    territory: Name.read(cells[layout.territory]) catch _ { fail Flaw.bad_territory },
    medium: Name.read(cells[layout.medium]) catch _ { fail Flaw.bad_medium },
    date: Date.parse(unicode.trim(cells[layout.air_date])) else fail Flaw.bad_date,
  }
}

fn flaw_for(kind: csv.ErrorKind) -> Flaw {
  match kind {
    :invalid_utf8 => :not_utf8
    :bare_quote | :text_after_quote | :unclosed_quote | :bare_cr => :not_csv
    :too_many_cells | :wrong_cell_count => :wrong_cell_count
    :duplicate_column | :row_too_long => panic("the reader has no header, and room for any row")
  }
}
