// Reads a usage report, which is a CSV file with a row for each airing. A row that can't be read is
// returned with its flaw, and doesn't stop the rows after it from being read.
import csv
import error
import time { Date }
import unicode
import ./columns { max_columns }
import ./names { Name }
import ./rights { Airing }

pub const max_rows = 100_000

pub table Flaw     | words: Str {
  not_utf8         | "the row isn't UTF-8 text"
  not_csv          | "the row has a misplaced quote or carriage return"
  wrong_cell_count | "the row doesn't have one cell for each column"
  bad_title        | "the title is blank or too long"
  bad_territory    | "the territory is blank or too long"
  bad_medium       | "the medium is blank or too long"
  bad_date         | "the air date isn't a date, written as in 2027-03-01"
}

// `text` is the whole row, as it was sent.
pub type Reading = airing(Airing) | flawed(flaw: Flaw, text: Text)

// `line` is the line of the file on which the row starts.
pub data Row { line: Int, reading: Reading }

// Which cell of a row has each value, and how many cells a row has.
data Layout { title: Size, territory: Size, medium: Size, air_date: Size, width: Size }

// Returns every row after the header. A blank line isn't a row. Fails only if the header is
// unusable, or there are too many rows.
pub fn read(sent: [u8]) -> List<Row> {
  // Without a final LF, the reader would take a final CR for a line ending only on a rereading.
  file = concat([sent, "\n"])
  var reader = new_reader(file), at: Size = 0
  if next_row(edit reader, file, edit at) is not some(:row) {
    fail bad_header("the report doesn't begin with a header row of CSV, in UTF-8")
  }

  layout = read_header(reader.row)
  var rows = List<Row>()
  while next_row(edit reader, file, edit at) is some(outcome) {
    if joins_rows(outcome, reader, layout.width) {
      add_each_line(edit rows, reader.raw_lines(), reader.line, layout)
    } else {
      add_row(edit rows, reader.line, reading_of(outcome, reader, layout))
    }
  }

  rows
}

fn new_reader(file: [u8]) -> csv.LineReader {
  var reader = csv.line_reader(',')
  reader.max_cells = max_columns

  // With these, a quote that's never closed spoils its own row, and not the rest of the file.
  reader.reread_after_error = true
  reader.max_row_bytes = file.size
  reader
}

fn joins_rows(outcome: csv.LineResult, reader: csv.LineReader, width: Size) -> Bool {
  if outcome is :row { return columns.joins_rows(reader.row, width) }
  if not reader.raw_lines().trim_end().has('\n') { return false }

  // An invalid row comes without its cells, but has some if it's only in another encoding.
  text = reader.raw_lines().utf8_lossy()
  var mended = csv.reader(text, ',')
  mended.max_cells = max_columns
  _ = mended.next() catch _ { return true }
  columns.joins_rows(mended.row, width)
}

// Reads each line as a row by itself, whatever quotes it leaves open.
fn add_each_line(edit rows: List<Row>, lines: [u8], first_line: Int, layout: Layout) {
  var reader = new_reader(lines), at: Size = 0
  while next_row(edit reader, lines, edit at, may_span_lines: false) is some(outcome) {
    add_row(edit rows, first_line + reader.line - 1, reading_of(outcome, reader, layout))
  }
}

fn add_row(edit rows: List<Row>, line: Int, take reading: Reading) {
  if rows.size == max_rows {
    fail error.new(413, "a report may have at most {max_rows} rows")
  }

  rows.push(Row { line, reading })
}

fn reading_of(outcome: csv.LineResult, reader: csv.LineReader, layout: Layout) -> Reading {
  Reading.airing(read_airing(outcome, reader.row, layout)) catch flaw {
    :flawed(flaw, reader.raw_lines().trim_end().utf8_lossy())
  }
}

// Gives the reader lines from `at` on, until it has a row or finds one invalid.
fn next_row(
  edit reader: csv.LineReader,
  file: [u8],
  edit at: Size,
  may_span_lines: Bool = true,
) -> csv.LineResult? {
  loop {
    outcome = if reader.reread_next() is some(reread) {
      reread
    } else if (may_span_lines or not reader.is_mid_row())
        and file[at..].find('\n') is some(length) {
      line_start = at
      at += length + 1
      reader.add_line(file[line_start..at])
    } else if reader.is_mid_row() {
      reader.end()
    } else {
      return none
    }

    is_blank =
      outcome is :row and reader.row.size == 1 and reader.raw_lines().utf8_lossy().is_blank()
    if outcome is not :need_input and not is_blank { return outcome }
  }
}

fn read_header(header: [Text]) -> Layout {
  if not columns.is_on_one_line(header) {
    fail bad_header("the report's header must be on one line")
  }

  Layout {
    title: find_column(header, "title"),
    territory: find_column(header, "territory"),
    medium: find_column(header, "medium"),
    air_date: find_column(header, "air_date"),
    width: header.size,
  }
}

fn find_column(header: [Text], name: Literal) -> Size {
  columns.find(header, name) catch problem {
    fail match problem {
      :missing => bad_header("the report has no column called {name}")
      :repeated => bad_header("the report has more than one column called {name}")
    }
  }
}

fn bad_header(reason: error.Sentence) -> error.Error {
  error.bad_request(reason, code: "bad_header")
}

fn read_airing(outcome: csv.LineResult, cells: [Text], layout: Layout) -> Airing {
  if outcome is :invalid(kind) { fail flaw_for(kind) }
  if cells.size != layout.width { fail Flaw.wrong_cell_count }

  // Only an LF starts a new line, so rows that are joined across a lone CR can't be parted.
  if columns.joins_rows(cells, layout.width) { fail Flaw.not_csv }
  Airing {
    title: Name.read(cells[layout.title]) catch _ { fail Flaw.bad_title },
    territory: Name.read(cells[layout.territory]) catch _ { fail Flaw.bad_territory },
    medium: Name.read(cells[layout.medium]) catch _ { fail Flaw.bad_medium },
    date: Date.parse(unicode.trim(cells[layout.air_date])) else fail Flaw.bad_date,
  }
}

fn flaw_for(kind: csv.ErrorKind) -> Flaw {
  match kind {
    :invalid_utf8 => :not_utf8
    :bare_quote | :text_after_quote | :unclosed_quote | :bare_cr => :not_csv
    :too_many_cells | :wrong_cell_count => :wrong_cell_count
    :duplicate_column | :row_too_long => panic("the reader has no header, and room for any row")
  }
}
