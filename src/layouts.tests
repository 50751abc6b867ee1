// Term sheets and reports have a reader each, and both must allow the same layouts.
import error
import ./report_file { Row }
import ./samples { airing, grant, refusal_of }
import ./term_sheet { Term }

table Other | heading: Str {
  notes     | "notes"
  capitals  | " NOTES"
  fee       | "fee"
  unnamed   | ""
}

table BlankLine | text: Str {
  empty         | "\n"
  cr_lf         | "\r\n"
  spaces        | " \t \n"
  no_break      | "\u{a0}\r\n"
}

type Others = List<Other> where it.size <= 20

// `places` shuffles the columns.
data Layout { others: Others, places: List<u8>, above: List<BlankLine>, below: List<BlankLine> }

// Writes a file with one row, given its (heading, cell) pairs.
fn Layout.file(self, needed: [(Str, Str)]) -> Text {
  var columns = copy needed
  for other in @others { columns.push((other.heading, "x")) }
  for at, place in @places { columns.swap(at % columns.size, Int(place) % columns.size) }

  (headings, cells) = (columns.map(it => it.0).join(","), columns.map(it => it.1).join(","))
  (above, below) = (@above.map(it => it.text).join(""), @below.map(it => it.text).join(""))
  "{headings}\n{above}{cells}\n{below}"
}

test "a term sheet means the same in any layout" (layout: Layout) {
  file = layout.file([
    ("title", "Night Train"),
    ("territories", "FR;DE"),
    ("media", "tv;svod"),
    ("start", "2027-01-01"),
    ("end", "2027-07-01"),
    ("exclusive", "no"),
  ])

  expect term_sheet.read(file) == [Term { line: 2 + layout.above.size, grant: grant() }]
}

test "a report means the same in any layout" (layout: Layout) {
  file = layout.file([
    ("title", "Night Train"),
    ("territory", "FR"),
    ("medium", "tv"),
    ("air_date", "2027-03-15"),
  ])

  expect report_file.read(file) == [Row { line: 2 + layout.above.size, reading: :airing(airing()) }]
}

// A script that doesn't quote its cells sends any quote in them as it is.
type Stray = no_quote | before(Cell) | after(Cell)
type Cell = Int where 0 <= it <= 6

// Returns a line of these cells, with the quote put in.
fn Stray.line(self, take cells: List<Text>) -> Text {
  match self {
    :no_quote => {}
    :before(at) => cells[at % cells.size].insert(0, "\"")
    :after(at) => cells[at % cells.size].add("\"")
  }

  cells.join(",")
}

// Writes a line for each of `strays`, with that quote put in.
fn lines_with(strays: [Stray], row: Str, is_cr_lf: Bool) -> Text {
  ending = if is_cr_lf { "\r\n" } else { "\n" }
  strays.map(stray => stray.line(cells_of(row)) + ending).join("")
}

fn cells_of(row: Str) -> List<Text> { row.split(',').map(cell => "{cell}") }

test "stray quotes in a report spoil only their own lines" (strays: List<Stray>, is_cr_lf: Bool) {
  lines = lines_with(strays, "Night Train,FR,tv,a note,2027-03-15", is_cr_lf)
  rows = report_file.read("title,territory,medium,note,air_date\n{lines}")
  expect rows == List.filled_by(strays.size, i => {
    is_sound = strays[i] is :no_quote
    Row {
      line: i + 2,
      reading: if is_sound { :airing(airing()) } else { :flawed(:not_csv, lines.lines()[i]) },
    }
  })
}

test "a term sheet is refused for a pair of stray quotes, wherever they are" {
  between = List.filled(each(0..3), Stray.no_quote)
  strays = [Stray.before(each(0..7))] + between + [Stray.after(each(0..7))]
  lines = lines_with(strays, "A,FR,tv,2027-01-01,2027-07-01,no,a note", each(false, true))
  expect term_sheet.read(
    "title,territories,media,start,end,exclusive,note\n{lines}"
  ) fails error.Error { status: 400, .. }
}

test "a note may run over several lines, even with dates and blank lines in it" {
  note = "\"one; two; three\n2027-03-01\n\nagain on 2027-04-01 at noon\""
  (heading, row) = ("title,territory,medium,air_date", "Night Train,FR,tv,2027-03-15")
  expect report_file.read(each("note,{heading}\n{note},{row}", "{heading},note\n{row},{note}"))
    == [Row { line: 2, reading: :airing(airing()) }]

  terms = "Night Train,FR;DE,tv;svod,2027-01-01,2027-07-01,no"
  expect term_sheet.read("title,territories,media,start,end,exclusive,note\n{terms},{note}")
    == [Term { line: 2, grant: grant() }]
}

// Each kind of file's columns, and a sound row that leaves out its note.
const report_header = "title,territory,medium,air_date,note"
const report_row = "Night Train,FR,tv,2027-03-15"
const terms_header = "title,territories,media,start,end,exclusive,note"
const terms_row = "Night Train,FR;DE,tv;svod,2027-01-01,2027-07-01,no"

// What else may be unusual about a row that has a stray quote.
type Oddity = plain | quoted_comma | bad_date | latin_1 | short | long | over_the_limit

fn odd_line(row: Str, oddity: Oddity, stray: Stray) -> List<u8> {
  var cells = cells_of("{row},")
  match oddity {
    :plain => {}
    :quoted_comma => cells[1] = "\"FR,DE\""
    :bad_date => cells[3] = "15/03/2027"
    :latin_1 => cells[0] = "Am?lie"
    :short => cells.truncate(cells.size - 1)
    :long => cells.insert(1, "Part 2")
    :over_the_limit => cells.grow_by(200, "x")
  }

  concat([stray.line(cells), "\n"]).replace("?", [0xe9])
}

test "no stray quote makes a report's row vanish" (lines: List<(Oddity, Stray)>) {
  body = lines.flat_map(((oddity, stray)) => odd_line(report_row, oddity, stray))
  expect report_file.read(concat([report_header, "\n", body])).map(row => row.line)
    == List.filled_by(lines.size, i => i + 2)
}

test "a term sheet is refused where a stray quote opens, whatever else is odd about its rows" {
  first =
    odd_line(terms_row, each(:plain, :quoted_comma, :bad_date, :short, :long), :before(each(0..7)))
  between = "{terms_row},\n".repeat(each(0, 1))
  last = odd_line(
    terms_row,
    each(:plain, :quoted_comma, :bad_date, :short, :long, :over_the_limit),
    each(Stray.no_quote, Stray.before(each(0..7)), Stray.after(each(0..7))),
  )

  expect refusal_of(term_sheet.read, concat([terms_header, "\n", first, between, last]))
    .starts_with("400 line 2 ")
}

// Returns a file whose header opens a quote, which the header's own next line or a row may close.
fn with_open_header(header: Str, row: Str) -> Text {
  opens = Stray.before(each(0..7)).line(cells_of(header))
  closes = each("s\"", each(Stray.no_quote, Stray.after(each(0..7))).line(cells_of("{row},")))
  (between, after) = (List.filled(each(0, 1), "{row},"), List.filled(each(0, 1), "{row},"))
  ending = each("\n", "\r\n", "\r")
  each("", ending) + ([opens] + between + [closes] + after).join(ending)
}

test "a file whose header isn't on one line is refused, wherever its quote closes" {
  if each(false, true) {
    expect term_sheet.read(with_open_header(terms_header, terms_row)) fails error.Error {
      status: 400,
      ..,
    }
  } else {
    expect report_file.read(with_open_header(report_header, report_row)) fails error.Error {
      status: 400,
      ..,
    }
  }
}

test "a heading may be quoted, and have a comma" {
  expect term_sheet.read("{terms_header},\"fee, net\"\r\n{terms_row},,").size == 1
  expect report_file.read("{report_header},\"fee, net\"\r\n{report_row},,")
    == [Row { line: 2, reading: :airing(airing()) }]
}

table InNote | text: Str {
  word       | "late"
  comma      | ","
  quote      | "\"\""
  line_feed  | "\n"
  cr_lf      | "\r\n"
  cr         | "\r"
}

type Note = List<InNote> where it.size <= 4
type Notes = List<Note> where 1 <= it.size <= 3

// Whether a row that ends with these quoted cells may stand, in a file with two columns for them.
fn may_stand(notes: Notes) -> Bool {
  notes.size == 2
    and notes.all(note => not note.has(:comma) or note.all(it => it is :word | :comma | :quote))
}

fn quoted(notes: Notes) -> Text {
  notes.map(note => "\"{note.map(it => it.text).join("")}\"").join(",")
}

test "a grant may run over several lines just as README.md says" (notes: Notes) {
  sheet = "{terms_header},more\n{terms_row},{quoted(notes)}"
  if may_stand(notes) {
    expect term_sheet.read(sheet) == [Term { line: 2, grant: grant() }]
  } else {
    expect refusal_of(term_sheet.read, sheet).starts_with("400 line 2 ")
  }
}

test "an airing may run over several lines just as README.md says" (notes: Notes) {
  row = "{report_row},{quoted(notes)}"
  rows = report_file.read("{report_header},more\n{row}")
  if may_stand(notes) {
    expect rows == [Row { line: 2, reading: :airing(airing()) }]
    return
  }

  var rejected = List<(Int, Text)>()
  for index, line in row.lines() {
    if not line.is_empty() { rejected.push((index + 2, line.trim_end())) }
  }

  expect rows.map(it => it.line) == rejected.map(it => it.0)
  for at, it in rows {
    expect it.reading is :flawed(_, text) and text == rejected[at].1
  }
}
