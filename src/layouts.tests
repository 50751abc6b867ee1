// Term sheets and reports have a reader each, and both must allow the same layouts.
import error
import ./report_file { Row }
import ./samples { airing, grant }
import ./term_sheet { Term }

table Other | heading: Str {
  notes     | "notes"
  capitals  | " NOTES"
  fee       | "fee"
  unnamed   | ""
}

table BlankLine | text: Str {
  empty         | "\n"
  cr_lf         | "\r\n"
  spaces        | " \t \n"
  no_break      | "\u{a0}\r\n"
}

type Others = List<Other> where it.size <= 20

// `places` shuffles the columns.
data Layout { others: Others, places: List<u8>, above: List<BlankLine>, below: List<BlankLine> }

// Writes a file with one row, given its (heading, cell) pairs.
fn Layout.file(self, needed: [(Str, Str)]) -> Text {
  var columns = copy needed
  for other in @others { columns.push((other.heading, "x")) }
  for at, place in @places { columns.swap(at % columns.size, Int(place) % columns.size) }

  (headings, cells) = (columns.map(it => it.0).join(","), columns.map(it => it.1).join(","))
  (above, below) = (@above.map(it => it.text).join(""), @below.map(it => it.text).join(""))
  "{headings}\n{above}{cells}\n{below}"
}

test "a term sheet means the same in any layout" (layout: Layout) {
  file = layout.file([
    ("title", "Night Train"),
    ("territories", "FR;DE"),
    ("media", "tv;svod"),
    ("start", "2027-01-01"),
    ("end", "2027-07-01"),
    ("exclusive", "no"),
  ])

  expect term_sheet.read(file) == [Term { line: 2 + layout.above.size, grant: grant() }]
}

test "a report means the same in any layout" (layout: Layout) {
  file = layout.file([
    ("title", "Night Train"),
    ("territory", "FR"),
    ("medium", "tv"),
    ("air_date", "2027-03-15"),
  ])

  expect report_file.read(file) == [Row { line: 2 + layout.above.size, reading: :airing(airing()) }]
}

// A script that doesn't quote its cells sends any quote in them as it is.
type Stray = no_quote | before(Cell) | after(Cell)
type Cell = Int where 0 <= it <= 6

// Writes a line for each of `strays`, with that quote put in.
fn lines_with(strays: [Stray], row: Str, is_cr_lf: Bool) -> Text {
  var lines = ""
  for stray in strays {
    var cells = row.split(',').map(cell => "{cell}")
    match stray {
      :no_quote => {}
      :before(at) => cells[at % cells.size].insert(0, "\"")
      :after(at) => cells[at % cells.size].add("\"")
    }

    lines.add(cells.join(",") + if is_cr_lf { "\r\n" } else { "\n" })
  }

  lines
}

test "stray quotes in a report spoil only their own lines" (strays: List<Stray>, is_cr_lf: Bool) {
  lines = lines_with(strays, "Night Train,FR,tv,a note,2027-03-15", is_cr_lf)
  rows = report_file.read("title,territory,medium,note,air_date\n{lines}")
  expect rows == List.filled_by(strays.size, i => {
    is_sound = strays[i] is :no_quote
    Row {
      line: i + 2,
      reading: if is_sound { :airing(airing()) } else { :flawed(:not_csv, lines.lines()[i]) },
    }
  })
}

test "a term sheet is refused for a pair of stray quotes, wherever they are" {
  between = List.filled(each(0..3), Stray.no_quote)
  strays = [Stray.before(each(0..7))] + between + [Stray.after(each(0..7))]
  lines = lines_with(strays, "A,FR,tv,2027-01-01,2027-07-01,no,a note", each(false, true))
  expect term_sheet.read(
    "title,territories,media,start,end,exclusive,note\n{lines}"
  ) fails error.Error { status: 400, .. }
}

test "a note may run over several lines, even with commas and dates in it" {
  note = "\"one, two, three, four, five, six,\n2027-03-01\n\nagain on, 2027-04-01, at noon\""
  (heading, row) = ("title,territory,medium,air_date", "Night Train,FR,tv,2027-03-15")
  expect report_file.read(each("note,{heading}\n{note},{row}", "{heading},note\n{row},{note}"))
    == [Row { line: 2, reading: :airing(airing()) }]

  terms = "Night Train,FR;DE,tv;svod,2027-01-01,2027-07-01,no"
  expect term_sheet.read("title,territories,media,start,end,exclusive,note\n{terms},{note}")
    == [Term { line: 2, grant: grant() }]
}
