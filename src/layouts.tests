// Term sheets and reports have a reader each, and both must allow the same layouts.
import ./report_file { Row }
import ./samples { airing, grant }
import ./term_sheet { Term }

table Other | heading: Str {
  notes     | "notes"
  capitals  | " NOTES"
  fee       | "fee"
  unnamed   | ""
}

table BlankLine | text: Str {
  empty         | "\n"
  cr_lf         | "\r\n"
  spaces        | " \t \n"
  no_break      | "\u{a0}\r\n"
}

type Others = List<Other> where it.size <= 20

// `places` shuffles the columns.
data Layout { others: Others, places: List<u8>, above: List<BlankLine>, below: List<BlankLine> }

// Writes a file with one row, given its (heading, cell) pairs.
fn Layout.file(self, needed: [(Str, Str)]) -> Text {
  var columns = copy needed
  for other in @others { columns.push((other.heading, "x")) }
  for at, place in @places { columns.swap(at % columns.size, Int(place) % columns.size) }

  (headings, cells) = (columns.map(it => it.0).join(","), columns.map(it => it.1).join(","))
  (above, below) = (@above.map(it => it.text).join(""), @below.map(it => it.text).join(""))
  "{headings}\n{above}{cells}\n{below}"
}

test "a term sheet means the same in any layout" (layout: Layout) {
  file = layout.file([
    ("title", "Night Train"),
    ("territories", "FR;DE"),
    ("media", "tv;svod"),
    ("start", "2027-01-01"),
    ("end", "2027-07-01"),
    ("exclusive", "no"),
  ])

  expect term_sheet.read(file) == [Term { line: 2 + layout.above.size, grant: grant() }]
}

test "a report means the same in any layout" (layout: Layout) {
  file = layout.file([
    ("title", "Night Train"),
    ("territory", "FR"),
    ("medium", "tv"),
    ("air_date", "2027-03-15"),
  ])

  expect report_file.read(file) == [Row { line: 2 + layout.above.size, reading: :airing(airing()) }]
}
