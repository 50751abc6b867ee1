import ./samples { grant, refusal_of }

const header = "title,territories,media,start,end,exclusive\n"
const good_row = "Night Train,FR;DE,tv;svod,2027-01-01,2027-07-01,no\n"

test "each row is a grant" {
  expect read("{header}{good_row}\n,,,,,\nDay Boat,GB,tv,2027-01-01,2027-07-01,yes") == [
    Term { line: 2, grant: grant() },
    Term { line: 5, grant: grant("Day Boat", "GB", "tv", is_exclusive: true) },
  ]
}

test "a spreadsheet's own layout is read" {
  file = "\u{feff}Exclusive, End ,Start,Fee,Media,Territories,Title\r\n"
    + "FALSE,2027-07-01, 2027-01-01,100,\"tv\r\nsvod\",\"FR, DE; fr;\", Night Train\r\n"
  expect read(file) == [Term { line: 2, grant: grant() }]
}

test "a mistake is reported with its line" {
  (row, reason) = each(
    (" ,FR,tv,2027-01-01,2027-07-01,no", "title is blank"),
    ("A,;,tv,2027-01-01,2027-07-01,no", "territories is blank"),
    ("A,FR,,2027-01-01,2027-07-01,no", "media is blank"),
    ("A,FR,tv,1/1/27,2027-07-01,no", "start must be a date, as in 2027-03-01"),
    ("A,FR,tv,2027-01-01,2027-02-29,no", "end must be a date, as in 2027-03-01"),
    ("A,FR,tv,2027-01-01,2027-01-01,no", "end must be after start"),
    ("A,FR,tv,2027-01-01,2026-01-01,no", "end must be after start"),
    ("A,FR,tv,2027-01-01,2027-07-01,", "exclusive must be yes or no"),
    ("A,FR,tv,2027-01-01,2027-07-01", "the row doesn't have one cell for each column"),
    ("A,FR,tv,2027-01-01,2027-07-01,no,", "the row doesn't have one cell for each column"),
    ("\"A,FR,tv,2027-01-01,2027-07-01,no", "a quote isn't closed"),
  )

  expect refusal_of(read, "{header}{good_row}{row}") == "400 line 3 of the term sheet: {reason}"
}

expect refusal_of(read, header) == "400 the term sheet has no grants"
expect refusal_of(read, "") == "400 the term sheet has no column called title"

expect refusal_of(read, header.replace("end", "until"))
  == "400 the term sheet has no column called end"

expect refusal_of(read, "End,{header}") == "400 the term sheet has more than one column called end"
expect refusal_of(read, [0xff]) == "400 the term sheet isn't UTF-8 text"

test "a term sheet has a limited number of grants" {
  expect read(header + good_row.repeat(5_000)).size == 5_000
  expect refusal_of(read, header + good_row.repeat(5_001))
    == "413 a term sheet may have at most 5000 grants"
}

test "a term sheet and its lists have a limited size" {
  expect read(header + good_row.replace("FR;", "FR;".repeat(999)))
    == [Term { line: 2, grant: grant() }]
  expect refusal_of(read, header + good_row.replace("FR;", "FR;".repeat(1_000)))
    == "400 line 2 of the term sheet: territories has more than 1000 names"
  expect refusal_of(read, header + good_row + " ".repeat(5 << 20))
    == "413 a term sheet may have at most 5242880 bytes"
}

test "any rows are read or refused" (rows: List<u8>) {
  outcome = refusal_of(read, concat([header, rows]))
  expect outcome.starts_with("400 ") or outcome == "it was read"
}

// These are the punctuation in NOTES.md, and all that Unicode says must end a line (UAX #14).
table Separator  | text: Str {
  semicolon      | ";"
  comma          | ","
  wide_semicolon | "；"
  wide_comma     | "，"
  line_feed      | "\n"
  vertical_tab   | "\u{b}"
  form_feed      | "\u{c}"
  cr             | "\r"
  next_line      | "\u{85}"
  line           | "\u{2028}"
  paragraph      | "\u{2029}"
}

data Gap { first: Separator, more: List<Separator>, is_padded: Bool }

fn Gap.text(self) -> Text {
  separators = ([@first] + @more).map(separator => separator.text).join("")
  if @is_padded { " {separators}\t" } else { separators }
}

test "a cell gives just the names that it lists, however they're separated" (gaps: List<Gap>) {
  listed = List.filled_by(gaps.size + 1, i => "New Name {i}")
  var list = copy listed[0]
  for i, gap in gaps { list.add("{gap.text()}{listed[i + 1]}") }

  var sheet = "{header}A,\"{list}\",\"{list}\",2027-01-01,2027-07-01,no"
  if list.has(',') and (list.has('\n') or list.has('\r')) {
    expect refusal_of(read, sheet).starts_with("400 line 2 ")
    sheet = sheet.replace(list, list.replace(",", ";"))
  }

  expect read(sheet).map(term => (term.grant.territories.texts, term.grant.media.texts))
    == [(listed, listed)]
}

test "two ignored columns may have the same heading" {
  expect read("Notes,{header.trim()},notes\na,{good_row.trim()},b")
    == [Term { line: 2, grant: grant() }]
}

test "a line of spaces isn't a grant" {
  expect read("{header} \t\n{good_row}") == [Term { line: 3, grant: grant() }]
}

test "a blank row is skipped only if it keeps the rule for several lines" {
  expect read("{header}\"\n\",,,,,\n{good_row}") == [Term { line: 4, grant: grant() }]
  expect refusal_of(read, "{header}\"\n\"\n{good_row}").starts_with("400 line 2 ")
}
