import ./samples { airing, refusal_of }

const header = "title,territory,medium,air_date\n"
const good_row = "Night Train,FR,tv,2027-03-15\n"

fn good_row_at(line: Int) -> Row { Row { line, reading: :airing(airing()) } }

test "columns are found by name, and others are ignored" {
  file = "\u{feff}Air_Date, Medium ,Note,Territory,Title\r\n"
    + " 2027-03-15,tv,\"two\r\nlines\",FR,\"Night Train\"\r\n\r\n"
    + "2027-03-15,tv,,FR,Night Train"
  expect read(file) == [good_row_at(2), good_row_at(5)]
}

test "a flawed row is kept as it was sent, and the rows around it are read" {
  (text, flaw) = each(
    ("\"Night Train,FR,tv,2027-03-15", Flaw.not_csv),
    ("Night \"Train,FR,tv,2027-03-15", Flaw.not_csv),
    ("\"Night\" Train,FR,tv,2027-03-15", Flaw.not_csv),
    ("Night Train,FR,tv", Flaw.wrong_cell_count),
    ("Night, Train,FR,tv,2027-03-15", Flaw.wrong_cell_count),
    (",,,", Flaw.bad_title),
    ("Night Train, ,tv,2027-03-15", Flaw.bad_territory),
    ("Night Train,FR,,2027-03-15", Flaw.bad_medium),
    ("Night Train,FR,tv,2027-02-29", Flaw.bad_date),
  )

  expect read("{header}{good_row}{text}\n{good_row}{good_row}") == [
    good_row_at(2),
    Row { line: 3, reading: :flawed(flaw, text) },
    good_row_at(4),
    good_row_at(5),
  ]
}

test "a row in another encoding spoils only itself" {
  expect read(concat([header, "Am", [0xe9], "lie,FR,tv,2027-03-15\n", good_row])) == [
    Row { line: 2, reading: :flawed(:not_utf8, "Am\u{fffd}lie,FR,tv,2027-03-15") },
    good_row_at(3),
  ]
}

test "a row in another encoding may run over several lines like any other" {
  expect read(concat([header, "\"Am", [0xe9], "lie\nReturns\",FR,tv,2027-03-15\n", good_row])) == [
    Row { line: 2, reading: :flawed(:not_utf8, "\"Am\u{fffd}lie\nReturns\",FR,tv,2027-03-15") },
    good_row_at(4),
  ]
}

test "a CR at the end of the file ends its last line" {
  first_row = each("\"", "a")
  last_rows = each("Night Train,FR,tv,2027-03-15\r", "{good_row}\r")
  expect read("{header}{first_row}\n{last_rows}")[1..] == [good_row_at(3)]
}

expect read(header).is_empty()
expect refusal_of(read, "") == "400 the report doesn't begin with a header row of CSV, in UTF-8"
expect refusal_of(read, good_row) == "400 the report has no column called title"

expect refusal_of(read, "Medium,{header}")
  == "400 the report has more than one column called medium"

test "a report has a limited number of rows" {
  expect read(header + "x\n".repeat(100_000)).size == 100_000
  expect refusal_of(read, header + "x\n".repeat(100_001))
    == "413 a report may have at most 100000 rows"

  between_quotes = "\"{good_row}{good_row}{"x\n".repeat(99_998)}\""
  expect refusal_of(read, header + between_quotes) == "413 a report may have at most 100000 rows"
}

table Piece | text: Str {
  row       | "Night Train,FR,tv,2027-03-15"
  word      | "a"
  comma     | ","
  commas    | ",,,,,,,,,,,,,,,,,,,,,,,,,,,,,,,,,,,,,,,,,,,,,,,,,,,,,,,,,,,,,,,,,,,,,,"
  quote     | "\""
  line_feed | "\n"
  cr        | "\r"
  cr_lf     | "\r\n"
}

// Only a quoted cell can join lines into one row.
test "every line starts a row, unless it's blank or follows an open quote" (pieces: List<Piece>) {
  body = pieces.map(piece => piece.text).join("")
  starts = read(header + body).map(row => row.line)
  expect starts.is_sorted() and Set.of(starts).size == starts.size

  var quotes_in_row = 0
  for index, line in "{body}\n".lines() {
    if starts.has(index + 2) {
      quotes_in_row = 0
    } else {
      expect line.is_empty() or quotes_in_row % 2 == 1
    }

    quotes_in_row += line.count("\"")
  }
}

test "any bytes after the header are read" (rows: List<u8>) {
  expect refusal_of(read, concat([header, rows])) == "it was read"
}

test "a line of spaces isn't a row" { expect read("{header} \t\n{good_row}") == [good_row_at(3)] }
