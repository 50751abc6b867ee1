import server/scenarios { kill, move_clock, start }
import ./scenes { add_broadcaster, put_licensee, send_contract, send_report, with_one_grant }

const rows: List<Str> = [
  "night train,fr,TV,2027-06-30",
  "\"Paris, Texas\",FR,tv,2027-03-01",
  "Night Train,DE,tv,2027-03-01",
  "Night Train,FR,svod,2027-03-01",
  "Night Train,FR,tv,2027-07-01",
  "Night Train,FR,tv,1 March",
]

test "the rejection list has each rejected row, with its line and its reason" with scenarios {
  with_one_grant((admin, script) => {
    id = send_report(script, rows).text_at("id")
    _ = send_report(script, ["Another Report,FR,tv,2027-03-01"])

    sheet = admin.get("/reports/{id}/rejected.csv")
    expect sheet.header("content-type") == "text/csv; charset=utf-8"
    expect sheet.body.starts_with("\u{feff}")  // Excel needs this to read UTF-8.
    expect sheet.body.lines() == [
      "line,title,territory,medium,air_date,code,reason,unread_row",
      `3,"Paris, Texas",FR,tv,2027-03-01,unknown_title,there is no grant for this title,`,
      "4,Night Train,DE,tv,2027-03-01,unlicensed_territory,"
        + "no grant for this title covers this territory,",
      "5,Night Train,FR,svod,2027-03-01,unlicensed_medium,"
        + "no grant for this title covers this medium in this territory,",
      "6,Night Train,FR,tv,2027-07-01,outside_window,"
        + `"no grant for this title, territory and medium covers this air date",`,
      `7,,,,,bad_date,"the air date isn't a date, written as in 2027-03-01",`
        + `"Night Train,FR,tv,1 March"`,
    ]

    expect admin.get("/reports/0/rejected.csv").status() == 404
  })
}

test "each accepted row is listed with the grant that covers it" with scenarios {
  with_one_grant((admin, script) => {
    id = send_report(script, rows).text_at("id")
    contract = admin.get("/grants").text_at("grants.0.contract")
    expect admin.get("/reports/{id}/accepted.csv").body.lines() == [
      "line,title,territory,medium,air_date,contract,contract_line",
      "2,night train,fr,TV,2027-06-30,{contract},2",
    ]

    expect admin.get("/reports/0/accepted.csv").status() == 404
  })
}

test "a broadcaster can't put a formula in a manager's spreadsheet" with scenarios {
  with_one_grant((admin, script) => {
    id = send_report(script, ["=1+1,FR,tv,2027-03-01", "=2+2"]).text_at("id")
    cells = csv.rows(admin.get("/reports/{id}/rejected.csv").body, ',')
    expect cells[1][1] == "'=1+1" and cells[2][7] == "'=2+2"
  })
}

test "a row that several grants cover is recorded under the one stored first" with scenarios {
  with_one_grant((admin, script) => {
    // March is covered from line 9 on, which would come after line 10 if lines sorted as text.
    (march, spring) = ("A,FR,tv,2027-03-01,2027-04-01,no", "A,FR,tv,2027-02-01,2027-06-01,no")
    others = List.filled(7, "A,DE,tv,2027-01-01,2028-01-01,no")
    first = send_contract(admin, "z", others + [march, spring]).text_at("id")

    // The order of storing holds across a restart, even one that sets the clock back.
    kill()
    move_clock(each(0s, -1h))
    start([])
    second = send_contract(admin, "a", ["A,FR,tv,2027-01-01,2028-01-01,no"]).text_at("id")

    aired = ["A,FR,tv,2027-03-15", "A,FR,tv,2027-05-15", "A,FR,tv,2027-07-15"]
    id = send_report(script, aired).text_at("id")
    expect admin.get("/reports/{id}/accepted.csv").body.lines()[1..] == [
      "2,A,FR,tv,2027-03-15,{first},9",
      "3,A,FR,tv,2027-05-15,{first},10",
      "4,A,FR,tv,2027-07-15,{second},2",
    ]
  })
}

test "breaches are listed in line order, whatever their verdicts, once a rival is named"
    with scenarios {
  with_one_grant((admin, script) => {
    open = admin.get("/grants").text_at("grants.0.contract")
    in_germany = List.filled(8, "Night Train,DE,tv,2027-03-01")
    id = send_report(script, in_germany[..1] + rows + in_germany).text_at("id")
    _ = send_report(script, ["Night Train,FR,tv,2027-01-01"])
    path = "/reports/{id}/breaches.csv"
    header = "line,title,territory,medium,air_date,"
      + "verdict,contract,contract_line,licensee,licensee_name"
    expect admin.get(path).body.lines() == [header]

    zdf = add_broadcaster(admin, "ZDF")
    terms = [
      "Night Train,FR,svod,2027-01-01,2028-01-01,no",
      "Night Train,DE,tv,2027-03-01,2027-03-02,yes",
    ]
    late = send_contract(admin, "late", terms, zdf).text_at("id")
    _ = put_licensee(admin, open, zdf)

    sheet = admin.get(path)
    german = "Night Train,DE,tv,2027-03-01,rejected,{late},3,{zdf},ZDF"
    expect sheet.header("content-type") == "text/csv; charset=utf-8"
    expect sheet.body.starts_with("\u{feff}")
    french = "night train,fr,TV,2027-06-30,accepted,{open},2,{zdf},ZDF"
    first: List<Text> = [header, "2,{german}", "3,{french}", "5,{german}"]
    expect sheet.body.lines().map(line => copy line)
      == first + List.filled_by(8, i => "{i + 9},{german}")

    expect admin.get("/reports/0/breaches.csv").status() == 404
  })
}

test "neither a title nor a licensee's name is run or changed in the list of breaches"
    with scenarios {
  with_one_grant((admin, script) => {
    name = each("=1+1", "@home", "9-1-1", "007")
    rival = add_broadcaster(admin, name)
    _ = send_contract(admin, "odd", ["{name},FR,tv,2027-01-01,2028-01-01,yes"], rival)
    id = send_report(script, ["{name},FR,tv,2027-03-01"]).text_at("id")
    cells = csv.rows(admin.get("/reports/{id}/breaches.csv").body, ',')[1]
    expect cells[1] == "'{name}" and cells[9] == "'{name}"
  })
}
