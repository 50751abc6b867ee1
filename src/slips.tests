// Follows the slips that people make in names, files and forms through one server. Each step builds
// on those before it.
import multipart { Part }
import tasks
import server/scenarios { Reply, kill, start }
import ./office { Channel, Office, with_office }
import ./scenes { is_error, post_form, send_contract, send_report, send_report_file }

fn Office.sell(self, title: Str, to: Channel) -> Reply {
  send_contract(@manager, "signed", ["{title},FR,tv,2027-01-01,2028-01-01,yes"], to.id)
}

fn Office.send_terms(self, sheet: Str) -> Reply {
  post_form(@manager, "/contracts", [
    :file("contract", "signed.pdf", "", "signed"),
    :file("terms", "terms.csv", "", sheet),
    :field("licensee", @arte.id),
  ])
}

fn Office.titles_with(self, part: Str) -> List<Text> {
  @search("title={part.percent_encode()}", ["title"])
}

fn Office.space_titles_differently(self) {
  mission = @sell("Mission: Impossible", @arte).text_at("id")
  for title in ["Spider Man", "千と千尋の神隠し"] { expect @sell(title, @arte).status() == 201 }
  for title in ["Mission : Impossible", "SpiderMan", "千と千尋の 神隠し"] {
    expect is_error(@sell(title, @zdf), 409, "collision")
  }

  expect @sell("Mission Impossible", @zdf).status() == 201
  expect @titles_with("mission :") == ["Mission: Impossible"]

  airing = ["Mission : Impossible,FR,tv,2027-03-01"]
  expect @rows(send_report(@arte.script, airing), "accepted", ["line", "title"])
    == ["2 Mission : Impossible"]
  rivals = send_report(@zdf.script, airing)
  expect @rows(rivals, "rejected", ["line", "code"]) == ["2 unknown_title"]
  expect @rows(rivals, "breaches", ["line", "contract"]) == ["2 {mission}"]
}

const terms_header = "title,territories,media,start,end,exclusive,notes\n"
const report_header = "title,territory,medium,air_date,notes\n"

fn Office.join_grants_by_quotes(self) {
  for start in ["2027-01-01", "01/01/2027"] {
    refused = @send_terms(
      terms_header + """
        Night Train,"FR,DE",tv,2027-01-01,2028-01-01,yes,"
        Dawn,FR,tv,{start},2028-01-01,yes,"
        """
    )
    expect is_error(refused, 400, "bad_terms") and refused.text_at("message").starts_with("line 2 ")
  }

  expect @titles_with("Night Train").is_empty() and @titles_with("Dawn").is_empty()
}

fn Office.break_lines_in_cells(self) {
  stored = @send_terms(
    terms_header + """
      "I, Robot","FR
      DE",tv,2027-01-01,2028-01-01,yes,"see annex, page 2"
      Dawn,FR,tv,2027-01-01,2028-01-01,yes,"first
      second"
      """
  )
  expect stored.status() == 201 and stored.int_at("grants.size") == 2
  expect stored.text_at("grants.0.title") == "I, Robot" and stored.int_at("grants.0.line") == 2
  expect stored.json_at("grants.0.territories") == `["FR","DE"]`
  expect stored.text_at("grants.1.title") == "Dawn" and stored.int_at("grants.1.line") == 4
}

fn Office.join_airings_by_quotes(self) {
  file = report_header + """
    "I, Robot",FR,tv,2027-03-01,"
    Dawn,FR,tv,2027-03-02,
    Dawn,FR,tv,03/03/2027,
    Dawn,FR,tv,04/03/2027,"
    """

  own = send_report_file(@arte.script, file)
  expect own.status() == 201 and own.int_at("rows_read") == 4
  expect @rows(own, "accepted", ["line", "title"]) == ["3 Dawn"]
  expect @rows(own, "rejected", ["line", "code"]) == ["2 not_csv", "4 bad_date", "5 not_csv"]

  rivals = send_report_file(@zdf.script, file)
  expect @rows(rivals, "rejected", ["line", "code"]).has("3 unknown_title")
  expect @rows(rivals, "breaches", ["line", "title"]) == ["3 Dawn"]
}

fn Office.break_lines_in_notes(self) {
  late =
    send_report_file(@arte.script, report_header + "\"I, Robot\",DE,tv,2027-03-05,\"late\nshow\"")
  expect late.int_at("rows_read") == 1 and late.int_at("accepted") == 1

  for rows in [
    "Dawn,FR,tv,2027-03-06,\"late,\nshow\"",
    "Dawn,FR,tv,2027-03-07,\"\nThe 12\",FR,tv,2027-03-08,",
  ] {
    report = send_report_file(@arte.script, report_header + rows)
    expect report.int_at("rows_read") == 2
    expect @rows(report, "rejected", ["line", "code"]) == ["2 not_csv", "3 not_csv"]
  }
}

fn Office.leave_a_quote_open_in_the_header(self) {
  sheet = """
    title,territories,media,start,end,exclusive,"notes
    H1,FR,tv,2027-01-01,2028-01-01,yes,
    H2,FR,tv,2027-01-01,2028-01-01,yes,12"
    H3,FR,tv,2027-01-01,2028-01-01,yes,
    """

  expect is_error(@send_terms(sheet), 400, "bad_terms")
  expect ["H1", "H2", "H3"].all(title => @titles_with(title).is_empty())

  file = """
    title,territory,medium,air_date,"notes
    H1,FR,tv,2027-03-01,
    H2,FR,tv,2027-03-01,12"
    H3,FR,tv,2027-03-01,
    """

  listed = @manager.get("/reports").body
  expect is_error(send_report_file(@arte.script, file), 400, "bad_header")
  expect @manager.get("/reports").body == listed
}

fn Office.misname_a_licensee(self) {
  files: List<Part> = [
    :file("contract", "signed.pdf", "", "signed"),
    :file("terms", "terms.csv", "", "{terms_header}Late,FR,tv,2027-01-01,2028-01-01,yes,"),
  ]

  for refused in [
    post_form(@manager, "/contracts", files + [:field("licencee", @arte.id)]),
    post_form(@manager, "/contracts?licensee={@arte.id}", files),
    post_form(@manager, "/contracts", files + [:file("annex", "annex.pdf", "", "more")]),
  ] {
    expect is_error(refused, 400, "unknown_field")
  }

  expect post_form(@manager, "/contracts", files + [:field("licensee", @arte.id)]).status() == 201
}

fn Office.misname_a_correction(self) {
  file = "{report_header}Late,FR,tv,2027-03-01,"
  stored = send_report_file(@arte.script, file)
  expect stored.int_at("accepted") == 1

  (id, mended) = (stored.text_at("id"), file.replace("03-01", "03-02"))
  (same, other) = (Part.file("report", "a.csv", "", file), Part.file("report", "a.csv", "", mended))
  for refused in [
    post_form(@arte.script, "/reports", [other, :field("replace", id)]),
    post_form(@arte.script, "/reports?replaces={id}", [other]),
    post_form(@arte.script, "/reports", [other, :file("report2", "b.csv", "", file)]),
    post_form(@arte.script, "/reports", [same, :field("note", "")]),
  ] {
    expect is_error(refused, 400, "unknown_field")
  }

  expect @manager.get("/reports?broadcaster={@arte.id}").json_at("reports.0") == stored.body
}

fn Office.check_arte_is_taken(self) {
  for body in [`{"name":"Arte"}`, `{"name":" AR TE "}`] {
    refused = @manager.post("/broadcasters", body)
    expect is_error(refused, 409, "name_taken") and refused.text_at("broadcaster") == @arte.id
  }
}

fn Office.add_a_broadcaster_again(self) {
  @check_arte_is_taken()
  kill()
  start([])
  @check_arte_is_taken()

  replies = tasks.map_index(8, _ => @manager.post("/broadcasters", `{"name":"Arte 2"}`))
  expect replies.count(reply => reply.status() == 201) == 1
  expect replies.count(reply => is_error(reply, 409, "name_taken")) == 7
}

test "no slip sells a right twice, hides a row or goes unnoticed" with scenarios {
  with_office(office => {
    office.space_titles_differently()
    office.join_grants_by_quotes()
    office.break_lines_in_cells()
    office.join_airings_by_quotes()
    office.break_lines_in_notes()
    office.leave_a_quote_open_in_the_header()
    office.misname_a_licensee()
    office.misname_a_correction()
    office.add_a_broadcaster_again()
  })
}
