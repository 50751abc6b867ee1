// Pins the exact words, headers and limits that callers may have come to rely on.
import multipart { Part }
import server/scenarios { Reply }
import ./office { Office, with_office }
import ./scenes { is_error, post_form, put_end, send_contract, send_report, send_report_file }

const terms_header = "title,territories,media,start,end,exclusive"
const report_header = "title,territory,medium,air_date"

fn terms_for(title: Str, exclusive: Str = "yes") -> Text {
  "{title},FR,tv,2027-01-01,2027-07-01,{exclusive}"
}

// Arte's contract has Dawn on line 2, and again for September on line 3.
fn Office.sell_dawn(self, licensee: Str) -> Reply {
  terms = [terms_for("Dawn"), "Dawn,FR,tv,2027-09-01,2027-10-01,yes"]
  send_contract(@manager, "signed", [terms.join("\n")], licensee)
}

// Gives `scene` that contract's id too.
fn with_dawn_sold(scene: fn(Office, Str)) {
  with_office(office => scene(office, office.sell_dawn(office.arte.id).text_at("id")))
}

fn Office.air_dawn(self, date: Str, replaces: Str? = none) -> Reply {
  send_report(@arte.script, ["Dawn,FR,tv,{date}"], replaces)
}

// `details` is the JSON of the fields after the message, and has ' for each ".
fn check_conflict(reply: Reply, code: Str, message: Str, details: Str) {
  expect reply.status() == 409 and reply.header("content-type") == "application/json"
  expect reply.body
    == "\{\"error\":\"{code}\",\"message\":\"{message}\",{details.replace("'", "\"")}}"
}

test "a conflict with a contract or a broadcaster says just what's in the way" with scenarios {
  with_dawn_sold((office, c) => {
    check_conflict(
      send_contract(office.manager, "rival", [terms_for("Dawn")], office.zdf.id),
      "collision",
      "nothing was stored, because these grants would share exclusive rights",
      "'collisions':[\{'line':2,'with_contract':'{c}','with_line':2}]",
    )
    check_conflict(
      office.sell_dawn(office.zdf.id),
      "different_licensee",
      "nothing was changed, because these files are already stored without that licensee",
      "'contract':'{c}'",
    )
    check_conflict(
      put_end(office.manager, c, 2, "2027-09-02"),
      "collision",
      "nothing was changed, because the added days would share exclusive rights",
      "'collisions':[\{'line':2,'with_contract':'{c}','with_line':3}]",
    )
    check_conflict(
      office.manager.post("/broadcasters", `{"name":"ARTE"}`),
      "name_taken",
      "nothing was stored, because a broadcaster already has that name",
      "'broadcaster':'{office.arte.id}'",
    )
  })
}

test "a conflict with a report says just what's in the way" with scenarios {
  with_dawn_sold((office, c) => {
    a = office.air_dawn("2027-03-01").text_at("id")
    b = office.air_dawn("2027-02-01", replaces: a).text_at("id")
    d = office.air_dawn("2027-02-03").text_at("id")
    check_conflict(
      put_end(office.manager, c, 2, "2027-03-01"),
      "accepted_usage",
      "nothing was changed, because the end must be after the grant's last accepted airing",
      "'air_date':'2027-03-01','report':'{a}','report_line':2",
    )
    check_conflict(
      office.air_dawn("2027-02-02", replaces: a),
      "already_replaced",
      "nothing was stored, because that report has already been replaced",
      "'replaced_by':'{b}'",
    )
    check_conflict(
      office.air_dawn("2027-02-03", replaces: b),
      "already_counted",
      "nothing was stored, because another report already counts rows of this file",
      "'report':'{d}'",
    )
  })
}

test "an upload's mistakes are named one at a time, in a fixed order" with scenarios {
  with_dawn_sold((office, _) => {
    sheet = "{terms_header}\n{terms_for("Dawn")}\nLate,FR,tv,2027-01-01,soon,yes"
    mended = sheet.replace("soon", "2027-07-01")
    var parts: List<Part> = [
      :file("contract", "a.pdf", "", ""),
      :file("terms", "a.csv", "", sheet),
      :field("licensee", "nothing"),
    ]

    with_note = post_form(office.manager, "/contracts", parts + [:field("note", "a")])
    expect is_error(with_note, 400, "unknown_field")
    empty = post_form(office.manager, "/contracts", parts)
    expect empty.status() == 400 and empty.text_at("message") == "the contract file is empty"

    parts[0] = :file("contract", "a.pdf", "", "rival")
    bad_end = post_form(office.manager, "/contracts", parts)
    expect is_error(bad_end, 400, "bad_terms") and bad_end.text_at("message").starts_with("line 3 ")

    parts[1] = :file("terms", "a.csv", "", mended)
    expect is_error(post_form(office.manager, "/contracts", parts), 400, "unknown_licensee")

    parts[2] = :field("licensee", office.zdf.id)
    collides = post_form(office.manager, "/contracts", parts)
    expect is_error(collides, 409, "collision")
    expect collides.int_at("collisions.size") == 1 and collides.int_at("collisions.0.line") == 2
    expect office.search("title=late", ["title"]).is_empty()
  })
}

fn is_attachment(reply: Reply, name: Str) -> Bool {
  reply.header("content-disposition") == "attachment; filename=\"{name}\"; filename*=UTF-8''{name}"
}

test "each download is an attachment with a name of its own" with scenarios {
  with_dawn_sold((office, c) => {
    id = office.air_dawn("2027-02-01").text_at("id")
    for sheet in ["accepted", "rejected", "breaches"] {
      expect is_attachment(office.manager.get("/reports/{id}/{sheet}.csv"), "{sheet}-{id}.csv")
    }

    document = office.manager.get("/contracts/{c}/document")
    expect is_attachment(document, "signed.pdf")
    expect document.header("content-type") == "application/octet-stream"
  })
}

test "a file's name may take 255 bytes, and its field only one file" with scenarios {
  with_office(office => {
    sheet = "{terms_header}\n{terms_for("Late")}"
    terms = Part.file("terms", "a.csv", "", sheet)
    for (size, status) in [(256, 400), (255, 201)] {
      name = "a".repeat(size)
      for reply in [
        post_form(office.arte.script, "/reports", [:file("report", name, "", report_header)]),
        post_form(office.manager, "/contracts", [:file("contract", name, "", "signed"), terms]),
      ] {
        expect reply.status() == status
        if status == 201 { expect reply.text_at("file_name") == name }
      }
    }

    report = Part.file("report", "a.csv", "", report_header)
    document = Part.file("contract", "a.pdf", "", "signed")
    for (reply, field) in [
      (post_form(office.arte.script, "/reports", [report, report]), "report"),
      (post_form(office.manager, "/contracts", [document, terms, terms]), "terms"),
    ] {
      expect is_error(reply, 400, "bad_request") and reply.text_at("field") == field
      expect reply.text_at("message") == "{field}: it was sent more than once"
    }
  })
}

// Writes a file of one row, with empty columns added until it has `width` of them.
fn widened(header: Str, row: Str, width: Size) -> Text {
  more = ",".repeat(width - header.split(',').count())
  "{header}{more}\n{row}{more}"
}

fn Office.send_wide_files(self, width: Size) -> (Reply, Reply) {
  sheet = widened(terms_header, terms_for("Wide"), width)
  parts: List<Part> = [:file("contract", "a.pdf", "", "signed"), :file("terms", "a.csv", "", sheet)]
  report = widened(report_header, "Wide,FR,tv,2027-03-01", width)
  (post_form(@manager, "/contracts", parts), send_report_file(@arte.script, report))
}

test "a file may have 200 columns" with scenarios {
  with_office(office => {
    (contract, report) = office.send_wide_files(200)
    expect contract.status() == 201 and report.status() == 201 and report.int_at("accepted") == 1

    (wider_contract, wider_report) = office.send_wide_files(201)
    expect is_error(wider_report, 400, "bad_header") and is_error(wider_contract, 400, "bad_terms")
    expect wider_contract.text_at("message").starts_with("line 1 ")
  })
}

test "a page has 50 grants, or up to 200 if they're asked for" with scenarios {
  with_office(office => {
    terms = List.filled_by(201, n => terms_for("Page {n.zero_pad(3)}"))
    expect send_contract(office.manager, "signed", [terms.join("\n")]).status() == 201
    for (more, size) in [("", 50), ("&licencee={office.arte.id}", 50), ("&limit=200", 200)] {
      page = office.manager.get("/grants?title=page{more}")
      expect page.int_at("grants.size") == size and not page.text_at("next").is_empty()
    }

    for limit in [0, 201] {
      expect office.manager.get("/grants?title=page&limit={limit}").status() == 400
    }
  })
}

test "there are several ways to write yes and no" with scenarios {
  with_office(office => {
    for word in ["YES", "true", "y", "1", "No", "0"] {
      stored = send_contract(office.manager, "signed", [terms_for("Film {word}", word)])
      expect stored.json_at("grants.0.exclusive")
        == if word is "No" | "0" { "false" } else { "true" }
    }

    expect send_contract(office.manager, "signed", [terms_for("Film", "maybe")]).status() == 400
  })
}

test "a broadcaster's name keeps its accents, and may take 200 bytes" with scenarios {
  with_office(office => {
    longest = "é".repeat(100)
    for (name, status) in [("Arté", 201), ("{longest}", 201), ("{longest}a", 400)] {
      expect office.manager.post("/broadcasters", "\{\"name\":\"{name}\"}").status() == status
    }
  })
}
