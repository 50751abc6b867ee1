// Sends generated uploads to the real server, and compares every reply with the plain model.
import csv
import json
import server/scenarios { Reply, TestClient, power_loss, start }
import ./model { Aired, Deal, Length, Outcome, Pick, Signed }
import ./scenes {
  add_broadcaster, add_script, log_in, moves_in, put_end, put_licensee, send_contract,
  send_report_file, with_server,
}

// Each is a row that can't be read. A "?" is sent as a byte that isn't UTF-8.
table Unreadable | text: Str                             | code: Str {
  open_quote     | "\"Film 0,Land 0,Medium 0,2027-03-01" | "not_csv"
  latin_1        | "Film ?,Land 0,Medium 0,2027-03-01"   | "not_utf8"
  short          | "Film 0,Land 0,Medium 0"              | "wrong_cell_count"
  long           | "Film 0,Land 0,Medium 0,2027-03-01,x" | "wrong_cell_count"
  no_title       | ",Land 0,Medium 0,2027-03-01"         | "bad_title"
  no_territory   | "Film 0,,Medium 0,2027-03-01"         | "bad_territory"
  no_medium      | "Film 0,Land 0,,2027-03-01"           | "bad_medium"
  no_such_day    | "Film 0,Land 0,Medium 0,2027-02-29"   | "bad_date"
}

table reason_for(code: Str) -> Str {
  "unknown_title"        => "there is no grant for this title"
  "unlicensed_territory" => "no grant for this title covers this territory"
  "unlicensed_medium"    => "no grant for this title covers this medium in this territory"
  "outside_window"       => "no grant for this title, territory and medium covers this air date"
  "not_csv"              => "the row has a misplaced quote or carriage return"
  "not_utf8"             => "the row isn't UTF-8 text"
  "wrong_cell_count"     => "the row doesn't have one cell for each column"
  "bad_title"            => "the title is blank or too long"
  "bad_territory"        => "the territory is blank or too long"
  "bad_medium"           => "the medium is blank or too long"
  "bad_date"             => "the air date isn't a date, written as in 2027-03-01"
  else                   => "a code that the model doesn't know"
}

type Line = aired(Aired) | unreadable(Unreadable) | blank
type Days = Int where 0 <= it <= 3
type MoreDeals = List<Deal> where it.size <= 2
type Lines = List<Line> where it.size <= 8

// Generated files are seldom equal, so two of the actions send the last file again.
type Action =
  | contract(document: Pick, first: Deal, more: MoreDeals, licensee: Pick?)
  | same_terms(document: Pick, licensee: Pick?)
  | name(back: Back, licensee: Pick)
  | move(back: Back, days: Days)
  | report(by: Pick, lines: Lines)
  | same_report(by: Pick)
  | power_loss

type Actions = List<Action> where it.size <= 12

// What the server has acknowledged. `reply` is the body that it sent.
data SentContract {
  id: Text,
  document: Pick,
  deals: List<Deal>,
  history: List<Pick> = [],
  reply: Text = "",
}

data SentReport {
  id: Text,
  by: Pick,
  lines: List<Line>,
  sheets: Sheets,
  reply: Text,
  replaced_by: Text? = none,
}

fn SentReport.shown(self) -> Text {
  later = @replaced_by else return @reply
  "{@reply[..@reply.size - 1]},\"replaced_by\":\"{later}\"}"
}

// The cells of a report's two downloads, below their headings.
data Sheets { accepted: List<List<Text>> = [], rejected: List<List<Text>> = [] }

const broadcaster_names: List<Text> = ["Arte", "Nine"]

// What the model says that the server holds, and the clients that compare the two.
type Ledger {
  manager: TestClient,
  broadcasters: List<Text>,
  scripts: List<TestClient>,
  grants: List<Signed> = [],
  contracts: List<SentContract> = [],
  reports: List<SentReport> = [],
}

fn Ledger.open() -> Ledger {
  manager = log_in("admin")
  broadcasters = broadcaster_names.map(name => add_broadcaster(manager, name))
  Ledger { manager, broadcasters, scripts: broadcasters.map(id => add_script(manager, id).0) }
}

fn Ledger.send_contract(edit self, document: Pick, deals: [Deal], licensee: Pick? = none) {
  rows = deals.map(deal => deal.row()).join("\n")
  reply = send_contract(@manager, "document {document}", [rows], @id_of(licensee))
  if @contracts.first_where(it => it.document == document and it.deals == deals) is some(earlier) {
    if licensee is not none and licensee != earlier.history.last() {
      return check_conflict(reply, "different_licensee", "contract", earlier.id)
    }

    expect reply.status() == 200 and reply.body == earlier.reply
    return
  }

  // A line is at fault if it can't join the stored grants and the sound lines above it.
  var sound = copy @grants, at_fault = List<Signed>()
  for new in model.signed_in("", deals) {
    collides = model.has_shared_exclusive_right(sound.map(it => it.deal) + [new.deal])
    if collides { at_fault.push(new) } else { sound.push(new) }
  }

  if not at_fault.is_empty() { return check_refusal(reply, at_fault, sound) }
  expect reply.status() == 201
  id = reply.text_at("id")
  @grants.append(model.signed_in(id, deals))
  @contracts.push(SentContract { id, document, deals })
  @record_contract(@contracts.size - 1, licensee, reply)
}

fn Ledger.id_of(self, licensee: Pick?) -> Text? { licensee.map(pick => copy @broadcasters[pick]) }

fn Ledger.name(edit self, back: Back, licensee: Pick) {
  at = @contracts.size - 1 - back
  reply = put_licensee(@manager, @contracts.get(at)?.id else "nothing", @broadcasters[licensee])
  expect reply.status() == if at < 0 { 404 } else { 200 }
  if at >= 0 { @record_contract(at, licensee, reply) }
}

// Moves a grant's end to `days` after its start.
fn Ledger.move(edit self, back: Back, days: Days) {
  at = @grants.size - 1 - back
  was = copy @grants.get(at) else {
    expect put_end(@manager, @contracts.last()?.id else "nothing", 9, "2027-03-09").status() == 404
    return
  }

  reply = put_end(@manager, was.contract, was.line, "2027-03-0{was.deal.start + days}")
  moved = was.lasting(Length.of(days) else {
    expect reply.status() == 400
    return
  })

  others = @grants.filter(it => it != was)
  if model.has_shared_exclusive_right(others.map(it => it.deal) + [moved.deal]) {
    return check_refusal(reply, [moved], others)
  }

  if @days_aired_under(was).max() is some(last) and last >= "2027-03-0{moved.deal.end()}" {
    check_conflict(reply, "accepted_usage", "air_date", last)
    named = ["{reply.int_at("report_line")}", last, was.contract, "{was.line}"]
    expect @cells_in("/reports/{reply.text_at("report")}/accepted.csv")
      .any(cells => cells[..1] + cells[4..] == named)
    return
  }

  expect reply.status() == 200
  @grants[at] = moved
  contract = @contracts.find_where(it => it.id == was.contract) else panic("it was stored")
  @record_contract(contract, none, reply)
}

fn Ledger.days_aired_under(self, grant: Signed) -> List<Text> {
  @reports
    .flat_map(sent => sent.sheets.accepted)
    .filter(cells => cells[5] == grant.contract and cells[6] == "{grant.line}")
    .map(cells => copy cells[4])
}

// Notes any licensee that was sent for a contract, and checks the reply that shows that contract.
fn Ledger.record_contract(edit self, at: Int, named: Pick?, reply: Reply) {
  if named is some(new) and @contracts[at].history.last() != new {
    @contracts[at].history.push(new)
  }

  @contracts[at].reply = reply.body
  SentContract { id, history, .. } = copy @contracts[at]
  for edit signed in @grants {
    if signed.contract == id { signed.licensee = history.last() }
  }

  @check_grants(reply, @grants.filter(signed => signed.contract == id))
  expect json.parse(reply.body).at("licensee").opt_text() == @id_of(history.last())
  expect reply.int_at("licensee_history.size") == history.size
  for index, pick in history {
    expect reply.text_at("licensee_history.{index}.licensee") == @broadcasters[pick]
  }
}

fn check_refusal(reply: Reply, at_fault: [Signed], sound: [Signed]) {
  expect reply.status() == 409 and reply.int_at("collisions.size") == at_fault.size
  for index, refused in at_fault {
    collision = json.parse(reply.json_at("collisions.{index}"))
    named = (collision.at("with_contract").opt_text() else "", collision.at("with_line").int())
    expect collision.at("line").int() == refused.line
    expect sound.any(other => {
      (other.contract, other.line) == named
        and model.has_shared_exclusive_right([refused.deal, other.deal])
    })
  }
}

// Writes each grant in a reply as a line of a term sheet again.
fn Ledger.check_grants(self, reply: Reply, expected: [Signed]) {
  shown = List.filled_by(reply.int_at("grants.size"), i => {
    grant = json.parse(reply.json_at("grants.{i}"))
    cells: List<Text> = [
      grant.at("title").text(),
      grant.at("territories").decode<List<Text>>().join(";"),
      grant.at("media").decode<List<Text>>().join(";"),
      grant.at("start").text(),
      grant.at("end").text(),
      "{grant.at("exclusive").bool()}",
    ]

    licensee = grant.at("licensee").opt_text()
    (grant.at("contract").text(), grant.at("line").int(), cells.join(","), licensee)
  })

  expect shown == expected.map(it => (it.contract, it.line, it.deal.row(), @id_of(it.licensee)))
  for index, signed in expected { expect moves_in(reply, index) == signed.moves() }
}

fn Ledger.send_report(edit self, by: Pick, lines: [Line], replaces: Text? = none) {
  reply = send_report_file(@scripts[by], report_file(lines), replaces)
  counted = @reports.filter(it => {
    it.by == by and it.lines == lines and not it.sheets.accepted.is_empty()
  })

  if replaces is some(id) {
    at = @reports.find_where(it => it.id == id and it.by == by) else {
      expect reply.status() == 404 and reply.body == @manager.get("/reports/nothing").body
      return
    }

    if @reports.first_where(it => @reports[at].replaced_by == it.id) is some(later) {
      if later.lines == lines { return check_repeat(reply, later) }
      return check_conflict(reply, "already_replaced", "replaced_by", later.id)
    }

    if counted.first_where(it => it.replaced_by is none and it.id != id) is some(other) {
      return check_conflict(reply, "already_counted", "report", other.id)
    }

    @reports[at].replaced_by = reply.text_at("id")
  } else if counted.last() is some(newest) {
    return check_repeat(reply, newest)
  }

  sheets = expected_sheets(lines, by, @grants)
  expect reply.status() == 201 and reply.text_at("broadcaster") == @broadcasters[by]
  expect json.parse(reply.body).at("replaces").opt_text() == replaces
  expect reply.int_at("rows_read") == lines.count(line => line is not :blank)
  expect reply.int_at("accepted") == sheets.accepted.size
  expect reply.int_at("rejected") == sheets.rejected.size
  @reports.push(SentReport { id: reply.text_at("id"), by, lines, sheets, reply: reply.body })
}

fn check_repeat(reply: Reply, stored: SentReport) {
  expect reply.status() == 200 and reply.body == stored.shown()
}

fn check_conflict(reply: Reply, code: Str, field: Str, id: Str) {
  expect reply.status() == 409 and reply.text_at("error") == code and reply.text_at(field) == id
}

fn report_file(lines: [Line]) -> List<u8> {
  texts = lines.map(line => match line {
    :aired(aired) => "{aired.row()}\n"
    :unreadable(row) => "{row.text}\n"
    :blank => "\n"
  })

  concat(["title,territory,medium,air_date\n", texts.join("")]).replace("?", [0xe9])
}

fn expected_sheets(lines: [Line], by: Pick, grants: [Signed]) -> Sheets {
  var sheets = Sheets {}
  for index, line in lines {
    number = "{index + 2}"
    match line {
      :aired(aired) => {
        cells = "{number},{aired.row()}".split(',').map(cell => "{cell}")
        match model.outcome_of(aired, by, grants) {
          :accepted(contract, at) => sheets.accepted.push(cells + [contract, "{at}"])
          :rejected(code) => sheets.rejected.push(cells + [code, reason_for(code), ""])
        }
      }
      :unreadable(row) => {
        text = row.text.replace("?", "\u{fffd}")
        sheets.rejected.push([number, "", "", "", "", row.code, reason_for(row.code), text])
      }
      :blank => {}
    }
  }

  sheets
}

fn Ledger.expected_breaches(self, sent: SentReport) -> List<List<Text>> {
  var rows = List<List<Text>>()
  for index, line in sent.lines {
    :aired(aired) = line else continue
    grant = model.breached_by(aired, sent.by, @grants) else continue
    (number, rival) = ("{index + 2}", 1 - sent.by)
    verdict = if sent.sheets.accepted.any(cells => cells[0] == number) {
      "accepted"
    } else {
      "rejected"
    }

    cells = "{number},{aired.row()},{verdict},{grant.contract},{grant.line}".split(',')
      .map(cell => "{cell}")
    rows.push(cells + [@broadcasters[rival], broadcaster_names[rival]])
  }

  rows
}

// Reads back all that was acknowledged, and checks that nothing else is listed.
fn Ledger.audit(self) {
  by_title = @grants.sorted_by(it => it.deal.title)
  @check_grants(@manager.get("/grants?limit=200"), by_title)
  licensees: List<Pick?> = [none, 0, 1]
  for licensee in licensees {
    found = @manager.get("/grants?limit=200&licensee={@id_of(licensee) else "none"}")
    @check_grants(found, by_title.filter(it => it.licensee == licensee))
  }

  for sent in @contracts {
    expect @manager.get("/contracts/{sent.id}").body == sent.reply
    expect @manager.get("/contracts/{sent.id}/document").body == "document {sent.document}"
  }

  listed = @reports.reversed().filter(sent => sent.replaced_by is none)
  expect @manager.get("/reports").json_at("reports") == list_of(listed)
  for by, id in @broadcasters {
    expect @manager.get("/reports?broadcaster={id}").json_at("reports")
      == list_of(listed.filter(sent => sent.by == by))
  }

  // Whatever the rules for replacing are, they mustn't let a file count twice.
  counted = listed.filter(sent => not sent.sheets.accepted.is_empty())
  expect counted.all(sent => counted.count(it => it.by == sent.by and it.lines == sent.lines) == 1)

  // Nor may any moves leave an accepted airing outside its grant, or a right sold twice.
  expect not model.has_shared_exclusive_right(@grants.map(it => it.deal))
  for signed in @grants {
    expect @days_aired_under(signed).all(day => day < "2027-03-0{signed.deal.end()}")
  }

  for sent in @reports {
    expect @manager.get("/reports/{sent.id}").body == sent.shown()
    expect @cells_in("/reports/{sent.id}/accepted.csv") == sent.sheets.accepted
    expect @cells_in("/reports/{sent.id}/rejected.csv") == sent.sheets.rejected
    expect @cells_in("/reports/{sent.id}/breaches.csv") == @expected_breaches(sent)
  }
}

fn list_of(reports: [SentReport]) -> Text { "[{reports.map(sent => sent.reply).join(",")}]" }

fn Ledger.cells_in(self, path: Str) -> List<List<Text>> {
  csv.rows(@manager.get(path).body, ',')[1..]
}

fn every_airing() -> List<Line> {
  List.filled_by(40, n => {
    Line.aired(Aired { title: n % 2, territory: n / 2 % 2, medium: n / 4 % 2, day: n / 8 + 1 })
  })
}

test "the server answers as the model does" (actions: Actions) with scenarios {
  set_time_limit(5m)
  with_server(() => {
    var ledger = Ledger.open(), last_deals = List<Deal>(), last_lines = every_airing()
    for action in actions {
      match action {
        :contract(document, first, more, licensee) => {
          last_deals = [first] + more
          ledger.send_contract(document, last_deals, licensee)
        }
        :same_terms(document, licensee) => if not last_deals.is_empty() {
          ledger.send_contract(document, last_deals, licensee)
        }
        :name(back, licensee) => ledger.name(back, licensee)
        :move(back, days) => ledger.move(back, days)
        :report(by, lines) => {
          last_lines = lines
          ledger.send_report(by, lines)
        }
        :same_report(by) => ledger.send_report(by, last_lines)
        :power_loss => {
          power_loss()
          start([])
        }
      }
    }

    for by in 0..2 { ledger.send_report(by, every_airing()) }
    ledger.audit()
  })
}

// There are few files, so that they meet. Film 1 is licensed only by the late contract.
type Films = licensed | late | both | neither

fn Films.lines(self) -> List<Line> {
  titles: List<Pick> = match self {
    :licensed => [0]
    :late => [1]
    :both => [0, 1]
    :neither => []
  }

  titles.map(title => Line.aired(Aired { title, territory: 0, medium: 0, day: 1 }))
    + [Line.unreadable(:short)]
}

fn exclusive_deal(title: Pick) -> Deal {
  Deal { title, territories: :both, media: :both, start: 1, days: 1, is_exclusive: true }
}

// Counts from the newest contract or grant, or the newest report of anyone's. Past the oldest, it
// stands for an unknown id.
type Back = Int where 0 <= it <= 3

type Correction =
  | send(by: Pick, films: Films)
  | replace(by: Pick, films: Films, back: Back)
  | replace_own(films: Films, back: Back)
  | late_contract
  | name(back: Back, licensee: Pick)
  | power_loss

type Corrections = List<Correction> where it.size <= 24

fn Ledger.correct(edit self, step: Correction) {
  match step {
    :send(by, films) => @send_report(by, films.lines())
    :replace(by, films, back) => {
      @send_report(by, films.lines(), @reports.reversed().get(back)?.id else "nothing")
    }
    :replace_own(films, back) => if @reports.reversed().get(back) is some(own) {
      @send_report(own.by, films.lines(), own.id)
    }
    :late_contract => @send_contract(0, [exclusive_deal(1)])
    :name(back, licensee) => @name(back, licensee)
    :power_loss => {
      power_loss()
      start([])
    }
  }
}

test "reports are replaced as the model replaces them" (steps: Corrections) with scenarios {
  set_time_limit(5m)
  with_server(() => {
    var ledger = Ledger.open()
    ledger.send_contract(0, [exclusive_deal(0)])
    for films in Films.all { ledger.send_report(0, films.lines()) }
    for step in steps { ledger.correct(step) }
    ledger.audit()
  })
}

// All of these are about one title, so that moves often meet other grants and accepted airings.
type Dealing =
  | move(back: Back, days: Days)
  | air(by: Pick, day: model.Day, replaces_last: Bool)
  | sell(start: model.Day, is_exclusive: Bool, licensee: Pick?)
  | power_loss

type Dealings = List<Dealing> where it.size <= 24

test "ends are moved as the model moves them" (steps: Dealings) with scenarios {
  set_time_limit(5m)
  with_server(() => {
    var ledger = Ledger.open()
    first = Deal { ..exclusive_deal(0), days: 2 }
    ledger.send_contract(0, [first, Deal { ..first, start: 3, is_exclusive: false }], 0)
    for step in steps {
      match step {
        :move(back, days) => ledger.move(back, days)
        :air(by, day, replaces_last) => {
          replaces = if replaces_last { copy ledger.reports.last()?.id } else { none }
          ledger.send_report(
            by,
            [:aired(Aired { title: 0, territory: 0, medium: 0, day })],
            replaces,
          )
        }
        :sell(start, is_exclusive, licensee) => {
          ledger.send_contract(1, [Deal { ..exclusive_deal(0), start, is_exclusive }], licensee)
        }
        :power_loss => {
          power_loss()
          start([])
        }
      }
    }

    for by in 0..2 { ledger.send_report(by, every_airing()) }
    for back in 0..4 { ledger.move(back, 1) }
    ledger.audit()
  })
}
