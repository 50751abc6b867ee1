// Follows Arte's and ZDF's contracts through one server. Each step builds on those before it.
import server/scenarios { Reply, kill, start }
import ./office { Office, with_office }
import ./scenes { is_error, put_licensee, send_contract, send_report }

// `deal` is a title and a territory, as in "Late,FR".
fn Office.sign(self, document: Str, deal: Str, exclusive: Str, licensee: Str? = none) -> Reply {
  send_contract(@manager, document, ["{deal},tv,2027-01-01,2028-01-01,{exclusive}"], licensee)
}

fn Office.accepted(self, report: Reply) -> List<Text> {
  @rows(report, "accepted", ["line", "contract"])
}

fn Office.rejected(self, report: Reply) -> List<Text> {
  @rows(report, "rejected", ["line", "code"])
}

fn Office.breaches(self, report: Reply) -> List<Text> {
  headings = ["line", "verdict", "contract", "contract_line", "licensee", "licensee_name"]
  @rows(report, "breaches", headings)
}

fn Office.deals(self, query: Str) -> List<Text> {
  @search(query, ["title", "territories.0", "contract"])
}

// Returns the id of Arte's contract.
fn Office.catch_a_rivals_airing(self) -> Text {
  stored = @sign("N", "Night Train,FR", "yes", @arte.id)
  n = stored.text_at("id")
  expect stored.text_at("licensee") == @arte.id and stored.text_at("grants.0.licensee") == @arte.id
  expect stored.int_at("licensee_history.size") == 1

  aired = ["Night Train,FR,tv,2027-03-01"]
  (own, rival) = (send_report(@arte.script, aired), send_report(@zdf.script, aired))
  expect own.int_at("accepted") == 1 and @breaches(own).is_empty()
  expect rival.int_at("rejected") == 1 and @rejected(rival) == ["2 unknown_title"]
  expect @breaches(rival) == ["2 rejected {n} 2 {@arte.id} Arte"]

  expect @zdf.script.get("/reports/{rival.text_at("id")}/breaches.csv").status() == 401
  expect put_licensee(@zdf.script, n, @zdf.id).status() == 401
  n
}

// Returns the id of ZDF's contract.
fn Office.give_reasons_without_the_rivals_deal(self, n: Str) -> Text {
  german = @sign("German", "Night Train,DE", "yes", @zdf.id).text_at("id")
  report = send_report(@zdf.script, [
    "Night Train,FR,tv,2027-03-01",
    "Night Train,DE,tv,2027-03-01",
    "Night Train,FR,tv,2028-01-01",
    "Night Train,DE,tv,2028-01-01",
  ])

  expect @accepted(report) == ["3 {german}"]
  expect @rejected(report)
    == ["2 unlicensed_territory", "4 unlicensed_territory", "5 outside_window"]
  expect @breaches(report) == ["2 rejected {n} 2 {@arte.id} Arte"]
  german
}

// Returns the ids of the three contracts.
fn Office.prefer_own_grants_to_open_ones(self) -> (Text, Text, Text) {
  o = @sign("O", "Late,FR", "no").text_at("id")
  p = @sign("P", "Late,FR", "no", @arte.id).text_at("id")
  dawn = @sign("Dawn", "Dawn,FR", "no", @arte.id).text_at("id")
  expect @accepted(send_report(@arte.script, ["Late,FR,tv,2027-03-01"])) == ["2 {p}"]

  report = send_report(@zdf.script, ["Late,FR,tv,2027-03-01", "Dawn,FR,tv,2027-03-01"])
  expect @accepted(report) == ["2 {o}"] and @rejected(report) == ["3 unknown_title"]
  expect @breaches(report).is_empty()
  (o, p, dawn)
}

fn Office.refuse_uploads(self, n: Str, o: Str) {
  expect is_error(@sign("new", "Night Train,FR", "yes", @arte.id), 409, "collision")
  for unknown in ["nothing", ""] {
    expect is_error(@sign("new", "Night Train,FR", "yes", unknown), 400, "unknown_licensee")
  }

  expect @sign("N", "Night Train,FR", "yes", @arte.id).status() == 200
  expect @sign("N", "Night Train,FR", "yes").status() == 200
  of_n = @sign("N", "Night Train,FR", "yes", @zdf.id)
  expect is_error(of_n, 409, "different_licensee") and of_n.text_at("contract") == n
  of_o = @sign("O", "Late,FR", "no", @arte.id)
  expect is_error(of_o, 409, "different_licensee") and of_o.text_at("contract") == o
  expect not @manager.get("/contracts/{o}").body.contains(`"licensee"`)
}

// Returns the contract as it's left.
fn Office.name_and_correct_a_licensee(self) -> Reply {
  h = @sign("H", "Harbor,FR", "yes").text_at("id")
  aired = ["Harbor,FR,tv,2027-03-01"]
  r = send_report(@zdf.script, aired)
  r_path = "/reports/{r.text_at("id")}"
  accepted = @manager.get("{r_path}/accepted.csv").body
  expect r.int_at("accepted") == 1 and @breaches(r).is_empty()

  expect put_licensee(@manager, h, @arte.id).status() == 200
  expect @manager.get(r_path).body == r.body
  expect @manager.get("{r_path}/accepted.csv").body == accepted
  expect @breaches(r) == ["2 accepted {h} 2 {@arte.id} Arte"]
  again = send_report(@zdf.script, aired)
  expect again.status() == 200 and again.body == r.body
  s = send_report(@zdf.script, aired, replaces: r.text_at("id"))
  expect s.status() == 201 and @rejected(s) == ["2 unknown_title"]
  expect @breaches(r) == ["2 accepted {h} 2 {@arte.id} Arte"]

  (named, twice) = (put_licensee(@manager, h, @zdf.id), put_licensee(@manager, h, @zdf.id))
  expect named.status() == 200 and twice.status() == 200 and twice.body == named.body
  expect named.int_at("licensee_history.size") == 2
  expect named.text_at("licensee_history.0.licensee") == @arte.id
  expect named.text_at("licensee_history.1.licensee") == @zdf.id
  expect @breaches(r).is_empty() and @breaches(s).is_empty()
  expect @manager.get("/reports/{s.text_at("id")}").int_at("rejected") == 1
  third = send_report(@zdf.script, aired, replaces: s.text_at("id"))
  expect third.status() == 201 and third.int_at("accepted") == 1

  expect put_licensee(@manager, h, "nothing").status() == 400
  expect @manager.get("/contracts/{h}").text_at("licensee") == @zdf.id
  named
}

test "each contract serves only the broadcaster that bought it" with scenarios {
  with_office(office => {
    Office { manager, arte, zdf } = office
    n = office.catch_a_rivals_airing()
    german = office.give_reasons_without_the_rivals_deal(n)
    (o, p, dawn) = office.prefer_own_grants_to_open_ones()
    office.refuse_uploads(n, o)
    harbor = office.name_and_correct_a_licensee()

    kill()
    start([])
    h = harbor.text_at("id")
    expect manager.get("/contracts/{h}").body == harbor.body
    expect office.deals("licensee={arte.id}")
      == ["Dawn,FR,{dawn}", "Late,FR,{p}", "Night Train,FR,{n}"]
    expect office.deals("licensee={arte.id}&title=night") == ["Night Train,FR,{n}"]
    expect office.deals("licensee={zdf.id}") == ["Harbor,FR,{h}", "Night Train,DE,{german}"]
    expect office.deals("licensee=none") == ["Late,FR,{o}"]
    expect manager.get("/grants?licensee=nothing").status() == 404
  })
}
