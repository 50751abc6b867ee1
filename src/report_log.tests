import ./samples { add_contract, airing, day, grant, naming, rule_broken_by }
import ./state { Broadcaster, State }

fn delivery(broadcaster: Str = "arte", sha256: Str = "1", replaces: Str? = none) -> Delivery {
  Delivery { broadcaster, file_name: "march.csv", sha256, received_at: Moment.epoch(), replaces }
}

fn covered() -> Usage { Usage { airing: airing(), grant: ("nighttrain", "a", 2) } }
fn flawed() -> Rejection { :flawed(:bad_date, "A,FR,tv,soon") }

fn accepted_row(take used: Usage) -> JudgedRow { JudgedRow { line: 2, verdict: :accepted(used) } }
fn rejected_row() -> JudgedRow { JudgedRow { line: 3, verdict: :rejected(flawed()) } }

test "each row is stored as usage or as a rejection" {
  var log = ReportLog()
  expect log.add("r", delivery(), [accepted_row(covered()), rejected_row()])
    == Report { delivery: delivery(), rows_read: 2, accepted: 1, rejected: 1 }
  expect log.usage.all().to_list() == [(("r", 2), covered())]
  expect log.rejections.all().to_list() == [(("r", 3), flawed())]
}

test "a file has been counted once some of its rows are accepted" {
  var log = ReportLog()
  _ = log.add("r", delivery(), [rejected_row()])
  expect log.find_counted(delivery()) is none

  _ = log.add("s", delivery(), [accepted_row(covered()), rejected_row()])
  expect log.find_counted(delivery()) is some(("s", _))
  expect log.find_counted(each(delivery(broadcaster: "nine"), delivery(sha256: "2"))) is none
}

// Returns the rule that refuses an edit, once there's one grant and one report.
fn rule_against(make_edit: fn(edit ReportLog)) -> Text? {
  var before = State {}
  _ = add_contract(edit before.registry, "a", [grant()])
  _ = before.log.add("r", delivery(), [accepted_row(covered()), rejected_row()])
  rule_broken_by(before, after => make_edit(edit after.log))
}

fn rule_against_accepting(used: Usage) -> Text? {
  rule_against(log => {
    _ = log.add("s", delivery(sha256: "2"), [accepted_row(used)])
  })
}

test "the store refuses usage that its grant doesn't cover" {
  rule = "a stored grant covers all accepted usage"
  expect rule_against_accepting(covered()) is none
  expect rule_against_accepting(Usage { ..covered(), airing: airing(date: "2027-07-01") }) == rule
  expect rule_against_accepting(Usage { ..covered(), grant: ("nighttrain", "a", 3) }) == rule
}

test "the store refuses usage under another broadcaster's contract, even one just named" {
  var before = State {}
  for id in ["arte", "zdf"] { before.broadcasters.insert(id, Broadcaster { name: id }) }
  _ = add_contract(edit before.registry, "a", [grant()])
  if each(false, true) { before.registry.name_licensee("a", naming("zdf")) }

  broken = ["arte", "zdf"].map(sender => rule_broken_by(before, after => {
    after.registry.name_licensee("a", naming("zdf"))
    _ = after.log.add("r", delivery(sender), [accepted_row(covered())])
  }))

  expect broken[0] == "no row is accepted under another broadcaster's contract"
    and broken[1] is none
}

test "the store refuses a report without its rows, and rows without their report" {
  rule = "a report is stored with all of its rows"
  report = Report { delivery: delivery(), rows_read: 1, accepted: 0, rejected: 1 }
  expect rule_against(log => log.reports.put("s", report)) == rule
  expect rule_against(log => log.usage.put((each("r", "s"), 9), covered())) == rule
  expect rule_against(log => {
    log.reports.put("s", report)
    log.usage.put(("s", 2), covered())
  }) == rule
}

fn rule_against_adding(sent: Delivery) -> Text? {
  rule_against(log => { _ = log.add("s", sent, [accepted_row(covered())]) })
}

test "the store refuses a replacement for anything but the broadcaster's earlier report" {
  rule = "a broadcaster replaces only its own reports"
  expect rule_against_adding(delivery(sha256: "2", replaces: "r")) is none
  expect rule_against_adding(delivery("nine", replaces: "r")) == rule
  expect rule_against_adding(delivery(sha256: "2", replaces: each("", "s", "t"))) == rule
}

test "the store refuses a second replacement for a report" {
  var log = ReportLog()
  _ = log.add("r", delivery(), [])
  replacement = log.add("s", delivery(replaces: "r"), [])
  expect log.reports.has_conflict("t", replacement)
}

test "the store refuses to count a file in two listed reports" {
  expect rule_against_adding(delivery()) == "a file counts in only one listed report"
  expect rule_against_adding(each(delivery(replaces: "r"), delivery("nine"))) is none
}

test "the store keeps reports and their rows as they are" {
  rule = "what's stored is never changed or removed"
  expect rule_against(log => log.reports.remove("r")) == rule
  expect rule_against(log => log.usage.remove(("r", 2))) == rule
  expect rule_against(log => log.rejections.remove(("r", 3))) == rule
}

fn aired_on(date: Str, line: Int, grant_line: Int = 2) -> JudgedRow {
  used = Usage { airing: airing(date: date), grant: ("nighttrain", "a", grant_line) }
  JudgedRow { line, verdict: :accepted(used) }
}

// The dates are out of order, and the report with line 2's latest has been replaced.
fn log_of_two_grants() -> ReportLog {
  var log = ReportLog()
  first = [aired_on("2027-02-01", 2), aired_on("2027-05-01", 3), aired_on("2027-01-01", 4, 3)]
  _ = log.add("r", delivery(), first)
  second = [aired_on("2027-03-01", 2), aired_on("2027-01-02", 4, 3), rejected_row()]
  _ = log.add("s", delivery(sha256: "2", replaces: "r"), second)
  log
}

test "each grant's last airing is noted, whatever order they're reported in" {
  expect log_of_two_grants().last_airings.all().to_list() == [
    (("a", 2), LastAiring { date: day("2027-05-01"), row: ("r", 3) }),
    (("a", 3), LastAiring { date: day("2027-01-02"), row: ("s", 4) }),
  ]
}

test "the last airings are found again in an earlier build's rows, but only once" {
  var log = log_of_two_grants()
  noted = log.last_airings.all().to_list()
  log.last_airings.clear()

  rows = log.find_unnoted()
  log.note_airings(rows)
  expect log.last_airings.all().to_list() == noted
  expect log.find_unnoted().is_empty() and ReportLog().find_unnoted().is_empty()
}

test "the store refuses a last airing that's lost, made up or set back" {
  rule = "each grant's last accepted airing is noted"
  stored = LastAiring { date: airing().date, row: ("r", 2) }
  expect rule_against(log => log.last_airings.remove(("a", 2))) == rule
  expect rule_against(log => log.last_airings.put(("a", 3), stored)) == rule
  for made_up in [
    LastAiring { ..stored, date: day("2027-04-01") },
    LastAiring { ..stored, row: ("r", 3) },
  ] {
    expect rule_against(log => log.last_airings.put(("a", 2), made_up)) == rule
  }

  expect rule_against(log => {
    _ = log.add("s", delivery(sha256: "2"), [aired_on("2027-02-01", 2)])
    log.last_airings.put(("a", 2), LastAiring { date: day("2027-02-01"), row: ("s", 2) })
  }) == rule
}

test "the store refuses a move that leaves an accepted airing uncovered" {
  var before = State {}
  _ = add_contract(edit before.registry, "a", [grant()])
  _ = before.log.add("r", delivery(), [aired_on("2027-03-15", 2)])
  broken = ["2027-03-16", "2027-03-15"].map(end => rule_broken_by(before, after => {
    _ = after.registry.move_end(covered().grant, day(end), "ann", Moment.epoch())
  }))

  expect broken[0] is none and broken[1] == "a stored grant covers all accepted usage"
}
