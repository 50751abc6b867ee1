// Takes generated files all the way into the State, and compares what happens with a plain model.
import ./grant_keys { line_of }
import ./model { Aired, Deal, Outcome, Signed }
import ./report_file
import ./report_log { Delivery }
import ./samples { contract, rule_broken_by }
import ./term_sheet
import ./usage

type Step = contract(Deal, Deal?) | report(List<Aired>)

fn check_contract(edit state: State, edit stored: List<Signed>, id: Str, deals: [Deal]) {
  rows = deals.map(deal => "{deal.row()}\n").join("")
  terms = term_sheet.read("title,territories,media,start,end,exclusive\n{rows}")
  collisions = state.registry.add(id, contract(id), terms)

  together = stored + model.signed_in(id, deals)
  expect collisions.is_empty()
    == not model.has_shared_exclusive_right(together.map(signed => signed.deal))
  if collisions.is_empty() { stored = together }
  expect state.registry.grants.size() == stored.size
  expect state.registry.contracts.has(id) == collisions.is_empty()
}

fn check_report(edit state: State, stored: [Signed], id: Str, rows: [Aired]) {
  file = "title,territory,medium,air_date\n" + rows.map(aired => "{aired.row()}\n").join("")
  delivery = Delivery { broadcaster: "a", file_name: "a", sha256: id, received_at: Moment.epoch() }
  draft = usage.judge(state.registry, "a", report_file.read(file))
  report = state.log.add(id, delivery, draft.rows.value)

  expect report.rows_read == rows.size
  for index, aired in rows {
    expect stored_outcome(state.log, (id, index + 2)) == model.outcome_of(aired, 0, stored)
  }
}

// Returns none unless the row is in just one of the two tables.
fn stored_outcome(log: ReportLog, key: RowKey) -> Outcome? {
  match (log.usage.get(key), log.rejections.get(key)) {
    (some(used), none) => :accepted(contract_of(used.grant), line_of(used.grant))
    (none, some(:unlicensed(_, gap))) => :rejected(gap.name)
    else => none
  }
}

test "contracts and reports are decided as the model decides them" (steps: List<Step>) {
  var state = State {}, stored = List<Signed>()
  for number, step in steps {
    (before, id) = (copy state, number.zero_pad(6))  // Later ids sort later, as the store's do.
    match step {
      :contract(deal, none) => check_contract(edit state, edit stored, id, [deal])
      :contract(deal, some(other)) => check_contract(edit state, edit stored, id, [deal, other])
      :report(rows) => check_report(edit state, stored, id, rows)
    }

    expect rule_broken_by(before, after => after = copy state) is none
  }
}

test "the store keeps its broadcasters" {
  var before = State {}
  before.broadcasters.insert("a", Broadcaster { name: "Arte" })
  expect rule_broken_by(before, after => after.broadcasters.remove("a"))
    == "what's stored is never changed or removed"
}

test "the store refuses a broadcaster under another's name, and keeps those that share one" {
  var before = State {}
  for id in ["a", "b"] { before.broadcasters.insert(id, Broadcaster { name: "Arte" }) }
  expect rule_broken_by(before, after => after.broadcasters.insert("c", Broadcaster {
    name: "ZDF",
  })) is none

  twin = Broadcaster { name: each("Arte", " AR TE ", "Ａrte") }
  expect rule_broken_by(before, after => after.broadcasters.insert("c", twin))
    == "no broadcaster is added under another's name"
}
