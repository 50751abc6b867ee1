// Takes generated files all the way into the State, and compares what happens with a plain model.
// The model is written from the spec's words: it lists every single right that a grant gives.
import ./report_file
import ./report_log { Delivery }
import ./samples { contract, rule_broken_by }
import ./term_sheet
import ./usage

// There are few of each, so that generated grants and rows often meet.
type Pick = Int where 0 <= it <= 1
type Picks = first | second | both
type Day = Int where 1 <= it <= 5
type Length = Int where 1 <= it <= 3

data Right { title: Pick, territory: Pick, medium: Pick, day: Int }
data Aired { title: Pick, territory: Pick, medium: Pick, day: Day }

data Deal {
  title: Pick,
  territories: Picks,
  media: Picks,
  start: Day,
  days: Length,
  is_exclusive: Bool,
}

type Step = contract(Deal, Deal?) | report(List<Aired>)

fn Picks.list(self) -> List<Pick> {
  match self {
    :first => [0]
    :second => [1]
    :both => [0, 1]
  }
}

fn Deal.rights(self) -> List<Right> {
  var all = List<Right>()
  for territory in @territories.list() {
    for medium in @media.list() {
      for offset in 0..@days {
        all.push(Right { title: @title, territory, medium, day: @start + offset })
      }
    }
  }

  all
}

fn has_shared_exclusive_right(deals: [Deal]) -> Bool {
  deals.any(deal => {
    deal.is_exclusive
      and deal.rights().any(right => deals.count(other => other.rights().has(right)) > 1)
  })
}

fn Deal.row(self) -> Text {
  territories = @territories.list().map(pick => "Land {pick}").join(";")
  media = @media.list().map(pick => "Medium {pick}").join(";")
  "Film {@title},{territories},{media},2027-03-0{@start},2027-03-0{@start + @days},{@is_exclusive}\n"
}

fn Aired.row(self) -> Text {
  "FILM {@title},land {@territory},medium {@medium},2027-03-0{@day}\n"
}

fn check_contract(edit state: State, edit stored: List<Deal>, id: Str, deals: [Deal]) {
  sheet = "title,territories,media,start,end,exclusive\n" + deals.map(deal => deal.row()).join("")
  collisions = state.registry.add(id, contract(id), term_sheet.read(sheet))

  var together = copy stored
  together.extend(deals)
  expect collisions.is_empty() == not has_shared_exclusive_right(together)
  if collisions.is_empty() { stored = together }
  expect state.registry.grants.size() == stored.size
  expect state.registry.contracts.has(id) == collisions.is_empty()
}

fn check_report(edit state: State, stored: [Deal], id: Str, rows: [Aired]) {
  file = "title,territory,medium,air_date\n" + rows.map(aired => aired.row()).join("")
  delivery = Delivery { broadcaster: "a", file_name: "a", sha256: id, received_at: Moment.epoch() }
  report = state.log.add(id, delivery, usage.judge(state.registry.grants, report_file.read(file)))

  expect report.rows_read == rows.size
  for index, aired in rows {
    Aired { title, territory, medium, day } = aired
    is_licensed = stored.any(deal => deal.rights().has(Right { title, territory, medium, day }))
    expect state.log.usage.has((id, index + 2)) == is_licensed
    expect state.log.rejections.has((id, index + 2)) != is_licensed
  }
}

test "contracts and reports are decided as the model decides them" (steps: List<Step>) {
  var state = State {}, stored = List<Deal>()
  for number, step in steps {
    before = copy state
    match step {
      :contract(deal, none) => check_contract(edit state, edit stored, "{number}", [deal])
      :contract(deal, some(other)) =>
        check_contract(edit state, edit stored, "{number}", [deal, other])
      :report(rows) => check_report(edit state, stored, "{number}", rows)
    }

    expect rule_broken_by(before, after => after = copy state) is none
  }
}

test "the store keeps its broadcasters" {
  var before = State {}
  before.broadcasters.insert("a", Broadcaster { name: "Arte" })
  expect rule_broken_by(before, after => after.broadcasters.remove("a"))
    == "what's stored is never changed or removed"
}
