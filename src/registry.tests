import ./samples { add_contract, contract, day, grant, naming, rule_broken_by }
import ./state { Broadcaster, State }

test "a contract is stored with its grants" {
  var registry = Registry()
  expect add_contract(edit registry, "a", [grant("Zed"), grant(), grant()]).is_empty()
  expect registry.grants_in("a").map(((key, _)) => key)
    == [("zed", "a", 2), ("nighttrain", "a", 3), ("nighttrain", "a", 4)]

  same = Hashes { document: contract("a").document.sha256, term_sheet: "" }
  expect registry.find_same_upload(same) == "a"
  expect registry.find_same_upload(Hashes { ..same, document: contract("b").document.sha256 })
    is none
  expect registry.find_same_upload(Hashes { ..same, term_sheet: "1" }) is none
}

test "one collision keeps out the whole contract, whichever grant is the exclusive one" {
  var registry = Registry()
  is_stored_exclusive = each(true, false)
  stored = grant(is_exclusive: is_stored_exclusive)
  expect add_contract(edit registry, "a", [stored]).is_empty()

  new = grant("NIGHT TRAIN", is_exclusive: not is_stored_exclusive)
  expect add_contract(edit registry, "b", [grant("Day Boat"), new])
    == [Collision { line: 3, other: ("nighttrain", "a", 2) }]
  expect registry.contracts.all().keys() == ["a"]
  expect registry.grants.all().keys() == [("nighttrain", "a", 2)]
}

test "the grants of one term sheet can't collide with each other" {
  var registry = Registry()
  collisions = add_contract(edit registry, "a", [grant(is_exclusive: true), grant(), grant()])
  expect collisions.map(found => (found.line, line_of(found.other))) == [(3, 2), (4, 2)]
  expect registry.contracts.size() == 0 and registry.grants.size() == 0
}

// Returns the rule that refuses an edit of a registry that has one exclusive grant, which is
// Arte's.
fn rule_against(make_edit: fn(edit Registry)) -> Text? {
  var before = State {}
  for id in ["arte", "zdf"] { before.broadcasters.insert(id, Broadcaster { name: id }) }
  _ = add_contract(edit before.registry, "a", [grant(is_exclusive: true)])
  before.registry.name_licensee("a", naming("arte"))
  rule_broken_by(before, after => make_edit(edit after.registry))
}

test "the store refuses a grant that skipped the check for collisions" {
  misfiled_or_not = each("nighttrain", "another title")
  expect rule_against(it => it.grants.put((misfiled_or_not, "a", 3), Frozen.of(grant())))
    == "exclusive rights are never shared"
  expect rule_against(it => it.grants.put(("b", "a", 3), Frozen.of(grant("B")))) is none
}

test "the store refuses a grant that has no contract" {
  expect rule_against(it => it.grants.put(("b", "b", 2), Frozen.of(grant("B"))))
    == "a grant has its signed contract"
}

const night_train: GrantKey = ("nighttrain", "a", 2)
const only_moves = "a grant changes only by a move of its end, which is recorded"

test "the store keeps contracts and grants as they are" {
  expect rule_against(it => it.contracts.remove("a")) == "what's stored is never changed or removed"
  expect rule_against(it => it.grants.remove(night_train)) == only_moves
  expect rule_against(it => it.grants.put(night_train, Frozen.of(grant()))) == only_moves
}

fn move(from: Str, to: Str) -> Move {
  Move { from: day(from), to: day(to), changed_by: "ann", changed_at: Moment.epoch() }
}

// Returns the rule that refuses `new` in place of a grant whose end went from July to August.
fn rule_against_replacing(new: Grant, end_history: [Move]) -> Text? {
  var before = State {}
  later = grant(start: "2027-11-01", end: "2028-01-01", is_exclusive: true)
  _ = add_contract(edit before.registry, "a", [grant(), later])
  _ = before.registry.move_end(night_train, day("2027-08-01"), "ann", Moment.epoch())
  rule_broken_by(before, after => {
    after.registry.grants.put(night_train, Frozen.of(Grant { ..new, end_history }))
  })
}

test "the store refuses a move that changes another term, or loses an end" {
  end = "2027-09-01"
  (first, second) = (move("2027-07-01", "2027-08-01"), move("2027-08-01", end))
  expect rule_against_replacing(grant(end: end), [first, second]) is none

  others = [
    grant("NIGHT TRAIN", end: end),
    grant(territories: "FR", end: end),
    grant(media: "tv", end: end),
    grant(start: "2027-01-02", end: end),
    grant(end: end, is_exclusive: true),
    grant(end: "2027-09-02"),
  ]

  for other in others {
    expect rule_against_replacing(other, [first, second]) == only_moves
  }

  histories: List<List<Move>> = [[], [first], [second], [first, move("2027-07-01", end)]]
  for history in histories {
    expect rule_against_replacing(grant(end: end), history) == only_moves
  }
}

test "the store refuses a move that skipped the check for collisions" {
  broken = ["2027-11-01", "2027-11-02"].map(end => {
    rule_against_replacing(grant(end: end), [
      move("2027-07-01", "2027-08-01"),
      move("2027-08-01", end),
    ])
  })

  expect broken[0] is none and broken[1] == "exclusive rights are never shared"
}

test "the store keeps earlier namings as they are" {
  rule = "what's stored is never changed or removed"
  expect rule_against(it => it.namings.remove(("a", 1))) == rule
  expect rule_against(it => it.namings.put(("a", 1), naming("zdf"))) == rule
}

test "the store refuses a naming that's out of place, or lacks its contract or broadcaster" {
  rule = "a naming adds a stored broadcaster to a contract's history"
  expect rule_against(it => it.name_licensee("a", naming("zdf"))) is none
  expect rule_against(it => it.name_licensee("a", naming("nothing"))) == rule
  expect rule_against(it => it.name_licensee("b", naming("zdf"))) == rule
  expect rule_against(it => it.namings.put(("a", each(0, 3)), naming("zdf"))) == rule
}
