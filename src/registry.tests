import ./samples { add_contract, contract, grant, naming, rule_broken_by }
import ./state { Broadcaster, State }

test "a contract is stored with its grants" {
  var registry = Registry()
  expect add_contract(edit registry, "a", [grant("Zed"), grant(), grant()]).is_empty()
  expect registry.grants_in("a").map(((key, _)) => key)
    == [("zed", "a", 2), ("night train", "a", 3), ("night train", "a", 4)]

  same = Hashes { document: contract("a").document.sha256, term_sheet: "" }
  expect registry.find_same_upload(same) == "a"
  expect registry.find_same_upload(Hashes { ..same, document: contract("b").document.sha256 })
    is none
  expect registry.find_same_upload(Hashes { ..same, term_sheet: "1" }) is none
}

test "one collision keeps out the whole contract, whichever grant is the exclusive one" {
  var registry = Registry()
  is_stored_exclusive = each(true, false)
  stored = grant(is_exclusive: is_stored_exclusive)
  expect add_contract(edit registry, "a", [stored]).is_empty()

  new = grant("NIGHT TRAIN", is_exclusive: not is_stored_exclusive)
  expect add_contract(edit registry, "b", [grant("Day Boat"), new])
    == [Collision { line: 3, other: ("night train", "a", 2) }]
  expect registry.contracts.all().keys() == ["a"]
  expect registry.grants.all().keys() == [("night train", "a", 2)]
}

test "the grants of one term sheet can't collide with each other" {
  var registry = Registry()
  collisions = add_contract(edit registry, "a", [grant(is_exclusive: true), grant(), grant()])
  expect collisions.map(found => (found.line, found.other.2)) == [(3, 2), (4, 2)]
  expect registry.contracts.size() == 0 and registry.grants.size() == 0
}

// Returns the rule that refuses an edit of a registry that has one exclusive grant, which is
// Arte's.
fn rule_against(make_edit: fn(edit Registry)) -> Text? {
  var before = State {}
  for id in ["arte", "zdf"] { before.broadcasters.insert(id, Broadcaster { name: id }) }
  _ = add_contract(edit before.registry, "a", [grant(is_exclusive: true)])
  before.registry.name_licensee("a", naming("arte"))
  rule_broken_by(before, after => make_edit(edit after.registry))
}

test "the store refuses a grant that skipped the check for collisions" {
  misfiled_or_not = each("night train", "another title")
  expect rule_against(it => it.grants.put((misfiled_or_not, "a", 3), Frozen.of(grant())))
    == "exclusive rights are never shared"
  expect rule_against(it => it.grants.put(("b", "a", 3), Frozen.of(grant("B")))) is none
}

test "the store refuses a grant that has no contract" {
  expect rule_against(it => it.grants.put(("b", "b", 2), Frozen.of(grant("B"))))
    == "a grant has its signed contract"
}

test "the store keeps contracts and grants as they are" {
  rule = "what's stored is never changed or removed"
  expect rule_against(it => it.contracts.remove("a")) == rule
  expect rule_against(it => it.grants.remove(("night train", "a", 2))) == rule
  expect rule_against(it => it.grants.put(("night train", "a", 2), Frozen.of(grant()))) == rule
}

test "the store keeps earlier namings as they are" {
  rule = "what's stored is never changed or removed"
  expect rule_against(it => it.namings.remove(("a", 1))) == rule
  expect rule_against(it => it.namings.put(("a", 1), naming("zdf"))) == rule
}

test "the store refuses a naming that's out of place, or lacks its contract or broadcaster" {
  rule = "a naming adds a stored broadcaster to a contract's history"
  expect rule_against(it => it.name_licensee("a", naming("zdf"))) is none
  expect rule_against(it => it.name_licensee("a", naming("nothing"))) == rule
  expect rule_against(it => it.name_licensee("b", naming("zdf"))) == rule
  expect rule_against(it => it.namings.put(("a", each(0, 3)), naming("zdf"))) == rule
}
