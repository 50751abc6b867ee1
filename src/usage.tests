import ./samples { add_contract, airing, day, grant, naming }

// Night Train is on French TV in the first half of 2027, and in German cinemas in the second.
fn sample_registry() -> Registry {
  var registry = Registry()
  french = grant(territories: "FR", media: "tv")
  german = grant(territories: "DE", media: "cinema", start: "2027-07-01", end: "2028-01-01")
  _ = add_contract(edit registry, "a", [french, german, grant("Night Train 2", "GB")])
  registry
}

fn draft_of(registry: Registry, aired: [Airing]) -> Draft {
  rows = List.filled_by(aired.size, i => Row { line: i + 2, reading: :airing(aired[i]) })
  judge(registry, "arte", rows)
}

// Returns the verdict on an airing of Arte's.
fn verdict_on(aired: Airing, registry: Registry) -> Verdict {
  draft_of(registry, [aired]).rows.value[0].verdict
}

test "accepted usage names the grant that covers it" {
  (aired, line) = each((airing(), 2), (airing("NIGHT TRAIN", "de", "Cinema", "2027-07-01"), 3))
  expect verdict_on(aired, sample_registry())
    == :accepted(Usage { airing: aired, grant: ("nighttrain", "a", line) })
}

test "one grant has to cover all of an airing, and the reason comes from the closest" {
  (aired, gap) = each(
    (airing(title: "Night"), Gap.unknown_title),
    (airing(territory: "GB"), Gap.unlicensed_territory),
    (airing(medium: "cinema"), Gap.unlicensed_medium),
    (airing(territory: "DE"), Gap.unlicensed_medium),
    (airing(date: "2027-07-01"), Gap.outside_window),
    (airing(territory: "DE", medium: "cinema"), Gap.outside_window),
  )

  expect verdict_on(aired, sample_registry()) == :rejected(:unlicensed(aired, gap))
}

test "every row gets its own verdict, even a repeated one" {
  rows = [
    Row { line: 2, reading: :airing(airing()) },
    Row { line: 4, reading: :flawed(:bad_date, "A,FR,tv,soon") },
    Row { line: 5, reading: :airing(airing()) },
  ]

  accepted = Verdict.accepted(Usage { airing: airing(), grant: ("nighttrain", "a", 2) })
  expect judge(sample_registry(), "arte", rows).rows.value == [
    JudgedRow { line: 2, verdict: accepted },
    JudgedRow { line: 4, verdict: :rejected(:flawed(:bad_date, "A,FR,tv,soon")) },
    JudgedRow { line: 5, verdict: accepted },
  ]
}

test "a rival's grant neither covers an airing nor shapes its reason" {
  var registry = sample_registry()
  registry.name_licensee("a", naming("zdf"))
  expect verdict_on(airing(), registry) == :rejected(:unlicensed(airing(), :unknown_title))

  _ = add_contract(edit registry, "b", [grant(territories: "GB")])
  aired = each(airing(), airing(medium: "cinema"), airing(date: "2027-07-01"))
  expect verdict_on(aired, registry) == :rejected(:unlicensed(aired, :unlicensed_territory))
}

test "a broadcaster's first grant of its own comes before an earlier open one" {
  var registry = sample_registry()
  for (id, licensee) in [("b", "zdf"), ("c", "arte"), ("d", "arte")] {
    _ = add_contract(edit registry, id, [grant()])
    registry.name_licensee(id, naming(licensee))
  }

  expect verdict_on(airing(), registry)
    == :accepted(Usage { airing: airing(), grant: ("nighttrain", "c", 2) })
}

test "a row is judged again if its own grant is gone, or no longer covers it" {
  late = airing(date: "2027-07-01")
  var earlier = Registry()
  _ = add_contract(edit earlier, each("a", "gone"), [grant(end: "2028-01-01")])

  covered = Usage { airing: airing(), grant: ("nighttrain", "a", 2) }
  expect draft_of(earlier, [airing(), late]).confirm(sample_registry(), "arte").value == [
    JudgedRow { line: 2, verdict: :accepted(covered) },
    JudgedRow { line: 3, verdict: :rejected(:unlicensed(late, :outside_window)) },
  ]
}

test "whatever is named meanwhile, confirmed verdicts are those of a fresh judgment" {
  aired = [airing(), airing(medium: "cinema"), airing("Night Train 2", "GB"), airing("Day Boat")]
  var registry = sample_registry()
  _ = add_contract(edit registry, "b", [grant()])
  for id in ["a", "b"] {
    if each(false, true) { registry.name_licensee(id, naming(each("arte", "zdf"))) }
  }

  draft = draft_of(registry, aired)
  _ = add_contract(edit registry, "c", [grant(each("Day Boat", "Unaired"))])
  registry.name_licensee(each("a", "b", "c"), naming(each("arte", "zdf")))
  expect draft.confirm(registry, "arte").value == draft_of(registry, aired).rows.value
}

test "if an end is moved meanwhile, confirmed verdicts go by the new one" {
  aired = [airing(date: "2027-02-01"), airing(date: "2027-05-01"), airing(date: "2027-08-01")]
  var registry = sample_registry()
  draft = draft_of(registry, aired)
  (end, accepted) = each(("2027-05-01", 1), ("2027-08-02", 3))
  _ = registry.move_end(("nighttrain", "a", 2), day(end), "ann", Moment.epoch())

  confirmed = draft.confirm(registry, "arte")
  expect confirmed.value == draft_of(registry, aired).rows.value
  expect confirmed.value.count(row => row.verdict is :accepted(_)) == accepted
}
