import ./registry { Registry }
import ./samples { add_contract, airing, grant }

// Night Train is on French TV in the first half of 2027, and in German cinemas in the second.
fn sample_grants() -> Grants {
  var registry = Registry()
  french = grant(territories: "FR", media: "tv")
  german = grant(territories: "DE", media: "cinema", start: "2027-07-01", end: "2028-01-01")
  _ = add_contract(edit registry, "a", [french, german, grant("Night Train 2", "GB")])
  registry.grants
}

test "accepted usage names the grant that covers it" {
  (aired, line) = each((airing(), 2), (airing("NIGHT TRAIN", "de", "Cinema", "2027-07-01"), 3))
  expect judge_airing(sample_grants(), aired)
    == :accepted(Usage { airing: aired, grant: ("night train", "a", line) })
}

test "one grant has to cover all of an airing, and the reason comes from the closest" {
  (aired, gap) = each(
    (airing(title: "Night"), Gap.unknown_title),
    (airing(territory: "GB"), Gap.unlicensed_territory),
    (airing(medium: "cinema"), Gap.unlicensed_medium),
    (airing(territory: "DE"), Gap.unlicensed_medium),
    (airing(date: "2027-07-01"), Gap.outside_window),
    (airing(territory: "DE", medium: "cinema"), Gap.outside_window),
  )

  expect judge_airing(sample_grants(), aired) == :rejected(:unlicensed(aired, gap))
}

test "every row gets its own verdict, even a repeated one" {
  rows = [
    Row { line: 2, reading: :airing(airing()) },
    Row { line: 4, reading: :flawed(:bad_date, "A,FR,tv,soon") },
    Row { line: 5, reading: :airing(airing()) },
  ]

  accepted = Verdict.accepted(Usage { airing: airing(), grant: ("night train", "a", 2) })
  expect judge(sample_grants(), rows) == [
    JudgedRow { line: 2, verdict: accepted },
    JudgedRow { line: 4, verdict: :rejected(:flawed(:bad_date, "A,FR,tv,soon")) },
    JudgedRow { line: 5, verdict: accepted },
  ]
}

test "a row is judged again only if its own grant doesn't cover it" {
  under = each(("night train", "a", 3), ("night train", "gone", 2))
  late = airing(date: "2027-07-01")
  rejected = JudgedRow { line: 2, verdict: :rejected(:unlicensed(airing(), :unknown_title)) }
  stale: List<JudgedRow> = [
    rejected,
    JudgedRow { line: 3, verdict: :accepted(Usage { airing: airing(), grant: under }) },
    JudgedRow { line: 4, verdict: :accepted(Usage { airing: late, grant: under }) },
  ]

  covered = Usage { airing: airing(), grant: ("night train", "a", 2) }
  expect confirm(sample_grants(), Frozen.of(stale)).value == [
    rejected,
    JudgedRow { line: 3, verdict: :accepted(covered) },
    JudgedRow { line: 4, verdict: :rejected(:unlicensed(late, :outside_window)) },
  ]
}
