// Decides which rows of a report are accepted, and why each of the others is rejected.
import server/store
import ./names
import ./registry { GrantKey, Grants, is_filed_by_title }
import ./report_file { Flaw, Row }
import ./rights { Airing, Grant, licenses }

// The first thing, in this order, that none of the grants has.
pub table Gap          | words: Str {
  unknown_title        | "there is no grant for this title"
  unlicensed_territory | "no grant for this title covers this territory"
  unlicensed_medium    | "no grant for this title covers this medium in this territory"
  outside_window       | "no grant for this title, territory and medium covers this air date"
}

pub data Usage { airing: Airing, grant: GrantKey }

// `grant` has to follow the grants' keys through their versions.
pub Usage is store.Row {
  version = 3
  fn upgrade(take old: UsageV2) -> Usage {
    (title, contract, line) = old.grant
    Usage { airing: old.airing, grant: (names.merge_look_alikes(title), contract, line) }
  }
}

data UsageV2 { airing: Airing, grant: GrantKey }

pub UsageV2 is store.Row {
  version = 2
  fn upgrade(take old: UsageV1) -> UsageV2 {
    (title, contract, line) = old.grant
    UsageV2 { airing: old.airing, grant: (names.folded(title), contract, line) }
  }
}

data UsageV1 { airing: Airing, grant: GrantKey }
pub UsageV1 is store.Row

// A rejection can't be made without its reason.
pub type Rejection = unlicensed(Airing, Gap) | flawed(flaw: Flaw, text: Text)

pub type Verdict = accepted(Usage) | rejected(Rejection)
pub data JudgedRow { line: Int, verdict: Verdict }

// Whether a gap's words are true of one grant.
spec fn lacks(grant: Grant, gap: Gap, airing: Airing) -> Bool {
  has_title = grant.title.key == airing.title.key
  has_territory = grant.territories.keys.has(airing.territory.key)
  has_medium = grant.media.keys.has(airing.medium.key)
  match gap {
    :unknown_title => not has_title
    :unlicensed_territory => not (has_title and has_territory)
    :unlicensed_medium => not (has_title and has_territory and has_medium)
    :outside_window => not licenses(grant, airing)
  }
}

// Whether one grant has all that comes before a gap.
spec fn reaches(grant: Grant, gap: Gap, airing: Airing) -> Bool {
  match gap {
    :unknown_title => true
    :unlicensed_territory => not lacks(grant, :unknown_title, airing)
    :unlicensed_medium => not lacks(grant, :unlicensed_territory, airing)
    :outside_window => not lacks(grant, :unlicensed_medium, airing)
  }
}

// `outside_window` is true of any rejected airing, so a true reason may not be the right one.
spec fn is_first_gap(gap: Gap, grants: Grants, airing: Airing) -> Bool {
  gap is :unknown_title or any key: GrantKey {
    grants.row(key) is some(grant) and reaches(grant.value, gap, airing)
  }
}

// The keys of one title's grants are in the order of their contracts' ids, and then of their lines.
spec fn is_first_to_license(used: Usage, grants: Grants) -> Bool {
  every key: GrantKey {
    if grants.row(key) is some(grant) and licenses(grant.value, used.airing) { used.grant <= key }
  }
}

// An airing is accepted under the first grant that licenses it. Otherwise no grant does, and the
// reason that's given is the first that's true.
spec fn is_fair(verdict: Verdict, grants: Grants, airing: Airing) -> Bool {
  match verdict {
    :accepted(used) =>
      used.airing == airing and is_licensed(used, grants) and is_first_to_license(used, grants)
    :rejected(:unlicensed(rejected, gap)) => rejected == airing
      and is_first_gap(gap, grants, airing)
      and every key: GrantKey {
        if grants.row(key) is some(grant) {
          not licenses(grant.value, airing) and lacks(grant.value, gap, airing)
        }
      }
    :rejected(:flawed(_, _)) => false
  }
}

pub spec fn is_licensed(used: Usage, grants: Grants) -> Bool {
  grants.row(used.grant) is some(grant) and licenses(grant.value, used.airing)
}

spec fn accepts_only_licensed(rows: [JudgedRow], grants: Grants) -> Bool {
  every row in rows {
    if row.verdict is :accepted(used) { is_licensed(used, grants) }
  }
}

spec fn is_verdict_on(judged: JudgedRow, grants: Grants, row: Row) -> Bool {
  judged.line == row.line and match row.reading {
    :airing(airing) => is_fair(judged.verdict, grants, airing)
    :flawed(flaw, text) => judged.verdict == :rejected(:flawed(flaw, text))
  }
}

pub fn judge(grants: Grants, rows: [Row]) -> List<JudgedRow> {
  claim result.size == rows.size
  claim if is_filed_by_title(grants) {
    every i in 0..rows.size { is_verdict_on(result[i], grants, rows[i]) }
  }

  rows.map(row => JudgedRow { line: row.line, verdict: judge_row(grants, row) })
}

// Brings rows that were judged earlier up to date with the grants that they'll be stored beside. An
// accepted row is judged again if its grant no longer covers it. That can't happen while grants are
// final, but a proof knows nothing of what was read before a change began.
pub fn confirm(grants: Grants, take rows: Frozen<List<JudgedRow>>) -> Frozen<List<JudgedRow>> {
  claim accepts_only_licensed(result.value, grants)
  claim if accepts_only_licensed((old rows).value, grants) { identical(result, old rows) }
  claim result.value.size == (old rows).value.size

  if rows.value.all(row => lapsed_airing(grants, row) is none) { return rows }
  Frozen.of(rows.value.map(row => {
    airing = lapsed_airing(grants, row) else return row
    JudgedRow { line: row.line, verdict: judge_airing(grants, airing) }
  }))
}

// Returns a row's airing if it was accepted under a grant that doesn't cover it now.
fn lapsed_airing(grants: Grants, row: JudgedRow) -> Airing? {
  :accepted(used) = row.verdict else return none
  if grants.get(used.grant) is some(grant) and grant.covers(used.airing) {
    none
  } else {
    used.airing
  }
}

fn judge_row(grants: Grants, row: Row) -> Verdict {
  match row.reading {
    :flawed(flaw, text) => :rejected(:flawed(flaw, text))
    :airing(airing) => judge_airing(grants, airing)
  }
}

fn judge_airing(grants: Grants, airing: Airing) -> Verdict {
  claim if is_filed_by_title(grants) { is_fair(result, grants, airing) }
  claim if result is :accepted(used) { is_licensed(used, grants) }

  var gap = Gap.unknown_title
  for row in grants.all().under(airing.title.key) {
    invariant if is_filed_by_title(grants) { is_first_gap(gap, grants, airing) }
    invariant every key: GrantKey {
      if key.0 == airing.title.key
          and not _rest.rows_left().has(key)
          and grants.row(key) is some(seen) {
        not licenses(seen.value, airing) and lacks(seen.value, gap, airing)
      }
    }

    grant = row.value()
    if grant.covers(airing) { return :accepted(Usage { airing, grant: row.key() }) }
    gap = narrower(gap, gap_in(grant.value, airing))
  }

  :rejected(:unlicensed(airing, gap))
}

// Returns what's missing from a grant for the airing's title, which doesn't cover it.
fn gap_in(grant: Grant, airing: Airing) -> Gap {
  if not grant.territories.has(airing.territory) { return :unlicensed_territory }
  if not grant.media.has(airing.medium) { return :unlicensed_medium }
  :outside_window
}

fn narrower(a: Gap, b: Gap) -> Gap {
  if Int(a) < Int(b) { b } else { a }
}
