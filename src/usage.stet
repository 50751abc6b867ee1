// Decides which rows of a report are accepted, and why each of the others is rejected.
import ./registry { GrantKey, Grants }
import ./report_file { Flaw, Row }
import ./rights { Airing, Grant }

// The first thing, in this order, that none of the grants has.
pub table Gap          | words: Str {
  unknown_title        | "there is no grant for this title"
  unlicensed_territory | "no grant for this title covers this territory"
  unlicensed_medium    | "no grant for this title covers this medium in this territory"
  outside_window       | "no grant for this title, territory and medium covers this air date"
}

pub data Usage { airing: Airing, grant: GrantKey }

// A rejection can't be made without its reason.
pub type Rejection = unlicensed(Airing, Gap) | flawed(flaw: Flaw, text: Text)

pub type Verdict = accepted(Usage) | rejected(Rejection)
pub data JudgedRow { line: Int, verdict: Verdict }

pub fn judge(grants: Grants, rows: [Row]) -> List<JudgedRow> {
  rows.map(row => JudgedRow { line: row.line, verdict: judge_row(grants, row) })
}

fn judge_row(grants: Grants, row: Row) -> Verdict {
  match row.reading {
    :flawed(flaw, text) => :rejected(:flawed(flaw, text))
    :airing(airing) => judge_airing(grants, airing)
  }
}

fn judge_airing(grants: Grants, airing: Airing) -> Verdict {
  var gap = Gap.unknown_title
  for row in grants.all().under(airing.title.key) {
    grant = row.value()
    if grant.covers(airing) { return :accepted(Usage { airing, grant: row.key() }) }
    gap = narrower(gap, gap_in(grant.value, airing))
  }

  :rejected(:unlicensed(airing, gap))
}

// Returns what's missing from a grant for the airing's title, which doesn't cover it.
fn gap_in(grant: Grant, airing: Airing) -> Gap {
  if not grant.territories.has(airing.territory) { return :unlicensed_territory }
  if not grant.media.has(airing.medium) { return :unlicensed_medium }
  :outside_window
}

fn narrower(a: Gap, b: Gap) -> Gap {
  if Int(a) < Int(b) { b } else { a }
}
