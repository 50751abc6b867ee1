// Decides which rows of a report are accepted, and why each of the others is rejected.
import server/store
import ./grant_keys { GrantKey, contract_of, title_of }
import ./old_versions { UsageV3, key_to_v4, retitled }
import ./registry { Filed, Grants, Registry, is_filed_by_title, is_in_key_order }
import ./report_file { Flaw, Reading, Row }
import ./rights { Airing, Grant, licenses }

// The first thing, in this order, that none of the broadcaster's own or open grants has.
pub table Gap          | words: Str {
  unknown_title        | "there is no grant for this title"
  unlicensed_territory | "no grant for this title covers this territory"
  unlicensed_medium    | "no grant for this title covers this medium in this territory"
  outside_window       | "no grant for this title, territory and medium covers this air date"
}

pub data Usage { airing: Airing, grant: GrantKey }

// old_versions.stet has the versions before this.
pub Usage is store.Row {
  version = 4
  fn upgrade(take old: UsageV3) -> Usage {
    Usage { airing: old.airing, grant: retitled(old.grant, key_to_v4) }
  }
}

// A rejection can't be made without its reason.
pub type Rejection = unlicensed(Airing, Gap) | flawed(flaw: Flaw, text: Text)

pub type Verdict = accepted(Usage) | rejected(Rejection)
pub data JudgedRow { line: Int, verdict: Verdict }

// Whether a gap's words are true of one grant.
spec fn lacks(grant: Grant, gap: Gap, airing: Airing) -> Bool {
  has_title = grant.title.key == airing.title.key
  has_territory = grant.territories.keys.has(airing.territory.key)
  has_medium = grant.media.keys.has(airing.medium.key)
  match gap {
    :unknown_title => not has_title
    :unlicensed_territory => not (has_title and has_territory)
    :unlicensed_medium => not (has_title and has_territory and has_medium)
    :outside_window => not licenses(grant, airing)
  }
}

// Whether one grant has all that comes before a gap.
spec fn reaches(grant: Grant, gap: Gap, airing: Airing) -> Bool {
  match gap {
    :unknown_title => true
    :unlicensed_territory => not lacks(grant, :unknown_title, airing)
    :unlicensed_medium => not lacks(grant, :unlicensed_territory, airing)
    :outside_window => not lacks(grant, :unlicensed_medium, airing)
  }
}

// Whether the grant at `key` is in an open contract, or in one of the broadcaster's own.
pub spec fn may_use(registry: Registry, broadcaster: Str, key: GrantKey) -> Bool {
  licensee = registry.last_named(contract_of(key))
  licensee is none or licensee == broadcaster
}

// The broadcaster's own grants come before the open ones. After that, the keys of one title's
// grants are in the order of their contracts' ids, and then of their lines.
spec fn is_no_later(a: GrantKey, b: GrantKey, registry: Registry, broadcaster: Str) -> Bool {
  is_own = registry.last_named(contract_of(a)) == broadcaster
  if is_own == (registry.last_named(contract_of(b)) == broadcaster) { a <= b } else { is_own }
}

// `outside_window` is true of any rejected airing, so a true reason may not be the right one.
spec fn is_first_gap(gap: Gap, registry: Registry, broadcaster: Str, airing: Airing) -> Bool {
  gap is :unknown_title or any key: GrantKey {
    registry.grants.row(key) is some(grant)
      and may_use(registry, broadcaster, key)
      and reaches(grant.value, gap, airing)
  }
}

spec fn is_first_to_license(used: Usage, registry: Registry, broadcaster: Str) -> Bool {
  every key: GrantKey {
    if registry.grants.row(key) is some(grant)
        and may_use(registry, broadcaster, key)
        and licenses(grant.value, used.airing) {
      is_no_later(used.grant, key, registry, broadcaster)
    }
  }
}

// Of the grants that the broadcaster may use, an airing is accepted under the first that licenses
// it. Otherwise none of them does, and the reason that's given is the first that's true of them.
spec fn is_fair(verdict: Verdict, registry: Registry, broadcaster: Str, airing: Airing) -> Bool {
  match verdict {
    :accepted(used) => used.airing == airing
      and is_licensed(used, registry.grants)
      and may_use(registry, broadcaster, used.grant)
      and is_first_to_license(used, registry, broadcaster)
    :rejected(:unlicensed(rejected, gap)) => rejected == airing
      and is_first_gap(gap, registry, broadcaster, airing)
      and every key: GrantKey {
        if registry.grants.row(key) is some(grant) and may_use(registry, broadcaster, key) {
          not licenses(grant.value, airing) and lacks(grant.value, gap, airing)
        }
      }
    :rejected(:flawed(_, _)) => false
  }
}

pub spec fn is_licensed(used: Usage, grants: Grants) -> Bool {
  grants.row(used.grant) is some(grant) and licenses(grant.value, used.airing)
}

// Two registries that differ only in other broadcasters' contracts give an airing the same verdict.
pub proof fn rivals_make_no_difference(
  a: Registry,
  b: Registry,
  broadcaster: Str,
  airing: Airing,
  in_a: Verdict,
  in_b: Verdict,
) {
  require is_fair(in_a, a, broadcaster, airing) and is_fair(in_b, b, broadcaster, airing)
  require is_kept_in(a, b, broadcaster) and is_kept_in(b, a, broadcaster)
  claim in_a == in_b
}

// Whether each grant of `a` that the broadcaster may use is in `b` too, with the same licensee.
spec fn is_kept_in(a: Registry, b: Registry, broadcaster: Str) -> Bool {
  every key: GrantKey {
    if a.grants.row(key) is not none and may_use(a, broadcaster, key) {
      identical(a.grants.row(key), b.grants.row(key))
        and a.last_named(contract_of(key)) == b.last_named(contract_of(key))
    }
  }
}

// Whether a verdict is about this reading. It says nothing of whether the verdict is right.
spec fn is_about(verdict: Verdict, reading: Reading) -> Bool {
  match reading {
    :airing(airing) => verdict.airing() == airing
    :flawed(flaw, text) => verdict == :rejected(:flawed(flaw, text))
  }
}

// Returns none for a row that couldn't be read.
fn Verdict.airing(self) -> read Airing? {
  match self {
    :accepted(used) => used.airing
    :rejected(:unlicensed(airing, _)) => airing
    :rejected(:flawed(_, _)) => none
  }
}

// Whether `grants` are just those of a title that the broadcaster may use, in their order.
spec fn are_usable(grants: [Filed], registry: Registry, broadcaster: Str, title: Str) -> Bool {
  are_all_usable = every filed in grants {
    registry.has_filed(filed)
      and title_of(filed.key) == title
      and may_use(registry, broadcaster, filed.key)
  }

  has_each = every key: GrantKey {
    if registry.grants.row(key) is not none
        and title_of(key) == title
        and may_use(registry, broadcaster, key) {
      any filed in grants { filed.key == key }
    }
  }

  are_in_order = every j in 0..grants.size {
    every i in 0..j {
      is_no_later(grants[i].key, grants[j].key, registry, broadcaster)
    }
  }

  are_all_usable and has_each and are_in_order
}

// This is `is_fair` for a list of grants, whichever registry they came from.
spec fn follows_from(verdict: Verdict, grants: [Filed]) -> Bool {
  match verdict {
    :accepted(used) => any i in 0..grants.size {
      grants[i].key == used.grant
        and licenses(grants[i].grant.value, used.airing)
        and every j in 0..i { not licenses(grants[j].grant.value, used.airing) }
    }
    :rejected(:unlicensed(airing, gap)) => if every filed in grants {
      filed.grant.title.key == airing.title.key
    } {
      (gap is :unknown_title or any filed in grants { reaches(filed.grant.value, gap, airing) })
        and every filed in grants {
          not licenses(filed.grant.value, airing) and lacks(filed.grant.value, gap, airing)
        }
    }
    :rejected(:flawed(_, _)) => false
  }
}

proof fn usable_grants_are_enough(
  verdict: Verdict,
  grants: [Filed],
  registry: Registry,
  broadcaster: Str,
  airing: Airing,
) {
  claim if is_filed_by_title(registry.grants)
      and verdict.airing() == airing
      and are_usable(grants, registry, broadcaster, airing.title.key)
      and follows_from(verdict, grants) {
    is_fair(verdict, registry, broadcaster, airing)
  }
}

spec fn is_backed_by(verdict: Verdict, usable: Map<Text, List<Filed>>) -> Bool {
  if verdict.airing() is some(airing) {
    usable.get(airing.title.key) is some(grants) and follows_from(verdict, grants)
  }
}

// A report's verdicts, and the grants that they were reached by, under the key of each row's title.
pub type Draft { pub readonly rows: Frozen<List<JudgedRow>>, usable: Map<Text, List<Filed>> }
  claim every row in @rows.value { is_backed_by(row.verdict, @usable) }

pub fn judge(registry: Registry, broadcaster: Str, rows: [Row]) -> Draft {
  claim result.rows.value.size == rows.size
  claim every i in 0..rows.size {
    judged = result.rows.value[i]
    judged.line == rows[i].line and is_about(judged.verdict, rows[i].reading)
  }

  var usable = Map<Text, List<Filed>>(), judged = List<JudgedRow>()
  for row in rows {
    verdict = match row.reading {
      :flawed(flaw, text) => Verdict.rejected(:flawed(flaw, text))
      :airing(airing) => {
        title = airing.title.key
        grants = usable.get_or_insert_by(title, () => usable_grants(registry, broadcaster, title))
        judge_airing(grants, airing)
      }
    }

    judged.push(JudgedRow { line: row.line, verdict })
  }

  Draft { rows: Frozen.of(judged), usable }
}

// Returns the verdicts by the grants and licensees that they'll be stored beside. A row is judged
// again only if a contract or a naming has since changed the grants that its title may use.
pub fn Draft.confirm(self, registry: Registry, broadcaster: Str) -> Frozen<List<JudgedRow>> {
  claim result.value.size == @rows.value.size
  claim every i in 0..@rows.value.size {
    (was, now) = (@rows.value[i], result.value[i])
    now.line == was.line
      and if was.verdict.airing() is some(airing) {
        if is_filed_by_title(registry.grants) {
          is_fair(now.verdict, registry, broadcaster, airing)
        }
      } else {
        now.verdict == was.verdict
      }
  }

  claim every row in result.value {
    if row.verdict is :accepted(used) {
      is_licensed(used, registry.grants) and may_use(registry, broadcaster, used.grant)
    }
  }

  var changed = Map<Text, List<Filed>>()
  for title, was in @usable {
    invariant every key, grants in changed { are_usable(grants, registry, broadcaster, key) }
    invariant every key, grants in @usable {
      if not _rest.has(key) and not changed.has(key) {
        are_usable(grants, registry, broadcaster, key)
      }
    }

    now = usable_grants(registry, broadcaster, title)
    if now != was { changed[title] = now }
  }

  prove every row in @rows.value {
    if is_filed_by_title(registry.grants)
        and row.verdict.airing() is some(airing)
        and not changed.has(airing.title.key) {
      is_fair(row.verdict, registry, broadcaster, airing)
    }
  } by {
    if row.verdict.airing() is some(aired) and @usable.get(aired.title.key) is some(grants) {
      usable_grants_are_enough(row.verdict, grants, registry, broadcaster, aired)
    }
  }

  if changed.is_empty() { return @rows }
  Frozen.of(@rows.value.map(row => {
    airing = row.verdict.airing() else return row
    grants = changed.get(airing.title.key) else return row
    verdict = judge_airing(grants, airing)
    proof usable_grants_are_enough(verdict, grants, registry, broadcaster, airing)
    JudgedRow { line: row.line, verdict }
  }))
}

// Returns the grants of a title that a broadcaster may use, in the order that they're tried.
fn usable_grants(registry: Registry, broadcaster: Str, title: Str) -> List<Filed> {
  claim are_usable(result, registry, broadcaster, title)

  all = registry.grants_of(title)
  own = all.filter(filed => registry.standing(contract_of(filed.key), broadcaster) is :own)
  open = all.filter(filed => registry.standing(contract_of(filed.key), broadcaster) is :open)
  prove is_in_key_order(own) and is_in_key_order(open)
  own + open
}

fn judge_airing(grants: [Filed], airing: Airing) -> Verdict {
  claim result.airing() == airing and follows_from(result, grants)

  var gap = Gap.unknown_title
  for filed in grants {
    if filed.grant.covers(airing) { return :accepted(Usage { airing, grant: filed.key }) }
    gap = narrower(gap, gap_in(filed.grant.value, airing))
  }

  :rejected(:unlicensed(airing, gap))
}

// Returns what's missing from a grant for the airing's title, which doesn't cover it.
fn gap_in(grant: Grant, airing: Airing) -> Gap {
  if not grant.territories.has(airing.territory) { return :unlicensed_territory }
  if not grant.media.has(airing.medium) { return :unlicensed_medium }
  :outside_window
}

fn narrower(a: Gap, b: Gap) -> Gap {
  if Int(a) < Int(b) { b } else { a }
}
