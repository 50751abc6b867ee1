// The rules that every change to the State has to follow, whichever route makes it. They're grouped
// by the rule of NOTES.md that they enforce. Its rule 8, on who may do what, is enforced by each
// route's caller type instead.
//
// Every rule is checked on every write, and a change that breaks one saves nothing.
// - `keeps_rule`, with its `proved require`, also has it proved that no route breaks the rule.
// - `guard_rule` only checks. It's for a rule whose proof would need a fact about rows that the
//   change didn't touch. What such a rule protects is proved of the whole store instead, starting
//   from an empty one, by the lines under `not tx.skips_proof`.
part of state

pub State is saved_state.Stored {
  keeps_members = true
  keeps_files = true

  fn rules(before: State, after: State, edit tx: Tx) {
    // The others look only at new rows and moved ends, so they rest on this one.
    keep_what_is_stored(before, after, edit tx)

    keep_usage_licensed(before, after, edit tx)
    keep_rights_unshared(before.registry.grants, after.registry.grants, edit tx)
    keep_every_row(before.log, after.log, edit tx)
    keep_contracts_whole(before.registry, after.registry, edit tx)
    keep_files_counted_once(before.log, after.log, edit tx)
    keep_names_distinct(before, after, edit tx)

    // These never run. Every change is proved to keep each of them true of all the rows, and the
    // proofs at the end show that a new store starts out that way. An earlier build's data may not.
    if not tx.skips_proof {
      proved require if before.log.notes_last_airings() { after.log.notes_last_airings() }
      proved require if before.has_only_licensed_usage() and before.log.notes_last_airings() {
        after.has_only_licensed_usage()
      }

      proved require if is_sound(before.registry.grants) { is_sound(after.registry.grants) }
      proved require if before.log.adds_up() { after.log.adds_up() }
      proved require if before.log.replaces_once() { after.log.replaces_once() }
      proved require if before.log.counts_files_once() { after.log.counts_files_once() }
      proved require if before.has_distinct_names() { after.has_distinct_names() }
    }
  }
}

// Rule 1: only licensed usage is accepted. That licensed usage is never rejected is a claim of
// usage.stet.
fn keep_usage_licensed(before: State, after: State, edit tx: Tx) {
  covered = tx.keeps_rule("a stored grant covers all accepted usage", is_covered(before, after))
  proved require covered

  tx.guard_rule(
    "each grant's last accepted airing is noted",
    notes_real_airings(before.log, after.log),
  )

  entitled = tx.keeps_rule(
    "no row is accepted under another broadcaster's contract",
    is_entitled(before, after),
  )
  proved require entitled
}

fn is_covered(before: State, after: State) -> Bool {
  grants = after.registry.grants
  after.log.usage.all_changes(before.log.usage, (_, _, new) => {
    new is some(used) and grants.get(used.grant) is some(grant) and grant.covers(used.airing)
  })
    and grants.all_changes(before.registry.grants, (key, was, new) => {
      was is none
        or (new is some(grant) and after.log.airing_left_out(key, grant.window.end) is none)
    })
}

// That no accepted row is later is only proved, since checking it too would slow every report.
fn notes_real_airings(before: ReportLog, after: ReportLog) -> Bool {
  after.last_airings.all_changes(before.last_airings, (grant, was, new) => {
    last = new else return false
    after.bears_out(grant, last) and (was?.date else last.date) <= last.date
  })
}

// A later naming doesn't break this, since earlier verdicts stand.
fn is_entitled(before: State, after: State) -> Bool {
  after.log.usage.all_changes(before.log.usage, ((id, _), _, new) => {
    used = new else return false
    licensee = after.registry.licensee_of(contract_of(used.grant)) else return true
    after.log.is_from(id, licensee)
  })
}

// Rule 2: exclusive rights are never shared.
fn keep_rights_unshared(before: Grants, after: Grants, edit tx: Tx) {
  tx.guard_rule("exclusive rights are never shared", adds_no_collision(before, after))
}

fn adds_no_collision(before: Grants, after: Grants) -> Bool {
  after.all_changes(before, (key, was, new) => {
    grant = new else return false
    if was is some(earlier) {
      added = grant.added_since(earlier.window.end) else return true
      return find_collision(after, key, added) is none
    }

    title_of(key) == grant.title.key and find_collision(after, key, grant.value) is none
  })
}

// Rule 3: every row is accounted for. columns.stet has the rule for stray quotes.
fn keep_every_row(before: ReportLog, after: ReportLog, edit tx: Tx) {
  has_its_rows = rows_add_up(before, after)
  tx.guard_rule("a report is stored with all of its rows", has_its_rows)
  if not tx.skips_proof {
    proved require if before.adds_up() { has_its_rows }
  }
}

// Whether rows were added only with their report, and each new report has as many as it says.
fn rows_add_up(before: ReportLog, after: ReportLog) -> Bool {
  counts_match = after.reports.all_changes(before.reports, (id, _, new) => {
    new is some(report)
      and after.usage.count_under(id) == report.accepted
      and after.rejections.count_under(id) == report.rejected
  })

  rows_added =
    after.usage.size() - before.usage.size() + after.rejections.size() - before.rejections.size()
  counts_match and after.reports.total_change(before.reports, it => it.rows_read) == rows_added
}

// Rule 4: a contract is stored whole or not at all. That a refused one leaves no trace in the
// tables is a claim of `Registry.add`.
fn keep_contracts_whole(before: Registry, after: Registry, edit tx: Tx) {
  signed = tx.keeps_rule("a grant has its signed contract", has_contracts(before, after))
  proved require signed
}

fn has_contracts(before: Registry, after: Registry) -> Bool {
  after.grants.all_changes(before.grants, (key, was, _) => {
    was is not none or after.contracts.has(contract_of(key))
  })
}

// Rule 5: what's stored stays as it is, except that an end can be moved and a licensee named.
fn keep_what_is_stored(before: State, after: State, edit tx: Tx) {
  unchanged =
    tx.keeps_rule("what's stored is never changed or removed", is_only_added_to(before, after))
  proved require unchanged

  only_moved = tx.keeps_rule(
    "a grant changes only by a move of its end, which is recorded",
    only_ends_move(before.registry.grants, after.registry.grants),
  )
  proved require only_moved

  named = tx.keeps_rule(
    "a naming adds a stored broadcaster to a contract's history",
    extends_histories(before, after),
  )
  proved require named
}

fn is_only_added_to(before: State, after: State) -> Bool {
  // A new table won't compile until it's listed here. The two that can change have other rules.
  State { broadcasters, registry, log } = after
  Registry { contracts, namings, grants: _ } = registry
  ReportLog { reports, usage, rejections, last_airings: _ } = log

  broadcasters.all_old_rows(before.broadcasters, _ => false)
    and contracts.all_old_rows(before.registry.contracts, _ => false)
    and namings.all_old_rows(before.registry.namings, _ => false)
    and reports.all_old_rows(before.log.reports, _ => false)
    and usage.all_old_rows(before.log.usage, _ => false)
    and rejections.all_old_rows(before.log.rejections, _ => false)
}

fn only_ends_move(before: Grants, after: Grants) -> Bool {
  after.all_changes(before, (_, was, new) => {
    earlier = was else return true
    new is some(grant) and grant.is_one_move_from(earlier.value)
  })
}

// A naming in any other place wouldn't be the latest, and could leave its contract open again.
fn extends_histories(before: State, after: State) -> Bool {
  namings = after.registry.namings
  namings.all_changes(before.registry.namings, ((id, place), _, new) => {
    new is some(naming)
      and after.broadcasters.has(naming.licensee)
      and after.registry.contracts.has(id)
      and before.registry.namings.count_under(id) < place <= namings.count_under(id)
  })
}

// Rule 6: a report's file counts once. A unique index keeps a report from being replaced twice.
fn keep_files_counted_once(before: ReportLog, after: ReportLog, edit tx: Tx) {
  own = tx.keeps_rule("a broadcaster replaces only its own reports", replaces_own(before, after))
  proved require own

  once = tx.keeps_rule("a file counts in only one listed report", counts_once(before, after))
  proved require once
}

fn replaces_own(before: ReportLog, after: ReportLog) -> Bool {
  after.reports.all_changes(before.reports, (_, _, new) => {
    earlier = new?.delivery.replaces else return true
    new is some(report) and before.is_from(earlier, report.delivery.broadcaster)
  })
}

// A replaced report is never listed again, so only a new one can break this.
fn counts_once(before: ReportLog, after: ReportLog) -> Bool {
  after.reports.all_changes(before.reports, (id, _, new) => {
    new is some(report)
      and (report.accepted == 0 or after.find_listed(report.delivery, except: id) is none)
  })
}

// Rule 7: a name is the same however it's typed. `names.key_of` says which names match.
fn keep_names_distinct(before: State, after: State, edit tx: Tx) {
  unique =
    tx.keeps_rule("no broadcaster is added under another's name", has_own_names(before, after))
  proved require unique
}

fn has_own_names(before: State, after: State) -> Bool {
  after.broadcasters.all_changes(before.broadcasters, (id, _, new) => {
    new is some(added) and after.find_namesake(added.name, except: id) is none
  })
}

// Whether no two broadcasters' names match, as titles do.
spec fn State.has_distinct_names(self) -> Bool {
  every a: Text {
    every b: Text {
      if a != b and @broadcasters.row(a) is some(first) and @broadcasters.row(b) is some(second) {
        if names.key_of(first.name) returns one and names.key_of(second.name) returns other {
          one != other
        }
      }
    }
  }
}

spec fn State.has_only_licensed_usage(self) -> Bool {
  every key: RowKey {
    if @log.usage.row(key) is some(used) { is_licensed(used, @registry.grants) }
  }
}

pub proof fn a_new_store_has_distinct_names() { claim State {}.has_distinct_names() }

pub proof fn a_new_store_is_sound() { claim is_sound(State {}.registry.grants) }

pub proof fn a_new_store_has_only_licensed_usage() { claim State {}.has_only_licensed_usage() }

pub proof fn a_new_store_notes_last_airings() { claim State {}.log.notes_last_airings() }

pub proof fn a_new_store_adds_up() { claim State {}.log.adds_up() }

pub proof fn a_new_store_replaces_once() { claim State {}.log.replaces_once() }

pub proof fn a_new_store_counts_files_once() { claim State {}.log.counts_files_once() }

// In such a store, an airing that an exclusive grant licenses is licensed by no other.
pub proof fn an_exclusive_grant_stands_alone(
  grants: Grants,
  a: GrantKey,
  b: GrantKey,
  airing: Airing,
) {
  require is_sound(grants)
  claim if grants.row(a) is some(exclusive)
      and exclusive.is_exclusive
      and licenses(exclusive.value, airing)
      and grants.row(b) is some(other)
      and licenses(other.value, airing) {
    a == b
  }
}
