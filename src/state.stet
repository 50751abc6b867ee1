// The stored data, and the rules that every change to it has to follow.
import server/saved_state { Tx }
import server/store
import ./grant_keys { GrantKey, contract_of, title_of }
import ./names
import ./registry { Grants, Registry, find_collision, is_sound }
import ./report_log { ReportLog, RowKey }
import ./rights { Airing, licenses }
import ./usage { is_licensed }

pub type BroadcasterName = Text
  where not it.is_blank() and it.size <= 200, "must have 1 to 200 bytes"

pub data Broadcaster { name: BroadcasterName }

pub data BroadcasterIndexes { name: store.Index<Text> }

pub BroadcasterIndexes is store.Indexes<Text, Broadcaster> {
  // The key isn't unique, since an earlier build may have stored several under one name.
  fn add_keys(edit self, _id: Text, broadcaster: Broadcaster) {
    @name.add(names.key_of(broadcaster.name))
  }
}

pub type State {
  pub broadcasters: store.Table<Text, Broadcaster, store.InMemory, BroadcasterIndexes> =
    store.Table(),
  pub registry: Registry = Registry(),
  pub log: ReportLog = ReportLog(),
}

pub State is store.Tables

// Returns the id of a broadcaster, other than `except`, whose name matches `name` as titles do.
pub fn State.find_namesake(self, name: Str, except: Str? = none) -> Text? {
  claim if result is some(id) {
    except != id
      and @broadcasters.row(id) is some(found)
      and names.key_of(found.name) == names.key_of(name)
  }

  claim if result is none {
    every id: Text {
      if except != id and @broadcasters.row(id) is some(other) {
        names.key_of(other.name) != names.key_of(name)
      }
    }
  }

  for row in @broadcasters.all_with_key(it => it.name, names.key_of(name)) {
    if except != row.key() { return row.key() }
  }

  none
}

pub const database = saved_state.Database<State>.new()

pub State is saved_state.Stored {
  keeps_members = true
  keeps_files = true

  fn rules(before: State, after: State, edit tx: Tx) {
    // A new table won't compile until it's listed here.
    State { broadcasters, registry, log } = after
    Registry { contracts, grants, namings } = registry
    ReportLog { reports, usage, rejections, last_airings } = log

    // The other rules look only at new rows and moved ends, so they rest on these two.
    is_only_added_to = broadcasters.all_old_rows(before.broadcasters, _ => false)
      and contracts.all_old_rows(before.registry.contracts, _ => false)
      and namings.all_old_rows(before.registry.namings, _ => false)
      and reports.all_old_rows(before.log.reports, _ => false)
      and usage.all_old_rows(before.log.usage, _ => false)
      and rejections.all_old_rows(before.log.rejections, _ => false)
    kept_only_added_to =
      tx.keeps_rule("what's stored is never changed or removed", is_only_added_to)
    proved require kept_only_added_to

    has_own_name = broadcasters.all_changes(before.broadcasters, (id, _, new) => {
      new is some(added) and after.find_namesake(added.name, except: id) is none
    })

    kept_has_own_name = tx.keeps_rule("no broadcaster is added under another's name", has_own_name)
    proved require kept_has_own_name

    only_end_moves = grants.all_changes(before.registry.grants, (_, was, new) => {
      earlier = was else return true
      new is some(grant) and grant.is_one_move_from(earlier.value)
    })

    kept_only_end_moves =
      tx.keeps_rule("a grant changes only by a move of its end, which is recorded", only_end_moves)
    proved require kept_only_end_moves

    has_contract = grants.all_changes(before.registry.grants, (key, was, _) => {
      was is not none or contracts.has(contract_of(key))
    })

    kept_has_contract = tx.keeps_rule("a grant has its signed contract", has_contract)
    proved require kept_has_contract

    // A naming in any other place wouldn't be the latest, and could leave its contract open again.
    extends_history = namings.all_changes(before.registry.namings, ((id, place), _, new) => {
      new is some(naming)
        and broadcasters.has(naming.licensee)
        and contracts.has(id)
        and before.registry.namings.count_under(id) < place <= namings.count_under(id)
    })

    kept_extends_history =
      tx.keeps_rule("a naming adds a stored broadcaster to a contract's history", extends_history)
    proved require kept_extends_history

    no_collision = grants.all_changes(before.registry.grants, (key, was, new) => {
      grant = new else return false
      if was is some(earlier) {
        added = grant.added_since(earlier.window.end) else return true
        return find_collision(grants, key, added) is none
      }

      title_of(key) == grant.title.key and find_collision(grants, key, grant.value) is none
    })

    tx.guard_rule("exclusive rights are never shared", no_collision)

    is_covered = usage.all_changes(before.log.usage, (_, _, new) => {
      new is some(used) and grants.get(used.grant) is some(grant) and grant.covers(used.airing)
    })
      and grants.all_changes(before.registry.grants, (key, was, new) => {
        was is none or (new is some(grant) and log.airing_left_out(key, grant.window.end) is none)
      })

    kept_is_covered = tx.keeps_rule("a stored grant covers all accepted usage", is_covered)
    proved require kept_is_covered

    // That no accepted row is later is proved below. Checking it too would slow every report.
    is_real_airing = last_airings.all_changes(before.log.last_airings, (grant, was, new) => {
      last = new else return false
      log.bears_out(grant, last) and (was?.date else last.date) <= last.date
    })

    tx.guard_rule("each grant's last accepted airing is noted", is_real_airing)

    // A later naming doesn't break this, since earlier verdicts stand.
    is_entitled = usage.all_changes(before.log.usage, ((id, _), _, new) => {
      used = new else return false
      licensee = registry.licensee_of(contract_of(used.grant)) else return true
      log.is_from(id, licensee)
    })

    kept_is_entitled =
      tx.keeps_rule("no row is accepted under another broadcaster's contract", is_entitled)
    proved require kept_is_entitled

    has_its_rows = rows_add_up(before.log, log)
    tx.guard_rule("a report is stored with all of its rows", has_its_rows)

    // A unique index keeps a report from being replaced twice.
    replaces_own = reports.all_changes(before.log.reports, (_, _, new) => {
      earlier = new?.delivery.replaces else return true
      new is some(report) and before.log.is_from(earlier, report.delivery.broadcaster)
    })

    kept_replaces_own = tx.keeps_rule("a broadcaster replaces only its own reports", replaces_own)
    proved require kept_replaces_own

    // A replaced report is never listed again, so only a new one can break this.
    counts_once = reports.all_changes(before.log.reports, (id, _, new) => {
      new is some(report)
        and (report.accepted == 0 or log.find_listed(report.delivery, except: id) is none)
    })

    kept_counts_once = tx.keeps_rule("a file counts in only one listed report", counts_once)
    proved require kept_counts_once

    // Like each `proved require` above, these are proved of every route, including any that's added
    // later. The proofs below show that a new store starts out this way.
    if not tx.skips_proof {
      proved require if before.has_distinct_names() { after.has_distinct_names() }
      proved require if is_sound(before.registry.grants) { is_sound(grants) }
      proved require if before.log.notes_last_airings() { log.notes_last_airings() }
      proved require if before.has_only_licensed_usage() and before.log.notes_last_airings() {
        after.has_only_licensed_usage()
      }

      proved require if before.log.adds_up() { log.adds_up() }
      proved require if before.log.adds_up() { has_its_rows }
      proved require if before.log.replaces_once() { log.replaces_once() }
      proved require if before.log.counts_files_once() { log.counts_files_once() }
    }
  }
}

// Whether no two broadcasters' names match, as titles do.
spec fn State.has_distinct_names(self) -> Bool {
  every a: Text {
    every b: Text {
      if a != b and @broadcasters.row(a) is some(first) and @broadcasters.row(b) is some(second) {
        if names.key_of(first.name) returns one and names.key_of(second.name) returns other {
          one != other
        }
      }
    }
  }
}

spec fn State.has_only_licensed_usage(self) -> Bool {
  every key: RowKey {
    if @log.usage.row(key) is some(used) { is_licensed(used, @registry.grants) }
  }
}

pub proof fn a_new_store_has_distinct_names() { claim State {}.has_distinct_names() }

pub proof fn a_new_store_is_sound() { claim is_sound(State {}.registry.grants) }

pub proof fn a_new_store_has_only_licensed_usage() { claim State {}.has_only_licensed_usage() }

pub proof fn a_new_store_notes_last_airings() { claim State {}.log.notes_last_airings() }

pub proof fn a_new_store_adds_up() { claim State {}.log.adds_up() }

pub proof fn a_new_store_replaces_once() { claim State {}.log.replaces_once() }

pub proof fn a_new_store_counts_files_once() { claim State {}.log.counts_files_once() }

// In such a store, an airing that an exclusive grant licenses is licensed by no other.
pub proof fn an_exclusive_grant_stands_alone(
  grants: Grants,
  a: GrantKey,
  b: GrantKey,
  airing: Airing,
) {
  require is_sound(grants)
  claim if grants.row(a) is some(exclusive)
      and exclusive.is_exclusive
      and licenses(exclusive.value, airing)
      and grants.row(b) is some(other)
      and licenses(other.value, airing) {
    a == b
  }
}

// Whether rows were added only with their report, and each new report has as many as it says.
inline fn rows_add_up(before: ReportLog, after: ReportLog) -> Bool {
  counts_match = after.reports.all_changes(before.reports, (id, _, new) => {
    new is some(report)
      and after.usage.count_under(id) == report.accepted
      and after.rejections.count_under(id) == report.rejected
  })

  rows_added =
    after.usage.size() - before.usage.size() + after.rejections.size() - before.rejections.size()
  counts_match and after.reports.total_change(before.reports, it => it.rows_read) == rows_added
}
