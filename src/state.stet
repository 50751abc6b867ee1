// The stored data, and the rules that every change to it has to follow.
import server/saved_state { Tx }
import server/store
import ./registry { Registry, find_collision }

pub type BroadcasterName = Text
  where not it.is_blank() and it.size <= 200, "must have 1 to 200 bytes"

pub data Broadcaster { name: BroadcasterName }

pub type State {
  pub broadcasters: store.Table<Text, Broadcaster> = store.Table(),
  pub registry: Registry = Registry(),
}

pub State is store.Tables

pub const database = saved_state.Database<State>.new()

pub State is saved_state.Stored {
  keeps_members = true
  keeps_files = true

  fn rules(before: State, after: State, edit tx: Tx) {
    // A new table won't compile until it's listed here.
    State { broadcasters, registry } = after
    Registry { contracts, grants } = registry

    is_only_added_to = broadcasters.all_old_rows(before.broadcasters, _ => false)
      and contracts.all_old_rows(before.registry.contracts, _ => false)
      and grants.all_old_rows(before.registry.grants, _ => false)
    tx.guard_rule("what's stored is never changed or removed", is_only_added_to)

    has_contract = grants.all_changes(before.registry.grants, (key, _, _) => contracts.has(key.1))
    tx.guard_rule("a grant has its signed contract", has_contract)

    no_collision = grants.all_changes(before.registry.grants, (key, _, new) => {
      new is some(grant)
        and key.0 == grant.title.key
        and find_collision(grants, key, grant.value) is none
    })

    tx.guard_rule("exclusive rights are never shared", no_collision)
  }
}
