// The stored data, and the rules that every change to it has to follow.
import server/saved_state { Tx }
import server/store

pub type BroadcasterName = Text
  where not it.is_blank() and it.size <= 200, "must have 1 to 200 bytes"

pub data Broadcaster { name: BroadcasterName }

pub type State { pub broadcasters: store.Table<Text, Broadcaster> = store.Table() }
pub State is store.Tables

pub const database = saved_state.Database<State>.new()

pub State is saved_state.Stored {
  keeps_members = true

  fn rules(before: State, after: State, edit tx: Tx) {
    // A new table won't compile until it's listed here.
    State { broadcasters } = after

    is_only_added_to = broadcasters.all_old_rows(before.broadcasters, _ => false)
    tx.guard_rule("what's stored is never changed or removed", is_only_added_to)
  }
}
