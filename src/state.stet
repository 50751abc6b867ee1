// The stored data. Every change to it has to follow the rules in state_rules.stet.
part state_rules

import server/saved_state { Tx }
import server/store
import ./grant_keys { GrantKey, contract_of, title_of }
import ./names
import ./registry { Grants, Registry, find_collision, is_sound }
import ./report_log { ReportLog, RowKey }
import ./rights { Airing, licenses }
import ./usage { is_licensed }

pub type BroadcasterName = Text
  where not it.is_blank() and it.size <= 200, "must have 1 to 200 bytes"

pub data Broadcaster { name: BroadcasterName }

pub data BroadcasterIndexes { name: store.Index<Text> }

pub BroadcasterIndexes is store.Indexes<Text, Broadcaster> {
  // The key isn't unique, since an earlier build may have stored several under one name.
  fn add_keys(edit self, _id: Text, broadcaster: Broadcaster) {
    @name.add(names.key_of(broadcaster.name))
  }
}

pub type State {
  pub broadcasters: store.Table<Text, Broadcaster, store.InMemory, BroadcasterIndexes> =
    store.Table(),
  pub registry: Registry = Registry(),
  pub log: ReportLog = ReportLog(),
}

pub State is store.Tables

// Returns the id of a broadcaster, other than `except`, whose name matches `name` as titles do.
pub fn State.find_namesake(self, name: Str, except: Str? = none) -> Text? {
  claim if result is some(id) {
    except != id
      and @broadcasters.row(id) is some(found)
      and names.key_of(found.name) == names.key_of(name)
  }

  claim if result is none {
    every id: Text {
      if except != id and @broadcasters.row(id) is some(other) {
        names.key_of(other.name) != names.key_of(name)
      }
    }
  }

  for row in @broadcasters.all_with_key(it => it.name, names.key_of(name)) {
    if except != row.key() { return row.key() }
  }

  none
}

pub const database = saved_state.Database<State>.new()
