// What earlier builds stored, and how it's brought up to date. Only the keys of names have changed.
//
// A name's key is stored in four places: `Name`, `Names`, the keys of the grants' table and each
// `Usage`. They have to go on matching, so all four take each step by the same function, and share
// its version. A change to `names.key_of` needs a new step here, and a new version of all four.
import unicode
import server/store
import ./grant_keys { GrantKey, contract_of, line_of, title_of }
import ./names { key_of, merge_look_alikes, visible }
import ./rights { Airing }

// Each step takes a name's key from the version before. Stored data rests on what they return, so
// that must never change.

// Version 1 kept control characters. Version 2 drops them, and still has a space between words.
pub fn key_to_v2(key: Str) -> Text { unicode.name_key(unicode.words(visible(key)).join(" ")) }

// Version 3 merges the look-alike quotes, dashes and letters.
pub fn key_to_v3(key: Str) -> Text { merge_look_alikes(key) }

// Version 4, which is today's, drops the spaces.
pub fn key_to_v4(key: Str) -> Text { key_of(key) }

// The keys of the grants' table.

pub fn grant_to_v2(old: GrantKey) -> GrantKey? { retitled(old, key_to_v2) }
pub fn grant_to_v3(old: GrantKey) -> GrantKey? { retitled(old, key_to_v3) }
pub fn grant_to_v4(old: GrantKey) -> GrantKey? { retitled(old, key_to_v4) }

pub fn retitled(old: GrantKey, step: fn(Str) -> Text) -> GrantKey {
  (step(title_of(old)), contract_of(old), line_of(old))
}

// The rows, from the oldest. The step to version 4 is beside each of today's types.

pub data NameV1 { text: Text, key: Text }
pub data NamesV1 { text_by_key: Map<Text, Text> }
pub data UsageV1 { airing: Airing, grant: GrantKey }
pub NameV1 is store.Row
pub NamesV1 is store.Row
pub UsageV1 is store.Row

pub data NameV2 { text: Text, key: Text }
pub data NamesV2 { text_by_key: Map<Text, Text> = Map() }
pub data UsageV2 { airing: Airing, grant: GrantKey }

pub NameV2 is store.Row {
  version = 2
  fn upgrade(take old: NameV1) -> NameV2 { NameV2 { text: old.text, key: key_to_v2(old.key) } }
}

pub NamesV2 is store.Row {
  version = 2
  fn upgrade(take old: NamesV1) -> NamesV2 {
    var text_by_key = Map<Text, Text>()
    for key, text in old.text_by_key { _ = text_by_key.get_or_insert(key_to_v2(key), text) }
    NamesV2 { text_by_key }
  }
}

pub UsageV2 is store.Row {
  version = 2
  fn upgrade(take old: UsageV1) -> UsageV2 {
    UsageV2 { airing: old.airing, grant: retitled(old.grant, key_to_v2) }
  }
}

pub data NameV3 { text: Text, key: Text }
pub data NamesV3 { texts: List<Text>, keys: Set<Text> }
pub data UsageV3 { airing: Airing, grant: GrantKey }

pub NameV3 is store.Row {
  version = 3
  fn upgrade(take old: NameV2) -> NameV3 { NameV3 { text: old.text, key: key_to_v3(old.key) } }
}

pub NamesV3 is store.Row {
  version = 3

  // Version 2 took "IT；DE" for one name. That now stands for IT and DE, and still for itself,
  // since airings may have been accepted under it. What a grant shows doesn't change.
  fn upgrade(take old: NamesV2) -> NamesV3 {
    var keys = Set<Text>()
    for key, text in old.text_by_key {
      keys.add(key_to_v3(key))
      for part in unicode.split_where(text, character => character is '；' | '，') {
        part_key = key_to_v3(key_to_v2(part))
        if not part_key.is_empty() { keys.add(part_key) }
      }
    }

    NamesV3 { texts: old.text_by_key.values(), keys }
  }
}

pub UsageV3 is store.Row {
  version = 3
  fn upgrade(take old: UsageV2) -> UsageV3 {
    UsageV3 { airing: old.airing, grant: retitled(old.grant, key_to_v3) }
  }
}
