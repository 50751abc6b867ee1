// The names of titles, territories and media. Managers and broadcasters type them separately, so
// they're compared by a key that leaves out the differences that a reader wouldn't notice.
import unicode
import server/store

// A title's key is part of a table's key, which may take 8,192 bytes. Normalizing can make a name
// three times as long.
pub const max_name_bytes = 1_000

// `text` is the name as it was written. Compare names only by `key`.
pub type Name { pub readonly text: Text, pub readonly key: Text }
pub Name is Equal

pub type BadName = blank | too_long

pub fn Name.read(written: Str) -> Name {
  text = unicode.trim(written)
  if text.size > max_name_bytes { fail BadName.too_long }
  key = key_of(text)
  if key.is_empty() { fail BadName.blank }
  Name { text, key }
}

// The spaces go first, since one could keep a letter from joining up with its accent.
pub fn key_of(written: Str) -> Text { merge_look_alikes(folded(unicode.words(written).join(""))) }

// Ignores case, invisible characters, how an accent was typed and how wide a space is.
pub fn folded(written: Str) -> Text {
  var visible = ""
  for character in written.chars {
    if not is_invisible(character) { visible.push_char(character) }
  }

  unicode.name_key(unicode.words(visible).join(" "))
}

fn is_invisible(character: Char) -> Bool {
  unicode.is_default_ignorable(character)
    or (unicode.category(character) is :control and not character.is_space())
}

// Takes a name that's been folded, and spells it with plain punctuation and letters.
pub fn merge_look_alikes(name: Str) -> Text {
  if name.is_ascii() and not name.has('`') { return name }

  // An İ is folded to an i and a dot above, which may come after the letter's other accents.
  var plain = "", is_on_i = false
  for character in unicode.nfd(name).chars {
    if is_on_i and character == '\u{307}' { continue }
    match narrow(character) {
      '\u{2018}'..='\u{201b}' | '\u{2bc}' | '\u{2032}' | '\u{b4}' | '`' => plain.push('\'')
      '\u{201c}'..='\u{201f}' | '\u{2033}' => plain.push('"')
      '\u{2010}'..='\u{2015}' | '\u{2212}' => plain.push('-')
      '…' => plain.add("...")
      'ı' => plain.push('i')
      other => plain.push_char(other)
    }

    is_on_i = plain.ends_with("i") or (is_on_i and is_accent(character))
  }

  unicode.nfc(plain)
}

// The full-width forms are in the same order as ASCII.
fn narrow(character: Char) -> Char {
  code = Int(character)
  if 0xff01 <= code <= 0xff5e { Char(u8(code - 0xfee0)) } else { character }
}

fn is_accent(character: Char) -> Bool {
  unicode.category(character) is :nonspacing_mark | :spacing_mark
}

// A set of names. `texts` has the first spelling of each, and is only for showing.
pub type Names { pub readonly texts: List<Text>, pub readonly keys: Set<Text> }
pub Names is Equal

pub fn Names.of(names: [Name]) -> Names {
  var texts = List<Text>(), keys = Set<Text>()
  for name in names {
    if keys.has(name.key) { continue }
    texts.push(name.text)
    keys.add(name.key)
  }

  Names { texts, keys }
}

pub fn Names.has(self, name: Name) -> Bool { @keys.has(name.key) }

pub fn Names.overlaps(self, other: Names) -> Bool {
  claim result == any key in @keys { other.keys.has(key) }

  @keys.any(key => other.keys.has(key))
}

// Keys are stored, so a change to `key_of` needs a new version of these two, of `Usage` and of the
// grants' keys. In version 3, a key had a space between its words. In version 2, it was only
// folded. In version 1, it kept its control characters.
pub Name is store.Row {
  version = 4
  fn upgrade(take old: NameV3) -> Name { Name { text: old.text, key: key_of(old.key) } }
}

pub Names is store.Row {
  version = 4
  fn upgrade(take old: NamesV3) -> Names {
    Names { texts: old.texts, keys: Set.of(old.keys.map(key => key_of(key))) }
  }
}

data NameV3 { text: Text, key: Text }
data NamesV3 { texts: List<Text>, keys: Set<Text> }

pub NameV3 is store.Row {
  version = 3
  fn upgrade(take old: NameV2) -> NameV3 {
    NameV3 { text: old.text, key: merge_look_alikes(old.key) }
  }
}

pub NamesV3 is store.Row {
  version = 3

  // Version 2 took "IT；DE" for one name. That now stands for IT and DE, and still for itself,
  // since airings may have been accepted under it. What a grant shows doesn't change.
  fn upgrade(take old: NamesV2) -> NamesV3 {
    var keys = Set<Text>()
    for key, text in old.text_by_key {
      keys.add(merge_look_alikes(key))
      for part in unicode.split_where(text, character => character is '；' | '，') {
        part_key = merge_look_alikes(folded(part))
        if not part_key.is_empty() { keys.add(part_key) }
      }
    }

    NamesV3 { texts: old.text_by_key.values(), keys }
  }
}

data NameV2 { text: Text, key: Text }
data NamesV2 { text_by_key: Map<Text, Text> = Map() }

pub NameV2 is store.Row {
  version = 2
  fn upgrade(take old: NameV1) -> NameV2 { NameV2 { text: old.text, key: folded(old.key) } }
}

pub NamesV2 is store.Row {
  version = 2
  fn upgrade(take old: NamesV1) -> NamesV2 {
    var text_by_key = Map<Text, Text>()
    for key, text in old.text_by_key { _ = text_by_key.get_or_insert(folded(key), text) }
    NamesV2 { text_by_key }
  }
}

data NameV1 { text: Text, key: Text }
data NamesV1 { text_by_key: Map<Text, Text> }
pub NameV1 is store.Row
pub NamesV1 is store.Row
