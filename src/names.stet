// The names of titles, territories and media. Managers and broadcasters type them separately, so
// they're compared by a key that leaves out the differences that a reader wouldn't notice.
import unicode
import server/store
import ./old_versions { NameV3, NamesV3, key_to_v4 }

// A title's key is part of a table's key, which may take 8,192 bytes. Normalizing can make a name
// three times as long.
pub const max_name_bytes = 1_000

// `text` is the name as it was written. Compare names only by `key`.
pub type Name { pub readonly text: Text, pub readonly key: Text }
pub Name is Equal

pub type BadName = blank | too_long

pub fn Name.read(written: Str) -> Name {
  text = unicode.trim(written)
  if text.size > max_name_bytes { fail BadName.too_long }
  key = key_of(text)
  if key.is_empty() { fail BadName.blank }
  Name { text, key }
}

// Ignores spaces, invisible characters, case, how an accent was typed, and look-alikes. The spaces
// go first, since one could keep a letter from joining up with its accent.
//
// Careful: keys are stored, and old_versions.stet upgrades old ones by this function, `visible` and
// `merge_look_alikes`. To change what any of them returns, first give that module a copy of it as
// it is, and then add a version there.
pub fn key_of(written: Str) -> Text {
  merge_look_alikes(unicode.name_key(visible(unicode.words(written).join(""))))
}

// Leaves out the characters that aren't drawn, but keeps spaces. See the warning on `key_of`.
pub fn visible(written: Str) -> Text {
  var kept = ""
  for character in written.chars {
    if not is_invisible(character) { kept.push_char(character) }
  }

  kept
}

fn is_invisible(character: Char) -> Bool {
  unicode.is_default_ignorable(character)
    or (unicode.category(character) is :control and not character.is_space())
}

// Takes what `unicode.name_key` returns, and spells it with plain punctuation and letters. See the
// warning on `key_of`.
pub fn merge_look_alikes(name: Str) -> Text {
  if name.is_ascii() and not name.has('`') { return name }

  // An İ is folded to an i and a dot above, which may come after the letter's other accents.
  var plain = "", is_on_i = false
  for character in unicode.nfd(name).chars {
    if is_on_i and character == '\u{307}' { continue }
    match narrow(character) {
      '\u{2018}'..='\u{201b}' | '\u{2bc}' | '\u{2032}' | '\u{b4}' | '`' => plain.push('\'')
      '\u{201c}'..='\u{201f}' | '\u{2033}' => plain.push('"')
      '\u{2010}'..='\u{2015}' | '\u{2212}' => plain.push('-')
      '…' => plain.add("...")
      'ı' => plain.push('i')
      other => plain.push_char(other)
    }

    is_on_i = plain.ends_with("i") or (is_on_i and is_accent(character))
  }

  unicode.nfc(plain)
}

// The full-width forms are in the same order as ASCII.
fn narrow(character: Char) -> Char {
  code = Int(character)
  if 0xff01 <= code <= 0xff5e { Char(u8(code - 0xfee0)) } else { character }
}

fn is_accent(character: Char) -> Bool {
  unicode.category(character) is :nonspacing_mark | :spacing_mark
}

// A set of names. `texts` has the first spelling of each, and is only for showing.
pub type Names { pub readonly texts: List<Text>, pub readonly keys: Set<Text> }
pub Names is Equal

pub fn Names.of(names: [Name]) -> Names {
  var texts = List<Text>(), keys = Set<Text>()
  for name in names {
    if keys.has(name.key) { continue }
    texts.push(name.text)
    keys.add(name.key)
  }

  Names { texts, keys }
}

pub fn Names.has(self, name: Name) -> Bool { @keys.has(name.key) }

pub fn Names.overlaps(self, other: Names) -> Bool {
  claim result == any key in @keys { other.keys.has(key) }

  @keys.any(key => other.keys.has(key))
}

// old_versions.stet has the versions before these.
pub Name is store.Row {
  version = 4
  fn upgrade(take old: NameV3) -> Name { Name { text: old.text, key: key_to_v4(old.key) } }
}

pub Names is store.Row {
  version = 4
  fn upgrade(take old: NamesV3) -> Names {
    Names { texts: old.texts, keys: Set.of(old.keys.map(key => key_to_v4(key))) }
  }
}
