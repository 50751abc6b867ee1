// The names of titles, territories and media. Managers and broadcasters type them separately, so
// they're compared by a key that leaves out the differences that a reader wouldn't notice.
import unicode
import server/store

// A title's key is part of a table's key, which may take 8,192 bytes. Normalizing can make a name
// three times as long.
pub const max_name_bytes = 1_000

// `text` is the name as it was written. Compare names only by `key`.
pub type Name { pub readonly text: Text, pub readonly key: Text }
pub Name is Equal

pub type BadName = blank | too_long

pub fn Name.read(written: Str) -> Name {
  text = unicode.trim(written)
  if text.size > max_name_bytes { fail BadName.too_long }
  key = key_of(text)
  if key.is_empty() { fail BadName.blank }
  Name { text, key }
}

// Ignores case, spacing, invisible characters and how an accent was typed.
pub fn key_of(written: Str) -> Text {
  var visible = ""
  for character in written.chars {
    if not is_invisible(character) { visible.push_char(character) }
  }

  unicode.name_key(unicode.words(visible).join(" "))
}

fn is_invisible(character: Char) -> Bool {
  unicode.is_default_ignorable(character)
    or (unicode.category(character) is :control and not character.is_space())
}

// A set of names, which keeps the first spelling of each.
pub type Names { pub readonly text_by_key: Map<Text, Text> = Map() }
pub Names is Equal

pub fn Names.of(names: [Name]) -> Names {
  var text_by_key = Map<Text, Text>()
  for name in names {
    if not text_by_key.has(name.key) { text_by_key[name.key] = name.text }
  }

  Names { text_by_key }
}

pub fn Names.has(self, name: Name) -> Bool { @text_by_key.has(name.key) }

pub fn Names.overlaps(self, other: Names) -> Bool {
  claim result == any key, _ in @text_by_key { other.text_by_key.has(key) }

  @text_by_key.any((key, _) => other.text_by_key.has(key))
}

pub fn Names.texts(self) -> List<Text> { @text_by_key.values() }

// Keys are stored, so a change to `key_of` needs a new version of these two, of `Usage` and of the
// grants' keys. In version 1, a key kept its control characters.
pub Name is store.Row {
  version = 2
  fn upgrade(take old: NameV1) -> Name { Name { text: old.text, key: key_of(old.key) } }
}

pub Names is store.Row {
  version = 2
  fn upgrade(take old: NamesV1) -> Names {
    Names.of(old.text_by_key.map((key, text) => Name { text, key: key_of(key) }))
  }
}

data NameV1 { text: Text, key: Text }
data NamesV1 { text_by_key: Map<Text, Text> }
pub NameV1 is store.Row
pub NamesV1 is store.Row
