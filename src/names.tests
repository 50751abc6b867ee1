import ./old_versions { NameV1, NameV2, NamesV1, NamesV2, key_to_v2, key_to_v3 }

test "spellings that look alike are the same name" {
  written = each(
    "Amélie Returns",
    "AMÉLIE RETURNS",
    "Ame\u{301}lie Returns",
    " Amélie \t Returns\u{a0}",
    "Amélie\u{a0}Re\u{200b}turns",
    "AmélieReturns",
  )

  expect Name.read(written).key == "améliereturns"
}

test "accents and punctuation still count" {
  expect key_of(each("Amelie Returns", "Amélie-Returns")) != key_of("Amélie Returns")
}

expect Name.read(" Night Train ").text == "Night Train"
expect Name.read(each("", " \t", "\u{200b}")) fails :blank
expect Name.read("a".repeat(1_000)).text.size == 1_000
expect Name.read("a".repeat(1_001)) fails :too_long

test "a set keeps the first spelling of each name" {
  names = Names.of([Name.read("FR"), Name.read("de"), Name.read("fr")])
  expect names.texts == ["FR", "de"]
  expect names.has(Name.read("DE")) and not names.has(Name.read("GB"))
  expect names.overlaps(Names.of([Name.read("GB"), Name.read("Fr")]))
  expect not names.overlaps(Names.of([Name.read("GB")]))
}

// Unicode doesn't say how an unassigned or private character is drawn, so those are left out.
test "in the whole of Unicode, what's drawn counts, and what isn't doesn't" {
  set_time_limit(2m)
  for code in 0..=0x10ffff {
    character = Char.of(u32(code)) else continue
    if unicode.category(character) is :unassigned | :private_use { continue }
    key = key_of("a{character}b")
    if character.is_space()
        or character.is_unsafe_to_print()
        or unicode.is_default_ignorable(character) {
      expect (code, key) == (code, "ab")
    } else {
      expect key != "ab" and key != "a b"
    }
  }
}

// Some plain text, and all of the characters that match it, as NOTES.md lists them.
fn look_alikes() -> List<(Text, Text)> {
  var listed: List<(Text, Text)> = [
    ("'", "‘’‚‛ʼ′´`\u{ff40}"),
    ("\"", "“”„\u{201f}\u{2033}"),
    ("-", "\u{2010}\u{2011}\u{2012}\u{2013}\u{2014}\u{2015}\u{2212}"),
    ("...", "…"),
    ("i", "Iİı"),
  ]

  for code in 0xff01..=0xff5e {
    full_width = "{Char.of(u32(code)) else panic("that's a character")}"
    if full_width != "\u{ff40}" { listed.push((unicode.nfkc(full_width), full_width)) }
  }

  listed
}

const spellings: List<(Text, Text)> =
  look_alikes().flat_map(((plain, others)) => others.chars.map(other => (plain, "{other}")))

test "in the whole of Unicode, just the listed characters match plain ones" {
  set_time_limit(2m)

  // By Unicode's own rules, these three are spellings of listed characters.
  unlisted: List<(Text, Text)> = [("'", "\u{1fef}"), ("'", "\u{1ffd}"), ("'n", "ŉ")]
  plain_of = Map.of(spellings + unlisted, ((plain, other)) => (other, plain))
  for code in 0..=0x10ffff {
    character = Char.of(u32(code)) else continue
    if unicode.category(character) is :unassigned | :private_use { continue }
    if key_of("a{character}b") == "ab" { continue }
    plain = plain_of.get("{character}") else "{character}"
    expect (code, key_of("a{character}b")) == (code, unicode.name_key("a{plain}b"))
  }
}

// Unicode sorts a mark below a letter before the dot of an İ, and one above it after that dot.
table Mark | text: Str {
  acute    | "\u{301}"
  cedilla  | "\u{327}"
  dot_low  | "\u{323}"
  slash    | "\u{338}"
  joiner   | "\u{200d}"
  space    | " "
}

data Letter { spelling: u8, marks: List<Mark> }

// Returns the letters in their plain spellings, and in their look-alike ones.
fn spelled(letters: [Letter]) -> (Text, Text) {
  var plain = "", written = ""
  for letter in letters {
    (plain_letter, look_alike) = spellings[Int(letter.spelling) % spellings.size]
    marks = letter.marks.map(mark => mark.text).join("")
    plain.add("{plain_letter}{marks}")
    written.add("{look_alike}{marks}")
  }

  (plain, written)
}

test "a name has its plain spelling's key, and keeps its accents" (letters: List<Letter>) {
  (plain, written) = spelled(letters)
  words = unicode.words(plain.replace("\u{200d}", "")).join("")
  expect key_of(each(written, unicode.nfd(written), unicode.nfc(written)))
    == unicode.name_key(words)
}

table Gap | text: Str {
  closed  | ""
  space   | " "
  run     | " \t "
  line    | "\r\n"
  thin    | "\u{202f}"
  wide    | "\u{3000}"
}

// Some of these join up with the one before them, but only if there's no space between.
table Piece | text: Str {
  letter    | "E"
  i         | "ı"
  colon     | "："
  acute     | "\u{301}"
  dot       | "\u{307}"
  dot_low   | "\u{323}"
  iota_low  | "\u{345}"
  kana      | "か"
  voicing   | "\u{3099}"
  jamo_h    | "\u{1112}"
  jamo_a    | "\u{1161}"
}

test "however a name is spaced, it's the same name" (pieces: List<(Piece, Gap, Gap)>) {
  one_way = pieces.map(((piece, gap, _)) => "{piece.text}{gap.text}").join("")
  another = pieces.map(((piece, _, gap)) => "{gap.text}{piece.text}").join("")
  expect key_of(one_way) == key_of(another)
}

test "every i is one letter, under any two accents" {
  marks = "{each(Mark.all).text}{each(Mark.all).text}"
  expect key_of("{each("I", "İ", "I\u{307}", "İ\u{307}", "ı", "Ｉ")}{marks}z\u{307}")
    == key_of("i{marks}ż")
  expect key_of("i{marks}ż") != key_of("i{marks}z")
}

fn upgraded_name(take old: NameV2) -> Name { Name.upgrade(NameV3.upgrade(old)) }
fn upgraded_names(take old: NamesV2) -> Names { Names.upgrade(NamesV3.upgrade(old)) }

test "a name that version 1 stored gets the key that it would get today" {
  expect upgraded_name(NameV2.upgrade(NameV1 { text: "Ni\u{2}ght’s", key: "ni\u{2}ght’s" }))
    == Name.read("Ni\u{2}ght’s")
  stored: Map<Text, Text> = Map.of_pairs([("f\u{2}r", "F\u{2}R"), ("de", "DE"), ("fr", "FR")])
  expect upgraded_names(NamesV2.upgrade(NamesV1 { text_by_key: stored }))
    == Names.of([Name.read("F\u{2}R"), Name.read("DE")])
}

test "a name that version 2 stored gets the key that it would get today" (letters: List<Letter>) {
  (plain, text) = spelled(letters)
  expect upgraded_name(NameV2 { text, key: key_to_v2(text) }) == Name { text, key: key_of(plain) }
}

test "a list that version 2 stored is shown as it was, and has each name that it lists today" {
  texts: List<Text> = ["IT；ＤＥ， ；fr", "d'Ivoire", "d’Ivoire", "A\u{37e}B"]
  upgraded = upgraded_names(NamesV2 { text_by_key: Map.of(texts, text => (key_to_v2(text), text)) })
  expect upgraded.texts == texts
  expect upgraded.keys.keys() == ["it;de,;fr", "it", "de", "fr", "d'ivoire", "a;b"]
}

test "a name that version 3 stored gets the key that it would get today" (text: Text) {
  key = key_to_v3(key_to_v2(text))
  expect Name.upgrade(NameV3 { text, key }) == Name { text, key: key_of(text) }
  expect Names.upgrade(NamesV3 { texts: [text], keys: Set.of([key]) })
    == Names { texts: [text], keys: Set.of([key_of(text)]) }
}

test "an upgrade leaves a sound key as it is" (written: Text) {
  expect key_of(key_of(written)) == key_of(written)
}
