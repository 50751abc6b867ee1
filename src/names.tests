test "spellings that look alike are the same name" {
  written = each(
    "Amélie Returns",
    "AMÉLIE RETURNS",
    "Ame\u{301}lie Returns",
    " Amélie \t Returns\u{a0}",
    "Amélie\u{a0}Re\u{200b}turns",
  )

  expect Name.read(written).key == "amélie returns"
}

test "accents and word breaks still count" {
  expect key_of(each("Amelie Returns", "AmélieReturns")) != key_of("Amélie Returns")
}

expect Name.read(" Night Train ").text == "Night Train"
expect Name.read(each("", " \t", "\u{200b}")) fails :blank
expect Name.read("a".repeat(1_000)).text.size == 1_000
expect Name.read("a".repeat(1_001)) fails :too_long

test "a set keeps the first spelling of each name" {
  names = Names.of([Name.read("FR"), Name.read("de"), Name.read("fr")])
  expect names.texts() == ["FR", "de"]
  expect names.has(Name.read("DE")) and not names.has(Name.read("GB"))
  expect names.overlaps(Names.of([Name.read("GB"), Name.read("Fr")]))
  expect not names.overlaps(Names.of([Name.read("GB")]))
}

// Unicode doesn't say how an unassigned or private character is drawn, so those are left out.
test "in the whole of Unicode, what's drawn counts, and what isn't doesn't" {
  set_time_limit(2m)
  for code in 0..=0x10ffff {
    character = Char.of(u32(code)) else continue
    if unicode.category(character) is :unassigned | :private_use { continue }
    key = key_of("a{character}b")
    if character.is_space() {
      expect (code, key) == (code, "a b")
    } else if character.is_unsafe_to_print() or unicode.is_default_ignorable(character) {
      expect (code, key) == (code, "ab")
    } else {
      expect key != "ab" and key != "a b"
    }
  }
}

test "a name that version 1 stored gets the key that it would get today" {
  expect Name.upgrade(NameV1 { text: "Ni\u{2}ght", key: "ni\u{2}ght" }) == Name.read("Ni\u{2}ght")
  stored: Map<Text, Text> = Map.of_pairs([("f\u{2}r", "F\u{2}R"), ("de", "DE"), ("fr", "FR")])
  expect Names.upgrade(NamesV1 { text_by_key: stored })
    == Names.of([Name.read("F\u{2}R"), Name.read("DE")])
}

test "an upgrade leaves a sound key as it is" (written: Text) {
  expect key_of(key_of(written)) == key_of(written)
}
