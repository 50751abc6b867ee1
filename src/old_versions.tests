// names.tests checks that old names end up with today's keys.
import ./names { Name }
import ./samples { airing }
import ./usage { Usage }

test "each step gives the key that its version stored" {
  expect key_to_v2(" Oce\u{2}an’s \u{200b} Ｅleven") == "ocean’s ｅleven"
  expect key_to_v3("ocean’s ｅleven") == "ocean's eleven"
  expect key_to_v4("ocean's eleven") == "ocean'seleven"
}

fn upgraded_key(old: GrantKey) -> GrantKey? { grant_to_v4(try grant_to_v3(try grant_to_v2(old))) }

test "an old grant's key, its title and its usage still match once they're upgraded" (more: Text) {
  key = "oce\u{2}an’s eleven{more}"
  title = Name.upgrade(NameV3.upgrade(NameV2.upgrade(NameV1 { text: key, key })))
  old_usage = UsageV1 { airing: airing(), grant: (key, "a", 2) }
  used = Usage.upgrade(UsageV3.upgrade(UsageV2.upgrade(old_usage)))
  expect used.grant == (title.key, "a", 2) and upgraded_key(old_usage.grant) == used.grant
}
