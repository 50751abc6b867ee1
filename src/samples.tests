// Short ways for tests to write grants and airings.
import time { Date }
import ./names { Name, Names }
import ./rights { Airing, Grant, Window }

pub fn name(text: Str) -> Name {
  Name.read(text) catch _ { panic("that's a name") }
}

pub fn day(text: Str) -> Date { Date.parse(text) else panic("that's a date") }

// Takes names with spaces between them.
fn names(texts: Str) -> Names { Names.of(texts.words().map(text => name(text))) }

pub fn grant(
  title: Str = "Night Train",
  territories: Str = "FR DE",
  media: Str = "tv svod",
  start: Str = "2027-01-01",
  end: Str = "2027-07-01",
  is_exclusive: Bool = false,
) -> Grant {
  Grant {
    title: name(title),
    territories: names(territories),
    media: names(media),
    window: Window { start: day(start), end: day(end) },
    is_exclusive,
  }
}

pub fn airing(
  title: Str = "Night Train",
  territory: Str = "FR",
  medium: Str = "tv",
  date: Str = "2027-03-15",
) -> Airing {
  Airing { title: name(title), territory: name(territory), medium: name(medium), date: day(date) }
}
