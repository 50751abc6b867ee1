import ./samples { airing, grant }

test "a window counts its start day, but not its end day" {
  expect grant().covers(airing(date: each("2027-01-01", "2027-06-30")))
  expect not grant().covers(airing(date: each("2026-12-31", "2027-07-01", "9999-12-31")))
}

test "a grant covers only its own title, territories and media" {
  expect grant().covers(airing("NIGHT TRAIN", each("fr", "DE"), each("TV", "svod")))
  expect not grant().covers(airing(title: "Night Train 2"))
  expect not grant().covers(airing(territory: "GB"))
  expect not grant().covers(airing(medium: "cinema"))
}

test "grants that share rights collide if either is exclusive" {
  (first, second) = (each(false, true), each(false, true))
  other = grant("night train", "GB de", "TV", "2027-06-30", "2028-01-01", is_exclusive: second)
  expect grant(is_exclusive: first).collides_with(other) == (first or second)
  expect other.collides_with(grant(is_exclusive: first)) == (first or second)
}

test "a window inside another collides with it" {
  inner = grant(start: "2027-02-01", end: "2027-02-02", is_exclusive: true)
  expect inner.collides_with(grant()) and grant().collides_with(inner)
}

test "an exclusive grant leaves other titles, territories, media and days free" {
  other = each(
    grant(title: "Day Boat"),
    grant(territories: "GB"),
    grant(media: "cinema"),
    grant(start: "2027-07-01", end: "2028-01-01"),
    grant(start: "2026-01-01", end: "2027-01-01"),
  )

  expect not grant(is_exclusive: true).collides_with(other)
}
