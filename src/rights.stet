// What a grant licenses, and when two grants collide.
import time { Date }
import ./names { Name, Names }

// The days from `start` up to `end`, which isn't one of them.
pub data Window { start: Date, end: Date } where start < end

// A manager's change to a grant's end.
pub data Move { from: Date, to: Date, changed_by: Text, changed_at: Moment }

// `end_history` has the oldest move first.
pub data Grant {
  title: Name,
  territories: Names,
  media: Names,
  window: Window,
  is_exclusive: Bool,
  end_history: List<Move> = [],
}

// One use of a title, as a row of a report gives it.
pub data Airing { title: Name, territory: Name, medium: Name, date: Date }

// The spec's own words for a grant that covers an airing. Claims use this, and the code doesn't.
pub spec fn licenses(grant: Grant, airing: Airing) -> Bool {
  grant.title.key == airing.title.key
    and grant.territories.keys.has(airing.territory.key)
    and grant.media.keys.has(airing.medium.key)
    and grant.window.start <= airing.date
    and airing.date < grant.window.end
}

pub fn Window.has(self, day: Date) -> Bool { @start <= day < @end }

fn Window.overlaps(self, other: Window) -> Bool {
  claim result == any day: Date { @has(day) and other.has(day) }

  @start < other.end and other.start < @end
}

pub fn Grant.covers(self, airing: Airing) -> Bool {
  claim result == licenses(self, airing)

  @window.has(airing.date)
    and @title.key == airing.title.key
    and @territories.has(airing.territory)
    and @media.has(airing.medium)
}

pub fn Grant.collides_with(self, other: Grant) -> Bool {
  (@is_exclusive or other.is_exclusive)
    and @window.overlaps(other.window)
    and @title.key == other.title.key
    and @media.overlaps(other.media)
    and @territories.overlaps(other.territories)
}

// Returns the same rights for just the days that have been added since the grant ended on
// `old_end`.
pub fn Grant.added_since(self, old_end: Date) -> Grant? {
  if @window.end <= old_end { return none }
  Grant { ..self, window: Window { start: old_end, end: @window.end } }
}

// Whether this is `was` with another end, that one move added to its history, and no other change.
pub fn Grant.is_one_move_from(self, was: Grant) -> Bool {
  move = @end_history.last() else return false
  move.from == was.window.end
    and move.to == @window.end
    and move.from != move.to
    and @window.start == was.window.start
    and self == Grant { ..was, window: @window, end_history: was.end_history + [move] }
}

// Whoever holds an exclusive grant never finds that another grant licenses one of their airings.
pub proof fn exclusive_rights_are_not_shared(a: Grant, b: Grant, airing: Airing) {
  claim if (a.is_exclusive or b.is_exclusive) and licenses(a, airing) and licenses(b, airing) {
    a.collides_with(b)
  }
}

// A grant isn't refused over rights that the two don't really share.
pub proof fn a_collision_is_real(a: Grant, b: Grant) {
  claim if a.collides_with(b) {
    (a.is_exclusive or b.is_exclusive)
      and a.title.key == b.title.key
      and any territory in a.territories.keys { b.territories.keys.has(territory) }
      and any medium in a.media.keys { b.media.keys.has(medium) }
      and any day: Date { a.window.has(day) and b.window.has(day) }
  }
}
