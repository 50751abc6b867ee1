// A plain model of the spec, which state.tests and routes.tests compare the program with. It calls
// none of the program's code, and works by listing every single right that a grant gives.

// There are few of each, so that generated grants and rows often meet.
pub type Pick = Int where 0 <= it <= 1
pub type Picks = first | second | both
pub type Day = Int where 1 <= it <= 5
pub type Length = Int where 1 <= it <= 3

data Right { title: Pick, territory: Pick, medium: Pick, day: Int }
pub data Aired { title: Pick, territory: Pick, medium: Pick, day: Day }

pub data Deal {
  title: Pick,
  territories: Picks,
  media: Picks,
  start: Day,
  days: Length,
  is_exclusive: Bool,
}

// A deal, and where a contract gives it. A list of these is in the order that they were stored.
// `licensee` is one of two broadcasters. `deal` has the present end, and `old_ends` the earlier
// ones.
pub data Signed {
  deal: Deal,
  contract: Text,
  line: Int,
  licensee: Pick? = none,
  old_ends: List<Int> = [],
}

// An accepted row has its grant's contract and line, and a rejected one has its reason's code.
pub type Outcome = accepted(contract: Text, line: Int) | rejected(Text)

fn Picks.list(self) -> List<Pick> {
  match self {
    :first => [0]
    :second => [1]
    :both => [0, 1]
  }
}

fn Deal.rights(self) -> List<Right> {
  var all = List<Right>()
  for territory in @territories.list() {
    for medium in @media.list() {
      for offset in 0..@days {
        all.push(Right { title: @title, territory, medium, day: @start + offset })
      }
    }
  }

  all
}

pub fn has_shared_exclusive_right(deals: [Deal]) -> Bool {
  deals.any(deal => {
    deal.is_exclusive
      and deal.rights().any(right => deals.count(other => other.rights().has(right)) > 1)
  })
}

pub fn signed_in(contract: Str, deals: [Deal]) -> List<Signed> {
  List.filled_by(deals.size, i => Signed { deal: deals[i], contract, line: i + 2 })
}

pub fn Deal.end(self) -> Int { @start + @days }

pub fn Signed.lasting(self, days: Length) -> Signed {
  if days == @deal.days { return self }
  Signed { ..self, deal: Deal { ..@deal, days }, old_ends: @old_ends + [@deal.end()] }
}

// Returns each move as its two dates.
pub fn Signed.moves(self) -> List<Text> {
  ends = @old_ends + [@deal.end()]
  List.filled_by(@old_ends.size, i => "2027-03-0{ends[i]} 2027-03-0{ends[i + 1]}")
}

fn Signed.gives(self, aired: Aired) -> Bool {
  Aired { title, territory, medium, day } = aired
  @deal.rights().has(Right { title, territory, medium, day })
}

fn Signed.is_rival_of(self, by: Pick) -> Bool { @licensee == 1 - by }

pub fn breached_by(aired: Aired, by: Pick, stored: [Signed]) -> Signed? {
  stored.first_where(it => it.is_rival_of(by) and it.deal.is_exclusive and it.gives(aired))
}

pub fn outcome_of(aired: Aired, by: Pick, everyones: [Signed]) -> Outcome {
  Aired { title, territory, medium, .. } = aired
  stored = everyones.filter(signed => not signed.is_rival_of(by))
  covering = stored.filter(signed => signed.gives(aired))
  if (covering.first_where(it => it.licensee == by) else covering.first()) is some(signed) {
    return :accepted(signed.contract, signed.line)
  }

  of_title = stored.flat_map(signed => signed.deal.rights()).filter(right => right.title == title)
  in_territory = of_title.filter(right => right.territory == territory)
  if of_title.is_empty() { return :rejected("unknown_title") }
  if in_territory.is_empty() { return :rejected("unlicensed_territory") }
  if in_territory.all(right => right.medium != medium) { return :rejected("unlicensed_medium") }
  :rejected("outside_window")
}

// Returns a line of a term sheet.
pub fn Deal.row(self) -> Text {
  territories = @territories.list().map(pick => "Land {pick}").join(";")
  media = @media.list().map(pick => "Medium {pick}").join(";")
  "Film {@title},{territories},{media},2027-03-0{@start},2027-03-0{@start + @days},{@is_exclusive}"
}

// Returns a line of a report, which spells and spaces each name differently from the term sheet.
pub fn Aired.row(self) -> Text {
  "FİLM{@title},ｌａ ｎｄ {@territory},me dıum{@medium},2027-03-0{@day}"
}
