// Short ways for tests to write grants, airings and contracts, and to see why one is refused.
import error
import time { Date }
import server/attachments
import server/saved_state
import ./names { Name, Names }
import ./registry { Collision, Contract, Naming, Registry }
import ./rights { Airing, Grant, Window }
import ./state { State }
import ./term_sheet { Term }

pub fn name(text: Str) -> Name {
  Name.read(text) catch _ { panic("that's a name") }
}

pub fn day(text: Str) -> Date { Date.parse(text) else panic("that's a date") }

// Takes names with spaces between them.
fn names(texts: Str) -> Names { Names.of(texts.words().map(text => name(text))) }

pub fn grant(
  title: Str = "Night Train",
  territories: Str = "FR DE",
  media: Str = "tv svod",
  start: Str = "2027-01-01",
  end: Str = "2027-07-01",
  is_exclusive: Bool = false,
) -> Grant {
  Grant {
    title: name(title),
    territories: names(territories),
    media: names(media),
    window: Window { start: day(start), end: day(end) },
    is_exclusive,
  }
}

pub fn airing(
  title: Str = "Night Train",
  territory: Str = "FR",
  medium: Str = "tv",
  date: Str = "2027-03-15",
) -> Airing {
  Airing { title: name(title), territory: name(territory), medium: name(medium), date: day(date) }
}

pub fn contract(document: Str) -> Contract {
  Contract {
    document: attachments.fake_file(document),
    file_name: "signed.pdf",
    term_sheet_sha256: "",
    uploaded_by: "ann",
    uploaded_at: Moment.epoch(),
  }
}

pub fn naming(licensee: Str) -> Naming {
  Naming { licensee, named_by: "ann", named_at: Moment.epoch() }
}

// Adds a contract whose term sheet has these grants, from line 2 on.
pub fn add_contract(edit to: Registry, id: Str, grants: [Grant]) -> List<Collision> {
  to.add(id, contract(id), List.filled_by(grants.size, i => Term { line: i + 2, grant: grants[i] }))
}

// Returns the name of the rule in `State.rules` that refuses this edit. The routes never break one,
// so only tests that do so on purpose would notice if a rule were weakened.
pub fn rule_broken_by(before: State, make_edit: fn(edit State)) -> Text? {
  var after = copy before, tx = saved_state.fake_tx("ann", Moment.epoch())
  make_edit(edit after)
  saved_state.run_rules(before, after, edit tx)
  tx.broken_rule.map(broken => "{broken}")
}

// Returns the status and the message with which a reader of files refuses this one.
pub fn refusal_of<T>(read_file: fn([u8]) -> T fails error.Error, file: [u8]) -> Text {
  _ = read_file(file) catch e { return "{e.status} {e.public_message()}" }
  "it was read"
}
