// Searching the grants, and how replies show one.
import json { Json }
import time { Date }
import server/http { Request, SignedIn }
import server/verbs { Verbs }
import ./broadcasters
import ./grant_keys { GrantKey, contract_of, line_of, title_of }
import ./names
import ./paging { PageSize, usual_page_size }
import ./rights { Grant, Move }
import ./state { database }

pub fn add_routes(edit router: http.Router<Text>) { router.read("GET /grants", search) }

pub data MoveView is Json { from: Date, to: Date, changed_by: Text, changed_at: Moment }

// `line` is where the contract's term sheet gives the grant. An open contract's has no `licensee`,
// and one whose end has never moved has no `end_history`.
pub data GrantView is Json {
  contract: Text,
  line: Int,
  title: Text,
  territories: List<Text>,
  media: List<Text>,
  start: Date,
  end: Date,
  exclusive: Bool,
  licensee: Text?,
  end_history: List<MoveView>?,
}

pub fn view(key: GrantKey, grant: Grant, licensee: Text?) -> GrantView {
  moves = grant.end_history.map(move => {
    Move { from, to, changed_by, changed_at } = move
    MoveView { from, to, changed_by, changed_at }
  })

  GrantView {
    contract: contract_of(key),
    line: line_of(key),
    title: grant.title.text,
    territories: grant.territories.texts,
    media: grant.media.texts,
    start: grant.window.start,
    end: grant.window.end,
    exclusive: grant.is_exclusive,
    licensee,
    end_history: if moves.is_empty() { none } else { moves },
  }
}

// Stands for the licensee of an open contract. No broadcaster has it as an id, since those are hex.
const no_licensee = "none"

data Search is http.Query {
  title: Text = "",
  licensee: Text?,
  from: Text = "",
  limit: PageSize = usual_page_size,
}

data Found is Json { grants: List<GrantView>, next: Text? }

// Finds any part of a title, which takes a scan, since no index could.
fn search(_manager: SignedIn<Text>, request: Request, wanted: Search) -> Found {
  database.read(request, state => {
    if wanted.licensee is some(id) and id != no_licensee { broadcasters.check_exists(state, id) }
    part = names.key_of(wanted.title)
    page = state.registry.grants.all().page(wanted.from, wanted.limit, (key, grant) => {
      if not title_of(key).contains(part) { return none }
      licensee = state.registry.licensee_of(contract_of(key))
      if wanted.licensee is some(id) and id != (licensee else no_licensee) { return none }
      some(view(key, grant.value, licensee))
    })

    Found { grants: page.items, next: page.next }
  })
}
