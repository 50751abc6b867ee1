// Searching the grants, and how replies show one.
import json { Json }
import time { Date }
import server/http { Request, SignedIn }
import server/verbs { Verbs }
import ./broadcasters
import ./names
import ./paging { PageSize, usual_page_size }
import ./registry { GrantKey }
import ./rights { Grant }
import ./state { database }

pub fn add_routes(edit router: http.Router<Text>) { router.read("GET /grants", search) }

// `line` is where the contract's term sheet gives the grant. An open contract's has no `licensee`.
pub data GrantView is Json {
  contract: Text,
  line: Int,
  title: Text,
  territories: List<Text>,
  media: List<Text>,
  start: Date,
  end: Date,
  exclusive: Bool,
  licensee: Text?,
}

pub fn view(key: GrantKey, grant: Grant, licensee: Text?) -> GrantView {
  (_, contract, line) = key
  GrantView {
    contract,
    line,
    title: grant.title.text,
    territories: grant.territories.texts,
    media: grant.media.texts,
    start: grant.window.start,
    end: grant.window.end,
    exclusive: grant.is_exclusive,
    licensee,
  }
}

// Stands for the licensee of an open contract. No broadcaster has it as an id, since those are hex.
const no_licensee = "none"

data Search is http.Query {
  title: Text = "",
  licensee: Text?,
  from: Text = "",
  limit: PageSize = usual_page_size,
}

data Found is Json { grants: List<GrantView>, next: Text? }

// Finds any part of a title, which takes a scan, since no index could.
fn search(_manager: SignedIn<Text>, request: Request, wanted: Search) -> Found {
  database.read(request, state => {
    if wanted.licensee is some(id) and id != no_licensee { broadcasters.check_exists(state, id) }
    part = names.key_of(wanted.title)
    page = state.registry.grants.all().page(wanted.from, wanted.limit, (key, grant) => {
      if not key.0.contains(part) { return none }
      licensee = state.registry.licensee_of(key.1)
      if wanted.licensee is some(id) and id != (licensee else no_licensee) { return none }
      some(view(key, grant.value, licensee))
    })

    Found { grants: page.items, next: page.next }
  })
}
