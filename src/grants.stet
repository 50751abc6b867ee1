// Searching the grants, and how replies show one.
import json { Json }
import time { Date }
import server/http { Request, SignedIn }
import server/verbs { Verbs }
import ./names
import ./paging { PageSize, usual_page_size }
import ./registry { GrantKey }
import ./rights { Grant }
import ./state { database }

pub fn add_routes(edit router: http.Router<Text>) { router.read("GET /grants", search) }

// `line` is where the contract's term sheet gives the grant. An open contract's has no `licensee`.
pub data GrantView is Json {
  contract: Text,
  line: Int,
  title: Text,
  territories: List<Text>,
  media: List<Text>,
  start: Date,
  end: Date,
  exclusive: Bool,
  licensee: Text?,
}

pub fn view(key: GrantKey, grant: Grant, licensee: Text?) -> GrantView {
  (_, contract, line) = key
  GrantView {
    contract,
    line,
    title: grant.title.text,
    territories: grant.territories.texts,
    media: grant.media.texts,
    start: grant.window.start,
    end: grant.window.end,
    exclusive: grant.is_exclusive,
    licensee,
  }
}

data Search is http.Query { title: Text = "", from: Text = "", limit: PageSize = usual_page_size }
data Found is Json { grants: List<GrantView>, next: Text? }

// Finds any part of a title, which takes a scan, since no index could.
fn search(_manager: SignedIn<Text>, request: Request, wanted: Search) -> Found {
  database.read(request, state => {
    part = names.key_of(wanted.title)
    page = state.registry.grants.all().page(wanted.from, wanted.limit, (key, grant) => {
      if not key.0.contains(part) { return none }
      some(view(key, grant.value, state.registry.licensee_of(key.1)))
    })

    Found { grants: page.items, next: page.next }
  })
}
