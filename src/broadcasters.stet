// The broadcasters who report their usage, and the keys that their scripts sign in with. To
// server/api_keys, a broadcaster is a team.
import error
import json { Json }
import server/account
import server/api_keys
import server/http { Created, Reply, Request, Response, SignedIn }
import server/members
import server/verbs { Verbs }
import ./conflicts
import ./paging { PageSize, usual_page_size }
import ./state { Broadcaster, BroadcasterName, State, database }

pub fn add_routes(edit router: http.Router<Text>) {
  router.write("POST /broadcasters", add)
  router.read("GET /broadcasters", list)
  router.with(members.slow, group => group.write("POST /broadcasters/:id/keys", add_key))
  router.read("GET /broadcasters/:id/keys", list_keys)
  router.write("DELETE /broadcasters/:id/keys/:key_id", revoke_key)
}

pub fn check_exists(state: State, id: Str) {
  if not state.broadcasters.has(id) { fail error.not_found("there's no such broadcaster") }
}

data NewBroadcaster is Json { name: BroadcasterName }
data BroadcasterView is Json { id: Text, name: Text }

fn add(manager: SignedIn<Text>, request: Request, new: NewBroadcaster) -> Response {
  database.write(request, manager, (state, tx) => {
    if state.find_namesake(new.name) is some(stored) { return conflicts.name_taken(stored) }
    id = tx.new_id()
    state.broadcasters.insert(id, Broadcaster { name: new.name })
    Created(BroadcasterView { id, name: new.name }).respond()
  })
}

data Wanted is http.Query { from: Text = "", limit: PageSize = usual_page_size }
data BroadcasterList is Json { broadcasters: List<BroadcasterView>, next: Text? }

fn list(_manager: SignedIn<Text>, request: Request, wanted: Wanted) -> BroadcasterList {
  database.read(request, state => {
    page = state.broadcasters.all().page(wanted.from, wanted.limit, (id, broadcaster) => {
      BroadcasterView { id, name: broadcaster.name }
    })

    BroadcasterList { broadcasters: page.items, next: page.next }
  })
}

data NewKey is Json { label: Text, password: account.Password? }

// A key outlasts the session that makes it, so an older session has to send its password too.
fn add_key(manager: SignedIn<Text>, request: Request, id: Str, new: NewKey) -> Response {
  api_keys.create(
    request,
    manager,
    new.password,
    new.label,
    database,
    password_grace: 10m,
    (state, _, key) => {
      check_exists(state, id)
      http.json_of(201, key)
    },
    rights: :team(id),
  )
}

data KeyList is Json { keys: List<api_keys.Key> }

fn list_keys(_manager: SignedIn<Text>, id: Str) -> KeyList {
  check_exists(database.state().value, id)
  KeyList { keys: api_keys.list(database.members(), :team(id)) }
}

fn revoke_key(manager: SignedIn<Text>, request: Request, id: Str, key_id: Str) -> Response {
  database.write(request, manager, (_, tx) => {
    api_keys.revoke(edit tx, :team(id), key_id)
    http.empty(204)
  })
}
