// Names the broadcaster that bought a contract.
import error
import json { Json }
import server/http { Request, Response, SignedIn }
import server/saved_state { Tx }
import server/verbs { Verbs }
import ./contracts
import ./registry { Naming }
import ./state { State, database }

pub fn add_routes(edit router: http.Router<Text>) {
  router.write("PUT /contracts/:id/licensee", set_licensee)
}

data NewLicensee is Json { licensee: Text }

fn set_licensee(manager: SignedIn<Text>, request: Request, id: Str, new: NewLicensee) -> Response {
  database.write(request, manager, (state, tx) => {
    check_licensee(state, new.licensee)
    if not state.registry.contracts.has(id) { fail error.not_found() }
    state.registry.name_licensee(id, naming_in(tx, new.licensee))
    http.json_of(200, contracts.view(state.registry, id))
  })
}

pub fn naming_in(tx: Tx, licensee: Str) -> Naming {
  Naming { licensee, named_by: tx.user_id, named_at: tx.now }
}

pub fn check_licensee(state: State, licensee: Str) {
  if not state.broadcasters.has(licensee) {
    fail error.bad_request("the licensee must be a broadcaster's id", code: "unknown_licensee")
  }
}
