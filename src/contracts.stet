// The routes for signed contracts, their term sheets, their licensees and their grants' ends.
import error
import json { Json }
import streams
import time { Date }
import server/attachments
import server/http { Request, Response, SignedIn }
import server/saved_state { Tx }
import server/verbs { Verbs }
import ./conflicts
import ./grants { GrantView }
import ./registry { Collision, Contract, Hashes, Naming, Registry, try_adding }
import ./state { State, database }
import ./term_sheet
import ./uploads

const max_upload_bytes = 50 << 20

// Stands in for a new contract's id. Like that, it sorts after the stored ones, which are in hex.
const unsaved_id = "unsaved"

pub fn add_routes(edit router: http.Router<Text>) {
  // Each new or longer grant is compared with all the others for its title, which can take seconds.
  large = http.Options { max_body: max_upload_bytes, time_limit: 10m, cpu: 30s, memory: 1 << 30 }
  router.with(large, group => group.write("POST /contracts", upload))
  router.with(http.Options { cpu: 30s }, group => {
    group.write("PUT /contracts/:id/grants/:line/end", set_end)
  })

  router.write("PUT /contracts/:id/licensee", set_licensee)
  router.read("GET /contracts/:id", show)
  router.stream("GET /contracts/:id/document", download)
}

data NamingView is Json { licensee: Text, named_by: Text, named_at: Moment }

// `licensee` is left out while the contract is open.
data ContractView is Json {
  id: Text,
  file_name: Text,
  uploaded_by: Text,
  uploaded_at: Moment,
  licensee: Text?,
  licensee_history: List<NamingView>,
  grants: List<GrantView>,
}

fn view(registry: Registry, id: Str) -> ContractView {
  Contract { file_name, uploaded_by, uploaded_at, .. } = error.found(registry.contracts.get(id))
  licensee = registry.licensee_of(id)
  licensee_history = registry.namings.all().under(id).values().map(naming => {
    NamingView { licensee: naming.licensee, named_by: naming.named_by, named_at: naming.named_at }
  })

  listed = registry.grants_in(id).map(((key, grant)) => grants.view(key, grant.value, licensee))
  ContractView {
    id,
    file_name,
    uploaded_by,
    uploaded_at,
    licensee,
    licensee_history,
    grants: listed,
  }
}

fn upload(manager: SignedIn<Text>, request: Request, body: http.Body) -> Response {
  form = uploads.read_form(request, body, files: ["contract", "terms"], text: "licensee")
  (document, sheet) = (uploads.file_in(form, "contract"), uploads.file_in(form, "terms"))
  licensee = uploads.text_in(form, "licensee")
  (terms, hashes) = request.compute(() => {
    (
      term_sheet.read(sheet.content),
      Hashes { document: document.sha256(), term_sheet: sheet.sha256() },
    )
  })

  // A refused contract's document shouldn't reach the disk, so look for a reason to refuse it
  // before saving it. A repeat would collide with itself.
  known_refusal = database.read(request, state => {
    if licensee is some(named) { check_licensee(state, named) }
    if state.registry.find_same_upload(hashes) is some(earlier) {
      return licensee_refusal(state.registry, earlier, licensee)
    }

    collisions = try_adding(state.registry.grants, unsaved_id, terms).collisions
    if collisions.is_empty() {
      none
    } else {
      some(conflicts.colliding_terms(unsaved_id, collisions))
    }
  })

  // The write saves nothing, but checks that the manager hasn't been disabled since they began.
  if known_refusal is some(reply) { return database.write(request, manager, (_, _) => reply) }

  // A rival contract, a naming or a move may still be stored first. The library then deletes the
  // document again.
  var sent: Size = 0
  attachments.create(
    manager,
    manager.id,
    database.upload_folder(),
    max_upload_bytes,
    () => streams.next_from(document.content, edit sent),
    database,
    (state, tx, file) => {
      contract = Contract {
        document: file,
        file_name: document.name,
        term_sheet_sha256: hashes.term_sheet,
        uploaded_by: tx.user_id,
        uploaded_at: tx.now,
      }

      if state.registry.find_same_upload(hashes) is some(earlier) {
        return licensee_refusal(state.registry, earlier, licensee)
          else http.json_of(200, view(state.registry, earlier))
      }

      id = tx.new_id()
      collisions = state.registry.add(id, contract, terms)
      if collisions.is_empty() {
        if licensee is some(named) {
          check_licensee(state, named)
          state.registry.name_licensee(id, naming_in(tx, named))
        }

        return http.json_of(201, view(state.registry, id))
      }

      tx.rollback()  // Otherwise the store would record that an id had been used.
      conflicts.colliding_terms(id, collisions)
    },
  )
}

// Refuses a repeat of the stored contract `id` if it names any licensee but the present one.
fn licensee_refusal(registry: Registry, id: Str, named: Str?) -> Response? {
  if named is none or registry.licensee_of(id) == named { return none }
  conflicts.different_licensee(id)
}

data NewLicensee is Json { licensee: Text }

fn set_licensee(manager: SignedIn<Text>, request: Request, id: Str, new: NewLicensee) -> Response {
  database.write(request, manager, (state, tx) => {
    check_licensee(state, new.licensee)
    if not state.registry.contracts.has(id) { fail error.not_found() }
    state.registry.name_licensee(id, naming_in(tx, new.licensee))
    http.json_of(200, view(state.registry, id))
  })
}

fn naming_in(tx: Tx, licensee: Str) -> Naming {
  Naming { licensee, named_by: tx.user_id, named_at: tx.now }
}

fn check_licensee(state: State, licensee: Str) {
  if not state.broadcasters.has(licensee) {
    fail error.bad_request("the licensee must be a broadcaster's id", code: "unknown_licensee")
  }
}

data NewEnd is Json { end: Date }

fn set_end(manager: SignedIn<Text>, request: Request, id: Str, line: Int, new: NewEnd) -> Response {
  database.write(request, manager, (state, tx) => {
    (key, grant) = error.found(state.registry.grants_in(id).first_where(((at, _)) => at.2 == line))
    if new.end <= grant.window.start {
      fail error.bad_request("the end must be after the grant's start")
    }

    if state.log.airing_left_out(key, new.end) is some(last) {
      return conflicts.accepted_usage(last)
    }

    if state.registry.move_end(key, new.end, tx.user_id, tx.now) is some(other) {
      return conflicts.colliding_move(Collision { line, other })
    }

    http.json_of(200, view(state.registry, id))
  })
}

fn show(_manager: SignedIn<Text>, request: Request, id: Str) -> ContractView {
  database.read(request, state => view(state.registry, id))
}

fn download(_manager: SignedIn<Text>, edit out: http.Stream, id: Str, request: Request) {
  contract = error.found(database.state().registry.contracts.get(id))
  attachments.send(
    request,
    database.upload_folder(),
    contract.document,
    "application/octet-stream",
    contract.file_name,
    edit out,
  )
}
