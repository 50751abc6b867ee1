// Takes a signed contract with its term sheet, and stores both or neither.
import streams
import server/attachments
import server/http { Request, Response, SignedIn }
import server/saved_state { Tx }
import server/verbs { Verbs }
import ./conflicts
import ./contracts
import ./licensees { check_licensee, naming_in }
import ./registry { Contract, Hashes, Registry, try_adding }
import ./state { State, database }
import ./term_sheet { Term }
import ./uploads { Upload }

const max_upload_bytes = 50 << 20

// Stands in for a new contract's id. Like that, it sorts after the stored ones, which are in hex.
const unsaved_id = "unsaved"

pub fn add_routes(edit router: http.Router<Text>) {
  // Each new grant is compared with all the others for its title, which can take seconds.
  large = http.Options { max_body: max_upload_bytes, time_limit: 10m, cpu: 30s, memory: 1 << 30 }
  router.with(large, group => group.write("POST /contracts", upload))
}

// What a manager has sent, once its form and its term sheet have been read.
data Sent { document: Upload, terms: List<Term>, hashes: Hashes, licensee: Str? }

fn upload(manager: SignedIn<Text>, request: Request, body: http.Body) -> Response {
  form = uploads.read_form(request, body, files: ["contract", "terms"], text: "licensee")
  sent = read_sent(request, form)

  // A refused contract's document shouldn't reach the disk, so look for a refusal before saving it.
  if database.read(request, state => foresee_refusal(state, sent)) is some(reply) {
    // This write saves nothing, but checks that the manager hasn't been disabled since they began.
    return database.write(request, manager, (_, _) => reply)
  }

  // A rival contract, a naming or a move may still be stored first, so `store` decides afresh. The
  // library deletes the document again unless a new contract holds it.
  var at: Size = 0
  attachments.create(
    manager,
    manager.id,
    database.upload_folder(),
    max_upload_bytes,
    () => streams.next_from(sent.document.content, edit at),
    database,
    (state, tx, saved) => store(edit state, edit tx, sent, saved),
  )
}

fn read_sent(request: Request, form: uploads.Form) -> Sent {
  (document, sheet) = (uploads.file_in(form, "contract"), uploads.file_in(form, "terms"))
  licensee = uploads.text_in(form, "licensee")
  (terms, hashes) = request.compute(() => {
    (
      term_sheet.read(sheet.content),
      Hashes { document: document.sha256(), term_sheet: sheet.sha256() },
    )
  })

  Sent { document, terms, hashes, licensee }
}

// A `new` upload is stored unless its grants collide. That's asked last, since a repeat would
// collide with itself, and it's left to the caller, since adding the grants is what finds out.
type Admission = new | repeat(id: Text) | refused(Response)

// Fails with 400 if the licensee is unknown.
fn admit(state: State, sent: Sent) -> Admission {
  if sent.licensee is some(named) { check_licensee(state, named) }
  id = state.registry.find_same_upload(sent.hashes) else return :new
  if sent.licensee is none or state.registry.licensee_of(id) == sent.licensee { return :repeat(id) }
  :refused(conflicts.different_licensee(id))
}

// Returns the refusal that `store` would give now, if any.
fn foresee_refusal(state: State, sent: Sent) -> Response? {
  match admit(state, sent) {
    :refused(reply) => reply
    :repeat(_) => none
    :new => {
      collisions = try_adding(state.registry.grants, unsaved_id, sent.terms).collisions
      if collisions.is_empty() { none } else { conflicts.colliding_terms(unsaved_id, collisions) }
    }
  }
}

fn store(edit state: State, edit tx: Tx, sent: Sent, saved: attachments.File) -> Response {
  match admit(state, sent) {
    :refused(reply) => reply
    :repeat(id) => http.json_of(200, contracts.view(state.registry, id))
    :new => add_new(edit state.registry, edit tx, sent, saved)
  }
}

fn add_new(edit registry: Registry, edit tx: Tx, sent: Sent, saved: attachments.File) -> Response {
  contract = Contract {
    document: saved,
    file_name: sent.document.name,
    term_sheet_sha256: sent.hashes.term_sheet,
    uploaded_by: tx.user_id,
    uploaded_at: tx.now,
  }

  id = tx.new_id()
  collisions = registry.add(id, contract, sent.terms)
  if not collisions.is_empty() {
    tx.rollback()  // Otherwise the store would record that an id had been used.
    return conflicts.colliding_terms(id, collisions)
  }

  if sent.licensee is some(named) { registry.name_licensee(id, naming_in(tx, named)) }
  http.json_of(201, contracts.view(registry, id))
}
