// Takes a signed contract with its term sheet, and stores both or neither.
import streams
import server/attachments
import server/http { Request, Response, SignedIn }
import server/verbs { Verbs }
import ./conflicts
import ./contracts
import ./licensees { check_licensee, naming_in }
import ./registry { Contract, Hashes, Registry, try_adding }
import ./state { database }
import ./term_sheet
import ./uploads

const max_upload_bytes = 50 << 20

// Stands in for a new contract's id. Like that, it sorts after the stored ones, which are in hex.
const unsaved_id = "unsaved"

pub fn add_routes(edit router: http.Router<Text>) {
  // Each new grant is compared with all the others for its title, which can take seconds.
  large = http.Options { max_body: max_upload_bytes, time_limit: 10m, cpu: 30s, memory: 1 << 30 }
  router.with(large, group => group.write("POST /contracts", upload))
}

fn upload(manager: SignedIn<Text>, request: Request, body: http.Body) -> Response {
  form = uploads.read_form(request, body, files: ["contract", "terms"], text: "licensee")
  (document, sheet) = (uploads.file_in(form, "contract"), uploads.file_in(form, "terms"))
  licensee = uploads.text_in(form, "licensee")
  (terms, hashes) = request.compute(() => {
    (
      term_sheet.read(sheet.content),
      Hashes { document: document.sha256(), term_sheet: sheet.sha256() },
    )
  })

  // A refused contract's document shouldn't reach the disk, so look for a reason to refuse it
  // before saving it. A repeat would collide with itself.
  known_refusal = database.read(request, state => {
    if licensee is some(named) { check_licensee(state, named) }
    if state.registry.find_same_upload(hashes) is some(earlier) {
      return licensee_refusal(state.registry, earlier, licensee)
    }

    collisions = try_adding(state.registry.grants, unsaved_id, terms).collisions
    if collisions.is_empty() {
      none
    } else {
      some(conflicts.colliding_terms(unsaved_id, collisions))
    }
  })

  // The write saves nothing, but checks that the manager hasn't been disabled since they began.
  if known_refusal is some(reply) { return database.write(request, manager, (_, _) => reply) }

  // A rival contract, a naming or a move may still be stored first. The library then deletes the
  // document again.
  var sent: Size = 0
  attachments.create(
    manager,
    manager.id,
    database.upload_folder(),
    max_upload_bytes,
    () => streams.next_from(document.content, edit sent),
    database,
    (state, tx, file) => {
      contract = Contract {
        document: file,
        file_name: document.name,
        term_sheet_sha256: hashes.term_sheet,
        uploaded_by: tx.user_id,
        uploaded_at: tx.now,
      }

      if state.registry.find_same_upload(hashes) is some(earlier) {
        return licensee_refusal(state.registry, earlier, licensee)
          else http.json_of(200, contracts.view(state.registry, earlier))
      }

      id = tx.new_id()
      collisions = state.registry.add(id, contract, terms)
      if collisions.is_empty() {
        if licensee is some(named) {
          check_licensee(state, named)
          state.registry.name_licensee(id, naming_in(tx, named))
        }

        return http.json_of(201, contracts.view(state.registry, id))
      }

      tx.rollback()  // Otherwise the store would record that an id had been used.
      conflicts.colliding_terms(id, collisions)
    },
  )
}

// Refuses a repeat of the stored contract `id` if it names any licensee but the present one.
fn licensee_refusal(registry: Registry, id: Str, named: Str?) -> Response? {
  if named is none or registry.licensee_of(id) == named { return none }
  conflicts.different_licensee(id)
}
