// Reading a stored contract and its signed document, and how replies show one.
import error
import json { Json }
import server/attachments
import server/http { Request, SignedIn }
import server/verbs { Verbs }
import ./grants { GrantView }
import ./registry { Contract, Registry }
import ./state { database }

pub fn add_routes(edit router: http.Router<Text>) {
  router.read("GET /contracts/:id", show)
  router.stream("GET /contracts/:id/document", download)
}

pub data NamingView is Json { licensee: Text, named_by: Text, named_at: Moment }

// `licensee` is left out while the contract is open.
pub data ContractView is Json {
  id: Text,
  file_name: Text,
  uploaded_by: Text,
  uploaded_at: Moment,
  licensee: Text?,
  licensee_history: List<NamingView>,
  grants: List<GrantView>,
}

pub fn view(registry: Registry, id: Str) -> ContractView {
  Contract { file_name, uploaded_by, uploaded_at, .. } = error.found(registry.contracts.get(id))
  licensee = registry.licensee_of(id)
  licensee_history = registry.namings.all().under(id).values().map(naming => {
    NamingView { licensee: naming.licensee, named_by: naming.named_by, named_at: naming.named_at }
  })

  listed = registry.grants_in(id).map(((key, grant)) => grants.view(key, grant.value, licensee))
  ContractView {
    id,
    file_name,
    uploaded_by,
    uploaded_at,
    licensee,
    licensee_history,
    grants: listed,
  }
}

fn show(_manager: SignedIn<Text>, request: Request, id: Str) -> ContractView {
  database.read(request, state => view(state.registry, id))
}

fn download(_manager: SignedIn<Text>, edit out: http.Stream, id: Str, request: Request) {
  contract = error.found(database.state().registry.contracts.get(id))
  attachments.send(
    request,
    database.upload_folder(),
    contract.document,
    "application/octet-stream",
    contract.file_name,
    edit out,
  )
}
