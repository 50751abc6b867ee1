// The stored contracts and their grants. Only this module can edit them.
import server/attachments
import server/store
import ./rights { Grant }
import ./term_sheet { Term }

pub data Contract {
  document: attachments.File,
  file_name: Text,
  term_sheet_sha256: Text,
  uploaded_by: Text,
  uploaded_at: Moment,
}

// A title's key, a contract's id, and a line of that contract's term sheet.
pub type GrantKey = (Text, Text, Int)

pub data ContractIndexes { files: store.Index<(Text, Text)> }

pub ContractIndexes is store.Indexes<Text, Contract> {
  fn add_keys(edit self, _id: Text, contract: Contract) {
    @files.add_unique((contract.document.sha256, contract.term_sheet_sha256))
  }
}

pub data GrantIndexes { contract: store.Index<Text> }

pub GrantIndexes is store.Indexes<GrantKey, Frozen<Grant>> {
  fn add_keys(edit self, key: GrantKey, _grant: Frozen<Grant>) { @contract.add(key.1) }
}

// The rows are Frozen so that a walk over a title's grants doesn't copy each of them.
pub type Grants = store.Table<GrantKey, Frozen<Grant>, store.InMemory, GrantIndexes>

pub type Registry {
  pub readonly contracts: store.Table<Text, Contract, store.InMemory, ContractIndexes> =
    store.Table(),
  pub readonly grants: Grants = store.Table(),
}

pub Registry is store.Tables

pub fn Registry.new() -> Registry { Registry {} }

// A line of a term sheet, and a grant that it collides with. That one is either stored, or on an
// earlier line of the same sheet.
pub data Collision { line: Int, other: GrantKey }

// Stores a contract with all of its grants, unless it returns some collisions.
pub fn Registry.add(edit self, id: Str, take contract: Contract, terms: [Term]) -> List<Collision> {
  var grants = copy @grants, collisions = List<Collision>()
  for term in terms {
    key: GrantKey = (term.grant.title.key, id, term.line)
    if find_collision(grants, key, term.grant) is some(other) {
      collisions.push(Collision { line: term.line, other })
    } else {
      grants.insert(key, Frozen.of(term.grant))
    }
  }

  if collisions.is_empty() {
    @contracts.insert(id, contract)
    @grants = grants
  }

  collisions
}

// Looks for a grant that collides with `grant`, other than the one at its own `key`.
pub fn find_collision(grants: Grants, key: GrantKey, grant: Grant) -> GrantKey? {
  for row in grants.all().under(key.0) {
    if grant.collides_with(row.value().value) and row.key() != key { return row.key() }
  }

  none
}

// Returns the id of the contract that was uploaded with the same two files.
pub fn Registry.find_same_upload(self, contract: Contract) -> Text? {
  files = (contract.document.sha256, contract.term_sheet_sha256)
  (id, _) = try @contracts.find(it => it.files, files)
  id
}

// Returns a contract's grants, in the order of its term sheet.
pub fn Registry.grants_in(self, contract_id: Str) -> List<(GrantKey, Frozen<Grant>)> {
  @grants.all_with_key(it => it.contract, contract_id).to_list().sorted_by(((key, _)) => key.2)
}
