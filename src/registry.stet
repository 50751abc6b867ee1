// The stored contracts, with their grants and licensees. Only this module can edit them.
import time { Date }
import server/attachments
import server/store
import ./grant_keys { GrantKey, contract_of, line_of, title_of }
import ./old_versions
import ./rights { Grant, Move, Window }
import ./term_sheet { Term }

pub data Contract {
  document: attachments.File,
  file_name: Text,
  term_sheet_sha256: Text,
  uploaded_by: Text,
  uploaded_at: Moment,
}

// A manager's word on which broadcaster bought a contract. The latest one stands.
pub data Naming { licensee: Text, named_by: Text, named_at: Moment }

// A contract's id, and a place in its history of namings, counting from 1.
pub type NamingKey = (Text, Int)

pub data ContractIndexes { files: store.Index<(Text, Text)> }

pub ContractIndexes is store.Indexes<Text, Contract> {
  fn add_keys(edit self, _id: Text, contract: Contract) {
    @files.add_unique((contract.document.sha256, contract.term_sheet_sha256))
  }
}

pub data GrantIndexes { contract: store.Index<Text> }

pub GrantIndexes is store.Indexes<GrantKey, Frozen<Grant>> {
  fn add_keys(edit self, key: GrantKey, _grant: Frozen<Grant>) { @contract.add(contract_of(key)) }
}

// The rows are Frozen so that a walk over a title's grants doesn't copy each of them.
pub type Grants = store.Table<GrantKey, Frozen<Grant>, store.InMemory, GrantIndexes>

pub type Registry {
  pub readonly contracts: store.Table<Text, Contract, store.InMemory, ContractIndexes> =
    store.Table(),
  pub readonly grants: Grants = store.Table(),
  pub readonly namings: store.Table<NamingKey, Naming> = store.Table(),
}

pub Registry is store.Tables {
  grants as store
    .key_version(2, by: old_versions.grant_to_v2)
    .key_version(3, by: old_versions.grant_to_v3)
    .key_version(4, by: old_versions.grant_to_v4)
}

pub fn Registry.new() -> Registry { Registry {} }

// Whether a walk under a title's key reaches all of that title's grants.
pub spec fn is_filed_by_title(grants: Grants) -> Bool {
  every key: GrantKey {
    if grants.row(key) is some(grant) { title_of(key) == grant.title.key }
  }
}

pub spec fn has_no_collision(grants: Grants) -> Bool {
  every a: GrantKey {
    every b: GrantKey {
      if a != b and grants.row(a) is some(first) and grants.row(b) is some(second) {
        not first.collides_with(second.value)
      }
    }
  }
}

pub spec fn is_sound(grants: Grants) -> Bool {
  is_filed_by_title(grants) and has_no_collision(grants)
}

// A line of a term sheet, and a grant that it collides with. That one is either stored, or on an
// earlier line of the same sheet.
pub data Collision { line: Int, other: GrantKey }

spec fn is_key_of(key: GrantKey, id: Str, term: Term) -> Bool {
  title_of(key) == term.grant.title.key and contract_of(key) == id and line_of(key) == term.line
}

spec fn has_all(grants: Grants, id: Str, terms: [Term]) -> Bool {
  every term in terms {
    grants.row((term.grant.title.key, id, term.line)) is some(stored)
      and identical(stored.value, term.grant)
  }
}

// Whether every grant in `was` is still there, and any other is one of the terms.
spec fn adds_only(grants: Grants, was: Grants, id: Str, terms: [Term]) -> Bool {
  every key: GrantKey {
    identical(grants.row(key), was.row(key))
      or (was.row(key) is none and grants.row(key) is some(added) and any term in terms {
        is_key_of(key, id, term) and identical(added.value, term.grant)
      })
  }
}

// Whether `grant` collides with the grant at `key`, which is stored or else is one of the terms.
spec fn collides_at(grant: Grant, key: GrantKey, stored: Grants, id: Str, terms: [Term]) -> Bool {
  (stored.row(key) is some(other) and grant.collides_with(other.value))
    or any term in terms { is_key_of(key, id, term) and grant.collides_with(term.grant) }
}

spec fn is_real(collision: Collision, stored: Grants, id: Str, terms: [Term]) -> Bool {
  any term in terms {
    term.line == collision.line
      and not is_key_of(collision.other, id, term)
      and collides_at(term.grant, collision.other, stored, id, terms)
  }
}

// Stores a contract with all of its grants, unless it returns some collisions.
pub fn Registry.add(edit self, id: Str, take contract: Contract, terms: [Term]) -> List<Collision> {
  claim if result.is_empty() { has_all(@grants, id, terms) } else { identical(self, old self) }
  claim adds_only(@grants, old @grants, id, terms)
  claim identical(@namings, old @namings)
  claim if result.is_empty() {
    (old @contracts).row(id) is none
      and identical(@contracts.row(id), some(old contract))
      and @contracts.differs_only_at(old @contracts, id)
  }

  claim every collision in result { is_real(collision, old @grants, id, terms) }
  claim if is_sound(old @grants) { is_sound(@grants) }

  Trial { grants, collisions } = try_adding(@grants, id, terms)
  if collisions.is_empty() {
    @contracts.insert(id, contract)
    @grants = grants
  }

  collisions
}

// What the grants would be with each term that doesn't collide, and a collision for each that does.
pub data Trial { grants: Grants, collisions: List<Collision> }

pub fn try_adding(stored: Grants, id: Str, terms: [Term]) -> Trial {
  claim if result.collisions.is_empty() { has_all(result.grants, id, terms) }
  claim adds_only(result.grants, stored, id, terms)
  claim every collision in result.collisions { is_real(collision, stored, id, terms) }
  claim if is_sound(stored) { is_sound(result.grants) }

  var grants = copy stored, collisions = List<Collision>()
  for at, term in terms {
    invariant if collisions.is_empty() { has_all(grants, id, terms[..at]) }
    invariant every collision in collisions { is_real(collision, stored, id, terms) }
    invariant if is_sound(stored) { is_sound(grants) }
    invariant adds_only(grants, stored, id, terms)

    key: GrantKey = (term.grant.title.key, id, term.line)
    if find_collision(grants, key, term.grant) is some(other) {
      collisions.push(Collision { line: term.line, other })
    } else {
      grants.insert(key, Frozen.of(term.grant))
    }
  }

  Trial { grants, collisions }
}

// Looks for a grant that collides with `grant`, other than the one at its own `key`.
pub fn find_collision(grants: Grants, key: GrantKey, grant: Grant) -> GrantKey? {
  claim if result is some(found) {
    found != key and grants.row(found) is some(other) and grant.collides_with(other.value)
  }

  claim if result is none {
    every at: GrantKey {
      if title_of(at) == title_of(key) and at != key and grants.row(at) is some(other) {
        not grant.collides_with(other.value)
      }
    }
  }

  for row in grants.all().under(title_of(key)) {
    if grant.collides_with(row.value().value) and row.key() != key { return row.key() }
  }

  none
}

// Gives the grant at `key` a new end, unless it returns a grant that the added days collide with.
// Its other days aren't compared, since two grants that an earlier build stored may share those.
// `end` has to be after its start.
pub fn Registry.move_end(edit self, key: GrantKey, end: Date, by: Str, now: Moment) -> GrantKey? {
  claim identical(@contracts, old @contracts) and identical(@namings, old @namings)
  claim @grants.differs_only_at(old @grants, key)
  claim if result is some(found) {
    identical(self, old self)
      and found != key
      and @grants.row(key) is some(grant)
      and grant.window.start < end
      and @grants.row(found) is some(other)
      and Grant { ..grant.value, window: Window { start: grant.window.start, end } }.collides_with(
        other.value
      )
  } else {
    (old @grants).row(key) is some(was)
      and @grants.row(key) is some(grant)
      and grant.window.end == end
      and if was.window.end == end {
        identical(self, old self)
      } else {
        grant.is_one_move_from(was.value)
      }
  }

  claim if is_sound(old @grants) { is_sound(@grants) }

  was = @grants.get(key) else panic("only a stored grant's end is moved")
  if end == was.window.end { return none }

  var moved = copy was.value
  moved.window = Window { start: was.window.start, end }
  moved.end_history.push(Move { from: was.window.end, to: end, changed_by: by, changed_at: now })
  if moved.added_since(was.window.end) is some(added)
      and find_collision(@grants, key, added) is some(other) {
    return other
  }

  @grants.put(key, Frozen.of(moved))
  none
}

// The SHA-256 of each of an upload's files.
pub data Hashes { document: Text, term_sheet: Text }

spec fn has_same_files(stored: Contract, sent: Hashes) -> Bool {
  stored.document.sha256 == sent.document and stored.term_sheet_sha256 == sent.term_sheet
}

// Returns the id of the contract that was uploaded with the same two files.
pub fn Registry.find_same_upload(self, sent: Hashes) -> Text? {
  // What's found is acknowledged in place of the upload, which would be lost if the two differed.
  claim if result is some(id) {
    @contracts.row(id) is some(stored) and has_same_files(stored, sent)
  }

  claim if result is none {
    every id: Text {
      if @contracts.row(id) is some(stored) { not has_same_files(stored, sent) }
    }
  }

  (found, _) = try @contracts.find(it => it.files, (sent.document, sent.term_sheet))
  found
}

// Returns a contract's grants, in the order of its term sheet.
pub fn Registry.grants_in(self, contract_id: Str) -> List<(GrantKey, Frozen<Grant>)> {
  @grants
    .all_with_key(it => it.contract, contract_id)
    .to_list()
    .sorted_by(((key, _)) => line_of(key))
}

pub fn Registry.grant_on(self, contract_id: Str, line: Int) -> (GrantKey, Frozen<Grant>)? {
  @grants_in(contract_id).first_where(((key, _)) => line_of(key) == line)
}

// The licensee in the last place of a contract's history. Claims use this, and the code doesn't.
pub spec fn Registry.last_named(self, contract_id: Text) -> Text? {
  place = @namings.count_in(:under(contract_id))
  if 0 <= place <= Int.max_value() { @namings.row((contract_id, place))?.licensee } else { none }
}

// Returns the id of the broadcaster that a contract belongs to now, or none while it's open.
pub fn Registry.licensee_of(self, contract_id: Str) -> Text? {
  claim result == @last_named(contract_id)

  @namings.get((contract_id, @namings.count_under(contract_id)))?.licensee
}

// Adds to a contract's history, unless it already has that licensee.
pub fn Registry.name_licensee(edit self, contract_id: Str, take naming: Naming) {
  claim @last_named(contract_id) == (old naming).licensee
  claim every other: Text {
    if other != contract_id { @last_named(other) == (old self).last_named(other) }
  }

  claim if (old self).last_named(contract_id) == (old naming).licensee { identical(self, old self) }

  claim identical(@contracts, old @contracts) and identical(@grants, old @grants)

  if @licensee_of(contract_id) == naming.licensee { return }
  @namings.insert((contract_id, @namings.count_under(contract_id) + 1), naming)
}

// Whose a contract is, from one broadcaster's side.
pub type Standing = own | open | rival

pub fn Registry.standing(self, contract_id: Str, broadcaster: Str) -> Standing {
  claim (result is :open) == (@last_named(contract_id) is none)
  claim (result is :own) == (@last_named(contract_id) == broadcaster)

  licensee = @licensee_of(contract_id) else return :open
  if licensee == broadcaster { :own } else { :rival }
}

// A stored grant, with its key.
pub data Filed { key: GrantKey, grant: Frozen<Grant> }

pub spec fn Registry.has_filed(self, filed: Filed) -> Bool {
  @grants.row(filed.key) is some(stored) and stored.value == filed.grant.value
}

pub spec fn is_in_key_order(grants: [Filed]) -> Bool {
  every j in 0..grants.size {
    every i in 0..j { grants[i].key < grants[j].key }
  }
}

// Returns the grants that are filed under a title's key, in the order that they were stored.
pub fn Registry.grants_of(self, title: Str) -> List<Filed> {
  claim every filed in result { @has_filed(filed) and title_of(filed.key) == title }
  claim every key: GrantKey {
    if @grants.row(key) is not none and title_of(key) == title {
      any filed in result { filed.key == key }
    }
  }

  claim is_in_key_order(result)

  var found = List<Filed>()
  for row in @grants.all().under(title) {
    invariant every filed in found { @has_filed(filed) and title_of(filed.key) == title }
    invariant every key: GrantKey {
      if @grants.row(key) is not none
          and title_of(key) == title
          and not _rest.rows_left().has(key) {
        any filed in found { filed.key == key }
      }
    }

    found.push(Filed { key: row.key(), grant: row.value() })
  }

  found
}
