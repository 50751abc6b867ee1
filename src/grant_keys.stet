// What identifies a stored grant.

// The key of the grant's title, its contract's id, and its line in that contract's term sheet. It's
// a tuple because the store can walk a title's grants only by a tuple's first part. So read it by
// the functions below, and not by position.
pub type GrantKey = (Text, Text, Int)

pub fn title_of(key: GrantKey) -> Str { key.0 }
pub fn contract_of(key: GrantKey) -> Str { key.1 }
pub fn line_of(key: GrantKey) -> Int { key.2 }

// Claims read keys by these functions too, so a slip in one could otherwise go unnoticed.
pub proof fn each_reads_its_own_part(title: Text, contract: Text, line: Int) {
  claim title_of((title, contract, line)) == title
  claim contract_of((title, contract, line)) == contract
  claim line_of((title, contract, line)) == line
}
