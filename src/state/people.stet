// The people who have been given tokens.
part of state

// A manager may do all that an applicator may. `rank` is the role's number in the server library.
pub table Role | rank: Int {
  applicator   | 1
  manager      | 2
}

pub Role is Json

// Someone whose token is revoked keeps their row, since the records name them by its id.
pub data Person { name: Name, role: Role, token_hash: Text? }
pub data PersonIndexes { token_hash: store.Index<Text> }

pub PersonIndexes is store.Indexes<Text, Person> {
  fn add_keys(edit self, _id: Text, person: Person) {
    if person.token_hash is some(hash) { @token_hash.add_unique(hash) }
  }
}
