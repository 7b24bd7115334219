// The stored data, and the rules that every change to it has to pass.
import server/saved_state { Tx }
import server/store
import ./names { Name }

pub data Field { name: Name }
pub data FieldIndexes { name: store.Index<Text> }

pub FieldIndexes is store.Indexes<Text, Field> {
  // With two fields of one name, a spray could be logged on one and a crew sent to the other.
  fn add_keys(edit self, _id: Text, field: Field) { @name.add_unique(names.key_of(field.name)) }
}

pub type State {
  pub fields: store.Table<Text, Field, store.InMemory, FieldIndexes> = store.Table(),
}

pub State is store.Tables

pub const database = saved_state.Database<State>.new()

pub State is saved_state.Stored {
  fn rules(before: State, after: State, edit tx: Tx) {
    // A new table won't compile until it's listed here.
    State { fields } = after

    tx.guard_rule("a field is kept as it was added", fields.all_old_rows(before.fields, _ => false))
  }
}
