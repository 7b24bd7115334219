// The farm's fields, and what a change may do to them.
part of state

pub data Field { name: Name }
pub data FieldIndexes { name: store.Index<Text>, bare_name: store.Index<Text> }

pub FieldIndexes is store.Indexes<Text, Field> {
  // With two fields of one name, a spray could be logged on one and a crew sent to the other.
  // Older rows may share a bare name, so a unique index of those would keep the store from opening.
  fn add_keys(edit self, _id: Text, field: Field) {
    @name.add_unique(names.key_of(field.name))
    @bare_name.add(names.bare_key_of(field.name))
  }
}

// A spray that's filed under any other key would hold no crew.
fn fields_are_known(before: State, after: State) -> Bool {
  after.sprays.all_changes(before.sprays, ((field, _), earlier, _) => {
    earlier is not none or after.fields.has(field)
  })
    and after.dispatches.all_changes(before.dispatches, ((field, _), earlier, _) => {
      earlier is not none or after.fields.has(field)
    })
    and after.bookings.all_changes(before.bookings, ((field, _), earlier, _) => {
      earlier is not none or after.fields.has(field)
    })
}

fn names_differ(before: State, after: State) -> Bool {
  after.fields.all_new_values(
    before.fields,
    field => field.name,
    name => after.fields.count_by(it => it.bare_name, names.bare_key_of(name)) <= 1,
  )
    and after.ingredients.all_new_values(
      before.ingredients,
      ingredient => ingredient.name,
      name => after.ingredients.count_by(it => it.bare_name, names.bare_key_of(name)) <= 1,
    )
}
