// Ingredients and labels, and what a change may do to them.
part of state

pub data Ingredient { name: Name, limit: SeasonLimit }
pub data IngredientIndexes { bare_name: store.Index<Text> }

pub IngredientIndexes is store.Indexes<Text, Ingredient> {
  fn add_keys(edit self, _key: Text, ingredient: Ingredient) {
    @bare_name.add(names.bare_key_of(ingredient.name))
  }
}

// The figures that a label had before it was corrected.
pub data OldLabel { label: Label, correction: Correction }

fn figures_stay(before: State, after: State) -> Bool {
  after.ingredients.all_changes(before.ingredients, (_, _, new) => new is not none)
    and after.labels.all_changes(before.labels, (_, _, new) => new is not none)
}

fn actives_are_known(before: State, after: State) -> Bool {
  after.labels.all_new_values(
    before.labels,
    label => label.actives,
    actives => actives.all(active => after.ingredients.has(active.ingredient)),
  )
}

fn old_figures_are_kept(before: State, after: State) -> Bool {
  has_history = after.labels.all_changes(before.labels, (key, earlier, _) => {
    earlier is none or after.old_labels.count_under(key) > before.old_labels.count_under(key)
  })

  history_is_true = after.old_labels.all_changes(before.old_labels, ((key, _), _, new) => {
    new?.label == before.labels.get(key)
  })

  has_history and history_is_true and after.old_labels.all_old_rows(before.old_labels, _ => false)
}
