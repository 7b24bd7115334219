// The log of sprays, and what a change may do to it.
part of state

// A spray that's voided didn't happen as it was logged. It stays in the log, and counts for
// nothing.
pub data Spray {
  period: Period,
  mix: List<Portion>,
  logged_by: Text,
  logged_at: Moment,
  voided: Correction? = none,
}

// Voided sprays aren't in this, so they cost nothing when a field's log is read.
pub data SprayIndexes { field: store.Index<Text> }

pub SprayIndexes is store.Indexes<(Text, Text), Spray> {
  fn add_keys(edit self, key: (Text, Text), spray: Spray) {
    if spray.voided is none { @field.add(key.0) }
  }
}

fn sprays_are_kept(before: State, after: State) -> Bool {
  after.sprays.all_changes(before.sprays, (_, earlier, new) => match (earlier, new) {
    (none, some(spray)) => spray.voided is none
    (some(logged), some(spray)) => logged == Spray { ..spray, voided: none }
    (_, none) => false
  })
}
