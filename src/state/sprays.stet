// The log of sprays, and what a change may do to it.
part of state

fn sprays_are_kept(before: State, after: State) -> Bool {
  after.sprays.all_changes(before.sprays, (_, earlier, new) => match (earlier, new) {
    (none, some(spray)) => spray.voided is none
    (some(logged), some(spray)) => logged == Spray { ..spray, voided: none }
    (_, none) => false
  })
}
