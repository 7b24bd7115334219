// The crews that were sent, and what a change may do to them.
part of state

fn dispatches_are_kept(before: State, after: State, now: Moment) -> Bool {
  after.dispatches.all_changes(before.dispatches, (_, earlier, new) => match (earlier, new) {
    (none, some(dispatch)) => dispatch.called_off is none
    (some(sent), some(dispatch)) =>
      sent == Dispatch { ..dispatch, called_off: none } and dispatch.called_off?.at == now
    (_, none) => false
  })
}

fn crews_are_cleared(before: State, after: State) -> Bool {
  after.dispatches.all_changes(before.dispatches, ((field, _), earlier, new) => {
    match (earlier, new) {
      (none, some(dispatch)) =>
        waiting.holds(after.applications_on(field), dispatch.period.starts_at).is_empty()
      else => true
    }
  })
}

fn crews_avoid_bookings(before: State, after: State, now: Moment) -> Bool {
  after.dispatches.all_changes(before.dispatches, ((field, _), earlier, new) => {
    match (earlier, new) {
      (none, some(dispatch)) =>
        waiting.flags(after.booked_on(field), dispatch.period, now).is_empty()
      else => true
    }
  })
}
