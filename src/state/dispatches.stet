// The crews that were sent, and what a change may do to them.
part of state

pub data CallOff { by: Text, at: Moment }
pub CallOff is Json

pub data Dispatch {
  crew: Name,
  period: Period,
  sent_by: Text,
  sent_at: Moment,
  called_off: CallOff? = none,
}

// Returns the time that the crew is in the field, or none if it was called off before it went in.
pub fn Dispatch.visit(self) -> Period? {
  // Calling a crew off never hides time that it has already spent there.
  claim every instant: Moment {
    (result is some(visit) and visit.starts_at <= instant < visit.ends_at)
      == (@period.starts_at <= instant < @period.ends_at
        and not (@called_off is some(off) and off.at <= instant))
  }

  // A crew that never went in has no visit, not even an empty one, which a spray could flag.
  claim (result is none) == (@called_off is some(early) and early.at <= @period.starts_at)

  off = @called_off else return @period
  if off.at <= @period.starts_at { return none }
  Period { ..@period, ends_at: min(@period.ends_at, off.at) }
}

fn dispatches_are_kept(before: State, after: State, now: Moment) -> Bool {
  after.dispatches.all_changes(before.dispatches, (_, earlier, new) => match (earlier, new) {
    (none, some(dispatch)) => dispatch.called_off is none
    (some(sent), some(dispatch)) =>
      sent == Dispatch { ..dispatch, called_off: none } and dispatch.called_off?.at == now
    (_, none) => false
  })
}

fn crews_are_cleared(before: State, after: State) -> Bool {
  after.dispatches.all_changes(before.dispatches, ((field, _), earlier, new) => {
    match (earlier, new) {
      (none, some(dispatch)) =>
        waiting.holds(after.logged_on(field), dispatch.period.starts_at).is_empty()
      else => true
    }
  })
}

fn crews_avoid_bookings(before: State, after: State, now: Moment) -> Bool {
  after.dispatches.all_changes(before.dispatches, ((field, _), earlier, new) => {
    match (earlier, new) {
      (none, some(dispatch)) =>
        waiting.flags(after.booked_on(field), dispatch.period, now).is_empty()
      else => true
    }
  })
}
