// Each booking's earlier times, and what a change that moves one has to do.
part of state

// `from` is the times that the booking had before. Moves are kept apart from their booking's row,
// which a spray rewrites as it closes it, so that no number of them can keep it out of the log.
pub data Move { by: Text, at: Moment, reason: Reason, from: Period }

fn moves_only_own(before: State, after: State, caller: Str) -> Bool {
  after.moves.all_changes(before.moves, ((field, id, _), _, _) => {
    before.bookings.get((field, id))?.booked_by == caller
  })
}

fn earlier_times_are_kept(before: State, after: State, caller: Str, now: Moment) -> Bool {
  moves_are_recorded = after.bookings.all_changes(before.bookings, (key, earlier, new) => {
    earlier is none
      or earlier?.period == new?.period
      or after.moves.count_under(key) > before.moves.count_under(key)
  })

  moves_are_true = after.moves.all_changes(before.moves, ((field, id, _), earlier, new) => {
    match (earlier, new, before.bookings.get((field, id))) {
      (none, some(moved), some(booked)) => booked.status is :open
        and moved.from == booked.period
        and moved.by == caller
        and moved.at == now
      else => false
    }
  })

  moves_are_recorded and moves_are_true
}

// A change that moves a booking may move or add no other, since two could each fit and together go
// over.
fn moves_are_allowed(before: State, after: State, now: Moment) -> Bool {
  after.bookings.all_changes(before.bookings, ((field, id), earlier, new) => match (earlier, new) {
    (some(booked), some(booking)) if booking.period != booked.period => {
      refusal = plans.refusal_of_move(before, field, id, booked, booking.period, now)
      refusal is none
        and after.moves.size() == before.moves.size() + 1
        and after.bookings.size() == before.bookings.size()
    }
    else => true
  })
}
