// Booked sprays, and what a change may do to them.
part of state

// A booking that's done has the id of the spray that closed it.
pub type Status = open | done(Text) | cancelled(Correction)

pub data Booking {
  period: Period,
  mix: List<Portion>,
  booked_by: Text,
  booked_at: Moment,
  status: Status = :open,
}

// A booked spray may end up to this long before its booking starts, or at any later time.
const early_allowance = 24h

// Whether this could be the spray that was booked. Its rates and its other products don't matter.
pub fn Spray.matches(self, booking: Booking) -> Bool {
  @period.ends_at + early_allowance >= booking.period.starts_at
    and @mix.any(sprayed => booking.mix.any(booked => booked.product == sprayed.product))
}

pub data BookingIndexes {
  // Only open bookings are in these two, so closed ones cost nothing when a field is judged.
  field: store.Index<Text>,
  start: store.Index<(Moment, Text)>,

  // This finds a booking that's done by its spray's key.
  spray: store.Index<(Text, Text)>,
}

pub BookingIndexes is store.Indexes<(Text, Text), Booking> {
  fn add_keys(edit self, key: (Text, Text), booking: Booking) {
    if booking.status is :open {
      @field.add(key.0)
      @start.add((booking.period.starts_at, key.1))
    }

    if booking.status is :done(spray) { @spray.add_unique((key.0, spray)) }
  }
}

fn cancels_only_own(before: State, after: State, caller: Str) -> Bool {
  after.bookings.all_changes(before.bookings, (_, earlier, new) => {
    new?.status is not some(:cancelled(_)) or earlier?.booked_by == caller
  })
}

fn bookings_are_kept(before: State, after: State, caller: Str) -> Bool {
  after.bookings.all_changes(before.bookings, ((field, _), earlier, new) => match (earlier, new) {
    (none, some(booking)) => booking.status is :open and booking.booked_by == caller
    (some(booked), some(booking)) => match booked.status {
      :open => {
        is_closed = booked == Booking { ..booking, status: :open }
        is_moved = booked == Booking { ..booking, period: booked.period }
        is_closed or is_moved
      }
      :done(spray) => booking == Booking { ..booked, status: :open }
        and before.sprays.get((field, spray))?.voided is none
        and after.sprays.get((field, spray))?.voided is not none
      :cancelled(_) => false
    }
    (_, none) => false
  })
}

// A change may add only one, since two could each fit and together go over.
fn bookings_are_approved(before: State, after: State, now: Moment) -> Bool {
  after.bookings.all_changes(before.bookings, ((field, _), earlier, new) => match (earlier, new) {
    (none, some(booking)) => {
      answer = plans.check_booking(before, field, booking.period, booking.mix, now)
      answer.approved and after.bookings.size() == before.bookings.size() + 1
    }
    else => true
  })
}

// Older bookings may span two, and so may any once the first month has changed.
fn bookings_stay_in_season(before: State, after: State) -> Bool {
  after.bookings.all_changes(before.bookings, (_, earlier, new) => {
    booking = new else return true
    earlier?.period == booking.period or after.calendar.is_in_one_season(booking.period)
  })
}

fn done_are_logged(before: State, after: State) -> Bool {
  after.bookings.all_changes(before.bookings, ((field, _), _, new) => {
    booking = new else return true
    :done(id) = booking.status else return true
    after.sprays.get((field, id)) is some(spray)
      and spray.matches(booking)
      and not before.sprays.has((field, id))
  })
}

// Without `inline`, the prover can't follow this through the loop in test/long_history.stet.
inline fn voids_reopen(before: State, after: State) -> Bool {
  after.sprays.all_changes(before.sprays, (key, _, new) => {
    new?.voided is none or after.bookings.count_by(it => it.spray, key) == 0
  })
}
