// The stored data, and the rules that every change to it has to pass.
import error
import json { Json }
import server/saved_state { Tx }
import server/store
import ./amounts { SeasonLimit }
import ./applications { Application, Period, Portion, Source }
import ./labels { Label }
import ./names { Name }
import ./plans
import ./seasons { Calendar }
import ./totals { total_of }
import ./waiting

part state/history

// A manager may do all that an applicator may. `rank` is the role's number in the server library.
pub table Role | rank: Int {
  applicator   | 1
  manager      | 2
}

pub Role is Json

// Someone whose token is revoked keeps their row, since the records name them by its id.
pub data Person { name: Name, role: Role, token_hash: Text? }
pub data PersonIndexes { token_hash: store.Index<Text> }

pub PersonIndexes is store.Indexes<Text, Person> {
  fn add_keys(edit self, _id: Text, person: Person) {
    if person.token_hash is some(hash) { @token_hash.add_unique(hash) }
  }
}

pub data Field { name: Name }
pub data FieldIndexes { name: store.Index<Text>, bare_name: store.Index<Text> }

pub FieldIndexes is store.Indexes<Text, Field> {
  // With two fields of one name, a spray could be logged on one and a crew sent to the other.
  // Older rows may share a bare name, so a unique index of those would keep the store from opening.
  fn add_keys(edit self, _id: Text, field: Field) {
    @name.add_unique(names.key_of(field.name))
    @bare_name.add(names.bare_key_of(field.name))
  }
}

pub data Ingredient { name: Name, limit: SeasonLimit }
pub data IngredientIndexes { bare_name: store.Index<Text> }

pub IngredientIndexes is store.Indexes<Text, Ingredient> {
  fn add_keys(edit self, _key: Text, ingredient: Ingredient) {
    @bare_name.add(names.bare_key_of(ingredient.name))
  }
}

pub type Reason = Text where not it.is_blank() and it.size <= 2_000, "needs 1 to 2,000 bytes"

// Who put a mistake right, when and why.
pub data Correction { by: Text, at: Moment, reason: Reason }
pub Correction is Json

// The figures that a label had before it was corrected.
pub data OldLabel { label: Label, correction: Correction }

// A spray that's voided didn't happen as it was logged. It stays in the log, and counts for
// nothing.
pub data Spray {
  period: Period,
  mix: List<Portion>,
  logged_by: Text,
  logged_at: Moment,
  voided: Correction? = none,
}

// Voided sprays aren't in this, so they cost nothing when a field's log is read.
pub data SprayIndexes { field: store.Index<Text> }

pub SprayIndexes is store.Indexes<(Text, Text), Spray> {
  fn add_keys(edit self, key: (Text, Text), spray: Spray) {
    if spray.voided is none { @field.add(key.0) }
  }
}

// A booking that's done has the id of the spray that closed it.
pub type Status = open | done(Text) | cancelled(Correction)

pub data Booking {
  period: Period,
  mix: List<Portion>,
  booked_by: Text,
  booked_at: Moment,
  status: Status = :open,
}

// A booked spray may end up to this long before its booking starts, or at any later time.
const early_allowance = 24h

// Whether this could be the spray that was booked. Its rates and its other products don't matter.
pub fn Spray.matches(self, booking: Booking) -> Bool {
  @period.ends_at + early_allowance >= booking.period.starts_at
    and @mix.any(sprayed => booking.mix.any(booked => booked.product == sprayed.product))
}

pub data BookingIndexes {
  // Only open bookings are in these two, so closed ones cost nothing when a field is judged.
  field: store.Index<Text>,
  start: store.Index<(Moment, Text)>,

  // This finds a booking that's done by its spray's key.
  spray: store.Index<(Text, Text)>,
}

pub BookingIndexes is store.Indexes<(Text, Text), Booking> {
  fn add_keys(edit self, key: (Text, Text), booking: Booking) {
    if booking.status is :open {
      @field.add(key.0)
      @start.add((booking.period.starts_at, key.1))
    }

    if booking.status is :done(spray) { @spray.add_unique((key.0, spray)) }
  }
}

// `from` is the times that the booking had before. Moves are kept apart from their booking's row,
// which a spray rewrites as it closes it, so that no number of them can keep it out of the log.
pub data Move { by: Text, at: Moment, reason: Reason, from: Period }

pub data CallOff { by: Text, at: Moment }
pub CallOff is Json

pub data Dispatch {
  crew: Name,
  period: Period,
  sent_by: Text,
  sent_at: Moment,
  called_off: CallOff? = none,
}

// Returns the time that the crew is in the field, or none if it was called off before it went in.
pub fn Dispatch.visit(self) -> Period? {
  // Calling a crew off never hides time that it has already spent there.
  claim every instant: Moment {
    (result is some(visit) and visit.starts_at <= instant < visit.ends_at)
      == (@period.starts_at <= instant < @period.ends_at
        and not (@called_off is some(off) and off.at <= instant))
  }

  // A crew that never went in has no visit, not even an empty one, which a spray could flag.
  claim (result is none) == (@called_off is some(early) and early.at <= @period.starts_at)

  off = @called_off else return @period
  if off.at <= @period.starts_at { return none }
  Period { ..@period, ends_at: min(@period.ends_at, off.at) }
}

pub type State {
  pub people: store.Table<Text, Person, store.InMemory, PersonIndexes> = store.Table(),

  pub fields: store.Table<Text, Field, store.InMemory, FieldIndexes> = store.Table(),

  // These two are keyed by `names.key_of` their names.
  pub ingredients: store.Table<Text, Ingredient, store.InMemory, IngredientIndexes> = store.Table(),
  pub labels: store.Table<Text, Label> = store.Table(),

  // This is keyed by the label's key and an id.
  pub old_labels: store.Table<(Text, Text), OldLabel> = store.Table(),

  // These three are keyed by field and id.
  pub sprays: store.Table<(Text, Text), Spray, store.InMemory, SprayIndexes> = store.Table(),
  pub dispatches: store.Table<(Text, Text), Dispatch> = store.Table(),
  pub bookings: store.Table<(Text, Text), Booking, store.InMemory, BookingIndexes> = store.Table(),

  // This is keyed by the booking's key and an id.
  pub moves: store.Table<(Text, Text, Text), Move> = store.Table(),

  pub calendar: Calendar = Calendar { first_month: 1 },
}

pub State is store.Tables

// Returns an ingredient that a label lists.
pub fn State.ingredient(self, key: Str) -> Ingredient {
  @ingredients.get(key) else panic("a label lists only known ingredients")
}

pub const database = saved_state.Database<State>.new()

pub State is saved_state.Stored {
  // A token may be revoked while a request that used it is still running.
  fn check_caller(self, user: saved_state.AppUser, _now: Moment) {
    hash = user.key_hash else return
    if @people.find(it => it.token_hash, hash) is none {
      fail error.new(401, code: "token_revoked")
    }
  }

  fn rules(before: State, after: State, edit tx: Tx) {
    // A new table won't compile until it's listed here.
    State {
      people,
      fields,
      ingredients,
      labels,
      old_labels,
      sprays,
      dispatches,
      bookings,
      moves,
      calendar,
    } = after

    // A proof doesn't know the caller's role, so these rules are only checked.
    by_manager = tx.role >= Role.manager.rank

    tx.guard_rule(
      "only a manager issues or revokes a token",
      by_manager or people.all_changes(before.people, (_, _, _) => false),
    )

    tx.guard_rule(
      "only a manager sets a limit",
      by_manager or ingredients.all_changes(before.ingredients, (_, _, _) => false),
    )

    tx.guard_rule(
      "only a manager enters a label",
      by_manager or labels.all_changes(before.labels, (_, _, _) => false),
    )

    tx.guard_rule(
      "only a manager voids a spray",
      by_manager or sprays.all_old_rows(before.sprays, _ => false),
    )

    tx.guard_rule(
      "only a manager sends a crew or calls it off",
      by_manager or dispatches.all_changes(before.dispatches, (_, _, _) => false),
    )

    tx.guard_rule(
      "only a manager or whoever booked it cancels a booking",
      by_manager or bookings.all_changes(before.bookings, (_, earlier, new) => {
        new?.status is not some(:cancelled(_)) or earlier?.booked_by == tx.user_id
      }),
    )

    tx.guard_rule(
      "only a manager or whoever booked it moves a booking",
      by_manager or moves.all_changes(before.moves, ((field, id, _), _, _) => {
        before.bookings.get((field, id))?.booked_by == tx.user_id
      }),
    )

    // The change that `main` makes as it starts is the only one with no caller.
    kept_calendar = tx.keeps_rule(
      "no caller moves the season's boundary",
      calendar == before.calendar or tx.user_id == "",
    )
    proved require kept_calendar

    kept_fields = tx.keeps_rule(
      "a field is kept as it was added",
      fields.all_old_rows(before.fields, _ => false),
    )
    proved require kept_fields

    names_differ = fields.all_new_values(
      before.fields,
      field => field.name,
      name => {
        fields.count_by(it => it.bare_name, names.bare_key_of(name)) <= 1
      },
    )
      and ingredients.all_new_values(
        before.ingredients,
        ingredient => ingredient.name,
        name => {
          ingredients.count_by(it => it.bare_name, names.bare_key_of(name)) <= 1
        },
      )

    kept_names_differ = tx.keeps_rule(
      "no field or ingredient is given a name that looks like another's",
      names_differ,
    )
    proved require kept_names_differ

    // A spray that's filed under any other key would hold no crew.
    fields_are_known = sprays.all_changes(before.sprays, ((field, _), earlier, _) => {
      earlier is not none or fields.has(field)
    })
      and dispatches.all_changes(before.dispatches, ((field, _), earlier, _) => {
        earlier is not none or fields.has(field)
      })
      and bookings.all_changes(before.bookings, ((field, _), earlier, _) => {
        earlier is not none or fields.has(field)
      })

    kept_fields_are_known =
      tx.keeps_rule("a spray, a crew or a booking is on a known field", fields_are_known)
    proved require kept_fields_are_known

    figures_stay = ingredients.all_changes(before.ingredients, (_, _, new) => new is not none)
      and labels.all_changes(before.labels, (_, _, new) => new is not none)
    kept_figures = tx.keeps_rule("nobody removes a limit or a label", figures_stay)
    proved require kept_figures

    actives_are_known = labels.all_new_values(
      before.labels,
      label => label.actives,
      actives => { actives.all(active => ingredients.has(active.ingredient)) },
    )

    kept_actives_are_known =
      tx.keeps_rule("a label lists only known ingredients", actives_are_known)
    proved require kept_actives_are_known

    has_history = labels.all_changes(before.labels, (key, earlier, _) => {
      earlier is none or old_labels.count_under(key) > before.old_labels.count_under(key)
    })

    history_is_true = old_labels.all_changes(before.old_labels, ((key, _), _, new) => {
      new?.label == before.labels.get(key)
    })

    kept_history = tx.keeps_rule(
      "a corrected label's old figures are kept",
      has_history and history_is_true and old_labels.all_old_rows(before.old_labels, _ => false),
    )
    proved require kept_history

    sprays_are_kept = sprays.all_changes(before.sprays, (_, earlier, new) => match (earlier, new) {
      (none, some(spray)) => spray.voided is none
      (some(logged), some(spray)) => logged == Spray { ..spray, voided: none }
      (_, none) => false
    })

    kept_sprays =
      tx.keeps_rule("a logged spray is kept as it is, but for being voided", sprays_are_kept)
    proved require kept_sprays

    dispatches_are_kept = dispatches.all_changes(before.dispatches, (_, earlier, new) => {
      match (earlier, new) {
        (none, some(dispatch)) => dispatch.called_off is none
        (some(sent), some(dispatch)) =>
          sent == Dispatch { ..dispatch, called_off: none } and dispatch.called_off?.at == tx.now
        (_, none) => false
      }
    })

    kept_dispatches =
      tx.keeps_rule("a dispatch is kept as it is, but for being called off", dispatches_are_kept)
    proved require kept_dispatches

    bookings_are_kept = bookings.all_changes(before.bookings, ((field, _), earlier, new) => {
      match (earlier, new) {
        (none, some(booking)) => booking.status is :open and booking.booked_by == tx.user_id
        (some(booked), some(booking)) => match booked.status {
          :open => {
            is_closed = booked == Booking { ..booking, status: :open }
            is_moved = booked == Booking { ..booking, period: booked.period }
            is_closed or is_moved
          }
          :done(spray) => booking == Booking { ..booked, status: :open }
            and before.sprays.get((field, spray))?.voided is none
            and sprays.get((field, spray))?.voided is not none
          :cancelled(_) => false
        }
        (_, none) => false
      }
    })

    kept_bookings = tx.keeps_rule(
      "a booking is kept as it is, but for being moved, closed or reopened by a void",
      bookings_are_kept,
    )
    proved require kept_bookings

    moves_are_recorded = bookings.all_changes(before.bookings, (key, earlier, new) => {
      earlier is none
        or earlier?.period == new?.period
        or moves.count_under(key) > before.moves.count_under(key)
    })

    moves_are_true = moves.all_changes(before.moves, ((field, id, _), earlier, new) => {
      match (earlier, new, before.bookings.get((field, id))) {
        (none, some(moved), some(booked)) => booked.status is :open
          and moved.from == booked.period
          and moved.by == tx.user_id
          and moved.at == tx.now
        else => false
      }
    })

    kept_moves = tx.keeps_rule(
      "a moved booking's earlier times are kept",
      moves_are_recorded and moves_are_true,
    )
    proved require kept_moves

    done_are_logged = bookings.all_changes(before.bookings, ((field, _), _, new) => {
      booking = new else return true
      :done(id) = booking.status else return true
      sprays.get((field, id)) is some(spray)
        and spray.matches(booking)
        and not before.sprays.has((field, id))
    })

    kept_done_are_logged =
      tx.keeps_rule("a booking is done only as a spray that matches it is logged", done_are_logged)
    proved require kept_done_are_logged

    voids_reopen = sprays.all_changes(before.sprays, (key, _, new) => {
      new?.voided is none or bookings.count_by(it => it.spray, key) == 0
    })

    kept_voids_reopen = tx.keeps_rule("no booking stays done as its spray is voided", voids_reopen)
    proved require kept_voids_reopen

    crews_are_cleared = dispatches.all_changes(before.dispatches, ((field, _), earlier, new) => {
      match (earlier, new) {
        (none, some(dispatch)) =>
          waiting.holds(after.applications_on(field), dispatch.period.starts_at).is_empty()
        else => true
      }
    })

    kept_crews_are_cleared =
      tx.keeps_rule("a crew is sent only once every spray has worn off", crews_are_cleared)
    proved require kept_crews_are_cleared

    crews_avoid_bookings = dispatches.all_changes(before.dispatches, ((field, _), earlier, new) => {
      match (earlier, new) {
        (none, some(dispatch)) =>
          waiting.flags(after.booked_on(field), dispatch.period, tx.now).is_empty()
        else => true
      }
    })

    kept_crews_avoid_bookings =
      tx.keeps_rule("no crew is sent that an open booking holds", crews_avoid_bookings)
    proved require kept_crews_avoid_bookings

    // Older bookings may span two, and so may any once the first month has changed.
    stay_in_season = bookings.all_changes(before.bookings, (_, earlier, new) => {
      booking = new else return true
      earlier?.period == booking.period or calendar.is_in_one_season(booking.period)
    })

    kept_stay_in_season =
      tx.keeps_rule("no booking is saved or moved across two seasons", stay_in_season)
    proved require kept_stay_in_season

    // A change may add only one, since two could each fit and together go over.
    bookings_are_approved = bookings.all_changes(before.bookings, ((field, _), earlier, new) => {
      match (earlier, new) {
        (none, some(booking)) => {
          answer = plans.check_booking(before, field, booking.period, booking.mix, tx.now)
          answer.approved and bookings.size() == before.bookings.size() + 1
        }
        else => true
      }
    })

    kept_bookings_are_approved =
      tx.keeps_rule("a booking is saved only if it's approved", bookings_are_approved)
    proved require kept_bookings_are_approved

    // For the same reason, a change that moves a booking may move or add no other.
    moves_are_allowed = bookings.all_changes(before.bookings, ((field, id), earlier, new) => {
      match (earlier, new) {
        (some(booked), some(booking)) if booking.period != booked.period => {
          refusal = plans.refusal_of_move(before, field, id, booked, booking.period, tx.now)
          refusal is none
            and moves.size() == before.moves.size() + 1
            and bookings.size() == before.bookings.size()
        }
        else => true
      }
    })

    kept_moves_are_allowed =
      tx.keeps_rule("no booking is moved onto a crew or over a limit", moves_are_allowed)
    proved require kept_moves_are_allowed
  }
}
