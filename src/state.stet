// The stored data, and the rules that every change to it has to pass. Each table's rows, and the
// functions behind its rules, are in a part under state/.
import error
import json { Json }
import server/saved_state { Tx }
import server/store
import ./amounts { SeasonLimit }
import ./applications { Application, Period, Portion, Source }
import ./labels { Label }
import ./names { Name }
import ./plans
import ./seasons { Calendar }
import ./totals { total_of }
import ./waiting

part state/people, state/fields, state/labels, state/sprays, state/dispatches
part state/bookings, state/moves, state/history

pub type Reason = Text where not it.is_blank() and it.size <= 2_000, "needs 1 to 2,000 bytes"

// Who put a mistake right, when and why.
pub data Correction { by: Text, at: Moment, reason: Reason }
pub Correction is Json

pub type State {
  pub people: store.Table<Text, Person, store.InMemory, PersonIndexes> = store.Table(),

  pub fields: store.Table<Text, Field, store.InMemory, FieldIndexes> = store.Table(),

  // These two are keyed by `names.key_of` their names.
  pub ingredients: store.Table<Text, Ingredient, store.InMemory, IngredientIndexes> = store.Table(),
  pub labels: store.Table<Text, Label> = store.Table(),

  // This is keyed by the label's key and an id.
  pub old_labels: store.Table<(Text, Text), OldLabel> = store.Table(),

  // These three are keyed by field and id.
  pub sprays: store.Table<(Text, Text), Spray, store.InMemory, SprayIndexes> = store.Table(),
  pub dispatches: store.Table<(Text, Text), Dispatch> = store.Table(),
  pub bookings: store.Table<(Text, Text), Booking, store.InMemory, BookingIndexes> = store.Table(),

  // This is keyed by the booking's key and an id.
  pub moves: store.Table<(Text, Text, Text), Move> = store.Table(),

  pub calendar: Calendar = Calendar { first_month: 1 },
}

pub State is store.Tables

// Returns an ingredient that a label lists.
pub fn State.ingredient(self, key: Str) -> Ingredient {
  @ingredients.get(key) else panic("a label lists only known ingredients")
}

pub const database = saved_state.Database<State>.new()

pub State is saved_state.Stored {
  // A token may be revoked while a request that used it is still running.
  fn check_caller(self, user: saved_state.AppUser, _now: Moment) {
    hash = user.key_hash else return
    if @people.find(it => it.token_hash, hash) is none {
      fail error.new(401, code: "token_revoked")
    }
  }

  fn rules(before: State, after: State, edit tx: Tx) {
    // A new table won't compile until it's listed here.
    State {
      people,
      fields,
      ingredients,
      labels,
      old_labels: _,
      sprays,
      dispatches,
      bookings: _,
      moves: _,
      calendar,
    } = after

    // A proof doesn't know the caller's role, so the rules that ask for it are only checked.
    by_manager = tx.role >= Role.manager.rank

    // People.
    tx.guard_rule(
      "only a manager issues or revokes a token",
      by_manager or people.all_changes(before.people, (_, _, _) => false),
    )

    // The calendar. The change that `main` makes as it starts is the only one with no caller.
    kept_calendar = tx.keeps_rule(
      "no caller moves the season's boundary",
      calendar == before.calendar or tx.user_id == "",
    )
    proved require kept_calendar

    // Fields, and the two rules that they share with other tables.
    kept_fields = tx.keeps_rule(
      "a field is kept as it was added",
      fields.all_old_rows(before.fields, _ => false),
    )
    proved require kept_fields

    kept_fields_are_known = tx.keeps_rule(
      "a spray, a crew or a booking is on a known field",
      fields_are_known(before, after),
    )
    proved require kept_fields_are_known

    kept_names_differ = tx.keeps_rule(
      "no field or ingredient is given a name that looks like another's",
      names_differ(before, after),
    )
    proved require kept_names_differ

    // Ingredients, labels and their old figures.
    tx.guard_rule(
      "only a manager sets a limit",
      by_manager or ingredients.all_changes(before.ingredients, (_, _, _) => false),
    )

    tx.guard_rule(
      "only a manager enters a label",
      by_manager or labels.all_changes(before.labels, (_, _, _) => false),
    )

    kept_figures = tx.keeps_rule("nobody removes a limit or a label", figures_stay(before, after))
    proved require kept_figures

    kept_actives_are_known =
      tx.keeps_rule("a label lists only known ingredients", actives_are_known(before, after))
    proved require kept_actives_are_known

    kept_history =
      tx.keeps_rule("a corrected label's old figures are kept", old_figures_are_kept(before, after))
    proved require kept_history

    // Sprays.
    tx.guard_rule(
      "only a manager voids a spray",
      by_manager or sprays.all_old_rows(before.sprays, _ => false),
    )

    kept_sprays = tx.keeps_rule(
      "a logged spray is kept as it is, but for being voided",
      sprays_are_kept(before, after),
    )
    proved require kept_sprays

    // Dispatches.
    tx.guard_rule(
      "only a manager sends a crew or calls it off",
      by_manager or dispatches.all_changes(before.dispatches, (_, _, _) => false),
    )

    kept_dispatches = tx.keeps_rule(
      "a dispatch is kept as it is, but for being called off",
      dispatches_are_kept(before, after, tx.now),
    )
    proved require kept_dispatches

    kept_crews_are_cleared = tx.keeps_rule(
      "a crew is sent only once every spray has worn off",
      crews_are_cleared(before, after),
    )
    proved require kept_crews_are_cleared

    kept_crews_avoid_bookings = tx.keeps_rule(
      "no crew is sent that an open booking holds",
      crews_avoid_bookings(before, after, tx.now),
    )
    proved require kept_crews_avoid_bookings

    // Bookings.
    tx.guard_rule(
      "only a manager or whoever booked it cancels a booking",
      by_manager or cancels_only_own(before, after, tx.user_id),
    )

    kept_bookings = tx.keeps_rule(
      "a booking is kept as it is, but for being moved, closed or reopened by a void",
      bookings_are_kept(before, after, tx.user_id),
    )
    proved require kept_bookings

    kept_bookings_are_approved = tx.keeps_rule(
      "a booking is saved only if it's approved",
      bookings_are_approved(before, after, tx.now),
    )
    proved require kept_bookings_are_approved

    kept_stay_in_season = tx.keeps_rule(
      "no booking is saved or moved across two seasons",
      bookings_stay_in_season(before, after),
    )
    proved require kept_stay_in_season

    kept_done_are_logged = tx.keeps_rule(
      "a booking is done only as a spray that matches it is logged",
      done_are_logged(before, after),
    )
    proved require kept_done_are_logged

    kept_voids_reopen =
      tx.keeps_rule("no booking stays done as its spray is voided", voids_reopen(before, after))
    proved require kept_voids_reopen

    // Bookings' moves.
    tx.guard_rule(
      "only a manager or whoever booked it moves a booking",
      by_manager or moves_only_own(before, after, tx.user_id),
    )

    kept_moves = tx.keeps_rule(
      "a moved booking's earlier times are kept",
      earlier_times_are_kept(before, after, tx.user_id, tx.now),
    )
    proved require kept_moves

    kept_moves_are_allowed = tx.keeps_rule(
      "no booking is moved onto a crew or over a limit",
      moves_are_allowed(before, after, tx.now),
    )
    proved require kept_moves_are_allowed
  }
}
