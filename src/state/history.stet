// Reading a field's history as lists of applications. What's named `logged` is about its unvoided
// sprays, and what's named `booked` about its open bookings.
part of state

// Whether this is a product of an unvoided spray in the field's log, with the label that's stored
// for it.
pub spec fn State.has_logged(self, field: Str, application: Application) -> Bool {
  application.source is :spray(id)
    and @sprays.row((field, id)) is some(spray)
    and spray.voided is none
    and application.period == spray.period
    and spray.mix.has(application.portion)
    and application.label == @labels.row(application.portion.product)
}

// Whether this is a product of one of the field's open bookings, with the label that's stored for
// it.
pub spec fn State.has_booked(self, field: Str, application: Application) -> Bool {
  application.source is :booking(id)
    and @bookings.row((field, id)) is some(booking)
    and booking.status is :open
    and application.period == booking.period
    and booking.mix.has(application.portion)
    and application.label == @labels.row(application.portion.product)
}

pub spec fn State.has_logged_or_booked(self, field: Str, application: Application) -> Bool {
  @has_logged(field, application) or @has_booked(field, application)
}

pub spec fn is_logged_on(row: ((Text, Text), Spray), field: Str) -> Bool {
  row.0.0 == field and row.1.voided is none
}

pub spec fn is_booked_on(row: ((Text, Text), Booking), field: Str) -> Bool {
  row.0.0 == field and row.1.status is :open
}

// One application for each entry of the mix, so two that are equal both count.
pub spec fn State.in_mix(
  self,
  source: Source,
  period: Period,
  mix: [Portion],
) -> List<Application> {
  mix.map(portion => Application { source, period, portion, label: @labels.row(portion.product) })
}

pub fn State.applications_of(
  self,
  source: Source,
  period: Period,
  mix: [Portion],
) -> List<Application> {
  claim every application: Application {
    result.has(application)
      == (application.source == source
        and application.period == period
        and mix.has(application.portion)
        and application.label == @labels.row(application.portion.product))
  }

  claim identical(result, @in_mix(source, period, mix))

  mix.map(portion => Application { source, period, portion, label: @labels.get(portion.product) })
}

// A spray or a booking.
pub trait Entry: Copy + Owned {
  pure ends_at(self) -> Moment

  // What it puts on its field. The claims go by this, so it's written apart from `applications`.
  spec stands_for(self, state: State, id: Text) -> List<Application>

  pure applications(self, state: State, id: Text) -> List<Application>
    claim identical(result, @stands_for(state, id))
    claim every application in result { application.period.ends_at == @ends_at() }
}

pub Spray is Entry {
  fn ends_at(self) -> Moment { @period.ends_at }

  spec fn stands_for(self, state: State, id: Text) -> List<Application> {
    if @voided is none { state.in_mix(:spray(id), @period, @mix) } else { [] }
  }

  fn applications(self, state: State, id: Text) -> List<Application> {
    if @voided is none { state.applications_of(:spray(id), @period, @mix) } else { [] }
  }
}

pub Booking is Entry {
  fn ends_at(self) -> Moment { @period.ends_at }

  spec fn stands_for(self, state: State, id: Text) -> List<Application> {
    if @status is :open { state.in_mix(:booking(id), @period, @mix) } else { [] }
  }

  fn applications(self, state: State, id: Text) -> List<Application> {
    if @status is :open { state.applications_of(:booking(id), @period, @mix) } else { [] }
  }
}

pub spec fn State.in_row<T: Entry>(self, row: ((Text, Text), T)) -> List<Application> {
  ((_, id), entry) = row
  entry.stands_for(self, id)
}

pub fn State.applications_in<T: Entry>(self, rows: [((Text, Text), T)]) -> List<Application> {
  claim identical(result, rows.flat_map(row => @in_row(row)))
  claim every ingredient: Text {
    total_of(result, ingredient) == rows.sum(row => total_of(@in_row(row), ingredient))
  }

  rows.flat_map((((_, id), entry)) => entry.applications(self, id))
}

// Returns the field's log: each of its unvoided sprays once, under its key.
pub fn State.logged_rows(self, field: Str) -> List<((Text, Text), Spray)> {
  claim identical(result, @sprays.entries().filter(row => is_logged_on(row, field)))
  claim every application: Application {
    @has_logged(field, application) == any row in result { @in_row(row).has(application) }
  }

  rows = @sprays.all_with_key(it => it.field, field).to_list()
  spec all = @sprays.entries()
  spec own = all.filter(row => is_logged_on(row, field))
  prove every row in rows { own.has(row) }
  prove every row in own { rows.has(row) }
  prove all.strictly_sorted((a, b) => a.0 < b.0)
  proof same_members_sorted(rows, own, (a, b) => a.0 < b.0)
  prove every application: Application {
    if @has_logged(field, application) {
      any row in rows { @in_row(row).has(application) }
    }
  } by {
    if application.source is :spray(id) and @sprays.row((field, id)) is some(spray) {
      prove rows.has(((field, id), spray))
      prove @in_row(((field, id), spray)).has(application)
    }
  }

  rows
}

// Returns each of the field's open bookings once, under its key.
pub fn State.booked_rows(self, field: Str) -> List<((Text, Text), Booking)> {
  claim identical(result, @bookings.entries().filter(row => is_booked_on(row, field)))
  claim every application: Application {
    @has_booked(field, application) == any row in result { @in_row(row).has(application) }
  }

  rows = @bookings.all_with_key(it => it.field, field).to_list()
  spec all = @bookings.entries()
  spec own = all.filter(row => is_booked_on(row, field))
  prove every row in rows { own.has(row) }
  prove every row in own { rows.has(row) }
  prove all.strictly_sorted((a, b) => a.0 < b.0)
  proof same_members_sorted(rows, own, (a, b) => a.0 < b.0)
  prove every application: Application {
    if @has_booked(field, application) {
      any row in rows { @in_row(row).has(application) }
    }
  } by {
    if application.source is :booking(id) and @bookings.row((field, id)) is some(booking) {
      prove rows.has(((field, id), booking))
      prove @in_row(((field, id), booking)).has(application)
    }
  }

  rows
}

// Returns each product of each unvoided spray on the field. Labels are looked up now and not when a
// spray is logged, so one that's entered later covers the sprays before it.
pub fn State.logged_on(self, field: Str) -> List<Application> {
  claim every application in result { @has_logged(field, application) }
  claim every application: Application {
    if @has_logged(field, application) { result.has(application) }
  }

  // Totals also need each to be there the right number of times.
  claim identical(
    result,
    @sprays.entries().filter(row => is_logged_on(row, field)).flat_map(row => @in_row(row)),
  )

  @applications_in(@logged_rows(field))
}

// Returns each product of each open booking on the field, with its label as it stands now.
pub fn State.booked_on(self, field: Str) -> List<Application> {
  claim every application in result { @has_booked(field, application) }
  claim every application: Application {
    if @has_booked(field, application) { result.has(application) }
  }

  @applications_in(@booked_rows(field))
}
