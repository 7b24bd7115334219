// An HTTP service that logs a farm's sprays, and keeps picking crews out until the waiting periods
// have passed. NOTES.md lists the rules that must always hold.

import cores
import settings
import system
import time
import server/config
import server/http
import server/rules
import server/saved_state
import ./access
import ./bookings
import ./clearance
import ./dispatches
import ./fields
import ./ingredients
import ./people
import ./plans
import ./products
import ./sprays
import ./state { database, Role }
import ./usage

fn add_routes(edit router: http.Router<Text>) {
  // Nobody gets in without a token.
  claim before http.Router.adds(_, route, _) {
    route.entry is :credential | :staff or route.text == "GET /healthz"
  }

  // All that an applicator may save is a field, a spray or a booking.
  claim before http.Router.adds(_, route, _) {
    if route.writes {
      route.entry is :staff
        or route.text == "POST /fields"
        or route.text == "POST /fields/:field/sprays"
        or route.text == "POST /fields/:field/bookings"
        or route.text == "POST /fields/:field/bookings/:id/cancel"
        or route.text == "POST /fields/:field/bookings/:id/move"
    }
  }

  people.add_routes(edit router)
  fields.add_routes(edit router)
  ingredients.add_routes(edit router)
  products.add_routes(edit router)
  sprays.add_routes(edit router)
  clearance.add_routes(edit router)
  dispatches.add_routes(edit router)
  usage.add_routes(edit router)
  plans.add_routes(edit router)
  bookings.add_routes(edit router)
  router.health("/healthz", () => true)
}

// If the month can't be saved the start fails, since the next one would go back to the old month.
fn keep_first_month(month: time.Month) {
  database.change(rules.no_caller(), (state, tx) => {
    state.calendar.first_month = month
    tx.allow_when_full()
  })
}

fn main() {
  system.private_file_modes()  // so that this machine's other users can't read what it saves
  host = settings.host("HOST") else "127.0.0.1"
  port = settings.port("PORT") else 8080
  owner_token = access.read_owner_token()
  first_month = settings.int("SEASON_START_MONTH", 1, 12)
  http_config = http.Config { max_body: 65_536, staff_role: Role.manager.rank }

  // Check the settings first, since opening the data may upgrade it, and that can't be undone.
  http_config.validate(host)
  with saved_state.Store = database.open() {
    if first_month is some(month) { keep_first_month(month) }
    cores.each(config.core_count(port), _ => {
      http.serve(
        host,
        port,
        http_config,
        request => access.sign_in(request, owner_token),
        http.coded_errors,
        add_routes,
        store: database.upkeep(),
      )
    })
  }
}
