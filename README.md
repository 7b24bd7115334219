# Spray and Harvest Clearance

This is an HTTP service for one fruit farm, which gives the people who spray and the people who send
out pickers the same picture of each field.

Managers enter each product's label. That gives its active ingredients, the reentry interval before
anyone may walk in, and the preharvest interval before fruit may be picked. They also set a seasonal
limit per acre for each ingredient. Applicators book sprays ahead, and log them when they're
finished. The service refuses a booking that would go over a limit, whichever products the
ingredient comes in, and it refuses to send a crew until every waiting period has passed. A spray
that really happened is always logged, and any crew that it makes unsafe is flagged.

## Running it

You need Stet, curl and Python 3. Build the server, and start it with a token for the farm's owner.
It keeps its data in the folder `data`.

```sh
stet build
export OWNER_TOKEN=$(python3 -c 'import secrets; print(secrets.token_hex(16))')
tmp/main &
curl -s --retry 5 --retry-connrefused 127.0.0.1:8080/healthz; echo
```

The example uses two helpers. `api` makes a request as the owner, and `hour N` writes the start and
end of a job that takes 45 minutes, about N hours from now.

```sh
api() { curl -s "127.0.0.1:8080$1" -H "Authorization: Bearer $OWNER_TOKEN" --json "$2"; echo; }
hour() {
  h=$(python3 -c "import time; print(time.strftime('%FT%H', time.gmtime(time.time() + $1 * 3600)))")
  echo "\"starts_at\": \"$h:00:00Z\", \"ends_at\": \"$h:45:00Z\""
}
```

Enter an ingredient with its limit, a product's label and a field.

```sh
api /ingredients '{"name": "Captan", "limit_lb_per_acre": 32}'
api /products '{"name": "Captan 80", "reentry_hours": 24, "preharvest_days": 3,
  "concentration_unit": "percent", "ingredients": [{"name": "Captan", "concentration": 80}]}'
field=$(api /fields '{"name": "North"}' | cut -d'"' -f4)
```

Book a spray for two hours from now, and try to send a crew tomorrow.

```sh
mix='"products": [{"name": "Captan 80", "rate_per_acre": 5, "unit": "lb"}]'
booking=$(api /fields/$field/bookings "{$(hour 2), $mix}" | sed 's/.*"booking":{"id":"//; s/".*//')
api /fields/$field/dispatches "{$(hour 28), \"crew\": \"Blue\"}"
```

The booking holds the field, so the crew gets 409, with the cause and the earliest safe time. Your
ids and times will differ.

```json
{"error":"not_cleared","message":"the field isn't safe to pick until 2027-01-10T11:45:00.000Z",
 "earliest_safe_at":"2027-01-10T11:45:00.000Z",
 "holds":[{"spray":null,"booking":"…","product":"Captan 80","cause":"preharvest",
           "until":"2027-01-10T11:45:00.000Z"}]}
```

Suppose that the spray went on early, and has just finished. Log it, and name its booking.

```sh
api /fields/$field/sprays "{$(hour -1), $mix, \"booking\": \"$booking\"}"
```

The receipt says that the booking is closed, that no crew is at risk, and how much Captan is left.

```json
{"spray":{"id":"…",…},"booking_closed":true,"unsafe_dispatches":[],
 "usage":{"season":2027,"first_month":1,"ingredients":[{"name":"Captan",
   "limit_lb_per_acre":32.000000,"used_lb_per_acre":4.000000,"booked_lb_per_acre":0.000000,
   "left_lb_per_acre":28.000000,"over_limit":false}],"uncounted":[]}}
```

The logged spray now holds the field for three days. A crew for after that is sent, with 201.

```sh
api /fields/$field/dispatches "{$(hour 72), \"crew\": \"Blue\"}"
```

### Settings

| Variable | Meaning |
|-|-|
| `OWNER_TOKEN` | This is required, and has at least 16 bytes. It signs in as the manager `owner`, who issues the other tokens. |
| `SEASON_START_MONTH` | A season is twelve months from midnight UTC on the first of this month, wherever the farm is. The month is kept with the data, and only a start with another changes it. A start without it uses the kept month, or 1 if none was ever kept. Usage and plan answers show it as `first_month`. |
| `DATA` | This is the data's folder, which is `data` by default. |
| `HOST`, `PORT`, `HOSTS` | The first two say where it listens, which is 127.0.0.1:8080 by default. `HOSTS` lists the host names that it answers to. |

## Routes

Every route but `GET /healthz` needs `Authorization: Bearer TOKEN`. Those marked M are for managers
only, and the others are for applicators too.

| Route | | Body | What it does |
|-|-|-|-|
| `POST /people` | M | `name`, `role` | Adds a `manager` or an `applicator`, and returns their `token`, once. |
| `DELETE /people/:id/token` | M | | Revokes their token. |
| `POST /ingredients` | M | `name`, `limit_lb_per_acre` | Adds an ingredient. |
| `PUT /ingredients/:name/limit` | M | `limit_lb_per_acre` | Changes its limit. |
| `POST /products` | M | A label, as above | Adds a product. |
| `POST /label-corrections` | M | `label`, `reason` | Replaces a label's figures, for logged sprays and open bookings too, and keeps the old ones. |
| `POST /fields` | | `name` | Adds a field. |
| `POST /fields/:id/plan-checks` | | `starts_at`, `ends_at`, `products` | Checks a planned spray, and saves nothing. It answers 200, or 409 with `over_limit` or `cannot_count`, and warns of `dispatches_at_risk`. |
| `POST /fields/:id/bookings` | | The same | Books a plan. It answers as a plan check does, but with 201 and the `booking`, or with 409 `crew_at_risk` where that would only warn. |
| `POST /fields/:id/bookings/:id/cancel` | | `reason` | Cancels a booking, for a manager or whoever booked it. It returns the booking, or 409 with `not_open`. |
| `POST /fields/:id/bookings/:id/move` | | `starts_at`, `ends_at`, `reason` | Moves a booking, for the same people. It returns the booking, or 409 with `not_open`, `crew_at_risk`, `over_limit` or `cannot_count`. |
| `POST /fields/:id/sprays` | | A plan's, and optionally `booking` | Logs a finished spray. Its receipt has the `spray`, `booking_closed`, the `unsafe_dispatches` that it causes, and the season's `usage`. |
| `POST /fields/:id/sprays/:id/void` | M | `reason` | Voids a spray that was logged by mistake. It stays in the log, but no longer holds a crew, flags one or counts toward a limit. |
| `POST /fields/:id/dispatches` | M | `crew`, `starts_at`, `ends_at` | Sends a crew, from now if `starts_at` is left out. It answers 201, or 409 with `not_cleared`. |
| `POST /fields/:id/dispatches/:id/call-off` | M | | Records that the crew won't go in, or has just come out. |
| `GET /fields/:id/clearance?at=&until=` | | | Says whether a crew would be cleared, and if not, why and from when. Without `until`, the visit is one instant. Any other name in the query, or an empty value, gets 400 with that name in `field`. |
| `GET /fields/:id/usage?season=` | | | Says how much of each ingredient is used, booked and left. A season is named by the year in which it begins. |

These are the lists that `GET` returns.

| List | Its order |
|-|-|
| A field's `sprays`, `bookings` and `dispatches` | They're newest first. |
| `/people`, `/fields` | They're in the order that they were added. |
| `/ingredients`, `/products` | They go by name, ignoring case. |
| `/label-corrections` | It goes by product name, with each product's oldest first. |
| `/open-bookings` | It has the farm's open bookings, earliest start first. One that's moved while you read the pages may be on two of them or on none. |
| `/unsafe-dispatches?ends_after=` | It has the farm's flagged dispatches, field by field. |

A list has `items` and `next`, and takes `?limit=` (from 1 to 200) and `?from=NEXT`. A page of large
items may end short of its limit, so read on until `next` is `null`.

Send a write with an `Idempotency-Key` header to make retrying it safe for a day.

### Bookings

A booking's `status` is `open` until a spray closes it (`done`, with that `spray`'s id) or it's
`cancelled`. While it's open it counts toward the limits as a logged spray would. It holds a crew if
it starts before they leave and its intervals haven't both passed when they go in. So the earliest
safe time depends on the visit's length, and may lie between two bookings. **Once it's past its end,
an open booking holds every crew that leaves after its start,** with the cause `not_logged`. So name
the booking when you log its spray, and cancel it if you forgot to. If it was rained off, move it.

A spray closes the booking that it names only if the two match. That means that it has at least one
of the booking's products, ignoring case and outer spaces, and ends no more than 24 hours before the
booking's current start. It may be later by any amount, and its rates, its other products and who
logs it don't matter. **So a wrong spray within those bounds still closes the booking.** Any other
is logged all the same, with `booking_closed` false, and the booking stays open.

**Voiding the spray that closed a booking reopens it,** with its id, times and moves, and no
`spray`. It's then like any open booking, so name it when you enter the spray again, or else cancel
it. A void is never refused for a crew or a limit, and the crews that the booking would hold are
flagged.

A move changes only a booking's times. The booking's `moves` lists each one, oldest first, with
`by`, `at`, `reason` and the times that it was moved `from`. A move is refused if its new times
would hold a crew, or if it's into another season where it wouldn't be approved. The 409 has the
same shape as a refused booking's, and the booking stays where it was. **Moving a booking that's
under way lifts its hold at once, so first log whatever was sprayed.**

A plan check, a booking or a move needs valid times, which end now or later, and start and end in
one season. Any others get 400, with `ends_at` in `field`. Split a plan that spans two seasons, and
end the first part before the season turns, since that instant is in the new season. A logged spray
may span two, and counts where it ends.

### Names, times and units

A new field's name is taken if it matches another field's once case, every kind of space and the
invisible characters U+00AD, U+200B to U+200D, U+2060 and U+FEFF are ignored. The same goes for
ingredients. The answer is 409 `name_taken`, and `existing` has that field's `id` and `name`, or
that ingredient's `name`. A name with nothing else in it gets 400. Names are kept and shown as
typed. **A misspelling, an abbreviation or a look-alike letter still adds a separate field,** whose
sprays hold no crew on the real one, so look in `GET /fields` first.

Times are RFC 3339, and one whose year isn't four plain digits gets 400, with its name in `field`. A
dry product's `concentration_unit` is `percent`, and its rates are in `lb` or `oz`. A liquid's is
`lb_per_gal`, and its rates are in US `gal`, `qt`, `pt` or `fl_oz`. Rates and concentrations have up
to four decimal places, and limits have up to six.

## What's proved

`stet prove` shows that these hold for every input. **The proofs are about decisions and stored
data, and requests and replies are only tested.** That covers reading the times, rates, ids, label
figures and queries that were sent, matching a product's name to its label, reading the clock,
answering a repeated request, and writing replies and pages. The proofs trust Stet's libraries for
storage, dates and signing in, and say nothing of a call that panics, or runs out of time or memory.
Below, "logged sprays" leaves out the voided ones.

- **Clearing a crew.** A field is cleared exactly when the reentry and preharvest intervals have
  passed for every logged spray, and no open booking holds the visit. A crew is then sent, and
  otherwise gets 409. No route can save a new dispatch to a field that isn't cleared for it.
- **Refusing a crew.** The causes are exactly the intervals still running and the labels missing,
  for the logged sprays and the bookings that hold the visit. A booking that's past its end gives
  `not_logged` instead. Once the causes are over, every logged spray has worn off, though another
  booking may hold the field by then. The earliest safe time is the first start, from the one asked
  for, at which a visit that long is cleared. There's none only if a missing label or a booking
  that's past its end rules out every later start.
- **Flagging a crew.** A dispatch is flagged exactly when a logged spray or an open booking of its
  field starts before the crew leaves, and hasn't worn off when they go in. A booking that's past
  its end never wears off. The flags give exactly those causes. Calling a crew off hides no time
  before the call, and a crew that never went in isn't flagged. The search for the crews that a
  spray or a plan puts at risk misses none, and the farm's list judges each dispatch rightly. It's
  only tested that a receipt searches for the right spray, and that a list's pages reach every
  dispatch.
- **Keeping to the limits.** A plan with valid times is approved exactly when each ingredient that
  it adds stays within its seasonal limit, and nothing in the plan or the field's season lacks a
  label or has the wrong kind of unit. The total counts each of the field's logged sprays and open
  bookings that ends in that season once, across products and units, with no rounding. The figures
  beside the verdict are only tested.
- **Logging a spray.** Recording a well-formed spray fails only if its field is unknown or it ends
  over an hour in the future. Once it's saved, no error in its receipt is passed on as a refusal.
  It's only tested that the route refuses it for nothing else, that it reaches the disk, and that it
  still gets 201 if its receipt runs out of memory.
- **Keeping the records.** No route removes or rewrites a spray, a dispatch or a field, but for
  voiding a spray or calling a crew off, once. Nor does any remove or rewrite a booking, but for
  moving it while it's open, closing it and reopening it. Sprays, dispatches and bookings are always
  on a known field, and a corrected label's old figures are always kept.
- **Booking a spray.** A booking with valid times is saved exactly when its plan would be approved
  and it would hold none of the field's crews. Otherwise it gets 409, and nothing is saved. No route
  can save any other new booking. A booking that a void reopens isn't judged again.
- **Moving a booking.** A valid move to other times is allowed exactly when they would hold none of
  the crews, and the booking either stays in its season or would be approved in the new one. So no
  move takes a season over a limit, but one within a season that's over already is allowed, as is a
  valid one to the same times. Any other valid move gets 409 and changes nothing, and no route can
  save it. That a move's other refusals change nothing is only tested. A move changes nothing of a
  booking but its times, and they never change without a record of the earlier times, who changed
  them and when. No route removes or rewrites that record.
- **Closing a booking.** A spray closes just the open booking that it names, and does so exactly
  when they match. No route can make a booking `done` but by logging a new spray on its field that
  matches it. What counts as a match is only tested. No route can void that spray without reopening
  the booking just as it was, or reopen a booking in any other way. That a void is never refused for
  a crew or a limit is only tested.
- **Seasons.** A plan check gives a verdict only if the plan starts and ends in one season. No route
  can save a new booking that spans two, or move one to other times that do. The 400 is only tested,
  as is refusing a move to the times that such a booking has already. No change that's made for a
  caller alters the stored first month, which seasons go by. That a start keeps the month that it's
  given, and otherwise leaves it alone, is only tested.
- **Access.** Every route but `/healthz` asks for a token. Every route that saves is for staff only,
  except those that add a field, log a spray, and make, move or cancel a booking. That staff means
  managers, and matching a token to its holder, are only tested.
- **Names.** No route can add a field or an ingredient whose name is another's, once both are
  stripped of case, spaces and the invisible characters listed above. The stripping itself is only
  tested, on every character. So is accepting every other name.

## What's only tested

Who may make a change isn't proved, but it's checked on every change to the data. Only managers
change tokens, limits, labels and dispatches, or void a spray. Only a manager or whoever booked it
cancels or moves a booking.

`stet test --scripts` tests these, as well as what's called only tested above.

- **The server agrees with a plain model,** which shows that the routes read requests and write
  replies faithfully, that names are matched, and that pages miss nothing. The test compares each
  hold, flag, verdict and season's usage. It goes through late sprays and labels, bookings that are
  moved, closed, reopened or left open, voids, call-offs, corrections, new limits, repeated
  requests, power cuts, and restarts with any first month or none.
- **An acknowledged spray survives crashes, power cuts and disk faults.** Under the same faults, a
  start keeps its month. A spray and the closing of its booking are saved together or not at all, as
  are a void and the reopening. Two moves of one booking lose no earlier time, and their retries add
  no move.
- **Races end safely.** The tests race a spray with dispatches, a booking or a move with another or
  with a crew, sprays with a cancel, a void with a crew and a spray, and a request with the revoking
  of its token.
- **Each route refuses those who may not call it.**
- **Drawn input is read rightly.** No time makes a request fail, and only years of four digits are
  read, wherever a time is sent. Clearance answers for the visit that its query asks about, or gets
  400.
- **A spray is logged under strain.** One is logged on a field with 30,000 of the largest sprays. A
  small spray and its new field are saved when memory is nearly full, though a very large mix then
  gets 507.
- **Stores that earlier builds wrote still open.** Names that look alike work as they did, the
  requests that those builds stored can be repeated, and a void reopens a booking which they closed.

It's neither proved nor tested that a spray may use the store's reserve when the disk is nearly
full. A disk that takes no writes at all gives 507, and the spray has to be sent again. Nor does any
test run a receipt into its time limit, though one runs it out of memory.

## Very large logs

A spray is saved before its receipt is worked out. If the receipt's `unsafe_dispatches` or `usage`
would take too much time or memory, that part is `null`, which means unknown.

A field's log has no cap, but a request that needs all of it has to fit it in 256 MiB. That holds
5,000 sprays of the largest size, each of 20 products with 20 ingredients, but not 10,000. Past
that, sprays are still logged, but the field's clearance and dispatches get an error, so no crew is
sent. So does the farm's unsafe list when it reaches a dispatch to that field, though each other
field's own list still works. A call-off there is saved, and answered with 500. Voided sprays take
no room, so voiding the excess puts all of that right.

Open bookings have no cap either. They share that room, even those that a void reopens, and closed
ones take none. A booking is judged while other writes wait, which takes about half a second if
those 5,000 sprays are all in its season. The same goes for a move into that season.

## Data from earlier builds

The server opens any data that an earlier build wrote.

- If that build didn't keep the season's first month, give `SEASON_START_MONTH` at the first start.
  Once a month other than 1 is kept, such a build refuses the data.
- Data from before bookings opens with none, and once one is saved, those builds refuse it. The same
  goes for moves.
- Fields or ingredients whose names look alike stay apart, if they were stored before such names
  were refused.
- A booking stays `done` if its spray was voided by a build that didn't reopen bookings.
- If you go back to an earlier build, it answers 500 to a repeat of a spray that this one logged,
  until that request's key expires. The spray stays in the log, once.
