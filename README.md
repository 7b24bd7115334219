# Spray and Harvest Clearance

An HTTP service for one fruit farm. It logs sprays, keeps picking crews out of a field until every
waiting period has passed, and tracks seasonal limits by active ingredient across products. A spray
that's booked ahead reserves its share of those limits, and keeps crews out too.

## Running it

    stet build
    export OWNER_TOKEN=$(python3 -c 'import secrets; print(secrets.token_hex(16))')
    tmp/main &

| Setting | Meaning |
|-|-|
| `OWNER_TOKEN` | Required, 16 bytes or more. It signs in as the manager `owner`, who issues the other tokens |
| `SEASON_START_MONTH` | A season is twelve months from midnight UTC on the first of this month. It's kept with the data, and a start with another is the only way to change it. A start without it uses the kept month, or 1 if none was ever kept |
| `DATA` | The data's folder, `data` by default |
| `HOST`, `PORT`, `HOSTS` | Where it listens, 127.0.0.1:8080 by default, and the host names that it answers to |

If the data is from a build that didn't keep the month, give it at the first start. Once a month
other than 1 is kept, such a build refuses the data. A field's usage, a receipt's `usage` and a
plan's answer have `first_month` beside `season`, to show which is in force. Data from before
bookings opens with none, and once one is saved, those builds refuse it. The same goes for moves.

Enter a label and a field, log a spray, and try to send a crew:

    api() { curl -s "127.0.0.1:8080$1" -H "Authorization: Bearer $OWNER_TOKEN" ${2:+--json "$2"}; echo; }
    api /ingredients '{"name": "Captan", "limit_lb_per_acre": 32}'
    api /products '{"name": "Captan 80", "reentry_hours": 24, "preharvest_days": 3,
      "concentration_unit": "percent", "ingredients": [{"name": "Captan", "concentration": 80}]}'
    field=$(api /fields '{"name": "North"}' | cut -d'"' -f4)
    api /fields/$field/sprays '{"starts_at": "2026-08-01T06:00:00Z", "ends_at": "2026-08-01T08:00:00Z",
      "products": [{"name": "Captan 80", "rate_per_acre": 5, "unit": "lb"}]}'
    api /fields/$field/dispatches '{"crew": "Blue",
      "starts_at": "2026-08-03T07:00:00Z", "ends_at": "2026-08-03T15:00:00Z"}'

The crew is refused with 409:

    {"error":"not_cleared","message":"the field isn't safe to pick until 2026-08-04T08:00:00.000Z",
     "earliest_safe_at":"2026-08-04T08:00:00.000Z",
     "holds":[{"spray":"…","booking":null,"product":"Captan 80","cause":"preharvest",
               "until":"2026-08-04T08:00:00.000Z"}]}

## Routes

All but `GET /healthz` need `Authorization: Bearer TOKEN`. Those marked M are for managers only.

| Route | | Body, and what it does |
|-|-|-|
| `POST /people` | M | `name`, `role` (`manager` or `applicator`). Returns their `token`, once |
| `DELETE /people/:id/token` | M | Revokes it |
| `POST /ingredients` | M | `name`, `limit_lb_per_acre` |
| `PUT /ingredients/:name/limit` | M | `limit_lb_per_acre` |
| `POST /products` | M | A label, as above |
| `POST /label-corrections` | M | `label`, `reason`. Replaces a label's figures, for logged sprays and open bookings too |
| `POST /fields` | | `name` |
| `POST /fields/:id/plan-checks` | | A spray, as above. Answers 200, or 409 with `over_limit` or `cannot_count`, and warns of `dispatches_at_risk` |
| `POST /fields/:id/bookings` | | A plan. Answers as a plan check does, but with 201 and the `booking`, or with 409 `crew_at_risk` where that would only warn |
| `POST /fields/:id/bookings/:id/cancel` | | `reason`. For a manager or whoever booked it. Returns the booking, or 409 with `not_open` |
| `POST /fields/:id/bookings/:id/move` | | `starts_at`, `ends_at`, `reason`. For a manager or whoever booked it. Returns the booking, or 409 with `not_open`, `crew_at_risk`, `over_limit` or `cannot_count` |
| `POST /fields/:id/sprays` | | A finished spray, and optionally the id of the `booking` that it closes. Returns the `spray`, `booking_closed`, the `unsafe_dispatches` that it causes, and the season's `usage`. Either of the last two is `null` if it couldn't be worked out |
| `POST /fields/:id/sprays/:id/void` | M | `reason`. For a spray that was logged by mistake. Reopens the booking that it closed |
| `POST /fields/:id/dispatches` | M | `crew`, `starts_at` (now if left out), `ends_at`. Answers 201, or 409 with `not_cleared` |
| `POST /fields/:id/dispatches/:id/call-off` | M | Records that the crew won't go in, or has just come out |
| `GET /fields/:id/clearance?at=&until=` | | Whether a crew would be cleared, and if not, why and from when. Without `until`, the visit is one instant. Any other name in the query, or an empty value, gets 400 with that name in `field` |
| `GET /fields/:id/usage?season=` | | Each ingredient's use, what's booked and what's left. A season is named by the year in which it begins |
| `GET /unsafe-dispatches?ends_after=` | | The farm's flagged dispatches, field by field |
| `GET /open-bookings` | | The farm's open bookings, earliest start first |

`GET` also lists `/people`, `/ingredients`, `/products`, `/label-corrections`, `/fields`, and a
field's `sprays`, `bookings` and `dispatches`, newest first. A list has `items` and `next`, and
takes `?limit=` (up to 200) and `?from=NEXT`. A page of large items may end short of its limit, so
read on until `next` is `null`. Send a write with an `Idempotency-Key` header to make retrying it
safe for a day.

A booking's `status` is `open` until a spray closes it (`done`, with that `spray`'s id) or it's
`cancelled`. While it's open it counts toward the limits as a logged spray would. It holds a crew if
it starts before they leave and its intervals haven't both passed when they go in, so the earliest
safe time depends on the visit's length, and may lie between two bookings. **Once it's past its end,
an open booking holds every crew that leaves after its start,** with the cause `not_logged`. So name
the booking when you log its spray, and cancel it if you forgot to. If it was rained off, move it.

A spray closes the booking that it names only if it has at least one of the booking's products,
ignoring case and outer spaces, and ends no more than 24 hours before the booking's current start.
It may be later by any amount, and its rates, its other products and who logs it don't matter. **So
a wrong spray within those bounds still closes the booking.** Any other is logged all the same, with
`booking_closed` false, and the booking stays open.

**Voiding the spray that closed a booking reopens it,** with its id, times and moves, and no
`spray`. It's then like any open booking, so name it when you enter the spray again, or else cancel
it. A void is never refused for a crew or a limit, and the crews that the booking would hold are
flagged.

A move changes only a booking's times. Its `moves` lists each one, oldest first, with `by`, `at`,
`reason` and the times that it was moved `from`. **A move is refused if its new times would hold a
crew, or if it's into another season where it wouldn't be approved.** The 409 has the same shape as
a refused booking's, and the booking stays where it was. One that's moved while you read the pages
of `/open-bookings` may be on two of them or on none.

A plan check, a booking or a move whose start and end are in different seasons gets 400, with
`ends_at` in `field`. **Split such a plan in two,** and end the first part before the season turns,
since that instant is in the new season. A logged spray may span two, and counts where it ends.

A new field's name is taken if it matches another field's once case, every kind of space and the
invisible characters U+00AD, U+200B to U+200D, U+2060 and U+FEFF are ignored, and the same goes for
ingredients. The answer is 409 `name_taken`, and `existing` has that field's `id` and `name`, or
that ingredient's `name`. A name with nothing else in it gets 400. Names are kept and shown as
typed, and twins that were stored before this rule stay apart. **A misspelling or an abbreviation
still adds a separate field,** whose sprays hold no crew on the real one, so look in `GET /fields`
first.

Times are RFC 3339, and one whose year isn't four plain digits gets 400, with its name in `field`. A
dry product's `concentration_unit` is `percent`, and its rates are in `lb` or `oz`. A liquid's is
`lb_per_gal`, and its rates are in US `gal`, `qt`, `pt` or `fl_oz`. Rates and concentrations have up
to four decimal places, and limits six.

## What's proved

The numbers are those of the rules in NOTES.md. Three things go for all of them:

- **The proofs are about decisions and stored data. Requests and replies are only tested.** That
  covers reading the times, rates, ids and label figures that were sent, matching a product's name
  to its label, reading the clock, answering a repeated request, and writing replies and pages.
- They trust Stet's libraries for storage, dates and signing in. They say nothing of a call that
  panics, or that runs out of time or memory.
- Voided sprays and closed bookings don't count. "Logged sprays" leaves the voided ones out.

1. **Clearing a crew.** A field is cleared exactly when both intervals have passed for every logged
   spray, and no open booking holds the visit. A crew is then sent, and otherwise gets 409. No route
   can save a new dispatch to a field that isn't cleared for it.
2. **Refusing a crew.** The causes are exactly the intervals still running and the labels missing,
   for the logged sprays and the bookings that hold the visit. A booking that's past its end gives
   `not_logged` instead. Once the causes are over, every logged spray has worn off, though another
   booking may hold the field by then. The earliest safe time is the first start, from the one asked
   for, at which a visit that long is cleared. There's none only if a missing label or a booking
   that's past its end rules out every later start.
3. **Limits.** A plan with valid times is approved exactly when each ingredient that it adds stays
   within its limit, and nothing in the plan or the field's season lacks a label or has the wrong
   kind of unit. The total counts each of the field's logged sprays and open bookings that ends in
   that season once, across products and units, with no rounding. The figures beside the verdict are
   only tested.
4. **Logging a spray.** Recording a well-formed spray fails only if its field is unknown or it ends
   over an hour in the future. Once it's saved, no error in its receipt is passed on as a refusal.
   It's only tested that the route refuses it for nothing else, that it reaches the disk, and that
   it still gets 201 if its receipt runs out of memory. No route removes or rewrites a spray, a
   dispatch or a field, but for voiding a spray or calling a crew off, once. Sprays and dispatches
   are always on a known field, and a corrected label's old figures are always kept.
5. **Flags.** A dispatch is flagged exactly when a logged spray or an open booking of its field
   starts before the crew leaves, and hasn't worn off when they go in. A booking that's past its end
   never wears off. The flags give exactly those causes. Calling a crew off hides no time before the
   call, and a crew that never went in isn't flagged. The search for the crews that a spray or a
   plan puts at risk misses none, and the farm's list judges each dispatch rightly. It's only tested
   that a receipt searches for the right spray, and that a list's pages reach every dispatch.
6. **Access.** Every route but `/healthz` asks for a token. Every route that saves is for staff
   only, except those that add a field, log a spray, and make, move or cancel a booking. That staff
   means managers, and matching a token to its holder, are only tested.
7. **Names.** No route can add a field or an ingredient whose name is another's, once both are
   stripped of case, spaces and the invisible characters. The stripping itself is only tested, on
   every character. So is accepting every other name.
8. **Seasons.** No change that's made for a caller alters the stored first month, which seasons go
   by. That a start keeps the month that it's given, and otherwise leaves it alone, is only tested.
9. **Older data.** Nothing is proved about opening it. It's tested.
10. **Bookings and moves.** A booking with valid times is saved exactly when its plan would be
    approved and it would hold none of the field's crews. Otherwise it gets 409, and nothing is
    saved. A valid move to other times is allowed exactly when they would hold none of the crews,
    and the booking either stays in its season or would be approved in the new one. So no move takes
    a season over a limit, but one within a season that's over already is allowed, as is one to the
    same times. No route can save any other new booking or move. A booking that a void reopens isn't
    judged again.
11. **Closing a booking.** No route removes or rewrites a booking, but for moving it while it's
    open, closing it and reopening it. A spray closes just the open booking that it names, and does
    so exactly when they match. No route can make a booking `done` but by logging a new spray on its
    field that matches it. What counts as a match is only tested. No route can void that spray
    without reopening the booking just as it was, or reopen a booking in any other way. That a void
    is never refused for a crew or a limit is only tested.
12. **Who may move a booking** isn't proved. It's checked on every change.
13. **A booking's history.** A move changes nothing of a booking but its times. They never change
    without a record of the earlier times, who changed them and when. No route removes or rewrites
    that record.
14. **Refusing a move.** One that's refused for a crew or a limit gets 409 and changes nothing. The
    other refusals are only tested.
15. **Asking for clearance.** Nothing is proved about reading the query. It's tested on drawn ones.
16. **Spanning two seasons.** A plan check gives a verdict only if the plan starts and ends in one
    season. No route can save a new booking that spans two, or move one to other times that do. The
    400 is only tested, as is refusing a move to the times that such a booking has already.

## What's only tested, or checked at run time

- **Tested against a plain model:** that the routes read requests and write replies faithfully, that
  names are matched, and that pages miss nothing. It compares each hold, flag, verdict and season's
  usage, through late sprays and labels, bookings that are moved, closed, reopened or left open,
  voids, call-offs, corrections, new limits, repeated requests, power cuts, and restarts with any
  first month or none.
- **Tested:** that an acknowledged spray survives crashes, power cuts and disk faults, and that one
  is logged on a field with 30,000 of the largest sprays. That a small spray and its new field are
  saved when memory is nearly full, though a very large mix then gets 507. Also who may call each
  route, a token that's revoked during a request, a spray that races with dispatches, a booking or a
  move that races with another or with a crew, sprays that race with a cancel, and a void that races
  with a crew and a spray.
- **Tested on drawn input:** that no time makes a request fail, and that only years of four digits
  are read, wherever a time is sent.
- **Tested under faults:** that a start keeps its month through crashes, power cuts and a bad disk,
  and that a spray and the closing of its booking are saved together or not at all, as are a void
  and the reopening. Also that two moves of one booking lose no earlier time, and their retries add
  no move.
- **Tested on stores that earlier builds wrote:** that they open, that twins work as they did, and
  that a void reopens a booking which they closed.
- **Checked on every change:** only managers change tokens, limits, labels and dispatches, or void a
  spray. Only a manager or whoever booked it cancels or moves a booking.
- **Neither:** that a spray may use the store's reserve when the disk is nearly full. A
  disk that takes no writes at all gives 507, and the spray has to be sent again. Nor does any test
  run a receipt into its time limit, though one runs it out of memory.

A request that needs a field's whole log has to fit it in 256 MiB. That holds 5,000 sprays of the
largest size, each of 20 products with 20 ingredients, but not 10,000. Past that, sprays are still
logged, but the field's clearance and dispatches get an error, so no crew is sent. So does the
farm's unsafe list when it reaches a dispatch to that field, though each other field's own list
still works. A call-off there is saved, and answered with 500. Voided sprays take no room, so
voiding the excess puts all of that right. Open bookings share that room, even those that a void
reopens, and closed ones take none. A booking is judged while other writes wait, which takes about
half a second if those 5,000 sprays are all in its season. The same goes for a move into that
season.
