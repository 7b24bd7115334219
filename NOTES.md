# Notes

## Open questions
None.

## Rules that must always hold
1. No crew is cleared for a field until the reentry and preharvest intervals of every spray on it
   have passed.
2. When a crew is refused, I'm told why, and the earliest time that really is safe.
3. No plan or booking is approved that, with the field's logged sprays and open bookings, would take
   an ingredient over its seasonal limit, whichever products the ingredient came in. Nor is a
   booking moved into another season where it would.
4. A spray that really happened is recorded, however late or far over a limit, and is never lost.
5. Every dispatch that a spray has made unsafe, or that an open booking would now hold, is flagged,
   whichever was entered first.
6. Only managers set label figures and limits, and send out crews. Nobody gets in without a token.
7. Nobody can add a field or an ingredient whose name differs from an existing one's only by case,
   spacing or the invisible characters U+00AD, U+200B to U+200D, U+2060 and U+FEFF.
8. A restart never moves the season's boundary unless it's given a different month.
9. Data from an earlier build still opens, with every field, ingredient and spray intact.
10. Of a crew and an open booking that clash, whichever is asked for second is refused. A move to
    other times asks for the booking again.
11. A booking is open until a manager or whoever booked it cancels it, or it's closed by a spray
    that matches it. It's then kept, and holds and reserves nothing. Voiding that spray reopens it,
    whatever crew or limit is in the way, and nothing else does.
12. Only a manager or whoever booked it moves a booking. A move never changes what's to be sprayed
    or where, and never loses an earlier time. One that's refused leaves the booking just as it was.
13. Clearance answers for the visit that I asked about, or gets 400.
14. No plan, booking or move is approved that spans two seasons.

## Other rules

### Crews
- Both intervals run from the end of a spray, and a day is 24 hours. A crew may go in at the very
  instant that the last one ends.
- A dispatch may be dated in the past, but it's still held by every spray in the log, even a later
  one.
- A crew can be cleared while a spray that wasn't booked is under way, and is flagged once that's
  logged.
- A visit that's over by the start of a booking that's past its end can still have an earliest safe
  time. If no visit fits before that booking there's none, even where it isn't among the `holds`.
- Flags follow the log and the labels as they stand, so voiding a spray or correcting a label can
  add or lift one. Nothing else dismisses the flag of a crew that went in.
- Clearance is asked by its query alone, and ignores a body. A query value with no name gets 400
  with no `field`.

### Sprays and bookings
- A spray on part of a field counts as if the whole field had it, at the rate that the treated acres
  got. To track blocks apart, make each one a field.
- A spray that's dated too early by mistake, as with last year's date, is logged with no warning,
  and holds crews only by that date.
- A spray is recorded even if its product has no label, or its rate's unit doesn't suit the label,
  as with gallons of a powder. It still holds crews, and none is cleared for its field while a label
  is missing. No plan is approved for that field and season until it's put right. The same goes for
  an open booking, once its label is corrected to another unit.
- A plan, a booking or a move may have started already, and a booking that's past its end can still
  be cancelled or moved. Someone who may not do that gets 403 even if it isn't open, and a move's
  times are checked after both of those.
- A move to other times is refused for any crew that they would hold, even one that the booking
  flags already. Within its season it's allowed even if that season can't be counted. A booking's
  moves have no cap, and all of them are shown with it.
- A repeated write saves nothing. These are answered as things stand by then, and not as at first.
  - A spray gets the same spray, with a fresh receipt. Once it's voided, `booking_closed` is false,
    even if an earlier build left its booking `done`.
  - A booking gets 201 and `approved`, since it was approved once, even beside `fits` false. As in
    its first answer, `so_far` leaves out its own share, and so also the spray that closed it.
  - A move or a cancel gets 200 with the booking, even if that has since ended or closed, and a
    call-off gets 200 with the crew's flags.
  - A dispatch is cleared only if a new one for that time would be. Otherwise it gets 409, with the
    `dispatch` that its first try saved, which stands until it's called off.

### Limits and seasons
- Each ingredient has one limit for all fields and seasons, and needs it before a label can list it.
- A plan may reach a limit exactly. An ingredient that's over its limit doesn't stop a plan that
  adds none of it.
- `over_limit` in a season's usage goes by what's used alone, even when bookings would take the
  season over.
- A new first month regroups the open bookings and the whole log, past seasons too. A saved booking
  that spans two seasons counts in the one in which it ends.
- A start that can't save a new first month fails. One that saves it and then fails, as on a busy
  port, still keeps it.

### Labels and names
- A correction may lengthen a wait or shorten it, for sprays that are already logged too. If the
  maker really has changed the label, enter a new product.
- A label's percentages may add up to over 100.
- Product names are unique, ignoring case and spaces at either end, so two may differ by inner
  spaces alone. A spray finds its product that way, and a label or a route its ingredient.
- Nothing is deleted or renamed, except that a correction gives a product's name the case and outer
  spaces that it was sent with. Sprays, bookings and holds keep the name as it was typed for them.
- An ingredient named `.` or `..`, or with one of those between slashes, can't have its limit
  changed.
- If a new name is taken by several stored ones, `existing` is the one that differs from it only in
  case and outer spaces, or else any of them.
- A name with a tab, a line break or another control character gets 400, even if it looks taken.

### People and input
- Everyone with a token can read everything.
- A token outlives that of the manager who issued it, and the list of people doesn't say who issued
  each. So check that list when a manager leaves.
- A time whose offset or leap second takes it outside the years 0 to 9999 in UTC gets 400.
- A name has at most 200 bytes, a label 20 ingredients and a mix 20 products. An interval is at most
  3,650 days, a concentration 100, a rate 100,000 and a limit 1,000,000.
