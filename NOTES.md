# Notes

## Open questions
None.

## Rules that must always hold
1. No crew is cleared for a field until the reentry and preharvest intervals of every spray on it
   have passed.
2. When a crew is refused, I'm told why, and the earliest time that really is safe.
3. No plan or booking is approved that, with the field's logged sprays and open bookings, would take
   an ingredient over its seasonal limit, whichever products the ingredient came in. Nor is a
   booking moved into another season where it would.
4. A spray that really happened is recorded, however late or far over a limit, and is never lost.
5. Every dispatch that a spray has made unsafe, or that an open booking would now hold, is flagged,
   whichever was entered first.
6. Only managers set label figures and limits, and send out crews. Nobody gets in without a token.
7. Nobody can add a field or an ingredient whose name differs from an existing one's only by case,
   spacing or the invisible characters U+00AD, U+200B to U+200D, U+2060 and U+FEFF.
8. A restart never moves the season's boundary unless it's given a different month.
9. Data from an earlier build still opens, with every field, ingredient and spray intact.
10. Of a crew and an open booking that clash, whichever is asked for second is refused. A move to
    other times asks for the booking again.
11. A booking is open until a manager or whoever booked it cancels it, or it's closed by a spray
    that matches it. It's then kept, and holds and reserves nothing. Voiding that spray reopens it,
    whatever crew or limit is in the way, and nothing else does.
12. Only a manager or whoever booked it moves a booking.
13. A move never changes what's to be sprayed or where, and no earlier time is ever lost.
14. A move that's refused leaves the booking just as it was.
15. Clearance answers for the visit that I asked about, or gets 400.
16. No plan, booking or move is approved that spans two seasons.

## Other rules
- Both intervals run from the end of a spray, and a day is 24 hours. A crew may go in at the very
  instant that the last one ends.
- A dispatch may be dated in the past, but it's still held by every spray in the log, even a later
  one.
- Only logged sprays and open bookings hold crews or count. So a crew can be cleared while a spray
  that wasn't booked is under way, and is flagged once it's logged. A plan check reserves nothing.
- A booking that's past its end doesn't hold a visit that was over by its start, so such a visit
  can still have an earliest safe time. If no visit fits before it there's none, even where that
  booking isn't among the `holds`.
- A repeated booking gets 201 and `approved`, since it was approved once, whatever has happened
  since. Its `booking`, `dispatches_at_risk` and figures are as things stand by then. As in the
  first answer, `so_far` leaves out the booking's own share, and so also the spray that closed it.
- A booking that's past its end can still be cancelled or moved. Someone who may not do that gets
  403 even if it isn't open. A move's times are checked after both of those.
- A move gets a booking's 409 if its new times would hold a crew, or if it's into another season
  where it doesn't fit. One within its season is allowed even if that season is over a limit already
  or can't be counted, since it changes no total.
- A move to other times is refused for any crew that they would hold, even one that the booking
  flags already. A move to the times that it has is never refused for a crew or a limit.
- A repeated move gets 200 with the booking as it stands, even if that has since ended or closed.
- A booking whose spray was voided by a build that didn't reopen bookings stays `done`. A repeat of
  a voided spray's request closes nothing, and says `booking_closed` false even then.
- Moving a booking that's under way lifts its hold at once, so log whatever was sprayed first.
- A booking's moves have no cap, and all of them are shown with it.
- A spray on part of a field counts as if the whole field had it, at the rate that the treated acres
  got. To track blocks apart, make each one a field.
- A spray is refused only if it's malformed, its field is unknown, or it ends more than an hour in
  the future. Applicators may add a field so that they can log it.
- A field's log has no cap, even though some 10,000 huge sprays stop that field's answers and the
  farm's unsafe list until a manager voids them. Nor have its open bookings, which share that room
  until they're closed.
- A spray of a product that has no label is recorded. Until a manager enters the label, no crew is
  cleared for that field, and no plan is approved there for that season.
- A manager may void a spray that was logged by mistake, with a reason. It stays in the log, and no
  longer holds a crew, flags a dispatch or counts toward a limit, though a booking that it reopens
  does all three.
- A label's correction reaches sprays that are already logged, whether it lengthens a wait or
  shortens it. It needs a manager and a reason, and the old figures are kept. If the maker really
  has changed the label, enter a new product.
- A spray is saved before its receipt is worked out. If the receipt's flags or usage would take too
  much time or memory, that part is `null`, which means unknown, and the spray is still logged. A
  repeated request gets the same spray, with its receipt as things stand by then.
- A repeated dispatch is cleared only if a new one for that time would be. Otherwise it gets 409,
  with the `dispatch` that its first try saved, which stands until it's called off. A repeated
  call-off gets its flags as things stand by then.
- A logged rate whose unit doesn't suit the label, such as gallons of a powder, still holds crews.
  It can't be counted, so no plan is approved for that field and season until it's put right. The
  same goes for an open booking, once its label is corrected to another unit.
- A spray or a saved booking counts in the season in which it ends, even if it spans two. Such a
  booking can be moved only to times in one season, and so not to those that it has.
- A plan, a booking or a move that ends in the past is refused, but one may have started already.
- A new first month regroups the open bookings and the whole log, past seasons too. A start that
  can't save it fails. One that saves it and then fails, as on a busy port, still keeps it.
- `over_limit` goes by what's used alone, even when bookings would take the season over.
- A spray that's dated too early by mistake, as with last year's date, is logged with no warning, and
  holds crews only by that date.
- A plan may reach a limit exactly. An ingredient that's over its limit doesn't stop a plan that
  adds none of it. A crew at risk is only a warning on a plan check, but refuses a booking.
- Each ingredient has one limit for all fields and seasons, and needs it before a label can list it.
- Flags follow the log and the labels as they stand, so voiding a spray or correcting a label can
  add or lift one. Nothing else dismisses the flag of a crew that went in.
- Product names are unique, ignoring case and spaces at either end. A spray finds its product that
  way, and a label or a route its ingredient. Two products may differ by inner spaces alone.
- Nothing is deleted or renamed, except that a product takes the case and outer spaces of the name
  in its latest correction. Sprays and holds keep the name as it was sent with the spray.
- A label's percentages may add up to over 100.
- An ingredient named `.` or `..`, or with one of those between slashes, can't have its limit
  changed.
- Names that only look alike, as with a Cyrillic "о" or another invisible character, are different.
- If a new name is taken by several stored twins, `existing` is the one that differs from it only in
  case and outer spaces, or else any of them.
- A name with a tab, a line break or another control character gets 400, even if it looks taken.
- Everyone with a token can read everything.
- A token outlives that of the manager who issued it, and the list of people doesn't say who issued
  each. So check that list when a manager leaves.
- Clearance is asked by its query alone, and ignores a body. A query value with no name gets 400
  with no `field`.
- A time whose offset or leap second takes it outside the years 0 to 9999 in UTC gets 400.
- A name has at most 200 bytes, a label 20 ingredients and a mix 20 products. An interval is at most
  3,650 days, a concentration 100, a rate 100,000 and a limit 1,000,000.
