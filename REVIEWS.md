# Reviews

## 2027-01-07, after bookings could be moved

**I found no bug that a real user would meet.** One far-fetched input panics, and some gaps are for
the owner to decide.

### What I tried, on the built server
- 10,000 random steps against a model of my own: bookings, moves, sprays, crews, voids, cancels,
  corrections, new limits, every unit, offsets, and kills with a new first month. Each verdict,
  earliest safe time, season's usage and paged list that I compared agreed.
- Strangers, a revoked token, another's booking, and repeated or reused idempotency keys. Of 200
  moves from 16 callers at once, none lost a time, and 32 with one key made one move.
- Microseconds, a leap second, the years 0 and 9999, and odd names, reasons, rates and cursors.
- A store that's cut short, reached through a link, opened twice, or replaced while in use.
- 100 fields with ten years of sprays and crews, where the farm's unsafe list took a second and the
  other routes that I timed 0.01 s. Also 5,000 of the largest sprays, and 7,000 moves of a booking.

### A panic that I don't count as a bug
An `ends_at` of `+020000-01-03T00:00:00Z` should get 400, as `+058995-…` does. It panics the
request, which gets 500, and a write says `unsure` though nothing is saved. That begins at
`+011476-08-15T05:20:00Z`, on sprays, plans, bookings, moves, dispatches and clearance's `at`. Such
a year isn't RFC 3339, and the likely typo, `20270-…`, gets 400.

### Gaps for the owner to decide, worst first
I saw each of these. All but the third follow from README.md or NOTES.md.

1. **Any applicator can close anyone's booking, with any spray.** A books 25 lb for January 10, and
   B gets 403 on cancelling it. B logs 0.0001 lb dated 2020 with that booking's id. The booking is
   `done`, and a crew is sent for the very hours that were booked. A wrong id on a work sheet would
   do the same. Should the spray have to match the booking?
2. **Voiding the spray that closed a booking clears the field.** Log a booked spray with a wrong
   rate, and void it in order to enter it again. The booking stays `done`, so until the new entry
   is made, a field that was just sprayed is `cleared`. Should a void bring the hold back?
3. **Clearance ignores a parameter that it doesn't know.** With a booking on January 10 from 06:00
   to 08:00, `?starts_at=2027-01-10T07:00:00Z&ends_at=…`, which are a dispatch's names, answers for
   now with `cleared: true`. So does a visit from 05:00 to 15:00 with `ends_at` in place of `until`.
   A dispatch is still judged by its own times. Should these get 400, as unknown names in a body do?
4. **A booking that's under way can be moved, which clears the field at once.** If half the tank
   went on before the rain, nothing holds a crew until that part is logged.
5. **A season can be heading over its limit while replies look fine.** With 20 lb used and 20 booked
   of 32, usage has `over_limit: false`, and the booking can be moved within the season (NOTES.md
   asks about that). A repeated booking says `approved: true` beside `fits: false`.
6. **A spray on a misspelled field holds no crew on the real one.** That includes names that look
   the same as "North": with a Cyrillic "о", or with U+FE0F, U+034F or U+3164 added.
7. **Revoking a manager leaves the tokens that they issued working,** even another manager's.
8. **A booking that's moved earlier between two pages of `/open-bookings` is on neither.**
9. **10,000 of the largest sprays on a field that has a dispatch stop the whole farm's unsafe list**
   (507). Any applicator can send them. That field's crews are refused, and other fields still work.
