# Reviews

Since these were written, the panic and gaps 1 to 3, 11 and 12 have been dealt with, as has the part
of gap 10 about closing a booking. The owner has left the others as they are.

## 2027-01-07, after bookings could be moved

**I found no bug that a real user would meet.** One far-fetched input panics, and some gaps are for
the owner to decide.

### What I tried, on the built server
- 10,000 random steps against a model of my own: bookings, moves, sprays, crews, voids, cancels,
  corrections, new limits, every unit, offsets, and kills with a new first month. Each verdict,
  earliest safe time, season's usage and paged list that I compared agreed.
- Strangers, a revoked token, another's booking, and repeated or reused idempotency keys. Of 200
  moves from 16 callers at once, none lost a time, and 32 with one key made one move.
- Microseconds, a leap second, the years 0 and 9999, and odd names, reasons, rates and cursors.
- A store that's cut short, reached through a link, opened twice, or replaced while in use.
- 100 fields with ten years of sprays and crews, where the farm's unsafe list took a second and the
  other routes that I timed 0.01 s. Also 5,000 of the largest sprays, and 7,000 moves of a booking.

### A panic that I don't count as a bug
An `ends_at` of `+020000-01-03T00:00:00Z` should get 400, as `+058995-…` does. It panics the
request, which gets 500, and a write says `unsure` though nothing is saved. That begins at
`+011476-08-15T05:20:00Z`, on sprays, plans, bookings, moves, dispatches and clearance's `at`. Such
a year isn't RFC 3339, and the likely typo, `20270-…`, gets 400.

### Gaps for the owner to decide, worst first
I saw each of these. All but the third follow from README.md or NOTES.md.

1. **Any applicator can close anyone's booking, with any spray.** A books 25 lb for January 10, and
   B gets 403 on cancelling it. B logs 0.0001 lb dated 2020 with that booking's id. The booking is
   `done`, and a crew is sent for the very hours that were booked. A wrong id on a work sheet would
   do the same. Should the spray have to match the booking?
2. **Voiding the spray that closed a booking clears the field.** Log a booked spray with a wrong
   rate, and void it in order to enter it again. The booking stays `done`, so until the new entry
   is made, a field that was just sprayed is `cleared`. Should a void bring the hold back?
3. **Clearance ignores a parameter that it doesn't know.** With a booking on January 10 from 06:00
   to 08:00, `?starts_at=2027-01-10T07:00:00Z&ends_at=…`, which are a dispatch's names, answers for
   now with `cleared: true`. So does a visit from 05:00 to 15:00 with `ends_at` in place of `until`.
   A dispatch is still judged by its own times. Should these get 400, as unknown names in a body do?
4. **A booking that's under way can be moved, which clears the field at once.** If half the tank
   went on before the rain, nothing holds a crew until that part is logged.
5. **A season can be heading over its limit while replies look fine.** With 20 lb used and 20 booked
   of 32, usage has `over_limit: false`, and the booking can be moved within the season (NOTES.md
   asks about that). A repeated booking says `approved: true` beside `fits: false`.
6. **A spray on a misspelled field holds no crew on the real one.** That includes names that look
   the same as "North": with a Cyrillic "о", or with U+FE0F, U+034F or U+3164 added.
7. **Revoking a manager leaves the tokens that they issued working,** even another manager's.
8. **A booking that's moved earlier between two pages of `/open-bookings` is on neither.**
9. **10,000 of the largest sprays on a field that has a dispatch stop the whole farm's unsafe list**
   (507). Any applicator can send them. That field's crews are refused, and other fields still work.

## 2027-01-07, a second look, where the first didn't go

**I found no bug that a real user would meet.** There are six more gaps for the owner to decide.

### What I tried, on the built server
- 70 kills and stops while 8 callers booked, moved, logged and voided, retrying under their keys.
  Each of 13,463 bookings ended with one move and its one spray, and nothing was lost or doubled.
- A file size limit that was reached and then lifted. Sprays got 507, clearance still answered, and
  after a kill the log had just the sprays that got 201. With memory full, a move got 507, but a
  spray, a cancel, a call-off, a correction and a revocation were accepted.
- Ten copies of the data taken during writes, the three older stores killed after opening, a new
  owner's token, a repeated request for a token, and odd values of `SEASON_START_MONTH`.
- 60 fields with 18,000 sprays and 120,000 dispatches, while 40 callers read the unsafe list. Some
  of those got 429 or 504, but each spray had its whole receipt within about 0.1 s.
- A spray that flags from 500 to 30,000 crews. Its receipt grew to 64 MB, and from 4,000 crews on
  had `null` for them. The spray always got 201.
- A booking that passes its end on the real clock, with a crew that's repeated and called off, and
  sprays that start just before and just after a call-off.
- Repeated JSON names, two documents in one body, odd numbers, a 60 KB booking id, odd query
  strings, and limits set on names such as `2,4-D`, `Copper 50%` and `a/b`.

I didn't try a clock that's set back, a key that's over a day old, or a disk that's really full.

### Oddities that I don't count as bugs
- A correction sent as `" CAPTAN 80 "` changes how `Captan 80` is spelled in `/products`, though
  NOTES.md says that nothing is renamed. It's still the same product.
- An ingredient can be named `.`, `..` or `a/../Captan`, but changing its limit then gets 400.

### More gaps for the owner to decide, worst first
I saw each of these, and none breaks a rule in README.md or NOTES.md. The numbers go on from above.

10. **A spray with last year's date holds no crew, and nothing warns of it.** This morning's spray,
    typed as `2026-01-07`, gets 201 and counts in 2026, and a crew for now gets 201. With this
    morning's booking named, it closes that too, so gap 1 can happen by an honest slip. A late spray
    has to be recorded, but should its receipt say how late it is, or its booking stay open?
11. **A plan or a booking that ends in the next season escapes this season's limit.** With all 32 lb
    used in 2027, booking 32 lb more for December 30 gets 409, but for December 30 to January 2 it
    gets 201. So does one from today to `2028-01-07`, since nothing limits its length. Only
    `season` in the reply shows why. Should one that spans two seasons have to fit in both?
12. **An empty `at` or `until` is read as left out.** With a booking on January 10 from 06:00 to
    08:00, `clearance?at=` answers for now, and `?at=2027-01-10T05:00:00Z&until=` for one instant.
    Both say `cleared: true`, so a script whose variable is unset is misled, as in gap 3. A dispatch
    with an empty `starts_at` gets 400. Should these?
13. **A start that fails can still move the season.** With July kept, a start with
    `SEASON_START_MONTH=3` exits with 1 because its port is in use. The next start, without the
    setting, goes by March. Should a start that never served leave the month alone?
14. **Seasons turn at midnight UTC, wherever the farm is.** A spray that ends on 2026-12-31 at 17:00
    in California (`-08:00`) counts in 2027, which frees its share of 2026's limit.
15. **A label can be impossible, or a near twin of another.** Ingredients that add up to 160 percent
    get 201. So does `Captan  80`, with two spaces and no waiting periods, beside `Captan 80`. Only a
    manager can enter either. Should product names follow the rule for fields and ingredients?
