# Notes

## Open questions
None.

## Rules that must always hold
1. No crew is cleared for a field until the reentry and preharvest intervals of every spray on it
   have passed.
2. When a crew is refused, I'm told why, and the earliest time that really is safe.
3. No plan is approved that would take an ingredient over its seasonal limit on that field,
   whichever products the ingredient came in.
4. A spray that really happened is recorded, however late or far over a limit, and is never lost.
5. Every dispatch that a spray has made unsafe is flagged, whichever was entered first.
6. Only managers set label figures and limits, and send out crews. Nobody gets in without a token.
7. Nobody can add a field or an ingredient whose name differs from an existing one's only by case,
   spacing or the invisible characters U+00AD, U+200B to U+200D, U+2060 and U+FEFF.
8. A restart never moves the season's boundary unless it's given a different month.
9. Data from an earlier build still opens, with every field, ingredient and spray intact.

## Other rules
- Both intervals run from the end of a spray, and a day is 24 hours. A crew may go in at the very
  instant that the last one ends.
- A dispatch may be dated in the past, but it's still held by every spray in the log, even a later
  one.
- Only logged sprays hold crews or count. So a crew can be cleared while a spray is under way, and is
  flagged once it's logged. An approved plan reserves nothing, so two that each fit can together go
  over, and products that go on together should be checked as one mix.
- A spray on part of a field counts as if the whole field had it, at the rate that the treated acres
  got. To track blocks apart, make each one a field.
- A spray is refused only if it's malformed, its field is unknown, or it ends more than an hour in
  the future. Applicators may add a field so that they can log it.
- A field's log has no cap, even though some 10,000 huge sprays stop that field's answers and the
  farm's unsafe list until a manager voids them.
- A spray of a product that has no label is recorded. Until a manager enters the label, no crew is
  cleared for that field, and no plan is approved there for that season.
- A manager may void a spray that was logged by mistake, with a reason. It stays in the log, and no
  longer holds a crew, flags a dispatch or counts toward a limit.
- A label's correction reaches sprays that are already logged, whether it lengthens a wait or
  shortens it. It needs a manager and a reason, and the old figures are kept. If the maker really
  has changed the label, enter a new product.
- A spray is saved before its receipt is worked out. If the receipt's flags or usage would take too
  much time or memory, that part is `null`, which means unknown, and the spray is still logged. A
  repeated request gets the same spray, with its receipt as things stand by then.
- A repeated dispatch is cleared only if a new one for that time would be. Otherwise it gets 409,
  with the `dispatch` that its first try saved, which stands until it's called off. A repeated
  call-off gets its flags as things stand by then.
- A logged rate whose unit doesn't suit the label, such as gallons of a powder, still holds crews.
  It can't be counted, so no plan is approved for that field and season until it's put right.
- A spray or a plan counts in the season in which it ends. A plan that ends in the past is refused.
- A new first month regroups the whole log, past seasons too. A start that can't save it fails.
- A plan may reach a limit exactly. An ingredient that's over its limit doesn't stop a plan that
  adds none of it. A crew at risk is a warning on a plan, and doesn't refuse it.
- Each ingredient has one limit for all fields and seasons, and needs it before a label can list it.
- Flags follow the log and the labels as they stand, so voiding a spray or correcting a label can
  add or lift one. Nothing else dismisses the flag of a crew that went in.
- Product names are unique, ignoring case and spaces at either end. A spray finds its product that
  way, and a label or a route its ingredient. Nothing is renamed or deleted.
- If a new name is taken by several stored twins, `existing` is the one that differs from it only in
  case and outer spaces, or else any of them.
- A name with a tab, a line break or another control character gets 400, even if it looks taken.
- Everyone with a token can read everything.
- A token outlives that of the manager who issued it, and the list of people doesn't say who issued
  each. So check that list when a manager leaves.
- A name has at most 200 bytes, a label 20 ingredients and a mix 20 products. An interval is at most
  3,650 days, a concentration 100, a rate 100,000 and a limit 1,000,000.
