# Notes

## Open questions about the spec
None.

## Rules that must always hold
1. Every grave is counted as exactly one of free, reserved, partly used, full or unusable.
2. Room in a family's grave or a dedicated section never counts as general supply. In the plan, demand
   is served only from its own group's free graves.
3. A section with no recent demand for a type of burial gets no projected closing year for it, in the
   forecast or in the plan, though the plan may say that it's needed.
4. The town is never promised more years than its free graves can cover at the projected demand. No
   grave is promised twice, even if it takes either type of burial. In the plan, all of a group's
   projected demand is either served once or counted as unmet.
5. No grave is given to two families, or given more burials than it has room for:
   - Until a reservation is released, it isn't overwritten, and its grave keeps a space of its type.
   - While a grave has a burial, no program can give it a reservation or take one away, even if the two
     requests arrive together.
   - Correcting a burial never frees or overfills its grave.
6. A grave is used up once, however many of its family are buried in it. Family burials help measure
   the shift, but are never demand for free graves.
7. Funeral directors see current availability and nothing else: no reply to them depends on people's
   names, on dates or on demand. Only records staff change the records.
8. If five or more free graves went to a type of burial in the last twelve months, its years
   remaining without the shift are never more than its free graves divided by that number.
9. A type of burial is never projected to fall faster than its own fall, which README.md defines,
   apart from rounding. If its free graves taken have held steady or risen, it isn't projected to
   fall at all.
10. A revocation that reports success leaves nothing that signs in as that account.
11. Availability lists every section exactly once, with its true numbers of free graves. A section with
    a `use_order` comes before those in its group with a higher one or none.
12. Two names that match by README.md's rule are one section, one grave in a section, or one faith,
    everywhere.

## Other rules

### Graves, reservations and burials
- A grave has at most 100 spaces of each type, and at least one in all.
- A reserved grave is partly used or full once someone is buried in it. A grave is full only when it
  has room for neither a coffin nor ashes.
- A reserved or used grave may be marked unusable, and keeps its reservation. An unusable grave counts
  only as unusable, and takes no burial.
- A grave can't be made too small for what it holds. A section can't be deleted while it has graves.
- A released reservation is forgotten, and no longer counts as demand. Reservations don't expire.
- Faith and a family's consent rest on staff's word. Nobody's faith is stored or checked.
- The earliest burial in a grave opened it. If two are on one day, the first that was entered did.
- Deleting a burial is for one that was entered by mistake, or in the wrong grave. There's no record of
  an exhumation.
- To hold a grave for a funeral that's after tomorrow, reserve it.
- A `PATCH` checks and changes only the fields that it's sent, and no record is kept of what they were.

### Names
- A name, a label or a reason has 1 to 200 characters, with no space at either end. So does `?label=`.
- When names are compared, accents count, and the Turkish İ and ı are letters apart from I and i.
- If an older database has a name or a label twice by rule 12, the later one gets "(duplicate ID)"
  added at startup, for staff to rename or delete. If that name is taken too, it's marked again.
- A stored name, label or faith that compares as empty is kept. Sections with such a faith are
  dedicated, and count as one faith.

### The forecast and the plan
- Where the first record is under five years old, the average is over the time since then, but over
  no less than three months.
- The last twelve months' count is compared with the exact average, so 10 is above a 9.97 that would
  be shown as 10.0. On 29 February, those months begin on 1 March.
- A group's shift needs 30 burials from three different years, with both types in the last five. It may
  run either way, and a type's demand falls by at most 5% or rises by at most 20% of its yearly rate
  each year.
- Where free graves are being taken, family burials can change the years remaining through the shift,
  and can turn `over_100_years` into a closing year.
- Demand goes to the sorts of grave that it went to in the time that sets its rate. When those run
  out, it takes any other free grave in the section that suits it.
- In the plan, a section turns demand away if it can't serve all of its own share, or all of the moved
  demand that reaches it. A month begins before its coffins are served, and any fraction of a grave
  counts as free.

### Tokens
- The token routes ignore an `idempotency-key`, so a repeated revocation also ends a token that was
  given in between.
- A request for a new token gets 401 if the caller's own is revoked or replaced while it's on its way.
