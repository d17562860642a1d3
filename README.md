# Years of Burial Space

A town needs years of warning before its cemetery fills. This HTTP service keeps the cemetery's records
in Postgres, and estimates when each section will run out of new graves. It allows for reservations,
shared family graves and the shift toward cremation.

Records staff enter the sections, graves, reservations and burials. Trustees get [a forecast](#the-forecast)
of the years remaining, and [a plan](#the-plan) that says when to find new ground. Funeral directors see
only [what's free today](#availability).

The figures are estimates, and have [limits](#limits). This page also says
[what's proved and what's only tested](#whats-proved-and-whats-only-tested), and
[where things are in the code](#where-things-are-in-the-code).

## Try it
You need Stet, Postgres, openssl, jq and curl 7.82 or later. Run these in one shell, from this folder.
First, build the server and start it in the background, on a new, temporary database:

```sh
stet build
export ADMIN_TOKEN=$(openssl rand -hex 16)
DATABASE_URL= DATA=$(mktemp -d) PORT=8080 kit/bin/with-database tmp/main > tmp/server.log 2>&1 &
server=$!
api() { curl -s -H "Authorization: Bearer $ADMIN_TOKEN" "127.0.0.1:8080$@"; }
api /healthz --retry 30 --retry-delay 1 --retry-connrefused > /dev/null
```

Enter a lawn of 15 graves, each of which holds two coffins. A new grave has been opened in each of the
last six years, and a family reserved another long ago:

```sh
{
  api /sections --json '{"name": "Lawn"}'
  jq -n '{graves: [range(1; 16) | {"label": "A\(.)", depth: 2, ashes_spaces: 0}]}' |
    api /sections/1/graves --json @-
  for grave in 1 2 3 4 5 6; do
    jq -n --arg day "$(($(date -u +%Y) + 1 - grave))-01-01" \
      '{name: "Ada Okafor", burial_type: "coffin", buried_on: $day}' |
      api /graves/$grave/burials --json @-
  done
  api /graves/7/reservation \
    --json '{"reserved_by": "Per Lind", "reserved_for": "coffin", "reserved_on": "1998-04-20"}'
} > tmp/entered.json
```

Ask for the forecast, and pick out the lawn's main figures:

```sh
api /forecast | jq -c '.sections[0] | .graves, (.coffin | {years_remaining, closing_year, room_in_family_graves})'
```
```json
{"total":15,"free":8,"reserved":1,"partly_used":6,"full":0,"unusable":0}
{"years_remaining":8,"closing_year":2035,"room_in_family_graves":8}
```

Then ask for the plan, and stop the server:

```sh
api '/plan?years=30&lead_years=5' | jq -c .general.coffin
kill $server
```
```json
{"outlook":"runs_out","years_remaining":8,"closing_year":2035,"graves_short":22,"act_by":2030,"act_now":false}
```

**To a trustee, this says that the lawn will have no new graves left in 2035.** Eight are free, and one
goes each year. There is room for eight more coffins in graves that families hold, but a newcomer can't
have those, so they add no years. To provide for the next 30 years, the town needs 22 more graves. If it
takes five years to buy and prepare ground, it should start by 2030, and needn't act yet.

These replies are from 2027. In a later year, `closing_year` and `act_by` are that much later.

## Running it on your own database
`stet build` writes tmp/main. It needs a UTF-8 database on Postgres 14 or later, built with ICU as the
usual packages are. It creates its own tables, and listens on 127.0.0.1:8080 unless HOST or PORT is set.
ADMIN_TOKEN has to have at least 16 bytes.

    ADMIN_TOKEN=... DATABASE_URL=postgres://... tmp/main

Each person needs an account. With `api` as above, these add one, and then return the token for its id:

    api /accounts --json '{"name": "Hale & Sons", "role": "funeral_director"}'
    api /accounts/2/token -X POST

ADMIN_TOKEN signs in as account 1, and nothing else does. Both token routes for that account give 409
`admin_token`. To revoke it, change ADMIN_TOKEN and restart every copy of the service.

## Words used here
- A burial's **type** is `coffin` or `ashes`.
- A grave's **sort** says whether it's made just for coffins, just for ashes, or for either.
- A section is **dedicated** if it's kept for one faith, and is otherwise **general**.
- A **group** is all the general sections, or all of one faith's.
- A **free** grave is usable, and has no reservation and no burial. It's **taken** once, by its
  reservation or else by its first burial, and only that uses up supply.
- The **shift** is the yearly change in a type's demand as people move toward cremation, or away from it.

## Routes
Each role may also use the routes of the roles above it in this table.

| Role | Route | What it takes |
|-|-|-|
| `funeral_director` | `GET /availability` | |
| `trustee` | `GET /forecast` | |
| | `GET /plan` | `?years=` from 1 to 100 (30), and `?lead_years=` from 0 to 50 (5). Any other name gives 400, and is in its `field` |
| `records` | `GET`, `POST /sections` | `name`, `faith` if it's dedicated to one, and an optional `use_order` from 1 to 1,000 |
| | `PATCH`, `DELETE /sections/:id` | The same |
| | `POST /sections/:id/graves` | `graves`: up to 1,000 of `label`, `depth`, `ashes_spaces` and an optional `unusable_reason` |
| | `GET /sections/:id/graves` | `?status=` and `?label=` |
| | `GET`, `PATCH`, `DELETE /graves/:id` | A grave's fields, or `section_id` |
| | `POST`, `DELETE /graves/:id/reservation` | `reserved_by`, `reserved_for` (`coffin` or `ashes`) and `reserved_on` |
| | `GET`, `POST /graves/:id/burials` | `name`, `burial_type`, `buried_on`, and `by_family_right: true` if the grave is reserved or used |
| | `PATCH`, `DELETE /burials/:id` | Any of `name`, `burial_type` and `buried_on` |
| `admin` | `GET`, `POST /accounts` | `name` and `role` |
| | `POST`, `DELETE /accounts/:id/token` | |

`depth` is the number of coffins that a grave holds, so a plot for ashes has depth 0. Lists of
sections, graves and accounts come in pages: pass a reply's `next` as `?after=`. Send an
`idempotency-key` header to make a write to the records safe to retry. `GET /healthz` needs no token.

### Corrections and reservations
Correct a burial with `PATCH`, so that its grave is never on offer. It keeps its id, its grave and its
place in the order of entry. That needs no `by_family_right`, and works in an unusable grave. A change to
a type that has no room gives 409 `no_room`, and changes nothing.

Only a free grave can be reserved, so enter an old reservation before the grave's burials. It uses up
that grave on its `reserved_on`.

A reservation can't be released while its grave has a burial: that gives 409 `grave_used`. If it was a
mistake, delete the grave's burials, release the reservation, and enter the burials again.

### Names that count as one
Section names, labels within a section (also in `?label=`) and faiths are kept and shown as typed, but
are compared in this way:

- U+00AD, U+200B to U+200F, U+2060 and U+FEFF, which can't be seen, are ignored.
- Then any run of Unicode white space counts as one space, and is ignored at either end.
- U+2018, U+2019 and U+02BC count as the plain apostrophe.
- Case doesn't matter, and nor does how an accent was typed.

Entering one that this leaves empty gives 400.

### Dates
The routes give 400 for a `buried_on` or `reserved_on` before 1000-01-01, or after tomorrow in UTC. An
earlier date that's already stored counts like any other old record.

A stored burial or reservation that's dated after tomorrow, as an import might write, is left out of
demand, the shift and `months_observed` for as long as that's so. Its grave still counts as used or
reserved.

## Availability
`GET /availability` gives the free graves in each section, and in the general sections together.
**The `use_order` that staff set is also the order that funeral directors see,** so give the lowest
numbers to the ground that they should offer first.

The general sections come first, and then each faith's together, with the faiths in the same order as in
the forecast and the plan. In each group the lowest `use_order` comes first, and those with none come
last. A section with nothing free keeps its place. A change shows in the next reply, which doesn't give
the numbers in `use_order` themselves.

Sections that share a number, or have none, are in the order that they were entered. The plan puts the
busier of those first, but directors aren't shown anything that depends on demand. To be sure that the
two lists agree, give each section in a group its own number.

## The forecast
`GET /forecast` has a report for each section under `sections`, and a combined one for each group under
`general` and `faiths`. A section's own figure assumes that it keeps its present share of demand. When
one section fills, its demand goes to the others, so **plan new ground by the combined figures, or by the
plan.**

A report counts graves by status, and then gives these for `coffin` and for `ashes`:

- `outlook` is `runs_out` if the free graves will go within 100 years, and only then is there a
  `closing_year`. Otherwise it's `over_100_years`, `no_recent_demand` if no free grave was taken in the
  last five years, `none_free` if none is left, or `not_offered` if no grave is made for that type.
  `years_remaining` is rounded down, and is 0 for `none_free`.
- `demand` has four measures: burials that opened a new grave, burials that reused a family one,
  reservations, and free graves taken. Each has the last five years' count (`recent`),
  `last_twelve_months`, the yearly rate and the next ten years.
- `shift_percent_per_year` comes from a straight line through up to ten years of the share of burials
  that were of ashes, and a fall is then limited as below. It's followed for ten years and then held.
  `years_remaining_without_shift` shows how much depends on it. The shift is measured across a whole
  group, and each section follows its group's.
- `free_graves` can take that type of burial. One that takes either is counted under both, and the
  two types compete for it. `room_in_family_graves` is shown, but is never supply.

### The yearly rate
The rate is the average over `months_observed`, which is at most five years. But **if the last twelve
months' count is five or more, and is above that average, then it is the rate.** Every report applies
that to each burial type and each measure of demand separately, and the shift goes on top. The twelve
months run from the day after a year ago, and include tomorrow. Where they set the rate of free graves
taken, they also say whether that demand goes to graves for the one type or for either.

The records can't say whether a busy year will last, so the rule assumes that it will, and warns early.

### A falling shift
A type's share also falls when only the other type grows. So **a falling shift is no steeper than that
type's own fall.** A rising shift isn't limited in this way, so one type may gain more than the other
loses.

To find a type's own fall, its free graves taken are counted in each twelve-month year, across all the
general sections or all of a faith's. The years go back to the oldest of the last ten that has a burial
of either type, and a year with none taken counts as 0. The own fall is the yearly drop of the
least-squares line through those counts, divided by the mean of the latest five, or of all if there are
fewer. It's rounded to a tenth of a percent, and is 0 if the line doesn't drop or that mean is 0.

## The plan
`GET /plan` says where demand goes when a section fills, and when to find new ground. It plans each
group by itself: the general sections under `general`, and each faith's under `faiths`.

1. Enter spare ground as sections with graves, even if it isn't open yet.
2. Have staff give the sections a `use_order`, to say which should take moved demand first. The lowest
   comes first, and those with none come last. Ties go to the section where more free graves were taken
   in the last twelve months, and then to the lower id. The order doesn't move a section's own share.
   Funeral directors see the sections by `use_order` too (see Availability).
3. Ask for the plan, with the `years` that the town wants to provide for, and the `lead_years` that it
   takes to buy and prepare ground.

       api /sections/1 -X PATCH --json '{"use_order": 1}'
       api '/plan?years=30&lead_years=5'

4. Have each section ready by its `needed_from`, the year in which it first serves moved demand.
5. Start to find `graves_short` more graves by the group's `act_by`. That's the year of its first unmet
   demand less `lead_years`, and may be past. `act_now` is true if that demand is at most `lead_years`
   away. `graves_short` is the unmet demand in the next `years`, rounded up. No other figure depends on
   `years`.

Say that A has 40 graves free and takes 40 a year, B has 200 and takes 5, and C has 300 and isn't open.
The forecast gives B 40 years. In January 2027, the plan gives:

| Coffins | `years_remaining` | `closing_year` | `needed_from` |
|-|-|-|-|
| A | 1.0 | 2028 | |
| B | 5.3 | 2032 | 2028 |
| C | | | 2032 |
| `general` | 12.0 | 2039 | |

So open C by 2032, and start by 2034 to find the 810 graves that are short. Giving C a `use_order` of 1
has it needed from 2028, and B then lasts 12 years.

### How it's worked out
A type's demand is that of the group's combined forecast, with its shift. It's shared among sections and
sorts of grave by the free graves that the type took there: in the last twelve months if the group took
five or more in them, and otherwise in the last five years.

Each month for 100 years, for coffins and then for ashes, each section serves its share. What's left
moves to the group's sections in order, and each gives graves made just for that type before those that
take either. What's still left is unmet, and isn't carried forward.

A group lasts until its first month with unmet demand. A section lasts until the first month that it
begins with no free grave for that type, or turns any of it away. Where the forecast says `not_offered`,
`none_free` or `no_recent_demand`, so does the plan. So unopened ground has no closing year, even if the
plan fills it.

## Limits
These are known and accepted. Trustees should read the first two lists before they act on a figure.

### Limits of the forecast
The plan starts from the forecast's demand, so it shares these.

- **Growth in all burials isn't projected.** If coffins and ashes are rising together, both are held at
  their present rate, and the years remaining are too hopeful.
- **A rise that is only months old isn't fully counted,** since the last twelve months include the
  quieter ones before it. A section that has just opened may show far fewer years than its group, whose
  figure is then too hopeful.
- **A month that has just begun counts as a whole one observed.** That lowers the rate of ground that
  has only a few months of records.
- **One busy year brings the closing year nearer** until that year has passed, even if it was chance.
- **Demand that has risen for five years may be projected to fall,** because a type's own fall looks at
  ten.
- **Chance can look like a fall** where few graves are taken.
- **A section follows its group's shift.** One whose own demand is steady is projected to fall if the
  group's is falling.
- **A family whose grave is full or unusable counts as demand only when it takes another.** There is no
  early warning of the graves that such families will need.
- **Dedicating a busy section takes its past demand to the faith,** and the general sections may then
  show none. To avoid that, move just its free graves to a new, dedicated section.
- **Resizing a used grave changes which sort of grave its demand went to.** That can change the years
  remaining, though no free grave has changed.

### Limits of the plan
- **The plan lags ground that was opened months ago,** since it uses the whole group's rate. A new
  section can have one year left in the forecast, and four in the plan.
- **Ground that has long been full hides demand.** The records don't show families who went elsewhere,
  so a group that took no free grave in five years shows nothing short and nothing to act on.
- **A section that took nothing lately may get no share.** It then fills only with moved demand, and may
  last longer than in the forecast.
- **Graves that take either type can make the plan differ from the group's forecast,** in either
  direction. The forecast pools a group's graves, while the plan uses them section by section, and
  serves coffins first.
- **`graves_short` is only a count.** Once those graves are added, the plan can still be short, if the
  order of use lets one type take graves that the other needed.

### Limits of the records and the service
- **Unopened ground shows as free to funeral directors.** Marking its graves unusable hides them, but
  the plan then loses them too.
- **A mistyped year that could be real isn't caught.** One burial entered as 1926 in place of 2026
  spreads a new section's demand over a longer time, and lengthens its years until it's corrected.
- **A five-digit year written by another program makes the routes that read that record give 500.** For
  a reservation, those include its section's list of graves. The three reports still work. `PATCH` can
  mend a burial's date if you know its id, but a reservation has to be released in the database.
- **Lookalike letters, such as a Cyrillic А and a Latin A, stay distinct** in names, labels and faiths.
- **The service can't know whether a family agreed** to a burial or to a release. Staff or another
  program may also take a grave's burials out, change its reservation, and enter them again.
- **Restoring a backup brings back the tokens that were revoked since it was made.** Revoke them again
  after a restore.

## What's proved, and what's only tested
A proof is a check by computer that a calculation keeps a rule for every possible cemetery. A test tries
just some cemeteries.

It's proved that each grave is counted once, and that room in a family's grave or a faith's section is
never counted as open to everyone. It's also proved that the free graves cover the years that the
forecast promises, and those that the plan promises a whole group, if demand goes as projected. Reading
the records, measuring the shift, the plan's years for single sections and who may sign in are only
tested. Nothing can prove that demand will go as projected.

The rest of this section gives the detail. The numbers in brackets are those of the rules in NOTES.md.

### Proved
The proofs begin once the records have been read and totalled, and end at the reply before it's written
as JSON. They take the months observed, and the shift before it's limited, as given. They say nothing
of a call that panics or of how long one takes.

**Graves**

- Every grave is counted under exactly one of free, reserved, partly used, full or unusable (1).
- The supply for coffins or for ashes is just the usable graves that take them and that nobody has
  reserved or is buried in. General supply leaves out every dedicated section (2).
- `room_in_family_graves` is the spaces left in usable graves that are reserved or used, given that
  none is overfilled.
- The check on a reservation passes only a free grave. The check on a burial passes only a usable
  grave with room, and a family's grave only with `by_family_right`. A burial is written only after its
  check has passed (5). For a reservation, that's only tested.
- The check on a correction passes just when the corrected burials fit, given that the grave wasn't
  overfilled (5). That the route follows that check, and never frees the grave, is only tested.

**The forecast**

- The general report is made from the graves, demand and shift of just the sections with no faith.
  Each faith has one report, made from those of just its sections. A section's is made from its own
  graves and demand, and its group's shift.
- Burials in a grave that a family already held aren't counted as taking a free one (6). Finding
  which those are is only tested.
- With no free grave taken in the last five years, there's no closing year (3, 6). If there are free
  graves, and they'd go in under 50 years at those five years' rate, there is one.
- The free graves cover the time that's promised: `years_remaining`, the time until `closing_year`
  begins, or the 100 years of `over_100_years` (4). That's at the demand shown as `free_graves_taken`,
  before it's rounded. They cover coffins and ashes together, so no report promises a grave to both.
- A type's closing year is never earlier than if all of both types' demand went to its free graves.
- Demand starts from no less than the last five years' average, or than the last twelve months' count if
  that's five or more. A falling shift may then lower it by up to half, and so nearly double the years.
- If five or more free graves went to a type of burial in the last twelve months, its years remaining
  without the shift are at most its free graves divided by that number (8).
- A type's shift falls no faster than its own fall in the group, apart from rounding, and not at all if
  the group's free graves taken held steady or rose each year (9). The limit changes nothing else: a
  rise or a gentler fall is kept, and a steeper one becomes the own fall.

**Availability**

- `GET /availability` gives the true numbers of free graves. Given that no two sections have one id, it
  lists each exactly once (11).
- The general sections come before the dedicated ones. In a group, a section with a `use_order` comes
  before those with a higher one or none (11), and a tie goes to the lower id.
- The reply and its order depend only on the sections, their `use_order`s and the numbers free in each.
  Once the route has read the graves it never refuses, so a refusal gives nothing away (7). A director
  who asks every day can still watch the free graves go.

**The plan**

- Each group's plan is made from the graves, demand and shift of just its own sections (2).
- Each month, all of a group's projected demand for a type is either served once, from free graves that
  take it, or counted as unmet. None is unmet while the group has such a grave free (4).
- A group's free graves cover its years remaining and the time until its closing year. They cover
  coffins and ashes together, so no grave is promised twice (4).
- The free graves and both types' `graves_short` add up to enough for the next `years`. That's only a
  count, as [the plan's limits](#limits-of-the-plan) explain.
- If a type's demand alone would outrun its free graves within 100 years, there's an `act_by`. If it
  would within `lead_years`, `act_now` is true. Where it takes both types to use the graves up, those
  warnings are only tested.
- `act_now` is false if a type's free graves would cover both types' demand for `lead_years` and a
  month. Its `graves_short` is no more than those graves lack to cover both types' demand for `years`.
- Each of a group's sections is listed once. One with no free grave taken for a type in the last five
  years has no closing year for it (3).

### Checked by the database
Whichever route or program writes, it refuses (5, 10):

- an overfilled grave, or one whose counts differ from its burials;
- reserving a stored grave that's used or unusable, or changing a reservation without releasing it;
- giving a grave a reservation, or releasing one, while it has a burial, whatever its counts say;
- storing a token for account 1;
- deleting a reserved or used grave, or leaving one with no space of the type that it's reserved for.
  A space that the family has already filled counts.

### Only tested
These are checked by tests, and not by a proof:

- the SQL that counts graves, says which burial opened one, says how many years ago each event was, and
  leaves out those dated after tomorrow;
- measuring the shift in the shares of burials, and the months observed;
- in the plan, the order of use, how demand is shared among sections and sorts of grave, and a
  section's years, closing year and `needed_from`;
- that the plan gives a closing year to a group that runs out, that its years aren't too few, and which
  year `act_by` gives;
- that availability keeps each faith's sections together, with the faiths in the forecast's order;
- the other three measures of `demand`, and which sorts of grave a demand goes to;
- that the other routes refuse what they should, and that all of them accept and save what's valid;
- who may call each route, and races and retries;
- that no token of an account signs in once its revocation has reported success (10);
- that two ways of typing a section's name, a grave's label or a faith count as one (12);
- that nothing a funeral director is sent, on any route, depends on people's names, on dates or on
  demand (7). A test compares two histories that leave the same numbers of graves free.

The tests compare the server with plain models. One draws runs of reservations, burials, corrections,
moved and resized graves, changes of faith and passing time, and compares every report's counts, shift
and years after each step. Another draws six sections, and compares every figure of their plans as time
passes. Both include records that are dated ahead. A third changes the faiths and `use_order`s of up to
eight sections, and compares availability's order. A script runs the server on 100,000 graves in 500
sections, where the forecast and the plan each take under half a second.

## Where things are in the code
Everything below is in src/. Read AGENTS.md and NOTES.md before you change it.

| For | Look in |
|-|-|
| Starting up, roles, and today's tables and guards | main.stet, access.stet, database.stet |
| The routes that keep the records | accounts.stet, sections.stet, graves.stet, reservations.stet, burials.stet |
| The rules about one grave, and about names and dates | grave.stet, fields.stet |
| Turning records into supply and demand | census.stet, supply.stet, demand.stet, shift.stet, groups.stet |
| How long the free graves last | projection.stet and outlook.stet, and filling.stet for the plan |
| The three reports | availability.stet, forecast.stet, plan.stet |
| The lemmas behind the claims | proofs/ |
| Tests of one module | The .tests file beside it |
| Tests of the whole server, by topic | tests/. Their helpers are client.tests, ground.tests and direct_sql.tests there, and main.fakes |
| The plain models, and the tests that compare the server with them | tests/models/ |

Run `stet test` as you work. Before a change lands, `stet prove --thorough` and
`stet test --thorough --scripts` have to pass, which takes about a quarter of an hour.
