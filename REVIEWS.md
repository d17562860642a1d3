# Reviews

The owner has answered both reviews of 7 January 2027. These were mended: the first's bug 1, the mistyped
year in its question 2, and its question 8, and the second's questions 1, 7, 8 and 9. The behavior in
their other questions is accepted.

## 7 January 2027, at be42f3e
No bug was found through the routes. There's one minor bug, which takes direct access to the database.

### What was tried
All of it ran on the built server, with Postgres 15.

- Every route as a stranger, a director, a trustee and records staff.
- Odd text, dates, ids, patches and query strings, and the largest batch of graves.
- Repeats with an `idempotency-key`, also after a deletion and after killing the server.
- Two copies of the server, racing to use, reserve, resize, rename, move and delete the same things.
- 120 random cemeteries, with records out of order and on anniversaries. Every count of demand, rate
  and shift agreed with a new model. So did availability's order, through 600 changes to sections.
- README.md's example of a plan, and the limits that it names.
- 100,000 graves and 99,000 burials and reservations, entered by the routes. No report took over 0.4 s.

### Bugs
1. **Minor: another program can release a used grave's reservation, or reserve a used grave.** Reserve
   grave 1, and bury a coffin and two sets of ashes in it. Then run:

       begin;
       update grave set reserved_by = null, reserved_for = null, reserved_on = null,
         coffins_buried = 0, ashes_buried = 0 where id = 1;
       update grave set coffins_buried = 1, ashes_buried = 2 where id = 1;
       commit;

   It should be refused, by rule 11 and README.md's "whichever route or program writes". It commits,
   and the grave has lost its reservation, though its burials never left. Setting the counts to 0 and
   back in the same way lets a used grave be reserved for another family (rule 5).

### For the owner to decide
These follow the rules or look deliberate, but could hurt. Burials are of coffins unless it says
otherwise, and yearly counts have the latest first.

1. **Should directors be offered ground that isn't open?** README.md says to enter spare ground before
   it opens, and its example gives unopened C a `use_order` of 1. Directors then see C first, with 300
   free, though the plan doesn't need it until 2028. `general` shows 540 free where 240 can be used.
   Marking C's graves unusable hides them, but the plan loses them too: 5.3 years in place of 12.0.
   With no numbers set, spare ground that was entered first is also offered before the busy lawn.
2. **Should the plan follow ground that has just opened?** Old is full, with a burial in 1950. New took
   30 graves two months ago, and has 120 left. The forecast gives New 1.0 year. The plan gives that same
   section 4.0, and with `lead_years=2`, `act_now` is false. This limit was accepted for the combined
   forecast, but isn't listed among the plan's. Without Old, one burial mistyped as `0026-11-03` is
   accepted, and also turns 1.0 into 4.0.
3. **Should a group with no graves left say to act?** One whose last 40 graves went 61 months ago is
   `none_free`, with `graves_short` 0, no `act_by`, and `act_now` false.
4. **Should a nearly full section be `over_100_years`?** A has 3 free, and took 0, 5, 5 and 5. B has
   600, and took 5. Each has a burial in 1950. A has 1.0 year in the forecast, and over 100 in the plan.
5. **Should `graves_short` be enough wherever the new ground is put?** Lawn has 120 free graves for
   either type, and takes 12 coffins a year. Garden has 24 plots, and takes 24 ashes a year. With
   `years=10`, they're 72 and 144 short. A new section with 72 graves just for coffins and 144 plots
   brings both to 0. Give it a `use_order` of 1, and ashes run out in 8.0 years, 48 short.
6. **Which figure should trustees use when the two differ?** README.md offers either. Give that Lawn a
   `use_order` of 1, leave Garden with no plots free, and add 600 unopened ones. Coffins have 10.0 years
   in the combined forecast, and 3.3 in the plan.
7. **Should a month that has just begun count as a whole one?** A new section took 30 graves, the first
   exactly three months ago, and has 120 left. It shows 4 `months_observed`, 90 a year and 1.3 years.
   With that burial a day later, it shows 3, 120 and 1.0. A test expects this rounding, but NOTES.md
   says just "the time since then", and it errs toward a late warning.
8. **Should two ways of typing an apostrophe be one faith?** `Bahá'í` and `Bahá’í` are planned apart. One
   is told to act now, with 1.0 year left, while the other's 200 free graves are never needed.

Two limits that the owner has already accepted can be large. A lawn with 60 free that took 3, 4, 4, 4
and 5, beside a steady 4 ashes a year, gets 25.5 years with the shift and 15.0 without. A steady section
in a falling group gets 19.5 in place of 12.0.

## 7 January 2027, second review, at 2420922
No new bug was found. The first review's bug 1 still happens, and its questions are still open.

### What was tried
All of it ran on the built server, with Postgres 15.

- 150 random cemeteries against a new model in exact fractions. Every outlook, number of years and
  closing year agreed, as did every figure of the plan. It took the shift and months observed as given.
- Upgrading a database that the build at affcbad had filled, with names and labels entered twice and a
  second token for account 1. Running the build at 986b6cf beside this one. Four first starts at once.
- A dump and restore. The reports were the same, and the database still checked a grave's counts.
- Losing the database's reply to 30% of commits. With keys and retries, 100 burials were each saved once.
- A database outage. Reports give 503 and then recover, though `/healthz` says `ok` throughout.
- 32 clerks writing at once, eight batches at once, and two batches with the same labels.
- A write that's held open while its token is revoked. It's saved after 2 s, and gets 503 after 8 s.
- Paging with filters, and another time zone and date style. The SQL's count of years ago, for every day
  of 2027 to 2030 against each day of the eleven years before it.
- 20,000 sections with 800,000 graves. The forecast and the plan each took about 2 s.

### For the owner to decide
These follow the rules or look deliberate, but could hurt. Burials are of coffins unless it says
otherwise, and yearly counts have the latest first. A section with counts also has a burial in 1950.

1. **Should correcting a burial put its grave on offer?** A burial can't be edited, so mending a name
   means deleting it and entering it again. In between, an occupied grave is free in availability, and
   another family's reservation of it was accepted. The burial then gets 409 `family_grave`. In an
   unusable grave, the deletion works, but the burial can't go back until the mark is cleared.
2. **Should dedicating a section take the town's past demand with it?** Lawn has 100 free and takes 40 a
   year, and Field has 80 and no burials. `general` has 4.5 years, and `act_now` is true. Dedicate Lawn
   to a faith. `general` is left with 80 graves, yet is `no_recent_demand`, 0 short, with `act_now`
   false. The faith is told to find 1,100 graves, for burials that were the town's.
3. **Should a demand that has risen for five years be projected to halve?** Lawn has 400 free, and took
   40, 35, 30, 25 and 20, after five years of 60. Garden took 40 ashes in each of the ten. Coffins get a
   shift of -5.0, and 15.5 years where the present rate gives 10.0. With `lead_years=12`, `act_now` is
   false. Rule 10 doesn't stop it, since the own fall looks at all ten years.
4. **Should growth in all burials count?** Coffins and ashes each took 50, 40, 30, 20 and 10. The shares
   are steady, so both are projected at 50 for ever, and 1,000 graves get 20.0 years. If the rise went
   on, they'd last under 10. README.md's limits don't say that such growth is left out.
5. **Should resizing a used grave change the years remaining?** A section has 600 free graves for coffins
   and 120 for either type. Coffins and ashes each take 12 a year of the second sort, so ashes have 5.0
   years. Set `ashes_spaces` to 0 on the graves that took the coffins. No free grave has changed, but
   ashes now have 10.0 years, and `act_now` turns false.
6. **Should a restore bring back a revoked token?** Dump the database, revoke a token, and restore. The
   token signs in again. README.md doesn't say to repeat revocations, and the toolchain's step for
   marking a restored copy fails here, since there's no table `st_origin`.
7. **Should a misspelt term of the plan be refused?** With 100 free and 10 taken a year,
   `?years=100&lead_years=12` gives 900 short and `act_now` true. `?year=100&lead-years=12` gives 200
   short and false. The reply doesn't say which terms it used. A misspelt field in a body does get 400.
8. **Should characters that can't be seen tell names apart?** `Roman Catholic` with a no-break space is a
   second faith, and is planned apart as in the first review's question 8. `A 1` can be entered three
   times in a section, by using a no-break or a zero-width space, so one grave could be sold twice.
9. **Should the database refuse a date that's years ahead?** The routes do. But one burial dated 2062 by
   direct SQL, as an import might write it, makes the forecast and the plan give 500. The log doesn't
   say which record is at fault.

One limit that the owner has already accepted can be large. With 100 free and 10 taken a year, marking 50
reserved graves unusable leaves the years at 10.0, though replacing them would use half of what's free.
