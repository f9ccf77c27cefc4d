# Reviews

## 2027-01-09, a second look after `SETBACK` (b2a7f3e)

**One bug found.** The examples begin with these lines:

    CLEARANCES 450 200 520
    TURBINE 130 3:0:0.8 5:400:0.8 7:1200:0.8 9:2500:0.78 11:3400:0.6 15:3400:0.22 25:3400:0.05
    CAP 100

### Bug: with a narrow wind rose, a parcel misses a useful turbine, and pairs get the credit

    WIND 270 30 9:4000
    PARCEL a unsigned 0,0 805,0 805,805 0,805
    PARCEL b signed 805,0 1610,0 1610,805 805,805
    PARCEL c unsigned 1610,0 2415,0 2415,805 1610,805
    PARCEL d unsigned 0,805 805,805 805,1610 0,1610
    PARCEL e signed 805,805 1610,805 1610,1610 805,1610
    PARCEL f signed 1610,805 2415,805 2415,1610 1610,1610
    PARCEL g signed 0,1610 805,1610 805,2415 0,2415
    PARCEL h unsigned 805,1610 1610,1610 1610,2415 805,2415
    PARCEL i signed 1610,1610 2415,1610 2415,2415 1610,2415
    HOMES 100,1600 900,100
    ESTIMATE +h 800,2000 2200,2000 1400,200 1800,1600 1100,1300 1200,700 1600,1100 1700,2200 1300,1800 300,2200 2200,1200
    COMPARE

**The right answer** ranks `h` first, with `added=3` and a last layout of at least 100,136.9 MWh, and
has no `TOGETHER a h` or `TOGETHER d h`. `ESTIMATE` approves those 11 turbines on the grid, with that
energy, and `PLACE` finds them itself after `SIGN h`. So `h` gains 24,086.2, and then neither pair has
any extra, even going by what `PLACE` finds with the pair signed. NOTES.md's rule 8 promises this on
such a farm: 9 parcels of 805 m, about half signed, a 100 m grid, and a cap that isn't reached.

**The program** leaves `+h` at 10 turbines and 94,570.4 MWh, in `COMPARE` and in `PLACE +h`:

    WORTH c gain=19479.8 added=2
    WORTH h gain=18519.7 added=2
    ...
    TOGETHER d h gain=38117.4 added=5 extra=1374.2
    TOGETHER a h gain=36846.7 added=4 extra=449.9
    OK revision=15 signed=76050.7 margin=200.0 ...

With each unsigned parcel priced at 5, `CHOOSE 5` leases `c`, which adds 3,529.2 MWh less than `h`.

**How common it is.** Each added parcel in `COMPARE` was checked against `PLACE` with that parcel
signed. On farms of 9 parcels with one sector of 30 degrees, or two opposite ones, 4 of 2,181 lands
were a useful turbine short. On a rectangular farm with two neighbors and one sector, 8 of 200 were.
None of about 8,000 was, in the same runs, with three or more sectors. Rule 8's ticket had a broad rose
in its cases, but neither the rule nor README.md limits the wind. This is the earlier review's question
6, with a sector of ordinary width.

### For the owner to decide
1. **With a prevailing wind, gains are much less exact than README.md's table suggests.** The table
   doesn't say that it's for one broad rose. For a 100 m grid and a 520 m clearance, it has 2% of lands
   low, by 483 MWh at worst. On 9 parcels, that rose gave 14 of 1,173, by up to 1,198. A full rose with
   half of its hours in one sector gave 192 of 3,189, by up to 5,331. Here it's 9,849, or 29 margins:

       PARCEL farm signed 0,0 2400,0 2400,2100 0,2100
       PARCEL north unsigned 0,2100 2400,2100 2400,2500 0,2500
       PARCEL east unsigned 2400,0 3200,0 3200,2100 2400,2100

   Send `WIND d 30 7:h 10:h` for `d` of 0, 30 and so on to 330, with `h` of 80, 80, 80, 150, 80, 80, 100,
   150, 500, 2200, 500 and 150. `COMPARE` has 298,282.9 MWh for `+north`. After `SIGN north`, `PLACE` has
   308,131.9, with the same 20 turbines. Should the search do better, or README.md give these rates?
2. **A larger budget can pay twice as much for no real gain.** On a drawn study of 36 parcels at a cap
   of 12, `CHOOSE 800` paid 450 for 169,269.1 MWh. `CHOOSE 100000` paid 900 for 196.7 more, with a margin
   of 286.5. README.md allows this. Should it advise trying smaller budgets?
3. **`STOP` can take longer than NOTES.md's "about ten seconds".** It took 17 s in a `PLACE` on the
   study in test/largest.stet, with nothing else to serve. This machine also took about twice
   README.md's times for `CHOOSE`, so the machine may be why.

### What else was tried
All of it ran against the built server, and none of it showed a bug.

- **Odd studies.** About 1,000 drawn studies went through `COMPARE`, `CHOOSE` and `PLACE`, with grids
  down to 1 m, rotors from 1 m, odd power curves, caps from 0 to 500 and parcels at the map's edge.
  Nothing panicked. One `COMPARE` of 500 turbines was given up after 45 s without a line.
- **Gaps.** The `GAP` lines of over 1,200 drawn studies, with holes and separate pieces, agreed with an
  exact model.
- **`CHOOSE`.** It matched or beat hand-picked blocks among up to 100 narrow strips or small squares. It
  found planted pairs among up to 98 useful decoys, beside farms of up to 359 turbines. Forty candidates
  around 30 turbines took at most 36 s, with small and large budgets and with free parcels.
- **The largest `CHOOSE`.** With 500 parcels that all have setbacks, 100 candidates and a cap of 500, it
  took 27 minutes and 75 MB, and chose the cheapest set shown within the margin. Another client's small
  requests meanwhile took at most 0.3 s. A `COMPARE` of all 100 still hasn't been run to its end.
- **Rules 6, 13 and 14.** On 27 studies, the replies and times matched the build from before setbacks.
  On 6 of them, `COMPARE` and `PLACE` were the same on one core, in 256 MB and without prices.
- **Wind steps.** Turning an even rose by under 5 degrees changed four farms' energy by under 0.5%.
- **Saving.** Data folders from the first saved version and from before setbacks opened whole, after a
  kill or a shutdown. At a limit on file size, a change got `ERR down`, and nothing confirmed was lost.
  46 of the largest studies fitted in 256 MB, and were there after a kill. 200 weren't tried.
- **Clients.** `STOP` in odd forms, 400 KB of commands queued behind a search, a study deleted and made
  again during one, a shutdown, an HTTP request, the longest line and a full server. With every
  connection making the largest surveys, 256 MB, 512 MB and 1 GB were each enough.

## 2027-01-09, after `SETBACK` (464971f)

**No bug found.** Six things below could hurt a user, and are for the owner to decide.

### What was tried
All of it ran against the built server.

- **Setbacks.** About 9,000 drawn studies of up to 9 parcels, with short and long setbacks and homes
  on borders and corners. A separate model checked each layout of `PLACE`, `COMPARE` and `CHOOSE`
  against the clearances, the setbacks and the cap, and each reply against rule 5. None broke a rule.
- **The search.** On about 4,000 of those, a small land that fitted more turbines was searched for a
  fuller layout with more energy. That found one in 6 studies, all with wind from one exact direction
  (see 6). On studies of 9 to 25 quarter sections, 3,548 lands were signed and placed again. `COMPARE`
  was never 2,000 MWh lower, and withheld no parcel that adds more than the margin.
- **`CHOOSE`.** It was within 1,000 MWh of `PLACE` on every full set, in 427 studies with unleased
  clearances up to 800 m or home clearances up to 1,500 m. It found 3 or 6 homes that are useful only
  together, among up to 90 useless ones.
- **Overlaps and energy.** 43,079 outlines agreed with exact areas, and 150 layouts with a plain wake
  model, to 0.1 MWh for each turbine.
- **Input and size.** Odd numbers, empty and extreme studies, a line cut short, and `SHOW` sent back
  in. `CHOOSE` took 20 s with 484 parcels, 90 candidates and a cap of 10. `COMPARE` took 11 s with 100
  long setbacks, 500 parcels, 9,980 homes and a cap of 5. Neither was run at a cap of 500 with that
  many parcels.
- **Clients and saving.** Five searches at once gave the answers that they gave alone. Repeated kills
  during changes lost nothing that was confirmed. With each data file cut, altered or missing, the
  server had the whole study or refused to start. A linked data folder works, and a second server on
  one folder is refused.

### For the owner to decide
Each follows the ticket, README.md or NOTES.md as written. The examples begin with these lines:

    CLEARANCES 450 150 520
    TURBINE 130 3:0:0.8 5:400:0.8 7:1200:0.8 9:2500:0.78 11:3400:0.6 25:3400:0.05
    WIND 270 0 9:4000
    CAP 10

1. **Correcting an outline drops its setback, with no warning.** README.md says to correct a gap by
   `REMOVE` and giving the parcel again, and doesn't say there to send its `SETBACK` and `PRICE` again.
   With `PARCEL farm signed 0,0 400,0 400,700 0,700`, `HOMES 200,50` and `SETBACK farm 600`, `PLACE`
   has no turbine. After `REMOVE farm` and the same `PARCEL` line, it has one at `200,500`, which is
   450 m from a home whose lease says 600. Should `REMOVE` say what it dropped, or an outline be
   replaceable?
2. **A setback that reaches no home gets no warning.** Put that home at `200,-1`, a meter off the
   outline, or in a hole drawn for the farmstead. `SETBACK farm 600` gets `OK`, and `PLACE` has a
   turbine 501 m or 450 m from it. Should a search name a setback that has no home, as it names gaps?
3. **A loss that's far under the margin withholds a whole answer.** Remove the wind with `WIND 270 0`,
   and send:

       WIND 0 360 9:4000
       CAP 2
       PARCEL farm signed 0,0 400,0 400,1400 0,1400
       PARCEL yard unsigned 150,1600 250,1600 250,1800 150,1800
       HOMES 200,1700
       SETBACK yard 550
       PRICE yard 5

   `yard` costs 35.5 MWh of 19,770.7, and the margin is 200. `COMPARE` gives it no `WORTH`, just as if
   it cost every turbine, and `CHOOSE 5 +yard` ends with `ERR withheld`. The way around is to `SIGN`
   it, which changes the study for every client. An `adds` that's measured against a withheld land
   also can't be checked from the reply, though NOTES.md says that each can. This bears on NOTES.md's
   open question.
4. **A search with long setbacks is silent, and outlives its client.** With `SETBACK` 451 on each of
   121 quarter sections, 59 of them unsigned, `COMPARE` ran on for 118 s after its client closed,
   against 4 s with no setbacks. A `STOP` after 20 s was prompt, but only the signed land's layouts
   had been sent. README.md says that the largest comparisons take hours.
5. **A wedge can hide a pair, with no `GAP` line.** With `PARCEL a unsigned 0,0 200,0 200,1600 0,1600`
   and `PARCEL b unsigned 200,0 400,0 400,1600 206,1600`, `COMPARE` shows no gain and no warning. With
   `200,1600` as the last corner, the pair gains 30,000 MWh. Three strips that are each 120 m wide
   also show nothing in `COMPARE`, though `PLACE +a +b +c` gains 30,000.
6. **With wind from one exact direction, a small farm can be a useful turbine short.** With
   `CLEARANCES 450 100 390`, `PARCEL farm signed 400,0 1000,0 1000,1405 600,1405 600,805 400,805` and
   `HOMES 177,1000`, `PLACE` ends with 5 turbines and 50,000 MWh. But
   `ESTIMATE 500,200 500,600 900,100 900,500 900,900 900,1300` gives 55,567.6, on the same grid. No
   study with a full wind rose did this. Should rule 8 cover such winds?
