# Reviews

## 2027-01-09, after `SETBACK` (464971f)

**No bug found.** Six things below could hurt a user, and are for the owner to decide.

### What was tried
All of it ran against the built server.

- **Setbacks.** About 9,000 drawn studies of up to 9 parcels, with short and long setbacks and homes
  on borders and corners. A separate model checked each layout of `PLACE`, `COMPARE` and `CHOOSE`
  against the clearances, the setbacks and the cap, and each reply against rule 5. None broke a rule.
- **The search.** On about 4,000 of those, a small land that fitted more turbines was searched for a
  fuller layout with more energy. That found one in 6 studies, all with wind from one exact direction
  (see 6). On studies of 9 to 25 quarter sections, 3,548 lands were signed and placed again. `COMPARE`
  was never 2,000 MWh lower, and withheld no parcel that adds more than the margin.
- **`CHOOSE`.** It was within 1,000 MWh of `PLACE` on every full set, in 427 studies with unleased
  clearances up to 800 m or home clearances up to 1,500 m. It found 3 or 6 homes that are useful only
  together, among up to 90 useless ones.
- **Overlaps and energy.** 43,079 outlines agreed with exact areas, and 150 layouts with a plain wake
  model, to 0.1 MWh for each turbine.
- **Input and size.** Odd numbers, empty and extreme studies, a line cut short, and `SHOW` sent back
  in. `CHOOSE` took 20 s with 484 parcels, 90 candidates and a cap of 10. `COMPARE` took 11 s with 100
  long setbacks, 500 parcels, 9,980 homes and a cap of 5. Neither was run at a cap of 500 with that
  many parcels.
- **Clients and saving.** Five searches at once gave the answers that they gave alone. Repeated kills
  during changes lost nothing that was confirmed. With each data file cut, altered or missing, the
  server had the whole study or refused to start. A linked data folder works, and a second server on
  one folder is refused.

### For the owner to decide
Each follows the ticket, README.md or NOTES.md as written. The examples begin with these lines:

    CLEARANCES 450 150 520
    TURBINE 130 3:0:0.8 5:400:0.8 7:1200:0.8 9:2500:0.78 11:3400:0.6 25:3400:0.05
    WIND 270 0 9:4000
    CAP 10

1. **Correcting an outline drops its setback, with no warning.** README.md says to correct a gap by
   `REMOVE` and giving the parcel again, and doesn't say there to send its `SETBACK` and `PRICE` again.
   With `PARCEL farm signed 0,0 400,0 400,700 0,700`, `HOMES 200,50` and `SETBACK farm 600`, `PLACE`
   has no turbine. After `REMOVE farm` and the same `PARCEL` line, it has one at `200,500`, which is
   450 m from a home whose lease says 600. Should `REMOVE` say what it dropped, or an outline be
   replaceable?
2. **A setback that reaches no home gets no warning.** Put that home at `200,-1`, a meter off the
   outline, or in a hole drawn for the farmstead. `SETBACK farm 600` gets `OK`, and `PLACE` has a
   turbine 501 m or 450 m from it. Should a search name a setback that has no home, as it names gaps?
3. **A loss that's far under the margin withholds a whole answer.** Remove the wind with `WIND 270 0`,
   and send:

       WIND 0 360 9:4000
       CAP 2
       PARCEL farm signed 0,0 400,0 400,1400 0,1400
       PARCEL yard unsigned 150,1600 250,1600 250,1800 150,1800
       HOMES 200,1700
       SETBACK yard 550
       PRICE yard 5

   `yard` costs 35.5 MWh of 19,770.7, and the margin is 200. `COMPARE` gives it no `WORTH`, just as if
   it cost every turbine, and `CHOOSE 5 +yard` ends with `ERR withheld`. The way around is to `SIGN`
   it, which changes the study for every client. An `adds` that's measured against a withheld land
   also can't be checked from the reply, though NOTES.md says that each can. This bears on NOTES.md's
   open question.
4. **A search with long setbacks is silent, and outlives its client.** With `SETBACK` 451 on each of
   121 quarter sections, 59 of them unsigned, `COMPARE` ran on for 118 s after its client closed,
   against 4 s with no setbacks. A `STOP` after 20 s was prompt, but only the signed land's layouts
   had been sent. README.md says that the largest comparisons take hours.
5. **A wedge can hide a pair, with no `GAP` line.** With `PARCEL a unsigned 0,0 200,0 200,1600 0,1600`
   and `PARCEL b unsigned 200,0 400,0 400,1600 206,1600`, `COMPARE` shows no gain and no warning. With
   `200,1600` as the last corner, the pair gains 30,000 MWh. Three strips that are each 120 m wide
   also show nothing in `COMPARE`, though `PLACE +a +b +c` gains 30,000.
6. **With wind from one exact direction, a small farm can be a useful turbine short.** With
   `CLEARANCES 450 100 390`, `PARCEL farm signed 400,0 1000,0 1000,1405 600,1405 600,805 400,805` and
   `HOMES 177,1000`, `PLACE` ends with 5 turbines and 50,000 MWh. But
   `ESTIMATE 500,200 500,600 900,100 900,500 900,900 900,1300` gives 55,567.6, on the same grid. No
   study with a full wind rose did this. Should rule 8 cover such winds?
