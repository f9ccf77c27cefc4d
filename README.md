# What Each Parcel Adds

This server tells a wind developer's land manager which parcels are worth leasing. It places turbines
on the parcels that she has signed, and works out the wind that they take from one another. Then it
ranks the unsigned parcels by the yearly energy that each would add, names the pairs that are useful
only together, and chooses the parcels to lease for a budget.

This page uses a few words in a fixed way.

- A **study** is all that you give the server about one farm: its parcels, the homes, the clearances
  to keep, a turbine, the wind, and a **cap** on the number of turbines.
- A **land** is a set of parcels. It's named by how it differs from the signed parcels, so `signed` is
  just those, and `+berg,-mill` adds `berg` and leaves out `mill`.
- A **layout** is where the turbines stand on a land. Its energy is in megawatt-hours (MWh) a year,
  and its **gain** is how much more that is than the signed land's.
- A **search** is a `PLACE`, a `COMPARE` or a `CHOOSE`. It tries turbines on the points of a grid, and
  finds layouts that are good but may not be the best.
- The **margin** is usually about a fiftieth of one turbine's energy. A smaller gain can be luck, so it
  tells you nothing. The margin is no limit on the error.

## Try it

Start the server with no saved studies. It has no sign-in and no encryption, so listen only where every
caller may see and change every study.

    stet build
    tmp/main --listen 127.0.0.1:9000 --data data

Clients speak lines of text over TCP. In another bash shell, from this folder, connect and give it the
study in demo/valley.txt. Each line gets an `OK`.

    exec 3<>/dev/tcp/127.0.0.1/9000
    ask() { echo "$*" >&3; sed -E '/^(OK|ERR)/q' <&3; }
    while read -r line; do ask "$line"; done < demo/valley.txt

### Which parcels add the most?

    ask COMPARE

The server sends `LAYOUT` lines as it finds better layouts, and then this ranking.

    WORTH orchard gain=62252.4 added=5
    WORTH verge gain=12773.3 added=1
    WORTH berg gain=0.0 added=0
    WORTH olsen gain=0.0 added=0
    WORTH village gain=0.0 added=0
    TOGETHER berg olsen gain=40997.7 added=3 extra=40997.7 only
    OK revision=17 signed=145377.6 margin=286.5 stages=154 shared=46

The signed land makes 145,377.6 MWh, and `orchard` would add five turbines and 62,252.4 MWh. `village`
is too near its homes to add anything. The strips `berg` and `olsen` are each too narrow for a turbine,
but together they hold three. `extra` is what a pair gains beyond the sum of its parcels' gains, and a
pair is named if that's over the margin. `only` means that neither gains more than the margin alone.

### Which should I lease?

    ask PRICE orchard 90
    ask PRICE verge 30
    ask PRICE berg 20
    ask PRICE olsen 25
    ask CHOOSE 80

After the layouts comes the choice for a budget of 80.

    UNPRICED village
    LEASE berg price=20 adds=40921.0
    LEASE olsen price=25 adds=40921.0
    LEASE verge price=30 adds=12549.7
    OK revision=21 cost=75 turbines=15 mwh=199071.9 gain=53694.3 margin=286.5 stages=146 shared=82

These three parcels cost 75 and gain 53,694.3 MWh, and `village` was left out because it has no price.
`adds` is what the chosen land would lose without that parcel, so those figures needn't add up to the
gain. `CHOOSE` signs nothing, and choosing nothing is an answer, with `cost=0`.

## Commands

A request is one line. Its reply ends with a line that begins with `OK`, or with `ERR` and one of the
reasons in src/refusal.stet. A change is on disk before its `OK`. After `ERR down` it may or may not
have been saved, and the connection closes, as it does after a line that isn't a command or is too
long. Positions are `x,y` in whole meters east and north, as in UTM.

| Command | What it does |
|-|-|
| `STUDIES`, `DELETE study` | Lists the studies, or deletes one |
| `OPEN study` | Opens a study for the commands below, and creates it if it's new. If it's refused, none is open |
| `SHOW` | Lists the study as commands |
| `PARCEL name signed\|unsigned x,y ...` | Adds a parcel. After a `/` comes another ring, for a hole or a separate piece |
| `SIGN parcel`, `UNSIGN parcel` | Changes whether it's signed |
| `PRICE parcel [amount]` | Sets its price, from 0 to 1,000,000,000, or clears it |
| `SETBACK parcel [meters]` | Sets how far turbines keep from the homes on it, or clears that |
| `REMOVE parcel` | Removes it. Any price and setback go too, and the `OK` gives them as `price=` and `setback=` |
| `HOMES x,y ...` | Replaces all the homes |
| `CLEARANCES home unleased turbine` | Sets the meters from a tower to each of those |
| `TURBINE diameter speed:kW:thrust ...` | Sets the rotor, and its power and thrust coefficient at each speed in m/s |
| `WIND direction width speed:hours ...` | Sets the hours a year at each speed, from a sector of that many degrees. 0 is from the north, and 90 from the east. With no speeds, it removes the sector |
| `CAP turbines` | Sets the most turbines to place |
| `GRID meters` | Sets the grid's pitch, which is 100 at first |
| `DECAY constant` | Sets how fast a wake widens, which is 0.075 at first. At sea it's about 0.04 |
| `ESTIMATE [+parcel] [-parcel] x,y ...` | Checks your own layout, and gives an `AT x,y mwh= lost=` line for each turbine |
| `PLACE [+parcel] [-parcel] ...` | Searches the signed land, and then the land with those changes |
| `COMPARE [parcel ...]` | Tries these unsigned parcels, or all of them, alone and in every pair |
| `CHOOSE budget [+parcel] [-parcel] ...` | Chooses among the priced, unsigned parcels. `+` insists on one, and `-` rules one out |
| `STOP` | If it's the next line after a search, ends that with `ERR stopped`. Its own reply is `OK` |

A search sends `LAYOUT land turbines= mwh= lost= gain= at x,y ...` for each land that it tries, and
the last one for a land is its best. `lost` is what wakes take, and can be negative where a power curve
falls in high wind. The `OK` gives the study's revision, the search's `stages`, and how many of those
were `shared` with other work. It ends in `stale` if the study changed meanwhile.

### How CHOOSE decides

`CHOOSE` tries the signed land, the parcels that you insist on, those with each other parcel that fits
the budget, and then the more promising sets. Unlike `COMPARE`, it looks for three or more parcels that
need one another. Of the sets that it tried and that meet your wishes, it takes the cheapest that's
within the margin of the best. Ties go to fewer parcels, then more energy, then the earlier names.

Signed parcels cost nothing. You get `ERR bad` if you name a signed parcel, name one twice, or insist on
an unpriced parcel or on more than the budget buys.

### Setbacks from homes

On land that includes a parcel, every turbine keeps that parcel's **setback** from the homes on it, in
place of the home clearance. So a parcel can be worth leasing for its home alone. A home on an outline
is on that parcel, and one that's on several gets the largest of the distances that they would give it.

A setback is **long** if it's over the home clearance, so that adding its parcel can lose energy. But a
reply never shows more land as worth less.

- Land that adds or leaves out such a parcel gets `PENDING land` when it's first tried, and just one
  `LAYOUT` when the search is over.
- It gets `WITHHELD land` instead if it makes less than a part of it that was tried, or makes more than
  the signed land just by leaving parcels out.
- `COMPARE` gives a withheld parcel no `WORTH`, and in a pair it counts as gaining nothing alone.
  `CHOOSE` can measure an `adds` against withheld land, and you can't check that from the reply.
- `PLACE` and `CHOOSE` end with `ERR withheld` if their answer is withheld. To see that land's layout,
  `SIGN` or `UNSIGN` its parcels and send `PLACE`.

### Warnings

A search begins with warnings about the whole study, whichever parcels you name.

`GAP a b at x,y ...` says that two parcels leave a thin gap, and `gaps=` in the `OK` counts those lines.
**A gap is unleased, however thin it is, so it pushes turbines away on both sides.** Rounding a corner
is enough to make one. A corner is at a gap if it's at most 5 m from an edge of another parcel, and the
spot halfway to that edge is on neither of the two. So the warning can miss a long wedge that opens to
more than 5 m, and can name two parcels that have a very thin third one between them.

To correct a gap, `REMOVE` one parcel, and give it again so that both outlines have the same corners
along their border. If `a` is `0,0 200,0 219,805 0,805`, and you get `GAP a b at 210,402`, give `a` as
`0,0 200,0 210,402 219,805 0,805`. **Then send its `PRICE` and `SETBACK` again,** if it had them.

`NOHOME a b ...` names the parcels whose long setback does nothing, because no home is on them. A home
that's a meter off the outline, or in a hole, keeps only the home clearance. A parcel with one home on
it and another just off it isn't named.

## Limits

- **The energy is a model's.** Wakes follow Jensen's model on flat ground, with thrust read at the free
  wind's speed, and no other losses are counted.
- **Compare figures within one reply.** Another search can be luckier, so `PLACE` can show a little less
  energy after a signing than it did before.
- **Small farms get the best search.** A land is small if it has up to 40 turbines and 1,536 usable grid
  points, which is about 25 quarter sections on a 100 m grid. On larger farms or finer grids, a gain can
  be off by a whole turbine. On larger farms or at the cap, a prevailing wind can leave it well short.
  A pair gets a quicker search than a single parcel.
- **`CHOOSE` can't try every set.** With over 12 parcels to choose from, it can be a turbine or two
  short. At the cap, a smaller budget can buy nearly as much energy, and is worth trying.
- **Sizes.** There can be 200 studies. Each can have 500 parcels, 500 corners to a parcel and 20,000 in
  all, 10,000 homes, 500 turbines, 200 points on the power curve, and 72 sectors of 100 speeds. A grid
  can have 250,000 points over the rectangle around the parcels, 40,000 usable points and 6 million
  wakes between its points. `COMPARE` and `CHOOSE` take 100 parcels, and a line can have 256 KiB.
- **Clients.** The server takes about one connection for each 128 MB of its memory, and a further one
  gets `ERR full`.

NOTES.md has the finer rules.

## Measured rates and times

These are measurements, and not guarantees. Unless a row says otherwise, the studies were drawn at
random, with parcels of about 805 m square, a 100 m grid, a turbine clearance of 520 m, no setbacks and
a cap that wasn't reached. The **broad rose** has four sectors of 90 degrees, with nearly half of its
hours from the west (test/helpers/prairie.txt). Energy that's given in turbines is a share of what a
lone turbine makes, and times are for four cores.

### What a script can repeat

The top of each script says how to run it.

**slow/winds.stet** compares `COMPARE`'s layout for each parcel with `PLACE`'s once that parcel is
signed, in a prevailing wind. The farms have up to 30 turbines. In each wind it judges 537 parcels on
farms of 9 to 25 squares, and 500 strips beside rectangular farms. None was over a quarter of a turbine
behind. A parcel is short if it has fewer turbines and less energy than `PLACE` finds, on the farm as
it is or turned half around.

| Wind | Worst square, in turbines | Worst strip, in turbines | Short, of 1,037 |
|-|-:|-:|-:|
| One sector of 30 degrees | 0.05 | 0.08 | 1 |
| Two opposite sectors | 0.05 | 0.02 | 0 |
| Twelve sectors, with half of the hours in one | 0.03 | 0.03 | 0 |
| One exact direction | 0.24 | 0.01 | 2 |

**slow/room.stet** counts the lands on which `COMPARE` or `PLACE` ends with fewer turbines than a
separate search fits, in the broad rose. It tries the signed land, each added parcel and each pair. The
separate search isn't exact either, and the server beat it on 3 lands.

| Parcels | Studies | Lands | Short |
|-:|-:|-:|-:|
| 9 | 200 | 2,197 | 0 |
| 16 | 60 | 1,938 | 0 |
| 25 | 30 | 2,428 | 0 |
| 36 | 20 | 2,618 | 2 |

**slow/choice.stet** compares `CHOOSE` with `PLACE` on every set that fills the budget, in the broad
rose. Each study has 16 parcels, of which 8 to 12 are for lease, and a budget of two fifths of their
total price. It also times `CHOOSE` among 40 parcels around a farm of 30 to 38 turbines, which took 9 to
18 seconds with caps of 30, 45 and 100.

| Cap | Studies | Over half a turbine short | Worst, in turbines |
|-|-:|-:|-:|
| Not reached | 100 | 1 | 0.68 |
| 12 | 20 | 0 | 0.03 |

### What was measured once by hand

No script repeats these. The first table is for the broad rose. It compares `COMPARE`'s energy for the
signed land and each added parcel with `PLACE`'s once that land is signed. A land is low if it's behind
by more than the margin, and a pair is false if the better figures leave it no extra.

| Parcels | Grid | Turbine clearance | Low lands | Worst, in MWh | False pairs |
|-:|-:|-:|-:|-:|-:|
| 25 | 100 | 520 | 0 of 301 | 308 | 0 of 172 |
| 16 | 100 | 390 | 0 of 267 | 137 | 0 of 157 |
| 9 | 50 | 520 | 0 of 244 | 96 | 0 of 81 |
| 9 | 25 | 520 | 3 of 101 | 11,514, a whole turbine | 0 of 41 |

| What was measured | Conditions | Result |
|-|-|-|
| `PLACE` showing less after a signing | The broad rose, 36 parcels and a cap of 20 | None of 72 signings |
| `CHOOSE` against `PLACE` on the best set | The broad rose, 80 studies of 16 parcels with 8 for lease, and setbacks of 250 to 900 m | At most 0.02 of a turbine short |
| Energy against a plain model, which doesn't smooth the power curve's first speed | One farm of 29 turbines | 5 MWh apart in 398,000 |
| `CHOOSE` among 40 parcels | As in slow/choice.stet, with a 50 m grid | 44 seconds |
| The same | With a 100 m grid, and a setback on every parcel | 23 to 31 seconds |
| `COMPARE` of 17 parcels | A farm of 30 turbines, or one of 85, in a wind that wasn't recorded | 4 seconds, or 15 to 35 |
| `PLACE` | The size limits, with 72 sectors | A minute or two, in under 150 MB |
| `CHOOSE` among 100 parcels | The same | 11 minutes, in under 50 MB |
| `COMPARE` of 100 parcels | The same | Never run to its end, as it would take hours |
| Looking for gaps | The same, or outlines that are shaped to make it hard | 20 ms, or up to 2 seconds |

## What's proved

These hold for what the server works out. That its lines give the same figures, corners and names is
only tested.

- **Where turbines stand.** A layout is approved exactly if it's within the cap, and each turbine is on
  an included parcel and far enough from every home, every other turbine and the borders of unleased
  land. For a home, that's the setback or clearance that applies on that land. Distances are exact. A
  spot is on a parcel if it's on the outline, or a walk due east crosses that an odd number of times.
- **What the approval goes by.** Its copy of a study has your outlines, homes, setbacks, clearances and
  cap, and `+` and `-` make the land that they say. That each approval is handed the right land and the
  right copy, which comes from a cache, is only tested.
- **No border is missed.** An outline comes within an approved turbine's clearance only where two
  included parcels share it. That they lie on opposite sides of it is only tested. So is that a shared
  border never needs a clearance.
- **Overlaps.** No command can leave a saved study with two parcels that fail the test for overlap.
  That this test finds all common ground is only tested. Nothing checks a study again once it's saved.
- **Wakes.** In each direction of the wind, a turbine makes what it would if only the turbines upwind of
  it were there. How much that is, and which directions are used, are only tested.
- **Credit.** Within one search, each land is credited with the best layout that was found and that it
  allows. It allows a layout if it has every parcel within a turbine's clearance, and leaves no home too
  near. So land has a gain only if the signed land doesn't allow its layout. Long setbacks aside, more
  land is never worth less. A gain can still be too high or too low.
- **Withholding.** Among a search's lands that aren't withheld, more is never worth less, whatever the
  setbacks. Land is withheld only if it adds or leaves out a long setback, and showing it beside another
  land that was tried would make more look worth less.
- **Warnings.** Between a parcel and each later one in `SHOW`, every corner that's at a gap is found,
  and no other. So is every parcel that has a long setback and no home. That gaps are looked for from
  every parcel, and that "long" is judged by your home clearance, are only tested.
- **Choosing.** The chosen set is within the budget, has all that you insist on, and has nothing
  unpriced or ruled out. Its layout doesn't fit any smaller part of it that was tried and keeps what you
  insist on. Of the sets that meet your wishes and are within the margin of the best, the rule picks the
  cheapest, then the one with fewer parcels, then more energy. That the rule is given the figures and
  the margin that were sent is only tested.
- **Saving.** A change gets its `OK` only after the store has said that it's on disk. The store's own
  code is taken on trust, here and for overlaps, and that it saved the right change is only tested.

The search itself isn't proved, so some rules are **checked on every call**. Each layout is approved,
and its energy is worked out again, before it's sent. A withheld layout isn't, so an `adds` against one
rests on the search's own figure. `CHOOSE` checks that it has tried the chosen land without each of its
parcels, so its layout needs every one that you didn't insist on. An outline is checked to be closed
and in bounds when it's read from disk, and not to cross itself when gaps are looked for.

## What's only tested

- **The energy** is tested against figures worked by hand and a plain model, as is that it uses your
  turbine, decay and wind.
- **How good the answers are** is tested on examples and drawn studies, and measured as above. On small
  parcels, the search is tested to find the very best layout.
- **Replies** are tested on examples and drawn studies. That covers the ranking, the pairs, the tie
  between names, the refusals, that a land's last `LAYOUT` is its best, and that just the withheld
  layouts are left out. It also covers that the right lands are tried, the order of the warnings, and
  that this page's example runs as shown.
- **Outlines** are tested on drawn shapes with bays and holes.
- **Saving** is tested with a crash, a power failure or a bad disk at each step of `PARCEL`, `REMOVE`,
  `UNSIGN`, `PRICE`, `SETBACK` and `DELETE`, and of removing the homes or a sector.
- **Clients that work at once** are tested to share work, to get the answers that they would alone, and
  to change only the study that they opened.
- **Large studies** are tested on the built server, by the scripts in test/. They check that a search
  can be stopped, ends when its client has gone and keeps no other client waiting, and that shared work
  leaves room for more in 256 MB.
