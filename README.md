# What Each Parcel Adds

A server that tells a wind developer's land manager which unsigned parcels are worth pursuing. She
gives it parcel outlines, homes, clearances, a power curve and a wind rose. It places turbines, works
out the wind that they take from one another, and streams better and better layouts. Then it ranks the
parcels by the yearly energy that each adds, and names the pairs that are useful only together. Given
prices and a budget, it chooses the parcels to lease. Clients speak lines of text over TCP, and can
work at once. The server takes about one connection for each 128 MB of its memory, and a further one
gets `ERR full`.

## Try it

    stet build
    tmp/main --listen 127.0.0.1:9000 --data data

Then, in bash, from this folder (`nc 127.0.0.1 9000` does as well):

    exec 3<>/dev/tcp/127.0.0.1/9000
    { cat demo/valley.txt; echo COMPARE; } >&3
    sed '/ margin=/q' <&3

After the layouts comes the ranking, in megawatt-hours a year. The strips `berg` and `olsen` are each
too narrow for a turbine, and `village` is too near its homes.

    WORTH orchard gain=62252.4 added=5
    WORTH verge gain=12773.3 added=1
    WORTH berg gain=0.0 added=0
    WORTH olsen gain=0.0 added=0
    WORTH village gain=0.0 added=0
    TOGETHER berg olsen gain=40997.7 added=3 extra=40997.7 only
    OK revision=17 signed=145377.6 margin=286.5 stages=154 shared=46

There's no sign-in and no encryption, so listen only where every caller may see and change every
study.

## The protocol

A request is one line of words. Its reply is any number of lines, and then one that begins with `OK`
or with `ERR reason` (src/refusal.stet lists the reasons). A change is on disk before its `OK`. After
`ERR down` it may or may not have been saved, and the connection closes, as it does after a line that
isn't a command or is too long. Positions are `x,y` in whole meters east and north, as in UTM.

| Command | What it does |
|-|-|
| `STUDIES`, `OPEN study`, `DELETE study` | `OPEN` creates the study if it's new, and leaves none open if it's refused. The commands below apply to the open one |
| `SHOW` | Lists the study as commands |
| `PARCEL name signed\|unsigned x,y x,y x,y ...` | Adds a parcel. After a `/` comes another ring, for a hole or a separate piece |
| `REMOVE parcel` | Its `OK` ends with `price=` and then `setback=`, each only if the parcel had one, since those go with it |
| `SIGN parcel`, `UNSIGN parcel` | |
| `PRICE parcel [amount]` | Sets a parcel's price, from 0 to 1,000,000,000, or clears it. `SIGN` and `UNSIGN` keep it, and `REMOVE` drops it |
| `SETBACK parcel [meters]` | Sets how far turbines keep from the homes on a parcel, as described below, or clears that. `SIGN`, `UNSIGN` and `HOMES` keep it, and `REMOVE` drops it |
| `HOMES x,y ...` | Replaces all the homes |
| `CLEARANCES home unleased turbine` | The meters from a tower to each of those |
| `TURBINE diameter speed:kW:thrust ...` | The rotor, and its power and thrust coefficient at each speed in m/s |
| `WIND direction width speed:hours ...` | The hours a year at each speed, from a sector of that many degrees. 0 is from the north, and 90 from the east. With no speeds, it removes the sector |
| `CAP turbines` | The most turbines to place |
| `GRID meters` | The pitch of the candidate sites, 100 at first |
| `DECAY constant` | How fast a wake widens, 0.075 at first. At sea it's about 0.04 |
| `ESTIMATE [+parcel] [-parcel] x,y ...` | Checks your own layout, and gives an `AT x,y mwh= lost=` line for each turbine |
| `PLACE [+parcel] [-parcel] ...` | Searches the signed land, and then that land with these parcels added or left out |
| `COMPARE [parcel ...]` | Tries these unsigned parcels, or all of them, alone and in every pair |
| `CHOOSE budget [+parcel] [-parcel] ...` | Finds the priced parcels to add for that budget, as described below. It signs nothing |
| `STOP` | If it's the next line after a `PLACE`, a `COMPARE` or a `CHOOSE`, ends that with `ERR stopped`. Its own reply is `OK` |

A search sends these lines. Energies are MWh a year, and a `gain` is over the signed land.

- `GAP a b at x,y ...` warns that two parcels leave a thin gap, as described below. These come first.
- `NOHOME a b ...` comes next, if some long setbacks reach no home, as described below.
- `LAYOUT land turbines= mwh= lost= gain= at x,y ...` is the best layout so far for `signed`, or for
  land such as `+berg,+olsen`. `lost` is what wakes take, which can be negative where a power curve
  falls in high wind. A land's last one is its best.
- `PENDING land` says that land has been tried, but a long setback makes its `LAYOUT` wait.
- `WITHHELD land` stands in for a layout that a long setback makes worse, as described below.
- `WORTH parcel gain= added=` ranks a parcel, and `added` counts turbines. The ranking uses the last
  `LAYOUT` for each land that it names.
- `TOGETHER a b gain= added= extra=` is a pair that gains `extra` more than its parcels' gains add up
  to. It ends in `only` if neither gains more than the margin alone.
- `OK` gives the study's revision, and how many of the search's `stages` were `shared`, which means
  that another trial or client had worked them out. If there were `GAP` lines, `gaps=` then counts
  them. It ends in `stale` if the study changed meanwhile. A gain that's under the `margin`
  tells you nothing, but the margin is no limit on the error.

## Choosing parcels for a budget

The **candidates** are the unsigned parcels that have a price, and there can be 100. `+parcel` insists
on one, and `-parcel` rules an unsigned parcel out. A set **qualifies** if it has only candidates, has
all that you insist on, and costs at most the budget. Signed parcels cost nothing, and prices are as
they were when the search began. You get `ERR bad` if you name a signed parcel or name one twice, or
insist on an unpriced parcel or on more than the budget buys.

`CHOOSE` looks for the qualifying set with the most energy, including three or more parcels that are
useful only together. It sends a `LAYOUT` for the signed land, for what you insist on, for that with
each other candidate that fits the budget, and for the more promising sets.

It won't pay for luck. Of the qualifying sets that it showed, going by each one's last `LAYOUT`, it
takes those that are at most `margin` below the best, and chooses the cheapest. Ties go to fewer
parcels, then more energy, then the earlier names. These lines follow the layouts:

- `UNPRICED a b ...` names any unsigned parcels that have no price and weren't ruled out.
- `LEASE parcel price= adds=` is a chosen parcel. `adds` is the energy that the chosen land loses
  without it, and there's a `LAYOUT` for both lands. These needn't add up to the gain.
- `OK revision= cost= turbines= mwh= gain= margin=`, and then the usual, gives the chosen land's
  figures. Choosing nothing is an answer, with `cost=0`.

**The set may not be the very best,** as there are too many to try them all. Nor need it be the
cheapest of all that are as good: **at the cap, a smaller budget can buy nearly as much energy, and is
worth trying.**

slow/choice.stet compared the set with the best that `PLACE` found on any qualifying set that had no
room in the budget for another parcel. The drawn studies had 16 parcels of about 805 m square, the
broad rose (described below), a 100 m grid, 8 to 12 candidates, and a budget of two fifths of their
total price.

| Cap | Studies | Over half a turbine's energy short | Worst, in turbines |
|-|-:|-:|-:|
| Not reached | 100 | 1 | 0.68 |
| 12 | 20 | 0 | 0.03 |

That rate doesn't cover more candidates, where the set can be a turbine or two short. On four cores,
40 candidates around a farm of 30 to 38 turbines took 9 to 18 seconds, in 15 runs with a 100 m grid. A
finer grid is slower: one run took 44 seconds at 50 m. At the size limits in NOTES.md, 100 candidates
took 11 minutes and under 50 MB.

## Setbacks from homes

Where a parcel is included, turbines on any parcel keep its **setback** from each home on it, in place
of the home clearance. So a parcel can be worth leasing for its home alone. A home keeps the home
clearance if its parcel is left out or has no setback, or if it's on no parcel. A home on an outline is
on that parcel, and one that's on several gets the largest of the distances that they would each give
it. `ESTIMATE`, `PLACE`, `COMPARE` and `CHOOSE` follow this for each land that they try.

A setback is **long** if it's over the home clearance. It's kept in full, so adding its parcel can
lose energy. But a reply never shows more land as worth less, and so:

- Land that adds or leaves out a parcel with a long setback gets just one `LAYOUT`, once the search
  is over. That can be a long wait, so it gets one `PENDING land` line, with no figures, when it would
  otherwise have had its first `LAYOUT`.
- If it makes less than a part of it that was tried, it gets `WITHHELD land` instead. So does land
  that makes more than the signed land just by leaving parcels out. These lines follow the layouts.
- `COMPARE` gives a withheld parcel no `WORTH` line. It can still be in a `TOGETHER`, where it counts
  as gaining nothing alone.
- `CHOOSE` counts a withheld land among those that it showed, so an `adds` can be measured against one.
  Such an `adds` can't be checked from the reply.
- `PLACE` ends with `ERR withheld` if the land that you asked for is withheld. So does `CHOOSE` if the
  land that it would choose is, which takes insisting on a parcel. To see such land's layout, `SIGN`
  or `UNSIGN` its parcels and send `PLACE`.

**A long setback with no home on its parcel does nothing.** A home that's a meter off the outline, or
in a hole, keeps only the home clearance. So `PLACE`, `COMPARE` and `CHOOSE` name every such parcel of
the study in one `NOHOME` line, in `SHOW`'s order. It changes no layout and no figure. It's a warning
with a limit: a parcel with one home on it and another just off it isn't named.

Measured once by hand, on 80 drawn studies of 16 parcels with 8 candidates and setbacks from 250 to
900 m, `CHOOSE` was never more than 0.02 of a turbine short of `PLACE` on the best qualifying set.
With a setback on every parcel, 40 candidates took 23 to 31 seconds. The other rates and times in this
file are for studies with no setbacks.

## Gaps between parcels

A gap is unleased land, however thin it is, so it pushes turbines away on both sides. Rounding a
corner to whole meters is enough to make one. `PLACE`, `COMPARE` and `CHOOSE` warn of gaps in the
whole study as it was when the search began, signed or not, whichever parcels they name. A warning
changes no layout and no figure.

A corner of one parcel is **at a gap** with another if it's within 5 m of one of that parcel's edges,
and the spot halfway from the corner to that edge's nearest point is on neither of the two. Exactly
5 m counts, and a spot on a parcel's outline is on that parcel. Every ring counts, and third parcels
make no difference. There's a `GAP` line for each pair that has such a corner, with the names and the
lines in `SHOW`'s order. It gives those corners of both parcels, each once, in order of x and then y.

**To correct a gap,** `REMOVE` one of the parcels, and give it again so that both outlines have the
same corners along their border. Where a corner meets a neighbor's slanting edge, add that corner to
the neighbor. So if `a` is `0,0 200,0 219,805 0,805`, and you get `GAP a b at 210,402`, give `a` as
`0,0 200,0 210,402 219,805 0,805`. **Then send its `PRICE` and `SETBACK` again,** if `REMOVE`'s `OK`
gave a `price=` or a `setback=`. If the strip really is somebody else's land, leave it.

**It's a warning with limits.** It can miss a gap that has no corner at it, such as a long wedge that
opens to more than 5 m. It can also name two parcels that have a very thin third one between them.

## How far to trust the figures

Wakes follow Jensen's model, on flat ground, with thrust read at the free wind's speed (src/wakes.stet).
No other losses are counted. Energy is smoothed where a faint wake takes the wind just below a curve's
first speed, which on one farm of 29 turbines came to 5 MWh in 398,000 against a plain model.

The search anneals. Below the cap, it also lays a small farm out afresh, and rearranges the turbines
of any farm to fit more in, if that makes more energy. Land is small if it has up to 40 turbines and
1,536 sites, which is about 25 quarter sections on a 100 m grid. A layout is good but may not be the
best. `COMPARE` doesn't look for three parcels that need one another, though `CHOOSE` does, and
`PLACE +a +b +c` tries them.

### In a prevailing wind

slow/winds.stet checked `COMPARE`'s layout for each parcel against what `PLACE` found once that parcel
was signed. The drawn farms had up to 30 turbines, a 100 m grid and a turbine clearance of 520 m, and
the cap wasn't reached. They were 9 to 25 quarter sections, or a rectangle with a strip on two sides.

A parcel is low if it was behind by over a quarter of a turbine's energy. It's short if it had fewer
turbines and less energy than that `PLACE`, or than one on the same farm turned half around. A sector
is 30 degrees wide, and the full rose has 12 of them, with half of its hours in one.

| Wind | Farms | Parcels | Low | Worst, in turbines | Short |
|-|-|-:|-:|-:|-:|
| One sector | Quarter sections | 537 | 0 | 0.05 | 0 |
| One sector | Rectangles | 500 | 0 | 0.08 | 1 |
| Two opposite sectors | Quarter sections | 537 | 0 | 0.05 | 0 |
| Two opposite sectors | Rectangles | 500 | 0 | 0.02 | 0 |
| A full rose | Quarter sections | 537 | 0 | 0.03 | 0 |
| A full rose | Rectangles | 500 | 0 | 0.03 | 0 |
| One exact direction | Quarter sections | 537 | 0 | 0.24 | 1 |
| One exact direction | Rectangles | 500 | 0 | 0.01 | 1 |

These rates don't cover a pair, which gets a quicker search. Nor do they cover land that isn't small,
or a farm at its cap, where a prevailing wind can still leave a gain well short.

### In a broad rose

**All the other rates in this file are for one broad rose,** which has four sectors of 90 degrees and
nearly half of its hours from the west (test/helpers/prairie.txt).

Compare figures within one reply. There, more land is never worth less, going by each land's last
`LAYOUT`. Separate requests run separate searches, and one can be luckier. So `PLACE` can show a
little less energy after a signing than it did before. On drawn studies of 36 parcels at a cap of 20,
that happened after none of 72 signings in one run by hand, but that's a measurement, and not a limit.

slow/room.stet measured how often `COMPARE` or `PLACE` ends with fewer turbines than a separate search
fits, whatever their energy. It tried the signed land, each added parcel and each pair, on drawn
studies of parcels about 805 m square. About half were signed, the grid was 100 m, the turbine
clearance was 520 m, and the cap wasn't reached.

| Parcels | Studies | Lands | Short |
|-:|-:|-:|-:|
| 9 | 200 | 2,197 | 0 |
| 16 | 60 | 1,938 | 0 |
| 25 | 30 | 2,428 | 0 |
| 36 | 20 | 2,618 | 2 (0.08%) |

The separate search isn't exact either: the server beat it on 3 of those lands. The rate doesn't cover
larger farms or finer grids, where a gain can still be off by a whole turbine. There, land of over
2,048 sites in one stretch is packed a piece at a time, and on a farm of over 100 turbines only the
ground near an added parcel is packed again.

A layout can also have enough turbines, but in worse places. This table compares `COMPARE`'s energy
for the signed land and for each added parcel with what `PLACE` found once that land was signed. A
land is low if it was behind by more than the margin, which is 287 MWh or a little more here. A pair
is false if those better figures leave it no extra. The studies were drawn as above, and measured once
by hand.

| Parcels | Grid | Turbine clearance | Low lands | Worst, in MWh | False pairs |
|-:|-:|-:|-:|-:|-:|
| 25 | 100 | 520 | 0 of 301 | 308 | 0 of 172 |
| 16 | 100 | 390 | 0 of 267 | 137 | 0 of 157 |
| 9 | 50 | 520 | 0 of 244 | 96 | 0 of 81 |
| 9 | 25 | 520 | 3 of 101 | 11,514, a whole turbine | 0 of 41 |

On four cores, comparing 17 parcels takes about 4 seconds around a farm of 30 turbines, and 15 to 35
around one of 85. At the size limits in NOTES.md, a `PLACE` takes a minute or two and under 150 MB,
and a `COMPARE` of 100 parcels would take hours. Looking for gaps there adds about 20 ms, or up to 2
seconds on studies that were shaped to make it hard.

## What's proved

- **Where turbines stand.** Every layout needs an approval before it's sent. It gets that exactly if
  it's within the cap, and each turbine is on an included parcel and far enough from every home, every
  other turbine and the borders of unleased land. For a home, that's the setback or clearance that
  applies on that land. Distances are exact, for every spot along a border. A turbine or a home is on a
  parcel if it's on the outline, or a walk due east from it crosses the outline an odd number of times.
- **No border is missed.** An outline comes within an approved turbine's clearance only where two
  included parcels share it. That they lie on opposite sides of it is only tested. So is that a shared
  border never needs a clearance.
- **Overlaps.** No command can leave a saved study with two parcels that fail the test for overlap.
  That this test finds all common ground is only tested. Nothing checks a study again once it's saved.
- **Wakes.** A turbine never loses wind to one that's downwind of it: in each direction of the wind,
  it makes what it would if only the turbines upwind of it were there. How much that is, and turning
  your compass directions into the ones that are used, are only tested.
- **Credit.** Each land is credited with the best layout that it allows, among those that the request
  has found. It allows a layout if it has every parcel within a turbine's clearance, and leaves no home
  too near. So land has a gain only if the signed land doesn't allow its layout. Long setbacks aside,
  more land is never worth less: adding parcels never loses energy, and leaving them out never gains
  any. None of this holds between replies. A gain can still be too high or too low, since how good the
  layouts are is only tested.
- **Withholding.** Among a request's lands that aren't withheld, more is never worth less, whatever
  the setbacks. Land is withheld only if it adds or leaves out a long setback, and showing it beside
  another land that was tried would make more look worth less.
- **Gaps.** Between a parcel and each later one in `SHOW`, every corner that's at a gap is found, and
  no other, each once and in order. Nothing is rounded, and being on a parcel means what it does above.
  That this is done for every parcel of the study is only tested.
- **Setbacks with no home.** Every parcel of the study that has a long setback and no home on it is
  found, and no other. That it's judged by your home clearance, and that every search sends those names
  in `SHOW`'s order, are only tested.
- **Choosing.** The chosen set is within the budget, has all that you insist on, and has nothing
  unpriced or ruled out. Its layout doesn't fit any smaller part of it that was tried, as long as that
  part keeps what you insist on. Of the qualifying sets within the margin of the best, the rule picks
  the cheapest, then the one with fewer parcels, then more energy. That the rule is given the figures
  and margin that were sent is only tested. So are the tie between names, and which requests are
  refused.
- **Saving.** A change gets its `OK` only after the store has said that it's on disk. The store's own
  code is taken on trust, here and for overlaps, and that it saved the right change is only tested.

**These are proved of what the server works out, and not of the lines that it sends.** It's only tested
that a reply gives those figures and corners, that each land's last `LAYOUT` is its best, and that just
the withheld layouts are left out.

The proofs about layouts start from the study as it's saved. They cover what `+parcel` and `-parcel`
mean, and that the approval's copy of the study has your outlines, homes, setbacks, clearances and cap.
It's only tested that the energy uses your turbine, decay, wind speeds and hours, that `COMPARE` tries
the right lands, and that each approval is handed the right land and the right copy, which comes from
a cache.

## What's checked at run time

The search itself isn't proved. Every layout is put through the approval before it's sent, and its
energy is worked out again, so the siting rules are checked on every call. A withheld layout isn't
sent, so an `adds` that's measured against one rests on the search's own figure.

An outline that's read from the disk is checked to be closed and within its bounds, which the proofs
rely on. The proof about gaps also relies on an outline's edges not crossing, which is checked each
time that gaps are looked for.

`CHOOSE` checks that it has tried the chosen land without each of its parcels. So the chosen layout
needs every parcel in a `LEASE` line, unless you insisted on it.

## What's only tested

- The size of a wake and the energy, against figures worked by hand and a plain model.
- The wind directions that are used, for every exact direction and every width that can be given.
- On drawn shapes with bays and holes: finding overlaps, which side of an edge its parcel is on, and
  that the ground around an approved turbine is included. On examples: that an outline which touches
  itself is refused.
- That the search finds the very best layout on small parcels, that it uses the room on drawn small
  farms (test/room.stet), that it does as well for a parcel as signing it would in a prevailing wind
  (test/winds.stet), and the rates above.
- The ranking and the pairs. On drawn studies of 9 to 36 parcels, test/worth.stet checks `WORTH`,
  `TOGETHER` and `PLACE`, with parcels added or left out, against the layouts that were sent.
- `CHOOSE`'s reply. On drawn studies, test/worth.stet makes the choice again from the layouts that were
  sent, and checks each line. How good the set is, on examples and a few drawn studies
  (test/choice.stet), and the rate above.
- That searches use the room that setbacks open, on examples, and the replies that have `WITHHELD`
  lines, on examples and drawn studies. test/setbacks.stet searches the largest study with 500
  setbacks.
- The `NOHOME` and `PENDING` lines, on examples and drawn studies. test/gone.stet checks that a search
  with long setbacks ends once its client has gone, but not if that has only closed its sending side.
- That `REMOVE` gives all that's needed to put a parcel back, on drawn prices and setbacks.
- The `GAP` lines and their count, on examples. At the size limits, test/gaps.stet checks that they
  come promptly, fit in 384 MB, can be stopped and keep no other client waiting.
- That clients who work at once do each stage once, and get the answer that they would alone.
- That a confirmed change survives a crash, a power failure or a bad disk. A fault is tried at each
  step of `PARCEL`, `REMOVE`, `UNSIGN`, `PRICE`, `SETBACK` and `DELETE`, and of removing the homes or
  a sector.
- That a change reaches only the study that its client last asked for, on drawn sessions.
- That a `COMPARE` of 100 parcels keeps neither a `STOP` nor another client waiting, and a `CHOOSE`
  among 100 doesn't hold up another client (test/wide.stet).
- That shared work leaves room for more searches in as little as 256 MB (test/memory.stet).
- Reading commands and writing replies, and the largest study (test/run.stet).
