# Notes

## Open questions about the spec
None.

## Rules that must always hold
1. Every turbine stands on included land.
2. Every turbine keeps my clearances from unleased land and from other turbines. It's never nearer to a home than the distance that applies on its layout's land: an included parcel's setback for a home on that parcel, and otherwise my home clearance. A home on several parcels gets the largest of the distances that they would each give it.
3. There are never more turbines than my cap.
4. A turbine never loses wind to one that is downwind of it.
5. Within one reply, going by its last `LAYOUT` for each land, more land is never shown as worth less, and a parcel gets no credit for a layout that doesn't need it. This doesn't hold between replies, which come from separate searches: after I sign a parcel, `PLACE` can show a little less energy than it did before.
6. My answer is the same whatever others are running, and whatever work was shared.
7. A change that the server has confirmed is never lost.
8. On a small farm like those that README.md describes, with a 100 m grid, whatever the wind, a parcel with room for another useful turbine gets credit for it, and a pair doesn't get that credit instead. This doesn't cover finer grids.
9. A reply to `PLACE`, `COMPARE` or `CHOOSE` names every corner that's at a gap, and no other corner.
10. A warning of a gap changes no layout and no figure. A gap is still unleased land, and every turbine keeps its clearance from it.
11. The set that `CHOOSE` chooses never costs more than my budget, has all that I insist on, and has nothing unpriced or ruled out.
12. Unless I insist, I'm never told to lease a parcel that the chosen layout doesn't need, even a free one.
13. Prices change no layout or figure of `ESTIMATE`, `PLACE` or `COMPARE`.
14. A study with no setbacks gets the same answers as it would if the server had no such thing, as quickly.
15. A search names every parcel whose long setback reaches no home, and no other.
16. `NOHOME` and `PENDING` change no layout or figure.

## Other rules
- Candidate sites are the points of a square grid, so a legal spot between them is missed.
- All ground outside the included parcels is unleased, whether or not a parcel was drawn there. A border between two included parcels needs no clearance.
- A search finishes on the study as it was when the search began.
- Parcels may share borders but not ground, and an overlap is refused. A gap between neighbors, however thin, is unleased land.
- A corner is at a gap with another parcel if any of that parcel's edges is within 5 m, and the spot halfway to that edge's nearest point is on neither parcel. It needn't be the nearest edge, so a corner that touches a parcel can also be at a gap with it.
- Looking for gaps takes at most a few seconds at the size limits, and keeps no other client waiting. A search that's refused before it begins gets no `GAP` or `NOHOME` lines, and one that's stopped may get only some, or none.
- A turbine that's exactly at a clearance or a setback is far enough. Each is 1 to 10,000 m, and is measured from the tower.
- Land is withheld even for a loss that's under the margin.
- A home in a parcel's hole isn't on that parcel. A setback can be saved before there are homes or clearances, and clearing one that isn't there is still a change.
- Nothing is estimated until a study has its clearances, turbine, wind and cap, or while the turbine clearance is less than the rotor's diameter.
- A turbine is stopped below its curve's first speed and above its last. It makes no wake if the free wind is outside those speeds, but one that's stopped only by other turbines' wakes still makes its own.
- A sector's hours are spread evenly over its width, in steps of at most 5 degrees. A width of 0 is one exact direction. The sectors add up to at most 360 degrees and 8,784 hours, and the rest of the year is calm.
- A speed and hours have up to two decimal places, a direction, a width and kilowatts one, and thrust and decay three. More are refused, and not rounded.
- Below the cap, a search uses the room that the sites offer. On studies of 9 to 36 parcels like those that README.md describes, at most one land in a hundred may end a turbine short of what a separate search fits with more energy.
- On drawn farms of up to 30 turbines, with a 100 m grid and the cap not reached, at most one parcel in a hundred may end over a quarter of a turbine's energy below what `PLACE` finds once it's signed. That holds for quarter sections and for rectangles, in one sector, two opposite ones and a full rose with a prevailing wind.
- Energy decides. A turbine is left out if it would take more than it makes, and a fuller layout is passed over if it makes less.
- `CHOOSE` goes by energies and the margin as its reply prints them, to a tenth of a MWh, so I can check the choice and each `adds` exactly, unless that's against withheld land. A lone parcel's `adds` can therefore differ by 0.1 from the `gain`, which is rounded by itself.
- A parcel that I rule out isn't one of `CHOOSE`'s 100 candidates, but one that I insist on or can't afford is. Any parcel can have a price, even a signed one, and clearing a price that isn't there is still a change.
- On drawn studies of 16 quarter sections, with a 100 m grid, up to 12 candidates and a budget for about two fifths of them, at most one `CHOOSE` in twenty may end over half a turbine's energy below what `PLACE` finds on the best qualifying set. Forty candidates around a farm of 30 turbines, on that grid, take a minute at most.
- A trial's `LAYOUT` gives its gain over the signed land's best layout at that moment, which can improve later. `PLACE`, `COMPARE` and `CHOOSE` run different trials, so their figures for the same land can differ a little.
- `STOP`, or a shutdown, takes effect between a search's stages, which last up to about ten seconds on the largest farms. A shutdown waits four seconds, and then resets the connection.
- Shared work is kept in at most an eighth of the server's memory, and at most 256 MB. What doesn't fit is worked out again.
- A search whose client has gone runs on until a line can't be sent, and land that's tried again gets no second `PENDING`. A client that has only closed its sending side gets its whole reply.
- A full server refuses a newcomer, and keeps its idle clients. Only a connection that has yet to send a request can lose its place.
- Revisions are counted across all studies, so one study's can skip. A connection that's idle for an hour is closed.
- The size limits are 200 studies, and in each 500 parcels, 500 corners to a parcel and 20,000 in all, 10,000 homes, 500 turbines, 200 points on the curve, and 72 sectors of 100 speeds. A grid can have 250,000 points over the rectangle around the parcels, 40,000 usable sites and 6 million wakes between its points. `COMPARE` takes 100 parcels, `CHOOSE` 100 candidates, and a line 256 KiB.
