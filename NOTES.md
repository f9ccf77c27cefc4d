# Notes

## Open questions about the spec
None.

## Rules that must always hold
1. **Siting.** Every turbine stands on included land, and keeps my clearances from unleased land and from other turbines. It's never nearer to a home than the distance that applies on its layout's land: an included parcel's setback for a home on that parcel, and otherwise my home clearance. A home on several parcels gets the largest of the distances that they would each give it. All ground outside the included parcels is unleased, even the thinnest gap between them.
2. **The cap.** There are never more turbines than my cap.
3. **Wakes.** A turbine never loses wind to one that is downwind of it.
4. **Worth.** Within one reply, going by its last `LAYOUT` for each land, more land is never shown as worth less, and a parcel gets no credit for a layout that doesn't need it. This doesn't hold between replies, which come from separate searches.
5. **Using the room.** Below the cap, a search uses the room that the sites offer. These limits are for a 100 m grid and the drawn farms that README.md describes, and don't cover finer grids.
   - On a small farm, whatever the wind, a parcel with room for another useful turbine gets credit for it, and a pair doesn't get that credit instead.
   - On studies of 9 to 36 parcels, at most one land in a hundred may end a turbine short of what a separate search fits with more energy.
   - On farms of up to 30 turbines, at most one parcel in a hundred may end over a quarter of a turbine's energy below what `PLACE` finds once it's signed. That holds for quarter sections and for rectangles, in one sector, two opposite ones and a full rose with a prevailing wind.
6. **Choosing.** The set that `CHOOSE` chooses never costs more than my budget, has all that I insist on, and has nothing unpriced or ruled out. Unless I insist, it has no parcel that the chosen layout doesn't need, even a free one.
7. **Warnings.** A reply to `PLACE`, `COMPARE` or `CHOOSE` names every corner that's at a gap and every parcel whose long setback reaches no home, and no others.
8. **What changes no answer.** `GAP`, `NOHOME` and `PENDING` lines change no layout or figure. Nor do prices, except in `CHOOSE`. My answer is the same whatever others are running, and whatever work was shared.
9. **Saving.** A change that the server has confirmed is never lost.

## Other rules

### Parcels and distances
- Parcels may share borders but not ground, and an overlap is refused. A border between two included parcels needs no clearance.
- A turbine that's exactly at a clearance or a setback is far enough. Each is 1 to 10,000 m, and is measured from the tower.
- A corner can be at a gap with any edge of another parcel, going by that edge's nearest point, so a corner that touches a parcel can also be at a gap with it. Every ring counts, a spot on an outline is on that parcel, and third parcels make no difference.
- A setback can be saved before there are homes or clearances. Any parcel can have a price, even a signed one. `SIGN`, `UNSIGN` and `HOMES` keep both. Clearing one that isn't there is still a change.

### Energy
- Nothing is estimated until a study has its clearances, turbine, wind and cap, or while the turbine clearance is less than the rotor's diameter.
- A turbine is stopped below its curve's first speed and above its last. It makes no wake if the free wind is outside those speeds, but one that's stopped only by other turbines' wakes still makes its own.
- Energy is smoothed where a faint wake takes the wind just below a curve's first speed.
- A sector's hours are spread evenly over its width, in steps of at most 5 degrees. A width of 0 is one exact direction. The sectors add up to at most 360 degrees and 8,784 hours, and the rest of the year is calm.
- A speed and hours have up to two decimal places, a direction, a width and kilowatts one, and thrust and decay three. More are refused, and not rounded.

### Searches
- A legal spot between the grid's points is missed.
- A search finishes on the study, and the prices, as they were when it began.
- `GAP` lines come first, and then one `NOHOME`. Their names and lines are in `SHOW`'s order, and a `GAP` gives each corner once, in order of x and then y. `WITHHELD` lines follow the layouts.
- Land of over 2,048 sites in one stretch is packed with turbines a piece at a time. On a farm of over 100 turbines, only the ground near an added parcel is packed again.
- Energy decides. A turbine is left out if it would take more than it makes, and a fuller layout is passed over if it makes less.
- A trial's `LAYOUT` gives its gain over the signed land's best layout at that moment, which can improve later. `PLACE`, `COMPARE` and `CHOOSE` run different trials, so their figures for the same land can differ a little.
- Land is withheld even for a loss that's under the margin.
- Looking for gaps takes at most a few seconds at the size limits, and keeps no other client waiting. A search that's refused before it begins gets no `GAP` or `NOHOME` lines, and one that's stopped may get only some, or none.
- `CHOOSE` goes by energies and the margin as its reply prints them, to a tenth of a MWh, so I can check the choice and each `adds` exactly, unless that's against withheld land. A lone parcel's `adds` can therefore differ by 0.1 from the `gain`, which is rounded by itself.
- `CHOOSE`'s candidates, of which there can be 100, are the priced, unsigned parcels. One that I rule out isn't counted, or named in `UNPRICED`, but one that I insist on or can't afford is counted.
- On drawn studies of 16 quarter sections, with a 100 m grid, up to 12 candidates and a budget for about two fifths of them, at most one `CHOOSE` in twenty may end over half a turbine's energy below what `PLACE` finds on the best set that meets my wishes. Forty candidates around a farm of 30 turbines, on that grid, take a minute at most.

### The server
- `STOP`, or a shutdown, takes effect between a search's stages, which last up to about ten seconds on the largest farms. A shutdown waits four seconds, and then resets the connection.
- A search whose client has gone runs on until a line can't be sent, and land that's tried again gets no second `PENDING`. A client that has only closed its sending side gets its whole reply.
- Shared work is kept in at most an eighth of the server's memory, and at most 256 MB. What doesn't fit is worked out again.
- A full server keeps its idle clients, and only a connection that has yet to send a request can lose its place. A connection that's idle for an hour is closed.
- Revisions are counted across all studies, so one study's can skip.
