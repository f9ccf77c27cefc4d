# Notes

## Open questions about the spec
- **Where do candidate sites come from?** The spec doesn't list them among what the manager supplies, so they're the points of a square grid whose pitch she can set. A legal spot that lies between grid points is missed.
- **What is unleased land?** Here it's everything outside the included parcels, whether or not a parcel was drawn there. A border between two included parcels needs no clearance.
- **What happens to a search when its study changes?** It finishes on the study as it was when it began, and its last line says that there's a later revision.
- **Who may connect?** The spec names one user, so there's no sign-in. Anyone who can reach the port can read and change every study.

## Rules that must always hold
1. Every turbine stands on included land.
2. Every turbine keeps my clearances from homes, from unleased land and from other turbines.
3. There are never more turbines than my cap.
4. A turbine never loses wind to one that is downwind of it.
5. More land is never shown as worth less, and a parcel gets no credit for a layout that doesn't need it.
6. My answer is the same whatever others are running, and whatever work was shared.
7. A change that the server has confirmed is never lost.
