# Notes

## Rules that must always hold
1. A landmark that ranks above distance always beats a conflicting distance.
2. Every instruction that was overridden in a parcel or in its exceptions, at any depth, is in that
   parcel's report once, with its size.
3. A boundary borrowed from a neighbor uses exactly the neighbor's points.
4. No outline is quietly adjusted. Every command gives the size of each gap over the tolerance, as it
   was walked, for the chosen parcels and their exceptions at any depth.
5. A parcel closes just when its gap is within the tolerance, or its ratio meets the file's standard.
   That verdict is all that the standard decides.
6. Excepted land is taken off once, and only where it lies inside the parcel.
7. No part of a transcription is skipped or guessed at. What can't be read is refused, with its line.
8. A comparison shows every line that moves more than the tolerance farther than its corners do, and
   no other line.
9. A basis turns all of its description's bearings by one angle, and changes no called length, landmark
   or borrowed point. Every command gives the turn of each chosen description and its exceptions.
10. No gap or connecting line sets a tangent, whatever its length, and however many neighbors it was
    borrowed through.

## Other rules
These are the ones that neither SPEC.md nor README.md gives.

### Any call
- The ground is a flat grid, and a meter is 1/0.3048 feet.
- A bearing conflicts with a line if it would put the line's end more than the tolerance away.
- Nobody walks backward on a kept bearing. If the landmark is behind, the call has no length.
- A call that can't be walked under a chosen reading refuses the whole run, with its line, whichever
  parcels are chosen. That's a tangent curve with no line before it, a kept distance toward a
  landmark that's underfoot or past the end of a neighbor's line that has no length, or a kept
  tangent whose landmark is on the wrong side.

### Curves
- A curve's radius, arc, delta and chord length all count as distance, and `tangent` as a bearing.
  Among its own figures, the arc beats the delta, the delta beats the chord length, and a chord
  bearing beats `tangent`. A curve that's sized by its chord alone is the shorter arc.
- When a landmark moves a curve's end, the radius is kept if it can span the chord, and otherwise
  the curve is a half circle. But a tangent curve with no chord bearing keeps whichever of tangent
  and radius ranks higher, and always reaches a landmark that outranks distance.
- A curve of over 90° and under 225° keeps its angle if a landmark changes its chord by the tolerance
  or less.
- A tangent curve continues the last line before it that some deed calls for and that's longer than
  the tolerance, even if that's in an earlier call. In a fit, only the fit's own lines count.

### To a neighbor's line
- `to line of` aims at the first place where the bearing meets that line, which includes running
  along it or grazing a curve within the tolerance. With no bearing, it aims at the nearest place.
- If that bearing never meets the line, it aims at whichever it misses least, of the line's corners and
  the place nearest the call's start. Misses within the tolerance of the least are equal, and of those
  it takes the one nearest the call's start.
- A neighboring parcel's line includes its gap, even if it closes by its ratio.

### Along a neighbor's line
- On the line, a place within the tolerance of a corner is that corner. The line passes a place again
  if it runs right over it, or for a corner, comes within the tolerance of it.
- A call to the place where it starts goes once around a parcel, or around a boundary's loop, unless
  it names two different corners of that neighbor.
- A call is from a named corner if `begin at` or the call before names it, and the call starts within
  the tolerance of it or joins the line there.
- A connecting line within the tolerance is in the outline, but doesn't count as an override.
- The distance is measured on the line, and straight on from there if the call leaves at a corner for
  a landmark that's past it. A sideways step doesn't count. The bearing is measured from the call's
  start to its end.
- For running straight on, only the last corner that has the landmark within 15° of straight ahead
  counts. It has to end a side that the call has walked, that's longer than the tolerance, and that
  isn't a gap or a connecting line. A landmark within the tolerance of the line is reached along it.
- A call steps off the line to its landmark, unless `adjoiner` outranks that. If a bearing outranks
  the landmark, and agrees with the line but not with the landmark, the call follows the line and ends
  on the bearing, abreast of the landmark.
- A call is walked straight if its bearing outranks `adjoiner` and conflicts with the line, or if its
  bearing and distance both outrank it and the call starts off the line. A figure that the call's
  landmark outranks doesn't count for this.
- A distance stops at the end of an open boundary, unless it outranks `adjoiner`, when it goes
  straight on from the last edge that's longer than the tolerance. A parcel's line ends, in the same
  way, at the first corner after a whole lap.

### Closing and areas
- An outline that doesn't close is measured with a straight line across the gap. That area is marked
  provisional wherever it's printed.
- Connecting lines count toward the length in a ratio, and the gap doesn't.
- The numbers in `closure 1 in 10,000` have no decimal point, so `100.000` is refused and not read as 100.
- An outline that closes by a last call that was overridden, or that isn't fully measured, says so in
  every command, and so does an exception at any depth. Missing a landmark or a corner counts as
  overridden, even if the parcel begins there.
- An outline that crosses itself counts each enclosed patch once.
- An exception takes off the other parcel's land after that parcel's own exceptions.
- A stated area is compared with the walked one, and never moves a line.

### Bases
- A basis of 0° is a turn, so its overridden bearings read `called …, turned …, walked …`. An
  overridden `tangent` never does, since it comes from the line as walked.
- `basis of` may name a description whose own basis is `of` another. `as in` gives the one that's
  written, and not the first in the chain.
- A fit knows a place by how it's written, so `corner 1 of Miller` isn't the oak that Miller begins at.
- A fit that's refused for what's on paper is refused even if every chosen reading is `without basis`.

### Output
- A parcel's report is the same whichever other parcels are chosen.
- An exception's overrides have the same lines as in its own report, tie lines included. One that's
  reached twice gets one block, and one with no overrides gets none.
- A comparison lists the lines that move in the order of their calls, and even after "No corner
  moves."
- A drawing takes in the chosen parcels' exceptions, at any depth.
- In a drawing's legend, a reading's sentences about turns come before its gaps, in the order that the
  parcels were chosen. One that's too long for the page goes on in the next row.
