# Notes

## Open questions
SPEC.md is a short brief. These are the choices that the owner is likeliest to want changed.

- **Does "to the point of beginning" force an outline shut?** Not by default. It ranks below all
  other evidence, so the gap shows. A reading may rank `beginning` higher, and then what it
  overrides is listed.
- **How small a difference is a conflict?** More than 0.01 ft, unless the file sets a `tolerance`.
- **Does an outline that doesn't close have an area?** It gets a provisional one, measured with a
  straight line across the gap, and marked so wherever it's printed.
- **Can the acreage in a deed prevail?** No. It's compared with the walked area, and never moves a
  line, since nothing says which line should move.

## Rules that must always hold
1. A landmark that ranks above distance always beats a conflicting distance.
2. Every instruction that was overridden is shown, with the size of the discrepancy.
3. A boundary borrowed from a neighbor uses exactly the neighbor's points.
4. An outline that fails to close is never quietly adjusted: its gap is shown as it was walked.
5. Excepted land is taken off once, and only where it lies inside the parcel.
6. No part of a transcription is skipped or guessed at. What can't be read is refused, with its line.
