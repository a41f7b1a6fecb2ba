# Reviews

## 2027-01-09, after "Judge closure by a ratio"
Tried: neighbors that close by their ratio, lines borrowed at second hand, pins a hair off a corner,
ties in the ratio, faults in exceptions and neighbors under each command, CRLF, a doubled file, output
piped back in, a full disk, long creeks and tracts of up to 5,041 lots. Each command also ran on 12,000
random deeds, half of them with extreme figures, and none panicked, printed a negative area or drew
malformed SVG. The other half kept their areas and exit codes when moved 13 million feet.

### Bugs, worst first
The inputs for 1 to 3 start with these lines, and are run by `deed walk FILE --parcel Lot`.

    reading customary: natural > artificial > adjoiner > bearing > distance
    closure 1 in 10,000
    landmark oak natural at north 0 east 0
    landmark pin artificial at north -100 east 300
    parcel Miller
      begin at oak
      thence north 200 feet
      thence east 300 feet
      thence south 199.96 feet
      thence west 300 feet to beginning

**1. A tangent curve continues the gap of a neighbor that closes by its ratio. A quarter of the lot is
lost, with no warning.**

    parcel Lot
      begin at corner 4 of Miller
      thence along Miller forward to corner 1 of Miller
      thence curve left tangent, radius 100 feet, delta 90
      thence to pin
      thence north 100 feet to beginning

- Right: the curve leaves Miller's south line heading west, and ends at north -100, east -100. The area
  is about 37,860 sq ft. Miller is "closed like any other, wherever it's used" (the ticket, and
  README.md), and with `south 200 feet` or `south 199.996 feet` the program gives that curve. The
  gap is part of Miller's line, but no deed calls for it, and it points wherever the error fell.
- Got: the curve leaves heading south, along the 0.04 ft gap, and ends at north -100, east 100, which is
  200 ft off. It prints `Closes` and `Area: 27,866 sq ft`, and exits with 0. There's no warning, and
  the curve has no override. With `south 200.04 feet` it leaves heading north, and the area is 13,415.

**2. A tangent curve continues a connecting line, if that came with a borrowed line.** This needs no
`closure` statement.

    landmark post artificial at north -0.03 east 0
    landmark stone artificial at north 0 east 300
    boundary Road
      begin at stone
      thence west 1000 feet
    boundary Fence
      begin at stone
      thence along Road forward 300 feet to post
    parcel Lot
      begin at stone
      thence along Fence forward to post
      thence curve left tangent, radius 100 feet, delta 90
      thence to pin
      thence north 100 feet to beginning

- Right: 37,857 sq ft, with the curve ending at east -100. NOTES.md says that a tangent ignores
  connecting lines, and Fence's own report calls its last 0.03 ft one. `along Road forward to post`
  draws the same two edges, and gives that answer.
- Got: the curve leaves heading south and ends at east 100. It prints `Closes`, `Area: 27,860 sq ft` and
  `Overridden: nothing.`, and exits with 0.

**3. A call that runs past corner 1 of a neighbor that closes by its ratio gets a false discrepancy.**

    landmark post artificial at north 0 east -50
    parcel Lot
      begin at corner 4 of Miller
      thence along Miller forward 350 feet to post
      thence south 100 feet
      thence east 350 feet
      thence north 100 feet to beginning

- Right: 350.04 ft walked, counting the gap. NOTES.md says that the distance goes straight on from a
  corner to a landmark that's past it. With `south 200 feet` in Miller, no distance is overridden.
- Got: `distance: called 350.00 ft, walked 300.04 ft (49.96 ft shorter)`, though the table of corners
  shows all 350.04 ft.

**4. When the ratio is exactly halfway, where a parcel lies decides whether it closes.** This is rare.

    reading customary: natural > artificial > adjoiner > bearing > distance
    closure 1 in 10,000
    landmark oak natural at north 0 east 0
    parcel Lot
      begin at oak
      thence north 100 feet
      thence east 100.01 feet
      thence south 100 feet
      thence west 99.97 feet

- Right: 399.98 / 0.04 is 9,999.5, which rounds to 10,000, so it closes wherever the oak is.
- Got: `DOES NOT CLOSE`, `(1 in 9,999)` and exit code 1. With the oak at `north 1000 east 1000`, it's
  `Closes`, `(1 in 10,000)` and 0.

### For the owner to decide
Each of these was seen, and the written rules allow it or don't say.
- **A pin a hair inside a neighbor's corner can swing a tangent curve by 90°.** Put Miller's corner 3 at
  north 200, east 300, and the pin at north 199.97, east 299.98. `along Miller forward 300 feet to pin`,
  from corner 2, goes 0.03 ft around the corner, and a tangent curve then continues the east side.
  Only discrepancies of 0.03 and 0.02 ft are listed. Should so short a piece set a tangent?
- **An exception's warnings don't reach its parcel.** With `--parcel Farm`, a bow-tie exception takes off
  5,000 sq ft and no command says that it crosses itself. Nor does Farm's report say that an exception
  uses the line of a neighbor that doesn't close. `draw` never says that anything crosses itself.
- **Only `walk` warns of a neighbor that doesn't close.** `compare --parcel Lot` and `draw --parcel Lot`
  say nothing, and the comparison exits with 0, when 100 ft of Lot's side is Miller's gap.
- **`to line of` stops at the near side of a neighbor that it starts just outside.** From a pin 0.02 ft
  west of Miller, `east 300 feet to line of Miller` walks 0.02 ft. The override is listed.
- **A round lot, as one curve back to the landmark that it begins at, has no area.** It "closes, but with
  its last call overridden", at 0 sq ft, and exits with 0. NOTES.md gives this rule.
- **A tract with thousands of excepted lots is slow.** For a grid of lots 3°15' off north, under two
  readings, `compare` takes 1.5 s with 1,024 lots, 13 s with 2,500 and 83 s with 5,041. `walk` takes
  33 s on the last.
