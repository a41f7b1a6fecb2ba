# Reviews

## 2027-01-09, after "Judge closure by a ratio"
Tried: neighbors that close by their ratio, lines borrowed at second hand, pins a hair off a corner,
ties in the ratio, faults in exceptions and neighbors under each command, CRLF, a doubled file, output
piped back in, a full disk, long creeks and tracts of up to 5,041 lots. Each command also ran on 12,000
random deeds, half of them with extreme figures, and none panicked, printed a negative area or drew
malformed SVG. The other half kept their areas and exit codes when moved 13 million feet.

### Bugs, worst first
Bugs 1 to 3 have since been mended, though an open question in NOTES.md is akin to 3.

The inputs for 1 to 3 start with these lines, and are run by `deed walk FILE --parcel Lot`.

    reading customary: natural > artificial > adjoiner > bearing > distance
    closure 1 in 10,000
    landmark oak natural at north 0 east 0
    landmark pin artificial at north -100 east 300
    parcel Miller
      begin at oak
      thence north 200 feet
      thence east 300 feet
      thence south 199.96 feet
      thence west 300 feet to beginning

**1. A tangent curve continues the gap of a neighbor that closes by its ratio. A quarter of the lot is
lost, with no warning.**

    parcel Lot
      begin at corner 4 of Miller
      thence along Miller forward to corner 1 of Miller
      thence curve left tangent, radius 100 feet, delta 90
      thence to pin
      thence north 100 feet to beginning

- Right: the curve leaves Miller's south line heading west, and ends at north -100, east -100. The area
  is about 37,860 sq ft. Miller is "closed like any other, wherever it's used" (the ticket, and
  README.md), and with `south 200 feet` or `south 199.996 feet` the program gives that curve. The
  gap is part of Miller's line, but no deed calls for it, and it points wherever the error fell.
- Got: the curve leaves heading south, along the 0.04 ft gap, and ends at north -100, east 100, which is
  200 ft off. It prints `Closes` and `Area: 27,866 sq ft`, and exits with 0. There's no warning, and
  the curve has no override. With `south 200.04 feet` it leaves heading north, and the area is 13,415.

**2. A tangent curve continues a connecting line, if that came with a borrowed line.** This needs no
`closure` statement.

    landmark post artificial at north -0.03 east 0
    landmark stone artificial at north 0 east 300
    boundary Road
      begin at stone
      thence west 1000 feet
    boundary Fence
      begin at stone
      thence along Road forward 300 feet to post
    parcel Lot
      begin at stone
      thence along Fence forward to post
      thence curve left tangent, radius 100 feet, delta 90
      thence to pin
      thence north 100 feet to beginning

- Right: 37,857 sq ft, with the curve ending at east -100. NOTES.md says that a tangent ignores
  connecting lines, and Fence's own report calls its last 0.03 ft one. `along Road forward to post`
  draws the same two edges, and gives that answer.
- Got: the curve leaves heading south and ends at east 100. It prints `Closes`, `Area: 27,860 sq ft` and
  `Overridden: nothing.`, and exits with 0.

**3. A call that runs past corner 1 of a neighbor that closes by its ratio gets a false discrepancy.**

    landmark post artificial at north 0 east -50
    parcel Lot
      begin at corner 4 of Miller
      thence along Miller forward 350 feet to post
      thence south 100 feet
      thence east 350 feet
      thence north 100 feet to beginning

- Right: 350.04 ft walked, counting the gap. NOTES.md says that the distance goes straight on from a
  corner to a landmark that's past it. With `south 200 feet` in Miller, no distance is overridden.
- Got: `distance: called 350.00 ft, walked 300.04 ft (49.96 ft shorter)`, though the table of corners
  shows all 350.04 ft.

**4. When the ratio is exactly halfway, where a parcel lies decides whether it closes.** This is rare.

    reading customary: natural > artificial > adjoiner > bearing > distance
    closure 1 in 10,000
    landmark oak natural at north 0 east 0
    parcel Lot
      begin at oak
      thence north 100 feet
      thence east 100.01 feet
      thence south 100 feet
      thence west 99.97 feet

- Right: 399.98 / 0.04 is 9,999.5, which rounds to 10,000, so it closes wherever the oak is.
- Got: `DOES NOT CLOSE`, `(1 in 9,999)` and exit code 1. With the oak at `north 1000 east 1000`, it's
  `Closes`, `(1 in 10,000)` and 0.

### For the owner to decide
Each of these was seen, and the written rules allow it or don't say.
- **A pin a hair inside a neighbor's corner can swing a tangent curve by 90°.** Put Miller's corner 3 at
  north 200, east 300, and the pin at north 199.97, east 299.98. `along Miller forward 300 feet to pin`,
  from corner 2, goes 0.03 ft around the corner, and a tangent curve then continues the east side.
  Only discrepancies of 0.03 and 0.02 ft are listed. Should so short a piece set a tangent?
- **An exception's warnings don't reach its parcel.** With `--parcel Farm`, a bow-tie exception takes off
  5,000 sq ft and no command says that it crosses itself. Nor does Farm's report say that an exception
  uses the line of a neighbor that doesn't close. `draw` never says that anything crosses itself.
- **Only `walk` warns of a neighbor that doesn't close.** `compare --parcel Lot` and `draw --parcel Lot`
  say nothing, and the comparison exits with 0, when 100 ft of Lot's side is Miller's gap.
- **`to line of` stops at the near side of a neighbor that it starts just outside.** From a pin 0.02 ft
  west of Miller, `east 300 feet to line of Miller` walks 0.02 ft. The override is listed.
- **A round lot, as one curve back to the landmark that it begins at, has no area.** It "closes, but with
  its last call overridden", at 0 sq ft, and exits with 0. NOTES.md gives this rule.
- **A tract with thousands of excepted lots is slow.** For a grid of lots 3°15' off north, under two
  readings, `compare` takes 1.5 s with 1,024 lots, 13 s with 2,500 and 83 s with 5,041. `walk` takes
  33 s on the last.

## 2027-01-09, a second look at the same code
Tried: neighbors whose corners aren't square, calls that miss a neighbor, wide tolerances, the ends of
the curve rules, odd names and arguments, a link, closed input and output, the sample cut short at every
byte, and long creeks that run north. 6,000 random deeds were each mirrored, rotated, put on a basis, and
given their neighbor in reverse or from another corner. Of those 30,000 pairs 28 differed, and all but five
agreed once the neighbor's corners were nudged to break ties, such as bug 3's. Three of the five had a
distance longer than the neighbor's whole line, and two differed by under 100 sq ft in 2.7 billion. The net
areas of 2,000 parcels with arcs, crossings and nested exceptions all matched a separate count.

### Bugs, worst first
Bugs 1 to 3 have since been mended.

Each input starts with these lines, and is run by `deed walk FILE --parcel Lot`.

    reading customary: natural > artificial > adjoiner > bearing > distance
    landmark oak natural at north 0 east 0

**1. A call that runs straight on past a neighbor's corner goes wrong if that corner is over 90°.** One
minute over is enough, and no `closure` statement or gap is needed.

    reading taped: distance > natural > artificial > adjoiner > bearing
    landmark post artificial at north 200 east 350
    parcel Miller
      begin at oak
      thence north 200 feet
      thence east 300 feet
      thence S 0-01 E 200 feet
      thence to beginning
    parcel Lot
      begin at corner 2 of Miller
      thence along Miller forward 350 feet to post
      thence north 100 feet
      thence west 350 feet
      thence south 100 feet to beginning

- Right: 35,000 sq ft under both readings, with no distance overridden. The post is exactly 350 ft away,
  on Miller's north line continued, and NOTES.md says that the distance goes straight on from a corner
  to a landmark that's past it. With `south 200 feet` in Miller, that's the answer.
- Got: `taped` turns the corner and goes 50 ft down Miller's east side, so it misses the post by 70.70 ft.
  It prints `DOES NOT CLOSE` and 18,750 sq ft, and exits with 1. `customary` lists
  `called 350.00 ft, walked 300.01 ft (49.99 ft shorter)`. With `S 10 E 203.09 feet` in Miller, it also
  goes 8.68 ft down the east side before it makes for the post, and gives 35,214 sq ft.

**2. A call along a side that's shorter than the tolerance goes all the way around the neighbor,** even
though it names both corners.

    tolerance 0.5 feet
    parcel Miller
      begin at oak
      thence north 100 feet
      thence east 0.4 feet
      thence north 100 feet
      thence east 300 feet
      thence south 200 feet
      thence west 300.4 feet to beginning
    parcel Lot
      begin at corner 1 of Miller
      thence along Miller forward to corner 2 of Miller
      thence along Miller forward to corner 3 of Miller
      thence along Miller forward to corner 4 of Miller
      thence west 100.4 feet
      thence south 200 feet
      thence east 100 feet to beginning

- Right: 20,040 sq ft, as with `tolerance 0.3 feet`. Corner 3 is the next after corner 2, and README.md
  says that naming a corner chooses the pass. No owner would want a wider tolerance to add a neighbor's
  land.
- Got: the call from corner 2 to corner 3 walks 1,001 ft, and Lot takes in all of Miller. It prints
  `Closes`, `Area: 80,080 sq ft` and `Overridden: nothing.`, and exits with 0. It does warn that the
  outline crosses itself.

**3. When `to line of` just misses a side that's parallel to it, where the parcel lies decides whether it
stops at the near corner or the far one.** Here two lots share a frontage, and the pin is 0.015 ft off it.

    landmark elm natural at north 1000 east 1000
    landmark pin artificial at north 982.62 east 901.52
    parcel Miller
      begin at elm
      thence N 10 W 200 feet
      thence N 80 E 300 feet
      thence S 10 E 200 feet
      thence S 80 W 300 feet to beginning
    parcel Lot
      begin at pin
      thence N 80 E 100 feet to line of Miller
      thence N 10 W 200 feet
      thence S 80 W 100 feet
      thence to beginning

- Right: 20,001 sq ft, stopping at the elm, which is the called 100 ft away. The bearing passes the elm
  and Miller's far corner equally near, and the same deed should have one answer wherever it lies. With
  both landmarks 1,000 ft farther south and west, the program gives that answer.
- Got: it runs past all of Miller's frontage to the far corner, lists `300.00 ft longer`, prints
  `Area: 50,001 sq ft` and exits with 0. That happened in 118 of 500 random positions.

**4. A curve of exactly 90° doesn't keep its angle, and gets a false override.** The harm is small, but
this is the usual curve at a street corner.

    landmark pin artificial at north 25.006 east 25.006
    boundary Lot
      begin at oak
      thence curve right radius 25 feet delta 90 to pin

- Right: `Overridden: nothing.` The pin changes the chord by 0.008 ft, and NOTES.md says that a curve of
  90° to 225° then keeps its angle. With `delta 90-00-01`, it does.
- Got: `delta: called 90°00'00", walked 90°01'39" (0°01'39" more)`.

**5. A one-word name with an accent is refused.** Quotes get around it.

    parcel Peña

- Right: the name is read, since README.md says that a name is one word.
- Got: exit code 2, and ``expected the end of the line, but found `ña` ``.

### For the owner to decide
Each of these was seen, and the written rules allow it or don't say.
- **A pin that's nearer the far side of a narrow neighbor sends the call around its end.** Lane is 2,000 ft
  by 20 ft, and the pin is 11 ft inside it. `along Lane forward 300 feet to pin` walks 3,720 ft, and a lot
  of about 30,000 sq ft comes out at 64,000. The override is listed, with a warning that the outline
  crosses itself, and the exit code is 0. Should the called distance choose the side?
- **A neighbor's gap that's borrowed at second hand gets no warning, even in `walk`.** Fence runs along
  Miller, across a 100 ft gap, and Lot runs along Fence. With `--parcel Lot`, the gap is an ordinary
  side of Lot, and the exit code is 0.
- **`compare` doesn't say that an exception moves.** When a church lot lies 30 ft apart under two
  readings, Farm's comparison has 1,500 sq ft only under each, and then "No corner moves."
- **`#` cuts a name short.** If both `pin` and `"pin #2"` are declared, `to pin #2` goes to `pin`, with no
  warning.
- **A half circle's rounded figures can be refused.** `radius 33.33 feet chord east 66.67 feet` gives exit
  code 2, though the chord is within the tolerance of the diameter.
