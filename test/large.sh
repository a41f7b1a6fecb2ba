#!/bin/sh
# Runs the built program on five deeds that each have a creek of 50,000 calls. They test areas, a
# line that moves, bases, closing by a ratio, and running straight on before a tangent.
set -eu

# Two parcels share the creek, and a tract has 1,000 excepted lots.
awk 'BEGIN {
  print "reading customary: natural > artificial > adjoiner > bearing > distance"
  print "reading paper: bearing > distance > natural > artificial > adjoiner"
  print "landmark oak natural at north 13000000 east 2000000"
  print "parcel South\nbegin at oak"
  for (i = 0; i < 25000; i++) print "thence N 45 E 10 feet\nthence S 45 E 10 feet"
  print "thence south 100 feet\nthence west 353,553.39 feet\nthence north 100 feet to beginning"
  print "parcel North\nbegin at oak\nthence along South forward to corner 50001 of South"
  print "thence north 100 feet\nthence west 353,553.39 feet\nthence south 100 feet to beginning"
  print "parcel Tract\nbegin at oak\nthence north 200 feet\nthence east 50,000 feet"
  print "thence south 200 feet\nthence west 50,000 feet to beginning"
  for (i = 0; i < 1000; i++) print "except Lot" i
  for (i = 0; i < 1000; i++) {
    print "parcel Lot" i "\ncommence at oak\nthence east " (i * 50 + 1) " feet\nbegin"
    print "thence north 100 feet\nthence east 40 feet\nthence south 100 feet to line of Tract"
    print "thence along Tract forward 40 feet to beginning"
  }
}' > large.deed

# The strip on each side of the creek is 35,355,339 square feet, and its bends hold 1,250,000.
"$PROGRAM" walk large.deed > walked
grep -qF 'Area: 36,605,339 sq ft' walked
grep -qF 'Area: 34,105,339 sq ft' walked
grep -qF 'Area: 6,000,000 sq ft' walked

"$PROGRAM" compare large.deed > compared
[ "$(grep -c 'No corner moves' compared)" = 1003 ]
[ "$(grep -c 'The line from' compared)" = 0 ]

"$PROGRAM" draw large.deed > drawn
grep -qF '</svg>' drawn

# A fence follows the creek, which the readings put in different places.
awk 'BEGIN {
  print "reading customary: natural > artificial > adjoiner > bearing > distance"
  print "reading paper: bearing > distance > natural > artificial > adjoiner"
  print "landmark oak natural at north 0 east 0\nlandmark pin artificial at north 140 east 0"
  print "landmark post artificial at north 0 east 353,553.39"
  print "boundary Creek\nbegin at oak\nthence north 100 feet to pin"
  for (i = 0; i < 25000; i++) print "thence N 45 E 10 feet\nthence S 45 E 10 feet"
  print "thence to post"
  print "boundary Fence\nbegin at oak\nthence along Creek forward to post"
}' > moved.deed

"$PROGRAM" compare moved.deed --parcel Fence > compared
grep -qF 'No corner moves' compared
grep -qF 'The line from corner 1 to corner 2 moves 40.00 ft' compared

# The first deed again, on a north that's 45 degrees off: one fit spans the creek's 50,000 calls, and
# every other parcel takes its turn.
awk '
  NR == 1 { print "landmark ford natural at north 12,750,000 east 2,250,000" }
  /^thence S 45 E/ && ++bends == 25000 { $0 = $0 " to ford" }
  { print }
  /^parcel/ { print ($2 == "South" ? "basis from oak to ford" : "basis of South") }
' large.deed > turned.deed

"$PROGRAM" walk turned.deed > walked
grep -qF 'Area: 36,605,339 sq ft' walked
grep -qF 'Area: 34,105,339 sq ft' walked
grep -qF 'Area: 6,000,000 sq ft' walked
grep -qF 'right, to fit the line from oak to ford (353,553.39 ft on paper, 353,553.39 ft on' walked

# Each lot has a sentence of its own and one as the tract's exception, under each of two readings.
[ "$(grep -c 'are turned 45°' walked)" = 4006 ]
"$PROGRAM" compare turned.deed > compared
[ "$(grep -c 'are turned 45°' compared)" = 4006 ]
"$PROGRAM" draw turned.deed > drawn
[ "$(grep -c 'are turned 45°' drawn)" = 2006 ]

# The first deed again, with the creek's parcel and each lot a little short of its beginning.
sed -e 's/^thence north 100 feet to beginning/thence north 99 feet to beginning/' \
  -e 's/forward 40 feet to beginning/forward 39.98 feet to beginning/' large.deed > short.deed
code=0
"$PROGRAM" walk short.deed --reading customary > unjudged || code=$?
[ "$code" = 1 ]
[ "$(grep -c '^  DOES NOT CLOSE' unjudged)" = 1001 ]

echo 'closure 1 in 10,000' >> short.deed
for command in draw compare walk; do
  "$PROGRAM" $command short.deed > judged
  [ "$(grep -ci 'not close\|provisional\|warning\|closes, but' judged)" = 0 ]
done

[ "$(grep -c '^  Closes: .*(1 in 13,999)' judged)" = 2000 ]
[ "$(grep -c '^  Closes: .*(1 in 853,752)' judged)" = 2 ]

# Each lot's gap is given under both readings, and the drawing gives the creek's parcel's too.
for command in walk compare draw; do
  "$PROGRAM" $command short.deed --parcel Tract --parcel South > judged
  [ "$(grep -c 'Lot[0-9]* closes by its ratio, with a gap of 0.020 ft' judged)" = 2000 ]
done

grep -qF 'South closes by its ratio, with a gap of 1.00 ft' judged
[ "$(grep -c "stroke='gray'.*dasharray" judged)" = 2002 ]

# A fence follows all of the creek, and runs straight on from a corner that's over square. A lane
# borrows the fence, and its curve continues the creek's last side.
awk 'BEGIN {
  print "reading taped: distance > natural > artificial > adjoiner > bearing"
  print "landmark oak natural at north 0 east 0\nlandmark post artificial at north 0.25 east 353,903.39"
  print "boundary Creek\nbegin at oak"
  for (i = 0; i < 25000; i++) print "thence N 45 E 10 feet\nthence S 45 E 10 feet"
  print "thence east 300 feet\nthence S 10 E 200 feet"
  print "boundary Fence\nbegin at oak\nthence along Creek forward 500,350 feet to post"
  print "boundary Lane\nbegin at corner 1 of Fence\nthence along Fence forward to corner 2 of Fence"
  print "thence curve left tangent radius 100 feet delta 90"
}' > past.deed

"$PROGRAM" walk past.deed --parcel Fence --parcel Lane > walked
[ "$(grep -c 'yields to' walked)" = 1 ]
grep -qF '50.00 ft, a connecting line' walked
grep -qF 'chord N 45°00'"'"'00" E 141.42 ft' walked
