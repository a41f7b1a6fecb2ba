// Whole reports of calls that run along a neighbor's line, or to it.
import server/scenarios
import /src/main { Request, expect_output }
import /src/testing/samples { customary, miller, paper, taped }

test "a tangent curve doesn't continue a neighbor's gap" with scenarios {
  input = """
    {customary}
    closure 1 in 10,000
    landmark oak natural at north 0 east 0
    landmark pin artificial at north -100 east 300
    {miller("south 199.96 feet", "west 300 feet to beginning")}
    parcel Lot
      begin at corner 4 of Miller
      thence along Miller forward to corner 1 of Miller
      thence curve left tangent, radius 100 feet, delta 90
      thence to pin
      thence north 100.04 feet to beginning
    """
  expected = """
    Lot, under reading customary
    (natural > artificial > adjoiner > bearing > distance > beginning; tolerance 0.010 ft; closure 1 in 10,000)

      Corner    North     East  Line  Reached by
           1     0.04   300.00        the point of beginning
                 0.04     0.00    13  N 90°00'00" W 300.00 ft
           2     0.00     0.00    13  S 0°00'00" E 0.040 ft
           3  -100.00  -100.00    14  curve left, radius 100.00 ft, arc 157.08 ft, chord S 45°00'00" W 141.42 ft
           4  -100.00   300.00    15  N 90°00'00" E 400.00 ft
           5     0.04   300.00    16  N 0°00'00" E 100.04 ft

      Closes: the gap back to the beginning is 0.000 ft.
      Area: 37,866 sq ft (0.8693 acres).

      Overridden: nothing.

    """
  expect_output("walk - --parcel Lot", input, expected)
}

test "a tangent curve doesn't continue a neighbor's connecting line" with scenarios {
  input = """
    {customary}
    landmark pin artificial at north -100 east 300
    landmark post artificial at north -0.03 east 0
    landmark stone artificial at north 0 east 300
    boundary Road
      begin at stone
      thence west 1000 feet
    boundary Fence
      begin at stone
      thence along Road forward 300 feet to post
    parcel Lot
      begin at stone
      thence along Fence forward to post
      thence curve left tangent, radius 100 feet, delta 90
      thence to pin
      thence north 100 feet to beginning
    """
  expected = """
    Lot, under reading customary
    (natural > artificial > adjoiner > bearing > distance > beginning; tolerance 0.010 ft)

      Corner    North     East  Line  Reached by
           1     0.00   300.00        the point of beginning
                 0.00     0.00    13  N 90°00'00" W 300.00 ft
           2    -0.03     0.00    13  S 0°00'00" E 0.030 ft
           3  -100.03  -100.00    14  curve left, radius 100.00 ft, arc 157.08 ft, chord S 45°00'00" W 141.42 ft
           4  -100.00   300.00    15  N 89°59'45" E 400.00 ft
           5     0.00   300.00    16  N 0°00'00" E 100.00 ft

      Closes: the gap back to the beginning is 0.000 ft.
      Area: 37,857 sq ft (0.8691 acres).

      Overridden: nothing.

    """
  expect_output("walk - --parcel Lot", input, expected)
}

test "a call runs straight on past a corner that's a minute over square" with scenarios {
  input = """
    {customary}
    {taped}
    landmark oak natural at north 0 east 0
    landmark post artificial at north 200 east 350
    {miller("S 0-01 E 200 feet", "to beginning")}
    parcel Lot
      begin at corner 2 of Miller
      thence along Miller forward 350 feet to post
      thence north 100 feet
      thence west 350 feet
      thence south 100 feet to beginning
    """
  expected = """
    Lot, under reading customary
    (natural > artificial > adjoiner > bearing > distance > beginning; tolerance 0.010 ft)

      Corner   North    East  Line  Reached by
           1  200.00    0.00        the point of beginning
              200.00  300.00    13  N 90°00'00" E 300.00 ft
           2  200.00  350.00    13  N 90°00'00" E 50.00 ft, a connecting line
           3  300.00  350.00    14  N 0°00'00" E 100.00 ft
           4  300.00    0.00    15  N 90°00'00" W 350.00 ft
           5  200.00    0.00    16  S 0°00'00" E 100.00 ft

      Closes: the gap back to the beginning is 0.000 ft.
      Area: 35,000 sq ft (0.8035 acres).

      Overridden:
        Line 13: along Miller forward 350 feet to post
          neighbor's line: left at the end, by N 90°00'00" E 50.00 ft; yields to the artificial landmark

    Lot, under reading taped
    (distance > natural > artificial > adjoiner > bearing > beginning; tolerance 0.010 ft)

      Corner   North    East  Line  Reached by
           1  200.00    0.00        the point of beginning
              200.00  300.00    13  N 90°00'00" E 300.00 ft
           2  200.00  350.00    13  N 90°00'00" E 50.00 ft, a connecting line
           3  300.00  350.00    14  N 0°00'00" E 100.00 ft
           4  300.00    0.00    15  N 90°00'00" W 350.00 ft
           5  200.00    0.00    16  S 0°00'00" E 100.00 ft

      Closes: the gap back to the beginning is 0.000 ft.
      Area: 35,000 sq ft (0.8035 acres).

      Overridden:
        Line 13: along Miller forward 350 feet to post
          neighbor's line: left at the end, by N 90°00'00" E 50.00 ft; yields to the artificial landmark

    """
  expect_output("walk - --parcel Lot", input, expected)
}

test "a call runs straight on past a wider corner, to a post that may be inches off" {
  text = """
    {customary}
    {taped}
    landmark oak natural at north 0 east 0
    landmark post artificial at north {each(199.7, 200.0, 200.3)} east 350
    {miller("{each("S 10 E 203.09 feet", "south 200 feet")}", "to beginning")}
    parcel Lot
      begin at corner 2 of Miller
      thence along Miller forward 350 feet to post
      thence north 100 feet
      thence west 350 feet
      thence to beginning
    """
  walked = Request { text, parcels: ["Lot"] }.walk().text
  expect walked.count(" 50.00 ft, a connecting") == 2
  expect not walked.contains("distance: called")
}

test "a call between named corners walks a side that's shorter than the tolerance" with scenarios {
  input = """
    {customary}
    tolerance 0.5 feet
    landmark oak natural at north 0 east 0
    parcel Miller
      begin at oak
      thence north 100 feet
      thence east 0.4 feet
      thence north 100 feet
      thence east 300 feet
      thence south 200 feet
      thence west 300.4 feet to beginning
    parcel Lot
      begin at corner 1 of Miller
      thence along Miller forward to corner 2 of Miller
      thence along Miller forward to corner 3 of Miller
      thence along Miller forward to corner 4 of Miller
      thence west 100.4 feet
      thence south 200 feet
      thence east 100 feet to beginning
    """
  expected = """
    Lot, under reading customary
    (natural > artificial > adjoiner > bearing > distance > beginning; tolerance 0.50 ft)

      Corner   North     East  Line  Reached by
           1    0.00     0.00        the point of beginning
           2  100.00     0.00    14  N 0°00'00" E 100.00 ft
           3  100.00     0.40    15  N 90°00'00" E 0.40 ft
           4  200.00     0.40    16  N 0°00'00" E 100.00 ft
           5  200.00  -100.00    17  N 90°00'00" W 100.40 ft
           6    0.00  -100.00    18  S 0°00'00" E 200.00 ft
           7    0.00     0.00    19  N 90°00'00" E 100.00 ft

      Closes: the gap back to the beginning is 0.000 ft.
      Area: 20,040 sq ft (0.4601 acres).

      Overridden: nothing.

    """
  expect_output("walk - --parcel Lot", input, expected)
}

test "a bearing that just misses a parallel side stops at its near corner" with scenarios {
  input = """
    {customary}
    landmark elm natural at north 1000 east 1000
    landmark pin artificial at north 982.62 east 901.52
    parcel Miller
      begin at elm
      thence N 10 W 200 feet
      thence N 80 E 300 feet
      thence S 10 E 200 feet
      thence S 80 W 300 feet to beginning
    parcel Lot
      begin at pin
      thence N 80 E 100 feet to line of Miller
      thence N 10 W 200 feet
      thence S 80 W 100 feet
      thence to beginning
    """
  expected = """
    Lot, under reading customary
    (natural > artificial > adjoiner > bearing > distance > beginning; tolerance 0.010 ft)

      Corner     North      East  Line  Reached by
           1    982.62    901.52        the point of beginning
           2  1,000.00  1,000.00    12  N 79°59'29" E 100.00 ft
           3  1,196.96    965.27    13  N 10°00'00" W 200.00 ft
           4  1,179.60    866.79    14  S 80°00'00" W 100.00 ft
           5    982.62    901.52    15  S 9°59'58" E 200.02 ft

      Closes, but by a last call that isn't fully measured: the gap back to the beginning is 0.000 ft.
      Area: 20,001 sq ft (0.4592 acres).

      Overridden:
        Line 12: N 80 E 100 feet to line of Miller
          bearing: called N 80°00'00" E, walked N 79°59'29" E (0°00'31" left); yields to the neighbor's boundary

    """
  expect_output("walk - --parcel Lot", input, expected)
}

test "a call that starts and ends off the line, under each precedence" with scenarios {
  input = """
    {customary}
    reading lines: adjoiner > natural > artificial > bearing > distance
    {paper}
    landmark oak natural at north 0 east 0
    landmark post artificial at north 3 east 300
    landmark pin artificial at north 4 east 100
    boundary Road
      begin at oak
      thence east 400 feet
    boundary Fence
      begin at post
      thence along Road backward west 190 feet to pin
    """
  expected = """
    Fence, under reading customary
    (natural > artificial > adjoiner > bearing > distance > beginning; tolerance 0.010 ft)

      Corner  North    East  Line  Reached by
           1   3.00  300.00        the point of beginning
               0.00  300.00    12  S 0°00'00" E 3.00 ft, a connecting line
               0.00  100.00    12  N 90°00'00" W 200.00 ft
           2   4.00  100.00    12  N 0°00'00" E 4.00 ft, a connecting line

      Overridden:
        Line 12: along Road backward west 190 feet to pin
          start: off the neighbor's line, so S 0°00'00" E 3.00 ft was added; yields to the neighbor's boundary
          bearing: called N 90°00'00" W, walked N 89°42'49" W (0°17'11" right); yields to the artificial landmark and the neighbor's boundary
          distance: called 190.00 ft, walked 200.00 ft (10.00 ft longer); yields to the artificial landmark and the neighbor's boundary
          neighbor's line: left at the end, by N 0°00'00" E 4.00 ft; yields to the artificial landmark

    Fence, under reading lines
    (adjoiner > natural > artificial > bearing > distance > beginning; tolerance 0.010 ft)

      Corner  North    East  Line  Reached by
           1   3.00  300.00        the point of beginning
               0.00  300.00    12  S 0°00'00" E 3.00 ft, a connecting line
           2   0.00  100.00    12  N 90°00'00" W 200.00 ft

      Overridden:
        Line 12: along Road backward west 190 feet to pin
          start: off the neighbor's line, so S 0°00'00" E 3.00 ft was added; yields to the neighbor's boundary
          bearing: called N 90°00'00" W, walked S 89°08'26" W (0°51'34" left); yields to the artificial landmark and the neighbor's boundary
          distance: called 190.00 ft, walked 200.00 ft (10.00 ft longer); yields to the artificial landmark and the neighbor's boundary
          landmark: not reached, and lies N 0°00'00" E 4.00 ft away; yields to the neighbor's boundary

    Fence, under reading paper
    (bearing > distance > natural > artificial > adjoiner > beginning; tolerance 0.010 ft)

      Corner  North    East  Line  Reached by
           1   3.00  300.00        the point of beginning
           2   3.00  110.00    12  N 90°00'00" W 190.00 ft

      Overridden:
        Line 12: along Road backward west 190 feet to pin
          landmark: not reached, and lies N 84°17'22" W 10.05 ft away; yields to the bearing and the distance
          neighbor's line: not followed, and would have ended S 0°00'00" E 3.00 ft away; yields to the bearing and the distance

    """
  expect_output("walk - --parcel Fence", input, expected)
}

test "straight on follows a borrowed connecting line, and a tangent doesn't" with scenarios {
  input = """
    {taped}
    landmark oak natural at north 0 east 0
    landmark post artificial at north -3 east 300
    boundary Road
      begin at oak
      thence east 1000 feet
    boundary Fence
      begin at oak
      thence along Road forward 300 feet to post
    boundary Past
      begin at oak
      thence along Fence forward 350 feet
    boundary Bend
      begin at oak
      thence along Fence forward 350 feet
      thence curve left tangent, radius 100 feet, delta 90
    """
  expected = """
    Past, under reading taped
    (distance > natural > artificial > adjoiner > bearing > beginning; tolerance 0.010 ft)

      Corner   North    East  Line  Reached by
           1    0.00    0.00        the point of beginning
                0.00  300.00    12  N 90°00'00" E 300.00 ft
               -3.00  300.00    12  S 0°00'00" E 3.00 ft
           2  -50.00  300.00    12  S 0°00'00" E 47.00 ft, a connecting line

      Overridden:
        Line 12: along Fence forward 350 feet
          neighbor's line: left at the end, by S 0°00'00" E 47.00 ft; yields to the distance

    Bend, under reading taped
    (distance > natural > artificial > adjoiner > bearing > beginning; tolerance 0.010 ft)

      Corner   North    East  Line  Reached by
           1    0.00    0.00        the point of beginning
                0.00  300.00    15  N 90°00'00" E 300.00 ft
               -3.00  300.00    15  S 0°00'00" E 3.00 ft
           2  -50.00  300.00    15  S 0°00'00" E 47.00 ft, a connecting line
           3   50.00  400.00    16  curve left, radius 100.00 ft, arc 157.08 ft, chord N 45°00'00" E 141.42 ft

      Overridden:
        Line 15: along Fence forward 350 feet
          neighbor's line: left at the end, by S 0°00'00" E 47.00 ft; yields to the distance

    """
  expect_output("walk - --parcel Past --parcel Bend", input, expected)
}

test "a call runs straight on from a corner, unless its distance fits the turn" with scenarios {
  input = """
    {customary}
    landmark oak natural at north 0 east 0
    landmark post artificial at north -5 east 350
    boundary Road
      begin at oak
      thence east 300 feet
      thence south 200 feet
    boundary Straight
      begin at oak
      thence along Road forward 340 feet to post
    boundary Turning
      begin at oak
      thence along Road forward 305 feet to post
    """
  expected = """
    Straight, under reading customary
    (natural > artificial > adjoiner > bearing > distance > beginning; tolerance 0.010 ft)

      Corner  North    East  Line  Reached by
           1   0.00    0.00        the point of beginning
               0.00  300.00    10  N 90°00'00" E 300.00 ft
           2  -5.00  350.00    10  S 84°17'22" E 50.25 ft, a connecting line

      Overridden:
        Line 10: along Road forward 340 feet to post
          distance: called 340.00 ft, walked 350.00 ft (10.00 ft longer); yields to the artificial landmark and the neighbor's boundary
          neighbor's line: left at the end, by S 84°17'22" E 50.25 ft; yields to the artificial landmark

    Turning, under reading customary
    (natural > artificial > adjoiner > bearing > distance > beginning; tolerance 0.010 ft)

      Corner  North    East  Line  Reached by
           1   0.00    0.00        the point of beginning
               0.00  300.00    13  N 90°00'00" E 300.00 ft
              -5.00  300.00    13  S 0°00'00" E 5.00 ft
           2  -5.00  350.00    13  N 90°00'00" E 50.00 ft, a connecting line

      Overridden:
        Line 13: along Road forward 305 feet to post
          neighbor's line: left at the end, by N 90°00'00" E 50.00 ft; yields to the artificial landmark

    """
  expect_output("walk - --parcel Straight --parcel Turning", input, expected)
}
