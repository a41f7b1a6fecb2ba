// What `compare` says of the land, the corners and the lines that readings disagree on.
import server/scenarios { CommandResult, run_command }
import /src/main { Request, expect_output, refused, with_tool }
import /src/testing/samples { customary, example, paper, preamble }

test "a comparison shows the land and the corners that readings disagree on" with scenarios {
  expected = """
    Lot

      Reading                           Area       Gap  Overrides
      paper      10,000 sq ft (0.2296 acres)  0.000 ft          1
      customary  10,000 sq ft (0.2296 acres)  10.00 ft          2  DOES NOT CLOSE; area is provisional

      From paper to customary:
        Land under both:       9,000 sq ft (0.2066 acres)
        Only under paper:      1,000 sq ft (0.0230 acres)
        Only under customary:  1,000 sq ft (0.0230 acres)
        These areas are provisional.
        Corner 2 moves N 0°00'00" E 10.00 ft
        Corner 3 moves N 0°00'00" E 10.00 ft
        Corner 4 moves N 0°00'00" E 10.00 ft
        Corner 5 moves N 0°00'00" E 10.00 ft

    """
  with_tool(() => {
    expect run_command("compare lot.deed -r paper -r customary")
      == CommandResult { exit_code: 1, stdout: expected }
    expect run_command("compare lot.deed -r paper")
      == refused("a comparison needs at least two readings")
  })
}

test "a comparison gives net areas, warns of a crossing, and lists even a small move" {
  text = preamble + """
    landmark post artificial at north 20.02 east 0
    parcel Bow
      begin at oak
      thence north 20 feet to post
      thence S 45 E 28.28 feet
      thence north 20 feet
      thence to beginning
      except Well
    parcel Well
      begin at oak
      thence north 6 feet
      thence east 2 feet
      thence to beginning
    """
  output = Request { text, parcels: ["Bow"] }.compare().text
  expect output.count("194 sq ft") == 3 and output.count("crosses itself") == 2
  expect output.contains(`Corner 2 moves S 0°00'00" E 0.020 ft`)
}

test "a comparison shows a curve that bends differently between its corners" with scenarios {
  input = """
    {customary}
    reading taped: natural > artificial > distance > adjoiner > bearing
    landmark oak natural at north 0 east 0
    landmark pin artificial at north 200 east 300
    boundary Road
      begin at oak
      thence east 100 feet
      thence curve left tangent, radius 500 feet, delta 90 to pin
    """
  expected = """
    Road

      From customary to taped:
        No corner moves.
        The line from corner 2 to corner 3 moves 38.16 ft

    """
  expect_output("compare -", input, expected)
}

test "a comparison shows a fence that follows a creek under only one reading" with scenarios {
  input = """
    {customary}
    {paper}
    landmark oak natural at north 0 east 0
    landmark ford natural at north 40 east 0
    landmark pin artificial at north 0 east 300
    boundary Creek
      begin at ford
      thence east 300 feet
    boundary Fence
      begin at oak
      thence along Creek forward east 300 feet to pin
    """
  expected = """
    Fence

      From customary to paper:
        No corner moves.
        The line from corner 1 to corner 2 moves 40.00 ft

    """
  expect_output("compare - --parcel Fence", input, expected)
}

test "a line that moves is listed after the corners that move" with scenarios {
  input = """
    {customary}
    {paper}
    landmark oak natural at north 0 east 0
    landmark ford natural at north 40 east 0
    landmark pin artificial at north 0 east 303
    boundary Creek
      begin at ford
      thence east 400 feet
    parcel Lot
      begin at oak
      thence along Creek forward east 300 feet to pin
      thence south 100 feet
      thence west 303 feet
      thence north 100 feet to beginning
    """
  expected = """
    Lot

      Reading                           Area       Gap  Overrides
      customary  42,420 sq ft (0.9738 acres)  0.000 ft          3
      paper      30,300 sq ft (0.6956 acres)   3.00 ft          3  DOES NOT CLOSE; area is provisional

      From customary to paper:
        Land under both:       30,000 sq ft (0.6887 acres)
        Only under customary:  12,420 sq ft (0.2851 acres)
        Only under paper:         300 sq ft (0.0069 acres)
        These areas are provisional.
        Corner 2 moves N 90°00'00" W 3.00 ft
        Corner 3 moves N 90°00'00" W 3.00 ft
        Corner 4 moves N 90°00'00" W 3.00 ft
        Corner 5 moves N 90°00'00" W 3.00 ft
        The line from corner 1 to corner 2 moves 40.11 ft

    """
  expect_output("compare - --parcel Lot", input, expected, exit_code: 1)
}

test "a line that only goes with its corners isn't listed" with scenarios {
  expected = """
    Harlan

      Reading                            Area       Gap  Overrides
      customary  195,932 sq ft (4.4980 acres)  0.004 ft          4
      taped      184,396 sq ft (4.2331 acres)  11.23 ft          6  DOES NOT CLOSE; crosses itself; area is provisional
      paper      182,166 sq ft (4.1820 acres)  0.004 ft          1

      From customary to taped:
        Land under both:       182,654 sq ft (4.1932 acres)
        Only under customary:   13,278 sq ft (0.3048 acres)
        Only under taped:        1,742 sq ft (0.0400 acres)
        These areas are provisional.
        Corner 2 moves S 42°05'21" W 17.73 ft
        Corner 3 moves S 56°00'59" W 23.54 ft
        Corner 4 moves N 5°00'00" W 11.23 ft
        Corner 5 moves N 5°00'00" W 11.23 ft
        Corner 6 moves N 5°00'00" W 11.23 ft

      From customary to paper:
        Land under both:       179,815 sq ft (4.1280 acres)
        Only under customary:   16,117 sq ft (0.3700 acres)
        Only under paper:        2,351 sq ft (0.0540 acres)
        Corner 2 moves S 5°58'33" E 27.31 ft
        Corner 3 moves S 10°00'31" W 27.58 ft

    """
  expect_output("compare - --parcel Harlan", try example.utf8(), expected, exit_code: 1)
}
