// Which parcels close by a file's standard, and what follows from that.
import server/scenarios { run_command }
import /src/geometry { Spot }
import /src/main { Request, expect_output, refused, with_tool }
import /src/precedence { Evidence }
import /src/testing/any_deed { Calls, Hundredths, any_deed, is_walkable }
import /src/testing/samples { customary, lot, miller, preamble, sides, triangle }

test "a closure that's out of range, or a second one, is refused with its line" with scenarios {
  input = """
    {customary}
    closure 1 in 10,000
    landmark oak natural at north 0 east 0
    parcel Lot
      begin at oak
      {sides(200, 300)}

    """
  with_tool(() => {
    expect run_command("walk -", input: input.replace("10,000", "99"))
      == refused("line 2: a closure is 1 in a whole number from 100 to 1,000,000")
    expect run_command("walk -", input: input + "closure 1 in 5,000\n")
      == refused("line 10: the closure is already set")
  })
}

test "a parcel closes just when its rounded ratio reaches the standard" with scenarios {
  input = """
    {customary}
    closure 1 in 10000
    landmark oak natural at north 0 east 0
    parcel Just
      begin at oak
      {sides(400, 600.06, west: 599.86)}
    parcel Short
      begin at oak
      {sides(400, 600.04, west: 599.84)}
    """
  expected = """
    Just, under reading customary
    (natural > artificial > adjoiner > bearing > distance > beginning; tolerance 0.010 ft; closure 1 in 10,000)

      Corner   North    East  Line  Reached by
           1    0.00    0.00        the point of beginning
           2  400.00    0.00     6  N 0°00'00" E 400.00 ft
           3  400.00  600.06     7  N 90°00'00" E 600.06 ft
           4    0.00  600.06     8  S 0°00'00" E 400.00 ft
           5    0.00    0.20     9  N 90°00'00" W 599.86 ft

      Closes: the gap back to the beginning is N 90°00'00" W 0.20 ft (1 in 10,000).
      Area: 240,024 sq ft (5.5102 acres).

      Overridden: nothing.

    Short, under reading customary
    (natural > artificial > adjoiner > bearing > distance > beginning; tolerance 0.010 ft; closure 1 in 10,000)

      Corner   North    East  Line  Reached by
           1    0.00    0.00        the point of beginning
           2  400.00    0.00    12  N 0°00'00" E 400.00 ft
           3  400.00  600.04    13  N 90°00'00" E 600.04 ft
           4    0.00  600.04    14  S 0°00'00" E 400.00 ft
           5    0.00    0.20    15  N 90°00'00" W 599.84 ft

      DOES NOT CLOSE: the gap back to the beginning is N 90°00'00" W 0.20 ft (1 in 9,999).
      Area: 240,016 sq ft (5.5100 acres), provisional, with a straight line across the gap.

      Overridden: nothing.

    """
  expect_output("walk -", input, expected, exit_code: 1)
}

test "a ratio counts a curve by its arc, and leaves out tie lines" with scenarios {
  input = """
    {customary}
    closure 1 in 9,000
    landmark oak natural at north 0 east 0
    parcel Bend
      begin at oak
      thence north 100 feet
      thence curve right tangent, radius 50 feet, delta 180
      thence south 100 feet
      thence west 99.95 feet
    parcel Well
      commence at oak
      thence north 1000 feet
      begin
      {sides(50, 50, west: 49.95)}
    """
  expected = """
    Bend, under reading customary
    (natural > artificial > adjoiner > bearing > distance > beginning; tolerance 0.010 ft; closure 1 in 9,000)

      Corner   North    East  Line  Reached by
           1    0.00    0.00        the point of beginning
           2  100.00    0.00     6  N 0°00'00" E 100.00 ft
           3  100.00  100.00     7  curve right, radius 50.00 ft, arc 157.08 ft, chord N 90°00'00" E 100.00 ft
           4    0.00  100.00     8  S 0°00'00" E 100.00 ft
           5    0.00    0.05     9  N 90°00'00" W 99.95 ft

      Closes: the gap back to the beginning is N 90°00'00" W 0.050 ft (1 in 9,141).
      Area: 13,927 sq ft (0.3197 acres).

      Overridden: nothing.

    Well, under reading customary
    (natural > artificial > adjoiner > bearing > distance > beginning; tolerance 0.010 ft; closure 1 in 9,000)

      Corner     North   East  Line  Reached by
         tie  1,000.00   0.00    12  N 0°00'00" E 1,000.00 ft
           1  1,000.00   0.00        the point of beginning
           2  1,050.00   0.00    14  N 0°00'00" E 50.00 ft
           3  1,050.00  50.00    15  N 90°00'00" E 50.00 ft
           4  1,000.00  50.00    16  S 0°00'00" E 50.00 ft
           5  1,000.00   0.05    17  N 90°00'00" W 49.95 ft

      DOES NOT CLOSE: the gap back to the beginning is N 90°00'00" W 0.050 ft (1 in 3,999).
      Area: 2,500 sq ft (0.0574 acres), provisional, with a straight line across the gap.

      Overridden: nothing.

    """
  expect_output("walk -", input, expected, exit_code: 1)
}

test "only a parcel that needs its ratio gives it, and one that's pulled shut says so"
    with scenarios {
  input = """
    {customary}
    landmark oak natural at north 0 east 0
    landmark pin artificial at north 0 east 0.04
    parcel Pinned
      begin at oak
      {sides(200, 300, west: 298)} to pin
    parcel Exact
      begin at oak
      {sides(200, 300, west: 299.996)} to beginning
    closure 1 in 10,000
    """
  expected = """
    Pinned, under reading customary
    (natural > artificial > adjoiner > bearing > distance > beginning; tolerance 0.010 ft; closure 1 in 10,000)

      Corner   North    East  Line  Reached by
           1    0.00    0.00        the point of beginning
           2  200.00    0.00     6  N 0°00'00" E 200.00 ft
           3  200.00  300.00     7  N 90°00'00" E 300.00 ft
           4    0.00  300.00     8  S 0°00'00" E 200.00 ft
           5    0.00    0.04     9  N 90°00'00" W 299.96 ft

      Closes, but with its last call overridden: the gap back to the beginning is N 90°00'00" W 0.040 ft (1 in 24,999).
      Area: 60,000 sq ft (1.3774 acres).

      Overridden:
        Line 9: west 298 feet to pin
          distance: called 298.00 ft, walked 299.96 ft (1.96 ft longer); yields to the artificial landmark

    Exact, under reading customary
    (natural > artificial > adjoiner > bearing > distance > beginning; tolerance 0.010 ft; closure 1 in 10,000)

      Corner   North    East  Line  Reached by
           1    0.00    0.00        the point of beginning
           2  200.00    0.00    12  N 0°00'00" E 200.00 ft
           3  200.00  300.00    13  N 90°00'00" E 300.00 ft
           4    0.00  300.00    14  S 0°00'00" E 200.00 ft
           5    0.00    0.00    15  N 90°00'00" W 300.00 ft

      Closes: the gap back to the beginning is N 90°00'00" W 0.004 ft.
      Area: 60,000 sq ft (1.3774 acres).

      Overridden: nothing.

    """
  expect_output("walk -", input, expected)
}

test "each reading's outline is judged by its own ratio" with scenarios {
  input =
    preamble + "closure 1 in 100\n" + lot.replace("west 100 feet to beginning", "west 99 feet")
  with_tool(() => {
    outcome = run_command("compare -", input: input)
    expect outcome.exit_code == 1
      and outcome.stdout.lines()[3..5] == [
        "  customary  10,005 sq ft (0.2297 acres)  10.05 ft          1  DOES NOT CLOSE; area is provisional",
        "  paper      10,000 sq ft (0.2296 acres)   1.00 ft          1",
      ]
    expect run_command("walk - -r paper", input: input).exit_code == 0
  })
}

test "the line of a neighbor that closes by its ratio gets no warning" with scenarios {
  input = """
    {customary}
    closure 1 in 10,000
    landmark oak natural at north 0 east 0
    {miller("south 200 feet", "west 299.96 feet")}
    parcel Lot
      begin at corner 2 of Miller
      thence along Miller forward 100 feet
      thence north 50 feet
      thence west 100 feet
      thence south 50 feet to beginning
    """
  expected = """
    Lot, under reading customary
    (natural > artificial > adjoiner > bearing > distance > beginning; tolerance 0.010 ft; closure 1 in 10,000)

      Corner   North    East  Line  Reached by
           1  200.00    0.00        the point of beginning
           2  200.00  100.00    12  N 90°00'00" E 100.00 ft
           3  250.00  100.00    13  N 0°00'00" E 50.00 ft
           4  250.00    0.00    14  N 90°00'00" W 100.00 ft
           5  200.00    0.00    15  S 0°00'00" E 50.00 ft

      Closes: the gap back to the beginning is 0.000 ft.
      Area: 5,000 sq ft (0.1148 acres).

      Overridden: nothing.

    """
  expect_output("walk - --parcel Lot", input, expected)
}

test "an exception that closes by its ratio is closed in every command" with scenarios {
  // The well's ratio is 1 in 533.
  (standard, code) = each((533, u8(0)), (534, u8(1)))
  input = preamble + """
    closure 1 in {standard}
    {triangle("Farm", 0.0)}except Yard
    {triangle("Yard", 0.0)}except Well
    {triangle("Well", 0.5)}
    """
  with_tool(() => {
    for command in ["walk", "compare", "draw"] {
      for name in ["Farm", "Yard", "Well"] {
        outcome = run_command("{command} - -p {name}", input: input)
        expect outcome.exit_code == code
        for sign in ["does not close", if command == "draw" { "#d01818" } else { "provisional" }] {
          expect outcome.stdout.lower_ascii().contains(sign) == (code == 1)
        }
      }
    }
  })
}

// A report's corners, areas and overrides, without the words that say whether something closes.
fn measurements(report: Str) -> List<Text> {
  verdicts: List<Text> = ["tolerance", "gap back to", "The exception", "uses the line of"]
  report.lines().filter(line => not verdicts.any(words => line.contains(words))).map(line => {
    line
      .replace(", provisional, with a straight line across the gap", "")
      .replace("; it DOES NOT CLOSE", "")
  })
}

test "a standard goes by the ratio that's printed without it, and changes no area or override" (
  first: List<Evidence>,
  tree: Spot,
  post: Spot,
  calls: Calls,
  miss: Hundredths,
) {
  set_time_limit(120s)

  // The lot comes back to within half a foot of its beginning, and a neighbor goes all around it.
  ending = "thence to post\nthence north {(F64(miss) / 1e6 + 0.01).to_fixed(4)} feet\nexcept Miller"
  text = any_deed(first, tree, post, calls).replace("except Miller", ending)
    + "\nparcel Next\nbegin at post\nthence along Lot forward to beginning\nexcept Lot\n"
  request = Request { text, readings: ["any"], parcels: ["Lot", "Next"] }
  if not is_walkable(text, "any") { return }
  before = request.walk()
  printed = (try before.text.cut_text(" (1 in ").1).cut(')').0
  ratio = try printed.replace(",", "").to_int()
  for standard in [ratio, ratio + 1].map(number => number.clamp(100, 1_000_000)) {
    after = Request { ..request, text: text + "closure 1 in {standard}" }.walk().text
    verdict = try after.lines().first_where(line => line.contains("gap back to"))
    expect verdict.starts_with(if ratio >= standard { "  Closes" } else { "  DOES NOT CLOSE" })
    expect verdict.ends_with(" (1 in {printed}).")
    expect after.contains("uses the line of Lot") == (ratio < standard)
    expect measurements(after) == measurements(before.text)
  }
}
