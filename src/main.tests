// These tests run the real main on a simulated machine.
import server/scenarios { CommandResult, run_command }
import ./parse { preamble }

const lot = """
  parcel Lot
    begin at oak
    thence north 100 feet to pin
    thence east 100 feet
    thence south 100 feet
    thence west 100 feet to beginning
    containing 10,000 square feet
  """

fn with_tool(scene: fn()) {
  scenarios.run(main, autostart: false, files: [("lot.deed", preamble + lot)], scene)
}

fn refused(message: Str) -> CommandResult {
  CommandResult { exit_code: 2, stderr: "deed: {message}\n" }
}

test "a walk shows the outline, the gap, the area and each override" with scenarios {
  expected = """
    Lot, under reading customary
    (natural > artificial > adjoiner > bearing > distance > beginning)

      Corner   North    East  Line  Reached by
           1    0.00    0.00        the point of beginning
           2  110.00    0.00     7  N 0°00'00" E 110.00 ft
           3  110.00  100.00     8  N 90°00'00" E 100.00 ft
           4   10.00  100.00     9  S 0°00'00" E 100.00 ft
           5   10.00    0.00    10  N 90°00'00" W 100.00 ft

      DOES NOT CLOSE: the gap back to the beginning is S 0°00'00" E 10.00 ft (1 in 41).
      Area: 10,000 sq ft (0.2296 acres), provisional, with a straight line across the gap.
      The deed states 10,000 sq ft (0.2296 acres). The walk agrees.

      Overridden:
        Line 7: north 100 feet to pin
          distance: called 100.00 ft, walked 110.00 ft (10.00 ft longer); yields to the artificial landmark
        Line 10: west 100 feet to beginning
          landmark: not reached, and lies S 0°00'00" E 10.00 ft away; yields to the bearing and the distance

    """
  with_tool(() => {
    expect run_command("walk lot.deed -r customary")
      == CommandResult { exit_code: 1, stdout: expected }
    expect run_command("walk lot.deed -r paper").exit_code == 0
    expect run_command("walk lot.deed").stdout.count("Lot, under reading") == 2
  })
}

test "what can't be read or found is refused" with scenarios {
  with_tool(() => {
    expect run_command("walk x") == refused(`"x": no such file or folder`)
    expect run_command("walk -", input: "\nunit")
      == refused("line 2: expected a word for the unit, but the line ends")
    expect run_command("walk lot.deed -p Farm")
      == refused("no parcel is named `Farm`. The file has: Lot")
    expect run_command("walk").exit_code == 2
  })
}

test "a comparison shows the land and the corners that readings disagree on" with scenarios {
  expected = """
    Lot

      Reading                           Area       Gap  Overrides
      paper      10,000 sq ft (0.2296 acres)  0.000 ft          1
      customary  10,000 sq ft (0.2296 acres)  10.00 ft          2  DOES NOT CLOSE; area is provisional

      From paper to customary:
        Land under both:       9,000 sq ft (0.2066 acres)
        Only under paper:      1,000 sq ft (0.0230 acres)
        Only under customary:  1,000 sq ft (0.0230 acres)
        Corner 2 moves N 0°00'00" E 10.00 ft
        Corner 3 moves N 0°00'00" E 10.00 ft
        Corner 4 moves N 0°00'00" E 10.00 ft
        Corner 5 moves N 0°00'00" E 10.00 ft

    """
  with_tool(() => {
    expect run_command("compare lot.deed -r paper -r customary")
      == CommandResult { exit_code: 1, stdout: expected }
    expect run_command("compare lot.deed -r paper")
      == refused("a comparison needs at least two readings")
  })
}
