// These tests run the real main on a simulated machine.
import tasks
import server/scenarios { CommandResult, run_command }
import ./testing/samples { customary, example, lot, miller, preamble, taped }

// The machine has one file, lot.deed.
pub fn with_tool(scene: fn()) {
  scenarios.run(main, autostart: false, files: [("lot.deed", preamble + lot)], scene)
}

pub fn refused(message: Str) -> CommandResult {
  CommandResult { exit_code: 2, stderr: "deed: {message}\n" }
}

pub fn expect_output(command: Str, input: Str, stdout: Str, exit_code: Int = 0) {
  with_tool(() => {
    expect run_command(command, input: input) == CommandResult { exit_code, stdout }
  })
}

// Runs a command with no machine, which is quick enough for generated tests. No names means all.
pub data Request { text: Text, readings: List<Text> = [], parcels: List<Text> = [] }

fn Request.choice(self) -> Choice { Choice { readings: @readings, parcels: @parcels } }

pub fn Request.walk(self) -> Output { run(@text, @choice(), reports) }

pub fn Request.compare(self) -> Output { run(@text, @choice(), comparisons) }

pub fn Request.draw(self) -> Output { run(@text, @choice(), plat) }

// Runs each command on a transcription, and checks that no arithmetic went astray.
pub fn try_commands(text: Str) {
  request = Request { text }
  for output in [request.walk(), request.compare(), request.draw()] {
    expect not output.text.contains("NaN") and not output.text.contains("Infinity")
  }
}

test "a walk shows the outline, the gap, the area and each override" with scenarios {
  expected = """
    Lot, under reading customary
    (natural > artificial > adjoiner > bearing > distance > beginning; tolerance 0.010 ft)

      Corner   North    East  Line  Reached by
           1    0.00    0.00        the point of beginning
           2  110.00    0.00     7  N 0°00'00" E 110.00 ft
           3  110.00  100.00     8  N 90°00'00" E 100.00 ft
           4   10.00  100.00     9  S 0°00'00" E 100.00 ft
           5   10.00    0.00    10  N 90°00'00" W 100.00 ft

      DOES NOT CLOSE: the gap back to the beginning is S 0°00'00" E 10.00 ft (1 in 41).
      Area: 10,000 sq ft (0.2296 acres), provisional, with a straight line across the gap.
      The deed states 10,000 sq ft (0.2296 acres). The walk agrees.

      Overridden:
        Line 7: north 100 feet to pin
          distance: called 100.00 ft, walked 110.00 ft (10.00 ft longer); yields to the artificial landmark
        Line 10: west 100 feet to beginning
          landmark: not reached, and lies S 0°00'00" E 10.00 ft away; yields to the bearing and the distance

    """
  with_tool(() => {
    expect run_command("walk lot.deed -r customary")
      == CommandResult { exit_code: 1, stdout: expected }
    expect run_command("walk lot.deed -r paper").exit_code == 0
    expect run_command("walk lot.deed").stdout
      == expected + "\n" + run_command("walk lot.deed -r paper").stdout
  })
}

test "what can't be read or found is refused" with scenarios {
  with_tool(() => {
    expect run_command("walk x") == refused(`"x": no such file or folder`)
    expect run_command("walk -", input: "\nunit")
      == refused("line 2: expected a word for the unit, but the line ends")
    expect run_command("walk lot.deed -p Farm")
      == refused("no parcel is named `Farm`. The file has: Lot")
    expect run_command("walk").exit_code == 2
  })
}

test "a call that can't be walked refuses the run, whichever parcels are chosen" with scenarios {
  road = "\nboundary Road\nbegin at oak\nthence curve left tangent radius 50 feet delta 90"
  command = each("walk", "compare", "draw")
  with_tool(() => {
    expect run_command("{command} - -p Lot", input: preamble + lot + road) == refused(
      "line 14: this call can't be walked under reading `customary`: "
        + "there's no line before it to be tangent to"
    )
  })
}

test "a damaged transcription is walked or refused" (position: u16, new_byte: u8?) {
  var input = copy example
  index = Int(position) % input.size
  if new_byte is some(byte) { input[index] = byte } else { input.truncate(index) }
  text = input.utf8() else return
  tasks.isolated(limits: tasks.Limits { cpu: :total(5s) }, () => try_commands(text) catch _ {})
}

test "a tangent curve doesn't continue a neighbor's gap" with scenarios {
  input = """
    {customary}
    closure 1 in 10,000
    landmark oak natural at north 0 east 0
    landmark pin artificial at north -100 east 300
    {miller("south 199.96 feet", "west 300 feet to beginning")}
    parcel Lot
      begin at corner 4 of Miller
      thence along Miller forward to corner 1 of Miller
      thence curve left tangent, radius 100 feet, delta 90
      thence to pin
      thence north 100.04 feet to beginning
    """
  expected = """
    Lot, under reading customary
    (natural > artificial > adjoiner > bearing > distance > beginning; tolerance 0.010 ft; closure 1 in 10,000)

      Corner    North     East  Line  Reached by
           1     0.04   300.00        the point of beginning
                 0.04     0.00    13  N 90°00'00" W 300.00 ft
           2     0.00     0.00    13  S 0°00'00" E 0.040 ft
           3  -100.00  -100.00    14  curve left, radius 100.00 ft, arc 157.08 ft, chord S 45°00'00" W 141.42 ft
           4  -100.00   300.00    15  N 90°00'00" E 400.00 ft
           5     0.04   300.00    16  N 0°00'00" E 100.04 ft

      Closes: the gap back to the beginning is 0.000 ft.
      Area: 37,866 sq ft (0.8693 acres).

      Overridden: nothing.

    """
  expect_output("walk - --parcel Lot", input, expected)
}

test "a tangent curve doesn't continue a neighbor's connecting line" with scenarios {
  input = """
    {customary}
    landmark pin artificial at north -100 east 300
    landmark post artificial at north -0.03 east 0
    landmark stone artificial at north 0 east 300
    boundary Road
      begin at stone
      thence west 1000 feet
    boundary Fence
      begin at stone
      thence along Road forward 300 feet to post
    parcel Lot
      begin at stone
      thence along Fence forward to post
      thence curve left tangent, radius 100 feet, delta 90
      thence to pin
      thence north 100 feet to beginning
    """
  expected = """
    Lot, under reading customary
    (natural > artificial > adjoiner > bearing > distance > beginning; tolerance 0.010 ft)

      Corner    North     East  Line  Reached by
           1     0.00   300.00        the point of beginning
                 0.00     0.00    13  N 90°00'00" W 300.00 ft
           2    -0.03     0.00    13  S 0°00'00" E 0.030 ft
           3  -100.03  -100.00    14  curve left, radius 100.00 ft, arc 157.08 ft, chord S 45°00'00" W 141.42 ft
           4  -100.00   300.00    15  N 89°59'45" E 400.00 ft
           5     0.00   300.00    16  N 0°00'00" E 100.00 ft

      Closes: the gap back to the beginning is 0.000 ft.
      Area: 37,857 sq ft (0.8691 acres).

      Overridden: nothing.

    """
  expect_output("walk - --parcel Lot", input, expected)
}

test "a call runs straight on past a corner that's a minute over square" with scenarios {
  input = """
    {customary}
    {taped}
    landmark oak natural at north 0 east 0
    landmark post artificial at north 200 east 350
    {miller("S 0-01 E 200 feet", "to beginning")}
    parcel Lot
      begin at corner 2 of Miller
      thence along Miller forward 350 feet to post
      thence north 100 feet
      thence west 350 feet
      thence south 100 feet to beginning
    """
  expected = """
    Lot, under reading customary
    (natural > artificial > adjoiner > bearing > distance > beginning; tolerance 0.010 ft)

      Corner   North    East  Line  Reached by
           1  200.00    0.00        the point of beginning
              200.00  300.00    13  N 90°00'00" E 300.00 ft
           2  200.00  350.00    13  N 90°00'00" E 50.00 ft, a connecting line
           3  300.00  350.00    14  N 0°00'00" E 100.00 ft
           4  300.00    0.00    15  N 90°00'00" W 350.00 ft
           5  200.00    0.00    16  S 0°00'00" E 100.00 ft

      Closes: the gap back to the beginning is 0.000 ft.
      Area: 35,000 sq ft (0.8035 acres).

      Overridden:
        Line 13: along Miller forward 350 feet to post
          neighbor's line: left at the end, by N 90°00'00" E 50.00 ft; yields to the artificial landmark

    Lot, under reading taped
    (distance > natural > artificial > adjoiner > bearing > beginning; tolerance 0.010 ft)

      Corner   North    East  Line  Reached by
           1  200.00    0.00        the point of beginning
              200.00  300.00    13  N 90°00'00" E 300.00 ft
           2  200.00  350.00    13  N 90°00'00" E 50.00 ft, a connecting line
           3  300.00  350.00    14  N 0°00'00" E 100.00 ft
           4  300.00    0.00    15  N 90°00'00" W 350.00 ft
           5  200.00    0.00    16  S 0°00'00" E 100.00 ft

      Closes: the gap back to the beginning is 0.000 ft.
      Area: 35,000 sq ft (0.8035 acres).

      Overridden:
        Line 13: along Miller forward 350 feet to post
          neighbor's line: left at the end, by N 90°00'00" E 50.00 ft; yields to the artificial landmark

    """
  expect_output("walk - --parcel Lot", input, expected)
}

test "a call runs straight on past a wider corner, to a post that may be inches off" {
  text = """
    {customary}
    {taped}
    landmark oak natural at north 0 east 0
    landmark post artificial at north {each(199.7, 200.0, 200.3)} east 350
    {miller("{each("S 10 E 203.09 feet", "south 200 feet")}", "to beginning")}
    parcel Lot
      begin at corner 2 of Miller
      thence along Miller forward 350 feet to post
      thence north 100 feet
      thence west 350 feet
      thence to beginning
    """
  walked = Request { text, parcels: ["Lot"] }.walk().text
  expect walked.count(" 50.00 ft, a connecting") == 2
  expect not walked.contains("distance: called")
}

test "a call between named corners walks a side that's shorter than the tolerance" with scenarios {
  input = """
    {customary}
    tolerance 0.5 feet
    landmark oak natural at north 0 east 0
    parcel Miller
      begin at oak
      thence north 100 feet
      thence east 0.4 feet
      thence north 100 feet
      thence east 300 feet
      thence south 200 feet
      thence west 300.4 feet to beginning
    parcel Lot
      begin at corner 1 of Miller
      thence along Miller forward to corner 2 of Miller
      thence along Miller forward to corner 3 of Miller
      thence along Miller forward to corner 4 of Miller
      thence west 100.4 feet
      thence south 200 feet
      thence east 100 feet to beginning
    """
  expected = """
    Lot, under reading customary
    (natural > artificial > adjoiner > bearing > distance > beginning; tolerance 0.50 ft)

      Corner   North     East  Line  Reached by
           1    0.00     0.00        the point of beginning
           2  100.00     0.00    14  N 0°00'00" E 100.00 ft
           3  100.00     0.40    15  N 90°00'00" E 0.40 ft
           4  200.00     0.40    16  N 0°00'00" E 100.00 ft
           5  200.00  -100.00    17  N 90°00'00" W 100.40 ft
           6    0.00  -100.00    18  S 0°00'00" E 200.00 ft
           7    0.00     0.00    19  N 90°00'00" E 100.00 ft

      Closes: the gap back to the beginning is 0.000 ft.
      Area: 20,040 sq ft (0.4601 acres).

      Overridden: nothing.

    """
  expect_output("walk - --parcel Lot", input, expected)
}

test "a bearing that just misses a parallel side stops at its near corner" with scenarios {
  input = """
    {customary}
    landmark elm natural at north 1000 east 1000
    landmark pin artificial at north 982.62 east 901.52
    parcel Miller
      begin at elm
      thence N 10 W 200 feet
      thence N 80 E 300 feet
      thence S 10 E 200 feet
      thence S 80 W 300 feet to beginning
    parcel Lot
      begin at pin
      thence N 80 E 100 feet to line of Miller
      thence N 10 W 200 feet
      thence S 80 W 100 feet
      thence to beginning
    """
  expected = """
    Lot, under reading customary
    (natural > artificial > adjoiner > bearing > distance > beginning; tolerance 0.010 ft)

      Corner     North      East  Line  Reached by
           1    982.62    901.52        the point of beginning
           2  1,000.00  1,000.00    12  N 79°59'29" E 100.00 ft
           3  1,196.96    965.27    13  N 10°00'00" W 200.00 ft
           4  1,179.60    866.79    14  S 80°00'00" W 100.00 ft
           5    982.62    901.52    15  S 9°59'58" E 200.02 ft

      Closes, but by a last call that isn't fully measured: the gap back to the beginning is 0.000 ft.
      Area: 20,001 sq ft (0.4592 acres).

      Overridden:
        Line 12: N 80 E 100 feet to line of Miller
          bearing: called N 80°00'00" E, walked N 79°59'29" E (0°00'31" left); yields to the neighbor's boundary

    """
  expect_output("walk - --parcel Lot", input, expected)
}
