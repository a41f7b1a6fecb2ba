// These tests run the real main on a simulated machine.
import tasks
import server/scenarios { CommandResult, run_command }
import ./testing/samples { example, lot, preamble }

// The machine has one file, lot.deed.
pub fn with_tool(scene: fn()) {
  scenarios.run(main, autostart: false, files: [("lot.deed", preamble + lot)], scene)
}

pub fn refused(message: Str) -> CommandResult {
  CommandResult { exit_code: 2, stderr: "deed: {message}\n" }
}

pub fn expect_output(command: Str, input: Str, stdout: Str, exit_code: Int = 0) {
  with_tool(() => {
    expect run_command(command, input: input) == CommandResult { exit_code, stdout }
  })
}

// Runs a command with no machine, which is quick enough for generated tests. No names means all.
pub data Request { text: Text, readings: List<Text> = [], parcels: List<Text> = [] }

fn Request.choice(self) -> Choice { Choice { readings: @readings, parcels: @parcels } }

pub fn Request.walk(self) -> Output { run(@text, @choice(), reports) }

pub fn Request.compare(self) -> Output { run(@text, @choice(), comparisons) }

pub fn Request.draw(self) -> Output { run(@text, @choice(), plat) }

// Runs each command on a transcription, and checks that no arithmetic went astray.
pub fn try_commands(text: Str) {
  request = Request { text }
  for output in [request.walk(), request.compare(), request.draw()] {
    expect not output.text.contains("NaN") and not output.text.contains("Infinity")
  }
}

test "a walk shows the outline, the gap, the area and each override" with scenarios {
  expected = """
    Lot, under reading customary
    (natural > artificial > adjoiner > bearing > distance > beginning; tolerance 0.010 ft)

      Corner   North    East  Line  Reached by
           1    0.00    0.00        the point of beginning
           2  110.00    0.00     7  N 0°00'00" E 110.00 ft
           3  110.00  100.00     8  N 90°00'00" E 100.00 ft
           4   10.00  100.00     9  S 0°00'00" E 100.00 ft
           5   10.00    0.00    10  N 90°00'00" W 100.00 ft

      DOES NOT CLOSE: the gap back to the beginning is S 0°00'00" E 10.00 ft (1 in 41).
      Area: 10,000 sq ft (0.2296 acres), provisional, with a straight line across the gap.
      The deed states 10,000 sq ft (0.2296 acres). The walk agrees.

      Overridden:
        Line 7: north 100 feet to pin
          distance: called 100.00 ft, walked 110.00 ft (10.00 ft longer); yields to the artificial landmark
        Line 10: west 100 feet to beginning
          landmark: not reached, and lies S 0°00'00" E 10.00 ft away; yields to the bearing and the distance

    """
  with_tool(() => {
    expect run_command("walk lot.deed -r customary")
      == CommandResult { exit_code: 1, stdout: expected }
    expect run_command("walk lot.deed -r paper").exit_code == 0
    expect run_command("walk lot.deed").stdout
      == expected + "\n" + run_command("walk lot.deed -r paper").stdout
  })
}

test "what can't be read or found is refused" with scenarios {
  with_tool(() => {
    expect run_command("walk x") == refused(`"x": no such file or folder`)
    expect run_command("walk -", input: "\nunit")
      == refused("line 2: expected a word for the unit, but the line ends")
    expect run_command("walk lot.deed -p Farm")
      == refused("no parcel is named `Farm`. The file has: Lot")
    expect run_command("walk").exit_code == 2
  })
}

test "a call that can't be walked refuses the run, whichever parcels are chosen" with scenarios {
  road = "\nboundary Road\nbegin at oak\nthence curve left tangent radius 50 feet delta 90"
  command = each("walk", "compare", "draw")
  with_tool(() => {
    expect run_command("{command} - -p Lot", input: preamble + lot + road) == refused(
      "line 14: this call can't be walked under reading `customary`: "
        + "there's no line before it to be tangent to"
    )
  })
}

test "a damaged transcription is walked or refused" (position: u16, new_byte: u8?) {
  var input = copy example
  index = Int(position) % input.size
  if new_byte is some(byte) { input[index] = byte } else { input.truncate(index) }
  text = input.utf8() else return
  tasks.isolated(limits: tasks.Limits { cpu: :total(5s) }, () => try_commands(text) catch _ {})
}
