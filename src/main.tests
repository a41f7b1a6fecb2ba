// These tests run the real main on a simulated machine.
import tasks
import server/scenarios { CommandResult, run_command }
import ./testing/samples { customary, example, lot, preamble }

// The machine has one file, lot.deed.
pub fn with_tool(scene: fn()) {
  scenarios.run(main, autostart: false, files: [("lot.deed", preamble + lot)], scene)
}

pub fn refused(message: Str) -> CommandResult {
  CommandResult { exit_code: 2, stderr: "deed: {message}\n" }
}

pub fn expect_output(command: Str, input: Str, stdout: Str, exit_code: Int = 0) {
  with_tool(() => {
    expect run_command(command, input: input) == CommandResult { exit_code, stdout }
  })
}

// Runs a command with no machine, which is quick enough for generated tests. No names means all.
pub data Request { text: Text, readings: List<Text> = [], parcels: List<Text> = [] }

fn Request.choice(self) -> Choice { Choice { readings: @readings, parcels: @parcels } }

pub fn Request.walk(self) -> Output { run(@text, @choice(), reports) }

pub fn Request.compare(self) -> Output { run(@text, @choice(), comparisons) }

pub fn Request.draw(self) -> Output { run(@text, @choice(), plat) }

// Runs each command on a transcription, and checks that no arithmetic went astray.
pub fn try_commands(text: Str) {
  request = Request { text }
  for output in [request.walk(), request.compare(), request.draw()] {
    expect not output.text.contains("NaN") and not output.text.contains("Infinity")
  }
}

test "a walk shows the outline, the gap, the area and each override" with scenarios {
  expected = """
    Lot, under reading customary
    (natural > artificial > adjoiner > bearing > distance > beginning; tolerance 0.010 ft)

      Corner   North    East  Line  Reached by
           1    0.00    0.00        the point of beginning
           2  110.00    0.00     7  N 0°00'00" E 110.00 ft
           3  110.00  100.00     8  N 90°00'00" E 100.00 ft
           4   10.00  100.00     9  S 0°00'00" E 100.00 ft
           5   10.00    0.00    10  N 90°00'00" W 100.00 ft

      DOES NOT CLOSE: the gap back to the beginning is S 0°00'00" E 10.00 ft (1 in 41).
      Area: 10,000 sq ft (0.2296 acres), provisional, with a straight line across the gap.
      The deed states 10,000 sq ft (0.2296 acres). The walk agrees.

      Overridden:
        Line 7: north 100 feet to pin
          distance: called 100.00 ft, walked 110.00 ft (10.00 ft longer); yields to the artificial landmark
        Line 10: west 100 feet to beginning
          landmark: not reached, and lies S 0°00'00" E 10.00 ft away; yields to the bearing and the distance

    """
  with_tool(() => {
    expect run_command("walk lot.deed -r customary")
      == CommandResult { exit_code: 1, stdout: expected }
    expect run_command("walk lot.deed -r paper").exit_code == 0
    expect run_command("walk lot.deed").stdout
      == expected + "\n" + run_command("walk lot.deed -r paper").stdout
  })
}

test "what can't be read or found is refused" with scenarios {
  with_tool(() => {
    expect run_command("walk x") == refused(`"x": no such file or folder`)
    expect run_command("walk -", input: "\nunit")
      == refused("line 2: expected a word for the unit, but the line ends")
    expect run_command("walk lot.deed -p Farm")
      == refused("no parcel is named `Farm`. The file has: Lot")
    expect run_command("walk").exit_code == 2
  })
}

test "a call that can't be walked refuses the run, whichever parcels are chosen" with scenarios {
  road = "\nboundary Road\nbegin at oak\nthence curve left tangent radius 50 feet delta 90"
  command = each("walk", "compare", "draw")
  with_tool(() => {
    expect run_command("{command} - -p Lot", input: preamble + lot + road) == refused(
      "line 14: this call can't be walked under reading `customary`: "
        + "there's no line before it to be tangent to"
    )
  })
}

test "a damaged transcription is walked or refused" (position: u16, new_byte: u8?) {
  var input = copy example
  index = Int(position) % input.size
  if new_byte is some(byte) { input[index] = byte } else { input.truncate(index) }
  text = input.utf8() else return
  tasks.isolated(limits: tasks.Limits { cpu: :total(5s) }, () => try_commands(text) catch _ {})
}

test "a deed may mix old units with its own" with scenarios {
  input = """
    {customary}
    unit varas = 33 inches
    landmark oak natural at north 0 east 0
    landmark pin artificial at north 4.25 east 0 chains
    parcel Farm
      begin at oak
      thence north 4 chains 25 links to pin
      thence east 120 varas
      thence south 17 poles
      thence west 100.584 meters to beginning
      containing 2 acres
      except Well
    parcel Well
      begin at oak
      thence north 2 rods
      thence east 11 yards
      thence south 50 links
      thence west 33 feet to beginning
    """
  expected = """
    Farm, under reading customary
    (natural > artificial > adjoiner > bearing > distance > beginning; tolerance 0.010 ft)

      Corner   North    East  Line  Reached by
           1    0.00    0.00        the point of beginning
           2  280.50    0.00     7  N 0°00'00" E 280.50 ft
           3  280.50  330.00     8  N 90°00'00" E 330.00 ft
           4    0.00  330.00     9  S 0°00'00" E 280.50 ft
           5    0.00    0.00    10  N 90°00'00" W 330.00 ft

      Closes: the gap back to the beginning is 0.000 ft.
      Area: 91,476 sq ft (2.1000 acres).
        Within the outline: 92,565 sq ft (2.1250 acres)
        Less Well: 1,089 sq ft (0.0250 acres)
      The deed states 87,120 sq ft (2.0000 acres) before exceptions. The walk gives 5,445 sq ft (0.1250 acres) more.

      Overridden: nothing.

    """
  expect_output("walk - --parcel Farm", input, expected)
}

const readme: [u8] = embed "../README.md"
const readme_deed: [u8] = embed "../examples/lot.deed"

test "the README shows its deed, and what its command prints" with scenarios {
  command = "walk examples/lot.deed --reading customary"
  text = try readme_deed.utf8()
  scenarios.run(main, autostart: false, files: [("examples/lot.deed", text)], () => {
    outcome = run_command(command)
    expect outcome.exit_code == 0
    for shown in ["```\n{text}```", "tmp/deed {command}\n", "```\n{outcome.stdout}```"] {
      expect readme.contains(shown)
    }
  })
}
