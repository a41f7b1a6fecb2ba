// Every command gives each gap over the tolerance, and the exit code says whether all close.
import server/scenarios { run_command }
import /src/deed { Standard }
import /src/main { Request, expect_output, with_tool }
import /src/measures { feet_text }
import /src/testing/samples { customary, lot, paper, preamble, sides, taped, triangle }
import /src/testing/tracts { Tract, excepts, is_within }

test "every command's verdict turns at the tolerance" with scenarios {
  (setting, gap, code) = each(
    ("", 0.009, u8(0)),
    ("", 0.011, u8(1)),
    ("tolerance 2 feet\n", 2.0, u8(0)),
    ("tolerance 2 feet\n", 2.001, u8(1)),
  )
  input = preamble + setting + triangle("Lot", gap)
  with_tool(() => {
    for command in ["walk -", "compare -", "draw -"] {
      outcome = run_command(command, input: input)
      expect outcome.exit_code == code
      expect outcome.stdout.lower_ascii().contains("does not close") == (code == 1)
    }
  })
}

test "the exit code answers for the chosen parcels and their exceptions, and no others"
    with scenarios {
  input = preamble + """
    {triangle("Farm", 0.0)}except Yard
    {triangle("Yard", 0.0)}except Well
    {triangle("Well", 1.0)}{triangle("Field", 0.0)}
    boundary Road
      begin at oak
      thence to pin
    """
  with_tool(() => {
    expect run_command("walk - -p Field -p Road", input: input).exit_code == 0
    for chosen in ["", "-p Farm", "-p Field -p Well", "-p Well -p Field"] {
      outcome = run_command("walk - {chosen}", input: input)
      expect outcome.exit_code == 1 and outcome.stdout.contains("provisional")
    }
  })
}

test "an exception that doesn't close fails the run, even if it isn't shown" with scenarios {
  input = preamble + lot + "\nexcept Well\nparcel Well\nbegin at oak\nthence east 5 feet"
  with_tool(() => {
    outcome = run_command("walk - -r paper -p Lot", input: input)
    expect outcome.exit_code == 1 and outcome.stdout.contains("it DOES NOT CLOSE")
  })
}

test "a run that fails for an exception's gap shows that gap" with scenarios {
  input = preamble + "{triangle("Farm", 0.0)}except Well\n{triangle("Well", 7.0)}"
  command = each("walk", "compare", "draw")
  with_tool(() => {
    outcome = run_command("{command} - -p Farm", input: input)
    expect outcome.exit_code == 1 and outcome.stdout.contains("Well does not close, by 7.00 ft")
  })
}

test "the land that readings share is provisional if either's area is" with scenarios {
  with_tool(() => {
    printed = run_command("compare lot.deed").stdout
    expect printed.cut_text("From customary").1 is some(shares) and shares.contains("provisional")
  })
}

// Both close only by their ratios.
const farm_with_gaps = """
  {customary}
  closure 1 in 300
  landmark oak natural at north 0 east 0
  landmark pin artificial at north 100 east 100
  parcel Farm
    begin at oak
    {sides(600, 600, west: 593)} to beginning
    except Church
  parcel Church
    begin at pin
    {sides(100, 100, west: 98.8)}
  """

test "a walk gives the gap of an exception that closes by its ratio" with scenarios {
  expected = """
    Farm, under reading customary
    (natural > artificial > adjoiner > bearing > distance > beginning; tolerance 0.010 ft; closure 1 in 300)

      Corner   North    East  Line  Reached by
           1    0.00    0.00        the point of beginning
           2  600.00    0.00     7  N 0°00'00" E 600.00 ft
           3  600.00  600.00     8  N 90°00'00" E 600.00 ft
           4    0.00  600.00     9  S 0°00'00" E 600.00 ft
           5    0.00    7.00    10  N 90°00'00" W 593.00 ft

      Closes: the gap back to the beginning is N 90°00'00" W 7.00 ft (1 in 342).
      Area: 350,000 sq ft (8.0349 acres).
        Within the outline: 360,000 sq ft (8.2645 acres)
        Less Church: 10,000 sq ft (0.2296 acres)
      The exception Church closes by its ratio, with a gap of 1.20 ft.

      Overridden:
        Line 10: west 593 feet to beginning
          landmark: not reached, and lies N 90°00'00" W 7.00 ft away; yields to the bearing and the distance

    """
  expect_output("walk - --parcel Farm", farm_with_gaps, expected)
}

test "a drawing marks and gives each gap that the standard allows, in gray" with scenarios {
  expected = """
    <svg xmlns='http://www.w3.org/2000/svg' viewBox='0 0 900 988' font-family='sans-serif' font-size='13'>
    <rect width='900' height='988' fill='white'/>
    <path d='M60 840 L60 60 L840 60 L840 840 L69.1 840' fill='none' stroke='#1f5fa8' stroke-width='1.5'/>
    <path d='M69.1 840 L60 840' stroke='gray' stroke-width='2' stroke-dasharray='3 2'/>
    <circle cx='69.1' cy='840' r='5' fill='none' stroke='gray'/>
    <path d='M190 710 L190 580 L320 580 L320 710 L191.56 710' fill='none' stroke='#1f5fa8' stroke-width='1.5'/>
    <path d='M191.56 710 L190 710' stroke='gray' stroke-width='2' stroke-dasharray='3 2'/>
    <circle cx='191.56' cy='710' r='5' fill='none' stroke='gray'/>
    <text x='451.13' y='448.86' text-anchor='middle' fill='black'>Farm</text>
    <text x='255.19' y='644.8' text-anchor='middle' fill='black'>Church</text>
    <text x='255.19' y='659.8' text-anchor='middle' fill='gray'>excepted</text>
    <circle cx='60' cy='840' r='3'/>
    <text x='60' y='831' text-anchor='middle' fill='black'>oak</text>
    <circle cx='190' cy='710' r='3'/>
    <text x='190' y='701' text-anchor='middle' fill='black'>pin</text>
    <text x='60' y='900' text-anchor='start' fill='#1f5fa8'>Reading customary</text>
    <text x='60' y='922' text-anchor='start' fill='gray'>Farm closes by its ratio, with a gap of 7.00 ft</text>
    <text x='60' y='944' text-anchor='start' fill='gray'>Church closes by its ratio, with a gap of 1.20 ft</text>
    <text x='60' y='966' text-anchor='start' fill='gray'>North is up. The page is 692.31 ft wide.</text>
    </svg>

    """
  expect_output("draw - --parcel Farm", farm_with_gaps, expected)
}

test "a comparison gives the allowed gaps of exceptions at any depth" with scenarios {
  // Here the church's last call runs to the pin.
  input = """
    {farm_with_gaps} to pin
      except Plot
    parcel Plot
      commence at pin
      thence northeast 30 feet
      begin
      {sides(20, 20, west: 19.87)}
    {taped}
    """
  expected = """
    Farm

      Reading                            Area      Gap  Overrides
      customary  350,400 sq ft (8.0441 acres)  7.00 ft          2
      taped      350,400 sq ft (8.0441 acres)  7.00 ft          2
      Under customary, the exception Plot closes by its ratio, with a gap of 0.13 ft.
      Under customary, the exception Church closes, but with its last call overridden.
      Under taped, the exception Plot closes by its ratio, with a gap of 0.13 ft.
      Under taped, the exception Church closes by its ratio, with a gap of 1.20 ft, but with its last call overridden.

      From customary to taped:
        Land under both:       350,400 sq ft (8.0441 acres)
        Only under customary:        0 sq ft (0.0000 acres)
        Only under taped:            0 sq ft (0.0000 acres)
        No corner moves.

    """
  expect_output("compare - --parcel Farm", input, expected)
}

// A triangle's ratio is about 1 in 100 when its gap is 2.65 feet.
type Gap = Int where 0 <= it <= 400

// Only the least is within the tolerance, and none is on the edge between two ways to print it.
fn feet_of(gap: Gap) -> F64 { (F64(gap) + 0.2) / 100.0 }

test "every command gives each gap over the tolerance in a parcel's land, whatever the standard" (
  tracts: [Tract; 5],
  gaps: [Gap; 5],
  standard: Standard?,
) {
  set_time_limit(120s)
  var text: Text = preamble + (standard.map(least => "closure 1 in {least}\n") else "")
  for owner, gap in gaps {
    text += triangle("T{owner}", feet_of(gap))
    for hole in 0..tracts.size {
      if excepts(tracts, owner, hole) { text += "except T{hole}\n" }
    }
  }

  for owner in 0..tracts.size {
    request = Request { text, parcels: ["T{owner}"] }
    (walked, compared) = (request.walk().text, request.compare().text)
    drawn = request.draw().text
    var marks = 0
    for part, gap in gaps {
      size = " " + feet_text(feet_of(gap))
      is_given = gap > 0 and (part == owner or is_within(tracts, owner, part))
      marks += Int(is_given)

      // Each of the two readings gives it.
      outputs: List<Text> = if part == owner { [drawn] } else { [walked, compared, drawn] }
      for output in outputs {
        lines = output.lines().filter(line => line.contains("T{part} ") and line.contains(size))
        expect lines.size == 2 * Int(is_given)
      }
    }

    size = " " + feet_text(feet_of(gaps[owner]))
    expect walked.lines().count(line => line.contains("gap back to") and line.contains(size)) == 2
    expect compared.lines()[3..5].all(row => row.contains(size))
    expect drawn.count("stroke-dasharray") == 2 * marks
  }
}

test "an exception's gap comes before the warnings of a crossing and of a neighbor" with scenarios {
  input = """
    {customary}
    landmark oak natural at north 0 east 0
    landmark pin artificial at north 10 east 2
    parcel Miller
      begin at oak
      thence north 60 feet
      thence west 100 feet
      thence south 60 feet
      thence east 95 feet
    parcel Lot
      begin at oak
      thence along Miller forward 60 feet
      thence east 20 feet
      thence south 90 feet
      thence east 20 feet
      thence north 30 feet
      thence west 40 feet to beginning
      except Well
    parcel Well
      begin at pin
      {sides(10, 10, west: 9)}
    """
  expected = """
    Lot, under reading customary
    (natural > artificial > adjoiner > bearing > distance > beginning; tolerance 0.010 ft)

      Corner   North   East  Line  Reached by
           1    0.00   0.00        the point of beginning
           2   60.00   0.00    12  N 0°00'00" E 60.00 ft
           3   60.00  20.00    13  N 90°00'00" E 20.00 ft
           4  -30.00  20.00    14  S 0°00'00" E 90.00 ft
           5  -30.00  40.00    15  N 90°00'00" E 20.00 ft
           6    0.00  40.00    16  N 0°00'00" E 30.00 ft
           7    0.00   0.00    17  N 90°00'00" W 40.00 ft

      Closes: the gap back to the beginning is 0.000 ft.
      Area: 1,700 sq ft (0.0390 acres), provisional, with a straight line across the gap.
        Within the outline: 1,800 sq ft (0.0413 acres)
        Less Well: 100 sq ft (0.0023 acres); it DOES NOT CLOSE
      The exception Well does not close, by 1.00 ft.
      WARNING: the outline crosses itself, around 600 sq ft (0.0138 acres).
      WARNING: this uses the line of Miller, which doesn't close.

      Overridden: nothing.

    """
  expect_output("walk - --parcel Lot", input, expected, exit_code: 1)
}

test "a drawing has a color for each reading, and red for a gap that doesn't close" with scenarios {
  input = """
    {customary}
    {paper}
    landmark oak natural at north 0 east 0
    landmark pin artificial at north 580 east 0
    parcel Lot
      begin at oak
      thence north 540 feet to pin
      thence east 480 feet
      thence curve right, radius 300 feet, delta 60, chord east
      thence south 540 feet
      thence west 780 feet to beginning
    """
  expected = """
    <svg xmlns='http://www.w3.org/2000/svg' viewBox='0 0 900 829' font-family='sans-serif' font-size='13'>
    <rect width='900' height='829' fill='white'/>
    <path d='M60 680.19 L60 140.19 L540 140.19 A300 300 0 0 1 690 100 A300 300 0 0 1 840 140.19 L840 680.19 L60 680.19' fill='none' stroke='#c77700' stroke-width='1.5'/>
    <path d='M60 680.19 L60 100.19 L540 100.19 A300 300 0 0 1 690 60 A300 300 0 0 1 840 100.19 L840 640.19 L60 640.19' fill='none' stroke='#1f5fa8' stroke-width='1.5'/>
    <path d='M60 640.19 L60 680.19' stroke='#d01818' stroke-width='2' stroke-dasharray='3 2'/>
    <circle cx='60' cy='640.19' r='5' fill='none' stroke='#d01818'/>
    <text x='445.47' y='368.39' text-anchor='middle' fill='black'>Lot</text>
    <circle cx='60' cy='680.19' r='3'/>
    <text x='60' y='671.19' text-anchor='middle' fill='black'>oak</text>
    <circle cx='60' cy='100.19' r='3'/>
    <text x='60' y='91.19' text-anchor='middle' fill='black'>pin</text>
    <text x='60' y='741' text-anchor='start' fill='#1f5fa8'>Reading customary</text>
    <text x='60' y='763' text-anchor='start' fill='#d01818'>Lot does not close, by 40.00 ft</text>
    <text x='60' y='785' text-anchor='start' fill='#c77700'>Reading paper</text>
    <text x='60' y='807' text-anchor='start' fill='gray'>North is up. The page is 900.00 ft wide.</text>
    </svg>

    """
  expect_output("draw -", input, expected, exit_code: 1)
}
