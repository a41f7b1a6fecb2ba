// What the commands say of an outline whose last call was overridden or isn't fully measured.
import server/scenarios { run_command }
import /src/geometry { at }
import /src/main { Request, expect_output, with_tool }
import /src/testing/samples { customary, forced, lot, paper, preamble, sides, triangle }

test "a comparison and a drawing say that an outline was pulled shut" with scenarios {
  input = preamble + "{forced}\n" + lot.replace("west 100", "west 60")
  with_tool(() => {
    for command in ["compare - -r forced -r paper", "draw - -r forced"] {
      expect run_command(command, input: input).stdout.contains("last call overridden")
    }
  })
}

// The ways that a triangle's last side can end, under a reading that ranks the beginning first.
table Ending | call: Str                     | words: Str {
  closed     | "south 110 feet"              | ""
  short      | "south 103 feet"              | "7.00 ft"
  pulled     | "south 105 feet to beginning" | "last call overridden"
  unmeasured | "to beginning"                | "fully measured"
}

test "every command says how each outline in a parcel's land fell short" {
  names: List<Text> = ["Farm", "Yard", "Well"]
  endings = [each(Ending.all), each(Ending.all), each(Ending.all)]
  var text = preamble + "{forced}\n{forced.replace("forced", "again")}\n"
  for i, name in names {
    text += "parcel {name}\nbegin at oak\nthence east {40 - 10 * i} feet\nthence to pin\n"
    text += "thence {endings[i].call}\n"
    if names.get(i + 1) is some(inner) { text += "except {inner}\n" }
  }

  request = Request { text, readings: ["forced", "again"], parcels: ["Farm"] }
  (walked, compared) = (request.walk(), request.compare())
  for output in [walked, compared, request.draw()] {
    expect output.all_close != endings.has(:short)
    for ending in Ending.all[1..] {
      expect output.text.contains(ending.words) == endings.has(ending)
    }

    for i in 1..3 {
      if endings[i] == :closed { continue }
      expect output.text.lines()
        .any(line => { line.contains(names[i]) and line.contains(endings[i].words) })
    }
  }

  for areas in [
    walked.text[..],
    compared.text.cut_text("From").0,
    try compared.text.cut_text("From").1,
  ] {
    expect areas.contains("provisional") == endings.has(:short)
  }
}

test "a last call that only misses the beginning is listed, with no remark" with scenarios {
  input = """
    {customary}
    closure 1 in 10,000
    landmark oak natural at north 0 east 0
    parcel Lot
      begin at oak
      {sides(200, 300, west: 299.96)} to beginning
    """
  expected = """
    Lot, under reading customary
    (natural > artificial > adjoiner > bearing > distance > beginning; tolerance 0.010 ft; closure 1 in 10,000)

      Corner   North    East  Line  Reached by
           1    0.00    0.00        the point of beginning
           2  200.00    0.00     6  N 0°00'00" E 200.00 ft
           3  200.00  300.00     7  N 90°00'00" E 300.00 ft
           4    0.00  300.00     8  S 0°00'00" E 200.00 ft
           5    0.00    0.04     9  N 90°00'00" W 299.96 ft

      Closes: the gap back to the beginning is N 90°00'00" W 0.040 ft (1 in 24,999).
      Area: 60,000 sq ft (1.3774 acres).

      Overridden:
        Line 9: west 299.96 feet to beginning
          landmark: not reached, and lies N 90°00'00" W 0.040 ft away; yields to the bearing and the distance

    """
  expect_output("walk -", input, expected)
}

test "a comparison counts a miss of the beginning, with no remark" with scenarios {
  input = """
    {customary}
    {paper}
    closure 1 in 10,000
    landmark oak natural at north 0 east 0
    landmark pin artificial at north 200 east 0
    parcel Lot
      begin at oak
      thence north 200.03 feet to pin
      thence east 300 feet
      thence south 200 feet
      thence west 299.96 feet to beginning
    """
  expected = """
    Lot

      Reading                           Area       Gap  Overrides
      customary  60,000 sq ft (1.3774 acres)  0.040 ft          2
      paper      60,000 sq ft (1.3774 acres)  0.050 ft          2

      From customary to paper:
        Land under both:       59,991 sq ft (1.3772 acres)
        Only under customary:       9 sq ft (0.0002 acres)
        Only under paper:           9 sq ft (0.0002 acres)
        Corner 2 moves N 0°00'00" E 0.030 ft
        Corner 3 moves N 0°00'00" E 0.030 ft
        Corner 4 moves N 0°00'00" E 0.030 ft
        Corner 5 moves N 0°00'00" E 0.030 ft

    """
  expect_output("compare -", input, expected)
}

// Last calls that end just beside the oak, which is the beginning, and what each earns on paper.
table NearEnding | call: Str                                    | remark: Str {
  missed         | "south 109.9 feet to beginning"              | ""
  curved         | "curve left radius 109.9 feet delta 60 chord south to beginning" | ""
  borrowed       | "along Road forward 109.9 feet to beginning" | ""
  named          | "south 109.9 feet to oak"                    | "with its last call overridden"
  miscalled      | "curve left radius 109.9 feet delta 60 chord south 99 feet to beginning" | "with its last call overridden"
  unmeasured     | "S 0-03 E to beginning"                      | "by a last call that isn't fully measured"
}

test "every command excuses a last call's miss of the beginning, and nothing else" {
  ending = each(NearEnding.all)
  text = preamble + """
    closure 1 in 1,000
    reading again: distance > bearing > natural > artificial > adjoiner
    boundary Road
      begin at pin
      thence to oak
    {triangle("Farm", 0.0)}except Well
    {triangle("Well", 0.0).replace("south 110 feet", ending.call)}
    """
  request = Request { text, readings: ["paper", "again"], parcels: [each("Farm", "Well")] }
  walked = request.walk()
  expect walked.text.count("landmark: not reached") == 2
  for output in [walked, request.compare(), request.draw()] {
    expect output.all_close
    printed = output.text.replace("&#39;", "'")
    expect printed.count(", but {ending.remark}") == if ending.remark == "" { 0 } else { 2 }
  }
}

test "only a reading that ranks the beginning first pulls an outline shut" with scenarios {
  input = """
    {customary}
    {forced}
    landmark oak natural at north 0 east 0
    parcel Lot
      begin at oak
      thence north 130 feet
      thence east 40 feet
      thence south 100 feet
      thence west 40 feet to beginning
    """
  expected = """
    Lot, under reading customary
    (natural > artificial > adjoiner > bearing > distance > beginning; tolerance 0.010 ft)

      Corner   North   East  Line  Reached by
           1    0.00   0.00        the point of beginning
           2  130.00   0.00     6  N 0°00'00" E 130.00 ft
           3  130.00  40.00     7  N 90°00'00" E 40.00 ft
           4   30.00  40.00     8  S 0°00'00" E 100.00 ft
           5   30.00   0.00     9  N 90°00'00" W 40.00 ft

      DOES NOT CLOSE: the gap back to the beginning is S 0°00'00" E 30.00 ft (1 in 10).
      Area: 4,000 sq ft (0.0918 acres), provisional, with a straight line across the gap.

      Overridden:
        Line 9: west 40 feet to beginning
          landmark: not reached, and lies S 0°00'00" E 30.00 ft away; yields to the bearing and the distance

    Lot, under reading forced
    (beginning > natural > artificial > adjoiner > bearing > distance; tolerance 0.010 ft)

      Corner   North   East  Line  Reached by
           1    0.00   0.00        the point of beginning
           2  130.00   0.00     6  N 0°00'00" E 130.00 ft
           3  130.00  40.00     7  N 90°00'00" E 40.00 ft
           4   30.00  40.00     8  S 0°00'00" E 100.00 ft
           5    0.00   0.00     9  S 53°07'48" W 50.00 ft

      Closes, but with its last call overridden: the gap back to the beginning is 0.000 ft.
      Area: 4,600 sq ft (0.1056 acres).

      Overridden:
        Line 9: west 40 feet to beginning
          bearing: called N 90°00'00" W, walked S 53°07'48" W (36°52'12" left); yields to the point of beginning
          distance: called 40.00 ft, walked 50.00 ft (10.00 ft longer); yields to the point of beginning

    """
  expect_output("walk -", input, expected, exit_code: 1)
}
