import ./geometry { at }
import ./land { Plot, plot_text }
import ./parse { parse }
import ./testing/samples { preamble }
import ./walk

// Reports on the last parcel in some lines that follow the preamble, under the customary reading.
pub fn report_of(text: Str) -> Text {
  deed = parse(preamble + text)
  report(deed, walk.survey(deed, deed.readings[0]), deed.parcels.size - 1)
}

// Moves some expected lines in by one level.
fn shifted(text: Str) -> Text {
  text.lines().map(line => if line.is_empty() { "\n" } else { "  {line}\n" }).join("")
}

const two_sides = "parcel A\nbegin at oak\nthence north 30 feet\nthence east 40 feet\n"

test "an outline that's pulled shut says so" {
  expect report_of(two_sides + "thence S 53-07-48 W 50 feet").contains("Closes: ")
  expect report_of(two_sides + "thence S 53-07-48 W 45 feet to oak").contains("call overridden")
  expect report_of(two_sides + "thence to beginning").contains("isn't fully measured")
}

test "a gap within the tolerance is still shown" {
  expect report_of(two_sides + "thence south 30 feet\nthence west 39.996 feet")
    .contains("Closes: the gap back to the beginning is N 90°00'00\" W 0.004 ft.")
}

test "both halves of a bow tie count, with a warning" {
  text = report_of(two_sides + "thence north 30 feet\nthence west 10 feet\nthence to oak")
  expect text.contains("Area: 750 sq ft")  // A triangle of 225 and a trapezoid of 525.
  expect text.contains("WARNING: the outline crosses itself, around 225 sq ft")
}

test "a running track of tangent curves" {
  text = report_of("""
    parcel Track
      begin at oak
      thence north 200 feet
      thence curve right tangent, radius 50 feet, delta 180°, arc 157.08 feet
      thence south 200 feet
      thence curve right, radius 50 feet, delta 180, chord west 99 feet, to beginning
    """)
  expect text.contains("Area: 27,854 sq ft")
  expect text.contains(
    "curve right, radius 50.00 ft, arc 157.08 ft, chord N 90°00'00\" W 100.00 ft"
  )
  expect text.contains(
    "chord: called 99.00 ft, walked 100.00 ft (1.00 ft longer); yields to the call's other figures"
  )
}

test "an open boundary has no gap or area, but an unclosed neighbor gets a warning" {
  road = "boundary Road\nbegin at oak\nthence to pin\n"
  expect not report_of(road).contains("gap") and not report_of(road).contains("Area")
  next = "parcel B\nbegin at pin\nthence to line of "
  expect not report_of(road + next + "Road").contains("WARNING")
  expect report_of(two_sides + next + "A").contains("the line of A, which doesn't close")
}

test "a connecting line is marked in the outline and among the overrides" {
  text = report_of(two_sides + "parcel B\nbegin at pin\nthence along A forward 25 feet")
  expect text.contains("        30.00   0.00    11  S 0°00'00\" E 80.00 ft, a connecting line\n")
  expect text.contains("start: off the neighbor's line, so S 0°00'00\" E 80.00 ft was added")
}

test "exceptions are itemized, and a stated area is gross before them and net after them" {
  holes = plot_text("A", Plot { south: 0, west: 0, height: 2, width: 2 })
    + plot_text("B", Plot { south: 1, west: 1, height: 6, width: 1 })
  farm = holes + plot_text("Farm", Plot { south: 0, west: 0, height: 5, width: 5 })
  expect report_of(farm + "containing 25 square feet\nexcept A\nexcept B").contains(shifted("""
    Area: 18 sq ft (0.0004 acres).
      Within the outline: 25 sq ft (0.0006 acres)
      Less A: 4 sq ft (0.0001 acres)
      Less B: 4 sq ft (0.0001 acres); its other 2 sq ft (0.0000 acres) lie outside
      Plus their overlap, so it's taken once: 1 sq ft (0.0000 acres)
    The deed states 25 sq ft (0.0006 acres) before exceptions. The walk agrees.
    """))
  expect report_of(farm + "except A\ncontaining 25 square feet").contains("gives 4 sq ft")
}

fn degrees(angle: F64) -> F64 { angle.to_radians() }

const slant = Edge { from: at(1.0, 1.0), to: at(4.0, 5.0) }

test discrepancy_text {
  :distance(400.0, 397.5)                 => "distance: called 400.00 ft, walked 397.50 ft (2.50 ft shorter)"
  :figure(:radius, 50.0, 50.011)          => "radius: called 50.00 ft, walked 50.01 ft (0.011 ft longer)"
  :bearing(degrees(1.0), degrees(358.0))  => `bearing: called N 1°00'00" E, walked N 2°00'00" W (3°00'00" left)`
  :tangent(degrees(90.0), degrees(90.5))  => `tangent: called N 90°00'00" E, walked S 89°30'00" E (0°30'00" right)`
  :delta(degrees(90.0), degrees(80.0))    => `delta: called 90°00'00", walked 80°00'00" (10°00'00" less)`
  :delta(degrees(90.0), degrees(90.0001)) => `delta: called 90°00'00", walked 90°00'00" (under a second more)`
  :landmark(slant.to, slant.from)         => `landmark: not reached, and lies N 53°07'48" E 5.00 ft away`
  :line_joined(slant)                     => `start: off the neighbor's line, so N 53°07'48" E 5.00 ft was added`
  :line_left(slant)                       => `neighbor's line: left at the end, by N 53°07'48" E 5.00 ft`
  :line_ignored(slant.to, slant.from)     => `neighbor's line: not followed, and would have ended N 53°07'48" E 5.00 ft away`
}

test "a bearing that's barely missed on a long line isn't said to be off by nothing" {
  far = "landmark far natural at north 5280 east 0.012\n"
  text = report_of(far + "parcel A\nbegin at oak\nthence north 1 mile to far")
  expect text.contains(`walked N 0°00'00" E (under a second right)`)
}

test "a tie's overrides are listed under its own line, before those of the calls" {
  ties = "parcel A\ncommence at oak\nthence north 100 feet to pin\nbegin\n"
  tie_lines = """
    Overridden:
      Line 7: north 100 feet to pin
        distance: called 100.00 ft, walked 110.00 ft (10.00 ft longer); yields to the artificial landmark

    """
  call_lines = shifted("""
    Line 9: south 111 feet to oak
      distance: called 111.00 ft, walked 110.00 ft (1.00 ft shorter); yields to the natural landmark
    """)
  text = report_of(ties + "thence to oak")
  expect text.ends_with(shifted(tie_lines))
  expect text.contains("     tie  110.00  0.00     7  N 0°00'00\" E 110.00 ft\n")
  expect report_of(ties + "thence south 111 feet to oak").ends_with(shifted(tie_lines + call_lines))
}

test "a gap just over the tolerance is flagged wherever the outline is used" {
  ajar = two_sides + "thence south 30 feet\nthence west 39.989 feet\n"
  text = report_of(ajar + "parcel B\nbegin at oak\nthence along A forward 10 feet\nexcept A")
  expect text.contains("WARNING: this uses the line of A, which doesn't close.")
  expect text.contains("; it DOES NOT CLOSE")
}

test "a call with no length still has its corner" {
  expect report_of("boundary A\nbegin at oak\nthence to oak").ends_with(shifted("""
         2   0.00  0.00     7  0.000 ft

    Overridden: nothing.
    """))
  expect report_of("parcel A\nbegin at oak\nthence to oak").contains("the beginning is 0.000 ft.")
}

test "a gap of just the tolerance closes, however long the sides are" {
  feet = each(100, 200)
  there_and_back = "thence east {feet} feet\nthence west {feet - 1}.99 feet"
  expect report_of("parcel A\nbegin at oak\n" + there_and_back).contains("Closes: ")
}

test "a half circle's chord fits it, whatever units they're in" {
  text = "boundary A\nbegin at oak\nthence curve right radius 3.3 feet chord east 2.2 yards"
  expect report_of(text).contains("radius 3.30 ft, arc 10.37 ft")
}

test "an overridden chord bearing is shown as turned, and a tangent is on the grid" {
  text = report_of("""
    boundary A
      basis 10 east
      begin at oak
      thence east 10 feet
      thence west 10 feet
      thence curve right tangent radius 55 feet delta 180 chord N 5 W to pin
    """)
  expect text.contains(
    `bearing: called N 5°00'00" W, turned N 5°00'00" E, walked N 0°00'00" E (5°00'00" left)`
  )
  expect text.contains(`tangent: called N 80°00'00" W, walked N 90°00'00" W (10°00'00" left)`)
}

test "a basis of nothing is still a turn" {
  text = report_of("boundary A\nbasis 0 west\nbegin at oak\nthence N 1 E 110 feet to pin")
  expect text.contains(`Bearings of A are turned 0°00'00" right, as stated.`)
  expect text.contains(`called N 1°00'00" E, turned N 1°00'00" E, walked N 0°00'00" E`)
}

test "every heading gives the standard after the tolerance" {
  text = "{each("parcel", "boundary")} A\nbegin at oak\nthence to pin\nclosure 1 in 1000000"
  expect report_of(text).lines()[1].ends_with("; tolerance 0.010 ft; closure 1 in 1,000,000)")
}

test "an outline that closes by its ratio is still warned of if it crosses itself" {
  bow_tie = two_sides + "thence north 30 feet\nthence west 10 feet\nthence S 26-33-54 W 67 feet"
  text = report_of("closure 1 in 1,000\n" + bow_tie)
  expect text.contains("Closes: ") and text.contains("WARNING: the outline crosses itself")
}
