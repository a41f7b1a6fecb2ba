// How a description's own north turns it, and what the commands say of that.
import server/scenarios { run_command }
import /src/draw { legend_of }
import /src/geometry { Spot }
import /src/main { Request, expect_output, refused, try_commands, with_tool }
import /src/parse { parse }
import /src/precedence { Evidence }
import /src/testing/any_deed { Calls, any_deed, is_walkable }
import /src/testing/samples { customary, farm_and_church, literal, paper, preamble, sides }
import /src/testing/tracts { Tract, is_within, tracts_text }
import /src/walk

test "a walk gives a stated turn, and an overridden bearing before and after it" with scenarios {
  input = """
    {customary}
    landmark oak natural at north 0 east 0
    landmark pin artificial at north 490 east 30
    parcel Farm
      basis 3-15 east
      commence at oak
      thence north 100 feet
      begin
      thence north 400 feet to pin
      thence east 200 feet
      thence curve right tangent, radius 100 feet, delta 90
      thence south 300 feet
      thence west 300 feet to beginning
    """
  expected = """
    Farm, under reading customary
    (natural > artificial > adjoiner > bearing > distance > beginning; tolerance 0.010 ft)
    Bearings of Farm are turned 3°15'00" right, as stated.

      Corner   North    East  Line  Reached by
         tie   99.84    5.67     7  N 3°15'00" E 100.00 ft
           1   99.84    5.67        the point of beginning
           2  490.00   30.00     9  N 3°34'06" E 390.92 ft
           3  478.66  229.68    10  S 86°45'00" E 200.00 ft
           4  373.15  323.85    11  curve right, radius 100.00 ft, arc 157.08 ft, chord S 41°45'00" E 141.42 ft
           5   73.64  306.84    12  S 3°15'00" W 300.00 ft
           6   90.64    7.32    13  N 86°45'00" W 300.00 ft

      DOES NOT CLOSE: the gap back to the beginning is N 10°11'39" W 9.34 ft (1 in 144).
      Area: 118,288 sq ft (2.7155 acres), provisional, with a straight line across the gap.

      Overridden:
        Line 9: north 400 feet to pin
          bearing: called N 0°00'00" E, turned N 3°15'00" E, walked N 3°34'06" E (0°19'06" right); yields to the artificial landmark
          distance: called 400.00 ft, walked 390.92 ft (9.08 ft shorter); yields to the artificial landmark
        Line 13: west 300 feet to beginning
          landmark: not reached, and lies N 10°11'39" W 9.34 ft away; yields to the bearing and the distance

    """
  expect_output("walk -", input, expected, exit_code: 1)
}

test "an exception is turned only by its own basis, which may be its parcel's" with scenarios {
  input = """
    {customary}
    landmark oak natural at north 0 east 0
    landmark post artificial at north 100 east 100
    parcel Farm
      basis 2 east
      begin at oak
      {sides(400, 500)} to beginning
      except Graves
      except Church
    parcel Church
      basis of Farm
      commence at oak
      thence N 45 E 141.42 feet to post
      begin
      {sides(100, 100)} to beginning
    parcel Graves
      begin at corner 2 of Farm
      thence east 100 feet
      thence south 50 feet
      thence west 100 feet
      thence north 50 feet to beginning
    """
  expected = """
    Farm, under reading customary
    (natural > artificial > adjoiner > bearing > distance > beginning; tolerance 0.010 ft)
    Bearings of Farm are turned 2°00'00" right, as stated.
    Bearings of Church are turned 2°00'00" right, as in Farm.
    Bearings of Graves are as written.

      Corner   North    East  Line  Reached by
           1    0.00    0.00        the point of beginning
           2  399.76   13.96     7  N 2°00'00" E 400.00 ft
           3  382.31  513.66     8  S 88°00'00" E 500.00 ft
           4  -17.45  499.70     9  S 2°00'00" W 400.00 ft
           5    0.00    0.00    10  N 88°00'00" W 500.00 ft

      Closes: the gap back to the beginning is 0.000 ft.
      Area: 185,175 sq ft (4.2510 acres).
        Within the outline: 200,000 sq ft (4.5914 acres)
        Less Graves: 4,825 sq ft (0.1108 acres); its other 175 sq ft (0.0040 acres) lie outside
        Less Church: 10,000 sq ft (0.2296 acres)

      Overridden: nothing.
      Overridden in the exception Church:
        Line 16: N 45 E 141.42 feet to post
          bearing: called N 45°00'00" E, turned N 47°00'00" E, walked N 45°00'00" E (2°00'00" left); yields to the artificial landmark

    """
  expect_output("walk - --parcel Farm", input, expected)
}

test "a comparison opens with each reading's turn, and one may be without basis" with scenarios {
  input = """
    {customary}
    {literal}
    landmark oak natural at north 0 east 0
    parcel Farm
      basis 4 west
      begin at oak
      {sides(400, 300)} to beginning
    """
  expected = """
    Farm

      Under customary, bearings of Farm are turned 4°00'00" left, as stated.
      Under literal, bearings of Farm are as written.

      Reading                            Area       Gap  Overrides
      customary  120,000 sq ft (2.7548 acres)  0.000 ft          0
      literal    120,000 sq ft (2.7548 acres)  0.000 ft          0

      From customary to literal:
        Land under both:       111,552 sq ft (2.5609 acres)
        Only under customary:    8,448 sq ft (0.1939 acres)
        Only under literal:      8,448 sq ft (0.1939 acres)
        Corner 2 moves N 88°00'00" E 27.92 ft
        Corner 3 moves S 55°07'48" E 34.90 ft
        Corner 4 moves S 2°00'00" E 20.94 ft

    """
  expect_output("compare -", input, expected)
}

test "a comparison gives the turns of a parcel's exceptions, reading by reading" {
  text = farm_and_church
    .replace("parcel Church", "parcel Church\nbasis 1 west")
    .replace("adjoiner > bearing\n", "adjoiner > bearing, without basis\n")
  expect Request { text, parcels: ["Farm"] }.compare().text.starts_with("""
    Farm

      Under customary, bearings of Farm are as written.
      Under customary, bearings of Church are turned 1°00'00" left, as stated.
      Under taped, bearings of Farm are as written.
      Under taped, bearings of Church are as written.

      Reading
    """)
}

test "a fit turns a description onto its landmarks" with scenarios {
  input = """
    {customary}
    landmark oak natural at north 0 east 0
    landmark "iron pin" artificial at north 400 east 500
    parcel Farm
      basis from oak to "iron pin"
      begin at oak
      thence N 20 E 300 feet
      thence curve right, radius 200 feet, delta 90, chord N 65 E
      thence S 70 E 200 feet to "iron pin"
      thence S 20 W 500 feet
      thence N 70 W 400 feet to beginning
    """
  expected = """
    Farm, under reading customary
    (natural > artificial > adjoiner > bearing > distance > beginning; tolerance 0.010 ft)
    Bearings of Farm are turned 7°19'11" left, to fit the line from oak to iron pin (640.31 ft on paper, 640.31 ft on the ground).

      Corner   North    East  Line  Reached by
           1    0.00    0.00        the point of beginning
           2  292.68   65.85     7  N 12°40'49" E 300.00 ft
           3  443.90  304.88     8  curve right, radius 200.00 ft, arc 314.16 ft, chord N 57°40'49" E 282.84 ft
           4  400.00  500.00     9  S 77°19'11" E 200.00 ft
           5  -87.80  390.24    10  S 12°40'49" W 500.00 ft
           6    0.00    0.00    11  N 77°19'11" W 400.00 ft

      Closes: the gap back to the beginning is 0.000 ft.
      Area: 191,416 sq ft (4.3943 acres).

      Overridden: nothing.

    """
  expect_output("walk -", input, expected)
}

const road_and_lot = """
  {customary}
  landmark oak natural at north 0 east 0
  landmark stone artificial at north -50 east 302
  landmark pin artificial at north 385 east 322
  boundary Road
    basis 1 west
    begin at stone
    thence N 3 E 200 feet
    thence N 4 E 400 feet
  parcel Lot
    basis from pin to oak
    begin at oak
    thence east 300 feet to line of Road
    thence along Road forward north 400 feet to pin
    thence west 300 feet
    thence south 400 feet to beginning
  """

test "a fit may end at the beginning, and the lot still borrows its road's own points"
    with scenarios {
  expected = """
    Road, under reading customary
    (natural > artificial > adjoiner > bearing > distance > beginning; tolerance 0.010 ft)
    Bearings of Road are turned 1°00'00" left, as stated.

      Corner   North    East  Line  Reached by
           1  -50.00  302.00        the point of beginning
           2  149.88  308.98     8  N 2°00'00" E 200.00 ft
           3  549.33  329.91     9  N 3°00'00" E 400.00 ft

      Overridden: nothing.

    Lot, under reading customary
    (natural > artificial > adjoiner > bearing > distance > beginning; tolerance 0.010 ft)
    Bearings of Lot are turned 3°02'17" right, to fit the line from pin to oak (500.00 ft on paper, 501.91 ft on the ground).

      Corner   North    East  Line  Reached by
           1    0.00    0.00        the point of beginning
           2  -16.09  303.18    13  S 86°57'43" E 303.61 ft
              149.88  308.98    14  N 2°00'00" E 166.07 ft
              385.04  321.30    14  N 3°00'00" E 235.48 ft
           3  385.00  322.00    14  S 87°00'00" E 0.70 ft, a connecting line
           4  400.90   22.42    15  N 86°57'43" W 300.00 ft
           5    1.46    1.22    16  S 3°02'17" W 400.00 ft

      DOES NOT CLOSE: the gap back to the beginning is S 39°54'28" W 1.91 ft (1 in 738).
      Area: 120,472 sq ft (2.7657 acres), provisional, with a straight line across the gap.

      Overridden:
        Line 13: east 300 feet to line of Road
          distance: called 300.00 ft, walked 303.61 ft (3.61 ft longer); yields to the neighbor's boundary
        Line 14: along Road forward north 400 feet to pin
          bearing: called N 0°00'00" E, turned N 3°02'17" E, walked N 2°41'09" E (0°21'08" left); yields to the artificial landmark and the neighbor's boundary
          distance: called 400.00 ft, walked 401.55 ft (1.55 ft longer); yields to the artificial landmark and the neighbor's boundary
          neighbor's line: left at the end, by S 87°00'00" E 0.70 ft; yields to the artificial landmark
        Line 16: south 400 feet to beginning
          landmark: not reached, and lies S 39°54'28" W 1.91 ft away; yields to the bearing and the distance

    """
  expect_output("walk -", road_and_lot, expected, exit_code: 1)
}

test "a fit to a neighbor's corner goes by where each reading put it" with scenarios {
  input = """
    {customary}
    {paper}
    landmark oak natural at north 0 east 0
    landmark pin artificial at north 300 east 40
    landmark post artificial at north 0 east -400
    boundary Miller
      begin at oak
      thence north 300 feet to pin
    boundary Fence
      basis from post to corner 2 of Miller
      begin at post
      thence N 2 E 300 feet
      thence S 88 E 400 feet to corner 2 of Miller
    """
  expected = """
    Fence

      Under customary, bearings of Fence are turned 0°34'59" right, to fit the line from post to corner 2 of Miller (500.00 ft on paper, 532.54 ft on the ground).
      Under paper, bearings of Fence are turned 2°00'00" left, to fit the line from post to corner 2 of Miller (500.00 ft on paper, 500.00 ft on the ground).

      From customary to paper:
        Corner 2 moves N 88°42'31" W 13.52 ft
        Corner 3 moves N 90°00'00" W 40.00 ft

    """
  expect_output("compare - --parcel Fence", input, expected)
}

test "`basis of` takes the turn that the same reading fitted" {
  text = preamble + """
    landmark post artificial at north 0 east -110
    boundary Miller
      begin at oak
      thence north 100 feet to pin
    boundary Fence
      basis from post to corner 2 of Miller
      begin at post
      thence northeast 150 feet to corner 2 of Miller
    boundary Lane
      basis of Fence
      begin at oak
      thence north 10 feet
    """
  compared = Request { text, parcels: ["Lane"] }.compare().text
  expect compared.lines()[2..4] == [
    `  Under customary, bearings of Lane are turned 0°00'00" right, as in Fence.`,
    `  Under paper, bearings of Lane are turned 2°43'35" right, as in Fence.`,
  ]
}

test "a fit that spans a call along a neighbor is refused, even without basis" with scenarios {
  input = road_and_lot
    .replace("from pin to oak", "from oak to pin")
    .replace("> distance", each("> distance", "> distance, without basis"))
  with_tool(() => {
    expect run_command("walk -", input: input)
      == refused("line 11: this fit can't use the call on line 14: it runs along a neighbor")
  })
}

test "a fit with no length on the ground is refused by a chosen reading that uses it"
    with scenarios {
  input = """
    {customary}
    landmark oak natural at north 0 east 0
    landmark pin artificial at north 0.005 east 0
    boundary Fence
      basis from oak to pin
      begin at oak
      thence north 100 feet to pin
    """
  more = input + """

    {literal}
    boundary Lane
      begin at oak
      thence east 100 feet
    """
  refusal = refused(
    "line 5: this fit can't be made under reading `customary`: "
      + "its ends are within the tolerance of each other on the ground"
  )
  with_tool(() => {
    expect run_command("walk -", input: input) == refusal
    expect run_command("walk -", input: input.replace("0.005", "0.01")) == refusal
    expect run_command("walk -", input: input.replace("0.005", "0.011")).exit_code == 0
    for command in ["walk", "compare", "draw"] {
      expect run_command("{command} - -p Lane", input: more) == refusal
    }

    expect run_command("walk - -r literal", input: more).exit_code == 0
  })
}

table AnyBasis | text: Str {
  slight       | "0-00-01 east"
  usual        | "3-15 west"
  about        | "180 west"
  millers      | "of Miller"
  to_tree      | "from post to tree"
  to_corner    | "from post to corner 2 of Miller"
  back         | "from tree to post"
}

test "a basis changes no called length, and turns each overridden bearing by its one angle" (
  first: List<Evidence>,
  tree: Spot,
  post: Spot,
  calls: Calls,
  basis: AnyBasis,
) {
  set_time_limit(120s)
  text = any_deed(first, tree, post, calls)
    .replace("parcel Miller", "parcel Miller\nbasis 2 east")
    .replace("parcel Lot", "parcel Lot\nbasis {basis.text}")
  can_walk = is_walkable(text) catch problem {
    expect basis.text.starts_with("from") and problem.message.contains("this fit")
    return
  }

  if not can_walk { return }
  try_commands(text)
  source = parse(text)
  outline = walk.survey(source, source.readings[2]).outlines[1]
  angle = try outline.turn?.angle
  for i, call in source.parcels[1].calls {
    for override in outline.steps[i].overrides {
      if override.discrepancy is :bearing(turned, _) { expect turned == (try call.bearing) + angle }
      if override.discrepancy is :distance(called, _) { expect call.distance == called }
    }

    if call.route is :straight and call.target is none {
      end = outline.corner(i + 1).moved((try call.bearing) + angle, try call.distance)
      expect outline.corner(i + 2) == end
    }
  }
}

// What each command should say of one tract. Each that has a basis is turned by its own amount.
fn tract_turn(has_basis: [Bool], index: Int) -> Text {
  if not has_basis[index] { return "T{index} are as written." }
  "T{index} are turned {index}°00'00\" right, as stated."
}

fn about_bearings(text: Str) -> List<Text> {
  text.lines().filter(line => line.contains("earings of")).map(line => "{line}")
}

test "every command gives the turn of each chosen description and its exceptions, once" (
  tracts: [Tract; 5],
  has_basis: [Bool; 5],
  is_chosen: [Bool; 5],
) {
  set_time_limit(120s)
  all = List.filled_by(tracts.size, i => i)
  chosen = all.filter(i => is_chosen[i] or not is_chosen.has(true))
  var text = tracts_text(tracts)
  for i in all {
    if has_basis[i] {
      text = text.replace("parcel T{i}", "parcel T{i}\nbasis {i} east")
    }
  }

  var walked = List<Text>(), compared = List<Text>(), drawn = List<Text>()
  for owner in chosen {
    parts = [owner] + all.filter(hole => is_within(tracts, owner, hole))
    if not parts.any(part => has_basis[part]) { continue }
    for reading in ["customary", "paper"] {
      for part in parts {
        walked.push("Bearings of {tract_turn(has_basis, part)}")
        compared.push("  Under {reading}, bearings of {tract_turn(has_basis, part)}")
        drawn.push_unique("Bearings of {tract_turn(has_basis, part)}")
      }
    }
  }

  request = Request { text, parcels: chosen.map(i => "T{i}") }
  expect about_bearings(request.walk().text) == walked
  expect about_bearings(request.compare().text) == compared
  expect about_bearings(legend_of(request.draw().text).join("\n")) == drawn + drawn
}
