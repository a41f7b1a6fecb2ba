// What the commands say was overridden, in a parcel and in its exceptions.
import server/scenarios
import /src/deed { Call, Deed }
import /src/geometry { Spot, at }
import /src/main { Request, expect_output, try_commands }
import /src/parse { parse }
import /src/precedence { Evidence }
import /src/step { Discrepancy }
import /src/testing/any_deed { Calls, Hundredths, any_deed, is_walkable }
import /src/testing/samples { customary, farm_and_church, preamble, sides }
import /src/testing/tracts { Tract, is_within, tract_lines, tracts_text }
import /src/walk { Survey }

test "a parcel's report lists what was overridden in its exception" with scenarios {
  expected = """
    Farm, under reading customary
    (natural > artificial > adjoiner > bearing > distance > beginning; tolerance 0.010 ft)

      Corner   North    East  Line  Reached by
           1    0.00    0.00        the point of beginning
           2  400.00    0.00     7  N 0°00'00" E 400.00 ft
           3  400.00  400.00     8  N 90°00'00" E 400.00 ft
           4    0.00  400.00     9  S 0°00'00" E 400.00 ft
           5    0.00    0.00    10  N 90°00'00" W 400.00 ft

      Closes: the gap back to the beginning is 0.000 ft.
      Area: 147,000 sq ft (3.3747 acres).
        Within the outline: 160,000 sq ft (3.6731 acres)
        Less Church: 13,000 sq ft (0.2984 acres)

      Overridden: nothing.
      Overridden in the exception Church:
        Line 14: north 100 feet to pin
          distance: called 100.00 ft, walked 130.00 ft (30.00 ft longer); yields to the artificial landmark
        Line 16: south 100 feet to line of Farm
          distance: called 100.00 ft, walked 130.00 ft (30.00 ft longer); yields to the neighbor's boundary

    """
  expect_output("walk - --parcel Farm --reading customary", farm_and_church, expected)
}

test "a comparison counts the overrides in a parcel's exception" with scenarios {
  expected = """
    Farm

      Reading                            Area       Gap  Overrides
      customary  147,000 sq ft (3.3747 acres)  0.000 ft          2
      taped      150,000 sq ft (3.4435 acres)  0.000 ft          1

      From customary to taped:
        Land under both:       147,000 sq ft (3.3747 acres)
        Only under customary:        0 sq ft (0.0000 acres)
        Only under taped:        3,000 sq ft (0.0689 acres)
        No corner moves.

    """
  expect_output("compare - --parcel Farm", farm_and_church, expected)
}

test "an exception that's reached twice gets one block, and a neighbor gets none" with scenarios {
  input = """
    {customary}
    landmark oak natural at north 0 east 0
    landmark stone artificial at north 0 east 410
    landmark pin artificial at north 55 east 0
    landmark post artificial at north 0 east 100
    boundary Road
      begin at oak
      thence east 400 feet to stone
    parcel Well
      commence at oak
      thence north 50 feet to pin
      begin
      {sides(10, 10)} to beginning
    parcel Farm
      begin at oak
      thence along Road forward 300 feet
      thence north 300 feet
      thence west 300 feet
      thence south 300 feet to beginning
      except School
      except Yard
    parcel Yard
      begin at oak
      thence east 98 feet to post
      thence north 100 feet
      thence west 100 feet
      thence south 100 feet to beginning
      except Well
    parcel School
      begin at pin
      {sides(20, 20)} to beginning
      except Well
    """
  expected = """
    Farm, under reading customary
    (natural > artificial > adjoiner > bearing > distance > beginning; tolerance 0.010 ft)

      Corner   North    East  Line  Reached by
           1    0.00    0.00        the point of beginning
           2    0.00  300.00    19  N 90°00'00" E 300.00 ft
           3  300.00  300.00    20  N 0°00'00" E 300.00 ft
           4  300.00    0.00    21  N 90°00'00" W 300.00 ft
           5    0.00    0.00    22  S 0°00'00" E 300.00 ft

      Closes: the gap back to the beginning is 0.000 ft.
      Area: 80,100 sq ft (1.8388 acres).
        Within the outline: 90,000 sq ft (2.0661 acres)
        Less School: 300 sq ft (0.0069 acres)
        Less Yard: 9,900 sq ft (0.2273 acres)
        Plus their overlap, so it's taken once: 300 sq ft (0.0069 acres)

      Overridden: nothing.
      Overridden in the exception Well:
        Line 11: north 50 feet to pin
          distance: called 50.00 ft, walked 55.00 ft (5.00 ft longer); yields to the artificial landmark
      Overridden in the exception Yard:
        Line 27: east 98 feet to post
          distance: called 98.00 ft, walked 100.00 ft (2.00 ft longer); yields to the artificial landmark

    Yard, under reading customary
    (natural > artificial > adjoiner > bearing > distance > beginning; tolerance 0.010 ft)

      Corner   North    East  Line  Reached by
           1    0.00    0.00        the point of beginning
           2    0.00  100.00    27  N 90°00'00" E 100.00 ft
           3  100.00  100.00    28  N 0°00'00" E 100.00 ft
           4  100.00    0.00    29  N 90°00'00" W 100.00 ft
           5    0.00    0.00    30  S 0°00'00" E 100.00 ft

      Closes: the gap back to the beginning is 0.000 ft.
      Area: 9,900 sq ft (0.2273 acres).
        Within the outline: 10,000 sq ft (0.2296 acres)
        Less Well: 100 sq ft (0.0023 acres)

      Overridden:
        Line 27: east 98 feet to post
          distance: called 98.00 ft, walked 100.00 ft (2.00 ft longer); yields to the artificial landmark
      Overridden in the exception Well:
        Line 11: north 50 feet to pin
          distance: called 50.00 ft, walked 55.00 ft (5.00 ft longer); yields to the artificial landmark

    """
  expect_output("walk - --parcel Farm --parcel Yard", input, expected)
}

// Each line or parcel here misses one kind of figure, or its own beginning, by `miss` feet.
fn near_misses(feet: F64, miss: F64) -> Text {
  (exact, long) = (feet.to_fixed(2), (feet + miss).to_fixed(3))
  """
    landmark post artificial at north {exact} east 0
    landmark beside artificial at north {exact} east {miss.to_fixed(3)}
    landmark beyond artificial at north {long} east 0
    boundary Road
      begin at oak
      thence to post
    boundary Distance
      begin at oak
      thence north {long} feet to post
    boundary Bearing
      begin at oak
      thence north to beside
    boundary Chord
      begin at oak
      thence curve left radius {exact} feet delta 60 chord north {long} feet
    boundary Join
      begin at beyond
      thence along Road backward to oak
    parcel Gap
      begin at oak
      thence east {long} feet
      thence west {exact} feet
    """
}

test "a miss of just the tolerance is never a conflict, and a thousandth more always is" (
  hundredths: Hundredths,
) {
  (setting, tolerance) = each(("", 0.01), ("tolerance 0.05 feet\n", 0.05))
  is_over = each(false, true)
  miss = if is_over { tolerance + 0.001 } else { tolerance }
  text = preamble + setting + near_misses(F64(hundredths) / 100.0, miss)
  for name in ["Distance", "Bearing", "Chord", "Join", "Gap"] {
    for reading in ["customary", "paper"] {
      output = Request { text, readings: [reading], parcels: [name] }.walk()
      expect (output.all_close and output.text.contains("Overridden: nothing")) != is_over
    }
  }
}

// The kind of evidence that an override went against, if it went against any.
fn loser(discrepancy: Discrepancy, call: Call, source: Deed) -> Evidence? {
  match discrepancy {
    :distance(_, _) | :figure(_, _, _) | :delta(_, _) => :distance
    :bearing(_, _) | :tangent(_, _) => :bearing
    :line_left(_) | :line_ignored(_, _) => :adjoiner
    :line_joined(_) => none
    :landmark(_, _) => match try call.target {
      :place(:landmark(index)) => source.landmarks[index].mark.kind
      :place(:corner(_, _)) | :line_of(_) => :adjoiner
      :beginning => :beginning
    }
  }
}

test "any deed walks unbroken, and nothing yields to weaker evidence" (
  first: List<Evidence>,
  tree: Spot,
  post: Spot,
  calls: Calls,
) {
  set_time_limit(120s)
  text = any_deed(first, tree, post, calls)
  if not is_walkable(text) { return }
  try_commands(text)
  source = parse(text)
  ranking = source.readings[2].ranking
  outline = walk.survey(source, source.readings[2]).outlines[1]
  var here = outline.start
  for i, step in outline.steps {
    for edge in step.edges {
      expect edge.from == here
      here = edge.to
    }

    expect step.end == here
    for override in step.overrides {
      kind = loser(override.discrepancy, source.parcels[1].calls[i], source) else continue
      expect not override.prevailing.is_empty()
      expect override.prevailing.all(winner => not ranking.outranks(kind, winner))
    }
  }
}

// How far apart, in feet, an override says that the call and the walk are.
fn size_of(discrepancy: Discrepancy, call: Call, chord: F64) -> F64 {
  match discrepancy {
    :distance(called, walked) | :figure(_, called, walked) => (walked - called).abs()
    :bearing(called, walked) | :tangent(called, walked) => {
      at(0.0, 0.0).moved(called, chord).distance_to(at(0.0, 0.0).moved(walked, chord))
    }
    :delta(called, walked) => {
      :curve(curve) = call.route else panic("only a curve has a delta")
      (walked - called).abs() * curve.radius
    }
    :landmark(lies_at, stopped_at) => lies_at.distance_to(stopped_at)
    :line_joined(connector) | :line_left(connector) => connector.chord()
    // A line that's ignored because the call starts off it may still end at the same place.
    :line_ignored(_, _) => F64.infinity()
  }
}

// The lines are just one parcel's overrides, and each of those is a real conflict.
fn expect_listed(lines: [Str], source: Deed, survey: Survey, parcel: Size) {
  outline = survey.outlines[parcel]
  var printed = Deque<Str>()
  for line in lines { printed.push_back(line) }
  for i, call in source.parcels[parcel].calls {
    overrides = outline.steps[i].overrides
    if overrides.is_empty() { continue }
    expect printed.pop_front() == "    Line {call.line}: {call.text}"
    chord = outline.corner(i + 1).distance_to(outline.corner(i + 2))
    for override in overrides {
      expect size_of(override.discrepancy, call, chord) > source.tolerance - 1e-5
      expect printed.pop_front() is some(line)
        and override.prevailing.all(winner => line.contains(winner.label))
    }
  }

  expect printed.is_empty()
}

test "only real conflicts are listed, each under its own call" (
  first: List<Evidence>,
  tree: Spot,
  post: Spot,
  calls: Calls,
) {
  set_time_limit(120s)
  text = any_deed(first, tree, post, calls)
  if not is_walkable(text, "any") { return }
  output = Request { text, readings: ["any"], parcels: ["Lot"] }.walk()
  source = parse(text)
  survey = walk.survey(source, source.readings[2])
  (own, excepted) = output.text.cut_text("  Overridden in the exception Miller:\n")
  own_lines = (own.cut_text("Overridden:").1 else "").lines()[1..]
  expect_listed(own_lines, source, survey, 1)
  expect_listed((excepted else "").lines(), source, survey, 0)
}

// What the customary reading overrides in one tract.
fn tract_overrides(tracts: [Tract], index: Int) -> Text {
  heading_line = preamble.lines().size + 1 + index * tract_lines
  why = "yields to the artificial landmark"
  var text = ""
  if tracts[index].tie_misses {
    text += "    Line {heading_line + 2}: north 100 feet to pin\n"
    text += "      distance: called 100.00 ft, walked 110.00 ft (10.00 ft longer); {why}\n"
  }

  if tracts[index].side_misses {
    text += "    Line {heading_line + 6}: N 1 E 115 feet to pin\n"
    text += "      bearing: called N 1°00'00\" E, walked N 0°00'00\" E (1°00'00\" left); {why}\n"
    text += "      distance: called 115.00 ft, walked 110.00 ft (5.00 ft shorter); {why}\n"
  }

  text
}

test "a report has each override in a parcel or its exceptions once, whatever else is chosen" (
  tracts: [Tract; 5],
) {
  text = tracts_text(tracts)
  var each_alone = List<Text>()
  for owner in 0..tracts.size {
    own = tract_overrides(tracts, owner)
    var expected: Text = if own.is_empty() { " nothing.\n" } else { "\n{own}" }
    for hole in 0..tracts.size {
      lines = tract_overrides(tracts, hole)
      if is_within(tracts, owner, hole) and not lines.is_empty() {
        expected += "  Overridden in the exception T{hole}:\n{lines}"
      }
    }

    alone = Request { text, readings: ["customary"], parcels: ["T{owner}"] }.walk().text
    expect alone.cut_text("Overridden:").1 == expected
    each_alone.push(alone)
  }

  expect Request { text, readings: ["customary"] }.walk().text == each_alone.join("\n")
}

test "a comparison counts the overrides that each reading's report lists" (tracts: [Tract; 5]) {
  text = tracts_text(tracts)
  for owner in 0..tracts.size {
    compared = Request { text, parcels: ["T{owner}"] }.compare().text
    for reading in ["customary", "paper"] {
      walked = Request { text, readings: [reading], parcels: ["T{owner}"] }.walk().text
      row = try compared.lines().first_where(line => line.starts_with("  {reading} "))
      after_gap = try row.cut_text(" ft  ").1
      expect after_gap.words().first() == "{walked.count("; yields to")}"
    }
  }
}

test "a pin overrides a curve's radius or its tangent, whichever ranks lower" with scenarios {
  input = """
    {customary}
    reading radial: natural > artificial > distance > adjoiner > bearing
    landmark oak natural at north 0 east 0
    landmark pin artificial at north 220 east 120
    boundary Road
      begin at oak
      thence north 100 feet
      thence curve right tangent, radius 100 feet, arc 157.08 feet, delta 90, to pin
      thence curve left, radius 50 feet, delta 180, chord east 99 feet
    """
  expected = """
    Road, under reading customary
    (natural > artificial > adjoiner > bearing > distance > beginning; tolerance 0.010 ft)

      Corner   North    East  Line  Reached by
           1    0.00    0.00        the point of beginning
           2  100.00    0.00     7  N 0°00'00" E 100.00 ft
           3  220.00  120.00     8  curve right, radius 120.00 ft, arc 188.50 ft, chord N 45°00'00" E 169.71 ft
           4  220.00  220.00     9  curve left, radius 50.00 ft, arc 157.08 ft, chord N 90°00'00" E 100.00 ft

      Overridden:
        Line 8: curve right tangent, radius 100 feet, arc 157.08 feet, delta 90, to pin
          radius: called 100.00 ft, walked 120.00 ft (20.00 ft longer); yields to the artificial landmark
          arc: called 157.08 ft, walked 188.50 ft (31.42 ft longer); yields to the artificial landmark
        Line 9: curve left, radius 50 feet, delta 180, chord east 99 feet
          chord: called 99.00 ft, walked 100.00 ft (1.00 ft longer); yields to the call's other figures

    Road, under reading radial
    (natural > artificial > distance > adjoiner > bearing > beginning; tolerance 0.010 ft)

      Corner   North    East  Line  Reached by
           1    0.00    0.00        the point of beginning
           2  100.00    0.00     7  N 0°00'00" E 100.00 ft
           3  220.00  120.00     8  curve right, radius 100.00 ft, arc 202.64 ft, chord N 45°00'00" E 169.71 ft
           4  220.00  220.00     9  curve left, radius 50.00 ft, arc 157.08 ft, chord N 90°00'00" E 100.00 ft

      Overridden:
        Line 8: curve right tangent, radius 100 feet, arc 157.08 feet, delta 90, to pin
          arc: called 157.08 ft, walked 202.64 ft (45.56 ft longer); yields to the artificial landmark
          delta: called 90°00'00", walked 116°06'14" (26°06'14" more); yields to the artificial landmark
          tangent: called N 0°00'00" E, walked N 13°03'07" W (13°03'07" left); yields to the artificial landmark
        Line 9: curve left, radius 50 feet, delta 180, chord east 99 feet
          chord: called 99.00 ft, walked 100.00 ft (1.00 ft longer); yields to the call's other figures

    """
  expect_output("walk -", input, expected)
}
