import ./geometry { angle_between, is_at }
import ./parse { parse }
import ./precedence { Evidence }
import ./testing/samples { forced, miller, preamble }

// Walks the last parcel in some lines that follow the preamble.
pub fn outline_of(text: Str, reading: Str) -> Outline {
  deed = parse(preamble + text)
  chosen = deed.readings.first_where(each => each.name == reading) else panic("no such reading")
  survey(deed, chosen).outlines.last() else panic("a deed has a parcel")
}

const lot = """
  {forced}
  parcel Lot
    begin at oak
    thence north 100 feet to pin
    thence east 100 feet
    thence south 100 feet
    thence west 100 feet to beginning
  """

test "a pin that beats a distance leaves a gap, which stays" {
  outline = outline_of(lot, "customary")
  expect outline.corner(2) == Point { north: 110.0, east: 0.0 }
  expect outline.steps[0].overrides[0].discrepancy == :distance(100.0, 110.0)
  expect is_at(outline.corner(5), 10.0, 0.0) and outline.fails_to_close(Deed { tolerance: 0.01 })
  expect outline.steps[3].overrides[0].discrepancy is :landmark(_, _)
}

test "on paper the same lot closes, and the pin is overridden" {
  outline = outline_of(lot, "paper")
  expect not outline.fails_to_close(Deed { tolerance: 0.01 }) and outline.override_count() == 1
  expect outline.steps[0].overrides[0].prevailing == [Evidence.bearing, :distance]
}

test "a reading that ranks the beginning first closes the lot, and says what that overrode" {
  outline = outline_of(lot, "forced")
  expect outline.gap().chord() == 0.0
  expect outline.steps[3].overrides.map(each => each.discrepancy)
    is [:bearing(_, _), :distance(_, _)]
}

test "ties lead to the point of beginning, by the same precedence" {
  text = "parcel Lot\ncommence at oak\nthence north 100 feet to pin\nbegin\nthence east 5 feet"
  expect is_at(outline_of(text, "customary").start, 110.0, 0.0)
  expect is_at(outline_of(text, "paper").start, 100.0, 0.0)
  expect outline_of(text, "paper").edges().size == 1
}

test "a call with no direction is refused" {
  expect outline_of("parcel Lot\nbegin at oak\nthence 5 feet to oak", "paper") fails Problem {
    line: 7,
    ..,
  }
}

test "a tangent curve needs a line before it" {
  text = "parcel Lot\nbegin at oak\nthence curve left tangent radius 5 feet delta 90"
  expect outline_of(text, "paper") fails Problem { line: 7, .. }
}

test "a neighbor's corners and line are where the same reading puts them" {
  text = lot + """

    parcel Next
      begin at corner 3 of Lot
      thence S 45 E 50 feet
      thence west 30 feet to line of Lot
    """
  customary = outline_of(text, "customary")
  expect customary.start == outline_of(lot, "customary").corner(3)
  expect is_at(customary.corner(3), 74.6446609, 100.0)
  expect customary.steps[1].overrides[0].prevailing == [Evidence.adjoiner]
  expect is_at(outline_of(text, "paper").corner(3), 64.6446609, 105.3553391)
}

test "a borrowed boundary has the neighbor's very points, under any reading" {
  neighbor = """
    parcel Miller
      begin at oak
      thence N 1-02-03 W 100 feet to pin
      thence curve right tangent radius 61.7 feet arc 83.1 feet
      thence S 71-13 E 45.67 feet
      thence to beginning

    """
  next = """
    parcel Next
      begin at corner 4 of Miller
      thence along Miller backward to corner 1 of Miller
    """
  reading = each("customary", "paper")
  theirs = outline_of(neighbor, reading).edges()[..3].map(edge => edge.reversed()).reversed()
  expect outline_of(neighbor + next, reading).edges() == theirs
}

test "a curve after a pin beside a neighbor's line is tangent to that line" {
  text = """
    landmark stake artificial at north 50 east 0.5
    boundary Road
      begin at oak
      thence to pin
    parcel Lot
      begin at oak
      thence along Road forward to stake
      thence curve right tangent radius 10 feet delta 90
    """
  expect is_at(outline_of(text, "customary").corner(3), 60.0, 10.5)
}

// Stub is walked along the road to where it already stands, so it has no edges.
const stub = """
  boundary Road
    begin at oak
    thence to pin
  boundary Stub
    begin at oak
    thence along Road forward to oak

  """

test "a call can run to a boundary that never left its beginning" {
  text = stub + "parcel Lot\nbegin at pin\nthence to line of Stub"
  expect outline_of(text, "customary").corner(2) == Point { north: 0.0, east: 0.0 }
}

test "a boundary with no length gives no direction to go on in" {
  text = stub + "parcel Lot\nbegin at oak\nthence along Stub forward 10 feet"
  expect outline_of(text, "customary").corner(2) == Point { north: 0.0, east: 0.0 }
  expect outline_of(text, "paper") fails Problem { line: 13, .. }
}

// Its corners 2 and 5 are both at the pin.
const loop_road = """
  landmark post artificial at north 150 east 30
  landmark stake artificial at north 150 east -30
  boundary Road
    begin at oak
    thence to pin
    thence to post
    thence to stake
    thence to pin

  """

test "a line that comes back to a corner is followed to it" {
  road = loop_road.replace("boundary", each("boundary", "parcel"))
  next = "parcel Lot\nbegin at post\nthence along Road forward to corner 5 of Road"
  outline = outline_of(road + next, "customary")
  expect outline.edges() == outline_of(road, "customary").edges()[2..]
  expect outline.override_count() == 0
}

test "a call to where it starts goes around a boundary's loop" {
  next = "parcel Lot\nbegin at pin\nthence along Road forward to pin"
  theirs = outline_of(loop_road, "customary").edges()[1..]
  expect outline_of(loop_road + next, "customary").edges() == theirs
}

test "a tangent curve continues the last line that's longer than the tolerance" {
  (jog, north, east) = each((0.009, 20.0, 10.009), (0.011, 0.0, 10.011))
  text = """
    parcel Lot
      commence at oak
      thence north 10 feet
      thence east {jog} feet
      begin
      thence curve right tangent radius 10 feet delta 90
    """
  expect is_at(outline_of(text, "customary").corner(2), north, east)
}

// As a measured loop does, this ends near its beginning and not just on it: 0.001 feet short.
const measured_loop = """
  boundary Pond
    begin at oak
    thence north 100 feet
    thence east 100 feet
    thence S 45 W 141.42 feet

  """

test "a loop that closes within the tolerance is followed to its end, and from it" {
  (start, call, length) = each(
    ("corner 2 of Pond", "forward to oak", 241.42),
    ("oak", "backward to corner 2 of Pond", 241.42),
    ("oak", "forward to oak", 341.42),
  )
  next = "parcel Lot\nbegin at {start}\nthence along Pond {call}"
  outline = outline_of(measured_loop + next, "customary")
  expect outline.edges().sum(edge => edge.length()).is_near(length, 0.01)
  expect outline.override_count() == 0
}

test "a line that doubles back is followed to a pin on its way back" {
  text = """
    boundary Lane
      begin at oak
      thence north 220 feet
      thence to oak
    parcel Lot
      begin at corner 2 of Lane
      thence along Lane forward to pin
    """
  expect outline_of(text, "customary").override_count() == 0
}

test "a corner that's named by its number is that pass of the line" {
  road = loop_road + "thence north 70 feet\n"
  theirs = outline_of(road, "customary").edges()
  to_it = "parcel Lot\nbegin at oak\nthence along Road forward to corner 5 of Road"
  expect outline_of(road + to_it, "customary").edges() == theirs[..4]
  from_it = "parcel Lot\nbegin at corner 5 of Road\nthence along Road forward 70 feet"
  expect outline_of(road + from_it, "customary").edges() == theirs[4..]
}

test "a call that names no corner takes the first pass" {
  road = loop_road + "thence north 70 feet\n"
  theirs = outline_of(road, "customary").edges()
  to_it = "parcel Lot\nbegin at oak\nthence along Road forward to pin"
  expect outline_of(road + to_it, "customary").edges() == theirs[..1]
  from_it = "parcel Lot\nbegin at pin\nthence along Road forward to post"
  expect outline_of(road + from_it, "customary").edges() == theirs[1..2]
}

// With so few places to go, a line often comes back to one.
type Stop = oak | pin | post
type Stops = List<Stop> where 2 <= it.size <= 6

test "between any corners that it names, a call has just the neighbor's edges" (stops: Stops) {
  var route = [Stop.oak] + stops
  route.dedup()
  if route.size < 2 { return }
  neighbor = """
    landmark post artificial at north 150 east 30
    {each("boundary", "parcel")} Road
    begin at oak
    {route[1..].map(stop => "thence to {stop.name}").join("\n")}

    """
  theirs = outline_of(neighbor, "customary").edges()
  for low in 1..route.size {
    for high in low + 1..=route.size {
      forward = theirs[low - 1..high - 1]
      backward = forward.reversed().map(edge => edge.reversed())
      for (from, way, to, edges) in [
        (low, "forward", high, copy forward),
        (high, "backward", low, backward),
      ] {
        // A corner can be named by `begin`, by a tie or by the call before.
        corner = "corner {from} of Road"
        for opening in [
          "begin at {corner}",
          "commence at oak\nthence to {corner}\nbegin",
          "begin at oak\nthence to {corner}",
        ] {
          call = "thence along Road {way} to corner {to} of Road"
          outline = outline_of("{neighbor}parcel Lot\n{opening}\n{call}", "customary")
          step = outline.steps[outline.steps.size - 1]
          expect step.edges.filter(edge => edge.chord() > 0.0) == edges
        }
      }
    }
  }
}

test "a call to where it starts goes around a parcel, even one that touches itself there" {
  overshot = lot.replace("to pin", "").replace("west 100 feet", "west 105 feet")
  way = each("forward", "backward")
  next = "\nparcel Next\nbegin at oak\nthence along Lot {way} to beginning"
  edges = outline_of(overshot + next, "customary").edges()
  expect edges.sum(edge => edge.length()).is_near(410.0, 1e-6)
}

test "a lap ends on the corner nearest its landmark, and doesn't pass it and step back" {
  pond = measured_loop.replace("boundary", "parcel")
  theirs = outline_of(pond, "customary").edges().reversed().map(edge => edge.reversed())
  next = "parcel Lot\nbegin at corner 4 of Pond\nthence along Pond backward to oak"
  expect outline_of(pond + next, "customary").edges() == theirs
}

// Every kind of bearing, written on a north that's 3 degrees to the right of the grid's.
const by_compass = """
  boundary Road
    begin at pin
    thence east 300 feet
  parcel Lot
    basis 3 east
    commence at oak
    thence east 20 feet
    begin
    thence north 100 feet to line of Road
    thence along Road forward N 87 E 50 feet
    thence curve right radius 40 feet delta 90 chord southeast
    thence curve right tangent radius 40 feet delta 90
  """

test "a basis turns every bearing as if by hand, and doesn't turn a tangent twice" {
  by_hand = by_compass
    .replace("basis 3 east", "")
    .replace("east 20", "S 87 E 20")
    .replace("north", "N 3 E")
    .replace("N 87 E", "east")
    .replace("southeast", "S 42 E")
  reading = each("customary", "paper")
  (turned, expected) = (outline_of(by_compass, reading), outline_of(by_hand, reading))
  for number in 1..=5 {
    expect turned.corner(number).distance_to(expected.corner(number)) < 1e-9
  }

  expect turned.override_count() == expected.override_count()
}

test "a basis moves no landmark or borrowed point, and doesn't turn the next description" {
  next = """

    parcel Next
      basis 40 west
      begin at oak
      thence north 110 feet to pin
      thence along Lot forward to corner 4 of Lot
    boundary Lane
      begin at oak
      thence north 50 feet
    """
  outlines = survey(parse(preamble + lot + next), parse(preamble + lot).readings[0]).outlines
  expect outlines[0] == outline_of(lot, "customary")
  expect outlines[1].edges() == outlines[0].edges()[..3]
  expect outlines[2].corner(2) == Point { north: 50.0, east: 0.0 }
}

test "a reading without basis walks every bearing as written" {
  literal = "reading literal: natural > artificial > adjoiner > bearing > distance without basis\n"
  expect outline_of(literal + by_compass, "literal")
    == outline_of(by_compass.replace("basis 3 east", ""), "customary")
}

table Offset | feet: F64 {
  hair       | 0.03
  step       | -0.7
  yards      | 9.0
}

type Northing = Int where -20 <= it <= 130

// A description that runs along the one before it, between two posts that are off that line.
data Borrower { is_parcel: Bool, way: deed.Direction, from: Northing, to: Northing, offset: Offset }

type Borrowers = List<Borrower> where 1 <= it.size <= 4

test "a tangent curve continues the last line that some deed calls for, through any borrowing" (
  borrowers: Borrowers,
) {
  var text: Text = "boundary B0\nbegin at oak\nthence to pin\n"
  for i, borrower in borrowers {
    east = borrower.offset.feet * F64(i + 1)
    text += """
      landmark from{i} artificial at north {borrower.from} east {east.to_fixed(3)}
      landmark to{i} artificial at north {borrower.to} east {(1.1 * east).to_fixed(3)}
      {if borrower.is_parcel { "parcel" } else { "boundary" }} B{i + 1}
        commence at oak
        thence to from{i}
        begin
        thence along B{i} {borrower.way.name} to to{i}

      """
  }

  outline = outline_of(text + "thence curve right tangent radius 10 feet delta 90", "customary")

  // Besides the tie, the only line that's called for is B0, which runs north from the oak.
  on_road = outline.steps[0].edges.last_where(edge => {
    edge.from.east == 0.0 and edge.to.east == 0.0 and edge.chord() > 0.011
  })

  called = on_road else outline.ties[0].edges[0]
  expect angle_between(called.end_heading(), outline.steps[1].edges[0].start_heading()).abs() < 1e-9
}

test "a call runs straight on past the corner before a neighbor's gap" {
  text = """
    landmark post artificial at north 0 east -50
    {miller("south 199.96 feet", "west 300 feet to beginning")}
    parcel Lot
      begin at corner 4 of Miller
      thence along Miller forward 350 feet to post
    """
  step = outline_of(text, each("customary", "paper")).steps[0]
  expect is_at(step.end, 0.0, -50.0)
  expect step.overrides is [only] and only.discrepancy is :line_left(_)
}

// Under a tolerance of half a foot, only the last two are long enough to be a conflict.
table Side | call: Str {
  edgeless | "along Lane forward to oak"
  tiny     | "north 0.01 feet"
  short    | "east 0.4 feet"
  back     | "west 0.4 feet"
  over     | "north 0.6 feet"
  long     | "northeast 40 feet"
}

type Sides = List<Side> where it.size <= 4

test "a call between named corners walks the sides between them, however short" (sides: Sides) {
  set_time_limit(120s)

  // Lane ends at the oak, so a call along it that starts there has no edges.
  calls = sides.map(side => "thence {side.call}\n").join("")
  (kind, gap) = each(("boundary", 9.0), ("parcel", 0.0), ("parcel", 0.3), ("parcel", 0.6))
  neighbor = """
    tolerance 0.5 feet
    landmark post artificial at north 0 east {gap}
    boundary Lane
      begin at pin
      thence to oak
    {kind} Miller
      begin at oak
      {calls}
      thence to pin
      thence to post

    """
  theirs = outline_of(neighbor, "customary")
  last = theirs.steps.size + 1
  sides_from = theirs.steps.map(step => step.edges) + [[theirs.gap()]]
  for from in 1..=last {
    for to in 1..=last {
      if kind == "boundary" and to <= from { continue }
      var forward = List<Edge>(), corner = from
      is_same = from == last and to == 1 and gap <= 0.5
      for _ in 0..(to - from - 1).floor_mod(last) + 1 + (if is_same { last } else { 0 }) {
        forward.extend(sides_from[corner - 1])
        corner = corner % last + 1
      }

      backward = forward.reversed().map(edge => edge.reversed())
      for (start, way, end, edges) in [
        (from, "forward", to, forward),
        (to, "backward", from, backward),
      ] {
        call = "thence along Miller {way} to corner {end} of Miller"
        text = "{neighbor}parcel Lot\nbegin at corner {start} of Miller\n{call}"
        expect outline_of(text, "customary").edges() == edges
      }
    }
  }
}

test "a call is from a named corner if the one before ends within the tolerance of that corner" {
  text = """
    tolerance 0.5 feet
    parcel Miller
      begin at oak
      thence north 100 feet
      thence north 0.6 feet
      thence east 100 feet
      thence to oak
    parcel Lot
      begin at oak
      thence north {each(99.6, 100.4)} feet to corner 2 of Miller
      thence along Miller forward to corner 3 of Miller
    """
  outline = outline_of(text, "paper")
  expect outline.steps[1].edges is [_, side] and is_at(side.from, 100.0, 0.0)
  expect is_at(outline.corner(3), 100.6, 0.0) and outline.override_count() == 0
}
