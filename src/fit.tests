import math { pi }
import ./geometry { Eighths, Spot, angle_between, is_at, point_of }
import ./parse { parse, problem_in }
import ./testing/samples { preamble }
import ./walk { outline_of }

const road = """
  landmark post artificial at north 0 east 500
  boundary Road
    begin at oak
    thence to post

  """

// Where a fit's line ends on paper, if it starts at the grid's origin.
fn end_on_paper(places: Str, lines: Str) -> Point {
  deed = parse(preamble + road + "parcel Lot\nbasis from {places}\n{lines}")
  some(:fit(fit)) = deed.parcels[1].basis else panic("the lot has a fit")
  line_on_paper(deed.parcels[1], fit, deed.tolerance).to
}

test "a fit runs from the first meeting with one place to the next call to the other" {
  lines = """
    commence at oak
    thence north 1 foot to post
    thence north 2 feet to pin
    begin
    thence north 4 feet to line of Road
    thence north 8 feet to pin
    thence north 16 feet to post
    thence north 32 feet to corner 2 of Road
    thence north 64 feet to oak
    thence north 128 feet to post
    """
  (places, feet) = each(
    ("oak to post", 1.0),
    ("oak to pin", 3.0),
    ("pin to post", 28.0),
    ("pin to pin", 12.0),
    ("post to oak", 126.0),
    ("corner 2 of Road to post", 192.0),
  )
  expect is_at(end_on_paper(places, lines), feet, 0.0)
}

test "`to beginning` runs to the place that `begin at` names, and not to where ties commence" {
  calls = "thence north 100 feet to pin\nthence east 30 feet to beginning"
  expect is_at(end_on_paper("pin to oak", "begin at oak\n" + calls), 0.0, 30.0)
  tied = "commence at oak\nthence east 5 feet to post\nbegin\n" + calls
  expect end_on_paper(each("pin to oak", "pin to post"), tied) fails Problem { line: 10, .. }
}

test "a tangent continues the plotted line, past a jog and after a chord" {
  lines = """
    begin at oak
    thence curve right tangent radius 10 feet delta 90 chord northeast
    thence north 0.009 feet
    thence curve right tangent radius 10 feet delta 90
    thence curve left tangent radius 5 feet chord 10 feet to pin
    """
  expect is_at(end_on_paper("oak to pin", lines), 0.009, 30.0)
}

test "calls outside a fit may be of any kind" {
  lines = """
    begin at oak
    thence along Road forward to post
    thence west 30 feet to pin
    thence to oak
    """
  expect is_at(end_on_paper("post to pin", lines), 0.0, -30.0)
}

// The fit is on line 6, and the lines given start at 8.
fn refusal_of(lines: Str) -> Text {
  problem_in(road + "parcel Lot\nbasis from post to pin\nbegin at oak\n" + lines)
}

test refusal_of {
  "thence north 9 feet to pin"                                    => "6: the description doesn't start at this fit's first place, or run to it"
  "thence to corner 2 of Road\nthence north 9 feet to pin"        => "6: the description doesn't start at this fit's first place, or run to it"
  "thence north 9 feet to pin\nthence to post"                    => "6: no call after this fit's first place runs to its second"
  "thence to post\nthence along Road backward west 9 feet to pin" => "6: this fit can't use the call on line 13: it runs along a neighbor"
  "thence to post\nthence north to pin"                           => "6: this fit can't use the call on line 13: it isn't fully measured"
  "thence to post\nthence 9 feet to pin"                          => "6: this fit can't use the call on line 13: it isn't fully measured"
  "thence to post\nthence north 9 feet\nthence curve left radius 9 feet delta 9 to pin" => "6: this fit can't use the call on line 14: it isn't fully measured"
  "thence to post\nthence curve left tangent radius 9 feet delta 9 to pin" => "6: this fit can't use the call on line 13: it has no chord bearing, and the fit has no line before it to be tangent to"
  "thence to post\nthence north 0.01 feet\nthence curve left tangent radius 9 feet delta 9 to pin" => "6: this fit can't use the call on line 14: it has no chord bearing, and the fit has no line before it to be tangent to"
  "thence to post\nthence north 100 feet\nthence south 99.99 feet to pin" => "6: this fit's ends are within the tolerance of each other on paper"
  "thence to post\nthence north 100 feet\nthence south 99.989 feet to pin" => "none"
  "thence to post\nthence north 1 foot to pin\ntolerance 1 foot"  => "6: this fit's ends are within the tolerance of each other on paper"
  "thence to post\nbasis 3 east\nthence north 9 feet to pin"      => "9: a parcel or boundary may have one `basis`, straight after its name"
}

data Side { to: Spot, sweep: Eighths, is_tangent: Bool }
type Sides = List<Side> where 1 <= it.size <= 6
type Degrees = Int where -180 <= it <= 180

fn precise_bearing(bearing: F64) -> Text {
  degrees = bearing.sin().abs().atan2(bearing.cos().abs()).to_degrees().to_fixed(12)
  "{if bearing.cos() > 0.0 { "N" } else { "S" }} {degrees} {if bearing.sin() > 0.0 { "E" } else { "W" }}"
}

// The call that a surveyor writes for an edge, if the compass's north is `error` right of the
// grid's.
fn compass_call(edge: Edge, is_tangent: Bool, error: F64) -> Text {
  bearing = precise_bearing(edge.chord_bearing() - error)
  circle = edge.circle() else return "{bearing} {edge.chord().to_fixed(10)} feet"
  side = if edge.sweep > 0.0 { "right" } else { "left" }
  aim: Text = if is_tangent { "tangent" } else { "chord {bearing}" }
  "curve {side} {aim} radius {circle.radius.to_fixed(10)} feet arc {edge.length().to_fixed(10)} feet"
}

test "a fit puts each corner of an exact deed back on the ground, whatever north it was run on" (
  sides: Sides,
  degrees: Degrees,
) {
  var edges = List<Edge>(), calls = "", here = Point { north: 0.0, east: 0.0 }
  error = F64(degrees).to_radians()
  for side in sides {
    var edge = Edge { from: here, to: point_of(side.to), sweep: F64(side.sweep) * pi / 4.0 }
    if edge.chord() == 0.0 { continue }
    bend = edges.last().map(before => angle_between(before.end_heading(), edge.chord_bearing()))
    is_tangent = side.is_tangent and bend is some(half) and 0.1 < half.abs() < 3.0
    if is_tangent { edge.sweep = 2.0 * try bend }
    calls += "\nthence {compass_call(edge, is_tangent, error)}"
    edges.push(edge)
    here = edge.to
  }

  if is_at(here, 0.0, 0.0) { return }
  post = "landmark post artificial at north {here.north} east {here.east}\n"
  text = post + "boundary Lane\nbasis from oak to post\nbegin at oak{calls} to post"
  outline = outline_of(text, each("customary", "paper"))
  expect angle_between(error, try outline.turn?.angle).abs() < 1e-8
    and outline.override_count() == 0
  for i, edge in edges { expect outline.corner(i + 2).distance_to(edge.to) < 1e-5 }
}
