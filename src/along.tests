import ./border { square }
import ./geometry { Corners, Spot, at, edges_through, is_at, point_of }
import ./rules { Mark, rules_from }
import ./step { Discrepancy, overridden }

fn pin(north: F64, east: F64) -> Mark { Mark { kind: :artificial, at: at(north, east) } }

// The call names none of the border's corners.
fn walk_along(border: Border, course: Course, rules: Rules, from: Point) -> Step {
  walk(Track { border }, course, rules, from)
}

fn walk_square(course: Course, first: [Evidence], from: Point) -> Step {
  walk_along(square(), course, rules_from(first), from)
}

test "a distance goes around corners, in either direction" {
  course = Course { distance: 150.0 }
  forward = walk_square(course, [], at(0.0, 75.0))
  expect forward.edges.map(edge => edge.to) == [at(0.0, 0.0), at(75.0, 0.0)]
  backward = walk_along(square().reversed(), course, rules_from([]), at(0.0, 75.0))
  expect backward.edges.map(edge => edge.to) == [at(0.0, 100.0), at(100.0, 100.0), at(100.0, 75.0)]
  expect forward.overrides.is_empty() and backward.overrides.is_empty()
}

test "a pin beside the line, under each precedence" {
  course = Course { distance: 50.0, mark: pin(60.0, -2.0) }
  by_pin = walk_square(course, [], at(0.0, 0.0))
  expect by_pin.edges.map(edge => edge.to) == [at(60.0, 0.0), at(60.0, -2.0)]
  expect overridden(by_pin) is [:distance(_, _), :line_left(_)]
  by_line = walk_square(course, [:adjoiner], at(0.0, 0.0))
  expect by_line.end == at(60.0, 0.0) and overridden(by_line) is [:distance(_, _), :landmark(_, _)]
  by_distance = walk_square(course, [:distance], at(0.0, 0.0))
  expect by_distance.end == at(50.0, 0.0) and overridden(by_distance) is [:landmark(_, _)]
}

test "a start off the line is joined to it, unless the figures outrank it" {
  course = Course { bearing: 0.0, distance: 100.0 }
  joined = walk_square(course, [], at(0.0, -3.0))
  join = Edge { from: at(0.0, -3.0), to: at(0.0, 0.0), is_called: false }
  expect joined.edges == [join, square().edges[0]]
  expect overridden(joined) is [:line_joined(_), :bearing(_, _)]
  from = each(at(0.0, -3.0), at(-3.0, 0.0))
  on_paper = walk_square(course, [:bearing, :distance], from)
  expect on_paper.end == from + at(100.0, 0.0) and overridden(on_paper) is [:line_ignored(_, _)]
}

test "figures that agree with the line still borrow its points" {
  step =
    walk_square(Course { bearing: 1e-5, distance: 100.004 }, [:bearing, :distance], at(0.0, 0.0))
  expect step.edges == [square().edges[0]] and step.overrides.is_empty()
}

test "a call to where the walker stands goes all the way around" {
  expect walk_square(Course { mark: pin(0.0, 0.0) }, [], at(0.0, 0.0)).edges == square().edges
}

test "only a distance that outranks an open boundary goes past its end" {
  road = Border { edges: [square().edges[0]], is_ring: false }
  stopped = walk_along(road, Course { distance: 120.0 }, rules_from([]), at(0.0, 0.0))
  expect stopped.end == at(100.0, 0.0) and overridden(stopped) == [:distance(120.0, 100.0)]
  beyond = walk_along(road, Course { distance: 120.0 }, rules_from([:distance]), at(0.0, 0.0))
  expect is_at(beyond.end, 120.0, 0.0) and overridden(beyond) is [:line_left(_)]
}

test "a last edge within the tolerance doesn't turn a walk that goes straight on" {
  jog = Edge { from: at(100.0, 100.0), to: at(each(100.0, 99.996), 100.0) }
  road = Border { edges: [square().edges[1], jog], is_ring: false }
  step = walk_along(road, Course { distance: 150.0 }, rules_from([:distance]), at(100.0, 0.0))
  expect step.end.distance_to(at(100.0, 150.0)) < 0.01
}

test "a distance that agrees with a weaker pin still steps off the line to it" {
  step = walk_square(Course { distance: 60.0, mark: pin(60.0, -2.0) }, [:distance], at(0.0, 0.0))
  expect step.end == at(60.0, -2.0) and overridden(step) is [:line_left(_)]
}

test "a start just off the line is joined to it, unless both figures outrank it" {
  course = Course { bearing: 0.0, distance: 100.0 }
  joined = walk_square(course, [:bearing], at(-0.011, 0.0))
  expect joined.overrides is [only]
    and only.discrepancy is :line_joined(_)
    and only.prevailing == [Evidence.adjoiner]
  expect overridden(walk_square(course, [:bearing, :distance], at(-0.011, 0.0)))
    is [:line_ignored(_, _)]
  expect walk_square(course, [:bearing, :distance], at(-0.009, 0.0)).end == at(100.0, 0.0)
}

test "an edge and a distance that are just over the tolerance both count" {
  jog = Edge { from: at(100.0, 0.0), to: at(100.0, 0.02) }
  road = Border { edges: [square().edges[0], jog], is_ring: false }
  step = walk_along(road, Course { distance: 100.04 }, rules_from([:distance]), at(0.0, 0.0))
  expect is_at(step.end, 100.0, 0.04) and overridden(step) is [:line_left(_)]
}

type Feet = Int where 1 <= it <= 3000

test "whatever the neighbor's shape, the step is unbroken and stays on it" (
  corners: Corners,
  is_ring: Bool,
  first: List<Evidence>,
  from: Spot,
  to: Spot?,
  feet: Feet,
) {
  edges = edges_through(corners, is_ring)
  border = Border { edges, is_ring }
  mark = to.map(spot => Mark { kind: :artificial, at: point_of(spot) })
  course = Course { distance: F64(feet), mark }
  rules = rules_from(first)
  step = walk_along(each(border, border.reversed()), course, rules, point_of(from)) catch :no_line {
    expect edges.all(edge => edge.from == edge.to) and rules.ranking.outranks(:distance, :adjoiner)
    return
  }

  var here = point_of(from)
  for edge in step.edges {
    expect edge.from == here
    here = edge.to
    middle = edge.point_at(0.5)
    is_shared = edges.any(each => each.nearest_point(middle).distance_to(middle) < 1e-6)
    is_listed = overridden(step).any(each => each == :line_joined(edge) or each == :line_left(edge))
    expect is_shared or is_listed or edge.chord() <= 0.01
  }

  expect step.end == here
}

test "the edges that are drawn add up to the distance, or else to what's shown in its place" (
  corners: Corners,
  from: Spot,
  feet: Feet,
) {
  edges = edges_through(corners, is_ring: true)
  border = Border { edges, is_ring: each(true, false) }
  step = walk_along(border, Course { distance: F64(feet) }, rules_from([]), point_of(from))
  drawn = step.edges.sum(edge => edge.length())
  match overridden(step) {
    [] => expect drawn.is_near(F64(feet), 0.02)
    [:line_joined(join)] => expect drawn.is_near(join.chord() + F64(feet), 0.02)
    [:distance(_, walked)] => expect drawn.is_near(walked, 0.02) and walked < F64(feet)
    [:line_joined(join), :distance(_, walked)] => {
      expect drawn.is_near(join.chord() + walked, 0.02) and walked < F64(feet)
    }
    else => panic("nothing else can be overridden")
  }
}

test "a pin past the neighbor's corner is that much farther than the corner" {
  to_corner = Course { distance: 100.0, mark: pin(110.0, 0.0) }
  expect walk_square(to_corner, [:distance], at(0.0, 0.0)).end == at(100.0, 0.0)
  expect walk_square(to_corner, [], at(0.0, 0.0)).overrides[0].discrepancy
    == :distance(100.0, 110.0)
  to_pin = Course { ..to_corner, distance: 110.0 }
  expect overridden(walk_square(to_pin, [], at(0.0, 0.0))) is [:line_left(_)]
}

fn distances(step: Step) -> List<Discrepancy> {
  overridden(step).filter(each => each is :distance(_, _))
}

type Tens = Int where 1 <= it <= 20

test "a line that ranks last and leads toward a pin changes nothing about the call to it" (
  first: List<Evidence>,
  road: Tens,
  called: Tens,
  found: Tens,
) {
  line = Edge { from: at(0.0, 0.0), to: at(10.0 * F64(road), 0.0) }
  mark = pin(10.0 * F64(found), 0.0)
  course = Course { bearing: each(none, 0.0), distance: 10.0 * F64(called), mark }
  rules = rules_from(first.filter(kind => kind != :adjoiner) + [:artificial, :bearing, :distance])
  step = walk_along(Border { edges: [line], is_ring: false }, course, rules, line.from)
  straight = course.walk(rules, line.from)
  expect step.end.distance_to(straight.end) < 1e-6
  match distances(straight) {
    [:distance(_, truly)] => {
      expect distances(step) is [:distance(_, walked)] and walked.is_near(truly, 1e-6)
    }
    else => expect distances(step).is_empty()
  }
}

test "a pin off to one side doesn't cost a line that agrees with the kept bearing" {
  // From the origin, the square's far corner is 200 feet along its line, and due northeast.
  course = Course { bearing: 1.0.atan2(1.0), distance: 200.0, mark: pin(100.5, 100.0) }
  kept = each(Evidence.bearing, :distance)
  step = walk_square(course, [:bearing, kept], at(0.0, 0.0))
  expect step.edges.first_items(2) == square().edges[..2]
  expect step.end.distance_to(at(100.0, 100.0)) < 0.5
  expect step.overrides.last() is some(last)
    and last.discrepancy is :landmark(_, _)
    and last.prevailing == [kept]
}

test "a line that a call's figures agree with is borrowed, wherever its pin lies" (
  corners: Corners,
  is_ring: Bool,
  first: List<Evidence>,
  to: Spot,
) {
  edges = edges_through(corners, is_ring)
  (border, from) = (Border { edges, is_ring }, edges[0].from)
  mark = Mark { kind: :artificial, at: point_of(to) }
  theirs = walk_along(border, Course { mark }, rules_from([:adjoiner]), from)
  length = theirs.edges.sum(edge => edge.length())
  course = Course { bearing: from.bearing_to(theirs.end), distance: each(none, length), mark }
  step = walk_along(border, course, rules_from(first), from)
  expect not overridden(step).any(each => each is :line_ignored(_, _))
  borrowed = step.edges.filter(edge => not step.lists_as_added(edge))
  expect borrowed.sum(edge => edge.length()).is_near(length, 0.02)
}

// Each corner is set a little apart from the others, as if it had been measured.
fn measured_edges(corners: Corners) -> List<Edge> {
  var edges = edges_through(corners, is_ring: false)
  for i, edit edge in edges {
    if edge.chord() == 0.0 { edge.sweep = 0.0 }
    edge.from += at(0.001, 0.0005) * F64(i)
    edge.to += at(0.001, 0.0005) * F64(i + 1)
  }

  edges
}

type Tenths = Int where 1 <= it <= 9

test "a pin on the line ahead is reached along the line, however often it's passed" (
  corners: Corners,
  tenths: Tenths,
) {
  // The way back retraces the way out.
  out = measured_edges(corners)
  edges = out + out.reversed().map(edge => edge.reversed())
  border = Border { edges, is_ring: each(false, true) }
  for i, start in edges {
    for later in edges[i..] {
      for point in [later.point_at(F64(tenths) / 10.0), later.to] {
        mark = Mark { kind: :artificial, at: point }
        expect walk_along(border, Course { mark }, rules_from([]), start.from).overrides.is_empty()
      }
    }
  }
}

test "a loop that closes within the tolerance is gone around" (corners: Corners) {
  if corners.size > 5 { return }
  edges = measured_edges(corners + [corners[0]])
  if edges.any(edge => edge.chord() < 1.0) { return }
  border = Border { edges, is_ring: false }
  for way in [border, border.reversed()] {
    for end in [edges[0].from, edges[edges.size - 1].to] {
      course = Course { mark: Mark { kind: :artificial, at: end } }
      step = walk_along(way, course, rules_from([]), end)
      expect step.overrides.is_empty() and step.edges.sum(edge => edge.length()) > 1.0
    }
  }
}

type Degrees = Int where 0 <= it < 360
type Inches = Int where -6 <= it <= 6

// A road of straight sides, each given by its bearing and its length.
fn road_of(from: Point, sides: [(F64, F64)]) -> Border {
  var edges = List<Edge>(), here = from
  for (bearing, feet) in sides {
    edges.push(Edge { from: here, to: here.moved(bearing, feet) })
    here = here.moved(bearing, feet)
  }

  Border { edges, is_ring: false }
}

// Any ranking under which a call steps off the line to its pin.
fn rules_for_pin(first: [Evidence]) -> Rules {
  rules_from(first.filter(kind => kind != :adjoiner) + [:artificial])
}

type Sharp = Int where 31 <= it <= 179

test "a pin on a side continued is reached straight from the corner, at the called distance" (
  first: List<Evidence>,
  from: Spot,
  degrees: Degrees,
  sharp: Sharp,
  past: Tens,
  aside: Inches,
  piece: Tens,
) {
  heading = F64(degrees).to_radians()
  next = heading + each(-1.0, 1.0) * F64(sharp).to_radians()

  // Each side is written as two calls, so the corner's own edges may be short.
  short = F64(piece)
  sides = [(heading, 300.0 - short), (heading, short), (next, short), (next, 400.0)]
  road = road_of(point_of(from), sides)
  post = road.edges[1].to
    .moved(heading, 10.0 * F64(past))
    .moved(heading + 90.0.to_radians(), F64(aside) / 12.0)
  course = Course { distance: 300.0 + 10.0 * F64(past), mark: pin(post.north, post.east) }
  step = walk_along(road, course, rules_for_pin(first), point_of(from))
  expect step.edges.filter(edge => edge.is_called) == road.edges[..2]
  expect step.end == post and overridden(step) is [:line_left(_)]
}

type Bend = Int where -179 <= it <= 179

test "a pin just beside the next side, or beyond a slight bend, is reached along the line" (
  first: List<Evidence>,
  degrees: Degrees,
  bend: Bend,
  past: Tens,
  aside: Inches,
) {
  heading = F64(degrees).to_radians()
  next = heading + F64(bend).to_radians()
  road = road_of(at(0.0, 0.0), [(heading, 300.0), (next, 400.0)])
  (corner, feet) = (road.edges[0].to, 10.0 * F64(past))
  var posts: List<Point> = [corner.moved(next, feet)]
  if bend.abs() <= 170 {
    posts.push(posts[0].moved(next + 90.0.to_radians(), F64(aside) / 12.0))
  }

  if bend.abs() <= 30 { posts.push(corner.moved(heading, feet)) }
  for post in posts {
    course = Course { mark: pin(post.north, post.east) }
    step = walk_along(road, course, rules_for_pin(first), at(0.0, 0.0))
    expect step.edges[0] == road.edges[0] and step.end == post
    expect step.edges[1].is_called
      and step.edges[1].to.distance_to(road.edges[1].nearest_point(post)) < 1e-6
  }
}

test "a call leaves at a corner up to the limits of the rule, and no farther" {
  (bend, off, leaves) =
    each((30.0, 0.0, false), (30.01, 0.0, true), (80.0, 15.0, true), (80.0, 15.01, false))
  from = each(at(0.0, 0.0), at(13_000_000.0, 2_000_000.0))
  road = road_of(from, [(1.0, 300.0), (1.0 + bend.to_radians(), 400.0)])
  post = road.edges[0].to.moved(1.0 + off.to_radians(), 50.0)
  step = walk_along(road, Course { mark: pin(post.north, post.east) }, rules_from([]), from)
  expect step.edges.count(edge => edge.is_called) == if leaves { 1 } else { 2 }
}

test "a call turns the corner if its figures fit that, or if the line outranks its pin" {
  (from, foot) = (at(0.0, 0.0), at(100.0, 5.0))
  to_pin = Course { mark: pin(150.0, 5.0) }
  expect walk_square(to_pin, [], from).edges[1].to == at(150.0, 5.0)
  expect is_at(walk_square(to_pin, [:adjoiner], from).end, 100.0, 5.0)
  for course in [
    Course { ..to_pin, distance: 105.0 },
    Course { ..to_pin, bearing: from.bearing_to(foot) },
  ] {
    expect is_at(walk_square(course, [], from).edges[1].to, 100.0, 5.0)
  }
}

test "a line that comes back toward a side continued is followed to a pin beside it" {
  east = 90.0.to_radians()
  jog = road_of(at(0.0, 0.0), [(0.0, 100.0), (east, 10.0), (0.0, 100.0)])
  bulge = Edge { from: at(100.0, 0.0), to: at(150.5, 0.0), sweep: 2.0 * east }
  for road in [jog, Border { edges: [jog.edges[0], bulge], is_ring: false }] {
    step = walk_along(road, Course { mark: pin(150.0, 0.0) }, rules_from([]), at(0.0, 0.0))
    expect step.edges.count(edge => edge.is_called) == road.edges.size
  }
}
