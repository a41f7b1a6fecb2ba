import ./geometry { at, is_at }
import ./rules { rules_from }
import ./step { overridden }

// From the origin, heading north, this ends 100 feet north and 100 feet east.
fn quarter() -> Curve {
  Curve { side: :right, radius: 100.0, is_tangent: true, arc: 50.0 * pi }
}

fn walk_north(curve: Curve, first: [Evidence], pin: Point?) -> Step {
  mark = pin.map(found => Mark { kind: :artificial, at: found })
  curve.walk(rules_from(first), at(0.0, 0.0), 0.0, none, mark)
}

test "an arc, a delta and a chord give the same curve" {
  bare = Curve { ..quarter(), arc: none }
  curve = each(quarter(), Curve { ..bare, delta: pi / 2.0 }, Curve { ..bare, chord: 141.42135624 })
  step = walk_north(curve, [], none)
  expect is_at(step.end, 100.0, 100.0) and step.overrides.is_empty()
  expect is_at(walk_north(Curve { ..curve, side: :left }, [], none).end, 100.0, -100.0)
}

test "a curve may be more than half a circle" {
  step = walk_north(Curve { ..quarter(), arc: 150.0 * pi }, [], none)
  expect is_at(step.end, -100.0, 100.0) and step.overrides.is_empty()
}

test "figures that disagree with the arc are overridden" {
  step = walk_north(Curve { ..quarter(), delta: 1.5, chord: 140.0 }, [], none)
  expect is_at(step.end, 100.0, 100.0)
  expect overridden(step) is [:delta(_, _), :figure(:chord, _, _)]
}

test "a pin beats the arc, and the stronger of tangent and radius is kept" {
  pin = at(120.0, 120.0)
  by_tangent = walk_north(quarter(), each([], [Evidence.bearing]), pin)
  expect by_tangent.end == pin
  expect overridden(by_tangent) is [:figure(:radius, _, radius), :figure(:arc, _, _)]
    and radius.is_near(120.0, 1e-9)
  by_radius = walk_north(quarter(), [:artificial, :distance], pin)
  expect by_radius.end == pin
  expect overridden(by_radius) is [:figure(:arc, _, _), :tangent(_, _)]
}

test "on paper the pin is missed" {
  step = walk_north(quarter(), [:bearing, :distance], at(120.0, 120.0))
  expect is_at(step.end, 100.0, 100.0) and overridden(step) is [:landmark(_, _)]
}

test "a radius that can't span the chord gives way" {
  step = walk_north(Curve { ..quarter(), is_tangent: false }, [], at(0.0, 300.0))
  expect overridden(step) is [:figure(:radius, _, radius), _] and radius.is_near(150.0, 1e-9)
}

test "a pin on the wrong side breaks the tangent, if it outranks it" {
  expect overridden(walk_north(quarter(), [], at(100.0, -100.0))) is [:tangent(_, _)]
  expect walk_north(quarter(), [:bearing], at(100.0, -100.0)) fails :wrong_side
}

test "a half circle keeps its length on a grid with large coordinates" {
  half = Curve { side: :right, radius: 20_000.0, is_tangent: true, delta: pi }
  step = half.walk(rules_from([]), at(13_456_789.1, 2_345_678.9), F64(each(1..20)), none, none)
  expect step.overrides.is_empty() and step.edges[0].length().is_near(20_000.0 * pi, 1e-4)
}

test "a curve that's cut to nothing by a pin underfoot hasn't turned at all" {
  delta = each(90.0, 270.0, 359.999).to_radians()
  step = walk_north(Curve { side: :right, radius: 100.0, delta }, [], at(0.0, 0.0))
  expect step.edges[0].length() == 0.0 and overridden(step) == [:delta(delta, 0.0)]
}

test "a chord bearing yields to a pin that outranks it, and otherwise holds" {
  curve = Curve { side: :right, radius: 100.0, chord: 100.0 }
  mark = Mark { kind: :artificial, at: at(60.0, 80.0) }
  by_pin = curve.walk(rules_from([]), at(0.0, 0.0), none, 0.0, mark)
  expect by_pin.end == mark.at
  expect overridden(by_pin) == [:bearing(0.0, 80.0.atan2(60.0))]
  by_bearing = curve.walk(rules_from([:bearing]), at(0.0, 0.0), none, 0.0, mark)
  expect is_at(by_bearing.end, 60.0, 0.0)
  expect overridden(by_bearing) is [:figure(:chord, _, _), :landmark(_, _)]
}

test "a chord bearing beats the tangent" {
  step = quarter().walk(rules_from([]), at(0.0, 0.0), 0.0, pi / 2.0, none)
  expect is_at(step.end, 0.0, 141.42135624)
  expect overridden(step) is [:tangent(_, walked)] and walked.is_near(pi / 4.0, 1e-9)
}

test "a kept curve toward a pin underfoot has no direction" {
  expect walk_north(
    Curve { ..quarter(), is_tangent: false },
    [:distance],
    at(0.0, 0.0),
  ) fails :no_direction
}

test "a curve of over half a circle stays one when a pin moves its end" {
  step = walk_north(Curve { side: :right, radius: 100.0, delta: 1.5 * pi }, [], at(0.0, 100.0))
  expect overridden(step) is [:delta(_, walked)] and walked.is_near(5.0 * pi / 3.0, 1e-9)
}

test "a pin that's barely to the curve's side still keeps its tangent" {
  step = walk_north(quarter(), [:bearing], at(100.0, 0.02))
  expect step.edges[0].start_heading().is_near(0.0, 1e-9)
}

test "a pin within the tolerance of a half circle's end leaves it a half circle" {
  half = Curve { side: :right, radius: 1000.0, delta: pi }
  step = walk_north(half, [], at(0.0, 1999.995))
  expect step.edges[0].length().is_near(1000.0 * pi, 0.01) and step.overrides.is_empty()
}

type Radius = Int where 10 <= it <= 20_000
type Degrees = Int where 1 <= it <= 359

test "a pin that agrees with a curve overrides nothing, whatever its angle" (
  first: List<Evidence>,
  radius: Radius,
  toward: Degrees,
  is_tangent: Bool,
) {
  for degrees in 1..360 {
    called = Curve { side: :right, radius: F64(radius), delta: F64(degrees).to_radians() }
    on_paper = walk_north(Curve { ..called, is_tangent: true }, [], none)
    curve = Curve { ..called, is_tangent, arc: on_paper.edges[0].length() }
    step = walk_north(curve, first, on_paper.end.moved(F64(toward).to_radians(), 0.003))
    expect step.overrides.is_empty()
  }
}
