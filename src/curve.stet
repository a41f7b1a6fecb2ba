// Walks a call along a circular curve. Its chord is settled like a straight call, and then the arc
// is drawn over that chord.
import math { pi, tau }
import ./course { Course }
import ./geometry { Edge, Point, angle_between, noise }
import ./precedence { Evidence }
import ./rules { Mark, Rules, is_fixed_by }
import ./step { Discrepancy, Figure, Obstacle, Override, Step }

pub table Side | sign: F64 {
  left         | -1.0
  right        | 1.0
}

// The radius, arc, delta and chord all count as distance. Being tangent counts as a bearing.
pub data Curve {
  side: Side,
  radius: F64,
  is_tangent: Bool = false,
  arc: F64? = none,
  delta: F64? = none,
  chord: F64? = none,
}

// The angle that the curve turns through: by its arc, or else its delta, or else its chord. Returns
// none if that doesn't describe part of a circle.
pub fn Curve.called_angle(self) -> F64? {
  angle = @arc.map(arc => arc / @radius) else @delta else @angle_over(try @chord)
  if angle is some(found) and 0.0 < found < tau { found } else { none }
}

fn Curve.chord_under(self, angle: F64) -> F64 { 2.0 * @radius * (angle / 2.0).sin() }

// The smaller angle that spans a chord, if the circle is wide enough to have that chord.
fn Curve.angle_over(self, chord: F64) -> F64? {
  if chord > 2.0 * @radius + noise { return none }
  2.0 * min(chord / (2.0 * @radius), 1.0).asin()
}

// The end lies a chord away, on the chord bearing or else half the angle off the tangent.
pub spec fn Curve.ends_as_measured(
  self,
  from: Point,
  heading: F64?,
  chord_bearing: F64?,
  end: Point,
) -> Bool {
  angle = @called_angle() else return false
  chord = 2.0 * @radius * (angle / 2.0).sin()
  if chord_bearing is some(bearing) { return identical(end, from.moved(bearing, chord)) }
  not @is_tangent
    or (heading is some(start)
      and identical(end, from.moved(start + @side.sign * angle / 2.0, chord)))
}

// The arc that a measured curve's own figures draw. Returns none if it needs a heading and has
// none.
pub fn Curve.plot(self, from: Point, heading: F64?, chord_bearing: F64?) -> Edge? {
  angle = @called_angle() else panic("the parser checks a curve's figures")
  bearing = try (chord_bearing else heading.map(start => start + @side.sign * angle / 2.0))
  Edge { from, to: from.moved(bearing, @chord_under(angle)), sweep: @side.sign * angle }
}

// The step is one arc, and it shows each instruction that this arc doesn't meet.
pub spec fn Curve.is_shown_by(
  self,
  step: Step,
  rules: Rules,
  from: Point,
  heading: F64?,
  chord_bearing: F64?,
  mark: Mark?,
) -> Bool {
  [edge] = step.edges else return false
  identical(edge.from, from)
    and identical(edge.to, step.end)
    and @figures_are_shown(step, rules, edge)
    and step.answers_for_bearing(rules, chord_bearing, from)
    and step.answers_for_mark(rules, mark)
    and (not @is_tangent
      or (heading is some(called) and answers_for_tangent(step, rules, called, edge)))
}

// An edge with no circle has no radius to compare, but its other figures are still held to it.
spec fn Curve.figures_are_shown(self, step: Step, rules: Rules, edge: Edge) -> Bool {
  (if edge.circle() is some(circle) {
    answers_for(step, rules, :radius, @radius, circle.radius)
  } else {
    true
  })
    and answers_for(step, rules, :arc, @arc, edge.length())
    and answers_for(step, rules, :chord, @chord, edge.chord())
    and @answers_for_delta(step, rules, edge)
}

spec fn answers_for(step: Step, rules: Rules, figure: Figure, length: F64?, walked: F64) -> Bool {
  called = length else return true
  not ((walked - called).abs() > rules.tolerance) or step.shows(:figure(figure, called, walked))
}

// Two angles conflict if they'd give arcs of the called radius that differ in length.
spec fn Curve.answers_for_delta(self, step: Step, rules: Rules, edge: Edge) -> Bool {
  called = @delta else return true
  walked = if edge.circle() is none { edge.chord() / @radius } else { edge.sweep.abs() }
  not ((walked * @radius - called * @radius).abs() > rules.tolerance)
    or step.shows(:delta(called, walked))
}

spec fn answers_for_tangent(step: Step, rules: Rules, called: F64, edge: Edge) -> Bool {
  not rules.directions_conflict(called, edge.start_heading(), edge.chord())
    or step.shows(:tangent(called, edge.start_heading()))
}

// `heading` is the one that a tangent takes from the calls before.
pub fn Curve.walk(
  self,
  rules: Rules,
  from: Point,
  heading: F64?,
  chord_bearing: F64?,
  mark: Mark?,
) -> Step {
  // A landmark that ranks above distance always beats the curve's figures.
  claim if succeeds and mark is some(found) and rules.ranking.outranks(found.kind, :distance) {
    is_fixed_by(found, rules.ranking, from, chord_bearing, result.end)
  }

  // Only a tangent can make it refuse such a landmark.
  claim if mark is some(found)
      and rules.ranking.outranks(found.kind, :distance)
      and (not @is_tangent
        or (heading is not none and not rules.ranking.outranks(:bearing, found.kind))) {
    succeeds
  }

  // Nothing weaker moves a measured curve, which includes one back to the beginning.
  claim if succeeds
      and not (mark is some(found)
        and (rules.ranking.outranks(found.kind, :bearing)
          or rules.ranking.outranks(found.kind, :distance))) {
    @ends_as_measured(from, heading, chord_bearing, result.end)
  }

  // This holds whatever the ranking.
  claim if succeeds {
    @is_shown_by(result, rules, from, heading, chord_bearing, mark)
  }

  if @is_tangent and heading is none { fail Obstacle.no_tangent }
  tangent = if @is_tangent { heading } else { none }
  angle = @called_angle() else panic("the parser checks a curve's figures")
  course = Course {
    bearing: chord_bearing else tangent.map(start => start + @side.sign * angle / 2.0),
    distance: @chord_under(angle),
    mark,
  }

  edge = if tangent is some(start)
      and chord_bearing is none
      and mark is some(found)
      and rules.ranking.outranks(found.kind, :distance) {
    @tangent_arc_to(rules, from, start, found, angle)
  } else {
    end = course.end(rules.ranking, from) else fail Obstacle.no_direction
    @arc_between(rules, from, end, angle)
  }

  var overrides = @figure_overrides(rules, edge, course.mark_above(rules.ranking, :distance))

  // A course's bearing that only comes from the tangent isn't one that the deed gives.
  if chord_bearing is not none and course.missed_bearing(rules, from, edge.to) is some(missed) {
    overrides.push(missed)
  }

  if tangent is some(called) and not leaves_on(rules, edge, called) {
    discrepancy = Discrepancy.tangent(called, edge.start_heading())
    overrides.push(Override { discrepancy, prevailing: course.mark_above(rules.ranking, :bearing) })
  }

  if course.missed_mark(rules, edge.to) is some(missed) { overrides.push(missed) }
  step = Step { edges: [edge], end: edge.to, overrides }

  // One kind of instruction at a time is much quicker to prove than all of them at once.
  prove @figures_are_shown(step, rules, edge)
  prove step.answers_for_bearing(rules, chord_bearing, from)
  prove step.answers_for_mark(rules, mark)
  prove if tangent is some(called) { answers_for_tangent(step, rules, called, edge) }
  step
}

// Keeps the radius, unless the ends are too far apart for it, when it draws a half circle.
fn Curve.arc_between(self, rules: Rules, from: Point, to: Point, called_angle: F64) -> Edge {
  // Around a half circle, keeping the radius would turn a hair's difference in the chord into feet
  // of arc. So there, a chord that's as called keeps the angle, and the radius takes up the hair.
  is_as_called = not rules.conflict(@chord_under(called_angle), from.distance_to(to))
  if is_as_called and 0.5 * pi < called_angle < 1.25 * pi {
    return Edge { from, to, sweep: @side.sign * called_angle }
  }

  smaller = @angle_over(from.distance_to(to)) else pi
  Edge { from, to, sweep: @side.sign * if called_angle > pi { tau - smaller } else { smaller } }
}

fn leaves_on(rules: Rules, edge: Edge, heading: F64) -> Bool {
  not rules.directions_conflict(heading, edge.start_heading(), edge.chord())
}

// A tangent curve's chord bearing comes from its length, so it can't stand against a landmark that
// outranks distance. The curve runs to the landmark, and keeps the stronger of tangent and radius.
fn Curve.tangent_arc_to(
  self,
  rules: Rules,
  from: Point,
  heading: F64,
  mark: Mark,
  called_angle: F64,
) -> Edge {
  by_radius = @arc_between(rules, from, mark.at, called_angle)
  if leaves_on(rules, by_radius, heading) or rules.ranking.outranks(:distance, :bearing) {
    return by_radius
  }

  if from.ahead(heading + @side.sign * pi / 2.0, mark.at) > rules.tolerance {
    return Edge { from, to: mark.at, sweep: 2.0 * angle_between(heading, from.bearing_to(mark.at)) }
  }

  if rules.ranking.outranks(:bearing, mark.kind) { fail Obstacle.wrong_side }
  by_radius
}

// An edge with no circle is drawn as its chord, however far it was meant to turn.
fn Curve.drawn_angle(self, edge: Edge) -> F64 {
  if edge.circle() is none { edge.chord() / @radius } else { edge.sweep.abs() }
}

fn Curve.figure_overrides(
  self,
  rules: Rules,
  edge: Edge,
  prevailing: [Evidence],
) -> List<Override> {
  var found = List<Discrepancy>()
  if edge.circle() is some(circle) and rules.conflict(@radius, circle.radius) {
    found.push(:figure(Figure.radius, @radius, circle.radius))
  }

  if @arc is some(called) and rules.conflict(called, edge.length()) {
    found.push(:figure(Figure.arc, called, edge.length()))
  }

  if @delta is some(called) and rules.conflict(called * @radius, @drawn_angle(edge) * @radius) {
    found.push(:delta(called, @drawn_angle(edge)))
  }

  if @chord is some(called) and rules.conflict(called, edge.chord()) {
    found.push(:figure(Figure.chord, called, edge.chord()))
  }

  found.map(discrepancy => Override { discrepancy, prevailing })
}
