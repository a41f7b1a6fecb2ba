// Points, straight lines and circular arcs on a flat grid. Lengths are in feet. Angles are in
// radians, and a bearing is measured clockwise from north.
import math { pi, tau }

// A length that's too small to be anything but rounding in the arithmetic.
pub const noise = 1e-6

pub data Point { north: F64, east: F64 }

pub Point is vector

pub fn Point.distance_to(self, other: Point) -> F64 {
  (other.north - @north).hypot(other.east - @east)
}

pub fn Point.bearing_to(self, other: Point) -> F64 {
  (other.east - @east).atan2(other.north - @north)
}

pub fn Point.moved(self, bearing: F64, distance: F64) -> Point {
  Point { north: @north + distance * bearing.cos(), east: @east + distance * bearing.sin() }
}

// How far `other` lies ahead of someone who stands here and faces along the bearing.
pub fn Point.ahead(self, bearing: F64, other: Point) -> F64 {
  (other.north - @north) * bearing.cos() + (other.east - @east) * bearing.sin()
}

// The point nearest to `other` that can be reached by walking forward on the bearing.
pub fn Point.abreast(self, bearing: F64, other: Point) -> Point {
  @moved(bearing, max(@ahead(bearing, other), 0.0))
}

// The smaller angle from one bearing to another. It's positive if it's to the right.
pub fn angle_between(from: F64, to: F64) -> F64 { (to - from + pi).floor_mod(tau) - pi }

// A line or an arc. `sweep` is how far its heading turns to the right, so it's 0 for a line.
pub data Edge {
  from: Point,
  to: Point,
  sweep: F64 = 0.0,
  // No deed calls for a gap or a connecting line, and borrowing one doesn't change that. This is
  // for headings. What a report marks is `Step.lists_as_added`.
  is_called: Bool = true,
}

pub data Circle { center: Point, radius: F64 }

pub fn Edge.chord(self) -> F64 { @from.distance_to(@to) }

pub fn Edge.chord_bearing(self) -> F64 { @from.bearing_to(@to) }

pub fn Edge.start_heading(self) -> F64 { @chord_bearing() - @sweep / 2.0 }

pub fn Edge.end_heading(self) -> F64 { @chord_bearing() + @sweep / 2.0 }

// An arc that's too flat to tell from its chord has no circle, as its center can't be placed well.
pub fn Edge.circle(self) -> Circle? {
  if @chord() * @sweep.abs() / 8.0 < noise { return none }
  radius = @chord() / (2.0 * (@sweep / 2.0).sin().abs())
  Circle { center: @from.moved(@start_heading() + (pi / 2.0).copysign(@sweep), radius), radius }
}

pub fn Edge.length(self) -> F64 {
  if @circle() is some(circle) { circle.radius * @sweep.abs() } else { @chord() }
}

pub fn Edge.reversed(self) -> Edge { Edge { ..self, from: @to, to: @from, sweep: -@sweep } }

// The point at a fraction of the way along. At 0 and 1 it's exactly the edge's own end.
pub fn Edge.point_at(self, fraction: F64) -> Point {
  if fraction <= 0.0 { return @from }
  if fraction >= 1.0 { return @to }
  circle = @circle() else return @from + (@to - @from) * fraction
  half_sweep = @sweep * fraction / 2.0
  @from.moved(@start_heading() + half_sweep, 2.0 * circle.radius * half_sweep.sin().abs())
}

// The part between two fractions of the way along.
pub fn Edge.part(self, start: F64, end: F64) -> Edge {
  if start == 0.0 and end == 1.0 { return self }
  Edge { ..self, from: @point_at(start), to: @point_at(end), sweep: @sweep * (end - start) }
}

// The fraction of the way along at which the edge comes nearest to a point.
pub fn Edge.nearest_fraction(self, point: Point) -> F64 {
  if @chord() == 0.0 { return 0.0 }
  circle = @circle() else return (@from.ahead(@chord_bearing(), point) / @chord()).clamp(0.0, 1.0)
  angle = circle.center.bearing_to(point) - circle.center.bearing_to(@from)
  fraction = (angle * @sweep.sign()).floor_mod(tau) / @sweep.abs()
  if fraction <= 1.0 { return fraction }
  if point.distance_to(@from) <= point.distance_to(@to) { 0.0 } else { 1.0 }
}

pub fn Edge.nearest_point(self, point: Point) -> Point { @point_at(@nearest_fraction(point)) }

// Cuts an arc wherever it heads due north, east, south or west, so that each part stays within the
// box that its ends span.
pub fn Edge.quarters(self) -> List<Edge> {
  if @circle() is none { return [self] }
  var parts = List<Edge>(), start = 0.0
  var turned = (-@start_heading() * @sweep.sign()).floor_mod(pi / 2.0)
  while start < 1.0 {
    end = min(turned / @sweep.abs(), 1.0)
    if end > start { parts.push(@part(start, end)) }
    start = end
    turned += pi / 2.0
  }

  parts
}

// Where two edges would meet if lines went on forever and arcs were whole circles.
pub fn Edge.meetings(self, other: Edge) -> List<Point> {
  match (@circle(), other.circle()) {
    (none, none) => lines_meet(self, other)
    (none, some(circle)) => circle.meets_line(@from, @chord_bearing())
    (some(circle), none) => circle.meets_line(other.from, other.chord_bearing())
    (some(circle), some(second)) => circle.meets_circle(second)
  }
}

fn cross(a: Point, b: Point) -> F64 { a.east * b.north - a.north * b.east }

fn lines_meet(a: Edge, b: Edge) -> List<Point> {
  slant = cross(a.to - a.from, b.to - b.from)
  if slant.abs() <= 1e-14 * a.chord() * b.chord() { return [] }
  [a.from + (a.to - a.from) * (cross(b.from - a.from, b.to - b.from) / slant)]
}

fn Circle.meets_line(self, through: Point, bearing: F64) -> List<Point> {
  foot = through.moved(bearing, through.ahead(bearing, @center))
  offset = foot.distance_to(@center)
  if offset > @radius { return [] }
  half_chord = ((@radius - offset) * (@radius + offset)).sqrt()
  [foot.moved(bearing, half_chord), foot.moved(bearing, -half_chord)]
}

fn Circle.meets_circle(self, other: Circle) -> List<Point> {
  apart = @center.distance_to(other.center)
  if apart < noise { return [] }
  bearing = @center.bearing_to(other.center)
  to_common_chord = (apart + (@radius - other.radius) * (@radius + other.radius) / apart) / 2.0
  @meets_line(@center.moved(bearing, to_common_chord), bearing + pi / 2.0)
}
