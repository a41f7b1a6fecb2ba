// Which way a walker faces, and what lies straight on from there.
//
// There are two answers, which differ after a gap or a connecting line. A tangent curve was written
// to continue a line of some deed, so it passes over those. Going straight on only lengthens the
// way that was walked, so it follows them. For both, an edge within the tolerance is too short to
// give a direction.
import ./border { Border, Station }
import ./geometry { Edge, Point, noise }

// A landmark is straight ahead up to this many degrees off, since a pin is seldom set just on a
// side continued. The figure is our own choice, and README.md gives it.
const ahead_degrees = 15.0

// The line has turned away if it's more than twice that far off. A landmark that's straight ahead
// is then nearer in direction to the old side continued than to the line.
const turned_away_degrees = 2.0 * ahead_degrees

// The heading that a tangent curve takes from these edges, in a walk or in a fit's plot.
pub fn tangent_after(edges: [Edge], tolerance: F64) -> F64? {
  claim if result is some(heading) {
    any edge in edges { edge.is_called and identical(heading, edge.end_heading()) }
  }

  claim if edges.any(edge => edge.is_called and edge.chord() > tolerance) { result is not none }

  edges.last_where(edge => edge.is_called and edge.chord() > tolerance)?.end_heading()
}

// The heading for going straight on from a corner.
pub fn straight_ahead(border: Border, corner: Size, tolerance: F64) -> F64? {
  for index in reverse 0..corner {
    if border.edge(index).length() > tolerance { return border.edge(index).end_heading() }
  }

  none
}

// How far past a corner a point lies, for someone who gets there and keeps straight on.
pub fn overshoot(border: Border, station: Station, point: Point, tolerance: F64) -> F64 {
  if station.fraction > 0.0 { return 0.0 }
  heading = straight_ahead(border, station.edge, tolerance) else return 0.0
  max(border.point(station).ahead(heading, point), 0.0)
}

// The corner to leave at for a point, if the border turns away from it on the way to `stop`, its
// nearest place. It's the last corner that has the point straight ahead. A gap or a connecting line
// points wherever an error fell, so it's no reason to leave early.
pub fn straight_on(
  border: Border,
  start: Station,
  stop: Station,
  point: Point,
  tolerance: F64,
) -> Station? {
  claim if result is some(corner) {
    corner.fraction == 0.0 and start.edge < corner.edge <= stop.edge
  }

  foot = border.point(stop)
  if foot.distance_to(point) <= tolerance { return none }
  for index in reverse start.edge..stop.edge {
    side = border.edge(index)
    if not (side.is_called and side.length() > tolerance and faces(side, point, ahead_degrees)) {
      continue
    }

    if side.to.distance_to(foot) <= tolerance or faces(side, foot, turned_away_degrees) {
      return none
    }

    return Station { edge: index + 1 }
  }

  none
}

// Whether a point is within some degrees of straight ahead at a side's end. Rounding can't tip it.
fn faces(side: Edge, point: Point, degrees: F64) -> Bool {
  side.to.ahead(side.end_heading(), point) + noise
    >= side.to.distance_to(point) * degrees.to_radians().cos()
}
