// Measures how far apart two lines lie. A line is one or more edges.
//
// A call along a creek can have tens of thousands of edges, which is too many to measure every
// point against. So a line is halved again and again, and a half that's too far off is passed over.
import ./geometry { Edge, Point, noise }

// The greatest distance from an end or the middle of an edge, on either line, to the nearest point
// of the other line.
pub fn separation(first: [Edge], second: [Edge]) -> F64 {
  require first.size > 0, second.size > 0

  if first == second { return 0.0 }
  max(farthest(first, Stretch(second)), farthest(second, Stretch(first)))
}

fn farthest(line: [Edge], other: Stretch) -> F64 {
  var greatest = 0.0
  for edge in line {
    for point in ends_and_middle(edge) {
      greatest = max(greatest, other.nearest(point, F64.infinity(), near_enough: greatest))
    }
  }

  greatest
}

fn ends_and_middle(edge: Edge) -> [Point; 3] { [edge.from, edge.point_at(0.5), edge.to] }

// On a vast arc, rounding can put the nearest point feet away from one of the arc's own. So those
// aren't measured, or an edge that both lines share could seem to move.
fn distance_from(edge: Edge, point: Point) -> F64 {
  if ends_and_middle(edge).has(point) { 0.0 } else { edge.nearest_point(point).distance_to(point) }
}

// A part of a line, all of which lies within `reach` of `center`.
type Stretch { center: Point, reach: F64, contents: Contents }

type Contents = edge(Edge) | halves(Stretch, Stretch)

fn Stretch.new(edges: [Edge]) -> Stretch {
  require edges.size > 0

  if edges is [edge] {
    return Stretch { center: edge.point_at(0.5), reach: edge.length() / 2.0, contents: :edge(edge) }
  }

  (first, second) = (Stretch(edges[..edges.size / 2]), Stretch(edges[edges.size / 2..]))
  Stretch {
    center: (first.center + second.center) / 2.0,
    reach: first.center.distance_to(second.center) / 2.0 + max(first.reach, second.reach),
    contents: :halves(first, second),
  }
}

// No part of the stretch is nearer to the point than this.
fn Stretch.clearance(self, point: Point) -> F64 { @center.distance_to(point) - @reach - noise }

// The distance to the stretch's nearest point, or `so_far` if that's less. The search stops early
// at any distance that's `near_enough`.
fn Stretch.nearest(self, point: Point, so_far: F64, near_enough: F64) -> F64 {
  if so_far <= near_enough or so_far <= @clearance(point) { return so_far }
  match @contents {
    :edge(edge) => min(so_far, distance_from(edge, point))
    :halves(first, second) => if first.clearance(point) <= second.clearance(point) {
      second.nearest(point, first.nearest(point, so_far, near_enough), near_enough)
    } else {
      first.nearest(point, second.nearest(point, so_far, near_enough), near_enough)
    }
  }
}
