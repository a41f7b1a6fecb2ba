// Measures how far apart two lines lie. A line is one or more edges.
import ./geometry { Edge, Point }

// The greatest distance from an end or the middle of an edge, on either line, to the nearest point
// of the other line.
pub fn separation(first: [Edge], second: [Edge]) -> F64 {
  require first.size > 0, second.size > 0

  max(farthest(first, second), farthest(second, first))
}

fn farthest(line: [Edge], other: [Edge]) -> F64 {
  var greatest = 0.0
  for edge in line {
    for point in [edge.from, edge.point_at(0.5), edge.to] {
      greatest = max(greatest, distance_to(other, point))
    }
  }

  greatest
}

fn distance_to(line: [Edge], point: Point) -> F64 {
  var least = F64.infinity()
  for edge in line {
    least = min(least, edge.nearest_point(point).distance_to(point))
  }

  least
}
