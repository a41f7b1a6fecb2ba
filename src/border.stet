// A neighbor's boundary, and the places on it.
import ./geometry { Edge, Point }

// Each edge starts where the one before it ends. In a ring, the first starts where the last ends.
pub data Border { edges: List<Edge>, is_ring: Bool } where edges.size > 0

// A place that's `fraction` of the way along an edge, which is less than 1. So a corner is the
// start of the edge after it. In a ring, `edge` keeps counting on a second lap.
pub data Station { edge: Size, fraction: F64 = 0.0 }

pub fn Border.edge(self, index: Size) -> Edge { @edges[index % @edges.size] }

pub fn Border.point(self, station: Station) -> Point {
  if station.edge == @edges.size and not @is_ring { return @edges[@edges.size - 1].to }
  @edge(station.edge).point_at(station.fraction)
}

// The place that's nearest to a point. One that's within the tolerance of a corner is that corner.
pub fn Border.locate(self, point: Point, tolerance: F64) -> Station {
  index = @edges.find_min_by(edge => edge.nearest_point(point).distance_to(point))
    else panic("a border has an edge")
  fraction = @edges[index].nearest_fraction(point)
  foot = @edges[index].point_at(fraction)
  corner_count = if @is_ring { @edges.size } else { @edges.size + 1 }
  corners = List.filled_by(corner_count, i => @point(Station { edge: i }).distance_to(foot))
  corner = corners.find_min_by(distance => distance) else panic("a border has a corner")
  if corners[corner] <= tolerance { return Station { edge: corner } }
  Station { edge: index, fraction }
}

// Where a call "to the line" is aimed: the first place at which its bearing meets the border, or
// else the corner that it passes nearest. With no bearing, it's the nearest place.
pub fn Border.aim(self, from: Point, bearing: F64?, tolerance: F64) -> Point {
  nearest = @point(@locate(from, tolerance))
  heading = bearing else return nearest
  sight = Edge { from, to: from.moved(heading, 1e6) }
  crossings = @edges.flat_map(edge => sight.meetings(edge).filter(point => {
    from.ahead(heading, point) > tolerance
      and edge.nearest_point(point).distance_to(point) <= tolerance
  }))

  if crossings.min_by(point => from.ahead(heading, point)) is some(first) {
    return @point(@locate(first, tolerance))
  }

  candidates = [nearest] + @edges.flat_map(edge => [edge.from, edge.to])
  candidates.min_by(point => from.abreast(heading, point).distance_to(point))
    else panic("there's a candidate")
}
