// A neighbor's boundary, and the places on it.
import math { pi }
import ./geometry { Edge, Point, noise }

// Each edge starts where the one before it ends. In a ring, the first starts where the last ends.
pub data Border { edges: List<Edge>, is_ring: Bool } where edges.size > 0

// A place that's `fraction` of the way along an edge, which is less than 1. So a corner is the
// start of the edge after it. In a ring, `edge` keeps counting on a second lap.
pub data Station { edge: Size, fraction: F64 = 0.0 }

pub fn Station.is_before(self, other: Station) -> Bool {
  @edge < other.edge or (@edge == other.edge and @fraction < other.fraction)
}

pub fn Border.corner_count(self) -> Size {
  if @is_ring { @edges.size } else { @edges.size + 1 }
}

pub fn Border.edge(self, index: Size) -> Edge { @edges[index % @edges.size] }

pub spec fn Border.has_point(self, point: Point) -> Bool {
  any edge in @edges {
    identical(point, edge.from)
      or identical(point, edge.to)
      or any fraction: F64 { identical(point, edge.point_at(fraction)) }
  }
}

pub fn Border.point(self, station: Station) -> Point {
  claim @has_point(result)

  // A corner is the neighbor's own point, and isn't worked out again.
  claim if station.fraction == 0.0 {
    if @is_ring or station.edge != @edges.size {
      identical(result, @edges[station.edge % @edges.size].from)
    } else {
      identical(result, @edges[@edges.size - 1].to)
    }
  }

  if station.edge == @edges.size and not @is_ring { return @edges[@edges.size - 1].to }
  @edge(station.edge).point_at(station.fraction)
}

// The station is the nearest point of an edge that no other edge is nearer than, or else it's a
// corner within the tolerance of that point.
pub spec fn Border.is_near(self, station: Station, point: Point, tolerance: F64) -> Bool {
  any edge in @edges {
    foot = edge.nearest_point(point)
    (every other in @edges {
      not (other.nearest_point(point).distance_to(point) < foot.distance_to(point))
    })
      and (identical(@point(station), foot)
        or (station.fraction == 0.0 and @point(station).distance_to(foot) <= tolerance))
  }
}

// The place that's nearest to a point. One that's within the tolerance of a corner is that corner.
pub fn Border.locate(self, point: Point, tolerance: F64) -> Station {
  claim @is_near(result, point, tolerance)

  index = @edges.find_min_by(edge => edge.nearest_point(point).distance_to(point))
    else panic("a border has an edge")
  fraction = @edges[index].nearest_fraction(point)
  foot = @edges[index].point_at(fraction)
  corners = List.filled_by(@corner_count(), i => @point(Station { edge: i }).distance_to(foot))
  corner = corners.find_min_by(distance => distance) else panic("a border has a corner")
  if corners[corner] <= tolerance { return Station { edge: corner } }
  Station { edge: index, fraction }
}

// Where a call "to the line" is aimed: the first place at which its bearing meets the border, or
// else the corner or nearest place that it misses least. Misses within the tolerance of the least
// are equal, and the one nearest the start wins. With no bearing, it's the nearest place.
pub fn Border.aim(self, from: Point, bearing: F64?, tolerance: F64) -> Point {
  claim @has_point(result)

  nearest = @point(@locate(from, tolerance))
  heading = bearing else return nearest
  crossings = @edges.flat_map(edge => contacts(edge, from, heading, tolerance).filter(point => {
    from.ahead(heading, point) > tolerance
      and edge.nearest_point(point).distance_to(point) <= tolerance
  }))

  if crossings.min_by(point => from.ahead(heading, point)) is some(first) {
    return @point(@locate(first, tolerance))
  }

  candidates = [nearest] + @edges.flat_map(edge => [edge.from, edge.to])
  least =
    candidates.map(point => miss(from, heading, point)).min() else panic("there's a candidate")
  candidates.min_by(point => {
    is_worse = miss(from, heading, point) > least + tolerance
    (is_worse, from.distance_to(point))
  }) else panic("there's a candidate")
}

fn miss(from: Point, heading: F64, point: Point) -> F64 {
  from.abreast(heading, point).distance_to(point)
}

// A line of sight goes on forever, but `meetings` takes its direction from an edge's two ends. This
// far apart, rounding the ends hardly turns it, even at the largest coordinates.
const sight_feet = 1e6

// Where a line of sight could meet an edge: where it crosses that edge's line or circle, where it
// comes nearest to a circle that it doesn't cross, or at the ends of an edge that it runs along.
fn contacts(edge: Edge, from: Point, heading: F64, tolerance: F64) -> List<Point> {
  crossings = Edge { from, to: from.moved(heading, sight_feet) }.meetings(edge)
  if edge.circle() is some(circle) {
    return if crossings.is_empty() { [from.abreast(heading, circle.center)] } else { crossings }
  }

  ends: List<Point> = [edge.from, edge.to]
  is_along = ends.all(end => from.ahead(heading + pi / 2.0, end).abs() <= tolerance)
  if is_along { ends } else { crossings }
}

// The same border, for walking the other way.
pub fn Border.reversed(self) -> Border {
  claim result.edges.size == @edges.size and result.is_ring == @is_ring
  claim every i, edge in result.edges {
    identical(edge.from, @edges[@edges.size - 1 - i].to)
      and identical(edge.to, @edges[@edges.size - 1 - i].from)
      and identical(edge.sweep, -@edges[@edges.size - 1 - i].sweep)
      and edge.is_called == @edges[@edges.size - 1 - i].is_called
  }

  last = @edges.size - 1
  Border { edges: List.filled_by(@edges.size, i => @edges[last - i].reversed()), is_ring: @is_ring }
}

// The stretch from one station to a later one. Whole edges are copied, and never worked out again.
pub fn Border.between(self, start: Station, stop: Station) -> List<Edge> {
  // No corner is skipped, and each edge that lies wholly between the stations is the neighbor's
  // own.
  claim result.size == max(stop.edge + Int(stop.fraction > 0.0) - start.edge, 0)
  claim every i, edge in result {
    if (i > 0 or start.fraction == 0.0) and start.edge + i < stop.edge {
      identical(edge, @edges[(start.edge + i) % @edges.size])
    }
  }

  // A part of an edge still ends at the neighbor's own corner, where it reaches one.
  claim every i, edge in result {
    if start.edge + i < stop.edge {
      identical(edge.to, @edges[(start.edge + i) % @edges.size].to)
    }
  }

  claim every i, edge in result {
    if i > 0 or start.fraction == 0.0 {
      identical(edge.from, @edges[(start.edge + i) % @edges.size].from)
    }
  }

  // Not even a part of a gap or a connecting line passes for a line that's called.
  claim every i, edge in result {
    edge.is_called == @edges[(start.edge + i) % @edges.size].is_called
  }

  end = if stop.fraction > 0.0 { stop.edge + 1 } else { stop.edge }
  var stretch = List<Edge>()
  for index in start.edge..end {
    from = if index == start.edge { start.fraction } else { 0.0 }
    to = if index == stop.edge { stop.fraction } else { 1.0 }
    stretch.push(@edge(index).part(from, to))
  }

  stretch
}

pub fn Border.length(self, start: Station, stop: Station) -> F64 {
  @between(start, stop).sum(edge => edge.length())
}

// The station is at the same place as `nearest`, though it may be on another pass.
pub spec fn Border.is_at(self, station: Station, nearest: Station, tolerance: F64) -> Bool {
  apart = @point(station).distance_to(@point(nearest))
  identical(@point(station), @point(nearest)) or apart <= tolerance or apart <= noise
}

// Each station at which the border goes through the same place as `nearest`, in order. A ring is
// gone around three times, since a pass can straddle the end of a lap.
pub fn Border.passes(self, nearest: Station, tolerance: F64) -> List<Station> {
  claim every station in result { @is_at(station, nearest, tolerance) }

  // Only a corner gets the tolerance, or the two sides of a narrow point would count as one line.
  place = @point(nearest)
  reach = if nearest.fraction == 0.0 { tolerance } else { noise }
  var found = List<Station>()
  for index in 0..@corner_count() {
    station = if index == nearest.edge {
      nearest
    } else {
      @station_by(index, place, reach) else continue
    }

    if station == nearest or @point(station).distance_to(place) <= reach { found.push(station) }
  }

  if not @is_ring { return found }
  again = found.map(station => @lap_after(station))
  found + again + again.map(station => @lap_after(station))
}

// The station from this corner up to the next that could be at a place. A corner is preferred.
fn Border.station_by(self, corner: Size, place: Point, reach: F64) -> Station? {
  start = Station { edge: corner }
  if @point(start).distance_to(place) <= reach { return start }
  edge = try @edges.get(corner)
  if edge.to.distance_to(place) <= reach { return none }
  Station { edge: corner, fraction: edge.nearest_fraction(place) }
}

fn Border.lap_after(self, station: Station) -> Station {
  claim if @is_ring { identical(@point(result), @point(station)) }

  Station { ..station, edge: station.edge + @edges.size }
}

// Whether `stop` is one lap on from `start`, to within the tolerance.
pub fn Border.completes_lap(self, start: Station, stop: Station, tolerance: F64) -> Bool {
  lap = @lap_after(start)
  apart = if stop.is_before(lap) { @length(stop, lap) } else { @length(lap, stop) }
  start.is_before(stop) and apart <= tolerance
}

// Short edges can put several corners in the first pass, and then it's the one nearest the place.
pub fn Border.first_of(self, passes: [Station], nearest: Station, tolerance: F64) -> Station {
  claim any pass in passes { identical(result, pass) }

  count = passes.find_where(pass => @length(passes[0], pass) > 2.0 * tolerance) else passes.size
  passes[..count].min_by(pass => @point(pass).distance_to(@point(nearest)))
    else panic("a border passes its own places")
}

// Walks a distance from `start`, and returns what's left of it if the border ends first. A ring is
// taken to end at the first corner after a whole lap. A distance that's within the tolerance of a
// corner stops at the nearest one.
pub fn Border.advance(self, start: Station, distance: F64, tolerance: F64) -> (Station, F64) {
  end = if @is_ring { start.edge + @edges.size + 1 } else { @edges.size }
  var left = distance + start.fraction * @edge(start.edge).length()
  for index in start.edge..end {
    length = @edge(index).length()
    if left < length - tolerance {
      return (Station { edge: index, fraction: left / length }, 0.0)
    }

    is_next_nearer = index + 1 < end and left - length > @edge(index + 1).length() / 2.0
    if left <= length + tolerance and not is_next_nearer {
      return (Station { edge: index + 1 }, 0.0)
    }

    left -= length
  }

  (Station { edge: end }, left)
}
