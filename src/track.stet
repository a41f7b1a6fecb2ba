// Where a call gets onto a neighbor's line, and where it next passes a place.
//
// The line may pass a place more than once, and a corner that the call names chooses the pass. From
// one named corner to another the edges are counted, since a short one can't be told from no
// distance at all.
import ./border { Border, Station }
import ./deed { Direction }
import ./geometry { Point }
import ./outline { Outline }

pub data Track {
  // This runs in the direction of travel.
  border: Border,
  // The corners that the call names for its ends, each by the number of edges before it. As in a
  // station, the end keeps counting on a later lap.
  start_corner: Size? = none,
  end_corner: Size? = none,
  // The call names both, and the line leads from the one to the other.
  is_counted: Bool = false,
}

// `from` and `to` are the numbers that the deed gives, for ends that are the neighbor's corners.
pub fn Track.new(
  neighbor: Outline,
  direction: Direction,
  from: Int?,
  to: Int?,
  tolerance: F64,
) -> Track {
  border = if direction is :forward { neighbor.border() } else { neighbor.border().reversed() }
  size = border.edges.size
  laps = match (from, to, direction) {
    (some(start), some(end), :forward) => laps_between(neighbor, start, end, tolerance)
    (some(start), some(end), :backward) => laps_between(neighbor, end, start, tolerance)
    else => none
  }

  Track {
    border,
    start_corner: from.map(number => edges_before(neighbor, number, direction, size)),
    end_corner: to.map(number => {
      edges_before(neighbor, number, direction, size) + (laps else 0) * size
    }),
    is_counted: laps is not none,
  }
}

// How many of the line's edges come before a numbered corner, in the direction of travel.
fn edges_before(neighbor: Outline, number: Int, direction: Direction, edge_count: Size) -> Size {
  forward = neighbor.steps[..number - 1].sum(step => step.edges.size)
  if direction is :forward { forward } else { edge_count - forward }
}

// How many new laps begin on the way forward from one numbered corner to another. It's once around
// a parcel to the same corner, and its last is the same as its first unless there's a gap. Returns
// none if a boundary doesn't have the second corner after the first.
fn laps_between(neighbor: Outline, from: Int, to: Int, tolerance: F64) -> Size? {
  if from < to { return 0 }
  if neighbor.is_open { return none }
  is_same = from == neighbor.steps.size + 1 and to == 1 and not neighbor.has_gap(tolerance)
  if is_same { 2 } else { 1 }
}

// Where someone at a point gets onto the line. A counted call starts at its own corner if that's
// within the tolerance, even if another is nearer. Otherwise it's the named or else the first pass
// through the nearest place.
pub fn Track.first_pass(self, point: Point, tolerance: F64) -> Station {
  claim @border.is_at(result, @border.locate(point, tolerance), tolerance)
    or (@is_counted
      and result.fraction == 0.0
      and @start_corner == result.edge
      and @border.point(result).distance_to(point) <= tolerance)

  if @is_counted and @start_corner is some(corner) {
    own = Station { edge: corner }
    if @border.point(own).distance_to(point) <= tolerance { return own }
  }

  nearest = @border.locate(point, tolerance)
  passes = @border.passes(nearest, tolerance)

  // The end of an open border leads nowhere, so it isn't chosen.
  named = passes.first_where(pass => {
    @is_corner(pass, @start_corner) and pass.edge < @border.edges.size
  })

  named else @border.first_of(passes, nearest, tolerance)
}

// Where someone who walks on from `start` next passes the place that's nearest to a point. On a
// ring, that may be a whole lap away, as it is if they're there already. If they name a corner
// that's still ahead, they go on to that pass.
pub fn Track.next_pass(self, start: Station, point: Point, tolerance: F64) -> Station {
  // Unless the edges are counted, it's the nearest place, or that lies behind on an open border.
  spec located = @border.locate(point, tolerance)
  claim if @edges_to_end(start) is some(count) {
    result.edge == start.edge + count and result.fraction == 0.0
  } else {
    @border.is_at(result, located, tolerance)
      or (not @border.is_ring and located.edge <= start.edge and identical(result, start))
  }

  if @edges_to_end(start) is some(count) { return Station { edge: start.edge + count } }
  nearest = @border.locate(point, tolerance)
  passes = @border.passes(nearest, tolerance)
  first = passes.find_where(pass => {
    start.is_before(pass) and @border.length(start, pass) > tolerance
  })

  ahead = passes[(first else passes.size)..]
  if ahead.first_where(pass => @is_corner(pass, @end_corner)) is some(named) { return named }
  if @border.is_ring
      and passes.find_where(pass => @border.completes_lap(start, pass, tolerance)) is some(lap) {
    return @border.first_of(passes[lap..], nearest, tolerance)
  }

  if not ahead.is_empty() { return @border.first_of(ahead, nearest, tolerance) }
  if @border.is_ring { panic("a ring passes each of its places on every lap") }
  if start.is_before(nearest) { nearest } else { start }
}

// How many edges a counted call walks, if it did get onto the line at its own corner.
fn Track.edges_to_end(self, start: Station) -> Size? {
  if not (@is_counted and @is_corner(start, @start_corner)) { return none }
  (try @end_corner) - (try @start_corner)
}

// Whether a station is at this corner, on any lap.
fn Track.is_corner(self, station: Station, corner: Size?) -> Bool {
  index = corner else return false
  count = @border.corner_count()
  station.fraction == 0.0 and station.edge % count == index % count
}
