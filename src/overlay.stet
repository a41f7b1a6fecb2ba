// Lays closed rings over one another, and measures the patches of ground that they cut out.
//
// The ground is sliced into north-south strips at every corner and crossing, so no two edges cross
// within a strip. Shared and doubled lines then need no special care, as they only bound patches
// with no area. Arcs are measured as arcs.
import ./geometry { Circle, Edge, Point }

// A part of a ring, turned to run from west to east.
data Piece {
  edge: Edge,
  circle: Circle?,
  ring: Size,
  // What crossing it northward adds to the number of times that its ring winds around you.
  winding: Int,
}

fn pieces_of(rings: [List<Edge>]) -> List<Piece> {
  var pieces = List<Piece>()

  // Measuring from a nearby point keeps large grid coordinates from costing precision.
  origin = (rings.first_where(ring => not ring.is_empty()) else return [])[0].from
  for ring, edges in rings {
    for whole in edges {
      for part in Edge { ..whole, from: whole.from - origin, to: whole.to - origin }.quarters() {
        if part.from.east == part.to.east { continue }
        is_eastward = part.from.east < part.to.east
        edge = if is_eastward { part } else { part.reversed() }
        winding = if is_eastward { 1 } else { -1 }
        pieces.push(Piece { edge, circle: edge.circle(), ring, winding })
      }
    }
  }

  pieces.sort_by(piece => piece.edge.from.east)
  pieces
}

fn Piece.is_south_of(self, other: Piece) -> Bool {
  max(@edge.from.north, @edge.to.north) < min(other.edge.from.north, other.edge.to.north)
}

// The eastings at which to slice, in order. One too many does no harm.
fn cuts_of(pieces: [Piece]) -> List<F64> {
  var cuts = List<F64>()
  for i, piece in pieces {
    cuts.push(piece.edge.from.east)
    cuts.push(piece.edge.to.east)
    for later in pieces[i + 1..] {
      if later.edge.from.east >= piece.edge.to.east { break }
      if piece.is_south_of(later) or later.is_south_of(piece) { continue }
      for point in piece.edge.meetings(later.edge) {
        if later.edge.from.east < point.east < min(piece.edge.to.east, later.edge.to.east) {
          cuts.push(point.east)
        }
      }
    }
  }

  cuts.sort_by(east => east)
  cuts.dedup()
  cuts
}

fn Piece.north_at(self, east: F64) -> F64 {
  Edge { from, to, sweep, .. } = @edge
  if east == from.east { return from.north }
  if east == to.east { return to.north }
  circle = @circle
    else return from.north + (to.north - from.north) * (east - from.east) / (to.east - from.east)
  across = east - circle.center.east

  // Rounding can put a cut just past the circle's side.
  rise = max((circle.radius - across) * (circle.radius + across), 0.0).sqrt()
  circle.center.north + rise.copysign(sweep)
}

// The area between the piece and the origin's east-west line, within a strip.
fn Piece.area_below(self, west: F64, east: F64) -> F64 {
  from = Point { north: @north_at(west), east: west }
  to = Point { north: @north_at(east), east }
  trapezoid = (from.north + to.north) / 2.0 * (east - west)
  circle = @circle else return trapezoid
  angle = 2.0 * (from.distance_to(to) / (2.0 * circle.radius)).asin()
  trapezoid + (circle.radius.powi(2) / 2.0 * (angle - angle.sin())).copysign(@edge.sweep)
}

// Calls `visit` with how many times each ring winds counterclockwise around a patch, and the
// patch's area. All the ground inside any ring is visited once.
pub fn each_patch(rings: [List<Edge>], visit: fn([Int], F64)) {
  pieces = pieces_of(rings)
  cuts = cuts_of(pieces)
  var active = List<(F64, Size)>(), next = 0, windings = List.filled(rings.size, 0)
  for i in 1..cuts.size {
    (west, east) = (cuts[i - 1], cuts[i])
    active.retain(((_, index)) => pieces[index].edge.to.east > west)
    while next < pieces.size and pieces[next].edge.from.east <= west {
      active.push((0.0, next))
      next += 1
    }

    // Sorting by area puts two pieces in the right order even if they touch.
    for edit entry in active { entry.0 = pieces[entry.1].area_below(west, east) }
    active.sort_by(entry => entry.0)
    for k, (below, index) in active {
      windings[pieces[index].ring] += pieces[index].winding
      if active.get(k + 1) is some((above, _)) { visit(windings, above - below) }
    }
  }
}
