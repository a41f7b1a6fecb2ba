// What comes of walking one call, of any kind.
import ./geometry { Edge, Point }
import ./precedence { Evidence }
import ./rules { Mark, Rules }

// What walking one call drew, where it ended, and what it overrode.
pub data Step { edges: List<Edge>, end: Point, overrides: List<Override> }

// An instruction that wasn't followed, and the evidence that was followed in its place.
pub data Override { discrepancy: Discrepancy, prevailing: List<Evidence> }

// The difference between an instruction and what was walked.
pub type Discrepancy =
  | distance(called: F64, walked: F64)
  | bearing(called: F64, walked: F64)
  | landmark(lies_at: Point, stopped_at: Point)
  | figure(Figure, called: F64, walked: F64)
  | delta(called: F64, walked: F64)
  | tangent(called: F64, walked: F64)
  | line_joined(connector: Edge)
  | line_left(connector: Edge)
  | line_ignored(would_end_at: Point, stopped_at: Point)

// The lengths that describe a curve.
pub type Figure = radius | arc | chord

// Why a call can't be walked from where the walker stands.
pub table Obstacle | message: Str {
  no_direction     | "its landmark is underfoot, so nothing gives it a direction"
  no_line          | "the neighbor's line is too short to give it a direction"
  no_tangent       | "there's no line before it to be tangent to"
  wrong_side       | "no tangent curve to that side reaches its landmark"
}

// Whether the step's overrides list this edge as added, to get onto or off a neighbor's line. Not
// every edge that isn't called is listed. One may be within the tolerance, or be a neighbor's own
// gap or connecting line, which this step only borrowed.
pub fn Step.lists_as_added(self, edge: Edge) -> Bool {
  @overrides.any(override => {
    override.discrepancy is :line_joined(added) | :line_left(added) and added == edge
  })
}

pub spec fn Step.shows(self, discrepancy: Discrepancy) -> Bool {
  any override in @overrides { identical(override.discrepancy, discrepancy) }
}

// Each of these three says that one instruction is met within the tolerance, or else is shown.
pub spec fn Step.answers_for_distance(self, rules: Rules, distance: F64?, walked: F64) -> Bool {
  called = distance else return true
  not ((walked - called).abs() > rules.tolerance) or @shows(:distance(called, walked))
}

pub spec fn Step.answers_for_bearing(self, rules: Rules, bearing: F64?, from: Point) -> Bool {
  called = bearing else return true
  walked = from.bearing_to(@end)
  not rules.directions_conflict(called, walked, from.distance_to(@end))
    or @shows(:bearing(called, walked))
}

pub spec fn Step.answers_for_mark(self, rules: Rules, mark: Mark?) -> Bool {
  found = mark else return true
  @end.distance_to(found.at) <= rules.tolerance or @shows(:landmark(found.at, @end))
}
