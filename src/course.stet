// Settles where one straight call ends, and finds what that overrides.
import ./geometry { Edge, Point, angle_between, noise }
import ./precedence { Evidence, Ranking }

// What a walk goes by. Two things conflict if they're more than `tolerance` feet apart.
pub data Rules { ranking: Ranking, tolerance: F64 }

// A landmark as it lies on the ground.
pub data Mark { kind: Evidence, at: Point }

// The evidence for one line.
pub data Course {
  bearing: F64? = none,
  distance: F64? = none,
  mark: Mark? = none,
  // Along a neighbor, the corners of that line which the deed names for this one's ends. They're
  // counted from 0 in the direction of travel, and tell one pass through a place from another.
  start_corner: Size? = none,
  end_corner: Size? = none,
  // If it names both, how many of the line's edges lead from the one to the other.
  edge_count: Size? = none,
}

// The difference between an instruction and what was walked.
pub type Discrepancy =
  | distance(called: F64, walked: F64)
  | bearing(called: F64, walked: F64)
  | landmark(lies_at: Point, stopped_at: Point)
  | figure(Figure, called: F64, walked: F64)
  | delta(called: F64, walked: F64)
  | tangent(called: F64, walked: F64)
  | line_joined(connector: Edge)
  | line_left(connector: Edge)
  | line_ignored(would_end_at: Point, stopped_at: Point)

// The lengths that describe a curve.
pub type Figure = radius | arc | chord

// An instruction that wasn't followed, and the evidence that was followed in its place.
pub data Override { discrepancy: Discrepancy, prevailing: List<Evidence> }

// A bearing or a distance is kept if it outranks the landmark. Whichever doesn't is bent to come as
// near to the landmark as it can. Returns none if the evidence doesn't fix a point.
pub fn Course.end(self, ranking: Ranking, from: Point) -> Point? {
  mark = @mark else return from.moved(try @bearing, try @distance)
  kept_bearing = if ranking.outranks(mark.kind, :bearing) { none } else { @bearing }
  kept_distance = if ranking.outranks(mark.kind, :distance) { none } else { @distance }
  match (kept_bearing, kept_distance) {
    (none, none) => mark.at
    (some(bearing), none) => from.abreast(bearing, mark.at)
    (some(bearing), some(distance)) => from.moved(bearing, distance)
    (none, some(distance)) => {
      // A landmark underfoot gives no direction.
      is_underfoot = from.distance_to(mark.at) < noise
      from.moved(if is_underfoot { try @bearing } else { from.bearing_to(mark.at) }, distance)
    }
  }
}

pub fn Rules.conflict(self, called: F64, walked: F64) -> Bool {
  (walked - called).abs() > @tolerance
}

// Two directions conflict if lines of this length along them would end too far apart.
pub fn Rules.directions_conflict(self, called: F64, walked: F64, length: F64) -> Bool {
  2.0 * length * (angle_between(called, walked) / 2.0).sin().abs() > @tolerance
}

// Compares each instruction with the line that was walked. It doesn't ask how the line was settled,
// so a slip there can't hide an override.
pub fn Course.overrides(self, rules: Rules, from: Point, to: Point) -> List<Override> {
  var found = List<Override>()
  length = from.distance_to(to)
  heading = from.bearing_to(to)
  if @bearing is some(called) and rules.directions_conflict(called, heading, length) {
    prevailing = @mark_above(rules.ranking, :bearing)
    found.push(Override { discrepancy: :bearing(called, heading), prevailing })
  }

  if @distance is some(called) and rules.conflict(called, length) {
    prevailing = @mark_above(rules.ranking, :distance)
    found.push(Override { discrepancy: :distance(called, length), prevailing })
  }

  if @missed_mark(rules, to) is some(missed) { found.push(missed) }
  found
}

pub fn Course.missed_mark(self, rules: Rules, end: Point) -> Override? {
  mark = try @mark
  if end.distance_to(mark.at) <= rules.tolerance { return none }
  prevailing = @measures_above(rules.ranking, mark.kind)
  Override { discrepancy: :landmark(mark.at, end), prevailing }
}

// The landmark's kind, if there is a landmark and it outranks this kind of evidence.
pub fn Course.mark_above(self, ranking: Ranking, kind: Evidence) -> List<Evidence> {
  claim result.is_empty() == not (@mark is some(mark) and ranking.outranks(mark.kind, kind))

  if @mark is some(mark) and ranking.outranks(mark.kind, kind) { [mark.kind] } else { [] }
}

// Which of this course's bearing and distance outrank a kind of evidence.
pub fn Course.measures_above(self, ranking: Ranking, kind: Evidence) -> List<Evidence> {
  var kinds = List<Evidence>()
  if @bearing is not none and ranking.outranks(:bearing, kind) { kinds.push(:bearing) }
  if @distance is not none and ranking.outranks(:distance, kind) { kinds.push(:distance) }
  kinds
}

// What walking one call drew, where it ended, and what it overrode.
pub data Step { edges: List<Edge>, end: Point, overrides: List<Override> }

// Why a call can't be walked from where the walker stands.
pub table Obstacle | message: Str {
  no_direction     | "its landmark is underfoot, so nothing gives it a direction"
  no_line          | "the neighbor's line is too short to give it a direction"
  no_tangent       | "there's no line before it to be tangent to"
  wrong_side       | "no tangent curve to that side reaches its landmark"
}

// Where a landmark puts the end of a line when distance has no say: at the landmark itself, or
// abreast of it if there's a bearing that it doesn't outrank.
pub spec fn is_fixed_by(
  mark: Mark,
  ranking: Ranking,
  from: Point,
  bearing: F64?,
  end: Point,
) -> Bool {
  if bearing is some(kept) and not ranking.outranks(mark.kind, :bearing) {
    identical(end, from.abreast(kept, mark.at))
  } else {
    identical(end, mark.at)
  }
}

pub spec fn Step.shows(self, discrepancy: Discrepancy) -> Bool {
  any override in @overrides { identical(override.discrepancy, discrepancy) }
}

// Each of these three says that one instruction is met within the tolerance, or else is shown.
pub spec fn Step.answers_for_distance(self, rules: Rules, distance: F64?, walked: F64) -> Bool {
  called = distance else return true
  not ((walked - called).abs() > rules.tolerance) or @shows(:distance(called, walked))
}

pub spec fn Step.answers_for_bearing(self, rules: Rules, bearing: F64?, from: Point) -> Bool {
  called = bearing else return true
  walked = from.bearing_to(@end)
  not rules.directions_conflict(called, walked, from.distance_to(@end))
    or @shows(:bearing(called, walked))
}

pub spec fn Step.answers_for_mark(self, rules: Rules, mark: Mark?) -> Bool {
  found = mark else return true
  @end.distance_to(found.at) <= rules.tolerance or @shows(:landmark(found.at, @end))
}

// The step is one straight line, and it shows each instruction that this line doesn't meet.
pub spec fn Course.is_shown_by(self, step: Step, rules: Rules, from: Point) -> Bool {
  identical(step.edges, [Edge { from, to: step.end }])
    and step.answers_for_distance(rules, @distance, from.distance_to(step.end))
    and step.answers_for_bearing(rules, @bearing, from)
    and step.answers_for_mark(rules, @mark)
}

pub fn Course.walk(self, rules: Rules, from: Point) -> Step {
  // A landmark that ranks above distance always beats it.
  claim if @mark is some(mark) and rules.ranking.outranks(mark.kind, :distance) {
    succeeds and is_fixed_by(mark, rules.ranking, from, @bearing, result.end)
  }

  // Nothing weaker moves a measured line, which includes a call back to the beginning.
  claim if @bearing is some(bearing)
      and @distance is some(distance)
      and @mark_above(rules.ranking, :bearing).is_empty()
      and @mark_above(rules.ranking, :distance).is_empty() {
    succeeds and identical(result.end, from.moved(bearing, distance))
  }

  // This holds whatever the ranking.
  claim if succeeds { @is_shown_by(result, rules, from) }

  end = @end(rules.ranking, from) else fail Obstacle.no_direction
  Step { edges: [Edge { from, to: end }], end, overrides: @overrides(rules, from, end) }
}

// Whether this step lists an edge as added to get onto or off a neighbor's line.
pub fn Step.is_connector(self, edge: Edge) -> Bool {
  @overrides.any(override => {
    override.discrepancy is :line_joined(added) | :line_left(added) and added == edge
  })
}

// The way that the step faces at its end. An edge within the tolerance is too short to say, and a
// gap or a connecting line isn't what a tangent curve was meant to continue.
pub fn Step.heading(self, tolerance: F64) -> F64? {
  claim if result is some(heading) {
    any edge in @edges { edge.is_called and identical(heading, edge.end_heading()) }
  }

  claim if @edges.any(edge => edge.is_called and edge.chord() > tolerance) { result is not none }

  @edges.last_where(edge => edge.is_called and edge.chord() > tolerance)?.end_heading()
}
