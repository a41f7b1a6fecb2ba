// Settles where a straight line ends, and finds what that overrides. The line is a straight call,
// a curve's chord, or a call along a neighbor from its start to its end.
import ./geometry { Edge, Point, noise }
import ./precedence { Evidence, Ranking }
import ./rules { Mark, Rules, is_fixed_by }
import ./step { Obstacle, Override, Step }

// The evidence for one line.
pub data Course { bearing: F64? = none, distance: F64? = none, mark: Mark? = none }

// A bearing or a distance is kept if it outranks the landmark. Whichever doesn't is bent to come as
// near to the landmark as it can. Returns none if the evidence doesn't fix a point.
pub fn Course.end(self, ranking: Ranking, from: Point) -> Point? {
  mark = @mark else return from.moved(try @bearing, try @distance)
  kept_bearing = if ranking.outranks(mark.kind, :bearing) { none } else { @bearing }
  kept_distance = if ranking.outranks(mark.kind, :distance) { none } else { @distance }
  match (kept_bearing, kept_distance) {
    (none, none) => mark.at
    (some(bearing), none) => from.abreast(bearing, mark.at)
    (some(bearing), some(distance)) => from.moved(bearing, distance)
    (none, some(distance)) => {
      // A landmark underfoot gives no direction.
      is_underfoot = from.distance_to(mark.at) < noise
      from.moved(if is_underfoot { try @bearing } else { from.bearing_to(mark.at) }, distance)
    }
  }
}

// Compares each instruction with the line that was walked. It doesn't ask how the line was settled,
// so a slip there can't hide an override.
pub fn Course.overrides(self, rules: Rules, from: Point, to: Point) -> List<Override> {
  var found = List<Override>()
  if @missed_bearing(rules, from, to) is some(missed) { found.push(missed) }
  if @missed_distance(rules, from.distance_to(to)) is some(missed) { found.push(missed) }
  if @missed_mark(rules, to) is some(missed) { found.push(missed) }
  found
}

pub fn Course.missed_bearing(self, rules: Rules, from: Point, to: Point) -> Override? {
  called = try @bearing
  walked = from.bearing_to(to)
  if not rules.directions_conflict(called, walked, from.distance_to(to)) { return none }
  prevailing = @mark_above(rules.ranking, :bearing)
  Override { discrepancy: :bearing(called, walked), prevailing }
}

pub fn Course.missed_distance(self, rules: Rules, walked: F64) -> Override? {
  called = try @distance
  if not rules.conflict(called, walked) { return none }
  prevailing = @mark_above(rules.ranking, :distance)
  Override { discrepancy: :distance(called, walked), prevailing }
}

pub fn Course.missed_mark(self, rules: Rules, end: Point) -> Override? {
  mark = try @mark
  if end.distance_to(mark.at) <= rules.tolerance { return none }
  prevailing = @measures_above(rules.ranking, mark.kind)
  Override { discrepancy: :landmark(mark.at, end), prevailing }
}

// The landmark's kind, if there is a landmark and it outranks this kind of evidence.
pub fn Course.mark_above(self, ranking: Ranking, kind: Evidence) -> List<Evidence> {
  claim result.is_empty() == not (@mark is some(mark) and ranking.outranks(mark.kind, kind))

  if @mark is some(mark) and ranking.outranks(mark.kind, kind) { [mark.kind] } else { [] }
}

// Which of this course's bearing and distance outrank a kind of evidence.
pub fn Course.measures_above(self, ranking: Ranking, kind: Evidence) -> List<Evidence> {
  var kinds = List<Evidence>()
  if @bearing is not none and ranking.outranks(:bearing, kind) { kinds.push(:bearing) }
  if @distance is not none and ranking.outranks(:distance, kind) { kinds.push(:distance) }
  kinds
}

// The step is one straight line, and it shows each instruction that this line doesn't meet.
pub spec fn Course.is_shown_by(self, step: Step, rules: Rules, from: Point) -> Bool {
  identical(step.edges, [Edge { from, to: step.end }])
    and step.answers_for_distance(rules, @distance, from.distance_to(step.end))
    and step.answers_for_bearing(rules, @bearing, from)
    and step.answers_for_mark(rules, @mark)
}

pub fn Course.walk(self, rules: Rules, from: Point) -> Step {
  // A landmark that ranks above distance always beats it.
  claim if @mark is some(mark) and rules.ranking.outranks(mark.kind, :distance) {
    succeeds and is_fixed_by(mark, rules.ranking, from, @bearing, result.end)
  }

  // Nothing weaker moves a measured line, which includes a call back to the beginning.
  claim if @bearing is some(bearing)
      and @distance is some(distance)
      and @mark_above(rules.ranking, :bearing).is_empty()
      and @mark_above(rules.ranking, :distance).is_empty() {
    succeeds and identical(result.end, from.moved(bearing, distance))
  }

  // This holds whatever the ranking.
  claim if succeeds { @is_shown_by(result, rules, from) }

  end = @end(rules.ranking, from) else fail Obstacle.no_direction
  Step { edges: [Edge { from, to: end }], end, overrides: @overrides(rules, from, end) }
}
