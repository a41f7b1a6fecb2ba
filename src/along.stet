// Walks a call along a neighbor's boundary.
import ./border { Border, Station }
import ./course { Course }
import ./geometry { Edge, Point }
import ./heading { overshoot, straight_ahead, straight_on }
import ./precedence { Evidence }
import ./rules { Mark, Rules, is_fixed_by }
import ./step { Obstacle, Override, Step }
import ./track { Track }

// The line is borrowed as far as the landmark or the distance, or else it's shown to be ignored.
// Either way, the step shows each instruction that it doesn't meet.
pub spec fn is_along(step: Step, track: Track, course: Course, rules: Rules, from: Point) -> Bool {
  borrows_to_mark(step, track, course, rules, from)
    or borrows_for_distance(step, track, course, rules, from)
    or ignores_line(step, course, rules, from)
}

// A distance that the landmark doesn't outrank has to agree with it.
spec fn borrows_to_mark(
  step: Step,
  track: Track,
  course: Course,
  rules: Rules,
  from: Point,
) -> Bool {
  mark = course.mark else return false
  start = track.first_pass(from, rules.tolerance)
  stop = stop_for(mark, track, start, course, rules, from)
  length =
    track.border.length(start, stop) + overshoot(track.border, stop, step.end, rules.tolerance)
  keeps_to_line = rules.ranking.outranks(:adjoiner, mark.kind)
  if course.distance is some(called)
      and not rules.ranking.outranks(mark.kind, :distance)
      and (keeps_to_line or (length - called).abs() > rules.tolerance) {
    return false
  }

  borrows(step, track, course, rules, from, stop)
    and (if keeps_to_line {
      identical(step.end, track.border.point(stop))
    } else {
      identical(step.end, mark.at) or is_abreast(mark, rules, from, course.bearing, step.end)
    })
    and step.answers_for_distance(rules, course.distance, length)
}

// A bearing is kept against the landmark, and the end is within the tolerance of where it says.
pub spec fn is_abreast(mark: Mark, rules: Rules, from: Point, bearing: F64?, end: Point) -> Bool {
  kept = bearing else return false
  abreast = from.abreast(kept, mark.at)
  not rules.ranking.outranks(mark.kind, :bearing)
    and (identical(end, abreast) or end.distance_to(abreast) <= rules.tolerance)
}

// Only a distance that outranks the line goes on past its end.
spec fn borrows_for_distance(
  step: Step,
  track: Track,
  course: Course,
  rules: Rules,
  from: Point,
) -> Bool {
  distance = course.distance else return false
  if course.mark is some(mark) and rules.ranking.outranks(mark.kind, :distance) { return false }
  start = track.first_pass(from, rules.tolerance)
  stop = track.border.advance(start, distance, rules.tolerance).0
  beyond = track.border.point(stop).distance_to(step.end)
  borrows(step, track, course, rules, from, stop)
    and (identical(step.end, track.border.point(stop))
      or rules.ranking.outranks(:distance, :adjoiner))
    and step.answers_for_distance(rules, distance, track.border.length(start, stop) + beyond)
}

// The step is a stretch of the border, with at most a connecting line at each end.
spec fn borrows(
  step: Step,
  track: Track,
  course: Course,
  rules: Rules,
  from: Point,
  stop: Station,
) -> Bool {
  start = track.first_pass(from, rules.tolerance)
  join = Edge { from, to: track.border.point(start), is_called: false }
  leave = Edge { from: track.border.point(stop), to: step.end, is_called: false }
  identical(step.edges, if_drawn(join) + track.border.between(start, stop) + if_drawn(leave))
    and (not (join.chord() > rules.tolerance) or step.shows(:line_joined(join)))
    and (not (leave.chord() > rules.tolerance) or step.shows(:line_left(leave)))
    and step.answers_for_bearing(rules, course.bearing, from)
    and step.answers_for_mark(rules, course.mark)
}

spec fn if_drawn(connector: Edge) -> [Edge] {
  if connector.from == connector.to { [] } else { [connector] }
}

// The call is walked straight, and a landmark still beats its distance.
spec fn ignores_line(step: Step, course: Course, rules: Rules, from: Point) -> Bool {
  if course.mark is some(mark)
      and rules.ranking.outranks(mark.kind, :distance)
      and not is_fixed_by(mark, rules.ranking, from, course.bearing, step.end) {
    return false
  }

  course.bearing is not none
    and rules.ranking.outranks(:bearing, :adjoiner)
    and course.is_shown_by(step, rules, from)
    and step.overrides.last() is some(last)
    and last.discrepancy is :line_ignored(_, _)
}

// Where following the border to a landmark ends.
spec fn by_line(track: Track, mark: Mark, rules: Rules, from: Point) -> Point {
  if not rules.ranking.outranks(:adjoiner, mark.kind) { return mark.at }
  start = track.first_pass(from, rules.tolerance)
  track.border.point(track.next_pass(start, mark.at, rules.tolerance))
}

pub fn walk(track: Track, course: Course, rules: Rules, from: Point) -> Step {
  claim if succeeds { is_along(result, track, course, rules, from) }

  // A landmark that ranks above distance always beats it. Only the line or a bearing can keep the
  // walker from the landmark itself.
  claim if course.mark is some(mark) and rules.ranking.outranks(mark.kind, :distance) {
    succeeds
      and (is_abreast(mark, rules, from, course.bearing, result.end)
        or identical(result.end, mark.at)
        or identical(result.end, by_line(track, mark, rules, from)))
  }

  claim if succeeds
      and course.mark is some(mark)
      and rules.ranking.outranks(mark.kind, :distance)
      and rules.ranking.outranks(mark.kind, :bearing)
      and not rules.ranking.outranks(:adjoiner, mark.kind) {
    identical(result.end, mark.at)
  }

  start = track.first_pass(from, rules.tolerance)
  borrowed = follow(track, start, course, rules, from)
  if not figures_prevail(course, rules, from, track.border.point(start), borrowed.end) {
    return borrowed
  }

  var straight = course.walk(rules, from)
  straight.overrides.push(Override {
    discrepancy: :line_ignored(borrowed.end, straight.end),
    prevailing: course.measures_above(rules.ranking, :adjoiner),
  })

  straight
}

// Whether the call's own figures conflict with the neighbor's line, and outrank it.
fn figures_prevail(course: Course, rules: Rules, from: Point, foot: Point, end: Point) -> Bool {
  bearing = course.bearing else return false
  if not holds_against_line(course, rules, :bearing) { return false }
  starts_off_line = from.distance_to(foot) > rules.tolerance
  is_off_bearing(rules, from, bearing, end)
    or (starts_off_line and holds_against_line(course, rules, :distance))
}

fn holds_against_line(course: Course, rules: Rules, figure: Evidence) -> Bool {
  course.measures_above(rules.ranking, :adjoiner).has(figure)
    and course.mark_above(rules.ranking, figure).is_empty()
}

// The neighbor's points never move. If the walker is off the line at either end, a separate
// connecting line makes up the difference.
fn follow(track: Track, start: Station, course: Course, rules: Rules, from: Point) -> Step {
  proved require identical(start, track.first_pass(from, rules.tolerance))

  claim if succeeds {
    borrows_to_mark(result, track, course, rules, from)
      or borrows_for_distance(result, track, course, rules, from)
  }

  exit = choose_exit(track, start, course, rules, from)
  join = Edge { from, to: track.border.point(start), is_called: false }
  leave = Edge { from: track.border.point(exit.station), to: exit.end, is_called: false }
  edges = unless_empty(join) + track.border.between(start, exit.station) + unless_empty(leave)
  step = Step { edges, end: exit.end, overrides: overrides_along(course, rules, join, leave, exit) }

  // One kind of instruction at a time is much quicker to prove than all of them at once.
  prove step.answers_for_bearing(rules, course.bearing, from)
  prove step.answers_for_mark(rules, course.mark)
  prove step.answers_for_distance(rules, course.distance, exit.distance)
  prove borrows(step, track, course, rules, from, exit.station)
  step
}

fn unless_empty(edge: Edge) -> List<Edge> {
  if edge.from == edge.to { [] } else { [edge] }
}

// Compares each instruction with the way that was followed, from its start to its end.
fn overrides_along(
  course: Course,
  rules: Rules,
  join: Edge,
  leave: Edge,
  exit: Exit,
) -> List<Override> {
  var found = List<Override>()
  if join.chord() > rules.tolerance {
    found.push(Override { discrepancy: :line_joined(join), prevailing: [:adjoiner] })
  }

  if course.missed_bearing(rules, join.from, exit.end) is some(missed) {
    found.push(yielding_to_line(missed, rules, :bearing))
  }

  if course.missed_distance(rules, exit.distance) is some(missed) {
    found.push(yielding_to_line(missed, rules, :distance))
  }

  if leave.chord() > rules.tolerance {
    found.push(Override { discrepancy: :line_left(leave), prevailing: [exit.beats_line] })
  }

  if course.missed_mark(rules, exit.end) is some(missed) {
    found.push(Override { ..missed, prevailing: [exit.beats_mark] })
  }

  found
}

// A bearing or a distance that's missed yields to the line too, if that outranks it.
fn yielding_to_line(take missed: Override, rules: Rules, figure: Evidence) -> Override {
  if rules.ranking.outranks(:adjoiner, figure) { missed.prevailing.push_unique(:adjoiner) }
  missed
}

// How a call that follows the line comes to its end.
data Exit {
  // Where it leaves the line, and where it ends. They differ if it steps off or goes straight on.
  station: Station,
  end: Point,
  // What the called distance is held to.
  distance: F64,
  // The evidence that prevails if the end is off the line, and if it misses the landmark.
  beats_line: Evidence,
  beats_mark: Evidence,
}

// A call ends by its landmark, unless it has a distance that outranks the landmark. Even then it
// steps off the line to a landmark that this distance agrees with.
fn choose_exit(track: Track, start: Station, course: Course, rules: Rules, from: Point) -> Exit {
  if course.mark is some(mark) {
    if course.distance is none or rules.ranking.outranks(mark.kind, :distance) {
      return exit_by_mark(mark, track, start, course, rules, from)
    }

    if not rules.ranking.outranks(:adjoiner, mark.kind) {
      by_mark = exit_by_mark(mark, track, start, course, rules, from)
      if course.missed_distance(rules, by_mark.distance) is none { return by_mark }
    }
  }

  distance = course.distance else panic("the parser asks for a distance or a landmark")
  exit_by_distance(distance, track.border, start, rules)
}

// Only a distance that outranks the line goes straight on past its end.
fn exit_by_distance(distance: F64, border: Border, start: Station, rules: Rules) -> Exit {
  (station, left_over) = border.advance(start, distance, rules.tolerance)
  foot = border.point(station)
  end = if left_over > rules.tolerance and rules.ranking.outranks(:distance, :adjoiner) {
    heading = straight_ahead(border, station.edge, rules.tolerance) else fail Obstacle.no_line
    foot.moved(heading, left_over)
  } else {
    foot
  }

  Exit {
    station,
    end,
    distance: border.length(start, station) + foot.distance_to(end),
    beats_line: :distance,
    beats_mark: :distance,
  }
}

// A sideways step to the landmark doesn't count in the distance, but going on past a corner does.
fn exit_by_mark(
  mark: Mark,
  track: Track,
  start: Station,
  course: Course,
  rules: Rules,
  from: Point,
) -> Exit {
  border = track.border
  station = stop_for(mark, track, start, course, rules, from)
  end = step_off(course, mark, rules, from, border.point(station))
  Exit {
    station,
    end,
    distance: border.length(start, station) + overshoot(border, station, end, rules.tolerance),
    beats_line: mark.kind,
    beats_mark: if rules.ranking.outranks(:adjoiner, mark.kind) { :adjoiner } else { :bearing },
  }
}

// How far a call follows the line for its landmark: to the nearest place, or only to a corner that
// it runs straight on from.
fn stop_for(
  mark: Mark,
  track: Track,
  start: Station,
  course: Course,
  rules: Rules,
  from: Point,
) -> Station {
  // It's only cut short at one of the neighbor's own corners, and never if the line outranks the
  // landmark.
  spec farthest = track.next_pass(start, mark.at, rules.tolerance)
  claim identical(result, farthest)
    or (not rules.ranking.outranks(:adjoiner, mark.kind)
      and result.fraction == 0.0
      and start.edge < result.edge <= farthest.edge)

  nearest = track.next_pass(start, mark.at, rules.tolerance)
  if rules.ranking.outranks(:adjoiner, mark.kind) { return nearest }
  corner = straight_on(track.border, start, nearest, mark.at, rules.tolerance) else return nearest

  // A figure that fits the nearest place shows that the deed does turn the corner.
  fits_bearing = course.bearing is some(bearing)
    and not is_off_bearing(rules, from, bearing, track.border.point(nearest))
  fits_distance = course.distance is some(distance)
    and not rules.conflict(distance, track.border.length(start, nearest))
  if fits_bearing or fits_distance { nearest } else { corner }
}

// Where a call steps to from `foot`, which is where it leaves the line for its landmark. A
// bearing that the line meets and the landmark doesn't is held against the landmark alone.
fn step_off(course: Course, mark: Mark, rules: Rules, from: Point, foot: Point) -> Point {
  if rules.ranking.outranks(:adjoiner, mark.kind) { return foot }
  if course.bearing is some(kept)
      and not rules.ranking.outranks(mark.kind, :bearing)
      and is_off_bearing(rules, from, kept, mark.at)
      and not is_off_bearing(rules, from, kept, foot) {
    abreast = from.abreast(kept, mark.at)
    return if foot.distance_to(abreast) <= rules.tolerance { foot } else { abreast }
  }

  mark.at
}

fn is_off_bearing(rules: Rules, from: Point, bearing: F64, end: Point) -> Bool {
  rules.directions_conflict(bearing, from.bearing_to(end), from.distance_to(end))
}
