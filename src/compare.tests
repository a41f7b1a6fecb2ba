import ./geometry { Point, Spot }
import ./parse { parse }
import ./precedence { Evidence }
import ./testing/any_deed { Calls, Hundredths, any_deed, is_walkable }
import ./testing/samples { customary, preamble }
import ./walk

// The slow model of how far a line moves, which measures every point against every piece.
pub fn slow_line_move(first: Step, second: Step) -> F64 {
  distances = sample_points(first).map(point => distance_from(point, second))
    + sample_points(second).map(point => distance_from(point, first))
  distances.max_by(distance => distance) else panic("a call has a point")
}

fn sample_points(step: Step) -> List<Point> {
  [step.end] + step.edges.flat_map(edge => [edge.from, edge.point_at(0.5), edge.to])
}

fn distance_from(point: Point, step: Step) -> F64 {
  if sample_points(step).has(point) { return 0.0 }
  var least = point.distance_to(step.end)
  for edge in step.edges {
    least = min(least, point.distance_to(edge.nearest_point(point)))
  }

  least
}

// What a comparison says after its last line about corners.
fn after_corners(text: Str) -> List<Text> {
  lines = text.lines()
  last = lines.find_last_where(line => line.contains("Corner") or line.contains("No corner moves"))
    else panic("a comparison speaks of corners")
  lines[last + 1..].map(line => "{line.trim()}")
}

// Sets each reading against each, and expects just the lines that the model says have moved.
fn expect_moved_lines(deed: Deed, index: Size) {
  surveys = deed.readings.map(reading => walk.survey(deed, reading))
  for one in surveys {
    for other in surveys {
      (first, second) = (one.outlines[index], other.outlines[index])
      var expected = List<Text>()
      for from in 1..=first.steps.size {
        line = slow_line_move(first.steps[from - 1], second.steps[from - 1])
        if [from, from + 1].all(corner => {
          line - first.corner(corner).distance_to(second.corner(corner)) > deed.tolerance
        }) {
          expected.push("The line from corner {from} to corner {from + 1} moves {feet_text(line)}")
        }
      }

      expect after_corners(comparison(deed, [one, other], index)) == expected
    }
  }
}

test "a comparison shows each line that moves farther than its corners, and no other" (
  first: List<Evidence>,
  tree: Spot,
  post: Spot,
  calls: Calls,
) {
  set_time_limit(120s)
  text = any_deed(first, tree, post, calls)
  if is_walkable(text) { expect_moved_lines(parse(text), 1) }
}

// The fence follows the creek under one reading, and runs straight under the other. Its far corner
// moves `corner` feet, and the creek lies `line` feet away.
fn creek_and_fence(corner: F64, line: F64) -> Text {
  """
    landmark ford natural at north {line.to_fixed(3)} east 0
    landmark post artificial at north 0 east {(6000.0 - corner).to_fixed(2)}
    boundary Creek
      begin at ford
      thence east 6000 feet
    boundary Fence
      begin at oak
      thence along Creek forward east 6000 feet to post

    """
}

fn fence_lines(text: Str) -> List<Text> {
  deed = parse(preamble + text)
  surveys = deed.readings.map(reading => walk.survey(deed, reading))
  after_corners(comparison(deed, surveys, deed.parcels.size - 1))
}

test "a line isn't listed for just the tolerance, and is for a thousandth more" (
  hundredths: Hundredths,
) {
  (setting, tolerance) = each(("", 0.01), ("tolerance 0.05 feet\n", 0.05))
  corner = F64(hundredths) / 100.0
  line = corner + tolerance
  expect fence_lines(setting + creek_and_fence(corner, line)).is_empty()
  expect fence_lines(setting + creek_and_fence(corner, line + 0.001))
    == ["The line from corner 1 to corner 2 moves {feet_text(line)}"]
}

test "tie lines aren't compared" {
  as_a_tie = creek_and_fence(0.0, 40.0).replace("begin at oak", "commence at oak")
  expect fence_lines(as_a_tie + "begin\nthence north 10 feet").is_empty()
}

test "a call with no length is a point" {
  // By custom the creek never leaves the oak. On paper it goes out 30 feet and comes back.
  text = """
    boundary Creek
      begin at oak
      thence north 30 feet to oak
      thence to oak
    boundary Fence
      begin at oak
      thence along Creek forward to corner 3 of Creek
    """
  expect walk.outline_of(text, "customary").edges().is_empty()
  expect fence_lines(text) == ["The line from corner 1 to corner 2 moves 30.00 ft"]
}

test "a curve that both readings share doesn't move, however vast it is" {
  // The oak is almost dead behind, so the curve's radius is over 10^16 feet. The readings differ
  // only in the one foot that comes after it.
  deed = parse("""
    {customary}
    reading other: natural > bearing > distance > artificial > adjoiner
    landmark oak natural at north 0 east 0
    landmark post artificial at north 0 east 0
    boundary Creek
      begin at oak
      thence west 50 feet
      thence southeast 1,000,000,000 feet
      thence curve left tangent radius 1,000,000,000 feet delta 1 to oak
      thence north 1 foot to post
      thence to oak
    boundary Fence
      begin at oak
      thence along Creek forward to corner 6 of Creek
    """)
  surveys = deed.readings.map(reading => walk.survey(deed, reading))
  expect after_corners(comparison(deed, surveys, 1))
    == ["The line from corner 1 to corner 2 moves 1.00 ft"]
  expect_moved_lines(deed, 0)
  expect_moved_lines(deed, 1)
}
