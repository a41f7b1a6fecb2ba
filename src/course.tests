import ./geometry { Spot, at, is_at, point_of }
import ./precedence { ranking_from }
import ./rules { Degrees, Feet, rules_from }
import ./step { Discrepancy }

const origin = Point { north: 0.0, east: 0.0 }

// "North 400 feet to a pin", which lies 300 feet north and 400 feet east.
fn to_pin() -> Course {
  Course { bearing: 0.0, distance: 400.0, mark: Mark { kind: :artificial, at: at(300.0, 400.0) } }
}

fn conflicts(course: Course, first: [Evidence]) -> List<Discrepancy> {
  rules = rules_from(first)
  end = course.end(rules.ranking, origin) else panic("the course fixes a point")
  course.overrides(rules, origin, end).map(each => each.discrepancy)
}

test "each order of landmark, bearing and distance" {
  expect is_at(try to_pin().end(ranking_from([]), origin), 300.0, 400.0)
  expect conflicts(to_pin(), []) is [:bearing(_, _), :distance(_, _)]
  expect conflicts(to_pin(), [])[1] == :distance(400.0, 500.0)
  expect is_at(try to_pin().end(ranking_from([:bearing]), origin), 300.0, 0.0)
  expect conflicts(to_pin(), [:bearing]) is [:distance(_, _), :landmark(_, _)]
  expect is_at(try to_pin().end(ranking_from([:distance]), origin), 240.0, 320.0)
  expect conflicts(to_pin(), [:distance]) is [:bearing(_, _), :landmark(_, _)]
  expect is_at(try to_pin().end(ranking_from([:distance, :bearing]), origin), 400.0, 0.0)
  expect conflicts(to_pin(), [:distance, :bearing]) is [:landmark(_, _)]
}

test "a difference within the tolerance isn't a conflict" {
  near = Course { ..to_pin(), mark: Mark { kind: :natural, at: at(400.009, 0.009) } }
  expect conflicts(near, []).is_empty()
  far = Course { ..to_pin(), mark: Mark { kind: :natural, at: at(400.011, 0.011) } }
  expect conflicts(far, []).size == 2
}

test "some evidence fixes no point" {
  expect Course { distance: 5.0 }.end(ranking_from([]), origin) is none
  underfoot = Course { distance: 5.0, mark: Mark { kind: :natural, at: origin } }
  expect underfoot.end(ranking_from([:distance]), origin) is none
}

test "no evidence gives way to weaker evidence" (
  first: List<Evidence>,
  degrees: Degrees,
  feet: Feet,
  spot: Spot,
) {
  rules = rules_from(first)
  mark = Mark { kind: :artificial, at: point_of(spot) }
  course = Course { bearing: F64(degrees).to_radians(), distance: F64(feet), mark }
  end = try course.end(rules.ranking, origin)
  for override in course.overrides(rules, origin, end) {
    loser: Evidence = match override.discrepancy {
      :distance(_, _) => :distance
      :bearing(_, _) => :bearing
      :landmark(_, _) => :artificial
      else => panic("a straight call has no other instructions")
    }

    expect not override.prevailing.is_empty()
    expect override.prevailing.all(winner => rules.ranking.outranks(winner, loser))
  }
}
