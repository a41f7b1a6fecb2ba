import math { pi }
import ./geometry { Corners, Spot, at, edges_through, is_at, point_of }
import ./overlay { rectangle }

// This runs clockwise from the origin, and its sides are 100 feet long.
pub fn square() -> Border {
  Border { edges: rectangle(0.0, 0.0, 100.0, 100.0), is_ring: true }
}

test "a point is located on an edge, or at a corner that's within the tolerance" {
  expect square().locate(at(25.0, -3.0), 0.01) == Station { edge: 0, fraction: 0.25 }
  expect square().locate(at(99.995, -3.0), 0.01) == Station { edge: 1 }
  expect square().locate(at(0.0, 0.005), 0.01) == Station { edge: 0 }
}

test "a bearing is aimed at the first line that it meets" {
  expect is_at(square().aim(at(40.0, -50.0), pi / 2.0, 0.01), 40.0, 0.0)
  expect is_at(square().aim(at(40.0, 0.0), pi / 2.0, 0.01), 40.0, 100.0)
  expect is_at(square().aim(at(40.0, -50.0), none, 0.01), 40.0, 0.0)
  expect square().aim(at(-10.0, -50.0), pi / 4.0 + 0.8, 0.01) == at(0.0, 0.0)
}

test "a bearing meets an arc, and not the rest of its circle" {
  arch = Border {
    edges: [Edge { from: at(0.0, -5.0), to: at(0.0, 5.0), sweep: pi }],
    is_ring: false,
  }

  expect is_at(arch.aim(at(-20.0, 3.0), 0.0, 0.01), 4.0, 3.0)
}

test "a place is a corner up to the tolerance, and no farther" {
  expect square().locate(at(98.0, -3.0), 2.001) == Station { edge: 1 }
  expect square().locate(at(98.0, -3.0), 1.999) == Station { edge: 0, fraction: 0.98 }
}

test "a distance stops at a corner up to the tolerance, and no farther" {
  start = Station { edge: 0, fraction: 0.5 }
  expect square().advance(start, each(48.0, 52.0), 2.001) == (Station { edge: 1 }, 0.0)
  expect square().advance(start, 48.0, 1.999) == (Station { edge: 0, fraction: 0.98 }, 0.0)
  expect square().advance(start, 52.0, 1.999) == (Station { edge: 1, fraction: 0.02 }, 0.0)
}

test "a ring ends at the first corner after a lap" {
  expect square().advance(Station { edge: 1, fraction: 0.5 }, 500.0, 0.01)
    == (Station { edge: 6 }, 50.0)
}

test "a bearing meets a line that's just ahead, and not one that it just misses" {
  expect is_at(square().aim(at(40.0, -0.02), pi / 2.0, 0.01), 40.0, 0.0)
  hook = Border {
    edges: [
      Edge { from: at(10.0, 0.02), to: at(10.0, 5.0) },
      Edge { from: at(10.0, 5.0), to: at(20.0, -5.0) },
    ],
    is_ring: false,
  }

  expect is_at(hook.aim(at(0.0, 0.0), 0.0, 0.01), 15.0, 0.0)
}

test "a bearing that runs along a line, or grazes it, meets it where it first touches" {
  fence = Border { edges: square().edges[..2], is_ring: false }
  expect fence.aim(at(-50.0, 0.0), 0.0, 0.01) == at(0.0, 0.0)
  arch = Border {
    edges: [Edge { from: at(0.0, -50.0), to: at(0.0, 50.0), sweep: pi }],
    is_ring: false,
  }

  expect is_at(arch.aim(at(50.001, -200.0), pi / 2.0, 0.01), 50.0, 0.0)
}

test "a bearing that leads to a point of a line meets it there or sooner" (corners: Corners) {
  edges = edges_through(corners, is_ring: false)
  for edge in edges {
    for fraction in [0.0, 0.3, 1.0] {
      point = edge.point_at(fraction)
      for eighths in 0..8 {
        // The first of these runs along the edge, or just touches it if it's a curve.
        bearing = edge.start_heading() + edge.sweep * fraction + F64(eighths) * pi / 4.0
        start = point.moved(bearing, -20_000.0)
        aimed = Border { edges, is_ring: false }.aim(start, bearing, 0.01)
        expect start.abreast(bearing, aimed).distance_to(aimed) <= 0.02
        expect start.distance_to(aimed) <= 20_000.02
      }
    }
  }
}

// A line due north, with a corner at each of these distances.
fn fence_with_corners(feet: [F64]) -> Border {
  edges =
    List.filled_by(feet.size - 1, i => Edge { from: at(feet[i], 0.0), to: at(feet[i + 1], 0.0) })
  Border { edges, is_ring: false }
}

test "a distance that reaches a corner doesn't stop at one that's just before it" {
  fence = fence_with_corners([0.0, 98.5, 100.0, 150.0])
  expect fence.advance(Station { edge: 0 }, 100.0, 2.0) == (Station { edge: 2 }, 0.0)
}

type Span = Int where 1 <= it <= 6
type Spans = List<Span> where 1 <= it.size <= 6

test "a distance stops at the nearest corner within the tolerance, or else where it runs out" (
  spans: Spans,
) {
  var corners: List<F64> = [0.0]
  for i, span in spans { corners.push(corners[i] + F64(span)) }
  fence = fence_with_corners(corners)
  part = each(0.25, 0.75)
  for whole in 2..spans.sum() {
    distance = F64(whole) + part
    nearest = try corners.min_by(corner => (corner - distance).abs())
    expected = if (nearest - distance).abs() <= 2.0 { nearest } else { distance }
    stop = fence.advance(Station { edge: 0 }, distance, 2.0).0
    expect is_at(fence.point(stop), expected, 0.0)
  }
}

type Degrees = Int where 0 <= it < 360
type Thousandths = Int where -30 <= it <= 30

test "a bearing that misses a side takes its near end, unless the far one is clearly nearer" (
  spot: Spot,
  degrees: Degrees,
  slant: Thousandths,
) {
  // The far end is missed by `slant` less than the near one, and the tolerance is 10.5 of those.
  (from, heading) = (point_of(spot) * each(1.0, 40_000.0), F64(degrees).to_radians())
  (right, miss) = (heading + pi / 2.0, each(0.05, 20.0))
  near = from.moved(heading, 100.0).moved(right, miss)
  far = from.moved(heading, 400.0).moved(right, miss - F64(slant) / 1000.0)
  side = Border { edges: [Edge { from: near, to: far }], is_ring: false }
  for border in [side, side.reversed()] {
    expect border.aim(from, heading, 0.0105) == if slant > 10 { far } else { near }
  }
}
