pub fn at(north: F64, east: F64) -> Point { Point { north, east } }

pub fn is_at(point: Point, north: F64, east: F64) -> Bool {
  point.distance_to(at(north, east)) < 1e-6
}

// Generated points are on a small grid, so that they often coincide or line up.
pub type Cell = Int where -6 <= it <= 6
pub data Spot { north: Cell, east: Cell }

pub fn point_of(spot: Spot) -> Point { at(F64(spot.north) * 50.0, F64(spot.east) * 50.0) }

// A sweep in eighths of a circle.
pub type Eighths = Int where -7 <= it <= 7

pub fn edge_of(from: Spot, to: Spot, sweep: Eighths) -> Edge {
  Edge { from: point_of(from), to: point_of(to), sweep: F64(sweep) * pi / 4.0 }
}

// Each corner has the sweep of the edge that leaves it.
pub type Corners = List<(Spot, Eighths)> where 2 <= it.size <= 6

// An edge from each corner to the next, and in a ring from the last to the first.
pub fn edges_through(corners: [(Spot, Eighths)], is_ring: Bool) -> List<Edge> {
  List.filled_by(if is_ring { corners.size } else { corners.size - 1 }, i => {
    edge_of(corners[i].0, corners[(i + 1) % corners.size].0, corners[i].1)
  })
}

test "bearings run clockwise from north" {
  expect is_at(at(0.0, 0.0).moved(pi / 2.0, 10.0), 0.0, 10.0)
  expect at(0.0, 0.0).bearing_to(at(5.0, -5.0)).is_near(-pi / 4.0, 1e-12)
  expect angle_between(tau - 0.1, 0.1).is_near(0.2, 1e-12)
}

test "nobody walks backward to get abreast of a point" {
  expect is_at(at(0.0, 0.0).abreast(0.0, at(30.0, 4.0)), 30.0, 0.0)
  expect is_at(at(0.0, 0.0).abreast(0.0, at(-30.0, 4.0)), 0.0, 0.0)
}

test "a quarter circle to the right, from heading north" {
  arc = Edge { from: at(0.0, 0.0), to: at(100.0, 100.0), sweep: pi / 2.0 }
  expect arc.circle() is some(circle) and is_at(circle.center, 0.0, 100.0)
  expect arc.length().is_near(50.0 * pi, 1e-9)
  expect arc.end_heading().is_near(pi / 2.0, 1e-12)
  expect is_at(arc.point_at(1.0 / 3.0), 50.0, 13.3974596)
  expect is_at(arc.reversed().point_at(2.0 / 3.0), 50.0, 13.3974596)
}

test "no point of an edge is nearer than its nearest" (a: Spot, b: Spot, sweep: Eighths, c: Spot) {
  edge = edge_of(a, b, sweep)
  point = point_of(c)
  nearest = edge.nearest_point(point).distance_to(point)
  for i in 0..=20 {
    expect nearest <= edge.point_at(F64(i) / 20.0).distance_to(point) + noise
  }
}

test "an edge's parts add up to its length" (a: Spot, b: Spot, sweep: Eighths) {
  edge = edge_of(a, b, sweep)
  expect (edge.part(0.0, 0.3).length() + edge.part(0.3, 1.0).length()).is_near(edge.length(), noise)
}

test "two circles meet on both sides of their centers" {
  first = Edge { from: at(0.0, -5.0), to: at(0.0, 5.0), sweep: pi }
  second = Edge { from: at(0.0, 3.0), to: at(0.0, 13.0), sweep: pi }
  expect first.meetings(second) is [a, b] and is_at(a, -3.0, 4.0) and is_at(b, 3.0, 4.0)
  expect first.meetings(first).is_empty()
}

test "a quarter stays within the box of its ends" (a: Spot, b: Spot, sweep: Eighths) {
  for part in edge_of(a, b, sweep).quarters() {
    middle = part.point_at(0.5)
    expect (middle.north - part.from.north) * (part.to.north - middle.north) > -noise
    expect (middle.east - part.from.east) * (part.to.east - middle.east) > -noise
  }
}
