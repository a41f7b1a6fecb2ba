import math { pi }
import ./geometry { Eighths, Spot, at, edges_through }

pub fn rectangle(south: F64, west: F64, north: F64, east: F64) -> List<Edge> {
  corners = [at(south, west), at(north, west), at(north, east), at(south, east)]
  List.filled_by(4, i => Edge { from: corners[i], to: corners[(i + 1) % 4] })
}

fn disk(north: F64, east: F64, radius: F64) -> List<Edge> {
  half = Edge { from: at(north, east - radius), to: at(north, east + radius), sweep: pi }
  [half, Edge { from: half.to, to: half.from, sweep: pi }]
}

fn area_in_all(rings: [List<Edge>]) -> F64 {
  var total = 0.0
  each_patch(rings, (windings, area) => if windings.all(n => n != 0) { total += area })
  total
}

test "areas that are known exactly" {
  square = rectangle(0.0, 0.0, 100.0, 100.0)
  expect area_in_all([square, square]) == 10_000.0
  expect area_in_all([square, rectangle(50.0, 80.0, 300.0, 300.0)]) == 1000.0
  expect area_in_all([square, rectangle(100.0, 0.0, 200.0, 100.0)]) == 0.0
  expect area_in_all([square, disk(50.0, 50.0, 50.0)]).is_near(2500.0 * pi, 1e-6)
  expect area_in_all([square, disk(0.0, 0.0, 10.0)]).is_near(25.0 * pi, 1e-6)
  lens = 200.0 * pi / 3.0 - 50.0 * 3.0.sqrt()
  expect area_in_all([disk(0.0, 0.0, 10.0), disk(6.0, 8.0, 10.0)]).is_near(lens, 1e-6)
  expect area_in_all([disk(9e8, -9e8, 100.0)]).is_near(10_000.0 * pi, 1e-3)
}

// A ring may have one corner, or none.
type FewCorners = List<(Spot, Eighths)> where it.size <= 5

// Its sweeps are in tenths of a circle.
fn ring_of(corners: FewCorners) -> List<Edge> {
  edges_through(corners, is_ring: true).map(edge => Edge { ..edge, sweep: edge.sweep * 0.8 })
}

// The plain model turns arcs into short lines, and finds where those cross one east-west row.
fn chords_of(ring: [Edge]) -> List<Edge> {
  ring.flat_map(edge => {
    n = if edge.sweep == 0.0 { 1 } else { 100 }
    List.filled_by(n, i => edge.part(F64(i) / F64(n), F64(i + 1) / F64(n)))
  })
}

fn width_in_both(rings: [List<Edge>], north: F64) -> F64 {
  var crossings = List<(F64, Size, Int)>()
  for ring, edges in rings {
    for Edge { from, to, .. } in edges {
      if (from.north < north) == (to.north < north) { continue }
      east = from.east + (to.east - from.east) * (north - from.north) / (to.north - from.north)
      crossings.push((east, ring, if from.north < north { 1 } else { -1 }))
    }
  }

  crossings.sort_by(crossing => crossing.0)
  var windings = [0, 0], width = 0.0, last = 0.0
  for (east, ring, step) in crossings {
    if windings[0] != 0 and windings[1] != 0 { width += east - last }
    windings[ring] += step
    last = east
  }

  width
}

test "tangled rings share as much as a row-by-row count says" (a: FewCorners, b: FewCorners) {
  set_time_limit(120s)
  rings = [chords_of(ring_of(a)), chords_of(ring_of(b))]
  var counted = 0.0
  for row in -550..550 {
    counted += 2.5 * width_in_both(rings, (F64(row) + 0.5) * 2.5)
  }

  expect area_in_all([ring_of(a), ring_of(b)]).is_near(counted, 100.0 + counted / 500.0)
}

test "patches add up to the shoelace formula, with a segment for each arc" (corners: FewCorners) {
  var expected = 0.0, total = 0.0
  for edge in ring_of(corners) {
    expected += (edge.from.east * edge.to.north - edge.to.east * edge.from.north) / 2.0
    if edge.sweep != 0.0 {
      radius = edge.chord() / 2.0 / (edge.sweep / 2.0).sin()
      expected -= radius * radius / 2.0 * (edge.sweep - edge.sweep.sin())
    }
  }

  each_patch([ring_of(corners)], (windings, area) => total += F64(windings[0]) * area)
  expect total.is_near(expected, 1e-3)
}
