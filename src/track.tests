import ./border { square }
import ./geometry { at }

test "a place that's behind is a lap away on a ring, and out of reach on an open border" {
  ring = Track { border: square() }
  start = Station { edge: 0, fraction: 0.5 }
  expect ring.next_pass(start, at(75.0, 0.0), 0.01) == Station { edge: 0, fraction: 0.75 }
  expect ring.next_pass(start, at(25.0, 0.0), 0.01) == Station { edge: 4, fraction: 0.25 }
  expect ring.next_pass(start, at(50.009, 0.0), 0.01).edge == 4
  expect ring.next_pass(start, at(50.011, 0.0), 0.01).edge == 0
  open = Track { border: Border { edges: square().edges[..3], is_ring: false } }
  expect open.next_pass(start, at(25.0, 0.0), 0.01) == start
}
