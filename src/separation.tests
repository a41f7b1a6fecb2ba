import ./compare { slow_line_move }
import ./geometry { Eighths, Spot, edge_of }
import ./step { Step }

type Legs = List<(Spot, Eighths)> where 1 <= it.size <= 20

fn step_through(start: Spot, legs: Legs) -> Step {
  edges = List.filled_by(legs.size, i => {
    edge_of(if i == 0 { start } else { legs[i - 1].0 }, legs[i].0, legs[i].1)
  })

  Step { edges, end: edges[edges.size - 1].to, overrides: [] }
}

fn expect_as_modeled(first: Step, second: Step) {
  expect separation(first.edges, second.edges).is_near(slow_line_move(first, second), 1e-9)
}

test "the search finds what measuring every edge does" (start: Spot, one: Legs, other: Legs) {
  expect_as_modeled(step_through(start, one), step_through(start, other))
}

test "the search finds one changed leg among many" (
  start: Spot,
  legs: Legs,
  position: u8,
  new_leg: (Spot, Eighths),
) {
  var changed: List<(Spot, Eighths)> = copy legs
  changed[Int(position) % legs.size] = new_leg
  expect_as_modeled(step_through(start, legs), step_through(start, changed))
}
