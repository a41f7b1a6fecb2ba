// A parcel as it was walked under one reading.
import ./border { Border }
import ./course { Step }
import ./deed { Turn }
import ./geometry { Edge, Point }

// There's a tie or a step for each of the parcel's calls, in the same order. It has no turn if its
// bearings were walked as written.
pub data Outline { is_open: Bool, turn: Turn?, ties: List<Step>, start: Point, steps: List<Step> }

// Corner 1 is the point of beginning, and corner n + 1 is where call n ends.
pub fn Outline.corner(self, number: Int) -> Point {
  require 1 <= number <= @steps.size + 1

  claim identical(result, end_of(@start, @steps[..number - 1]))

  if number == 1 { @start } else { @steps[number - 2].end }
}

// Where the walker stands after the last step.
pub spec fn end_of(start: Point, steps: [Step]) -> Point {
  if steps.size == 0 { start } else { steps[steps.size - 1].end }
}

// The line from where the last call ends back to the point of beginning.
pub fn Outline.gap(self) -> Edge {
  claim identical(result, Edge { from: end_of(@start, @steps), to: @start })

  Edge { from: @corner(@steps.size + 1), to: @start }
}

// It ends within the tolerance of its beginning, or is a boundary that needn't.
pub spec fn Outline.owes_no_gap(self, tolerance: F64) -> Bool {
  @is_open or end_of(@start, @steps).distance_to(@start) <= tolerance
}

// An open boundary isn't meant to close, so it has no gap to answer for.
pub fn Outline.fails_to_close(self, tolerance: F64) -> Bool {
  claim result == not @owes_no_gap(tolerance)

  // This way round, a gap that isn't a number can't pass for a small one.
  not (@is_open or @gap().chord() <= tolerance)
}

pub fn Outline.edges(self) -> List<Edge> { @steps.flat_map(step => step.edges) }

// The edges, and then a line across the gap so that they enclose something. No corner moves.
pub fn Outline.ring(self) -> List<Edge> { @edges() + [@gap()] }

// What a neighbor can run to or along. A boundary that never left its beginning is just that point.
pub fn Outline.border(self) -> Border {
  // It's the edges that were walked, and only a gap is added.
  spec walked = @steps.flat_map(step => step.edges)
  claim result.is_ring == not @is_open
  claim if @is_open and walked.size > 0 {
    identical(result.edges, walked)
  } else {
    identical(result.edges, walked + [Edge { from: end_of(@start, @steps), to: @start }])
  }

  edges = @edges()
  Border { edges: if @is_open and edges.size > 0 { edges } else { @ring() }, is_ring: not @is_open }
}

// How many of the border's edges come before a numbered corner.
pub fn Outline.edges_before(self, number: Int) -> Size {
  @steps[..number - 1].sum(step => step.edges.size)
}

pub fn Outline.override_count(self) -> Int {
  @ties.sum(step => step.overrides.size) + @steps.sum(step => step.overrides.size)
}
