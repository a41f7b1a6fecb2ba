// A parcel as it was walked under one reading.
import ./border { Border }
import ./deed { Deed, Turn }
import ./geometry { Edge, Point }
import ./step { Step }

// There's a tie or a step for each of the parcel's calls, in the same order. It has no turn if its
// bearings were walked as written.
pub data Outline { is_open: Bool, turn: Turn?, ties: List<Step>, start: Point, steps: List<Step> }

// Corner 1 is the point of beginning, and corner n + 1 is where call n ends.
pub fn Outline.corner(self, number: Int) -> Point {
  require 1 <= number <= @steps.size + 1

  claim identical(result, end_of(@start, @steps[..number - 1]))

  if number == 1 { @start } else { @steps[number - 2].end }
}

// Where the walker stands after the last step.
pub spec fn end_of(start: Point, steps: [Step]) -> Point {
  if steps.size == 0 { start } else { steps[steps.size - 1].end }
}

// The line from where the last call ends back to the point of beginning.
pub fn Outline.gap(self) -> Edge {
  claim identical(result, Edge { from: end_of(@start, @steps), to: @start, is_called: false })

  Edge { from: @corner(@steps.size + 1), to: @start, is_called: false }
}

// The N of "1 in N": the length that was walked, without the ties, over the gap. It's whole, so
// that a parcel is judged by the very number that's printed.
pub fn Outline.ratio(self) -> F64 { (total_length(@edges()) / @gap().chord()).round() }

fn total_length(edges: [Edge]) -> F64 {
  claim identical(result, length_of(edges))

  edges.sum(edge => edge.length())
}

spec fn length_of(edges: [Edge]) -> F64 {
  last = edges.last() else return 0.0
  length_of(edges[..edges.size - 1]) + last.length()
}

// It ends within the tolerance of its beginning, or it's a boundary that needn't. No standard has
// a say in this.
pub spec fn Outline.ends_within(self, tolerance: F64) -> Bool {
  @is_open or end_of(@start, @steps).distance_to(@start) <= tolerance
}

// It ends within the tolerance of its beginning, or its ratio meets the file's standard, or it's a
// boundary that needn't close.
pub spec fn Outline.closes(self, deed: Deed) -> Bool {
  gap = end_of(@start, @steps).distance_to(@start)
  walked = length_of(@steps.flat_map(step => step.edges))
  @is_open
    or gap <= deed.tolerance
    or (deed.standard is some(least) and (walked / gap).round() >= F64(least))
}

// Whether it has a gap over the tolerance. An open boundary isn't meant to close, so it has none.
pub fn Outline.has_gap(self, tolerance: F64) -> Bool {
  claim result == not @ends_within(tolerance)

  // This way round, a gap that isn't a number can't pass for a small one.
  not (@is_open or @gap().chord() <= tolerance)
}

pub fn Outline.fails_to_close(self, deed: Deed) -> Bool {
  claim result == not @closes(deed)

  // A file that sets no standard has no gap excused, and no standard fails a gap that's too small
  // to be a conflict.
  spec is_small = end_of(@start, @steps).distance_to(@start) <= deed.tolerance
  claim if deed.standard is none and not @is_open and not is_small { result }
  claim if is_small { not result }

  @has_gap(deed.tolerance) and not (deed.standard is some(least) and @ratio() >= F64(least))
}

pub fn Outline.edges(self) -> List<Edge> { @steps.flat_map(step => step.edges) }

// The edges, and then a line across the gap so that they enclose something. No corner moves.
pub fn Outline.ring(self) -> List<Edge> { @edges() + [@gap()] }

// What a neighbor can run to or along. A boundary that never left its beginning is just that point.
pub fn Outline.border(self) -> Border {
  // It's the edges that were walked, and only a gap is added.
  spec walked = @steps.flat_map(step => step.edges)
  claim result.is_ring == not @is_open
  claim if @is_open and walked.size > 0 {
    identical(result.edges, walked)
  } else {
    identical(
      result.edges,
      walked + [Edge { from: end_of(@start, @steps), to: @start, is_called: false }],
    )
  }

  edges = @edges()
  Border { edges: if @is_open and edges.size > 0 { edges } else { @ring() }, is_ring: not @is_open }
}

pub fn Outline.override_count(self) -> Int {
  @ties.sum(step => step.overrides.size) + @steps.sum(step => step.overrides.size)
}
