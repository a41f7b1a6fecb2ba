// Writes what a walk found, for people to read.
import ./basis { turn_words, turns_to_give }
import ./caveat { exception_caveats, gives_gaps_within }
import ./closure { Closure }
import ./deed { Call, Deed, Parcel, Turn }
import ./geometry { Edge, Point, angle_between, noise }
import ./land { Extent, Land, least_area }
import ./layout { indented, indented_table }
import ./measures { angle_text, area_text, bearing_text, edge_text, feet_text, number_text }
import ./outline { Outline }
import ./step { Discrepancy, Override, Step }
import ./walk { Survey }

pub fn report(deed: Deed, survey: Survey, index: Size) -> Text {
  // A parcel's gap is always printed, and so are its overrides. Its exceptions' gaps are with the
  // areas.
  claim deed.parcels[index].is_open
    or result.contains(closure_text(deed, deed.parcels[index], survey.outlines[index]))
  claim deed.parcels[index].is_open or result.contains(areas(deed, survey, index))
  claim result.ends_with(overrides(deed, survey, index))
  claim result.contains(turns(deed, survey, index))

  parcel = deed.parcels[index]
  outline = survey.outlines[index]
  order = survey.reading.ranking.order.map(kind => kind.name).join(" > ")
  var findings = neighbor_warnings(deed, survey, parcel)
  if not parcel.is_open {
    verdict = closure_text(deed, parcel, outline)
    findings = indented(1, verdict) + areas(deed, survey, index) + findings
  }

  if not findings.is_empty() { findings += "\n" }
  standard = deed.standard.map(least => "; closure 1 in {least.with_commas()}") else ""
  terms = "({order}; tolerance {feet_text(deed.tolerance)}{standard})"
  heading = "{parcel.name}, under reading {survey.reading.name}\n{terms}\n"
  walked = "\n" + corners(parcel, outline) + "\n"
  heading + turns(deed, survey, index) + walked + findings + overrides(deed, survey, index)
}

fn turns(deed: Deed, survey: Survey, index: Size) -> Text {
  claim every part in turns_to_give(deed, index) { result.contains(turn_words(deed, survey, part)) }

  var text = ""
  for part in turns_to_give(deed, index) {
    text += "Bearings of {turn_words(deed, survey, part)}\n"
  }

  text
}

fn corners(parcel: Parcel, outline: Outline) -> Text {
  var rows: List<List<Text>> = [["Corner", "North", "East", "Line", "Reached by"]]
  for i, tie in outline.ties { rows.append(step_rows("tie", parcel.ties[i], tie)) }
  rows.push(row("1", outline.start, "", "the point of beginning"))
  for i, step in outline.steps { rows.append(step_rows("{i + 2}", parcel.calls[i], step)) }
  indented_table(1, rows, [:right, :right, :right, :right])
}

// A step along a neighbor may have several edges, or none. Only the last ends at a numbered corner.
fn step_rows(label: Str, call: Call, step: Step) -> List<List<Text>> {
  edges = step.edges.filter(edge => edge.chord() >= noise)
  if edges.is_empty() { return [row(label, step.end, "{call.line}", feet_text(0.0))] }
  List.filled_by(edges.size, i => {
    edge = edges[i]
    how = edge_text(edge) + if step.lists_as_added(edge) { ", a connecting line" } else { "" }
    row(if i == edges.size - 1 { label } else { "" }, edge.to, "{call.line}", how)
  })
}

fn row(label: Str, at: Point, take line: Text, take how: Text) -> List<Text> {
  [label, number_text(at.north, 2), number_text(at.east, 2), line, how]
}

fn closure_text(deed: Deed, parcel: Parcel, outline: Outline) -> Text {
  claim result.starts_with(if outline.closes(deed) { "Closes" } else { "DOES NOT CLOSE" })
  claim result.contains(edge_text(outline.gap()))

  // A gap over the tolerance never passes without the ratio that it was judged by.
  claim outline.ends_within(deed.tolerance)
    or result.ends_with(" (1 in {number_text(outline.ratio(), 0)}).")

  closure = Closure(deed, parcel, outline)
  verdict: Text = if closure.verdict is :does_not_close {
    "DOES NOT CLOSE"
  } else {
    "Closes" + closure.remark()
  }

  ratio: Text = if closure.verdict is :within_tolerance {
    ""
  } else {
    " (1 in {number_text(outline.ratio(), 0)})"
  }

  "{verdict}: the gap back to the beginning is {edge_text(outline.gap())}{ratio}."
}

fn areas(deed: Deed, survey: Survey, index: Size) -> Text {
  claim gives_gaps_within(result, deed, survey, index)

  parcel = deed.parcels[index]
  land = Land(deed, survey, index)
  extent = land.extent()
  caveat = if land.is_provisional {
    ", provisional, with a straight line across the gap"
  } else {
    ""
  }

  var text = indented(1, "Area: {area_text(extent.net)}{caveat}.")
  text += exceptions(deed, survey, parcel, extent)
  if parcel.stated_area is some(stated) {
    (walked, when) = if stated.is_gross {
      (extent.gross, " before exceptions")
    } else {
      (extent.net, "")
    }

    difference = area_difference(walked - stated.square_feet)
    text += indented(1, "The deed states {area_text(stated.square_feet)}{when}. {difference}")
  }

  text + exception_caveats(deed, survey, index, "The exception") + crossing_warning(extent)
}

fn crossing_warning(extent: Extent) -> Text {
  if extent.tangled < least_area { return "" }
  indented(1, "WARNING: the outline crosses itself, around {area_text(extent.tangled)}.")
}

fn exceptions(deed: Deed, survey: Survey, parcel: Parcel, extent: Extent) -> Text {
  if parcel.exceptions.is_empty() { return "" }
  var text = indented(2, "Within the outline: {area_text(extent.gross)}")
  for i, index in parcel.exceptions {
    excepted = extent.exceptions[i]
    var words = "Less {deed.parcels[index].name}: {area_text(excepted.inside)}"
    if excepted.outside >= least_area {
      words += "; its other {area_text(excepted.outside)} lie outside"
    }

    if survey.outlines[index].fails_to_close(deed) { words += "; it DOES NOT CLOSE" }
    text += indented(2, words)
  }

  overlap = extent.exceptions.sum(excepted => excepted.inside) - (extent.gross - extent.net)
  if overlap >= least_area {
    text += indented(2, "Plus their overlap, so it's taken once: {area_text(overlap)}")
  }

  text
}

fn area_difference(extra: F64) -> Text {
  if extra.abs() < least_area { return "The walk agrees." }
  "The walk gives {area_text(extra.abs())} {if extra > 0.0 { "more" } else { "less" }}."
}

fn neighbor_warnings(deed: Deed, survey: Survey, parcel: Parcel) -> Text {
  var text = ""
  for index in Set.of((parcel.ties + parcel.calls).filter_map(call => call.neighbor())) {
    if survey.outlines[index].fails_to_close(deed) {
      name = deed.parcels[index].name
      text += indented(1, "WARNING: this uses the line of {name}, which doesn't close.")
    }
  }

  text
}

spec fn lists_overrides(text: Str, parcel: Parcel, outline: Outline) -> Bool {
  lists_steps(text, parcel.ties, outline.turn, outline.ties)
    and lists_steps(text, parcel.calls, outline.turn, outline.steps)
}

spec fn lists_steps(text: Str, calls: [Call], by: Turn?, steps: [Step]) -> Bool {
  every i, step in steps {
    every override in step.overrides {
      i < calls.size and text.contains(override_line(override, before_turn(calls[i], by)))
    }
  }
}

fn overrides(deed: Deed, survey: Survey, index: Size) -> Text {
  // No override is left out, in the parcel or in its exceptions at any depth.
  claim lists_overrides(result, deed.parcels[index], survey.outlines[index])
  claim every hole in deed.exceptions_within(index) {
    lists_overrides(result, deed.parcels[hole], survey.outlines[hole])
  }

  own = outline_overrides(deed.parcels[index], survey.outlines[index])
  var text = indented(1, if own.is_empty() { "Overridden: nothing." } else { "Overridden:" }) + own
  holes = deed.exceptions_within(index).sorted()
  for i, hole in holes {
    invariant every done in holes[..i] {
      lists_overrides(text, deed.parcels[done], survey.outlines[done])
    }

    lines = outline_overrides(deed.parcels[hole], survey.outlines[hole])
    if lines.is_empty() { continue }
    text += indented(1, "Overridden in the exception {deed.parcels[hole].name}:") + lines
  }

  text
}

fn outline_overrides(parcel: Parcel, outline: Outline) -> Text {
  claim lists_overrides(result, parcel, outline)

  call_overrides(parcel.ties, outline.turn, outline.ties)
    + call_overrides(parcel.calls, outline.turn, outline.steps)
}

fn call_overrides(calls: [Call], by: Turn?, steps: [Step]) -> Text {
  claim lists_steps(result, calls, by, steps)

  var text = ""
  for i, step in steps {
    if step.overrides.is_empty() { continue }
    text += indented(2, "Line {calls[i].line}: {calls[i].text}")
    for override in step.overrides { text += override_line(override, before_turn(calls[i], by)) }
  }

  text
}

// The bearing that's written in a call, if a basis turned it.
fn before_turn(call: Call, by: Turn?) -> F64? {
  if by is none { none } else { call.bearing }
}

fn override_line(override: Override, written: F64?) -> Text {
  claim result.contains(discrepancy_text(override.discrepancy, written))

  winners = override.prevailing.map(kind => kind.label).join(" and ")
  cause = if winners.is_empty() { "the call's other figures" } else { winners }
  indented(3, "{discrepancy_text(override.discrepancy, written)}; yields to {cause}")
}

fn discrepancy_text(discrepancy: Discrepancy, written: F64? = none) -> Text {
  match discrepancy {
    :distance(called, walked) => "distance: {lengths_text(called, walked)}"
    :bearing(called, walked) => "bearing: {bearings_text(called, walked, written)}"
    :figure(figure, called, walked) => "{figure.name}: {lengths_text(called, walked)}"
    :delta(called, walked) => "delta: {angles_text(called, walked)}"
    :tangent(called, walked) => "tangent: {bearings_text(called, walked)}"
    :line_joined(connector) => "start: off the neighbor's line, so {edge_text(connector)} was added"
    :line_left(connector) => "neighbor's line: left at the end, by {edge_text(connector)}"
    :line_ignored(would_end_at, stopped_at) => {
      apart = edge_text(Edge { from: stopped_at, to: would_end_at })
      "neighbor's line: not followed, and would have ended {apart} away"
    }
    :landmark(lies_at, stopped_at) => {
      "landmark: not reached, and lies {edge_text(Edge { from: stopped_at, to: lies_at })} away"
    }
  }
}

fn lengths_text(called: F64, walked: F64) -> Text {
  how = "{feet_text((walked - called).abs())} {if walked > called { "longer" } else { "shorter" }}"
  "called {feet_text(called)}, walked {feet_text(walked)} ({how})"
}

fn angles_text(called: F64, walked: F64) -> Text {
  how = "{difference_text(walked - called)} {if walked > called { "more" } else { "less" }}"
  "called {angle_text(called)}, walked {angle_text(walked)} ({how})"
}

// A bearing that was turned is given as it's written too, but the difference is from the turned
// one.
fn bearings_text(called: F64, walked: F64, written: F64? = none) -> Text {
  angle = angle_between(called, walked)
  how = "{difference_text(angle)} {if angle > 0.0 { "right" } else { "left" }}"
  turned_from: Text = if written is some(bearing) { "{bearing_text(bearing)}, turned " } else { "" }
  "called {turned_from}{bearing_text(called)}, walked {bearing_text(walked)} ({how})"
}

// On a long line, even an angle that rounds to nothing is a conflict.
fn difference_text(angle: F64) -> Text {
  if angle.abs().to_degrees() * 3600.0 < 1.0 { "under a second" } else { angle_text(angle) }
}
