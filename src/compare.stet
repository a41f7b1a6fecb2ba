// Sets side by side the parcels that different readings produce.
import ./basis { turn_words, turns_to_give }
import ./caveat { exception_caveats, gives_gaps_within }
import ./closure { Closure }
import ./deed { Deed }
import ./geometry { Edge }
import ./land { Land, least_area }
import ./layout { indented, indented_table }
import ./measures { area_text, edge_text, feet_text }
import ./outline { Outline }
import ./separation { separation }
import ./step { Step }
import ./walk { Survey }

// Every other reading is compared with the first.
pub fn comparison(deed: Deed, surveys: [Survey], index: Size) -> Text {
  require surveys.size >= 2

  claim result.contains(turns(deed, surveys, index))
  claim deed.parcels[index].is_open or result.contains(caveats(deed, surveys, index))

  parcel = deed.parcels[index]
  var sections = List<Text>()
  for other in surveys[1..] {
    var text = indented(1, "From {surveys[0].reading.name} to {other.reading.name}:")
    if not parcel.is_open { text += shared_land(deed, surveys[0], other, index) }
    text += moved_corners(deed, surveys[0], other, index)
    text += moved_lines(surveys[0].outlines[index], other.outlines[index], deed.tolerance)
    sections.push(text)
  }

  heading = "{parcel.name}\n\n" + turns(deed, surveys, index)
  changes = sections.join("\n")
  if parcel.is_open { return heading + changes }
  heading + summary(deed, surveys, index) + caveats(deed, surveys, index) + "\n" + changes
}

fn turns(deed: Deed, surveys: [Survey], index: Size) -> Text {
  claim every survey in surveys {
    every part in turns_to_give(deed, index) { result.contains(turn_words(deed, survey, part)) }
  }

  parts = turns_to_give(deed, index)
  var text = ""
  for survey in surveys {
    for part in parts {
      words = turn_words(deed, survey, part)
      text += indented(1, "Under {survey.reading.name}, bearings of {words}")
    }
  }

  if text.is_empty() { text } else { text + "\n" }
}

fn summary(deed: Deed, surveys: [Survey], index: Size) -> Text {
  var rows: List<List<Text>> = [["Reading", "Area", "Gap", "Overrides"]]
  for survey in surveys {
    outline = survey.outlines[index]
    land = Land(deed, survey, index)
    extent = land.extent()
    closure = Closure(deed, deed.parcels[index], outline)
    var remarks = List<Text>()
    if closure.verdict is :does_not_close { remarks.push("DOES NOT CLOSE") }
    if closure.help is not none { remarks.push("closes" + closure.remark()) }
    if extent.tangled >= least_area { remarks.push("crosses itself") }
    if land.is_provisional { remarks.push("area is provisional") }
    rows.push([
      survey.reading.name,
      area_text(extent.net),
      feet_text(outline.gap().chord()),
      "{override_count(deed, survey, index)}",
      remarks.join("; "),
    ])
  }

  indented_table(1, rows, [:left, :right, :right, :right])
}

fn caveats(deed: Deed, surveys: [Survey], index: Size) -> Text {
  claim every survey in surveys { gives_gaps_within(result, deed, survey, index) }

  var text = ""
  for survey in surveys {
    text += exception_caveats(deed, survey, index, "Under {survey.reading.name}, the exception")
  }

  text
}

// As in the parcel's report, its exceptions' overrides count as well as its own.
fn override_count(deed: Deed, survey: Survey, index: Size) -> Int {
  ([index] + deed.exceptions_within(index)).sum(part => survey.outlines[part].override_count())
}

fn shared_land(deed: Deed, first: Survey, second: Survey, index: Size) -> Text {
  (land, other) = (Land(deed, first, index), Land(deed, second, index))
  shares = land.share_with(other)
  rows: List<List<Text>> = [
    ["Land under both:", area_text(shares.both)],
    ["Only under {first.reading.name}:", area_text(shares.only_first)],
    ["Only under {second.reading.name}:", area_text(shares.only_second)],
  ]

  is_provisional = land.is_provisional or other.is_provisional
  indented_table(2, rows, [:left, :right])
    + if is_provisional { indented(2, "These areas are provisional.") } else { "" }
}

fn moved_corners(deed: Deed, first: Survey, second: Survey, index: Size) -> Text {
  var text = ""
  for number in 1..=deed.parcels[index].calls.size + 1 {
    from = first.outlines[index].corner(number)
    shift = Edge { from, to: second.outlines[index].corner(number) }
    if shift.chord() > deed.tolerance {
      text += indented(2, "Corner {number} moves {edge_text(shift)}")
    }
  }

  if text.is_empty() { indented(2, "No corner moves.") } else { text }
}

// A line that only goes with its corners isn't listed, since they've told of it already.
fn moved_lines(first: Outline, second: Outline, tolerance: F64) -> Text {
  var text = ""
  for i, step in first.steps {
    (from, to) = (i + 1, i + 2)
    corner_move = max(
      first.corner(from).distance_to(second.corner(from)),
      first.corner(to).distance_to(second.corner(to)),
    )
    line_move = separation(line_of(step), line_of(second.steps[i]))
    if line_move - corner_move > tolerance {
      text += indented(2, "The line from corner {from} to corner {to} moves {feet_text(line_move)}")
    }
  }

  text
}

// A call along a neighbor may draw no edges, and then it's a point.
fn line_of(step: Step) -> List<Edge> {
  if step.edges.is_empty() { [Edge { from: step.end, to: step.end }] } else { step.edges }
}
