// Sets side by side the parcels that different readings produce.
import unicode
import ./deed { Deed }
import ./geometry { Edge }
import ./land { Land, least_area }
import ./measures { area_text, feet_text }
import ./report { edge_text, indented }
import ./walk { Survey }

// Every other reading is compared with the first.
pub fn comparison(deed: Deed, surveys: [Survey], index: Size) -> Text {
  require surveys.size >= 2

  parcel = deed.parcels[index]
  var sections = List<Text>()
  if not parcel.is_open { sections.push(summary(deed, surveys, index)) }
  for other in surveys[1..] {
    var text = if parcel.is_open { "" } else { shared_land(deed, surveys[0], other, index) }
    text += moved_corners(deed, surveys[0], other, index)
    sections.push("From {surveys[0].reading.name} to {other.reading.name}:\n{indented(text)}")
  }

  "{parcel.name}\n\n{indented(sections.join("\n"))}"
}

fn summary(deed: Deed, surveys: [Survey], index: Size) -> Text {
  var rows: List<List<Text>> = [["Reading", "Area", "Gap", "Overrides"]]
  for survey in surveys {
    outline = survey.outlines[index]
    land = Land(deed, survey, index)
    extent = land.extent()
    var remarks = List<Text>()
    if outline.fails_to_close(deed.tolerance) { remarks.push("DOES NOT CLOSE") }
    if extent.tangled >= least_area { remarks.push("crosses itself") }
    if land.is_provisional { remarks.push("area is provisional") }
    rows.push([
      survey.reading.name,
      area_text(extent.net),
      feet_text(outline.gap().chord()),
      "{outline.override_count()}",
      remarks.join("; "),
    ])
  }

  unicode.format_table(rows, [:left, :right, :right, :right])
}

fn shared_land(deed: Deed, first: Survey, second: Survey, index: Size) -> Text {
  shares = Land(deed, first, index).share_with(Land(deed, second, index))
  rows: List<List<Text>> = [
    ["Land under both:", area_text(shares.both)],
    ["Only under {first.reading.name}:", area_text(shares.only_first)],
    ["Only under {second.reading.name}:", area_text(shares.only_second)],
  ]

  unicode.format_table(rows, [:left, :right])
}

fn moved_corners(deed: Deed, first: Survey, second: Survey, index: Size) -> Text {
  var text = ""
  for number in 1..=deed.parcels[index].calls.size + 1 {
    from = first.outlines[index].corner(number)
    shift = Edge { from, to: second.outlines[index].corner(number) }
    if shift.chord() > deed.tolerance { text += "Corner {number} moves {edge_text(shift)}\n" }
  }

  if text.is_empty() { "No corner moves.\n" } else { text }
}
