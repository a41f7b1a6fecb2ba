// What has to be said wherever an outline is used, if its own figures didn't close it.
import ./closure { Closure }
import ./deed { Deed }
import ./layout { indented }
import ./measures { feet_text }
import ./outline { Outline }
import ./walk { Survey }

// These words follow the parcel's name.
pub fn caveat(deed: Deed, survey: Survey, index: Size) -> Text? {
  // No gap over the tolerance goes without one, and it gives the gap's size.
  claim survey.outlines[index].ends_within(deed.tolerance)
    or (result is some(words) and words.contains(feet_text(survey.outlines[index].gap().chord())))

  outline = survey.outlines[index]
  closure = Closure(deed, deed.parcels[index], outline)
  match closure.verdict {
    :does_not_close => "does not close, by " + feet_text(outline.gap().chord())
    :by_ratio =>
      "closes by its ratio, with a gap of " + feet_text(outline.gap().chord()) + closure.remark()
    :within_tolerance => if closure.help is none { none } else { "closes" + closure.remark() }
  }
}

// The text has the size of the outline's gap, if that's over the tolerance.
pub spec fn gives_gap(text: Str, outline: Outline, tolerance: F64) -> Bool {
  outline.ends_within(tolerance) or text.contains(feet_text(outline.gap().chord()))
}

// The same, for each of a parcel's exceptions at any depth.
pub spec fn gives_gaps_within(text: Str, deed: Deed, survey: Survey, parcel: Size) -> Bool {
  every hole in deed.exceptions_within(parcel) {
    hole < survey.outlines.size and gives_gap(text, survey.outlines[hole], deed.tolerance)
  }
}

// A line for each of a parcel's exceptions, at any depth, that has a caveat. It goes on from
// `opening` with the name and those words.
pub fn exception_caveats(deed: Deed, survey: Survey, parcel: Size, opening: Str) -> Text {
  claim gives_gaps_within(result, deed, survey, parcel)

  var text = ""
  for hole in deed.exceptions_within(parcel) {
    words = caveat(deed, survey, hole) else continue
    text += indented(1, "{opening} {deed.parcels[hole].name} {words}.")
  }

  text
}
