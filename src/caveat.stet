// What has to be said wherever an outline is used, if its own figures didn't close it.
import ./deed { Deed, Parcel }
import ./measures { feet_text }
import ./outline { Outline }
import ./walk { Survey }

// These words follow the parcel's name.
pub fn caveat(deed: Deed, survey: Survey, index: Size) -> Text? {
  // No gap over the tolerance goes without one, and it gives the gap's size.
  claim survey.outlines[index].ends_within(deed.tolerance)
    or (result is some(words) and words.contains(feet_text(survey.outlines[index].gap().chord())))

  outline = survey.outlines[index]
  if outline.fails_to_close(deed) {
    return "does not close, by " + feet_text(outline.gap().chord())
  }

  how = closed_by(deed.parcels[index], outline)
  if not outline.has_gap(deed.tolerance) { return "closes, but {try how}" }
  remark = how.map(words => ", but {words}") else ""
  "closes by its ratio, with a gap of " + feet_text(outline.gap().chord()) + remark
}

// How an outline that closes was helped to.
pub fn closed_by(parcel: Parcel, outline: Outline) -> Text? {
  // Any override of the last call earns the remark, except that it missed the beginning.
  claim if not outline.is_open {
    (result == "with its last call overridden")
      == any each in outline.steps[outline.steps.size - 1].overrides {
        parcel.calls[parcel.calls.size - 1].target is not some(:beginning)
          or each.discrepancy is not :landmark(_, _)
      }
  }

  // A last call that was stretched or bent to make the outline close never goes unremarked.
  claim if not outline.is_open and result is none {
    every each in outline.steps[outline.steps.size - 1].overrides {
      each.discrepancy is :landmark(_, _)
    }
  }

  if outline.is_open { return none }
  call = parcel.calls.last() else panic("a parcel has a call")
  step = outline.steps.last() else panic("each call has a step")

  // Missing the beginning is just the gap, which the standard has allowed.
  is_to_beginning = call.target is some(:beginning)
  if step.overrides.any(each => not (is_to_beginning and each.discrepancy is :landmark(_, _))) {
    return "with its last call overridden"
  }

  if call.is_measured() { none } else { "by a last call that isn't fully measured" }
}

// The text has the size of the outline's gap, if that's over the tolerance.
pub spec fn gives_gap(text: Str, outline: Outline, tolerance: F64) -> Bool {
  outline.ends_within(tolerance) or text.contains(feet_text(outline.gap().chord()))
}

// The same, for each of a parcel's exceptions at any depth.
pub spec fn gives_gaps_within(text: Str, deed: Deed, survey: Survey, parcel: Size) -> Bool {
  every hole in deed.exceptions_within(parcel) {
    hole < survey.outlines.size and gives_gap(text, survey.outlines[hole], deed.tolerance)
  }
}

// A line for each of a parcel's exceptions, at any depth, that has a caveat. It goes on from
// `opening` with the name and those words.
pub fn exception_caveats(deed: Deed, survey: Survey, parcel: Size, opening: Str) -> Text {
  claim gives_gaps_within(result, deed, survey, parcel)

  var text = ""
  for hole in deed.exceptions_within(parcel) {
    words = caveat(deed, survey, hole) else continue
    text += "{opening} {deed.parcels[hole].name} {words}.\n"
  }

  text
}
