// What has to be said wherever a description is shown, if it or an exception has a basis.
import math { pi }
import ./deed { Deed, Place, Reason }
import ./measures { angle_text, feet_text }
import ./walk { Survey }

pub spec fn has_any_basis(deed: Deed, parcel: Size) -> Bool {
  deed.parcels[parcel].basis is not none
    or any hole in deed.exceptions_within(parcel) { deed.parcels[hole].basis is not none }
}

// The descriptions that get a sentence when a parcel is shown: itself, and then its exceptions in
// the file's order. There are none unless one of them has a basis.
pub fn turns_to_give(deed: Deed, parcel: Size) -> List<Size> {
  claim if has_any_basis(deed, parcel) {
    result.has(parcel) and every hole in deed.exceptions_within(parcel) { result.has(hole) }
  }

  parts = [parcel] + deed.exceptions_within(parcel).sorted()
  if parts.any(part => deed.parcels[part].basis is not none) { parts } else { [] }
}

// These words follow "Bearings of", and end the sentence.
pub fn turn_words(deed: Deed, survey: Survey, index: Size) -> Text {
  // They give the size of the very turn that was walked.
  claim result.starts_with(deed.parcels[index].name)
  claim if survey.outlines[index].turn is some(turn) { result.contains(angle_text(turn.angle)) }

  name = deed.parcels[index].name
  turn = survey.outlines[index].turn else return "{name} are as written."
  "{name} are turned {turn_text(turn.angle)}, {reason_text(deed, turn.reason)}."
}

fn reason_text(deed: Deed, reason: Reason) -> Text {
  match reason {
    :stated => "as stated"
    :as_in(other) => "as in {deed.parcels[other].name}"
    :fit(fit, on_paper, on_ground) => {
      line = "the line from {place_text(deed, fit.from)} to {place_text(deed, fit.to)}"
      "to fit {line} ({feet_text(on_paper)} on paper, {feet_text(on_ground)} on the ground)"
    }
  }
}

fn place_text(deed: Deed, place: Place) -> Text {
  match place {
    :landmark(index) => deed.landmarks[index].name
    :corner(parcel, number) => "corner {number} of {deed.parcels[parcel].name}"
  }
}

// A turn that prints as 0° or 180° is the same either way, and is said to be to the right.
fn turn_text(angle: F64) -> Text {
  size = angle_text(angle)
  is_left = angle < 0.0 and size != angle_text(0.0) and size != angle_text(pi)
  "{size} {if is_left { "left" } else { "right" }}"
}
