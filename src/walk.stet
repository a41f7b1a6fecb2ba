// Walks each parcel of a deed, call by call, under one reading.
import ./course { Course, Mark, Rules, Step }
import ./deed { Call, Deed, Parcel, Place, Reading }
import ./geometry { Point }
import ./line { Problem }
import ./outline { Outline }

// There's an outline for each of the deed's parcels, in the same order.
pub data Survey { reading: Reading, outlines: List<Outline> }

// What's known when a parcel is walked.
data Ground { deed: read Deed, reading: read Reading }

pub fn survey(deed: Deed, reading: Reading) -> Survey {
  var outlines = List<Outline>()
  for parcel in deed.parcels { outlines.push(Ground { deed, reading }.walk_parcel(parcel)) }
  Survey { reading, outlines }
}

fn Ground.rules(self) -> Rules {
  Rules { ranking: @reading.ranking, tolerance: @deed.tolerance }
}

fn Ground.walk_parcel(self, parcel: Parcel) -> Outline {
  origin = @mark_at(parcel.origin).at
  ties = @walk_calls(parcel.ties, origin)
  start = ties.last()?.end else origin
  Outline { ties, start, steps: @walk_calls(parcel.calls, start) }
}

// Each call starts where the one before it ended, and nothing goes back to adjust a step.
fn Ground.walk_calls(self, calls: [Call], start: Point) -> List<Step> {
  var steps = List<Step>(), from = start
  for call in calls {
    step = @walk_call(call, from, start) catch obstacle {
      message = "this call can't be walked under reading `{@reading.name}`: {obstacle.message}"
      fail Problem { line: call.line, message }
    }

    from = step.end
    steps.push(step)
  }

  steps
}

fn Ground.walk_call(self, call: Call, from: Point, beginning: Point) -> Step {
  mark: Mark? = match call.target {
    none => none
    some(:beginning) => Mark { kind: :beginning, at: beginning }
    some(:place(place)) => @mark_at(place)
  }

  Course { bearing: call.bearing, distance: call.distance, mark }.walk(@rules(), from)
}

fn Ground.mark_at(self, place: Place) -> Mark {
  match place {
    :landmark(index) => @deed.landmarks[index].mark
  }
}
