// Walks each parcel of a deed, call by call, under one reading.
import ./along
import ./course { Course, Mark, Rules, Step }
import ./deed { Call, Deed, Parcel, Place, Reading }
import ./geometry { Point }
import ./line { Problem }
import ./outline { Outline }

// There's an outline for each of the deed's parcels, in the same order.
pub data Survey { reading: Reading, outlines: List<Outline> }

// What's known when a parcel is walked, which includes the outlines of those before it.
data Ground { deed: read Deed, reading: read Reading, outlines: [Outline] }

pub fn survey(deed: Deed, reading: Reading) -> Survey {
  var outlines = List<Outline>()
  for parcel in deed.parcels {
    outline = Ground { deed, reading, outlines }.walk_parcel(parcel)
    outlines.push(outline)
  }

  Survey { reading, outlines }
}

fn Ground.rules(self) -> Rules {
  Rules { ranking: @reading.ranking, tolerance: @deed.tolerance }
}

// Where the walker stands, and which way the last line was facing.
data Stance { at: Point, heading: F64? }

// What holds of a call's step, wherever in a description the call comes.
spec fn Ground.honors(self, call: Call, from: Point, end: Point) -> Bool {
  ranking = @reading.ranking
  match call.target {
    // A landmark that outranks all else in the call is the corner.
    some(:place(:landmark(index))) => {
      if @deed.landmarks.get(index) is some(landmark)
          and ranking.outranks(landmark.mark.kind, :distance)
          and ranking.outranks(landmark.mark.kind, :bearing)
          and not (call.route is :along(_, _) and ranking.outranks(:adjoiner, landmark.mark.kind)) {
        identical(end, landmark.mark.at)
      } else {
        true
      }
    }
    // A measured line isn't bent toward the beginning, unless the reading ranks that higher.
    some(:beginning) => {
      ranking.outranks(:beginning, :bearing)
        or ranking.outranks(:beginning, :distance)
        or is_as_measured(call, from, end)
    }
    none => is_as_measured(call, from, end)
    else => true
  }
}

spec fn is_as_measured(call: Call, from: Point, end: Point) -> Bool {
  if call.route is :straight and call.bearing is some(bearing) and call.distance is some(distance) {
    identical(end, from.moved(bearing, distance))
  } else {
    true
  }
}

spec fn Ground.honors_all(self, calls: [Call], start: Point, steps: [Step]) -> Bool {
  steps.size <= calls.size and every i, step in steps {
    @honors(calls[i], if i == 0 { start } else { steps[i - 1].end }, step.end)
  }
}

fn Ground.walk_parcel(self, parcel: Parcel) -> Outline {
  claim if succeeds {
    result.steps.size == parcel.calls.size and @honors_all(parcel.calls, result.start, result.steps)
  }

  var stance = Stance { at: @mark_at(parcel.origin).at, heading: none }
  ties = @walk_calls(parcel.ties, edit stance)
  start = stance.at
  Outline { is_open: parcel.is_open, ties, start, steps: @walk_calls(parcel.calls, edit stance) }
}

// Each call starts where the one before it ended, and nothing goes back to adjust a step.
fn Ground.walk_calls(self, calls: [Call], edit stance: Stance) -> List<Step> {
  claim if succeeds {
    result.size == calls.size and @honors_all(calls, old stance.at, result)
  }

  beginning = stance.at
  var steps = List<Step>()
  for i, call in calls {
    invariant identical(stance.at, if i == 0 { beginning } else { steps[i - 1].end })

    step = @walk_call(call, stance, beginning) catch obstacle {
      message = "this call can't be walked under reading `{@reading.name}`: {obstacle.message}"
      fail Problem { line: call.line, message }
    }

    stance = Stance { at: step.end, heading: step.heading(@deed.tolerance) else stance.heading }
    steps.push(step)
  }

  steps
}

fn Ground.walk_call(self, call: Call, stance: Stance, beginning: Point) -> Step {
  claim if succeeds { @honors(call, stance.at, result.end) }

  mark: Mark? = match call.target {
    none => none
    some(:beginning) => Mark { kind: :beginning, at: beginning }
    some(:place(place)) => @mark_at(place)
    some(:line_of(parcel)) => Mark {
      kind: :adjoiner,
      at: @outlines[parcel].border().aim(stance.at, call.bearing, @deed.tolerance),
    }
  }

  course = Course { bearing: call.bearing, distance: call.distance, mark }
  match call.route {
    :straight => course.walk(@rules(), stance.at)
    :curve(curve) => curve.walk(@rules(), stance.at, stance.heading, call.bearing, mark)
    :along(parcel, :forward) => along.walk(@outlines[parcel].border(), course, @rules(), stance.at)
    :along(parcel, :backward) => {
      along.walk(@outlines[parcel].border().reversed(), course, @rules(), stance.at)
    }
  }
}

fn Ground.mark_at(self, place: Place) -> Mark {
  match place {
    :landmark(index) => @deed.landmarks[index].mark
    :corner(parcel, number) => Mark { kind: :adjoiner, at: @outlines[parcel].corner(number) }
  }
}
