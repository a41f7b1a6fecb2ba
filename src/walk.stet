// Walks each parcel of a deed, call by call, under one reading.
import ./along
import ./course { Course }
import ./deed { Call, Deed, Direction, Fit, Parcel, Place, Reading, Turn }
import ./fit { line_on_paper }
import ./geometry { Edge, Point, angle_between }
import ./heading { tangent_after }
import ./outline { Outline, end_of }
import ./rules { Mark, Rules, is_fixed_by }
import ./source_line { Problem }
import ./step { Step }
import ./track { Track }

// There's an outline for each of the deed's parcels, in the same order.
pub data Survey { reading: Reading, outlines: List<Outline> }

// What's known when a parcel is walked, which includes the outlines of those before it.
data Ground { deed: read Deed, reading: read Reading, outlines: [Outline] }

pub fn survey(deed: Deed, reading: Reading) -> Survey {
  claim if succeeds {
    identical(result.reading, reading) and result.outlines.size == deed.parcels.size
  }

  // Each parcel is walked among its neighbors as this same reading walked them, and never changed
  // afterward. So `walk_parcel`'s claim holds of every outline.
  claim if succeeds {
    every i, outline in result.outlines {
      Ground { deed, reading, outlines: result.outlines[..i] }.walk_parcel(
        deed.parcels[i]
      ) returns walked and identical(outline, walked)
    }
  }

  var outlines = List<Outline>()
  for parcel in deed.parcels {
    outline = Ground { deed, reading, outlines }.walk_parcel(parcel)
    outlines.push(outline)
  }

  Survey { reading, outlines }
}

fn Ground.rules(self) -> Rules {
  Rules { ranking: @reading.ranking, tolerance: @deed.tolerance }
}

// Where the walker stands, and the heading that a tangent curve would take.
data Stance { at: Point, heading: F64? }

// The stance after some steps. One with no heading leaves the walker facing as before.
spec fn Stance.after(self, steps: [Step], tolerance: F64) -> Stance {
  claim identical(result.at, end_of(@at, steps))

  last = steps.last() else return self
  before = @after(steps[..steps.size - 1], tolerance)
  Stance { at: last.end, heading: tangent_after(last.edges, tolerance) else before.heading }
}

// A neighbor's corner is where its own walk put it.
spec fn Ground.place(self, place: Place) -> Mark? {
  match place {
    :landmark(index) => @deed.landmarks.get(index)?.mark
    :corner(parcel, number) => {
      neighbor = try @outlines.get(parcel)
      if not (1 <= number <= neighbor.steps.size + 1) { return none }
      Mark { kind: :adjoiner, at: end_of(neighbor.start, neighbor.steps[..number - 1]) }
    }
  }
}

// What the call runs to.
spec fn Ground.goal(self, call: Call, from: Point, beginning: Point) -> Mark? {
  match try call.target {
    :place(place) => @place(place)
    :beginning => Mark { kind: :beginning, at: beginning }
    :line_of(parcel) => {
      neighbor = try @outlines.get(parcel)
      Mark { kind: :adjoiner, at: neighbor.border().aim(from, call.bearing, @deed.tolerance) }
    }
  }
}

// The step ends where the reading says, borrows any line from the neighbor that the call names, and
// shows each instruction that it doesn't meet.
spec fn Ground.honors(self, call: Call, stance: Stance, beginning: Point, step: Step) -> Bool {
  opaque

  rules = Rules { ranking: @reading.ranking, tolerance: @deed.tolerance }
  mark = @goal(call, stance.at, beginning)
  course = Course { bearing: call.bearing, distance: call.distance, mark }
  if not ends_rightly(call, mark, rules, stance, step.end) { return false }
  match call.route {
    :straight => course.is_shown_by(step, rules, stance.at)
    :curve(curve) => curve.is_shown_by(step, rules, stance.at, stance.heading, call.bearing, mark)
    :along(parcel, direction) => {
      neighbor = @outlines.get(parcel) else return false
      line = if direction is :forward { neighbor.border() } else { neighbor.border().reversed() }
      track = @track(call, parcel, direction)
      identical(track.border, line) and along.is_along(step, track, course, rules, stance.at)
    }
  }
}

spec fn ends_rightly(call: Call, mark: Mark?, rules: Rules, stance: Stance, end: Point) -> Bool {
  ranking = rules.ranking
  found = mark else return is_as_measured(call, stance, end)

  // Nothing weaker bends a measured line, and that includes the point of beginning.
  if not ranking.outranks(found.kind, :distance) {
    return ranking.outranks(found.kind, :bearing) or is_as_measured(call, stance, end)
  }

  // A landmark beats the distance. Along a neighbor, the line or a bearing may keep the walker
  // from reaching it.
  if call.route is not :along(_, _) {
    return is_fixed_by(found, ranking, stance.at, call.bearing, end)
  }

  identical(end, found.at)
    or ranking.outranks(:adjoiner, found.kind)
    or along.is_abreast(found, rules, stance.at, call.bearing, end)
}

spec fn is_as_measured(call: Call, stance: Stance, end: Point) -> Bool {
  match call.route {
    :straight => {
      (some(bearing), some(distance)) = (call.bearing, call.distance) else return true
      identical(end, stance.at.moved(bearing, distance))
    }
    :curve(curve) => curve.ends_as_measured(stance.at, stance.heading, call.bearing, end)
    :along(_, _) => true
  }
}

// A turn adds its angle to a written bearing, and leaves all else in the call alone.
spec fn on_grid(call: Call, turn: Turn?) -> Call {
  (some(written), some(by)) = (call.bearing, turn) else return call
  Call { ..call, bearing: written + by.angle }
}

// Each call has a step, which starts where the one before it ended.
spec fn Ground.honors_all(self, calls: [Call], turn: Turn?, start: Stance, steps: [Step]) -> Bool {
  steps.size == calls.size and every i, step in steps {
    @honors(on_grid(calls[i], turn), start.after(steps[..i], @deed.tolerance), start.at, step)
  }
}

// A parcel is turned by its own basis, if the reading uses bases, and by nothing else.
spec fn Ground.honors_basis(self, parcel: Parcel, turn: Turn?) -> Bool {
  if not @reading.uses_bases { return turn is none }
  basis = parcel.basis else return turn is none
  angle = turn?.angle else return false
  match basis {
    :stated(stated) => identical(angle, stated)
    :as_in(other) => @outlines.get(other) is some(walked) and identical(walked.turn?.angle, angle)
    :fit(fit) => {
      (some(from), some(to)) = (@place(fit.from), @place(fit.to)) else return false
      line_on_paper(parcel, fit, @deed.tolerance) returns paper
        and not (from.at.distance_to(to.at) <= @deed.tolerance)
        and identical(angle, angle_between(paper.chord_bearing(), from.at.bearing_to(to.at)))
    }
  }
}

// The ties lead from the parcel's origin to its point of beginning, and the calls go on from there.
// One turn serves for them all.
spec fn Ground.honors_parcel(self, parcel: Parcel, outline: Outline) -> Bool {
  place = @place(parcel.origin) else return false
  origin = Stance { at: place.at, heading: none }
  start = origin.after(outline.ties, @deed.tolerance)
  outline.is_open == parcel.is_open
    and @honors_basis(parcel, outline.turn)
    and @honors_all(parcel.ties, outline.turn, origin, outline.ties)
    and identical(outline.start, start.at)
    and @honors_all(parcel.calls, outline.turn, start, outline.steps)
}

fn Ground.walk_parcel(self, parcel: Parcel) -> Outline {
  claim if succeeds { @honors_parcel(parcel, result) }

  turn = @turn_of(parcel)
  var stance = Stance { at: @mark_at(parcel.origin).at, heading: none }
  ties = @walk_calls(parcel.ties, turn, edit stance)
  start = stance.at
  steps = @walk_calls(parcel.calls, turn, edit stance)
  Outline { is_open: parcel.is_open, turn, ties, start, steps }
}

fn Ground.turn_of(self, parcel: Parcel) -> Turn? {
  if not @reading.uses_bases { return none }
  match try parcel.basis {
    :stated(angle) => Turn { angle, reason: :stated }
    :as_in(other) => {
      theirs = @outlines[other].turn else panic("the parser checks that it has a basis")
      Turn { angle: theirs.angle, reason: :as_in(other) }
    }
    :fit(fit) => @fitted_turn(parcel, fit)
  }
}

fn Ground.fitted_turn(self, parcel: Parcel, fit: Fit) -> Turn {
  paper = line_on_paper(parcel, fit, @deed.tolerance)
  ground = Edge { from: @mark_at(fit.from).at, to: @mark_at(fit.to).at }
  if ground.chord() <= @deed.tolerance {
    why = "its ends are within the tolerance of each other on the ground"
    fail Problem {
      line: fit.line,
      message: "this fit can't be made under reading `{@reading.name}`: {why}",
    }
  }

  Turn {
    angle: angle_between(paper.chord_bearing(), ground.chord_bearing()),
    reason: :fit(fit, paper.chord(), ground.chord()),
  }
}

// Each call starts where the one before it ended, and nothing goes back to adjust a step.
fn Ground.walk_calls(self, calls: [Call], turn: Turn?, edit stance: Stance) -> List<Step> {
  claim if succeeds { @honors_all(calls, turn, old stance, result) }
  claim if succeeds {
    identical(stance, (old stance).after(result, @deed.tolerance))
  }

  beginning = stance.at
  var steps = List<Step>()
  for i, call in calls {
    invariant identical(stance, (old stance).after(steps, @deed.tolerance))
    invariant @honors_all(calls[..i], turn, old stance, steps)

    step = @walk_call(call.turned(turn), stance, beginning) catch obstacle {
      message = "this call can't be walked under reading `{@reading.name}`: {obstacle.message}"
      fail Problem { line: call.line, message }
    }

    heading = tangent_after(step.edges, @deed.tolerance) else stance.heading
    stance = Stance { at: step.end, heading }
    steps.push(step)
  }

  steps
}

fn Ground.walk_call(self, call: Call, stance: Stance, beginning: Point) -> Step {
  claim if succeeds { @honors(call, stance, beginning, result) }

  mark: Mark? = match call.target {
    none => none
    some(:beginning) => Mark { kind: :beginning, at: beginning }
    some(:place(place)) => @mark_at(place)
    some(:line_of(parcel)) => Mark {
      kind: :adjoiner,
      at: @outlines[parcel].border().aim(stance.at, call.bearing, @deed.tolerance),
    }
  }

  course = Course { bearing: call.bearing, distance: call.distance, mark }
  match call.route {
    :straight => course.walk(@rules(), stance.at)
    :curve(curve) => curve.walk(@rules(), stance.at, stance.heading, call.bearing, mark)
    :along(parcel, direction) => {
      along.walk(@track(call, parcel, direction), course, @rules(), stance.at)
    }
  }
}

fn Ground.track(self, call: Call, neighbor: Size, direction: Direction) -> Track {
  (from, to) = (call.start?.corner_of(neighbor), call.end()?.corner_of(neighbor))
  Track(@outlines[neighbor], direction, from, to, @deed.tolerance)
}

fn Ground.mark_at(self, place: Place) -> Mark {
  match place {
    :landmark(index) => @deed.landmarks[index].mark
    :corner(parcel, number) => Mark { kind: :adjoiner, at: @outlines[parcel].corner(number) }
  }
}
