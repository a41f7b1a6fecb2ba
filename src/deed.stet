// What a transcription says. Landmarks and parcels are referred to by their positions in its lists.
import ./curve { Curve }
import ./geometry { noise }
import ./precedence { Ranking }
import ./rules { Mark }

pub data Deed {
  // This is a hair over what the file says, so rounding can't turn a tie into a conflict.
  tolerance: F64 = 0.01 + noise,
  // The N of `closure 1 in N`. Without it, only the tolerance can close a parcel.
  standard: Standard? = none,
  landmarks: List<Landmark> = [],
  readings: List<Reading> = [],
  parcels: List<Parcel> = [],
}

pub type Standard = Int where 100 <= it <= 1_000_000

pub data Landmark { name: Text, mark: Mark }

pub data Reading { name: Text, ranking: Ranking, uses_bases: Bool }

pub data Parcel {
  name: Text,
  // A `boundary` is a line that others refer to, such as a road. It needn't close, and has no area.
  is_open: Bool,
  basis: Basis?,
  origin: Place,
  // These lead from the origin to the point of beginning, and aren't part of the outline.
  ties: List<Call>,
  calls: List<Call>,
  exceptions: List<Size> = [],
  stated_area: StatedArea?,
}

// How a description's north differs from the grid's. A turn to the right is positive.
pub type Basis = stated(angle: F64) | as_in(parcel: Size) | fit(Fit)

// Two places whose line should point the same way on paper as on the ground. `line` is in the file.
pub data Fit { line: Int, from: Place, to: Place }

// What a basis comes to under one reading.
pub data Turn { angle: F64, reason: Reason }

pub type Reason = stated | as_in(parcel: Size) | fit(Fit, feet_on_paper: F64, feet_on_ground: F64)

// An area that's stated before a parcel's exceptions is gross, and one after them is net.
pub data StatedArea { square_feet: F64, is_gross: Bool }

// A point that's known before the parcel is walked.
pub type Place = landmark(Size) | corner(parcel: Size, number: Int)

// Its number, if it's named as one of this parcel's corners.
pub fn Place.corner_of(self, parcel: Size) -> Int? {
  if self is :corner(owner, number) and owner == parcel { number } else { none }
}

// What a call runs to.
pub type Target = place(Place) | line_of(parcel: Size) | beginning

// The shape of the line that a call draws.
pub type Route = straight | curve(Curve) | along(parcel: Size, Direction)

// With or against the order of the neighbor's own calls.
pub type Direction = forward | backward

// One instruction, with its line and its words in the file. A curve's bearing is that of its chord.
pub data Call {
  line: Int,
  text: Text,
  route: Route = :straight,
  bearing: F64?,
  distance: F64?,
  target: Target?,
  // The place that the call before ran to, or else where the parcel starts.
  start: Place? = none,
}

// Whether the call's own figures say where it ends, without help from a landmark.
pub fn Call.is_measured(self) -> Bool {
  match @route {
    :straight => @bearing is not none and @distance is not none
    :curve(curve) => @bearing is not none or curve.is_tangent
    :along(_, _) => @distance is not none
  }
}

// The same call, with its bearing on the grid. A tangent isn't turned, as it comes from the walk.
pub fn Call.turned(self, turn: Turn?) -> Call {
  angle = turn?.angle else return self
  Call { ..self, bearing: @bearing.map(written => written + angle) }
}

// The place that the call runs to, if it names one.
pub fn Call.end(self) -> Place? {
  if @target is some(:place(place)) { place } else { none }
}

// The parcel whose line this call depends on.
pub fn Call.neighbor(self) -> Size? {
  if @route is :along(parcel, _) { return parcel }
  if @target is some(:line_of(parcel)) { parcel } else { none }
}

// A parcel, its exceptions and theirs, with each after all that are excepted from it. Returns none
// if they go in a circle.
pub fn Deed.with_exceptions(self, parcel: Size) -> List<Size>? {
  // No exception is left out.
  claim if result is some(order) {
    order.has(parcel) and every owner in order {
      owner < @parcels.size and every hole in @parcels[owner].exceptions { order.has(hole) }
    }
  }

  var done = Set<Size>(), entered = Set.of([parcel]), path: List<Size> = [parcel]
  loop {
    invariant done.has(parcel) or (path.size > 0 and path[0] == parcel)
    invariant every owner in done {
      owner < @parcels.size and every hole in @parcels[owner].exceptions { done.has(hole) }
    }

    current = path.last() else return done.keys()
    if @parcels[current].exceptions.first_where(each => not done.has(each)) is some(next) {
      if entered.has(next) { return none }
      entered.add(next)
      path.push(next)
    } else {
      done.add(current)
      _ = path.pop()
    }
  }
}

// A parcel's exceptions, and theirs.
pub fn Deed.exceptions_within(self, parcel: Size) -> List<Size> {
  claim every owner in [parcel] + result {
    every hole in @parcels[owner].exceptions { hole == parcel or result.has(hole) }
  }

  order = @with_exceptions(parcel) else panic("the parser refuses circular exceptions")
  order.filter(index => index != parcel)
}
