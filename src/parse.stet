// Reads a transcription. README.md describes the language.
import ./curve { Curve, Side }
import ./deed {
  Basis, Call, Deed, Direction, Fit, Landmark, Parcel, Place, Reading, Route, Standard, StatedArea,
  Target,
}
import ./fit { line_on_paper }
import ./geometry { Point, noise }
import ./measures { Units, max_feet, read_bearing, read_degrees }
import ./precedence { Evidence, Ranking }
import ./rules { Mark }
import ./source_line { Problem, SourceLine }

const customary = "natural > artificial > adjoiner > bearing > distance"

// A landmark with one of these names would give a call two meanings.
const reserved_names: List<Text> = ["beginning", "corner", "line"]

type Parser {
  deed: Deed = Deed {},
  units: Units,
  landmarks: Map<Text, Size> = Map(),
  parcels: Map<Text, Size> = Map(),
  has_tolerance: Bool = false,
  exceptions: List<Exception> = [],
}

// An exception is usually described after its parcel, so its name is looked up at the end.
data Exception { line: Int, parcel: Size, name: Text }

pub fn parse(text: Str) -> Deed {
  var lines = Deque<SourceLine>()
  for index, content in text.trim_prefix("\u{feff}").lines() {
    line = SourceLine(index + 1, content)
    if not line.is_finished() { lines.push_back(line) }
  }

  last_line = lines.last()?.number else 1
  var parser = Parser { units: Units.standard() }
  loop {
    var line = lines.pop_front() else break
    parser.statement(edit line, edit lines)
  }

  if parser.deed.parcels.is_empty() {
    fail Problem { line: last_line, message: "the file has no parcel" }
  }

  if parser.deed.readings.is_empty() {
    message = "say which evidence prevails, as in `reading customary: {customary}`"
    fail Problem { line: last_line, message }
  }

  parser.link_exceptions()
  check_fits(parser.deed)
  parser.deed
}

// This waits for the end of the file, since the tolerance may be set anywhere.
fn check_fits(deed: Deed) {
  for parcel in deed.parcels {
    if parcel.basis is some(:fit(fit)) { _ = line_on_paper(parcel, fit, deed.tolerance) }
  }
}

fn Parser.link_exceptions(edit self) {
  for Exception { line, parcel, name } in @exceptions {
    index = @parcels.get(name) else fail Problem { line, message: "no parcel is named `{name}`" }
    if @deed.parcels[index].is_open {
      fail Problem { line, message: "`{name}` is a boundary, which has no area to except" }
    }

    if @deed.parcels[parcel].exceptions.has(index) {
      fail Problem { line, message: "`{name}` is already excepted" }
    }

    if @deed.with_exceptions(index) is some(within) and within.has(parcel) {
      fail Problem { line, message: "this would except a parcel from itself" }
    }

    @deed.parcels[parcel].exceptions.push(index)
  }
}

fn Parser.statement(edit self, edit line: SourceLine, edit rest: Deque<SourceLine>) {
  refuse_basis(line)
  if line.eat("landmark") {
    @landmark(edit line)
  } else if line.eat("reading") {
    @reading(edit line)
  } else if line.eat("parcel") {
    @parcel(edit line, edit rest, is_open: false)
  } else if line.eat("boundary") {
    @parcel(edit line, edit rest, is_open: true)
  } else if line.eat("unit") {
    @units.define(edit line)
  } else if line.eat("tolerance") {
    if @has_tolerance { fail line.problem("the tolerance is already set") }
    @deed.tolerance = @units.length(edit line) + noise
    @has_tolerance = true
  } else if line.eat("closure") {
    if @deed.standard is not none { fail line.problem("the closure is already set") }
    @deed.standard = read_standard(edit line)
  } else if line.peek_word() is "begin" | "commence" | "thence" | "except" | "containing" {
    fail line.problem("`{line.peek_word()}` is out of place here")
  } else {
    fail line.expected(
      "`landmark`, `reading`, `parcel`, `boundary`, `unit`, `tolerance` or `closure`"
    )
  }

  line.finish()
}

// Reads `1 in 10,000`. A decimal point is refused, or `100.000` would pass for a far laxer 100.
fn read_standard(edit line: SourceLine) -> Standard {
  line.need("1")
  line.need("in")
  start = line.offset()
  number = line.amount().to_int()
  if not line.text_since(start).has('.')
      and number is some(whole)
      and Standard.of(whole) is some(standard) {
    return standard
  }

  fail line.problem("a closure is 1 in a whole number from 100 to 1,000,000")
}

fn Parser.landmark(edit self, edit line: SourceLine) {
  name = line.name()
  if reserved_names.has(name) { fail line.problem("a landmark can't be named `{name}`") }
  if @landmarks.has(name) {
    fail line.problem("there's already a landmark named `{name}`")
  }

  is_natural = line.eat("natural")
  if not is_natural and not line.eat("artificial") {
    fail line.expected("`natural` or `artificial`")
  }

  line.need("at")
  north = coordinate(edit line, "north")
  east = coordinate(edit line, "east")
  at = Point { north, east } * if line.is_finished() { 1.0 } else { @units.unit(edit line) }
  if at.north.abs() > max_feet or at.east.abs() > max_feet {
    fail line.problem("a coordinate can't be over 1,000,000,000 feet")
  }

  @landmarks[name] = @deed.landmarks.size
  mark = Mark { kind: if is_natural { :natural } else { :artificial }, at }
  @deed.landmarks.push(Landmark { name, mark })
}

fn coordinate(edit line: SourceLine, axis: Str) -> F64 {
  line.need(axis)
  if line.eat_sign("-") { -line.amount() } else { line.amount() }
}

fn Parser.reading(edit self, edit line: SourceLine) {
  name = line.name()
  if @deed.readings.any(reading => reading.name == name) {
    fail line.problem("there's already a reading named `{name}`")
  }

  if not line.eat_sign(":") { fail line.expected("`:`") }
  var listed = List<Evidence>()
  loop {
    kind = Evidence.from_name(line.peek_word())
      else fail line.expected("one of {Evidence.all.map(each => each.name).join(", ")}")
    line.need(kind.name)
    listed.push(kind)
    if line.is_finished() or line.peek_word() == "without" { break }
    if not line.eat_sign(">") { fail line.expected("`>`") }
  }

  uses_bases = not line.eat("without")
  if not uses_bases { line.need("basis") }
  ranking = Ranking(listed) catch e {
    fail match e {
      :repeated(kind) => line.problem("`{kind.name}` is ranked twice")
      :missing(kind) => line.problem("this reading doesn't rank `{kind.name}`")
    }
  }

  @deed.readings.push(Reading { name, ranking, uses_bases })
}

// Takes the next line if it starts with this word, and returns the rest of that line.
fn next_if(edit lines: Deque<SourceLine>, word: Str) -> SourceLine? {
  if (try lines.first()).peek_word() != word { return none }
  var line = try lines.pop_front()
  _ = line.eat(word)
  line
}

fn Parser.parcel(
  edit self,
  edit heading: SourceLine,
  edit lines: Deque<SourceLine>,
  is_open: Bool,
) {
  name = heading.name()
  heading.finish()
  if @parcels.has(name) {
    fail heading.problem("there's already a parcel named `{name}`")
  }

  basis = @basis(edit lines)
  (origin, ties) = @opening(heading, edit lines)
  calls = @calls(edit lines, if ties.last() is some(tie) { tie.end() } else { origin })
  if calls.is_empty() {
    fail (lines.first() else heading).problem("expected a `thence` call")
  }

  stated_area = if is_open { none } else { @exceptions_and_area(edit lines) }
  @parcels[name] = @deed.parcels.size
  @deed.parcels.push(Parcel { name, is_open, basis, origin, ties, calls, stated_area })
}

fn Parser.basis(self, edit lines: Deque<SourceLine>) -> Basis? {
  var line = try next_if(edit lines, "basis")
  basis: Basis = if line.eat("of") {
    :as_in(@lender(edit line))
  } else if line.eat("from") {
    :fit(@fit(edit line))
  } else {
    :stated(stated_turn(edit line))
  }

  line.finish()
  if lines.first() is some(next) { refuse_basis(next) }
  basis
}

// The description whose basis another takes.
fn Parser.lender(self, edit line: SourceLine) -> Size {
  index = @neighbor(edit line)
  parcel = @deed.parcels[index]
  if parcel.basis is none { fail line.problem("`{parcel.name}` has no basis") }
  index
}

fn Parser.fit(self, edit line: SourceLine) -> Fit {
  from = @place(edit line)
  line.need("to")
  Fit { line: line.number, from, to: @place(edit line) }
}

fn stated_turn(edit line: SourceLine) -> F64 {
  if not line.is_at_number() { fail line.expected("an angle, `of` or `from`") }
  degrees = read_degrees(edit line)
  if degrees > 180.0 { fail line.problem("a basis is from 0 to 180 degrees") }
  is_east = line.eat("east")
  if not is_east and not line.eat("west") { fail line.expected("`east` or `west`") }
  (if is_east { degrees } else { -degrees }).to_radians()
}

fn refuse_basis(line: SourceLine) {
  if line.peek_word() == "basis" {
    fail line.problem("a parcel or boundary may have one `basis`, straight after its name")
  }
}

// Reads a parcel's `except` lines, and its `containing` line before or after them.
fn Parser.exceptions_and_area(edit self, edit lines: Deque<SourceLine>) -> StatedArea? {
  gross = @stated_area(edit lines)
  earlier_count = @exceptions.size
  loop {
    var line = next_if(edit lines, "except") else break
    @exceptions.push(Exception { line: line.number, parcel: @deed.parcels.size, name: line.name() })
    line.finish()
  }

  square_feet = try (gross else @stated_area(edit lines))
  StatedArea { square_feet, is_gross: gross is not none and @exceptions.size > earlier_count }
}

fn Parser.stated_area(self, edit lines: Deque<SourceLine>) -> F64? {
  var line = try next_if(edit lines, "containing")
  area = @units.area(edit line)
  line.finish()
  area
}

// Reads `begin at PLACE`, or else `commence at PLACE`, the ties and `begin`.
fn Parser.opening(self, heading: SourceLine, edit lines: Deque<SourceLine>) -> (Place, List<Call>) {
  has_ties = lines.first()?.peek_word() == "commence"
  var first = next_if(edit lines, if has_ties { "commence" } else { "begin" })
    else fail (lines.first() else heading).problem(
      "a parcel starts with `begin at` or `commence at`"
    )
  first.need("at")
  origin = @place(edit first)
  first.finish()
  if not has_ties { return (origin, []) }
  ties = @calls(edit lines, origin)
  if ties.first_where(tie => tie.target is some(:beginning)) is some(tie) {
    fail Problem { line: tie.line, message: "the point of beginning isn't known until `begin`" }
  }

  last = next_if(edit lines, "begin")
    else fail (lines.first() else first).problem("`commence` needs a `begin` after it")
  last.finish()
  (origin, ties)
}

fn Parser.calls(self, edit lines: Deque<SourceLine>, first_start: Place?) -> List<Call> {
  var calls = List<Call>()
  loop {
    if lines.first() is some(next) { refuse_basis(next) }
    var line = next_if(edit lines, "thence") else return calls
    start = if calls.last() is some(before) { before.end() } else { first_start }
    calls.push(Call { ..@call(edit line), start })
  }
}

fn Parser.call(self, edit line: SourceLine) -> Call {
  start = line.offset()
  var route = Route.straight, bearing: F64? = none, distance: F64? = none
  if line.eat("curve") {
    route = :curve(@curve(edit line, edit bearing))
  } else {
    if line.eat("along") { route = @along(edit line) }
    bearing = read_bearing(edit line)
    distance = @length_if_any(edit line)
  }

  target: Target? = if line.eat("to") { @target(edit line) } else { none }
  line.finish()
  if target is some(:line_of(_)) and route is not :straight {
    fail line.problem("only a straight call can run to a line, so name a corner or a landmark")
  }

  call = Call { line: line.number, text: line.text_since(start), route, bearing, distance, target }
  if target is not none or call.is_measured() { return call }
  fail line.problem(match route {
    :straight => "a call needs a bearing and a distance, or something to run to"
    :along(_, _) => "a call along a line needs a distance, or something to run to"
    :curve(_) => "a curve needs `tangent`, a chord bearing or something to run to"
  })
}

fn Parser.along(self, edit line: SourceLine) -> Route {
  neighbor = @neighbor(edit line)
  direction =
    Direction.from_name(line.peek_word()) else fail line.expected("`forward` or `backward`")
  line.need(direction.name)
  :along(neighbor, direction)
}

fn Parser.length_if_any(self, edit line: SourceLine) -> F64? {
  if line.is_at_number() { @units.length(edit line) } else { none }
}

// Reads a curve's side, and then its terms in any order.
fn Parser.curve(self, edit line: SourceLine, edit chord_bearing: F64?) -> Curve {
  side = Side.from_name(line.peek_word()) else fail line.expected("`left` or `right`")
  line.need(side.name)
  var curve = Curve { side, radius: 0.0 }, seen = List<Text>()
  while not line.is_finished() and line.peek_word() != "to" {
    term: Text = line.peek_word()
    if seen.has(term) { fail line.problem("`{term}` is given twice") }
    seen.push(term)
    if line.eat("tangent") {
      curve.is_tangent = true
    } else if line.eat("radius") {
      curve.radius = @units.length(edit line)
    } else if line.eat("arc") {
      curve.arc = @units.length(edit line)
    } else if line.eat("delta") {
      degrees = read_degrees(edit line)
      if not (0.0 < degrees < 360.0) { fail line.problem("a delta is between 0 and 360 degrees") }
      curve.delta = degrees.to_radians()
    } else if line.eat("chord") {
      chord_bearing = read_bearing(edit line)
      curve.chord = @length_if_any(edit line)
      if chord_bearing is none and curve.chord is none {
        fail line.expected("the chord's bearing or length")
      }
    } else {
      fail line.expected("`tangent`, `radius`, `arc`, `delta`, `chord` or `to`")
    }
  }

  if not seen.has("radius") { fail line.problem("a curve needs a radius") }
  if curve.called_angle() is none {
    fail line.problem("a curve needs an arc, a delta or a chord length that fits its circle")
  }

  curve
}

fn Parser.target(self, edit line: SourceLine) -> Target {
  if line.eat("beginning") { return :beginning }
  if not line.eat("line") { return :place(@place(edit line)) }
  line.need("of")
  :line_of(@neighbor(edit line))
}

fn Parser.place(self, edit line: SourceLine) -> Place {
  if line.eat("corner") { return @corner(edit line) }
  name = line.name()
  :landmark(@landmarks.get(name) else fail line.problem("no landmark `{name}` is declared above"))
}

fn Parser.corner(self, edit line: SourceLine) -> Place {
  amount = line.amount()
  line.need("of")
  index = @neighbor(edit line)
  parcel = @deed.parcels[index]
  last = parcel.calls.size + 1
  if amount.to_int(1, last) is some(number) and F64(number) == amount {
    return :corner(index, number)
  }

  fail line.problem("the corners of `{parcel.name}` are numbered 1 to {last}")
}

// A neighbor has to come first in the file, so that no two parcels can depend on each other.
fn Parser.neighbor(self, edit line: SourceLine) -> Size {
  name = line.name()
  @parcels.get(name) else fail line.problem("no parcel or boundary `{name}` is described above")
}
