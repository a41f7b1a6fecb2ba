// Reads a transcription. README.md describes the language.
import ./course { Mark }
import ./deed { Call, Deed, Landmark, Parcel, Place, Reading, Target }
import ./geometry { Point }
import ./line { Line, Problem }
import ./measures { Units, max_feet, read_bearing }
import ./precedence { Evidence, Ranking }

const customary = "natural > artificial > adjoiner > bearing > distance"

// A landmark with one of these names would give a call two meanings.
const reserved_names: List<Text> = ["beginning", "corner", "line"]

type Parser {
  deed: Deed = Deed {},
  units: Units,
  landmarks: Map<Text, Size> = Map(),
  parcels: Map<Text, Size> = Map(),
  has_tolerance: Bool = false,
}

pub fn parse(text: Str) -> Deed {
  var lines = Deque<Line>()
  for index, content in text.trim_prefix("\u{feff}").lines() {
    line = Line(index + 1, content)
    if not line.is_finished() { lines.push_back(line) }
  }

  last_line = lines.last()?.number else 1
  var parser = Parser { units: Units.standard() }
  loop {
    var line = lines.pop_front() else break
    parser.statement(edit line, edit lines)
  }

  if parser.deed.parcels.is_empty() {
    fail Problem { line: last_line, message: "the file has no parcel" }
  }

  if parser.deed.readings.is_empty() {
    message = "say which evidence prevails, as in `reading customary: {customary}`"
    fail Problem { line: last_line, message }
  }

  parser.deed
}

fn Parser.statement(edit self, edit line: Line, edit rest: Deque<Line>) {
  if line.eat("landmark") {
    @landmark(edit line)
  } else if line.eat("reading") {
    @reading(edit line)
  } else if line.eat("parcel") {
    @parcel(edit line, edit rest)
  } else if line.eat("unit") {
    @units.define(edit line)
  } else if line.eat("tolerance") {
    if @has_tolerance { fail line.problem("the tolerance is already set") }
    @deed.tolerance = @units.length(edit line)
    @has_tolerance = true
  } else {
    fail line.expected("`landmark`, `reading`, `parcel`, `unit` or `tolerance`")
  }

  line.finish()
}

fn Parser.landmark(edit self, edit line: Line) {
  name = line.name()
  if reserved_names.has(name) { fail line.problem("a landmark can't be named `{name}`") }
  if @landmarks.has(name) {
    fail line.problem("there's already a landmark named `{name}`")
  }

  is_natural = line.eat("natural")
  if not is_natural and not line.eat("artificial") {
    fail line.expected("`natural` or `artificial`")
  }

  line.need("at")
  north = coordinate(edit line, "north")
  east = coordinate(edit line, "east")
  at = Point { north, east } * if line.is_finished() { 1.0 } else { @units.unit(edit line) }
  if at.north.abs() > max_feet or at.east.abs() > max_feet {
    fail line.problem("a coordinate can't be over 1,000,000,000 feet")
  }

  @landmarks[name] = @deed.landmarks.size
  mark = Mark { kind: if is_natural { :natural } else { :artificial }, at }
  @deed.landmarks.push(Landmark { name, mark })
}

fn coordinate(edit line: Line, axis: Str) -> F64 {
  line.need(axis)
  if line.eat_sign("-") { -line.amount() } else { line.amount() }
}

fn Parser.reading(edit self, edit line: Line) {
  name = line.name()
  if @deed.readings.any(reading => reading.name == name) {
    fail line.problem("there's already a reading named `{name}`")
  }

  if not line.eat_sign(":") { fail line.expected("`:`") }
  var listed = List<Evidence>()
  loop {
    kind = Evidence.from_name(line.peek_word())
      else fail line.expected("one of {Evidence.all.map(each => each.name).join(", ")}")
    line.need(kind.name)
    listed.push(kind)
    if line.is_finished() { break }
    if not line.eat_sign(">") { fail line.expected("`>`") }
  }

  ranking = Ranking(listed) catch e {
    fail match e {
      :repeated(kind) => line.problem("`{kind.name}` is ranked twice")
      :missing(kind) => line.problem("this reading doesn't rank `{kind.name}`")
    }
  }

  @deed.readings.push(Reading { name, ranking })
}

// Takes the next line if it starts with this word, and returns the rest of that line.
fn next_if(edit lines: Deque<Line>, word: Str) -> Line? {
  if (try lines.first()).peek_word() != word { return none }
  var line = try lines.pop_front()
  _ = line.eat(word)
  line
}

fn Parser.parcel(edit self, edit heading: Line, edit lines: Deque<Line>) {
  name = heading.name()
  heading.finish()
  if @parcels.has(name) {
    fail heading.problem("there's already a parcel named `{name}`")
  }

  (origin, ties) = @opening(heading, edit lines)
  calls = @calls(edit lines)
  if calls.is_empty() {
    fail (lines.first() else heading).problem("expected a `thence` call")
  }

  var stated_area: F64? = none
  if next_if(edit lines, "containing") is some(found) {
    var line = copy found
    stated_area = @units.area(edit line)
    line.finish()
  }

  @parcels[name] = @deed.parcels.size
  @deed.parcels.push(Parcel { name, origin, ties, calls, stated_area })
}

// Reads `begin at PLACE`, or else `commence at PLACE`, the ties and `begin`.
fn Parser.opening(self, heading: Line, edit lines: Deque<Line>) -> (Place, List<Call>) {
  has_ties = lines.first()?.peek_word() == "commence"
  var first = next_if(edit lines, if has_ties { "commence" } else { "begin" })
    else fail heading.problem("a parcel starts with `begin at` or `commence at`")
  first.need("at")
  origin = @place(edit first)
  first.finish()
  if not has_ties { return (origin, []) }
  ties = @calls(edit lines)
  if ties.first_where(tie => tie.target is some(:beginning)) is some(tie) {
    fail Problem { line: tie.line, message: "the point of beginning isn't known until `begin`" }
  }

  last = next_if(edit lines, "begin") else fail first.problem("`commence` needs a `begin` after it")
  last.finish()
  (origin, ties)
}

fn Parser.calls(self, edit lines: Deque<Line>) -> List<Call> {
  var calls = List<Call>()
  loop {
    var line = next_if(edit lines, "thence") else return calls
    calls.push(@call(edit line))
  }
}

fn Parser.call(self, edit line: Line) -> Call {
  start = line.offset()
  bearing = read_bearing(edit line)
  distance: F64? = if line.is_at_number() { @units.length(edit line) } else { none }
  target: Target? = if line.eat("to") { @target(edit line) } else { none }
  line.finish()
  if target is none and (bearing is none or distance is none) {
    fail line.problem("a call needs a bearing and a distance, or something to run to")
  }

  Call { line: line.number, text: line.text_since(start), bearing, distance, target }
}

fn Parser.target(self, edit line: Line) -> Target {
  if line.eat("beginning") { :beginning } else { :place(@place(edit line)) }
}

fn Parser.place(self, edit line: Line) -> Place {
  name = line.name()
  :landmark(@landmarks.get(name) else fail line.problem("no landmark `{name}` is declared above"))
}
