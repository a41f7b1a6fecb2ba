// Reads and writes lengths, areas, angles and bearings, and writes edges.
import math { pi }
import ./geometry { Edge, noise }
import ./source_line { SourceLine }

// Within these limits, rounding moves a point by far less than the last digit that's printed.
pub const min_feet = 0.001
pub const max_feet = 1e9

const square_feet_per_acre = 43_560.0
const feet_per_meter = 1.0 / 0.3048

// The size of each unit of length, in feet.
pub type Units { feet: Map<Text, F64> }

pub fn Units.standard() -> Units {
  var feet = Map<Text, F64>()
  for (names, size) in [
    ("foot feet ft", 1.0),
    ("inch inches", 1.0 / 12.0),
    ("yard yards", 3.0),
    ("link links", 0.66),
    ("rod rods pole poles perch perches", 16.5),
    ("chain chains", 66.0),
    ("mile miles", 5280.0),
    ("meter meters", feet_per_meter),
  ] {
    for name in names.words() { feet[name] = size }
  }

  Units { feet }
}

// Reads the rest of a line such as `unit varas = 33.3333 inches`.
pub fn Units.define(edit self, edit line: SourceLine) {
  name: Text = line.peek_word()
  if not (name.get(0) is some(c) and c.is_letter()) { fail line.expected("a word for the unit") }
  if @feet.has(name) { fail line.problem("`{name}` is already a unit") }
  line.need(name)
  if not line.eat_sign("=") { fail line.expected("`=`") }
  @feet[name] = @length(edit line)
}

pub fn Units.unit(self, edit line: SourceLine) -> F64 {
  name: Text = line.peek_word()
  size = @feet.get(name) else fail line.expected("a unit, such as feet, chains or rods")
  line.need(name)
  size
}

// Reads a length such as `400 feet` or `4 chains 25 links`.
pub fn Units.length(self, edit line: SourceLine) -> F64 {
  var total = 0.0, last_unit = F64.infinity()
  loop {
    amount = line.amount()
    unit = @unit(edit line)
    if unit >= last_unit {
      fail line.problem("the parts of a length go from large units to small")
    }

    total += amount * unit
    last_unit = unit
    if not line.is_at_number() { break }
  }

  if min_feet <= total <= max_feet { return total }
  fail line.problem("a length has to be from 0.001 to 1,000,000,000 feet")
}

// Reads an area such as `5 acres` or `2,000 square feet`, and returns it in square feet.
pub fn Units.area(self, edit line: SourceLine) -> F64 {
  amount = line.amount()
  unit = if line.eat("acres") or line.eat("acre") {
    square_feet_per_acre
  } else if line.eat("square") {
    @unit(edit line).powi(2)
  } else {
    fail line.expected("`acres`, or `square` and a unit")
  }

  if amount * unit > max_feet * max_feet { fail line.problem("that area is too large") }
  amount * unit
}

// Reads `45`, `45.5`, `45-30-15` or `45°30'15"`, and returns it in degrees.
pub fn read_degrees(edit line: SourceLine) -> F64 {
  var parts: List<F64> = [line.amount()]
  if line.eat_sign("°") {
    for sign in ["'", "\""] {
      if not line.is_at_number() { break }
      parts.push(line.amount())
      if not line.eat_sign(sign) { fail line.expected("`{sign}`") }
    }
  } else {
    while parts.size < 3 and line.eat_sign("-") { parts.push(line.amount()) }
  }

  var degrees = 0.0
  for i, part in parts {
    if i > 0 and part >= 60.0 { fail line.problem("minutes and seconds have to be below 60") }
    if i < parts.size - 1 and part != part.floor() {
      fail line.problem("only the last part of an angle may have a fraction")
    }

    degrees += part / 60.0.powi(i)
  }

  degrees
}

// These are in clockwise order, 45 degrees apart.
type Compass = north | northeast | east | southeast | south | southwest | west | northwest

// Reads a bearing such as `N 45-30 E` or `northeast`, if one comes next.
pub fn read_bearing(edit line: SourceLine) -> F64? {
  if Compass.from_name(line.peek_word()) is some(point) {
    line.need(point.name)
    return F64(Int(point)) * pi / 4.0
  }

  is_north = line.eat("North") or line.eat_sign("N")
  if not is_north and not (line.eat("South") or line.eat_sign("S")) { return none }
  degrees = read_degrees(edit line)
  if degrees > 90.0 {
    fail line.problem("a bearing's angle can't be over 90 degrees")
  }

  is_east = line.eat("East") or line.eat("E")
  if not is_east and not (line.eat("West") or line.eat("W")) { fail line.expected("`E` or `W`") }
  from_north = if is_north { degrees } else { 180.0 - degrees }
  (if is_east { from_north } else { -from_north }).to_radians()
}

// Never writes a negative zero.
pub fn number_text(value: F64, places: Int) -> Text {
  require 0 <= places <= 15

  (value.round_to(places) + 0.0).to_fixed(places).with_commas()
}

// A short length gets a third place, so that the smallest discrepancy doesn't print as zero.
pub fn feet_text(feet: F64) -> Text {
  "{number_text(feet, if feet.abs() < 0.1 { 3 } else { 2 })} ft"
}

pub fn area_text(square_feet: F64) -> Text {
  "{number_text(square_feet, 0)} sq ft ({number_text(square_feet / square_feet_per_acre, 4)} acres)"
}

// Writes the size of an angle, to the nearest second.
pub fn angle_text(radians: F64) -> Text {
  seconds = (radians.abs().to_degrees() * 3600.0).round().to_int() else panic("an angle is finite")
  "{seconds / 3600}°{(seconds / 60 % 60).zero_pad(2)}'{(seconds % 60).zero_pad(2)}\""
}

// Writes a bearing by its quadrant. Due north and south count as east, and due east and west as
// north, even if rounding has put them just over the line.
pub fn bearing_text(bearing: F64) -> Text {
  slack = 1e-6
  north_or_south = if bearing.cos() > -slack { "N" } else { "S" }
  east_or_west = if bearing.sin() > -slack { "E" } else { "W" }
  "{north_or_south} {angle_text(bearing.sin().abs().atan2(bearing.cos().abs()))} {east_or_west}"
}

// A line with no length has no bearing.
pub fn edge_text(edge: Edge) -> Text {
  if edge.chord() < noise { return feet_text(0.0) }
  chord = "{bearing_text(edge.chord_bearing())} {feet_text(edge.chord())}"
  circle = edge.circle() else return chord
  side = if edge.sweep > 0.0 { "right" } else { "left" }
  "curve {side}, radius {feet_text(circle.radius)}, arc {feet_text(edge.length())}, chord {chord}"
}
