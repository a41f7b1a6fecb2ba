import math { pi }
import ./testing/samples { preamble }

// Returns the problem with some lines that follow the preamble, and counts lines from there.
pub fn problem_in(text: Str) -> Text {
  _ = parse(preamble + text) catch e { return "{e.line - 4}: {e.message}" }
  "none"
}

test "a whole transcription" {
  deed = parse(
    preamble + """
      tolerance 3 inches  # This is a comment.
      landmark "old stone" artificial at north -2, east 1.5 chains

      parcel "Lot 1"
        commence at "old stone"
        thence to oak
        begin
        thence north, 100 feet, to pin;  # So is this.
        thence to beginning
        containing 2 acres
      """
  )
  expect deed.tolerance == 0.25 + noise
  expect deed.landmarks[2].mark == Mark { kind: :artificial, at: Point { north: -132, east: 99 } }
  expect deed.readings[1].ranking.outranks(:distance, :natural)
  [parcel] = deed.parcels else panic("there's one parcel")
  expect parcel.origin == :landmark(2)
    and parcel.ties.size == 1
    and parcel.stated_area?.square_feet == 87_120.0
  expect parcel.calls[0] == Call {
    line: 12,
    text: "north, 100 feet, to pin",
    bearing: 0.0,
    distance: 100.0,
    target: :place(:landmark(1)),
    start: :landmark(0),
  }
}

test problem_in {
  ""                                         => "0: the file has no parcel"
  "landmark oak natural at north 1 east 1"   => "1: there's already a landmark named `oak`"
  "landmark beginning natural"               => "1: a landmark can't be named `beginning`"
  "landmark x natural at north 2000000000 east 1" => "1: a coordinate can't be over 1,000,000,000 feet"
  "reading r: natural > bearing"             => "1: this reading doesn't rank `artificial`"
  "reading r: natural > natural"             => "1: `natural` is ranked twice"
  "reading paper: natural"                   => "1: there's already a reading named `paper`"
  "tolerance 1 foot\ntolerance 2 feet"       => "2: the tolerance is already set"
  "closure 1 in 100\nclosure 1 in 100"       => "2: the closure is already set"
  "closure 2 in 10,000"                      => "1: expected `1`, but found `2`"
  "parcel A\nbegin at oak\nthence to pin\nclosure 1 in 100\nthence to oak" => "5: `thence` is out of place here"
  "unit chain = 100 feet"                    => "1: `chain` is already a unit"
  "parcel A\nthence to pin"                  => "2: a parcel starts with `begin at` or `commence at`"
  "parcel A\nbegin at oak"                   => "1: expected a `thence` call"
  "parcel A"                                 => "1: a parcel starts with `begin at` or `commence at`"
  "parcel A\ncommence at oak\nthence to pin\nthense to oak\nbegin" => "4: `commence` needs a `begin` after it"
  "parcel A\nbegin at elm"                   => "2: no landmark `elm` is declared above"
  "parcel A\ncommence at oak\nthence to pin" => "2: `commence` needs a `begin` after it"
  "parcel A\ncommence at oak\nthence to beginning" => "3: the point of beginning isn't known until `begin`"
  "parcel A\nbegin at oak\nthence north"     => "3: a call needs a bearing and a distance, or something to run to"
  "parcel A\nbegin at oak\nthence curve left arc 9 feet" => "3: a curve needs a radius"
  "parcel A\nbegin at oak\nthence curve left arc 9 feet arc 8 feet" => "3: `arc` is given twice"
  "parcel A\nbegin at oak\nthence curve left radius 1 foot arc 7 feet" => "3: a curve needs an arc, a delta or a chord length that fits its circle"
  "parcel A\nbegin at oak\nthence curve left radius 1 foot chord 3 feet" => "3: a curve needs an arc, a delta or a chord length that fits its circle"
  "parcel A\nbegin at oak\nthence curve left radius 9 feet delta 30" => "3: a curve needs `tangent`, a chord bearing or something to run to"
  "unit varas 33 inches"                     => "1: expected `=`, but found `33`"
  "parcel A\nbegin at oak\nthence curve radius 9 feet" => "3: expected `left` or `right`, but found `radius`"
  "parcel A\nbegin at oak\nthence curve left tangent radius 9 feet arc 1 foot delta 360" => "3: a delta is between 0 and 360 degrees"
  "parcel A\nbegin at oak\nthence curve left radius 9 feet delta 30 chord to pin" => "3: expected the chord's bearing or length, but found `to`"
  "parcel A\nbegin at oak\nthence to pin\nparcel B\nbegin at oak\nthence to pin\nexcept A\nexcept A" => "8: `A` is already excepted"
  "parcel A\nbegin at oak\nthence to pin\ncontaining 1 acre\ncontaining 2 acres" => "5: `containing` is out of place here"
  "parcel A\nbegin at oak\nthence to pin\ncontaining 90,000,000,000,000 acres" => "4: that area is too large"
  "parcel A\nbegin at corner 1 of A"         => "2: no parcel or boundary `A` is described above"
  "parcel A\nbegin at oak\nthence to pin\nparcel B\nbegin at corner 3 of A" => "5: the corners of `A` are numbered 1 to 2"
  "parcel A\nbegin at oak\nthence to pin\nparcel B\nbegin at corner 1.5 of A" => "5: the corners of `A` are numbered 1 to 2"
  "parcel A\nbegin at oak\nthence to pin\nparcel B\nbegin at oak\nthence along A to pin" => "6: expected `forward` or `backward`, but found `to`"
  "parcel A\nbegin at oak\nthence to pin\nparcel B\nbegin at oak\nthence along A forward north" => "6: a call along a line needs a distance, or something to run to"
  "parcel A\nbegin at oak\nthence to pin\nparcel B\nbegin at oak\nthence along A forward to line of A" => "6: only a straight call can run to a line, so name a corner or a landmark"
  "parcel A\nbegin at oak\nthence to pin\nexcept B" => "4: no parcel is named `B`"
  "parcel A\nbegin at oak\nthence to pin\nexcept A" => "4: this would except a parcel from itself"
  "parcel A\nbegin at oak\nthence to pin\nexcept B\nparcel B\nbegin at oak\nthence to pin\nexcept A" => "8: this would except a parcel from itself"
  "boundary A\nbegin at oak\nthence to pin\nparcel B\nbegin at oak\nthence to pin\nexcept A" => "7: `A` is a boundary, which has no area to except"
  "boundary A\nbegin at oak\nthence to pin\ncontaining 1 acre" => "4: `containing` is out of place here"
  "parcel A\nbegin at oak\nthence to pin or so" => "3: expected the end of the line, but found `or`"
  "parcel A\nbasis of A"                     => "2: no parcel or boundary `A` is described above"
  "parcel A\nbegin at oak\nthence to pin\nparcel B\nbasis of A" => "5: `A` has no basis"
  "parcel A\nbegin at oak\nthence to pin\nparcel A" => "4: there's already a parcel named `A`"
}

test "there's no precedence unless the file declares one" {
  text = "landmark oak natural at north 0 east 0\nparcel A\nbegin at oak\nthence north 1 foot"
  expect parse(text) fails Problem { line: 4, .. }
}

// This has every kind of statement and call, and nothing in it restates a default.
const everything = """
  tolerance 3 inches
  unit varas = 33 inches
  reading forced: beginning > distance > bearing > adjoiner > artificial > natural without basis
  landmark oak natural at north 1 east -2
  landmark pin artificial at north 3 east 4 chains
  boundary Road
  begin at oak
  thence N 10-20-30 W 4 chains 25 links
  parcel Miller
  basis 3-15 west
  begin at corner 2 of Road
  thence South 5 East 8 varas to pin
  thence west to line of Road
  containing 9 square rods
  parcel Lot
  basis of Miller
  commence at pin
  thence to corner 3 of Miller
  begin
  thence along Miller backward south 6 feet to oak
  thence along Road forward 7 feet
  thence curve left tangent radius 50 feet arc 20 feet delta 30 chord east 19 feet to beginning
  containing 2 acres
  except Miller
  boundary Lane
  basis from corner 2 of Lot to oak
  begin at corner 2 of Lot
  thence north 9 feet to oak
  closure 1 in 5,000
  """

// What a transcription says, without the words that its calls were written in.
fn meaning(text: Str) -> Deed {
  var deed = parse(text)
  for edit parcel in deed.parcels {
    for edit call in parcel.ties { call.text = "" }
    for edit call in parcel.calls { call.text = "" }
  }

  deed
}

// `everything`, with some words of one line replaced.
fn reworded(line: Size, start: Size, end: Size, new_words: [Text]) -> Text {
  var lines: List<Text> = everything.lines().map(each => "{each}")
  words: List<Text> = lines[line].words().map(word => "{word}")
  lines[line] = (words[..start] + new_words + words[end..]).join(" ")
  lines.join("\n")
}

test "a stray word anywhere is refused, with its line" {
  for line, text in everything.lines() {
    for at in 0..=text.words().count() {
      for stray in ["about", "?"] {
        expect parse(reworded(line, at, at, [stray])) fails Problem { line: number, .. }
          and number == line + 1
      }
    }
  }
}

test "no run of words can be left out without changing the deed" {
  whole = meaning(everything)
  for line, text in everything.lines() {
    for end in 1..=text.words().count() {
      for start in 0..end {
        shorter = meaning(reworded(line, start, end, [])) catch _ { continue }
        expect shorter != whole
      }
    }
  }
}

test "each part of a call goes where it belongs" {
  lot = meaning(everything).parcels[2]
  expect lot.ties[0].target == :place(:corner(1, 3)) and lot.exceptions == [1]
  expect lot.calls[0] == Call {
    line: 20,
    text: "",
    route: :along(1, :backward),
    bearing: pi,
    distance: 6.0,
    target: :place(:landmark(0)),
    start: :corner(1, 3),
  }

  expect lot.calls[1].route == :along(0, :forward)
  delta = 30.0.to_radians()
  expect lot.calls[2] == Call {
    line: 22,
    text: "",
    route: :curve(Curve {
      side: :left,
      radius: 50.0,
      is_tangent: true,
      arc: 20.0,
      delta,
      chord: 19.0,
    }),
    bearing: pi / 2.0,
    distance: none,
    target: :beginning,
  }
}

fn basis_in(words: Str) -> Basis? {
  parse(preamble + "boundary A\nbasis {words}\nbegin at oak\nthence to pin").parcels[0].basis
}

test "a basis is written like a delta, from 0 to 180 degrees" {
  expect basis_in("3-15 east") == :stated(3.25.to_radians())
  expect basis_in("3°15' west") == :stated((-3.25).to_radians())
  expect basis_in("0 east") == :stated(0.0) and basis_in("180 west") == :stated(-pi)
  bad = each("180-00-01 east", "-3 east", "3 north", "3", "")
  expect basis_in(bad) fails Problem { line: 6, .. }
}

test "a basis is refused, with its line, unless it's the only one and straight after a name" {
  lines = everything.lines()
  for at in 0..=lines.size {
    if at > 0 and lines[at - 1].words().first() is some("parcel" | "boundary") { continue }
    expect parse((lines[..at] + ["basis 1 east"] + lines[at..]).join("\n")) fails Problem {
      line,
      message,
    }
      and line == at + 1
      and message.contains("straight after its name")
  }
}

fn standard_in(words: Str) -> Standard? {
  parse(preamble + "closure {words}\nboundary A\nbegin at oak\nthence to pin").standard
}

test "a closure is 1 in a whole number from 100 to 1,000,000" {
  expect standard_in("1 in 100") == 100 and standard_in("1 in 1,000,000") == 1_000_000
  expect standard_in("1 in 10000;  # See sec. 4.") == 10_000
  number = each("99", "1,000,001", "0", "-100", "100.5", "100.000", "10,00", "1e4", "9".repeat(30))
  expect standard_in("1 in {number}") fails Problem { line: 5, .. }
}

test "a closure in any other form is refused" {
  bad = each(
    "",
    "10,000",
    "1:10,000",
    "1/10,000",
    "1 in",
    "10 in 1000",
    "1.0 in 100",
    "1,000 in 100",
  )
  expect standard_in(bad) fails Problem { line: 5, .. }
}
