// Generates deeds with every kind of call, for tests of rules that hold whatever the deed says.
import ./samples { preamble }
import /src/geometry { Spot }
import /src/parse { parse }
import /src/precedence { Evidence, ranking_from }
import /src/walk { survey }

// Lengths include the extremes, and ones that fall just beside the generated landmarks.
table Length | text: Str {
  least      | "0.001 feet"
  short      | "0.02 feet"
  cell       | "50 feet"
  near       | "100.004 feet"
  odd        | "137.29 feet"
  long       | "6 chains"
  most       | "1,000,000,000 feet"
}

table Heading | text: Str {
  north       | "north"
  east        | "east"
  south       | "S 0-00-01 W"
  west        | "west"
  slant       | "southeast"
  odd         | "N 31-07 W"
}

table Goal  | text: Str {
  tree      | "tree"
  post      | "post"
  corner    | "corner 2 of Miller"
  beginning | "beginning"
}

type Delta = Int where 1 <= it <= 359

pub type AnyCall =
  | measured(Heading, Length, Goal?)
  | toward(Heading?, Length?, Goal)
  | to_line(Heading?, Length?)
  | curve(is_left: Bool, chord: Heading?, radius: Length, Delta, Goal?)
  | along(is_forward: Bool, Heading?, Length, Goal?)

pub type Calls = List<AnyCall> where it.size <= 6

fn call_text(call: AnyCall) -> Text {
  match call {
    :measured(heading, length, goal) => "{heading.text} {length.text} {to(goal)}"
    :toward(heading, length, goal) => "{heading?.text else ""} {length?.text else ""} {to(goal)}"
    :to_line(heading, length) => "{heading?.text else ""} {length?.text else ""} to line of Miller"
    :curve(is_left, chord, radius, delta, goal) => {
      aim: Text = if chord is some(heading) { "chord {heading.text}" } else { "tangent" }
      side = if is_left { "left" } else { "right" }
      "curve {side} {aim} radius {radius.text} delta {delta} {to(goal)}"
    }
    :along(is_forward, heading, length, goal) => {
      direction = if is_forward { "forward" } else { "backward" }
      "along Miller {direction} {heading?.text else ""} {length.text} {to(goal)}"
    }
  }
}

fn to(goal: Goal?) -> Text {
  if goal is some(found) { "to {found.text}" } else { "" }
}

// Miller is fixed, and Lot has these calls. The reading `any` puts these kinds of evidence first.
pub fn any_deed(first: [Evidence], tree: Spot, post: Spot, calls: [AnyCall]) -> Text {
  preamble + """
    reading any: {ranking_from(first).order.map(kind => kind.name).join(" > ")}
    landmark tree natural at north {tree.north * 50} east {tree.east * 50}
    landmark post artificial at north {post.north * 50} east {post.east * 50}
    parcel Miller
      begin at oak
      thence north 100 feet to pin
      thence curve right tangent radius 50 feet delta 180
      thence south 100 feet
      thence west 100 feet to beginning
    parcel Lot
      begin at post
      thence west 50 feet
    {calls.map(call => "thence {call_text(call)}").join("\n")}
      except Miller
    """
}

// A length from 50 to 5,000 feet.
pub type Hundredths = Int where 5000 <= it <= 500_000

// Whether every call can be walked, under one reading or else under all. A generated deed may have
// one that can't, and any other problem is passed on.
pub fn is_walkable(text: Str, only_reading: Str? = none) -> Bool {
  deed = parse(text)
  for reading in deed.readings {
    if only_reading is some(name) and reading.name != name { continue }
    _ = survey(deed, reading) catch problem {
      if problem.message.starts_with("this call can't be walked") { return false }
      fail problem
    }
  }

  true
}
