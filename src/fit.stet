// Plots the line between a fit's two places as the description's own figures give it.
import ./deed { Call, Fit, Parcel, Place }
import ./geometry { Edge, Point }
import ./heading { tangent_after }
import ./source_line { Problem }

// Only this line's bearing and length mean anything, and not where it lies.
pub fn line_on_paper(parcel: Parcel, fit: Fit, tolerance: F64) -> Edge {
  start = Point { north: 0.0, east: 0.0 }
  var at = start, heading: F64? = none
  for call in span(parcel, fit) {
    edge = plot(call, at, heading) catch flaw {
      message = "this fit can't use the call on line {call.line}: {flaw.message}"
      fail Problem { line: fit.line, message }
    }

    heading = tangent_after([edge], tolerance) else heading
    at = edge.to
  }

  if start.distance_to(at) <= tolerance {
    message = "this fit's ends are within the tolerance of each other on paper"
    fail Problem { line: fit.line, message }
  }

  Edge { from: start, to: at }
}

// The calls from where the description first meets one place to where it next runs to the other.
fn span(parcel: Parcel, fit: Fit) -> List<Call> {
  calls = parcel.ties + parcel.calls
  var stops: List<Place?> = [parcel.origin]
  for call in calls { stops.push(runs_to(parcel, call)) }
  first = stops.find(fit.from) else fail Problem {
    line: fit.line,
    message: "the description doesn't start at this fit's first place, or run to it",
  }

  last = stops[first + 1..].find(fit.to) else fail Problem {
    line: fit.line,
    message: "no call after this fit's first place runs to its second",
  }

  calls[first..first + last + 1]
}

// A point of beginning that's reached by ties isn't a named place.
fn runs_to(parcel: Parcel, call: Call) -> Place? {
  if call.target is some(:beginning) and parcel.ties.is_empty() {
    parcel.origin
  } else {
    call.end()
  }
}

// Why a call can't be plotted by its own figures.
table Flaw   | message: Str {
  borrowed   | "it runs along a neighbor"
  unmeasured | "it isn't fully measured"
  no_tangent | "it has no chord bearing, and the fit has no line before it to be tangent to"
}

fn plot(call: Call, from: Point, heading: F64?) -> Edge {
  match call.route {
    :straight => {
      (some(bearing), some(distance)) = (call.bearing, call.distance) else fail Flaw.unmeasured
      Edge { from, to: from.moved(bearing, distance) }
    }
    :curve(curve) => {
      if not call.is_measured() { fail Flaw.unmeasured }
      curve.plot(from, heading, call.bearing) else fail Flaw.no_tangent
    }
    :along(_, _) => fail Flaw.borrowed
  }
}
