import math { tau }
import ./geometry { at }
import ./precedence { ranking_from }

pub fn rules_from(first: [Evidence]) -> Rules {
  Rules { ranking: ranking_from(first), tolerance: 0.01 }
}

pub type Degrees = Int where 0 <= it < 360
pub type Feet = Int where 1 <= it <= 900

// The claims about bearings all lean on this test of a conflict.
test "two directions conflict if lines along them end over the tolerance apart" (
  called: Degrees,
  walked: Degrees,
  feet: Feet,
) {
  (a, b) = (F64(called).to_radians(), F64(walked).to_radians() + each(-tau, 0.0, 1e-5, tau))
  origin = at(0.0, 0.0)
  apart = origin.moved(a, F64(feet)).distance_to(origin.moved(b, F64(feet)))
  rules = rules_from([])
  expect Rules { ..rules, tolerance: apart - 1e-6 }.directions_conflict(a, b, F64(feet))
  expect not Rules { ..rules, tolerance: apart + 1e-6 }.directions_conflict(a, b, F64(feet))
}
