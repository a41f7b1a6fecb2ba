// What every kind of call is judged by: the precedence, the tolerance and the landmarks.
import ./geometry { Point, angle_between }
import ./precedence { Evidence, Ranking }

// What a walk goes by. Two things conflict if they're more than `tolerance` feet apart.
pub data Rules { ranking: Ranking, tolerance: F64 }

pub fn Rules.conflict(self, called: F64, walked: F64) -> Bool {
  (walked - called).abs() > @tolerance
}

// Two directions conflict if lines of this length along them would end too far apart.
pub fn Rules.directions_conflict(self, called: F64, walked: F64, length: F64) -> Bool {
  2.0 * length * (angle_between(called, walked) / 2.0).sin().abs() > @tolerance
}

// A landmark as it lies on the ground.
pub data Mark { kind: Evidence, at: Point }

// Where a landmark puts the end of a line when distance has no say: at the landmark itself, or
// abreast of it if there's a bearing that it doesn't outrank.
pub spec fn is_fixed_by(
  mark: Mark,
  ranking: Ranking,
  from: Point,
  bearing: F64?,
  end: Point,
) -> Bool {
  if bearing is some(kept) and not ranking.outranks(mark.kind, :bearing) {
    identical(end, from.abreast(kept, mark.at))
  } else {
    identical(end, mark.at)
  }
}
