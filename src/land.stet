// How much land a parcel takes in, after its exceptions. Areas are in square feet.
import ./deed { Deed }
import ./geometry { Edge }
import ./overlay { each_patch }
import ./walk { Survey }

// Areas are printed to the nearest square foot, so a smaller one isn't remarked on.
pub const least_area = 0.5

// A parcel's ring, which comes last, and the rings of its exceptions and of theirs. For each ring,
// `holes` has the positions of those that are excepted from it, which all come before it.
pub type Land {
  pub readonly rings: List<List<Edge>>,
  holes: List<List<Size>>,
  // Whether any of the rings needed a line across the gap of an outline that doesn't close.
  pub readonly is_provisional: Bool,
}

// A parcel closes, and so do its exceptions and theirs.
pub spec fn closes_throughout(deed: Deed, survey: Survey, parcel: Size) -> Bool {
  deed.with_exceptions(parcel) is some(order) and every index in order {
    index < survey.outlines.size and survey.outlines[index].closes(deed)
  }
}

pub fn Land.new(deed: Deed, survey: Survey, parcel: Size) -> Land {
  claim result.is_provisional == not closes_throughout(deed, survey, parcel)

  order = deed.with_exceptions(parcel) else panic("the parser refuses circular exceptions")
  positions = Map.of_pairs(List.filled_by(order.size, i => (order[i], i)))
  Land {
    rings: order.map(index => survey.outlines[index].ring()),
    holes: order.map(index => deed.parcels[index].exceptions.map(hole => positions[hole])),
    is_provisional: order.any(index => survey.outlines[index].fails_to_close(deed)),
  }
}

// For each ring, whether a patch is part of its land: inside it, and in none of its exceptions.
fn Land.holders(self, windings: [Int]) -> List<Bool> {
  var holds = List<Bool>()
  for ring, holes in @holes {
    holds.push(windings[ring] != 0 and not holes.any(hole => holds[hole]))
  }

  holds
}

// How much of an exception lies inside the parcel's outline, and how much outside.
pub data Excepted { inside: F64 = 0.0, outside: F64 = 0.0 }

pub data Extent {
  gross: F64 = 0.0,
  net: F64 = 0.0,
  // Ground that the outline goes around twice, or against its main direction, which it can only do
  // by crossing itself.
  tangled: F64 = 0.0,
  exceptions: List<Excepted>,
}

pub fn Land.extent(self) -> Extent {
  own = @rings.size - 1
  var extent = Extent { exceptions: List.filled(@holes[own].size, Excepted {}) }
  var once_left = 0.0, once_right = 0.0
  each_patch(@rings, (windings, area) => {
    holds = @holders(windings)
    is_inside = windings[own] != 0
    if is_inside { extent.gross += area }
    if holds[own] { extent.net += area }
    if windings[own] == 1 { once_left += area }
    if windings[own] == -1 { once_right += area }
    for i, hole in @holes[own] {
      if not holds[hole] { continue }
      edit excepted = extent.exceptions[i]
      if is_inside { excepted.inside += area } else { excepted.outside += area }
    }
  })

  extent.tangled = extent.gross - max(once_left, once_right)
  extent
}

pub data Shares { both: F64 = 0.0, only_first: F64 = 0.0, only_second: F64 = 0.0 }

pub fn Land.share_with(self, other: Land) -> Shares {
  var shares = Shares {}
  each_patch(@rings + other.rings, (windings, area) => {
    is_in_first = @holders(windings[..@rings.size])[@rings.size - 1]
    is_in_second = other.holders(windings[@rings.size..])[other.rings.size - 1]
    match (is_in_first, is_in_second) {
      (true, true) => shares.both += area
      (true, false) => shares.only_first += area
      (false, true) => shares.only_second += area
      (false, false) => {}
    }
  })

  shares
}
