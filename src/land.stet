// How much land an outline takes in.
import ./outline { Outline }
import ./overlay { each_patch }

// Areas are printed to the nearest square foot, so a smaller one isn't remarked on.
pub const least_area = 0.5

// These are in square feet. `tangled` is ground that the outline goes around twice, or against its
// main direction, which it can only do by crossing itself.
pub data Extent { area: F64, tangled: F64 }

pub fn extent(outline: Outline) -> Extent {
  var area = 0.0, once_left = 0.0, once_right = 0.0
  each_patch([outline.ring()], (windings, patch) => {
    if windings[0] != 0 { area += patch }
    if windings[0] == 1 { once_left += patch }
    if windings[0] == -1 { once_right += patch }
  })

  Extent { area, tangled: area - max(once_left, once_right) }
}
