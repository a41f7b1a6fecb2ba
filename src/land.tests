import ./parse { parse }
import ./testing/samples { preamble }
import ./walk

type Place = Int where 0 <= it <= 5
type Span = Int where 1 <= it <= 6

// A rectangle on a grid of one-foot cells.
pub data Plot { south: Place, west: Place, height: Span, width: Span }

pub fn covers(plot: Plot, north: Int, east: Int) -> Bool {
  plot.south <= north < plot.south + plot.height and plot.west <= east < plot.west + plot.width
}

// Plots are set on a slant, so that their shared lines don't fall on round numbers.
pub fn plot_text(name: Str, plot: Plot) -> Text {
  """
    parcel {name}
      commence at oak
      thence N 17 E {plot.south + 1} feet
      thence S 73 E {plot.west + 1} feet
      begin
      thence N 17 E {plot.height} feet
      thence S 73 E {plot.width} feet
      thence S 17 W {plot.height} feet
      thence N 73 W {plot.width} feet

    """
}

// The land of the first parcel in some lines that follow the preamble.
fn land_of(text: Str) -> Land {
  deed = parse(preamble + text)
  Land(deed, walk.survey(deed, deed.readings[0]), 0)
}

fn count_cells(counts: fn(Int, Int) -> Bool) -> F64 {
  var total = 0.0
  for cell in 0..144 {
    if counts(cell / 12, cell % 12) { total += 1.0 }
  }

  total
}

test "exceptions come off as a count of cells says" (farm: Plot, a: Plot, b: Plot, well: Plot) {
  text = plot_text("Farm", farm) + "except A\nexcept B\n" + plot_text("A", a) + "except Well\n"
  extent = land_of(text + plot_text("B", b) + plot_text("Well", well)).extent()
  kept = count_cells((n, e) => {
    covers(farm, n, e) and not covers(b, n, e) and (not covers(a, n, e) or covers(well, n, e))
  })

  expect extent.gross.is_near(F64(farm.height * farm.width), 1e-6)
  expect extent.net.is_near(kept, 1e-6) and extent.tangled < 1e-6
  outside = count_cells((n, e) => covers(b, n, e) and not covers(farm, n, e))
  expect extent.exceptions[1].outside.is_near(outside, 1e-6)
  expect extent.exceptions[1].inside.is_near(F64(b.height * b.width) - outside, 1e-6)
}

test "an exception that doesn't close makes the area provisional" {
  farm = plot_text("Farm", Plot { south: 0, west: 0, height: 6, width: 6 })
  expect not land_of(farm).is_provisional
  expect land_of(farm + "except A\nparcel A\nbegin at oak\nthence to pin").is_provisional
}

test "two lands share what a count of cells says" (a: Plot, a_hole: Plot, b: Plot) {
  first = land_of(plot_text("A", a) + "except Hole\n" + plot_text("Hole", a_hole))
  second = land_of(plot_text("B", b))
  shares = first.share_with(second)
  both = count_cells((n, e) => covers(a, n, e) and not covers(a_hole, n, e) and covers(b, n, e))
  expect shares.both.is_near(both, 1e-6)
  expect shares.only_first.is_near(first.extent().net - both, 1e-6)
  expect shares.only_second.is_near(F64(b.height * b.width) - both, 1e-6)
  expect second.share_with(first).only_second.is_near(shares.only_first, 1e-6)
}

// Each plot may except any of the plots after it, so one can be reached by several routes.
data Holding { plot: Plot, excepts: [Bool; 4] }

fn holes_of(holdings: [Holding], owner: Int) -> List<Int> {
  var holes = List<Int>()
  for later in reverse owner + 1..holdings.size {
    if holdings[owner].excepts[later - 1] { holes.push(later) }
  }

  holes
}

fn owns(holdings: [Holding], owner: Int, north: Int, east: Int) -> Bool {
  covers(holdings[owner].plot, north, east)
    and not holes_of(holdings, owner).any(hole => owns(holdings, hole, north, east))
}

test "however exceptions nest, a cell is taken off once or not at all" (holdings: [Holding; 5]) {
  var text = ""
  for i, holding in holdings {
    text += plot_text("P{i}", holding.plot)
    for hole in holes_of(holdings, i) { text += "except P{hole}\n" }
  }

  extent = land_of(text).extent()
  expect extent.net.is_near(count_cells((n, e) => owns(holdings, 0, n, e)), 1e-6)
  for i, hole in holes_of(holdings, 0) {
    inside = count_cells((n, e) => owns(holdings, hole, n, e) and covers(holdings[0].plot, n, e))
    whole = count_cells((n, e) => owns(holdings, hole, n, e))
    expect extent.exceptions[i].inside.is_near(inside, 1e-6)
    expect extent.exceptions[i].outside.is_near(whole - inside, 1e-6)
  }
}

test "an exception comes off whichever way each outline runs" {
  clockwise = "north N feet\nthence east N feet\nthence south N feet\nthence west N feet"
  counterclockwise = "east N feet\nthence north N feet\nthence west N feet\nthence south N feet"
  farm = each(clockwise, counterclockwise).replace("N", "10")
  yard = each(clockwise, counterclockwise).replace("N", "3")
  text = "parcel Farm\nbegin at oak\nthence {farm}\nexcept Yard\n"
  extent = land_of(text + "parcel Yard\nbegin at oak\nthence {yard}").extent()
  expect extent.net.is_near(91.0, 1e-6) and extent.tangled < 1e-6
}
