// Deeds, and parts of deeds, that several tests use.

pub const customary = "reading customary: natural > artificial > adjoiner > bearing > distance"
pub const paper = "reading paper: bearing > distance > natural > artificial > adjoiner"
pub const taped = "reading taped: distance > natural > artificial > adjoiner > bearing"

pub const literal =
  "reading literal: natural > artificial > adjoiner > bearing > distance, without basis"

pub const forced =
  "reading forced: beginning > natural > artificial > adjoiner > bearing > distance"

// Most tests start with these four lines.
pub const preamble = """
  {customary}
  {paper}
  landmark oak natural at north 0 east 0
  landmark pin artificial at north 110 east 0

  """

// Four calls that go clockwise around a rectangle, unless the last is given a length of its own.
// That one's line is left open, for a `to`.
pub fn sides(north: F64, east: F64, west: F64? = none) -> Text {
  """
    thence north {north} feet
    thence east {east} feet
    thence south {north} feet
    thence west {west else east} feet
    """
}

// A neighbor whose corner 3 is at north 200, east 300. These two calls lead back from there.
pub fn miller(third: Str, last: Str) -> Text {
  """
    parcel Miller
      begin at oak
      thence north 200 feet
      thence east 300 feet
      thence {third}
      thence {last}
    """
}

// It closes on paper, but the pin stretches its first side by 10 feet.
pub const lot = """
  parcel Lot
    begin at oak
    thence north 100 feet to pin
    thence east 100 feet
    thence south 100 feet
    thence west 100 feet to beginning
    containing 10,000 square feet
  """

// A triangle whose last side stops short of the beginning.
pub fn triangle(name: Str, gap: F64) -> Text {
  """
    parcel {name}
      begin at oak
      thence east 40 feet
      thence to pin
      thence south {110.0 - gap} feet

    """
}

// The pin stretches the church lot by 30 feet, which costs the farm 3,000 square feet.
pub const farm_and_church = """
  {customary}
  {taped}
  landmark oak natural at north 0 east 0
  landmark pin artificial at north 130 east 0
  parcel Farm
    begin at oak
    {sides(400, 400)} to beginning
    except Church
  parcel Church
    begin at oak
    thence north 100 feet to pin
    thence east 100 feet
    thence south 100 feet to line of Farm
    thence west 100 feet to beginning
  """

pub const example: [u8] = embed "../../examples/harlan.deed"
