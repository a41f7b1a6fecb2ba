// Deeds, and parts of deeds, that several tests use.

// It closes on paper, but the pin stretches its first side by 10 feet.
pub const lot = """
  parcel Lot
    begin at oak
    thence north 100 feet to pin
    thence east 100 feet
    thence south 100 feet
    thence west 100 feet to beginning
    containing 10,000 square feet
  """

pub const forced =
  "reading forced: beginning > natural > artificial > adjoiner > bearing > distance\n"

// A triangle whose last side stops short of the beginning.
pub fn triangle(name: Str, gap: F64) -> Text {
  """
    parcel {name}
      begin at oak
      thence east 40 feet
      thence to pin
      thence south {110.0 - gap} feet

    """
}

// The pin stretches the church lot by 30 feet, which costs the farm 3,000 square feet.
pub const farm_and_church = """
  reading customary: natural > artificial > adjoiner > bearing > distance
  reading taped: distance > natural > artificial > adjoiner > bearing
  landmark oak natural at north 0 east 0
  landmark pin artificial at north 130 east 0
  parcel Farm
    begin at oak
    thence north 400 feet
    thence east 400 feet
    thence south 400 feet
    thence west 400 feet to beginning
    except Church
  parcel Church
    begin at oak
    thence north 100 feet to pin
    thence east 100 feet
    thence south 100 feet to line of Farm
    thence west 100 feet to beginning
  """

pub const example: [u8] = embed "../../examples/harlan.deed"
