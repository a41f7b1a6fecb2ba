// Generates deeds whose parcels are exceptions of one another.
import ./samples { preamble }

type Depth = Int where 0 <= it <= 3

// A triangle from the pin. It may except any tract that's deeper, wherever that is in the file, and
// may borrow its first side from the tract before it.
pub data Tract {
  depth: Depth,
  excepts: [Bool; 5],
  borrows: Bool,
  tie_misses: Bool,
  side_misses: Bool,
}

// Each of five tracts takes this many lines of the file.
pub const tract_lines = 12

pub fn excepts(tracts: [Tract], owner: Int, hole: Int) -> Bool {
  tracts[owner].excepts[hole] and tracts[hole].depth > tracts[owner].depth
}

// Whether one tract is an exception of another, at any depth.
pub fn is_within(tracts: [Tract], owner: Int, hole: Int) -> Bool {
  List.filled_by(tracts.size, i => i).any(inner => {
    excepts(tracts, owner, inner) and (inner == hole or is_within(tracts, inner, hole))
  })
}

pub fn tracts_text(tracts: [Tract]) -> Text {
  var text: Text = preamble
  for i, tract in tracts {
    way: Text = if tract.borrows and i > 0 { "along T{i - 1} forward" } else { "east" }
    text += """
      parcel T{i}
        commence at oak
        thence north {if tract.tie_misses { 100 } else { 110 }} feet to pin
        begin
        thence {way} 40 feet
        thence to oak
        thence {if tract.side_misses { "N 1 E 115 feet" } else { "north 110 feet" }} to pin

      """
    for hole in reverse 0..tracts.size {
      text += if excepts(tracts, i, hole) { "except T{hole}\n" } else { "\n" }
    }
  }

  text
}
