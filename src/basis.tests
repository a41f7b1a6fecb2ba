import ./report { report_of }

fn turn_by(degrees: F64) -> Text { turn_text(degrees.to_radians()) }

test turn_by {
  3.25      => `3°15'00" right`
  -3.25     => `3°15'00" left`
  0.0       => `0°00'00" right`
  -0.0001   => `0°00'00" right`
  -0.0002   => `0°00'01" left`
  -179.9998 => `179°59'59" left`
  -179.9999 => `180°00'00" right`
  -180.0    => `180°00'00" right`
}

test "a basis at any depth gives each description a sentence, once, in the file's order" {
  calls = "begin at oak\nthence to pin"
  text = report_of("""
    parcel Well
      basis 2 west
      {calls}
    boundary Road
      basis 1 east
      {calls}
    parcel Yard
      {calls}
      except Well
    parcel School
      {calls}
      except Well
    parcel Farm
      begin at corner 1 of Road
      thence to pin
      except School
      except Yard
    """)
  expect text.lines()[2..7] == [
    "Bearings of Farm are as written.",
    `Bearings of Well are turned 2°00'00" left, as stated.`,
    "Bearings of Yard are as written.",
    "Bearings of School are as written.",
    "",
  ]
}

test "a neighbor's basis gives a description no sentence" {
  road = "boundary Road\nbasis 1 east\nbegin at oak\nthence north 100 feet\n"
  text = report_of(road + "parcel Lot\nbegin at oak\nthence along Road forward 50 feet")
  expect not text.contains("Bearings")
}

test "a basis can be taken from one that was taken, and names the description that it names" {
  calls = "begin at oak\nthence north 10 feet\n"
  text = "boundary A\nbasis 2 west\n{calls}boundary B\nbasis of A\n{calls}boundary C\nbasis of B\n{calls}"
  expect report_of(text).contains(`Bearings of C are turned 2°00'00" left, as in B.`)
}

test "a fit turns the shorter way, and `basis of` takes its turn" {
  text = report_of("""
    landmark post artificial at north -100 east -100
    boundary A
      basis from oak to post
      begin at oak
      thence S 40 E 141 feet to post
    boundary B
      basis of A
      begin at oak
      thence north 10 feet
    """)
  expect text.contains(`Bearings of B are turned 85°00'00" right, as in A.`)
}
