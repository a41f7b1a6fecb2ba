import ./parse { parse, preamble }
import ./walk

fn plat_of(text: Str) -> Text {
  deed = parse(preamble + text)
  plat(deed, [walk.survey(deed, deed.readings[0])], [0])
}

test "north is up, a right curve is clockwise, and a gap is left open" {
  svg = plat_of("""
    parcel "A & <B>"
      begin at oak
      thence north 390 feet
      thence curve right tangent radius 390 feet delta 90
      thence east 390 feet
    """)
  expect svg.contains("M60 840 L60 450 A390 390 0 0 1 450 60 L840 60")
  expect svg.contains("M840 60 L60 840")
  expect svg.contains("A &amp; &lt;B&gt; does not close, by 1,103.09 ft")
}

test "a parcel with no size can be drawn" {
  expect not plat_of("parcel A\nbegin at oak\nthence to oak").contains("NaN")
}
