import ./source_line { Problem }

fn length_of(text: Str) -> F64 {
  var line = SourceLine(1, text)
  Units.standard().length(edit line)
}

fn bearing_of(text: Str) -> Text {
  var line = SourceLine(1, text)
  bearing = read_bearing(edit line) else fail line.expected("a bearing")
  line.finish()
  bearing_text(bearing)
}

test "lengths in old units" {
  expect length_of("4 chains 25 links") == 280.5
  expect length_of("20 poles") == 330.0
  expect length_of("30.48 meters").is_near(100.0, 1e-9)
  bad = each("400", "400 cubits", "0 feet", "200,000 miles", "3 feet 4 feet", "2 links 1 chain")
  expect length_of(bad) fails Problem { .. }
}

test "every standard unit makes up a mile" {
  mile = each(
    "1 mile",
    "80 chains",
    "320 rods",
    "320 poles",
    "320 perches",
    "1,760 yards",
    "5,280 feet",
    "5280 ft",
    "8,000 links",
    "63,360 inches",
    "1609.344 meters",
  )
  expect length_of(mile).is_near(5280.0, 1e-9)
}

test "a file's own unit measures lengths and areas" {
  var units = Units.standard()
  var line = SourceLine(1, "varas = 33 inches, and 4 varas, and 4 square varas")
  units.define(edit line)
  line.need("and")
  expect units.length(edit line).is_near(11.0, 1e-9)
  line.need("and")
  expect units.area(edit line).is_near(30.25, 1e-9)
}

test bearing_of {
  `N 45°30'15" E`   => `N 45°30'15" E`
  `S45° 30' 15"W`   => `S 45°30'15" W`
  "S 5-03 E"        => `S 5°03'00" E`
  "N 12.5 W"        => `N 12°30'00" W`
  "N 44-59-59.7 E"  => `N 45°00'00" E`
  "South 5°3' West" => `S 5°03'00" W`
  "North 7 East"    => `N 7°00'00" E`
  "southwest"       => `S 45°00'00" W`
  "west"            => `N 90°00'00" W`
  "south"           => `S 0°00'00" E`
  "N 90-00-01 E"    => fails Problem { .. }
  "N 10-60 E"       => fails Problem { .. }
  "N 10.5-30 E"     => fails Problem { .. }
  `N 10°30" E`      => fails Problem { .. }
  "N 10"            => fails Problem { .. }
}

type Seconds = Int where 0 < it < 324_000

test "a bearing reads back as it's written" (seconds: Seconds) {
  angle = "{seconds / 3600}°{(seconds / 60 % 60).zero_pad(2)}'{(seconds % 60).zero_pad(2)}\""
  text = "{each("N", "S")} {angle} {each("E", "W")}"
  expect bearing_of(text) == text
}

expect number_text(-0.001, 2) == "0.00"
expect feet_text(0.004) == "0.004 ft"
expect area_text(87_120.0) == "87,120 sq ft (2.0000 acres)"
