import ./parse { parse }
import ./testing/samples { literal, preamble }
import ./walk

fn plat_of(text: Str) -> Text {
  deed = parse(preamble + text)
  plat(deed, [walk.survey(deed, deed.readings[0])], [0])
}

test "north is up, a right curve is clockwise, and a gap is left open" {
  svg = plat_of("""
    parcel "A & <B>"
      begin at oak
      thence north 390 feet
      thence curve right tangent radius 390 feet delta 90
      thence east 390 feet
    """)
  expect svg.contains("M60 840 L60 450 A390 390 0 0 1 450 60 L840 60")
  expect svg.contains("M840 60 L60 840")
  expect svg.contains("A &amp; &lt;B&gt; does not close, by 1,103.09 ft")
}

test "a parcel with no size can be drawn" {
  expect not plat_of("parcel A\nbegin at oak\nthence to oak").contains("NaN")
}

test "a gap just over the tolerance is ringed" {
  there_and_back = "parcel A\nbegin at oak\nthence east 100 feet\nthence west "
  expect plat_of(there_and_back + "99.989 feet").contains("stroke-dasharray")
  expect not plat_of(there_and_back + "99.991 feet").contains("stroke-dasharray")
}

test "a plat is centered, and names its parcels, its readings and the landmarks on the page" {
  deed = parse(
    preamble + """
      landmark post artificial at north 1000 east 2000
      parcel Farm
        begin at post
        thence north 780 feet
        thence east 390 feet
        thence south 780 feet
        thence west 390 feet
      parcel Tract
        begin at oak
        thence to pin
        except Farm
      """
  )
  expect plat(deed, [walk.survey(deed, deed.readings[0])], [0]) == """
    <svg xmlns='http://www.w3.org/2000/svg' viewBox='0 0 900 944' font-family='sans-serif' font-size='13'>
    <rect width='900' height='944' fill='white'/>
    <path d='M255 840 L255 60 L645 60 L645 840 L255 840' fill='none' stroke='#1f5fa8' stroke-width='1.5'/>
    <text x='450' y='450' text-anchor='middle' fill='black'>Farm</text>
    <text x='450' y='465' text-anchor='middle' fill='gray'>excepted</text>
    <circle cx='255' cy='840' r='3'/>
    <text x='255' y='831' text-anchor='middle' fill='black'>post</text>
    <text x='60' y='900' text-anchor='start' fill='#1f5fa8'>Reading customary</text>
    <text x='60' y='922' text-anchor='start' fill='gray'>North is up. The page is 900.00 ft wide.</text>
    </svg>

    """
}

test "a landmark is drawn just if it's on the page" {
  // The square takes 780 of the page's 900 units each way, so the margin is 60 feet wide.
  square = "parcel A\nbegin at oak\nthence north 780 feet\nthence east 780 feet"
  for (offset, is_drawn) in [(-61, false), (-59, true), (839, true), (841, false)] {
    for (north, east) in [(offset, 400), (400, offset)] {
      far = "landmark cairn natural at north {north} east {east}\n"
      expect plat_of(far + square).contains("cairn") == is_drawn
    }
  }
}

// The legend's rows under all of the readings, without the last one, which gives the scale.
pub fn legend_of(svg: Str) -> List<Text> {
  rows: List<Text> = svg.lines()
    .filter(line => line.contains("text-anchor='start'"))
    .map(
      line => "{(line.cut('>').1 else "").trim_suffix("</text>")}"
        .replace("&quot;", "\"")
        .replace("&#39;", "'")
    )
  rows[..rows.size - 1]
}

test "a legend gives each turn once under each reading, and goes on to another row if need be" {
  calls = "begin at oak\nthence N 2 E 100 feet to pin\nthence to oak"
  deed = parse(
    preamble
      + """
        {literal}
        parcel Well
          {calls}
        parcel Yard
          basis from oak to pin
          {calls}
          except Well
        parcel Farm
          {calls}
          except Yard
        boundary Road
          {calls}
        """.replace("to oak", "south 110 feet to oak")
  )
  surveys = [0, 2].map(index => walk.survey(deed, deed.readings[index]))
  svg = plat(deed, surveys, [3, 2, 1, 0])
  expect legend_of(svg).filter(row => not row.contains("close")) == [
    "Reading customary",
    "Bearings of Farm are as written.",
    "Bearings of Well are as written.",
    `Bearings of Yard are turned 2°00'00" left, to fit the line from oak to pin (100.00 ft`,
    "on paper, 110.00 ft on the ground).",
    "Reading literal",
    "Bearings of Farm are as written.",
    "Bearings of Well are as written.",
    "Bearings of Yard are as written.",
  ]
}

test "a name that's wider than the page is cut into rows" {
  // A W is about as wide as the font is high, so 60 of them fill the space between the margins.
  name = each("W", "界").repeat(200)
  rows = legend_of(plat_of("boundary \"{name}\"\nbasis 1 east\nbegin at oak\nthence to pin"))
  expect rows.all(row => row.char_count() <= 60) and rows.join("").contains(name)
}

type Letter = narrow | wide | capital | foreign | space

test "rows fit between the margins, and lose nothing but spaces" (runs: List<(Letter, u8)>) {
  sentence =
    runs.map(((letter, count)) => ["i", "m", "W", "界", " "][Int(letter)].repeat(count)).join("")
  rows = rows_of(sentence)
  expect rows.all(row => text_width(row) <= 780.001)
  expect rows.join("").replace(" ", "") == sentence.replace(" ", "")
}
