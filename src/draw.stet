// Draws outlines as an SVG plat, with a color for each reading. North is up.
import markup
import unicode
import unicode/wrapping
import ./basis { turn_words, turns_to_give }
import ./caveat { caveat, gives_gap }
import ./deed { Deed }
import ./geometry { Edge, Point }
import ./measures { feet_text }
import ./outline { Outline }
import ./walk { Survey }

const width = 900.0
const margin = 60.0
const row_height = 22.0
const font_size = 13.0

// Red is kept for outlines that don't close.
const colors: List<Text> = ["#1f5fa8", "#c77700", "#2a8a4a", "#8445a8", "#0b8a8f", "#6b5b45"]

fn reading_color(position: Size) -> Str { colors[position % colors.size] }

// The color of an outline's gap, and of what the legend says about how it closes.
fn closure_color(outline: Outline, deed: Deed) -> Text {
  if outline.fails_to_close(deed) { "#d01818" } else { "gray" }
}

// Maps the ground to the page.
data Frame { north: F64, west: F64, scale: F64, height: F64 }

fn Frame.new(points: [Point]) -> Frame {
  require points.size > 0

  var low = points[0], high = points[0]
  for point in points {
    low = Point { north: min(low.north, point.north), east: min(low.east, point.east) }
    high = Point { north: max(high.north, point.north), east: max(high.east, point.east) }
  }

  size = high - low
  span = max(max(size.north, size.east), 1.0)
  scale = (width - 2.0 * margin) / span
  west = low.east - (span - size.east) / 2.0
  Frame { north: high.north, west, scale, height: (size.north * scale + 2.0 * margin).ceil() }
}

fn Frame.x(self, point: Point) -> F64 { (margin + (point.east - @west) * @scale).round_to(2) }

fn Frame.y(self, point: Point) -> F64 { (margin + (@north - point.north) * @scale).round_to(2) }

// Arcs are drawn by quarters, since rounding can move the center of a half circle a long way.
fn Frame.path(self, start: Point, edges: [Edge]) -> Text {
  var path = "M{@x(start)} {@y(start)}"
  for edge in edges.flat_map(whole => whole.quarters()) {
    if edge.circle() is some(circle) {
      radius = (circle.radius * @scale).round_to(2)
      path += " A{radius} {radius} 0 0 {Int(edge.sweep > 0.0)} {@x(edge.to)} {@y(edge.to)}"
    } else {
      path += " L{@x(edge.to)} {@y(edge.to)}"
    }
  }

  path
}

fn Frame.outline(self, outline: Outline, color: Str, deed: Deed) -> Html {
  path = @path(outline.start, outline.edges())
  var drawn: Html = "<path d='{path}' fill='none' stroke='{color}' stroke-width='1.5'/>\n"
  if outline.has_gap(deed.tolerance) {
    (gap, gap_color) = (outline.gap(), closure_color(outline, deed))
    drawn.add("""
      <path d='{@path(gap.from, [gap])}' stroke='{gap_color}' stroke-width='2' stroke-dasharray='3 2'/>
      <circle cx='{@x(gap.from)}' cy='{@y(gap.from)}' r='5' fill='none' stroke='{gap_color}'/>

      """)
  }

  drawn
}

fn label(x: F64, y: F64, anchor: Str, color: Str, text: Str) -> Html {
  "<text x='{x}' y='{y}' text-anchor='{anchor}' fill='{color}'>{text}</text>\n"
}

// The viewer picks the font, so these widths are on the wide side for any common one.
table ems(c: Char) -> F64 {
  'm' or 'w'                    => 1.0
  'a'..='z' or '0'..='9' or ' ' => 0.65
  '!'..='~' or '°'              => 1.1
  else                          => 1.5
}

fn text_width(text: Str) -> F64 { font_size * text.char_list().sum(c => ems(c)) }

// Breaks a sentence into rows that fit between the margins. A word is cut only if no row can hold
// it.
fn rows_of(sentence: Str) -> List<Text> {
  room = width - 2.0 * margin
  var rows = List<Text>()
  for words in wrapping.at_spaces(sentence, room, text_width) {
    var row = "", used = 0.0
    for letter in unicode.graphemes(words) {
      if not row.is_empty() and used + text_width(letter) > room {
        rows.push(replace(edit row, ""))
        used = 0.0
      }

      row += letter
      used += text_width(letter)
    }

    rows.push(row)
  }

  rows
}

// One sentence for each description, however many of the chosen parcels except it.
fn turn_sentences(deed: Deed, survey: Survey, chosen: [Size]) -> List<Text> {
  parts = Set.of(chosen.flat_map(index => turns_to_give(deed, index))).keys()
  parts.map(part => "Bearings of {turn_words(deed, survey, part)}")
}

// The legend's rows about how outlines close, each with its color.
fn caveat_rows(deed: Deed, survey: Survey, parcels: [Size]) -> List<(Text, Text)> {
  claim every index in parcels {
    survey.outlines[index].ends_within(deed.tolerance)
      or any row in result { gives_gap(row.1, survey.outlines[index], deed.tolerance) }
  }

  var rows = List<(Text, Text)>()
  for index in parcels {
    words = caveat(deed, survey, index) else continue
    color = closure_color(survey.outlines[index], deed)
    rows.push((color, "{deed.parcels[index].name} {words}"))
  }

  rows
}

// An outline's length-weighted middle, where its name goes.
fn middle(outline: Outline) -> Point {
  var total = Point { north: 0.0, east: 0.0 }, length = 0.0
  for edge in outline.edges() {
    total += edge.point_at(0.5) * edge.length()
    length += edge.length()
  }

  if length > 0.0 { total / length } else { outline.start }
}

// A parcel is drawn with its exceptions, or it would seem to have their land.
pub fn plat(deed: Deed, surveys: [Survey], chosen: [Size]) -> Text {
  require surveys.size > 0, chosen.size > 0

  parcels = Set.of(chosen + chosen.flat_map(index => deed.exceptions_within(index))).keys()
  frame = frame_around(surveys, parcels)
  var shapes = frame.outlines(deed, surveys, parcels)
  shapes.append(frame.names(deed, surveys[0], parcels))
  shapes.append(frame.landmarks(deed))
  var legend = reading_rows(deed, surveys, chosen, parcels)
  legend.push(("gray", "North is up. The page is {feet_text(width / frame.scale)} wide."))
  shapes.append(frame.legend(legend))
  page(shapes, frame.height + row_height * F64(legend.size))
}

fn frame_around(surveys: [Survey], parcels: [Size]) -> Frame {
  edges = surveys.flat_map(survey => parcels.flat_map(index => survey.outlines[index].ring()))
  Frame(edges.flat_map(edge => edge.quarters()).map(edge => edge.from))
}

// The first reading is drawn last, so that it's on top.
fn Frame.outlines(self, deed: Deed, surveys: [Survey], parcels: [Size]) -> List<Html> {
  var shapes = List<Html>()
  for i, survey in reverse surveys {
    for index in parcels {
      shapes.push(@outline(survey.outlines[index], reading_color(i), deed))
    }
  }

  shapes
}

fn Frame.names(self, deed: Deed, survey: Survey, parcels: [Size]) -> List<Html> {
  var shapes = List<Html>()
  for index in parcels {
    at = middle(survey.outlines[index])
    shapes.push(label(@x(at), @y(at), "middle", "black", deed.parcels[index].name))
    if deed.parcels.any(parcel => parcel.exceptions.has(index)) {
      shapes.push(label(@x(at), @y(at) + 15.0, "middle", "gray", "excepted"))
    }
  }

  shapes
}

fn Frame.landmarks(self, deed: Deed) -> List<Html> {
  var shapes = List<Html>()
  for landmark in deed.landmarks {
    (x, y) = (@x(landmark.mark.at), @y(landmark.mark.at))
    if not (0.0 <= x <= width and 0.0 <= y <= @height) { continue }
    shapes.push("<circle cx='{x}' cy='{y}' r='3'/>\n")
    shapes.push(label(x, y - 9.0, "middle", "black", landmark.name))
  }

  shapes
}

// The legend's rows for each reading, with their colors: its name, its turns and how outlines
// close.
fn reading_rows(
  deed: Deed,
  surveys: [Survey],
  chosen: [Size],
  parcels: [Size],
) -> List<(Text, Text)> {
  var rows = List<(Text, Text)>()
  for i, survey in surveys {
    rows.push((reading_color(i), "Reading {survey.reading.name}"))
    for sentence in turn_sentences(deed, survey, chosen) {
      for row in rows_of(sentence) { rows.push(("gray", row)) }
    }

    rows.append(caveat_rows(deed, survey, parcels))
  }

  rows
}

// The legend goes below the frame.
fn Frame.legend(self, rows: [(Text, Text)]) -> List<Html> {
  List.filled_by(rows.size, i => {
    (color, text) = rows[i]
    label(margin, @height + row_height * F64(i), "start", color, text)
  })
}

fn page(shapes: [Html], height: F64) -> Text {
  svg: Html = """
    <svg xmlns='http://www.w3.org/2000/svg' viewBox='0 0 {width} {height}' font-family='sans-serif' font-size='{font_size}'>
    <rect width='{width}' height='{height}' fill='white'/>
    {shapes}</svg>

    """
  svg.xml()
}
