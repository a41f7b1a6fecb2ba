// Lays out the text of reports and comparisons. Each line is indented once, where it's written, so
// that the claims can follow its words into the output.
import unicode { Align }

pub type Depth = Int where 1 <= it <= 3

table margin(depth: Depth) -> Str {
  1 => "  "
  2 => "    "
  3 => "      "
}

// One whole line.
pub fn indented(depth: Depth, words: Str) -> Text {
  claim result.contains(words)

  "{margin(depth)}{words}\n"
}

pub fn indented_table(depth: Depth, rows: [List<Text>], alignments: [Align]) -> Text {
  var text = ""
  for row in unicode.format_table(rows, alignments).lines() { text += "{margin(depth)}{row}\n" }
  text
}
