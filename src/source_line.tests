fn amount_of(text: Str) -> F64 {
  var line = SourceLine(1, text)
  amount = line.amount()
  line.finish()
  amount
}

test "numbers may have thousands and a fraction" {
  expect amount_of("400") == 400.0
  expect amount_of(" 1,320.25;  # a quarter mile") == 1320.25
  bad = each("", "-4", "4.", ".5", "1,5", "1,2345", "1234,567", "1e3", "1.2.3")
  expect amount_of(bad) fails Problem { line: 1, .. }
  expect amount_of("9".repeat(400)) fails Problem { message: "that number is too large", .. }
}

test "a name is a word or is quoted" {
  var line = SourceLine(1, `to O'Neil-2, "Peña #2" tomorrow`)
  expect line.eat("to")
  expect line.name() == "O'Neil-2"
  expect line.name() == "Peña #2"
  expect not line.eat("to")
  expect line.finish() fails Problem {
    message: "expected the end of the line, but found `tomorrow`",
    ..,
  }

  var unclosed = SourceLine(1, `"iron pin`)
  expect unclosed.name() fails Problem { message: "a quote isn't closed", .. }
}

expect SourceLine(7, "parcel \u{1b}[2J") fails Problem { line: 7, .. }

expect amount_of("0,125") fails Problem { line: 1, .. }

test "a number with a comma is read just when it's written as thousands are" (after: u16) {
  digits = "{Int(after) % 10_000}".pad_start(each(1, 3), '0')
  before = each("0", "00", "01", "1", "12", "123", "1234")
  text = "{before},{digits}"
  value = try "{before}{digits}".to_int()
  if value.with_commas() == text {
    expect amount_of(text) == F64(value)
  } else {
    expect amount_of(text) fails Problem { .. }
  }
}
