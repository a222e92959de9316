// Strikes each pass over the one before, at 10 characters to the inch.
fn read_passes(passes: [Str]) -> Line {
  var struck = Buffer(), line = Line {}
  for pass in passes {
    for column, byte in pass.bytes {
      if byte != ' ' { _ = struck.strike(byte, column * 12, 12) }
    }
  }

  line.read(struck)
  line
}

test "words keep their positions, and two spaces start a new phrase" {
  line = read_passes([" 0412  LATE CHECKOUT   45.00"])
  expect line.text == "0412 LATE CHECKOUT 45.00"
  expect line.phrases() == [(0, 1), (1, 3), (3, 4)]
  expect line.text_of(1, 3) == "LATE CHECKOUT"
  expect line.span_of(1, 3) == Span { left: 7 * 12, right: 20 * 12 }
}

test "a blank line has no words" { expect read_passes(["   "]) == Line {} }

test "bold and underlined words are emphasized" {
  line = read_passes(["ONE TWO SIX", "ONE     ___"])
  expect line.text == "ONE TWO SIX"
  expect line.words.map(word => word.is_emphasized) == [true, false, true]
}

test "an underline leaves the spaces between words" {
  line = read_passes(["GUEST NAME  12.00", "__________  _____"])
  expect line.text == "GUEST NAME 12.00"
  expect line.underlines == [Span { left: 0, right: 120 }, Span { left: 144, right: 204 }]
}

test "underscores inside a word are text" {
  line = read_passes(["NO_SHOW A__B"])
  expect line.text == "NO_SHOW A__B"
  expect line.words.size == 2 and line.underlines.is_empty()
}

test "characters that half cover each other are damage" {
  var struck = Buffer(), line = Line {}
  for left in [0, 5] { expect struck.strike('1', left, 12) }
  line.read(struck)
  expect line.damage == :crowded
}
