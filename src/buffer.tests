fn Layer.inked(self) -> List<Mark> { @marks().filter(mark => mark.byte != 0) }

test "a character struck twice appears once, in bold" {
  left = each(3, 4, 5, 6, 700, carriage - 15)
  var buffer = Buffer()
  expect buffer.strike('7', left, 12)
  expect buffer.strike('7', left + each(-3..4), 12)
  expect buffer.text.inked() == [Mark { byte: '7', width: 12, left: u16(left), is_bold: true }]
}

test "the same digit twice in a row stays two digits, at the narrowest pitch" {
  var buffer = Buffer()
  for left in [0, 7, 1, 8] { expect buffer.strike('1', left, 7) }
  expect buffer.text.inked().map(mark => mark.left) == [0, 7]
}

test "an underline leaves a digit alone, whichever is struck first" {
  var buffer = Buffer()
  for byte in each("_5", "5_", "_5_").bytes { expect buffer.strike(byte, 24, 12) }
  expect buffer.text.inked() == [Mark { byte: '5', width: 12, left: 24 }]
}

test "different characters in one place leave a smudge, which stays" {
  var buffer = Buffer()
  expect buffer.strike('3', 0, 12)
  expect not buffer.strike('8', 1, 12)
  expect not buffer.strike('8', 1, 12)
  expect buffer.text.inked().map(mark => mark.byte) == [smudge]
}

table Key    | byte: u8 {
  one        | '1'
  two        | '2'
  underscore | '_'
}

// The strikes are crowded into a short stretch, so that they often meet.
type Crowded = Int where 0 <= it <= 40

test "the text agrees with a plain list of strikes" (strikes: List<(Key, Crowded)>) {
  var buffer = Buffer(), model = List<(Int, u8)>()
  for (key, left) in strikes {
    _ = buffer.strike(key.byte, left, 10)
    if key == :underscore { continue }
    if model.any(((at, byte)) => (at - left).abs() <= 3 and byte == key.byte) { continue }
    if model.find_last_where(((at, _)) => (at - left).abs() <= 3) is some(index) {
      model[index].1 = '?'
    } else {
      model.push((left, key.byte))
      model.sort()
    }
  }

  expect buffer.text.inked().map(mark => (Int(mark.left), mark.byte)) == model
  buffer.clear()
  expect buffer == Buffer()
}
