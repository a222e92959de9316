import ./printing { print_line, print_lines }

fn word_starts(stream: [u8]) -> List<Int> { print_line(stream).words.map(word => word.span.left) }

test "bold and underlined type reads as plain text" {
  line = print_line(
    each(
      "1\x0811\x081.\x08.0\x0800\x080",
      "11.00\r11.00",
      "11.00\r\x1b\\\x02\x0011.00",
      "_\x081_\x081_\x08._\x080_\x080",
      "11.00\x08\x08\x08\x08\x08_____",
      "_____\r11.00\r11.00",
      "1 . 0\r 1 0",
    )
  )
  expect line.text == "11.00" and line.damage is none
}

test "the pitch sets how far the head moves" {
  expect word_starts("A B") == [0, 24]
  expect word_starts("\x1bP\x0cA B") == [0, 20]
  expect word_starts("\x1bP\x0fA B \x1bP\x11C D\x1b@ E") == [0, 16, 32, 46, 65]
  expect print_lines("\x1bP\x0f\nA B")[1].words[1].span.left == 16
}

test "tabs go to every eighth character until stops are set" {
  expect word_starts("A\tB\t\tC") == [0, 96, 288]
  expect word_starts("12345678\tB") == [0, 192]
  expect word_starts("\x1bP\x0fA\tB") == [0, 64]
  expect word_starts("\x1bD\x05\x0a\0A\tB\tC \tD") == [0, 60, 120, 144]
  expect word_starts("\x1bD\x05\0\x1bP\x0fA\tB") == [0, 60]
  expect word_starts("\x1bD\x05\0\x1b@A\tB") == [0, 96]
}

test "the head moves to a position or by a distance" {
  expect print_line("\x1b$\x2c\x01LAST\rFIRST").text == "FIRST LAST"
  expect word_starts("\x1b$\x2c\x01A\x1b\\\x64\0B") == [300, 412]
  expect word_starts(concat(["\x1b$\x64\0A\x1b\\", [u8(0xce), 0xff], "B"])) == [62, 100]
  expect word_starts("\x08\x08A") == [0]
}

test "lines and pages are counted" {
  lines = print_lines("\x0cA\r\n\nB\x0cC").filter(line => line.text != "")
  expect lines.map(line => "{line.text}: {line.place}")
    == ["A: page 1, line 1", "B: page 1, line 3", "C: page 2, line 1"]
  expect lines.map(line => line.ends_page) == [false, true, true]
}

test "letters beyond ASCII are Latin-1, and idle codes print nothing" {
  expect print_line([u8('M'), 0xfc, 0, 0x07, 0x11, 0x13, 0x7f, 'l'])
    is Line { text: "Mül", damage: none, .. }
}

test "the whole carriage can be used, and no more" {
  expect print_line("8".repeat(132)) is Line { damage: none, .. }
  expect print_line("8".repeat(133)).damage == :off_carriage
  expect print_line("\x1bP\x11" + "8".repeat(226)).text.size == 226
  expect print_line("A" + " ".repeat(500)).damage is none
}

test "damage is noted on its own line" {
  expect print_line("13\x088") is Line { text: "1?", damage: some(:overstruck), .. }
  expect print_line(each("\x01", "\x1bZ", "\x1bP\x0b", "\x1bD\x05\x04")).damage == :unknown_code
  expect print_line("\x1b$\x31\x06").damage == :off_carriage
  expect print_line(each("\x1b", "\x1bP", "\x1b$\x01", "\x1bD\x05")).damage == :cut_short
  expect print_lines("\x01\nA")[1].damage is none
}

table Piece  | bytes: Str {
  letter     | "A"
  digit      | "1"
  space      | " "
  underscore | "_"
  back       | "\x08"
  again      | "\r"
  feed       | "\n"
  tab        | "\t"
  pitch      | "\x1bP\x11"
  move       | "\x1b$\x05\0"
  stops      | "\x1bD\x02\x0a\0"
}

test "it makes no difference how the stream is cut into pieces" (pieces: List<Piece>) {
  stream = pieces.map(piece => piece.bytes).join("")
  var printer = Printer(), lines = List<Line>()
  for byte in stream.bytes { printer.feed([byte], line => lines.push(line)) }
  printer.finish(line => lines.push(line))
  expect lines == print_lines(stream)
}
