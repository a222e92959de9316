// Helpers that the tests of several modules share.
import csv
import ./catcher { Catcher }
import ./line { Line }
import ./output { Output }
import ./printer { Printer }

// The printer takes Latin-1.
pub fn latin_1(text: Str) -> List<u8> { text.char_list().map(char => u8(Int(char))) }

// A line that ends in a figure, if it has one, after `width` characters.
pub fn wide_line(text: Str, figure: Str, width: Size = 56) -> Text {
  "{text.pad_end(width - figure.size)}{figure}\n"
}

pub fn print_lines(stream: [u8]) -> List<Line> {
  var printer = Printer(), lines = List<Line>()
  printer.feed(stream, line => lines.push(line))
  printer.finish(line => lines.push(line))
  lines
}

pub fn print_line(stream: [u8]) -> Line { print_lines(stream)[0] }

pub data Caught { rows: Text, messages: Text, needs_a_look: Bool }

pub fn catch_all(stream: [u8], carries_subtotals: Bool = false, skipped: [Text] = []) -> Caught {
  var catcher = Catcher(carries_subtotals, skipped), out = Output()
  catcher.feed(stream, edit out)
  catcher.finish(edit out)
  Caught { rows: out.take_rows(), messages: out.take_messages(), needs_a_look: out.needs_a_look }
}

// The rows below the first header, with a | between their cells.
pub fn rows_of(stream: [u8]) -> List<Text> {
  csv.rows(catch_all(stream).rows, ',')[1..].map(cells => cells.join("|"))
}

// The messages without their places, or the summary.
pub fn checks_of(stream: [u8]) -> List<Text> {
  lines = catch_all(stream).messages.lines()
  lines[..lines.size - 1].map(message => {
    (start, rest) = message.cut(':')
    if rest is some(text) { "{start.cut(' ').0}{text}" } else { "{message}" }
  })
}

// The first word of each of those, as in "OK DIFFERS".
pub fn tags_of(stream: [u8]) -> Text { checks_of(stream).map(check => check.cut(' ').0).join(" ") }

// What the auditor acts on: the rows, and each message's tag and verdict, without its place.
pub fn outcome(stream: [u8], leave_out: Str = "", skipped: [Text] = []) -> (Text, List<Text>) {
  caught = catch_all(stream, skipped: skipped)
  messages = caught.messages.lines().filter(text => leave_out == "" or not text.contains(leave_out))
  verdicts = messages.map(message => {
    (start, rest) = message.cut_last(':')
    if rest is some(verdict) { "{start.cut(' ').0}{verdict}" } else { "{message}" }
  })

  (caught.rows, verdicts)
}

// Each way of spacing out a label has one space between the letters of a word.
pub type Lettering = closed | spaced | narrow_gaps | even | letters_only

pub fn Lettering.spell(self, label: Str) -> Text {
  var text = ""
  for index, byte in label.bytes {
    is_among_letters = index > 0 and label[index - 1].is_letter() and byte.is_letter()
    has_space = match self {
      :closed => false
      :spaced | :even => index > 0
      :narrow_gaps => index > 0 and byte != ' '
      :letters_only => is_among_letters
    }

    if self == :even and byte == ' ' { continue }
    if has_space { text.push(' ') }
    text.push_char(Char(byte))
  }

  text
}
