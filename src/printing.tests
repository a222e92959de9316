// Helpers that the tests of several modules share.
import csv
import ./catcher { Catcher }
import ./line { Line }
import ./output { Output }
import ./printer { Printer }

// The printer takes Latin-1.
pub fn latin_1(text: Str) -> List<u8> { text.char_list().map(char => u8(Int(char))) }

// A line that ends in a figure, if it has one, after `width` characters.
pub fn wide_line(text: Str, figure: Str, width: Size = 56) -> Text {
  "{text.pad_end(width - figure.size)}{figure}\n"
}

pub fn print_lines(stream: [u8]) -> List<Line> {
  var printer = Printer(), lines = List<Line>()
  printer.feed(stream, line => lines.push(line))
  printer.finish(line => lines.push(line))
  lines
}

pub fn print_line(stream: [u8]) -> Line { print_lines(stream)[0] }

pub data Caught { rows: Text, messages: Text, needs_a_look: Bool }

pub fn catch_all(stream: [u8], carries_subtotals: Bool = false, skipped: [Text] = []) -> Caught {
  var catcher = Catcher(carries_subtotals, skipped), out = Output()
  catcher.feed(stream, edit out)
  catcher.finish(edit out)
  Caught { rows: out.take_rows(), messages: out.take_messages(), needs_a_look: out.needs_a_look }
}

// The rows below the first header, with a | between their cells.
pub fn rows_of(stream: [u8]) -> List<Text> {
  csv.rows(catch_all(stream).rows, ',')[1..].map(cells => cells.join("|"))
}

// The messages without their places, or the summary.
pub fn checks_of(stream: [u8]) -> List<Text> {
  lines = catch_all(stream).messages.lines()
  lines[..lines.size - 1].map(message => {
    (start, rest) = message.cut(':')
    if rest is some(text) { "{start.cut(' ').0}{text}" } else { "{message}" }
  })
}

// The first word of each of those, as in "OK DIFFERS".
pub fn tags_of(stream: [u8]) -> Text { checks_of(stream).map(check => check.cut(' ').0).join(" ") }

// What the auditor acts on: the rows, and each message's tag and verdict, without its place.
pub fn outcome(stream: [u8], leave_out: Str = "", skipped: [Text] = []) -> (Text, List<Text>) {
  caught = catch_all(stream, skipped: skipped)
  messages = caught.messages.lines().filter(text => leave_out == "" or not text.contains(leave_out))
  verdicts = messages.map(message => {
    (start, rest) = message.cut_last(':')
    if rest is some(verdict) { "{start.cut(' ').0}{verdict}" } else { "{message}" }
  })

  (caught.rows, verdicts)
}

// Each way of spacing out a label has one space between the letters of a word.
pub type Lettering = closed | spaced | narrow_gaps | even | letters_only

pub fn Lettering.spell(self, label: Str) -> Text {
  var text = ""
  for index, byte in label.bytes {
    is_among_letters = index > 0 and label[index - 1].is_letter() and byte.is_letter()
    has_space = match self {
      :closed => false
      :spaced | :even => index > 0
      :narrow_gaps => index > 0 and byte != ' '
      :letters_only => is_among_letters
    }

    if self == :even and byte == ' ' { continue }
    if has_space { text.push(' ') }
    text.push_char(Char(byte))
  }

  text
}

// Draws a line along each part of the text.
fn along(text: Str, gap: Str, mark: Str) -> Text {
  text.split_text(gap).map(part => mark.repeat(part.size)).join(gap)
}

pub type Trim = plain | underlined | wholly_underlined | ruled | ruled_by_word | wholly_ruled

pub fn Trim.print(self, text: Str) -> Text {
  match self {
    :plain => "{text}\n"
    :underlined => "{text}\r{along(text, "  ", "_")}\n"
    :wholly_underlined => "{text}\r{"_".repeat(text.size)}\n"
    :ruled => "{text}\n{along(text, "  ", "-")}\n"
    :ruled_by_word => "{text}\n{along(text, " ", "-")}\n"
    :wholly_ruled => "{text}\n{"=".repeat(text.size)}\n"
  }
}

pub type Typeface = plain | bold | underlined | underlined_first

// Each prints a whole line. An underline that's struck first leaves out the spaces between words.
pub fn Typeface.print(self, text: Str) -> Text {
  match self {
    :plain => "{text}\n"
    :bold => "{text}\r{text}\n"
    :underlined => Trim.underlined.print(text)
    :underlined_first => "{along(text, " ", "_")}\r{text}\n"
  }
}

// A sample table, and the lines that can be printed in it.
pub const titles = "ROOM  GUEST     ITEM            DEBIT  CREDIT\n"
pub const rule = "----  --------  ------------  -------  ------\n"
pub const dinner = "0412  LI        Dinner          45.00\n"

pub table BodyLine | text: Str {
  entry            | "{dinner}"
  no_amount        | "0413  NG        Upgrade\n"
  more_text        | "                for two\n"
  more_of_both     | "      JONES     and child\n"
  amount           | "                                45.00\n"
  subtotal         | "                Subtotal        45.00\n"
  grand_total      | "GRAND TOTAL                     45.00\n"
  caption          | "BAR\n"
  bold_caption     | "GRILL\rGRILL\n"
  blank            | "\n"
  short_rule       | "                              -------\n"
}

pub fn print_body(lines: [BodyLine]) -> Text { lines.map(line => line.text).join("") }

// How one page is parted from the next.
pub table Paper | page_end: Str {
  form_feeds    | "\x0c"
  padded        | "\n\n"
  unbroken      | ""
}

// Another table's titles.
pub const places = "PLACE   STATE   DAYS\n------  ------  ----\n"

pub const ruled_banner =
  "HARBOR HOTEL    NIGHT AUDIT    JOURNAL\n{"=".repeat(38)}\nRun 1   by ANN\n"

// What a page can start with.
pub table Heading | text: Text {
  whole           | "RUNWAY INN\n\n{titles}{rule}"
  underlined      | "RUNWAY INN\n\n{titles.trim_end()}\r{rule.replace("-", "_")}"
  just_titles     | "{titles}{rule}"
  just_banner     | "RUNWAY INN\n"
  ruled           | "{ruled_banner}{titles}{rule}"
  new_table       | "RUNWAY INN\n{places}"
}
