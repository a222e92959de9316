// Helpers that the tests of several modules share.
import ./line { Line }
import ./printer { Printer }

pub fn print_lines(stream: [u8]) -> List<Line> {
  var printer = Printer(), lines = List<Line>()
  printer.feed(stream, line => lines.push(line))
  printer.finish(line => lines.push(line))
  lines
}

pub fn print_line(stream: [u8]) -> Line { print_lines(stream)[0] }
