// Helpers that the tests of several modules share.
import ./catcher { Catcher }
import ./line { Line }
import ./output { Output }
import ./printer { Printer }

pub fn print_lines(stream: [u8]) -> List<Line> {
  var printer = Printer(), lines = List<Line>()
  printer.feed(stream, line => lines.push(line))
  printer.finish(line => lines.push(line))
  lines
}

pub fn print_line(stream: [u8]) -> Line { print_lines(stream)[0] }

pub data Caught { rows: Text, messages: Text, needs_a_look: Bool }

pub fn catch_all(stream: [u8]) -> Caught {
  var catcher = Catcher(), out = Output()
  catcher.feed(stream, edit out)
  catcher.finish(edit out)
  Caught { rows: out.take_rows(), messages: out.take_messages(), needs_a_look: out.needs_a_look }
}
