// Helpers that the tests of several modules share.
import ./catcher { Catcher }
import ./line { Line }
import ./output { Output }
import ./printer { Printer }

pub fn print_lines(stream: [u8]) -> List<Line> {
  var printer = Printer(), lines = List<Line>()
  printer.feed(stream, line => lines.push(line))
  printer.finish(line => lines.push(line))
  lines
}

pub fn print_line(stream: [u8]) -> Line { print_lines(stream)[0] }

pub data Caught { rows: Text, messages: Text, problem_count: Int }

pub fn catch_all(stream: [u8]) -> Caught {
  var catcher = Catcher(), out = Output()
  catcher.feed(stream, edit out)
  catcher.finish(edit out)
  Caught { rows: out.take_rows(), messages: out.take_messages(), problem_count: out.problem_count }
}
