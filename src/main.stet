// catcher [FILE]
//
// Reads a printer's stream a piece at a time. Rows go to standard output, and checks and problems
// to standard error.
import cli
import io
import system
import ./catcher { Catcher }
import ./output { Output, keeps_alarm }
import ./skips

// Turns the bytes meant for the report printer into CSV rows, and checks each printed subtotal.
// Exits with 1 if a subtotal differs or anything else needs a look.
data Options {
  file: cli.FileOrDash?,  // the captured stream, or standard input if it's left out
  bom: Bool,  // start with a byte-order mark, which Excel needs to show accents
  carry_subtotals: Bool,  // check amounts carried or brought forward as subtotals of their section
  skip: List<cli.AnyText>,  // leave out each line that has this text in it, in capitals or not
} where skip.all(text => skips.as_printed(text.text()) != ""), "--skip can't be empty or all spaces"

Options is cli.Cli { file as "FILE", skip as "--skip TEXT" }

type Failure = read_failed(Text) | write_failed(Text)

fn write(text: Str) {
  io.write_stdout(text) catch e { fail Failure.write_failed("the rows are incomplete: {e}") }
}

fn flush(edit out: Output) {
  claim if succeeds { out.messages == "" }
  claim if succeeds and (old out).messages != "" {
    io.print_error((old out).messages.trim_end()) called
  }

  write(out.take_rows())
  messages = out.take_messages()
  if messages != "" { io.print_error(messages.trim_end()) }
}

// Returns true if a total differs, or anything else needs a look.
fn run(options: Options) -> Bool {
  claim if succeeds {
    result == (Output.add(finding: :differs) called or Output.add(finding: :problem) called)
  }

  // Every message is printed: there's one Output, and only `flush` empties it.
  claim Output.new.calls.size <= 1
  claim never uses Output.take_messages except [flush]
  claim if succeeds {
    after Output.add returned _ { flush returned _ }
  }

  skipped = options.skip.map(text => text.text())
  var catching = Catcher(options.carry_subtotals, skipped), out = Output()
  var input = io.reader_or_stdin(options.file?.path()) catch e { fail Failure.read_failed("{e}") }
  if options.bom { write("\u{feff}") }
  while (input.fill(1) catch e { fail Failure.read_failed("{e}") }) > 0 {
    invariant keeps_alarm(Output(), out)

    catching.feed(input.buffered(), edit out)
    input.skip(input.buffered().size)
    flush(edit out)
  }

  catching.finish(edit out)
  flush(edit out)
  out.needs_a_look
}

fn report_error(exit_code: u8, message: Str) -> u8 {
  io.report(exit_code, "catcher: {system.unquoted_line(message)}")
}

fn main() -> u8 {
  claim if run returned true { result == 1 }
  claim if run returned false { result == 0 }
  claim if run failed { result >= 2 }

  options = cli.read<Options>("catcher") catch e { return cli.report(e) }
  needs_a_look = run(options) catch failure {
    return match failure {
      :read_failed(message) => report_error(2, message)
      :write_failed(message) => report_error(3, message)
    }
  }

  if needs_a_look { 1 } else { 0 }
}
