// Joins the four stages that turn a printer's bytes into rows and checks.
import ./entries { Entries }
import ./headings { Headings }
import ./line { Line }
import ./output { Output, keeps_alarm }
import ./printer { Printer }
import ./skips { Skips }

pub type Catcher {
  // Acts out the control codes, and gives each line as it would read.
  printer: Printer = Printer(),
  stages: LineStages,
}

// Each line goes through these in order.
type LineStages {
  skips: Skips,                     // Leaves out the lines that --skip names.
  headings: Headings = Headings(),  // Takes out the page headings, and finds the columns.
  entries: Entries,                 // Joins what's left into rows, and checks the totals.
}

pub fn Catcher.new(carries_subtotals: Bool = false, skipped: [Text] = []) -> Catcher {
  Catcher { stages: LineStages { skips: Skips(skipped), entries: Entries(carries_subtotals) } }
}

pub fn Catcher.feed(edit self, bytes: [u8], edit out: Output) {
  claim keeps_alarm(old out, out)

  @printer.feed(bytes, line => @stages.add(line, edit out))
}

pub fn Catcher.finish(edit self, edit out: Output) {
  claim keeps_alarm(old out, out)

  @printer.finish(line => @stages.add(line, edit out))
  @stages.entries.finish(edit out)
  out.finish()
}

fn LineStages.add(edit self, line: Line, edit out: Output) {
  claim keeps_alarm(old out, out)
  claim if line.damage is not none { Output.add(_, :problem, line.place) called }
  claim if (old @skips).is_empty() {
    LineStages.pass_on(_, line) called and Skips.filter never called
  }

  if line.damage is some(damage) { out.add(:problem, line.place, damage.message) }

  if @skips.is_empty() {
    @pass_on(line, edit out)  // This saves a copy of each line.
  } else if @skips.filter(line, edit @entries.wrapped, edit out) is some(kept) {
    @pass_on(kept, edit out)
  }
}

fn LineStages.pass_on(edit self, line: Line, edit out: Output) {
  claim keeps_alarm(old out, out)

  @headings.add(line, part => @entries.add(part, edit out))
}
