// Joins the stages: bytes become lines, lines become headings and body, and the body becomes rows.
import ./entries { Entries }
import ./leaders { without_leaders }
import ./line { Line }
import ./lookahead { Lookahead }
import ./output { Output, keeps_alarm }
import ./openings { Openings }
import ./printer { Printer }
import ./skips { Skips }

pub type Catcher {
  printer: Printer = Printer(),
  skips: Skips,
  pages: Lookahead = Lookahead(),
  openings: Openings = Openings(),
  entries: Entries,
}

pub fn Catcher.new(carries_subtotals: Bool = false, skipped: [Text] = []) -> Catcher {
  Catcher { skips: Skips(skipped), entries: Entries(carries_subtotals) }
}

pub fn Catcher.feed(edit self, bytes: [u8], edit out: Output) {
  claim keeps_alarm(old out, out)

  @printer.feed(bytes, line => {
    add_line(line, edit @skips, edit @pages, edit @openings, edit @entries, edit out)
  })
}

pub fn Catcher.finish(edit self, edit out: Output) {
  claim keeps_alarm(old out, out)

  @printer.finish(line => {
    add_line(line, edit @skips, edit @pages, edit @openings, edit @entries, edit out)
  })

  @entries.finish(edit out)
  out.finish()
}

fn add_line(
  line: Line,
  edit skipping: Skips,
  edit paging: Lookahead,
  edit opening: Openings,
  edit body: Entries,
  edit out: Output,
) {
  claim keeps_alarm(old out, out)
  claim if line.damage is not none { Output.add(_, :problem, line.place) called }
  claim if (old skipping).is_empty() { pass_on(line) called and Skips.filter never called }

  if line.damage is some(damage) { out.add(:problem, line.place, damage.message) }

  if skipping.is_empty() {  // This saves a copy of each line.
    pass_on(line, edit paging, edit opening, edit body, edit out)
    return
  }

  if skipping.filter(line, edit body.wrapped, edit out) is some(rest) {
    pass_on(rest, edit paging, edit opening, edit body, edit out)
  }
}

fn pass_on(
  line: Line,
  edit paging: Lookahead,
  edit opening: Openings,
  edit body: Entries,
  edit out: Output,
) {
  claim keeps_alarm(old out, out)

  // Amounts help to tell rows from headings, so they have to show before the columns are known.
  paging.add(without_leaders(line, []) else line, part => opening.add(part))
  if line.ends_page { opening.release() }

  for part in opening.ready { body.add(part, edit out) }

  opening.clear_ready()
}
