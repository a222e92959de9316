// Leaves out the lines that the auditor has named, as if they had never been printed.
import unicode
import ./banners { looks_like_money }
import ./labels
import ./line { Line }
import ./output { Output, keeps_alarm }
import ./page_lines
import ./spacing

pub type Skips {
  texts: List<Text>,
  count: Int = 0,                // The lines that have been skipped on this page.
  is_below_label: Bool = false,  // The last line was skipped, and has a total's label.
}

pub fn Skips.new(texts: [Text]) -> Skips {
  Skips { texts: texts.map(text => unicode.fold_simple(as_printed(text))) }
}

// A line's text has one space between its words, and one character for an accented letter.
pub fn as_printed(text: Str) -> Text { unicode.words(unicode.nfc(text)).join(" ") }

pub fn Skips.is_empty(self) -> Bool { @texts.is_empty() }

// Returns what the later stages should see of a line.
pub fn Skips.filter(edit self, line: Line, edit out: Output) -> Line? {
  claim keeps_alarm(old out, out)

  if @is_below_label and labels.is_just_amounts(line) {
    out.add(:problem, line.place, "this may be the figure of a total that's skipped: {line.text}")
  }

  (is_skipped, skipped_above) = (@matches(line) and not needs_checking(line), @count)
  @is_below_label = is_skipped and has_clear_label(line)
  @count = if line.ends_page { 0 } else { @count + Int(is_skipped) }
  if not is_skipped { return Line { ..line, skipped_above } }

  if looks_like_money(line) {
    out.add(:note, line.place, "an amount is skipped: {line.text}")
  }

  if line.ends_page { Line { place: line.place, ends_page: true, skipped_above } } else { none }
}

// A wrong total has to be reported, whatever else its line says.
fn needs_checking(line: Line) -> Bool {
  labels.may_be_total(line) or page_lines.find(line) is not none
}

fn has_clear_label(line: Line) -> Bool {
  labels.label_in(spacing.close_up(line), is_ruled_off: false) is some(label) and label.is_clear()
}

fn Skips.matches(self, line: Line) -> Bool {
  folded = unicode.fold_simple(line.text)
  @texts.any(text => folded.contains(text))
}
