// Leaves out the lines that the auditor has named, as if they had never been printed.
import unicode
import ./buffer { reach }
import ./labels
import ./leaders { without_leaders }
import ./line { Line }
import ./line_amounts { has_amount, has_amount_or_cents }
import ./output { Output, keeps_alarm }
import ./page_lines
import ./wrapped_totals { WrappedTotals }

pub type Skips {
  texts: List<Text>,
  count: Int = 0,  // The lines that have been skipped on this page.
}

pub fn Skips.new(texts: [Text]) -> Skips {
  Skips { texts: texts.map(text => unicode.fold_simple(as_printed(text))) }
}

// A line's text has one space between its words, and one character for an accented letter.
pub fn as_printed(text: Str) -> Text { unicode.words(unicode.nfc(text)).join(" ") }

pub fn Skips.is_empty(self) -> Bool { @texts.is_empty() }

spec fn is_kept(line: Line, passed: Line?) -> Bool {
  passed is some(kept) and kept == Line { ..line, skipped_above: kept.skipped_above }
}

// Returns what the later stages should see of a line.
pub fn Skips.filter(edit self, line: Line, edit wrapped: WrappedTotals, edit out: Output) -> Line? {
  claim keeps_alarm(old out, out)

  // A line is passed on as it is, unless it matches and isn't a total. Then only its form feed is.
  spec plain = without_leaders(line, []) else line
  claim if (old self).matches(line, plain) and not needs_checking(plain) {
    if line.ends_page {
      result is some(blank) and blank.ends_page and blank.text == "" and blank.words.is_empty()
    } else {
      result is none
    }
  } else {
    is_kept(line, result)
  }

  // No amount is skipped in silence, and a subtotal isn't skipped at all.
  claim if has_amount(plain) {
    is_kept(line, result) or Output.add(_, :note, line.place) called
  }

  claim if has_amount(plain) and labels.starts_with_subtotal(plain) { is_kept(line, result) }
  claim if page_lines.find(plain) is not none { is_kept(line, result) }

  blanked = without_leaders(line, []) else line
  (is_skipped, skipped_above) = (@matches(line, blanked) and not needs_checking(blanked), @count)
  wrapped.watch(blanked, is_skipped)
  @count = if line.ends_page { 0 } else { @count + Int(is_skipped) }
  if not is_skipped { return Line { ..line, skipped_above } }

  if has_amount_or_cents(blanked) {
    out.add(:note, line.place, "an amount is skipped: {line.text}")
  }

  if line.ends_page { Line { place: line.place, ends_page: true, skipped_above } } else { none }
}

// A wrong total has to be reported, whatever else its line says.
fn needs_checking(line: Line) -> Bool {
  labels.may_be_total(line) or page_lines.find(line) is not none
}

// Leaders and blanks to fill in are ink on the paper, but they're also gaps between words.
fn Skips.matches(self, line: Line, blanked: Line) -> Bool {
  @appear_in(line.text)
    or (blanked.text != line.text and @appear_in(blanked.text))
    or (not line.underlines.is_empty() and @appear_in(with_blanks(line)))
}

fn Skips.appear_in(self, reading: Str) -> Bool {
  folded = unicode.fold_simple(reading)
  @texts.any(text => folded.contains(text))
}

// The line's text with the underscores that are under no word, as in "Signed ____".
fn with_blanks(line: Line) -> Text {
  if line.words.is_empty() { return "" }

  var pieces = List.filled_by(line.words.size, at => (line.words[at].span, "{line.word(at)}"))
  for run in line.underlines {
    if line.words.any(word => word.span.overlap(run) > reach) { continue }
    before = line.words.find_last_where(word => word.span.left < run.left) else 0
    count = (run.right - run.left - reach).ceil_div(line.character_width(before))
    pieces.push((run, "_".repeat(count)))
  }

  pieces.sort_by(piece => piece.0.left)
  var text = ""
  for index, (span, piece) in pieces {
    if index > 0 and span.left - pieces[index - 1].0.right > reach { text.push(' ') }
    text.add(piece)
  }

  text
}
