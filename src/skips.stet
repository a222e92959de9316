// Leaves out the lines that the auditor has named, as if they had never been printed.
import unicode
import ./banners { looks_like_money }
import ./line { Line }
import ./output { Output, keeps_alarm }

pub type Skips {
  texts: List<Text>,
  count: Int = 0,  // The lines that have been skipped on this page.
}

pub fn Skips.new(texts: [Text]) -> Skips {
  Skips { texts: texts.map(text => unicode.fold_simple(as_printed(text))) }
}

// A line's text has one space between its words, and one character for an accented letter.
pub fn as_printed(text: Str) -> Text { unicode.words(unicode.nfc(text)).join(" ") }

pub fn Skips.is_empty(self) -> Bool { @texts.is_empty() }

// Returns what the later stages should see of a line.
pub fn Skips.filter(edit self, line: Line, edit out: Output) -> Line? {
  claim keeps_alarm(old out, out)

  (is_skipped, skipped_above) = (@matches(line), @count)
  @count = if line.ends_page { 0 } else { @count + Int(is_skipped) }
  if not is_skipped { return Line { ..line, skipped_above } }

  if looks_like_money(line) {
    out.add(:note, line.place, "an amount is skipped: {line.text}")
  }

  if line.ends_page { Line { place: line.place, ends_page: true, skipped_above } } else { none }
}

fn Skips.matches(self, line: Line) -> Bool {
  folded = unicode.fold_simple(line.text)
  @texts.any(text => folded.contains(text))
}
