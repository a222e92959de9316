// A sign can stand apart from its digits, as in -$   20.00, and is still part of that amount.
import ./amounts
import ./characters { has_digit }
import ./line { Line }

const marks = ascii_set("$-(*")  // Stars can come between a total's sign and its digits.

// If a word starts a sign that's set apart from the text before it, returns its amount's word.
pub inline fn amount_after(line: Line, first: Size) -> Size? {
  word = line.words[first]
  if word.starts_phrase and marks.has(line.text[word.from]) { read(line, first) } else { none }
}

fn read(line: Line, first: Size) -> Size? {
  var at = first
  while at < line.words.size and line.word(at).bytes.all(byte => marks.has(byte)) { at += 1 }
  if at == first or at == line.words.size { return none }

  // A currency can come between too, if it's one space before the digits.
  is_unit = amounts.is_wordless(line.word(at)) and not has_digit(line.word(at))
  if is_unit and line.words.get(at + 1)?.starts_phrase == false { at += 1 }

  // Stars by themselves are no sign, and nor is a run of dashes.
  (sign, next) = (line.text_of(first, at), line.word(at))
  is_stars = line.word(first).trim_chars("*") == "" and line.words[first + 1].starts_phrase
  counts = ["$", "-", "("].map(mark => sign.count(mark))
  if is_stars or counts.max() != 1 { return none }

  // A dash before a count may stand for nothing.
  is_amount = amounts.is_amount_amid(next, :words)
    or (sign.has('$') and amounts.is_number(next.trim_suffix(")")))
  if is_amount { at } else { none }
}
