// A sign can stand apart from its digits, as in -$   20.00, and is still part of that amount.
import ./amounts
import ./line { Line }

const marks = ascii_set("$-(")

// If a word starts a sign that's set apart from the text before it, returns its amount's word.
pub inline fn amount_after(line: Line, first: Size) -> Size? {
  word = line.words[first]
  if word.starts_phrase and marks.has(line.text[word.from]) { read(line, first) } else { none }
}

fn read(line: Line, first: Size) -> Size? {
  var at = first
  while at < line.words.size and line.word(at).bytes.all(byte => marks.has(byte)) { at += 1 }
  if at == first or at == line.words.size { return none }

  // A run of dashes is a filler, and a dash before a count may stand for nothing.
  (sign, next) = (line.text_of(first, at), line.word(at))
  if sign.bytes.any(byte => marks.has(byte) and sign.bytes.count(other => other == byte) > 1) {
    return none
  }

  is_amount = amounts.is_money(next)
    or amounts.is_odd_amount(next)
    or (sign.has('$') and amounts.is_figure(next.trim_suffix(")")))
  if is_amount { at } else { none }
}
