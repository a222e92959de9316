// Tells whether a whole line has an amount. src/amounts.stet does that for one word or cell.
import ./amounts
import ./line { Line }

// One of its words is an amount in a usual form. An odd one, such as 4.00*, counts only if the line
// has no words, since it may then be an unlabeled subtotal.
pub fn has_amount(line: Line) -> Bool {
  for index in reverse 0..line.words.size {
    if amounts.is_amount(line.word(index)) { return true }
  }

  if is_wordless(line)
      and line.words.any(word => amounts.has_cents(line.text[word.from..word.to], amid: :words)) {
    return true
  }

  // Two dots are too few for a leader, so they leave an amount joined to the word before it.
  line.text.has('.') and line.words.any(word => is_amount_after_dots(line.text[word.from..word.to]))
}

// It has an amount, or an odd one such as £4.00 or 4,00 even among words.
pub fn has_amount_or_cents(line: Line) -> Bool {
  has_amount(line)
    or line.text.words()
      .any(word => amounts.has_cents(word, amid: :anything) and amounts.is_wordless(word))
}

// It has an amount and no words.
pub fn is_just_amounts(line: Line) -> Bool { is_wordless(line) and has_amount(line) }

fn is_wordless(line: Line) -> Bool { line.text.words().all(word => amounts.is_wordless(word)) }

fn is_amount_after_dots(word: [u8]) -> Bool {
  word.cut_last_bytes("..").1 is some(rest) and amounts.is_amount(rest)
}
