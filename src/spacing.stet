// Closes up words that are printed with a space between their letters, as in S U B T O T A L.
import ./buffer { reach }
import ./characters { letters }
import ./line { Line, Word, ink, is_sound, takes_one_more, text_between }

const not_letters_or_hyphens = ascii_set_where(c => not (c is 'A'..='Z' | 'a'..='z' | '-'))

// Spacing a phrase out turns each of its own spaces into three.
const max_word_gap = 3

// Returns the line as it would read with each spaced-out word and phrase closed up.
pub fn close_up(line: Line) -> Line {
  claim if is_sound(line) { is_sound(result) and ink(result.text) == ink(line.text) }
  claim result.place == line.place

  var closed = Line { place: line.place }
  for index, word in line.words {
    invariant closed.place == line.place and closed.dot_runs.is_empty()
    invariant closed.words.is_empty() == (index == 0)
    invariant if is_sound(line) {
      is_sound(closed) and ink(closed.text) == ink(text_between(line, 0, index))
    }

    proof if is_sound(line) { takes_one_more(line, index) }
    if index > 0 and continues_word(line, index, closed.word(closed.words.size - 1)) {
      closed.text.add(line.word(index))
      edit last = closed.words[closed.words.size - 1]
      (last.span.right, last.to) = (word.span.right, closed.text.size)
    } else {
      if index > 0 { closed.text.push(' ') }
      from = closed.text.size
      closed.text.add(line.word(index))
      starts_phrase = word.starts_phrase and not continues_phrase(line, index)
      closed.words.push(Word { ..word, from, to: closed.text.size, starts_phrase })
    }
  }

  closed
}

fn continues_word(line: Line, index: Size, so_far: Str) -> Bool {
  if line.words[index].starts_phrase { return false }
  match (so_far.trim_chars(not_letters_or_hyphens).upper_ascii()[..], line.word(index)) {
    ("GRAND" | "REPORT", "T" | "t") => false  // G R A N D T O T A L is still two words.
    ("SUB", "-") | ("SUB-", "T" | "t") => true
    else => is_between_lone_letters(line, index)
  }
}

fn continues_phrase(line: Line, index: Size) -> Bool {
  index > 0 and is_between_lone_letters(line, index) and is_word_gap(line, index)
}

// Whether the gap before a word is narrow enough to be one space of a spaced-out phrase.
pub fn is_word_gap(line: Line, index: Size) -> Bool {
  (before, after) = (line.words[index - 1].span, line.words[index].span)
  after.left - before.right <= max_word_gap * line.character_width(index - 1) + reach
}

// Whether the gap before a word has a single letter on each side. Punctuation may cling to them.
fn is_between_lone_letters(line: Line, index: Size) -> Bool {
  (before, after) = (line.word(index - 1), line.word(index))
  before.size - before.trim_end_chars(letters).size == 1 and after.skip(0, letters) == 1
}
