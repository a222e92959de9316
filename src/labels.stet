// Finds the word that labels a line as a total.
//
// Where a line could be read either way, it's mostly taken as a total. An entry that's mistaken for
// one is reported as differing, but a total that's mistaken for an entry would go unchecked.
import ./amounts
import ./characters { has_digit, has_letters, letters, not_letters }
import ./line { Line, text_between }
import ./line_amounts { has_amount, has_amount_or_cents, is_just_amounts }
import ./spacing
import ./tallies { Level }

const overflow_characters = ascii_set("*$,.")

pub data Label {
  level: Level,
  end: Size,       // The number of words up to and including TOTAL.
  is_alone: Bool,  // Its phrase says nothing else.
}

pub fn Label.is_implied(self) -> Bool { @end == 0 }

// A description is unlikely to say SUBTOTAL, or just TOTAL.
pub fn Label.is_clear(self) -> Bool { @is_alone or @level != :total }

pub spec fn starts_with_subtotal(line: Line) -> Bool {
  word = text_between(line, 0, 1)
  word == "SUBTOTAL" or word == "Subtotal" or word == "subtotal"
}

// `is_ruled_off` says that a rule or a blank line lies between this line and the rows above it.
pub fn label_in(line: Line, is_ruled_off: Bool) -> Label? {
  claim if starts_with_subtotal(line) { result?.level == :subtotal }

  prove if starts_with_subtotal(line) {
    appears_at(line.text, "OTAL", line.words[0].from + 4)
      or appears_at(line.text, "otal", line.words[0].from + 4)
  }

  if not may_say_total(line.text) { return none }

  for phrase, (first, end) in line.phrases() {
    invariant phrase == 0 or not starts_with_subtotal(line)

    for index in first..end {
      name = name_at(line, first, index) else continue
      opens = name.opens_word and not has_words(line, first, name.start)
      closes = name.closes_word and not has_words(line, index + 1, end)
      label = Label { level: name.level, end: index + 1, is_alone: opens and closes }
      if name.level != :total { return label }

      is_set_apart = is_ruled_off or line.words[index].is_emphasized
      if (opens or closes) and (is_set_apart or is_plain_total(line, first, end, label)) {
        return label
      }
    }
  }

  none
}

// Finds TOTAL even in the middle of a phrase, for a line that has other signs of being a total.
pub fn label_anywhere(line: Line) -> Label? {
  if not may_say_total(line.text) { return none }
  for index in 0..line.words.size {
    name = name_at(line, index, index) else continue
    return Label { level: name.level, end: index + 1, is_alone: false }
  }

  none
}

// Returns the line's level if it's a total wherever it is, with a clear label and a figure last.
// It's always closed up, so this finds G R A N D TOTAL, which `find_spaced_or_not` reads as
// printed.
pub fn clear_total(line: Line) -> Level? {
  closed = spacing.close_up(line)
  label = try label_in(closed, is_ruled_off: false)
  last = closed.words.size - 1
  is_figure = amounts.is_number_amid(closed.word(last), :anything)
  has_figure = (closed.words[last].starts_phrase and is_figure) or has_overflow(closed, label)
  if label.is_clear() and has_figure { label.level } else { none }
}

// Amounts by themselves are a total too, if they're set apart from the rows above.
pub fn implied_label(follows_rows: Bool) -> Label {
  Label { level: if follows_rows { :subtotal } else { :total }, end: 0, is_alone: true }
}

// Looks for a label with the line closed up, if its TOTAL may be spaced out, and then as printed.
inline fn find_spaced_or_not(line: Line, find: fn(Line) -> Label?) -> Label? {
  if may_be_spaced_out(line) and find(spacing.close_up(line)) is some(label) { return label }
  find(line)
}

// Whether the line could be a total and have a figure, given the right lines around it.
pub fn may_be_total(line: Line) -> Bool {
  claim if starts_with_subtotal(line) and has_amount(line) { result }

  find_spaced_or_not(line, label_with_figure) is not none or is_just_amounts(line)
}

// Whether the line says TOTAL in any of its forms, and so may have its figure on the next.
pub fn lacks_figure(line: Line) -> Bool {
  find_spaced_or_not(line, label_anywhere) is not none and not may_be_total(line)
}

// The label of a line that isn't ruled off.
pub fn plain_label(line: Line) -> Label? {
  find_spaced_or_not(line, form => label_in(form, is_ruled_off: false))
}

// A remark can say TOTAL too, and quote a number or an amount among its words.
fn label_with_figure(line: Line) -> Label? {
  label = label_in(line, is_ruled_off: true) else try label_anywhere(line)
  if label.is_clear() and has_amount_or_cents(line) { return label }

  for index in 0..line.words.size {
    (printed, is_apart) = past_dots(line, index)
    text = amounts.without_stars(printed)
    is_amount = amounts.is_amount_amid(text, :anything)
    if is_amount and (is_apart or not has_words(line, index + 1, line.words.size)) { return label }
    if is_apart and index + 1 >= label.end and amounts.is_number(text) { return label }
  }

  if has_overflow(line, label) { label } else { none }
}

// A figure that's too wide is printed as stars, but a remark may have stars around it or after it.
fn has_overflow(line: Line, label: Label) -> Bool {
  fewest = if label.is_alone { 2 } else { 4 }
  for index in label.end - 1..line.words.size {
    (text, is_apart) = past_dots(line, index)
    is_stars = text.trim_chars(overflow_characters) == "" and text.count("*") >= fewest
    if is_stars and is_apart and text != line.word(0) { return true }
  }

  false
}

// Returns what follows any dots in a word, and whether they or a gap set it apart.
inline fn past_dots(line: Line, index: Size) -> (Str, Bool) {
  (word, after_dots) = line.word(index).cut_last_text("...")
  (after_dots else word, after_dots is not none or line.words[index].starts_phrase)
}

fn may_say_total(text: Str) -> Bool { text.contains("OTAL") or text.contains("otal") }

pub fn may_be_spaced_out(line: Line) -> Bool {
  line.words.any(word => word.to == word.from + 1)  // This saves two searches for most lines.
    and (line.text.contains("O T A L") or line.text.contains("o t a l"))
}

pub fn mentions_total(line: Line) -> Bool {
  line.text.lower_ascii().contains("total") or may_be_spaced_out(line)
}

// A level's name can be joined to other words by punctuation, as in BAR_TOTAL or Subtotal-Rooms.
data Name { level: Level, start: Size, opens_word: Bool, closes_word: Bool }

// Returns the name that ends in a word. It may start in the word before.
fn name_at(line: Line, first: Size, index: Size) -> Name? {
  claim if index == 0 and starts_with_subtotal(line) { result?.level == :subtotal }

  word = line.word(index).upper_ascii()
  (head, some(rest)) = word.cut_text("TOTAL") else return none
  tail = rest.trim_prefix("S")
  if tail.skip(0, letters) > 0 { return none }
  closes_word = not has_letters(tail) or amounts.has_trace_of_number(tail)

  start = if has_letters(head) or index == first { index } else { index - 1 }
  before = (if start == index { head } else { line.word(start) }).upper_ascii()
  if qualified(before) is some((level, others)) {
    return Name { level, start, opens_word: not has_letters(others), closes_word }
  }

  if head.trim_end_chars(letters) != head { return none }
  Name { level: :total, start: index, opens_word: not has_letters(head), closes_word }
}

// If the text ends in a word that qualifies TOTAL, returns the level and the text before that word.
fn qualified(text: Str) -> (Level, Str)? {
  trimmed = text.trim_end_chars(not_letters)
  others = trimmed.trim_end_chars(letters)
  match trimmed[others.size..] {
    "SUB" => (:subtotal, others)
    "GRAND" | "REPORT" => (:grand_total, others)
    else => none
  }
}

// In plain type, TOTAL may be part of a description or of a name, as in TOTAL WINE.
fn is_plain_total(line: Line, first: Size, end: Size, label: Label) -> Bool {
  is_leading = line.text_of(0, first).bytes.all(byte => byte is '*' | ' ')
  has_more_text = line.phrases().any(((later, later_end)) => {
    later >= end
      and has_words(line, later, later_end)
      and not has_digit(line.text_of(later, later_end))
  })

  (is_leading and label.is_alone) or ((is_leading or label.is_alone) and not has_more_text)
}

// Figures, their currencies and punctuation don't count.
fn has_words(line: Line, first: Size, end: Size) -> Bool {
  for index in first..end {
    word = line.word(index)
    if has_letters(word) and word is not "CR" | "DR" and not is_part_of_figure(line, index) {
      return true
    }
  }

  false
}

// Whether a word has a figure in it or beside it, with no more than signs and units between.
fn is_part_of_figure(line: Line, index: Size) -> Bool {
  if not amounts.is_wordless(line.word(index)) { return false }
  var first = index, end = index + 1
  while first > 0 and amounts.is_wordless(line.word(first - 1)) { first -= 1 }
  while end < line.words.size and amounts.is_wordless(line.word(end)) { end += 1 }
  amounts.has_trace_of_number(line.text_of(first, end))
}
