// Recognizes a page line, which is a page total or an amount that's carried or brought forward. It
// has just its label, as one phrase, and then its figures.
import ./amounts
import ./characters { digits_and_commas, punctuation }
import ./columns { Column }
import ./labels { Label }
import ./leaders { without_leaders }
import ./line { Line }
import ./spacing
import ./tallies { Level }

const first_letters = ascii_set("BCPSTbcpst")

pub type Kind = page_total | carried | brought

pub data PageLine {
  kind: Kind,
  is_balance: Bool,
  line: Line,  // It's closed up, if it was spaced out.
  label: Label,
}

// `layout` shows which dots lead up to a number without cents.
pub inline fn find(line: Line, layout: [Column] = []) -> PageLine? {
  // This turns most lines away at their first letter.
  at = line.text.skip(0, punctuation)
  if first_letters.has(try line.text.bytes.get(at)) { read(line, layout) } else { none }
}

fn read(line: Line, layout: [Column]) -> PageLine? {
  var reader = Reader { text: line.text }
  wording = try reader.read_label()
  if without_leaders(line, layout) is some(blanked) { return read(blanked, layout) }

  end = try label_end(line, reader.at)
  if not are_figures(line.text.bytes[reader.at..]) { return none }

  closed = spacing.close_up(line)
  left = line.words[end - 1].span.left
  closed_end = closed.words.count(word => word.span.left <= left)
  label = Label { level: wording.level, end: closed_end, is_alone: true }
  PageLine { kind: wording.kind, is_balance: wording.is_balance, line: closed, label }
}

// Whether it's the kind of page line that's printed below a page's rows.
pub fn is_foot(line: Line) -> Bool { find(line) is some(found) and found.kind != :brought }

data Wording { kind: Kind, level: Level, is_balance: Bool = false }

// Reads letters whatever their capitals, and whatever spaces and punctuation lie between them.
type Reader { text: [u8], at: Size = 0 }

fn Reader.read_label(edit self) -> Wording? {
  page_total = Wording { kind: :page_total, level: :page }
  is_page = @read("PAGE")
  is_subtotal = @read("SUB")
  is_total = @read("TOTAL")
  if is_total { _ = @read("S") } else if is_page or is_subtotal { return none }
  if is_page { return page_total }
  if is_total and not is_subtotal and (@read("THISPAGE") or @read_numbered("FORPAGE")) {
    return page_total
  }

  is_balance = not is_total and @read("BALANCE")
  kind: Kind = if @read("CARRIED") {
    :carried
  } else if @read("BROUGHT") {
    :brought
  } else {
    return none
  }

  if not @read("FORWARD") { return none }
  _ = @read_numbered("TOPAGE") or @read_numbered("FROMPAGE")
  Wording { kind, level: if is_subtotal { :subtotal } else { :grand_total }, is_balance }
}

// This and `read_numbered` move on only if they return true.
inline fn Reader.read(edit self, wanted: [u8]) -> Bool {
  var at = @at
  for letter in wanted {
    while at < @text.size and punctuation.has(@text[at]) { at += 1 }
    if @text.get(at)?.upper_ascii() != letter { return false }
    at += 1
  }

  @at = at
  true
}

fn Reader.read_numbered(edit self, wanted: [u8]) -> Bool {
  var ahead = copy self
  if not ahead.read(wanted) { return false }
  from = @text.skip(ahead.at, punctuation)
  to = @text.skip(from, digits_and_commas)
  if @text[to..] is ['.', '0'..='9', ..] { return false }
  if not amounts.is_whole_number(@text[from..to].trim_end_chars(",")) { return false }

  @at = to
  true
}

// Returns the number of words up to the end of a label that ends at byte `to`, if it's one phrase.
fn label_end(line: Line, to: Size) -> Size? {
  if line.text.bytes.get(to) is some(next) and next.is_letter() { return none }

  from = line.text.skip(0, punctuation)
  first = line.words.count(word => word.to <= from)
  var end = line.words.count(word => word.from < to)
  for index in first + 1..end {
    is_spaced_out = is_lone(line.word(index - 1)) and spacing.is_word_gap(line, index)
    if line.words[index].starts_phrase and not is_spaced_out { return none }
  }

  // The digits of a page number can be spaced out too.
  if is_lone(line.word(first)) {
    while end < line.words.size and continues_number(line, end) { end += 1 }
  }

  end
}

fn is_lone(word: Str) -> Bool { word.trim_chars(punctuation).size <= 1 }

fn continues_number(line: Line, index: Size) -> Bool {
  not line.words[index].starts_phrase
    and line.word(index - 1).bytes is ['0'..='9']
    and line.word(index).trim_end_chars(punctuation).bytes is ['0'..='9']
}

// A figure that can't be read still counts, so that it's reported.
fn are_figures(text: [u8]) -> Bool {
  amounts.has_trace_of_number(text) and text.words().all(word => {
    amounts.has_cents(word, amid: :anything)
      or (word is ['0'..='9', ..] and word.has('.'))
      or amounts.is_unit(word.trim_chars(punctuation))
      or amounts.is_number(word)
      or not word.any(byte => byte.is_letter() or byte == '/')
  })
}
