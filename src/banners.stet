// Recognizes the lines of a banner, which is the part of a page heading above the column titles.
import ./characters { digits_and_commas, has_letters, letters }
import ./line { Line, Span, is_aligned }
import ./line_amounts { has_amount }

// Centering is only good to half a character, which is at most 6 dots.
const centering_error = 6

// The night audit runs past midnight, so the whole date can change between two pages.
const calendar_words = """
  AM PM A P M ST ND RD TH TUES WEDS THUR THURS SEPT
  MON TUE WED THU FRI SAT SUN MONDAY TUESDAY WEDNESDAY THURSDAY FRIDAY SATURDAY SUNDAY
  JAN FEB MAR APR MAY JUN JUL AUG SEP OCT NOV DEC
  JANUARY FEBRUARY MARCH APRIL JUNE JULY AUGUST SEPTEMBER OCTOBER NOVEMBER DECEMBER
  """
const calendar: Set<List<u8>> = Set.of(calendar_words.words().map(word => copy word.bytes))

// Where each banner line that's been seen was printed, by its shape.
pub type Banners { seen: Map<List<u8>, Span> = Map(), has_amounts: Bool = false }

pub fn Banners.new() -> Banners { Banners {} }

pub fn Banners.learn(edit self, line: Line) {
  @seen[shape(line)] = whole_span(line)
  @has_amounts = @has_amounts or has_amount(line)
}

pub fn Banners.is_empty(self) -> Bool { @seen.is_empty() }

// The position has to match too, since a description may well say NIGHT AUDIT.
pub fn Banners.has(self, line: Line) -> Bool {
  if not @has_amounts and has_amount(line) { return false }  // This saves a lookup for each row.
  seen = @seen.get(shape(line)) else return false
  lies_at(line, seen)
}

pub fn is_repeat(earlier: Line, line: Line) -> Bool {
  lies_like(earlier, line) and shape(line) == shape(earlier)
}

pub fn lies_like(earlier: Line, line: Line) -> Bool { lies_at(line, whole_span(earlier)) }

// One end or the middle is enough, because a date or a page number changes its length.
fn lies_at(line: Line, seen: Span) -> Bool {
  span = whole_span(line)
  is_aligned(seen.left, span.left)
    or is_aligned(seen.right, span.right)
    or (seen.left + seen.right - span.left - span.right).abs() <= 2 * centering_error
}

fn whole_span(line: Line) -> Span { line.span_of(0, line.words.size) }

// The line's text without its spaces, numbers, dates and times. A line with an amount and no page
// number is kept whole, so that it's never mistaken for a row that differs only in its figures.
fn shape(line: Line) -> List<u8> {
  text = line.text.bytes.upper_ascii()
  if has_amount(line) and not has_page_number(line) { text } else { mask(text) }
}

fn mask(text: [u8]) -> List<u8> {
  var masked = List<u8>(), at: Size = 0
  while at < text.size {
    run = if text[at].is_digit() { digits_and_commas } else { letters }
    end = max(text.skip(at, run), at + 1)
    if text[at].is_digit() or calendar.has(text[at..end]) {
      masked.push('#')
    } else if text[at] != ' ' {
      masked.extend(text[at..end])
    }

    at = end
  }

  masked
}

// A date, a time or a number, with no other word. A description may well have such a line too.
pub fn is_date_or_number(text: Str) -> Bool {
  masked = mask(text.bytes.upper_ascii())
  masked.has('#') and not has_letters(masked)
}

pub fn is_just_a_date(line: Line) -> Bool { is_date_or_number(line.text) and not has_amount(line) }

// Whether the line, or one of its phrases, is PAGE 2 or PAGE 2 OF 5.
pub fn has_page_number(line: Line) -> Bool {
  is_page_number(line, 0, line.words.size)
    or line.phrases().any(((first, end)) => is_page_number(line, first, end))
}

fn is_page_number(line: Line, first: Size, end: Size) -> Bool {
  count = end - first
  (count == 2 or (count == 4 and line.word(first + 2).equals_no_case_ascii("of")))
    and line.word(first).trim_suffix(":").equals_no_case_ascii("page")
    and line.word(first + 1).bytes.all(byte => byte.is_digit())
}
