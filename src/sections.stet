// Captions are the lines of a table that aren't entries, such as ROOM CHARGES or END OF REPORT. One
// that has entries after it names their section.
import ./amounts
import ./characters { has_digit, punctuation }
import ./columns { Cell, Column }
import ./line { Line, is_aligned }
import ./line_amounts { has_amount }

// A caption may be printed between these.
const decoration = ascii_set(" *-.:()[]")
const continued_marks: List<Text> = ["continued", "cont'd", "cont"]

pub data Caption { text: Text = "", left: Int = 0, is_emphasized: Bool = false }

pub fn caption_in(line: Line, cells: [Cell], layout: [Column]) -> Caption? {
  if cells.any(cell => amounts.is_amount(line.text_of(cell.first, cell.end))) { return none }

  first = line.words[0]
  is_apart = if cells[0].end > 0 and line.span_of(0, cells[0].end).right > layout[1].span.left {
    true  // An entry would keep to its columns.
  } else if line.phrase_count() == 1 {
    // Between narrow columns, an entry such as 0412 SMITH is a single phrase too.
    not has_digit(line.word(0))
      or first.is_emphasized
      or cells.count(cell => cell.end > cell.first) == 1
  } else {
    not has_digit(line.text) and line.text_of(0, cells[0].end).trim_chars(decoration) == ""
  }

  if not is_apart { return none }
  Caption { text: line.text, left: first.span.left, is_emphasized: first.is_emphasized }
}

pub fn is_caption(line: Line, layout: [Column]) -> Bool {
  var cells = List<Cell>()
  columns.cut(line, layout, edit cells)
  caption_in(line, cells, layout) is not none
}

// The current section, and the captions since the last entry or total. One of those starts the next
// section if an entry comes next.
pub type Sections {
  current: Caption = Caption {},
  latest: Caption? = none,
  lasting: Caption? = none,  // The latest that couldn't be a footer.
}

pub fn Sections.new() -> Sections { Sections {} }

pub fn Sections.name(self) -> Str { @current.text }

pub fn Sections.has_new_caption(self) -> Bool { @latest is not none }

pub fn Sections.add_caption(edit self, caption: Caption) {
  if not caption.is_footer() { @lasting = caption }
  @latest = caption
}

// Call this when an entry wraps past them, since they were a footer after all.
pub fn Sections.drop_captions(edit self) { (@latest, @lasting) = (none, none) }

// Returns true if the row is the first of a section.
pub fn Sections.add_row(edit self) -> Bool {
  @current = @latest.take() else return false
  @lasting = none
  true
}

// A caption just above the next table's titles still names that table's rows.
pub fn Sections.end_table(edit self) { @current = Caption {} }

pub fn Sections.turn_page(edit self) { @latest = @lasting }

// Titles that repeat may be a new page's whole heading, or may just follow a caption in plain type.
pub fn Sections.repeat_titles(edit self) {
  if @lasting is not none { @turn_page() }
}

// A caption at the foot of a page is a footer, unless its type marks it as the next section's name.
fn Caption.is_footer(self) -> Bool { not @is_emphasized or @reads_as_footer() }

pub fn Caption.reads_as_footer(self) -> Bool {
  @text.words().any(word => says_continued(word))
    or @text.trim_chars(decoration).starts_with_no_case_ascii("end of ")
}

fn says_continued(word: Str) -> Bool {
  continued_marks.has(word.trim_chars(decoration).lower_ascii())
}

// If the line ends in CONTINUED FROM PREVIOUS PAGE, or in CONTINUED FROM PAGE 2, returns the name
// before that, which may be empty.
pub fn continued_name(line: Line) -> Text? {
  claim if has_amount(line) { result is none }

  (before, some(source)) = plain_name(line.text).cut_last_text("continued from ") else return none
  is_page = source == "previous page"
    or (source.strip_prefix("page") is some(rest)
      and amounts.is_whole_number(rest.trim_start_chars(punctuation)))
  name = before.trim_end_chars(punctuation)
  if is_page and (before == "" or name != before) and not has_amount(line) { name } else { none }
}

fn plain_name(text: Str) -> Text { text.trim_chars(punctuation).lower_ascii() }

fn Caption.is_continued_by(self, line: Line) -> Bool {
  @text != "" and continued_name(line) == plain_name(@text)
}

// Whether a line at the top of a page only says which section or entry is carrying on. A caption at
// the foot of the last page names the current section, though it has no rows yet.
pub fn Sections.is_reminder(self, line: Line, cells: [Cell]) -> Bool {
  repeats_or_says_continued(line, cells, @current)
    or @current.is_continued_by(line)
    or (@latest is some(caption) and caption.is_continued_by(line))
}

fn repeats_or_says_continued(line: Line, cells: [Cell], section: Caption) -> Bool {
  if line.text == section.text { return is_aligned(line.words[0].span.left, section.left) }

  // An entry's own description can end in the same word, as in "stay continued".
  last = line.word(line.words.size - 1)
  names_section = section.text != "" and line.text.starts_with(section.text)
  is_at_margin = cells[0].end > 0 and (line.phrase_count() == 1 or last.starts_with("("))
  says_continued(last) and (line.words.size == 1 or is_at_margin or names_section)
}
