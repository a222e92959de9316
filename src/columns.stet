// Learns a table's columns from its titles, and cuts lines into cells by them.
import ./amounts
import ./characters { has_digit }
import ./line { Line, Span, is_aligned }
import ./signs

const rule_characters = ascii_set("-= ")
const shortest_rule = 3

pub data Column {
  title: Text,
  span: Span,
  head: Span,  // A sign under this is the column's own. It's the run of a rule, or else the title.
}

pub fn have_same_titles(first: [Column], second: [Column]) -> Bool {
  first.map(column => column.title) == second.map(column => column.title)
}

// The words of a line from `first` up to `end`.
pub data Cell { first: Size = 0, end: Size = 0 }

// If the line is nothing but dashes, equals signs or underscores, returns each run of them.
pub fn rule_runs(line: Line) -> List<Span>? {
  if line.words.is_empty() {
    return if line.underlines.is_empty() { none } else { line.underlines }
  }

  if line.text.size < shortest_rule or line.text.skip(0, rule_characters) < line.text.size {
    return none
  }

  line.words.map(word => word.span)
}

// A blank line or a rule.
pub fn is_gap(line: Line) -> Bool { line.words.is_empty() or rule_runs(line) is not none }

// Each run of a rule is a column, provided that every run has a title and every title has a run.
pub fn above_runs(titles: Line, runs: [Span]) -> List<Column>? {
  var columns = runs.map(span => Column { title: "", span, head: span })
  for index, word in titles.words {
    edit column = columns[try most_covered(columns, word.span)]
    if column.title != "" { column.title.push(' ') }
    column.title.add(titles.word(index))
  }

  are_titles = columns.all(column => column.title != "" and not may_be_total_figure(column.title))
  if columns.size >= 2 and are_titles { columns } else { none }
}

// A total's figures can be underlined or ruled off too, however oddly they're written.
fn may_be_total_figure(title: Str) -> Bool {
  text = amounts.without_stars(title)
  if text.has(' ') { amounts.is_amount(text) } else { amounts.is_amount_amid(text, :symbols) }
}

// A title of several words is one column, even if its words are underlined one by one.
pub fn underlined(titles: Line) -> List<Column>? {
  var runs = List<Span>()
  for run in titles.underlines {
    is_in_phrase = titles.words.any(word => {
      not word.starts_phrase and is_aligned(word.span.left, run.left)
    })

    if is_in_phrase and edit runs.last() is some(last) {
      last.right = run.right
    } else {
      runs.push(run)
    }
  }

  var columns = try above_runs(titles, runs), first: Size = 0
  for edit column in columns {
    end = first + column.title.words().count()
    (column.head, first) = (titles.span_of(first, end), end)
  }

  columns
}

// An unbroken rule says nothing about the columns, so each phrase is one. A page's banner is often
// ruled off too, but it has only a phrase or two, or else a date or a page number.
pub fn by_phrases(titles: Line) -> List<Column>? {
  if titles.phrase_count() < 3 or has_digit(titles.text) { return none }
  above_runs(titles, titles.phrases().map(((first, end)) => titles.span_of(first, end)))
}

// Whether the line has several phrases, and each starts or ends where a column does.
pub fn keeps_to(line: Line, columns: [Column]) -> Bool {
  line.phrase_count() >= 2 and phrases_in_line(line, columns) == line.phrase_count()
}

// How many of the line's phrases start or end where a column does.
pub fn phrases_in_line(line: Line, columns: [Column]) -> Int {
  line.phrases().count(((first, end)) => {
    span = line.span_of(first, end)
    columns.any(column => {
      is_aligned(column.span.left, span.left) or is_aligned(column.span.right, span.right)
    })
  })
}

fn most_covered(columns: [Column], span: Span) -> Size? {
  var best: Size? = none, most = 0
  for index, column in columns {
    overlap = column.span.overlap(span)
    if overlap > most { (best, most) = (index, overlap) }
  }

  best
}

// Each cell starts where the one before it ends.
spec fn are_adjacent(cells: [Cell]) -> Bool {
  every index, cell in cells {
    cell.first <= cell.end and cell.first == end_of(cells[..index])
  }
}

spec fn end_of(cells: [Cell]) -> Int { cells.last()?.end else 0 }

// Fills `cells` with one for each column. Every word goes into exactly one of them.
pub fn cut(line: Line, columns: [Column], edit cells: List<Cell>) {
  require columns.size > 0
  claim cells.size == columns.size and cells[cells.size - 1].end == line.words.size
  claim are_adjacent(cells)

  cells.clear()
  var first: Size = 0
  for index in 0..line.words.size {
    invariant are_adjacent(cells) and first == end_of(cells) <= index and cells.size < columns.size

    ahead = columns_ahead(line, index, columns[cells.size..])
    spec filled = cells.size
    for step in 0..ahead {
      invariant are_adjacent(cells)
        and first == end_of(cells) <= index
        and cells.size == filled + step

      cells.push(Cell { first, end: index })
      first = index
    }
  }

  while cells.size < columns.size {
    invariant are_adjacent(cells) and first == end_of(cells) <= line.words.size

    cells.push(Cell { first, end: line.words.size })
    first = line.words.size
  }
}

// Which of the columns a word belongs to, where the first is that of the word before it.
fn columns_ahead(line: Line, index: Size, columns: [Column]) -> Size {
  claim result == 0 or result < columns.size

  word = line.words[index]
  if signs.amount_after(line, index) is some(amount) {
    // A sign goes with its amount, unless it's under another column's title.
    (home, sign) = (nearest(columns, line.words[amount].span), line.span_of(index, amount))
    if not columns[..home].any(column => column.head.overlap(sign) > 0) { return home }
  }

  if columns.find_where(column => is_aligned(column.span.left, word.span.left)) is some(started) {
    return started
  }

  if most_covered(columns, word.span) is some(covered) {
    // Text that runs on too far stays in its own cell.
    is_own_cell = covered == 0 or word.starts_phrase or is_number_or_overflow(line, index)
    return if is_own_cell { covered } else { 0 }
  }

  // The word is between columns. Text is aligned on the left, but a figure may be on either side.
  if not word.starts_phrase { return 0 }
  if is_number_at(line, index) {
    nearest(columns, word.span)
  } else {
    columns.find_last_where(column => column.span.left <= word.span.left) else 0
  }
}

// A total's number may be marked with stars.
fn is_number_at(line: Line, index: Size) -> Bool {
  amounts.is_number(amounts.without_stars(line.word(index)))
}

// Stars under a later column stand for a number that's too wide, and don't mark the one before.
fn is_number_or_overflow(line: Line, index: Size) -> Bool {
  is_number_at(line, index)
    or (line.word(index).starts_with("****") and is_number_at(line, index - 1))
}

fn nearest(columns: [Column], span: Span) -> Size {
  claim result < columns.size

  columns.find_max_by(column => column.span.overlap(span)) else panic("there's a column")
}
