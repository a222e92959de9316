// Finds the lines that are column titles, and remembers the latest.
import ./amounts
import ./banners { has_page_number }
import ./columns { Column }
import ./labels
import ./leaders { without_leaders }
import ./line { Line, Span }
import ./line_amounts { has_amount }
import ./page_lines
import ./pages { says_next_page }
import ./sections { continued_name }

pub type Titles {
  pub readonly line: Line = Line {},
  pub readonly columns: List<Column> = [],  // There are none until the first titles are found.
  pub readonly last_table: Text = "",       // The latest titles with an amount below them.
  pub are_just_above: Bool = false,         // They were the last line, and needed no rule.
}

// Where a line is, since new titles need more evidence the closer they are to a table's rows.
pub data Position { is_at_top: Bool, is_set_apart: Bool }

pub fn Titles.new() -> Titles { Titles {} }

pub fn Titles.set_line(edit self, line: Line) { @line = line }

pub fn Titles.set_columns(edit self, take found: List<Column>) { @columns = found }

pub fn Titles.add_amount(edit self) {
  if @last_table != @line.text { @last_table = @line.text }
}

pub fn Titles.are_repeated_by(self, line: Line) -> Bool { line.text == @line.text }

// Finds titles that need no rule beneath them, because they're underlined or they're a repeat.
pub fn Titles.find_unruled(self, line: Line, position: Position) -> List<Column>? {
  claim if line.text == @line.text { result is not none }

  if underlined_columns(line) is some(found) {
    is_lower_line = @are_just_above and found.size == @columns.size
    is_set_apart = position.is_set_apart or is_lower_line
    if @accept(line, found, Position { ..position, is_set_apart }) { return found }
  }

  if not @are_repeated_by(line) { return none }
  has_moved = line.span_of(0, line.words.size) != @line.span_of(0, @line.words.size)
  if has_moved and columns.by_phrases(line) is some(found) and found.size == @columns.size {
    return found
  }

  @columns
}

// Finds titles that have a rule with these runs beneath them.
pub fn Titles.find_ruled(self, line: Line, runs: [Span], position: Position) -> List<Column>? {
  found = try ruled_columns(line, runs)
  if @accept(line, found, position) { found } else { none }
}

// Returns the columns that a line would give at the top of a page, with `next` below it.
pub fn Titles.find_at_top(self, line: Line, next: read Line?) -> List<Column>? {
  if @are_repeated_by(line) { return @columns }
  underlined = if has_amount(line) { none } else { underlined_columns(line) }
  found = underlined else try ruled_columns(line, try columns.rule_runs(try next))
  if @is_something_else(line) { none } else { found }
}

fn Titles.accept(self, line: Line, found: [Column], position: Position) -> Bool {
  if @are_repeated_by(line) { return true }
  not @is_something_else(line)
    and (position.is_at_top or stands_out(found, @columns, position.is_set_apart))
}

fn Titles.is_something_else(self, line: Line) -> Bool {
  says_next_page(line)
    or has_page_number(line)
    or @is_clear_total(line)
    or continued_name(line) is not none
    or page_lines.find(line) is not none
}

// Whether it's plainly a total under these titles. One of whole numbers has no amount to show that.
pub fn Titles.is_clear_total(self, line: Line) -> Bool {
  if @columns.is_empty() or not labels.mentions_total(line) { return false }
  labels.clear_total(without_leaders(line, @columns) else line) is not none
}

// Only the entries can tell whether it's an opening balance instead.
pub fn Titles.is_page_line(self, line: Line) -> Bool {
  not @columns.is_empty() and page_lines.find(line) is not none
}

fn underlined_columns(line: Line) -> List<Column>? {
  match line.underlines.size {
    0 => none
    1 => columns.by_phrases(line)
    else => if line.phrase_count() >= 2 { columns.underlined(line) } else { none }
  }
}

fn ruled_columns(line: Line, runs: [Span]) -> List<Column>? {
  if runs.size == 1 { columns.by_phrases(line) } else { columns.above_runs(line, runs) }
}

// A table's last row can be ruled off or underlined too, so new titles below a table need more
// evidence than those at the top of a page.
pub fn stands_out(found: [Column], layout: [Column], is_set_apart: Bool) -> Bool {
  if found.any(column => amounts.is_number(column.title)) { return false }
  is_set_apart or not found.all(column => layout.any(known => known.span.left == column.span.left))
}
