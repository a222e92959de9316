// The latest entry, which stays open for the lines that it may wrap onto, even across a heading.
import ./amounts { face_value }
import ./banners
import ./characters { has_digit, has_letters }
import ./grid { Grid }
import ./line { Line, is_aligned, text_between }
import ./output { Output }
import ./totals { Totals }

pub type OpenEntry {
  row: List<Text> = [],  // Its section, and then its text in each column.
  left: Int = 0,
  pub readonly is_open: Bool = false,
  pub readonly can_wrap: Bool = false,  // Nothing but a page break has come since its last line.
  // The latest amount in a row isn't bold or underlined.
  pub readonly is_amount_plain: Bool = false,
}

pub fn OpenEntry.new() -> OpenEntry { OpenEntry {} }

pub fn OpenEntry.start_table(edit self, column_count: Size) {
  @row = List.filled(column_count + 1, "")
}

// Its text so far in each column. There's none once it's closed.
pub fn OpenEntry.cells(self) -> [Text] {
  if @is_open { @row[1..] } else { @row[..0] }
}

// This is the last row's, once it's closed.
pub fn OpenEntry.text_in(self, column: Size) -> Str { @row[column + 1] }

pub fn OpenEntry.stop_wrapping(edit self) { @can_wrap = false }

// Whatever was at the foot of the last page, the entry may go on at the top of the next.
pub fn OpenEntry.resume_wrapping(edit self) { @can_wrap = @is_open }

// Something in the first column normally starts a new entry, and so does a second amount.
pub fn OpenEntry.wraps_onto(self, line: Line, grid: Grid, totals: Totals) -> Bool {
  @can_wrap
    and (not grid.uses_first_column() or @wraps_in_first_column(line, grid, totals))
    and not @has_second_amount(line, grid)
}

fn OpenEntry.wraps_in_first_column(self, line: Line, grid: Grid, totals: Totals) -> Bool {
  first = line.words[0]
  is_indented = first.span.left > @left and not is_aligned(first.span.left, @left)
  if (is_indented or grid.is_first_column_widest()) and @is_completed_by(line, grid, totals) {
    return true
  }

  if first.is_emphasized { return false }

  // A room number that's aligned on the right only seems to be indented.
  (is_indented and not has_digit(line.word(0)))
    or (grid.cells[0].end == line.words.size and grid.is_first_column_widest())
}

// Whether the line only puts a number or a date below the entry's words, beside its first amount.
pub fn OpenEntry.is_completed_by(self, line: Line, grid: Grid, totals: Totals) -> Bool {
  so_far = @row[1..]
  if so_far.any(above => amounts.is_amount(above)) { return false }

  var has_number = false, has_amount = false
  for column, above in so_far {
    text = grid.text_in(line, column)
    is_below_words = has_letters(above) and not totals.has_amounts_or_cents_in(column)
    if is_below_words and (amounts.is_number(text) or banners.is_date_or_number(text)) {
      has_number = true
    } else if amounts.is_amount(text) {
      has_amount = true
    } else if text != "" and not amounts.is_number(text) {
      return false
    }
  }

  has_number and has_amount
}

// An entry's amount may be on any one of its lines. A figure below some text is more of that text.
fn OpenEntry.has_second_amount(self, line: Line, grid: Grid) -> Bool {
  so_far = @row[1..]
  for column, above in so_far {
    text = grid.text_in(line, column)
    if text == "" { continue }
    if amounts.is_amount(above) { return true }
    if above == "" and amounts.is_amount(text) and so_far.any(other => amounts.is_amount(other)) {
      return true
    }
  }

  false
}

pub fn OpenEntry.open(edit self, section: Str, line: Line, grid: Grid) {
  for edit text in @row { text.clear() }
  @row[0].add(section)
  (@is_open, @can_wrap, @left) = (true, true, line.words[0].span.left)
  @extend(line, grid)
}

pub fn OpenEntry.extend(edit self, line: Line, grid: Grid) {
  // Each of the line's cells is added to its own column of the row.
  claim @row.size == (old @row).size
  claim every column, cell in grid.cells {
    column + 1 < @row.size
      and is_rejoined(
        (old @row)[column + 1],
        text_between(line, cell.first, cell.end),
        @row[column + 1],
      )
  }

  for column, cell in grid.cells {
    text = line.text_of(cell.first, cell.end)
    rejoin(edit @row[column + 1], text)
    if amounts.is_amount(text) { @is_amount_plain = not line.words[cell.first].is_emphasized }
  }
}

spec fn is_rejoined(before: [u8], more: [u8], after: [u8]) -> Bool {
  after == before + more or after == before + [' '] + more
}

// A word that was broken at its hyphen is joined without a space.
fn rejoin(edit text: Text, more: Str) {
  claim is_rejoined(old text, more, text)

  if more == "" { return }
  is_broken = text.bytes is [.., before, '-'] and before != ' '
  if text != "" and not is_broken { text.push(' ') }
  text.add(more)
}

// Whether the line that has just joined the entry gave it a figure.
pub fn OpenEntry.has_new_figure(self, grid: Grid) -> Bool {
  for column, cell in grid.cells {
    if cell.first < cell.end and amounts.is_number(@row[column + 1]) { return true }
  }

  false
}

pub fn OpenEntry.close(edit self, edit totals: Totals, edit out: Output) {
  // An entry is added up once and written once, and each of its cells keeps its printed value.
  claim Totals.add_row.calls.size == Int(old @is_open)
  claim Output.add_row.calls.size == Int(old @is_open)
  claim before Totals.add_row(_, cells) { cells == (old @row)[1..] }
  claim before Output.add_row(_, cells) {
    cells.size == (old @row).size
      and every index, cell in cells { face_value(cell) == face_value((old @row)[index]) }
  }

  if not @is_open { return }
  totals.add_row(@row[1..])
  for edit text in @row[1..] { amounts.make_plain(edit text) }
  out.add_row(@row)
  (@is_open, @can_wrap) = (false, false)
}
