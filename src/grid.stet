// The current table's columns, and the cells that they cut the latest line into.
import ./amounts
import ./columns { Cell, Column }
import ./labels { Label }
import ./line { Line, is_aligned }
import ./line_amounts { has_amount }
import ./sections { Caption }

pub type Grid {
  pub readonly columns: List<Column> = [],  // There are none until the first titles.
  pub readonly cells: List<Cell> = [],
}

pub fn Grid.new() -> Grid { Grid {} }

pub fn Grid.set_columns(edit self, found: [Column]) { @columns = copy found }

// The methods that take a line expect the one that was last cut.
pub fn Grid.cut(edit self, line: Line) { columns.cut(line, @columns, edit @cells) }

pub fn Grid.text_in(self, line: Line, column: Size) -> Str {
  line.text_of(@cells[column].first, @cells[column].end)
}

pub fn Grid.uses_first_column(self) -> Bool { @cells[0].end > 0 }

pub fn Grid.caption_in(self, line: Line) -> Caption? { sections.caption_in(line, @cells, @columns) }

pub fn Grid.starts_a_column(self, line: Line) -> Bool {
  @columns.any(column => is_aligned(column.span.left, line.words[0].span.left))
}

pub fn Grid.is_first_column_widest(self) -> Bool {
  first_width = @columns[1].span.left - @columns[0].span.left
  for index in 1..@columns.size {
    span = @columns[index].span
    end = @columns.get(index + 1)?.span.left else span.right
    if end - span.left >= first_width { return false }
  }

  true
}

// Whether one of the line's cells is just an amount, even an odd one.
pub fn Grid.has_amount_cell(self, line: Line) -> Bool {
  @cells.any(cell => amounts.has_cents(line.text_of(cell.first, cell.end), amid: :symbols))
}

// Whether a line that could be wrapped text has a figure for its label, readable or not.
pub fn Grid.has_figure_for(self, line: Line, label: Label) -> Bool {
  claim if label.level != :total and has_amount(line) { result }

  has_number = @cells.any(cell => {
    cell.first >= label.end
      and amounts.is_number(amounts.without_stars(line.text_of(cell.first, cell.end)))
  })

  if has_number { return true }

  is_clear = label.is_clear()
  label_left = line.words[label.end - 1].span.left
  next_column = @columns.first_where(column => column.span.left > label_left)
  for index, word in line.words {
    text = line.word(index)
    is_further_on = next_column is some(next) and word.span.right > next.span.left
    if amounts.has_cents(text, amid: :anything) and (is_clear or is_further_on) { return true }
    if is_clear and amounts.has_trace_of_number(text) and (is_further_on or text.contains("..")) {
      return true
    }
  }

  is_clear and has_amount(line)
}
