// Checks each figure on a total's line against the rows above it.
import ./amounts { face_value, has_trace_of_number, without_stars }
import ./columns { Cell }
import ./coverage { Coverage }
import ./labels { Label }
import ./line { Line, Place, text_between }
import ./output { Finding, Output, keeps_alarm }
import ./signs
import ./tallies { Level, Tallies, Tally }

type Column {
  title: Text,
  tallies: Tallies = Tallies(),
  is_blank: Bool = true,  // In every row so far, so it could be a column of any kind.
  has_numbers: Bool = false,
  has_amounts: Bool = false,
  all_have_cents: Bool = true,  // So its cells are amounts, even if none can be read.
  off_page: Size = 0,  // How much of the open entry's text came before the page's sum began.
}

fn Column.has_amounts_or_cents(self) -> Bool { @has_amounts or (@all_have_cents and not @is_blank) }

// Whether a word of a cell that ends at `end` is a figure, or the sign of one.
fn Column.starts_figure(self, line: Line, index: Size, end: Size) -> Bool {
  word =
    line.word(if signs.amount_after(line, index) is some(at) and at < end { at } else { index })
  if @has_amounts {
    has_trace_of_number(word)
  } else {
    @is_blank and amounts.is_amount(without_stars(word))
  }
}

pub type Totals { columns: List<Column>, coverage: Coverage = Coverage() }

pub fn Totals.new(titles: [Text]) -> Totals {
  Totals { columns: titles.map(title => Column { title }) }
}

pub fn Totals.has_amounts_or_cents_in(self, column: Size) -> Bool {
  @columns[column].has_amounts_or_cents()
}

pub fn Totals.has_amounts_in(self, column: Size) -> Bool { @columns[column].has_amounts }

// The rows that no total has covered so far.
pub fn Totals.unchecked(self) -> Int { @coverage.unchecked }

pub fn Totals.start_row(edit self) { @coverage.add_row() }

// Call this when a figure comes on a later line of the open entry.
pub fn Totals.add_late_figure(edit self) { @coverage.add_figure() }

// The part of one of the open entry's cells that counts at a level.
fn Column.part_at(self, level: Level, cell: [u8]) -> [u8] {
  if level == :page and @off_page > 0 { cell[@off_page..].trim_start() } else { cell }
}

spec fn takes_in(before: Column, cell: Str, after: Column) -> Bool {
  every level: Level {
    (was, now) = (before.tallies.at(level), after.tallies.at(level))
    part = before.part_at(level, cell)
    if part != "" and amounts.cents(part) is none {
      now.has_unreadable
    } else {
      now.sum == was.sum + face_value(part) and now.has_unreadable == was.has_unreadable
    }
  }
}

pub fn Totals.add_row(edit self, cells: [Text]) {
  require cells.size == @columns.size

  // At every level, a column's sum goes up by the face value of its cell, or is marked as unknown.
  claim @columns.size == cells.size
  claim every index, cell in cells { takes_in((old @columns)[index], cell, @columns[index]) }

  for index, text in cells { @columns[index].add(text) }
}

fn Column.add(edit self, text: Str) {
  claim takes_in(old self, text, self)

  if text == "" { return }
  cents = amounts.cents(text)
  @tallies.add(cents)
  if @off_page == 0 {
    @tallies.add_to_page(cents)
  } else {
    rest = @part_at(:page, text)
    if rest != "" { @tallies.add_to_page(amounts.cents(rest)) }
  }

  (@off_page, @is_blank) = (0, false)
  @has_numbers = @has_numbers or cents is not none
  @has_amounts = @has_amounts or amounts.is_amount(text)
  @all_have_cents = @all_have_cents and amounts.has_cents(text, amid: :anything)
}

pub fn Totals.restart(edit self, level: Level) {
  for edit column in @columns { column.tallies.restart(level) }
  @coverage.restart(level)
}

spec fn keeps_other_sums(before: [Column], after: [Column]) -> Bool {
  after.size == before.size and every index, column in after {
    every level: Level {
      if level != :page {
        column.tallies.at(level).sum == before[index].tallies.at(level).sum
      }
    }
  }
}

// `open_row` is the open entry's cells so far, and is empty if there's no such entry.
pub fn Totals.start_page(edit self, open_row: [Text]) {
  claim keeps_other_sums(old @columns, @columns)
  claim every column in @columns { column.tallies.at(:page).sum == 0 }

  @restart(:page)
  for index, text in open_row { @columns[index].off_page = text.size }
}

// The cell is an amount with cents, and the label doesn't end in it.
spec fn is_amount_apart(line: Line, cell: Cell, label: Label) -> Bool {
  not (cell.first < label.end <= cell.end)
    and amounts.is_standard(text_between(line, cell.first, cell.end))
}

// Returns the words of each cell that are a figure to check. Those before them are the label's.
fn Totals.figures(self, line: Line, cells: [Cell], label: Label) -> List<Cell> {
  claim result.size == cells.size
  claim every index, cell in cells {
    if is_amount_apart(line, cell, label) { result[index] == cell }
  }

  var figures = List<Cell>()
  for index, cell in cells {
    invariant figures.size == index
    invariant every done in 0..index {
      if is_amount_apart(line, cells[done], label) { figures[done] == cells[done] }
    }

    column = @columns[index]
    follows_figure = figures.any(figure => figure.first < figure.end == cell.first)
    follows_label = 0 < label.end <= cell.first and not follows_figure
    start = if column.is_blank and follows_label {
      past_label_number(line, cell)
    } else {
      cell.first
    }

    text = line.text_of(start, cell.end)
    suits_column = ((column.has_numbers or column.is_blank)
        and amounts.is_number(without_stars(text)))
      or (column.all_have_cents and amounts.has_cents(text, amid: :anything))
    var first = cell.end
    if cell.first < label.end <= cell.end {
      // In a wide column, a label can share its cell with a figure.
      first = label.end
      while first < cell.end and not column.starts_figure(line, first, cell.end) { first += 1 }
    } else if amounts.is_amount(text) or (column.has_amounts and has_trace_of_number(text)) {
      first = start
    } else if suits_column and cell.first >= label.end {
      first = start
    }

    figures.push(Cell { first, end: cell.end })
  }

  figures
}

// A label can end in a whole number, as in TOTAL FOR ROOM 0412, that spills into the next cell.
// Returns the cell's first word after that.
fn past_label_number(line: Line, cell: Cell) -> Size {
  if cell.first == cell.end or amounts.is_amount(line.text_of(cell.first, cell.end)) {
    return cell.first
  }

  next = cell.first + 1
  ends_label = not line.words[cell.first].starts_phrase
    and (next == cell.end or line.words[next].starts_phrase)
  if ends_label and amounts.is_whole_number(line.word(cell.first)) { next } else { cell.first }
}

// `is_after_caption` says that the total's section has a name but no rows.
fn Totals.level_of(self, label: Label, is_after_caption: Bool) -> Level {
  claim if label.level != :total { result == label.level }

  sums_totals = label.level == :total and @coverage.rows_at(:total) == 0
  if sums_totals and not is_after_caption { :total_of_totals } else { label.level }
}

pub fn Totals.check(
  edit self,
  line: Line,
  cells: [Cell],
  label: Label,
  is_after_caption: Bool,
  edit out: Output,
) {
  claim keeps_alarm(old out, out)

  // An amount that isn't the sum of the rows in its column is a failure.
  claim every index, cell in cells {
    if is_amount_apart(line, cell, label) and index < (old @columns).size {
      tally = (old @columns)[index].tallies.at((old self).level_of(label, is_after_caption))
      out.needs_a_look or face_value(text_between(line, cell.first, cell.end)) == tally.sum
    }
  }

  level = @level_of(label, is_after_caption)
  if @compare(line, cells, label, level, edit out) { @coverage.cover(level) }
  @restart(level)
}

spec fn Column.sum_with(self, open_row: [Text], index: Size, level: Level) -> Int {
  open = if open_row.is_empty() { 0 } else { face_value(@part_at(level, open_row[index])) }
  @tallies.at(level).sum + open
}

// A page line takes in what's been printed of the open entry, and starts no sum again but the
// page's.
pub fn Totals.check_page_line(
  edit self,
  line: Line,
  cells: [Cell],
  label: Label,
  open_row: [Text],
  edit out: Output,
) {
  claim keeps_alarm(old out, out)

  // An amount is a failure unless it's the sum of the rows in its column and the open entry's part.
  claim every index, cell in cells {
    if is_amount_apart(line, cell, label) and index < (old @columns).size {
      out.needs_a_look
        or face_value(text_between(line, cell.first, cell.end))
          == (old @columns)[index].sum_with(open_row, index, label.level)
    }
  }

  // No other total's sum changes.
  claim keeps_other_sums(old @columns, @columns)

  var so_far = copy self
  if not open_row.is_empty() { so_far.add_row(open_row) }

  if so_far.compare(line, cells, label, label.level, edit out) { @coverage.cover(label.level) }
  if label.level == :page { @start_page(open_row) }
}

spec fn agrees(line: Line, cell: Cell, tally: Tally) -> Bool {
  not tally.has_unreadable and face_value(text_between(line, cell.first, cell.end)) == tally.sum
}

// Returns false if the line has no figure.
fn Totals.compare(
  self,
  line: Line,
  cells: [Cell],
  label: Label,
  level: Level,
  edit out: Output,
) -> Bool {
  claim keeps_alarm(old out, out)
  claim every index, cell in cells {
    if is_amount_apart(line, cell, label) and index < @columns.size {
      out.needs_a_look or agrees(line, cell, @columns[index].tallies.at(level))
    }
  }

  figures = @figures(line, cells, label)
  if figures.all(figure => figure.first == figure.end) {
    out.add(:problem, line.place, "a total has no figure under a column of numbers: {line.text}")
    return false
  }

  name = name_of(line, figures)
  for index, figure in figures {
    invariant keeps_alarm(old out, out)
    invariant every done in 0..index {
      if is_amount_apart(line, cells[done], label) and done < @columns.size {
        out.needs_a_look or agrees(line, cells[done], @columns[done].tallies.at(level))
      }
    }

    printed = line.text_of(figure.first, figure.end)
    @check_column(index, level, printed, name, line.place, edit out)
  }

  if name.words().any(word => amounts.is_amount_amid(word, :anything)) {
    // It may well be the figure of a column that has none.
    finding: Finding = if @lacks_an_amount(figures) { :problem } else { :note }
    out.add(finding, line.place, "an amount in a total's label isn't checked: {name}")
  }

  true
}

fn Totals.lacks_an_amount(self, figures: [Cell]) -> Bool {
  for index, figure in figures {
    if figure.first == figure.end and @columns[index].has_amounts_or_cents() { return true }
  }

  false
}

fn name_of(line: Line, figures: [Cell]) -> Text {
  var parts = List<Str>(), first: Size = 0
  for figure in figures {
    if first < figure.first { parts.push(line.text_of(first, figure.first)) }
    first = figure.end
  }

  if parts.is_empty() { "(no label)" } else { parts.join(" ") }
}

spec fn finding_for(tally: Tally, printed: Str) -> Finding {
  if tally.has_unreadable or amounts.cents(without_stars(printed)) is none { return :problem }
  if face_value(printed) == tally.sum { :agrees } else { :differs }
}

fn Totals.check_column(
  self,
  index: Size,
  level: Level,
  printed: Str,
  name: Str,
  place: Place,
  edit out: Output,
) {
  claim keeps_alarm(old out, out)

  // A figure gets one message. It says OK only if the figure's face value is the sum of the rows.
  claim if printed != "" { Output.add.calls.size == 1 }
  claim before Output.add(_, finding, at, _) {
    at == place
      and (printed == "" or finding == finding_for(@columns[index].tallies.at(level), printed))
  }

  column = @columns[index]
  tally = column.tallies.at(level)
  if printed == "" and (not column.has_amounts or tally.sum == 0) { return }

  subject = "{name}, {column.title}"
  rows = @coverage.rows_at(level).with_noun("row", "rows")
  summed = "the sum of {rows} is {amounts.plain(tally.sum)}"
  if printed == "" {
    out.add(:note, place, "{subject}: nothing is printed, and {summed}")
    return
  }

  match tally.judge(amounts.cents(without_stars(printed))) {
    :agrees => out.add(:agrees, place, "{subject}: {printed} is the sum of {rows}")
    :differs(excess) => {
      size = "{amounts.plain(excess.abs())} too {if excess > 0 { "high" } else { "low" }}"
      out.add(:differs, place, "{subject}: {printed} is {size}, as {summed}")
    }
    :total_unreadable => out.add(:problem, place, "{subject}: {printed} can't be read")
    :row_unreadable => {
      out.add(:problem, place, "{subject}: {printed} can't be checked, as a row can't be read")
    }
  }
}
