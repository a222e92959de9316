// A plain model of the front desk prints generated reports in every style, and the catcher has to
// recover just what went in. The model calls none of the catcher's code.
import csv
import random
import ./printing { Lettering, catch_all }

// Several of these are meant to look like a banner, a total or an amount.
table Term | text: Str {
  room     | "Room"
  checkout | "late checkout"
  comma    | "shuttle, airport"
  banner   | "NIGHT AUDIT"
  page     | "see page 2"
  total    | "in total due"
  rate     | "rate 129.00"
  code     | "NO_SHOW 1100"
}

table Guest | lines: List<Text> {
  nobody    | []
  short     | ["LI"]
  full      | ["VAN DER AA"]
  wrapped   | ["SMYTHE", "JONES"]
}

type Cents = Int where -99_999_999 <= it <= 99_999_999
type Nights = Int where 0 <= it <= 30
type Excess = Int where -1 <= it <= 1
type PageLength = Int where 1 <= it <= 12

data Entry {
  room: u8,
  guest: Guest,
  first: Term,
  more: List<Term>,
  nights: Nights?,
  cents: Cents,
  tax: Cents?,
  is_credit: Bool,
  is_amount_last: Bool,
}

// A total may be a cent or a night out, in one of its columns.
data Slip { excess: Excess, column: u8 }

data Section { first: Entry, more: List<Entry>, subtotal: Slip }
data Wing { first: Section, more: List<Section>, total: Slip }
data Report { first: Wing, more: List<Wing>, total_of_totals: Slip?, grand_total: Slip }

table Column  | title: Str    | width: Int | has_figures: Bool {
  room        | "ROOM"        | 4          | false
  guest       | "GUEST"       | 10         | false
  description | "DESCRIPTION" | 20         | false
  nights      | "NTS"         | 5          | true
  tax         | "TAX"         | 16         | true
  amount      | "AMOUNT"      | 16         | true
  credit      | "CREDIT"      | 16         | true
}

type Paper = form_feeds | padded | unbroken
type Titles = ruled | underlined
type Moves = spaces | tabs | absolute | relative
type Strikes = once | backspaced | second_pass | shadowed | underline_first | underline_last

table Pitch | code: Str | dots: Int {
  pica      | "\x0a"    | 12
  elite     | "\x0c"    | 10
  micro     | "\x0f"    | 8
  condensed | "\x11"    | 7
}

// What's carried from page to page. A section's amount is known by its label, or by the option.
type Carry = nothing | whole_table | labeled_section | section

data Style {
  paper: Paper,
  page_length: PageLength,
  titles: Titles,
  has_guests: Bool,
  has_nights: Bool,
  has_tax: Bool,
  has_credits: Bool,
  overhangs: Bool,  // Figures end two characters past their titles.
  pitch: Pitch,
  changes_pitch: Bool,  // From page to page, and from field to field.
  sets_tabs: Bool,
  lettering: Lettering,
  has_leaders: Bool,
  has_footers: Bool,
  has_totals: Bool,  // Each wing has a TOTAL.
  has_page_totals: Bool,
  carry: Carry,
  seed: u32,
}

fn Style.columns(self) -> List<Column> {
  Column.all.filter(column => match column {
    :room | :description | :amount => true
    :guest => @has_guests
    :nights => @has_nights
    :tax => @has_tax
    :credit => @has_credits
  })
}

fn Style.figure_columns(self) -> List<Column> { @columns().filter(column => column.has_figures) }

fn Style.width(self, column: Column) -> Int {
  column.width + if column.has_figures and @overhangs { 2 } else { 0 }
}

// In characters from the margin.
fn Style.start(self, column: Column) -> Int {
  @columns().filter(earlier => Int(earlier) < Int(column)).sum(earlier => @width(earlier) + 2)
}

// In cents, or in nights.
fn Style.figure(self, entry: Entry, column: Column) -> Int? {
  is_credit = entry.is_credit and @has_credits
  match column {
    :nights => entry.nights
    :tax => entry.tax
    :amount if not is_credit => entry.cents
    :credit if is_credit => entry.cents
    else => none
  }
}

// Some text, and where it starts in dots.
data Field { left: Int, text: Text, pitch: Pitch }

fn Field.right(self) -> Int { @left + @text.size * @pitch.dots }

type Fields = List<Field>

// The rows that a total covers, and the figures that have been printed in them.
data Covered { row_count: Int = 0, figures: List<(Column, Int)> = [] }

fn Style.figures(self, entry: Entry) -> List<(Column, Int)> {
  @figure_columns().filter_map(column => @figure(entry, column).map(figure => (column, figure)))
}

type FrontDesk {
  style: Style,
  rng: random.Rng,
  stream: List<u8> = [],
  page: Int = 0,
  lines_left: Int = 0,
  page_pitch: Pitch = :pica,  // The page's columns are counted in characters of this pitch.

  // What the desk knows of the printer.
  head: Int = 0,
  pitch: Pitch = :pica,
  tab_stops: List<Int>? = none,
  sheet: Int = 1,
  line: Int = 1,

  on_page: Covered = Covered {},
  in_section: Covered = Covered {},
  in_table: Covered = Covered {},

  // What the catcher should say.
  rows: List<List<Text>> = [],
  checks: List<Text> = [],
}

fn FrontDesk.feed(edit self, lines: Int) {
  @stream.extend("\n".repeat(lines))
  @line += lines
}

fn FrontDesk.set_pitch(edit self, pitch: Pitch) {
  if pitch != @pitch { @stream.extend("\x1bP{pitch.code}") }
  @pitch = pitch
}

fn FrontDesk.next_tab_stop(self) -> Int? {
  stops = @tab_stops else return (@head / (8 * @pitch.dots) + 1) * 8 * @pitch.dots
  stops.filter(stop => stop > @head).min()
}

// A relative move makes up any distance that tabs and spaces can't.
fn FrontDesk.move_to(edit self, target: Int, moves: Moves) {
  while moves == :tabs and @next_tab_stop() is some(stop) and stop <= target {
    @stream.push('\t')
    @head = stop
  }

  distance = target - @head
  if moves == :absolute {
    @stream.extend("\x1b$")
    @stream.put_le16(u16(target))
  } else if moves == :relative or distance % @pitch.dots != 0 {
    @stream.extend("\x1b\\")
    @stream.put_le16(u16(distance.floor_mod(65536)))
  } else {
    @stream.extend((if distance < 0 { "\x08" } else { " " }).repeat(distance.abs() / @pitch.dots))
  }

  @head = target
}

// One pass in four prints its fields from right to left.
fn FrontDesk.pass(edit self, fields: Fields, strike: fn(u8) -> List<u8>, offset: Int = 0) {
  moves = Moves.all[@rng.below(4)]
  for field in if @rng.below(4) == 0 { fields.reversed() } else { fields } {
    @set_pitch(field.pitch)
    @move_to(field.left + offset, moves)
    for byte in field.text.bytes { @stream.append(strike(byte)) }
    @head = field.right() + offset
  }

  @stream.push('\r')
  @head = 0
}

fn FrontDesk.at(self, column: Int, text: Str) -> Field {
  Field { left: column * @page_pitch.dots, text, pitch: @page_pitch }
}

// A field still fits its column in a narrower pitch.
fn FrontDesk.field_pitch(edit self) -> Pitch {
  narrower = Pitch.all[Int(@page_pitch)..]
  if @style.changes_pitch { narrower[@rng.below(narrower.size)] } else { @page_pitch }
}

fn FrontDesk.text_at(edit self, column: Int, text: Str) -> Field {
  pitch = @field_pitch()
  Field { ..@at(column, text), pitch }
}

fn FrontDesk.type_line(edit self, fields: Fields, strikes: Strikes) {
  @pass(fields, byte => match strikes {
    :backspaced => [byte, 0x08, byte]
    :underline_first => ['_', 0x08, byte]
    else => [byte]
  })

  match strikes {
    :second_pass => @pass(fields, byte => [byte])
    :shadowed => @pass(fields, byte => [byte], offset: 1 + @rng.below(3))
    :underline_last => @pass(fields, _ => ['_'])
    else => {}
  }

  @feed(1)
}

fn FrontDesk.bold(edit self) -> Strikes { Strikes.all[@rng.below(4)] }

fn FrontDesk.footer(edit self) {
  text = if @rng.below(2) == 0 { "Continued on next page" } else { "CONTINUED ON NEXT PAGE" }
  @feed(@rng.below(2))
  column = @rng.below(30)
  @type_line([@at(column, text)], Strikes.all[@rng.below(6)])
}

fn FrontDesk.reset_printer(edit self) {
  @stream.extend("\x1b@")
  (@pitch, @tab_stops) = (:pica, none)
  @page_pitch = Pitch.all[if @style.changes_pitch { @rng.below(4) } else { Int(@style.pitch) }]
  @set_pitch(@page_pitch)
  if @style.sets_tabs and @rng.below(4) > 0 {
    columns = @style.columns()[1..].map(column => @style.start(column))
    @stream.extend(concat(["\x1bD", columns.map(column => u8(column)), "\0"]))
    @tab_stops = columns.map(column => column * @page_pitch.dots)
  }
}

fn FrontDesk.rule(self, columns: [Column]) -> Fields {
  columns.map(column => @at(@style.start(column), "-".repeat(column.width)))
}

fn FrontDesk.start_page(edit self) {
  @page += 1
  if @page > 1 {
    @foot()
    match @style.paper {
      :form_feeds => {
        @stream.push(0x0c)
        (@sheet, @line) = (@sheet + 1, 1)
      }
      :padded => @feed(3)
      :unbroken => {}
    }
  }

  @reset_printer()
  @type_line([@at(0, "HARBOR HOTEL"), @at(30, "03:{@page + 10}")], @bold())
  @type_line([@at(20, "NIGHT AUDIT"), @at(38, "PAGE {@page}")], @bold())
  @feed(1)
  titles = @style.columns().map(column => {
    indent = if column.has_figures { column.width - column.title.size } else { 0 }
    @at(@style.start(column) + indent, column.title)
  })

  if @style.titles == :ruled {
    @type_line(titles, @bold())
    @type_line(@rule(@style.columns()), :once)
  } else {
    @type_line(titles, :underline_last)
  }

  if @page > 1 { @carry("brought") }
  (@lines_left, @on_page) = (@style.page_length, Covered {})
}

// The lines at the foot of a page come in any order.
fn FrontDesk.foot(edit self) {
  var order = [0, 1, 2]
  @rng.shuffle(edit order)
  for step in order {
    match step {
      0 => if @style.has_footers { @footer() }
      1 => @page_total()
      else => @carry("carried")
    }
  }
}

fn FrontDesk.page_total(edit self) {
  labels = ["PAGE TOTAL", "Page subtotal", "Total this page"]
  if @style.has_page_totals { @page_line(labels[@rng.below(3)], @on_page) }
}

fn FrontDesk.carry(edit self, verb: Str) {
  match @style.carry {
    :nothing => {}
    :whole_table =>
      @page_line("{["", "Total ", "Balance "][@rng.below(3)]}{verb} forward", @in_table)
    :labeled_section => @page_line("Subtotal {verb} forward", @in_section)
    :section => @page_line("{verb} forward", @in_section)
  }
}

fn FrontDesk.page_line(edit self, label: Str, covered: Covered) {
  fits = @style.lettering.spell(label).size < @style.start(@style.figure_columns()[0]) - 2
  lettering = if fits { @style.lettering } else { :closed }
  name = label.replace(" ", if lettering is :even | :letters_only { "" } else { " " })
  slip = Slip {
    excess: if @rng.below(4) == 0 { @rng.below(3) - 1 } else { 0 },
    column: u8(@rng.below(4)),
  }

  @gap()
  @sum_up(@text_at(0, lettering.spell(label)), name, covered, slip)
  @gap()
}

fn FrontDesk.gap(edit self) {
  match @rng.below(3) {
    0 => @feed(1)
    1 => @type_line(@rule(@style.figure_columns()), :once)
    else => {}
  }
}

// The page breaks wherever it's full, even in the middle of an entry.
fn FrontDesk.start_line(edit self) {
  if @lines_left == 0 { @start_page() }
  @lines_left -= 1
}

fn decimal(units: Text, cents: Int) -> Text { "{units}.{(cents.abs() % 100).zero_pad(2)}" }

fn signed(cents: Int) -> Text {
  decimal("{if cents < 0 { "-" } else { "" }}{cents.abs() / 100}", cents)
}

fn FrontDesk.spell(edit self, column: Column, figure: Int) -> Text {
  if column == :nights { return "{figure}" }
  digits = decimal((figure.abs() / 100).with_commas(), figure)
  match @rng.below(3) {
    _ if figure >= 0 => digits
    0 => "-{digits}"
    1 => "({digits})"
    else => "{digits}CR"
  }
}

// Dots may lead up to a figure, from the field before it or from just after that.
fn FrontDesk.add_figure(edit self, edit fields: Fields, column: Column, figure: Str) {
  pitch = @field_pitch()
  right = (@style.start(column) + @style.width(column)) * @page_pitch.dots
  room = (right - fields[fields.size - 1].right()) / pitch.dots - figure.size
  dots = room - @rng.below(3)
  text = if @style.has_leaders and dots >= 3 { "{".".repeat(dots)}{figure}" } else { "{figure}" }
  fields.push(Field { left: right - text.size * pitch.dots, text, pitch })
}

fn Entry.terms(self) -> List<Text> { ([@first] + @more).map(term => "{term.text}") }

fn FrontDesk.entry(edit self, entry: Entry) {
  terms = entry.terms()
  names = entry.guest.lines.first_items(if @style.has_guests { terms.size } else { 0 })
  for index, term in terms {
    @start_line()
    var fields: Fields = if index == 0 { [@at(0, Int(entry.room).zero_pad(4))] } else { [] }
    if names.get(index) is some(name) { fields.push(@text_at(@style.start(:guest), name)) }
    fields.push(@text_at(@style.start(:description), term))
    has_amount = index == if entry.is_amount_last { terms.size - 1 } else { 0 }
    for column in @style.figure_columns() {
      if has_amount and @style.figure(entry, column) is some(figure) {
        @add_figure(edit fields, column, @spell(column, figure))
      }
    }

    figures = if has_amount { @style.figures(entry) } else { [] }
    @count(is_first_line: index == 0, figures)

    // An underline hides an underscore, and titles are told by theirs.
    can_underline = has_amount and not term.contains("_")
    @type_line(fields, if can_underline { Strikes.all[@rng.below(6)] } else { @bold() })
  }
}

// A split entry is one of a later page's rows only if it has a figure there.
fn FrontDesk.count(edit self, is_first_line: Bool, figures: [(Column, Int)]) {
  @on_page.add(is_first_line or (@on_page.row_count == 0 and not figures.is_empty()), figures)
  @in_section.add(is_first_line, figures)
  @in_table.add(is_first_line, figures)
}

fn Covered.add(edit self, is_new_row: Bool, figures: [(Column, Int)]) {
  @row_count += Int(is_new_row)
  @figures.extend(figures)
}

// What should come out in one of an entry's cells.
fn Style.cell(self, entry: Entry, column: Column) -> Text {
  match (column, @figure(entry, column)) {
    (:room, _) => Int(entry.room).zero_pad(4)
    (:guest, _) => entry.guest.lines.first_items(entry.terms().size).join(" ")
    (:description, _) => entry.terms().join(" ")
    (_, none) => ""
    (:nights, some(nights)) => "{nights}"
    (_, some(cents)) => signed(cents)
  }
}

// `sum` and `excess` are in cents, and a night counts as 100.
fn FrontDesk.expect_check(edit self, subject: Str, row_count: Int, sum: Int, excess: Int) {
  rows = if row_count == 1 { "1 row" } else { "{row_count.with_commas()} rows" }
  start = "page {@sheet}, line {@line}: {subject} is"
  error = "{signed(excess.abs())} too {if excess > 0 { "high" } else { "low" }}"
  @checks.push(
    if excess == 0 {
      "OK      {start} the sum of {rows}"
    } else {
      "DIFFERS {start} {error}, as the sum of {rows} is {signed(sum)}"
    }
  )
}

fn FrontDesk.total(edit self, start: Int, label: Str, entries: [Entry], slip: Slip) {
  @start_line()
  covered = Covered {
    row_count: entries.size,
    figures: entries.flat_map(entry => @style.figures(entry)),
  }

  @sum_up(@text_at(start, @style.lettering.spell(label)), label, covered, slip)
  @in_section = Covered {}
}

fn FrontDesk.sum_up(edit self, label: Field, name: Str, covered: Covered, slip: Slip) {
  var fields: Fields = [label]
  columns = @style.figure_columns()
  for index, column in columns {
    above = covered.figures.filter(figure => figure.0 == column)
    if above.is_empty() and not covered.figures.is_empty() and @rng.below(2) == 0 { continue }
    sum = above.sum(figure => figure.1)
    excess = if index == Int(slip.column) % columns.size { Int(slip.excess) } else { 0 }
    figure = @spell(column, sum + excess)
    @add_figure(edit fields, column, figure)
    unit = if column == :nights { 100 } else { 1 }
    @expect_check("{name}, {column.title}: {figure}", covered.row_count, sum * unit, excess * unit)
  }

  @type_line(fields, Strikes.all[@rng.below(6)])
}

// These return the entries that they've printed.
fn FrontDesk.section(edit self, section: Section) -> List<Entry> {
  name = "DEPT {@rows.size}"
  @start_line()
  @type_line([@at(0, name)], :second_pass)
  entries = [section.first] + section.more
  for entry in entries {
    @entry(entry)
    @rows.push([name] + @style.columns().map(column => @style.cell(entry, column)))
  }

  @start_line()
  @type_line(@rule(@style.figure_columns()), :once)
  @total(6, "Subtotal", entries, section.subtotal)
  entries
}

fn FrontDesk.wing(edit self, wing: Wing) -> List<Entry> {
  var entries = List<Entry>()
  for section in [wing.first] + wing.more { entries.append(@section(section)) }
  if @style.has_totals { @total(@rng.below(7), "TOTAL", entries, wing.total) }
  entries
}

fn FrontDesk.report(edit self, report: Report) {
  @rows.push(["Section"] + @style.columns().map(column => "{column.title}"))
  var entries = List<Entry>()
  for wing in [report.first] + report.more { entries.append(@wing(wing)) }
  if report.total_of_totals is some(slip) { @total(0, "Total", entries, slip) }
  @total(0, "GRAND TOTAL", entries, report.grand_total)
  @page_total()
}

test "a report comes back whole, and just its wrong totals differ" (report: Report, style: Style) {
  var desk = FrontDesk { style, rng: random.new(style.seed) }
  desk.report(report)
  caught = catch_all(desk.stream, carries_subtotals: style.carry == :section)
  expect csv.rows(caught.rows, ',') == desk.rows

  messages = caught.messages.lines()
  expect messages[..messages.size - 1].map(message => "{message}") == desk.checks
  expect caught.needs_a_look == desk.checks.any(check => check.starts_with("DIFFERS"))
}
