// A plain model of the front desk prints generated reports in every style, and the catcher has to
// recover just what went in. The model calls none of the catcher's code.
import csv
import random
import ./printing { Lettering, catch_all }

// Several of these are meant to look like a banner, a total or an amount.
table Term | text: Str {
  room     | "Room"
  checkout | "late checkout"
  comma    | "shuttle, airport"
  banner   | "NIGHT AUDIT"
  page     | "see page 2"
  total    | "in total due"
  rate     | "rate 129.00"
  code     | "NO_SHOW 1100"
}

type Cents = Int where -99_999_999 <= it <= 99_999_999
type Slip = Int where -1 <= it <= 1
type PageLength = Int where 1 <= it <= 12

data Entry { room: u8, first: Term, more: List<Term>, cents: Cents, is_amount_last: Bool }
data Section { first: Entry, more: List<Entry>, slip: Slip }

type Paper = form_feeds | padded | unbroken
type Titles = ruled | underlined
type Moves = spaces | tabs | absolute | relative
type Strikes = once | backspaced | second_pass | shadowed | underline_first | underline_last

table Pitch | code: Str | dots: Int {
  pica      | "\x0a"    | 12
  elite     | "\x0c"    | 10
  micro     | "\x0f"    | 8
  condensed | "\x11"    | 7
}

data Style {
  paper: Paper,
  page_length: PageLength,
  titles: Titles,
  pitch: Pitch,
  changes_pitch: Bool,  // From page to page, and from field to field.
  sets_tabs: Bool,
  lettering: Lettering,
  has_leaders: Bool,
  has_footers: Bool,
  seed: u32,
}

// Some text, and where it starts in dots.
data Field { left: Int, text: Text, pitch: Pitch }

fn Field.right(self) -> Int { @left + @text.size * @pitch.dots }

type Fields = List<Field>

type FrontDesk {
  style: Style,
  rng: random.Rng,
  stream: List<u8> = [],
  page: Int = 0,
  lines_left: Int = 0,
  page_pitch: Pitch = :pica,  // The page's columns are counted in characters of this pitch.

  // What the desk knows of the printer.
  head: Int = 0,
  pitch: Pitch = :pica,
  tab_stops: List<Int>? = none,
}

fn FrontDesk.set_pitch(edit self, pitch: Pitch) {
  if pitch != @pitch { @stream.extend("\x1bP{pitch.code}") }
  @pitch = pitch
}

fn FrontDesk.next_tab_stop(self) -> Int? {
  stops = @tab_stops else return (@head / (8 * @pitch.dots) + 1) * 8 * @pitch.dots
  stops.filter(stop => stop > @head).min()
}

// A relative move makes up any distance that tabs and spaces can't.
fn FrontDesk.move_to(edit self, target: Int, moves: Moves) {
  while moves == :tabs and @next_tab_stop() is some(stop) and stop <= target {
    @stream.push('\t')
    @head = stop
  }

  distance = target - @head
  if moves == :absolute {
    @stream.extend("\x1b$")
    @stream.put_le16(u16(target))
  } else if moves == :relative or distance % @pitch.dots != 0 {
    @stream.extend("\x1b\\")
    @stream.put_le16(u16(distance.floor_mod(65536)))
  } else {
    @stream.extend((if distance < 0 { "\x08" } else { " " }).repeat(distance.abs() / @pitch.dots))
  }

  @head = target
}

// One pass in four prints its fields from right to left.
fn FrontDesk.pass(edit self, fields: Fields, strike: fn(u8) -> List<u8>, offset: Int = 0) {
  moves = Moves.all[@rng.below(4)]
  for field in if @rng.below(4) == 0 { fields.reversed() } else { fields } {
    @set_pitch(field.pitch)
    @move_to(field.left + offset, moves)
    for byte in field.text.bytes { @stream.append(strike(byte)) }
    @head = field.right() + offset
  }

  @stream.push('\r')
  @head = 0
}

fn FrontDesk.at(self, column: Int, text: Str) -> Field {
  Field { left: column * @page_pitch.dots, text, pitch: @page_pitch }
}

// A field still fits its column in a narrower pitch.
fn FrontDesk.field_pitch(edit self) -> Pitch {
  narrower = Pitch.all[Int(@page_pitch)..]
  if @style.changes_pitch { narrower[@rng.below(narrower.size)] } else { @page_pitch }
}

fn FrontDesk.text_at(edit self, column: Int, text: Str) -> Field {
  pitch = @field_pitch()
  Field { ..@at(column, text), pitch }
}

fn FrontDesk.type_line(edit self, fields: Fields, strikes: Strikes) {
  @pass(fields, byte => match strikes {
    :backspaced => [byte, 0x08, byte]
    :underline_first => ['_', 0x08, byte]
    else => [byte]
  })

  match strikes {
    :second_pass => @pass(fields, byte => [byte])
    :shadowed => @pass(fields, byte => [byte], offset: 1 + @rng.below(3))
    :underline_last => @pass(fields, _ => ['_'])
    else => {}
  }

  @stream.push('\n')
}

fn FrontDesk.bold(edit self) -> Strikes { Strikes.all[@rng.below(4)] }

fn FrontDesk.footer(edit self) {
  text = if @rng.below(2) == 0 { "Continued on next page" } else { "CONTINUED ON NEXT PAGE" }
  @stream.extend("\n".repeat(@rng.below(2)))
  column = @rng.below(30)
  @type_line([@at(column, text)], Strikes.all[@rng.below(6)])
}

fn FrontDesk.reset_printer(edit self) {
  @stream.extend("\x1b@")
  (@pitch, @tab_stops) = (:pica, none)
  @page_pitch = Pitch.all[if @style.changes_pitch { @rng.below(4) } else { Int(@style.pitch) }]
  @set_pitch(@page_pitch)
  if @style.sets_tabs and @rng.below(4) > 0 {
    columns = [6, 20, 28]
    @stream.extend(concat(["\x1bD", columns.map(column => u8(column)), "\0"]))
    @tab_stops = columns.map(column => column * @page_pitch.dots)
  }
}

fn FrontDesk.start_page(edit self) {
  @page += 1
  if @page > 1 {
    if @style.has_footers { @footer() }
    @stream.extend(match @style.paper {
      :form_feeds => "\x0c"
      :padded => "\n\n\n"
      :unbroken => ""
    })
  }

  @reset_printer()
  @type_line([@at(0, "HARBOR HOTEL"), @at(30, "03:{@page + 10}")], @bold())
  @type_line([@at(20, "NIGHT AUDIT"), @at(38, "PAGE {@page}")], @bold())
  @stream.push('\n')
  titles: Fields = [@at(0, "ROOM"), @at(6, "DESCRIPTION"), @at(34, "AMOUNT")]
  if @style.titles == :ruled {
    @type_line(titles, @bold())
    @type_line([@at(0, "----"), @at(6, "-".repeat(20)), @at(28, "-".repeat(12))], :once)
  } else {
    @type_line(titles, :underline_last)
  }

  @lines_left = @style.page_length
}

// The page breaks wherever it's full, even in the middle of an entry.
fn FrontDesk.start_line(edit self) {
  if @lines_left == 0 { @start_page() }
  @lines_left -= 1
}

fn decimal(units: Text, cents: Int) -> Text { "{units}.{(cents.abs() % 100).zero_pad(2)}" }

fn FrontDesk.amount(edit self, cents: Int) -> Field {
  digits = decimal((cents.abs() / 100).with_commas(), cents)
  text = match @rng.below(3) {
    _ if cents >= 0 => digits
    0 => "-{digits}"
    1 => "({digits})"
    else => "{digits}CR"
  }

  pitch = @field_pitch()
  Field { left: 42 * @page_pitch.dots - text.size * pitch.dots, text, pitch }
}

// Puts an amount after the fields. Dots may lead up to it, from the text or from just after it.
fn FrontDesk.with_amount(edit self, fields: Fields, cents: Int) -> Fields {
  amount = @amount(cents)
  room = (amount.left - fields[fields.size - 1].right()) / amount.pitch.dots
  dots = if @style.has_leaders { room - @rng.below(3) } else { 0 }
  left = amount.left - dots * amount.pitch.dots
  fields + [Field { ..amount, left, text: "{".".repeat(dots)}{amount.text}" }]
}

// Prints an entry, and returns the cells that should come out.
fn FrontDesk.entry(edit self, entry: Entry) -> List<Text> {
  terms = ([entry.first] + entry.more).map(term => "{term.text}")
  room = Int(entry.room).zero_pad(4)
  for index, term in terms {
    @start_line()
    var fields: Fields = if index == 0 { [@at(0, room)] } else { [] }
    fields.push(@text_at(6, term))
    has_amount = index == if entry.is_amount_last { terms.size - 1 } else { 0 }
    if has_amount { fields = @with_amount(fields, entry.cents) }

    // An underline hides an underscore, and titles are told by theirs.
    can_underline = has_amount and not term.contains("_")
    @type_line(fields, if can_underline { Strikes.all[@rng.below(6)] } else { @bold() })
  }

  sign = if entry.cents < 0 { "-" } else { "" }
  [room, terms.join(" "), decimal("{sign}{entry.cents.abs() / 100}", entry.cents)]
}

fn FrontDesk.total(edit self, column: Int, label: Str, cents: Int, strikes: Strikes) {
  @start_line()
  name = @text_at(column, @style.lettering.spell(label))
  @type_line(@with_amount([name], cents), strikes)
}

test "a report comes back whole, and just its wrong subtotals differ" (
  first: Section,
  more: List<Section>,
  style: Style,
) {
  var desk = FrontDesk { style, rng: random.new(style.seed) }, grand_total = 0
  var rows: List<List<Text>> = [["Section", "ROOM", "DESCRIPTION", "AMOUNT"]], tags = List<Text>()
  for index, section in [first] + more {
    name = "DEPT {index}"
    desk.start_line()
    desk.type_line([desk.at(0, name)], :second_pass)
    entries = [section.first] + section.more
    for entry in entries { rows.push([name] + desk.entry(entry)) }

    sum = entries.sum(entry => Int(entry.cents))
    grand_total += sum
    desk.start_line()
    desk.type_line([desk.at(28, "-".repeat(12))], :once)
    desk.total(6, "Subtotal", sum + section.slip, Strikes.all[desk.rng.below(6)])
    tags.push(if section.slip == 0 { "OK" } else { "DIFFERS" })
  }

  desk.total(0, "GRAND TOTAL", grand_total, desk.bold())
  caught = catch_all(desk.stream)
  expect csv.rows(caught.rows, ',') == rows

  messages = caught.messages.lines()
  expect messages[..messages.size - 1].map(message => "{message.cut(' ').0}") == tags + ["OK"]
  expect caught.needs_a_look == tags.has("DIFFERS")
}
