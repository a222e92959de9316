// A plain model of the front desk prints generated reports in every style, and the catcher has to
// recover just what went in. The model calls none of the catcher's code.
import csv
import random
import ./printing { Lettering, catch_all }

// Several of these are meant to look like a banner, a total or an amount.
table Term | text: Str {
  room     | "Room"
  checkout | "late checkout"
  comma    | "shuttle, airport"
  banner   | "NIGHT AUDIT"
  page     | "see page 2"
  total    | "in total due"
  rate     | "rate 129.00"
  code     | "NO_SHOW 1100"
}

type Cents = Int where -99_999_999 <= it <= 99_999_999
type Slip = Int where -1 <= it <= 1
type PageLength = Int where 1 <= it <= 12

data Entry { room: u8, first: Term, more: List<Term>, cents: Cents, is_amount_last: Bool }
data Section { first: Entry, more: List<Entry>, slip: Slip }

type Paper = form_feeds | padded | unbroken
type Titles = ruled | underlined
type Moves = spaces | tabs | absolute
type Strikes = once | backspaced | second_pass | shadowed | underline_first | underline_last

table Pitch | code: Str | dots: Int {
  pica      | "\x0a"    | 12
  elite     | "\x0c"    | 10
  micro     | "\x0f"    | 8
  condensed | "\x11"    | 7
}

data Style {
  paper: Paper,
  page_length: PageLength,
  titles: Titles,
  pitch: Pitch,
  lettering: Lettering,
  has_leaders: Bool,
  has_footers: Bool,
  seed: u32,
}

// Each field is some text and the column that it starts in.
type Fields = List<(Int, Text)>

type FrontDesk {
  style: Style,
  rng: random.Rng,
  stream: List<u8> = [],
  page: Int = 0,
  lines_left: Int = 0,
}

fn FrontDesk.pass(edit self, fields: Fields, strike: fn(u8) -> List<u8>, offset: Int = 0) {
  moves = if offset > 0 { :absolute } else { Moves.all[@rng.below(3)] }
  var column = 0
  for (start, text) in fields {
    if moves == :absolute {
      @stream.extend("\x1b$")
      @stream.put_le16(u16(start * @style.pitch.dots + offset))
    } else {
      while moves == :tabs and (column / 8 + 1) * 8 <= start {
        @stream.push('\t')
        column = (column / 8 + 1) * 8
      }

      @stream.extend(" ".repeat(start - column))
    }

    for byte in text.bytes { @stream.append(strike(byte)) }
    column = start + text.size
  }

  @stream.push('\r')
}

fn FrontDesk.type_line(edit self, fields: Fields, strikes: Strikes) {
  @pass(fields, byte => match strikes {
    :backspaced => [byte, 0x08, byte]
    :underline_first => ['_', 0x08, byte]
    else => [byte]
  })

  match strikes {
    :second_pass => @pass(fields, byte => [byte])
    :shadowed => @pass(fields, byte => [byte], offset: 1 + @rng.below(3))
    :underline_last => @pass(fields, _ => ['_'])
    else => {}
  }

  @stream.push('\n')
}

fn FrontDesk.bold(edit self) -> Strikes { Strikes.all[@rng.below(4)] }

fn FrontDesk.footer(edit self) {
  text = if @rng.below(2) == 0 { "Continued on next page" } else { "CONTINUED ON NEXT PAGE" }
  @stream.extend("\n".repeat(@rng.below(2)))
  @type_line([(@rng.below(30), text)], Strikes.all[@rng.below(6)])
}

fn FrontDesk.start_page(edit self) {
  @page += 1
  if @page > 1 {
    if @style.has_footers { @footer() }
    @stream.extend(match @style.paper {
      :form_feeds => "\x0c"
      :padded => "\n\n\n"
      :unbroken => ""
    })
  }

  @stream.extend("\x1bP{@style.pitch.code}")
  @type_line([(0, "HARBOR HOTEL"), (30, "03:{@page + 10}")], @bold())
  @type_line([(20, "NIGHT AUDIT"), (38, "PAGE {@page}")], @bold())
  @stream.push('\n')
  titles: Fields = [(0, "ROOM"), (6, "DESCRIPTION"), (34, "AMOUNT")]
  if @style.titles == :ruled {
    @type_line(titles, @bold())
    @type_line([(0, "----"), (6, "-".repeat(20)), (28, "-".repeat(12))], :once)
  } else {
    @type_line(titles, :underline_last)
  }

  @lines_left = @style.page_length
}

// The page breaks wherever it's full, even in the middle of an entry.
fn FrontDesk.body_line(edit self, fields: Fields, strikes: Strikes) {
  if @lines_left == 0 { @start_page() }
  @lines_left -= 1
  @type_line(fields, strikes)
}

fn decimal(units: Text, cents: Int) -> Text { "{units}.{(cents.abs() % 100).zero_pad(2)}" }

fn FrontDesk.amount(edit self, cents: Int) -> (Int, Text) {
  digits = decimal((cents.abs() / 100).with_commas(), cents)
  text = match @rng.below(3) {
    _ if cents >= 0 => digits
    0 => "-{digits}"
    1 => "({digits})"
    else => "{digits}CR"
  }

  (42 - text.size, text)
}

// Puts an amount after the fields. Dots may lead up to it, from the text or from just after it.
fn FrontDesk.with_amount(edit self, fields: Fields, cents: Int) -> Fields {
  (start, amount) = @amount(cents)
  (text_start, text) = fields[fields.size - 1]
  first_dot = text_start + text.size + @rng.below(3)
  dots = if @style.has_leaders { start - first_dot } else { 0 }
  fields + [(start - dots, "{".".repeat(dots)}{amount}")]
}

// Prints an entry, and returns the cells that should come out.
fn FrontDesk.entry(edit self, entry: Entry) -> List<Text> {
  terms = ([entry.first] + entry.more).map(term => "{term.text}")
  room = Int(entry.room).zero_pad(4)
  for index, term in terms {
    var fields: Fields = if index == 0 { [(0, room), (6, term)] } else { [(6, term)] }
    has_amount = index == if entry.is_amount_last { terms.size - 1 } else { 0 }
    if has_amount { fields = @with_amount(fields, entry.cents) }

    // An underline hides an underscore, and titles are told by theirs.
    can_underline = has_amount and not term.contains("_")
    @body_line(fields, if can_underline { Strikes.all[@rng.below(6)] } else { @bold() })
  }

  sign = if entry.cents < 0 { "-" } else { "" }
  [room, terms.join(" "), decimal("{sign}{entry.cents.abs() / 100}", entry.cents)]
}

test "a report comes back whole, and just its wrong subtotals differ" (
  first: Section,
  more: List<Section>,
  style: Style,
) {
  var desk = FrontDesk { style, rng: random.new(style.seed) }, grand_total = 0
  var rows: List<List<Text>> = [["Section", "ROOM", "DESCRIPTION", "AMOUNT"]], tags = List<Text>()
  for index, section in [first] + more {
    name = "DEPT {index}"
    desk.body_line([(0, name)], :second_pass)
    entries = [section.first] + section.more
    for entry in entries { rows.push([name] + desk.entry(entry)) }

    sum = entries.sum(entry => Int(entry.cents))
    grand_total += sum
    desk.body_line([(28, "-".repeat(12))], :once)
    subtotal = desk.with_amount([(6, style.lettering.spell("Subtotal"))], sum + section.slip)
    desk.body_line(subtotal, Strikes.all[desk.rng.below(6)])
    tags.push(if section.slip == 0 { "OK" } else { "DIFFERS" })
  }

  last_line = desk.with_amount([(0, style.lettering.spell("GRAND TOTAL"))], grand_total)
  desk.body_line(last_line, desk.bold())
  caught = catch_all(desk.stream)
  expect csv.rows(caught.rows, ',') == rows

  messages = caught.messages.lines()
  expect messages[..messages.size - 1].map(message => "{message.cut(' ').0}") == tags + ["OK"]
  expect caught.needs_a_look == tags.has("DIFFERS")
}
