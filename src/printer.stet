// Acts out the printer's control codes, which README.md lists, and hands on each finished line.
import ./buffer { Buffer, Dot, Width, carriage }
import ./line { Line, Place }

// Padding, the bell, flow control and delete leave no trace on the paper.
const idle = ascii_set("\0\x07\x11\x13\x7f")

const pica: Width = 12

// The width in dots of a character, at a pitch in characters to the inch.
table width_at(pitch: u8) -> Width? {
  10   => pica
  12   => 10
  15   => 8
  17   => 7
  else => none
}

type Move = absolute | relative

// What the next byte means. A code can be split between two pieces of the stream.
type Expecting =
  | text
  | command
  | pitch
  | move_low(Move)
  | move_high(Move, low: u8)
  | tab_stop(previous: u8)

// Stops that were set stay where they are on the paper when the pitch changes.
type TabStops { is_stop: [Bool; 256] = [false; 256], width: Width }

pub type Printer {
  struck: Buffer = Buffer(),
  line: Line = Line {},
  head: Dot = 0,
  width: Width = pica,
  tab_stops: TabStops? = none,  // If none were set, there's one every 8 characters.
  expecting: Expecting = :text,
  is_page_blank: Bool = true,
}

pub fn Printer.new() -> Printer { Printer {} }

pub fn Printer.feed<E>(edit self, bytes: [u8], on_line: fn(Line) fails E) {
  for byte in bytes {
    if @expecting is not :text {
      @continue_code(byte)
      continue
    }

    match byte {
      '!'..='~' | 0xa1..=0xff => @print(byte)
      ' ' | 0xa0 => @head = min(@head + @width, carriage)
      0x08 => @head = max(@head - @width, 0)  // Backspace
      '\r' => @head = 0
      '\t' => @head = @next_tab_stop() else @head
      '\n' => @end_line(ends_page: false, on_line)
      0x0c => @end_line(ends_page: true, on_line)  // Form feed
      0x1b => @expecting = :command                // Escape
      else => if not idle.has(byte) { @line.note(:unknown_code) }
    }
  }
}

// Ends the stream, which ends its last line and page.
pub fn Printer.finish<E>(edit self, on_line: fn(Line) fails E) {
  if @expecting is not :text { @line.note(:cut_short) }
  @end_line(ends_page: true, on_line)
}

inline fn Printer.print(edit self, byte: u8) {
  // A character is struck cleanly where the head was, or else its line is marked as damaged.
  claim @line.damage is not none or Buffer.strike(_, byte, old @head, old @width) returned true

  if @head + @width > carriage {
    @line.note(:off_carriage)
    return
  }

  if not @struck.strike(byte, @head, @width) { @line.note(:overstruck) }
  @head += @width
}

fn Printer.end_line<E>(edit self, ends_page: Bool, on_line: fn(Line) fails E) {
  @line.read(@struck)
  @line.ends_page = ends_page
  on_line(@line)

  // A form feed on a blank page doesn't count, so that the first page with ink on it is page 1.
  if not @line.words.is_empty() { @is_page_blank = false }
  if ends_page {
    @line.place = Place { page: @line.place.page + Int(not @is_page_blank) }
    @is_page_blank = true
  } else {
    @line.place.line += 1
  }

  @line.damage = none
  @struck.clear()
  @head = 0
}

fn Printer.next_tab_stop(self) -> Dot? {
  stops = @tab_stops else return Dot.of((@head + 1).round_up(8 * Int(@width)))
  for column in @head / stops.width + 1..stops.is_stop.size {
    if stops.is_stop[column] { return Dot.of(column * stops.width) }
  }

  none
}

fn Printer.continue_code(edit self, byte: u8) {
  match replace(edit @expecting, :text) {
    :text => panic("no control code has begun")
    :command => @start_code(byte)
    :pitch => if width_at(byte) is some(width) { @width = width } else { @line.note(:unknown_code) }
    :move_low(move) => @expecting = :move_high(move, byte)
    :move_high(move, low) => @move_head(move, u16(byte) << 8 | low)
    :tab_stop(previous) => @add_tab_stop(byte, previous)
  }
}

fn Printer.start_code(edit self, command: u8) {
  match command {
    '@' => (@width, @tab_stops) = (pica, none)
    'P' => @expecting = :pitch
    '$' => @expecting = :move_low(:absolute)
    '\\' => @expecting = :move_low(:relative)
    'D' => (@tab_stops, @expecting) = (TabStops { width: @width }, :tab_stop(0))
    else => @line.note(:unknown_code)
  }
}

fn Printer.move_head(edit self, move: Move, dots: u16) {
  target = match move {
    :absolute => Int(dots)
    :relative => @head + i16.wrap(dots)  // It's in two's complement.
  }

  if Dot.of(target) is some(head) { @head = head } else { @line.note(:off_carriage) }
}

// The stops have to rise, so a list whose closing 0 was lost can't swallow the rest of the stream.
fn Printer.add_tab_stop(edit self, column: u8, previous: u8) {
  if column > previous {
    edit stops = @tab_stops else panic("a list of tab stops has begun")
    stops.is_stop[column] = true
    @expecting = :tab_stop(column)
  } else if column != 0 {
    @line.note(:unknown_code)
  }
}
