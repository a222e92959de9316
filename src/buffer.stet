// The fixed buffer in which one line is rebuilt, from strikes that may come in any order.
//
// Positions are in dots of 1/120 inch, from the left margin. Characters are filed by position and
// not by column, because the pitch can change partway along a line.
must not panic

// The carriage is 13.2 inches wide.
pub const carriage = 1584

// Strikes this close together are in the same place, since bold type may be offset a little. It's
// under half of the narrowest character, so a neighbor is never taken for a second strike.
pub const reach = 3

// Stands for different characters that were struck in the same place.
pub const smudge: u8 = '?'

// Two marks are always more than `reach` apart, so a slot never has to hold more than one.
const slot_dots = reach + 1

// A spare slot at each end gives every slot that's used two neighbors.
const slot_count = carriage / slot_dots + 3

pub type Dot = Int where 0 <= it <= carriage
pub type Width = u8 where 7 <= it <= 12
type Slot = Int where 0 <= it < slot_count

// A slot is empty if its byte is 0.
pub data Mark { byte: u8 = 0, width: u8 = 0, left: u16 = 0, is_bold: Bool = false }

pub fn Mark.right(self) -> Int { Int(@left) + @width }

fn Mark.is_near(self, left: Dot) -> Bool { @byte != 0 and left - reach <= @left <= left + reach }

fn slot_of(left: Dot) -> Slot { left / slot_dots + 1 }

pub type Layer {
  slots: [Mark; slot_count] = [Mark {}; slot_count],
  used: Slot = 0,  // This slot and all that follow it are empty.
}

// The layer's marks from left to right, with empty slots among them.
pub fn Layer.marks(self) -> [Mark] { @slots[..@used] }

// Finds a mark within reach of a position, and prefers one of the same character.
fn Layer.find_near(self, byte: u8, left: Dot) -> Slot? {
  home = slot_of(left)
  var found: Slot? = none
  for slot in home - 1..home + 2 {
    if @slots[slot].is_near(left) {
      if @slots[slot].byte == byte { return slot }
      found = slot
    }
  }

  found
}

// Returns false if a different character was there, which leaves a smudge.
inline fn Layer.strike(edit self, byte: u8, left: Dot, width: Width) -> Bool {
  home = slot_of(left)

  // Most strikes are to the right of all the others, and need no search.
  if home <= @used and @find_near(byte, left) is some(slot) {
    is_same = @slots[slot].byte == byte
    if is_same { @slots[slot].is_bold = true } else { @slots[slot].byte = smudge }
    return is_same
  }

  @slots[home] = Mark { byte, width, left: u16(left) }
  @used = max(@used, home + 1)
  true
}

fn Layer.clear(edit self) {
  @slots[..@used].fill(Mark {})
  @used = 0
}

// Underscores have a layer of their own, so they can't disturb the text whichever comes first.
pub type Buffer { pub readonly text: Layer = Layer {}, pub readonly underscores: Layer = Layer {} }

pub fn Buffer.new() -> Buffer { Buffer {} }

// Returns false if a different character was there, which leaves a smudge.
pub inline fn Buffer.strike(edit self, byte: u8, left: Dot, width: Width) -> Bool {
  if byte == '_' { return @underscores.strike(byte, left, width) }
  @text.strike(byte, left, width)
}

pub fn Buffer.clear(edit self) {
  @text.clear()
  @underscores.clear()
}
