// The fixed buffer in which one line is rebuilt, from strikes that may come in any order.
//
// Positions are in dots of 1/120 inch, from the left margin. Characters are filed by position and
// not by column, because the pitch can change partway along a line.
must not panic

// The carriage is 13.2 inches wide.
pub const carriage = 1584

// Strikes this close together are in the same place, since bold type may be offset a little. It's
// under half of the narrowest character, so a neighbor is never taken for a second strike.
pub const reach = 3

// Stands for different characters that were struck in the same place.
pub const smudge: u8 = '?'

// Two marks are always more than `reach` apart, so a slot never has to hold more than one.
const slot_dots = reach + 1

// A spare slot at each end gives every slot that's used two neighbors.
const slot_count = carriage / slot_dots + 3

pub type Dot = Int where 0 <= it <= carriage
pub type Width = u8 where 7 <= it <= 12
type Slot = Int where 0 <= it < slot_count

// A slot is empty if its byte is 0.
pub data Mark { byte: u8 = 0, width: u8 = 0, left: u16 = 0, is_bold: Bool = false }

pub fn Mark.right(self) -> Int { Int(@left) + @width }

fn Mark.is_near(self, left: Dot) -> Bool { @byte != 0 and left - reach <= @left <= left + reach }

fn slot_of(left: Dot) -> Slot { left / slot_dots + 1 }

pub type Layer {
  slots: [Mark; slot_count] = [Mark {}; slot_count],
  used: Slot = 0,  // This slot and all that follow it are empty.
}
  claim every slot in 0..slot_count {
    if @slots[slot].byte != 0 { slot < @used and slot == @slots[slot].left / slot_dots + 1 }
  }

  // No place on the line ever holds two marks.
  claim every first in 0..slot_count {
    every second in first + 1..slot_count {
      if @slots[first].byte != 0 and @slots[second].byte != 0 {
        @slots[second].left - @slots[first].left > 3
      }
    }
  }

spec fn is_at(mark: Mark, left: Int) -> Bool { mark.byte != 0 and -3 <= mark.left - left <= 3 }

spec fn shows(layer: Layer, byte: u8, left: Int) -> Bool {
  any mark in layer.slots { mark.byte == byte and is_at(mark, left) }
}

// The same characters are in the same places, though some may have become bold.
spec fn reads_the_same(before: Layer, after: Layer) -> Bool {
  every slot in 0..slot_count { is_same_mark(before.slots[slot], after.slots[slot]) }
}

spec fn is_same_mark(before: Mark, after: Mark) -> Bool {
  after.byte == before.byte and after.left == before.left and after.width == before.width
}

// The layer's marks from left to right, with empty slots among them.
pub fn Layer.marks(self) -> [Mark] {
  claim result.is_prefix_of(@slots)
  claim every slot in result.size..slot_count { @slots[slot].byte == 0 }

  @slots[..@used]
}

// Finds a mark within reach of a position, and prefers one of the same character.
fn Layer.find_near(self, byte: u8, left: Dot) -> Slot? {
  home = slot_of(left)
  var found: Slot? = none
  for slot in home - 1..home + 2 {
    if @slots[slot].is_near(left) {
      if @slots[slot].byte == byte { return slot }
      found = slot
    }
  }

  found
}

// Returns false if a different character was there, which leaves a smudge.
inline fn Layer.strike(edit self, byte: u8, left: Dot, width: Width) -> Bool {
  require byte != 0

  home = slot_of(left)

  // Most strikes are to the right of all the others, and need no search.
  if home <= @used and @find_near(byte, left) is some(slot) {
    is_same = @slots[slot].byte == byte
    if is_same { @slots[slot].is_bold = true } else { @slots[slot].byte = smudge }
    return is_same
  }

  @slots[home] = Mark { byte, width, left: u16(left) }
  @used = max(@used, home + 1)
  true
}

fn Layer.clear(edit self) {
  @slots[..@used].fill(Mark {})
  @used = 0
}

// Underscores have a layer of their own, so they can't disturb the text whichever comes first.
pub type Buffer { pub readonly text: Layer = Layer {}, pub readonly underscores: Layer = Layer {} }

pub fn Buffer.new() -> Buffer { Buffer {} }

// Returns false if a different character was there, which leaves a smudge.
pub inline fn Buffer.strike(edit self, byte: u8, left: Dot, width: Width) -> Bool {
  require byte != 0
  claim never allocates

  // An underline changes nothing in the text.
  claim if byte == '_' { @text == old @text }

  // A character that's struck again appears once.
  claim if byte != '_' and shows(old @text, byte, left) {
    result and reads_the_same(old @text, @text)
  }

  // A character that's struck on blank paper appears.
  claim if byte != '_' and not any mark in (old @text).slots { is_at(mark, left) } {
    result and shows(@text, byte, left)
  }

  // Unless the caller is told, no character is lost or changed, and that includes the new one.
  claim if result {
    every slot in 0..slot_count {
      (old @text).slots[slot].byte == 0 or is_same_mark((old @text).slots[slot], @text.slots[slot])
    }
  }

  claim if result and byte != '_' { shows(@text, byte, left) }

  if byte == '_' { return @underscores.strike(byte, left, width) }
  @text.strike(byte, left, width)
}

pub fn Buffer.clear(edit self) {
  // Nothing is left to show through on the next line.
  claim every slot in 0..slot_count {
    @text.slots[slot].byte == 0 and @underscores.slots[slot].byte == 0
  }

  @text.clear()
  @underscores.clear()
}
