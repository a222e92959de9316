// Reads the numbers in a report, as exact counts of cents, and tells what a word or a cell is.
//
// An amount has cents and is in a usual form, as $4.00 is. A number is an amount, or any other that
// can be read, such as 12. An odd amount, such as £4.00, is neither. It's known only by its cents,
// and each caller says how much clutter it allows around those.
must not panic

part proofs/amounts

import ./buffer { smudge }
import ./characters { has_digit }

const money_characters = ascii_set("0123456789,.?")
const unit_names: List<Text> = ["CR", "DR", "USD", "EUR", "GBP"]

// Sixteen digits before the point are the most that always fit in an Int.
const max_units = 9_999_999_999_999_999

// What a reader takes a figure to be worth, in cents. Only its digits and its point give its size,
// and a minus sign, a parenthesis or the C of CR makes it a credit.
pub spec fn face_value(text: [u8]) -> Int {
  magnitude = numeral_value(numeral(text))
  if is_credit(text) { -magnitude } else { magnitude }
}

spec fn is_credit(text: [u8]) -> Bool {
  any byte in text { byte is '-' | '(' | 'C' }
}

spec fn numeral(text: [u8]) -> [u8] { text.filter(byte => byte is '0'..='9' | '.') }

spec fn numeral_value(text: [u8]) -> Int {
  point = text.find('.') else return value_of_digits(text, 10) * 100
  places = text[point + 1..]
  hundredths = value_of_digits(places, 10)
  value_of_digits(text[..point], 10) * 100
    + if places.size == 1 { hundredths * 10 } else { hundredths }
}

// The usual ways to print an amount. Others are read too, such as $ 1.5 DR.
pub spec fn is_standard(text: [u8]) -> Bool {
  size = text.size
  is_unsigned(text)
    or (text is ['$' | '-', ..] and is_unsigned(text[1..]))
    or (text is [.., '-'] and is_unsigned(text[..size - 1]))
    or (text is [.., 'C', 'R'] and is_unsigned(text[..size - 2]))
    or (text is ['(', .., ')'] and is_unsigned(text[1..size - 1]))
}

spec fn is_unsigned(text: [u8]) -> Bool {
  text is [.., '.', '0'..='9', '0'..='9'] and is_whole(text[..text.size - 3])
}

spec fn is_whole(text: [u8]) -> Bool {
  is_ungrouped = every byte in text { byte is '0'..='9' }
  is_grouped = every index, byte in text {
    if (text.size - index) % 4 == 0 { byte == ',' } else { byte is '0'..='9' }
  }

  text is ['0'..='9', ..]
    and (is_ungrouped or is_grouped)
    and value_of_digits(numeral(text), 10) < 10_000_000_000_000_000
}

// Reads a number such as 3, 7.5, $1,234.50 or 12.00CR.
pub fn cents(text: [u8]) -> Int? {
  // No amount is read as anything but its face value.
  claim if result is some(value) { value == face_value(text) }
  claim if is_standard(text) { result is not none }

  if is_plainly_text(text) { return none }
  (is_negative, unsigned) = split_sign(text)
  (whole, fraction) = unsigned.cut('.')

  hundredths = if fraction is some(places) { try read_fraction(places) } else { 0 }
  units = if whole.is_empty() and fraction is not none { 0 } else { try read_units(whole) }
  magnitude = units * 100 + hundredths
  proof joins_at_point(whole, fraction else [])
  prove unsigned == if fraction is some(places) { whole + ['.'] + places } else { whole }
  prove if fraction is some(places) { numeral(places) == places }
  prove numeral_value(numeral(unsigned)) == magnitude
  if is_negative { -magnitude } else { magnitude }
}

// Whether the text has the shape of an amount with cents, even if it's too damaged to read.
pub fn is_amount(text: [u8]) -> Bool {
  claim if is_standard(text) { result }

  if is_plainly_text(text) { return false }
  (_, unsigned) = split_sign(text)
  if unsigned.skip(0, money_characters) < unsigned.size { return false }
  unsigned.find('.') == unsigned.size - 3 or (unsigned.has(smudge) and has_digit(unsigned))
}

// Most cells are words or are blank, and this turns them away at their first byte.
inline fn is_plainly_text(text: [u8]) -> Bool { text is [] | ['A'..='z', ..] }

pub fn is_number(text: [u8]) -> Bool { is_amount(text) or cents(text) is not none }

pub fn is_whole_number(text: [u8]) -> Bool { read_units(text) is not none }

// What may be around the cents of an odd amount. Each allows all that the one before it does.
pub type Clutter =
  | symbols   // Any sign or unit, as in £4.00, 4,00 or USD 4.00*.
  | words     // Any other letters too, as in US$4.00 or Subtotal---4.00.
  | anything  // More digits after the cents too, as in 4.00x2.

pub inline fn has_cents(text: [u8], amid: Clutter) -> Bool {
  match amid {
    :symbols => ends_in_cents(text) and is_wordless(text)
    :words => ends_in_cents(text)
    :anything => has_cents_once(text)
  }
}

// These two take an odd amount as well.
pub inline fn is_amount_amid(text: [u8], clutter: Clutter) -> Bool {
  is_amount(text) or has_cents(text, amid: clutter)
}

pub inline fn is_number_amid(text: [u8], clutter: Clutter) -> Bool {
  is_number(without_stars(text)) or has_cents(text, amid: clutter)
}

// A digit, a smudge, or the stars that are printed for a number that's too wide for its column.
pub fn has_trace_of_number(text: [u8]) -> Bool {
  has_digit(text) or text.has(smudge) or text.contains("****")
}

// A date such as 07.01.27 seems to have cents twice, so it doesn't count, and nor does 8.25%.
fn has_cents_once(text: [u8]) -> Bool {
  var is_found = false
  for at in 0..text.size {
    rest = text[at..]
    if rest is not ['.' | ',', '0'..='9', '0'..='9', ..] { continue }
    if rest is [_, _, _, '0'..='9' | '%', ..] or text[..at] is [.., '.'] { continue }
    if is_found { return false }
    is_found = true
  }

  is_found
}

// Whether the last digits are cents. A date such as 7.1.27 has a second point.
fn ends_in_cents(text: [u8]) -> Bool {
  last = text.find_last_where(byte => byte.is_digit()) else return false
  text[..last + 1] is [.., point, '0'..='9', '0'..='9']
    and point is '.' | ','
    and text.count(byte => byte == point) == 1
    and has_cents_once(text)
}

// A currency, a CR or a DR, in capitals.
pub fn is_unit(word: [u8]) -> Bool { unit_names.any(unit => word == unit.bytes) }

// Whether a word has no letters but a unit's, in capitals or not.
pub fn is_wordless(word: [u8]) -> Bool {
  name = stretch_of(word, byte => byte.is_letter())
  name.is_empty() or unit_names.any(unit => name.equals_no_case_ascii(unit))
}

// Stars before or after a total's figure are only a mark. Among its digits, they may hide one.
pub fn without_stars(text: [u8]) -> List<u8> {
  claim face_value(result) == face_value(text)
  claim if is_standard(text) { result == text }

  if not text.has('*') or stretch_of(text, byte => byte.is_digit()).has('*') { return text }
  rest = text.filter(byte => byte != '*')
  proof stars_have_no_value(text)
  proof trimming_keeps_value(rest)
  rest.trim()
}

// The text from its first byte of some kind through its last.
fn stretch_of(text: [u8], is_kind: fn(u8) -> Bool) -> [u8] {
  rest = text[(text.find_where(is_kind) else text.size)..]
  rest[..(rest.find_last_where(is_kind) else -1) + 1]
}

// Writes an amount as a spreadsheet reads one, as in -1234.50.
pub fn plain(amount: i128) -> Text {
  claim face_value(result) == amount

  proof decimals_have_face_value(amount)
  sign = if amount < 0 { "-" } else { "" }
  "{sign}{(amount / 100).abs()}.{Int((amount % 100).abs()).zero_pad(2)}"
}

// Rewrites a cell as a plain number if it's an amount with cents.
pub fn make_plain(edit cell: Text) {
  claim face_value(cell) == face_value(old cell)
  claim if not is_amount(old cell) { cell == old cell }

  if is_amount(cell) and cents(cell) is some(value) { cell = plain(value) }
}

// Takes off the dollar sign, and at most one of the ways to mark a credit or a debit.
fn split_sign(text: [u8]) -> (Bool, [u8]) {
  claim numeral(result.1) == numeral(text)
  claim is_credit(text) == (result.0 or is_credit(result.1))
  claim if is_standard(text) { is_unsigned(result.1) }

  signed = without_dollar(text)
  (is_negative, unsigned) = match signed {
    ['-', ..] => (true, signed[1..])
    [.., '-'] => (true, signed[..signed.size - 1])
    ['(', .., ')'] => (true, signed[1..signed.size - 1])
    [.., 'C', 'R'] => (true, signed[..signed.size - 2])
    [.., 'D', 'R'] => (false, signed[..signed.size - 2])
    else => return (false, signed)
  }

  prove numeral(unsigned) == numeral(signed)
  prove is_credit(signed) == (is_negative or is_credit(unsigned))
  proof trimming_keeps_value(unsigned)
  (is_negative, without_dollar(unsigned.trim()))
}

fn without_dollar(text: [u8]) -> [u8] {
  claim numeral(result) == numeral(text) and is_credit(result) == is_credit(text)

  if text is ['$', ..] { text[1..].trim_start() } else { text }
}

type Hundredths = Int where 0 <= it <= 99
type Units = Int where 0 <= it <= max_units

fn read_fraction(places: [u8]) -> Hundredths? {
  claim if places is ['0'..='9', '0'..='9'] { result is not none }
  claim if result is some(value) {
    1 <= places.size <= 2
      and (every byte in places { byte is '0'..='9' })
      and value == value_of_digits(places, 10) * if places.size == 1 { 10 } else { 1 }
  }

  match places {
    [tenths] => (try tenths.to_digit(10)) * 10
    [tenths, hundredths] => (try tenths.to_digit(10)) * 10 + try hundredths.to_digit(10)
    else => none
  }
}

// If there are commas, they have to mark off every three digits, so that 12,50 isn't read as 1250.
fn read_units(whole: [u8]) -> Units? {
  claim if is_whole(whole) { result is not none }
  claim if result is some(units) {
    units == value_of_digits(numeral(whole), 10) and every byte in whole { byte is '0'..='9' | ',' }
  }

  if whole is [] | [',', ..] { return none }
  is_grouped = whole.has(',')
  var units: Units = 0
  for index, byte in whole {
    invariant units == value_of_digits(numeral(whole[..index]), 10)

    proof digits_only_add(whole, index + 1)
    if is_grouped and (whole.size - index) % 4 == 0 {
      if byte != ',' { return none }
    } else {
      units = try Units.of(units * 10 + try byte.to_digit(10))
    }
  }

  units
}
