// Reads the numbers in a report, as exact counts of cents.
must not panic

import ./buffer { smudge }

const digits = ascii_set("0123456789")
const money_characters = ascii_set("0123456789,.?")

// Sixteen digits before the point are the most that always fit in an Int.
const max_units = 9_999_999_999_999_999

pub fn has_digit(text: [u8]) -> Bool { text.find_in(digits) is not none }

// Reads a number such as 3, 7.5, $1,234.50 or 12.00CR.
pub fn cents(text: [u8]) -> Int? {
  if is_plainly_text(text) { return none }
  (is_negative, unsigned) = split_sign(text)
  (whole, fraction) = unsigned.cut('.')
  hundredths = if fraction is some(places) { try read_fraction(places) } else { 0 }
  units = if whole.is_empty() and fraction is not none { 0 } else { try read_units(whole) }
  magnitude = units * 100 + hundredths
  if is_negative { -magnitude } else { magnitude }
}

// Whether the text has the shape of an amount with cents, even if it's too damaged to read.
pub fn is_money(text: [u8]) -> Bool {
  if is_plainly_text(text) { return false }
  (_, unsigned) = split_sign(text)
  if unsigned.skip(0, money_characters) < unsigned.size { return false }
  unsigned.find('.') == unsigned.size - 3 or (unsigned.has(smudge) and has_digit(unsigned))
}

// Most cells are words or are blank, and this turns them away at their first byte.
inline fn is_plainly_text(text: [u8]) -> Bool { text is [] | ['A'..='z', ..] }

pub fn is_figure(text: [u8]) -> Bool { is_money(text) or cents(text) is not none }

// A figure that's too wide for its column is often printed as stars.
pub fn may_be_figure(text: [u8]) -> Bool {
  has_digit(text) or text.has(smudge) or text.contains("****")
}

// Writes an amount as a spreadsheet reads one, as in -1234.50.
pub fn plain(amount: i128) -> Text {
  sign = if amount < 0 { "-" } else { "" }
  "{sign}{(amount / 100).abs()}.{Int((amount % 100).abs()).zero_pad(2)}"
}

// Takes off the dollar sign, and at most one of the ways to mark a credit or a debit.
fn split_sign(text: [u8]) -> (Bool, [u8]) {
  signed = without_dollar(text)
  (is_negative, unsigned) = match signed {
    ['-', ..] => (true, signed[1..])
    [.., '-'] => (true, signed[..signed.size - 1])
    ['(', .., ')'] => (true, signed[1..signed.size - 1])
    [.., 'C', 'R'] => (true, signed[..signed.size - 2])
    [.., 'D', 'R'] => (false, signed[..signed.size - 2])
    else => return (false, signed)
  }

  (is_negative, without_dollar(unsigned.trim()))
}

fn without_dollar(text: [u8]) -> [u8] {
  if text is ['$', ..] { text[1..].trim_start() } else { text }
}

type Hundredths = Int where 0 <= it <= 99
type Units = Int where 0 <= it <= max_units

fn read_fraction(places: [u8]) -> Hundredths? {
  match places {
    [tenths] => (try tenths.to_digit(10)) * 10
    [tenths, hundredths] => (try tenths.to_digit(10)) * 10 + try hundredths.to_digit(10)
    else => none
  }
}

// If there are commas, they have to mark off every three digits, so that 12,50 isn't read as 1250.
fn read_units(whole: [u8]) -> Units? {
  if whole is [] | [',', ..] { return none }
  is_grouped = whole.has(',')
  var units: Units = 0
  for index, byte in whole {
    if is_grouped and (whole.size - index) % 4 == 0 {
      if byte != ',' { return none }
    } else {
      units = try Units.of(units * 10 + try byte.to_digit(10))
    }
  }

  units
}
