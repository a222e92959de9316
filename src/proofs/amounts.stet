part of amounts

proof fn joins_at_point(whole: [u8], places: [u8]) {
  require not whole.has('.')
  claim numeral(whole + ['.'] + places) == numeral(whole) + ['.'] + numeral(places)
  claim numeral(whole).find('.') is none
  claim (numeral(whole) + ['.'] + numeral(places)).find('.') == numeral(whole).size
}

proof fn trimming_keeps_value(text: [u8]) {
  claim numeral(text.trim()) == numeral(text) and is_credit(text.trim()) == is_credit(text)
}

proof fn stars_have_no_value(text: [u8]) {
  spec rest = text.filter(byte => byte != '*')
  claim numeral(rest) == numeral(text) and is_credit(rest) == is_credit(text)
}

proof fn digits_only_add(text: [u8], end: Int) {
  require 0 <= end <= text.size
  claim value_of_digits(numeral(text[..end]), 10) <= value_of_digits(numeral(text), 10)

  valued_on(numeral(text), 10, numeral(text[..end]).size)
}

proof fn digits_have_face_value(whole: [u8], places: [u8]) {
  require every byte in whole { byte is '0'..='9' }
  require places is ['0'..='9', '0'..='9']

  spec value = value_of_digits(whole, 10) * 100 + value_of_digits(places, 10)
  claim face_value(whole + ['.'] + places) == value
  claim face_value(['-'] + whole + ['.'] + places) == -value

  joins_at_point(whole, places)
  prove numeral(whole) == whole and numeral(places) == places
  prove numeral(['-'] + whole + ['.'] + places) == numeral(whole + ['.'] + places)
}

proof fn decimals_have_face_value(amount: Int) {
  spec units = signed_decimal((amount / 100).abs())
  spec places = zero_padded((amount % 100).abs(), 2)
  claim face_value(units + ['.'] + places) == amount.abs()
  claim face_value(['-'] + units + ['.'] + places) == -amount.abs()

  number_reads_back((amount % 100).abs(), 2)
  digits_have_face_value(units, places)
}
