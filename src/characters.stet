// The kinds of character that several modules look for.
must not panic

const digits = ascii_set("0123456789")
pub const digits_and_commas = ascii_set("0123456789,")
pub const letters = ascii_set_where(c => c is 'A'..='Z' | 'a'..='z')
pub const not_letters = ascii_set_where(c => not (c is 'A'..='Z' | 'a'..='z'))
pub const punctuation = ascii_set_where(c => not (c is 'A'..='Z' | 'a'..='z' | '0'..='9'))

pub fn has_digit(text: [u8]) -> Bool { text.find_in(digits) is not none }

pub fn has_letters(text: [u8]) -> Bool { text.find_in(letters) is not none }
