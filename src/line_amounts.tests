import ./printing { print_line }

fn answers(text: Str) -> (Bool, Bool, Bool) {
  line = print_line(text)
  (is_just_amounts(line), has_amount(line), has_amount_or_cents(line))
}

test "each question about a line's amounts takes in the one before it" {
  expect answers(each("4.00", "3   4.00 CR", "4.00*", "EUR 4,00")) == (true, true, true)
  expect answers(each("Room  4.00", "Room..4.00")) == (false, true, true)
  expect answers(each("Room  4.00*", "Room  4,00")) == (false, false, true)
  expect answers(each("", "12", "Room  12", "US$4.00", "07.01.27")) == (false, false, false)
}
