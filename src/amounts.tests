test "each way of printing an amount" {
  expect cents(each("1234.50", "1,234.50", "$1,234.50", "$ 1,234.5", "1234.50 DR")) == 123450
  expect cents(each("-7.05", "7.05-", "(7.05)", "7.05CR", "7.05 CR", "-$7.05", "$-7.05")) == -705
  expect cents(".05") == 5 and cents("-.05") == -5 and cents("0412") == 41200
}

test "what can't be read for certain isn't read" {
  expect cents(each("", "-", ".", "$", "CR", "()", "1.", "1.234", "1.2.3", "1 2", "1O.00")) is none
  expect cents(each("12,50", ",123.00", "1234,567.00", "1,,234", "1?.00", "-1.00-")) is none
}

test "the largest amount is read exactly, and a larger one is refused" {
  expect cents("9,999,999,999,999,999.99-") == -999_999_999_999_999_999
  expect cents("10000000000000000.00") is none and is_amount("10000000000000000.00")
}

test "an amount has cents, or a smudge that may hide them" {
  expect is_amount(each("1.00", ".50", "1,200.00CR", "1?.00", "12?00", "12,50.00"))
  expect not is_amount(each("", "12", "7.5", "07.01.27", "03:12", "?", "A1.00", "1.00 EACH"))
}

test "cents show in an amount that can't be read, but not in a date or a rate" {
  expect has_cents(
    each("4.00", "+4.00", "1.234,50", "USD 1,234.50*", "Subtotal---4.00", "...10.01"),
    amid: :anything,
  )
  expect not has_cents(
    each("", "12", "7.5", "1,234", "07.01.27", "8.25%", "wait..."),
    amid: :anything,
  )
}

// The kinds of clutter that a text's cents can be found in.
fn clutters(text: Str) -> List<Clutter> { Clutter.all.filter(clutter => has_cents(text, clutter)) }

test "each kind of clutter allows all that the one before it does" {
  expect clutters(each("4.00", "£4.00", "4,00", "USD 4.00*")) == [:symbols, :words, :anything]
  expect clutters(each("US$4.00", "Subtotal---4.00")) == [:words, :anything]
  expect clutters(each("4.00x2", "7.1.27")) == [:anything]
}

test "an amount or a number needn't show its cents, even where odd ones are allowed" {
  clutter = each(Clutter.all)
  expect is_amount_amid("12?00", clutter) and not is_amount_amid("12", clutter)
  expect is_number_amid(each("12?00", "12", "12*"), clutter) and not is_number("12*")
}

type Amount = Int where -999_999_999_999_999_999 <= it <= 999_999_999_999_999_999

test "an amount reads back as it was written" (amount: Amount) {
  expect cents(plain(amount)) == amount

  printed = "{(amount.abs() / 100).with_commas()}.{(amount.abs() % 100).zero_pad(2)}"
  expect cents(if amount < 0 { "{printed}CR" } else { printed }) == amount
}

expect plain(-5) == "-0.05" and plain(123450) == "1234.50" and plain(0) == "0.00"
