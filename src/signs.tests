// Prints amounts whose signs stand apart from their digits, under every kind of titles.
import ./printing { catch_all, rows_of }

const titles = "ROOM  ITEM                           DEBIT          CREDIT"
const wide_runs = "----  --------------------  --------------  --------------"
const narrow_runs = "----  ----                           -----          ------"

table Titles   | text: Text {
  dashes       | "{titles}\n{wide_runs}\n"
  short_dashes | "{titles}\n{narrow_runs}\n"
  unbroken     | "{titles}\n{"=".repeat(titles.size)}\n"
  underlined   | "{titles}\r{narrow_runs.replace("-", "_")}\n"
  by_column    | "{titles}\r{wide_runs.replace("-", "_")}\n"
  wholly       | "{titles}\r{"_".repeat(titles.size)}\n"
}

table Sign       | before: Str | after: Str | factor: Int {
  dollar         | "$"         | ""         | 1
  minus          | "-"         | ""         | -1
  minus_dollar   | "-$"        | ""         | -1
  dollar_minus   | "$-"        | ""         | -1
  spaced         | "- $"       | ""         | -1
  far_apart      | "$  -"      | ""         | -1
  bracket        | "("         | ")"        | -1
  bracket_dollar | "($"        | ")"        | -1
  dollar_bracket | "$ ("       | " )"       | -1
  credit         | "$"         | "CR"       | -1
}

type Cents = Int where 1 <= it <= 99_999
data Amount { sign: Sign, cents: Cents, gap: u8 }

fn decimal(cents: Int) -> Text {
  "{if cents < 0 { "-" } else { "" }}{cents.abs() / 100}.{(cents.abs() % 100).zero_pad(2)}"
}

fn Amount.value(self) -> Int { @sign.factor * @cents }

// It fills a column, and the gap before it.
fn Amount.field(self) -> Text {
  digits = "{decimal(@cents)}{@sign.after}"
  gap = " ".repeat(Int(@gap) % (15 - @sign.before.size - digits.size))
  "{@sign.before}{gap}{digits}".pad_start(16)
}

fn line_of(text: Str, debit: Amount, credit: Amount) -> Text {
  "{text.pad_end(26)}{debit.field()}{credit.field()}\n"
}

table TotalLine | label: Str {
  subtotal      | "      Subtotal"
  grand_total   | "GRAND TOTAL"
  page_total    | "Page total"
  unlabeled     | "{" ".repeat(26)}\n{" ".repeat(26)}"
}

test "an amount keeps its sign in a row and in a total, however the titles are marked" (
  style: Titles,
  debit: Amount,
  credit: Amount,
  total: TotalLine,
  signs: (Sign, Sign),
  gap: u8,
) {
  printed =
    (Amount { ..debit, sign: signs.0, gap }, Amount { ..credit, sign: signs.1, gap: gap / 8 })
  row = line_of("0412  Refund -", debit, credit)
  report = "{style.text}{row}{line_of(total.label, printed.0, printed.1)}"
  expect rows_of(report) == ["|0412|Refund -|{decimal(debit.value())}|{decimal(credit.value())}"]

  tags = catch_all(report).messages
    .lines()
    .filter(text => text.contains(": "))
    .map(text => text.cut(' ').0)
  expect tags == [
    if printed.0.value() == debit.value() { "OK" } else { "DIFFERS" },
    if printed.1.value() == credit.value() { "OK" } else { "DIFFERS" },
  ]
}

test "an amount keeps its sign after dots, or beside a label in its own column" {
  sign = each(Sign.minus_dollar, :dollar_minus, :bracket, :bracket_dollar)
  figure = "{sign.before}   2.00{sign.after}"
  row = "{"0412  Refund".pad_end(42 - figure.size, '.')}{figure}\n"
  report = "{each(Titles.all).text}{row}{"Total  {figure}".pad_start(44)}\n"
  expect rows_of(report) == ["|0412|Refund|-2.00|"] and catch_all(report).messages.starts_with("OK")
}

test "stars beside a total's figure don't part it from its sign" {
  figure = each("-$  **2.00", "-$ ** 2.00", "-$**  2.00", "* -$  2.00", "(   2.00)*")
  above = "{each(Titles.all).text}{"0412  Refund".pad_end(37)}-2.00\n"
  expect catch_all("{above}{"Subtotal".pad_end(32)}{figure}\n").messages.starts_with("OK")
}

test "a sign isn't lost behind a currency, though the figure can't be read" {
  above = "{each(Titles.all).text}{"0412  Room".pad_end(38)}2.00\n"
  expect catch_all("{above}{"Subtotal".pad_end(30)}-   USD 2.00\n").messages
    .contains("- USD 2.00 can't be read")
}

test "a mark stays put if it's under a title, follows text closely or is no sign" {
  (line, row) = each(
    ("0412  -                               2.00", "|0412|'-|2.00|"),
    ("0412  Refund -                        2.00", "|0412|Refund -|2.00|"),
    ("0412  Refund  --                      2.00", "|0412|Refund --|2.00|"),
    ("0412  Refund  -  crew                 2.00", "|0412|Refund - crew|2.00|"),
    ("0412  Refund  -                          2", "|0412|Refund -|2|"),
    ("0412  Refund                             -            2.00", "|0412|Refund|'-|2.00"),
    ("0412  Refund                             -     $      2.00", "|0412|Refund|'-|2.00"),
    ("0412  Refund                          2.00 -          2.00", "|0412|Refund|-2.00|2.00"),
  )
  expect rows_of("{each(Titles.all).text}{line}\n") == [row]
}

test "a dash under its own column's run of dashes is text" {
  expect rows_of("{Titles.dashes.text}0412  Refund  -{"2.00".pad_start(27)}\n")
    == ["|0412|Refund -|2.00|"]
}
