import csv
import ./printing {
  Lettering, Typeface, catch_all, checks_of, latin_1, outcome, tags_of, wide_line,
}

const heading = """
  ROOM  ITEM            NTS    DEBIT    CREDIT
  ----  --------------  ---  -------  --------

  """

const room = "0412  Room              2   200.10"
const cash = "0412  Cash                            50.00CR"

fn report(body: [Str]) -> Text { heading + body.map(line => "{line}\n").join("") }

test "each figure of a subtotal is checked" {
  expect checks_of(report([room, room, cash, "      Subtotal          4   400.19    (49.99)"])) == [
    "OK Subtotal, NTS: 4 is the sum of 3 rows",
    "DIFFERS Subtotal, DEBIT: 400.19 is 0.01 too low, as the sum of 3 rows is 400.20",
    "DIFFERS Subtotal, CREDIT: (49.99) is 0.01 too high, as the sum of 3 rows is -50.00",
  ]
}

test "each level of total covers its own rows" {
  expect checks_of(report([
    room,
    "SUBTOTAL                    200.10",
    room,
    "SUBTOTAL                    200.10",
    "TOTAL EAST WING             400.20",
    room,
    "TOTAL WEST WING             200.10",
    "SPA",
    "TOTAL SPA                     0.00",
    "TOTAL                       600.30",
    room,
    "GRAND TOTAL                 800.40",
    room,
    "GRAND TOTAL                 200.10",
  ])).map(check => check.cut(' ').0) == List.filled(8, "OK")
}

test "a subtotal covers only its own section, and other rows are pointed out" {
  expect checks_of(report([room, "BAR", room, "SUBTOTAL                    200.10"])) == [
    "OK SUBTOTAL, DEBIT: 200.10 is the sum of 1 row",
    "NOTE    no total covers 1 row under ROOM, ITEM, NTS, DEBIT, CREDIT",
  ]
}

test "a wrong subtotal doesn't spoil the total after it" {
  expect tags_of(report([
    room,
    "SUBTOTAL                    200.11",
    "TOTAL                       200.10",
  ])) == "DIFFERS OK"
}

test "a subtotal is checked wherever the page breaks" {
  top = each("\x0c", "\x0c{heading}", heading)
  expect tags_of(report([room, "{top}{room}", "{top}SUBTOTAL                    400.21"]))
    == "DIFFERS"
}

test "a subtotal after an entry without an amount isn't taken for that entry's" {
  expect tags_of(report([room, "0413  Upgrade", "      Total rooms           200.11"])) == "DIFFERS"
}

test "an amount by itself is a subtotal, if it's set apart" {
  amount = "                            200.11"
  subtotal = each("                           -------\n{amount}", "{amount}\r{amount}")
  expect checks_of(report([room, subtotal]))
    == ["DIFFERS (no label), DEBIT: 200.11 is 0.01 too high, as the sum of 1 row is 200.10"]
  expect tags_of(report([room, amount, "SUBTOTAL                    400.21"])) == "OK"
}

test "a label may come close to its figure" {
  label = each("SUBTOTAL OF EVERYTHING HERE 200.11", "                      TOTAL 200.11")
  expect tags_of(report([room, label])) == "DIFFERS"
}

test "a figure is checked under a column that every row left blank" {
  expect checks_of(report([cash, "                      TOTAL 200.10    50.00CR"]))[0]
    == "DIFFERS TOTAL, DEBIT: 200.10 is 200.10 too high, as the sum of 1 row is 0.00"
  expect checks_of(report([cash, "      Subtotal          1             50.00CR"]))[0]
    == "DIFFERS Subtotal, NTS: 1 is 1.00 too high, as the sum of 1 row is 0.00"
}

test "an amount that's part of a label is pointed out" {
  expect checks_of(report([room, "      Subtotal 9.00         200.10"])) == [
    "OK Subtotal 9.00, DEBIT: 200.10 is the sum of 1 row",
    "NOTE an amount in a total's label isn't checked: Subtotal 9.00",
  ]
}

test "a total that can't be checked is a problem" {
  expect checks_of(report([
    room,
    "SUBTOTAL                   {each("*******", " 2O0.10", " 200,10")}",
  ]))[0].ends_with("can't be read")
  expect checks_of(report([
    "0412  Room                   N/C",
    "SUBTOTAL                      0.00",
  ])) == ["PROBLEM SUBTOTAL, DEBIT: 0.00 can't be checked, as a row can't be read"]
  expect checks_of(report([room, each("SUBTOTAL", "      Total 200.10", "TOTAL ROOMS")]))[0]
    .starts_with("PROBLEM a total has no figure")
}

test "a figure that's left out is pointed out" {
  expect checks_of(report([room, cash, "SUBTOTAL                    200.10"]))[1]
    == "NOTE SUBTOTAL, CREDIT: nothing is printed, and the sum of 2 rows is -50.00"
}

test "a description or a caption that says total isn't one" {
  wrap = each("total", "total due 9.00", "subtotal wrong", "subtotal 6JAN", "total 3 days")
  caught = catch_all("{heading}ROOM TOTALS\n{room}\n      {wrap}\n")
  expect caught.rows.lines()[1] == "ROOM TOTALS,0412,Room {wrap},2,200.10,"
  expect not caught.needs_a_look
}

const wide_heading = """
  ROOM  GUEST       DESCRIPTION                     AMOUNT
  ----  ----------  --------------------------  ----------

  """

// Above the total, the rows come to 1.00 for a subtotal, 3.00 for a total and 7.00 in all.
fn report_with(total: Str, page_break: Str = "") -> Text {
  above = [
    wide_line("0411  NG", "4.00"),
    wide_line("TOTAL", "4.00"),
    wide_line("0412  LI", "2.00"),
    wide_line("SUBTOTAL", "2.00"),
    wide_line("0413  WU", "1.00"),
  ]
  "{wide_heading}{above.join("")}{page_break}{total}{wide_heading}"
}

table KnownLabel | text: Str      | sum: Str {
  subtotal       | "SUBTOTAL"     | "1.00"
  subtotals      | "Subtotals"    | "1.00"
  sub_total      | "Sub total"    | "1.00"
  hyphenated     | "SUB-TOTAL"    | "1.00"
  total          | "TOTAL"        | "3.00"
  totals         | "totals"       | "3.00"
  grand_total    | "GRAND TOTAL"  | "7.00"
  report_total   | "Report Total" | "7.00"
}

test "every label covers the same rows and is in none of them, however it's spaced" {
  label = each(KnownLabel.all)
  (before, after) = each(("", ""), ("      ", ":"), ("                  ** ", " **"))
  text = "{before}{each(Lettering.all).spell(label.text)}{after}"
  (rows, verdicts) = outcome(report_with(wide_line(text, "9.99"), page_break: each("", "\x0c")))
  expect rows.lines()[1..] == [",0411,NG,,4.00", ",0412,LI,,2.00", ",0413,WU,,1.00"]
  expect verdicts[2].starts_with("DIFFERS") and verdicts[2].ends_with("is {label.sum}")
}

test "a label among other words is read the same way when they're spaced out" {
  words = each("TOTAL FOR BAR", "BAR TOTALS", "Bar subtotal", "** TOTAL BAR **", "A TOTAL MESS")
  indent = each("", "      ", "0414  LI          ")
  spaced = each(Lettering.spaced, :narrow_gaps).spell(words)
  expect outcome(report_with(wide_line("{indent}{spaced}", "9.99"))).1
    == outcome(report_with(wide_line("{indent}{words}", "9.99"))).1
}

test "spaced letters that aren't a label stay as printed" {
  text = each("T O T A L L Y", "T E E T O T A L", "S U B", "a t o t a l", "in t o t a l due")
  entry = wide_line("0412  LI          {text}", "1.00")
  caught = catch_all("{wide_heading}{entry}                  {text}\n")
  expect caught.rows.lines()[1] == ",0412,LI,{text} {text},1.00"
  expect not caught.needs_a_look
}

table AmountForm | text: Str {
  plain          | "1.01"
  dollars        | "$1,234.50"
  spaced_dollars | "$ 1.01"
  far_dollars    | "$    1.01"
  minus          | "-1.01"
  minus_dollars  | "-$1.01"
  minus_after    | "1.01-"
  parentheses    | "(1.01)"
  credit         | "1.01CR"
  spaced_credit  | "1.01 CR"
  debit          | "1.01 DR"
  only_cents     | "$.50"
  smudged        | "1?.01"
  tenths         | "7.5"
  whole          | "50"
}

test "dots that lead up to any amount read as blanks do, on any line" {
  text = each(
    "Subtotal",
    "      Subtotal",
    "                  T O T A L",
    "0414  LI          Day room",
    "0414  LI          Day room ",
    "",
  )
  amount = each(AmountForm.all).text
  dots = ".".repeat(56 - text.size - amount.size)
  page_break = each("", "\x0c")
  expect outcome(report_with("{text}{dots}{amount}\n", page_break))
    == outcome(report_with(wide_line(text, amount), page_break))
}

test "dots may lead from one figure to the next, and through a change of pitch" {
  expect checks_of(report([
    "0412  Room..............2...200.10",
    "0412  \x1bP\x0fCash..............\x1bP\x0a....................50.00CR",
    "      Subtotal..........3...200.10....50.00CR",
  ]))
    == [
      "DIFFERS Subtotal, NTS: 3 is 1.00 too high, as the sum of 2 rows is 2.00",
      "OK Subtotal, DEBIT: 200.10 is the sum of 2 rows",
      "OK Subtotal, CREDIT: 50.00CR is the sum of 2 rows",
    ]
}

test "a bold amount after plain dots is still a subtotal" {
  expect tags_of(report([
    room,
    "      ......................200.11\r                            200.11",
  ])) == "DIFFERS"
}

test "a subtotal never joins a row, even if what follows its dots can't be read" {
  figure = each("..1.01", "..1.01CR", "....1O.01", "....1.01#", "....1.01...", "....*******")
  line = "{each("", "      ", "                  ")}{each(Lettering.all).spell("Subtotal")}{figure}"
  (rows, verdicts) = outcome(report_with("{line}\n"))
  expect rows.lines()[3..] == [",0413,WU,,1.00"]
  expect verdicts[2].starts_with("PROBLEM")
}

test "stars change no verdict, after dots, close to a label, on a count or on a page line" {
  line = each(
    "      Subtotal..............200.1#",
    "SUBTOTAL OF EVERYTHING HERE 200.1#",
    "                      TOTAL 200.1#",
    "      Subtotal          #",
    "      Subtotal              200.10    50.0#CR",
    "Page total                  200.1#",
    "Carried forward.............200.1#",
  ).replace("#", each("0", "1", "2"))
  expect tags_of(report([room, cash, "{line}{each("*", " *", " **")}"]))
    == tags_of(report([room, cash, line]))
}

test "stars among a figure's digits, or in the next one's place, are no mark" {
  expect tags_of(report([room, "      Subtotal              2*0.10"])) == "PROBLEM"
  expect tags_of(report([room, cash, "      Subtotal                200.10 ********"]))
    == "OK PROBLEM"
}

test "dots that lead up to no amount stay as printed" {
  text = each("wait...", "a...b", "was..9.00", "was... 9.00", "gate...12", "...5 min", "so...-")
  caught = catch_all("{wide_heading}{wide_line("0412  LI          {text}", "1.00")}")
  expect csv.rows(caught.rows, ',')[1] == ["", "0412", "LI", text, "1.00"]
}

test "dots that are part of the text stay, to the right of dots that don't" {
  entry = "0412  LI....9.00  gate...12 so...far................1.00"
  expect catch_all("{wide_heading}{entry}").rows.lines()[1]
    == ",0412,LI 9.00,gate...12 so...far,1.00"
}

test "dots stay in a caption or a name that only spills into the next column" {
  entry = wide_line("0412  LI..........2 nights", "1.00")
  expect catch_all("{wide_heading}FLOOR...2\n{entry}").rows.lines()[1]
    == "FLOOR...2,0412,LI..........2 nights,,1.00"
}

test "a subtotal whose label is joined to a name is checked" {
  expect tags_of(report([room, "      Subtotal-Rooms        200.11"])) == "DIFFERS"
}

test "a label is read the same way when punctuation joins its words" {
  label = each(KnownLabel.all).text.replace("-", " ")
  words = each("{label}", "{label} Bar", "Bar {label}", "Bar {label} due")
  mark = each("-", "/", ":", "_", ".")
  start = each("", "      ", "0414  LI          ")
  verdicts = outcome(report_with(wide_line("{start}{words.replace(" ", mark)}", "9.99"))).1
  expect verdicts == outcome(report_with(wide_line("{start}{words}", "9.99"))).1
}

test "a subtotal that's joined to its figure by dashes isn't wrapped text" {
  caught = catch_all("{heading}{room}\n      Subtotal--------------200.11\n")
  expect caught.rows.lines()[1..] == [",0412,Room,2,200.10,"]
  expect caught.needs_a_look
}

test "a figure that can't be read is a problem, though the one beside it agrees" {
  expect tags_of(report([room, cash, "                  Subtotal..200.11    50.00CR"]))
    == "NOTE OK PROBLEM"
  expect tags_of(report([
    "0412  Room              2  +200.10",
    "      Subtotal          2  +200.11",
  ])) == "OK PROBLEM"
}

// Each # is the whole part of an amount, and each @ is its cents.
table Notation | text: Str {
  plain        | "#.@"
  starred      | "#.@*"
  protected    | "$**#.@"
  plus         | "+#.@"
  pounds       | "\u{a3}#.@"
  code         | "USD#.@"
  spaced_code  | "USD #.@"
  comma        | "#,@"
}

fn Notation.spell(self, cents: Int) -> Text {
  @text.replace("#", "{cents / 100}").replace("@", (cents % 100).zero_pad(2))
}

data WrongTotal {
  label: KnownLabel,
  indent: u8,
  filler: Filler,
  notation: Notation,
  rows_match: Bool,    // The rows have the total's notation too.
  has_neighbor: Bool,  // A second figure is right.
  starts_page: Bool,
}

table Filler | text: Str {
  spaces     | " "
  dots       | "."
  dashes     | "-"
  equals     | "="
  stars      | "*"
  low_lines  | "_"
}

test "a wrong total fails and joins no row, however its figure is written" (total: WrongTotal) {
  titles = "ROOM  {"ITEM".pad_end(30)}       DEBIT  NTS\n----  {"-".repeat(30)}  ----------  ---\n"
  debit = (if total.rows_match { total.notation } else { :plain }).spell(1000)
  above = "{titles}0412  {"Room".pad_end(30)}  {debit.pad_start(10)}    2\n"
  figure = total.notation.spell(1001)
  label = "{" ".repeat(total.indent % 20)}{total.label.text}"
  gap = total.filler.text.repeat(48 - label.size - figure.char_count())
  line = "{label}{gap}{figure}{if total.has_neighbor { "    2" } else { "" }}\n"
  page_break = if total.starts_page { "\x0c{titles}" } else { "" }

  caught = catch_all(latin_1("{above}{page_break}{line}"))
  expect caught.rows == catch_all(latin_1(above)).rows
  expect caught.needs_a_look
  expect catch_all(latin_1("{above}{page_break}{line}"), skipped: ["total"]) == caught
}

test "a subtotal whose figure is on the next line is a problem" {
  expect checks_of(report([room, "      Subtotal", "                            200.11"]))[0]
    == "PROBLEM this may be the figure of a total that's named above it: 200.11"
}

test "a description may wrap at the word subtotal, above an entry or a subtotal" {
  expect tags_of(report([
    room,
    "      subtotal",
    room,
    "      subtotal",
    "      Subtotal              400.20",
  ])) == "OK"
}

test "a wrong total fails, however its label wraps" {
  label = each(KnownLabel.all).text
  wrapped = each("{label}|", "{label}|for the bar", "{label} for the|bar", "{label} for|the|")
  lines = wrapped.split('|').map(text => "                  {text}")
  above = lines[..lines.size - 1].map(text => "{text}\n").join("")
  page_break = each("", "\x0c{wide_heading}")
  figure = wide_line(lines[lines.size - 1], "9.99")
  expect catch_all(report_with("{above}{page_break}{figure}")).needs_a_look
}

test "a bold amount by itself is a subtotal, even under an entry that has no amount" {
  amount = "                            200.11"
  expect tags_of(report([room, "0413  Upgrade", "{amount}\r{amount}"])) == "DIFFERS"
}

test "a bold amount by itself is its entry's, if the amount before it was bold too" {
  amount = "                            200.10\r                            200.10"
  expect tags_of(report([
    "0412  Room",
    amount,
    "0413  Room",
    amount,
    "SUBTOTAL                    400.20",
  ])) == "OK"
}

test "every kind of subtotal is checked under an entry that has no amount" {
  amount = wide_line("", "9.99")
  page_break = each("", "\x0c{wide_heading}")
  total = each(
    "{page_break}{wide_line("                  Subtotal", "9.99")}",
    "{page_break}{wide_line("                  Subtotal for bar", "9.99")}",
    "{page_break}{amount.trim_end()}\r{amount}",
    "{page_break}{amount.trim_end()}\r{wide_line("", "____")}",
    "{wide_line("", "----")}{amount}",  // At a page break, a rule doesn't end an entry.
  )
  entry = each("0414  NG          Upgrade\n", "0414  NG\n                  Upgrade\n")
  (rows, verdicts) = outcome(report_with("{entry}{total}"))
  expect rows.lines()[4..] == [",0414,NG,Upgrade,"]
  expect verdicts[2] == "DIFFERS 9.99 is 8.99 too high, as the sum of 2 rows is 1.00"
}

test "a subtotal of whole numbers isn't taken for the next table's banner" {
  nights = "0413  Upgrade           3\n      Subtotal          6"
  expect tags_of(report([room, "\x0c{nights}", "\nCARD    PAID\n------  ----"]))
    .starts_with("DIFFERS")
}

test "a wrong total without cents is checked, whatever makes it look like a heading" {
  label = each(Lettering.closed, :spaced).spell(each(KnownLabel.all).text)
  text = each(
    "{label.pad_end(55)}9",
    "{label.pad_end(55, '.')}9",
    "{label.pad_end(30)}Page 1{" ".repeat(19)}9",
  )
  below = each("\n", "\n{wide_heading.lines()[1]}\n", "\r{"____  ____".pad_end(55)}_\n")
  above = each("", "\n", "\x0c", "\x0cNIGHT AUDIT   PAGE 2\n")
  checks = outcome(report_with("{above}{text}{below}")).1
  expect checks[2].starts_with("DIFFERS 9 is")
}

// Each # is the word TOTAL.
table Wording   | text: Str {
  after_a_name  | "      OKAFOR      # charges"
  before_a_name | "      #       OKAFOR"
  in_the_middle | "                  Rooms # due"
  after_a_code  | "      88213       Bar #"
  joined        | "      OKAFOR      Bar-#-due"
}

test "a line that says total, with an amount and no first column, is checked and starts no row" {
  word = each("TOTAL", "Total", "totals", "T O T A L")
  text = each(Wording.all).text.replace("#", word)
  above = each("", "\n", "BAR\n", "\x0c", "\x0c{wide_heading}", wide_heading)
  (figure, verdict) = each(
    ("3.00", "OK 3.00 is the sum of 2 rows"),
    ("3.01", "DIFFERS 3.01 is 0.01 too high, as the sum of 2 rows is 3.00"),
    ("+3.01", "PROBLEM +3.01 can't be read"),
  )

  (rows, verdicts) = outcome(report_with(wide_line(text, figure), page_break: above))
  expect rows.lines()[1..] == [",0411,NG,,4.00", ",0412,LI,,2.00", ",0413,WU,,1.00"]
  expect verdicts[2] == verdict
}

test "an entry may say total on its first line, or on the line that has its amount" {
  (lines, row) = each(
    ("0414  NG          Total spa day", ",0414,NG,Total spa day,9.99"),
    ("0414              Rooms total due", ",0414,,Rooms total due,9.99"),
    (
      "0414  NG          Tip on\n                  the total bill",
      ",0414,NG,Tip on the total bill,9.99",
    ),
    ("      NG          Totally new", ",,NG,Totally new,9.99"),
  )
  (above, last) = lines.cut_last('\n')
  entry = if last is some(text) {
    "{above}\n{wide_line(text, "9.99")}"
  } else {
    wide_line(lines, "9.99")
  }

  caught = catch_all(report_with(entry))
  expect caught.rows.lines()[4..] == [row] and not caught.needs_a_look
}

table Reference | text: Str {
  folio         | "88213"
  numbered      | "#88213"
  two_numbers   | "4471 88213"
  rate          | "129.00"
  slashed_date  | "07/01/27"
  dotted_date   | "07.01.27"
  compact_date  | "07JAN27"
  time          | "03:12"
}

test "an entry keeps an amount that's beside a number or a date below its words, in any type" {
  text = each(Reference.all).text
  (indent, row) = each((6, "NG {text},Transfer"), (18, "NG,Transfer {text}"))
  page_break = each("", "\x0c", "\x0c{wide_heading}")
  last = each(Typeface.all).print(wide_line("{" ".repeat(indent)}{text}", "9.99").trim_end())
  entry = "0414  NG          Transfer\n{page_break}{last}"
  (rows, verdicts) = outcome(report_with("{entry}{wide_line("SUBTOTAL", "10.99")}"))
  expect rows.lines()[4..] == [",0414,{row},9.99"]
  expect verdicts[2] == "OK 10.99 is the sum of 2 rows"
}

test "an entry keeps an amount that's beside a number below its first column's words" {
  text = each(Reference.all).text
  last = each(Typeface.all).print("{"{each("", "  ")}{text}".pad_end(22)}4.00")
  above = "ITEM              BY  PAID\n----------------  --  ----\nRoom              NA  1.00\n"
  expect catch_all("{above}Transfer          NA\n{last}").rows.lines()[2..]
    == [",Transfer {text},NA,4.00"]
}

test "bold figures are still a subtotal, if none is below the words of an entry" {
  (entry, figures) = each(
    ("0413  Upgrade", "                        2   200.11"),
    ("0413  Upgrade           1", "                        3   200.11"),
    ("0413  Upgrade", "      ***                   200.11"),
    ("0413  Upgrade                  N/C", "                            200.11      0.00"),
  )
  rows = catch_all("{heading}{room}\n{entry}\n{figures}\r{figures}\n").rows
  expect rows == catch_all("{heading}{room}\n{entry}\n").rows
}

test "a whole number is the label's if it's one space on, under any column that's blank so far" {
  label = "{" ".repeat(each(0..=18))}{each("Subtotal for cashier", "TOTAL ROOM NUMBER")}"
  number = each("7", "0412", "1,000")
  (entry, sum) = each(("", "0.00"), (wide_line("0412", "4.00"), "4.00"))
  caught = catch_all("{wide_heading}{entry}{wide_line("{label} {number}", sum)}")
  expect caught.messages.starts_with("OK") and not caught.needs_a_look
  expect caught.messages.contains(": {label.trim()} {number}, AMOUNT: {sum} is the sum of")
}

test "a label's number is checked if it's apart, after a figure, not whole or below numbers" {
  expect tags_of(report([cash, "      Subtotal for ba  3              50.00CR"])) == "DIFFERS OK"
  expect tags_of(report([
    cash,
    "      Subtotal for bar {each("$3", "-3", "3.5")}            50.00CR",
  ])).starts_with("DIFFERS")
  expect tags_of(report([room, "      Subtotal for bar 3    200.10"])) == "DIFFERS OK"
  expect tags_of(report([
    "0412  Room                  200.10",
    "      Subtotal              200.10 12345",
  ])) == "OK DIFFERS"
}

test "a label's number may share a blank column with the figure" {
  expect checks_of(report(["    Subtotal for cashiers 12  0.00"]))
    == ["OK Subtotal for cashiers 12, DEBIT: 0.00 is the sum of 0 rows"]
}
